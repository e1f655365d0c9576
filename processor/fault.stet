// What the processor reports when it refuses an instruction, or a contained call fails.

import ./program { Location, Mode, Program, Ring }

// The instruction at `location` was refused, and has changed nothing.
pub data Fault { reason: Reason, ring: Ring, location: Location }

pub type Reason =
  | bad_instruction
  | past_end_of_code
  | divide_by_zero
  | no_such_segment(u16)
  // An address would have had this offset, which doesn't fit in 32 unsigned bits.
  | offset_out_of_range(Int)
  | refused(Refusal, Access)
  | stack_overflow(Ring)
  | stack_underflow
  // The running ring already has `max_call_depth` calls of its own under way.
  | calls_too_deep
  | nothing_to_return_to
  // These three have the gate's number.
  | no_such_gate(u32)
  | gate_forbidden(u32)
  | outward_call(u32)
  | missing_arguments
  // These three have the argument's position, from 0.
  | expected_number(Size)
  | expected_address(Size)
  | argument_refused(Size, Refusal, Access)

// An attempt to use some bytes of a segment, with the rights of the ring `trust`.
pub data Access { mode: Mode, segment: u16, offset: Int, size: Int, trust: Ring }

// If several of these apply, the first is reported.
pub type Refusal = read_only | too_little_trust | past_limit | misaligned | not_an_address

// A contained call through `gate` failed, and the instruction at `location` wasn't carried out.
pub data Failure { gate: u32, cause: Cause, ring: Ring, location: Location }

pub type Cause = faulted(Reason) | halted(Int) | out_of_steps

// How many of a gate's calls have failed, and the last that did.
pub data Failures { count: Int = 0, latest: Failure? = none }

// Puts the fault into words, using the names in the program that it came from.
pub fn Fault.describe(self, program: Program) -> Text {
  "fault at {place_name(program, @location, @ring)}: {@reason.describe(program)}"
}

// Puts the failure into words, in the same way.
pub fn Failure.describe(self, program: Program) -> Text {
  place = place_name(program, @location, @ring)
  what = match @cause {
    :faulted(reason) => Fault { reason, ring: @ring, location: @location }.describe(program)
    :halted(number) => "halted at {place} with result {number}"
    :out_of_steps => "out of steps at {place}"
  }

  "call through {gate_name(program, @gate)} failed: {what}"
}

fn Reason.describe(self, program: Program) -> Text {
  match self {
    :bad_instruction => "these bytes aren't an instruction"
    :past_end_of_code => "this is past the end of the code"
    :divide_by_zero => "division by zero"
    :no_such_segment(segment) => "there's no segment {segment}"
    :offset_out_of_range(offset) => "an address can't have the offset {offset}"
    :refused(refusal, access) => access.describe(refusal, program)
    :stack_overflow(ring) => "the stack of ring {ring} has too little room"
    :stack_underflow => "the stack has too few words"
    :calls_too_deep => "calls would nest deeper than the max_call_depth of {program.max_call_depth}"
    :nothing_to_return_to => "there's no call to return from"
    :no_such_gate(gate) => "there's no gate {gate}"
    :gate_forbidden(gate) => "gate {gate_name(program, gate)} is closed to this ring"
    :outward_call(gate) => "gate {gate_name(program, gate)} leads to a less trusted ring"
    :missing_arguments => "the stack has fewer words than the gate takes"
    :expected_number(index) => "argument {index} has to be a number"
    :expected_address(index) => "argument {index} has to be an address"
    :argument_refused(index, refusal, access) =>
      "argument {index}: {access.describe(refusal, program)}"
  }
}

fn Access.describe(self, refusal: Refusal, program: Program) -> Text {
  why = match refusal {
    :read_only => "the segment is read-only"
    :too_little_trust => "the address has only the rights of ring {@trust}"
    :past_limit => "that's outside the segment"
    :misaligned => "the offset isn't a multiple of the size"
    :not_an_address => "the word there isn't an address"
  }

  bytes = @size.with_noun("byte", "bytes")
  "can't {@mode} {bytes} at offset {@offset} of {segment_name(program, @segment)}, as {why}"
}

fn place_name(program: Program, location: Location, ring: Ring) -> Text {
  "{segment_name(program, location.segment)}+{location.offset} in ring {ring}"
}

fn segment_name(program: Program, number: u16) -> Text {
  program.segments.get(number)?.name else "#{number}"
}

fn gate_name(program: Program, number: u32) -> Text {
  program.gates.get(number)?.name else "#{number}"
}
