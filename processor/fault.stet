// What the processor reports when it refuses an instruction.

import ./program { Location, Mode, Ring }

// The instruction at `location` was refused, and has changed nothing.
pub data Fault { reason: Reason, ring: Ring, location: Location }

pub type Reason =
  | bad_instruction
  | past_end_of_code
  | divide_by_zero
  | no_such_segment(u16)
  // An address would have had this offset, which doesn't fit in 32 unsigned bits.
  | offset_out_of_range(Int)
  | refused(Refusal, Access)
  | stack_overflow(Ring)
  | stack_underflow
  // The call would pass the program's `max_call_depth`.
  | calls_too_deep
  | nothing_to_return_to
  // These three have the gate's number.
  | no_such_gate(u32)
  | gate_forbidden(u32)
  | outward_call(u32)
  | missing_arguments
  // These three have the argument's position, from 0.
  | expected_number(Size)
  | expected_address(Size)
  | argument_refused(Size, Refusal, Access)

// An attempt to use some bytes of a segment, with the rights of the ring `trust`.
pub data Access { mode: Mode, segment: u16, offset: Int, size: Int, trust: Ring }

// If several of these apply, the first is reported.
pub type Refusal = read_only | too_little_trust | past_limit | misaligned | not_an_address
