// The whole processor, as the package's users see it.

import ./core { Context, Core }
import ./fault { Fault }
import ./instruction { AddressSource, Instruction, Source, stack_register }
import ./memory { Memory }
import ./program { BadProgram, Location, Program, Ring, Segment, word_size }
import ./segments { Address, Descriptor, Pointer }

// Code can't be written, so it's decoded just once. Other segments have no instructions.
type Code { ring: Ring, instructions: List<Instruction> }

pub type Machine {
  descriptors: List<Descriptor>,
  code: List<Code>,
  max_call_depth: Size,
  // The code segment that's running.
  segment: u16,
  core: Core,
}

pub type Outcome = halted(Int) | faulted(Fault) | out_of_steps

pub fn Machine.new(program: Program) -> Machine fails BadProgram {
  program.validate()
  descriptors = segments.lay_out(program.segments)
  memory = Memory(descriptors, program.segments)
  stack = empty_stack(descriptors, descriptors[program.start.segment].ring)
  Machine {
    descriptors,
    code: program.segments.map(code_of),
    max_call_depth: program.max_call_depth,
    segment: program.start.segment,
    core: Core {
      next: program.start.offset / word_size,
      pointers: [stack; stack_register + 1],
      memory,
    },
  }
}

fn code_of(segment: Segment) -> Code {
  if segment.kind is not :code { return Code { ring: segment.ring, instructions: [] } }
  var bytes = copy segment.contents
  bytes.grow_to(segment.limit, 0)
  Code { ring: segment.ring, instructions: instruction.decode_all(bytes) }
}

fn empty_stack(descriptors: [Descriptor], ring: Ring) -> Pointer {
  segment = descriptors.find_where(each => each.kind is :stack and each.ring == ring)
    else panic("a ring that has code has a stack")
  Pointer(descriptors, Address {
    segment: u16(segment),
    offset: descriptors[segment].limit,
    trust: ring,
  })
}

// Runs at most `max_steps` instructions. After `:out_of_steps`, another run carries on from there.
// The machine stays at an instruction that halts or faults, so another run gives the same outcome.
pub fn Machine.run(edit self, max_steps: Size) -> Outcome {
  var steps_left = max_steps
  context = Context { descriptors: @descriptors, ring: @ring(), max_call_depth: @max_call_depth }
  exit = @core.run(@code[@segment].instructions, context, edit steps_left) catch reason {
    return :faulted(Fault { reason, ring: @ring(), location: @location() })
  }

  match exit {
    some(:halt(number)) => :halted(number)
    none => :out_of_steps
  }
}

pub fn Machine.ring(self) -> Ring { @code[@segment].ring }

// Where the next instruction is.
pub fn Machine.location(self) -> Location {
  Location { segment: @segment, offset: @core.next * word_size }
}

pub fn Machine.number(self, register: Source) -> Int { @core.numbers[register] }

pub fn Machine.address(self, register: AddressSource) -> Address {
  @core.pointers[register].address
}

// Returns all of a segment's bytes, whatever its ring, or none if there's no such segment.
pub fn Machine.bytes(self, segment: Int) -> [u8]? {
  descriptor = try @descriptors.get(segment)
  @core.memory.bytes[descriptor.base..descriptor.base + descriptor.limit]
}
