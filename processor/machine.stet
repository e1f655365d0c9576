// The whole processor, as the package's users see it.

import ./core { Core }
import ./fault { Fault }
import ./instruction { Instruction, Source }
import ./program { BadProgram, Location, Program, Ring, Segment, word_size }

// Code can't be written, so it's decoded just once. Other segments have no instructions.
type Code { ring: Ring, instructions: List<Instruction> }

pub type Machine {
  code: List<Code>,
  // The code segment that's running.
  segment: u16,
  core: Core,
}

pub type Outcome = halted(Int) | faulted(Fault) | out_of_steps

pub fn Machine.new(program: Program) -> Machine fails BadProgram {
  program.validate()
  Machine {
    code: program.segments.map(code_of),
    segment: program.start.segment,
    core: Core { next: program.start.offset / word_size },
  }
}

fn code_of(segment: Segment) -> Code {
  if segment.kind is not :code { return Code { ring: segment.ring, instructions: [] } }
  var bytes = copy segment.contents
  bytes.grow_to(segment.limit, 0)
  Code { ring: segment.ring, instructions: instruction.decode_all(bytes) }
}

// Runs at most `max_steps` instructions. After `:out_of_steps`, another run carries on from there.
// The machine stays at an instruction that halts or faults, so another run gives the same outcome.
pub fn Machine.run(edit self, max_steps: Size) -> Outcome {
  var steps_left = max_steps
  exit = @core.run(@code[@segment].instructions, edit steps_left) catch reason {
    return :faulted(Fault { reason, ring: @ring(), location: @location() })
  }

  match exit {
    some(:halt(number)) => :halted(number)
    none => :out_of_steps
  }
}

pub fn Machine.ring(self) -> Ring { @code[@segment].ring }

// Where the next instruction is.
pub fn Machine.location(self) -> Location {
  Location { segment: @segment, offset: @core.next * word_size }
}

pub fn Machine.number(self, register: Source) -> Int { @core.numbers[register] }
