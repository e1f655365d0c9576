// What a machine is made from: its segments, its gates, and where it starts.

// The size in bytes of a register, of a slot on a stack and of an instruction.
pub const word_size = 8

// An instruction names a segment in 16 bits.
pub const max_segments = 1 << 16

// A gate call is one step but takes time for each parameter, so a longer list could stall the host.
pub const max_parameters = 255

// Ring 0 is the innermost and the most trusted.
pub type Ring = u8 where it <= 3

pub table Kind | is_writable: Bool {
  code         | false
  constants    | false
  variables    | true
  stack        | true
}

pub data Segment {
  name: Text,
  kind: Kind,
  // Code runs in exactly this ring. Memory can be used from this ring and those inside it.
  ring: Ring,
  // Rings out to this one may read the segment as well.
  readers: Ring = 0,
  // Its size in bytes. Whatever `contents` doesn't fill starts as zeros.
  limit: u32,
  contents: List<u8> = [],
}

// A segment's number is its position in the program's list, and an offset counts bytes.
pub data Location { segment: u16, offset: u32 }

pub type Mode = read | write

// How many bytes an address has to be good for. `argument` has the position of a number parameter.
pub type Length = fixed(u32) | argument(Size)

pub type Parameter = number | address(Mode, Length)

// The only way into another code segment. A gate's number is its position in the program's list.
pub data Gate {
  name: Text,
  entry: Location,
  // Rings out to this one may call it.
  callers: Ring,
  parameters: List<Parameter> = [],
  // A call through a gate that has a budget is contained, and may take this many steps in its ring.
  budget: u32? = none,
}

pub data Program {
  segments: List<Segment>,
  gates: List<Gate> = [],
  start: Location,
  // How many calls each ring may have under way. A call counts against the ring that makes it.
  max_call_depth: Size = 65_536,
}

// Why no machine can be made from a program. A Text is the name of what's at fault.
pub type BadProgram =
  | too_many_segments
  | contents_past_limit(Text)
  | partial_word(Text)
  | no_stack(Ring)
  | several_stacks(Ring)
  | bad_start
  | bad_entry(Text)
  | bad_length(Text)
  | too_many_parameters(Text)

BadProgram is Shown {
  fn text(self) -> Text {
    match self {
      :too_many_segments => "a program can have at most {max_segments} segments"
      :contents_past_limit(name) => "the contents of {name} go past its limit"
      :partial_word(name) => "the limit of {name} isn't a multiple of {word_size}"
      :no_stack(ring) => "ring {ring} has code but no stack"
      :several_stacks(ring) => "ring {ring} has more than one stack"
      :bad_start => "the program doesn't start at an instruction"
      :bad_entry(name) => "the entry of gate {name} isn't an instruction"
      :bad_length(name) => "gate {name} takes a length from something other than a number parameter"
      :too_many_parameters(name) => "gate {name} has more than {max_parameters} parameters"
    }
  }
}

// Returns the number of the first segment that has this name.
pub fn Program.find_segment(self, name: Str) -> Int? {
  @segments.find_where(segment => segment.name == name)
}

// Returns the number of the first gate that has this name.
pub fn Program.find_gate(self, name: Str) -> Int? { @gates.find_where(gate => gate.name == name) }

pub fn Program.validate(self) fails BadProgram {
  claim succeeds == @is_valid()

  if @segments.size > max_segments { fail :too_many_segments }

  var has_stack = [false; 4]
  for done, segment in @segments {
    invariant every i in 0..done { @segments[i].is_well_formed() }
    invariant every ring: Ring {
      has_stack[ring] == any i in 0..done { @segments[i].is_stack_of(ring) }
    }

    if segment.contents.size > segment.limit { fail :contents_past_limit(segment.name) }
    if segment.kind is :code | :stack and segment.limit % word_size != 0 {
      fail :partial_word(segment.name)
    }

    if segment.kind is :stack {
      if has_stack[segment.ring] { fail :several_stacks(segment.ring) }
      has_stack[segment.ring] = true
    }
  }

  for segment in @segments {
    if segment.kind is :code and not has_stack[segment.ring] { fail :no_stack(segment.ring) }
  }

  if not @has_instruction_at(@start) { fail :bad_start }
  for gate in @gates {
    if not @has_instruction_at(gate.entry) { fail :bad_entry(gate.name) }
    if not gate.lengths_are_numbers() { fail :bad_length(gate.name) }
    if gate.parameters.size > max_parameters { fail :too_many_parameters(gate.name) }
  }
}

fn Gate.lengths_are_numbers(self) -> Bool {
  @parameters.all(parameter => {
    :address(_, :argument(index)) = parameter else return true
    @parameters.get(index) is some(:number)
  })
}

fn Program.has_instruction_at(self, location: Location) -> Bool {
  segment = @segments.get(location.segment) else return false
  segment.kind is :code and location.offset < segment.limit and location.offset % word_size == 0
}

// What a program has to be for a machine to be made from it.
pub spec fn Program.is_valid(self) -> Bool {
  @segments.size <= max_segments
    and (every segment in @segments { segment.is_well_formed() })
    and @has_no_second_stack()
    and (every segment in @segments { segment.kind != :code or @has_stack(segment.ring) })
    and @is_instruction(@start)
    and every gate in @gates {
      @is_instruction(gate.entry) and have_lengths(gate.parameters) and gate.parameters.size <= 255
    }
}

spec fn Segment.is_well_formed(self) -> Bool {
  @contents.size <= @limit and (@kind is :constants | :variables or @limit % word_size == 0)
}

spec fn Segment.is_stack_of(self, ring: Ring) -> Bool { @kind is :stack and @ring == ring }

spec fn Program.has_stack(self, ring: Ring) -> Bool {
  any segment in @segments { segment.is_stack_of(ring) }
}

spec fn Program.has_no_second_stack(self) -> Bool {
  every j, later in @segments {
    every i in 0..j {
      not (later.kind is :stack and @segments[i].is_stack_of(later.ring))
    }
  }
}

spec fn Program.is_instruction(self, location: Location) -> Bool {
  @segments.get(location.segment) is some(segment)
    and segment.kind is :code
    and location.offset % word_size == 0
    and location.offset + word_size <= segment.limit
}

// Each length that's taken from another parameter is taken from a number.
pub spec fn have_lengths(parameters: [Parameter]) -> Bool {
  every parameter in parameters {
    if parameter is :address(_, :argument(index)) { parameters.get(index) is some(:number) }
  }
}
