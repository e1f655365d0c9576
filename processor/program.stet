// What a machine is made from: its segments, and where it starts.

// The size in bytes of a register, of a slot on a stack and of an instruction.
pub const word_size = 8

// An instruction names a segment in 16 bits.
pub const max_segments = 1 << 16

// Ring 0 is the innermost and the most trusted.
pub type Ring = u8 where it <= 3

pub table Kind | is_writable: Bool {
  code         | false
  constants    | false
  variables    | true
  stack        | true
}

pub data Segment {
  name: Text,
  kind: Kind,
  // Code runs in exactly this ring. Memory can be used from this ring and those inside it.
  ring: Ring,
  // Rings out to this one may read the segment as well.
  readers: Ring = 0,
  // Its size in bytes. Whatever `contents` doesn't fill starts as zeros.
  limit: u32,
  contents: List<u8> = [],
}

// A segment's number is its position in the program's list, and an offset counts bytes.
pub data Location { segment: u16, offset: u32 }

pub data Program {
  segments: List<Segment>,
  start: Location,
  // How many return addresses the processor can hold.
  max_call_depth: Size = 65_536,
}

// Why no machine can be made from a program. A Text is the name of what's at fault.
pub type BadProgram =
  | too_many_segments
  | contents_past_limit(Text)
  | partial_word(Text)
  | no_stack(Ring)
  | several_stacks(Ring)
  | bad_start

BadProgram is Shown {
  fn text(self) -> Text {
    match self {
      :too_many_segments => "a program can have at most {max_segments} segments"
      :contents_past_limit(name) => "the contents of {name} go past its limit"
      :partial_word(name) => "the limit of {name} isn't a multiple of {word_size}"
      :no_stack(ring) => "ring {ring} has code but no stack"
      :several_stacks(ring) => "ring {ring} has more than one stack"
      :bad_start => "the program doesn't start at an instruction"
    }
  }
}

// Returns the number of the first segment that has this name.
pub fn Program.find_segment(self, name: Str) -> Int? {
  @segments.find_where(segment => segment.name == name)
}

pub fn Program.validate(self) fails BadProgram {
  if @segments.size > max_segments { fail :too_many_segments }

  var has_stack = [false; 4]
  for segment in @segments {
    if segment.contents.size > segment.limit { fail :contents_past_limit(segment.name) }
    if segment.kind is :code | :stack and segment.limit % word_size != 0 {
      fail :partial_word(segment.name)
    }

    if segment.kind is :stack {
      if has_stack[segment.ring] { fail :several_stacks(segment.ring) }
      has_stack[segment.ring] = true
    }
  }

  for segment in @segments {
    if segment.kind is :code and not has_stack[segment.ring] { fail :no_stack(segment.ring) }
  }

  if not @has_instruction_at(@start) { fail :bad_start }
}

fn Program.has_instruction_at(self, location: Location) -> Bool {
  segment = @segments.get(location.segment) else return false
  segment.kind is :code and location.offset < segment.limit and location.offset % word_size == 0
}
