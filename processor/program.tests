fn smallest() -> Program {
  Program {
    segments: [
      Segment { name: "app", kind: :code, ring: 3, limit: 16 },
      Segment { name: "app_stack", kind: :stack, ring: 3, limit: 8 },
    ],
    start: Location { segment: 0, offset: 8 },
  }
}

fn with_segment(kind: Kind, ring: Ring, limit: u32, contents: [u8] = []) -> Program {
  var program = smallest()
  program.segments.push(Segment { name: "extra", kind, ring, limit, contents })
  program
}

test "a segment is found by its name" {
  expect smallest().find_segment("app_stack") == 1
  expect smallest().find_segment("kernel") is none
}

test "so is a gate" {
  gates = ["g", "k"].map(name => Gate { name, entry: smallest().start, callers: 3 })
  expect Program { ..smallest(), gates }.find_gate("k") == 1
  expect smallest().find_gate("k") is none
}

test "contents have to fit their segment" {
  expect with_segment(:variables, 0, 3, "abc").validate() succeeds
  expect with_segment(:variables, 0, 2, "abc").validate() fails :contents_past_limit("extra")
}

test "code and stacks are made of whole words" {
  expect with_segment(each(:code, :stack), 3, 12).validate() fails :partial_word("extra")
}

test "a ring that has code has exactly one stack" {
  expect with_segment(:code, 1, 8).validate() fails :no_stack(1)
  expect with_segment(:stack, 3, 8).validate() fails :several_stacks(3)
  expect with_segment(:stack, 1, 8).validate() succeeds
}

test "a program starts at an instruction" {
  (segment, offset) = each((0, 4), (0, 16), (1, 0), (2, 0))
  start = Location { segment: u16(segment), offset: u32(offset) }
  expect Program { ..smallest(), start }.validate() fails :bad_start
}

test "a gate leads to an instruction, and takes each length from a number" {
  var program = smallest()
  program.gates = [Gate { name: "g", entry: Location { segment: 1, offset: 0 }, callers: 3 }]
  expect program.validate() fails :bad_entry("g")
  program.gates[0].entry = program.start
  expect program.validate() succeeds
  program.gates[0].parameters = [:address(:read, :argument(each(0, 2))), :number]
  expect program.validate() fails :bad_length("g")
}

test "every segment needs a 16-bit number" {
  var program = smallest()
  empty = Segment { name: "", kind: :variables, ring: 3, limit: 0 }
  program.segments.grow_to(65_536, empty)
  expect program.validate() succeeds
  program.segments.push(empty)
  expect program.validate() fails :too_many_segments
}
