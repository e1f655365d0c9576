import rings { Gate, Location, Segment }
import system
import ./helpers { program_for, run, run_program }

test "segments, labels and data are laid out in order" {
  program = rings.assemble("""
    start app.main  ; A name can be used before it's defined.
    variables table ring 1 readers 2
      bytes "é;", 0xff
      zeros 1
      words -2
      zeros 100
    stack app_stack ring 3 limit 0x40
    code app ring 3
    again: halt zero
    main:
      add r1, r15, r2 - 1
      bne r1, zero, again
    """)

  expect program.start == Location { segment: 2, offset: 8 }
  expect program.segments[0] == Segment {
    name: "table",
    kind: :variables,
    ring: 1,
    readers: 2,
    limit: 113,
    contents: [0xc3, 0xa9, ';', 0xff, 0, 0xfe, 0xff, 0xff, 0xff, 0xff, 0xff, 0xff, 0xff],
  }

  expect program.segments[1] == Segment { name: "app_stack", kind: :stack, ring: 3, limit: 64 }
  code = program.segments[2].contents
  expect code[..8] == [0x01, 16, 0, 0, 0, 0, 0, 0]
  expect code[8..16] == [0x10, 1, 15, 2, 0xff, 0xff, 0xff, 0xff]
  expect code[16..] == [0x22, 1, 16, 0, 0, 0, 0, 0]
}

test "a gate declares its parameters" {
  program = rings.assemble("""
    gate fill(buffer: write size, size, pattern: read 4) at kernel.fill callers 2
    code kernel ring 0
      ret
    fill: ret
    start kernel
    """)

  expect program.gates == [
    Gate {
      name: "fill",
      entry: Location { segment: 0, offset: 8 },
      callers: 2,
      parameters: [:address(:write, :argument(1)), :number, :address(:read, :fixed(4))],
    },
  ]
}

fn gate_ending_in(ending: Str) -> Text { "gate g() at app callers 3 {ending}" }

fn budget_in(ending: Str) -> u32? {
  rings.assemble("{gate_ending_in(ending)}\ncode app ring 3\nstart app").gates[0].budget
}

test budget_in {
  ""                  => none
  "; budget 5"        => none
  "budget 0"          => 0
  "budget 1000"       => 1000
  "budget 4294967295" => 0xffff_ffff
}

test "a budget fits in 32 unsigned bits, and is written last" {
  budget = each("-1", "4294967296", "lots")
  expect error_in("start app\ncode app ring 3\n{gate_ending_in("budget {budget}")}")
    == "line 3: expected a number from 0 to 4294967295, but found `{budget}`"
  expect problem_in("gate g() at app budget 5 callers 3")
    == "expected `callers`, but found `budget 5 callers 3`"
}

// Declares a gate that nothing enters. Its last parameter is `size`, and `kind` follows the name of
// each of the others.
fn with_parameters(count: Int, kind: Str) -> Text {
  others = List.filled_by(count - 1, i => "other{i}{kind}, ").join("")
  "start app\ngate g({others}size) at app callers 3\ncode app ring 3"
}

test "a length can be the last of a gate's 255 parameters" {
  expect rings.assemble(with_parameters(255, ": read size")).gates[0].parameters[253]
    == :address(:read, :argument(254))
}

// A search through the names for each length would run far past a test's time limit.
test "a gate with more is refused quickly, however many it has" {
  expect error_in(with_parameters(each(256, 200_001), each("", ": read size")))
    == "line 2: a gate can have at most 255 parameters"
}

fn error_in(source: Str) -> Text { error_within(source, system.default_decode_limit) }

fn error_within(source: Str, max_bytes: Size) -> Text {
  _ = rings.assemble(source, max_bytes) catch error { return "{error}" }
  "no error"
}

test error_in {
  ""                => "line 1: there's no `start` line"
  "halt r0"         => "line 1: this has to be inside a segment"
  "code app ring 4" => "line 1: expected a number from 0 to 3, but found `4`"
  "stack s ring 0"  => "line 1: expected `limit`, but found the end of the line"
  "\nstart nowhere" => "line 2: there's no segment named nowhere"
}

fn problem_in(line: Str) -> Text {
  error_in("start app\ncode app ring 3\n{line}").trim_prefix("line 3: ")
}

test problem_in {
  "fly r0"                             => "there's no instruction named fly"
  "mov zero, 1"                        => "expected r0 to r15, but found `zero, 1`"
  "halt r16"                           => "expected r0 to r15 or zero, but found `r16`"
  "halt r0 r1"                         => "expected the end of the line, but found `r1`"
  "mov r0 1"                           => "expected `,`, but found `1`"
  "mov r0, 2147483648"                 => "expected a number from -2147483648 to 2147483647, but found `2147483648`"
  "mov r0, -2147483648"                => "no error"
  "words -0x8000000000000000"          => "no error"
  "bytes 256"                          => "expected a number from 0 to 255, but found `256`"
  "bytes \"open"                       => "the closing quote is missing"
  "reserve 12"                         => "12 isn't a multiple of 8"
  "popa sp"                            => "expected a0 to a7, but found `sp`"
  "enter away"                         => "there's no gate named away"
  "gate g(a: read n) at app callers 3" => "there's no parameter named n"
  "gate g(a, a) at app callers 3"      => "there's already a parameter named a"
  "gate g(a: run 1) at app callers 3"  => "expected `read` or `write`, but found `run 1) at app callers 3`"
  "gate g() at app callers 3\ngate g"  => "line 4: there's already a gate named g"
  "pusha r0"                           => "expected a0 to a7 or sp, but found `r0`"
  "jump away"                          => "the segment has no label named away"
  "twice: twice:"                      => "this segment already has a label named twice"
  "code app ring 0"                    => "there's already a segment named app"
  "start app"                          => "there's already a `start` line"
  "→"                                  => "expected a name, but found `→`"
}

test "a stack that's declared among other lines doesn't swallow them" {
  stray = each("halt r0", "words 2", "bytes 1", "zeros 8")
  expect error_in("start app\ncode app ring 3\nmov r0, 1\nstack main ring 3 limit 8\n{stray}")
    == "line 5: this would go in the stack main, which can't hold code or data"
}

test "a label after a stack names its limit" {
  expect rings.assemble("stack main ring 3 limit 64\nend:\nstart main.end").start.offset == 64
}

test "a segment can't outgrow 32 bits" {
  expect error_in("variables big ring 0\nzeros 0xffffffff\nbytes 1")
    == "line 3: the segment's limit doesn't fit in 32 bits"
}

test "a short source can't take more memory than the host allows" {
  greedy =
    each("variables big ring 3\nzeros 0xfffffff0\nbytes 1", "\nstack big ring 3 limit 0xfffffff8")
  expect error_within("{greedy}\nstart big", 4096)
    == "line 2: the segments would take more than the max_bytes of 4096"
}

// The segments are s0 and up, and the gates g0 and up. The last segment is code.
fn with_many(count: Int, code: Str) -> Text {
  last = "s{count - 1}"
  segments = List.filled_by(count - 1, i => "stack s{i} ring 1 readers 2 limit 0\n").join("")
  gates = List.filled_by(count, i => "gate g{i}() at {last} callers 3\n").join("")
  "{segments}{gates}start {last}\ncode {last} ring 3\n{code}"
}

test "a segment's or a gate's number keeps its high byte" {
  program = rings.assemble(with_many(0x204, "addr a7, s258\nenter g513"))
  expect program.segments[0x203].contents == [0x3a, 7, 2, 1, 0, 0, 0, 0, 0x52, 0, 0, 0, 1, 2, 0, 0]
  expect program.start.segment == 0x203 and program.gates[513].entry.segment == 0x203
  expect program.segments[258]
    == Segment { name: "s258", kind: :stack, ring: 1, readers: 2, limit: 0 }
}

test "a segment's number can't wrap around" {
  source = List.filled_by(65_537, i => "constants s{i} ring 0").join("\n")
  expect error_in(source) == "line 65537: there are too many segments"
}

fn needs_padding(line: Int, bytes: Str) -> Text {
  "line {line}: this instruction needs {bytes} of padding before it, to start at a multiple of 8"
}

test "an instruction after text is refused until the text is padded" {
  source = """
    stack s3 ring 3 limit 0
    start app
    code app ring 3
      jump go
      bytes "hi"
    go: mov r0, 7
      halt r0
      zeros 6
    """

  expect error_in(source) == needs_padding(6, "6 bytes")
  expect run("jump go\nbytes \"hi\"\nzeros 6\ngo: mov r0, 7\nhalt r0") == :halted(7)
}

test "so is one that would be run as part of other bytes" {
  code = "mov r0, 7\nbytes 1, 0\nadd r0, r0, 1\nhalt r0\nzeros 6"
  expect error_in("start app\ncode app ring 3\n{code}") == needs_padding(5, "6 bytes")
}

test "the error says just how much padding is missing" {
  missing = each(1..8)
  expect error_in("code app ring 3\nzeros {each(8, 4096) - missing}\nret\nstart app")
    == needs_padding(3, if missing == 1 { "1 byte" } else { "{missing} bytes" })
}

test "an instruction that has no room is refused for that, and not for its padding" {
  source = "start app\ncode app ring 3\nbytes 1\nhalt r0"
  expect error_within(source, 8) == "line 4: the segments would take more than the max_bytes of 8"
  expect error_within(source, 9) == needs_padding(4, "7 bytes")
}

test "data and labels can be at any offset, and so can an instruction outside code" {
  expect run("mov r0, 7\nbytes 1, 0\nrest: zeros 6") == :halted(7)
  expect rings.assemble("constants c ring 3\nbytes 1\nhalt r0\nstart c").segments[0].limit == 9
}

test "going to a label that isn't at a multiple of 8 assembles, but isn't an instruction" {
  going = each("jump odd", "call odd", "bne zero, zero, odd")
  expect run_program(program_for("{going}\nhalt zero\nbytes 0\nodd: zeros 7")).ending()
    == "fault at app+0 in ring 3: these bytes aren't an instruction"
}
