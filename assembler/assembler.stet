// Turns assembly text into a program. The first pass lays out the segments and finds the names, and
// the second reads the lines that use those names.

import ../processor/instruction { Opcode }
import ../processor/program { Gate, Kind, Location, Program, Segment, word_size }
import ./gate_line
import ./line { BadAssembly, Line }
import ./names { Names }
import ./operands

// What the second pass has to read from the rest of a line.
type Deferred = instruction(Opcode, Location) | gate(Text) | start

type Assembler {
  segments: List<Segment> = [],
  gates: List<Gate> = [],
  start: Location? = none,
  names: Names = Names(),
  // The segment that's being filled.
  current: u16? = none,
  // What the segments' limits may add up to, and what they do so far.
  max_bytes: Size,
  total_bytes: Size = 0,
}

pub fn assemble(source: Str, max_bytes: Size) -> Program fails BadAssembly {
  var assembler = Assembler { max_bytes }, second_pass = List<(Deferred, Line)>()
  lines = source.lines()
  for index, text in lines {
    var line = Line(index + 1, text)
    if assembler.lay_out(edit line) is some(deferred) {
      second_pass.push((deferred, line))
    } else {
      line.finish()
    }
  }

  for edit entry in second_pass {
    assembler.complete(entry.0, edit entry.1)
    entry.1.finish()
  }

  start = assembler.start
    else fail BadAssembly { line: lines.size + 1, problem: "there's no `start` line" }
  Program { segments: assembler.segments, gates: assembler.gates, start }
}

fn Assembler.lay_out(edit self, edit line: Line) -> Deferred? {
  while not line.is_done() {
    word = line.name()
    if not line.accept(":") { return @lay_out_statement(word, edit line) }
    @names.add_label(line, word, @here(line))
  }

  none
}

fn Assembler.lay_out_statement(edit self, word: Str, edit line: Line) -> Deferred? {
  match word {
    "start" => return :start
    "gate" => {
      name = line.name()
      @names.add_gate(line, name)
      return :gate(name)
    }
    "bytes" => @append_items(edit line, read_bytes)
    "words" => @append_items(edit line, read_word)
    "zeros" => @make_room(line, line.unsigned())
    else => {
      kind = Kind.from_name(word) else return @lay_out_instruction(word, line)
      @begin_segment(kind, edit line)
    }
  }

  none
}

fn Assembler.lay_out_instruction(edit self, mnemonic: Str, line: Line) -> Deferred {
  opcode = Opcode.all.first_where(each => each.mnemonic == mnemonic)
    else fail line.error("there's no instruction named {mnemonic}")
  location = @here(line)

  // The order of these two decides which error is reported. A lack of room comes first, since
  // padding wouldn't mend it.
  @append(line, [0; word_size])
  if @segments[location.segment].kind is :code { check_alignment(line, location.offset) }
  :instruction(opcode, location)
}

// The processor decodes whole words, so it would never see an instruction that lay across two.
fn check_alignment(line: Line, offset: u32) {
  missing = Int(offset).round_up(word_size) - offset
  if missing > 0 {
    bytes = missing.with_noun("byte", "bytes")
    fail line.error(
      "this instruction needs {bytes} of padding before it, to start at a multiple of {word_size}"
    )
  }
}

fn Assembler.complete(edit self, deferred: Deferred, edit line: Line) {
  match deferred {
    :instruction(opcode, Location { segment, offset }) => {
      fields = operands.read_fields(edit line, opcode.shape, @names, segment)
      @segments[segment].contents[offset..offset + word_size].copy_from(
        instruction.encode(opcode, fields)
      )
    }
    :gate(name) => @gates.push(gate_line.read_gate(edit line, name, @names))
    :start => {
      if @start is not none { fail line.error("there's already a `start` line") }
      @start = @names.read_location(edit line)
    }
  }
}

fn Assembler.begin_segment(edit self, kind: Kind, edit line: Line) {
  name = line.name()
  @current = @names.add_segment(line, name)
  line.keyword("ring")
  ring = line.ring()
  readers = if line.accept_word("readers") { line.ring() } else { 0 }
  @segments.push(Segment { name, kind, ring, readers, limit: 0 })
  if kind is :stack {
    line.keyword("limit")
    limit = line.unsigned()
    @raise_limit(line, limit)
  }
}

// Where the next byte goes.
fn Assembler.here(self, line: Line) -> Location {
  segment = @current else fail line.error("this has to be inside a segment")
  Location { segment, offset: @segments[segment].limit }
}

// A segment grows only here, so its size is checked before any memory is taken for it.
fn Assembler.raise_limit(edit self, line: Line, count: Size) {
  end = @here(line)
  if count > @max_bytes - @total_bytes {
    fail line.error("the segments would take more than the max_bytes of {@max_bytes}")
  }

  @segments[end.segment].limit =
    u32.of(count + end.offset) else fail line.error("the segment's limit doesn't fit in 32 bits")
  @total_bytes += count
}

// Makes room for code or data at the end of the current segment. It holds zeros until it's filled,
// and zeros at the end of a segment take no memory in the program.
fn Assembler.make_room(edit self, line: Line, count: Size) {
  check_can_hold_contents(line, @segments[@here(line).segment])
  @raise_limit(line, count)
}

// Code or data after a stack was meant for another segment, and would change the declared limit.
fn check_can_hold_contents(line: Line, segment: Segment) {
  if segment.kind is :stack {
    fail line.error("this would go in the stack {segment.name}, which can't hold code or data")
  }
}

fn Assembler.append(edit self, line: Line, bytes: [u8]) {
  end = @here(line)
  @make_room(line, bytes.size)
  edit contents = @segments[end.segment].contents
  contents.grow_to(end.offset, 0)
  contents.extend(bytes)
}

fn Assembler.append_items(
  edit self,
  edit line: Line,
  read_item: fn(edit Line) -> List<u8> fails BadAssembly,
) {
  loop {
    item = read_item(edit line)
    @append(line, item)
    if not line.accept(",") { return }
  }
}

fn read_bytes(edit line: Line) -> List<u8> {
  if line.starts_with("\"") { line.quoted().into_bytes() } else { [u8(line.integer(0, 255))] }
}

fn read_word(edit line: Line) -> List<u8> {
  u64.wrap(line.integer(Int.min_value(), Int.max_value())).le_bytes().list()
}
