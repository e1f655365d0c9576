// Assembles random lists of statements, and compares the segments with what the statements ask for.
import rings { Kind }
import system

type Statement = segment(Kind, u8) | zeros(u8) | byte(u8) | instruction | label

// The first line begins a segment, so that the others have one to go in.
fn source_of(statements: [Statement]) -> Text {
  var source = "code first ring 3\n"
  for i, statement in statements {
    source.add(match statement {
      :segment(:stack, limit) => "stack s{i} ring 3 limit {limit}\n"
      :segment(kind, _) => "{kind} s{i} ring 3\n"
      :zeros(count) => "zeros {count}\n"
      :byte(byte) => "bytes {byte}\n"
      :instruction => "ret\n"
      :label => "l{i}:\n"
    })
  }

  source + "start first"
}

// Each segment's kind and all of its bytes, or else the line that's refused.
type Layout = segments(List<(Kind, List<u8>)>) | refused(Int)

fn assembled(statements: [Statement], max_bytes: Size) -> Layout {
  program = rings.assemble(source_of(statements), max_bytes) catch error {
    return :refused(error.line)
  }

  :segments(program.segments.map(segment => {
    (segment.kind, List.filled_by(segment.limit, i => segment.contents.get(i) else 0))
  }))
}

fn asked_for(statements: [Statement], max_bytes: Size) -> Layout {
  var segments: List<(Kind, List<u8>)> = [(:code, [])]
  for i, statement in statements {
    line = i + 2
    if statement is :segment(kind, _) {
      segments.push((kind, []))
    } else if statement is not :label and segments.last() is some((:stack, _)) {
      return :refused(line)
    } else if statement is :instruction and segments.last() is some((:code, bytes)) {
      if bytes.size % 8 != 0 { return :refused(line) }
    }

    segments[segments.size - 1].1.append(bytes_of(statement))
    if segments.sum(segment => segment.1.size) > max_bytes { return :refused(line) }
  }

  :segments(segments)
}

fn bytes_of(statement: Statement) -> List<u8> {
  match statement {
    :segment(:stack, count) | :zeros(count) => List.filled(count, u8(0))
    :segment(_, _) | :label => []
    :byte(byte) => [byte]
    :instruction => [0x51, 0, 0, 0, 0, 0, 0, 0]
  }
}

// Adds the zeros that the assembler asks for, without which few long sources would get far.
fn padded(statements: [Statement]) -> List<Statement> {
  var mended = List<Statement>()
  for statement in statements {
    if padding_wanted(mended + [statement]) is some(count) {
      mended.push(:zeros(u8(count)))
      expect 0 < count < 8 and padding_wanted(mended + [statement]) is none
    }

    mended.push(statement)
  }

  mended
}

fn padding_wanted(statements: [Statement]) -> Int? {
  _ = rings.assemble(source_of(statements)) catch error {
    return (try error.problem.strip_prefix("this instruction needs ")).cut(' ').0.to_int()
  }

  none
}

test "each instruction that's put in a code segment is a word that the processor would decode" (
  drawn: List<Statement>,
) {
  statements = each(drawn, padded(drawn))
  for i, statement in statements {
    if statement is :instruction
        and assembled(statements[..i + 1], system.default_decode_limit) is :segments(segments)
        and segments.last() is some((:code, bytes)) {
      expect bytes.chunks(8).last() == bytes_of(:instruction)[..]
    }
  }
}

test "a stack has its declared limit, and any other segment has just the lines that follow it" (
  drawn: List<Statement>,
) {
  statements = each(drawn, padded(drawn))
  no_limit = system.default_decode_limit
  expect assembled(statements, no_limit) == asked_for(statements, no_limit)
}

test "a source is refused at the first line that takes its segments past max_bytes" (
  drawn: List<Statement>,
) {
  statements = each(drawn, padded(drawn))

  // Each limit is tried at, and just under, the total up to some line.
  var total = 0
  for statement in statements {
    total += bytes_of(statement).size
    for max_bytes in max(total - 1, 0)..=total {
      expect assembled(statements, max_bytes) == asked_for(statements, max_bytes)
    }
  }
}
