// Assembles random lists of statements, and compares the segments with what the statements ask for.
import rings { Kind }

type Statement = segment(Kind, u8) | zeros(u8) | byte(u8) | instruction | label

// The first line begins a segment, so that the others have one to go in.
fn source_of(statements: [Statement]) -> Text {
  var source = "code first ring 3\n"
  for i, statement in statements {
    source.add(match statement {
      :segment(:stack, limit) => "stack s{i} ring 3 limit {limit}\n"
      :segment(kind, _) => "{kind} s{i} ring 3\n"
      :zeros(count) => "zeros {count}\n"
      :byte(byte) => "bytes {byte}\n"
      :instruction => "ret\n"
      :label => "l{i}:\n"
    })
  }

  source + "start first"
}

// Each segment's kind and all of its bytes, or else the line that's refused.
type Layout = segments(List<(Kind, List<u8>)>) | refused(Int)

fn assembled(statements: [Statement]) -> Layout {
  program = rings.assemble(source_of(statements)) catch error { return :refused(error.line) }
  :segments(program.segments.map(segment => {
    (segment.kind, List.filled_by(segment.limit, i => segment.contents.get(i) else 0))
  }))
}

fn asked_for(statements: [Statement]) -> Layout {
  var segments: List<(Kind, List<u8>)> = [(:code, [])]
  for i, statement in statements {
    added: List<u8> = match statement {
      :segment(kind, limit) => {
        segments.push((kind, List.filled(if kind is :stack { limit } else { 0 }, u8(0))))
        continue
      }
      :label => continue
      :zeros(count) => List.filled(count, u8(0))
      :byte(byte) => [byte]
      :instruction => [0x51, 0, 0, 0, 0, 0, 0, 0]
    }

    edit current = segments[segments.size - 1]
    if current.0 is :stack { return :refused(i + 2) }
    current.1.append(added)
  }

  :segments(segments)
}

test "a stack has its declared limit, and any other segment has just the lines that follow it" (
  statements: List<Statement>,
) {
  expect assembled(statements) == asked_for(statements)
}
