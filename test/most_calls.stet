// Fills the default depth of all four rings with contained calls, which take the most memory.
import rings { Machine }

const depth = 65_536

// Each ring enters itself until it has one call left, and uses that to go inward. Ring 0 has
// nowhere further to go, and enters itself until it's refused. r0 counts the calls that are tried.
fn source() -> Text {
  var text = "start code3\n"
  for ring in 0..4 {
    text.add("""
      gate inward{ring}() at code{max(ring - 1, 0)} callers 3 budget 4294967295
      gate deeper{ring}() at code{ring}.again callers 3 budget 4294967295
      code code{ring} ring {ring}
        mov r1, {depth}
      again:
        add r0, r0, 1
        sub r1, r1, 1
        beq r1, zero, last
        enter deeper{ring}
      last:
        enter inward{ring}
      stack stack{ring} ring {ring} limit 0

      """)
  }

  text
}

fn main() -> u8 {
  program = rings.assemble(source())
  var machine = Machine(program)

  // Each try takes four steps, and each of the five arrivals at a segment's start takes one.
  tries = 4 * depth + 1
  _ = machine.run(4 * tries + 5)
  gate = program.find_gate("inward0") else panic("it's declared above")
  failure = machine.failures(gate)?.latest else return 1
  Console.print("{machine.number(0)} tries, and then {failure.describe(program)}")
  if machine.number(0) == tries and failure.cause == :faulted(:calls_too_deep) { 0 } else { 1 }
}
