// Assembles and runs a program that has every segment number in use, a gate for each code segment,
// calls nested through all of them, and a segment with the largest limit.
import rings { Machine }

const links = 65_536 - 4

fn source() -> Text {
  var text = """
    start app
    variables huge ring 3
      zeros 0xfffffffe
    last:
      zeros 1
    code app ring 3
      addr a0, huge.last
      pusha a0
      enter gate0
      load8 r0, [a0]
      add r0, r0, r1
      halt r0

    """

  for link in 0..links {
    work = if link + 1 < links { "enter gate{link + 1}" } else { "popa a1\nstore8 r1, [a1]" }
    text.add("gate gate{link}(byte: write 1) at link{link} callers 3\n")
    text.add("code link{link} ring 0\nadd r1, r1, 1\n{work}\nret\n")
  }

  text + "stack outer ring 3 limit 8\nstack inner ring 0 limit 8"
}

fn main() -> u8 {
  var machine = Machine(rings.assemble(source()))
  outcome = machine.run(1_000_000)
  Console.print("{outcome}")
  if outcome == :halted(links + links % 256) { 0 } else { 1 }
}
