// Nests contained calls as deep as one ring may, and fails two million more under them. It would
// take far too long if a step looked through the calls that cover it. Then the helper hangs until
// the oldest call's budget is used up, which an argument can set to as much as 4294967295.
import rings { Machine }

const rounds = 1_000_000

fn source(budget: Int) -> Text {
  """
    stack outer ring 3 limit 0
    stack inner ring 2 limit 0
    gate oldest() at helper callers 3 budget {budget}
    gate deeper() at helper callers 2 budget 4294967295
    gate hang() at helper.spin callers 2 budget 1
    gate crash() at helper.crash callers 2 budget 1
    gate work() at helper.work callers 2 budget 1

    start app
    code app ring 3
      mov r1, 65536
      mov r2, {rounds}
      enter oldest
      halt r15

    code helper ring 2
      sub r1, r1, 1
      beq r1, zero, again
      enter deeper
    again:
      enter hang
      enter crash
      enter work
      sub r2, r2, 1
      bne r2, zero, again
    spin:
      jump spin
    crash:
      div r1, r1, 0
    work:
      ret
    """
}

fn main() -> u8 {
  budget = Env.args().first()?.to_int() else 10_000_000
  program = rings.assemble(source(budget))
  var machine = Machine(program)

  // The app has four instructions, and each failure takes two steps that no budget pays for.
  steps = budget + 4 + 2 * (2 * rounds + 1)
  is_exact = machine.run(steps - 1) == :out_of_steps and machine.run(1) == :halted(3)
  counts = List.filled_by(program.gates.size, gate => machine.failures(gate)?.count else -1)
  Console.print("{is_exact} {counts}")
  if is_exact and counts == [1, 0, rounds, rounds, 0] { 0 } else { 1 }
}
