// Makes a million small writes to a large segment, which would take far too long if a write took
// time for the segment's size. Then it writes the end of the largest segment, all of which an
// argument can ask for, as 4294967295.
import rings { Machine }

const screen = 0

fn machine_with_screen(size: Int) -> Machine {
  Machine(rings.assemble("""
    variables screen ring 0 readers 2
      zeros {size}
    stack s3 ring 3 limit 256
    start app
    code app ring 3
      halt r0
    """))
}

fn sum_of_screen(machine: Machine) -> Int {
  (machine.bytes(screen) else panic("the screen exists")).sum(byte => Int(byte))
}

fn small_writes_are_quick() -> Bool {
  var machine = machine_with_screen(100_000_000)
  start = Clock.monotonic()
  for offset in 0..100_000_000 by 100 { machine.write(screen, offset, [1]) }
  (taken, sum) = (Clock.monotonic() - start, sum_of_screen(machine))
  Console.print("a million writes took {taken}, and add up to {sum}")
  taken < 10s and sum == 1_000_000
}

fn last_bytes_can_be_written(count: Size) -> Bool {
  limit = Int(u32.max_value())
  var machine = machine_with_screen(limit)
  machine.write(screen, limit - count, List.filled(count, u8(1)))
  sum = sum_of_screen(machine)
  Console.print("the last {count} bytes were written, and add up to {sum}")
  sum == count and machine.run(1) == :halted(0)
}

fn main() -> u8 {
  count = Env.args().first()?.to_int() else 1_000_000
  if small_writes_are_quick() and last_bytes_can_be_written(count) { 0 } else { 1 }
}
