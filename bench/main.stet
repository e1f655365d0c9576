// Times the processor on each kind of work.
import rings { Location, Machine }

const source: Str = embed "workloads.asm"
const steps = 300_000_000

fn main() {
  var program = rings.assemble(source)
  for name in ["arithmetic", "memory", "recursion", "gates", "contained"] {
    segment = program.find_segment(name) else panic("each workload is a segment")
    program.start = Location { segment: u16(segment), offset: 0 }
    var machine = Machine(program)

    start = Clock.monotonic()
    outcome = machine.run(steps)
    nanoseconds = (Clock.monotonic() - start).float_seconds() * 1e9 / F64(steps)
    Console.print("{name.pad_end(11)} {nanoseconds.to_fixed(2)} ns a step, then {outcome}")
  }
}
