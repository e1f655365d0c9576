// Moves a screen reader from ring to ring, to see where it can do its job and can't do harm.
import rings { Location, Machine, Program, Ring }

const source: Str = embed "screen_reader.asm"

fn segment_named(program: Program, name: Str) -> u16 {
  u16(program.find_segment(name) else panic("the demo's source declares this segment"))
}

fn try_out(take program: Program, reader_ring: Ring, app: Str) -> Text {
  program.segments[segment_named(program, "reader")].ring = reader_ring
  program.start = Location { segment: segment_named(program, app), offset: 0 }

  var machine = Machine(program)
  var report = match machine.run(10_000) {
    :halted(_) => {
      speaker = machine.bytes(segment_named(program, "speaker")) else panic("it was just found")
      "says \"{speaker[8..][..Int(speaker.load_le64(0))].utf8_lossy()}\""
    }
    :faulted(fault) => fault.describe(program)
    :out_of_steps => "is still running"
  }

  for gate in 0..program.gates.size {
    if machine.failures(gate)?.latest is some(failure) {
      report.add(" after a {failure.describe(program)}")
    }
  }

  report
}

fn main() {
  program = rings.assemble(source)
  for ring in [u8(0), 2, 3] {
    Console.print("With the reader in ring {ring}:")
    for app in ["honest_app", "sly_app", "rogue_reader"] {
      Console.print("  {app.pad_end(13)} {try_out(copy program, ring, app)}")
    }
  }

  Console.print("With the reader in ring 2, behind gates that have budgets:")
  for app in ["crashed_reader", "hung_reader"] {
    Console.print("  {app.pad_end(14)} {try_out(copy program, 2, app)}")
  }
}
