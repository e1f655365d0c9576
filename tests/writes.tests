// Bytes that the host puts in a segment between runs.
import rings { Address, BadWrite, Location, Machine, Program }
import ./helpers { access, machine_for }

// The numbers of the segments in `watcher`.
const s3 = 2
const screen = 3
const title = 4
const reader = 6
const app = 7

// The app has a reader wait, for up to 20 steps, until the count on the screen changes.
fn watcher(app_code: Str = "enter watch\nhalt r0", shown: Str = `bytes "Inbox: 3 new"`) -> Program {
  rings.assemble("""
    stack s0 ring 0 limit 256
    stack s2 ring 2 limit 256
    stack s3 ring 3 limit 256
    variables screen ring 0 readers 2
      {shown}
    constants title ring 3
      bytes "Mail"
    gate watch() at reader callers 3 budget 20
    gate measure(text: read size, size) at kernel callers 3
    code kernel ring 0
      pop r0
      ret
    code reader ring 2
      addr a0, screen
      load8 r1, [a0 + 7]
    again:
      load8 r0, [a0 + 7]
      beq r0, r1, again
      ret
    start app
    code app ring 3
      {app_code}
    """)
}

// Passes a length of 9 for the 4 bytes of the title.
const overlong_call = "addr a0, title\npusha a0\nmov r1, 9\npush r1\nenter measure\nhalt r0"

fn screen_of(machine: Machine) -> Text {
  (machine.bytes(screen) else panic("the screen exists")).utf8_lossy()
}

fn watch_failures(machine: Machine) -> Int {
  machine.failures(0)?.count else panic("the gate exists")
}

test "a helper that's waiting sees a write, which costs it no budget" {
  program = watcher()
  var machine = Machine(program)
  expect machine.run(each(5, 17)) == :out_of_steps
  machine.write(screen, 7, "4")
  expect machine.run(1000) == :halted(52)
  expect machine.number(15) == 0 and watch_failures(machine) == 0
  expect screen_of(machine) == "Inbox: 4 new"
  expect screen_of(Machine(program)) == "Inbox: 3 new"
}

test "a write can come too late for a helper's budget" {
  program = watcher()
  var machine = Machine(program)
  expect machine.run(18) == :out_of_steps
  machine.write(screen, 7, "4")
  expect machine.run(1000) == :halted(0)
  expect machine.number(15) == 3
  expect machine.failures(0)?.latest is some(failure)
    and failure.describe(program)
      == "call through watch failed: out of steps at reader+32 in ring 2"
}

test "a write between a failure's two steps is kept, and doesn't save the call" {
  var machine = Machine(watcher())
  expect machine.run(22) == :out_of_steps
  expect machine.location() == Location { segment: reader, offset: 16 }
  expect watch_failures(machine) == 1

  machine.write(screen, 7, "4")
  expect machine.run(1) == :out_of_steps
  expect machine.location() == Location { segment: app, offset: 8 } and machine.number(15) == 3
  expect screen_of(machine) == "Inbox: 4 new" and watch_failures(machine) == 1
}

test "every byte of a write has to fit" {
  var machine = Machine(watcher())
  machine.write(screen, 9, "old")
  expect screen_of(machine) == "Inbox: 3 old"

  before = copy machine
  expect machine.write(screen, 9, "seen") fails :outside_segment
  for offset in [-1, 12, Int.max_value(), Int.min_value()] {
    expect machine.write(screen, offset, "x") fails :outside_segment
  }

  for offset in 0..=12 { machine.write(screen, offset, "") }
  for offset in [-1, 13] {
    expect machine.write(screen, offset, "") fails :outside_segment
  }

  expect machine == before
}

test "a missing or read-only segment is refused, whatever the offset and the bytes" {
  var machine = Machine(watcher())
  (offset, bytes) = (each(0, 100, -1), each("", "x"))
  for segment in [title, reader] {
    expect machine.write(segment, offset, bytes) fails :read_only
  }

  for segment in [8, -1, 65_536 + screen] {
    expect machine.write(segment, offset, bytes) fails :no_such_segment
  }

  expect machine == Machine(watcher())
}

fn wording(refusal: BadWrite) -> Text { "{refusal}" }

test wording {
  :no_such_segment => "there's no such segment"
  :read_only       => "the segment is read-only"
  :outside_segment => "the write is outside the segment"
}

test "an instruction that faulted is tried again on the new bytes" {
  program = watcher(overlong_call)
  var machine = Machine(program)
  expect machine.run(1000) is :faulted(fault)
    and fault.describe(program)
      == "fault at app+32 in ring 3: argument 0: can't read 9 bytes at offset 0 of title, as that's outside the segment"

  machine.write(s3, 240, [4])
  expect machine.run(1000) == :halted(4)
}

test "the host can't alter an address that's about to be passed" {
  var machine = Machine(watcher(overlong_call))
  expect machine.run(4) == :out_of_steps

  // This is the byte that has the address's segment.
  machine.write(s3, 252, [screen])
  expect machine.run(1000) is :faulted(fault) and fault.reason == :expected_address(0)
}

test "a gate checks a length that's written before its enter, but not one that's written after" {
  var early = machine_for("""
      pusha sp
      push zero
      enter measure
      halt r0
    gate measure(text: read size, size) at kernel callers 3
    code kernel ring 0
      pop r0
      ret
    """)

  // Each ring's stack is the segment with its own number.
  var late = copy early
  expect late.run(3) == :out_of_steps
  late.write(0, 48, [255])
  expect late.run(1000) == :halted(255)

  expect early.run(2) == :out_of_steps
  early.write(3, 48, [255])
  expect early.run(1000) is :faulted(fault)
    and fault.location == Location { segment: 4, offset: 16 }
    and fault.reason == :argument_refused(0, :past_limit, access(:read, 3, 64, 255, 3))
}

test "a word stops being an address exactly if one of its bytes is written" {
  (offset, size, word) = (each(0..=24), each(0, 1, 2, 8, 9, 17), each(0..3))
  var machine = machine_for("""
    addr a0, slots
    storea a0, [a0]
    storea a0, [a0 + 8]
    storea a0, [a0 + 16]
    loada a1, [a0 + {8 * word}]
    halt zero
    variables slots ring 3
      zeros 41
    """)

  // It's enough to write the bytes that are already there.
  expect machine.run(4) == :out_of_steps
  slots = copy (machine.bytes(5) else panic("the slots exist"))
  machine.write(5, offset, slots[offset..offset + size])

  outcome = machine.run(2)
  if any at in offset..offset + size { at / 8 == word } {
    expect outcome is :faulted(fault)
      and fault.reason == :refused(:not_an_address, access(:read, 5, 8 * word, 8, 3))
  } else {
    expect outcome == :halted(0)
    expect machine.address(1) == Address { segment: 5, offset: 0, trust: 3 }
  }
}
