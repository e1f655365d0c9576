// Programs that are written out as bytes, which pins down the encoding.
import rings { Fault, Location, Machine, Outcome, Program, Reason, Segment }
import ./helpers { run_program }

fn raw_program(instructions: [[u8; 8]]) -> Program {
  contents = instructions.flat_map(instruction => instruction.list())
  Program {
    segments: [
      Segment { name: "app", kind: :code, ring: 3, limit: u32(contents.size), contents },
      Segment { name: "app_stack", kind: :stack, ring: 3, limit: 64 },
    ],
    start: Location { segment: 0, offset: 0 },
  }
}

fn fault_at(offset: u32, reason: Reason) -> Outcome {
  :faulted(Fault { reason, ring: 3, location: Location { segment: 0, offset } })
}

const factorial: List<[u8; 8]> = [
  [0x1b, 0, 0, 16, 1, 0, 0, 0],              // r0 = 1
  [0x1b, 1, 0, 16, 5, 0, 0, 0],              // r1 = 5
  [0x12, 0, 0, 1, 0, 0, 0, 0],               // r0 *= r1
  [0x10, 1, 1, 16, 0xff, 0xff, 0xff, 0xff],  // r1 += -1
  [0x22, 1, 16, 0, 16, 0, 0, 0],             // Back to offset 16, unless r1 is 0
  [0x01, 0, 0, 0, 0, 0, 0, 0],               // Halt with r0
]

test "a program's bytes run to a result" {
  expect run_program(raw_program(factorial)).outcome == :halted(120)
}

test "a run stops after its steps, and the next one carries on" {
  var machine = Machine(raw_program(factorial))
  expect machine.run(0) == :out_of_steps and machine.location().offset == 0
  expect machine.run(3) == :out_of_steps and machine.number(0) == 5
  expect machine.run(14) == :out_of_steps and machine.location().offset == 40
  expect machine.run(1) == :halted(120)
  expect machine.run(1) == :halted(120)
}

test "bytes that mean nothing are a fault once they're reached" {
  bad: [u8; 8] = each(
    [0x00, 0, 0, 0, 0, 0, 0, 0],
    [0xff, 0, 0, 0, 0, 0, 0, 0],
    [0x10, 16, 0, 0, 0, 0, 0, 0],  // A write to the zero register
    [0x10, 0, 17, 0, 0, 0, 0, 0],  // No such register
    [0x20, 0, 0, 0, 4, 0, 0, 0],   // A jump into the middle of an instruction
  )

  expect run_program(raw_program([factorial[0], bad])).outcome == fault_at(8, :bad_instruction)
  expect run_program(raw_program([factorial[5], bad])).outcome == :halted(0)
}

test "code can't run or jump past its segment's limit" {
  expect run_program(raw_program([factorial[0]])).outcome == fault_at(8, :past_end_of_code)
  expect run_program(raw_program([[0x20, 0, 0, 0, 0xf8, 0xff, 0xff, 0xff]])).outcome
    == fault_at(0xffff_fff8, :past_end_of_code)
}

test "dividing by zero is a fault" {
  expect run_program(raw_program([[each(0x13, 0x14), 0, 0, 0, 0, 0, 0, 0]])).outcome
    == fault_at(0, :divide_by_zero)
}
