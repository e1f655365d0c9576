// Runs random programs on the processor and on the model, and compares them after every step.
import random
import rings { Failure, Fault, Machine, Outcome }
import ./generator { Write, max_steps, random_program, random_write }
import ./helpers { View, run_program, view_of }
import ./model { Model }

fn expect_agreement(machine: Machine, model: Model) {
  expect view_of(machine, model.program) == View {
    ring: model.ring(),
    location: model.at,
    numbers: model.numbers.list(),
    addresses: model.addresses.list(),
    bytes: model.bytes,
    failures: List.filled_by(model.program.gates.size, gate => model.failures(gate)),
  }
}

// What the runs have reached, which shows whether the generator still makes the hard cases.
type Seen {
  crossings: Set<(u8, u8)> = Set(),
  endings: Set<Text> = Set(),
  // How many arguments an inward call copied, and the positions of those that were refused.
  copied_counts: Set<Int> = Set(),
  refused_positions: Set<Int> = Set(),
  // The kinds of segment that a ring read only because of their `readers`.
  kinds_read_by_guests: Set<Text> = Set(),
  has_loaded_high_address: Bool = false,
  // Why contained calls failed, and what was unusual about those failures.
  causes: Set<Text> = Set(),
  hard_failures: Set<Text> = Set(),
  // Why the host's writes were refused, and what was unusual about those that were made.
  write_refusals: Set<Text> = Set(),
  hard_writes: Set<Text> = Set(),
}

// Notes what the model did in a step that began in `ring`, and ran `instruction` without a fault.
fn Seen.add_step(edit self, ring: u8, instruction: [u8], model: Model) {
  if model.ring() != ring { @crossings.add((ring, model.ring())) }
  match instruction[0] {
    0x30..=0x33 => {
      segment = model.program.segments[model.addresses[instruction[2]].segment]
      if segment.ring < ring { @kinds_read_by_guests.add(segment.kind.name) }
    }
    0x38 | 0x43 => if model.addresses[instruction[1]].segment > 255 {
      @has_loaded_high_address = true
    }
    0x52 if model.ring() < ring =>
      @copied_counts.add(model.program.gates[instruction.load_le32(4)].parameters.size)
    else => {}
  }
}

// Notes the failure that the model has just recorded, of the call at this position.
fn Seen.add_failure(edit self, position: Int, model: Model) {
  Failure { cause, ring, location, .. } = model.log[model.log.size - 1]
  @causes.add(match cause {
    :faulted(reason) => name_of(:faulted(Fault { reason, ring, location }))
    :halted(_) => "halted"
    :out_of_steps => "out_of_steps"
  })

  (covering, under) = (model.covering(), model.returns[position + 1..])
  if covering[0] < position { @hard_failures.add("under another call") }
  if covering.count(i => model.call(i).budget == 0) > 1 { @hard_failures.add("in a tie") }
  if under.any(call => call.caller_stack is none) { @hard_failures.add("over a plain call") }
  if under.any(call => call.caller_stack is not none and call.contained is none) {
    @hard_failures.add("over a gate call")
  }

  if under.any(call => call.contained is some(inner) and inner.budget > 0) {
    @hard_failures.add("over a call with steps left")
  }

  if model.returns.count(call => call.contained is not none) > covering.size {
    @hard_failures.add("under an outer ring's call")
  }
}

fn Seen.add_ending(edit self, outcome: Outcome) {
  @endings.add(name_of(outcome))
  if outcome is :faulted(fault) and fault.reason is :argument_refused(position, _, _) {
    @refused_positions.add(position)
  }
}

fn name_of(outcome: Outcome) -> Text {
  :faulted(fault) = outcome else return "{outcome}".cut('(').0
  match fault.reason {
    :refused(refusal, _) => "access {refusal}"
    :argument_refused(_, refusal, _) => "argument {refusal}"
    else => "{fault.reason}".cut('(').0
  }
}

// Takes the same step in both, and notes what it did.
fn compare_step(edit machine: Machine, edit model: Model, edit seen: Seen) -> Outcome {
  (ring, at, was_failing) = (model.ring(), model.at, model.failed is not none)
  outcome = machine.run(1)
  expected = model.step()
  expect outcome == expected
  expect_agreement(machine, model)
  if model.failed is some(position) {
    seen.add_failure(position, model)
  } else if outcome is :out_of_steps and not was_failing {
    seen.add_step(ring, model.bytes[at.segment][at.offset..at.offset + 8], model)
  }

  outcome
}

// Makes the same write to both, and notes why it was refused or what was unusual about it.
fn compare_write(edit machine: Machine, edit model: Model, write: Write, edit seen: Seen) {
  Write { segment, offset, bytes } = write
  (before, addresses) = (copy machine, model.stored.size)
  model.write(segment, offset, bytes) catch expected {
    expect machine.write(segment, offset, bytes) fails refusal and refusal == expected
    expect machine == before
    seen.write_refusals.add(expected.name)
    return
  }

  machine.write(segment, offset, bytes)
  if bytes.is_empty() { return }
  if model.stored.size < addresses { seen.hard_writes.add("over an address") }
  if model.program.segments[segment].ring < model.ring() {
    seen.hard_writes.add("in an inner ring")
  }

  if not model.covering().is_empty() { seen.hard_writes.add("in a contained call") }
  if model.failed is not none { seen.hard_writes.add("during a failure") }
}

// A run goes on until ten tries have faulted. With `has_writes`, the host writes now and then, and
// always after a fault.
fn compare_runs(seed: u64, edit seen: Seen, has_budgets: Bool, has_writes: Bool = false) {
  program = random_program(seed, has_budgets)
  var machine = Machine(program), model = Model(program), rng = random.new(~seed)
  var outcome = Outcome.out_of_steps, faults = 0
  expect_agreement(machine, model)
  for _ in 0..max_steps {
    had_faulted = outcome is :faulted(_)
    if has_writes and (had_faulted or rng.chance(0.2)) {
      write = random_write(edit rng, model)
      compare_write(edit machine, edit model, write, edit seen)
      expect_agreement(machine, model)
    }

    outcome = compare_step(edit machine, edit model, edit seen)
    if had_faulted and outcome is :out_of_steps { seen.hard_writes.add("mending a fault") }
    if outcome is :faulted(_) { faults += 1 }
    if outcome is :halted(_) or faults == 10 { break }
  }

  seen.add_ending(outcome)
  if not has_writes {
    unpaused = run_program(program, max_steps)
    expect unpaused.outcome == outcome and unpaused.machine == machine
  }
}

test "the processor agrees with the model" (seed: u64) {
  var seen = Seen {}
  compare_runs(seed, edit seen, has_budgets: each(false, true))
}

test "a run with budgets leaves the same machine however it's split up" (seed: u64, runs: [u8; 9]) {
  program = random_program(seed, has_budgets: true)
  var machine = Machine(program), total = 0
  for steps in runs.map(byte => 1 + Int(byte) % 32) {
    total += steps
    var unpaused = Machine(program)
    expect machine.run(steps) == unpaused.run(total)
    expect machine == unpaused
  }
}

test "they agree on programs that reach every ending, and cross between every two rings" {
  set_time_limit(120s)
  var seen = Seen {}
  for seed in 0..5000 { compare_runs(u64(seed), edit seen, has_budgets: false) }

  expect seen.crossings.size == 12

  // A halt, no more steps, 15 plain reasons, 5 refusals of an access and 3 of an argument.
  expect seen.endings.size == 25
  expect seen.copied_counts == Set.of([0, 1, 2, 3, 4, 5, 6, 7])
  expect seen.refused_positions == Set.of([0, 1, 2, 3, 4, 5, 6])
  expect seen.kinds_read_by_guests.size == 4
  expect seen.has_loaded_high_address
}

test "they agree on programs whose contained calls fail in every way" {
  set_time_limit(120s)
  var seen = Seen {}
  for seed in 0..3000 { compare_runs(u64(seed), edit seen, has_budgets: true) }

  // That's each way that a run can end, apart from `nothing_to_return_to`.
  expect seen.causes.size == 24
  expect seen.hard_failures.size == 6
}

test "the processor agrees with the model when the host writes between steps" (seed: u64) {
  var seen = Seen {}
  compare_runs(seed, edit seen, has_budgets: each(false, true), has_writes: true)
}

test "they agree on writes that are refused in every way, or made at awkward times" {
  set_time_limit(120s)
  var seen = Seen {}
  for seed in 0..2000 {
    compare_runs(u64(seed), edit seen, has_budgets: seed % 2 == 0, has_writes: true)
  }

  expect seen.write_refusals.size == 3

  // The 4 cases that `compare_write` notes, and a fault that a write mends.
  expect seen.hard_writes.size == 5
}
