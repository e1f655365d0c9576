// Runs random programs on the processor and on the model, and compares them after every step.
import rings { Machine, Outcome, Program }
import ./generator { max_steps, random_program }
import ./model { Model }

fn agree(machine: Machine, model: Model) -> Bool {
  machine.location() == model.at
    and machine.ring() == model.ring()
    and (every i in 0..17 { machine.number(u8(i)) == model.numbers[i] })
    and (every i in 0..9 { machine.address(u8(i)) == model.addresses[i] })
    and every i, bytes in model.bytes { machine.bytes(i) == bytes[..] }
}

// What the runs have reached, which shows whether the generator still makes the hard cases.
type Seen {
  crossings: Set<(u8, u8)> = Set(),
  endings: Set<Text> = Set(),
  // How many arguments an inward call copied, and the positions of those that were refused.
  copied_counts: Set<Int> = Set(),
  refused_positions: Set<Int> = Set(),
  // The kinds of segment that a ring read only because of their `readers`.
  kinds_read_by_guests: Set<Text> = Set(),
  has_loaded_high_address: Bool = false,
}

// Notes what the model did in a step that began in `ring`, and ran `instruction` without a fault.
fn Seen.add_step(edit self, ring: u8, instruction: [u8], model: Model) {
  if model.ring() != ring { @crossings.add((ring, model.ring())) }
  match instruction[0] {
    0x30..=0x33 => {
      segment = model.program.segments[model.addresses[instruction[2]].segment]
      if segment.ring < ring { @kinds_read_by_guests.add(segment.kind.name) }
    }
    0x38 | 0x43 => if model.addresses[instruction[1]].segment > 255 {
      @has_loaded_high_address = true
    }
    0x52 if model.ring() < ring =>
      @copied_counts.add(model.program.gates[instruction.load_le32(4)].parameters.size)
    else => {}
  }
}

fn Seen.add_ending(edit self, outcome: Outcome) {
  @endings.add(name_of(outcome))
  if outcome is :faulted(fault) and fault.reason is :argument_refused(position, _, _) {
    @refused_positions.add(position)
  }
}

fn name_of(outcome: Outcome) -> Text {
  :faulted(fault) = outcome else return "{outcome}".cut('(').0
  match fault.reason {
    :refused(refusal, _) => "access {refusal}"
    :argument_refused(_, refusal, _) => "argument {refusal}"
    else => "{fault.reason}".cut('(').0
  }
}

fn compare_runs(program: Program, edit seen: Seen) {
  var machine = Machine(program), model = Model(program), outcome = Outcome.out_of_steps
  expect agree(machine, model)
  for _ in 0..max_steps {
    (ring, at) = (model.ring(), model.at)
    outcome = machine.run(1)
    expected = model.step()
    expect outcome == expected
    expect agree(machine, model)
    if outcome is not :out_of_steps { break }
    seen.add_step(ring, model.bytes[at.segment][at.offset..at.offset + 8], model)
  }

  var unpaused = Machine(program)
  expect unpaused.run(max_steps) == outcome
  expect unpaused == machine
  seen.add_ending(outcome)
}

test "the processor agrees with the model" (seed: u64) {
  var seen = Seen {}
  compare_runs(random_program(seed), edit seen)
}

test "they agree on programs that reach every ending, and cross between every two rings" {
  set_time_limit(120s)
  var seen = Seen {}
  for seed in 0..5000 { compare_runs(random_program(u64(seed)), edit seen) }
  expect seen.crossings.size == 12

  // A halt, no more steps, 15 plain reasons, 5 refusals of an access and 3 of an argument.
  expect seen.endings.size == 25
  expect seen.copied_counts == Set.of([0, 1, 2, 3, 4, 5, 6, 7])
  expect seen.refused_positions == Set.of([0, 1, 2, 3, 4, 5, 6])
  expect seen.kinds_read_by_guests.size == 4
  expect seen.has_loaded_high_address
}
