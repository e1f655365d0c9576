// Runs each random program beside a twin that has other bytes in the segments that a ring may not
// read. That ring mustn't be able to tell them apart.
import random
import rings { Machine, Program, Ring, Segment }
import ./generator { max_steps, random_program }
import ./helpers { View, view_of }

fn is_hidden(segment: Segment, ring: Ring) -> Bool {
  ring > segment.ring and ring > segment.readers
}

fn with_other_secrets(program: Program, ring: Ring, seed: u64) -> Program {
  var twin = copy program, rng = random.new(seed)
  for edit segment in twin.segments {
    if is_hidden(segment, ring) { segment.contents = rng.bytes(segment.limit) }
  }

  twin
}

// What a host can see, without the segments that are hidden from this ring.
fn view_from(ring: Ring, machine: Machine, program: Program) -> View {
  var view = view_of(machine, program)
  for i, segment in program.segments {
    if is_hidden(segment, ring) { view.bytes[i].clear() }
  }

  view
}

// Steps both until a more trusted ring is reached. Returns whether they ended by trying to read a
// segment that they have too little trust for.
fn compare_twins(seed: u64, ring: Ring, has_budgets: Bool) -> Bool {
  program = random_program(seed, has_budgets)
  var machine = Machine(program), twin = Machine(with_other_secrets(program, ring, seed))
  for _ in 0..max_steps {
    if machine.ring() < ring { break }
    outcome = machine.run(1)
    expect twin.run(1) == outcome
    expect view_from(ring, twin, program) == view_from(ring, machine, program)
    if outcome is :out_of_steps { continue }
    return outcome is :faulted(fault)
      and fault.reason is :refused(:too_little_trust, access)
      and access.mode is :read
  }

  false
}

test "a ring can't tell what's in the segments that it may not read" (seed: u64, ring: Ring) {
  _ = compare_twins(seed, ring, has_budgets: each(false, true))
}

test "that holds in programs that try to read them" {
  set_time_limit(120s)
  ring: Ring = each(1, 2, 3)
  var attempts = 0
  for seed in 0..1000 {
    if compare_twins(u64(seed), ring, has_budgets: false) { attempts += 1 }
  }

  expect attempts >= 10
}
