// Runs random programs on the processor and on the model, and compares them after every step.
import random { Rng }
import rings { Gate, Kind, Location, Machine, Mode, Outcome, Parameter, Program, Segment }
import ./model { Model, field_limits }

const code_segments = 5
const code_size = 400
const gate_count = 8
const segment_count = code_segments + 8
const max_steps = 150

// Code comes first, then the four stacks, and then data. The code is left blank.
fn random_layout(edit rng: Rng) -> Program {
  var segments = List<Segment>()
  for i in 0..code_segments {
    ring = if i == 0 and rng.chance(0.8) { 3 } else { u8(rng.below(4)) }
    segments.push(Segment { name: "", kind: :code, ring, limit: code_size })
  }

  for ring in 0..4 {
    limit = u32(8 * rng.below(4 + 4 * ring))
    segments.push(Segment { name: "", kind: :stack, ring: u8(ring), limit })
  }

  while segments.size < segment_count {
    kind: Kind = if rng.chance(0.8) { :variables } else { :constants }
    (ring, readers, limit) = (u8(rng.below(4)), u8(rng.below(4)), rng.below(40))
    segments.push(Segment {
      name: "",
      kind,
      ring,
      readers,
      limit: u32(limit),
      contents: rng.bytes(limit / 2),
    })
  }

  gates = List.filled_by(gate_count, _ => random_gate(edit rng))
  Program {
    segments,
    gates,
    start: Location { segment: 0, offset: 0 },
    max_call_depth: rng.between(2, 9),
  }
}

fn random_gate(edit rng: Rng) -> Gate {
  var parameters = List.filled(rng.below(4), Parameter.number)
  length_at = rng.below(3)
  for i in 0..parameters.size {
    if i == length_at or rng.chance(0.3) { continue }
    mode = Mode.all[rng.below(2)]
    is_sized = length_at < parameters.size and rng.chance(0.5)
    parameters[i] =
      :address(mode, if is_sized { :argument(length_at) } else { :fixed(u32(rng.below(10))) })
  }

  entry = Location { segment: u16(rng.below(code_segments)), offset: u32(8 * rng.below(30)) }
  Gate { name: "", entry, callers: u8(min(rng.below(12), 3)), parameters }
}

// Stores, addresses, pushes and gates come up more than once.
const opcodes: List<u8> = List.filled_by(256, i => u8(i)).filter(byte => field_limits(byte).0 > 0)
  + [u8(0x37), 0x38, 0x38, 0x39, 0x3a, 0x40, 0x42, 0x43, 0x52, 0x52].repeat(4)

// Mostly the first few registers, so that instructions use each other's results.
fn random_field(edit rng: Rng, limit: Int) -> u8 {
  if rng.chance(0.03) { return u8(rng.below(20)) }
  u8(if rng.chance(0.35) { limit - 1 } else { rng.below(3) })
}

fn random_instruction(edit rng: Rng) -> List<u8> {
  if rng.chance(0.01) { return rng.bytes(8) }
  opcode = opcodes[rng.below(opcodes.size)]
  (a_limit, b_limit, c_limit, _) = field_limits(opcode)
  var fields = [a_limit, b_limit, c_limit].map(limit => random_field(edit rng, limit))
  if opcode == 0x3a { fields = [fields[0], u8(rng.below(segment_count + 1)), 0] }
  constant = match opcode {
    0x20..=0x26 | 0x50 => 8 * rng.below(code_size / 8 + 1)
    0x52 => rng.below(gate_count + 1)
    else => [0, 0, 0, 8, 8, -8, 16, rng.between(-9, 70), Int.wrap(rng.next())][rng.below(9)]
  }

  concat([[opcode], fields, u32.wrap(constant).le_bytes()])
}

// Purely random code would fault at once. So this writes each instruction as the model reaches it,
// and nearly always draws again if it would end the run or lead back to code that's written.
fn random_program(seed: u64) -> Program {
  var rng = random.new(seed)
  var program = random_layout(edit rng)
  var model = Model(program)
  for _ in 0..max_steps {
    Location { segment, offset } = model.at
    if not is_at_blank(model) {
      if model.step() is :out_of_steps { continue } else { break }
    }

    loop {
      instruction = random_instruction(edit rng)
      model.bytes[segment][offset..offset + 8].copy_from(instruction)
      var trial = copy model
      outcome = trial.step()
      goes_on = outcome is :out_of_steps and (is_at_blank(trial) or instruction[0] >= 0x51)
      is_rare = outcome is :faulted(fault) and fault.reason is :argument_refused(_, _, _)
      if goes_on or rng.chance(if is_rare { 0.5 } else { 0.015 }) { break }
    }

    _ = model.step()
  }

  for i in 0..code_segments { program.segments[i].contents = model.bytes[i] }
  program
}

fn is_at_blank(model: Model) -> Bool { model.bytes[model.at.segment].le64(model.at.offset) == 0 }

fn agree(machine: Machine, model: Model) -> Bool {
  machine.location() == model.at
    and machine.ring() == model.ring()
    and (every i in 0..17 { machine.number(u8(i)) == model.numbers[i] })
    and (every i in 0..9 { machine.address(u8(i)) == model.addresses[i] })
    and every i, bytes in model.bytes { machine.bytes(i) == bytes[..] }
}

// Adds a name for each change of ring and for the ending to `seen`.
fn compare_runs(program: Program, edit seen: Set<Text>) {
  var machine = Machine(program), model = Model(program), outcome = Outcome.out_of_steps
  for _ in 0..max_steps {
    ring = machine.ring()
    outcome = machine.run(1)
    expected = model.step()
    expect outcome == expected
    expect agree(machine, model)
    if machine.ring() != ring { seen.add("{ring} to {machine.ring()}") }
    if outcome is not :out_of_steps { break }
  }

  var unpaused = Machine(program)
  expect unpaused.run(max_steps) == outcome
  expect unpaused == machine
  seen.add(name_of(outcome))
}

fn name_of(outcome: Outcome) -> Text {
  :faulted(fault) = outcome else return "{outcome}".cut('(').0
  match fault.reason {
    :refused(refusal, _) => "access {refusal}"
    :argument_refused(_, refusal, _) => "argument {refusal}"
    else => "{fault.reason}".cut('(').0
  }
}

test "the processor agrees with the model" (seed: u64) {
  var seen = Set<Text>()
  compare_runs(random_program(seed), edit seen)
}

test "they agree on programs that reach every ending, and cross between every two rings" {
  set_time_limit(120s)
  var seen = Set<Text>()
  for seed in 0..5000 { compare_runs(random_program(u64(seed)), edit seen) }
  expect seen.count(name => name.contains(" to ")) == 12

  // A halt, no more steps, 15 plain reasons, 5 refusals of an access and 3 of an argument.
  expect seen.count(name => not name.contains(" to ")) == 25
}
