// Makes random programs that run for a while before they halt or fault.
import random { Rng }
import rings { Gate, Kind, Location, Mode, Parameter, Program, Ring, Segment }
import ./model { Model, field_limits }

pub const max_steps = 200

const gate_count = 8
const sp = 8

// The processor allows 255 parameters, but a long list would seldom be fair or fit a random stack.
const most_parameters_drawn = 7

// A segment that's only there to give the others higher numbers.
const filler = Segment { name: "filler", kind: :constants, ring: 0, limit: 0 }

fn random_ring(edit rng: Rng) -> Ring { u8(rng.below(4)) }

fn pick<T: Copy>(edit rng: Rng, items: [T]) -> T { rng.choice(items) else panic("none to pick") }

// The numbers of the segments that pass a test, apart from fillers.
fn numbers_of(segments: [Segment], is_wanted: fn(Segment) -> Bool) -> List<u16> {
  var numbers = List<u16>()
  for i, segment in segments {
    if segment.name != filler.name and is_wanted(segment) { numbers.push(u16(i)) }
  }

  numbers
}

// Code is left blank.
fn random_segment(edit rng: Rng, kind: Kind, ring: Ring) -> Segment {
  limit = match kind {
    :code => 8 * rng.between(20, 120)
    :stack => 8 * rng.below(10 + 6 * ring)
    :constants | :variables => rng.below(40)
  }

  Segment {
    name: "",
    kind,
    ring,
    readers: if rng.chance(0.5) { random_ring(edit rng) } else { 0 },
    limit: u32(limit),
    contents: if kind is :code { [] } else { rng.bytes(rng.below(limit + 1)) },
  }
}

fn random_segments(edit rng: Rng) -> List<Segment> {
  var segments = List<Segment>()
  for i in 0..rng.between(2, 7) {
    ring = if i == 0 and rng.chance(0.8) { 3 } else { random_ring(edit rng) }
    segments.push(random_segment(edit rng, :code, ring))
  }

  for ring in 0..4 {
    if segments.any(segment => segment.ring == ring) or rng.chance(0.5) {
      segments.push(random_segment(edit rng, :stack, u8(ring)))
    }
  }

  for _ in 0..rng.below(7) {
    kind: Kind = if rng.chance(0.8) { :variables } else { :constants }
    ring = random_ring(edit rng)
    segments.push(random_segment(edit rng, kind, ring))
  }

  if rng.chance(0.03) { segments.grow_by(rng.between(300, 600), filler) }
  rng.shuffle(edit segments)
  segments
}

fn random_entry(edit rng: Rng, segments: [Segment], code: [u16]) -> Location {
  segment = pick(edit rng, code)
  Location { segment, offset: u32(8 * rng.below(segments[segment].limit / 16)) }
}

fn random_parameters(edit rng: Rng) -> List<Parameter> {
  count = rng.below(if rng.chance(0.5) { 3 } else { most_parameters_drawn + 1 })
  is_number = List.filled_by(count, _ => rng.chance(0.4))
  numbers = List.filled_by(count, i => i).filter(i => is_number[i])
  List.filled_by(count, i => {
    if is_number[i] { return Parameter.number }
    mode = pick(edit rng, Mode.all)
    if rng.chance(0.5) and rng.choice(numbers) is some(other) {
      return :address(mode, :argument(other))
    }

    :address(mode, :fixed(u32(rng.below(10))))
  })
}

// Most programs start in their outermost ring, so that they can reach the others.
fn random_layout(edit rng: Rng) -> Program {
  segments = random_segments(edit rng)
  code = numbers_of(segments, segment => segment.kind is :code)
  gates = List.filled_by(gate_count, _ => Gate {
    name: "",
    entry: random_entry(edit rng, segments, code),
    callers: u8(min(rng.below(12), 3)),
    parameters: random_parameters(edit rng),
  })

  outermost = code.filter(i => code.all(other => segments[other].ring <= segments[i].ring))
  starts = if rng.chance(0.8) { outermost } else { code }
  start = random_entry(edit rng, segments, starts)
  Program { segments, gates, start, max_call_depth: rng.between(2, 9) }
}

// Most gates get a budget. The small ones often run out together, and the largest never does.
fn add_budgets(edit rng: Rng, edit program: Program) {
  for edit gate in program.gates {
    if rng.chance(0.25) { continue }
    gate.budget = if rng.chance(0.1) {
      u32.max_value()
    } else {
      u32(rng.below(pick(edit rng, [8, 40])))
    }
  }
}

fn encode(opcode: u8, fields: [u8; 3], constant: Int) -> List<u8> {
  concat([[opcode], fields, u32.wrap(constant).le_bytes()])
}

fn make_address(register: u8, segment: u16, offset: Int) -> List<u8> {
  encode(0x3a, [register, u8(segment % 256), u8(segment / 256)], offset)
}

// Stores, addresses, pushes and gates come up more than once.
const opcodes: List<u8> = List.filled_by(256, i => u8(i)).filter(byte => field_limits(byte).0 > 0)
  + [u8(0x37), 0x38, 0x38, 0x39, 0x3a, 0x40, 0x42, 0x43, 0x52, 0x52].repeat(4)

// Mostly the first few registers, so that instructions use each other's results.
fn random_field(edit rng: Rng, limit: Int) -> u8 {
  if rng.chance(0.03) { return u8(rng.below(20)) }
  u8(if rng.chance(0.35) { limit - 1 } else { rng.below(3) })
}

// `used` has the numbers of the segments that aren't fillers.
fn random_instruction(edit rng: Rng, model: Model, used: [u16]) -> List<u8> {
  if rng.chance(0.01) { return rng.bytes(8) }
  opcode = pick(edit rng, opcodes)
  (a_limit, b_limit, c_limit, _) = field_limits(opcode)
  a = random_field(edit rng, a_limit)
  constant = match opcode {
    0x20..=0x26 | 0x50 => 8 * rng.below(model.bytes[model.at.segment].size / 8 + 1)
    0x52 => rng.below(gate_count + 1)
    else => [0, 0, 0, 8, 8, -8, 16, rng.between(-9, 70), Int.wrap(rng.next())][rng.below(9)]
  }

  if opcode == 0x3a {
    segment = if rng.chance(0.07) { u16(model.bytes.size) } else { pick(edit rng, used) }
    return make_address(a, segment, constant)
  }

  encode(opcode, [a, random_field(edit rng, b_limit), random_field(edit rng, c_limit)], constant)
}

// Pushes a gate's arguments and calls it. Chance alone would hardly ever get a long list right, so
// each argument is usually a fair one.
fn random_call(edit rng: Rng, model: Model, used: [u16]) -> List<List<u8>> {
  gate = rng.below(gate_count)
  writable = numbers_of(model.program.segments, s => s.kind.is_writable and s.ring >= model.ring())
  var instructions = List<List<u8>>()
  for parameter in model.program.gates[gate].parameters {
    if (parameter is :number) != rng.chance(0.02) {
      size = if rng.chance(0.9) { rng.below(9) } else { rng.between(-9, 200) }
      instructions.append([encode(0x1b, [3, 0, 16], size), encode(0x40, [3, 0, 0], 0)])
    } else if rng.chance(0.1) {
      instructions.push(encode(0x42, [random_field(edit rng, sp + 1), 0, 0], 0))
    } else {
      segment = if rng.chance(0.9) { pick(edit rng, writable) } else { pick(edit rng, used) }
      instructions.append([make_address(3, segment, rng.below(4)), encode(0x42, [3, 0, 0], 0)])
    }
  }

  instructions + [encode(0x52, [0, 0, 0], gate)]
}

// Makes an address in any segment, and loads or stores through it.
fn random_visit(edit rng: Rng, used: [u16]) -> List<List<u8>> {
  segment = pick(edit rng, used)
  [
    make_address(2, segment, 8 * rng.below(3)),
    encode(u8(rng.between(0x30, 0x39)), [u8(rng.below(3)), 2, 16], 0),
  ]
}

// Purely random code would fault at once. So this writes each instruction as the model reaches it,
// and nearly always draws again if it would end the run or lead back to code that's written.
pub fn random_program(seed: u64, has_budgets: Bool) -> Program {
  var rng = random.new(seed)
  var program = random_layout(edit rng)
  if has_budgets { add_budgets(edit rng, edit program) }
  used = numbers_of(program.segments, _ => true)

  // `planned` is the rest of a gate call or a visit, last instruction first.
  var model = Model(program), planned = List<List<u8>>()
  for _ in 0..max_steps {
    Location { segment, offset } = model.at
    if not is_at_blank(model) or model.failed is not none {
      if model.step() is :out_of_steps { continue } else { break }
    }

    if planned.is_empty() and rng.chance(0.15) {
      planned = if rng.chance(0.4) {
        random_call(edit rng, model, used)
      } else {
        random_visit(edit rng, used)
      }

      planned.reverse()
    }

    loop {
      instruction = planned.pop() else random_instruction(edit rng, model, used)
      model.bytes[segment][offset..offset + 8].copy_from(instruction)
      var trial = copy model
      outcome = trial.step()
      if outcome is :out_of_steps and (is_at_blank(trial) or instruction[0] >= 0x51) { break }
      planned.clear()
      if trial.failed is not none and rng.chance(0.1) { break }
      is_rare = outcome is :faulted(fault) and fault.reason is :argument_refused(_, _, _)
      if rng.chance(if is_rare { 0.4 } else { 0.015 }) { break }
    }

    if model.step() is not :out_of_steps { break }
  }

  for i in used {
    if program.segments[i].kind is :code { program.segments[i].contents = model.bytes[i] }
  }

  program
}

// Adds code in the starting ring that nests this many calls, of every kind. The last goes to the
// program's old start, and the first is its new one.
pub fn under_calls(edit rng: Rng, program: Program, count: Int) -> Program {
  var nested = copy program, contents = List<u8>()
  segment = u16(program.segments.size)
  for made in 1..=count {
    entry = if made == count { program.start } else { Location { segment, offset: u32(8 * made) } }
    if made < count and rng.chance(0.5) {
      contents.append(encode(0x50, [0, 0, 0], entry.offset))
    } else {
      contents.append(encode(0x52, [0, 0, 0], nested.gates.size))
      budget: u32? = if rng.chance(0.5) { u32.max_value() } else { none }
      nested.gates.push(Gate { name: "", entry, callers: 3, budget })
    }
  }

  ring = program.segments[program.start.segment].ring
  nested.segments.push(Segment { name: "", kind: :code, ring, limit: u32(8 * count), contents })
  nested.start = Location { segment, offset: 0 }
  nested
}

pub data Write { segment: Int, offset: Int, bytes: List<u8> }

// Half of the time, this aims at or beside a word that holds an address, if there is one.
pub fn random_write(edit rng: Rng, model: Model) -> Write {
  bytes = rng.bytes(rng.below(pick(edit rng, [3, 20])))
  if rng.chance(0.5) and rng.choice(model.stored.keys()) is some((segment, word)) {
    return Write { segment, offset: 8 * word + rng.between(-9, 9), bytes }
  }

  segment = rng.between(-1, model.bytes.size)
  limit = model.bytes.get(segment)?.size else 0
  offset = if rng.chance(0.05) { Int.wrap(rng.next()) } else { rng.between(-1, limit + 1) }
  Write { segment, offset, bytes }
}

fn is_at_blank(model: Model) -> Bool { model.bytes[model.at.segment].le64(model.at.offset) == 0 }
