// A plain version of the processor. It decodes each instruction as it reaches it, consults the
// program's segments on each access, and shares no code with the real one. It makes no effort to
// check before it changes things, since `step` throws a faulting instruction's work away.
import rings {
  Access, Address, BadWrite, Cause, Failure, Failures, Fault, Location, Mode, Outcome, Program,
  Reason, Refusal, Ring,
}

pub data Return { to: Location, caller_stack: Address?, contained: Contained? = none }

// Each contained call counts down its own budget, and has its caller's registers.
pub data Contained { gate: u32, budget: Int, numbers: [Int; 17], addresses: [Address; 9] }

pub data Model {
  program: Program,
  bytes: List<List<u8>>,
  // The words that hold addresses, by segment and word number.
  stored: Map<(u16, Int), Address> = Map(),
  numbers: [Int; 17] = [0; 17],
  addresses: [Address; 9],
  at: Location,
  returns: List<Return> = [],
  // Every failure so far.
  log: List<Failure> = [],
  // Where in `returns` the last one's call is, until that's dropped.
  failed: Int? = none,
}

const sp = 8

pub fn Model.new(program: Program) -> Model {
  Model {
    program,
    bytes: program.segments.map(
      segment => List.filled_by(segment.limit, i => segment.contents.get(i) else 0)
    ),
    addresses: [empty_stack(program, program.segments[program.start.segment].ring); 9],
    at: program.start,
  }
}

fn empty_stack(program: Program, ring: Ring) -> Address {
  number =
    program.segments.find_where(s => s.kind is :stack and s.ring == ring) else panic("no stack")
  Address { segment: u16(number), offset: program.segments[number].limit, trust: ring }
}

pub fn Model.ring(self) -> Ring { @program.segments[@at.segment].ring }

pub fn Model.step(edit self) -> Outcome {
  if @failed is some(position) { return @drop_call(position) }
  covering = @covering()
  if covering.first_where(i => @call(i).budget == 0) is some(oldest) {
    return @fail_call(oldest, :out_of_steps)
  }

  var next = copy self
  for i in covering {
    next.returns[i].contained = Contained { ..@call(i), budget: @call(i).budget - 1 }
  }

  halted = next.execute() catch reason {
    if covering.last() is some(newest) { return @fail_call(newest, :faulted(reason)) }
    return :faulted(Fault { reason, ring: @ring(), location: @at })
  }

  if halted is some(number) {
    if covering.last() is some(newest) { return @fail_call(newest, :halted(number)) }
    return :halted(number)
  }

  self = next
  :out_of_steps
}

// Where in `returns` the calls are that cover the next instruction, oldest first.
pub fn Model.covering(self) -> List<Int> {
  List.filled_by(@returns.size, i => i).filter(i => {
    call = @returns[i].contained else return false
    @program.segments[@program.gates[call.gate].entry.segment].ring == @ring()
  })
}

pub fn Model.call(self, position: Int) -> Contained {
  @returns[position].contained else panic("this call isn't contained")
}

fn Model.fail_call(edit self, position: Int, cause: Cause) -> Outcome {
  @log.push(Failure { gate: @call(position).gate, cause, ring: @ring(), location: @at })
  @failed = position
  :out_of_steps
}

fn Model.drop_call(edit self, position: Int) -> Outcome {
  (back, call) = (@returns[position], @call(position))
  @at = back.to
  @addresses[sp] = back.caller_stack else panic("a gate call has its caller's stack")
  for i in 0..sp { @addresses[i] = call.addresses[i] }
  for i in 0..15 { @numbers[i] = call.numbers[i] }
  @numbers[15] = match @log[@log.size - 1].cause {
    :faulted(_) => 1
    :halted(_) => 2
    :out_of_steps => 3
  }

  @returns.truncate(position)
  @failed = none
  :out_of_steps
}

pub fn Model.failures(self, gate: Int) -> Failures {
  own = @log.filter(failure => failure.gate == gate)
  Failures { count: own.size, latest: own.last() }
}

pub fn Model.write(edit self, segment: Int, offset: Int, bytes: [u8]) fails BadWrite {
  if not (0 <= segment < @bytes.size) { fail :no_such_segment }
  if @program.segments[segment].kind is :code | :constants { fail :read_only }
  if offset < 0 or i128(offset) + i128(bytes.size) > i128(@bytes[segment].size) {
    fail :outside_segment
  }

  for i, byte in bytes {
    @bytes[segment][offset + i] = byte
    _ = @stored.swap_remove((u16(segment), (offset + i) / 8))
  }
}

// How many values the fields a, b and c can have, and what the constant has to be a multiple of.
pub table field_limits(opcode: u8) -> (Int, Int, Int, Int) {
  0x01 or 0x40                 => (17, 256, 256, 1)
  0x10..=0x1a                  => (16, 17, 17, 1)
  0x1b                         => (16, 256, 17, 1)
  0x20 or 0x44 or 0x45 or 0x50 => (256, 256, 256, 8)
  0x21..=0x26                  => (17, 17, 256, 8)
  0x30..=0x33                  => (16, 9, 17, 1)
  0x34..=0x37                  => (17, 9, 17, 1)
  0x38 or 0x3b                 => (8, 9, 17, 1)
  0x39                         => (9, 9, 17, 1)
  0x3a or 0x43                 => (8, 256, 256, 1)
  0x3c                         => (16, 9, 256, 1)
  0x41                         => (16, 256, 256, 1)
  0x42                         => (9, 256, 256, 1)
  0x51 or 0x52                 => (256, 256, 256, 1)
  else                         => (0, 0, 0, 1)
}

fn Model.execute(edit self) -> Int? fails Reason {
  word =
    copy (@bytes[@at.segment].slice(@at.offset, Int(@at.offset) + 8) else fail :past_end_of_code)
  (opcode, a, b, c, constant) = (word[0], word[1], word[2], word[3], word.load_le32(4))
  (a_limit, b_limit, c_limit, multiple) = field_limits(opcode)
  if a >= a_limit or b >= b_limit or c >= c_limit or Int(constant) % multiple != 0 {
    fail :bad_instruction
  }

  @at.offset += 8
  match opcode {
    0x01 => return @numbers[a]
    0x10..=0x1a => @numbers[a] = arithmetic(opcode, @numbers[b], @value(c, constant))
    0x1b => @numbers[a] = @value(c, constant)
    0x20 => @at.offset = constant
    0x21..=0x26 => if compare(opcode, @numbers[a], @numbers[b]) { @at.offset = constant }
    0x3a => {
      segment = u16(b) + 256 * u16(c)
      if segment >= @bytes.size { fail :no_such_segment(segment) }
      @addresses[a] = Address { segment, offset: constant, trust: @ring() }
    }
    0x30..=0x3b => @transfer(opcode, a, @addresses[b], @value(c, constant))
    0x3c => @numbers[a] = @addresses[b].trust
    0x40 => @transfer(0x37, a, @grow(8), 0)
    0x41 => @transfer(0x33, a, @shrink(8), 0)
    0x42 => {
      address = @addresses[a]
      @push_address(address)
    }
    0x43 => @transfer(0x38, a, @shrink(8), 0)
    0x44 => _ = @grow(constant)
    0x45 => _ = @shrink(constant)
    0x50 => {
      if @own_calls() == @program.max_call_depth { fail :calls_too_deep }
      @returns.push(Return { to: @at, caller_stack: none })
      @at.offset = constant
    }
    0x51 => @go_back()
    else => @enter(constant)
  }

  none
}

// A call counts against the ring that ran it, which is the one that it will return to.
fn Model.own_calls(self) -> Int {
  @returns.count(back => @program.segments[back.to.segment].ring == @ring())
}

fn Model.value(self, register: u8, constant: u32) -> Int {
  @numbers[register] +% Int(i32.wrap(constant))
}

fn arithmetic(opcode: u8, x: Int, y: Int) -> Int fails Reason {
  if opcode is 0x13 | 0x14 and y == 0 { fail :divide_by_zero }
  (a, b, power) = (i128(x), i128(y), i128(1) << y.floor_mod(64))
  Int.wrap(match opcode {
    0x10 => a + b
    0x11 => a - b
    0x12 => a * b
    0x13 => a / b
    0x14 => a % b
    0x15 => a & b
    0x16 => a | b
    0x17 => a ^ b
    0x18 => a * power
    0x19 => i128(u64.wrap(x)) / power
    else => a >> y.floor_mod(64)
  })
}

fn compare(opcode: u8, a: Int, b: Int) -> Bool {
  is_below = if (a < 0) == (b < 0) { a < b } else { b < 0 }
  [a == b, a != b, a < b, a >= b, is_below, not is_below][opcode - 0x21]
}

fn Model.refusal(self, access: Access) -> Refusal? {
  segment = @program.segments[access.segment]
  if access.mode is :write and segment.kind is :code | :constants { return :read_only }
  is_guest = access.mode is :read and access.trust <= segment.readers
  if access.trust > segment.ring and not is_guest { return :too_little_trust }
  if access.offset < 0 or access.size < 0 { return :past_limit }
  if i128(access.offset) + i128(access.size) > i128(segment.limit) { :past_limit } else { none }
}

// The real processor never looks at the running ring here, so this would show it if that mattered.
fn Model.check(self, mode: Mode, base: Address, offset: Int, size: Int) -> Access fails Reason {
  access = Access { mode, segment: base.segment, offset, size, trust: max(base.trust, @ring()) }
  if @refusal(access) is some(refusal) { fail :refused(refusal, access) }
  if offset % size != 0 { fail :refused(:misaligned, access) }
  access
}

fn Model.transfer(edit self, opcode: u8, register: u8, base: Address, distance: Int) fails Reason {
  offset = Int(base.offset) +% distance
  match opcode {
    0x30..=0x33 => @numbers[register] = @load(base, offset, 1 << Int(opcode - 0x30))
    0x34..=0x37 => @store(base, offset, 1 << Int(opcode - 0x34), @numbers[register])
    0x38 => @addresses[register] = @load_address(base, offset)
    0x39 => @store_address(base, offset, @addresses[register])
    else => @addresses[register] = Address {
      ..base,
      offset: u32.of(offset) else fail :offset_out_of_range(offset),
    }
  }
}

fn Model.load(self, base: Address, offset: Int, size: Int) -> Int fails Reason {
  _ = @check(:read, base, offset, size)
  var number = 0
  for byte in reverse @bytes[base.segment][offset..offset + size] {
    number = number *% 256 +% Int(byte)
  }

  number
}

fn Model.store(edit self, base: Address, offset: Int, size: Int, number: Int) fails Reason {
  _ = @check(:write, base, offset, size)
  for i in 0..size {
    @bytes[base.segment][offset + i] = u8.wrap(number >> (8 * i))
    _ = @stored.swap_remove((base.segment, (offset + i) / 8))
  }
}

fn Model.load_address(self, base: Address, offset: Int) -> Address fails Reason {
  access = @check(:read, base, offset, 8)
  address = @stored.get((base.segment, offset / 8)) else fail :refused(:not_an_address, access)
  Address { ..address, trust: max(address.trust, access.trust) }
}

fn Model.store_address(edit self, base: Address, offset: Int, address: Address) fails Reason {
  @store(base, offset, 8, Int(address.segment) * 0x1_0000_0000 + address.offset)
  @stored[(base.segment, offset / 8)] = address
}

// These two return the address of the word to push or pop.
fn Model.grow(edit self, size: u32) -> Address fails Reason {
  if size > @addresses[sp].offset { fail :stack_overflow(@ring()) }
  @addresses[sp].offset -= size
  @addresses[sp]
}

fn Model.shrink(edit self, size: u32) -> Address fails Reason {
  top = @addresses[sp]
  if Int(top.offset) + size > @bytes[top.segment].size { fail :stack_underflow }
  @addresses[sp].offset += size
  top
}

fn Model.push_address(edit self, address: Address) fails Reason {
  top = @grow(8)
  @store_address(top, top.offset, address)
}

type Argument = number(Int) | address(Address)

fn Model.pop_argument(edit self) -> Argument fails Reason {
  top = @shrink(8) catch _ { fail Reason.missing_arguments }
  if @stored.has((top.segment, top.offset / 8)) { return :address(@load_address(top, top.offset)) }
  :number(@load(top, top.offset, 8))
}

fn Model.enter(edit self, number: u32) fails Reason {
  gate = @program.gates.get(number) else fail :no_such_gate(number)
  ring = @program.segments[gate.entry.segment].ring
  if @ring() > gate.callers { fail :gate_forbidden(number) }
  if ring > @ring() { fail :outward_call(number) }
  if @own_calls() == @program.max_call_depth { fail :calls_too_deep }

  var arguments = List<Argument>()
  for _ in 0..gate.parameters.size { arguments.insert(0, @pop_argument()) }
  for i, argument in arguments {
    match (gate.parameters[i], argument) {
      (:number, :address(_)) => fail :expected_number(i)
      (:address(_, _), :number(_)) => fail :expected_address(i)
      else => {}
    }
  }

  for i, argument in arguments {
    (:address(mode, length), :address(given)) = (gate.parameters[i], argument) else continue
    size = match length {
      :fixed(fixed) => Int(fixed)
      :argument(other) => if arguments[other] is :number(n) { n } else { panic("not a length") }
    }

    access = Access { mode, segment: given.segment, offset: given.offset, size, trust: given.trust }
    if @refusal(access) is some(refusal) { fail :argument_refused(i, refusal, access) }
  }

  contained = gate.budget.map(budget => Contained {
    gate: number,
    budget,
    numbers: @numbers,
    addresses: @addresses,
  })

  @returns.push(Return { to: @at, caller_stack: @addresses[sp], contained })
  if ring != @ring() { @addresses[sp] = empty_stack(@program, ring) }
  @at = gate.entry
  for argument in arguments {
    match argument {
      :address(address) => @push_address(address)
      :number(n) => {
        top = @grow(8)
        @store(top, top.offset, 8, n)
      }
    }
  }
}

fn Model.go_back(edit self) fails Reason {
  back = @returns.pop() else fail :nothing_to_return_to
  @at = back.to
  if back.caller_stack is some(stack) { @addresses[sp] = stack }
  if back.contained is not none { @numbers[15] = 0 }
  for i in 0..sp { @addresses[i].trust = max(@addresses[i].trust, @ring()) }
}
