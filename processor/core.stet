// Runs the instructions of one code segment. Nothing here can change the segment or the ring.

part core_secrecy

import ./fault { Access, Reason }
import ./instruction {
  AddressSource, Instruction, Operands, Position, Source, Target, Transfer, last_position,
  stack_register, zero_register,
}
import ./memory { Memory, Width }
import ./program { Location, Ring, word_size }
import ./segments { Address, Descriptor, Pointer }

pub data Core {
  // The next instruction in the current code segment.
  next: Position,
  numbers: [Int; zero_register + 1] = [0; zero_register + 1],
  pointers: [Pointer; stack_register + 1],
  memory: Memory,
  // Return addresses are kept out of memory, so that no store or stray argument can redirect one.
  returns: List<Position> = [],
}

// What the running code can't change.
pub data Context {
  descriptors: [Descriptor],
  ring: Ring,
  // How many of the return addresses are from before the latest gate call.
  returns_at_gate: Size,
  // The running ring has no depth left once the core holds this many return addresses.
  max_returns: Int,
}

// An instruction that the core leaves to the machine. The core stays at that instruction.
pub type Exit = halt(Int) | enter(u32) | leave

// Why the core stopped. It `goes_on` if it only used up the steps that it was given.
pub type Ending = goes_on | exited(Exit) | faulted(Reason)

// Memory and the address registers agree with the table, sp is in the running ring's own stack, and
// no address register is trusted more than that ring.
pub spec fn Core.is_sound(self, descriptors: [Descriptor], ring: Ring) -> Bool {
  segments.are_apart(descriptors)
    and @memory.matches(descriptors)
    and @pointers[stack_register].is_stack_of(descriptors, ring)
    and every pointer in @pointers {
      pointer.matches(descriptors) and pointer.address.trust >= ring
    }
}

// Runs until an exit or a fault, or until the steps are used up.
pub fn Core.run(edit self, code: [Instruction], context: Context, edit steps_left: Size) -> Ending {
  proved require @is_sound(context.descriptors, context.ring) and code.size <= last_position
  proved require context.returns_at_gate <= @returns.size
  claim @is_sound(context.descriptors, context.ring)
  claim steps_left <= old steps_left
  claim if result is :exited(_) { steps_left > 0 and @next < code.size }
  claim never panics

  // Whatever the code does, it changes no byte of a segment that its ring may not write.
  claim spares_others(context, old @memory.bytes, @memory.bytes)

  // It stops at the instruction that asks for an exit, and does so at once if that's the first.
  claim if result is :exited(exit) { @exit_for(code[@next], context) == exit }
  claim if old steps_left > 0
      and code.get(old @next) is some(first)
      and (old self).exit_for(first, context) is some(exit) {
    result == :exited(exit) and self == old self and steps_left == old steps_left
  }

  claim if old steps_left == 0 { result is :goes_on }
  claim if steps_left == old steps_left { self == old self }

  // The return addresses from before the last gate call are neither used nor changed.
  claim context.returns_at_gate <= @returns.size
    and every i in 0..context.returns_at_gate { @returns[i] == (old @returns)[i] }

  // A `call` is refused exactly when there's no room for its return address.
  claim if old steps_left == 1 and code.get(old @next) is some(:call(_)) {
    if old @returns.size < context.max_returns {
      result is :goes_on
    } else {
      result is :faulted(:calls_too_deep)
    }
  }

  claim if result is :faulted(:calls_too_deep) { @returns.size >= context.max_returns }

  // It's `execute`, repeated. That lets a proof compare two runs.
  spec whole = (old self).after_running(code, context, old steps_left)

  claim whole == Run { core: self, steps_left, ending: result }

  while steps_left > 0 {
    invariant @after_running(code, context, steps_left) == whole

    instruction = code.get(@next) else return :faulted(:past_end_of_code)
    asked = @execute(instruction, context) catch reason { return :faulted(reason) }
    if asked is some(exit) { return :exited(exit) }
    steps_left -= 1
  }

  :goes_on
}

inline fn Core.execute(edit self, instruction: Instruction, context: Context) -> Exit?
    fails Reason {
  proved require @is_sound(context.descriptors, context.ring) and @next < last_position
  claim @is_sound(context.descriptors, context.ring)
  claim never panics

  // A fault or an exit changes nothing.
  claim if fails or result is not none { self == old self }

  // Memory is used only as the table permits to the address's own trust, whichever ring is running.
  spec needed = (old self).access_of(instruction)

  claim if succeeds and needed is some(access) {
    segments.permits(context.descriptors, access) and access.trust >= context.ring
  }

  // Each such access that's aligned is made, unless it would load a number as an address.
  claim if needed is some(access) {
    at = context.descriptors[access.segment].base + access.offset
    succeeds
      == (segments.permits(context.descriptors, access)
        and at % access.size == 0
        and (instruction is not :load_address(_) | :pop_address(_)
          or (old @memory).address_in(at / word_size) is not none))
  }

  claim every at, byte in @memory.bytes {
    if byte != (old @memory.bytes)[at] {
      needed is some(access)
        and access.mode is :write
        and 0 <= at - context.descriptors[access.segment].base - access.offset < access.size
    }
  }

  claim every word, tag in @memory.tags {
    if tag != (old @memory.tags)[word] {
      needed is some(access)
        and access.mode is :write
        and word == (context.descriptors[access.segment].base + access.offset) / word_size
    }
  }

  // What's loaded is what's in memory.
  claim if succeeds { moves_numbers(instruction, old self, self) }

  // An address keeps its segment and offset as it moves, and gains no trust.
  claim if succeeds { moves_addresses(instruction, context.ring, old self, self) }
  claim every register in 0..stack_register {
    address_target(instruction) == u8(register) or @pointers[register] == (old @pointers)[register]
  }

  // No address can be forged or altered. A word holds a new one only if one was just stored there.
  claim every word in 0..@memory.tags.size {
    @memory.address_in(word) is none
      or @memory.address_in(word) == (old @memory).address_in(word)
      or (instruction is :store_address(_) | :push_address(_)
        and needed is some(access)
        and word == (context.descriptors[access.segment].base + access.offset) / word_size)
  }

  // Only `halt`, `enter` and a gate call's `ret` are left to the machine, and they always are.
  spec asked = (old self).exit_for(instruction, context)

  claim if succeeds { result == asked } else { asked is none }

  // A `ret` lands just after the latest `call` that hasn't returned.
  claim if succeeds and result is none { keeps_returns(instruction, old self, self) }

  // A `call` is refused exactly when there's no room for its return address.
  claim if instruction is :call(_) and old @returns.size < context.max_returns { succeeds }
  claim (fails :calls_too_deep)
    == (instruction is :call(_) and old @returns.size >= context.max_returns)

  var next = @next + 1
  match instruction {
    :invalid => fail :bad_instruction
    :halt(source) => return :halt(@numbers[source])

    :add(op) => @compute(op, (a, b) => a +% b)
    :subtract(op) => @compute(op, (a, b) => a -% b)
    :multiply(op) => @compute(op, (a, b) => a *% b)
    :divide(op) | :remainder(op) if @second_operand(op) == 0 => fail :divide_by_zero
    :divide(op) => @compute(op, (a, b) => if b == -1 { 0 -% a } else { a / b })
    :remainder(op) => @compute(op, (a, b) => if b == -1 { 0 } else { a % b })
    :bit_and(op) => @compute(op, (a, b) => a & b)
    :bit_or(op) => @compute(op, (a, b) => a | b)
    :bit_xor(op) => @compute(op, (a, b) => a ^ b)
    :shift_left(op) => @compute(op, (a, b) => a <<% (b & 63))
    :shift_right(op) => @compute(op, (a, b) => Int.wrap(u64.wrap(a) >> (b & 63)))
    :shift_signed(op) => @compute(op, (a, b) => a >> (b & 63))

    :jump(destination) => next = destination
    :if_equal(op) => if @numbers[op.left] == @numbers[op.right] { next = op.destination }
    :if_unequal(op) => if @numbers[op.left] != @numbers[op.right] { next = op.destination }
    :if_less(op) => if @numbers[op.left] < @numbers[op.right] { next = op.destination }
    :if_not_less(op) => if @numbers[op.left] >= @numbers[op.right] { next = op.destination }
    :if_below(op) => if @unsigned(op.left) < @unsigned(op.right) { next = op.destination }
    :if_not_below(op) => if @unsigned(op.left) >= @unsigned(op.right) { next = op.destination }

    :load8(op) => @load(op, 1)
    :load16(op) => @load(op, 2)
    :load32(op) => @load(op, 4)
    :load64(op) => @load(op, 8)
    :store8(op) => @store(op, 1)
    :store16(op) => @store(op, 2)
    :store32(op) => @store(op, 4)
    :store64(op) => @store(op, 8)

    :load_address(op) => {
      address = @memory.load_address(@pointers[op.base], @offset_of(op))
      @pointers[op.register] = Pointer(context.descriptors, address)
    }
    :store_address(op) => {
      @memory.store_address(@pointers[op.base], @offset_of(op), @pointers[op.register].address)
    }
    :make_address(target, Location { segment, offset }) => {
      if segment >= context.descriptors.size { fail :no_such_segment(segment) }
      address = Address { segment, offset, trust: context.ring }
      @pointers[target] = Pointer(context.descriptors, address)
    }
    :move_address(op) => {
      offset = u32.of(@offset_of(op)) else fail :offset_out_of_range(@offset_of(op))
      @pointers[op.register] = @pointers[op.base]
      @pointers[op.register].move_to(offset)
    }
    :trust(target, source) => @numbers[target] = @pointers[source].address.trust

    :push(source) => {
      top = @top_after_pushing(1)
      @memory.store(@pointers[stack_register], top, word_size, @numbers[source])
      @set_top(top)
    }
    :pop(target) => {
      top = @top_after_popping(1)
      @numbers[target] = @memory.load(@pointers[stack_register], @top(), word_size)
      @set_top(top)
    }
    :push_address(source) => {
      top = @top_after_pushing(1)
      @memory.store_address(@pointers[stack_register], top, @pointers[source].address)
      @set_top(top)
    }
    :pop_address(target) => {
      top = @top_after_popping(1)
      address = @memory.load_address(@pointers[stack_register], @top())
      @pointers[target] = Pointer(context.descriptors, address)
      @set_top(top)
    }
    :reserve_words(count) => @set_top(@top_after_pushing(count))
    :release_words(count) => @set_top(@top_after_popping(count))

    :call(destination) => {
      if @returns.size >= context.max_returns { fail :calls_too_deep }
      @returns.push(next)
      next = destination
    }
    :leave => {
      if @returns.size <= context.returns_at_gate { return :leave }
      next = @returns.remove(@returns.size - 1)
    }
    :enter(gate) => return :enter(gate)
  }

  @next = next
  none
}

inline fn Core.compute(edit self, operands: Operands, operation: fn(Int, Int) -> Int) {
  @numbers[operands.target] = operation(@numbers[operands.left], @second_operand(operands))
}

fn Core.second_operand(self, operands: Operands) -> Int {
  @numbers[operands.right] +% Int(operands.constant)
}

fn Core.unsigned(self, source: Source) -> u64 { u64.wrap(@numbers[source]) }

inline fn Core.load(edit self, transfer: Transfer<Target>, width: Width) fails Reason {
  @numbers[transfer.register] = @memory.load(@pointers[transfer.base], @offset_of(transfer), width)
}

inline fn Core.store(edit self, transfer: Transfer<Source>, width: Width) fails Reason {
  @memory.store(@pointers[transfer.base], @offset_of(transfer), width, @numbers[transfer.register])
}

// The sum wraps like the processor's other arithmetic, and it's the result that is checked.
fn Core.offset_of<Register>(self, transfer: Transfer<Register>) -> Int {
  spec exact =
    @pointers[transfer.base].address.offset + @numbers[transfer.index] + transfer.constant

  claim result == exact or (result - exact).abs() == 1 << 64

  start = Int(@pointers[transfer.base].address.offset) + transfer.constant
  start +% @numbers[transfer.index]
}

// The offset of the last word that was pushed.
fn Core.top(self) -> u32 { @pointers[stack_register].address.offset }

fn Core.set_top(edit self, top: u32) { @pointers[stack_register].move_to(top) }

inline fn Core.top_after_pushing(self, words: Size) -> u32 fails Reason {
  stack = @pointers[stack_register]
  stack.top_after_pushing(words) else fail :stack_overflow(stack.address.trust)
}

inline fn Core.top_after_popping(self, words: Size) -> u32 fails Reason {
  @pointers[stack_register].top_after_popping(words) else fail :stack_underflow
}

// The rest of this file defines the terms that the claims above use.

spec fn spares_others(context: Context, before: [u8], after: [u8]) -> Bool {
  after.size == before.size and every entry in context.descriptors {
    entry.allows(:write, context.ring)
      or every at in entry.base..min(entry.base + entry.limit, after.size) {
        after[at] == before[at]
      }
  }
}

// The bytes that an instruction uses, and the trust of the address that it reaches them through.
spec fn Core.access_of(self, instruction: Instruction) -> Access? {
  stack = @pointers[stack_register]
  match instruction {
    :load8(op) => @pointers[op.base].access(:read, @offset_of(op), 1)
    :load16(op) => @pointers[op.base].access(:read, @offset_of(op), 2)
    :load32(op) => @pointers[op.base].access(:read, @offset_of(op), 4)
    :load64(op) => @pointers[op.base].access(:read, @offset_of(op), 8)
    :load_address(op) => @pointers[op.base].access(:read, @offset_of(op), 8)
    :store8(op) => @pointers[op.base].access(:write, @offset_of(op), 1)
    :store16(op) => @pointers[op.base].access(:write, @offset_of(op), 2)
    :store32(op) => @pointers[op.base].access(:write, @offset_of(op), 4)
    :store64(op) => @pointers[op.base].access(:write, @offset_of(op), 8)
    :store_address(op) => @pointers[op.base].access(:write, @offset_of(op), 8)
    :push(_) | :push_address(_) => stack.access(:write, Int(@top()) - 8, 8)
    :pop(_) | :pop_address(_) => stack.access(:read, @top(), 8)
    else => none
  }
}

// Whether a number that's loaded or stored is the same in its register as in the bytes that the
// instruction uses. A number that's stored is never taken for an address.
spec fn moves_numbers(instruction: Instruction, before: Core, after: Core) -> Bool {
  access = before.access_of(instruction) else return true
  match instruction {
    :load8(op) | :load16(op) | :load32(op) | :load64(op) => u64.wrap(after.numbers[op.register])
      == before.memory.number_at(before.pointers[op.base], access.offset, access.size)
    :pop(target) => u64.wrap(after.numbers[target])
      == before.memory.number_at(before.pointers[stack_register], access.offset, access.size)
    :store8(op) | :store16(op) | :store32(op) | :store64(op) =>
      after.holds_number(before.pointers[op.base], access, before.numbers[op.register])
    :push(source) =>
      after.holds_number(before.pointers[stack_register], access, before.numbers[source])
    else => true
  }
}

spec fn Core.holds_number(self, pointer: Pointer, access: Access, number: Int) -> Bool {
  @memory.number_at(pointer, access.offset, access.size) == memory.low_bytes(number, access.size)
    and @memory.tag(pointer, access.offset) is none
}

// Whether an address that the instruction makes or moves is exactly the one that it should be.
spec fn moves_addresses(instruction: Instruction, ring: Ring, before: Core, after: Core) -> Bool {
  stack = before.pointers[stack_register]
  match instruction {
    :make_address(target, Location { segment, offset }) => after.address(target)
      == Address { segment, offset, trust: ring }
    :move_address(op) => after.address(op.register).segment == before.address(op.base).segment
      and after.address(op.register).offset == before.offset_of(op)
      and after.address(op.register).trust == before.address(op.base).trust
    :store_address(op) => after.memory.address_in(
      (before.pointers[op.base].base + before.offset_of(op)) / word_size
    ) == before.address(op.register)
    :push_address(source) =>
      after.memory.address_in(after.pointers[stack_register].word()) == before.address(source)
    :load_address(op) => after.address(op.register)
      == before.memory.address_at(before.pointers[op.base], before.offset_of(op))
    :pop_address(target) => after.address(target) == before.memory.address_at(stack, before.top())
    else => true
  }
}

spec fn Core.address(self, register: u8) -> Address { @pointers[register].address }

pub spec fn Core.exit_for(self, instruction: Instruction, context: Context) -> Exit? {
  match instruction {
    :halt(source) => :halt(@numbers[source])
    :enter(gate) => :enter(gate)
    :leave if @returns.size <= context.returns_at_gate => :leave
    else => none
  }
}

spec fn keeps_returns(instruction: Instruction, before: Core, after: Core) -> Bool {
  match instruction {
    :call(destination) =>
      after.next == destination and after.returns == before.returns + [before.next + 1]
    :leave => before.returns == after.returns + [after.next]
    else => after.returns == before.returns
  }
}

spec fn address_target(instruction: Instruction) -> u8? {
  match instruction {
    :move_address(op) | :load_address(op) => op.register
    :make_address(target, _) | :pop_address(target) => target
    else => none
  }
}
