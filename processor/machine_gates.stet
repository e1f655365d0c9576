// Gate calls and their returns.

part of machine

fn Machine.enter(edit self, number: u32) fails Reason {
  proved require @next_instruction() is some(:enter(named)) and named == number
  claim never panics

  // A gate call goes through if it passes every check, and only then.
  claim succeeds == (old self).may_enter(number)
  claim if fails reason { (old self).gate_fault(number) == reason }

  // A gate call that fails any check leaves both stacks, the ring and all else unchanged.
  claim if fails { self == old self }

  // It's charged to the calls that cover it, and is itself contained if the gate has a budget.
  claim if succeeds { @has_charged(old self, 1) }
  claim @tracks_new_call(old self)
  claim @failing is none and @failures_by_gate == old @failures_by_gate

  // It arrives at that gate's entry, with the caller's numbers and plain calls as they were.
  claim if succeeds { @location() == @gates[number].entry }
  claim @core.numbers == old @core.numbers and @core.returns == old @core.returns

  // An inner ring starts with the whole of `max_call_depth`, however many calls led to it.
  claim if @ring() != (old self).ring() { @own_calls() == 0 }

  // An inner ring's stack starts afresh, with just the arguments on it.
  claim if @ring() != (old self).ring() {
    sp = @address(stack_register)
    sp.offset + @gates[number].parameters.size * word_size == @descriptors[sp.segment].limit
  } else {
    @address(stack_register) == (old self).address(stack_register)
  }

  // It will return to the next instruction, with the arguments dropped from the caller's stack.
  claim if succeeds {
    sp = (old self).address(stack_register)
    @gate_calls.last() is some(gate_call)
      and @gate_calls == old @gate_calls + [gate_call]
      and gate_call.segment == old @segment
      and gate_call.next == old @core.next + 1
      and gate_call.returns == @core.returns.size
      and gate_call.stack.address.segment == sp.segment
      and gate_call.stack.address.offset == sp.offset + @gates[number].parameters.size * word_size
  }

  // An address in a register gains no trust by going inward.
  claim every register in 0..stack_register {
    @core.pointers[register] == (old @core.pointers)[register]
  }

  // The arguments arrive as they were pushed. An address keeps its segment and offset, and has no
  // more than the caller's trust.
  claim if @ring() != (old self).ring() {
    @core.memory.has_same_words(
      old @core.memory,
      (old @core.pointers)[stack_register],
      @core.pointers[stack_register],
      @gates[number].parameters.size,
    )
  }

  // It writes nothing but those copies, on the stack that it switches to.
  claim @core.memory.bytes.size == old @core.memory.bytes.size
  claim every at, byte in @core.memory.bytes {
    from = (old @core.pointers)[stack_register].word() * word_size
    to = @core.pointers[stack_register].word() * word_size
    if @ring() != (old self).ring() and 0 <= at - to < @gates[number].parameters.size * word_size {
      byte == (old @core.memory.bytes)[from + at - to]
    } else {
      byte == (old @core.memory.bytes)[at]
    }
  }

  claim every word, tag in @core.memory.tags {
    tag == (old @core.memory.tags)[word]
      or (@ring() != (old self).ring()
        and 0 <= word - @core.pointers[stack_register].word() < @gates[number].parameters.size)
  }

  gate = @gates.get(number) else fail :no_such_gate(number)
  ring = @ring()
  gate.check_caller(number, ring)
  if not @has_depth_left() { fail :calls_too_deep }

  count = gate.parameters.size
  var stack = @core.pointers[stack_register]
  end = stack.top_after_popping(count) else fail :missing_arguments
  Arguments { memory: @core.memory, stack, end }.check(gate.parameters, @descriptors)

  // No call goes outward, so an inner ring has no calls under way and its stack is free. Within a
  // ring, the arguments are already where the entry expects them.
  var outer_calls = @outer_calls()
  if gate.ring < ring {
    var inner_stack = gate.empty_stack
    inner_stack.move_to(inner_stack.top_after_pushing(count) else fail :stack_overflow(gate.ring))
    @core.memory.copy_words(stack, inner_stack, count)
    @core.pointers[stack_register] = inner_stack
    outer_calls = @gate_calls.size + 1 + @core.returns.size
  }

  // The `enter` is charged to the calls that cover it, which don't include the one that it makes.
  @contained.charge(ring, 1)
  if gate.budget is some(budget) {
    @contained.begin(number, gate.ring, budget, @gate_calls.size, @core)
  }

  stack.move_to(end)
  @gate_calls.push(GateCall {
    segment: @segment,
    next: @core.next + 1,
    stack,
    returns: @core.returns.size,
    outer_calls,
  })

  @segment = gate.entry.segment
  @core.next = gate.entry.offset / word_size
}

inline fn Machine.leave(edit self) fails Reason {
  proved require @is_ready() and @is_back_at_gate()
  claim never panics
  claim @failing is none and @failures_by_gate == old @failures_by_gate
  claim if (old @gate_calls).is_empty() { fails :nothing_to_return_to } else { succeeds }
  claim if fails { self == old self }

  // It lands where the latest gate call said that it would, on that caller's stack.
  claim if (old @gate_calls).last() is some(gate_call) {
    old @gate_calls == @gate_calls + [gate_call]
      and @has_resumed(gate_call)
      and @core.returns == old @core.returns
  }

  // A return never goes inward, and gives no address more trust.
  claim @ring() >= (old self).ring() and @core.memory == old @core.memory
  claim every register, pointer in @core.pointers {
    pointer.address.trust >= (old @core.pointers)[register].address.trust
  }

  // The `ret` is charged to the calls that cover it, and only the one that it ends is forgotten.
  spec is_contained = any call in old @contained.calls {
    call.gate_call == old @gate_calls.size - 1
  }

  claim @contained.calls == (old @contained.calls)[..old @contained.calls.size - Int(is_contained)]
  claim every ring: Ring {
    @contained.clocks[ring]
      == (old @contained.clocks)[ring] + Int(ring == (old self).ring() and (old self).is_covered())
  }

  // It changes nothing else about an address in a0 to a7, and no number but a contained call's
  // status.
  claim if succeeds {
    every register in 0..stack_register {
      @address(u8(register)) == (old self).address(u8(register)).held_by(@ring())
    }
  }

  claim every register, number in @core.numbers {
    number == if is_contained and register == 15 { 0 } else { (old @core.numbers)[register] }
  }

  gate_call = @gate_calls.pop() else fail :nothing_to_return_to
  @contained.charge(@descriptors[@segment].ring, 1)
  gate_call.resume_caller(edit @segment, edit @core)
  if @contained.end(@gate_calls.size) { @core.numbers[status_register] = 0 }

  // An address that the inner ring leaves in a register mustn't lend its rights to the caller.
  ring = @descriptors[gate_call.segment].ring
  for edit pointer in @core.pointers {
    if pointer.address.trust < ring {
      pointer = Pointer(@descriptors, Address { ..pointer.address, trust: ring })
    }
  }
}

// The rest of this file defines terms for the machine's claims.

// The checks that PROCESSOR.md lists for a gate call.
spec fn Machine.may_enter(self, number: u32) -> Bool {
  gate = @gates.get(number) else return false
  inner = @descriptors.get(gate.entry.segment) else return false
  (stack, count) = (@core.pointers[stack_register], gate.parameters.size)
  inner.ring <= @ring() <= gate.callers
    and @own_calls() < @max_call_depth
    and stack.has_words(@descriptors, count)
    and gates.are_fair(gates.words_on(@core.memory, stack, count), gate.parameters, @descriptors)
    and (inner.ring == @ring() or every entry in @descriptors {
      if entry.kind is :stack and entry.ring == inner.ring { count * word_size <= entry.limit }
    })
}

// Which check is reported, for a call that fails at least one.
spec fn Machine.gate_fault(self, number: u32) -> Reason? {
  gate = @gates.get(number) else return :no_such_gate(number)
  (stack, count) = (@core.pointers[stack_register], gate.parameters.size)
  if @ring() > gate.callers { return :gate_forbidden(number) }
  if @ring() < gate.ring { return :outward_call(number) }
  if @own_calls() >= @max_call_depth { return :calls_too_deep }
  if not stack.has_words(@descriptors, count) { return :missing_arguments }
  words = gates.words_on(@core.memory, stack, count)
  if gates.are_fair(words, gate.parameters, @descriptors) { return :stack_overflow(gate.ring) }
  gates.first_fault(words, gate.parameters, @descriptors)
}

// Whether a gate call that has just been made is contained exactly if its gate has a budget, with
// all of that budget and the caller's registers. No contained call may come from anywhere else.
spec fn Machine.tracks_new_call(self, before: Machine) -> Bool {
  count = before.contained.calls.size
  if @gate_calls.size <= before.gate_calls.size { return @contained.calls.size <= count }
  gate_call = @gate_calls.last() else return false
  some(:enter(number)) = @code[gate_call.segment].get(gate_call.next - 1) else return false
  gate = @gates.get(number) else return false
  budget = gate.budget else return @contained.calls.size == count
  @contained.calls.size == count + 1
    and @contained.calls.last() is some(call)
    and call.gate == number
    and call.gate_call == @gate_calls.size - 1
    and @contained.left_for(call) == budget
    and call.numbers == @core.numbers
    and every register in 0..stack_register { call.pointers[register] == @core.pointers[register] }
}

// Whether each plain call since the latest gate call has returned.
spec fn Machine.is_back_at_gate(self) -> Bool {
  if @gate_calls.last() is some(gate_call) { @core.returns.size == gate_call.returns }
}
