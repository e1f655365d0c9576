// The rules for a gate call, for going inward and for a return, which each layer of a run claims.

part of machine

// Whether the rules were kept on the way here from `before`, which had this many steps to take.
// `outcome` is none if the run goes on. `records_failures` is false for the layer that's below the
// one that fails contained calls.
spec fn Machine.has_kept_gate_rules(
  self,
  before: Machine,
  steps: Int,
  outcome: Outcome?,
  records_failures: Bool,
) -> Bool {
  @has_kept_inward_rule(before, steps)
    and if steps > 0 {
      @has_kept_call_rule(before, outcome, records_failures)
        and @has_kept_return_rule(before, outcome)
    }
}

// A gate call that passes every check is made. Any other reports the first check that it failed, as
// a fault or as the failure of the newest call that covers it, and changes nothing else.
spec fn Machine.has_kept_call_rule(
  self,
  before: Machine,
  outcome: Outcome?,
  records_failures: Bool,
) -> Bool {
  some(:enter(number)) = before.next_instruction() else return true
  if before.may_enter(number) {
    return outcome is none and @gates.get(number) is some(gate) and @location() == gate.entry
  }

  reason = before.gate_fault(number) else return false
  if records_failures and before.is_covered() {
    outcome is none and @has_recorded(before, before.contained.calls.size - 1, :faulted(reason))
  } else {
    outcome == :faulted(Fault { reason, ring: @ring(), location: @location() }) and self == before
  }
}

// Less trusted code enters an inner ring only by an `enter`, at the entry of a gate that's open to
// it. What goes inward has no more than the caller's rights.
spec fn Machine.has_kept_inward_rule(self, before: Machine, steps: Int) -> Bool {
  if @ring() < before.ring() {
    @has_entered_from(before)
      and @holds_only_rights_of(before.ring())
      and if steps == 1 { before.next_instruction() is some(:enter(_)) }
  }
}

// A gate call's `ret` always goes back to its caller.
spec fn Machine.has_kept_return_rule(self, before: Machine, outcome: Outcome?) -> Bool {
  if before.returning_from() is some(gate_call) { outcome is none and @has_resumed(gate_call) }
}

// Whether it has just made one more gate call, and is at the entry of a gate that was open to it.
spec fn Machine.has_entered_from(self, before: Machine) -> Bool {
  @gate_calls.last() is some(gate_call)
    and @gate_calls == before.gate_calls + [gate_call]
    and gate_call.segment == before.segment
    and @code[gate_call.segment][gate_call.next - 1] is :enter(number)
    and @gates.get(number) is some(gate)
    and @location() == gate.entry
    and before.ring() <= gate.callers
}

// Whether no address in a0 to a7, or on the stack, is trusted more than this ring.
spec fn Machine.holds_only_rights_of(self, ring: Ring) -> Bool {
  stack = @core.pointers[stack_register]
  entry = @descriptors.get(stack.address.segment) else return false
  (every register in 0..stack_register { @core.pointers[register].address.trust >= ring })
    and every word in stack.word()..(entry.base + entry.limit) / word_size {
      if @core.memory.address_in(word) is some(address) { address.trust >= ring }
    }
}

// The gate call that the next instruction returns from, if it does.
spec fn Machine.returning_from(self) -> GateCall? {
  if @next_instruction() is some(:leave) and @is_back_at_gate() { @gate_calls.last() } else { none }
}
