// A contained call's failure, which one step records and the next drops.

part of machine

// Where a contained call leaves its status, which is 0 if it returns.
const status_register = 15

table status_of(cause: Cause) -> Int {
  :faulted(_)   => 1
  :halted(_)    => 2
  :out_of_steps => 3
}

// A failure that has been recorded. `position` is its call's place among the contained ones.
data Failing { position: Size, status: Int }

fn Machine.record_failure(edit self, position: Size, cause: Cause) {
  proved require position < @contained.calls.size and @contained.calls[position].ring == @ring()
  claim never panics

  gate = @contained.calls[position].gate
  latest = Failure { gate, cause, ring: @ring(), location: @location() }

  // No host runs for long enough to fill the count, but `run` is proved never to panic.
  count = @failures_by_gate[gate].count.saturating_add(1)
  @failures_by_gate[gate] = Failures { count, latest }
  @failing = Failing { position, status: status_of(cause) }
}

fn Machine.drop_failed_call(edit self, failing: Failing) {
  proved require @failing == failing
  claim never panics
  claim @has_dropped(old self, failing)

  Failing { position, status } = failing
  call = @contained.calls[position]
  gate_call = @gate_calls[call.gate_call]
  gate_call.resume_caller(edit @segment, edit @core)
  @core.numbers = call.numbers
  @core.numbers[status_register] = status
  @core.pointers[..stack_register].copy_from(call.pointers)
  @core.returns.truncate(gate_call.returns)
  @gate_calls.truncate(call.gate_call)
  @contained.drop_from(position)
  @failing = none
}

// The rest of this file defines terms for the machine's claims.

// Whether the call at this position has been marked and counted as failed, and that's all.
spec fn Machine.has_recorded(self, before: Machine, position: Int, cause: Cause) -> Bool {
  call = before.contained.calls.get(position) else return false
  failure = Failure { gate: call.gate, cause, ring: before.ring(), location: before.location() }
  @segment == before.segment
    and @core == before.core
    and @gate_calls == before.gate_calls
    and @contained == before.contained
    and @failing is some(failing)
    and failing.position == position
    and failing.status
      == (if cause is :faulted(_) { 1 } else if cause is :halted(_) { 2 } else { 3 })
    and @failures_by_gate.size == before.failures_by_gate.size
    and every gate, now in @failures_by_gate {
      earlier = before.failures_by_gate[gate]
      if gate == call.gate {
        now.latest == failure and now.count == min(earlier.count + 1, Int.max_value())
      } else {
        now == earlier
      }
    }
}

// Whether a failed call is gone, with all that were made under it, and its caller has just what it
// had at the `enter` and the status.
spec fn Machine.has_dropped(self, before: Machine, failing: Failing) -> Bool {
  call = before.contained.calls.get(failing.position) else return false
  gate_call = before.gate_calls.get(call.gate_call) else return false
  @has_resumed(gate_call)
    and (every register, number in @core.numbers {
      number == if register == 15 { failing.status } else { call.numbers[register] }
    })
    and (every register in 0..stack_register {
      @core.pointers[register] == call.pointers[register]
    })
    and @core.memory == before.core.memory
    and @core.returns == before.core.returns[..gate_call.returns]
    and @gate_calls == before.gate_calls[..call.gate_call]
    and @contained.calls == before.contained.calls[..failing.position]
    and @failures_by_gate == before.failures_by_gate
    and @failing is none
}
