// The run loop, from a whole run down to the core.

part of machine

pub type Outcome = halted(Int) | faulted(Fault) | out_of_steps

// Takes at most `max_steps` steps. An instruction is one, and a contained call's failure is two.
// After `:out_of_steps`, another run carries on from there. The machine stays at an instruction
// whose halt or fault ends the run, so another run tries it again.
pub fn Machine.run(edit self, max_steps: Size) -> Outcome {
  claim terminates
  claim never panics

  // Covered code never ends the run.
  claim if result is not :out_of_steps { not @is_covered() }

  // A host that takes one step at a time sees the gate rules kept. A longer run may cross several
  // gates, so there they hold of each stage.
  claim if max_steps == 1 {
    outcome: Outcome? = if result is :out_of_steps { none } else { result }
    @has_kept_gate_rules(old self, 1, outcome, records_failures: true)
  }

  // It's `run_stage`, repeated. That lets a proof compare two runs.
  spec whole = (old self).after_running(max_steps)

  claim whole is some(finish) and finish.machine == self and finish.outcome == result

  var steps_left = max_steps
  loop {
    decreases steps_left
    invariant @after_running(steps_left) == whole
    invariant steps_left <= max_steps and (steps_left < max_steps or self == old self)
    invariant if max_steps == 1 and steps_left == 0 {
      @has_kept_gate_rules(old self, 1, none, records_failures: true)
    }

    if @run_stage(edit steps_left) is some(outcome) { return outcome }
  }
}

// Takes one of a failure's two steps, or runs some of a segment. Returns none if the run goes on.
fn Machine.run_stage(edit self, edit steps_left: Size) -> Outcome? {
  claim never panics
  claim steps_left <= old steps_left and (result is not none or steps_left < old steps_left)
  claim if old steps_left == 0 { result == :out_of_steps and self == old self }

  // It keeps the rules for a gate call, for going inward and for a return.
  claim @has_kept_gate_rules(old self, old steps_left, result, records_failures: true)

  // Covered code never ends the run.
  claim if old steps_left > 0 and result is not none {
    not (old self).is_covered() and not @is_covered()
  }

  claim if old steps_left > 0 { result != :out_of_steps }

  // Nor does it outlast a budget. Each instruction is charged to every call that covers it and to
  // no other, and a failure's two steps are free.
  claim if old steps_left > 0 {
    is_failure = old @failing is not none or @failing is not none
    @has_charged(old self, old steps_left - steps_left - Int(is_failure))
  }

  // A call through a gate that has a budget is contained, and no other is.
  claim @tracks_new_call(old self)

  // The oldest call whose budget is used up fails, before the instruction is tried.
  claim if old steps_left > 0 and old @failing is none and not (old self).is_ready() {
    @failing is some(failing)
      and (old @contained).is_oldest_used_up(failing.position, @ring())
      and @has_recorded(old self, failing.position, :out_of_steps)
      and steps_left == old steps_left - 1
  }

  // Otherwise it adds nothing to `run_segment`, but that a fault or a halt fails the newest call.
  claim if old steps_left > 0 and (old self).is_ready() {
    (old self).after_segment(old steps_left) is some(stage) and match stage.outcome {
      some(:faulted(fault)) if @is_covered() =>
        @has_recorded(stage.machine, @contained.calls.size - 1, :faulted(fault.reason))
      some(:halted(number)) if @is_covered() =>
        @has_recorded(stage.machine, @contained.calls.size - 1, :halted(number))
      else => self == stage.machine
        and steps_left == stage.steps_left
        and result == (if stage.outcome is some(:out_of_steps) { none } else { stage.outcome })
        and @failing is none
        and @failures_by_gate == old @failures_by_gate
    }
  }

  // The step after that always drops the call.
  claim if old steps_left > 0 and old @failing is some(failing) {
    @has_dropped(old self, failing) and steps_left == old steps_left - 1
  }

  if steps_left == 0 { return :out_of_steps }
  if @failing is some(failing) {
    @drop_failed_call(failing)
  } else if @contained.tightest(@ring()) is some(call) and @contained.budget_left(call) == 0 {
    @record_failure(call, :out_of_steps)
  } else {
    outcome = @run_segment(edit steps_left)
    cause: Cause = match try outcome {
      :faulted(fault) => :faulted(fault.reason)
      :halted(number) => :halted(number)
      // The next stage finds whether it was the run's steps that were used up, or a budget.
      :out_of_steps => return none
    }

    position = @contained.newest(@ring()) else return outcome
    @record_failure(position, cause)
  }

  steps_left -= 1
  none
}

// Runs up to and including the next gate call or its return. Returns none if the run goes on.
// This and `leave` are inline because calling them made a trip through a gate a tenth slower.
inline fn Machine.run_segment(edit self, edit steps_left: Size) -> Outcome? {
  proved require @is_ready()
  claim never panics

  // Each instruction is charged to every call that covers it, and to no other.
  claim @has_charged(old self, old steps_left - steps_left)
  claim @tracks_new_call(old self) and @failures_by_gate == old @failures_by_gate

  // It takes a step unless it stops at once, and always leaves one for a halt or a fault.
  claim steps_left <= old steps_left and @failing is none
  claim if result is some(:halted(_) | :faulted(_)) {
    steps_left > 0 and @ring() == (old self).ring()
  } else {
    old steps_left == 0 or steps_left < old steps_left
  }

  claim if old steps_left == 0 { result == :out_of_steps and self == old self }

  // A fault names the instruction that the machine has stopped at.
  claim if result is some(:faulted(fault)) {
    fault.ring == @ring() and fault.location == @location()
  }

  // It keeps the gate rules, but reports every refusal as a fault. If a contained call covers one,
  // it's `run_stage` that records it.
  claim @has_kept_gate_rules(old self, old steps_left, result, records_failures: false)

  // It adds nothing to what the core, `enter` and `leave` do, so their claims hold for a whole run.
  claim (old self).after_core(old steps_left) is some(stop) and match stop.ending {
    :goes_on => self == stop.machine and result == :out_of_steps
    :faulted(reason) =>
      self == stop.machine and result is some(:faulted(fault)) and fault.reason == reason
    :exited(:halt(number)) => self == stop.machine and result == :halted(number)
    :exited(exit) => {
      call = if exit is :enter(number) {
        stop.machine.after_entering(number)
      } else {
        stop.machine.after_leaving()
      }

      (result is none and call == Call { machine: self, reason: none })
        or (result is some(:faulted(fault))
          and call == Call { machine: self, reason: fault.reason })
    }
  }

  match @run_core(edit steps_left) {
    :goes_on => return :out_of_steps
    :faulted(reason) => return @fault_here(reason)
    :exited(:halt(number)) => return :halted(number)
    :exited(:enter(gate)) => @enter(gate) catch reason { return @fault_here(reason) }
    :exited(:leave) => @leave() catch reason { return @fault_here(reason) }
  }

  steps_left -= 1
  none
}

inline fn Machine.fault_here(self, reason: Reason) -> Outcome {
  :faulted(Fault { reason, ring: @ring(), location: @location() })
}

// The core knows nothing of budgets. It's given no more steps than they have, and charged
// afterward.
inline fn Machine.run_core(edit self, edit steps_left: Size) -> Ending {
  // A `call` is refused exactly when its own ring has no depth left.
  claim if old steps_left == 1 and (old self).next_instruction() is some(:call(_)) {
    if (old self).own_calls() < @max_call_depth {
      result is not :faulted(_)
    } else {
      result is :faulted(:calls_too_deep)
    }
  }

  claim if result is :faulted(:calls_too_deep) { @own_calls() >= @max_call_depth }

  ring = @ring()
  allowed = @steps_allowed(steps_left)
  context = Context {
    descriptors: @descriptors,
    ring,
    returns_at_gate: @gate_calls.last()?.returns else 0,
    max_returns: @max_returns(),
  }

  var unused: Size = allowed
  ending = @core.run(@code[@segment], context, edit unused)
  @contained.charge(ring, allowed - unused)
  steps_left -= allowed - unused
  ending
}

inline fn Machine.steps_allowed(self, steps_left: Size) -> Size {
  call = @contained.tightest(@ring()) else return steps_left
  min(steps_left, @contained.budget_left(call))
}

// The rest of this file defines terms for the machine's claims.

spec fn Machine.is_covered(self) -> Bool { @contained.covers(@ring()) }

// Whether the next step tries an instruction, as no call has failed or run out of its budget.
spec fn Machine.is_ready(self) -> Bool { @failing is none and @contained.can_pay(@ring(), 1) }

spec fn Machine.next_instruction(self) -> Instruction? {
  if @is_ready() { @code[@segment].get(@core.next) } else { none }
}

// Whether every call that covered these steps could pay for them. Those that are still under way
// have done so, and nothing else about any of them has changed.
spec fn Machine.has_charged(self, before: Machine, steps: Int) -> Bool {
  before.contained.can_pay(before.ring(), steps) and every i, call in before.contained.calls {
    if call.gate_call < @gate_calls.size {
      cost = if call.ring == before.ring() { steps } else { 0 }
      @contained.calls.get(i) == call
        and @contained.left_for(call) == before.contained.left_for(call) - cost
    }
  }
}
