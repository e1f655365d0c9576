// The whole processor, as the package's users see it.

part machine_secrecy

import ./containment { Containment }
import ./core { Context, Core, Ending, Exit }
import ./fault { Cause, Failure, Failures, Fault, Reason }
import ./gates { Arguments, ReadyGate }
import ./instruction { AddressSource, Instruction, Position, Source, last_position, stack_register }
import ./memory { Memory }
import ./program { BadProgram, Location, Program, Ring, word_size }
import ./segments { Address, Descriptor, Pointer, Stacks }

// What a gate call's return restores. `stack` is the caller's, without the arguments.
data Caller {
  segment: u16,
  next: Position,
  stack: Pointer,
  returns: Size,
  // How many of the calls up to and including this one were made outside its entry's ring.
  outer_calls: Size,
}

spec fn Caller.ring(self) -> Ring { @stack.address.trust }

spec fn Caller.matches(self, descriptors: [Descriptor]) -> Bool {
  @segment < descriptors.size and @stack.is_stack_of(descriptors, descriptors[@segment].ring)
}

// Where a contained call leaves its status, which is 0 if it returns.
const status_register = 15

table status_of(cause: Cause) -> Int {
  :faulted(_)   => 1
  :halted(_)    => 2
  :out_of_steps => 3
}

// A failure that has been recorded. `position` is its call's place among the contained ones.
data Failing { position: Size, status: Int }

pub type Machine {
  descriptors: List<Descriptor>,
  // Code can't be written, so it's decoded just once. Other segments have no instructions.
  code: List<List<Instruction>>,
  gates: List<ReadyGate>,
  max_call_depth: Size,
  // The code segment that's running.
  segment: u16,
  core: Core,
  // The gate calls that haven't returned, oldest first.
  callers: List<Caller> = [],
  contained: Containment = Containment(),
  // The call that the next step will drop.
  failing: Failing? = none,
  failures_by_gate: List<Failures>,
}
  claim @code.size == @descriptors.size
    and every instructions in @code { instructions.size <= last_position }
  claim @segment < @descriptors.size and @core.is_sound(@descriptors, @descriptors[@segment].ring)
  claim every gate in @gates {
    gate.matches(@descriptors) and gate.entry.offset % word_size == 0
  }
  claim segments.have_one_stack_each(@descriptors)
  claim every caller in @callers { caller.matches(@descriptors) }

  // A gate call is one step, so this limits the work that a step can ask of the host.
  claim every gate in @gates { gate.parameters.size <= 255 }

  claim every method {
    @descriptors == old @descriptors
      and @code == old @code
      and @gates == old @gates
      and @max_call_depth == old @max_call_depth
  }

  // Code and constants never change, so the decoded code never goes stale.
  claim every method {
    every entry in @descriptors {
      entry.kind.is_writable or every at in entry.base..entry.base + entry.limit {
        @core.memory.bytes[at] == (old @core.memory.bytes)[at]
      }
    }
  }

  // No gate call has gone outward, so no return goes inward.
  claim every caller in @callers { caller.ring() >= @descriptors[@segment].ring }
  claim every j in 0..@callers.size {
    every i in 0..j { @callers[i].ring() >= @callers[j].ring() }
  }

  // Each gate call will return to the instruction after its `enter`, and to the plain calls that
  // were under way there.
  claim every caller in @callers {
    @code[caller.segment].get(caller.next - 1) is some(:enter(_))
      and caller.returns <= @core.returns.size
  }
  claim every j in 0..@callers.size {
    every i in 0..j { @callers[i].returns <= @callers[j].returns }
  }

  // An inward call has all the calls so far outside it, and one within a ring adds none to those.
  claim every i, caller in @callers {
    entered = @callers.get(i + 1)?.ring() else @descriptors[@segment].ring
    earlier = @callers.get(i - 1)?.outer_calls else 0
    caller.outer_calls == if entered < caller.ring() { i + 1 + caller.returns } else { earlier }
  }

  // Each contained call is a gate call that's under way, and covers the ring of its gate's entry.
  claim @failures_by_gate.size == @gates.size
  claim every call in @contained.calls {
    call.gate < @gates.size
      and call.ring == @gates[call.gate].ring
      and call.ring >= @descriptors[@segment].ring
      and call.depth < @callers.size
  }
  claim every call in @contained.calls {
    every i in call.depth + 1..@callers.size { @callers[i].ring() <= call.ring }
  }

  // The addresses that a failure would restore have no more than their caller's rights.
  claim every call in @contained.calls {
    every pointer in call.pointers {
      pointer.matches(@descriptors) and pointer.address.trust >= @callers[call.depth].ring()
    }
  }

  // A call fails only while its own ring is running, so it never cuts short a more trusted one.
  claim if @failing is some(failing) {
    failing.position < @contained.calls.size
      and @contained.calls[failing.position].ring == @descriptors[@segment].ring
  }

Machine is Equal

pub type Outcome = halted(Int) | faulted(Fault) | out_of_steps

pub fn Machine.new(program: Program) -> Machine fails BadProgram {
  claim succeeds == program.is_valid()
  claim never panics

  // It begins at the program's start, with that ring's stack empty, no calls under way and none
  // failed.
  claim if succeeds {
    result.location() == program.start
      and result.callers.is_empty()
      and (every failures in result.failures_by_gate {
        failures == Failures { count: 0, latest: none }
      })
      and result.core.returns.is_empty()
      and result.core.pointers[stack_register].is_empty_stack(result.descriptors)
  }

  // Registers and memory begin as the program says, and no word holds an address.
  claim if succeeds {
    (every number in result.core.numbers { number == 0 })
      and (every pointer in result.core.pointers {
        pointer == result.core.pointers[stack_register]
      })
      and (every tag in result.core.memory.tags { tag is none })
      and every i, entry in result.descriptors {
        memory.has_contents(result.core.memory.bytes, entry, program.segments[i].contents)
      }
  }

  // The machine's tables say what the program's do.
  claim if succeeds {
    result.descriptors.size == program.segments.size
      and every i, entry in result.descriptors { entry.describes(program.segments[i]) }
  }

  claim if succeeds {
    result.max_call_depth == program.max_call_depth
      and result.gates.size == program.gates.size
      and every i, gate in result.gates { gate.describes(program.gates[i]) }
  }

  // Each word of a code segment is decoded, and nothing else can be run.
  claim if succeeds {
    every i, entry in result.descriptors { is_code_of(result.code[i], entry, result.core.memory) }
  }

  program.validate()
  descriptors = segments.lay_out(program.segments)
  initial = Memory(descriptors, program.segments)
  stacks = Stacks(descriptors)
  stack = stacks.of(descriptors[program.start.segment].ring)
  Machine {
    descriptors,
    code: descriptors.map(entry => code_of(entry, initial)),
    gates: program.gates.map(gate => ReadyGate(gate, descriptors, stacks)),
    max_call_depth: program.max_call_depth,
    segment: program.start.segment,
    core: Core {
      next: program.start.offset / word_size,
      pointers: [stack; stack_register + 1],
      memory: initial,
    },
    failures_by_gate: List.filled(program.gates.size, Failures {}),
  }
}

fn code_of(entry: Descriptor, memory: Memory) -> List<Instruction> {
  proved require entry.base + entry.limit <= memory.bytes.size
  claim never panics
  claim result.size <= last_position and is_code_of(result, entry, memory)

  if entry.kind is :code { instruction.decode_all(memory.bytes_of(entry)) } else { [] }
}

spec fn is_code_of(code: [Instruction], entry: Descriptor, memory: Memory) -> Bool {
  code.size == (if entry.kind is :code { entry.limit / word_size } else { 0 })
    and every i, decoded in code {
      decoded.names_the_same(memory.bytes, entry.base + i * word_size)
    }
}

// Takes at most `max_steps` steps. An instruction is one, and a contained call's failure is two.
// After `:out_of_steps`, another run carries on from there. The machine stays at an instruction
// whose halt or fault ends the run, so another run tries it again.
pub fn Machine.run(edit self, max_steps: Size) -> Outcome {
  claim terminates
  claim never panics

  // Covered code never ends the run.
  claim if result is not :out_of_steps { not @is_covered() }

  // The rules for a gate call, as a host sees them when it takes one step at a time.
  claim if max_steps == 1 and (old self).next_instruction() is some(:enter(number)) {
    if (old self).may_enter(number) {
      result is :out_of_steps and @location() == @gates[number].entry
    } else if (old self).is_covered() {
      result is :out_of_steps and @has_recorded_refusal(old self, number)
    } else {
      result is :faulted(fault)
        and (old self).gate_fault(number) == fault.reason
        and fault.ring == @ring()
        and fault.location == @location()
        and self == old self
    }
  }

  claim if max_steps == 1 and @ring() < (old self).ring() {
    @holds_only_rights_of((old self).ring())
  }

  claim if max_steps == 1 and @ring() < (old self).ring() {
    (old self).next_instruction() is some(:enter(_))
  }

  claim if max_steps == 1 and (old self).returning_to() is some(caller) {
    result is :out_of_steps and @has_resumed(caller)
  }

  // It's `run_stage`, repeated. That lets a proof compare two runs.
  spec whole = (old self).after_running(max_steps)

  claim whole is some(finish) and finish.machine == self and finish.outcome == result

  var steps_left = max_steps
  loop {
    decreases steps_left
    invariant @after_running(steps_left) == whole
    invariant steps_left <= max_steps and (steps_left < max_steps or self == old self)
    invariant if max_steps == 1 and steps_left == 0 {
      if (old self).next_instruction() is some(:enter(number)) {
        if (old self).may_enter(number) {
          @location() == @gates[number].entry
        } else {
          (old self).is_covered() and @has_recorded_refusal(old self, number)
        }
      } else {
        @ring() >= (old self).ring()
      }
    }

    invariant if max_steps == 1 and @ring() < (old self).ring() {
      @holds_only_rights_of((old self).ring())
    }

    invariant if max_steps == 1 and steps_left == 0 and (old self).returning_to() is some(caller) {
      @has_resumed(caller)
    }

    if @run_stage(edit steps_left) is some(outcome) { return outcome }
  }
}

// Takes one of a failure's two steps, or runs some of a segment. Returns none if the run goes on.
fn Machine.run_stage(edit self, edit steps_left: Size) -> Outcome? {
  claim never panics
  claim steps_left <= old steps_left and (result is not none or steps_left < old steps_left)
  claim if old steps_left == 0 { result == :out_of_steps and self == old self }

  // Only `run_segment` goes inward, and it keeps its rules for a gate call and a return.
  claim if @ring() < (old self).ring() {
    @has_entered_from(old self) and @holds_only_rights_of((old self).ring())
  }

  claim if old steps_left == 1 and @ring() < (old self).ring() {
    (old self).next_instruction() is some(:enter(_))
  }

  claim if old steps_left > 0 and (old self).next_instruction() is some(:enter(number)) {
    if (old self).may_enter(number) {
      result is none and @location() == @gates[number].entry
    } else if (old self).is_covered() {
      result is none and @has_recorded_refusal(old self, number)
    } else {
      result is some(:faulted(fault))
        and (old self).gate_fault(number) == fault.reason
        and fault.ring == @ring()
        and fault.location == @location()
        and self == old self
    }
  }

  claim if old steps_left > 0 and (old self).returning_to() is some(caller) {
    result is none and @has_resumed(caller)
  }

  // Covered code never ends the run.
  claim if old steps_left > 0 and result is not none {
    not (old self).is_covered() and not @is_covered()
  }

  claim if old steps_left > 0 { result != :out_of_steps }

  // Nor does it outlast a budget. Each instruction is charged to every call that covers it and to
  // no other, and a failure's two steps are free.
  claim if old steps_left > 0 {
    is_failure = old @failing is not none or @failing is not none
    @has_charged(old self, old steps_left - steps_left - Int(is_failure))
  }

  // A call through a gate that has a budget is contained, and no other is.
  claim @tracks_new_call(old self)

  // The oldest call whose budget is used up fails, before the instruction is tried.
  claim if old steps_left > 0 and old @failing is none and not (old self).is_ready() {
    @failing is some(failing)
      and (old @contained).is_oldest_used_up(failing.position, @ring())
      and @has_recorded(old self, failing.position, :out_of_steps)
      and steps_left == old steps_left - 1
  }

  // Otherwise it adds nothing to `run_segment`, but that a fault or a halt fails the newest call.
  claim if old steps_left > 0 and (old self).is_ready() {
    (old self).after_segment(old steps_left) is some(stage) and match stage.outcome {
      some(:faulted(fault)) if @is_covered() =>
        @has_recorded(stage.machine, @contained.calls.size - 1, :faulted(fault.reason))
      some(:halted(number)) if @is_covered() =>
        @has_recorded(stage.machine, @contained.calls.size - 1, :halted(number))
      else => self == stage.machine
        and steps_left == stage.steps_left
        and result == (if stage.outcome is some(:out_of_steps) { none } else { stage.outcome })
        and @failing is none
        and @failures_by_gate == old @failures_by_gate
    }
  }

  // The step after that always drops the call.
  claim if old steps_left > 0 and old @failing is some(failing) {
    @has_dropped(old self, failing) and steps_left == old steps_left - 1
  }

  if steps_left == 0 { return :out_of_steps }
  if @failing is some(failing) {
    @drop_failed_call(failing)
  } else if @contained.tightest(@ring()) is some(call) and @contained.budget_left(call) == 0 {
    @record_failure(call, :out_of_steps)
  } else {
    ending = @run_segment(edit steps_left) catch reason {
      Outcome.faulted(Fault { reason, ring: @ring(), location: @location() })
    }

    cause: Cause = match try ending {
      :faulted(fault) => :faulted(fault.reason)
      :halted(number) => :halted(number)
      // The next stage finds whether it was the run's steps that were used up, or a budget.
      :out_of_steps => return none
    }

    position = @contained.newest(@ring()) else return ending
    @record_failure(position, cause)
  }

  steps_left -= 1
  none
}

fn Machine.record_failure(edit self, position: Size, cause: Cause) {
  proved require position < @contained.calls.size and @contained.calls[position].ring == @ring()
  claim never panics

  gate = @contained.calls[position].gate
  latest = Failure { gate, cause, ring: @ring(), location: @location() }

  // No host runs for long enough to fill the count, but `run` is proved never to panic.
  count = @failures_by_gate[gate].count.saturating_add(1)
  @failures_by_gate[gate] = Failures { count, latest }
  @failing = Failing { position, status: status_of(cause) }
}

fn Machine.drop_failed_call(edit self, failing: Failing) {
  proved require @failing == failing
  claim never panics
  claim @has_dropped(old self, failing)

  Failing { position, status } = failing
  call = @contained.calls[position]
  caller = @callers[call.depth]
  @segment = caller.segment
  @core.next = caller.next
  @core.numbers = call.numbers
  @core.numbers[status_register] = status
  @core.pointers[..stack_register].copy_from(call.pointers)
  @core.pointers[stack_register] = caller.stack
  @core.returns.truncate(caller.returns)
  @callers.truncate(call.depth)
  @contained.drop_from(position)
  @failing = none
}

// Runs up to and including the next gate call or its return. Returns none if the run goes on.
// This and `leave` are inline because calling them made a trip through a gate a tenth slower.
inline fn Machine.run_segment(edit self, edit steps_left: Size) -> Outcome? fails Reason {
  proved require @is_ready()
  claim never panics

  // Each instruction is charged to every call that covers it, and to no other.
  claim @has_charged(old self, old steps_left - steps_left)
  claim @tracks_new_call(old self) and @failures_by_gate == old @failures_by_gate

  // It takes a step unless it stops at once, and always leaves one for a halt or a fault.
  claim steps_left <= old steps_left and @failing is none
  claim if fails or result is some(:halted(_)) {
    steps_left > 0 and @ring() == (old self).ring()
  } else {
    old steps_left == 0 or steps_left < old steps_left
  }

  // Less trusted code enters an inner ring only at the entry of the gate that its `enter` names,
  // and only if that's open to it.
  claim if @ring() < (old self).ring() { @has_entered_from(old self) }

  // A fair gate call is made, and any other is a fault that changes nothing.
  claim if old steps_left > 0 and (old self).next_instruction() is some(:enter(number)) {
    if (old self).may_enter(number) {
      succeeds and result is none and @location() == @gates[number].entry
    } else {
      fails reason and (old self).gate_fault(number) == reason and self == old self
    }
  }

  // What goes inward has no more than the caller's rights.
  claim if @ring() < (old self).ring() { @holds_only_rights_of((old self).ring()) }

  // A gate call's `ret` always goes back to its caller.
  claim if old steps_left > 0 and (old self).returning_to() is some(caller) {
    succeeds and result is none and @has_resumed(caller)
  }

  claim if old steps_left == 0 { succeeds and result == :out_of_steps and self == old self }
  claim if old steps_left == 1 and @ring() < (old self).ring() {
    (old self).next_instruction() is some(:enter(_))
  }

  // It adds nothing to what the core, `enter` and `leave` do, so their claims hold for a whole run.
  claim (old self).after_core(old steps_left) is some(stop) and match stop.ending {
    :goes_on => self == stop.machine and succeeds and result == :out_of_steps
    :faulted(expected) => self == stop.machine and fails reason and reason == expected
    :exited(:halt(number)) => self == stop.machine and succeeds and result == :halted(number)
    :exited(exit) => {
      call = if exit is :enter(number) {
        stop.machine.after_entering(number)
      } else {
        stop.machine.after_leaving()
      }

      (succeeds and result is none and call == Call { machine: self, reason: none })
        or (fails reason and call == Call { machine: self, reason })
    }
  }

  match @run_core(edit steps_left) {
    none => return :out_of_steps
    some(:halt(number)) => return :halted(number)
    some(:enter(gate)) => @enter(gate)
    some(:leave) => @leave()
  }

  steps_left -= 1
  none
}

// The core knows nothing of budgets. It's given no more steps than they have, and charged
// afterward.
inline fn Machine.run_core(edit self, edit steps_left: Size) -> Exit? fails Reason {
  // A `call` is refused exactly when its own ring has no depth left.
  claim if old steps_left == 1 and (old self).next_instruction() is some(:call(_)) {
    if (old self).own_calls() < @max_call_depth { succeeds } else { fails :calls_too_deep }
  }

  claim if fails :calls_too_deep { @own_calls() >= @max_call_depth }

  ring = @ring()
  allowed = @steps_allowed(steps_left)
  context = Context {
    descriptors: @descriptors,
    ring,
    outer_returns: @callers.last()?.returns else 0,
    max_returns: @max_returns(),
  }

  var unused: Size = allowed
  exit = @core.run(@code[@segment], context, edit unused) catch reason {
    @contained.charge(ring, allowed - unused)
    steps_left -= allowed - unused
    fail reason
  }

  @contained.charge(ring, allowed - unused)
  steps_left -= allowed - unused
  exit
}

// The running ring has no depth left once the core holds this many return addresses.
inline fn Machine.max_returns(self) -> Int { @max_call_depth + @outer_calls() - @callers.size }

// How many of the calls under way were made by less trusted rings than the running one.
inline fn Machine.outer_calls(self) -> Size {
  claim result + @own_calls() == @callers.size + @core.returns.size

  proof share_outer_calls(self, @callers.size - 1)
  @callers.last()?.outer_calls else 0
}

// The gate calls that the running ring has made have the `outer_calls` of the one that entered it.
proof fn share_outer_calls(machine: Machine, last: Int) {
  require last < machine.callers.size
  decreases last + 1
  claim every i in 0..=last {
    if machine.callers[i].ring() == machine.ring() {
      machine.callers[last].outer_calls == (machine.callers.get(i - 1)?.outer_calls else 0)
    }
  }

  if last >= 0 { share_outer_calls(machine, last - 1) }
}

inline fn Machine.steps_allowed(self, steps_left: Size) -> Size {
  call = @contained.tightest(@ring()) else return steps_left
  min(steps_left, @contained.budget_left(call))
}

// Whether it has just made one more gate call, and is at the entry of a gate that was open to it.
spec fn Machine.has_entered_from(self, before: Machine) -> Bool {
  @callers.last() is some(caller)
    and @callers == before.callers + [caller]
    and caller.segment == before.segment
    and @code[caller.segment][caller.next - 1] is :enter(number)
    and @gates.get(number) is some(gate)
    and @location() == gate.entry
    and before.ring() <= gate.callers
}

// Whether no address in a0 to a7, or on the stack, is trusted more than this ring.
spec fn Machine.holds_only_rights_of(self, ring: Ring) -> Bool {
  stack = @core.pointers[stack_register]
  entry = @descriptors.get(stack.address.segment) else return false
  (every register in 0..stack_register { @core.pointers[register].address.trust >= ring })
    and every word in stack.word()..(entry.base + entry.limit) / word_size {
      if @core.memory.address_in(word) is some(address) { address.trust >= ring }
    }
}

spec fn Machine.is_covered(self) -> Bool { @contained.covers(@ring()) }

// Whether the next step tries an instruction, as no call has failed or run out of its budget.
spec fn Machine.is_ready(self) -> Bool { @failing is none and @contained.can_pay(@ring(), 1) }

spec fn Machine.next_instruction(self) -> Instruction? {
  if @is_ready() { @code[@segment].get(@core.next) } else { none }
}

// Whether every call that covered these steps could pay for them. Those that are still under way
// have done so, and nothing else about any of them has changed.
spec fn Machine.has_charged(self, before: Machine, steps: Int) -> Bool {
  before.contained.can_pay(before.ring(), steps) and every i, call in before.contained.calls {
    if call.depth < @callers.size {
      cost = if call.ring == before.ring() { steps } else { 0 }
      @contained.calls.get(i) == call
        and @contained.left_for(call) == before.contained.left_for(call) - cost
    }
  }
}

// Whether a gate call that has just been made is contained exactly if its gate has a budget, with
// all of that budget and the caller's registers. No contained call may come from anywhere else.
spec fn Machine.tracks_new_call(self, before: Machine) -> Bool {
  count = before.contained.calls.size
  if @callers.size <= before.callers.size { return @contained.calls.size <= count }
  caller = @callers.last() else return false
  some(:enter(number)) = @code[caller.segment].get(caller.next - 1) else return false
  gate = @gates.get(number) else return false
  budget = gate.budget else return @contained.calls.size == count
  @contained.calls.size == count + 1
    and @contained.calls.last() is some(call)
    and call.gate == number
    and call.depth == @callers.size - 1
    and @contained.left_for(call) == budget
    and call.numbers == @core.numbers
    and every register in 0..stack_register { call.pointers[register] == @core.pointers[register] }
}

// Whether a failed call is gone, with all that were made under it, and its caller has just what it
// had at the `enter` and the status.
spec fn Machine.has_dropped(self, before: Machine, failing: Failing) -> Bool {
  call = before.contained.calls.get(failing.position) else return false
  caller = before.callers.get(call.depth) else return false
  @has_resumed(caller)
    and (every register, number in @core.numbers {
      number == if register == 15 { failing.status } else { call.numbers[register] }
    })
    and (every register in 0..stack_register {
      @core.pointers[register] == call.pointers[register]
    })
    and @core.memory == before.core.memory
    and @core.returns == before.core.returns[..caller.returns]
    and @callers == before.callers[..call.depth]
    and @contained.calls == before.contained.calls[..failing.position]
    and @failures_by_gate == before.failures_by_gate
    and @failing is none
}

// Whether the newest call has failed because a gate call was refused, and nothing else has changed.
spec fn Machine.has_recorded_refusal(self, before: Machine, number: u32) -> Bool {
  before.gate_fault(number) is some(reason)
    and @has_recorded(before, before.contained.calls.size - 1, :faulted(reason))
}

// Whether the call at this position has been marked and counted as failed, and that's all.
spec fn Machine.has_recorded(self, before: Machine, position: Int, cause: Cause) -> Bool {
  call = before.contained.calls.get(position) else return false
  failure = Failure { gate: call.gate, cause, ring: before.ring(), location: before.location() }
  @segment == before.segment
    and @core == before.core
    and @callers == before.callers
    and @contained == before.contained
    and @failing is some(failing)
    and failing.position == position
    and failing.status
      == (if cause is :faulted(_) { 1 } else if cause is :halted(_) { 2 } else { 3 })
    and @failures_by_gate.size == before.failures_by_gate.size
    and every gate, now in @failures_by_gate {
      earlier = before.failures_by_gate[gate]
      if gate == call.gate {
        now.latest == failure and now.count == min(earlier.count + 1, Int.max_value())
      } else {
        now == earlier
      }
    }
}

fn Machine.enter(edit self, number: u32) fails Reason {
  proved require @next_instruction() is some(:enter(named)) and named == number
  claim never panics

  // A gate call goes through if it passes every check, and only then.
  claim succeeds == (old self).may_enter(number)
  claim if fails reason { (old self).gate_fault(number) == reason }

  // A gate call that fails any check leaves both stacks, the ring and all else unchanged.
  claim if fails { self == old self }

  // It's charged to the calls that cover it, and is itself contained if the gate has a budget.
  claim if succeeds { @has_charged(old self, 1) }
  claim @tracks_new_call(old self)
  claim @failing is none and @failures_by_gate == old @failures_by_gate

  // It arrives at that gate's entry, with the caller's numbers and plain calls as they were.
  claim if succeeds { @location() == @gates[number].entry }
  claim @core.numbers == old @core.numbers and @core.returns == old @core.returns

  // An inner ring starts with the whole of `max_call_depth`, however many calls led to it.
  claim if @ring() != (old self).ring() { @own_calls() == 0 }

  // An inner ring's stack starts afresh, with just the arguments on it.
  claim if @ring() != (old self).ring() {
    sp = @address(stack_register)
    sp.offset + @gates[number].parameters.size * word_size == @descriptors[sp.segment].limit
  } else {
    @address(stack_register) == (old self).address(stack_register)
  }

  // It will return to the next instruction, with the arguments dropped from the caller's stack.
  claim if succeeds {
    sp = (old self).address(stack_register)
    @callers.last() is some(caller)
      and @callers == old @callers + [caller]
      and caller.segment == old @segment
      and caller.next == old @core.next + 1
      and caller.returns == @core.returns.size
      and caller.stack.address.segment == sp.segment
      and caller.stack.address.offset == sp.offset + @gates[number].parameters.size * word_size
  }

  // An address in a register gains no trust by going inward.
  claim every register in 0..stack_register {
    @core.pointers[register] == (old @core.pointers)[register]
  }

  // The arguments arrive as they were pushed. An address keeps its segment and offset, and has no
  // more than the caller's trust.
  claim if @ring() != (old self).ring() {
    @core.memory.has_same_words(
      old @core.memory,
      (old @core.pointers)[stack_register],
      @core.pointers[stack_register],
      @gates[number].parameters.size,
    )
  }

  // It writes nothing but those copies, on the stack that it switches to.
  claim @core.memory.bytes.size == old @core.memory.bytes.size
  claim every at, byte in @core.memory.bytes {
    from = (old @core.pointers)[stack_register].word() * word_size
    to = @core.pointers[stack_register].word() * word_size
    if @ring() != (old self).ring() and 0 <= at - to < @gates[number].parameters.size * word_size {
      byte == (old @core.memory.bytes)[from + at - to]
    } else {
      byte == (old @core.memory.bytes)[at]
    }
  }

  claim every word, tag in @core.memory.tags {
    tag == (old @core.memory.tags)[word]
      or (@ring() != (old self).ring()
        and 0 <= word - @core.pointers[stack_register].word() < @gates[number].parameters.size)
  }

  gate = @gates.get(number) else fail :no_such_gate(number)
  ring = @ring()
  gate.check_caller(number, ring)
  if @core.returns.size >= @max_returns() { fail :calls_too_deep }

  count = gate.parameters.size
  var stack = @core.pointers[stack_register]
  end = stack.top_after_popping(count) else fail :missing_arguments
  Arguments { memory: @core.memory, stack, end }.check(gate.parameters, @descriptors)

  // No call goes outward, so an inner ring has no calls under way and its stack is free. Within a
  // ring, the arguments are already where the entry expects them.
  var outer_calls = @outer_calls()
  if gate.ring < ring {
    var inner_stack = gate.empty_stack
    inner_stack.move_to(inner_stack.top_after_pushing(count) else fail :stack_overflow(gate.ring))
    @core.memory.copy_words(stack, inner_stack, count)
    @core.pointers[stack_register] = inner_stack
    outer_calls = @callers.size + 1 + @core.returns.size
  }

  // The `enter` is charged to the calls that cover it, which don't include the one that it makes.
  @contained.charge(ring, 1)
  if gate.budget is some(budget) {
    @contained.begin(number, gate.ring, budget, @callers.size, @core)
  }

  stack.move_to(end)
  @callers.push(Caller {
    segment: @segment,
    next: @core.next + 1,
    stack,
    returns: @core.returns.size,
    outer_calls,
  })

  @segment = gate.entry.segment
  @core.next = gate.entry.offset / word_size
}

// How many of the calls under way the running ring has made. None goes outward, so those are all
// that were made since the last gate call from a less trusted ring.
spec fn Machine.own_calls(self) -> Int {
  inward = @callers.find_last_where(caller => caller.ring() > @ring())
    else return @callers.size + @core.returns.size
  @callers[inward + 1..].size + @core.returns.size - @callers[inward].returns
}

// The checks that PROCESSOR.md lists for a gate call.
spec fn Machine.may_enter(self, number: u32) -> Bool {
  gate = @gates.get(number) else return false
  inner = @descriptors.get(gate.entry.segment) else return false
  (stack, count) = (@core.pointers[stack_register], gate.parameters.size)
  inner.ring <= @ring() <= gate.callers
    and @own_calls() < @max_call_depth
    and stack.has_words(@descriptors, count)
    and gates.are_fair(gates.words_on(@core.memory, stack, count), gate.parameters, @descriptors)
    and (inner.ring == @ring() or every entry in @descriptors {
      if entry.kind is :stack and entry.ring == inner.ring { count * word_size <= entry.limit }
    })
}

// Which check is reported, for a call that fails at least one.
spec fn Machine.gate_fault(self, number: u32) -> Reason? {
  gate = @gates.get(number) else return :no_such_gate(number)
  (stack, count) = (@core.pointers[stack_register], gate.parameters.size)
  if @ring() > gate.callers { return :gate_forbidden(number) }
  if @ring() < gate.ring { return :outward_call(number) }
  if @own_calls() >= @max_call_depth { return :calls_too_deep }
  if not stack.has_words(@descriptors, count) { return :missing_arguments }
  words = gates.words_on(@core.memory, stack, count)
  if gates.are_fair(words, gate.parameters, @descriptors) { return :stack_overflow(gate.ring) }
  gates.first_fault(words, gate.parameters, @descriptors)
}

// Whether each plain call since the latest gate call has returned.
spec fn Machine.is_back_at_gate(self) -> Bool {
  if @callers.last() is some(caller) { @core.returns.size == caller.returns }
}

// The caller of the gate call that the next instruction returns from, if it does.
spec fn Machine.returning_to(self) -> Caller? {
  if @next_instruction() is some(:leave) and @is_back_at_gate() { @callers.last() } else { none }
}

spec fn Machine.has_resumed(self, caller: Caller) -> Bool {
  @segment == caller.segment
    and @core.next == caller.next
    and @core.pointers[stack_register] == caller.stack
}

inline fn Machine.leave(edit self) fails Reason {
  proved require @is_ready() and @is_back_at_gate()
  claim never panics
  claim @failing is none and @failures_by_gate == old @failures_by_gate
  claim if (old @callers).is_empty() { fails :nothing_to_return_to } else { succeeds }
  claim if fails { self == old self }

  // It lands where the latest gate call said that it would, on that caller's stack.
  claim if (old @callers).last() is some(caller) {
    old @callers == @callers + [caller]
      and @has_resumed(caller)
      and @core.returns == old @core.returns
  }

  // A return never goes inward, and gives no address more trust.
  claim @ring() >= (old self).ring() and @core.memory == old @core.memory
  claim every register, pointer in @core.pointers {
    pointer.address.trust >= (old @core.pointers)[register].address.trust
  }

  // The `ret` is charged to the calls that cover it, and only the one that it ends is forgotten.
  spec is_contained = any call in old @contained.calls { call.depth == old @callers.size - 1 }

  claim @contained.calls == (old @contained.calls)[..old @contained.calls.size - Int(is_contained)]
  claim every ring: Ring {
    @contained.clocks[ring]
      == (old @contained.clocks)[ring] + Int(ring == (old self).ring() and (old self).is_covered())
  }

  // It changes nothing else about an address in a0 to a7, and no number but a contained call's
  // status.
  claim if succeeds {
    every register in 0..stack_register {
      @address(u8(register)) == (old self).address(u8(register)).held_by(@ring())
    }
  }

  claim every register, number in @core.numbers {
    number == if is_contained and register == 15 { 0 } else { (old @core.numbers)[register] }
  }

  caller = @callers.pop() else fail :nothing_to_return_to
  @contained.charge(@descriptors[@segment].ring, 1)
  @segment = caller.segment
  @core.next = caller.next
  @core.pointers[stack_register] = caller.stack
  if @contained.end(@callers.size) { @core.numbers[status_register] = 0 }

  // An address that the inner ring leaves in a register mustn't lend its rights to the caller.
  ring = @descriptors[caller.segment].ring
  for edit pointer in @core.pointers {
    if pointer.address.trust < ring {
      pointer = Pointer(@descriptors, Address { ..pointer.address, trust: ring })
    }
  }
}

pub fn Machine.ring(self) -> Ring { @descriptors[@segment].ring }

// Where the next instruction is.
pub fn Machine.location(self) -> Location {
  Location { segment: @segment, offset: @core.next * word_size }
}

pub fn Machine.number(self, register: Source) -> Int { @core.numbers[register] }

pub fn Machine.address(self, register: AddressSource) -> Address {
  @core.pointers[register].address
}

// Returns all of a segment's bytes, whatever its ring, or none if there's no such segment.
pub fn Machine.bytes(self, segment: Int) -> [u8]? {
  @core.memory.bytes_of(try @descriptors.get(segment))
}

// Why the host can't write some bytes. If several of these apply, the first is reported.
pub type BadWrite = no_such_segment | read_only | outside_segment

BadWrite is Shown {
  fn text(self) -> Text {
    match self {
      :no_such_segment => "there's no such segment"
      :read_only => "the segment is read-only"
      :outside_segment => "the write is outside the segment"
    }
  }
}

// Puts bytes at any offset in a `variables` or `stack` segment, whatever its ring. A word that held
// an address holds a number once any of its bytes is written.
pub fn Machine.write(edit self, segment: Int, offset: Int, bytes: [u8]) fails BadWrite {
  claim never panics

  // It's refused for the first reason that applies, and then changes nothing.
  spec refusal = (old self).write_refusal(segment, offset, bytes.size)

  claim if fails reason { refusal == reason and self == old self } else { refusal is none }

  // The host reads back the bytes that it wrote, and every other byte of every segment as it was.
  claim if succeeds {
    every number in 0..@descriptors.size {
      @bytes(number) is some(now)
        and (old self).bytes(number) is some(before)
        and now.size == before.size
        and every at, byte in now {
          is_named = number == segment and 0 <= at - offset < bytes.size
          byte == if is_named { bytes[at - offset] } else { before[at] }
        }
    }
  }

  // No address can be forged or altered. A word that it touches holds none, and any other holds
  // just the one that it did, with the same trust.
  claim if succeeds {
    start = @descriptors[segment].base + offset
    every word in 0..@core.memory.tags.size {
      is_touched = max(start, word * word_size) < min(start + bytes.size, (word + 1) * word_size)
      @core.memory.address_in(word)
        == if is_touched { none } else { (old @core.memory).address_in(word) }
    }
  }

  // The registers, location, calls, budgets and failures stay as they were.
  claim self == Machine { ..old self, core: Core { ..old @core, memory: @core.memory } }

  entry = @descriptors.get(segment) else fail :no_such_segment
  if not entry.kind.is_writable { fail :read_only }
  if offset < 0 or offset > Int(entry.limit) - bytes.size { fail :outside_segment }
  @core.memory.overwrite(entry, offset, bytes)
}

// The checks that PROCESSOR.md lists for a host's write.
spec fn Machine.write_refusal(self, segment: Int, offset: Int, size: Int) -> BadWrite? {
  if segment < 0 or segment >= @descriptors.size { return :no_such_segment }
  if @descriptors[segment].kind is :code | :constants { return :read_only }
  if offset < 0 or offset + size > @descriptors[segment].limit { :outside_segment } else { none }
}

// Returns what's known of a gate's failed calls, or none if there's no such gate.
pub fn Machine.failures(self, gate: Int) -> Failures? { @failures_by_gate.get(gate) }
