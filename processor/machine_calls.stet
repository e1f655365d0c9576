// The calls that are under way, and how many more the running ring may make.

part of machine

// What a gate call's return restores. `stack` is the caller's, without the arguments.
data Caller {
  segment: u16,
  next: Position,
  stack: Pointer,
  returns: Size,
  // How many of the calls up to and including this one were made outside its entry's ring.
  outer_calls: Size,
}

// The running ring has no depth left once the core holds this many return addresses.
inline fn Machine.max_returns(self) -> Int { @max_call_depth + @outer_calls() - @callers.size }

// How many of the calls under way were made by less trusted rings than the running one.
inline fn Machine.outer_calls(self) -> Size {
  claim result + @own_calls() == @callers.size + @core.returns.size

  proof share_outer_calls(self, @callers.size - 1)
  @callers.last()?.outer_calls else 0
}

// The gate calls that the running ring has made have the `outer_calls` of the one that entered it.
proof fn share_outer_calls(machine: Machine, last: Int) {
  require last < machine.callers.size
  decreases last + 1
  claim every i in 0..=last {
    if machine.callers[i].ring() == machine.ring() {
      machine.callers[last].outer_calls == (machine.callers.get(i - 1)?.outer_calls else 0)
    }
  }

  if last >= 0 { share_outer_calls(machine, last - 1) }
}

// The rest of this file defines terms for the machine's claims.

spec fn Caller.ring(self) -> Ring { @stack.address.trust }

spec fn Caller.matches(self, descriptors: [Descriptor]) -> Bool {
  @segment < descriptors.size and @stack.is_stack_of(descriptors, descriptors[@segment].ring)
}

spec fn Machine.has_resumed(self, caller: Caller) -> Bool {
  @segment == caller.segment
    and @core.next == caller.next
    and @core.pointers[stack_register] == caller.stack
}

// How many of the calls under way the running ring has made. None goes outward, so those are all
// that were made since the last gate call from a less trusted ring.
spec fn Machine.own_calls(self) -> Int {
  inward = @callers.find_last_where(caller => caller.ring() > @ring())
    else return @callers.size + @core.returns.size
  @callers[inward + 1..].size + @core.returns.size - @callers[inward].returns
}
