// The calls that are under way, and how many more the running ring may make.

part of machine

// A gate call that's under way. The core keeps the plain calls, as return addresses.
data GateCall {
  // Where its caller will go on, and that caller's stack without the arguments.
  segment: u16,
  next: Position,
  stack: Pointer,
  // How many return addresses the core held at the `enter`.
  returns: Size,
  // How many calls of both kinds, up to and including this one, were made by rings that are less
  // trusted than its entry's.
  outer_calls: Size,
}

// Goes back to the caller. This takes a machine's fields, since the machine's claims don't hold
// partway through a return or a drop.
inline fn GateCall.resume_caller(self, edit segment: u16, edit core: Core) {
  segment = @segment
  core.next = @next
  core.pointers[stack_register] = @stack
}

// Whether the running ring may make another call. Plain calls and gate calls share its depth, so an
// `enter` gets the same test that the core gives a `call`.
inline fn Machine.has_depth_left(self) -> Bool {
  claim result == (@own_calls() < @max_call_depth)

  @core.returns.size < @max_returns()
}

// The depth limit in the core's terms. The outer rings' calls don't count against the running ring,
// so there may be that many more than `max_call_depth` in all. Those that aren't gate calls each
// have a return address.
inline fn Machine.max_returns(self) -> Int { @max_call_depth + @outer_calls() - @gate_calls.size }

// How many of the calls under way were made by less trusted rings than the running one.
inline fn Machine.outer_calls(self) -> Size {
  claim result + @own_calls() == @gate_calls.size + @core.returns.size

  proof share_outer_calls(self, @gate_calls.size - 1)
  @gate_calls.last()?.outer_calls else 0
}

// The gate calls that the running ring has made have the `outer_calls` of the one that entered it.
proof fn share_outer_calls(machine: Machine, last: Int) {
  require last < machine.gate_calls.size
  decreases last + 1
  claim every i in 0..=last {
    if machine.gate_calls[i].caller_ring() == machine.ring() {
      machine.gate_calls[last].outer_calls == (machine.gate_calls.get(i - 1)?.outer_calls else 0)
    }
  }

  if last >= 0 { share_outer_calls(machine, last - 1) }
}

// The rest of this file defines terms for the machine's claims.

spec fn GateCall.caller_ring(self) -> Ring { @stack.address.trust }

spec fn GateCall.matches(self, descriptors: [Descriptor]) -> Bool {
  @segment < descriptors.size and @stack.is_stack_of(descriptors, descriptors[@segment].ring)
}

spec fn Machine.has_resumed(self, gate_call: GateCall) -> Bool {
  @segment == gate_call.segment
    and @core.next == gate_call.next
    and @core.pointers[stack_register] == gate_call.stack
}

// How many of the calls under way the running ring has made. None goes outward, so those are all
// that were made since the last gate call from a less trusted ring.
spec fn Machine.own_calls(self) -> Int {
  inward = @gate_calls.find_last_where(gate_call => gate_call.caller_ring() > @ring())
    else return @gate_calls.size + @core.returns.size
  @gate_calls[inward + 1..].size + @core.returns.size - @gate_calls[inward].returns
}
