// The whole processor, as the package's users see it. This file has its state and what's always
// true of that, and each of its parts has one job.

part machine_start, machine_run, machine_gates, machine_calls, machine_failures, machine_host
part machine_gate_rules, machine_after, machine_secrecy

import ./containment { Containment }
import ./core { Context, Core, Ending }
import ./fault { Cause, Failure, Failures, Fault, Reason }
import ./gates { Arguments, ReadyGate }
import ./instruction { AddressSource, Instruction, Position, Source, last_position, stack_register }
import ./memory { Memory }
import ./program { BadProgram, Location, Program, Ring, word_size }
import ./segments { Address, Descriptor, Pointer, Stacks }

pub type Machine {
  descriptors: List<Descriptor>,
  // Code can't be written, so it's decoded just once. Other segments have no instructions.
  code: List<List<Instruction>>,
  gates: List<ReadyGate>,
  max_call_depth: Size,
  // The code segment that's running.
  segment: u16,
  core: Core,
  // The gate calls that haven't returned, oldest first.
  gate_calls: List<GateCall> = [],
  contained: Containment = Containment(),
  // The call that the next step will drop.
  failing: Failing? = none,
  failures_by_gate: List<Failures>,
}
  claim @code.size == @descriptors.size
    and every instructions in @code { instructions.size <= last_position }
  claim @segment < @descriptors.size and @core.is_sound(@descriptors, @descriptors[@segment].ring)
  claim every gate in @gates {
    gate.matches(@descriptors) and gate.entry.offset % word_size == 0
  }
  claim segments.have_one_stack_each(@descriptors)
  claim every gate_call in @gate_calls { gate_call.matches(@descriptors) }

  // A gate call is one step, so this limits the work that a step can ask of the host.
  claim every gate in @gates { gate.parameters.size <= 255 }

  claim every method {
    @descriptors == old @descriptors
      and @code == old @code
      and @gates == old @gates
      and @max_call_depth == old @max_call_depth
  }

  // Code and constants never change, so the decoded code never goes stale.
  claim every method {
    every entry in @descriptors {
      entry.kind.is_writable or every at in entry.base..entry.base + entry.limit {
        @core.memory.bytes[at] == (old @core.memory.bytes)[at]
      }
    }
  }

  // No gate call has gone outward, so no return goes inward.
  claim every gate_call in @gate_calls { gate_call.caller_ring() >= @descriptors[@segment].ring }
  claim every j in 0..@gate_calls.size {
    every i in 0..j { @gate_calls[i].caller_ring() >= @gate_calls[j].caller_ring() }
  }

  // Each gate call will return to the instruction after its `enter`, and to the plain calls that
  // were under way there.
  claim every gate_call in @gate_calls {
    @code[gate_call.segment].get(gate_call.next - 1) is some(:enter(_))
      and gate_call.returns <= @core.returns.size
  }
  claim every j in 0..@gate_calls.size {
    every i in 0..j { @gate_calls[i].returns <= @gate_calls[j].returns }
  }

  // An inward call has all the calls so far outside it, and one within a ring adds none to those.
  claim every i, gate_call in @gate_calls {
    entered = @gate_calls.get(i + 1)?.caller_ring() else @descriptors[@segment].ring
    earlier = @gate_calls.get(i - 1)?.outer_calls else 0
    gate_call.outer_calls
      == if entered < gate_call.caller_ring() { i + 1 + gate_call.returns } else { earlier }
  }

  // Each contained call is a gate call that's under way, and covers the ring of its gate's entry.
  claim @failures_by_gate.size == @gates.size
  claim every call in @contained.calls {
    call.gate < @gates.size
      and call.ring == @gates[call.gate].ring
      and call.ring >= @descriptors[@segment].ring
      and call.gate_call < @gate_calls.size
  }
  claim every call in @contained.calls {
    every i in call.gate_call + 1..@gate_calls.size { @gate_calls[i].caller_ring() <= call.ring }
  }

  // The addresses that a failure would restore have no more than their caller's rights.
  claim every call in @contained.calls {
    every pointer in call.pointers {
      pointer.matches(@descriptors)
        and pointer.address.trust >= @gate_calls[call.gate_call].caller_ring()
    }
  }

  // A call fails only while its own ring is running, so it never cuts short a more trusted one.
  claim if @failing is some(failing) {
    failing.position < @contained.calls.size
      and @contained.calls[failing.position].ring == @descriptors[@segment].ring
  }

Machine is Equal
