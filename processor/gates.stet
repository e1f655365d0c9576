// The checks on a gate call. Nothing here can change the machine.

import ./fault { Reason }
import ./memory { Memory }
import ./program { Gate, Length, Location, Parameter, Ring, word_size }
import ./segments { Address, Descriptor, Pointer, Stacks }

// A gate, with the details of its entry looked up.
pub data ReadyGate {
  entry: Location,
  ring: Ring,
  callers: Ring,
  parameters: List<Parameter>,
  empty_stack: Pointer,
}

pub spec fn ReadyGate.matches(self, descriptors: [Descriptor]) -> Bool {
  @entry.segment < descriptors.size
    and descriptors[@entry.segment].ring == @ring
    and @empty_stack.is_stack_of(descriptors, @ring)
    and @empty_stack.is_empty_stack(descriptors)
    and program.have_lengths(@parameters)
}

pub spec fn ReadyGate.describes(self, gate: Gate) -> Bool {
  @entry == gate.entry and @callers == gate.callers and @parameters == gate.parameters
}

pub fn ReadyGate.new(gate: Gate, descriptors: [Descriptor], stacks: Stacks) -> ReadyGate {
  proved require stacks.matches(descriptors) and program.have_lengths(gate.parameters)
  proved require descriptors.get(gate.entry.segment) is some(entry) and stacks.has(entry.ring)
  claim never panics
  claim result.describes(gate) and result.matches(descriptors)

  ring = descriptors[gate.entry.segment].ring
  ReadyGate {
    entry: gate.entry,
    ring,
    callers: gate.callers,
    parameters: gate.parameters,
    empty_stack: stacks.of(ring),
  }
}

pub fn ReadyGate.check_caller(self, number: u32, caller: Ring) fails Reason {
  if caller > @callers { fail :gate_forbidden(number) }
  if caller < @ring { fail :outward_call(number) }
}

// The words on top of a caller's stack. The first argument was pushed first, and so ends at `end`.
pub data Arguments { memory: read Memory, stack: read Pointer, end: u32 }

// Every argument's kind is checked first, so that a length is known to be a number when it's used.
pub fn Arguments.check(self, parameters: [Parameter], descriptors: [Descriptor]) fails Reason {
  proved require @memory.matches(descriptors) and segments.are_apart(descriptors)
  proved require @stack.is_stack_of(descriptors, @stack.address.trust)
  proved require @stack.has_words(descriptors, parameters.size)
  proved require @end == @stack.address.offset + parameters.size * word_size
  proved require program.have_lengths(parameters)
  claim succeeds == are_fair(@memory, @stack, parameters, descriptors)

  for index, parameter in parameters {
    invariant every i in 0..index {
      (argument(@memory, @stack, parameters.size, i) is none) == (parameters[i] is :number)
    }

    is_address = @address(index) is not none
    if is_address and parameter is :number { fail :expected_number(index) }
    if not is_address and parameter is :address(_, _) { fail :expected_address(index) }
  }

  for index, parameter in parameters {
    invariant every i in 0..index { is_fair(@memory, @stack, parameters, descriptors, i) }

    if parameter is :address(mode, length) and @address(index) is some(address) {
      pointer = Pointer(descriptors, address)
      size = @size_of(length)
      if pointer.locate(mode, address.offset, size) is none {
        fail :argument_refused(
          index,
          pointer.refusal(mode),
          pointer.access(mode, address.offset, size),
        )
      }
    }
  }
}

inline fn Arguments.size_of(self, length: Length) -> Int fails Reason {
  match length {
    :fixed(size) => size
    :argument(index) => @memory.load(@stack, @offset(index), word_size)
  }
}

inline fn Arguments.address(self, index: Size) -> Address? fails Reason {
  @memory.find_address(@stack, @offset(index))
}

fn Arguments.offset(self, index: Size) -> Int { Int(@end) - (index + 1) * word_size }

// The rest of this file says what the check is for, in terms of the segment table.

// Whether the words on top of a stack are what a gate's parameters ask for.
pub spec fn are_fair(
  memory: Memory,
  stack: Pointer,
  parameters: [Parameter],
  descriptors: [Descriptor],
) -> Bool {
  every index in 0..parameters.size { is_fair(memory, stack, parameters, descriptors, index) }
}

// An address has to be good for its whole length, by the rights of the least trusted ring that has
// held it. That counts the caller.
spec fn is_fair(
  memory: Memory,
  stack: Pointer,
  parameters: [Parameter],
  descriptors: [Descriptor],
  index: Int,
) -> Bool {
  given = argument(memory, stack, parameters.size, index)
  :address(mode, length) = parameters[index] else return given is none
  address = given else return false
  entry = descriptors.get(address.segment) else return false

  // A length is read as unsigned, so one that's negative is past any limit.
  size = match length {
    :fixed(fixed) => Int(fixed)
    :argument(other) => memory.number_in(stack.word() + parameters.size - 1 - other)
  }

  entry.allows(mode, address.trust) and address.offset + size <= entry.limit
}

// The address that an argument is, or none for a number. The last of the `count` is at sp.
spec fn argument(memory: Memory, stack: Pointer, count: Int, index: Int) -> Address? {
  stored = try memory.address_in(stack.word() + count - 1 - index)
  stored.held_by(stack.address.trust)
}
