// The checks on a gate call. Nothing here can change the machine.

import ./fault { Access, Reason }
import ./memory { Memory }
import ./program { Gate, Length, Location, Parameter, Ring, word_size }
import ./segments { Address, Descriptor, Pointer, Stacks }

// A gate, with the details of its entry looked up.
pub data ReadyGate {
  entry: Location,
  ring: Ring,
  callers: Ring,
  parameters: List<Parameter>,
  budget: u32?,
  empty_stack: Pointer,
}

pub spec fn ReadyGate.matches(self, descriptors: [Descriptor]) -> Bool {
  @entry.segment < descriptors.size
    and descriptors[@entry.segment].ring == @ring
    and @empty_stack.is_stack_of(descriptors, @ring)
    and @empty_stack.is_empty_stack(descriptors)
    and program.have_lengths(@parameters)
}

pub spec fn ReadyGate.describes(self, gate: Gate) -> Bool {
  @entry == gate.entry
    and @callers == gate.callers
    and @parameters == gate.parameters
    and @budget == gate.budget
}

pub fn ReadyGate.new(gate: Gate, descriptors: [Descriptor], stacks: Stacks) -> ReadyGate {
  proved require stacks.matches(descriptors) and program.have_lengths(gate.parameters)
  proved require descriptors.get(gate.entry.segment) is some(entry) and stacks.has(entry.ring)
  claim never panics
  claim result.describes(gate) and result.matches(descriptors)

  ring = descriptors[gate.entry.segment].ring
  ReadyGate {
    entry: gate.entry,
    ring,
    callers: gate.callers,
    parameters: gate.parameters,
    budget: gate.budget,
    empty_stack: stacks.of(ring),
  }
}

pub fn ReadyGate.check_caller(self, number: u32, caller: Ring) fails Reason {
  if caller > @callers { fail :gate_forbidden(number) }
  if caller < @ring { fail :outward_call(number) }
}

// The words on top of a caller's stack. The first argument was pushed first, and so ends at `end`.
pub data Arguments { memory: read Memory, stack: read Pointer, end: u32 }

// Every argument's kind is checked first, so that a length is known to be a number when it's used.
pub fn Arguments.check(self, parameters: [Parameter], descriptors: [Descriptor]) fails Reason {
  proved require @memory.matches(descriptors) and segments.are_apart(descriptors)
  proved require @stack.is_stack_of(descriptors, @stack.address.trust)
  proved require @stack.has_words(descriptors, parameters.size)
  proved require @end == @stack.address.offset + parameters.size * word_size
  proved require program.have_lengths(parameters)

  spec words = words_on(@memory, @stack, parameters.size)

  claim succeeds == are_fair(words, parameters, descriptors)
  claim if fails reason { first_fault(words, parameters, descriptors) == reason }

  for index, parameter in parameters {
    invariant every i in 0..index { words[i].is_of_kind(parameters[i]) }

    is_address = @address(index) is not none
    prove is_address == (words[index].address is not none)
    if is_address and parameter is :number { fail :expected_number(index) }
    if not is_address and parameter is :address(_, _) { fail :expected_address(index) }
  }

  for index, parameter in parameters {
    invariant every i in 0..index { is_fair(words, i, parameters[i], descriptors) }

    if parameter is :address(mode, length) and @address(index) is some(address) {
      pointer = Pointer(descriptors, address)
      size = @size_of(length)
      if pointer.locate(mode, address.offset, size) is none {
        prove access_for(words, index, parameter) == pointer.access(mode, address.offset, size)
        prove first_of_wrong_kind(words, parameters) is none
        prove first_unfair(words, parameters, descriptors) == index
        fail :argument_refused(
          index,
          pointer.refusal(mode),
          pointer.access(mode, address.offset, size),
        )
      }
    }
  }
}

inline fn Arguments.size_of(self, length: Length) -> Int fails Reason {
  match length {
    :fixed(size) => size
    :argument(index) => @memory.load(@stack, @offset(index), word_size)
  }
}

inline fn Arguments.address(self, index: Size) -> Address? fails Reason {
  @memory.find_address(@stack, @offset(index))
}

fn Arguments.offset(self, index: Size) -> Int { Int(@end) - (index + 1) * word_size }

// The rest of this file says what the check is for, in terms of the segment table.

// An argument, read as a number and as an address. That's none if it isn't one.
pub data Word { number: Int, address: Address? }

// The words on top of a stack, in the order that they were pushed. The ring that owns the stack
// counts as having held each address.
pub spec fn words_on(memory: Memory, stack: Pointer, count: Int) -> [Word] {
  range_list(0, count).map(index => word_on(memory, stack, stack.word() + count - 1 - index))
}

spec fn word_on(memory: Memory, stack: Pointer, word: Int) -> Word {
  Word {
    number: Int.wrap(u64(memory.number_in(word))),
    address: memory.address_in(word).map(stored => stored.held_by(stack.address.trust)),
  }
}

// They don't depend on any segment that the stack's ring may not read.
pub proof fn words_look_alike(
  a: Memory,
  b: Memory,
  stack: Pointer,
  count: Size,
  descriptors: [Descriptor],
  ring: Ring,
) {
  require a.matches(descriptors)
    and segments.are_apart(descriptors)
    and a.looks_like(b, descriptors, ring)
  require stack.is_stack_of(descriptors, stack.address.trust) and ring <= stack.address.trust
  require stack.has_words(descriptors, count)
  claim words_on(a, stack, count) == words_on(b, stack, count)
}

// Whether the words are what a gate's parameters ask for.
pub spec fn are_fair(words: [Word], parameters: [Parameter], descriptors: [Descriptor]) -> Bool {
  every index, parameter in parameters { is_fair(words, index, parameter, descriptors) }
}

// An address has to be good for its whole length, by the rights of the least trusted ring that has
// held it.
spec fn is_fair(
  words: [Word],
  index: Int,
  parameter: Parameter,
  descriptors: [Descriptor],
) -> Bool {
  words.get(index) is some(word) and word.is_of_kind(parameter) and match parameter {
    :number => true
    :address(_, _) =>
      access_for(words, index, parameter) is some(access) and segments.permits(descriptors, access)
  }
}

spec fn Word.is_of_kind(self, parameter: Parameter) -> Bool {
  (@address is none) == (parameter is :number)
}

// What a parameter asks of the address that's passed for it.
spec fn access_for(words: [Word], index: Int, parameter: Parameter) -> Access? {
  :address(mode, length) = parameter else return none
  Address { segment, offset, trust } = try (try words.get(index)).address
  size = match length {
    :fixed(fixed) => Int(fixed)
    :argument(other) => (try words.get(other)).number
  }

  Access { mode, segment, offset, size, trust }
}

// The first argument of the wrong kind is reported, or else the first that's refused.
pub spec fn first_fault(
  words: [Word],
  parameters: [Parameter],
  descriptors: [Descriptor],
) -> Reason? {
  if first_of_wrong_kind(words, parameters) is some(index) {
    return if parameters.get(index) is some(:number) {
      :expected_number(index)
    } else {
      :expected_address(index)
    }
  }

  index = try first_unfair(words, parameters, descriptors)
  access = try access_for(words, index, try parameters.get(index))
  :argument_refused(index, (try descriptors.get(access.segment)).refusal(access), access)
}

spec fn first_of_wrong_kind(words: [Word], parameters: [Parameter]) -> Size? {
  positions = range_list(0, min(words.size, parameters.size))
  Size.of(try positions.find_where(i => not words[i].is_of_kind(parameters[i])))
}

spec fn first_unfair(words: [Word], parameters: [Parameter], descriptors: [Descriptor]) -> Size? {
  positions = range_list(0, parameters.size)
  Size.of(try positions.find_where(i => not is_fair(words, i, parameters[i], descriptors)))
}
