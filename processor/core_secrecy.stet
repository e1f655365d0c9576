// Proves that what the core does is independent of the segments that its ring may not read.

part of core

// Whether the two differ only in segments that a ring may not read.
pub spec fn Core.looks_like(self, other: Core, descriptors: [Descriptor], ring: Ring) -> Bool {
  @next == other.next
    and @numbers == other.numbers
    and @pointers == other.pointers
    and @returns == other.returns
    and @memory.looks_like(other.memory, descriptors, ring)
}

data Step { core: Core, ending: Ending }

pub data Run { core: Core, steps_left: Size, ending: Ending }

// A proof can't call a function that edits its argument, so this runs the real `execute` on a copy.
// To a proof, the result is none if the host runs out of memory.
fn Core.after_executing(self, instruction: Instruction, context: Context) -> Step? {
  proved require @is_sound(context.descriptors, context.ring) and @next < last_position

  var core = copy self
  exit = core.execute(instruction, context) catch reason {
    return Step { core, ending: :faulted(reason) }
  }

  Step { core, ending: if exit is some(asked) { :exited(asked) } else { :goes_on } }
}

pub spec fn Core.after_running(self, code: [Instruction], context: Context, steps: Size) -> Run? {
  decreases steps

  if not @is_sound(context.descriptors, context.ring) or code.size > last_position { return none }
  if steps == 0 { return Run { core: self, steps_left: 0, ending: :goes_on } }
  instruction = code.get(@next)
    else return Run { core: self, steps_left: steps, ending: :faulted(:past_end_of_code) }
  Step { core, ending } = try @after_executing(instruction, context)
  if ending is not :goes_on { return Run { core, steps_left: steps, ending } }
  core.after_running(code, context, steps - 1)
}

// `ring` is the running ring, or any that's more trusted.
pub proof fn running_keeps_secrets(
  a: Core,
  b: Core,
  code: [Instruction],
  context: Context,
  steps: Size,
  ring: Ring,
) {
  require ring <= context.ring and a.looks_like(b, context.descriptors, ring)
  decreases steps
  claim if a.after_running(code, context, steps) is some(first)
      and b.after_running(code, context, steps) is some(second) {
    first.ending == second.ending
      and first.steps_left == second.steps_left
      and first.core.looks_like(second.core, context.descriptors, ring)
  }

  if steps > 0
      and code.size <= last_position
      and code.get(a.next) is some(instruction)
      and a.is_sound(context.descriptors, context.ring)
      and b.is_sound(context.descriptors, context.ring)
      and a.after_executing(instruction, context) is some(first)
      and b.after_executing(instruction, context) is some(second) {
    executing_keeps_secrets(a, b, instruction, context, ring, first, second)
    running_keeps_secrets(first.core, second.core, code, context, steps - 1, ring)
  }
}

proof fn executing_keeps_secrets(
  a: Core,
  b: Core,
  instruction: Instruction,
  context: Context,
  ring: Ring,
  first: Step,
  second: Step,
) {
  require a.is_sound(context.descriptors, context.ring)
    and b.is_sound(context.descriptors, context.ring)
  require a.next < last_position and ring <= context.ring
  require a.looks_like(b, context.descriptors, ring)
  require a.after_executing(instruction, context) == first
    and b.after_executing(instruction, context) == second
  claim first.ending == second.ending
  claim first.core.looks_like(second.core, context.descriptors, ring)

  // Each step takes the instructions one at a time, which keeps the search short as `execute` gains
  // claims. First, the two end in the same way.
  prove first.ending == second.ending by { cases instruction }

  // Calls and jumps go the same way.
  prove first.core.next == second.core.next and first.core.returns == second.core.returns by {
    cases instruction
  }

  // A number is loaded only from a segment that's the same in both.
  prove first.core.numbers == second.core.numbers by { cases instruction }

  // So is an address.
  prove first.core.pointers == second.core.pointers by { cases instruction }

  // What's stored comes from a register, so no byte that was the same in both comes to differ.
  prove every at, byte in a.memory.bytes {
    if byte == b.memory.bytes[at] { first.core.memory.bytes[at] == second.core.memory.bytes[at] }
  } by {
    cases instruction
  }

  // Nor does a tag.
  prove every word, tag in a.memory.tags {
    if tag == b.memory.tags[word] {
      first.core.memory.tags[word] == second.core.memory.tags[word]
    }
  } by {
    cases instruction
  }
}
