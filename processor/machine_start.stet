// Makes a machine from a program.

part of machine

pub fn Machine.new(program: Program) -> Machine fails BadProgram {
  claim succeeds == program.is_valid()
  claim never panics

  // It begins at the program's start, with that ring's stack empty, no calls under way and none
  // failed.
  claim if succeeds {
    result.location() == program.start
      and result.gate_calls.is_empty()
      and (every failures in result.failures_by_gate {
        failures == Failures { count: 0, latest: none }
      })
      and result.core.returns.is_empty()
      and result.core.pointers[stack_register].is_empty_stack(result.descriptors)
  }

  // Registers and memory begin as the program says, and no word holds an address.
  claim if succeeds {
    (every number in result.core.numbers { number == 0 })
      and (every pointer in result.core.pointers {
        pointer == result.core.pointers[stack_register]
      })
      and (every tag in result.core.memory.tags { tag is none })
      and every i, entry in result.descriptors {
        memory.has_contents(result.core.memory.bytes, entry, program.segments[i].contents)
      }
  }

  // The machine's tables say what the program's do.
  claim if succeeds {
    result.descriptors.size == program.segments.size
      and every i, entry in result.descriptors { entry.describes(program.segments[i]) }
  }

  claim if succeeds {
    result.max_call_depth == program.max_call_depth
      and result.gates.size == program.gates.size
      and every i, gate in result.gates { gate.describes(program.gates[i]) }
  }

  // Each word of a code segment is decoded, and nothing else can be run.
  claim if succeeds {
    every i, entry in result.descriptors { is_code_of(result.code[i], entry, result.core.memory) }
  }

  program.validate()
  descriptors = segments.lay_out(program.segments)
  initial = Memory(descriptors, program.segments)
  stacks = Stacks(descriptors)
  stack = stacks.of(descriptors[program.start.segment].ring)
  Machine {
    descriptors,
    code: descriptors.map(entry => code_of(entry, initial)),
    gates: program.gates.map(gate => ReadyGate(gate, descriptors, stacks)),
    max_call_depth: program.max_call_depth,
    segment: program.start.segment,
    core: Core {
      next: program.start.offset / word_size,
      pointers: [stack; stack_register + 1],
      memory: initial,
    },
    failures_by_gate: List.filled(program.gates.size, Failures {}),
  }
}

fn code_of(entry: Descriptor, memory: Memory) -> List<Instruction> {
  proved require entry.base + entry.limit <= memory.bytes.size
  claim never panics
  claim result.size <= last_position and is_code_of(result, entry, memory)

  if entry.kind is :code { instruction.decode_all(memory.bytes_of(entry)) } else { [] }
}

spec fn is_code_of(code: [Instruction], entry: Descriptor, memory: Memory) -> Bool {
  code.size == (if entry.kind is :code { entry.limit / word_size } else { 0 })
    and every i, decoded in code {
      decoded.names_the_same(memory.bytes, entry.base + i * word_size)
    }
}
