import rings { Address, Location, Machine, Program, Segment, stack_register }
import ./helpers { access, machine_for, program_for, run, run_program }

test "a gate call switches ring and stack and copies the arguments, and its return drops them" {
  var machine = machine_for("""
      mov r1, 7
      push r1
      pusha sp
      push r1
      enter peek
      halt r0
    gate peek(word: read 8, extra) at kernel.peek callers 3
    code kernel ring 0
      halt zero
    peek:
      pop r2
      loada a0, [sp]
      load64 r0, [a0]
      add r0, r0, r2
      ret
    """)

  expect machine.run(5) == :out_of_steps
  expect machine.ring() == 0 and machine.location() == Location { segment: 5, offset: 8 }
  expect machine.address(stack_register) == Address { segment: 0, offset: 48, trust: 0 }
  expect machine.run(2) == :out_of_steps
  expect machine.address(0) == Address { segment: 3, offset: 56, trust: 3 }
  expect machine.run(9) == :halted(14) and machine.ring() == 3
  expect machine.address(stack_register) == Address { segment: 3, offset: 56, trust: 3 }
}

test "a helper's code is the same in any ring, and each return finds its own caller" {
  expect run("""
      call ask
      halt r0
    ask:
      mov r1, 20
      push r1
      enter help
      ret
    gate help(n) at helper callers 3
    code helper ring {each(0..4)}
      call forward
      add r0, r0, 2
      ret
    forward:
      enter double
      ret
    gate double(n) at kernel callers 3
    code kernel ring 0
      pop r0
      add r0, r0, r0
      ret
    """)
    == :halted(42)
}

test "an address keeps every bit of its segment and offset, in memory and through a gate" {
  (segment, offset): (u16, u32) =
    each((256, 0x1_0000), (0x8000, 0x8000_0000), (0xffff, 0xffff_ffff))
  bytes = concat([segment.le_bytes(), offset.le_bytes()]).map(byte => "{byte}").join(", ")
  var program = program_for("""
      bytes 0x3a, 0, {bytes}  ; addr a0
      pusha a0
      loada a1, [sp]
      enter keep
      halt r0
    gate keep(word: read 0) at kernel callers 3
    code kernel ring 0
      load64 r0, [sp]
      popa a2
      ret
    """)

  program.segments.grow_to(65_536, Segment { name: "", kind: :variables, ring: 3, limit: 0 })
  program.segments[segment].limit = offset
  var machine = Machine(program)
  expect machine.run(9) == :halted(Int(segment) << 32 | Int(offset))
  expect machine.address(each(0, 1, 2)) == Address { segment, offset, trust: 3 }
}

// The app passes one of its two bytes to be read, and the kernel writes at this offset from it.
fn writing_at(offset: Int) -> Program {
  program_for("""
      addr a0, mine
      pusha a0
      enter look
      load8 r0, [a0 + 1]
      halt r0
    variables mine ring 3
      bytes 1, 2
    gate look(byte: read 1) at kernel callers 3
    code kernel ring 0
      popa a1
      mov r1, 9
      store8 r1, [a1 + {offset}]
      ret
    """)
}

test "a receiver is held to its caller's rights, and not to a parameter's mode and length" {
  expect run_program(writing_at(1)).outcome == :halted(9)
  expect run_program(writing_at(2)).ending()
    == "fault at kernel+16 in ring 0: can't write 1 byte at offset 2 of mine, "
      + "as that's outside the segment"
}

test "an inner stack still has what an earlier call left there" {
  expect run("""
      mov r1, 42
      push r1
      enter give
      enter dig
      halt r0
    gate give(n) at kernel.give callers 3
    gate dig() at kernel.dig callers 3
    code kernel ring 0
    give:
      ret
    dig:
      reserve 8
      pop r0
      ret
    """)
    == :halted(42)
}

// A stack of this size has just enough room for the longest list of arguments.
const full_stack = 255 * 8

// Passes 255 buffers to the kernel. Each is the app's own, apart from the one at `odd_one`.
fn call_with_many(odd_one: Int, replacement: Str) -> Program {
  parameters = List.filled_by(255, i => "buffer{i}: write 8").join(", ")
  pushes =
    List.filled_by(255, i => if i == odd_one { "{replacement}\npusha a1" } else { "pusha a0" })
  rings.assemble("""
    stack outer ring 3 limit {full_stack}
    stack inner ring 0 limit {full_stack}
    start app
    code app ring 3
      addr a0, outer
      {pushes.join("\n")}
      enter take_many
    gate take_many({parameters}) at kernel callers 3
    code kernel ring 0
      halt zero
    """)
}

test "every argument of a long list is checked" {
  position = each(0, 3, 8, 64, 128, 254)
  (fits, overhangs) = (full_stack - 8, full_stack - 7)
  expect run_program(call_with_many(position, "lea a1, [a0 + {fits}]")).outcome == :halted(0)
  expect run_program(call_with_many(position, "lea a1, [a0 + {overhangs}]")).reason()
    == :argument_refused(position, :past_limit, access(:write, 0, overhangs, 8, 3))
  expect run_program(call_with_many(position, "addr a1, inner")).reason()
    == :argument_refused(position, :too_little_trust, access(:write, 1, 0, 8, 3))
}

// Pushes the numbers from 1 to 255, and has the kernel add the first to the last.
fn adding_ends() -> Program {
  parameters = List.filled_by(255, i => "n{i}").join(", ")
  pushes = List.filled_by(255, i => "mov r1, {i + 1}\npush r1").join("\n")
  rings.assemble("""
    stack outer ring 3 limit {full_stack}
    stack inner ring 0 limit {full_stack}
    gate add_ends({parameters}) at kernel callers 3
    start app
    code app ring 3
      {pushes}
      enter add_ends
      halt r0
    code kernel ring 0
      load64 r0, [sp + {full_stack - 8}]
      load64 r1, [sp]
      add r0, r0, r1
      ret
    """)
}

test "a gate can have 255 parameters" { expect run_program(adding_ends()).outcome == :halted(256) }

test "no machine is made if the host adds a 256th" {
  var program = adding_ends()
  program.gates[0].parameters.push(:number)
  expect Machine(program) fails :too_many_parameters("add_ends")
  expect Machine(program) fails error and "{error}" == "gate add_ends has more than 255 parameters"
}
