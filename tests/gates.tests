import rings { Address, Location, stack_register }
import ./helpers { machine_for, run }

test "a gate call switches ring and stack and copies the arguments, and its return drops them" {
  var machine = machine_for("""
      mov r1, 7
      push r1
      pusha sp
      push r1
      enter peek
      halt r0
    gate peek(word: read 8, extra) at kernel.peek callers 3
    code kernel ring 0
      halt zero
    peek:
      pop r2
      loada a0, [sp]
      load64 r0, [a0]
      add r0, r0, r2
      ret
    """)

  expect machine.run(5) == :out_of_steps
  expect machine.ring() == 0 and machine.location() == Location { segment: 5, offset: 8 }
  expect machine.address(stack_register) == Address { segment: 0, offset: 48, trust: 0 }
  expect machine.run(2) == :out_of_steps
  expect machine.address(0) == Address { segment: 3, offset: 56, trust: 3 }
  expect machine.run(9) == :halted(14) and machine.ring() == 3
  expect machine.address(stack_register) == Address { segment: 3, offset: 56, trust: 3 }
}

test "a helper's code is the same in any ring, and each return finds its own caller" {
  expect run("""
      call ask
      halt r0
    ask:
      mov r1, 20
      push r1
      enter help
      ret
    gate help(n) at helper callers 3
    code helper ring {each(0..4)}
      call forward
      add r0, r0, 2
      ret
    forward:
      enter double
      ret
    gate double(n) at kernel callers 3
    code kernel ring 0
      pop r0
      add r0, r0, r0
      ret
    """)
    == :halted(42)
}
