import rings { Address, Machine }
import ./helpers { machine_for, program_for, reason_of, refusal_of, run }

test "a stack holds numbers and addresses, last in and first out" {
  var machine = machine_for("""
    mov r1, 7
    push r1
    pusha sp
    push zero
    pop r2
    popa a1
    load64 r0, [a1]
    halt r0
    """)

  expect machine.run(9) == :halted(7)
  expect machine.address(1) == Address { segment: 3, offset: 56, trust: 3 }
  expect machine.address(rings.stack_register) == machine.address(1)
}

test "a number isn't popped as an address, even where one was before" {
  expect refusal_of("pusha sp\npop r0\npush r0\npopa a0") == :not_an_address
}

test "a stack can be filled and emptied exactly" {
  expect run("reserve 56\npush r0\npop r0\nrelease 56\nhalt r0") == :halted(0)
  expect reason_of("reserve 64\n{each("push r0", "pusha a0", "reserve 8")}") == :stack_overflow(3)
  expect reason_of(each("pop r0", "popa a0", "release 8", "release 0xfffffff8")) == :stack_underflow
}

const sum_to_five = """
    mov r1, 5
    call sum
    halt r0
  sum:
    beq r1, zero, done
    push r1
    sub r1, r1, 1
    call sum
    pop r1
    add r0, r0, r1
  done:
    ret
  """

test "calls nest as deep as the program allows" {
  var program = program_for(sum_to_five)
  program.max_call_depth = 6
  var machine = Machine(program)
  expect machine.run(99) == :halted(15)

  program.max_call_depth = 5
  machine = Machine(program)
  expect machine.run(99) is :faulted(fault) and fault.reason == :calls_too_deep
}

test "a return needs a call, whatever is on the stack" {
  expect reason_of("push zero\nret") == :nothing_to_return_to
}
