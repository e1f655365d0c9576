import rings { Address }
import ./helpers { machine_for, reason_of, refusal_of, run }

test "a stack holds numbers and addresses, last in and first out" {
  var machine = machine_for("""
    mov r1, 7
    push r1
    pusha sp
    push zero
    pop r2
    popa a1
    load64 r0, [a1]
    halt r0
    """)

  expect machine.run(9) == :halted(7)
  expect machine.address(1) == Address { segment: 3, offset: 56, trust: 3 }
  expect machine.address(rings.stack_register) == machine.address(1)
}

test "a number isn't popped as an address, even where one was before" {
  expect refusal_of("pusha sp\npop r0\npush r0\npopa a0") == :not_an_address
}

test "a stack can be filled and emptied exactly" {
  expect run("reserve 56\npush r0\npop r0\nrelease 56\nhalt r0") == :halted(0)
  expect reason_of("reserve 64\n{each("push r0", "pusha a0", "reserve 8")}") == :stack_overflow(3)
  expect reason_of(each("pop r0", "popa a0", "release 8", "release 0xfffffff8")) == :stack_underflow
}

test "a return needs a call, whatever is on the stack" {
  expect reason_of("push zero\nret") == :nothing_to_return_to
}
