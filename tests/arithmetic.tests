import ./helpers { reason_of, run }

// Tries the second operand both as a constant and in a register.
fn compute(mnemonic: Str, a: Int, b: Int) -> Int? {
  :halted(answer) = run("mov r1, {a}\n{mnemonic} r0, r1, {b}\nhalt r0") else return none
  from_register = run("mov r1, {a}\nmov r2, {b}\n{mnemonic} r0, r1, r2\nhalt r0")
  if from_register == :halted(answer) { answer } else { none }
}

test compute {
  "add", 7, -9  => -2
  "sub", 7, 9   => -2
  "mul", -7, 9  => -63
  "div", -7, 2  => -3
  "div", 7, -1  => -7
  "rem", -7, 2  => -1
  "and", 12, 10 => 8
  "or", 12, 10  => 14
  "xor", 12, 10 => 6
  "shl", 3, 4   => 48
  "shl", 3, 65  => 6
  "shr", -1, 60 => 15
  "sar", -16, 2 => -4
}

test "arithmetic wraps" {
  smallest = "mov r1, 1\nshl r1, r1, 63\n"
  expect run("{smallest}sub r0, r1, 1\nhalt r0") == :halted(Int.max_value())
  expect run("{smallest}div r0, r1, -1\nhalt r0") == :halted(Int.min_value())
  expect run("{smallest}rem r0, r1, -1\nhalt r0") == :halted(0)
}

test "a divisor is its register and its constant together" {
  expect reason_of("mov r1, 3\ndiv r0, r1, r1 - 3") == :divide_by_zero
}

// Whether the branch is taken for 1 and 2, for 2 and 2, and for -1 and 2.
fn taken(mnemonic: Str) -> List<Bool> {
  [1, 2, -1].map(a => {
    run("mov r1, {a}\nmov r2, 2\n{mnemonic} r1, r2, yes\nhalt zero\nyes: halt r2") == :halted(2)
  })
}

test taken {
  "beq"  => [false, true, false]
  "bne"  => [true, false, true]
  "blt"  => [true, false, true]
  "bge"  => [false, true, false]
  "bltu" => [true, false, false]
  "bgeu" => [false, true, true]
}
