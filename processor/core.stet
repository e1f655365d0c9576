// Runs the instructions of one code segment.

import ./fault { Reason }
import ./instruction { Instruction, Operands, Source, zero_register }

pub data Core {
  // The position of the next instruction in the current code segment.
  next: u32,
  numbers: [Int; zero_register + 1] = [0; zero_register + 1],
}

// An instruction that the core leaves to the machine. The core stays at that instruction.
pub type Exit = halt(Int)

// Runs until an exit or a fault. Returns none if the steps are used up first.
pub fn Core.run(edit self, code: [Instruction], edit steps_left: Size) -> Exit? fails Reason {
  while steps_left > 0 {
    instruction = code.get(@next) else fail :past_end_of_code
    if @execute(instruction) is some(exit) { return exit }
    steps_left -= 1
  }

  none
}

inline fn Core.execute(edit self, instruction: Instruction) -> Exit? fails Reason {
  var next = @next + 1
  match instruction {
    :invalid => fail :bad_instruction
    :halt(source) => return :halt(@numbers[source])

    :add(op) => @compute(op, (a, b) => a +% b)
    :subtract(op) => @compute(op, (a, b) => a -% b)
    :multiply(op) => @compute(op, (a, b) => a *% b)
    :divide(op) | :remainder(op) if @second_operand(op) == 0 => fail :divide_by_zero
    :divide(op) => @compute(op, (a, b) => if b == -1 { 0 -% a } else { a / b })
    :remainder(op) => @compute(op, (a, b) => if b == -1 { 0 } else { a % b })
    :bit_and(op) => @compute(op, (a, b) => a & b)
    :bit_or(op) => @compute(op, (a, b) => a | b)
    :bit_xor(op) => @compute(op, (a, b) => a ^ b)
    :shift_left(op) => @compute(op, (a, b) => a <<% (b & 63))
    :shift_right(op) => @compute(op, (a, b) => Int.wrap(u64.wrap(a) >> (b & 63)))
    :shift_signed(op) => @compute(op, (a, b) => a >> (b & 63))

    :jump(destination) => next = destination
    :if_equal(op) => if @numbers[op.left] == @numbers[op.right] { next = op.destination }
    :if_unequal(op) => if @numbers[op.left] != @numbers[op.right] { next = op.destination }
    :if_less(op) => if @numbers[op.left] < @numbers[op.right] { next = op.destination }
    :if_not_less(op) => if @numbers[op.left] >= @numbers[op.right] { next = op.destination }
    :if_below(op) => if @unsigned(op.left) < @unsigned(op.right) { next = op.destination }
    :if_not_below(op) => if @unsigned(op.left) >= @unsigned(op.right) { next = op.destination }
  }

  @next = next
  none
}

inline fn Core.compute(edit self, operands: Operands, operation: fn(Int, Int) -> Int) {
  @numbers[operands.target] = operation(@numbers[operands.left], @second_operand(operands))
}

fn Core.second_operand(self, operands: Operands) -> Int {
  @numbers[operands.right] +% Int(operands.constant)
}

fn Core.unsigned(self, source: Source) -> u64 { u64.wrap(@numbers[source]) }
