// The instruction set. Each instruction is eight bytes: an opcode, the fields a, b and c, and a
// little-endian constant of 32 bits. A field that an instruction doesn't use is ignored.

import ./program { word_size }

// The number registers are r0 to r15. One more, which can't be written, always holds 0.
pub const zero_register = 16

pub type Target = u8 where it < zero_register
pub type Source = u8 where it <= zero_register

// How an instruction's operands are written, and which fields they go in.
pub type Shape =
  | source      // a
  | arithmetic  // a, b, c + constant
  | move        // a, c + constant
  | jump        // constant
  | branch      // a, b, constant

pub table Opcode | byte: u8 | mnemonic: Str | shape: Shape {
  halt           | 0x01     | "halt"        | :source
  add            | 0x10     | "add"         | :arithmetic
  subtract       | 0x11     | "sub"         | :arithmetic
  multiply       | 0x12     | "mul"         | :arithmetic
  divide         | 0x13     | "div"         | :arithmetic
  remainder      | 0x14     | "rem"         | :arithmetic
  bit_and        | 0x15     | "and"         | :arithmetic
  bit_or         | 0x16     | "or"          | :arithmetic
  bit_xor        | 0x17     | "xor"         | :arithmetic
  shift_left     | 0x18     | "shl"         | :arithmetic
  shift_right    | 0x19     | "shr"         | :arithmetic
  shift_signed   | 0x1a     | "sar"         | :arithmetic
  move           | 0x1b     | "mov"         | :move
  jump           | 0x20     | "jump"        | :jump
  if_equal       | 0x21     | "beq"         | :branch
  if_unequal     | 0x22     | "bne"         | :branch
  if_less        | 0x23     | "blt"         | :branch
  if_not_less    | 0x24     | "bge"         | :branch
  if_below       | 0x25     | "bltu"        | :branch
  if_not_below   | 0x26     | "bgeu"        | :branch
}

const opcode_of_byte = List.filled_by(256, byte => find_opcode(u8(byte)))

fn find_opcode(byte: u8) -> Opcode? { Opcode.all.first_where(opcode => opcode.byte == byte) }

// The second operand is the sum of `right` and `constant`, so one opcode serves for either.
pub data Operands { target: Target, left: Source, right: Source, constant: i32 }

// A decoded destination counts instructions from the start of the segment, and not bytes.
pub data Branch { left: Source, right: Source, destination: u32 }

// The cases aren't nested, so that running one takes a single dispatch.
pub type Instruction =
  | invalid
  | halt(Source)
  | add(Operands)
  | subtract(Operands)
  | multiply(Operands)
  | divide(Operands)
  | remainder(Operands)
  | bit_and(Operands)
  | bit_or(Operands)
  | bit_xor(Operands)
  | shift_left(Operands)
  | shift_right(Operands)
  | shift_signed(Operands)
  | jump(u32)
  | if_equal(Branch)
  | if_unequal(Branch)
  | if_less(Branch)
  | if_not_less(Branch)
  | if_below(Branch)
  | if_not_below(Branch)

pub data Fields { a: u8 = 0, b: u8 = 0, c: u8 = 0, constant: u32 = 0 }

pub fn encode(opcode: Opcode, fields: Fields) -> List<u8> {
  concat([[opcode.byte, fields.a, fields.b, fields.c], fields.constant.le_bytes()])
}

// Bytes that mean nothing become `:invalid`, which is a fault only if it's reached.
pub fn decode_all(code: [u8]) -> List<Instruction> {
  List.filled_by(code.size / word_size, index => {
    at = index * word_size
    fields = Fields {
      a: code[at + 1],
      b: code[at + 2],
      c: code[at + 3],
      constant: code.load_le32(at + 4),
    }

    decode(code[at], fields) else :invalid
  })
}

fn decode(first_byte: u8, fields: Fields) -> Instruction? {
  match try opcode_of_byte[first_byte] {
    :halt => :halt(try Source.of(fields.a))
    :add => :add(try fields.operands())
    :subtract => :subtract(try fields.operands())
    :multiply => :multiply(try fields.operands())
    :divide => :divide(try fields.operands())
    :remainder => :remainder(try fields.operands())
    :bit_and => :bit_and(try fields.operands())
    :bit_or => :bit_or(try fields.operands())
    :bit_xor => :bit_xor(try fields.operands())
    :shift_left => :shift_left(try fields.operands())
    :shift_right => :shift_right(try fields.operands())
    :shift_signed => :shift_signed(try fields.operands())
    :move => :add(try Fields { ..fields, b: zero_register }.operands())
    :jump => :jump(try fields.words())
    :if_equal => :if_equal(try fields.branch())
    :if_unequal => :if_unequal(try fields.branch())
    :if_less => :if_less(try fields.branch())
    :if_not_less => :if_not_less(try fields.branch())
    :if_below => :if_below(try fields.branch())
    :if_not_below => :if_not_below(try fields.branch())
  }
}

fn Fields.operands(self) -> Operands? {
  Operands {
    target: try Target.of(@a),
    left: try Source.of(@b),
    right: try Source.of(@c),
    constant: i32.wrap(@constant),
  }
}

fn Fields.branch(self) -> Branch? {
  Branch { left: try Source.of(@a), right: try Source.of(@b), destination: try @words() }
}

// Converts the constant from bytes to words.
fn Fields.words(self) -> u32? {
  if @constant % word_size == 0 { @constant / word_size } else { none }
}
