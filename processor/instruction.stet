// The instruction set. Each instruction is eight bytes: an opcode, the fields a, b and c, and a
// little-endian constant of 32 bits. A field that an instruction doesn't use is ignored.

import ./program { Location, word_size }

// The number registers are r0 to r15. One more, which can't be written, always holds 0.
pub const zero_register = 16

pub type Target = u8 where it < zero_register
pub type Source = u8 where it <= zero_register

// The address registers are a0 to a7. One more, sp, has the top of the current ring's stack, and
// can't be an instruction's target.
pub const stack_register = 8

pub type AddressTarget = u8 where it < stack_register
pub type AddressSource = u8 where it <= stack_register

// Counts instructions from the start of a segment, where an offset counts bytes.
pub type Position = u32 where it <= last_position

pub const last_position = 0xffff_ffff / word_size

// How an instruction's operands are written, and which fields they go in.
pub type Shape =
  | bare
  | target          // a
  | address_source  // a
  | address_target  // a
  | size            // constant
  | source          // a
  | arithmetic      // a, b, c + constant
  | move            // a, c + constant
  | jump            // constant
  | branch          // a, b, constant
  | load            // a, [b + c + constant]
  | store           // a, [b + c + constant]
  | load_address    // a, [b + c + constant]
  | store_address   // a, [b + c + constant]
  | location        // a, the constant as an offset in segment b + 256c
  | trust           // a, b
  | gate            // constant

pub table Opcode | byte: u8 | mnemonic: Str | shape: Shape {
  halt           | 0x01     | "halt"        | :source
  add            | 0x10     | "add"         | :arithmetic
  subtract       | 0x11     | "sub"         | :arithmetic
  multiply       | 0x12     | "mul"         | :arithmetic
  divide         | 0x13     | "div"         | :arithmetic
  remainder      | 0x14     | "rem"         | :arithmetic
  bit_and        | 0x15     | "and"         | :arithmetic
  bit_or         | 0x16     | "or"          | :arithmetic
  bit_xor        | 0x17     | "xor"         | :arithmetic
  shift_left     | 0x18     | "shl"         | :arithmetic
  shift_right    | 0x19     | "shr"         | :arithmetic
  shift_signed   | 0x1a     | "sar"         | :arithmetic
  move           | 0x1b     | "mov"         | :move
  jump           | 0x20     | "jump"        | :jump
  if_equal       | 0x21     | "beq"         | :branch
  if_unequal     | 0x22     | "bne"         | :branch
  if_less        | 0x23     | "blt"         | :branch
  if_not_less    | 0x24     | "bge"         | :branch
  if_below       | 0x25     | "bltu"        | :branch
  if_not_below   | 0x26     | "bgeu"        | :branch
  load8          | 0x30     | "load8"       | :load
  load16         | 0x31     | "load16"      | :load
  load32         | 0x32     | "load32"      | :load
  load64         | 0x33     | "load64"      | :load
  store8         | 0x34     | "store8"      | :store
  store16        | 0x35     | "store16"     | :store
  store32        | 0x36     | "store32"     | :store
  store64        | 0x37     | "store64"     | :store
  load_address   | 0x38     | "loada"       | :load_address
  store_address  | 0x39     | "storea"      | :store_address
  make_address   | 0x3a     | "addr"        | :location
  move_address   | 0x3b     | "lea"         | :load_address
  trust          | 0x3c     | "trust"       | :trust
  push           | 0x40     | "push"        | :source
  pop            | 0x41     | "pop"         | :target
  push_address   | 0x42     | "pusha"       | :address_source
  pop_address    | 0x43     | "popa"        | :address_target
  reserve        | 0x44     | "reserve"     | :size
  release        | 0x45     | "release"     | :size
  call           | 0x50     | "call"        | :jump
  leave          | 0x51     | "ret"         | :bare
  enter          | 0x52     | "enter"       | :gate
}

const opcode_of_byte = List.filled_by(256, byte => find_opcode(u8(byte)))

fn find_opcode(byte: u8) -> Opcode? { Opcode.all.first_where(opcode => opcode.byte == byte) }

// The second operand is the sum of `right` and `constant`, so one opcode serves for either.
pub data Operands { target: Target, left: Source, right: Source, constant: i32 }

pub data Branch { left: Source, right: Source, destination: Position }

// A register, and the place in memory at `base + index + constant`.
pub data Transfer<Register> {
  register: Register,
  base: AddressSource,
  index: Source,
  constant: i32,
}

// The cases aren't nested, so that running one takes a single dispatch.
pub type Instruction =
  | invalid
  | halt(Source)
  | add(Operands)
  | subtract(Operands)
  | multiply(Operands)
  | divide(Operands)
  | remainder(Operands)
  | bit_and(Operands)
  | bit_or(Operands)
  | bit_xor(Operands)
  | shift_left(Operands)
  | shift_right(Operands)
  | shift_signed(Operands)
  | jump(Position)
  | if_equal(Branch)
  | if_unequal(Branch)
  | if_less(Branch)
  | if_not_less(Branch)
  | if_below(Branch)
  | if_not_below(Branch)
  | load8(Transfer<Target>)
  | load16(Transfer<Target>)
  | load32(Transfer<Target>)
  | load64(Transfer<Target>)
  | store8(Transfer<Source>)
  | store16(Transfer<Source>)
  | store32(Transfer<Source>)
  | store64(Transfer<Source>)
  | load_address(Transfer<AddressTarget>)
  | store_address(Transfer<AddressSource>)
  | make_address(AddressTarget, Location)
  | move_address(Transfer<AddressTarget>)
  | trust(Target, AddressSource)
  | push(Source)
  | pop(Target)
  | push_address(AddressSource)
  | pop_address(AddressTarget)
  | reserve_words(u32)
  | release_words(u32)
  | call(Position)
  | leave
  | enter(u32)

pub data Fields { a: u8 = 0, b: u8 = 0, c: u8 = 0, constant: u32 = 0 }

pub fn encode(opcode: Opcode, fields: Fields) -> List<u8> {
  concat([[opcode.byte, fields.a, fields.b, fields.c], fields.constant.le_bytes()])
}

// Bytes that mean nothing become `:invalid`, which is a fault only if it's reached.
pub fn decode_all(code: [u8]) -> List<Instruction> {
  claim result.size == code.size / word_size
  claim every i, instruction in result { instruction.names_the_same(code, i * word_size) }

  List.filled_by(code.size / word_size, index => {
    at = index * word_size
    fields = Fields {
      a: code[at + 1],
      b: code[at + 2],
      c: code[at + 3],
      constant: code.load_le32(at + 4),
    }

    decode(code[at], fields) else :invalid
  })
}

// Whether it names the gate or the place that the eight bytes at `at` do, if either names one.
pub spec fn Instruction.names_the_same(self, code: [u8], at: Int) -> Bool {
  if at < 0 or at + word_size > code.size { return false }
  (opcode, constant) = (code[at], code.load_le32(at + 4))
  match self {
    :enter(gate) => opcode == 0x52 and gate == constant
    :make_address(_, Location { segment, offset }) =>
      opcode == 0x3a and segment == code[at + 2] + 256 * code[at + 3] and offset == constant
    else => opcode != 0x52
  }
}

fn decode(first_byte: u8, fields: Fields) -> Instruction? {
  match try opcode_of_byte[first_byte] {
    :halt => :halt(try Source.of(fields.a))
    :add => :add(try fields.operands())
    :subtract => :subtract(try fields.operands())
    :multiply => :multiply(try fields.operands())
    :divide => :divide(try fields.operands())
    :remainder => :remainder(try fields.operands())
    :bit_and => :bit_and(try fields.operands())
    :bit_or => :bit_or(try fields.operands())
    :bit_xor => :bit_xor(try fields.operands())
    :shift_left => :shift_left(try fields.operands())
    :shift_right => :shift_right(try fields.operands())
    :shift_signed => :shift_signed(try fields.operands())
    :move => :add(try Fields { ..fields, b: zero_register }.operands())
    :jump => :jump(try fields.words())
    :if_equal => :if_equal(try fields.branch())
    :if_unequal => :if_unequal(try fields.branch())
    :if_less => :if_less(try fields.branch())
    :if_not_less => :if_not_less(try fields.branch())
    :if_below => :if_below(try fields.branch())
    :if_not_below => :if_not_below(try fields.branch())
    :load8 => :load8(try fields.transfer(Target.of(fields.a)))
    :load16 => :load16(try fields.transfer(Target.of(fields.a)))
    :load32 => :load32(try fields.transfer(Target.of(fields.a)))
    :load64 => :load64(try fields.transfer(Target.of(fields.a)))
    :store8 => :store8(try fields.transfer(Source.of(fields.a)))
    :store16 => :store16(try fields.transfer(Source.of(fields.a)))
    :store32 => :store32(try fields.transfer(Source.of(fields.a)))
    :store64 => :store64(try fields.transfer(Source.of(fields.a)))
    :load_address => :load_address(try fields.transfer(AddressTarget.of(fields.a)))
    :store_address => :store_address(try fields.transfer(AddressSource.of(fields.a)))
    :make_address => :make_address(try AddressTarget.of(fields.a), fields.location())
    :move_address => :move_address(try fields.transfer(AddressTarget.of(fields.a)))
    :trust => :trust(try Target.of(fields.a), try AddressSource.of(fields.b))
    :push => :push(try Source.of(fields.a))
    :pop => :pop(try Target.of(fields.a))
    :push_address => :push_address(try AddressSource.of(fields.a))
    :pop_address => :pop_address(try AddressTarget.of(fields.a))
    :reserve => :reserve_words(try fields.words())
    :release => :release_words(try fields.words())
    :call => :call(try fields.words())
    :leave => :leave
    :enter => :enter(fields.constant)
  }
}

fn Fields.operands(self) -> Operands? {
  Operands {
    target: try Target.of(@a),
    left: try Source.of(@b),
    right: try Source.of(@c),
    constant: i32.wrap(@constant),
  }
}

fn Fields.branch(self) -> Branch? {
  Branch { left: try Source.of(@a), right: try Source.of(@b), destination: try @words() }
}

fn Fields.transfer<Register: Plain>(self, register: Register?) -> Transfer<Register>? {
  Transfer {
    register: try register,
    base: try AddressSource.of(@b),
    index: try Source.of(@c),
    constant: i32.wrap(@constant),
  }
}

fn Fields.location(self) -> Location {
  Location { segment: u16(@c) << 8 | u16(@b), offset: @constant }
}

// Converts the constant from bytes to words.
fn Fields.words(self) -> u32? {
  if @constant % word_size == 0 { @constant / word_size } else { none }
}
