// Reads an instruction's operands into its fields.

import ../processor/instruction { Fields, Shape, stack_register, zero_register }
import ../processor/program { word_size }
import ./line { Line }
import ./names { Names }

// `segment` is the one that the instruction is in.
pub fn read_fields(edit line: Line, shape: Shape, names: Names, segment: u16) -> Fields {
  match shape {
    :bare => Fields {}
    :target => Fields { a: target(edit line) }
    :address_source => Fields { a: address_source(edit line) }
    :address_target => Fields { a: address_target(edit line) }
    :size => Fields { constant: whole_words(edit line) }
    :source => Fields { a: source(edit line) }
    :arithmetic => {
      a = before_comma(edit line, target)
      b = before_comma(edit line, source)
      Fields { ..value(edit line), a, b }
    }
    :move => {
      a = before_comma(edit line, target)
      Fields { ..value(edit line), a }
    }
    :jump => Fields { constant: names.read_label(edit line, segment) }
    :branch => {
      a = before_comma(edit line, source)
      b = before_comma(edit line, source)
      Fields { a, b, constant: names.read_label(edit line, segment) }
    }
    :load => transfer(edit line, target)
    :store => transfer(edit line, source)
    :load_address => transfer(edit line, address_target)
    :store_address => transfer(edit line, address_source)
    :location => {
      a = before_comma(edit line, address_target)
      location = names.read_location(edit line)
      [b, c] = location.segment.le_bytes()
      Fields { a, b, c, constant: location.offset }
    }
    :gate => Fields { constant: names.read_gate(edit line) }
    :trust => {
      a = before_comma(edit line, target)
      Fields { a, b: address_source(edit line) }
    }
  }
}

// Reads a register and a place, such as `r1, [a0]`, `r1, [sp - 8]` or `r1, [a0 + r2 + 8]`.
fn transfer<E>(edit line: Line, read_register: fn(edit Line) -> u8 fails E) -> Fields {
  a = before_comma(edit line, read_register)
  line.symbol("[")
  b = address_source(edit line)
  rest = if has_addend(edit line) { value(edit line) } else { Fields { c: zero_register } }
  line.symbol("]")
  Fields { ..rest, a, b }
}

fn before_comma<E>(edit line: Line, read_register: fn(edit Line) -> u8 fails E) -> u8 {
  register = read_register(edit line)
  line.symbol(",")
  register
}

fn accept_register(edit line: Line, prefix: Str, count: u8) -> u8? {
  word = line.peek_word()
  number = try (try word.strip_prefix(prefix)).parse_digits(10)
  if number < count and line.accept_word(word) { u8(number) } else { none }
}

fn accept_source(edit line: Line) -> u8? {
  if line.accept_word("zero") {
    zero_register
  } else {
    accept_register(edit line, "r", zero_register)
  }
}

fn source(edit line: Line) -> u8 {
  accept_source(edit line) else fail line.expected("r0 to r15 or zero")
}

fn target(edit line: Line) -> u8 {
  accept_register(edit line, "r", zero_register) else fail line.expected("r0 to r15")
}

fn address_source(edit line: Line) -> u8 {
  if line.accept_word("sp") { return stack_register }
  accept_register(edit line, "a", stack_register) else fail line.expected("a0 to a7 or sp")
}

fn address_target(edit line: Line) -> u8 {
  accept_register(edit line, "a", stack_register) else fail line.expected("a0 to a7")
}

// Reads `5`, `r1`, `r1 + 5` or `r1 - 5` into c and the constant.
fn value(edit line: Line) -> Fields {
  c = accept_source(edit line) else return Fields { c: zero_register, constant: signed(edit line) }
  Fields { c, constant: if has_addend(edit line) { signed(edit line) } else { 0 } }
}

// A minus sign is left to be read with its number.
fn has_addend(edit line: Line) -> Bool { line.starts_with("-") or line.accept("+") }

fn signed(edit line: Line) -> u32 { u32.wrap(line.integer(i32.min_value(), i32.max_value())) }

fn whole_words(edit line: Line) -> u32 {
  size = line.unsigned()
  if size % word_size != 0 { fail line.error("{size} isn't a multiple of {word_size}") }
  size
}
