// Reads the words, numbers and punctuation of one line of assembly.

import ../processor/program { Ring }

// Lines are counted from 1.
pub data BadAssembly { line: Int, problem: Text }

BadAssembly is Shown {
  fn text(self) -> Text { "line {@line}: {@problem}" }
}

const word_bytes = ascii_set_where(c => c is 'a'..='z' | 'A'..='Z' | '0'..='9' | '_')

// `rest` is what hasn't been read yet, and never starts with a space.
pub type Line { number: Int, rest: Str }

pub fn Line.new(number: Int, text: Str) -> Line { Line { number, rest: text.trim() } }

pub fn Line.error(self, problem: Str) -> BadAssembly { BadAssembly { line: @number, problem } }

pub fn Line.expected(self, wanted: Str) -> BadAssembly {
  found = if @is_done() { "the end of the line" } else { "`{@rest}`" }
  @error("expected {wanted}, but found {found}")
}

pub fn Line.is_done(self) -> Bool { @rest.is_empty() or @rest.starts_with(";") }

pub fn Line.finish(self) {
  if not @is_done() { fail @expected("the end of the line") }
}

pub fn Line.starts_with(self, symbol: Str) -> Bool { @rest.starts_with(symbol) }

// Reads a punctuation mark, if it's next.
pub fn Line.accept(edit self, symbol: Str) -> Bool {
  after = @rest.strip_prefix(symbol) else return false
  @rest = after.trim_start()
  true
}

pub fn Line.symbol(edit self, symbol: Str) {
  if not @accept(symbol) { fail @expected("`{symbol}`") }
}

// Returns the next word without reading it. It's empty if something else is next.
pub fn Line.peek_word(self) -> Text { @rest[..@rest.skip(0, word_bytes)] }

pub fn Line.accept_word(edit self, word: Str) -> Bool { @peek_word() == word and @accept(word) }

pub fn Line.keyword(edit self, word: Str) {
  if not @accept_word(word) { fail @expected("`{word}`") }
}

pub fn Line.is_at_name(self) -> Bool { @peek_word().get(0) is some(first) and not first.is_digit() }

pub fn Line.name(edit self) -> Text {
  if not @is_at_name() { fail @expected("a name") }
  word = @peek_word()
  @keyword(word)
  word
}

// Reads a number in decimal, or in hexadecimal after 0x.
pub fn Line.integer(edit self, low: Int, high: Int) -> Int {
  var after = self
  sign = if after.accept("-") { -1 } else { 1 }
  word = after.peek_word()
  magnitude = if word.strip_prefix("0x") is some(hex) {
    hex.bytes.parse_digits_u64(16)
  } else {
    word.to_u64()
  }

  if magnitude is some(digits) and i128(low) <= i128(sign) * i128(digits) <= i128(high) {
    after.keyword(word)
    self = after
    return Int(i128(sign) * i128(digits))
  }

  fail @expected("a number from {low} to {high}")
}

pub fn Line.unsigned(edit self) -> u32 { u32(@integer(0, u32.max_value())) }

pub fn Line.ring(edit self) -> Ring { u8(@integer(0, 3)) }

// Reads text in double quotes, which has no escapes.
pub fn Line.quoted(edit self) -> Text {
  opened = @rest.strip_prefix("\"") else fail @expected("quoted text")
  (text, some(after)) = opened.cut('"') else fail @error("the closing quote is missing")
  @rest = after.trim_start()
  text
}
