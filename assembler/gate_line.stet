// Reads a gate's declaration, such as `gate say(text: read size, size) at kernel.say callers 3`.

import ../processor/program { Gate, Mode, Parameter, max_parameters }
import ./line { Line }
import ./names { Names }

// Reads what follows the gate's name.
pub fn read_gate(edit line: Line, name: Str, names: Names) -> Gate {
  parameters = read_parameters(edit line)
  if parameters.size > max_parameters {
    fail line.error("a gate can have at most {max_parameters} parameters")
  }

  line.keyword("at")
  entry = names.read_location(edit line)
  line.keyword("callers")
  callers = line.ring()
  budget: u32? = if line.accept_word("budget") { line.unsigned() } else { none }
  Gate { name, entry, callers, parameters, budget }
}

// A length may name a later parameter, so it's looked up once they've all been read.
type Declared = complete(Parameter) | sized_by(Mode, Text)

fn read_parameters(edit line: Line) -> List<Parameter> {
  var declared = Map<Text, Declared>()
  line.symbol("(")
  while not line.accept(")") {
    if not declared.is_empty() { line.symbol(",") }
    name = line.name()
    if declared.has(name) { fail line.error("there's already a parameter named {name}") }
    declared[name] = read_kind(edit line)
  }

  declared.map((_, kind) => match kind {
    :complete(parameter) => parameter
    :sized_by(mode, name) => {
      position = declared.position(name) else fail line.error("there's no parameter named {name}")
      :address(mode, :argument(position))
    }
  })
}

fn read_kind(edit line: Line) -> Declared {
  if not line.accept(":") { return :complete(:number) }
  mode = Mode.from_name(line.peek_word()) else fail line.expected("`read` or `write`")
  line.keyword(mode.name)
  if line.is_at_name() { return :sized_by(mode, line.name()) }
  :complete(:address(mode, :fixed(line.unsigned())))
}
