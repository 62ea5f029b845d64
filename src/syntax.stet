// What assembly and recipe tables have in common: lines of words, labels and operands.
import ./bytecode { Op }

pub data SyntaxError { line: Int, message: Text }

// The words of one line. A label in front of an instruction is a statement of its own.
pub data Statement { line: Int, word: Str, arguments: [Str] }

// An instruction's operands as they were written.
pub data Operands { op: Op, registers: [Str], number: Str?, target: Str? }

const line_ends = ascii_set("\r\n")
const separators = ascii_set(" \t,")
const word_ends = ascii_set(" \t,#")
const name_bytes = ascii_set_where(c => c is 'a'..='z' | '0'..='9' | '_')

pub fn each_statement<E>(source: Str, visit: fn(Statement) fails E) {
  var words = List<Str>(), line = 0, rest = source.trim_prefix("\u{feff}")
  while not rest.is_empty() {
    text = rest[..rest.find_in(line_ends) else rest.size]
    rest = rest[text.size..].trim_prefix("\r").trim_prefix("\n")
    line += 1
    words.clear()
    var at = text.skip(0, separators)
    while at < text.size and text[at] != '#' {
      end = at + (text[at..].find_in(word_ends) else text.size - at)
      word = text[at..end]
      if words.is_empty() and word.ends_with(":") {
        visit(Statement { line, word, arguments: [] })
      } else {
        words.push(word)
      }

      at = text.skip(end, separators)
    }

    if words.first() is some(word) { visit(Statement { line, word, arguments: words[1..] }) }
  }
}

pub fn Statement.error(self, take message: Text) -> SyntaxError {
  SyntaxError { line: @line, message }
}

pub fn Statement.label(self) -> Str? { @word.strip_suffix(":") }

pub fn Statement.check_name(self, name: Str) {
  if name.is_empty() or name[0].is_digit() or name.skip(0, name_bytes) < name.size {
    fail @error("'{name}' isn't a name: use a to z, digits and _, and don't start with a digit")
  }
}

pub fn Statement.op_named(self, name: Str) -> Op {
  Op.from_name(name) else fail @error("there's no instruction '{name}'")
}

pub fn Statement.operands(self) -> Operands {
  op = @op_named(@word)
  registers = op.registers()
  has_number = op.number is not :absent
  expected = registers + Int(has_number) + Int(op.flow.jumps)
  if @arguments.size != expected {
    fail @error("{op} takes {expected.with_noun("operand", "operands")}, not {@arguments.size}")
  }

  Operands {
    op,
    registers: @arguments[..registers],
    number: if has_number { @arguments[registers] } else { none },
    target: if op.flow.jumps { @arguments[expected - 1] } else { none },
  }
}

pub fn Statement.constant(self, word: Str) -> i32 {
  if word.to_int() is some(number) and i32.of(number) is some(constant) { return constant }
  fail @error("'{word}' isn't a whole number that fits in 32 bits")
}

// Names that may be used before they're defined, such as a routine's labels. Each has an id from
// its first mention, which is exchanged for its value once all have been read.
pub type Names { kind: Text, ids: Map<Text, u32>, entries: List<Name> }

type Name { text: Text, first_line: Int, value: u32? = none }

pub fn Names.new(kind: Str) -> Names { Names { kind, ids: Map(), entries: [] } }

pub fn Names.mention(edit self, statement: Statement, name: Str) -> u32 {
  if @ids.get(name) is some(id) { return id }
  statement.check_name(name)
  id = u32(@entries.size)
  @ids[name] = id
  @entries.push(Name { text: name, first_line: statement.line })
  id
}

pub fn Names.define(edit self, statement: Statement, name: Str, value: Size) {
  id = @mention(statement, name)
  if @entries[id].value is not none { fail statement.error("{@kind} '{name}' is defined twice") }
  @entries[id].value = u32(value)
}

// Returns the value of each id.
pub fn Names.values(self) -> List<u32> {
  @entries.map(name => {
    name.value
      else fail SyntaxError { line: name.first_line, message: "there's no {@kind} '{name.text}'" }
  })
}
