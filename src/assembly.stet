// Programs as text.
import ./bytecode { Handler, Instruction, Program, Register, Routine }
import ./syntax { Names, Statement, SyntaxError }

// A routine that's being read. Its targets are still the ids of labels.
type OpenRoutine { routine: Routine, labels: Names, handlers: List<OpenHandler> = [] }
type OpenHandler { line: Int, labels: List<u32> }

pub fn parse(source: Str) -> Program { parse_with_lines(source).0 }

// Also returns the line of each instruction of each routine.
pub fn parse_with_lines(source: Str) -> (Program, List<List<Int>>) {
  var routines = List<Routine>(), routine_names = Names("routine"), lines = List<List<Int>>()
  var current: OpenRoutine? = none
  syntax.each_statement(source, statement => {
    if statement.word == "routine" {
      if current.take() is some(finished) { routines.push(finished.close()) }
      [name] = statement.arguments else fail statement.error("expected 'routine NAME'")
      routine_names.define(statement, name, routines.size)
      current = OpenRoutine { routine: Routine { name, code: [] }, labels: Names("label") }
      lines.push([])
    } else {
      edit open = current else fail statement.error("expected 'routine NAME'")
      open.add(statement, edit routine_names, edit lines[routines.size])
    }
  })

  last = current.take() else fail SyntaxError { line: 1, message: "expected 'routine NAME'" }
  routines.push(last.close())

  positions = routine_names.values()
  for edit routine in routines {
    for edit instruction in routine.code {
      if instruction.op.number is :routine {
        instruction.number = i32(positions[instruction.number])
      }
    }
  }

  (Program { routines }, lines)
}

fn OpenRoutine.add(
  edit self,
  statement: Statement,
  edit routine_names: Names,
  edit lines: List<Int>,
) {
  if statement.label() is some(label) {
    @labels.define(statement, label, @routine.code.size)
    return
  }

  if statement.word == "handle" {
    if statement.arguments.size != 3 { fail statement.error("expected 'handle START, END, LABEL'") }
    labels = statement.arguments.map(label => @labels.mention(statement, label))
    @handlers.push(OpenHandler { line: statement.line, labels })
    return
  }

  operands = statement.operands()
  var instruction = Instruction { op: operands.op }
  for i, word in operands.registers {
    instruction.registers[i] =
      register_named(word) else fail statement.error("'{word}' isn't a register from r0 to r15")
  }

  if operands.number is some(word) {
    instruction.number = if operands.op.number is :routine {
      i32(routine_names.mention(statement, word))
    } else {
      statement.constant(word)
    }
  }

  if operands.target is some(label) { instruction.target = @labels.mention(statement, label) }
  @routine.code.push(instruction)
  lines.push(statement.line)
}

fn register_named(word: Str) -> Register? {
  digits = try word.strip_prefix("r")
  Register.of(try digits.parse_digits(10))
}

fn OpenRoutine.close(take self) -> Routine {
  positions = @labels.values()
  var routine = take @routine
  for edit instruction in routine.code {
    if instruction.op.flow.jumps { instruction.target = positions[instruction.target] }
  }

  for handler in @handlers {
    start = positions[handler.labels[0]]
    end = positions[handler.labels[1]]
    if start >= end {
      fail SyntaxError { line: handler.line, message: "the handler covers no instruction" }
    }

    routine.handlers.push(Handler { start, end, target: positions[handler.labels[2]] })
  }

  routine
}

// Returns text that `parse` reads back as the same program.
pub fn print(program: Program) -> Text {
  var out = ""
  for index, routine in program.routines {
    if index > 0 { out.add("\n") }
    out.add("routine {routine.name}\n")
    var is_labeled = List.filled(routine.code.size + 1, false)
    for handler in routine.handlers {
      out.add("  handle at{handler.start}, at{handler.end}, at{handler.target}\n")
      for at in [handler.start, handler.end, handler.target] { is_labeled[at] = true }
    }

    for instruction in routine.code {
      if instruction.op.flow.jumps { is_labeled[instruction.target] = true }
    }

    for at, has_label in is_labeled {
      if has_label { out.add("at{at}:\n") }
      if routine.code.get(at) is some(instruction) { add_line(edit out, program, instruction) }
    }
  }

  out
}

fn add_line(edit out: Text, program: Program, instruction: Instruction) {
  op = instruction.op
  var operands = instruction.registers[..op.registers()].map(register => "r{register}")
  match op.number {
    :absent => {}
    :constant => operands.push("{instruction.number}")
    :routine => operands.push(program.routines[instruction.number].name)
  }

  if op.flow.jumps { operands.push("at{instruction.target}") }
  out.add(if operands.is_empty() { "  {op}\n" } else { "  {op} {operands.join(", ")}\n" })
}
