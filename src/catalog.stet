// The developer's table: what each generation understands, and the recipes.
import ./bytecode { Instruction, Op, Ops, Register }
import ./recipe { NumberSource, Recipe, is_input, max_variables }
import ./syntax { Names, Statement, SyntaxError }

pub data Generation { name: Text, supported: Ops }

pub data Catalog {
  generations: List<Generation> = [],
  recipes: List<Recipe> = [],
  headings: List<Heading> = [],  // One for each recipe.
}

// A recipe's first line. `operands` has the names that it gives them.
pub data Heading { line: Int, operands: List<Text>, is_trusted: Bool }

// The block that the next line belongs to.
type Block = nothing | generation | recipe(OpenRecipe)

// A recipe that's being read. Its targets are still the ids of labels.
type OpenRecipe {
  heading: Heading,
  op: Op,
  variables: List<Text>,
  number_name: Text?,
  labels: Names,
  code: List<Instruction> = [],
  numbers: List<NumberSource> = [],
}

// The position of the label that stands for the jump's target, until the recipe's size is known.
const jump_exit = u32.max_value()

pub fn parse(source: Str) -> Catalog {
  var catalog = Catalog {}, block = Block.nothing
  syntax.each_statement(source, statement => {
    if statement.word is "generation" | "recipe" or begins_trusted_recipe(statement) {
      if block is :recipe(open) { catalog.add_recipe(open) }
      block = catalog.start_block(statement)
    } else if edit block is :recipe(open) {
      open.add(statement)
    } else if block is :generation {
      catalog.support(statement, statement.word)
      for word in statement.arguments { catalog.support(statement, word) }
    } else {
      fail statement.error("expected 'generation' or 'recipe'")
    }
  })

  if block is :recipe(open) { catalog.add_recipe(open) }
  if catalog.generations.is_empty() {
    fail SyntaxError { line: 1, message: "there's no generation" }
  }

  catalog
}

// The word isn't reserved, so a generation may be called "trusted".
fn begins_trusted_recipe(statement: Statement) -> Bool {
  statement.word == "trusted" and statement.arguments.first() == "recipe"
}

fn Catalog.add_recipe(edit self, open: OpenRecipe) {
  @recipes.push(open.close())
  @headings.push(open.heading)
}

fn Catalog.start_block(edit self, header: Statement) -> Block {
  if header.word != "generation" {
    is_trusted = begins_trusted_recipe(header)
    words = header.arguments[Int(is_trusted)..]
    word = words.first() else fail header.error("expected 'recipe INSTRUCTION OPERANDS'")
    head = Statement { line: header.line, word, arguments: words[1..] }
    return :recipe(OpenRecipe(head, is_trusted))
  }

  [name] = header.arguments else fail header.error("expected 'generation NAME'")
  header.check_name(name)
  if Op.from_name(name) is not none { fail header.error("'{name}' is an instruction's name") }
  if @generation(name) is not none { fail header.error("generation '{name}' is defined twice") }
  @generations.push(Generation { name, supported: Ops {} })
  :generation
}

pub fn Catalog.generation(self, name: Str) -> Generation? {
  @generations.first_where(generation => generation.name == name)
}

// Gives the newest generation an instruction, or all those of an earlier generation.
fn Catalog.support(edit self, statement: Statement, word: Str) {
  earlier = @generation(word)
  edit supported = @generations[@generations.size - 1].supported
  if earlier is some(generation) {
    supported.bits |= generation.supported.bits
  } else {
    supported.add(statement.op_named(word))
  }
}

// These act on their own routine's frame, so they'd mean something else in a helper, or between
// the saving and the restoring of a register.
fn check_movable(statement: Statement, op: Op) {
  if op is :ret | :push | :pop {
    fail statement.error("{op} can't have a recipe or be in one")
  }
}

fn OpenRecipe.new(head: Statement, is_trusted: Bool) -> OpenRecipe {
  operands = head.operands()
  check_movable(head, operands.op)
  for i, name in head.arguments {
    head.check_name(name)
    if head.arguments[..i].has(name) { fail head.error("two operands are called '{name}'") }
  }

  var labels = Names("label")
  if operands.target is some(name) { labels.define(head, name, jump_exit) }
  OpenRecipe {
    heading: Heading {
      line: head.line,
      operands: head.arguments.map(name => "{name}"),
      is_trusted,
    },
    op: operands.op,
    variables: operands.registers.map(name => "{name}"),
    number_name: operands.number,
    labels,
  }
}

fn OpenRecipe.add(edit self, statement: Statement) {
  if statement.label() is some(label) {
    @labels.define(statement, label, @code.size)
    return
  }

  operands = statement.operands()
  check_movable(statement, operands.op)
  var step = Instruction { op: operands.op }, source = NumberSource.own
  for i, name in operands.registers { step.registers[i] = @variable(statement, name) }
  if step.op.has_result and is_input(@op, step.registers[0]) {
    fail statement.error("a recipe can't change its input '{operands.registers[0]}'")
  }

  if operands.number is some(word) {
    if word == @number_name and step.op.number == @op.number {
      source = :inherited
    } else if step.op.number is :constant {
      step.number = statement.constant(word)
    } else {
      fail statement.error("a recipe can only call the routine that its own instruction names")
    }
  }

  if operands.target is some(label) { step.target = @labels.mention(statement, label) }
  @code.push(step)
  @numbers.push(source)
}

// Any name that isn't an operand is a scratch register.
fn OpenRecipe.variable(edit self, statement: Statement, name: Str) -> Register {
  if @variables.find_where(known => known == name) is some(found) { return u8(found) }
  statement.check_name(name)
  if name == @number_name { fail statement.error("'{name}' isn't a register") }
  if @variables.size == max_variables {
    fail statement.error("a recipe can't have more than {max_variables} registers")
  }

  @variables.push(name)
  u8(@variables.size - 1)
}

fn OpenRecipe.close(self) -> Recipe {
  positions = @labels.values()
  var code = copy @code
  for edit step in code {
    if not step.op.flow.jumps { continue }
    position = positions[step.target]
    step.target = if position == jump_exit { u32(@code.size + 1) } else { position }
  }

  finished = Recipe(@op, code, @numbers, @variables.size)
  for variable, name in @variables {
    if finished.needed_at_start.has(u8(variable)) and not is_input(@op, variable) {
      fail SyntaxError {
        line: @heading.line,
        message: "this recipe doesn't always set '{name}' in time",
      }
    }
  }

  finished
}
