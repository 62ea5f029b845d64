import ./recipe { kept_for_handler }
import ./samples { catalog_of }

test "a generation lists instructions and earlier generations" {
  catalog = catalog_of("generation old; add sub; li; generation new; old mul")
  expect catalog.generations.map(each_one => Op.all.filter(op => each_one.supported.has(op)))
    == [[:li, :add, :sub], [:li, :add, :sub, :mul]]
}

test "a recipe's names become variables, exits and inherited numbers" {
  [only] = catalog_of(
    "generation g; recipe jeqi a k to; li t k; jz t skip; jeq a t to; skip:"
  ).recipes else panic("there's one recipe")

  expect only.code == [
    Instruction { op: :li, registers: [1, 0, 0, 0] },
    Instruction { op: :jz, registers: [1, 0, 0, 0], target: 3 },
    Instruction { op: :jeq, registers: [0, 1, 0, 0], target: 4 },
  ]
  expect only.numbers == [:inherited, :own, :own] and only.variable_count == 2
}

test "a result that's written early conflicts with later inputs, and with a handler's values" {
  source = "generation g; recipe rem d a b; mov d a; div t d b; mul t t b; sub d d t"
  conflicts = catalog_of(source).recipes[0].conflicts
  expect not conflicts[0].has(1) and conflicts[0].has(2) and conflicts[0].has(3)
  expect conflicts[0].has(kept_for_handler) and not conflicts[3].has(kept_for_handler)
}

test "a trusted recipe is like any other, apart from its heading" {
  source = "generation g; recipe jeqi a k to; li t k; jeq a t to; recipe nop"
  marked = catalog_of(source.replace("recipe jeqi", "trusted recipe jeqi"))
  expect marked.recipes == catalog_of(source).recipes
  expect marked.headings == [
    Heading { line: 2, operands: ["a", "k", "to"], is_trusted: true },
    Heading { line: 5, operands: [], is_trusted: false },
  ]
}

test "a generation may be called trusted" {
  catalog = catalog_of("generation trusted; add; generation new; trusted mul; trusted")
  expect Op.all.filter(op => catalog.generations[1].supported.has(op)) == [:add, :mul]
}

fn error_of(source: Str) -> Text {
  _ = catalog_of(source) catch e { return "{e.line}: {e.message}" }
  "none"
}

test error_of {
  ""                                         => "1: there's no generation"
  "add"                                      => "1: expected 'generation' or 'recipe'"
  "generation a b"                           => "1: expected 'generation NAME'"
  "generation add"                           => "1: 'add' is an instruction's name"
  "generation a; generation a"               => "2: generation 'a' is defined twice"
  "generation a; b; generation b"            => "2: there's no instruction 'b'"
  "recipe"                                   => "1: expected 'recipe INSTRUCTION OPERANDS'"
  "trusted recipe"                           => "1: expected 'recipe INSTRUCTION OPERANDS'"
  "trusted neg d a"                          => "1: expected 'generation' or 'recipe'"
  "trusted recipe neg d a"                   => "1: this recipe doesn't always set 'd' in time"
  "recipe neg d"                             => "1: neg takes 2 operands, not 1"
  "recipe neg d d"                           => "1: two operands are called 'd'"
  "recipe ret a"                             => "1: ret can't have a recipe or be in one"
  "recipe mov d a; push a; pop d"            => "2: push can't have a recipe or be in one"
  "recipe neg d a; bnot a a"                 => "2: a recipe can't change its input 'a'"
  "recipe neg d a; sub d zero a"             => "1: this recipe doesn't always set 'zero' in time"
  "recipe abs d a; jz a done; neg d a; done:" => "1: this recipe doesn't always set 'd' in time"
  "recipe addi d a k; add d a k"             => "2: 'k' isn't a register"
  "recipe li d k; call1 d d k"               => "2: a recipe can only call the routine that its own instruction names"
  "recipe jmp to; to:"                       => "2: label 'to' is defined twice"
  "recipe jmp to; jmp away"                  => "2: there's no label 'away'"
  "generation g; recipe clear d; bxor d d d" => "none"
}

test "a recipe has at most 15 registers" {
  steps = List.filled_by(15, i => "clear t{i}")
  expect error_of("generation g; recipe clear d; {steps[..14].join(";")}; clear d") == "none"
  expect error_of("recipe clear d; {steps.join(";")}")
    == "16: a recipe can't have more than 15 registers"
}

test "the example table has four generations, and the newest understands everything" {
  generations = samples.example_catalog().generations
  expect generations.size == 4 and Op.all.all(op => generations[3].supported.has(op))
}
