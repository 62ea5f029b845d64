import random
import ./bytecode { Register }
import ./registers { Registers }
import ./samples

// The size of the smallest expansion for the first generation in a table.
fn smallest(
  source: Str,
  op: Op,
  registers: [Register; 4] = [0, 1, 2, 0],
  needs: Needs = Needs {},
) -> Int? {
  setup = samples.setup_of(source)
  var graph = Graph(setup.supported, setup.known.recipes, 1)
  site_ref = graph.add(Instruction { op, registers }, 0, needs)
  graph.solve(Ops {})[site_ref.node]?.size
}

test "a longer chain wins if it's fewer bytes" {
  source = "generation g; add mov; recipe mul d a b; add d a b; add d d d"
  expect smallest(source, :mul) == 6
  expect smallest("{source}; recipe mul d a b; neg d a; recipe neg d a; mov d a", :mul) == 2
}

test "which recipe is smallest depends on the place" {
  source = "generation g; mov jge"
    + "; recipe min d a b; mov d a; jge b d done; mov d b; done:"
    + "; recipe min d a b; mov d b; jge a d done; mov d a; done:"
  expect smallest(source, :min, each([0, 0, 1, 0], [0, 1, 0, 0])) == 5
  expect smallest(source, :min, [0, 1, 2, 0]) == 7
}

test "a recipe with no scratch wins when a register would have to be borrowed" {
  source = "generation g; push pop sub clear bnot addi"
    + "; recipe neg d a; clear t; sub d t a; recipe neg d a; bnot d a; addi d d 1; addi d d 0"
  expect smallest(source, :neg, [0, 0, 0, 0]) == 5
  expect smallest(source, :neg, [0, 0, 0, 0], Needs { next: Registers { bits: 0xffff } }) == 8
}

test "steps that each need scratch share one borrowed register" {
  source = "generation g; push pop sub clear"
    + "; recipe neg d a; clear t; sub d t a; recipe abs d a; neg d a; neg d d; neg d d"
  expect smallest(source, :abs, [0, 0, 0, 0], Needs { next: Registers { bits: 0xffff } })
    == 2 + 3 * 5 + 2
}

test "a circle is no use, but a way out of it is" {
  circle = "generation g; add; recipe mul d a b; div d a b; recipe div d a b; mul d a b"
  expect smallest(circle, :mul) is none
  expect smallest("{circle}; recipe div d a b; add d a b", :mul) == 3
}

const binary: [Op] = [:add, :mul, :band, :bor, :shl, :shr, :min]

data PlainRecipe { op: Op, steps: List<Op> }

// Tries every chain that doesn't come back to an instruction. Each of these takes three bytes.
fn plain_smallest(recipes: [PlainRecipe], op: Op, above: [Op]) -> Int? {
  if op is :add { return 3 }
  if above.has(op) { return none }
  sizes = recipes.filter(each_one => each_one.op == op).filter_map(each_one => {
    parts = each_one.steps.filter_map(step => plain_smallest(recipes, step, above + [op]))
    if parts.size == each_one.steps.size { parts.sum() } else { none }
  })

  sizes.min()
}

test "the chain that's chosen is the smallest of all, in any table" (seed: u32) {
  var rng = random.new(seed), source = "generation g; add", recipes = List<PlainRecipe>()
  for _ in 0..14 {
    op = binary[1 + rng.below(binary.size - 1)]
    steps = List.filled_by(1 + rng.below(3), _ => binary[max(rng.below(binary.size + 2) - 2, 0)])
    source.add("; recipe {op} d a b")
    for i, step in steps {
      source.add(if i == 0 { "; {step} d a b" } else { "; {step} d d d" })
    }

    recipes.push(PlainRecipe { op, steps })
  }

  for op in binary[1..] {
    expect smallest(source, op) == plain_smallest(recipes, op, [])
  }
}
