// Says why an instruction can't be built.
import ./bytecode { Op, Ops }
import ./recipe { Recipe }

// Each chain starts at the program's instruction, and each link is needed by the one before it.
pub type Reason =
  | missing(List<Op>)   // The last has no recipe.
  | circular(List<Op>)  // The last is also an earlier link.
  | no_room(List<Op>)   // Recipes exist, but would lose a value. These would help, and are lacking.

// The instructions that drafts add to keep needed values safe.
const protective: [Op] = [:mov, :push, :pop, :jmp]

pub fn explain(op: Op, supported: Ops, recipes: [Recipe]) -> Reason {
  reachable = reachable_ops(supported, recipes)
  if reachable.has(op) {
    return :no_room(protective.filter(other => not supported.has(other)))
  }

  // Every recipe of an unreachable instruction has an unreachable step, so follow the first.
  var chain: List<Op> = [op], last = op
  loop {
    first = recipes.first_where(candidate => candidate.op == last) else return :missing(chain)
    step = first.code.first_where(step => not reachable.has(step.op))
      else panic("the recipe would have made its instruction reachable")

    last = step.op
    is_repeat = chain.has(last)
    chain.push(last)
    if is_repeat { return :circular(chain) }
  }
}

// The instructions that some chain of recipes expresses, given enough registers.
fn reachable_ops(supported: Ops, recipes: [Recipe]) -> Ops {
  var reachable = supported
  loop {
    before = reachable
    for candidate in recipes {
      if candidate.code.all(step => reachable.has(step.op)) { reachable.add(candidate.op) }
    }

    if reachable == before { return reachable }
  }
}

pub fn Reason.message(self) -> Text {
  match self {
    :missing([_]) => "it has no recipe"
    :missing(chain) => "{chain[chain.size - 1]} has no recipe ({names(chain, " -> ")})"
    :circular(chain) => "its recipes are circular ({names(chain, " -> ")})"
    :no_room(lacking) => {
      problem = "its recipes would overwrite a value that's still needed"
      if lacking.is_empty() {
        problem
      } else {
        "{problem} (the generation lacks {names(lacking, ", ")})"
      }
    }
  }
}

fn names(ops: [Op], separator: Str) -> Text { ops.map(op => "{op}").join(separator) }
