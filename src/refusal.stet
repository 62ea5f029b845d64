// Says why an instruction can't be built.
import ./bytecode { Op, Ops }
import ./recipe { Recipe }

// Each chain starts at the program's instruction, and each link is needed by the one before it.
pub type Reason =
  | missing(List<Op>)   // The last has no recipe.
  | circular(List<Op>)  // The last is also an earlier link.
  | no_room(List<Op>)   // Recipes exist, but would lose a value. These would help, and are lacking.

// The instructions that drafts add to keep needed values safe.
const protective: [Op] = [:mov, :push, :pop, :jmp]

// Whether the set has all that the generation does, and all that a recipe makes from its members.
spec fn is_closed(set: Ops, supported: Ops, recipes: [Recipe]) -> Bool {
  (every op: Op {
    if supported.has(op) { set.has(op) }
  })
    and every way in recipes {
      set.has(way.op) or any step in way.code { not set.has(step.op) }
    }
}

// Whether some chain of recipes ends in instructions that the generation has.
spec fn is_expressible(op: Op, supported: Ops, recipes: [Recipe]) -> Bool {
  every set: Ops {
    if is_closed(set, supported, recipes) { set.has(op) }
  }
}

// Whether each link is a step of a recipe for the one before it, and none can be expressed.
spec fn is_dead_end(chain: [Op], op: Op, supported: Ops, recipes: [Recipe]) -> Bool {
  chain.first() == op
    and (every link in chain { not is_expressible(link, supported, recipes) })
    and every i in 1..chain.size {
      any way in recipes {
        way.op == chain[i - 1] and any step in way.code { step.op == chain[i] }
      }
    }
}

pub spec fn Reason.is_true_of(self, op: Op, supported: Ops, recipes: [Recipe]) -> Bool {
  match self {
    :missing(chain) => is_dead_end(chain, op, supported, recipes)
      and every way in recipes { chain.last() != way.op }
    :circular(chain) => is_dead_end(chain, op, supported, recipes)
      and chain[..chain.size - 1].has(chain[chain.size - 1])
    :no_room(lacking) => is_expressible(op, supported, recipes)
      and every other in lacking { not supported.has(other) }
  }
}

pub fn reason_for(op: Op, supported: Ops, recipes: [Recipe]) -> Reason {
  claim result.is_true_of(op, supported, recipes)

  reachable = reachable_ops(supported, recipes)
  if reachable.has(op) {
    return :no_room(protective.filter(other => not supported.has(other)))
  }

  // Every recipe of an unreachable instruction has an unreachable step, so follow the first.
  var chain: List<Op> = [op], last = op
  loop {
    invariant is_dead_end(chain, op, supported, recipes) and chain.last() == last

    first = recipes.first_where(candidate => candidate.op == last) else return :missing(chain)
    step = first.code.first_where(step => not reachable.has(step.op))
      else panic("the recipe would have made its instruction reachable")

    last = step.op
    is_repeat = chain.has(last)
    chain.push(last)
    if is_repeat { return :circular(chain) }
  }
}

// The instructions that some chain of recipes expresses, given enough registers.
fn reachable_ops(supported: Ops, recipes: [Recipe]) -> Ops {
  claim every op: Op { result.has(op) == is_expressible(op, supported, recipes) }

  var reachable = supported
  loop {
    invariant every op: Op {
      if supported.has(op) { reachable.has(op) }
    }

    invariant every op: Op {
      if reachable.has(op) { is_expressible(op, supported, recipes) }
    }

    before = reachable
    for at, candidate in recipes {
      invariant every op: Op {
        if before.has(op) { reachable.has(op) }
      }

      invariant every op: Op {
        if reachable.has(op) { is_expressible(op, supported, recipes) }
      }

      invariant every way in recipes[..at] {
        reachable.has(way.op) or any step in way.code { not before.has(step.op) }
      }

      if candidate.code.all(step => reachable.has(step.op)) { reachable.add(candidate.op) }
    }

    if reachable == before { return reachable }
  }
}

pub fn Reason.message(self) -> Text {
  match self {
    :missing([_]) => "it has no recipe"
    :missing(chain) => "{chain[chain.size - 1]} has no recipe ({names(chain, " -> ")})"
    :circular(chain) => "its recipes are circular ({names(chain, " -> ")})"
    :no_room(lacking) => {
      problem = "its recipes would overwrite a value that's still needed"
      if lacking.is_empty() {
        problem
      } else {
        "{problem} (the generation lacks {names(lacking, ", ")})"
      }
    }
  }
}

fn names(ops: [Op], separator: Str) -> Text { ops.map(op => "{op}").join(separator) }
