// Searches all the ways to give variables their registers. It's graph coloring, which is hard in
// general, but a recipe has at most 15 variables. The top of refit.stet says how it's used.
import ./bytecode { Register, Renaming, register_count }
import ./costs { StepCost }
import ./recipe { clash }
import ./registers { Registers, no_registers, only }

// A set for each variable.
pub type Sets = [Registers; register_count]

pub type Goal =
  | any_choice
  | fewest_extra_bytes(costs: [StepCost], below: Int)  // Only fewer bytes than `below` will do.

pub data Coloring { homes: Renaming, extra_bytes: Int }

spec fn is_valid(homes: Renaming, variables: Registers, options: Sets, conflicts: Sets) -> Bool {
  every a: Register {
    if variables.has(a) {
      options[a].has(homes[a]) and every b: Register {
        if variables.has(b) and a != b and clash(conflicts, a, b) { homes[a] != homes[b] }
      }
    }
  }
}

// Gives each variable one of its options, and none the same as a variable that it conflicts with.
// Returns none if there's no way that meets the goal.
pub fn find(variables: Registers, options: Sets, conflicts: Sets, goal: Goal) -> Coloring? {
  claim if result is some(found) { is_valid(found.homes, variables, options, conflicts) }

  (step_costs, limit): ([StepCost], Int) = match goal {
    :any_choice => ([], 1)  // With no costs, the first choice comes to 0 and can't be beaten.
    :fewest_extra_bytes(step_costs, below) => (step_costs, below)
  }

  var start = Partial { step_costs }
  start.look_ahead(variables, variables)
  complete(start, variables, options, conflicts, limit)
}

// The same, for the variables that are still to be placed.
fn complete(
  partial: Partial,
  variables: Registers,
  options: Sets,
  conflicts: Sets,
  limit: Int,
) -> Coloring? {
  claim if result is some(found) { is_valid(found.homes, variables, options, conflicts) }

  least = partial.least(variables, options)
  if least >= limit { return none }
  next = hardest(variables, options, conflicts)
    else return Coloring { homes: partial.homes, extra_bytes: partial.extra_bytes }

  rest = variables.without(only(next))
  least_for_rest = partial.least(rest, options)
  var best: Coloring? = none, to_beat = limit, tried = List<(Register, Registers)>()
  for register in options[next].members().sorted_by(it => partial.ahead[it][next]) {
    invariant if best is some(found) { is_valid(found.homes, variables, options, conflicts) }

    if least_for_rest + partial.ahead[register][next] >= to_beat { break }

    // Registers that are alike to the variables that are left can change places, so one stands for
    // them all.
    takers = having(rest, options, register)
    if tried.any(it => it.1 == takers and partial.are_alike(it.0, register, variables)) { continue }
    tried.push((register, takers))

    narrowed = closed_to(conflicts[next], options, register)
    var found = complete(partial.placing(next, register, rest), rest, narrowed, conflicts, to_beat)
      else continue
    found.homes[next] = register
    to_beat = found.extra_bytes
    best = found
  }

  best
}

// The variables that have been placed, and what that says of the extra bytes.
type Partial {
  step_costs: [StepCost],
  homes: Renaming = [0; register_count],
  extra_bytes: Int = 0,  // Those of the steps whose variables have all been placed.

  // For each register and variable, the extra bytes if the variable goes there. This counts the
  // steps that have no other variable still to be placed.
  ahead: [[Int; register_count]; register_count] = [[0; register_count]; register_count],
}

fn Partial.placing(self, variable: Register, register: Register, unplaced: Registers) -> Partial {
  var after = self
  after.homes[variable] = register
  after.extra_bytes += @ahead[register][variable]
  after.look_ahead(only(variable), unplaced)
  after
}

// Adds to `ahead` the steps that have a `changed` variable, and just one still to be placed.
fn Partial.look_ahead(edit self, changed: Registers, unplaced: Registers) {
  for cost in @step_costs {
    if not cost.step.all().overlaps(changed) { continue }
    waiting = cost.step.all().intersection(unplaced)
    last = waiting.lowest() else continue
    if waiting != only(last) { continue }
    var homes = copy @homes
    for register in u8(0)..register_count {
      homes[last] = register
      @ahead[register][last] += cost.extra_with(homes)
    }
  }
}

// No way to place these variables takes fewer extra bytes than this.
fn Partial.least(self, unplaced: Registers, options: Sets) -> Int {
  @extra_bytes + unplaced.members().sum(variable => {
    options[variable].members().map(register => @ahead[register][variable]).min() else 0
  })
}

// Whether no step that's still to be counted can tell the two registers apart.
fn Partial.are_alike(self, a: Register, b: Register, unplaced: Registers) -> Bool {
  unplaced.members().all(variable => @ahead[a][variable] == @ahead[b][variable])
    and @step_costs.all(cost => {
      variables = cost.step.all()
      variables.intersection(unplaced).size() < 2
        or (cost.step.watched.has(a) == cost.step.watched.has(b)
          and not variables.without(unplaced)
            .members()
            .any(it => @homes[it] == a or @homes[it] == b))
    })
}

// Returns the variable with the fewest options, or of those, the one with the most conflicts.
fn hardest(variables: Registers, options: Sets, conflicts: Sets) -> Register? {
  claim if result is some(found) { variables.has(found) } else { variables.is_empty() }

  variables.members().min_by(variable => {
    (options[variable].size(), variables.without(conflicts[variable]).size())
  })
}

fn having(variables: Registers, options: Sets, register: Register) -> Registers {
  var found = no_registers
  for variable in u8(0)..register_count {
    if variables.has(variable) and options[variable].has(register) { found.add(variable) }
  }

  found
}

// Returns the options, with the register taken out of these variables'.
fn closed_to(variables: Registers, options: Sets, register: Register) -> Sets {
  claim every variable: Register {
    result[variable]
      == if variables.has(variable) {
        options[variable].without(only(register))
      } else {
        options[variable]
      }
  }

  var left = options
  for variable in u8(0)..register_count {
    if variables.has(variable) { left[variable] = left[variable].without(only(register)) }
  }

  left
}
