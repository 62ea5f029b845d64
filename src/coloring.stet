// Searches all the ways to give variables their registers. It's graph coloring, which is hard in
// general, but a recipe has at most 15 variables.
import ./bytecode { Register, Renaming, register_count }
import ./recipe { clash }
import ./registers { Registers, no_registers, only }

// A set for each variable.
pub type Sets = [Registers; register_count]

// Bytes that depend on where a step's result is. There's a size for each case.
pub data Toll { step: Tolled, sizes: [Size; 8] }

// The variables that a step writes and reads, and registers in which its result is a case apart.
pub data Tolled { result: Register, inputs: Registers, watched: Registers }

fn Tolled.variables(self) -> Registers { @inputs.union(only(@result)) }

// A case says which input has the result's register, if any, and whether that one is watched.
pub fn Tolled.case(self, homes: Renaming) -> Size {
  home = homes[@result]
  case = Int(@watched.has(home))
  var left = @inputs, seen = 0
  while left.lowest() is some(input) {
    seen += 1
    if homes[input] == home { return case + 2 * seen }
    left = left.without(only(input))
  }

  case
}

// What the tolls of a choice have to come to less than.
pub data Budget { tolls: [Toll] = [], limit: Int = 1 }

pub data Coloring { homes: Renaming, paid: Int }

spec fn is_valid(homes: Renaming, variables: Registers, options: Sets, conflicts: Sets) -> Bool {
  every a: Register {
    if variables.has(a) {
      options[a].has(homes[a]) and every b: Register {
        if variables.has(b) and a != b and clash(conflicts, a, b) { homes[a] != homes[b] }
      }
    }
  }
}

// Gives each variable one of its options, and none the same as a variable that it conflicts with.
// Returns the way that pays the least, or none if there's no way within the budget.
pub fn find(variables: Registers, options: Sets, conflicts: Sets, budget: Budget) -> Coloring? {
  claim if result is some(found) { is_valid(found.homes, variables, options, conflicts) }

  var start = Partial { tolls: budget.tolls }
  start.look_ahead(variables, variables)
  complete(start, variables, options, conflicts, budget.limit)
}

// The same, for the variables that are still to be placed.
fn complete(
  partial: Partial,
  variables: Registers,
  options: Sets,
  conflicts: Sets,
  limit: Int,
) -> Coloring? {
  claim if result is some(found) { is_valid(found.homes, variables, options, conflicts) }

  least = partial.least(variables, options)
  if least >= limit { return none }
  next = hardest(variables, options, conflicts)
    else return Coloring { homes: partial.homes, paid: partial.paid }

  rest = variables.without(only(next))
  least_for_rest = partial.least(rest, options)
  var best: Coloring? = none, to_beat = limit, tried = List<(Register, Registers)>()
  for register in options[next].members().sorted_by(it => partial.ahead[it][next]) {
    invariant if best is some(found) { is_valid(found.homes, variables, options, conflicts) }

    if least_for_rest + partial.ahead[register][next] >= to_beat { break }

    // Registers that are alike to the variables that are left can change places, so one stands for
    // them all.
    takers = having(rest, options, register)
    if tried.any(it => it.1 == takers and partial.are_alike(it.0, register, variables)) { continue }
    tried.push((register, takers))

    narrowed = closed_to(conflicts[next], options, register)
    var found = complete(partial.placing(next, register, rest), rest, narrowed, conflicts, to_beat)
      else continue
    found.homes[next] = register
    to_beat = found.paid
    best = found
  }

  best
}

// The variables that have been placed, and what that says of the tolls.
type Partial {
  tolls: [Toll],
  homes: Renaming = [0; register_count],
  paid: Int = 0,

  // For each register and variable, the tolls that wait for just that variable, if it goes there.
  ahead: [[Int; register_count]; register_count] = [[0; register_count]; register_count],
}

fn Partial.placing(self, variable: Register, register: Register, unplaced: Registers) -> Partial {
  var after = self
  after.homes[variable] = register
  after.paid += @ahead[register][variable]
  after.look_ahead(only(variable), unplaced)
  after
}

// Counts the tolls on any of these variables that wait for just one more.
fn Partial.look_ahead(edit self, changed: Registers, unplaced: Registers) {
  for toll in @tolls {
    if not toll.step.variables().overlaps(changed) { continue }
    waiting = toll.step.variables().intersection(unplaced)
    last = waiting.lowest() else continue
    if waiting != only(last) { continue }
    var homes = copy @homes
    for register in u8(0)..register_count {
      homes[last] = register
      @ahead[register][last] += toll.sizes[toll.step.case(homes)]
    }
  }
}

// No way to place these variables pays less than this.
fn Partial.least(self, unplaced: Registers, options: Sets) -> Int {
  @paid + unplaced.members().sum(variable => {
    options[variable].members().map(register => @ahead[register][variable]).min() else 0
  })
}

// Whether no toll that's still to be paid can tell the two registers apart.
fn Partial.are_alike(self, a: Register, b: Register, unplaced: Registers) -> Bool {
  unplaced.members().all(variable => @ahead[a][variable] == @ahead[b][variable])
    and @tolls.all(toll => {
      variables = toll.step.variables()
      variables.intersection(unplaced).size() < 2
        or (toll.step.watched.has(a) == toll.step.watched.has(b)
          and not variables.without(unplaced)
            .members()
            .any(it => @homes[it] == a or @homes[it] == b))
    })
}

// Returns the variable with the fewest options, or of those, the one with the most conflicts.
fn hardest(variables: Registers, options: Sets, conflicts: Sets) -> Register? {
  claim if result is some(found) { variables.has(found) } else { variables.is_empty() }

  variables.members().min_by(variable => {
    (options[variable].size(), variables.without(conflicts[variable]).size())
  })
}

fn having(variables: Registers, options: Sets, register: Register) -> Registers {
  var found = no_registers
  for variable in u8(0)..register_count {
    if variables.has(variable) and options[variable].has(register) { found.add(variable) }
  }

  found
}

// Returns the options, with the register taken out of these variables'.
fn closed_to(variables: Registers, options: Sets, register: Register) -> Sets {
  claim every variable: Register {
    result[variable]
      == if variables.has(variable) {
        options[variable].without(only(register))
      } else {
        options[variable]
      }
  }

  var left = options
  for variable in u8(0)..register_count {
    if variables.has(variable) { left[variable] = left[variable].without(only(register)) }
  }

  left
}
