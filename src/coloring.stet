// Searches all the ways to give variables their registers. It's graph coloring, which is hard in
// general, but a recipe has at most 15 variables.
import ./bytecode { Register, Renaming, register_count }
import ./recipe { clash }
import ./registers { Registers, no_registers, only }

// A set for each variable.
pub type Sets = [Registers; register_count]

// Gives each variable one of its options, and none the same as a variable that it conflicts with.
// Returns none if there's no way to.
pub fn find(variables: Registers, options: Sets, conflicts: Sets) -> Renaming? {
  claim if result is some(homes) {
    every a: Register {
      if variables.has(a) {
        options[a].has(homes[a]) and every b: Register {
          if variables.has(b) and a != b and clash(conflicts, a, b) { homes[a] != homes[b] }
        }
      }
    }
  }

  next = hardest(variables, options, conflicts) else return [0; register_count]
  rest = variables.without(only(next))
  var tried = List<Registers>()
  for register in u8(0)..register_count {
    if not options[next].has(register) { continue }

    // Registers that are open to the same variables can change places, so one stands for them all.
    takers = having(rest, options, register)
    if tried.has(takers) { continue }
    tried.push(takers)

    var homes = find(rest, closed_to(conflicts[next], options, register), conflicts) else continue
    homes[next] = register
    return homes
  }

  none
}

// Returns the variable with the fewest options, or of those, the one with the most conflicts.
fn hardest(variables: Registers, options: Sets, conflicts: Sets) -> Register? {
  claim if result is some(found) { variables.has(found) } else { variables.is_empty() }

  variables.members().min_by(variable => {
    (options[variable].size(), variables.without(conflicts[variable]).size())
  })
}

fn having(variables: Registers, options: Sets, register: Register) -> Registers {
  var found = no_registers
  for variable in u8(0)..register_count {
    if variables.has(variable) and options[variable].has(register) { found.add(variable) }
  }

  found
}

// Returns the options, with the register taken out of these variables'.
fn closed_to(variables: Registers, options: Sets, register: Register) -> Sets {
  claim every variable: Register {
    result[variable]
      == if variables.has(variable) {
        options[variable].without(only(register))
      } else {
        options[variable]
      }
  }

  var left = options
  for variable in u8(0)..register_count {
    if variables.has(variable) { left[variable] = left[variable].without(only(register)) }
  }

  left
}
