import random { Rng }

const count = 5

// Each variable has some of the first four registers as its options.
data Problem { options: Sets, conflicts: Sets, tolls: List<Toll> }

fn random_problem(edit rng: Rng) -> Problem {
  var options = [no_registers; register_count], conflicts = [no_registers; register_count]
  for a in u8(0)..count {
    options[a].bits = if rng.chance(0.7) { 15 } else { u16(rng.below(16)) }
    for b in u8(0)..a {
      if rng.chance(0.7) { continue }
      conflicts[a].add(b)
      conflicts[b].add(a)
    }
  }

  tolls = List.filled_by(rng.below(7), _ => {
    var inputs = no_registers
    for _ in 0..rng.below(4) { inputs.add(u8(rng.below(count))) }
    step = Tolled {
      result: u8(rng.below(count)),
      inputs,
      watched: Registers { bits: u16(rng.below(2) * rng.below(16)) },
    }

    var sizes: [Size; 8] = [0; 8]
    for edit size in sizes { size = rng.below(5) }
    Toll { step, sizes }
  })

  Problem { options, conflicts, tolls }
}

// Returns none if the choice isn't allowed.
fn Problem.paid(self, homes: Renaming) -> Int? {
  for a in u8(0)..count {
    if not @options[a].has(homes[a]) { return none }
    if @conflicts[a].members().any(b => homes[b] == homes[a]) { return none }
  }

  @tolls.sum(toll => toll.sizes[toll.step.case(homes)])
}

test "the choice that's found pays the least of all, if that's within the budget" (seed: u32) {
  var rng = random.new(seed)
  for _ in 0..20 {
    problem = random_problem(edit rng)
    limit = 1 + rng.below(20)
    every_price = List.filled_by(4.pow(count), choice => {
      var homes: Renaming = [0; register_count]
      for variable in 0..count { homes[variable] = u8((choice >> (2 * variable)) & 3) }
      problem.paid(homes)
    })

    least = every_price.filter_map(it => it).filter(it => it < limit).min()
    budget = Budget { tolls: problem.tolls, limit }
    found = find(Registers { bits: 31 }, problem.options, problem.conflicts, budget)
    expect found?.paid == least
    if found is some(it) { expect problem.paid(it.homes) == least }
  }
}
