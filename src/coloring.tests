import random { Rng }
import ./costs { ByCase, StepVariables, all_cases }

const count = 5

// Each variable has some of the first four registers as its options.
data Problem { options: Sets, conflicts: Sets, step_costs: List<StepCost> }

fn random_problem(edit rng: Rng) -> Problem {
  var options = [no_registers; register_count], conflicts = [no_registers; register_count]
  for a in u8(0)..count {
    options[a].bits = if rng.chance(0.7) { 15 } else { u16(rng.below(16)) }
    for b in u8(0)..a {
      if rng.chance(0.7) { continue }
      conflicts[a].add(b)
      conflicts[b].add(a)
    }
  }

  step_costs = List.filled_by(rng.below(7), _ => {
    var inputs = no_registers
    for _ in 0..rng.below(4) { inputs.add(u8(rng.below(count))) }
    step = StepVariables {
      result: u8(rng.below(count)),
      inputs,
      watched: Registers { bits: u16(rng.below(2) * rng.below(16)) },
    }

    var extra = ByCase<Size>.filled(0)
    for case in all_cases { extra.at(case) = rng.below(5) }
    StepCost { step, extra }
  })

  Problem { options, conflicts, step_costs }
}

// Returns none if the choice isn't allowed.
fn Problem.extra_bytes(self, homes: Renaming) -> Int? {
  for a in u8(0)..count {
    if not @options[a].has(homes[a]) { return none }
    if @conflicts[a].members().any(b => homes[b] == homes[a]) { return none }
  }

  @step_costs.sum(cost => cost.extra_with(homes))
}

test "the choice that's found has the fewest extra bytes, if they're below the limit" (seed: u32) {
  var rng = random.new(seed)
  for _ in 0..20 {
    problem = random_problem(edit rng)
    limit = 1 + rng.below(20)
    every_total = List.filled_by(4.pow(count), choice => {
      var homes: Renaming = [0; register_count]
      for variable in 0..count { homes[variable] = u8((choice >> (2 * variable)) & 3) }
      problem.extra_bytes(homes)
    })

    least = every_total.filter_map(it => it).filter(it => it < limit).min()
    goal = Goal.fewest_extra_bytes(problem.step_costs, limit)
    found = find(Registers { bits: 31 }, problem.options, problem.conflicts, goal)
    expect found?.extra_bytes == least
    if found is some(it) { expect problem.extra_bytes(it.homes) == least }
  }
}
