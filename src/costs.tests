import ./bytecode { register_count }

// Variable 0 is the result, 1, 4 and 6 are the inputs, and r9 is watched.
const sample = StepVariables { result: 0, inputs: Registers { bits: 0b101_0010 }, watched: only(9) }

// Each variable but the result is in the register with its own number.
fn case_with_result_in(register: Register) -> Case {
  var homes: Renaming = [0; register_count]
  for variable in u8(0)..register_count { homes[variable] = variable }
  homes[0] = register
  sample.case(homes)
}

test case_with_result_in {
  0 => Case { shares: :no_input, is_watched: false }
  1 => Case { shares: :first, is_watched: false }
  4 => Case { shares: :second, is_watched: false }
  6 => Case { shares: :third, is_watched: false }
  9 => Case { shares: :no_input, is_watched: true }
}

test "a step's least size is fixed, the rest is extra, and a case that can't arise is enormous" {
  (apart, shared) = (case_with_result_in(0), case_with_result_in(1))
  var sizes = ByCase<Size?>.filled(none), cost = RecipeCost()
  sizes.at(apart) = 5
  sizes.at(shared) = 7
  cost.add_step(sample, sizes)

  [StepCost { extra, .. }] = cost.step_costs() else panic("there's one step")
  expect (cost.fixed, extra.at(apart), extra.at(shared)) == (5, 0, 2)
  expect extra.at(case_with_result_in(9)) == layout.enormous
}
