// How a recipe's bytes depend on its choice of registers. refit.stet measures these costs, and
// coloring.stet searches by them.
//
// All the choices that borrow as many registers have as many values live at a step. So all that can
// change a step's bytes is which register its result has, and that comes down to a `Case`.
import ./bytecode { Register, Renaming }
import ./layout
import ./registers { Registers, only }

// The variables that a step writes and reads. Its bytes may also differ if its result is in one of
// the `watched` registers, such as those that a handler reads.
pub data StepVariables { result: Register, inputs: Registers, watched: Registers }

pub fn StepVariables.all(self) -> Registers { @inputs.union(only(@result)) }

// A step's inputs count from the lowest variable up.
pub type Input = no_input | first | second | third

// Which input has the same register as a step's result, and whether that register is watched.
pub data Case { shares: Input, is_watched: Bool }

pub const all_cases: List<Case> = Input.all.flat_map(shares => {
  [Case { shares, is_watched: false }, Case { shares, is_watched: true }]
})

pub fn StepVariables.case(self, homes: Renaming) -> Case {
  home = homes[@result]
  is_watched = @watched.has(home)
  var left = @inputs
  for shares in [Input.first, :second, :third] {
    input = left.lowest() else break
    if homes[input] == home { return Case { shares, is_watched } }
    left = left.without(only(input))
  }

  Case { shares: :no_input, is_watched }
}

// A value for each case.
pub type ByCase<T> { values: [[T; 2]; 4] }

pub fn ByCase.filled<T: Plain>(value: T) -> ByCase<T> { ByCase { values: [[value; 2]; 4] } }

pub fn ByCase.at(self, case: Case) -> edit T { @values[Int(case.shares)][Int(case.is_watched)] }

// The bytes that a step takes in each case, beyond those that it takes in its best.
pub data StepCost { step: StepVariables, extra: ByCase<Size> }

pub fn StepCost.extra_with(self, homes: Renaming) -> Size { @extra.at(@step.case(homes)) }

// A recipe takes `fixed` bytes whatever its registers, and its steps' extra bytes on top of those.
pub type RecipeCost {
  pub readonly fixed: Int = 0,
  extras: Map<StepVariables, ByCase<Size>> = Map(),  // Steps with the same variables are added up.
}

pub fn RecipeCost.new() -> RecipeCost { RecipeCost {} }

pub fn RecipeCost.add_fixed(edit self, size: Size) { @fixed += size }

// A case has no size if it can't arise.
pub fn RecipeCost.add_step(edit self, step: StepVariables, sizes: ByCase<Size?>) {
  least = all_cases.filter_map(case => sizes.at(case)).min() else layout.enormous
  @fixed += least
  if all_cases.all(case => sizes.at(case) is none or sizes.at(case) == least) { return }
  edit extra = @extras.get_or_insert(step, ByCase.filled(0))
  for case in all_cases {
    extra.at(case) += sizes.at(case).map(size => size - least) else layout.enormous
  }
}

pub fn RecipeCost.step_costs(self) -> List<StepCost> {
  @extras.map((step, extra) => StepCost { step, extra })
}
