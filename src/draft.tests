import ./assembly
import ./catalog
import ./registers { Registers }

fn set_of(members: [Register]) -> Registers {
  var set = no_registers
  for member in members { set.add(member) }
  set
}

const everything = Registers { bits: 0xffff }

// Fits a recipe to an instruction, and lists the steps with their registers and targets.
fn fitted(recipe: Str, line: Str, needs: Needs) -> Text {
  recipes = catalog.parse("generation g\nrecipe {recipe.replace(";", "\n")}").recipes
  instruction = assembly.parse("routine main\nto: {line}").routines[0].code[0]
  [draft] = fit_quickly(recipes[0], instruction, needs) else panic("no other choice borrows less")
  var lines = draft.steps.map(step => {
    Instruction { op, registers, target, .. } = step.instruction
    words = ["{op}"] + registers[..op.registers()].map(register => "r{register}")
    words.join(" ") + if op.flow.jumps { " {target}" } else { "" }
  })

  if draft.cleanup is some(h) { lines.push("handle {h.start} {h.end} {h.target}") }
  lines.join("; ")
}

const negate = "neg d a; clear zero; sub d zero a"
const early_result = "rem d a b; mov d a; div t a b; mul t t b; sub d d t"

test "scratch is a register that nothing needs" {
  expect fitted(negate, "neg r0 r1", Needs { next: set_of([0, 2, 3]) }) == "clear r4; sub r0 r4 r1"
}

test "with no register to spare, the result's own serves as scratch" {
  expect fitted(negate, "neg r0 r1", Needs { next: everything }) == "clear r0; sub r0 r0 r1"
}

test "a register is borrowed if none is spare, not even the result's" {
  expect fitted(negate, "neg r0 r0", Needs { next: everything })
    == "push r1; clear r1; sub r0 r1 r0; pop r1"
}

test "a result isn't written over an input that's still to be read" {
  expect fitted(early_result, "rem r1 r0 r1", Needs { next: set_of([1]) })
    == "mov r2 r0; div r3 r0 r1; mul r3 r3 r1; sub r2 r2 r3; mov r1 r2"
}

test "a result isn't written early if the handler needs its old value" {
  expect fitted(early_result, "rem r0 r1 r2", Needs { next: set_of([0]), error: set_of([3]) })
    == "mov r0 r1; div r4 r1 r2; mul r4 r4 r2; sub r0 r0 r4"
  expect fitted(early_result, "rem r0 r1 r2", Needs { next: set_of([0]), error: set_of([0]) })
    == "mov r3 r1; div r4 r1 r2; mul r4 r4 r2; sub r3 r3 r4; mov r0 r3"
}

test "each step says whether it's the recipe's own, the result's move or part of borrowing" {
  recipes = catalog.parse("generation g\nrecipe neg d a\nli d 0\nsub d d a").recipes
  in_place = fit_quickly(recipes[0], Instruction { op: :neg }, Needs { next: everything })[0]
  expect in_place.steps.map(step => step.role)
    == [:borrowing, :body(0), :body(1), :result_move, :borrowing]

  apart = fit_quickly(recipes[0], Instruction { op: :neg, registers: [0, 1, 0, 0] }, Needs {})[0]
  expect in_place.has_added_steps() and not apart.has_added_steps()
}

test "a step's own expansion is told what the jump's target needs" {
  recipes = catalog.parse("generation g\nrecipe jge a b to\nlt t a b\njz t to").recipes
  branch = Instruction { op: :jge, registers: [0, 1, 0, 0] }
  draft = fit_quickly(recipes[0], branch, Needs { next: set_of([2]), jump: set_of([3]) })[0]
  expect draft.steps.map(step => step.needs)
    == [Needs { next: set_of([2, 3, 4]) }, Needs { next: set_of([2]), jump: set_of([3]) }]
}

test "a borrowed register is restored on both sides of a branch" {
  expect fitted("jge a b to; lt t a b; jz t to", "jge r0 r1 to", Needs { jump: everything })
    == "push r2; lt r2 r0 r1; jz r2 5; pop r2; jmp 7; pop r2; jmp 8"
}

test "a borrowed register is restored before the handler runs" {
  needs = Needs { next: everything, error: everything }
  expect fitted("check a b; li t 0; div t t b", "check r0 r1", needs)
    == "push r2; li r2; div r2 r2 r1; pop r2; jmp 7; pop r2; jmp 9; handle 1 3 5"
}
