import random { Rng }
import ./bytecode { Program }
import ./machine
import ./samples { nested_mul, outputs }

// The origin of each instruction of the build, with a | between routines.
fn origins(source: Str, lines: Str) -> Text {
  program = samples.program_of(source)
  setup = samples.setup_of(lines)
  merged = twins.merge(program)
  made = setup.make(merged.program())
  traced = Trace(made, merged, setup.known.recipes)
  routines = List.filled_by(traced.file.offsets.size, routine => {
    found = List.filled_by(made.bytes.size, offset => traced.origin(routine, offset))
    found
      .filter_map(origin => match try origin {
        :instruction(position) => "{position.at}"
        :helper(op) => "{op}"
      })
      .join(" ")
  })

  routines.join(" | ")
}

test "an instruction that comes to nothing is the origin of nothing" {
  lines = "generation g; li sub halt; recipe nop; recipe neg d a; li t 0; sub d t a"
  expect origins("nop; nop; neg r0 r1; mov r0 r0; halt; nop; routine f; nop", lines) == "2 2 4 | "
}

test "pushes, pops and the tidying up after an error belong to the instruction" {
  lines = "generation g; push pop mov jmp output div mul sub"
    + "; recipe rem d a b; div t a b; mul t t b; sub d a t"
  found = origins("handle a b b; a: rem r1 r1 r2; b: {outputs()}", lines)
  expect found.starts_with("0 0 0 0 0 0 0 0 1 2 ")
}

test "each helper is known by its place in the file, which isn't that in the summary" {
  expect origins("mul r0 r1 r2;".repeat(4), nested_mul)
    == "0 1 2 3 | bor bor bor bor | mul mul mul mul"
}

// Returns the origins of the places that each failed run of a random build listed.
fn checked_failures(edit rng: Rng, program: Program) -> List<List<Origin>> {
  setup = samples.random_setup(edit rng)
  merged = twins.merge(program)
  made = setup.make(merged.program())
  traced = Trace(made, merged, setup.known.recipes)
  loaded = image.load(made.bytes)
  var failures = List<List<Origin>>()
  for _ in 0..6 {
    input = List.filled_by(rng.below(200), _ => samples.random_value(edit rng))
    (outcome, expected) = machine.run_with_trace(program, input, 1000)
    if outcome.ending is :out_of_steps { continue }
    (_, listed) = machine.run_with_trace(loaded.program, input, 5_000_000)
    in_kept = listed.map(it => {
      traced.origin(it.routine, loaded.offsets[it.routine][it.at]) else panic("it has no origin")
    })

    // An error's places always show which twin it was.
    found =
      List.filled_by(in_kept.size, i => traced.in_twins(in_kept[i], in_kept.get(i + 1))).join([])
    expect found.filter(it => it is not :helper(_)) == expected.map(it => Origin.instruction(it))
    if not found.is_empty() { failures.push(found) }
  }

  failures
}

test "a build's error leads back to the places that the program's does" (seed: u32) {
  var rng = random.new(seed)
  program = samples.calling_program(edit rng)
  _ = checked_failures(edit rng, program)
  copied = samples.with_copies(edit rng, program)
  _ = checked_failures(edit rng, copied)
}

test "the random programs do fail in nested helpers, and in nested calls" {
  var rng = random.new(1)
  var failures = List<List<Origin>>()
  for _ in 0..40 {
    program = samples.calling_program(edit rng)
    failures += checked_failures(edit rng, program)
  }

  expect failures.any(found => found.count(it => it is :helper(_)) > 1)
  expect failures.any(found => found.count(it => it is :instruction(_)) > 2)
}

test "the random programs with copies do fail in dropped twins that dropped twins called" {
  var rng = random.new(1)
  var most_dropped = 0
  for _ in 0..40 {
    drawn = samples.calling_program(edit rng)
    program = samples.with_copies(edit rng, drawn)
    kept = twins.merge(program).kept
    for found in checked_failures(edit rng, program) {
      dropped = found.count(it => it is :instruction(at) and not kept.has(at.routine))
      most_dropped = max(most_dropped, dropped)
    }
  }

  expect most_dropped > 1
}
