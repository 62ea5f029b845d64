// Makes slips in right recipes, and tells whether a program could notice them. It does that with
// whole programs on the reference terminal, which have the recipe's text in the instruction's
// place.
import random { Rng }
import ./assembly
import ./bytecode { Op, Program }
import ./catalog
import ./machine

// Each is an instruction and then its steps. The inputs are r0 to r2, and the result is r3.
const right_recipes: [Str] = [
  "nop; li r4 7; load r5 r4; store r4 r4; store r4 r5",
  "neg r3 r0; li r4 1; bnot r5 r0; add r3 r5 r4",
  "addi r3 r0 k; li r4 k; add r3 r0 r4",
  "rem r3 r0 r1; div r4 r0 r1; mul r4 r4 r1; sub r3 r0 r4",
  "clamp r3 r0 r1 r2; max r4 r0 r1; min r3 r4 r2",
  "shl r3 r0 r1; li r4 31; band r4 r4 r1; mov r3 r0; again:; jz r4 done; add r3 r3 r3"
    + "; addi r4 r4 -1; jmp again",
  "jmp to; clear r4; jz r4 to",
  "jnz r0 to; jz r0 done; jmp to",
  "jeqi r0 k to; li r4 k; jeq r0 r4 to",
  "check r0 r1; clear r4; jlt r0 r4 out; jlt r0 r1 done; out:; li r4 3; throw r4",
  "throw r0; mov r4 r0; throw r4",
  "caught r3; caught r4; mov r3 r4",
  "input r3; input r4; mov r3 r4",
  "output r0; mov r4 r0; output r4",
  "load r3 r0; li r4 65536; check r0 r4; load r3 r0",
  "store r0 r1; load r4 r0; jeq r4 r1 done; store r0 r1",
  "call1 r3 r0 f; clear r4; call2 r3 r0 r4 f",
  "call2 r3 r0 r1 f; clear r4; call3 r3 r0 r1 r4 f",
]

const values: [i32] = [0, 1, -1, 2, 7, -7, 31, 32, 100, 65535, 65536, 2147483647, -2147483648]

const small_values: List<i32> = List.filled_by(33, i => i32(i - 16))

// The numbers that the instruction's inputs and its constant take.
fn values_for(op: Op) -> List<i32> {
  count = Int(op.inputs) + Int(op.number is :constant)
  if count > 2 { values } else { Set.of(values + small_values).keys() }
}

pub data Drawn { op: Op, head: Text, steps: List<Text> }

// Returns a recipe that a table can have, with up to two slips.
pub fn draw(edit rng: Rng) -> Drawn {
  lines = right_recipes[rng.below(right_recipes.size)].split(';').map(line => "{line.trim()}")
  op = Op.from_name(lines[0].cut(' ').0) else panic("a recipe starts with its instruction")
  loop {
    var drawn = Drawn { op, head: lines[0], steps: copy lines[1..] }
    for _ in 0..1 + rng.below(2) { slip(edit rng, edit drawn.steps) }
    _ = catalog.parse(drawn.table()) catch _ { continue }

    // A table takes any word as a register's name, but a program doesn't.
    _ = assembly.parse(probe(op, drawn.body(), 0)) catch _ { continue }
    return drawn
  }
}

fn slip(edit rng: Rng, edit steps: List<Text>) {
  at = rng.below(steps.size)
  match rng.below(4) {
    0 => steps[at] = ""
    1 => steps.swap(at, rng.below(steps.size))
    2 => steps.insert(at + rng.below(2), random_step(edit rng))
    else => {
      other = random_step(edit rng).words().map(word => "{word}")
      var words = steps[at].words().map(word => "{word}")
      position = rng.below(other.size)
      if position < words.size { words[position] = other[position] }
      steps[at] = words.join(" ")
    }
  }
}

const with_effects: [Op] = [:input, :output, :load, :store, :caught, :call1, :call2, :call3, :halt]

fn random_step(edit rng: Rng) -> Text {
  ops: [Op] = if rng.chance(0.3) { with_effects } else { Op.all }
  op = ops[rng.below(ops.size)]
  var words = ["{op}"] + List.filled_by(op.registers(), _ => "r{rng.below(6)}")
  if op.number is :constant { words.push("{values[rng.below(values.size)]}") }
  if op.number is :routine { words.push("f") }
  if op.flow.jumps { words.push(["to", "done", "top"][rng.below(3)]) }
  words.join(" ")
}

fn Drawn.body(self) -> Text { "top:\n{@steps.join("\n")}\ndone:" }

// The generation lacks the recipe's instruction, unless that's one of its steps too.
pub fn Drawn.table(self) -> Text {
  is_circular = @steps.any(step => step.cut(' ').0 == @op.name)
  supported = Op.all.filter(op => op != @op or is_circular).map(op => op.name)
  "generation g\n{supported.join(" ")}\nrecipe {@head}\n{@body()}"
}

pub fn Drawn.program(self, constant: i32) -> Text { probe(@op, @head, constant) }

pub fn Drawn.is_right(self) -> Bool {
  constants: List<i32> = if @op.number is :constant { values_for(@op) } else { [0] }
  constants.all(constant => {
    @runs_alike(assembly.parse(@program(constant)), assembly.parse(probe(@op, @body(), constant)))
  })
}

const addresses: List<i32> = small_values[16..] + [31, 32, 100, 65534, 65535]

// A program that runs this code, and then prints all that it can find out. It first reads three
// inputs, the latest error, and a word for each of those addresses.
fn probe(op: Op, code: Str, constant: i32) -> Text {
  fill = addresses.map(address => "li r9 {address}; input r10; store r9 r10").join(";")
  change =
    addresses.map(address => "li r1 {address}; load r2 r1; bnot r2 r2; store r1 r2").join(";")
  dump = addresses.map(address => "li r1 {address}; load r1 r1; output r1").join(";")
  lines = [
    "routine main; handle first start start; handle start end failed",
    "input r0; input r1; input r2; input r8; {fill}",
    "first: throw r8",
    "start: li r9 0; {code.replace(" k", " {constant}")}",
    "end: {if op.has_result { "output r3" } else { "" }}; li r9 1; jmp report",
    "to: li r9 2; jmp report",
    "failed: li r9 3",
    "report: output r9; caught r9; output r9; call1 r9 r9 dump",
    "rest: input r9; output r9; jmp rest",
    "routine f; handle first last last; output r0; output r1; output r2; call1 r0 r0 dump",
    "input r3; {change}; caught r0; bnot r0 r0; first: throw r0; last: ret r3",
    "routine dump; {dump}",
  ]

  lines.join(";").replace(";", "\n")
}

// Compares two probes on every combination of inputs, with more input to read and with none.
pub fn Drawn.runs_alike(self, first: Program, second: Program) -> Bool {
  has_effects = (@steps + [@head]).any(step => with_effects.any(op => step.starts_with(op.name)))
  tried = values_for(@op)
  for combination in 0..tried.size.pow(Int(@op.inputs)) {
    inputs = List.filled_by(3, i => tried[combination / tried.size.pow(i) % tried.size])
    for shift in 0..if has_effects { values.size } else { 1 } {
      for spare in [0, 2] {
        answers = List.filled_by(1 + addresses.size + spare, i => values[(shift + i) % values.size])
        input = inputs + answers
        if machine.run(first, input, 10_000) != machine.run(second, input, 10_000) { return false }
      }
    }
  }

  true
}

test "recipes with random slips are often right and often wrong" {
  var rng = random.new(1)
  right = List.filled_by(100, _ => draw(edit rng)).count(drawn => drawn.is_right())
  expect 20 <= right <= 80
}
