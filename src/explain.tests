import random
import ./assembly
import ./bytecode { Op }
import ./image
import ./samples { Setup, nested_mul, outputs, short_mul }
import ./twins

fn lines_for(text: Str, setup: Setup) -> List<Text> {
  (program, numbers) = assembly.parse_with_lines(text)
  merged = twins.merge(program)
  made = setup.make(merged.program())
  traced = Trace(made, merged, setup.known.recipes)
  var lines = List<Text>()
  each_line(
    traced,
    Source { program, numbering: :lines("p", numbers) },
    setup.known,
    line => lines.push(line),
  )
  lines
}

fn explained(source: Str, lines: Str) -> List<Text> {
  lines_for("routine main; {source}".replace(";", "\n"), samples.setup_of(lines))
}

test "a long jump counts for its instruction, and a handler for its routine" {
  lines = "generation g; nop jz jmp; recipe jnz a to; jz a done; jmp to; done:; recipe halt"
  source = "handle a b b; a: jnz r0 b; {"nop;".repeat(1000)} jnz r0 b; b: halt; routine empty"
  expect explained(source, lines) == [
    "routine 0, main: 1,019 bytes",
    "  0:0 p:3 jnz: 6 bytes, jnz@3",
    "  0:1006 p:1004 jnz: 5 bytes, jnz@3",
    "  0:1011 p:1005 halt: 0 bytes, halt@7",
    "routine 1, empty: 2 bytes",
  ]
}

test "each kept routine lists its own twins, in the program's order" {
  source = "nop; routine z; routine y; nop; routine x; routine w; halt; routine a; routine v; halt"
  expect explained(source, "generation g; nop halt") == [
    "routine 0, main: 3 bytes, also for y",
    "routine 1, z: 2 bytes, also for x a",
    "routine 2, w: 3 bytes, also for v",
  ]
}

test "a helper's line counts its calls, and not a constant that's its position" {
  expect explained("li r0 1; {"mul r0 r1 r2;".repeat(6)}", short_mul(also: "li")).last()
    == "routine 1, helper mul: 10 bytes, 6 calls, saves 2 bytes, mul@3"
}

test "what a helper saves counts the size fields and the jumps that would grow" {
  lines = short_mul(also: "jmp")
  expect explained("jmp end; {"mul r0 r1 r2;".repeat(11)} end:", lines).last()
    == "routine 1, helper mul: 10 bytes, 11 calls, saves 13 bytes, mul@3"
  expect explained("mul r0 r1 r2;".repeat(1000), lines).last()
    == "routine 1, helper mul: 10 bytes, 1,000 calls, saves 1,990 bytes, mul@3"
  expect explained("mul r0 r1 r2;".repeat(22), lines).last()
    == "routine 1, helper mul: 10 bytes, 22 calls, saves 35 bytes, mul@3"
}

test "calls from other helpers count, and those helpers stay when one is left out" {
  expect explained("mul r0 r1 r2;".repeat(4), nested_mul)[5..] == [
    "routine 1, helper bor: 13 bytes, 3 calls, saves 2 bytes, bor@3",
    "routine 2, helper mul: 16 bytes, 4 calls, saves 16 bytes, mul@7, helper bor",
  ]
}

test "a helper is needed if there's no register for the instruction in place" {
  lines = "generation g; li sub output ret call1; recipe neg d a; li t 0; sub d t a"
  expect explained("neg r0 r0; {outputs()}", lines).last()
    == "routine 1, helper neg: 10 bytes, 1 call, needed, neg@3"
}

test "a helper is needed if the build wouldn't fit a terminal without it" {
  lines = "generation g; add ret call2; recipe mul d a b; add d a b{"; add d d d".repeat(2799)}"
  expect explained("mul r0 r1 r2;".repeat(2000), lines).last()
    == "routine 1, helper mul: 8,405 bytes, 2,000 calls, needed, mul@3"
}

fn number_before(line: Str, noun: Str) -> Int {
  word = line.cut_text(" {noun}").0.words().last() else panic("there's no {noun}")
  word.replace(",", "").to_int() else panic("'{word}' isn't a number")
}

// Walks through the program and the build together. What the generation has must come next in the
// file, and each line must account for all the bytes up to that.
test "explain's lines account for every byte and every call of any build" (seed: u32) {
  var rng = random.new(seed)
  program = samples.random_program(edit rng, Op.all)
  setup = samples.random_setup(edit rng)
  made = setup.make(program)
  file = image.load(made.bytes)
  shown = assembly.print(file.program)
  lines = lines_for(assembly.print(program), setup)
  var next = 0, total = 5
  for i, built in file.program.routines {
    heading = lines[next]
    next += 1
    size = image.encode(Program { routines: [built] }).size - 5
    expect heading.starts_with("routine {i}, ") and number_before(heading, "byte") == size
    total += size
    if i >= program.routines.size {
      expect number_before(heading, "call") == shown.count(", f{i}\n")
      expect number_before(
        heading[heading.find_bytes("saves") else panic("it can borrow")..],
        "byte",
      ) > 0
      expect heading.ends_with("borrows") == built.code.any(it => it.op is :push)
      continue
    }

    var at = 0
    offsets = file.offsets[i]
    for instruction in program.routines[i].code {
      if setup.supported.has(instruction.op) {
        expect (built.code[at].op, built.code[at].registers)
          == (instruction.op, instruction.registers)
        at += 1
        continue
      }

      line = lines[next]
      next += 1
      expect line.starts_with("  {i}:{offsets[at]} p:") and line.contains(" {instruction.op}: ")
      end = offsets.find(u32(offsets[at] + number_before(line, "byte")))
        else panic("it ends inside one")
      code = built.code[at..end]
      expect line.ends_with("borrows") == code.any(it => it.op is :push)
      callees = code.filter(it => it.op.number is :routine and it.number >= program.routines.size)
      named = line.split(',').filter(part => part.starts_with(" helper "))
      expect named.size == Set.of(callees.map(it => it.number)).size
      for call in callees {
        expect named.any(name => lines.any(it => it.starts_with("routine {call.number},{name}:")))
      }

      at = end
    }

    expect at == built.code.size
  }

  expect next == lines.size and total == made.bytes.size
}
