import random
import ./bytecode { Op }
import ./samples { catalog_of }

// Says what's wrong with one recipe, from after the colon.
fn verdict(source: Str) -> Text {
  found = find(catalog_of("generation g; recipe {source}"))
  mistake = found.first() else return "right"
  "{mistake.message.cut_text(": ").1 else panic("it has a colon")}"
}

// The result, and the way out.
test verdict {
  "addi sum x step; mov sum x"   => "with x = 0 and step = 1, it sets sum to 0, but addi sets sum to 1"
  "jeqi a k to; jz a to"         => "with a = 0 and k = 1, it jumps, but jeqi goes on"
  "jmp to; li one 1; jz one to"  => "it goes on, but jmp jumps"
  "halt"                         => "it goes on, but halt halts"
  "nop; halt"                    => "it halts, but nop goes on"
  "check a b"                    => "with a = 0 and b = 0, it goes on, but check fails with error 3"
  "throw a; li t 0; throw t"     => "with a = 1, it fails with error 0, but throw fails with error 1"
  "div d a b; li d 5; div d a b" => "right"
}

// Output, input and the latest error.
test verdict {
  "output a; output a; output a"                          => "with a = 0, it prints 0, prints 0 and goes on, but output prints 0 and goes on"
  "nop; li t 1; again:; output t; add t t t; jnz t again" => "it prints 1, prints 2, prints 4 (and 29 more) and goes on, but nop goes on"
  "input d; input d; input skipped"                       => "with the input [-7, 31], it reads 2 numbers and sets d to -7, but input reads 1 number and sets d to -7"
  "caught d; clear d"                                     => "with error 2 as the latest, it sets d to 0, but caught sets d to 2"
  "nop; caught unused"                                    => "right"
}

// Memory is compared by what it's left with, and doesn't start empty.
test verdict {
  "nop; clear t; store t t"                                        => "it leaves 0 at address 0 and goes on, but nop goes on"
  "nop; li at 9; load t at; store at at; store at t"               => "right"
  "store a b; load t a; jeq t b same; store a b; same:"            => "right"
  "neg d a; clear t; load t t; sub d t a"                          => "with a = 0 and 1 at address 0, it sets d to 1, but neg sets d to 0"
  "load d a; li t 65535; band t t a; load d t"                     => "with a = -1 and -1 at address 65535, it sets d to -1, but load fails with error 3"
  "load d a; load d a; li t 13; rem t a t; load d t"               => "with a = 31 and -957401312 at address 31, it sets d to -1253254570, but load sets d to -957401312"
  "input d; clear at; load t at; store at at; input d; store at t" => "with 1 at address 0 and no more input, it leaves 0 at address 0 and fails with error 4, but input fails with error 4"
}

// A routine sees its arguments and the memory, and may change the memory and the latest error.
test verdict {
  "call1 d a f; clear z; call3 d a z z f"                  => "right"
  "call2 d a b g; call1 d a g"                             => "with a = 0, b = 1 and a routine that returns 7, it calls g with [0, 0, 0] and sets d to 7, but call2 calls g with [0, 1, 0] and sets d to 7"
  "call1 d a f; call1 d a f; clear d"                      => "with a = 0 and a routine that returns 7, it calls f with [0, 0, 0] and sets d to 0, but call1 calls f with [0, 0, 0] and sets d to 7"
  "call1 d a f; call1 t a f; call1 d a f"                  => "with a = 0 and a routine that returns 7, it calls f with [0, 0, 0], calls f with [0, 0, 0] and sets d to -7, but call1 calls f with [0, 0, 0] and sets d to 7"
  "call1 d a f; clear z; store z a; call1 d a f"           => "with a = 1 and a routine that fails with error 7, it calls f with [1, 0, 0], leaves 1 at address 0 and fails with error 7, but call1 calls f with [1, 0, 0] and fails with error 7"
  "call1 d a f; clear z; load t z; call1 d a f; store z t" => "with a = 0, 0 at address 0 and a routine that returns 7, it calls f with [0, 0, 0], leaves 0 at address 0 and sets d to 7, but call1 calls f with [0, 0, 0] and sets d to 7"
  "call1 d a f; caught t; call1 d a f; caught u; jeq t u same; halt; same:" => "with a = 0, error 2 as the latest and a routine that returns 7, it calls f with [0, 0, 0] and halts, but call1 calls f with [0, 0, 0] and sets d to 7"
  "call1 d a f; clear z; load t z; store z a; store z t; call1 d a f; load t z; store z t" => "right"
}

test "a recipe may take 10,000 steps, however it ends, and no more" {
  (head, last) =
    each(("nop", "nop"), ("halt", "halt"), ("jmp to", "jmp to"), ("throw a", "throw a"))
  steps = "li t 4999; again:; addi t t -1; jnz t again"
  expect verdict("{head}; {steps}; {last}") == "right"
  expect verdict("{head}; nop; {steps}; {last}").contains("it hasn't ended after 10,000 steps, but")
}

const required: [i32] = [0, 1, -1, 2, 7, -7, 31, 32, 100, 65535, 65536, 2147483647, -2147483648]

test "a recipe that's wrong for just one combination of the 13 samples is refused" {
  for a in required {
    for b in required {
      source = "muli d a k; muli d a k; li b k; jeqi a {a} x; jmp ok; x: jeqi b {b} y; jmp ok"
      expect verdict("{source}; y: halt; ok:").starts_with("with a = {a} and k = {b}, it halts")
      for c in required {
        tests = "jeqi a {a} x; jmp ok; x: jeqi b {b} y; jmp ok; y: jeqi c {c} z; jmp ok"
        expect verdict("madd d a b c; madd d a b c; {tests}; z: halt; ok:")
          .starts_with("with a = {a}, b = {b} and c = {c}, it halts")
      }
    }
  }
}

test "a recipe that's wrong only when it reads one of the 13 samples is refused" {
  head = each("input d", "load d a", "caught d", "call1 d a f")
  for answer in required {
    expect verdict("{head}; {head}; jeqi d {answer} x; jmp ok; x: halt; ok:")
      .ends_with("sets d to {answer}")
  }
}

const forty: List<i32> = Set.of(required + List.filled_by(33, i => i32(i - 16))).keys()

// A recipe that halts if its values are these, and is otherwise right.
fn wrong_only_for(op: Op, cases: [List<i32>]) -> Text {
  names = ["a", "b", "c"][..Int(op.inputs)] + if op.number is :constant { ["k"] } else { [] }
  var head = "{op} {if op.has_result { "d" } else { "" }} {names.join(" ")}"
  if op.number is :routine { head.add(" f") }
  if op.flow.jumps { head.add(" to") }

  var source = copy head
  if op.number is :constant { source.add("; li constant k") }
  for i, values in cases {
    for at, name in names {
      source.add("; jeqi {if name == "k" { "constant" } else { name }} {values[at]} x{i}_{at}")
      source.add("; jmp next{i}; x{i}_{at}:")
    }

    source.add("; halt; next{i}:")
  }

  "{source}; {head}"
}

fn taking(count: Int) -> List<Op> {
  Op.all.filter(op => {
    op is not :ret | :push and Int(op.inputs) + Int(op.number is :constant) == count
  })
}

test "an instruction of one value is tried on each of 40 numbers" {
  op = each(taking(1))
  expect forty.size == 40
  for a in forty { expect verdict(wrong_only_for(op, [[a]])).contains("= {a}") }
}

test "sub and muli are tried on every pair of the 40 numbers" {
  op = each(Op.sub, :muli)
  for a in forty {
    for b in forty {
      expect verdict(wrong_only_for(op, [[a, b]])).contains("= {b}, it halts")
    }
  }
}

test "every instruction of two values is tried on any pair of the 40 numbers" (seed: u32) {
  var rng = random.new(seed)
  (a, b) = (forty[rng.below(40)], forty[rng.below(40)])
  for op in taking(2) {
    expect verdict(wrong_only_for(op, [[a, b]])).starts_with("with a = {a}")
  }
}

test "an instruction of three values isn't tried on numbers beyond the 13 samples" {
  op = each(taking(3))
  expect verdict(wrong_only_for(op, [[3, 0, 0], [0, 3, 0], [0, 0, 3]])) == "right"
}

test "a recipe that the 13 samples refuse is reported by one of those, whatever its world" {
  expect verdict(wrong_only_for(:add, [[0, 3], [7, 7]])).starts_with("with a = 7 and b = 7,")
  expect verdict("call1 d a f; jeqi a 3 bad; call1 d a f; jeqi d 100 bad; jmp ok; bad: halt; ok:")
    .starts_with("with a = 0 and a routine that returns 100,")
}

test "numbers beyond the 13 samples are tried with every answer, and with a call that fails" {
  expect verdict("load d a; load d a; jeqi a 3 x; jmp ok; x: jeqi d 100 y; jmp ok; y: halt; ok:")
    .starts_with("with a = 3 and 100 at address 3,")
  expect verdict("call1 d a f; jeqi a 3 x; call1 d a f; jmp ok; x: store a a; call1 d a f; ok:")
    .starts_with("with a = 3 and a routine that fails")
}

test "the example's recipes are right, and so are the other tests' true ones" {
  expect find(samples.example_catalog()).is_empty()
  expect samples.basic_recipes().all(recipe => trial.first_difference(recipe) is none)
}
