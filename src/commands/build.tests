// What `build` makes, and what it refuses.
import server/scenarios { CommandResult, read_file_bytes, run_command, write_file }
import ../main { build_lines, failure, printed, with_tool }
import ../samples { example_table, outputs }
import ./programs { bill, handled_rem }

test "every generation's build of the example prints the same bills" with scenarios {
  with_tool(() => {
    write_file("bill.asm", bill)
    write_file("terminals.table", example_table)
    expect run_command("build bill.asm terminals.table -o out").exit_code == 0
    for name in ["bill.asm", "out/gen1.tbc", "out/gen2.tbc", "out/gen3.tbc", "out/gen4.tbc"] {
      expect run_command("run {name} 4 1250 3 475 2").stdout == "3450\n345\n248\n3353\n838\n1\n"
      expect run_command("run {name} 4 1250 100").stdout == "-3\n"
      expect run_command("run {name} 0 1000 1").stdout == "1000\n100\n72\n972\n-1\n"
    }
  })
}

test "chosen generations come in the table's order, whatever their names and line ends"
    with scenarios {
  table = "generation bare; input; generation trusted; halt; generation new; trusted nop"
    + "; recipe nop;"
  with_tool(() => {
    write_file("p.asm", "routine main; nop; halt;".replace(";", "\r\n"))
    write_file("t.table", table.replace(";", "\r\n"))
    expect run_command("build p.asm t.table -o out --only new --only trusted") == printed([
      "trusted: 8 bytes, 1 instruction replaced, no helpers",
      "new: 9 bytes, 0 instructions replaced, no helpers",
    ])
  })
}

test "a recipe's name keeps one register throughout, though moving it would save a mov"
    with scenarios {
  table = "generation old; input output li sub mov;; recipe neg d, a; li d, 0; sub d, d, a"
  with_tool(() => {
    expect build_lines("input r0; neg r0, r0; output r0", table)
      == printed(["old: 19 bytes, 1 instruction replaced, no helpers"])
  })
}

test "a chain of recipes that fits the one free register needs no move or push" with scenarios {
  table = "generation bare; input output li add sub; generation stack; bare push pop"
    + "; generation moves; bare mov; recipe neg d, a; li d, 0; sub d, d, a"
    + "; recipe bnot d, a; neg t, a; li m, -1; add d, t, m"
  with_tool(() => {
    expect build_lines("input r0; bnot r0, r0; {outputs(last: 14)}", table) == printed([
      "bare: 51 bytes, 1 instruction replaced, no helpers",
      "stack: 51 bytes, 1 instruction replaced, no helpers",
      "moves: 51 bytes, 1 instruction replaced, no helpers",
    ])

    expect run_command("run out/bare.tbc 5").stdout == "-6\n" + "0\n".repeat(14)
    expect run_command("where p.asm t.table out/bare.tbc 0:11 0:14")
      == printed(["p.asm:3 in main", "p.asm:4 in main"])
    expect run_command("explain p.asm t.table bare").stdout
      .ends_with("  0:2 p.asm:3 bnot: 12 bytes, bnot@10, neg@7\n")
  })
}

test "a handler finds its register as it was, though the recipe writes its result early"
    with scenarios {
  table = "generation old; halt input output li mov sub mul div;"
    + "; recipe rem d, a, b; mov d, a; div t, a, b; mul t, t, b; sub d, d, t"
  with_tool(() => {
    expect build_lines(handled_rem, table)
      == printed(["old: 35 bytes, 1 instruction replaced, no helpers"])
    expect run_command("run out/old.tbc 7 0") == printed(["42"])
  })
}

fn write_small_inputs() {
  write_file("p.asm", "routine main\nhalt\nneg r0, r1")
  write_file(
    "t",
    "generation old\nhalt\ngeneration new\nold neg\ntrusted recipe neg d, a\nabs d, a",
  )
}

test "build refuses an unknown generation, a bad table, and overwriting its input" with scenarios {
  with_tool(() => {
    write_small_inputs()
    expect run_command("build p.asm t -o out --only newer")
      == failure(2, "the table has no generation 'newer'")
    expect run_command("build p.asm p.asm -o out")
      == failure(2, "p.asm:1: expected 'generation' or 'recipe'")
    expect run_command("build p.asm t -o out --only new").exit_code == 0
    expect run_command("build out/new.tbc t -o out --only new")
      == failure(2, "out/new.tbc: a build would overwrite this input")
  })
}

test "one refused generation stops the others, unless it's left out" with scenarios {
  with_tool(() => {
    write_small_inputs()
    expect run_command("build p.asm t -o out") == failure(
      1,
      "old: can't build neg (instruction 2 of main, p.asm:3): abs has no recipe (neg -> abs)",
    )
    expect read_file_bytes("out/new.tbc") is none

    expect run_command("build p.asm t -o out --only new")
      == CommandResult { stdout: "new: 10 bytes, 0 instructions replaced, no helpers\n" }
    expect read_file_bytes("out/new.tbc") is not none and read_file_bytes("out/old.tbc") is none
  })
}

test "a refusal gives its place in assembly or in bytecode" with scenarios {
  with_tool(() => {
    write_small_inputs()
    write_file("in/p.asm", "routine main\nhalt\nroutine other\n\n# Here.\nhalt\nnop")
    write_file("p.tbc", [0xb7, 'T', 'B', 'C', 2, 1, 1, 0, 2, 1, 0, 0])
    expect run_command("build ./in/p.asm t -o out --only old")
      == failure(1, "old: can't build nop (instruction 2 of other, ./in/p.asm:7): it has no recipe")
    expect run_command("build p.tbc t -o out --only old")
      == failure(1, "old: can't build nop (instruction 2 of f1, 1:1): it has no recipe")
  })
}

test "a refusal names the circle that its recipes lead in" with scenarios {
  table = "generation old; input output jmp;"
    + "; recipe jz a, to; jnz a, done; jmp to; done:;"
    + "; recipe jnz a, to; jz a, done; jmp to; done:"
  with_tool(() => {
    expect build_lines("input r0; jz r0, end; output r0; end:", table) == failure(
      1,
      "old: can't build jz (instruction 2 of main, p.asm:3):"
        + " its recipes are circular (jz -> jnz -> jz)",
    )
  })
}
