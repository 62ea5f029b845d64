// These tests run the real main on a simulated machine.
import server/scenarios { CommandResult, main_host, read_file_bytes, run_command, write_file }
import ./samples { example_table, outputs, short_mul }
import ./commands/programs {
  bill, build_spare, build_voids, handled_rem, twins_table, void_program,
}

pub fn with_tool(scene: fn()) { scenarios.run(main, autostart: false, scene) }

pub fn printed(lines: [Text]) -> CommandResult {
  CommandResult { stdout: lines.map(line => "{line}\n").join("") }
}

pub fn failure(exit_code: u8, message: Str) -> CommandResult {
  CommandResult { exit_code, stderr: "backport: {message}\n" }
}

pub fn unhandled(error: Int, places: [Text]) -> CommandResult {
  lines = places.map(place => "\n  at {place}").join("")
  failure(1, "the program didn't handle error {error}{lines}")
}

pub fn files_on_disk() -> Map<Text, List<u8>> { main_host().edit_disk(disk => copy disk.files) }

// Builds p.asm with t.table. Their lines are separated by semicolons.
pub fn build_lines(program: Str, table: Str, options: Str = "") -> CommandResult {
  write_file("p.asm", "routine main; {program}".replace(";", "\n"))
  write_file("t.table", table.replace(";", "\n"))
  run_command("build p.asm t.table -o out {options}")
}

test "every generation's build of the example prints the same bills" with scenarios {
  with_tool(() => {
    write_file("bill.asm", bill)
    write_file("terminals.table", example_table)
    expect run_command("build bill.asm terminals.table -o out").exit_code == 0
    for name in ["bill.asm", "out/gen1.tbc", "out/gen2.tbc", "out/gen3.tbc", "out/gen4.tbc"] {
      expect run_command("run {name} 4 1250 3 475 2").stdout == "3450\n345\n248\n3353\n838\n1\n"
      expect run_command("run {name} 4 1250 100").stdout == "-3\n"
      expect run_command("run {name} 0 1000 1").stdout == "1000\n100\n72\n972\n-1\n"
    }
  })
}

fn write_small_inputs() {
  write_file("p.asm", "routine main\nhalt\nneg r0, r1")
  write_file(
    "t",
    "generation old\nhalt\ngeneration new\nold neg\ntrusted recipe neg d, a\nabs d, a",
  )
}

test "one refused generation stops the others, unless it's left out" with scenarios {
  with_tool(() => {
    write_small_inputs()
    expect run_command("build p.asm t -o out") == failure(
      1,
      "old: can't build neg (instruction 2 of main, p.asm:3): abs has no recipe (neg -> abs)",
    )
    expect read_file_bytes("out/new.tbc") is none

    expect run_command("build p.asm t -o out --only new")
      == CommandResult { stdout: "new: 10 bytes, 0 instructions replaced, no helpers\n" }
    expect read_file_bytes("out/new.tbc") is not none and read_file_bytes("out/old.tbc") is none
  })
}

test "a refusal gives its place in assembly or in bytecode" with scenarios {
  with_tool(() => {
    write_small_inputs()
    write_file("in/p.asm", "routine main\nhalt\nroutine other\n\n# Here.\nhalt\nnop")
    write_file("p.tbc", [0xb7, 'T', 'B', 'C', 2, 1, 1, 0, 2, 1, 0, 0])
    expect run_command("build ./in/p.asm t -o out --only old")
      == failure(1, "old: can't build nop (instruction 2 of other, ./in/p.asm:7): it has no recipe")
    expect run_command("build p.tbc t -o out --only old")
      == failure(1, "old: can't build nop (instruction 2 of f1, 1:1): it has no recipe")
  })
}

test "mistakes in a build's arguments" with scenarios {
  with_tool(() => {
    write_small_inputs()
    expect run_command("build p.asm t -o out --only newer")
      == failure(2, "the table has no generation 'newer'")
    expect run_command("build p.asm p.asm -o out")
      == failure(2, "p.asm:1: expected 'generation' or 'recipe'")
    expect run_command("build p.asm t -o out --only new").exit_code == 0
    expect run_command("build out/new.tbc t -o out --only new")
      == failure(2, "out/new.tbc: a build would overwrite this input")
  })
}

test "a chain of recipes that fits the one free register needs no move or push" with scenarios {
  table = "generation bare; input output li add sub; generation stack; bare push pop"
    + "; generation moves; bare mov; recipe neg d, a; li d, 0; sub d, d, a"
    + "; recipe bnot d, a; neg t, a; li m, -1; add d, t, m"
  with_tool(() => {
    expect build_lines("input r0; bnot r0, r0; {outputs(last: 14)}", table) == printed([
      "bare: 51 bytes, 1 instruction replaced, no helpers",
      "stack: 51 bytes, 1 instruction replaced, no helpers",
      "moves: 51 bytes, 1 instruction replaced, no helpers",
    ])

    expect run_command("run out/bare.tbc 5").stdout == "-6\n" + "0\n".repeat(14)
    expect run_command("where p.asm t.table out/bare.tbc 0:11 0:14")
      == printed(["p.asm:3 in main", "p.asm:4 in main"])
    expect run_command("explain p.asm t.table bare").stdout
      .ends_with("  0:2 p.asm:3 bnot: 12 bytes, bnot@10, neg@7\n")
  })
}

test "a recipe's name keeps one register throughout, though moving it would save a mov"
    with scenarios {
  table = "generation old; input output li sub mov;; recipe neg d, a; li d, 0; sub d, d, a"
  with_tool(() => {
    expect build_lines("input r0; neg r0, r0; output r0", table)
      == printed(["old: 19 bytes, 1 instruction replaced, no helpers"])
  })
}

test "a refusal names the circle that its recipes lead in" with scenarios {
  table = "generation old; input output jmp;"
    + "; recipe jz a, to; jnz a, done; jmp to; done:;"
    + "; recipe jnz a, to; jz a, done; jmp to; done:"
  with_tool(() => {
    expect build_lines("input r0; jz r0, end; output r0; end:", table) == failure(
      1,
      "old: can't build jz (instruction 2 of main, p.asm:3):"
        + " its recipes are circular (jz -> jnz -> jz)",
    )
  })
}

test "a handler finds its register as it was, though the recipe writes its result early"
    with scenarios {
  table = "generation old; halt input output li mov sub mul div;"
    + "; recipe rem d, a, b; mov d, a; div t, a, b; mul t, t, b; sub d, d, t"
  with_tool(() => {
    expect build_lines(handled_rem, table)
      == printed(["old: 35 bytes, 1 instruction replaced, no helpers"])
    expect run_command("run out/old.tbc 7 0") == printed(["42"])
  })
}

test "chosen generations come in the table's order, whatever their names and line ends"
    with scenarios {
  table = "generation bare; input; generation trusted; halt; generation new; trusted nop"
    + "; recipe nop;"
  with_tool(() => {
    write_file("p.asm", "routine main; nop; halt;".replace(";", "\r\n"))
    write_file("t.table", table.replace(";", "\r\n"))
    expect run_command("build p.asm t.table -o out --only new --only trusted") == printed([
      "trusted: 8 bytes, 1 instruction replaced, no helpers",
      "new: 9 bytes, 0 instructions replaced, no helpers",
    ])
  })
}

test "bad files, wrong recipes and refusals are reported as a build reports them" with scenarios {
  (name, contents, exit_code) = each(
    ("p.asm", "halt", 2),
    ("t.table", "generation new", 2),
    ("t.table", "generation new\nrecipe halt\nrecipe clear d\nli d, 1", 2),
    ("t.table", "generation old\ninput output", 1),
  )

  with_tool(() => {
    build_spare()
    write_file(name, contents)
    expected = run_command("build p.asm t.table -o out --only old")
    expect expected.exit_code == exit_code
    expect run_command("where p.asm t.table out/old.tbc 0:0") == expected
    expect run_command("explain p.asm t.table old") == expected
  })
}

test "a build has a copied routine only once, and does what the program does" with scenarios {
  with_tool(() => {
    build_voids()
    expect run_command("run out/old.tbc 7") == printed(["-7", "-7", "14"])
    expect run_command("show out/new.tbc") == printed([
      "routine main",
      "  input r1",
      "  call1 r2, r1, f1",
      "  output r2",
      "  call1 r2, r1, f1",
      "  output r2",
      "  call1 r2, r1, f2",
      "  output r2",
      "",
      "routine f1",
      "  neg r0, r0",
      "  ret r0",
      "",
      "routine f2",
      "  li r1, 0",
      "  max r0, r0, r1",
      "  add r0, r0, r0",
      "  ret r0",
    ])

    expect run_command("show p.asm").stdout.contains("routine void_drink\n")
  })
}

test "bytecode loses its twins too, and keeps its own positions and names" with scenarios {
  with_tool(() => {
    build_voids()
    write_file("p.tbc", image.encode(assembly.parse(void_program)))
    expect run_command("build p.tbc t.table -o again") == run_command("build p.asm t.table -o out")
    expect io.read("again/old.tbc") == io.read("out/old.tbc")
    expect run_command("where p.tbc t.table out/old.tbc 1:0 2:3")
      == printed(["1:0 in f1, or 2:0 in f2", "3:3 in f3"])
    expect run_command("explain p.tbc t.table old").stdout
      .ends_with("routine 2, f3: 27 bytes\n  2:3 3:3 max: 17 bytes, max@11\n")

    write_file("short.table", "generation old\n  input output li add sub call1 ret neg\n")
    expect run_command("build p.tbc short.table -o refused")
      == failure(1, "old: can't build max (instruction 2 of f3, 3:3): it has no recipe")
  })
}

test "routines that differ in one thing are all built" with scenarios {
  program = "call1 r0, r0, a; output r0"
    + "; routine a; li r1, 5; jz r0, x; add r0, r0, r1; x:; ret r0"
    + "; routine other_constant; li r1, 6; jz r0, x; add r0, r0, r1; x:; ret r0"
    + "; routine other_register; li r2, 5; jz r0, x; add r0, r0, r2; x:; ret r0"
    + "; routine other_target; li r1, 5; jz r0, x; x:; add r0, r0, r1; ret r0"
    + "; routine with_handler; handle start, x, x"
    + "; start:; li r1, 5; jz r0, x; add r0, r0, r1; x:; ret r0"
  with_tool(() => {
    expect build_lines(program, twins_table, "--only old")
      == printed(["old: 80 bytes, 0 instructions replaced, no helpers"])
  })
}

test "a dropped twin's instructions neither count nor pay for a helper" with scenarios {
  table = short_mul().replace("recipe", "trusted recipe")
  (four, six) = ("mul r0 r1 r2;".repeat(4), "mul r0 r1 r2;".repeat(6))
  copies = List.filled_by(1000, i => "routine copy{i}; {four}").join("")
  with_tool(() => {
    expect build_lines("{four}{copies}", table)
      == printed(["g: 31 bytes, 4 instructions replaced, no helpers, 1,000 twins dropped"])
    expect build_lines("{six} routine copy; {six}", table)
      == printed(["g: 41 bytes, 6 instructions replaced, helpers for mul, 1 twin dropped"])
    expect run_command("where p.asm t.table out/g.tbc 1:0") == printed(["helper mul"])
    expect run_command("explain p.asm t.table g").stdout
      .ends_with("routine 1, helper mul: 10 bytes, 6 calls, saves 2 bytes, mul@3\n")
  })
}
