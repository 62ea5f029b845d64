// How `build` drops copied routines. where.tests and explain.tests have more on tracing them.
import io
import server/scenarios { run_command, write_file }
import ../assembly
import ../image
import ../main { build_lines, failure, printed, with_tool }
import ../samples { short_mul }
import ./programs { build_voids, twins_table, void_program }

test "a build has a copied routine only once, and does what the program does" with scenarios {
  with_tool(() => {
    build_voids()
    expect run_command("run out/old.tbc 7") == printed(["-7", "-7", "14"])
    expect run_command("show out/new.tbc") == printed([
      "routine main",
      "  input r1",
      "  call1 r2, r1, f1",
      "  output r2",
      "  call1 r2, r1, f1",
      "  output r2",
      "  call1 r2, r1, f2",
      "  output r2",
      "",
      "routine f1",
      "  neg r0, r0",
      "  ret r0",
      "",
      "routine f2",
      "  li r1, 0",
      "  max r0, r0, r1",
      "  add r0, r0, r0",
      "  ret r0",
    ])

    expect run_command("show p.asm").stdout.contains("routine void_drink\n")
  })
}

test "bytecode loses its twins too, and keeps its own positions and names" with scenarios {
  with_tool(() => {
    build_voids()
    write_file("p.tbc", image.encode(assembly.parse(void_program)))
    expect run_command("build p.tbc t.table -o again") == run_command("build p.asm t.table -o out")
    expect io.read("again/old.tbc") == io.read("out/old.tbc")
    expect run_command("where p.tbc t.table out/old.tbc 1:0 2:3")
      == printed(["1:0 in f1, or 2:0 in f2", "3:3 in f3"])
    expect run_command("explain p.tbc t.table old").stdout
      .ends_with("routine 2, f3: 27 bytes\n  2:3 3:3 max: 17 bytes, max@11\n")

    write_file("short.table", "generation old\n  input output li add sub call1 ret neg\n")
    expect run_command("build p.tbc short.table -o refused")
      == failure(1, "old: can't build max (instruction 2 of f3, 3:3): it has no recipe")
  })
}

test "routines that differ in one thing are all built" with scenarios {
  program = "call1 r0, r0, a; output r0"
    + "; routine a; li r1, 5; jz r0, x; add r0, r0, r1; x:; ret r0"
    + "; routine other_constant; li r1, 6; jz r0, x; add r0, r0, r1; x:; ret r0"
    + "; routine other_register; li r2, 5; jz r0, x; add r0, r0, r2; x:; ret r0"
    + "; routine other_target; li r1, 5; jz r0, x; x:; add r0, r0, r1; ret r0"
    + "; routine with_handler; handle start, x, x"
    + "; start:; li r1, 5; jz r0, x; add r0, r0, r1; x:; ret r0"
  with_tool(() => {
    expect build_lines(program, twins_table, "--only old")
      == printed(["old: 80 bytes, 0 instructions replaced, no helpers"])
  })
}

test "a dropped twin's instructions neither count nor pay for a helper" with scenarios {
  table = short_mul().replace("recipe", "trusted recipe")
  (four, six) = ("mul r0 r1 r2;".repeat(4), "mul r0 r1 r2;".repeat(6))
  copies = List.filled_by(1000, i => "routine copy{i}; {four}").join("")
  with_tool(() => {
    expect build_lines("{four}{copies}", table)
      == printed(["g: 31 bytes, 4 instructions replaced, no helpers, 1,000 twins dropped"])
    expect build_lines("{six} routine copy; {six}", table)
      == printed(["g: 41 bytes, 6 instructions replaced, helpers for mul, 1 twin dropped"])
    expect run_command("where p.asm t.table out/g.tbc 1:0") == printed(["helper mul"])
    expect run_command("explain p.asm t.table g").stdout
      .ends_with("routine 1, helper mul: 10 bytes, 6 calls, saves 2 bytes, mul@3\n")
  })
}
