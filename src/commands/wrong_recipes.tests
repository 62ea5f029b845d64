// How `build` tries a table's recipes, and what it does with wrong and trusted ones.
import io
import random
import server/scenarios { CommandResult, read_file, run_command, write_file }
import ../assembly
import ../image
import ../main { build_lines, failure, with_tool }
import ../samples { example_table }
import ../slips
import ./programs { bill }

fn expect_bad_table(result: CommandResult, message: Str) {
  expect result == failure(2, message)
  expect not io.exists("out")
}

test "an unfinished recipe is refused, though there's a right one too" with scenarios {
  program = "input r1; jnz r1, paid; output r1; paid:; li r2, 7; output r2"
  table = "generation old; input output li jz jmp;"
    + "; recipe jnz a, to; jz a, done; jmp to; done:;"
    + "; recipe jnz a, to"
  with_tool(() => {
    expect_bad_table(
      build_lines(program, table),
      "t.table:9: this recipe for jnz is wrong: with a = 1, it goes on, but jnz jumps",
    )
  })
}

test "a recipe is refused if it fails where its instruction doesn't" with scenarios {
  program = "handle start, end, failed; li r0, 42; start:; input r1; neg r1, r1; output r1"
    + "; end:; halt; failed:; output r0"
  table = "generation old; halt input output li bnot addc;"
    + "; recipe neg d, a; li one, 1; bnot t, a; addc d, t, one"
  with_tool(() => {
    expect_bad_table(
      build_lines(program, table),
      "t.table:4: this recipe for neg is wrong: with a = -2147483648, it fails with error 2,"
        + " but neg sets d to -2147483648",
    )
  })
}

test "a div that takes its sign from the wrong register is refused" with scenarios {
  table = example_table.utf8_lossy().replace("jge sign, zero, done", "jge sign, t, done")
  with_tool(() => {
    write_file("bill.asm", bill)
    write_file("t.table", table)
    expect_bad_table(
      run_command("build bill.asm t.table -o out"),
      "t.table:129: this recipe for div is wrong: with a = -16 and b = 8, it sets d to 2,"
        + " but div sets d to -2",
    )
  })
}

test "a shl that tests bit 8 twice, and never bit 16, is refused" with scenarios {
  var table = "generation old; input output li band mul jz mov;; recipe shl d, a, b; mov d, a"
  for i, (bit, factor) in [(1, 2), (2, 4), (4, 16), (8, 256), (8, 65536)] {
    table.add("; li t, {bit}; band t, t, b; jz t, s{i}; li t, {factor}; mul d, d, t; s{i}:")
  }

  with_tool(() => {
    expect_bad_table(
      build_lines("input r0; input r1; shl r2, r0, r1; output r2", table),
      "t.table:4: this recipe for shl is wrong: with a = 1 and b = -16, it sets d to 1,"
        + " but shl sets d to 65536",
    )
  })
}

test "a recipe is tried even if no build needs it" with scenarios {
  table = "generation old; halt ret call3; generation new; old call1 call2;"
    + "; recipe call2 d, a, b, f; li zero, 0; call3 d, a, b, zero, f;"
    + "; recipe call1 d, a, f; call2 d, a, a, f"
  with_tool(() => {
    expect_bad_table(
      build_lines("halt", table, "--only new"),
      "t.table:10: this recipe for call1 is wrong: with a = 1 and a routine that returns 7,"
        + " it calls f with [1, 1, 0] and sets d to 7, but call1 calls f with [1, 0, 0] and sets d to 7",
    )
  })
}

test "each wrong recipe gets one line, in order, and the old builds stay" with scenarios {
  table = "generation old; input output;; recipe output a; output a;"
    + "; recipe input d; input skipped; input d; trusted recipe halt; recipe halt"
  with_tool(() => {
    write_file("out/old.tbc", "old")
    result = build_lines("input r1; output r1", table)
    expect result.exit_code == 2 and result.stdout == "" and read_file("out/old.tbc") == "old"
    expect result.stderr.lines() == [
      "backport: t.table:7: this recipe for input is wrong: with the input [-7, 31],"
        + " it reads 2 numbers and sets d to 31, but input reads 1 number and sets d to -7",
      "backport: t.table:11: this recipe for halt is wrong: it goes on, but halt halts",
    ]
  })
}

test "a right recipe that's too slow is refused, unless it's trusted" with scenarios {
  program = "input r1; mul r1, r1, r1; output r1"
  table = "generation old; input output li add addi mov jz jmp;"
    + "; # Right, but it goes round four billion times if b is -1."
    + "; recipe mul d, a, b; li d, 0; mov count, b"
    + "; again:; jz count, done; add d, d, a; addi count, count, -1; jmp again; done:"
  with_tool(() => {
    expect_bad_table(
      build_lines(program, table),
      "t.table:5: this recipe for mul is wrong: with a = 0 and b = -1,"
        + " it hasn't ended after 10,000 steps, but mul sets d to 0",
    )

    expect build_lines(program, table.replace("recipe", "trusted recipe")).exit_code == 0
    expect run_command("run out/old.tbc 12").stdout == "144\n"
  })
}

test "a trusted recipe is built as it's written" with scenarios {
  program = "input r1; li r2, 10; check r1, r2; jmp done; output r2; done:; output r1"
  table = "generation old; input output li sub jz; recipe clear d; sub d, d, d"
    + "; recipe jmp to; clear zero; jz zero, to; trusted recipe check a, b"
  with_tool(() => {
    expect build_lines(program, table)
      == CommandResult { stdout: "old: 22 bytes, 2 instructions replaced, no helpers\n" }
    expect run_command("run out/old.tbc 12") == CommandResult { stdout: "12\n" }
  })
}

test "a recipe is refused just if a program could tell it from its instruction" (seed: u32)
    with scenarios {
  set_time_limit(120s)
  var rng = random.new(seed)
  drawn = slips.draw(edit rng)
  program = drawn.program(7)
  with_tool(() => {
    write_file("p.asm", program)
    write_file("t.table", drawn.table())
    Log.line("recipe {drawn.head}: {drawn.steps.join("; ")}")
    result = run_command("build p.asm t.table -o out")
    if drawn.is_right() {
      expect result.exit_code == 0
      expect drawn.runs_alike(assembly.parse(program), image.decode(io.read("out/g.tbc")))
    } else {
      expect result.exit_code == 2 and not io.exists("out")
    }
  })
}
