// `show` and `run`, which take a program just as it is.
import server/scenarios { CommandResult, run_command, write_file }
import ../main { build_lines, failure, printed, unhandled, with_tool }
import ./programs { handled_rem }

test "show prints a program, or says what's wrong with it" with scenarios {
  with_tool(() => {
    write_file("loop.asm", "routine main\nagain: jmp again")
    write_file("bad.asm", "routine main\njmp away")
    expect run_command("show loop.asm")
      == CommandResult { stdout: "routine main\nat0:\n  jmp at0\n" }
    expect run_command("show bad.asm") == failure(2, "bad.asm:2: there's no label 'away'")
    expect run_command("show gone.asm") == failure(2, "gone.asm: no such file or folder")
  })
}

test "show names a handler's labels by their positions" with scenarios {
  with_tool(() => {
    write_file("p.asm", "routine main; {handled_rem}".replace(";", "\n"))
    expect run_command("show p.asm") == printed([
      "routine main",
      "  handle at3, at4, at6",
      "  li r0, 42",
      "  input r1",
      "  input r2",
      "at3:",
      "  rem r0, r1, r2",
      "at4:",
      "  output r0",
      "  halt",
      "at6:",
      "  output r0",
    ])
  })
}

test "a program may be bytecode" with scenarios {
  with_tool(() => {
    write_file("halt.tbc", [0xb7, 'T', 'B', 'C', 1, 1, 1, 0])
    write_file("short.tbc", [0xb7, 'T', 'B', 'C', 1, 1, 1])
    write_file("noise", [0xff])
    expect run_command("show halt.tbc") == CommandResult { stdout: "routine main\n  halt\n" }
    expect run_command("show short.tbc")
      == failure(2, "short.tbc: damaged at byte 7: it's cut short")
    expect run_command("show noise") == failure(2, "noise: it's neither bytecode nor text")
  })
}

test "show reports a missing file, though a build has nearly its name" with scenarios {
  with_tool(() => {
    expect build_lines("halt", "generation old; halt").exit_code == 0
    expect run_command("show out/old.tbc.old")
      == failure(2, "out/old.tbc.old: no such file or folder")
  })
}

test "run prints a program's output, and says if it didn't finish" with scenarios {
  with_tool(() => {
    write_file("div.asm", "routine main\ninput r0\ninput r1\ndiv r0 r0 r1\noutput r0")
    expect run_command("run div.asm -12 4") == CommandResult { stdout: "-3\n" }
    expect run_command("run div.asm 1 0") == unhandled(1, ["div.asm:4 in main"])
    expect run_command("run div.asm 1 1 --steps 2")
      == failure(1, "the program was still running after 2 steps")
  })
}

test "a run that gives up still prints its output, and the routine's end takes a step"
    with scenarios {
  with_tool(() => {
    write_file("p.asm", "routine main\nli r0, 7\noutput r0")
    expect run_command("run p.asm --steps 2") == CommandResult {
      ..failure(1, "the program was still running after 2 steps"),
      stdout: "7\n",
    }

    expect run_command("run p.asm --steps 3") == printed(["7"])
  })
}

test "a failed run lists every call that was in progress" with scenarios {
  with_tool(() => {
    write_file(
      "deep.asm",
      "routine main; input r0; call1 r0 r0 down; routine down; div r1 r0 r0; addi r0 r0 -1; call1 r0 r0 down".replace(
        ";",
        "\n",
      ),
    )

    depth = each(0, 998, 999, 2500)
    calls = List<Text>.filled(depth, "deep.asm:7 in down")
    expect run_command("run deep.asm {depth}")
      == unhandled(1, ["deep.asm:5 in down"] + calls + ["deep.asm:3 in main"])
  })
}

test "a place has the file's name as it was given" with scenarios {
  with_tool(() => {
    write_file("in/p.asm", "routine main\nthrow r0")
    for name in ["in/p.asm", "././in/p.asm", "in/./p.asm", "in//p.asm"] {
      expect run_command("run {name}") == unhandled(0, ["{name}:2 in main"])
    }
  })
}

test "a failed run of bytecode gives offsets as the file has them" with scenarios {
  with_tool(() => {
    // This is `li r0, 7` with a byte to spare, and then `throw r0`.
    write_file("padded.tbc", [0xb7, 'T', 'B', 'C', 1, 6, 15, 0, 0x8e, 0, 6, 0, 0])
    expect run_command("run padded.tbc") == unhandled(7, ["0:4 in main"])
  })
}
