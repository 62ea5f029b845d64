// These tests run the real main on a simulated machine.
import server/scenarios { CommandResult, run_command, write_file }

fn with_tool(scene: fn()) { scenarios.run(main, autostart: false, scene) }

fn failure(exit_code: u8, message: Str) -> CommandResult {
  CommandResult { exit_code, stderr: "backport: {message}\n" }
}

test "show prints a program, or says what's wrong with it" with scenarios {
  with_tool(() => {
    write_file("loop.asm", "routine main\nagain: jmp again")
    write_file("bad.asm", "routine main\njmp away")
    expect run_command("show loop.asm")
      == CommandResult { stdout: "routine main\nat0:\n  jmp at0\n" }
    expect run_command("show bad.asm") == failure(2, "bad.asm:2: there's no label 'away'")
    expect run_command("show gone.asm") == failure(2, "gone.asm: no such file or folder")
  })
}

test "run prints a program's output, and says if it didn't finish" with scenarios {
  with_tool(() => {
    write_file("div.asm", "routine main\ninput r0\ninput r1\ndiv r0 r0 r1\noutput r0")
    expect run_command("run div.asm -12 4") == CommandResult { stdout: "-3\n" }
    expect run_command("run div.asm 1 0") == failure(1, "the program didn't handle error 1")
    expect run_command("run div.asm 1 1 --steps 2")
      == failure(1, "the program was still running after 2 steps")
  })
}

test "a program may be bytecode" with scenarios {
  with_tool(() => {
    write_file("halt.tbc", [0xb7, 'T', 'B', 'C', 1, 1, 1, 0])
    write_file("short.tbc", [0xb7, 'T', 'B', 'C', 1, 1, 1])
    write_file("noise", [0xff])
    expect run_command("show halt.tbc") == CommandResult { stdout: "routine main\n  halt\n" }
    expect run_command("show short.tbc")
      == failure(2, "short.tbc: damaged at byte 7: it's cut short")
    expect run_command("show noise") == failure(2, "noise: it's neither bytecode nor text")
  })
}
