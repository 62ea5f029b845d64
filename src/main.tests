// Helpers that run the real main on a simulated machine, and a test that spans its commands. The
// other tests of the commands are in commands/, a file for each subject.
import server/scenarios { CommandResult, main_host, run_command, write_file }
import ./commands/programs { build_spare }

pub fn with_tool(scene: fn()) { scenarios.run(main, autostart: false, scene) }

pub fn printed(lines: [Text]) -> CommandResult {
  CommandResult { stdout: lines.map(line => "{line}\n").join("") }
}

pub fn failure(exit_code: u8, message: Str) -> CommandResult {
  CommandResult { exit_code, stderr: "backport: {message}\n" }
}

pub fn unhandled(error: Int, places: [Text]) -> CommandResult {
  lines = places.map(place => "\n  at {place}").join("")
  failure(1, "the program didn't handle error {error}{lines}")
}

pub fn files_on_disk() -> Map<Text, List<u8>> { main_host().edit_disk(disk => copy disk.files) }

// Builds p.asm with t.table. Their lines are separated by semicolons.
pub fn build_lines(program: Str, table: Str, options: Str = "") -> CommandResult {
  write_file("p.asm", "routine main; {program}".replace(";", "\n"))
  write_file("t.table", table.replace(";", "\n"))
  run_command("build p.asm t.table -o out {options}")
}

test "where and explain report bad files, wrong recipes and refusals as build does" with scenarios {
  (name, contents, exit_code) = each(
    ("p.asm", "halt", 2),
    ("t.table", "generation new", 2),
    ("t.table", "generation new\nrecipe halt\nrecipe clear d\nli d, 1", 2),
    ("t.table", "generation old\ninput output", 1),
  )

  with_tool(() => {
    build_spare()
    write_file(name, contents)
    expected = run_command("build p.asm t.table -o out --only old")
    expect expected.exit_code == exit_code
    expect run_command("where p.asm t.table out/old.tbc 0:0") == expected
    expect run_command("explain p.asm t.table old") == expected
  })
}
