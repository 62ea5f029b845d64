// What `build` does to the disk, and what a failed save leaves there.
import file_details
import io
import server/scenarios { main_host, read_file, run_command, write_file }
import ../assembly
import ../build
import ../main { failure, files_on_disk, with_tool }
import ../samples { example_table }
import ./programs { bill }

// A table of so many generations, from g1 up, and an old build for all but every seventh.
fn write_old_builds(count: Int) {
  write_file("p.asm", "routine main\nli r0, 2\noutput r0")
  write_file("t", List.filled_by(count, i => "generation g{i + 1}\noutput li\n").join(""))
  for i in 1..=count {
    if i % 7 != 0 { write_file("out/g{i}.tbc", "old") }
  }
}

const build_size = 12  // Each new build has this many bytes.

const mixed_warning = "; some builds may have been replaced, and others not\n"

test "a build changes the chosen generations' files, and nothing else on the disk" with scenarios {
  folder = each("out", "new/folder")
  only = each("", "--only gen2", "--only gen4 --only gen1")
  program = assembly.parse(bill.utf8_lossy())
  known = samples.example_catalog()
  with_tool(() => {
    write_file("bill.asm", bill)
    write_file("terminals.table", example_table)
    for name in ["gen1.tbc", "gen2.tbc", "notes"] { write_file("out/{name}", "old") }
    var expected = files_on_disk()
    for generation in known.generations {
      if only.is_empty() or only.contains(generation.name) {
        expected["{folder}/{generation.name}.tbc"] =
          build.make(program, generation.supported, known.recipes).bytes
      }
    }

    expect run_command("build bill.asm terminals.table -o {folder} {only}").exit_code == 0
    expect files_on_disk() == expected
  })
}

test "a build that can't be saved leaves the other generations' files as they were" with scenarios {
  with_tool(() => {
    write_old_builds(2)
    io.remove("out/g2.tbc")
    write_file("out/g2.tbc/inside", "")
    expect run_command("build p.asm t -o out") == failure(2, "out/g2.tbc: it's a folder")
    expect read_file("out/g1.tbc") == "old"
  })
}

test "a folder in the place of the 241st build leaves all the others as they were" with scenarios {
  with_tool(() => {
    write_old_builds(250)
    io.remove("out/g241.tbc")
    write_file("out/g241.tbc/keep", "mine\n")
    before = files_on_disk()
    expect run_command("build p.asm t -o out") == failure(2, "out/g241.tbc: it's a folder")
    expect files_on_disk() == before
  })
}

table Hindrance | message: Str {
  read_only     | "access is denied"
  link          | "access is denied"
  dangling_link | "access is denied"
  folder        | "it's a folder"
}

test "whatever is in whichever build's place, no file is written or replaced" with scenarios {
  hindrance = each(Hindrance.all)
  (count, hindered) = each((3, 1), (3, 2), (3, 3), (201, 201), (450, 200), (450, 450))
  with_tool(() => {
    write_old_builds(count)
    path: Path = "out/g{hindered}.tbc"
    match hindrance {
      :read_only => file_details.chmod(path, 0o444)
      :link | :dangling_link => {
        io.rename(path, "out/linked")
        file_details.make_symlink(if hindrance is :link { "linked" } else { "gone" }, path)
      }
      :folder => {
        io.remove(path)
        io.make_folders(path)
      }
    }

    before = files_on_disk()
    expect run_command("build p.asm t -o out") == failure(2, "{path}: {hindrance.message}")
    expect files_on_disk() == before
  })
}

test "a disk that fills before any build is replaced leaves all the old ones" with scenarios {
  hindered = each(0..3)
  with_tool(() => {
    write_old_builds(3)
    main_host().edit_disk(disk => { disk.free_bytes = build_size * (hindered + 1) - 1 })
    before = files_on_disk()
    expect run_command("build p.asm t -o out")
      == failure(2, "out/g{hindered + 1}.tbc: the disk is full")
    expect files_on_disk() == before
  })
}

// Has each of a save's changes to the disk fail in turn, or every so many of them.
test "a failed save leaves the old builds, or says that it may not have" with scenarios {
  set_time_limit(120s)
  (count, stride) = each((3, 1), (210, 23))
  with_tool(() => {
    var failing = 0, mixed = 0
    loop {
      write_old_builds(count)
      before = files_on_disk()
      last = main_host().edit_disk(disk => {
        disk.failing_changes = [failing]
        disk.changes_tried + failing
      })

      result = run_command("build p.asm t -o out")
      if main_host().edit_disk(disk => disk.changes_tried) <= last { break }
      after = files_on_disk()
      if result.exit_code != 0 and before.any((name, bytes) => after.get(name) != bytes) {
        expect result.exit_code == 2 and result.stderr.ends_with(mixed_warning)
        mixed += 1
      }

      failing += stride
    }

    expect mixed > 0
  })
}

test "a disk that fills after 200 builds leaves old and new ones, with a warning" with scenarios {
  with_tool(() => {
    write_old_builds(450)
    main_host().edit_disk(disk => { disk.free_bytes = 2500 })
    result = run_command("build p.asm t -o out")
    expect read_file("out/g1.tbc") != "old" and read_file("out/g450.tbc") == "old"
    expect result.exit_code == 2 and result.stderr.ends_with(mixed_warning)
  })
}
