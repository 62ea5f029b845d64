// `where`, which leads from places in a build back to the program.
import io
import random
import server/scenarios { run_command, write_file }
import ../assembly
import ../bytecode { Op, Position }
import ../image
import ../main { build_lines, failure, files_on_disk, printed, unhandled, with_tool }
import ../samples
import ../source { Source }
import ../twins
import ./programs { build_spare, build_voids, spare_program }

test "where leads from a build's error back to the program, and writes nothing" with scenarios {
  with_tool(() => {
    build_spare()
    before = files_on_disk()
    expect run_command("run p.asm 12 4") == unhandled(1, ["p.asm:10 in spare", "p.asm:4 in main"])
    expect run_command("run out/old.tbc 12 4")
      == unhandled(1, ["2:0 in f2", "1:8 in f1", "0:7 in main"])
    expect run_command("where p.asm t.table out/old.tbc 2:0 1:8 0:7 0:11")
      == printed(["helper rem", "p.asm:10 in spare", "p.asm:4 in main", "p.asm:5 in main"])
    expect run_command("where out/new.tbc t.table out/old.tbc 1:8 0:4 0:7 1:8")
      == printed(["1:6 in f1", "0:4 in main", "0:4 in main", "1:6 in f1"])
    expect files_on_disk() == before
  })
}

test "where takes only the very file that the program and the table build" with scenarios {
  with_tool(() => {
    build_spare()
    write_file("edited.asm", spare_program.replace("rem r0, r1, r2", "rem r0, r2, r1"))
    expect run_command("where edited.asm t.table out/old.tbc 1:8")
      == failure(2, "out/old.tbc: this isn't the build of edited.asm with t.table")

    right = io.read("out/old.tbc")
    for wrong in [io.read("out/new.tbc"), concat([right, [0]]), copy right[..48], []] {
      write_file("old.tbc", wrong)
      expect run_command("where p.asm t.table old.tbc 0:0")
        == failure(2, "old.tbc: this isn't the build of p.asm with t.table")
    }

    write_file("old.tbc", right)
    expect run_command("where p.asm t.table old.tbc 0:0") == printed(["p.asm:2 in main"])
  })
}

test "where takes a build only by its generation's name" with scenarios {
  with_tool(() => {
    build_spare()
    for name in ["old", "old.tbc.bak", "older.tbc"] { io.copy_file("out/old.tbc", "out/{name}") }
    for name in ["out/old", "out/old.tbc.bak"] {
      expect run_command("where p.asm t.table {name} 0:0")
        == failure(2, "{name}: a build's name is GENERATION.tbc")
    }

    expect run_command("where p.asm t.table out/older.tbc 0:0")
      == failure(2, "the table has no generation 'older'")
    expect run_command("where p.asm t.table old.tbc 0:0")
      == failure(2, "old.tbc: no such file or folder")
  })
}

test "one bad place stops where from printing any" with scenarios {
  with_tool(() => {
    build_spare()
    command = "where p.asm t.table out/old.tbc"
    for place in ["0:1", "0:13", "0:14", "2:1", "2:11", "3:0", "0:4294967296"] {
      expect run_command("{command} 0:0 {place}")
        == failure(2, "out/old.tbc: no instruction starts at {place}")
    }

    for text in ["0", "0:", ":0", "-1:0", "0:+0", "0:0:0", "p.asm:2", "0:99999999999999999999"] {
      expect run_command("{command} 0:0 {text}")
        == failure(2, "'{text}' isn't a place: expected ROUTINE:OFFSET")
    }

    expect run_command(command).exit_code == 2
  })
}

test "a routine that has moved up keeps its name and places in the program" with scenarios {
  with_tool(() => {
    build_voids()
    expect run_command("where p.asm t.table out/old.tbc 0:7 2:0 2:3")
      == printed(["p.asm:5 in main", "p.asm:19 in double", "p.asm:20 in double"])
    expect run_command("where p.asm t.table out/old.tbc 3:0")
      == failure(2, "out/old.tbc: no instruction starts at 3:0")

    write_file("short.table", "generation old\n  input output li add sub call1 ret neg\n")
    expect run_command("build p.asm short.table -o refused")
      == failure(1, "old: can't build max (instruction 2 of double, p.asm:20): it has no recipe")
  })
}

test "an error in a dropped twin leads back to that twin, by the call that follows it"
    with scenarios {
  program = "input r1; call1 r0 r1 lunch; input r1; call1 r0 r1 dinner; li r0 4"
    + "; routine lunch; call1 r0 r0 drink; routine dinner; call1 r0 r0 drink"
    + "; routine food; div r0 r0 r0; routine drink; div r0 r0 r0"
  with_tool(() => {
    expect build_lines(program, "generation g; input call1 li div").exit_code == 0
    command = "where p.asm t.table out/g.tbc"
    for (input, call, meal, order) in [
      ("0", "0:2", "p.asm:8 in lunch", "p.asm:3 in main"),
      ("1 0", "0:7", "p.asm:10 in dinner", "p.asm:5 in main"),
    ] {
      places: List<Text> = ["p.asm:14 in drink", meal, order]
      expect run_command("run p.asm {input}") == unhandled(1, places)
      expect run_command("run out/g.tbc {input}")
        == unhandled(1, ["2:0 in f2", "1:0 in f1", "{call} in main"])
      expect run_command("{command} 2:0 1:0 {call}") == printed(places)
    }

    // Last, or before anything but a call of one of its twins, a place could be in either.
    for next in ["", "0:7", "0:10", "2:0"] {
      expect run_command("{command} 2:0 {next}").stdout
        .starts_with("p.asm:12 in food, or p.asm:14 in drink\n")
    }
  })
}

test "an error in a twin of the first routine leads back to each of them" with scenarios {
  body = "input r0; div r1 r0 r0; call1 r0 r0 again"
  places: List<Text> = ["p.asm:7 in again", "p.asm:8 in again", "p.asm:4 in main"]
  with_tool(() => {
    expect build_lines("{body}; routine again; {body}", "generation g; input call1 div")
      == printed(["g: 15 bytes, 0 instructions replaced, no helpers, 1 twin dropped"])
    expect run_command("run p.asm 1 1 0") == unhandled(1, places)
    expect run_command("run out/g.tbc 1 1 0")
      == unhandled(1, ["0:2 in main", "0:5 in main", "0:5 in main"])
    expect run_command("where p.asm t.table out/g.tbc 0:2 0:5 0:5") == printed(places)
  })
}

const meals_program = """
  routine main
    input r0
    input r1
    call2 r2, r0, r0, lunch
    call2 r2, r0, r1, dinner
    output r2

  routine lunch
    div r2, r0, r1
    ret r2

  routine dinner
    div r2, r0, r1
    ret r2

  routine late
    div r2, r0, r1
    ret r2
  """

test "a place that could be in any of its twins names them all" with scenarios {
  with_tool(() => {
    write_file("p.asm", meals_program)
    write_file("t.table", "generation old\n  input output call2 div ret\n")
    expect run_command("build p.asm t.table -o out")
      == printed(["old: 28 bytes, 0 instructions replaced, no helpers, 2 twins dropped"])
    expect run_command("where p.asm t.table out/old.tbc 1:0 1:0 0:8 1:3") == printed([
      "p.asm:9 in lunch, or p.asm:13 in dinner, or p.asm:17 in late",
      "p.asm:13 in dinner",
      "p.asm:5 in main",
      "p.asm:10 in lunch, or p.asm:14 in dinner, or p.asm:18 in late",
    ])

    write_file("p.tbc", image.encode(assembly.parse(meals_program)))
    expect run_command("where p.tbc t.table out/old.tbc 1:3")
      == printed(["1:3 in f1, or 2:3 in f2, or 3:3 in f3"])
  })
}

// What `where` should say of one of the program's instructions, going by the program alone.
fn twin_lines(given: Source, position: Position, next: Position?) -> Text {
  routines = given.program.routines
  own = routines[position.routine]
  var named = List
    .filled_by(routines.size, i => i)
    .filter(i => routines[i].code == own.code and routines[i].handlers == own.handlers)
  call = next.map(it => routines[it.routine].code[it.at])
  if call is some(it) and it.op.number is :routine and named.has(it.number) {
    named = [it.number]
  } else if named[0] == 0 {
    named = [0]
  }

  named.map(routine => given.place_in_routine(Position { routine, at: position.at })).join(", or ")
}

test "where names just one twin only if the places show that it's that one" (seed: u32)
    with scenarios {
  var rng = random.new(seed)
  drawn = samples.calling_program(edit rng)
  program = samples.with_copies(edit rng, drawn)
  merged = twins.merge(program)
  offsets = image.load(image.encode(merged.program())).offsets

  // The generation has every instruction, so each keeps its position. Many of these are calls.
  positions = List.filled_by(30, _ => {
    routine = rng.below(program.routines.size)
    code = program.routines[routine].code
    call = code.find_where(it => it.op.number is :routine)
    Position {
      routine,
      at: if call is some(at) and rng.chance(0.5) { at } else { rng.below(code.size) },
    }
  })

  places =
    positions.map(it => "{merged.homes[it.routine]}:{offsets[merged.homes[it.routine]][it.at]}")
  with_tool(() => {
    write_file("p.asm", assembly.print(program))
    write_file("t.table", "generation g\n{Op.all.map(op => op.name).join(" ")}")
    expect run_command("build p.asm t.table -o out").exit_code == 0
    (parsed, lines) = assembly.parse_with_lines(assembly.print(program))
    given = Source { program: parsed, numbering: :lines("p.asm", lines) }
    expect run_command("where p.asm t.table out/g.tbc {places.join(" ")}") == printed(
      List.filled_by(positions.size, i => twin_lines(given, positions[i], positions.get(i + 1)))
    )
  })
}
