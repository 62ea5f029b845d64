// `explain`, which says where a build's bytes go. src/explain.tests has more on each kind of line.
import server/scenarios { run_command }
import ../main { build_lines, failure, files_on_disk, printed, with_tool }
import ../samples { outputs }
import ./programs { build_spare, build_voids, twins_table }

test "explain describes the build of assembly or of bytecode, and writes nothing" with scenarios {
  with_tool(() => {
    build_spare()
    before = files_on_disk()
    expect run_command("explain p.asm t.table old") == printed([
      "old: 49 bytes, 4 instructions replaced, helpers for rem",
      "routine 0, main: 15 bytes",
      "  0:4 p.asm:4 call2: 7 bytes, call2@7, clear@4",
      "routine 1, spare: 16 bytes",
      "  1:0 p.asm:8 rem: 4 bytes, helper rem",
      "  1:4 p.asm:9 rem: 4 bytes, helper rem",
      "  1:8 p.asm:10 rem: 4 bytes, helper rem",
      "routine 2, helper rem: 13 bytes, 3 calls, saves 2 bytes, rem@11",
    ])

    expect run_command("explain out/new.tbc t.table old") == printed([
      "old: 49 bytes, 4 instructions replaced, helpers for rem",
      "routine 0, main: 15 bytes",
      "  0:4 0:4 call2: 7 bytes, call2@7, clear@4",
      "routine 1, f1: 16 bytes",
      "  1:0 1:0 rem: 4 bytes, helper rem",
      "  1:4 1:3 rem: 4 bytes, helper rem",
      "  1:8 1:6 rem: 4 bytes, helper rem",
      "routine 2, helper rem: 13 bytes, 3 calls, saves 2 bytes, rem@11",
    ])

    expect run_command("explain p.asm t.table older")
      == failure(2, "the table has no generation 'older'")
    expect files_on_disk() == before
  })
}

test "explain lists expansions that are empty, and those that borrow" with scenarios {
  program = "input r0; mov r1, r1; check r0, r1; neg r0, r0; {outputs()}"
  table = "generation old; input output li sub push pop;"
    + "; recipe neg d, a; clear zero; sub d, zero, a;"
    + "; recipe clear d; li d, 0;; trusted recipe check a, b"
  with_tool(() => {
    summary = "old: 51 bytes, 3 instructions replaced, no helpers"
    expect build_lines(program, table) == printed([summary])
    expect run_command("explain p.asm t.table old") == printed([
      summary,
      "routine 0, main: 46 bytes",
      "  0:2 p.asm:3 mov: 0 bytes",
      "  0:2 p.asm:4 check: 0 bytes, check@11",
      "  0:2 p.asm:5 neg: 10 bytes, neg@4, clear@8, borrows",
    ])
  })
}

test "explain says that a helper is needed if no register is free" with scenarios {
  table = "generation old; output li sub call1 ret;; recipe neg d, a; li zero, 0; sub d, zero, a"
  with_tool(() => {
    expect build_lines("neg r0, r0; {outputs()}", table).exit_code == 0
    expect run_command("explain p.asm t.table old") == printed([
      "old: 52 bytes, 1 instruction replaced, helpers for neg",
      "routine 0, main: 37 bytes",
      "  0:0 p.asm:2 neg: 3 bytes, helper neg",
      "routine 1, helper neg: 10 bytes, 1 call, needed, neg@4",
    ])
  })
}

test "explain gives a dropped twin no lines, and names it after the kept one" with scenarios {
  with_tool(() => {
    build_voids()
    expect run_command("explain p.asm t.table old") == printed([
      "old: 61 bytes, 2 instructions replaced, no helpers, 1 twin dropped",
      "routine 0, main: 19 bytes",
      "routine 1, void_food: 10 bytes, also for void_drink",
      "  1:0 p.asm:11 neg: 6 bytes, neg@7",
      "routine 2, double: 27 bytes",
      "  2:3 p.asm:20 max: 17 bytes, max@11",
    ])
  })
}

test "explain names several twins, whose labels differ" with scenarios {
  program = "input r1; input r2; call2 r3, r1, r2, lunch; output r3"
    + "; call2 r3, r1, r2, dinner; output r3; call2 r3, r1, r2, late; output r3;"
    + "; routine lunch; jz r1, none; max r2, r0, r1; ret r2; none:; ret r0;"
    + "; routine dinner; jz r1, skip; max r2, r0, r1; ret r2; skip:; ret r0;"
    + "; routine late; jz r1, out; max r2, r0, r1; ret r2; out:; ret r0"
  with_tool(() => {
    expect build_lines(program, twins_table).exit_code == 0
    expect run_command("explain p.asm t.table old") == printed([
      "old: 55 bytes, 1 instruction replaced, no helpers, 2 twins dropped",
      "routine 0, main: 24 bytes",
      "routine 1, lunch: 26 bytes, also for dinner late",
      "  1:3 p.asm:13 max: 17 bytes, max@11",
    ])
  })
}
