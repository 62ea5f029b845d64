# Notes

## Open questions
SPEC.md is a brief, so the bytecode, its file format and the table's syntax were all decided here.

"Another choice of registers" is taken to give each of a recipe's names one register throughout. So
`li d, 0` and `sub d, d, a` still take a `mov` for `neg r0, r0`, though moving `d` between registers
would avoid it. Should a name be able to move?

Besides the two limits that were allowed, README.md lists two rare ones: a recipe's step that can
never run, and the register of a helper's result. May those stay?

## Rules that must always hold
1. A terminal is never given an instruction that it doesn't understand.
2. An expansion never overwrites a value that my program still needs, even one that only an error
   handler reads.
3. A build does what my program does: its jumps land where they did, and each error reaches the
   handler that it did.
4. A missing instruction is replaced by the smallest chain of recipes for that place. Apart from
   README.md's limits, no other choice of registers would make that smaller, or fit where it's
   refused.
5. A helper is in a build only if the file would be larger without it, or couldn't be built.
6. If recipes are missing or circular, I get no build, and I'm told which instruction it was.
7. A recipe that differs from its instruction in a trial never gets into a build, unless I marked it
   trusted.
8. A right recipe that ends in time is never called wrong.
9. A build's unhandled error, put through `where` with the helpers' lines left out, gives just the
   places that running my program gives.
10. `explain` describes the very file that `build` writes.
11. `where` answers only for a file that's exactly what my program and table build now.
12. A build keeps just the first of each set of twins. It's byte for byte the build of my program
    with the others deleted, their calls pointed at the kept ones, and nothing more dropped.
13. A program with no twins is built just as it is.
14. `where` never names just one twin unless the places given show that it's that one, or it's the
    first routine.
15. A failed save leaves my old builds as they were, or tells me that it may not have.

Rules 2, 3 and 9 rest on the recipes being right, which a trusted one may not be, nor one whose
mistake the trials miss.

## Other rules
- A terminal holds 16 MiB. A larger build is refused, and so is a larger bytecode file.
- Twins are found once, in the program as it's given. Routines that only become alike when their
  calls are redirected both stay, so building from a build can drop more. Two that each call
  themselves aren't twins.
- The first routine can have twins, and so can an empty one. In bytecode, it doesn't count how many
  bytes a number or a jump was written in.
- An instruction that the generation has is kept, even if a recipe would be smaller.
- Every instruction has to be buildable, even one that can never run.
- One refused generation stops them all, so a folder never gets new builds beside a stale one.
- A circle of recipes isn't an error in itself. It refuses a build only if the program needs an
  instruction that the generation can reach in no other way.
- A helper is used if it's the only way to build an instruction.
- A `mov` from a register to itself needs no recipe. It's left out, unless it's the program's own
  and the generation has `mov`.
- Chains are compared with each jump and handler at its shortest size, and each call of a helper
  as if that were the first helper.
- A build is also refused if a place has no free register, and the generation can't borrow one. That
  takes `push` and `pop`, and `jmp` too for a branch or under a handler.
- A recipe's trial may take exactly 10,000 steps. A call is one step, and reaching the recipe's end
  is none.
- A recipe may use memory if it puts back what was there, before any call and on every way out, even
  a halt. It can't suppose that memory starts at 0, or that a call leaves memory or the latest error
  alone.
- Wrong recipes are reported only if the program and the table have no syntax error, and before an
  unknown `--only` or a refused build. A line gives at most three prints, calls and changed words
  each, and counts the rest.
- `trusted` is only special just before `recipe`, so a generation may have that name.
- A recipe has at most 15 registers, counting its operands. `ret`, `push` and `pop` can't have a
  recipe or be in one, and a recipe can only call the routine that its own instruction names.
- A helper needs one of the calls, and `ret` if it has a result. An instruction with a constant or a
  target gets no helper of its own, though its recipe's steps may. Helpers follow the program's own
  routines.
- A helper may only call those before it, and where recipes lead in a circle the smallest goes
  first. There a helper need only pay in that order. Another may be smaller still without it: in
  random tables full of circles, about one build in 30 that had three helpers or more, by up to 32
  bytes.
- A line of a program or a table ends at LF, CR or CR LF.
- Names have only a to z, digits and `_`. Bytecode keeps none, so its routines are shown as main, f1,
  f2 and so on.
- A build never overwrites its own program or table.
- A save that's killed can leave some builds old and some new, with no message. Building again mends
  that.
- A build leaves nothing in the folder but each chosen generation's file, and what was there before,
  unless it's killed or the disk fails while it saves. That can leave hidden drafts whose names end
  in `.saving~`, which a later build may remove.
- `run` gives up after 10 million instructions, or as many as `--steps` says. Reaching a routine's
  end counts as one.
- A run that gives up lists no places. One that fails lists every call in progress, however many.
- A line break or an invalid byte in a file's name is escaped in a place, as in the tool's messages.
- `where` reads BUILD last, so wrong recipes and a refusal are reported even if it's missing. A
  damaged BUILD just isn't the build. No instruction starts at a routine's end.
- `saves` keeps the other helpers, even one that nothing would call any more. It leaves out only one
  that couldn't be built itself, and that alone doesn't make the helper `needed`.
- `explain` lists a recipe that comes to no bytes, but none for an idle move, which needs none. A
  place that calls a helper doesn't list what the helper uses or borrows.
