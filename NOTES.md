# Notes

## Rules that must always hold
1. A terminal is never given an instruction that it doesn't understand.
2. An expansion never overwrites a value that my program still needs, even one that only an error
   handler reads.
3. A build does what my program does: its jumps land where they did, and each error reaches the
   handler that it did.
4. A missing instruction is replaced by the smallest chain of recipes for that place. Apart from
   README.md's limits, no other choice of registers would make that smaller, or fit where it's
   refused.
5. A helper is in a build only if the file would be larger without it, or couldn't be built. If it's
   the only way to build an instruction, it's used.
6. If recipes are missing or circular, I get no build, and I'm told which instruction it was.
7. A recipe that differs from its instruction in a trial never gets into a build, unless I marked it
   trusted. A right one that ends in time is never called wrong.
8. A build is byte for byte that of my program with all but the first of each set of twins deleted,
   their calls pointed at the kept ones, and nothing more dropped.
9. `where` and `explain` answer only for the very file that my program and table build now.
10. A build's unhandled error, put through `where` with the helpers' lines left out, gives just the
    places that running my program gives. `where` never names just one twin unless the places given
    show that it's that one, or it's the first routine.
11. A failed save leaves my old builds as they were, or tells me that it may not have.

Rules 2, 3 and 10 rest on the recipes being right, which a trusted one may not be, nor one whose
mistake the trials miss.

## Other rules

### Programs and tables
- A line ends at LF, CR or CR LF.
- Names have only a to z, digits and `_`. Bytecode keeps none, so its routines are shown as main,
  f1, f2 and so on. `trusted` is only special just before `recipe`, so it can name a generation.
- A bytecode file that's larger than a terminal's 16 MiB is refused.
- A recipe has at most 15 registers, counting its operands. `ret`, `push` and `pop` can't have a
  recipe or be in one, and a recipe can only call the routine that its own instruction names.

### Trying recipes
- A trial may take exactly 10,000 steps. A call is one step, and reaching the recipe's end is none.
- A recipe may use memory if it puts back what was there, before any call and on every way out, even
  a halt. It can't suppose that memory starts at 0, or that a call leaves memory or the latest error
  alone.
- Wrong recipes are reported only if the program and the table have no syntax error, and before an
  unknown `--only` or a refused build. A line gives at most three prints, calls and changed words
  each, and counts the rest.

### Building
- Twins are found once, in the program as it's given, so building from a build can drop more. The
  first routine can have twins, and so can an empty one, but two that each call themselves aren't
  twins. In bytecode, it doesn't count how many bytes a number or a jump was written in.
- An instruction that the generation has is kept, even if a recipe would be smaller. Any other has
  to be buildable, even if it can never run.
- A circle of recipes isn't an error in itself. It refuses a build only if the program needs an
  instruction that the generation can reach in no other way.
- A build is also refused if a place has no free register, and the generation can't borrow one. That
  takes `push` and `pop`, and `jmp` too for a branch or under a handler.
- A `mov` from a register to itself needs no recipe. It's left out, unless it's the program's own
  and the generation has `mov`.
- Chains are compared with each jump and handler at its shortest size, and each call of a helper as
  if that were the first helper.
- A helper needs one of the calls, and `ret` if it has a result. An instruction with a constant or a
  target gets no helper of its own, though its recipe's steps may.
- Helpers follow the program's own routines, and each may only call those before it. Where recipes
  lead in a circle the smallest goes first, and a helper need only pay in that order.

### Saving
- One refused generation stops them all, so a folder never gets new builds beside a stale one.
- A build never overwrites its own program or table.
- A build leaves nothing in the folder but each chosen generation's file, and what was there before,
  unless it's killed or the disk fails while it saves. That can leave hidden drafts whose names end
  in `.saving~`, which a later build may remove.

### Running and tracing
- `run` prints nothing until the program ends. It gives up after 10 million instructions, or as many
  as `--steps` says, and then lists no places. Reaching a routine's end counts as an instruction.
- A line break or an invalid byte in a file's name is escaped in a place, as in the tool's messages.
- `where` reads BUILD last, so wrong recipes and a refusal are reported even if it's missing. A
  damaged BUILD just isn't the build. No instruction starts at a routine's end.
- In `explain`, `saves` keeps the other helpers, even one that nothing would call any more. It
  leaves out only one that couldn't be built itself, and that alone doesn't make the helper
  `needed`.
- `explain` lists a recipe that comes to no bytes, but none for an idle move, which needs none. A
  place that calls a helper doesn't list what the helper uses or borrows.
