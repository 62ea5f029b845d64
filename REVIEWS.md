# Reviews

## 2027-01-07, a second look, at 0abcd29
No new bug. The code hasn't changed since the review below, so its bug is still open. I looked at
other tables, trusted recipes, the choice of helpers, and odd text and arguments.

### For the owner to decide
README.md names both of these gaps.
- **One wrong word in the example's own table passes the samples, and spoils a division.** In line
  153 of examples/terminals.table, change `jge sign, zero, done` to `jge sign, t, done`. The table
  is accepted, and gen1's build of `div` makes -8 / 4 into 2, not -2. It's rare: of about 2,100
  small slips in that table, it's the only one that was accepted and gave a wrong answer. But the
  `shl` slip below gets through too. Should the samples have more small numbers, such as 4 and -8?
- **The set of helpers isn't always the best, but it costs little.** With the example's table, I
  compared 12,000 builds of small programs with a copy of the tool that tries every set of up to ten
  helpers. 24 were larger, each by 1 byte. With other tables, taking recipes away made 10 of 5,300
  builds smaller, by up to 7 bytes, as where two `rem`s call a `div` helper and a `rem` helper would
  be better. I'd leave this as it is.

Neither page says that `run` prints nothing until the program ends. That only matters with a large
`--steps`: a loop that prints took 785 MB for 400 million steps.

### What I tried
- 13,500 random programs with the example's recipes and some 65 more right ones, which lead in
  circles, use memory, have steps that can fail, or stand in for `mov`, `jmp`, `jz` and `li`. About
  5,300 built. Each had only supported instructions, and printed and ended as `run` did on its
  program. 5,500 unhandled errors led back through `where`.
- Renaming those programs' registers never changed a build's size. Shuffling the recipes changed 8
  builds, by 1 byte each. No program that used four registers or fewer was refused for registers.
- 4,000 tables of trusted nonsense, with empty recipes, loops and up to 15 registers, and 2,000
  copies of the example with a few words swapped or odd characters put in. Nothing panicked,
  `explain` added up, and `show` of a build built the same bytes again, unless it had twins.
- Numbers, places and `--steps` at and past their limits, labels and routines named like keywords,
  mixed line ends, and generation names as long as a file's may be.
- Output folders with line breaks, invalid bytes or `..` in their names, or behind a link. No input
  was overwritten. A rebuild kept a file's mode, and a limit on file size left the old set whole.
- A million random instructions in 16,380 routines built in 5 seconds, and were explained in 10.
  Recipes of 3,000 steps took 4 seconds with a program of 100,000 instructions.

## 2027-01-07, at c394536
One bug, which costs bytes or a build. No build from right recipes gave a wrong answer.

### Bug: a build is refused, or borrows, though a free register is enough
t.table, whose recipes are both right:

    generation bare
      input output li add sub
    generation stack
      bare push pop
    generation moves
      bare mov
    recipe neg d, a
      li d, 0
      sub d, d, a
    recipe bnot d, a
      neg t, a
      li m, -1
      add d, t, m

p.asm, which leaves just r15 free:

    { printf 'routine main\n input r0\n bnot r0, r0\n'; seq -f ' output r%g' 0 14; } > p.asm
    backport build p.asm t.table -o out --only bare    # and then stack, and moves

**The right answer** is 51 bytes for each generation. The two recipes chain in 12 bytes, with `t` in
r15 and `m` in r0, and overwrite nothing that's needed:

    li r15, 0
    sub r15, r15, r0
    li r0, -1
    add r0, r15, r0

With `bnot` written out that way by hand, all three build in 51 bytes, and `bare` prints what p.asm
does. SPEC.md asks for the smallest expansion, and so does rule 4. NOTES.md refuses a build for its
registers, and README.md pushes one, only where none is free.

**What it did:**
- `bare` is refused with exit code 1, which without `--only` stops every generation: `can't build
  bnot (instruction 2 of main, p.asm:3): its recipes would overwrite a value that's still needed
  (the generation lacks mov, push, pop, jmp)`.
- `stack` has 55 bytes. It pushes and pops r1.
- `moves` has 53 bytes, with a `mov r0, r15`. NOTES.md's line on a `mov` that may stay could excuse
  this one, but not the other two.

With r14 free too, `bare` gets the 12 bytes.

### For the owner to decide
README.md or NOTES.md names each of these gaps. I tried them, and they could hurt.
- **A slip in a recipe can pass the samples.** Write `shl` in five stages that multiply by 2, 4, 16,
  256 and 65536 if b has bit 1, 2, 4, 8 or 16, but have the last test 8 again. It's accepted, and
  the build makes 1 << 8 into 16777216 and 1 << 16 into 1. No sample has just one of those two bits.
  Should the samples have 8 and 16, or should there be more of them?
- **A build doesn't say that it used a trusted recipe.** With the example's `percent` trusted and
  its 50 changed to 49, the summary is as before, and gen1 charges 1220 for `1 1255 1`, not 1219.
- **`where` names the wrong twin without a warning,** if it's given a place without its caller. An
  error in `dinner` at 1:0 comes back as a line of `lunch`. This is NOTES.md's open question.
- **A failed save can leave old and new builds together.** With 250 generations and a folder in the
  place of the 241st file, 200 builds were new and 49 old. The message names only the folder. It
  takes over 200 files or 64 MiB, so four generations are safe from it.
- **A register that only a handler reads can cost a build.** NOTES.md's `rem r0, r0, r2` is refused
  without `push`, as it says.

NOTES.md is out of date on one harmless point. It says that a killed build's `.saving~` drafts stay,
but the next build removed them. It left alone the files that I'd given similar names.

### What I tried
- 23,000 random programs with twins, handlers and few free registers, on random generations. About
  16,800 built. Their output and errors matched an interpreter of my own wherever that ended within
  3,000 steps, and 2,700 unhandled errors led back through `where`. Builds had only supported
  instructions, matched deleting the twins by hand, and had the bytes that `explain` counted.
- A bytecode file cut short at every length, and with 1,500 single bytes changed. Nothing panicked.
- A build onto its own input, directly and through links and /dev/stdin. A folder or a pipe in a
  build's place, a full standard output, `show` piped into `run` and `build`, several builds into
  one folder at once, and a kill while saving.
- 800,000 mixed instructions, 200,000 nested handlers, 200,000 nearly equal routines, endless
  recursion, and recipes of 15 registers that chain. None took over 4 seconds.
