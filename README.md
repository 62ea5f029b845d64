# backport

`backport` lets one program run on several generations of order terminal, though the older ones lack
some of its instructions. You give it the program and a table. The table says what each generation
understands, and has recipes that express some instructions through others.

The tool writes a compact build for each generation. It replaces each missing instruction with a
chain of recipes, finds scratch registers for them, and repairs the jumps and error handlers around
them. Where it saves bytes, it puts a chain in a shared helper routine and calls that.

[How sure it is](#how-sure-it-is) says what's proved and what's only tested, and the
[known limits](#known-limits) follow it.

## Building a program
Compile the tool first. Run these, and all the examples below, from the project's top folder.

    stet build
    cp tmp/main tmp/backport
    PATH=$PWD/tmp:$PATH

This builds a program that prints a restaurant bill, for four generations:

    $ backport build examples/bill.asm examples/terminals.table -o tmp/builds
    gen1: 371 bytes, 14 instructions replaced, helpers for check addc abs mul div percent bxor
    gen2: 331 bytes, 13 instructions replaced, helpers for check addc abs mul div percent
    gen3: 186 bytes, 8 instructions replaced, helpers for check addc percent
    gen4: 109 bytes, 0 instructions replaced, no helpers

Each build is saved as GENERATION.tbc, and `--only gen2` would build just that one. A program may be
assembly or bytecode, and `backport show FILE` prints either as assembly.

`run` tries a program or a build on a reference terminal, which has every instruction. The numbers
that follow are the program's input. Here four guests order three of one item and two of another:

    $ backport run tmp/builds/gen1.tbc 4 1250 3 475 2 | paste -s -d " " -
    3450 345 248 3353 838 1

If recipes are missing or circular, the build is refused and nothing is written:

    $ backport build examples/negate.asm examples/circular.table -o tmp/refused
    backport: old: can't build neg (instruction 2 of main, examples/negate.asm:5): its recipes are circular (neg -> sub -> neg)

The exit code is 1 for a refused build or a run that fails, and 2 for a bad argument or file.

If something in any build's place can't be replaced, such as a folder, a link or a read-only file,
no build is saved. If a save fails for another reason, the old builds are as they were, unless the
message ends with "some builds may have been replaced, and others not".

## Programs
This program reads a number and prints its negative:

    $ cat examples/negate.asm
    routine main
      handle start, end, failed  # An error from start up to end goes to failed.
    start:
      input r1
      neg r1, r1
      output r1
    end:
      halt
    failed:
      caught r0
      output r0

A run starts in the first routine. Each call has its own stack, and its own registers r0 to r15,
which hold 32-bit signed numbers and start at 0. Reaching a routine's end returns 0. An error goes
to the first handler that covers its instruction, or else is raised again at the call. An
instruction that fails doesn't write its result. src/image.stet describes the file format.

Below, `d` is the result's register, `a`, `b` and `c` are read, and `k` is a constant.

| Instructions | What they do |
|-|-|
| `li d k`, `clear d`, `mov d a`, `nop` | Set d to k, 0 or a, or do nothing |
| `add sub mul d a b`, `addi muli d a k`, `neg abs d a` | Arithmetic that wraps |
| `madd d a b c`, `percent d a b` | a × b + c, and (a × b + 50) / 100 |
| `div rem d a b` | Division toward 0. Error 1 if b is 0 |
| `addc d a b` | Addition. Error 2 if it overflows |
| `band bor bxor shl shr d a b`, `bnot d a` | Bits. Shifts bring in zeros, and use b's low five bits |
| `lt eq d a b` | 1 if it's so, and otherwise 0 |
| `min max d a b`, `clamp select d a b c` | clamp is min(max(a, b), c). select is b, or c if a is 0 |
| `check a b` | Error 3 unless 0 ≤ a < b |
| `load d a`, `store a b` | The word at address a, of 65,536 that all calls share, or error 3 |
| `input d`, `output a` | The next number in or out. Error 4 if there's no more input |
| `push a`, `pop d` | Error 5 if the stack is empty |
| `jmp L`, `jz jnz a L`, `jlt jge jeq a b L`, `jeqi a k L` | Jump to a label of the same routine |
| `call1 d a F`, `call2 d a b F`, `call3 d a b c F`, `ret a` | Arguments arrive in r0, r1 and r2 |
| `throw a`, `caught d`, `halt` | Raise error a, read the latest error's code, or end the run |

## Tables
This table is enough to build that program for two generations:

    $ cat examples/negate.table
    generation old
      halt input output caught li add sub
    generation new
      old neg  # This has all that old has, and neg.

    recipe neg d, a
      li zero, 0
      sub d, zero, a
    $ backport build examples/negate.asm examples/negate.table -o tmp/negate
    old: 25 bytes, 1 instruction replaced, no helpers
    new: 21 bytes, 0 instructions replaced, no helpers

A recipe names its instruction's operands. Any other name is a scratch register, and it may have
labels. It can't change its inputs, and has to set a register before reading it, though `sub t, t, t`
and `bxor t, t, t` may clear one. You needn't care whether `d` is also `a`, or what a handler needs.
An instruction may have several recipes, and each place gets the chain that's smallest there. If no
register is free, one is pushed, and popped again on every way out, including errors.

### Choosing registers
Apart from the [known limits](#known-limits), a place is never refused or made larger where another
choice of registers would fit the same chain, however deep that is. In a choice, each use of a
recipe gives each of its names one register throughout, borrows any registers from its start to its
end, and leaves its result in the instruction's own register, even if nothing reads it. If the
result had to be built elsewhere, that takes a `mov`.

### Wrong recipes
`build` first tries every recipe on the reference terminal, even one that no build needs. If any
differs from its instruction, nothing is written, the exit code is 2, and each gets one line:

    $ backport build examples/negate.asm examples/wrong.table -o tmp/refused
    backport: examples/wrong.table:5: this recipe for neg is wrong: with a = 1, it sets d to 1, but neg sets d to -1

- The inputs and the constant take every combination of 0, 1, -1, 2, 7, -7, 31, 32, 100, 65535,
  65536, 2147483647 and -2147483648, so a table always gets the same verdict.
- If an instruction takes one or two values, counting its constant, they then take every combination
  of 40 numbers: those 13, and the rest from -16 to 16.
- `input`, `load`, `caught` and calls each answer with each of the 13 too, though not in every
  combination with each other. They're also tried with no more input, and with a call that fails.
- A trial compares the result, the way out and its error, what's printed, read and left in memory,
  and each call's r0, r1 and r2. One that hasn't ended after 10,000 steps counts as wrong.

A recipe that begins `trusted recipe` isn't tried, and is otherwise like any other. Use that for a
deliberate one, such as an empty `trusted recipe check a, b`, or a right one that's very slow.
**Nothing is promised about what a trusted recipe does.** If it's wrong, the build may not do what
the program does, and that goes for every recipe that has its instruction as a step, since those are
tried with the real one. If it raises an error where its instruction never could, or runs past the
end of a `jmp`, `throw` or `halt`, needed registers may be overwritten too. The build still has only
its generation's instructions.

## Copied routines
Two routines are twins if they have the same instructions in the same order, with the same
registers, constants, jump targets and called routines, and the same handlers in the same order.
Their names, labels, comments and spacing don't count. Calls have to name the very same routine, so
calling two twins doesn't make the callers twins.

A build keeps the first of each set of twins, and the others' calls go to that one. Later routines
move up. The summary counts replaced instructions only in the routines that are kept. In this
program, `dinner` is a twin of `lunch`:

    $ backport build examples/split.asm examples/terminals.table -o tmp/split --only gen2
    gen2: 157 bytes, 2 instructions replaced, helpers for abs div, 1 twin dropped

Places in a build use the build's positions, and names and places in your program stay as it has
them. `show` and `run` take a program just as it is.

## Tracing a build
A place in assembly is `FILE:LINE`. In bytecode it's `ROUTINE:OFFSET`: the routine's position, and
the offset of an instruction's first byte in that routine's code as the file has it, both from 0.

If an error isn't handled, `run` lists the instruction that raised it, and then each call that was
in progress, innermost first. `where` leads from places in a build back to the program. Here the
build from above divides dinner's bill among no guests:

    $ backport run tmp/split/gen2.tbc 1000 3 500 0
    333
    1
    backport: the program didn't handle error 1
      at 3:6 in f3
      at 1:0 in f1
      at 0:12 in main
    $ backport where examples/split.asm examples/terminals.table tmp/split/gen2.tbc 3:6 1:0 0:12
    helper div
    examples/split.asm:22 in dinner
    examples/split.asm:12 in main

All of an expansion belongs to the instruction that it replaces. The build's name has to be
GENERATION.tbc, its bytes just what the program and the table build now, and each place one where an
instruction starts. Otherwise `where` prints no place, and exits with 2.

Twins share their code, so **give `where` an error's places together, in the order that `run` lists
them.** If the next place is a call of one of the twins, it names that twin. Otherwise a place in
the first routine names just that, since a run starts there. Any other names all of its twins, in
your program's order:

    $ backport where examples/split.asm examples/terminals.table tmp/split/gen2.tbc 1:0
    examples/split.asm:15 in lunch, or examples/split.asm:22 in dinner

`explain` says where a build's bytes go:

    $ backport explain examples/split.asm examples/terminals.table gen2
    gen2: 157 bytes, 2 instructions replaced, helpers for abs div, 1 twin dropped
    routine 0, main: 18 bytes
    routine 1, lunch: 43 bytes, also for dinner
      1:0 examples/split.asm:15 div: 4 bytes, helper div
      1:6 examples/split.asm:17 rem: 33 bytes, rem@157, helper div, mul@106, clear@23
    routine 2, helper abs: 18 bytes, 2 calls, saves 2 bytes, abs@99, clear@23, jge@232
    routine 3, helper div: 73 bytes, 2 calls, saves 58 bytes, div@129, helper abs, clear@23, jlt@228, jge@232

- A routine's bytes include its size field and its handlers. With the header, they make up the file.
- A dropped twin has no lines. It's named after the one that's kept, following `also for`.
- A replaced instruction has its place in the build, its place in the program, and its bytes of
  code. Then come the recipes that it uses, each with its line in the table, and the helpers that it
  calls, in order of first use. Last comes `borrows`, if it pushes a register.
- A helper has the number of instructions that call it, how much larger the file would be with just
  the other helpers, and what its body uses. It's `needed` if that file can't be built or is too
  large for a terminal.

Neither command writes a file. Both treat bad files, wrong recipes and refusals as `build --only`
does.

## How sure it is
`stet prove` checks the proofs. They start from the program and the table as they were read, and
suppose that the tool doesn't crash or run forever.

**This is proved:**
- If the reference terminal loads a build, it finds only that generation's instructions.
- A recipe that's been fitted to a place leaves each needed register alone or restores it, on every
  way out, provided that it fails and jumps only where its instruction can.
- Of the expansions that the tool has listed for a place, it picks the smallest.
- Without any one helper, the tool can't build the program, or finds or estimates a larger file.
- An instruction that a refusal names really is missing, and so is any recipe that it says is
  missing. A circle that it reports is real too.
- Nothing is built unless every recipe is trusted or passes its trials.
- Dropping twins keeps the first of each set, and changes nothing in those but their calls.
- Nothing is saved unless every chosen generation has a build, and only `build` writes files.
- `where` answers only for a file that has just the bytes that the program and the table build now.
- No damaged bytecode file can crash the decoder.

**This is only tested,** mostly on random programs and against slow models:
- **A build does what your program does.** No proof covers which registers each instruction reads,
  writing the fitted recipes into the build, or repairing the jumps and handlers around them.
- The tool lists every recipe with its best registers, and counts and estimates bytes rightly.
- A refusal names every instruction that can't be built, and blames registers only if they run out.
- The trials cover the values above, and see all that a program could.
- The build is made from the program without its twins, and a terminal can load it.
- Each file gets its build's bytes, and a failed save leaves the old builds or warns you.
- `where` leads back to the right lines, and `explain` accounts for every byte.
- Programs and tables are read as described here, and the messages and exit codes are right.

## Known limits
- **The trials can miss a mistake.** A recipe that's wrong only for other values can spoil a build,
  and so can a trusted one.
- A terminal holds 16 MiB, so a larger build is refused.
- A save that's killed can leave some builds old and some new, with no message. Build again to mend
  that.
- A smaller build may exist, since helpers are added or removed one at a time. Where recipes lead in
  a circle, another order of the helpers can also save bytes.
- The best choice of registers can be missed in four ways:
  - A register that one way out needs may be kept on all of them. With r15 read only by the handler
    and no other register free, `rem r0, r0, r2` borrows, or is refused without `push`.
  - A recipe's own `mov` may not be made idle by giving both of its names one register. It isn't if
    its source is needed afterward, and may not be in a chain that needs no added `mov` or `push`.
  - A recipe with a step that can never run may miss its best choice, if that step is replaced too.
  - A helper's own code always makes its result in a register apart from its inputs.
- The largest programs build in seconds, but odd inputs are slow. Choosing a recipe's registers can
  take time that's exponential in its names, and a thousand long recipes that all lead to each other
  take most of a minute. Time also grows with the square of the size for jumps that push each other
  out of range in turn, and for a `run` that raises many errors among many handlers.

## Finding your way in the code
- src/main.stet has the commands. A build goes through the modules twins, build, plan, chains,
  rewrite, image and save. The top of src/refit.stet says how registers are chosen.
- `stet test --scripts` runs the tests. Each module's are beside it, and the commands' are in
  src/commands. The top of each src/*_model.tests says what that model catches.
- NOTES.md has the rules that must always hold, and the finer ones that this page leaves out.
