# backport

Rewrites new bytecode for older order terminals. You give it a program, and a table of what each
generation understands, with recipes that express some instructions through others. It chains the
recipes, finds scratch registers, chooses between expanding in place and calling a shared helper,
and writes a build for each generation, with its jumps and handler ranges repaired.

    $ stet build && cp tmp/main tmp/backport && PATH=$PWD/tmp:$PATH
    $ backport build examples/bill.asm examples/terminals.table -o tmp/builds
    gen1: 371 bytes, 14 instructions replaced, helpers for check addc abs mul div percent bxor
    gen2: 331 bytes, 13 instructions replaced, helpers for check addc abs mul div percent
    gen3: 186 bytes, 8 instructions replaced, helpers for check addc percent
    gen4: 109 bytes, 0 instructions replaced, no helpers
    $ backport run tmp/builds/gen1.tbc 4 1250 3 475 2 | paste -s -d " " -
    3450 345 248 3353 838 1
    $ backport show tmp/builds/gen1.tbc    # prints it as assembly

A program may be assembly or bytecode (.tbc). `--only gen2` builds just that generation. `run` uses
a reference terminal that has every instruction, and gives the program the numbers that follow.

If recipes are missing or circular, nothing is written, and the message is like this:

    backport: old: can't build mul (instruction 1 of main, p.asm:2): its recipes are circular (mul -> div -> mul)

The exit code is 1 for a refused build or a run that fails, and 2 for a bad argument or file.

If something in any build's place can't be replaced, such as a folder, a link or a read-only file,
no build is saved. If a save fails for another reason, the old builds are as they were, unless the
message says otherwise:

    backport: out/g252.tbc: the disk is full; some builds may have been replaced, and others not

## Copied routines
Two routines are twins if they have the same instructions in the same order, with the same
registers, constants, jump targets and called routines, and the same handlers in the same order.
Their names, labels, comments and spacing don't count. Calls have to name the very same routine, so
calling two twins doesn't make the callers twins.

A build keeps the first of each set of twins, and the others' calls go to that one. Later routines
move up. The summary counts replaced instructions only in the routines that are kept:

    old: 61 bytes, 2 instructions replaced, no helpers, 1 twin dropped

Places in a build use the build's positions, and names and places in your program stay as it has
them. `show` and `run` take a program just as it is.

## Tracing a build
A place in assembly is `FILE:LINE`. In bytecode it's `ROUTINE:OFFSET`: the routine's position, and
the offset of an instruction's first byte in that routine's code as the file has it, both from 0.

If an error isn't handled, `run` lists the instruction that raised it, and then each call that was
in progress, innermost first. `where` leads from places in a build back to the program:

    $ backport run out/old.tbc 12 4
    backport: the program didn't handle error 1
      at 2:0 in f2
      at 1:8 in f1
      at 0:7 in main
    $ backport where p.asm t.table out/old.tbc 2:0 1:8 0:7
    helper rem
    p.asm:10 in spare
    p.asm:4 in main

All of an expansion belongs to the instruction that it replaces. The build's name has to be
GENERATION.tbc, its bytes just what the program and the table build now, and each place one where an
instruction starts. Otherwise `where` prints no place, and exits with 2.

Twins share their code, so **give `where` an error's places together, in the order that `run` lists
them.** If the next place is a call of one of the twins, it names that twin. Otherwise a place in
the first routine names just that, since a run starts there. Any other names all of its twins, in
your program's order:

    p.asm:9 in lunch, or p.asm:13 in dinner, or p.asm:17 in late

`explain` says where a build's bytes go:

    $ backport explain p.asm t.table old
    old: 49 bytes, 4 instructions replaced, helpers for rem
    routine 0, main: 15 bytes
      0:4 p.asm:4 call2: 7 bytes, call2@7, clear@4
    routine 1, spare: 16 bytes
      1:0 p.asm:8 rem: 4 bytes, helper rem
      1:4 p.asm:9 rem: 4 bytes, helper rem
      1:8 p.asm:10 rem: 4 bytes, helper rem
    routine 2, helper rem: 13 bytes, 3 calls, saves 2 bytes, rem@11

- A routine's bytes include its size field and its handlers. With the header, they make up the file.
- A dropped twin has no lines. It's named after the one that's kept, as in
  `routine 1, lunch: 26 bytes, also for dinner late`.
- A replaced instruction has its place in the build, its place in the program, and its bytes of
  code. Then come the recipes that it uses, each with its line in the table, and the helpers that it
  calls, in order of first use. Last comes `borrows`, if it pushes a register.
- A helper has the number of instructions that call it, how much larger the file would be with just
  the other helpers, and what its body uses. It's `needed` if that file can't be built or is too
  large for a terminal.

Neither command writes a file. Both treat bad files, wrong recipes and refusals as `build --only`
does.

## Programs
    routine main
      handle start, end, failed   # An error from start up to end goes to failed.
    start:
      input r1
      neg r1, r1
      output r1
    end:
      halt
    failed:
      caught r0
      output r0

A run starts in the first routine. Each call has its own stack, and its own registers r0 to r15,
which hold 32-bit signed numbers and start at 0. Reaching a routine's end returns 0. An error goes
to the first handler that covers its instruction, or else is raised again at the call. An
instruction that fails doesn't write its result. src/image.stet describes the file format.

Below, `d` is the result's register, `a`, `b` and `c` are read, and `k` is a constant.

| Instructions | What they do |
|-|-|
| `li d k`, `clear d`, `mov d a`, `nop` | Set d to k, 0 or a, or do nothing |
| `add sub mul d a b`, `addi muli d a k`, `neg abs d a` | Arithmetic that wraps |
| `madd d a b c`, `percent d a b` | a × b + c, and (a × b + 50) / 100 |
| `div rem d a b` | Division toward 0. Error 1 if b is 0 |
| `addc d a b` | Addition. Error 2 if it overflows |
| `band bor bxor shl shr d a b`, `bnot d a` | Bits. Shifts bring in zeros, and use b's low five bits |
| `lt eq d a b` | 1 if it's so, and otherwise 0 |
| `min max d a b`, `clamp select d a b c` | clamp is min(max(a, b), c). select is b, or c if a is 0 |
| `check a b` | Error 3 unless 0 ≤ a < b |
| `load d a`, `store a b` | The word at address a, of 65,536 that all calls share, or error 3 |
| `input d`, `output a` | The next number in or out. Error 4 if there's no more input |
| `push a`, `pop d` | Error 5 if the stack is empty |
| `jmp L`, `jz jnz a L`, `jlt jge jeq a b L`, `jeqi a k L` | Jump to a label of the same routine |
| `call1 d a F`, `call2 d a b F`, `call3 d a b c F`, `ret a` | Arguments arrive in r0, r1 and r2 |
| `throw a`, `caught d`, `halt` | Raise error a, read the latest error's code, or end the run |

## Tables
    generation old
      halt input output caught li add sub
    generation new
      old neg        # All that old has, and neg.

    recipe neg d, a
      li zero, 0
      sub d, zero, a

A recipe names its instruction's operands. Any other name is a scratch register, and it may have
labels. It can't change its inputs, and has to set a register before reading it, though `sub t, t, t`
and `bxor t, t, t` may clear one. You needn't care whether `d` is also `a`, or what a handler needs.
An instruction may have several recipes, and each place gets the chain that's smallest there. If no
register is free, one is pushed, and popped again on every way out, including errors.

### Choosing registers
A place is never refused or made larger where another choice of registers would fit the same chain,
however deep that is. In a choice, each use of a recipe gives each of its names one register,
borrows any registers from its start to its end, and leaves its result in the instruction's own
register, even if nothing reads it. If the result had to be built elsewhere, that takes a `mov`.

These limits remain:
- **A register that one way out needs may be kept on all of them.** With r15 read only by the
  handler and no other register free, `rem r0, r0, r2` borrows, or is refused without `push`.
- **A recipe's own `mov` may not be made idle.** It isn't if its source is needed afterward, and may
  not be in a chain that needs no added `mov` or `push`.
- A recipe with a step that can never run may miss its best choice, if that step is replaced too.
- A helper's own code always makes its result in a register apart from its inputs.

### Wrong recipes
`build` first tries every recipe on the reference terminal, even one that no build needs. If any
differs from its instruction, nothing is written, the exit code is 2, and each gets one line:

    backport: t.table:9: this recipe for jnz is wrong: with a = 1, it goes on, but jnz jumps

- The inputs and the constant take every combination of 0, 1, -1, 2, 7, -7, 31, 32, 100, 65535,
  65536, 2147483647 and -2147483648, so a table always gets the same verdict.
- If an instruction takes one or two values, counting its constant, they then take every combination
  of 40 numbers: those 13, and the rest from -16 to 16.
- `input`, `load`, `caught` and calls each answer with each of the 13 too, though not in every
  combination with each other. They're also tried with no more input, and with a call that fails.
- A trial compares the result, the way out and its error, what's printed, read and left in memory,
  and each call's r0, r1 and r2. One that hasn't ended after 10,000 steps counts as wrong.

**Samples can miss a mistake.** A recipe that's wrong only for other values can still spoil a build.

A recipe that begins `trusted recipe` isn't tried, and is otherwise like any other. Use that for a
deliberate one, such as an empty `trusted recipe check a, b`, or a right one that's very slow.
**Nothing is promised about what a trusted recipe does.** If it's wrong, the build may not do what
the program does, and that goes for every recipe that has its instruction as a step, since those are
tried with the real one. If it raises an error where its instruction never could, or runs past the
end of a `jmp`, `throw` or `halt`, needed registers may be overwritten too. The build still has only
its generation's instructions.

## How sure it is
The numbers are those of the rules in NOTES.md. The proofs are about calls that return, and start
from the program and the table as they were read. Reading their text is only tested. Twins are
dropped first, so in the proofs of rules 1 to 11 the program is the one without them.

**1. Only supported instructions.** It's proved that a terminal which loads a generation's build
finds only that generation's instructions, helpers included. The terminal here is the reference one.
It's also proved that the tool changes the disk only by making the chosen folder, by starting saves
that it never finishes, and by having Stet's library save one batch of files there, and that the
batch has GENERATION.tbc for each generation that was built, and no other name. The proof follows
each build's bytes as far as `stage_file` in src/main.stet, but can't see into the closure that
hands them to the library. So it's only tested that each file gets just those bytes, that the
library leaves nothing else behind, and that the file does load. That test compares the whole disk
after a build. A build that's killed while it saves can leave the library's hidden drafts, as
NOTES.md says.

**2. Needed values are kept.** Each of these is proved:
- Every register that some path goes on to read is known to be needed, even if only a handler reads
  it.
- On every path through a recipe that's been fitted to a place, a needed register is left alone, or
  is pushed first and popped on the way out. That covers jumps out and errors.
- No step of a recipe overwrites an input, a scratch value or a result that's still to be read.
- Each step is told all that's needed after it, so the same holds when it's replaced in turn.

Writing those steps into the build is only tested: their registers, their jumps, the handlers that
pop a register after an error, and the move that puts a result in place. So is the list of the
registers that each instruction reads.

The proofs suppose that a recipe fails and jumps only where its instruction can. So they don't cover
one that raises an error where its instruction never could, or one for `jmp`, `throw` or `halt` that
runs past its own end. Such a recipe is refused if a trial shows that, unless it's trusted.

**3. A build does what the program does.** It's proved that a file which loads has the instructions,
jump targets and handler ranges that were encoded. Repairing those around expansions is only tested.
Builds of random programs print what the program does and end with the same error, with the
example's recipes and with random ones. Many leave no register free, and their generations may lack
`mov`, `jmp`, `jz`, `li`, `push` or `pop`.

**4. The smallest chain.** The tool lists ways to expand each place, searches that list, and adds to
it wherever other registers would do better. It's proved that the search picks the smallest on the
final list, at every depth, and finds one if any on it can be built. That the list has every recipe
and the best registers, with their bytes rightly counted, is only tested, and so is that jumps are
as short as they can be.

Chains of up to eight short random recipes are compared with a model that tries every register for
every name, with moves, borrowing, handlers and any set of helpers. Those recipes can jump out, but
have no labels of their own.

**5. Helpers pay.** It's proved that without any one helper, or without them all, the tool either
can't build the program or finds that the file would be larger. It may go by an estimate of that
file's size. That the estimate is never too high, and that the build has just the helpers that are
reported, is only tested. Files are also compared with the model's sizes, where there are no jumps
or handlers, and with builds for a generation that can't call. The proof keeps the helpers in the
tool's order. That no other order does better, if the recipes have no circle, is only tested.

**6. Refusals.** It's proved that a build which is refused for its recipes names at least one
instruction, that the program has it at that place, and that the generation lacks it. If it gives a
chain, each link is a step of a recipe for the one before, no recipes can express any link, and the
last really has no recipe or repeats. If it blames registers, it's proved that no recipe is missing,
but not that the registers really run out (see 4). It's also proved that nothing is saved unless
every generation has a build.

The rest is only tested: the message's text, with its routine and its line or offset, and that every
instruction which is out of reach is named. So is that a build is refused just where the model of 4
finds no chain, and never if the recipes are complete and the generation has `mov`, `push`, `pop`
and `jmp`.

**7 and 8. Wrong recipes.** It's proved that nothing is built unless each recipe is trusted or
matches its instruction in all of its trials, and that a recipe is called wrong only if it isn't
trusted and differs in one. The trials themselves are only tested: that they have every combination
above, that they see just what a program could, and where they give up. For that, recipes with
random slips are also run in whole programs, and have to be refused just if one prints or ends
differently. The messages, their order and the exit code are only tested too.

**9 and 14. Errors lead back.** It's proved that a build's instructions are shared out in order
among the program's, with none left over, and that one which is kept gets only itself. When `where`
finds one of the program's instructions, it's proved to be the one whose share has that place. The
routines that it could be in are proved to be all of its twins, unless the caller calls one of them
or they include the first routine, and then just that one. The rule itself is only tested, as are
taking the next place as the caller, the printed line and its order, the places that `run` lists,
the lines of assembly and the helpers' names. Random programs and their builds are run until they
fail, in nested calls, twins and helpers, and have to give the same places.

**10 and 11. The very file.** It's proved that `explain` is handed the build of the generation that
you named, made by the same function as `build`'s, with the plan that those bytes were written from.
Its offsets and routine sizes come from reading those bytes back, and are proved to be the file's.
(For a file from elsewhere whose numbers are padded, offsets are only tested.) It's proved that
`where` prints nothing on standard output unless BUILD had just the bytes that it built, and that
neither command writes a file. Taking the generation from BUILD's name is only tested, and so are
`explain`'s lines. Those of random builds have to account for every byte, call and push in the file,
and the lists of recipes and the savings are compared with cases worked by hand.

**12 and 13. Twins.** It's proved that just the first of each set of twins is kept, in order, and
that nothing in those changes but their calls, each of which goes to the routine that it named or to
that one's kept twin. A run starts in the same code, and a program with no twins stays just as it
is. That `build` goes on with the result is only tested, as are the count in the summary and the
names in `explain`. Random programs with copies are compared with deleting those from their text,
and have to run as they did.

**15. Failed saves.** It's proved that nothing is saved until the check of the builds' places has
passed. That the check finds what's in the way is only tested, with up to 450 builds and 90 MB. So
is the warning, by failing a save's changes to the disk one at a time.

It's also proved that no damaged bytecode file can crash the decoder. The 16 MiB limit is checked on
every build, and tested with the built tool.

A still smaller build may exist. The set of helpers comes from adding or removing one at a time, and
NOTES.md says where their order can cost bytes.

On four cores, a million instructions build for four generations in 2 seconds, and a program that
fills a terminal's 16 MiB in 6 seconds and 750 MB. Tables cost more: 1,000 long recipes that all
lead to each other took 43 seconds. Choosing a recipe's registers can take time that's exponential
in its names: one that passes a value among 13 names at random, by 1,000 steps that are all
replaced, took 9 seconds. Two odd inputs take time that grows with the square of their size: 80,000
jumps crafted to push each other out of range in turn took 33 seconds to build, and 100,000 errors
among as many handlers in one routine took 4 seconds to `run`. Trying the example's recipes takes
about 7 milliseconds. The slowest recipe to try, one for `call3` that always takes 10,000 steps,
took 3 seconds. For a build of 16 MiB and 3 million instructions, `where` took 2 seconds and
`explain` 3, each in 430 MB. `explain` may build the program again for each helper. Looking for
twins among 2.4 million different routines took half a second.
