# Notes

## Open questions
SPEC.md is a brief, so the bytecode, its file format and the table's syntax were all decided here.
These choices are the ones that the owner may want otherwise.

- **Does one refused generation stop the others?** It does. Nothing is written, so a folder never
  gets new builds beside a stale one.
- **Is a circle of recipes an error in itself?** No. It refuses a build only if the program needs
  an instruction that the generation can reach in no other way.
- **What if an instruction can be built with a helper, but not in place?** The helper is used,
  since there's no smaller build without it.

## Rules that must always hold
1. A terminal is never given an instruction that it doesn't understand.
2. An expansion never overwrites a value that my program still needs, even one that only an error
   handler reads.
3. A build does what my program does: its jumps land where they did, and each error reaches the
   handler that it did.
4. A missing instruction is replaced by the smallest chain of recipes for that place.
5. A helper is in a build only if the file would be larger without it.
6. If recipes are missing or circular, I get no build, and I'm told which instruction it was.
