#!/bin/sh
# Runs the built program, $PROGRAM, in an empty folder.
set -eu

printf 'routine main\n  halt\n' > halt.asm
"$PROGRAM" show halt.asm | diff halt.asm -
