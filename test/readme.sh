#!/bin/sh
# Runs each command that README.md shows after a $, and expects the lines that it shows below it.
set -eu

project=$(dirname "$0")/..
mkdir examples tmp
cp "$project"/examples/* examples
backport() { "$PROGRAM" "$@"; }

awk '/^[^ ]/ { shown = 0 } /^    \$ / { shown = 1 } shown && NF { print substr($0, 5) }' \
  "$project/README.md" > expected
grep -q '^\$ backport where' expected

sed -n 's/^\$ //p' expected | while read -r command; do
  echo "\$ $command"
  eval "$command" 2>&1 || true  # Some of them show a failure.
done | grep . | diff expected -
