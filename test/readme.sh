#!/bin/sh
# Runs each command in README.md's console blocks, and checks that it prints just what's shown.
set -eu

project=$(cd "$(dirname "$0")/.." && pwd)
mkdir tmp
ln -s "$PROGRAM" tmp/deadlink
ln -s "$project/sample" sample

awk '/^```/ { is_shown = $0 == "```console"; next } is_shown' "$project/README.md" > shown
sed -n 's/^\$ //p' shown > commands
[ -s commands ]

while IFS= read -r command; do
  printf '$ %s\n' "$command"
  sh -c "$command" < /dev/null 2>&1 || echo "exited with $?"
done < commands > printed

diff shown printed
