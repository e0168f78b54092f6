#!/bin/sh
# Runs each command in README.md's console blocks, and checks that it prints just what's shown.
set -eu

project=$(dirname "$0")/..
mkdir out
ln -s "$PROGRAM" out/tasters
cp -R "$project/examples" .

awk '/^```/ { inside = ($0 == "```console"); next } inside' "$project/README.md" > shown
sed -n 's/^\$ //p' shown > commands
[ -s commands ] || { echo "README.md has no examples"; exit 1; }

while IFS= read -r command; do
  printf '$ %s\n' "$command"
  sh -c "$command" < /dev/null 2>&1 || echo "(exit code $?)"
done < commands > printed

diff shown printed
