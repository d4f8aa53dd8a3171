#!/bin/sh
# Runs README.md's examples in turn. Each command has to succeed, and to print what's shown below it.
set -e
ln -s "$PROGRAM" burrows

sed -n 's/^    //p' "$(dirname "$0")/../README.md" > shown
sed -n 's/^\$ //p' shown > commands
test -s commands

while IFS= read -r command; do
  printf '$ %s\n' "$command"
  sh -c "$command" < /dev/null
done < commands > actual

diff shown actual
