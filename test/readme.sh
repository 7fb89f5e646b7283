#!/bin/sh
# Runs the commands that README.md shows after a `$`, and expects the output that it shows.
set -eu

project=$(dirname "$0")/..
ln -s "$PROGRAM" reclist
mkdir examples
cp "$project"/examples/* examples

awk '/^```$/ { shown = 0 } shown; /^```console$/ { shown = 1 }' "$project/README.md" > shown
sed -n 's/^\$ //p' shown > commands
[ -s commands ]

while IFS= read -r command; do
  printf '$ %s\n' "$command"
  sh -c "$command" < /dev/null 2>&1
done < commands > printed
diff shown printed
