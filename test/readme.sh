#!/bin/sh
# Runs each command that README.md shows with the built program, $PROGRAM, and checks that it prints
# what's shown. It starts in an empty folder.
set -eu

project=$(cd "$(dirname "$0")/.." && pwd)
cp -R "$project/example" example
sed -n '/^```console$/,/^```$/p' "$project/README.md" | grep -v '^```' > shown
sed -n 's|^\$ tmp/main ||p' shown | while read -r arguments; do
  echo "\$ tmp/main $arguments"
  "$PROGRAM" $arguments
done > printed
diff shown printed
