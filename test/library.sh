#!/bin/sh
# Adds the library to another Stet program, and runs the README's example there. It starts in an
# empty folder.
set -eu

project=$(cd "$(dirname "$0")/.." && pwd)
stet new caller tool empty > /dev/null
cd caller
stet add "$project" lab/drivequal
sed -n '/^```stet$/,/^```$/p' "$project/README.md" | grep -v '^```' > src/main.stet
[ "$(stet run src/main.stet)" = "blocked 140.00" ]
