#!/bin/sh
# Adds the package to a new program, and proves and runs the README's example there. An importer
# gets no saved proofs, so this fails if a claim that a guard needs takes too long a search.
set -e
package=$(pwd)
program=$(mktemp -d)
trap 'rm -rf "$program"' EXIT
cd "$program"
stet new . tool empty > /dev/null
rm -f src/main.tests
sed -n '/^```stet/,/^```$/p' "$package/README.md" | grep -v '^```' > src/main.stet
stet add "$package" metrics/floatstream
stet prove --fresh
stet run src/main.stet > printed
printf '[20.5, 20.75]\n[21]\n7ff0000000000002\n' | diff - printed
