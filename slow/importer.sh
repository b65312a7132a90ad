#!/bin/sh
# Adds the package to a new program, and proves and runs the README's examples there. An importer
# gets no saved proofs, so this fails if a claim that a guard needs takes too long a search.
set -e
package=$(pwd)
program=$(mktemp -d)
trap 'rm -rf "$program"' EXIT
cd "$program"
stet new . tool empty > /dev/null
rm -f src/main.tests
example() {
  awk -v wanted="$1" '/^```/ { inside = /stet/ && ++seen == wanted; next } inside' "$package/README.md"
}

example 1 > src/main.stet
stet add "$package" metrics/floatstream
stet needs src/main.stet --fix
stet prove --fresh
stet run src/main.stet > printed
printf '[20.5, 20.75]\n[21, 21.25]\n' | diff - printed

# The recorder is the demo's. It's stopped after each first reading, and has to carry on. Each
# run begins its log with a whole save, of 53 bytes and then 71, and adds an update of 32.
example 2 > src/main.stet
sed -n '/^const/,$p' "$package/demo/recorder.stet" > demo_body
sed -n '/^const/,$p' src/main.stet | diff demo_body -
stet needs src/main.stet --fix
stet prove
stet build src/main.stet -o recorder
for size in 85 103; do
  timeout 3 ./recorder || test $? = 124
  test "$(wc -c < load/log)" = $size
done
