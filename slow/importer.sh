#!/bin/sh
# Adds the package to an empty project, and proves and runs each of README.md's examples there.
# An importer proves some claims again in its own way, which can fail though the gate passes.
set -eu
package=$(cd "$(dirname "$0")/.." && pwd)
folder=$(mktemp -d)
trap 'rm -rf "$folder"' EXIT
cd "$folder"
awk '/^```/ { is_code = /stet/; count += is_code; next } is_code { print > "example" count }' \
  "$package/README.md"

# A function that builds its list in a loop has failed where the examples passed.
cat > example_loop <<'END'
import random
import odds/rare { Input, Way }

fn squares(values: [F64]) -> List<F64> {
  var severities = List<F64>()
  for value in values { severities.push(value * value) }
  severities
}

fn main() {
  var rng = random.new(1)
  ways = [Way { name: "far out", fails_at: 9.0 }]
  outcome = rare.estimate_ways([Input.normal("x", 0.0, 1.0)], squares, ways, edit rng)
  Console.print("{outcome is :reached(_)}")
}
END

stet new importer tool empty
cd importer
stet add "$package" odds/rare
for example in ../example*; do
  cp "$example" src/main.stet
  stet prove
  stet run src/main.stet
done
