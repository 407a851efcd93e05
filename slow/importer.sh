#!/bin/sh
# Adds the package to an empty project, and proves and runs each of README.md's examples there.
# They have to print what README.md shows.
# An importer proves some claims again in its own way, which can fail though the gate passes.
set -eu
package=$(cd "$(dirname "$0")/.." && pwd)
folder=$(mktemp -d)
trap 'rm -rf "$folder"' EXIT
cd "$folder"
awk '
  /^```/ { count += /stet/; file = /stet/ ? "example" : /text/ ? "expected" : ""; next }
  file { print > (file count) }
' "$package/README.md"

# A function that builds its list in a loop has failed where the examples passed.
cat > example_loop <<'END'
import random
import odds/rare { Input, Way }

fn squares(values: [F64]) -> List<F64> {
  var severities = List<F64>()
  for value in values { severities.push(value * value) }
  severities
}

fn main() {
  var rng = random.new(1)
  ways = [Way { name: "far out", fails_at: 9.0 }]
  outcome = rare.estimate_ways([Input.normal("x", 0.0, 1.0)], squares, ways, edit rng)
  Console.print("{outcome is :reached(_)}")
}
END

# The claims about the limit have to hold for a function that makes an estimate of its own.
cat > example_limit <<'END'
import random
import odds/rare { Input, Options }

fn main() {
  inputs = [Input.normal("x", 0.0, 1.0)]
  options = Options { batch_size: 100, max_calls: 300 }
  var rng = random.new(1), calls = 0
  outcome = rare.estimate(inputs, x => {
    calls += 1
    var inner_rng = random.new(2)
    inner = rare.estimate(inputs, y => x[0] + y[0], 9.0, edit inner_rng, options)
    if inner is :out_of_calls(some(report)) { report.last_level().threshold } else { 9.0 }
  }, 50.0, edit rng, options)

  Console.print("{outcome is :out_of_calls(_)} after {calls} calls")
}
END

stet new importer tool empty
cd importer
stet add "$package" odds/rare
for example in ../example*; do
  cp "$example" src/main.stet
  stet prove
  stet run src/main.stet > ../printed
  cat ../printed
  expected="../expected${example#../example}"
  if [ -f "$expected" ]; then diff "$expected" ../printed; fi
done
