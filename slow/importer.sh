#!/bin/sh
# Adds the package to an empty project, and proves and runs each of README.md's examples there.
# An importer proves some claims again in its own way, which can fail though the gate passes.
set -eu
package=$(cd "$(dirname "$0")/.." && pwd)
folder=$(mktemp -d)
trap 'rm -rf "$folder"' EXIT
cd "$folder"
awk '/^```/ { is_code = /stet/; count += is_code; next } is_code { print > "example" count }' \
  "$package/README.md"

stet new importer tool empty
cd importer
stet add "$package" odds/rare
for example in ../example*; do
  cp "$example" src/main.stet
  stet prove
  stet run src/main.stet
done
