#!/bin/sh
# Adds the package to a new program, and proves and runs each of the README's examples there. An
# importer proves some of the package's claims again, and that can fail although the gate passes.
# Run this from the project's top.
set -eu

package=$PWD
scratch=$(mktemp -d)
trap 'rm -rf "$scratch"' EXIT
cd "$scratch"
stet new app tool empty
cd app
stet add "$package" local/digit_detective

try_example() {
  awk -v wanted="$1" '
    /^```/ { inside = $0 == "```stet" && ++seen == wanted; next }
    inside
  ' "$package/README.md" > src/main.stet
  stet prove
  stet build
  test "$(tmp/main)" = "$2"
}

try_example 1 '1,234 | 12.50 | -7,000
settled by 12,50'
try_example 2 '(12,345.60)'
try_example 3 'Amount | 1234.50 | - | -12.00 | 7000
$'
try_example 4 'Preis | 1,234.50 € | -$7.00 | 12'
echo "The examples are proved, and print what the README says."
