#!/bin/sh
# Adds the package to a new program, and proves and runs each of the README's examples there. An
# importer proves some of the package's claims again, and that can fail although the gate passes.
# Two programs that forbid panics are released there too. Run this from the project's top.
set -eu

package=$PWD
scratch=$(mktemp -d)
trap 'rm -rf "$scratch"' EXIT
cd "$scratch"
stet new app tool empty
cd app
stet add "$package" local/digit_detective

example() {
  awk -v wanted="$1" '
    /^```/ { inside = $0 == "```stet" && ++seen == wanted; next }
    inside
  ' "$package/README.md"
}

try_example() {
  example "$1" > src/main.stet
  stet prove
  stet build
  test "$(tmp/main)" = "$2"
}

# Releases the program on standard input, with panics forbidden.
release_strictly() {
  { printf 'must not panic\n\n'; cat; } > src/main.stet
  stet release
}

# This makes every public call, on input from outside, and prints every kind of failure.
release_strictly <<'END'
import local/digit_detective { rewrite }
import local/digit_detective/notations { DigitSet, Notation, common, english }

fn main() {
  [digits, entry, unit, label] = Env.args().map(arg => "{arg}") else return
  target = Notation { ..english, digits: DigitSet.from_text(digits) else return }
  if target.flaw() is some(flaw) { Console.print(flaw.description) }
  for keep_units in [false, true] {
    line = rewrite([label, entry], common, target, [unit], [label], keep_units).texts().join(" ")
      catch failure { "{failure}" }
    Console.print(line)
  }
}
END
test "$(out/main ABCDEFGHIJ '1,5 kg' kg Weight)" = 'Weight B.F
Weight B.F kg'

first_output='1,234 | 12.50 | -7,000
settled by 12,50'
example 1 | release_strictly
test "$(out/main)" = "$first_output"

try_example 1 "$first_output"
try_example 2 '(12,345.60)'
try_example 3 'Amount | 1234.50 | - | -12.00 | 7000
$'
try_example 4 'Preis | 1,234.50 € | -$7.00 | 12'
echo "The examples are proved, and print what the README says. The strict programs are released."
