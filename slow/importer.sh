#!/bin/sh
# Proves, releases and runs programs that import the package, as a new user would. An importer
# proves many of the package's claims again, and that can fail although the gate passes.
# Run this from the project's top. Each program takes a minute or more.
set -eu

package=$PWD
scratch=$(mktemp -d)
trap 'rm -rf "$scratch"' EXIT

example() {
  awk -v wanted="$1" '
    /^```/ { inside = $0 == "```stet" && ++seen == wanted; next }
    inside
  ' "$package/README.md"
}

# Releases the program on standard input, and expects it to print $1, given the other arguments.
# Each has an empty cache, since a used one may hold a proof that a new machine wouldn't find.
expect_release() (
  expected=$1
  shift
  cd "$(mktemp -d "$scratch/XXXXXX")"
  tee main.stet
  export STET_CACHE="$PWD/cache"
  stet new app tool empty
  cd app
  stet add "$package" local/digit_detective
  mv ../main.stet src/main.stet
  stet prove
  stet release
  out/main "$@" > ../printed
  printf '%s\n' "$expected" | diff - ../printed
)

first_output='1,234 | 12.50 | -7,000
settled by 12,50'
example 1 | expect_release "$first_output"
example 2 | expect_release '(12,345.60)'
example 3 | expect_release 'Amount | 1234.50 | - | -12.00 | 7000
$'
example 4 | expect_release 'Preis | 1,234.50 € | -$7.00 | 12'

for rule in 'must terminate' 'must only panic explicitly' 'must not panic'; do
  { printf '%s\n\n' "$rule"; example 1; } | expect_release "$first_output"
done

example 1 | awk '{ print } /^fn main/ { print "  claim never panics\n" }' \
  | expect_release "$first_output"

# This makes every public call, on input from outside, and prints every kind of failure.
expect_release 'Weight B.F
Weight B.F kg' ABCDEFGHIJ '1,5 kg' kg Weight <<'END'
must not panic

import local/digit_detective { rewrite }
import local/digit_detective/notations { DigitSet, Notation, common, english }

fn main() {
  [digits, entry, unit, label] = Env.args().map(arg => "{arg}") else return
  target = Notation { ..english, digits: DigitSet.from_text(digits) else return }
  if target.flaw() is some(flaw) { Console.print(flaw.description) }
  for keep_units in [false, true] {
    line = rewrite([label, entry], common, target, [unit], [label], keep_units).texts().join(" ")
      catch failure { "{failure}" }
    Console.print(line)
  }
}
END

echo "Every program is proved and released, and prints what it should."
