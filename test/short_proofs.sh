#!/bin/sh
# Every claim has to be proved from the source alone, by the ordinary search. An importer proves
# many of them again, without proofs/ or the longer search, and can't be released if one fails.
# This takes a second after `stet prove`, whose cache records which search found each proof.
set -eu

scratch=$(mktemp -d)
trap 'rm -rf "$scratch"' EXIT
cp -R ./*.stet src tests "$scratch"
cd "$scratch"

if ! stet prove > report 2>&1 || grep -q 'longer search' report; then
  cat report
  echo "A program that imports the package may not be releasable. Add a step to that proof."
  exit 1
fi
