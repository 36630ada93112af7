#!/bin/sh
# Runs src/layout.tests' test of short messages on all 1,024,023 splits into words, and not just the
# tightest. It takes a few minutes. Run it after any change to src/layout, src/plan or src/paper.
set -eu

copy=$(mktemp -d)
trap 'rm -rf "$copy"' EXIT
cd "$(dirname "$0")/.."
cp -R package.stet src "$copy"
grep -q '^const most_long_words = ' src/layout.tests
sed 's/^const most_long_words = .*/const most_long_words = 20/' src/layout.tests > "$copy/src/layout.tests"
cd "$copy"
stet test src/layout.tests --optimized --only "every short message"
