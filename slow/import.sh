#!/bin/sh
# Adds this package to a new program, and then runs and proves the example in README.md there.
# `stet add` leaves out proofs/found/, so a claim that needs a saved proof would stop its release.
set -e
package=$(cd "$(dirname "$0")/.." && pwd)
program=$(mktemp -d)
trap 'rm -rf "$program"' EXIT
cd "$program"

stet new . tool empty
stet add "$package" me/planes
awk '/^```/ { inside = ($0 == "```stet"); next } inside' "$package/README.md" > src/main.stet
test "$(stet run src/main.stet)" = "The film is on overlay 2."

# A release searches longer than this, so a proof that's near its limit fails here first.
stet prove --fresh --time-limit none
stet prove deps
