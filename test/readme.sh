#!/bin/sh
# Runs README.md's commands in an empty folder, with each of its examples, and expects the output
# that follows the example. With --prove, it proves each one too.
set -e
package=$(cd "$(dirname "$0")/.." && pwd)
program=$(mktemp -d)
trap 'rm -rf "$program"' EXIT
cd "$program"

# Prints README.md's Nth block in a language.
block() {
  awk -v fence="\`\`\`$1" -v n="$2" \
    '/^```/ { inside = ($0 == fence && ++seen == n); next } inside' "$package/README.md"
}

PLANES=$package sh -ec "$(block sh 1)"
for n in 1 2 3; do
  block stet $n > src/main.stet
  sh -ec "$(block sh 2)" > printed.txt
  block text $n | diff - printed.txt

  # A release searches longer than this, so a proof that's near its limit fails here first.
  if [ "$1" = --prove ]; then
    stet prove --fresh --time-limit none
    stet prove deps
  fi
done
