#!/bin/sh
# Adds this package to a new program, and then runs and proves the examples in README.md there.
# `stet add` leaves out proofs/found/, so a claim that needs a saved proof would stop its release.
exec "$(dirname "$0")/../test/readme.sh" --prove
