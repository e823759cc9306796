#!/bin/sh
# Runs the built program, $PROGRAM, in real time. It starts in an empty folder.
set -eu
example="$(dirname "$0")/../example"

# Runs a command, saves what it prints in the file out, and checks its exit code.
expect_exit() {
  expected_code=$1
  shift
  code=0
  "$@" > out 2>&1 || code=$?
  if [ "$code" != "$expected_code" ]; then
    echo "$*: expected exit code $expected_code, but got $code: $(cat out)"
    exit 1
  fi
}

expect_lines() {
  if [ "$(grep -cE -- "$2" out)" != "$1" ]; then
    echo "expected $1 lines with '$2', but got: $(cat out)"
    exit 1
  fi
}

# README.md's first run.
expect_exit 0 "$PROGRAM" "$example/first-plan.json" "$example/first-bench.json"
expect_lines 1 '^maser-1 +cross-checked +\+1200 ps .* round 2 by c4, .*, after 1 bad loop$'
expect_lines 1 '^maser-2 +cross-checked +-830 ps .* round 2 by c6, .*, after 1 bad loop$'
expect_lines 1 '^Round 1: BAD loop, which sums to \+400 ps$'

expect_exit 1 "$PROGRAM" "$example/plan.json" "$example/bench.json"
expect_lines 4 ' cross-checked '
expect_lines 1 '^maser-2 +cross-checked +-8(2[5-9]|3[0-5]) ps'
expect_lines 1 '^rubidium +unavailable'

expect_exit 1 "$PROGRAM" "$example/zeroing-plan.json" "$example/bench.json"
expect_lines 4 ' cross-checked '
expect_lines 6 '^c[1-6] +passed '
expect_lines 1 '^c2 +passed +\+(39[5-9]|40[0-5]) ps'

# A real signal, in the middle of the first gate.
sed 's/"gate_ms": 300/"gate_ms": 25000/' "$example/plan.json" > slow.json
expect_exit 143 timeout --preserve-status 2 "$PROGRAM" slow.json "$example/bench.json"
expect_lines 1 'Interrupted after'
expect_lines 5 ' unavailable +the campaign ended first'
