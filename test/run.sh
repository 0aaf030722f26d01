#!/bin/sh
# Tests the output and exit codes of the built program, $PROGRAM. It runs in an empty folder.
set -eu

# Runs a command, saves what it prints in the files out and err, and checks its exit code.
expect_exit() {
  expected_code=$1
  shift
  code=0
  "$@" > out 2> err || code=$?
  if [ "$code" != "$expected_code" ]; then
    echo "$*: expected exit code $expected_code, but got $code: $(cat err)"
    exit 1
  fi
}

expect_text() {
  grep -qF -- "$2" "$1" || { echo "expected '$2' in $1, but got: $(cat "$1")"; exit 1; }
}

awk -v allocations=100000 -f "$(dirname "$0")/../examples/server.awk" > original
expect_exit 0 "$PROGRAM" learn original -o model
if grep -E '0x|7f3a|config|request|cache|report' model; then
  echo 'the model has an address or a label'
  exit 1
fi

# With other addresses, in the opposite order, and other labels, the model is the same.
awk '$1 == "a" { name[$2] = 9000000 - NR; print "a", name[$2], $3, NR } $1 == "f" { print "f", name[$2] }' \
  original | "$PROGRAM" learn - | cmp - model

expect_exit 0 "$PROGRAM" generate model --seed 7 -o imitation
expect_exit 0 "$PROGRAM" generate model --seed 7
cmp imitation out

expect_exit 0 "$PROGRAM" compare original imitation
expect_text out 'match: every measure is within 10%'
expect_exit 1 "$PROGRAM" compare original imitation --tolerance 0.1
expect_text out MISMATCH

cp original input
expect_exit 2 "$PROGRAM" learn - -o input < input
cmp original input

expect_exit 2 "$PROGRAM" replay missing
expect_text err 'no such file or folder'

# A trace with no line feeds is refused at its start, and isn't read into memory first.
{ yes 'a 1 8 x' | tr '\n' '\r' | head -c 50000000 && touch all_read; } | expect_exit 2 "$PROGRAM" learn -
expect_text err 'line 1: a carriage return'
test ! -e all_read

expect_exit 0 "$PROGRAM" --help
expect_text out usage
