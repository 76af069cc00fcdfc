#!/bin/sh
# Tests the built program's exit codes, with real files and a real full disk.
set -eu

# Runs the program, saves what it prints in the files $out and err, and checks its exit code.
expect_exit() {
  expected_code=$1
  shift
  code=0
  "$PROGRAM" "$@" > "$out" 2> err || code=$?
  if [ "$code" != "$expected_code" ]; then
    echo "$*: expected exit code $expected_code, but got $code: $(cat err)"
    exit 1
  fi
}

expect_text() {
  grep -qF -- "$2" "$1" || { echo "expected '$2' in $1, but got: $(cat "$1")"; exit 1; }
}

out=out
printf 'tree,owner,diameter_cm,height_m,bend_cm\n1,Ann,30,19.3,0\n' > trees
printf 'length_cm,diameter_cm,price\n400,10,5\n400,18,12\n400,24,20.50\n' > prices
printf '400 ...\n' > patterns

expect_exit 0 trees prices patterns --taper x
expect_text out 'Whole stand      1                  0     37.50'

expect_exit 1 prices prices patterns --taper x
expect_text err "prices:2: "

expect_exit 2 missing prices patterns --taper x
expect_text err 'no such file or folder'

expect_exit 0 --help
expect_text out usage

if [ -w /dev/full ]; then
  out=/dev/full
  expect_exit 3 trees prices patterns --taper x
  expect_text err 'the output is incomplete'
fi
