#!/bin/sh
# Plans a city of 300,000 houses with an optimized build: PROGRAM=tmp/main slow/city.sh
# The checksums are those of the program's output before it was tuned.
set -eu

city="$(dirname "$0")/../examples/city.json"

expect_checksum() {
  expected=$1
  shift
  actual=$("$PROGRAM" "$@" "$city" | cksum)
  [ "$actual" = "$expected" ] || { echo "$*: expected $expected, but got $actual"; exit 1; }
}

expect_checksum '2890866727 18880' --seed 1
expect_checksum '2352249812 51886' --seed 1 --csv
expect_checksum '329788861 18876' --seed 2
expect_checksum '409661925 51886' --seed 2 --csv
