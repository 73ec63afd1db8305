#!/bin/sh
# Plans a city of 300,000 houses with an optimized build: PROGRAM=tmp/main slow/city.sh
# Tuning mustn't change the checksums of its output.
set -eu

city="$(dirname "$0")/../examples/city.json"

expect_checksum() {
  expected=$1
  shift
  actual=$("$PROGRAM" "$@" "$city" | cksum)
  [ "$actual" = "$expected" ] || { echo "$*: expected $expected, but got $actual"; exit 1; }
}

expect_checksum '3284419080 19005' --seed 1
expect_checksum '2352249812 51886' --seed 1 --csv
expect_checksum '4117786328 19002' --seed 2
expect_checksum '2026754856 51886' --seed 2 --csv
