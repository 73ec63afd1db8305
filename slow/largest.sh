#!/bin/sh
# Runs the largest scenarios through an optimized build: PROGRAM=tmp/main slow/largest.sh
set -eu

example="$(dirname "$0")/../examples/austin.json"

# Plans the example after editing it with sed, and checks that the plan cuts the peak.
plan() {
  start=$(date +%s)
  report=$(sed "$2" "$example" | "$PROGRAM")
  echo "$report" | grep -E '^This schedule .* -[0-9.]+%$' || { echo "$1: no cut"; exit 1; }
  echo "$1: $(($(date +%s) - start)) s"
}

plan 'a million houses' 's/"count": [0-9]*/&00/; s/"smallest_group": 250/&00/'
plan 'the most houses of a type' \
  's/"count": 2000/"count": 10000000/; s/"smallest_group": 250/"smallest_group": 1000000, "step_minutes": 30/'
plan 'the most release times' \
  's/11:00/00:00/; s/21:00/23:00/; s/"smallest_group": 250/"smallest_group": 150, "step_minutes": 1/'
plan 'the most groups' \
  's/"count": 4000/"count": 24000/; s/21:00/16:00/; s/"smallest_group": 250/"smallest_group": 1, "step_minutes": 300/'
plan 'the most limits' \
  's/11:00/00:00/; s/21:00/23:00/; s/"agreed_minutes": [0-9]*/"agreed_minutes": 1440/; s/"smallest_group": 250/"smallest_group": 150, "step_minutes": 1/'
