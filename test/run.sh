#!/bin/sh
# Tests the output and exit codes of the built program, $PROGRAM. It runs in an empty folder.
set -eu

# Runs a command, saves what it prints in the files out and err, and checks its exit code.
expect_exit() {
  expected_code=$1
  shift
  code=0
  "$@" > out 2> err || code=$?
  if [ "$code" != "$expected_code" ]; then
    echo "$*: expected exit code $expected_code, but got $code: $(cat err)"
    exit 1
  fi
}

expect_text() {
  grep -qE -- "$2" "$1" || { echo "expected '$2' in $1, but got: $(cat "$1")"; exit 1; }
}

# Scripts may get an unoptimized build, so this tries fewer release times than the example does.
sed 's/"smallest_group": 250/"smallest_group": 250, "step_minutes": 30/' \
  "$(dirname "$0")/../examples/austin.json" > austin.json

expect_exit 0 "$PROGRAM" austin.json
expect_text out '^All released at .* \+[0-9.]+%$'
expect_text out '^This schedule .* -1[0-9]\.[0-9]%$'

# Tuning mustn't change the output.
cksum < out > checksum
expect_text checksum '^2793637308 5108$'

mv out on_all_cores
expect_exit 0 env STET_CORES=1 "$PROGRAM" < austin.json
diff on_all_cores out

# The plan's own orders give its load in every minute.
"$PROGRAM" --orders austin.json > orders.csv
"$PROGRAM" --csv austin.json | cut -d, -f1,2,4 > planned
expect_exit 0 "$PROGRAM" --replay orders.csv --csv < austin.json
diff planned out

# Orders that were moved and saved give the load of the shift itself, and can be moved back.
"$PROGRAM" --replay orders.csv --shift -7 --orders austin.json > moved.csv
"$PROGRAM" --replay orders.csv --shift -7 --csv austin.json > shifted
expect_exit 0 "$PROGRAM" --replay moved.csv --csv austin.json
diff shifted out
expect_exit 0 "$PROGRAM" --replay moved.csv --shift 7 --orders austin.json
diff orders.csv out

# The most draws, ending at the last seed.
sed 's/"count": [0-9]*/"count": 1/' austin.json > three.json
head -n 1 orders.csv > nobody.csv
expect_exit 0 "$PROGRAM" --replay nobody.csv --seed 4294966296 --draws 1000 three.json
[ "$(grep -c '^429496' out)" = 1000 ]
expect_text out '^4294967295 '

# A warning changes neither the output nor the exit code, even if it can't be written.
sed 's/"count": [0-9]*/"count": 2, "variation_percent": 0, "thermostat_spread_f": 0/' \
  austin.json > alike.json
expect_exit 0 "$PROGRAM" --replay nobody.csv alike.json
expect_text err '^rebound: warning: .*1970s ranch'
"$PROGRAM" --replay nobody.csv alike.json > unwarned 2> /dev/full
diff out unwarned
"$PROGRAM" --replay nobody.csv alike.json > unwarned 2>&-
diff out unwarned

echo '{}' > empty.json
expect_exit 1 "$PROGRAM" empty.json
expect_text err weather

expect_exit 2 "$PROGRAM" missing
expect_text err 'no such file or folder'

expect_exit 0 "$PROGRAM" --help
expect_text out usage
