#!/bin/sh
# Plans the example with longer agreements, with an optimized build: PROGRAM=tmp/main slow/agreed.sh
set -eu

plan() {
  sed "s/\"agreed_minutes\": [0-9]*/\"agreed_minutes\": $1/" \
    "$(dirname "$0")/../examples/austin.json" | "$PROGRAM"
}

for minutes in 240 600; do
  actual=$(plan $minutes | grep '^This schedule')
  [ "$actual" = 'This schedule          19,952,100 W  at 15:34  -21.9%' ] ||
    { echo "$minutes minutes: $actual"; exit 1; }
done

actual=$(plan 600 | cksum)
[ "$actual" = '282533049 5371' ] || { echo "600 minutes: the report's checksum is $actual"; exit 1; }
