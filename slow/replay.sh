#!/bin/sh
# Replays the examples' plans with an optimized build: PROGRAM=tmp/main slow/replay.sh
set -eu

example="$(dirname "$0")/../examples/austin.json"
late="$(dirname "$0")/../examples/late.json"
city="$(dirname "$0")/../examples/city.json"
rows=$(mktemp)
trap 'rm "$rows"' EXIT

"$PROGRAM" --orders "$example" > "$rows"
actual=$("$PROGRAM" --replay "$rows" --draws 2 "$example" | sed -n 1,11p)
expected='Peak load of 10,000 houses over the whole day
No control     25,560,400 W  at 15:15
This schedule  20,963,600 W  at 14:49  -18.0%
Houses asked: 10,000. Left alone: 0. Expected to opt out: 1,638. Longest control: 180 min.

Draws
seed    no control  this schedule  change  opt-outs
   1  25,560,400 W   20,963,600 W  -18.0%     1,638
   2  25,577,900 W   21,198,400 W  -17.1%     1,626
mean  25,569,150 W   21,081,000 W  -17.6%     1,632
Highest peak: 21,198,400 W, with seed 2.'
[ "$actual" = "$expected" ] || { echo "the example's replay is: $actual"; exit 1; }

# When the last day's temperatures come an hour late, the orders do better 45 minutes later.
for pair in '0 -6.8%' '45 -14.8%'; do
  actual=$("$PROGRAM" --replay "$rows" --shift "${pair% *}" "$late" | awk 'NR == 3 { print $NF }')
  [ "$actual" = "${pair#* }" ] || { echo "a shift of ${pair% *} gives $actual"; exit 1; }
done

# A file that's cut short at the end of a row is taken as whole.
actual=$(head -n 21 "$rows" |
  "$PROGRAM" --replay /dev/stdin "$example" | awk 'NR == 3 { print $NF }')
[ "$actual" = +6.4% ] || { echo "the first 20 rows give $actual"; exit 1; }

# The city's plan, with a row for each of its 300,000 houses.
"$PROGRAM" --orders "$city" | awk -F, -v OFS=, '
  NR == 1 { print; next }
  { first = $3; for (house = $4; house >= first; house--) { $3 = $4 = house; print } }' > "$rows"
[ "$(wc -l < "$rows")" -eq 300001 ] || { echo 'expected a row for each house'; exit 1; }

planned=$("$PROGRAM" --csv "$city" | cut -d, -f1,2,4 | cksum)
replayed=$("$PROGRAM" --csv --replay "$rows" "$city" | cksum)
[ "$replayed" = "$planned" ] || { echo "the replay's load isn't the plan's"; exit 1; }

# Moving those rows and moving them back neither joins nor reorders them.
restored=$("$PROGRAM" --replay "$rows" --shift -1 --orders "$city" |
  "$PROGRAM" --replay /dev/stdin --shift 1 --orders "$city" | cksum)
[ "$restored" = "$(cksum < "$rows")" ] || { echo "the city's rows didn't come back"; exit 1; }
