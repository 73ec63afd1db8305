#!/bin/sh
# Checks that planning isn't much slower when there's little to gain, with an optimized build on a
# quiet machine: PROGRAM=tmp/main slow/least_gain.sh
# Tuning mustn't change the checksums of its output.
set -eu

example="$(dirname "$0")/../examples/austin.json"
status=0

# Plans the example after editing it with sed, checks the output, and sets `ms` to the time taken.
plan() {
  start=$(date +%s%N)
  actual=$(sed "$3" "$example" | "$PROGRAM" 2> /dev/null | cksum)
  ms=$((($(date +%s%N) - start) / 1000000))
  [ "$actual" = "$2" ] || { echo "$1: expected $2, but got $actual"; status=1; }
}

quick() {
  plan "$@"
  quick_ms=$ms quick_edit=$3
  echo "$1: $ms ms"
}

# One more edit to the last quick scenario may take it half as long again.
variant() {
  plan "$1" "$2" "$quick_edit; $3"
  echo "  $1: $ms ms"
  [ $((2 * ms)) -le $((3 * quick_ms)) ] || { echo "  that's too slow"; status=1; }
}

quick 'groups of 13' '3757424337 40665' 's/"smallest_group": 250/"smallest_group": 13/'
variant 'the ranches agree to no minutes' '106748988 25996' 's/"agreed_minutes": 120/"agreed_minutes": 0/'
variant 'no raise' '2644855307 3610' 's/"raise_f": 4/"raise_f": 0/'
variant 'nobody agrees to any' '413504089 3556' 's/"agreed_minutes": [0-9]*/"agreed_minutes": 0/'
variant 'a raise that few units notice' '2969090638 22359' 's/"raise_f": 4/"raise_f": 0.001/'
variant 'a comfort limit below most thermostats' '645705921 11166' \
  's/"max_indoor_f": 82/"max_indoor_f": 73/'
variant 'undersized units' '2176708692 5489' 's/12300/6150/; s/14000/7000/; s/5900/2950/'
variant 'units that never stop' '4249676640 4795' 's/"cooling_w": [0-9]*/"cooling_w": 0/'
variant 'units that never start' '2323176864 1729' 's/"thermostat_f": 7[0-9]/"thermostat_f": 110/'
variant 'the window closes before the peak' '1314719303 39572' 's/11:00/02:00/; s/21:00/12:00/'
variant 'the window opens near the peak' '687847986 5234' 's/11:00/14:00/; s/21:00/23:00/'
variant 'the window opens after the peak' '3260118697 3269' 's/11:00/17:00/; s/21:00/23:00/'

quick 'one-minute steps' '3784190470 10056' \
  's/21:00/23:00/; s/"agreed_minutes": [0-9]*/"agreed_minutes": 540/
    s/"smallest_group": 250/"smallest_group": 75, "step_minutes": 1/'
variant 'the window opens late' '363952320 4055' 's/11:00/14:00/'

exit $status
