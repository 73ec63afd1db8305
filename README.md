# rebound

When a utility raises volunteers' thermostats in a heat wave, the load falls, and then surges as
every unit restarts together. `rebound` follows each house through the day a minute at a time, tries
group sizes and release times, and prints the schedule with the lowest peak and its load curve.

    stet build                              # writes tmp/main
    tmp/main examples/austin.json           # the plan. With no file, it reads standard input
    tmp/main --csv examples/austin.json     # just the watts in each minute
    tmp/main --seed 2 examples/austin.json  # other houses and occupants, of the same types

Part of that plan:

    Peak load of 10,000 houses over the whole day
    No control             25,560,400 W  at 15:15
    All released at 16:15  35,740,000 W  at 16:19  +39.8%
    This schedule          20,963,600 W  at 14:49  -18.0%

    Schedule, in groups of up to 250
    raise  release  minutes     houses  type
    11:55  13:55        120      1-250  1970s ranch
    12:40  14:40        120  1501-1750  1970s ranch
    13:35  15:05         90  1251-1500  apartment

    Expected load, at the highest minute of each half hour
    (# this schedule, | no control, x all released together)
    15:30  20,936,400 W  #############################x###      |
    16:00  20,729,700 W  #################################      |               x

It exits with 1 for a mistake in the scenario, 2 for a wrong option or a file that can't be read,
and 3 if output was lost. On four cores with AVX-512, the example takes about a tenth of a second,
and the 300,000 houses of examples/city.json take about 0.6 seconds and 42 MB. slow/ has scripts
for that and for larger scenarios.

## The scenario
A JSON file, like examples/austin.json, whose figures are made up. Temperatures are in °F.

`weather` is a list of days, each with 24 hourly values of `outdoor_f` and `sun_w_per_m2`. The last
day is planned, and any before it heat the walls.

`houses` is a list of types:

| Field | Meaning |
|-|-|
| `name`, `count` | What the schedule calls the type, and how many houses it has |
| `unit_watts`, `cooling_w` | The whole watts that a running unit draws, and the heat that it removes |
| `thermostat_f` | The occupants' setting. Each house's is within `thermostat_spread_f` (2) of it |
| `deadband_f` (1.5) | The gap between where the unit stops and where it starts |
| `rest_minutes` (5) | How long a compressor stays off once it has stopped |
| `air_wh_per_f`, `wall_wh_per_f` | The heat that warms the air, or the walls, by a degree |
| `air_outdoor_w_per_f`, `air_wall_w_per_f`, `wall_outdoor_w_per_f` | The heat that flows between each pair, for each degree between them |
| `indoor_heat_w`, `sunlit_m2` | The heat of people and appliances, and the area whose sunshine heats the air |
| `variation_percent` (15) | How far each house's heat capacities, leaks and gains may be from those |
| `agreed_minutes` | The most minutes that a house may be controlled for |
| `opt_out_percent` | The chance of opting out in a controlled hour spent one degree above where the unit would have started. Twice as many degrees count as twice as long |

`program` has the limits:

| Field | Meaning |
|-|-|
| `raise_f` | How far thermostats are raised |
| `max_indoor_f` | The comfort limit, which no thermostat is raised past |
| `earliest_raise`, `latest_release` | The window for control, as "HH:MM". It ends by 23:00 |
| `step_minutes` (5) | The time between the releases that are tried |
| `smallest_group` | The first group size to try. It's doubled until each type is one group |

## How it works
Each SIMD lane follows one house's air, walls, thermostat, rest timer and occupants. src/house.stet
has the plain rule for a minute, and two faster loops give the same answers. One runs many houses
through the minutes when nobody is controlled (src/batch.stet). The other runs sixteen houses under
every release time at once (src/fan.stet), so that any schedule's load is a sum of curves
(src/menu.stet), which are kept as packed counts of running units (src/curves.stet).

A search moves one group's release at a time (src/search.stet). It estimates every choice in single
precision, and costs exactly those that are too close to call (src/shaving.stet). The best of its
proposals is run again from midnight, with the plain rule for its held minutes (src/planner.stet).

## What's proved
The first two are about the plain rule for a house.

- The program changes nothing in a house after its occupants opt out, or outside its raise and
  release, and changes something in no more minutes than the house agreed to.
- A compressor that stops stays off for its rest time. At the comfort limit or above, a unit does
  what its own thermostat would have it do. A small or resting unit can still let the air pass it.
- The loop that runs the chosen schedule's held minutes follows that rule exactly in each lane, and
  adds exactly the whole watts of the units that are running in its batch of houses.
- No order in a schedule is longer than its group agreed to.
- Of the load curves that were tried, the chosen one has the lowest peak over all 1,440 minutes, and
  no minute of it is above the peak of the curve reported as "No control".

**Checked on every run:** the curve that the chosen schedule was ranked by is the one that it gives
when it's simulated from midnight.

**Only tested:** that the two faster loops follow the plain rule, and so keep its promises; that the
chosen schedule's load, over the whole day and every house, is the sum of the running units' watts;
that the final run holds each group for just its order's minutes; that the other curves, including
"No control", are right for their schedules; that the estimates never hide a best choice; that each
house is in exactly one of the schedule's groups, under its own type's agreement; the heat flow and
the rate of opting out; reading the scenario; and printing the report. src/plain.tests has the slow
versions that the fast code is compared with. The search can't try every schedule, so a lower peak
may exist. It finds the best of all in small tests.
