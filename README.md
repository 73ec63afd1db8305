# rebound

When a utility raises volunteers' thermostats in a heat wave, the load falls, and then surges as
every air conditioner restarts together. `rebound` is a command for the utility's forecasters, which
plans a staggered release that avoids that second peak. It reads a *scenario*, which is a JSON file
of the weather, the types of house and the program's comfort limits, and follows each house through
the day a minute at a time. It then prints the schedule with the lowest peak of those that it tried,
and the load to expect.

A schedule is a list of *orders*. Each raises one group's thermostats and later releases them, and
the time between is a *hold*. The houses are drawn at random from their types, by a *seed*.

It's proved that no simulated house is controlled after opting out or for longer than it agreed to,
that the load is exactly the sum of the running units' watts, and that the plan has the lowest peak
of the schedules that are ranked. The model of a house, the search, and all reading and printing are
only tested. "What's proved" below has the details.

## Making a plan
Run these from the project's top folder.

    stet build                              # writes tmp/main
    tmp/main examples/austin.json           # the plan. With no file, it reads standard input
    tmp/main --csv examples/austin.json     # just the watts in each minute
    tmp/main --seed 2 examples/austin.json  # other houses and occupants, of the same types

Here is part of the first plan:

    Peak load of 10,000 houses over the whole day
    No control             25,560,400 W  at 15:15
    All released at 16:15  35,740,000 W  at 16:19  +39.8%
    This schedule          20,963,600 W  at 14:49  -18.0%

    Holds tried
    longest hold   lowest peak
          60 min  22,730,200 W
         120 min  21,454,800 W
         180 min  20,963,600 W

    Schedule, in groups of up to 250
    raise  release  minutes     houses  type
    11:55  13:55        120      1-250  1970s ranch
    12:40  14:40        120  1501-1750  1970s ranch
    13:35  15:05         90  1251-1500  apartment

    Expected load, at the highest minute of each half hour
    (# this schedule, | no control, x all released together)
    15:30  20,936,400 W  #############################x###      |
    16:00  20,729,700 W  #################################      |               x

"All released at" is only for comparison. It shows what happens without staggering, when each type
is held for all that it agreed to.

An agreement is the most that may be asked for, so the command tries several *limits* on the length
of a hold. The last limit is the longest `agreed_minutes`, or the length of the window for control
if that's less, and the others are the whole hours below it. A type that agreed to less than a limit
keeps its own figure. The report also has a table called "Tried", with a row for each group size
that covers all the limits.

The schedule with the lowest peak under any limit wins. A tie goes to the one that asks for the
fewest house-minutes, then to the one with the fewest groups, and then to the longest limit. So if
nothing lowers the peak, nobody is controlled.

The command exits with 1 for a mistake in the scenario or the orders, 2 for a wrong option or a file
that can't be read, and 3 if output was lost, or 141 if that's because a pipe was closed.

On four cores with AVX-512, the example takes about 0.2 seconds, and the 300,000 houses of
examples/city.json take about 1.6 seconds and 48 MB. Both have three limits. Time grows with the
number of limits, but even 23 of them add only about 30 MB. Planning takes about as long, or less,
when there's little to gain, as with a late window or houses that agreed to 0 minutes. slow/ has
scripts for those cases and for larger scenarios.

## Saving and replaying a schedule
You can save a plan's orders, and see what they would do under a new forecast. examples/late.json is
the example with the planned day's temperatures coming an hour late.

    tmp/main --orders examples/austin.json > orders.csv  # just the plan's schedule
    tmp/main --replay orders.csv examples/late.json      # what those orders do, with no search
    tmp/main --draws 2 examples/austin.json              # the plan's schedule, on seeds 1 and 2

A file of orders is CSV, and may be written by hand:

    raise,release,first,last,type
    11:55,13:55,1,250,1970s ranch

Rows come in any order, and each holds any run of one type's houses, at any minutes. Houses in no
row are left alone. Names match whatever their case and spacing: a tab or a line break counts as a
space, and other control characters and marks of text direction count as nothing. The whole file is
refused, with the line of the first row at fault, if the header is wrong, or a row is malformed,
names a type or a house that the scenario doesn't have, doesn't release after it raises, leaves the
window, is longer than its type agreed to, or has a house that an earlier row has.

A replay reports its peak beside that of no control, even if it's worse, and then its opt-outs and
its chart. With `--csv`, the columns are `time,usual_watts,planned_watts`.

`--draws N`, from 1 to 1,000, runs the one schedule, planned or replayed, on N seeds counting up
from `--seed`. The rest of the report uses the first alone. It adds this before the chart:

    Draws
    seed    no control  this schedule  change  opt-outs
       1  25,560,400 W   20,963,600 W  -18.0%     1,638
       2  25,577,900 W   21,198,400 W  -17.1%     1,626
    mean  25,569,150 W   21,081,000 W  -17.6%     1,632
    Highest peak: 21,198,400 W, with seed 2.

`--draws` can't be used with `--csv`, nor `--orders` with `--csv` or `--draws`. An option that
takes a value can only be given once, so a replay has just one file.

Replaying the city's plan takes about 0.1 seconds, and as long again for each draw. With a row for
each of its houses, that's about 1.5 seconds and 51 MB. Only a row of figures is kept from a draw.

Take care with a file of orders in these three ways:

- **A file that's cut short at the end of a row is taken as whole.** The houses of the missing rows
  are left alone. The first 20 of the example's 40 rows raise the peak by 6.4%.
- **Redirecting `--orders` onto the file that's being replayed loses it,** because the shell empties
  the file before the command reads it. Write to another name.
- **Names go into `--orders` as they are,** even `=1+1`, which a spreadsheet may take for a formula,
  or one with an escape sequence, which a terminal may act on.

## Moving a saved schedule
These use the orders.csv that was saved above.

    tmp/main --replay orders.csv --shift 45 examples/late.json  # the same orders, 45 minutes later
    tmp/main --replay orders.csv --shift -30 --orders examples/late.json > earlier.csv

`--shift N` needs `--replay`, and takes any whole number of minutes from -180 to 180. It moves each
row's raise and release together, and the weather stays where it is. `--csv` and `--draws` use the
moved schedule. Unless N is 0, the report has a line such as "Orders moved 45 min later." below
"Houses asked". In examples/late.json, the example's orders cut the peak by 6.8%, and by 14.8% when
they're 45 minutes later.

It's the moved times that have to be inside the window. If a row's aren't, the whole file is
refused with that row's line, just as if the times had been retyped. No hold is cut short to fit.

With `--replay`, `--orders` prints only the file's rows, at their new times if there's a shift, and
with the scenario's own names. The earliest release comes first, and equal releases keep the file's
order. Rows are never joined or split, and the file isn't changed.

## Warnings
A warning is one line on standard error that begins `rebound: warning:`, whichever form of output
you asked for. It changes neither that output nor the exit code, and a refused run has none.

- **The houses will cycle in step,** as real ones don't. A plan or a replay names the first type of
  two or more houses whose `variation_percent` is under 1 and whose `thermostat_spread_f` is under
  0.5. With both at 0, the example's plan promises a 20.8% cut, but its orders raise the peak by
  9.3% on the example's own houses.
- **The cut may be luck.** The plan asks some houses, and cuts the peak by less than 1% of the
  peak with no control, going by exact watts. Try it with `--draws`. If the city's window closes at
  12:00, its 0.3% cut is worse than no control on 17 of the next 19 seeds. A replay never has this
  warning.

If both apply, they come in that order. The thresholds are rules of thumb, so a plan with no warning
may still mislead.

## What the plan doesn't tell you
- **The day ends at midnight.** Load after that isn't simulated or ranked, so with a late window and
  a hot night it may pass the printed peak. Some evening scenarios pass it by 10%.
- **The comfort limit bounds the thermostat, and not the air.** A unit that stops still takes its
  whole rest. With 30-minute rests, a raise can take a house 3 °F past the limit.
- **The expected load is one draw of the houses and their occupants,** which every schedule meets.
  The plan is fitted to that draw, so its cut is a little hopeful, and much more so for a small
  fleet. On other draws, the example's 18% is about 17%, but for 100 of its houses in groups of one,
  a cut of 23% was about 13%. `--draws` shows this for your scenario.
- **Houses are drawn by their type's place in the list,** so reordering the types acts like another
  seed. Orders still find their types by name, but they then meet other houses.
- **The load is air conditioners alone.** Only the last day is planned, with no control before it.
- **The lowest peak is the lowest of those tried.** There are too many schedules to try them all.
- **A schedule has one limit for all types,** so one type's agreeing to more can give a worse plan.

## The scenario
A scenario is a JSON file like examples/austin.json, whose figures are made up. Temperatures are in
°F.

`weather` is a list of days, each with 24 hourly values of `outdoor_f` and `sun_w_per_m2`. The last
day is planned, and any before it heat the walls.

`houses` is a list of types:

| Field | Meaning |
|-|-|
| `name`, `count` | What the schedule calls the type, which can't be blank or read the same as another's, and how many houses it has |
| `unit_watts`, `cooling_w` | The whole watts that a running unit draws, and the heat that it removes |
| `thermostat_f` | The occupants' setting. Each house's is within `thermostat_spread_f` (2) of it |
| `deadband_f` (1.5) | The gap between where the unit stops and where it starts |
| `rest_minutes` (5) | How long a compressor stays off once it has stopped |
| `air_wh_per_f`, `wall_wh_per_f` | The heat that warms the air, or the walls, by a degree |
| `air_outdoor_w_per_f`, `air_wall_w_per_f`, `wall_outdoor_w_per_f` | The heat that flows between each pair, for each degree between them |
| `indoor_heat_w`, `sunlit_m2` | The heat of people and appliances, and the area whose sunshine heats the air |
| `variation_percent` (15) | How far each house's heat capacities, leaks and gains may be from those |
| `agreed_minutes` | The most minutes that a house may be controlled for |
| `opt_out_percent` | The chance of opting out in a controlled hour spent one degree above where the unit would have started. Twice as many degrees count as twice as long |

`program` has the limits:

| Field | Meaning |
|-|-|
| `raise_f` | How far thermostats are raised |
| `max_indoor_f` | The comfort limit, which no thermostat is raised past |
| `earliest_raise`, `latest_release` | The window for control, as "HH:MM". It ends by 23:00, which leaves an hour for the surge |
| `step_minutes` (5) | The time between the releases that are tried |
| `smallest_group` | The first group size to try. It's doubled until each type is one group |

## How it works
Each SIMD lane follows one house's air, walls, thermostat, rest timer and occupants. src/house.stet
has the plain rule for a minute, and two faster loops give the same answers. One runs many houses
through the minutes when nobody is controlled (src/coasting.stet). The other runs sixteen houses
under every release time at once (src/fan.stet), so that any schedule's load is a sum of curves
(src/menu.stet), which are kept as packed counts of running units (src/curves.stet).

A search moves one group's release at a time (src/search.stet). It estimates every choice in single
precision (src/screen.stet), and costs exactly those that are too close to call (src/moves.stet).
When there's little to gain, that's most of them, so it skips choices that repeat the first or the
previous one's curve (src/repeats.stet), and the parts of the day that can't matter. It proposes the
schedules that it settles on, and the best that it passed on the way. The curves and the search are
done again for each limit, and only the best schedule is kept from one to the next. The best of all
is run again from midnight, with the plain rule for its held minutes (src/planner.stet).

## What's proved
The proofs are about the simulated houses, which each follow the rule for a minute in `house.step`.
They begin with each minute's weather and each house as it's drawn, and end before anything is
printed. Reading the options, the scenario and a row's cells is only tested. So is all printing,
including the rows that `--orders` prints to be sent out.

**For each household** (src/promises.stet), from the first minute of weather to the end of the
planned day:

- The program changes nothing in my house after I opt out, or outside my order's raise and release.
- My order is no longer than my type of house agreed to, and the program changes something in no
  more minutes than that.
- When my compressor stops, it stays off for its rest time.
- At the comfort limit or above, my unit does what my own thermostat would have it do. A small or
  resting unit can still let the air pass the limit, and a raise makes that likelier.

**For the plan** (`plan` in src/planner.stet). A schedule is *ranked* if it's one of those that the
plan is chosen from.

- In every ranked schedule, each house is in exactly one group, under its own type's agreement.
  Every hold is inside the window, and ends by 23:00.
- The load of every ranked schedule, in every minute of the day, is exactly the sum of the whole
  watts of the running units, over all of the scenario's houses.
- "No control" is that sum with nobody held. "All released at" gives every group the same release,
  after as long a hold as its agreement and the window allow. Both are ranked.
- The chosen schedule has the lowest peak of those ranked, from midnight to midnight. So it never
  passes the peak of "No control", and no row of "Tried" or "Holds tried" shows a lower one. That's
  only for the weather and the seed that it was planned with. On others, or with a shift, it may be
  worse than no control.
- "Holds tried" has a row for just the limits described above, each with a ranked schedule's peak.

**For a replay** (src/order_file.stet, src/roster.stet and src/replay.stet):

- Whatever a file holds and however far it's shifted, if it's accepted then each house is in exactly
  one group, under its own type's agreement, and every hold is inside the window. So the households'
  promises hold for it.
- A row passes its checks just when its houses exist and are in no earlier row, and its moved hold
  is inside the window, at least a minute long and no longer than was agreed. It then gives an order
  for just those houses, with its raise and release both moved by the shift. It's only tested that
  every row is checked with the shift that you gave, that a row which fails refuses the whole file,
  and that a row which passes ends up in the schedule.
- The load of the schedule, and of no control, is exactly the sum of the whole watts of the running
  units in every minute, with each house counted once, for any seed.
- Orders that give each house the same hold have the same load, however they're ordered or split.
- The load of no control doesn't depend on the orders, so no shift changes it.

These proofs cover the fast loops in "How it works", as well as the plain rule. Their lemmas are in
src/proofs/. They don't rule out a panic. They assume the claims of Stet's own libraries, and that
the two closures given to `Curves.add_block` return. Each of those only calls a function that's
proved never to panic.

**Checked whenever a plan is made,** where a failure is a panic: that groups which are joined into a
larger one make up exactly its houses, and that a group's later choices never raise or release it
earlier. The chosen schedule is also run again and its load compared, though that's proved to match.

**Only tested,** besides reading and printing:

- The model: turning hourly weather into minutes, and types into buildings and thermostats; how far
  a thermostat is raised; the heat flow; and when occupants opt out.
- The report's other figures: which release "All released at" uses, the numbers of houses asked, of
  opt-outs and of schedules, the longest control, each size's and each limit's own lowest peak, and
  the table of draws.
- Which names count as the same (src/names.stet), that an option's second value is refused, when a
  warning is given, and that it changes nothing else.
- Ties between limits, and that cutting every agreement to the same whole hours never gives a lower
  peak.
- The search, including that its estimates never hide a best choice, and that the schedules it finds
  are ranked. A slip there could miss a better schedule, but couldn't misstate a load. It can't try
  every schedule anyway. With three or four groups and one limit, it found the best of all in 146 of
  150 trials, and was at most about 2% above it.
- That replaying a plan's own orders gives its load and its opt-outs, that a shift of 0 prints the
  same as no shift, and the line and the reason in a refusal.

Each module's tests are beside it, and those in src/end_to_end/ run the whole command. One of them
reads the printed schedule back and simulates it. src/plain.tests has the slow versions that tests
compare with. `stet prove` checks the proofs, and `stet test --scripts` runs the tests.
