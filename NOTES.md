# Notes

## Open questions about the spec
- **Should a rebound after midnight count?** The spec ranks by the peak over the day, so nothing
  after 23:59 is simulated. But units that were released together go on cycling together, and after
  a late window they can pass the printed peak. With the example's weather six hours later, a window
  of 17:00 to 23:00 and 30-minute rests, the plan's peak is 23.4 MW, and the load reaches 23.8 MW
  after midnight (22.7 MW with no control). Some evening scenarios pass it by 10%, or pass the peak
  of "No control". The alternative is to rank some hours of the next day too, which needs its
  weather.
- **Is the "expected load curve" one forecast, or an average of many?** An average wouldn't be a sum
  of whole watts, so it's one forecast. The houses and their occupants are drawn once from a seed,
  and every schedule meets the same ones.
- **Does "total load" include anything but air conditioners?** The spec says that it's exactly their
  sum, so the rest of the grid is left out.
- **Which day of a heat wave is planned?** The last one in the weather. The days before it only heat
  the walls, with no house controlled.
- **When are thermostats raised?** The spec only has the command choose group sizes and release
  times. A group is raised as long before its release as its houses agreed to, but never before the
  program's window opens. So staggered releases have staggered starts too, but houses that agree to
  most of the window all start together, and get a worse plan. The example's peak is 20.0 MW if
  everyone agrees to 240 minutes, and 24.7 MW if they agree to 600, though the first schedule would
  still be allowed. The alternative is to try shorter holds too, with a run for each length.
- **Must the air stay under the comfort limit?** Only the thermostat is kept under it. A unit that
  stops at its raised setting still takes its whole rest, so with long rests the program does push
  houses past the limit. In the example, with a limit of 82 °F, the warmest house reaches 82.1 °F.
  With 30-minute rests it reaches 85.4 °F, and 2,407 houses pass 82.5 °F, against 11 with no
  control. The alternative is a smaller raise for types that would get too warm in a rest.
- **Is the "lowest peak" the lowest of all schedules?** There are too many to try, so it's the
  lowest of those that a search tries.
- **Should the printed peak allow for other houses than those drawn?** The schedule is fitted to one
  draw, so the printed cut is too hopeful, and more so in a small fleet. On other draws, the
  example's 18% is about 17%, but for 100 of its houses in groups of one, 23% is about 13%. The
  alternative is to print the chosen schedule's load on a second draw as well.

## Rules that must always hold
1. Once I opt out, the program leaves my thermostat alone.
2. My thermostat is never controlled for more minutes than I agreed to, and no schedule asks for more.
3. The load in each minute is exactly the sum of the whole watts of the units that are running.
4. The schedule that's printed has the lowest peak of those that were tried, over the entire day,
   including the rebound.
5. My compressor always gets its rest before it starts again.
6. While my house is at the comfort limit or above, my own thermostat setting applies.

## Other rules
- A group never mixes types of house. Houses are numbered from 1 within their type, and a type's
  last group has what's left over.
- A group is raised at most once, and may be left alone. It then isn't listed in the schedule.
- Every schedule that the search moves to counts as tried, even if it then moves on. The report's
  "schedules" column only counts those that are ranked: the unstaggered ones, those that a search
  settles on, and the best that it passed.
- Of schedules with the same peak, the one that asks for fewer house-minutes wins, and then the one
  with fewer groups. So if nothing lowers the peak, nobody is controlled.
- The window has to end by 23:00, which leaves an hour of the day for the surge after a release.
- "All released at" is only for comparison. It uses the first release time that's at least an hour
  after the usual peak, or else the latest.
- Occupants only opt out while they're controlled and warmer than their own thermostat allows.
- The first day of weather is run an extra time beforehand, to settle the houses. Weather changes
  evenly from hour to hour, and stays level after the last day's 23:00.
- The same scenario and seed give the same output, on any number of cores.
- A scenario is refused if it has an unknown field, a number outside its range in src/scenario.stet,
  or air or walls with a time constant under three minutes.
- It's refused if two types of house have the same name, leaving aside case, spacing and characters
  that don't print, since the schedule says whom an order is for by that name.
- It's also refused if it has over 100,000 pairs of a smallest group and a release time, counting
  "left alone" as one, since that many load curves take up to 0.7 GB.
