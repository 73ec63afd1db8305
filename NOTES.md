# Notes

## Open questions about the spec
- **Is the "expected load curve" one forecast, or an average of many?** An average wouldn't be a sum
  of whole watts, so it's one forecast. The houses and their occupants are drawn once from a seed,
  and every schedule meets the same ones.
- **Does "total load" include anything but air conditioners?** The spec says that it's exactly their
  sum, so the rest of the grid is left out.
- **Which day of a heat wave is planned?** The last one in the weather. The days before it only heat
  the walls, with no house controlled.
- **When are thermostats raised?** The spec only has the command choose group sizes and release
  times. A group is raised as long before its release as its houses agreed to, but never before the
  program's window opens. So staggered releases have staggered starts too.

## Rules that must always hold
1. Once I opt out, the program leaves my thermostat alone.
2. My thermostat is never controlled for more minutes than I agreed to, and no schedule asks for more.
3. The load in each minute is exactly the sum of the whole watts of the units that are running.
4. The schedule that's printed has the lowest peak of those that were tried, over the entire day,
   including the rebound.
5. My compressor always gets its rest before it starts again.
6. While my house is at the comfort limit or above, my own thermostat setting applies.
