# Notes

## Open questions about the spec
None.

## Rules that must always hold
1. Once I opt out, the program leaves my thermostat alone.
2. My thermostat is never controlled for more minutes than I agreed to, and no schedule asks for
   more or leaves the window, whichever limit wins, whatever file is replayed and however far it's
   shifted.
3. The load in each minute is exactly the sum of the whole watts of the units that are running,
   with every house counted once, however a file's rows are ordered or split.
4. The schedule that's planned has the lowest peak of those that were tried, over the entire day,
   including the rebound.
5. My compressor always gets its rest before it starts again.
6. While my house is at the comfort limit or above, my own thermostat setting applies.
7. Cutting every agreement to at most the same whole number of hours never gives a lower peak than
   the plan has without the cut.
8. No row of "Tried" or "Holds tried" shows a peak below the printed plan's. Another draw may.
9. Replaying a plan's own orders, with the same scenario and seed, gives its load to the watt in
   every minute, and its opt-outs.
10. A shift of 0 gives the same output as no shift.
11. No shift changes the load with no control.
12. An option's value is never silently replaced by another.
13. A name's kind of spacing, and its marks of direction, never change which type it names.
14. A warning never changes standard output or the exit code.

## Other rules
- The day ends at midnight. Load after that isn't simulated or ranked, and may pass the plan's peak.
- The comfort limit bounds the thermostat, and not the air.
- The expected load is one draw of the houses and their occupants, which every schedule meets.
- The load is air conditioners alone. Only the last day is planned, with no control before it.
- The lowest peak is the lowest of those tried.
- Holds are tried under several limits. The last is the longest agreement of any type, or the
  window's length if that's less, and the others are the whole hours below it. Each tries just what
  it would if it were the only one, with every agreement cut to it.
- A group is raised as long before its release as its agreement and the limit allow, but never
  before the window opens. A schedule has one limit for all of its groups.
- A group never mixes types of house. Houses are numbered from 1 within their type, and a type's
  last group has what's left over.
- A group is raised at most once, and may be left alone. It then isn't listed in the schedule.
- Every schedule that the search moves to counts as tried, even if it then moves on. The report's
  "schedules" column only counts those that are ranked: the unstaggered ones, those that a search
  settles on, and the best that it passed. It adds up the counts under each limit.
- Of schedules with the same peak, the one that asks for fewer house-minutes wins, and then the one
  with fewer groups, and then the longer limit's. So if nothing lowers the peak, nobody is
  controlled.
- The window has to end by 23:00, which leaves an hour of the day for the surge after a release.
- "All released at" is only for comparison. It uses the first release time that's at least an hour
  after the usual peak, or else the latest, and holds each type for all that it agreed to.
- Occupants only opt out while they're controlled and warmer than their own thermostat allows.
- The first day of weather is run an extra time beforehand, to settle the houses. Weather changes
  evenly from hour to hour, and stays level after the last day's 23:00.
- The same scenario and seed give the same output, on any number of cores.
- A scenario is refused if it has an unknown field, a number outside its range in src/scenario.stet,
  or air or walls with a time constant under three minutes.
- When names are compared, any run of white space, including tabs and line breaks, is one space, or
  nothing at either end. Case, other control characters, marks of direction and other invisible
  characters don't count.
- A scenario is refused if a type's name is then empty or the same as another's, since the schedule
  says whom an order is for by that name. It's also refused if two are the same as the report prints
  them, with U+FFFD for a tab or an escape. In a row, U+FFFD only matches itself.
- It's also refused if it has over 100,000 pairs of a smallest group and a release time, counting
  "left alone" as one, since that many load curves take up to 0.7 GB. That goes for a replay too.
- In a file of orders, the header is the first line that isn't blank, and has just the five names,
  in lower case and in order. A line of only spaces or tabs is blank, but `,,,,` is malformed.
- A row's times are HH:MM, as in a scenario, and its houses are plain digits, with no spaces around
  either. A row that isn't UTF-8 is malformed.
- A row with a line break in a quoted name is reported at the line where it starts. A file with no
  header and no rows is reported at line 1.
- A shift never wraps around midnight, and can't mend a time that isn't from 00:00 to 23:59.
- `--orders` with `--replay` refuses just the files and scenarios that the replay would.
- An option that takes a value is refused if it's given twice, even with equal values. A flag, such
  as `--csv`, may be repeated.
- The options are checked first, then the scenario, and then the file of orders.
- Warnings are printed before the output, so a run whose output is then lost still has them. They
  escape a name's control characters, as an error does.
