# Notes

## Open questions about the spec
None.

## Rules that must always hold
1. Once I opt out, the program leaves my thermostat alone.
2. My thermostat is never controlled for more minutes than I agreed to, and no schedule asks for
   more or leaves the window, whichever limit wins, whatever file is replayed and however far it's
   shifted.
3. My compressor always gets its rest before it starts again.
4. While my house is at the comfort limit or above, my own thermostat setting applies.
5. The load in each minute is exactly the sum of the whole watts of the units that are running,
   with every house counted once, however a file's rows are ordered or split.
6. The plan has the lowest peak of the schedules that were tried, over the entire day, including the
   rebound. That covers every schedule that the search moved to, even if it then moved on, so no row
   of "Tried" or "Holds tried" shows a lower peak. Another draw may.
7. Each limit on the holds tries just what it would if it were the only one, with every agreement
   cut to it. So cutting every agreement to at most the same whole number of hours never gives a
   lower peak than the plan has without the cut.
8. Replaying a plan's own orders, with the same scenario and seed, gives its load to the watt in
   every minute, and its opt-outs.
9. A shift of 0 gives the same output as no shift, and no shift changes the load with no control.
10. An option's value is never silently replaced by another. An option that takes a value is refused
    if it's given twice, even with equal values, though a flag such as `--csv` may be repeated.
11. A name's kind of spacing, and its marks of direction, never change which type it names. Names
    are compared as they read: any run of white space is one space, or nothing at either end, and
    case, other control characters and invisible characters don't count. A scenario is refused if a
    name is then blank or the same as another, or if the report would print two alike, as it shows
    U+FFFD for both a tab and an escape. In a row of orders, U+FFFD only matches itself.
12. A warning never changes standard output or the exit code.

## Other rules
### Scenarios
- A scenario is refused if it has an unknown field, a number outside its range in src/scenario.stet,
  or air or walls with a time constant under three minutes.
- A scenario is refused, even for a replay, if it has over 100,000 pairs of a smallest group and a
  release time, counting "left alone" as one, since that many load curves take up to 0.7 GB.
- The first day of weather is run an extra time beforehand, to settle the houses. Weather changes
  evenly from hour to hour, and stays level after the last day's 23:00.
- Occupants only opt out while they're controlled and warmer than their own thermostat allows.
- The same scenario and seed give the same output, on any number of cores.

### Plans
- A group never mixes types of house. Houses are numbered from 1 within their type, and a type's
  last group has what's left over.
- A group is raised at most once, as long before its release as its agreement and the limit allow,
  but never before the window opens. A group that's left alone isn't listed in the schedule.
- The report's "schedules" column only counts those that are ranked: the unstaggered ones, those
  that a search settles on, and the best that it passed. It adds up the counts under each limit.
- "All released at" uses the first release time that's at least an hour after the usual peak, or
  else the latest.

### Files of orders
- The header is the first line that isn't blank, and has just the five names, in lower case and in
  order. A line of only spaces or tabs is blank, but `,,,,` is malformed.
- A row's times are HH:MM, as in a scenario, and its houses are plain digits, with no spaces around
  either. A row that isn't UTF-8 is malformed.
- A row with a line break in a quoted name is reported at the line where it starts. A file with no
  header and no rows is reported at line 1.
- A shift never wraps around midnight, and can't mend a time that isn't from 00:00 to 23:59.
- `--orders` with `--replay` refuses just the files and scenarios that the replay would.

### Errors and warnings
- The options are checked first, then the scenario, and then the file of orders.
- Warnings are printed before the output, so a run whose output is then lost still has them. They
  escape a name's control characters, as an error does.
