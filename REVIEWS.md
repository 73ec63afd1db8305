# Reviews

## 2027-01-09, at 1a54e56
Two bugs, both minor. I saw no wrong load, no broken promise to a household, and no panic.

### Bugs
**1. A tab in a name isn't treated as spacing, so two types' orders can look the same.**

    sed 's/new two-story/1970s ranch\\t/' examples/austin.json | tmp/main --orders

- Right answer: exit 1. NOTES.md refuses two types with the same name, "leaving aside case, spacing
  and characters that don't print", since that name says whom an order is for.
- What it did: exit 0, with the rows `11:55,13:55,1,250,1970s ranch` and
  `16:05,19:05,1,250,1970s ranch`, the second ending in a bare tab. They read as two orders for the
  same houses, and the second is for 180 minutes, where the ranches agreed to 120. `\u0001` in place
  of the tab is accepted too. The report does tell them apart, as it prints U+FFFD for the tab.
- The other way round, replaying the row `12:00,13:00,1,10,apartment` with a tab after it on the
  example is refused, as `no type of house named "apartment "` (that space is the tab). So is a tab
  between `1970s` and `ranch`. README.md says that names match whatever their spacing, and a space
  or a no-break space does.

**2. A type that agreed to no minutes makes planning five to seven times slower, up to minutes.**

    sed 's/11:00/00:00/; s/21:00/23:00/; s/"agreed_minutes": [0-9]*/"agreed_minutes": 1440/
      s/"smallest_group": 250/"smallest_group": 150, "step_minutes": 1/' examples/austin.json |
      sed '0,/"agreed_minutes": 1440/s//"agreed_minutes": 0/' | tmp/main

- Right answer: no longer than without the second `sed`, which is 31 s on four cores, as 4,000 of
  the 10,000 houses now have nothing to plan. Agreeing to 0 is the natural way to enter houses that
  aren't volunteers.
- What it did: took 3 min 33 s. Without the second `sed` and with `raise_f` 0, it took 4 min 12 s to
  say "Control no houses".
- Smaller scenarios show it too. With the example's own window, giving the ranches 0 minutes takes
  `smallest_group` 13 from 0.9 s to 6.6 s. With 600-minute agreements, `step_minutes` 1 and groups
  of 64, it takes 9 s to 48 s.
- The owner has accepted "today's run times", but the question then was the cost of more limits.

### For the owner to decide
- **A file of orders that's cut short at the end of a row is run, or printed to send out, as if it
  were whole.** The first 20 of the example's 40 rows raise the peak by 6.4%. The report shows "Left
  alone: 5,000", but `--orders` and `--csv` give no sign.
- **`--replay orders.csv --shift 45 --orders > orders.csv` loses the saved orders,** since the shell
  empties the file first. The program then says that the header is missing. README.md's example
  writes to another name, but doesn't say why.
- **A name such as `=1+1` or `-2 story` is written to `--orders` as it is,** so a spreadsheet that
  opens the file may take it for a formula.
- **Orders are matched to houses by a type's name, but houses are drawn by its place in the list.**
  Just reversing the example's types turns its replay's 18.0% cut into 17.2%, as another seed might.

These gaps are settled already, and are as README.md says:
- With the heat nine hours late, 30-minute rests and a window of 17:00 to 23:00, the printed peak is
  23.9 MW. The same orders and heat, run three hours earlier by the clock, reach 25.2 MW in what had
  been the hour after midnight.
- With 30-minute rests, the example's orders take about 2,500 houses past 82.5 °F, against 13 with
  no control, and the warmest to 85.9 °F. The limit is 82 °F. These figures are from my own model,
  as the program prints no temperatures.
- For 100 houses in groups of one, the printed cut is 22.8%, and the mean of 100 draws is 12.4%.

### What I tried
- 145 random scenarios, half of them at the ends of the ranges. In each, the plan's orders replayed
  to the same watts and opt-outs, no table showed a lower peak, and cutting the agreements to whole
  hours didn't give one. Random rows, shifted as far as they'd go each way, matched retyped files in
  `--csv` and `--orders`, and a minute more was refused. Every fifth gave the same on one core.
- A separate model of the houses, with its own random numbers. Under the example's orders, its mean
  peaks were within 0.3% of the program's, and its opt-outs within 1%.
- Odd shifts and options. Files with byte-order marks, CRs, blank lines, stray quotes, NULs, UTF-16
  and huge numbers, or given twice, through a link or piped from the program itself. Names with
  quotes, commas and line breaks. Damaged JSON, and a full or closed output.
- 30 million houses near the limit of 100,000 pairs (at most 57 s and 546 MB), 50,000 types, a year
  of weather, and 1,000 draws.

## 2027-01-09, second review, at 28fb26a
No new bug. Both bugs above are still there, and more inputs show them than are listed.

### More cases of the bugs above
**2. Planning is also slow when the window opens too late to lower the peak much.**

    sed 's/11:00/14:00/; s/21:00/23:00/; s/"agreed_minutes": [0-9]*/"agreed_minutes": 540/
      s/"smallest_group": 250/"smallest_group": 75, "step_minutes": 1/' examples/austin.json | tmp/main

- Right answer: no longer than with the window opening at 11:00, which has a third more releases to
  try and takes 16 s on four cores.
- What it did: took 55 s, with no zero in the scenario. Units that are too small for the heat do the
  same: with 480-minute agreements, one-minute steps and groups of 100, halving every `cooling_w`
  takes the example from 8 s to 31 s.

**1. Invisible marks of text direction count in a name, as a tab does.** Text that's pasted from
another program can have them.

    sed 's/new two-story/apartment\\u202c/' examples/austin.json | tmp/main --orders

- Right answer: exit 1, since NOTES.md leaves aside "characters that don't print".
- What it did: exit 0, with 180-minute orders for what reads as `apartment`, a type that agreed to
  90. U+2068 with U+2069, U+2028 and U+0085 are accepted too. The other way round, a row whose name
  ends in U+202C is refused as an unknown type, though one that ends in U+200E matches.

### For the owner to decide
- **With no variation, the houses cycle in step, and the plan is fitted to that.** Give the example's
  types `"variation_percent": 0, "thermostat_spread_f": 0`, as a forecaster who knows neither might.
  "No control" goes from 25.6 MW to 34.5 MW, and the plan shows a cut of 20.8%. `--draws 20` agrees,
  at 20.3%. But those orders *raise* the peak by 9.3% on the example's own houses, and by 2.6% on
  houses that vary by just 1%. Nothing warns of this.
- **When control can't help, houses are still asked, to trim the noise of one draw.** With
  `sed 's/21:00/12:00/' examples/city.json`, the window closes three hours before the peak, and the
  plan asks 62,500 houses for a cut of 0.3%. On 17 of the next 19 seeds it's worse than no control.
  README.md calls a cut "a little hopeful", but here all of it is luck, in a large fleet.
- **One type's agreeing to more can still spoil the plan,** since a schedule has one limit for all.
  Give the example `smallest_group` 4000, and the ranches 240 minutes. If the two-story houses agree
  to 30, the cut is 6.5%, and if they agree to 60 it's 5.1%, though the first orders are still
  allowed and replay at 6.5%. The worst that I saw was 3.8% against 1.2%, with three groups.
- **An option that's given twice keeps its last value, with no message.** So
  `--replay a.csv --replay b.csv --orders` prints just b.csv's rows to send out, and exits 0.
- **A type's name may be empty, or only invisible characters.** Its orders then name nobody, as in
  `11:55,13:55,1,250,`. An escape sequence in a name also goes into `--orders` as it is.

### What I tried
- The search's quality, on 318 random scenarios. A longer step, a narrower window or larger groups
  never did better by more than 0.6% of the usual peak. In 30 more plans I replayed the orders with
  each row left out in turn, and only one row of them all was needless.
- The report's figures that are only tested, on 40 scenarios. Each row of "Draws" matched its own
  replay, as did the means, and the chart's watts matched `--csv`. "All released at" had the right
  time, and the load of the same orders written by hand.
- The model across its ranges, one field at a time, with cold days, heavy walls, and 1 to 20 days
  of weather. Among 288 houses of nearby seeds and types, no two had the same day.
- 265 sets of odd names through `--orders` and back, nulls, repeated fields and odd numbers in a
  scenario, joined files, and files of 300,000 rows that were reversed, or had an unclosed quote or
  a repeat in the last row. The example's report was the same with `STET_CORES` at 2, 3, 7 and 64.
