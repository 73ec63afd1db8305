# Reviews

## 2027-01-09, at 1a54e56
Two bugs, both minor. I saw no wrong load, no broken promise to a household, and no panic.

### Bugs
**1. A tab in a name isn't treated as spacing, so two types' orders can look the same.**

    sed 's/new two-story/1970s ranch\\t/' examples/austin.json | tmp/main --orders

- Right answer: exit 1. NOTES.md refuses two types with the same name, "leaving aside case, spacing
  and characters that don't print", since that name says whom an order is for.
- What it did: exit 0, with the rows `11:55,13:55,1,250,1970s ranch` and
  `16:05,19:05,1,250,1970s ranch`, the second ending in a bare tab. They read as two orders for the
  same houses, and the second is for 180 minutes, where the ranches agreed to 120. `\u0001` in place
  of the tab is accepted too. The report does tell them apart, as it prints U+FFFD for the tab.
- The other way round, replaying the row `12:00,13:00,1,10,apartment` with a tab after it on the
  example is refused, as `no type of house named "apartment "` (that space is the tab). So is a tab
  between `1970s` and `ranch`. README.md says that names match whatever their spacing, and a space
  or a no-break space does.

**2. A type that agreed to no minutes makes planning five to seven times slower, up to minutes.**

    sed 's/11:00/00:00/; s/21:00/23:00/; s/"agreed_minutes": [0-9]*/"agreed_minutes": 1440/
      s/"smallest_group": 250/"smallest_group": 150, "step_minutes": 1/' examples/austin.json |
      sed '0,/"agreed_minutes": 1440/s//"agreed_minutes": 0/' | tmp/main

- Right answer: no longer than without the second `sed`, which is 31 s on four cores, as 4,000 of
  the 10,000 houses now have nothing to plan. Agreeing to 0 is the natural way to enter houses that
  aren't volunteers.
- What it did: took 3 min 33 s. Without the second `sed` and with `raise_f` 0, it took 4 min 12 s to
  say "Control no houses".
- Smaller scenarios show it too. With the example's own window, giving the ranches 0 minutes takes
  `smallest_group` 13 from 0.9 s to 6.6 s. With 600-minute agreements, `step_minutes` 1 and groups
  of 64, it takes 9 s to 48 s.
- The owner has accepted "today's run times", but the question then was the cost of more limits.

### For the owner to decide
- **A file of orders that's cut short at the end of a row is run, or printed to send out, as if it
  were whole.** The first 20 of the example's 40 rows raise the peak by 6.4%. The report shows "Left
  alone: 5,000", but `--orders` and `--csv` give no sign.
- **`--replay orders.csv --shift 45 --orders > orders.csv` loses the saved orders,** since the shell
  empties the file first. The program then says that the header is missing. README.md's example
  writes to another name, but doesn't say why.
- **A name such as `=1+1` or `-2 story` is written to `--orders` as it is,** so a spreadsheet that
  opens the file may take it for a formula.
- **Orders are matched to houses by a type's name, but houses are drawn by its place in the list.**
  Just reversing the example's types turns its replay's 18.0% cut into 17.2%, as another seed might.

These gaps are settled already, and are as README.md says:
- With the heat nine hours late, 30-minute rests and a window of 17:00 to 23:00, the printed peak is
  23.9 MW. The same orders and heat, run three hours earlier by the clock, reach 25.2 MW in what had
  been the hour after midnight.
- With 30-minute rests, the example's orders take about 2,500 houses past 82.5 °F, against 13 with
  no control, and the warmest to 85.9 °F. The limit is 82 °F. These figures are from my own model,
  as the program prints no temperatures.
- For 100 houses in groups of one, the printed cut is 22.8%, and the mean of 100 draws is 12.4%.

### What I tried
- 145 random scenarios, half of them at the ends of the ranges. In each, the plan's orders replayed
  to the same watts and opt-outs, no table showed a lower peak, and cutting the agreements to whole
  hours didn't give one. Random rows, shifted as far as they'd go each way, matched retyped files in
  `--csv` and `--orders`, and a minute more was refused. Every fifth gave the same on one core.
- A separate model of the houses, with its own random numbers. Under the example's orders, its mean
  peaks were within 0.3% of the program's, and its opt-outs within 1%.
- Odd shifts and options. Files with byte-order marks, CRs, blank lines, stray quotes, NULs, UTF-16
  and huge numbers, or given twice, through a link or piped from the program itself. Names with
  quotes, commas and line breaks. Damaged JSON, and a full or closed output.
- 30 million houses near the limit of 100,000 pairs (at most 57 s and 546 MB), 50,000 types, a year
  of weather, and 1,000 draws.
