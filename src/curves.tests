import random
import ./plain

fn group_of(size: Int) -> Group {
  Group { kind: 0, first: 0, size, unit_watts: 50_000, agreed_minutes: 60 }
}

// Counts for each choice and minute, which are often the most that `size` houses can give.
fn any_counts(edit rng: random.Rng, size: Int, raises: [Int]) -> List<List<u16>> {
  var counts = List<List<u16>>()
  for choice in 0..=raises.size {
    var row = List.filled_by(minutes_per_day, _ => u16(min(rng.below(2 * size), size)))
    if choice > 0 {
      row[..raises[choice - 1]].copy_from(counts[0][..raises[choice - 1]])
    }

    counts.push(row)
  }

  counts
}

test "curves read back as the sum of their parts, at every width" {
  var rng = random.new(1)
  raises: List<Int> = each([0], [15, 16, 17, 17, 700], [660, 660, 660, 665, 800, 801, 1380])
  sizes: List<Int> = each(
    [1],
    [200, 55],
    [255, 1],
    [1000, 23],
    [1023, 1],
    [65_535],
    [65_535, 1],
    [65_535, 65_535, 9],
  )
  var whole = Curves(group_of(sizes.sum()), raises)
  var expected = List.filled(raises.size + 1, load.zero())
  for size in sizes {
    counts = any_counts(edit rng, size, raises)
    var part = Curves(group_of(size), raises)
    part.add_houses(plain.counts_of(part.choice_count, (choice, minute) => counts[choice][minute]))
    whole.add_part(part)
    for choice, row in counts {
      load.add(edit expected[choice], row.map(count => 50_000 * Int(count)))
    }
  }

  for choice, curve in expected { expect plain.load_of(whole, choice) == curve }
}

test "a move's total, peak and excess agree with plain sums" (seed: u32, level: u32) {
  var rng = random.new(seed)
  (size, raises) = ([7, 1000, 60_000][rng.below(3)], [100, 660, 665, 1300])
  counts = any_counts(edit rng, size, raises)
  var offered = Curves(group_of(size), raises), screen = Screen()
  offered.add_houses(
    plain.counts_of(offered.choice_count, (choice, minute) => counts[choice][minute])
  )
  others = List.filled_by(minutes_per_day, _ => rng.below(1 << 33))
  (current, choice) = (rng.below(offered.choice_count), rng.below(offered.choice_count))
  var total: Load = copy others, moved: Load = copy others
  offered.add_to(edit total, current)
  offered.add_to(edit moved, choice)
  costs = List.filled_by(
    offered.choice_count,
    at => plain.excess(others, plain.load_of(offered, at), level),
  )
  (peak, minute) = offered.peak_after(total, current, choice)
  expect peak == moved.max() and moved[minute] == peak
  any_minute = rng.below(minutes_per_day)
  expect offered.load_after(total, current, choice, any_minute) == moved[any_minute]
  expect offered.excesses_after(total, current, [choice], level) == [costs[choice]]
  expect offered.excesses_after(total, current, [0, 1, 2, 3, 4], level) == costs

  screen.set(total, level)
  screen.run(offered, current)
  for at, cost in costs {
    if costs.all(other => cost <= other) { expect screen.contenders.has(at) }
  }

  expect offered.apply_move(edit total, current, choice) == moved.max()
  expect total == moved
}

test "the excess is exact when only some of the day is near the level" (seed: u32) {
  var rng = random.new(seed)
  (size, raises) = ([7, 1000, 60_000][rng.below(3)], [100, 660, 665, 700, 900, 901, 1300, 1400])
  counts = any_counts(edit rng, size, raises)
  var offered = Curves(group_of(size), raises)
  offered.add_houses(
    plain.counts_of(offered.choice_count, (choice, minute) => counts[choice][minute])
  )
  var others = load.zero()
  for _ in 0..rng.below(20) { others[rng.below(minutes_per_day)] = rng.below(1 << 33) }
  (current, level) = (rng.below(offered.choice_count), 50_000 * size - 1 + rng.below(3))
  var total: Load = copy others
  offered.add_to(edit total, current)
  choices = List.filled_by(offered.choice_count, at => Size(at)).filter(_ => rng.below(2) == 0)
  expect offered.excesses_after(total, current, choices, level)
    == choices.map(at => plain.excess(others, plain.load_of(offered, at), level))
}

test "the screen keeps the best choice, even if single precision can't tell it from another" {
  // Each choice has the same counts in another order, so only the others' ripple separates them.
  var rng = random.new(each(0..20)), screen = Screen()
  usual = List.filled_by(minutes_per_day, _ => u16(rng.below(1000)))
  var offered = Curves(group_of(1000), List.filled(8, 0))
  offered.add_houses(
    plain.counts_of(
      offered.choice_count,
      (choice, minute) => usual[(minute + 77 * choice) % minutes_per_day],
    )
  )
  others = List.filled_by(minutes_per_day, _ => 500_000_000 + rng.below(8))
  var total: Load = copy others
  offered.add_to(edit total, 0)
  screen.set(total, 400_000_000)
  screen.run(offered, 0)
  costs = List.filled_by(9, at => plain.excess(others, plain.load_of(offered, at), 400_000_000))
  expect costs.find_min_by(cost => cost) is some(best) and screen.contenders.has(best)
}

test "a choice that repeats another's curve only contends if it's the current one" {
  // Each choice adds a unit for one minute, or for none. They all tie, as nothing passes the level.
  (minutes, current, contenders) = each(
    ([-1, -1, -1, -1, -1, -1], 0, "[0]"),
    ([-1, -1, -1, -1, -1, -1], 4, "[0, 4]"),
    ([-1, 700, 700, -1, 701, 1439], 0, "[0, 1, 4, 5]"),
    ([-1, 700, 700, -1, 701, 701], 2, "[0, 1, 2, 4]"),
  )
  raises = List.filled(5, 700)
  var part = Curves(group_of(1), raises), whole = Curves(group_of(300), raises), screen = Screen()
  part.add_houses(plain.counts_of(6, (choice, minute) => if minute == minutes[choice] {
    1
  } else {
    0
  }))

  whole.add_part(part)
  for offered in [part, whole] {
    screen.set(plain.load_of(offered, current), 50_000)
    screen.run(offered, current)
    expect "{screen.contenders}" == contenders
  }
}
