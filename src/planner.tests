import random
import ./plain
import ./samples
import ./scenario { HouseType }
import ./schedule

test "group sizes double until one group holds the most common type" {
  var given = samples.street()
  expect group_sizes(given) == [2, 4]
  given.houses[1].count = 9
  expect group_sizes(given) == [2, 4, 8, 16]
  given.program.smallest_group = 100
  expect group_sizes(given) == [100]
}

test "a staggered plan beats doing nothing, where a release all at once makes things worse" {
  var given = samples.street()
  given.houses = [HouseType { ..samples.ranch(), count: 256 }]
  given.program.smallest_group = 32
  houses = Fleet(given, 1)
  made = plan(houses)
  expect made.usual
    == simulation.run(
      houses,
      made.chosen.orders.map(order => schedule.leave_alone(order.group)),
    ).load
  expect made.outcome == plain.run(houses, made.chosen.orders)
  expect made.together.load == simulation.run(houses, made.together.orders).load
  expect load.peak(made.chosen.load) < load.peak(made.usual)
  expect load.peak(made.together.load) > load.peak(made.usual)
  expect Set.of(made.chosen.orders.map(order => order.release_at)).size > 2
}

test "the lowest peak is printed, even if the search had moved on from it" {
  var given = samples.street()
  for at, count in [60, 30, 30] { given.houses[at].count = count }
  given.program.smallest_group = 30
  given.program.earliest_raise = day.Time { minute: 11 * 60 }
  given.program.step_minutes = 30

  // No schedule is lower. The search passes through this one, but never settles below 312,400.
  expect load.peak(plan(Fleet(given, 4)).outcome.load) == 311_000
}

fn cut_to(given: Scenario, minutes: scenario.AgreedMinutes) -> Scenario {
  var cut = given
  for edit kind in cut.houses { kind.agreed_minutes = min(kind.agreed_minutes, minutes) }
  cut
}

fn all_tried(houses: Fleet, limit: Limit) -> List<Candidate> {
  tried = try_limit(houses, limit).tried
  [tried.no_control] + tried.unstaggered + tried.staggered
}

fn planned_peak(given: Scenario, seed: u32) -> Int {
  load.peak(plan(Fleet(given, seed)).outcome.load)
}

test "agreeing to 600 minutes gives as low a peak as agreeing to 240" {
  set_time_limit(120s)
  var given = samples.street()
  for edit kind in given.houses {
    kind.count *= 10
    kind.agreed_minutes = 600
  }

  given.program.smallest_group = 20
  given.program.earliest_raise = day.Time { minute: 11 * 60 }
  expect planned_peak(given, 1) <= planned_peak(cut_to(given, 240), 1)
}

// Forty to eighty houses, with up to three releases in a window of up to six hours around the peak.
fn any_street(edit rng: random.Rng) -> Scenario {
  var given = samples.street()
  given.weather = [given.weather[1]]
  given.houses.truncate(2)
  for edit kind in given.houses {
    kind.count = rng.between(20, 40)
    kind.agreed_minutes = [rng.below(7) * 60, rng.below(400), 1440][rng.below(3)]
  }

  (opening, window) = (rng.between(11 * 60, 14 * 60), rng.between(1, 24) * 15)
  given.program = Program {
    ..given.program,
    earliest_raise: day.Time { minute: opening },
    latest_release: day.Time { minute: opening + window },
    step_minutes: window.ceil_div(rng.between(1, 3)),
    smallest_group: rng.between(15, 40),
  }

  given
}

test "cutting the agreements to whole hours never gives a lower peak" (seed: u32) {
  set_time_limit(120s)
  var rng = random.new(seed)
  given = any_street(edit rng)
  expect planned_peak(given, seed) <= planned_peak(cut_to(given, rng.below(7) * 60), seed)
}

test "a plan is the best of those for the agreements cut to each limit, and the longer wins a tie" {
  seed = u32(each(0..8))
  var rng = random.new(seed)
  given = any_street(edit rng)
  made = plan(Fleet(given, seed))
  window = given.program.latest_release.minute - given.program.earliest_raise.minute
  last = min(given.houses.map(kind => kind.agreed_minutes).max() else 0, window)
  var best: Candidate? = none, rows = List<LimitTally>()
  for limit in 0..=last {
    if limit != last and (limit == 0 or limit % 60 != 0) { continue }
    tried = all_tried(Fleet(cut_to(given, limit), seed), no_limit)
    rows.push(LimitTally { limit, lowest_peak: load.peak(ranking.best(tried).load) })
    best = ranking.best(if best is some(shorter) { tried + [shorter] } else { tried })
  }

  some(expected) = best else panic("there's a limit")
  expect made.limit_tallies == rows and made.outcome.load == expected.load
  expect made.chosen.orders.map(order => order.hold()) == expected.orders.map(order => order.hold())
  expect made.size_tallies.map(row => row.lowest_peak).min() == load.peak(expected.load)
}

test "nobody is held if it can't help" {
  var given = samples.street()
  match each(0..4) {
    0 => given.program.raise_f = 0.0
    1 => given.program.max_indoor_f = 60.0
    2 => for edit kind in given.houses { kind.agreed_minutes = 0 }
    else => for edit kind in given.houses {
      kind.thermostat_f = 110.0
      kind.indoor_heat_w = 0.0
      kind.sunlit_m2 = 0.0
    }
  }

  made = plan(Fleet(given, 1))
  expect made.chosen.house_minutes() == 0 and made.chosen.load == made.usual
}

fn standings_of(limit: Limit, only: Candidate) -> Standings {
  tried = Tried { no_control: only, unstaggered: [], staggered: [] }
  Standings(Round { limit, tried, size_tallies: [] })
}

test "of two limits that tie in everything, the longer wins" {
  alone = [schedule.leave_alone(group.divide(samples.street().houses, 2)[0])]
  var (early, late) = (load.zero(), load.zero())
  (early[900], late[960]) = (1000, 1000)
  longer = Candidate { group_size: 2, orders: alone, load: late }
  var standings = standings_of(120, longer)
  standings.add(standings_of(60, Candidate { ..longer, load: early }))
  expect standings.best == longer
}

type Few = Int where 1 <= it <= 4
data Kind { count: Few, agreed: scenario.AgreedMinutes, opt_out: scenario.Percent }

test "every plan keeps the rules" (seed: u32, kinds: [Kind; 2], smallest_group: Few) {
  set_time_limit(120s)

  // A handful of units all run at once many times a day, and then no hold can lower the peak.
  scale = if seed % 4 == 0 { 1 } else { 16 }
  var given = samples.street()
  given.program.smallest_group = smallest_group * scale
  given.program.step_minutes = 120
  given.houses = List.filled_by(kinds.size, at => HouseType {
    ..samples.ranch(),
    name: "type {at}",
    count: kinds[at].count * scale,
    agreed_minutes: kinds[at].agreed,
    opt_out_percent: kinds[at].opt_out,
  })

  houses = Fleet(given, seed)
  made = plan(houses)
  peak = made.outcome.load.max() else 0
  expect made.usual.any(watts => watts >= peak) and made.together.load.any(watts => watts >= peak)
  limits = schedule.limits(given)
  tried = all_tried(houses, limits[seed % limits.size])
  expect tried.all(other => other.load.any(watts => watts >= peak))
  for at, kind in kinds {
    orders = made.chosen.orders.filter(order => order.group.kind == at)
    expect orders.sum(order => order.group.size) == kind.count * scale
    for order in orders.filter(order => order.minutes() > 0) {
      expect order.minutes() <= kind.agreed
      expect 13 * 60 <= order.raise_at and order.release_at <= 21 * 60
    }
  }
}

test "each size's tally counts the unstaggered schedules and other proposals, under each limit" {
  var given = samples.street()
  for edit kind in given.houses { kind.count *= 10 }
  given.program.smallest_group = 20
  given.program.step_minutes = 120
  made = plan(Fleet(given, 1))
  expect made.size_tallies.map(tally => tally.group_size) == [20, 40]
  for tally in made.size_tallies {
    given.program.smallest_group = tally.group_size
    var peaks = List<Int>()
    for limit in [60, 120, 180] {
      houses = Fleet(cut_to(given, limit), 1)
      menus = menu.simulate_all(houses, no_limit)
      var proposals = Set.of(search.propose(menus))
      for choice in 0..5 { proposals.add(same_choice(menus, choice)) }
      peaks += proposals.map(choices => load.peak(plain.total_of(menus, choices)))
      expect tally.groups == menus.size
    }

    expect tally.schedules == peaks.size and tally.lowest_peak == peaks.min()
  }
}

type Opening = Int where 0 <= it < 23 * 60

data Terms {
  count: Few,
  agreed: scenario.AgreedMinutes,
  rest: scenario.RestMinutes,
  opt_out: scenario.Percent,
}

test "every curve that's tried is right, in any window" (
  seed: u32,
  kinds: [Terms; 2],
  opening: Opening,
  limit: scenario.Indoor,
) {
  var given = samples.street()
  given.weather = [given.weather[1]]
  given.program = Program {
    ..given.program,
    max_indoor_f: limit,
    earliest_raise: day.Time { minute: opening },
    latest_release: day.Time { minute: 23 * 60 },
    step_minutes: (23 * 60 - opening).ceil_div(3),
  }

  given.houses = List.filled_by(kinds.size, at => HouseType {
    ..samples.ranch(),
    name: "type {at}",
    count: kinds[at].count,
    agreed_minutes: kinds[at].agreed,
    rest_minutes: kinds[at].rest,
    opt_out_percent: kinds[at].opt_out,
  })

  houses = Fleet(given, seed)
  limits = schedule.limits(given)
  for other in all_tried(houses, limits[seed % limits.size]) {
    expect other.load == plain.run(houses, other.orders).load
  }

  // A whole plan could have 23 limits, and "No control" is the same with one.
  made = plan(Fleet(cut_to(given, 60), seed))
  alone = group.divide(given.houses, 1).map(members => schedule.leave_alone(members))
  expect made.usual == plain.run(houses, alone).load
}

test "everyone's release is the first that's an hour after the usual peak, or else the latest" {
  houses = Fleet(samples.street(), 1)
  menus = menu.simulate_all(houses, no_limit)
  offered = try_unstaggered(menus, 2, proof_only(houses), proof_only(no_limit))
  (peak, release) = each((0, 14 * 60), (15 * 60, 16 * 60), (15 * 60 + 1, 17 * 60), (1439, 21 * 60))
  var usual = load.zero()
  usual[peak] = 1
  expect release_after_peak(offered, usual).orders.all(order => order.release_at == release)
}

test "if the window ends at the usual peak, everyone's release is the latest, after a whole hold" {
  var given = samples.street()
  for edit kind in given.houses { kind.count *= 10 }
  given.program.smallest_group = 20
  given.program.earliest_raise = day.Time { minute: 11 * 60 }
  given.program.latest_release = day.Time { minute: 15 * 60 }
  for order in plan(Fleet(given, 1)).together.orders {
    expect order.release_at == 15 * 60 and order.minutes() == order.group.agreed_minutes
  }
}
