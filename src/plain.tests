// Slow and obvious versions of the tuned code, for tests to compare it with.
import random
import ./counts { Counts }
import ./curves { Curves }
import ./fleet { Fleet }
import ./house
import ./load { Load }
import ./menu { Menu }
import ./schedule { Order }
import ./simulation { Outcome }
import ./weather

// One house at a time, with no lanes, batches or threads.
pub fn run(houses: Fleet, orders: [Order]) -> Outcome {
  days = houses.scenario.weather
  var earlier = copy weather.by_minute(days[0], days[0])[..]
  for at in 1..days.size { earlier.extend(weather.by_minute(days[at - 1], days[at])) }
  var outcome = Outcome { load: List.filled(1440, 0) }
  for order in orders {
    for number in order.group.first..order.group.first + order.group.size {
      (home, start) = houses.draw(order.group.kind, number)
      var state = start
      for minute in earlier { state = house.step(home, state, minute, false) }
      for at, minute in weather.by_minute(days[days.size - 1], none) {
        state = house.step(home, state, minute, order.raise_at <= at < order.release_at)
        if state.is_running {
          outcome.load[at] += houses.scenario.houses[order.group.kind].unit_watts
        }
      }

      if state.has_opted_out { outcome.opt_outs += 1 }
      outcome.longest_control = max(outcome.longest_control, Int(state.minutes_controlled))
    }
  }

  outcome
}

// `count(choice, minute)` is how many units run.
pub fn counts_of(choice_count: Size, count: fn(Size, Int) -> u16) -> Counts {
  rows = List.filled_by(1440 * choice_count, at => count(at % choice_count, at / choice_count))
  Counts { morning: [], rows, stride: choice_count }
}

pub fn load_of(offered: Curves, choice: Size) -> Load {
  var curve = load.zero()
  offered.add_to(edit curve, choice)
  curve
}

pub fn total_of(menus: [Menu], choices: [Size]) -> Load {
  var total = load.zero()
  for at, offered in menus { load.add(edit total, load_of(offered.curves, choices[at])) }
  total
}

// The sum of the squares of the watts above `level`, added up in 16 lanes.
pub fn excess(others: [Int], own: [Int], level: Int) -> F64 {
  var sums = [0.0; 16]
  for minute, watts in own {
    over = F64(others[minute] + watts - level)
    if over > 0.0 { sums[minute % 16] += over * over }
  }

  sums.sum()
}

// Every schedule that a search has been at, in order.
pub type Trail = List<List<Size>>

pub fn end_of(trail: Trail) -> List<Size> { trail[trail.size - 1] }

pub fn search(menus: [Menu], number: Int, shakes: Size) -> Trail {
  var rng = random.stream(0, number), trail: Trail = [List.filled(menus.size, 0)]
  if number > 0 { shake(menus, menus.size, edit rng, edit trail) }
  settle(menus, edit trail)
  var best = end_of(trail)
  for _ in 0..shakes {
    trail.push(best)
    shake(menus, 3, edit rng, edit trail)
    settle(menus, edit trail)
    settled = end_of(trail)
    if load.peak(total_of(menus, settled)) < load.peak(total_of(menus, best)) { best = settled }
  }

  trail
}

fn shake(menus: [Menu], moves: Size, edit rng: random.Rng, edit trail: Trail) {
  var choices = end_of(trail)
  for _ in 0..moves {
    at = rng.below(menus.size)
    choices[at] = rng.below(menus[at].curves.choice_count)
    trail.push(choices)
  }
}

// Settles the trail's last schedule by working out the cost of every choice, over the whole day.
pub fn settle(menus: [Menu], edit trail: Trail) {
  for depth in [200, 60, 20, 6] {
    peak = load.peak(total_of(menus, end_of(trail)))
    level = peak - peak * depth / 1000
    make_passes(menus, edit trail, (_, loads, others, current) => {
      costs = loads.map(own => excess(others, own, level))
      var best = current
      for at, cost in costs {
        if cost < costs[best] { best = at }
      }

      best
    })
  }

  make_passes(menus, edit trail, (offered, loads, others, _) => {
    costs = List.filled_by(loads.size, choice => {
      var total = copy others
      load.add(edit total, loads[choice])
      (load.peak(total), offered.order(choice).minutes())
    })

    costs.find_min_by(cost => cost) else panic("a menu has a choice")
  })
}

fn make_passes(menus: [Menu], edit trail: Trail, choose: fn(Menu, [Load], Load, Size) -> Size) {
  loads = menus.map(
    offered => List.filled_by(offered.curves.choice_count, at => load_of(offered.curves, at))
  )
  var choices = end_of(trail)
  for _ in 0..10 {
    before = copy choices
    for at, offered in menus {
      var others = total_of(menus, choices)
      for minute, watts in loads[at][choices[at]] { others[minute] -= watts }
      choices[at] = choose(offered, loads[at], others, choices[at])
      trail.push(choices)
    }

    if choices == before { return }
  }
}
