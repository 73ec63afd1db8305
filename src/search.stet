// Proposes schedules for one size of group. There are far too many to try them all, so it moves one
// group's release at a time. It only proposes, and the ranking module decides.
import parallel
import random
import ./curves { Screen }
import ./load { Load }
import ./menu { Menu }

// A choice from each menu.
pub type Choices = List<Size>

// It's fixed, and not the number of cores, so that every machine finds the same schedules.
const searches = 4

// Each round shaves the load above a level that's this many thousandths below the peak so far. The
// early rounds settle the broad shape, and the later ones trim the spikes that are left.
const depths = [200, 60, 20, 6]

// With thousands of small groups, a few keep moving for hundreds of passes, and gain almost
// nothing.
const max_passes = 10

// A search is shaken this many times, divided by its number of groups. Large groups get stuck more
// easily, and are quicker to settle again.
const shakes_times_groups = 300

pub fn propose(menus: [Menu]) -> List<Choices> {
  shakes = shakes_times_groups / menus.size
  parallel.filled_by(searches, number => search(menus, number, shakes)).flatten()
}

// Settles a schedule, and then keeps moving a few groups at random and settling it again. Shaving
// can raise the peak, so it also proposes the best schedule that it passed on the way.
fn search(menus: [Menu], number: Int, shakes: Size) -> List<Choices> {
  var rng = random.stream(0, number), best = Draft(menus), screen = Screen()
  if number > 0 { best.shake(menus, menus.size, edit rng) }
  best.settle(menus, edit screen)
  var proposals: List<Choices> = [best.choices], lowest = best.lowest
  for _ in 0..shakes {
    var draft = copy best
    draft.shake(menus, 3, edit rng)
    draft.settle(menus, edit screen)
    proposals.push(draft.choices)
    if draft.lowest.cost < lowest.cost { lowest = draft.lowest }
    if load.peak(draft.total) < load.peak(best.total) { best = draft }
  }

  proposals.push(lowest.choices)
  proposals
}

// The cost is the peak and then the house-minutes, as in `ranking.best`.
data Visit { choices: Choices, cost: (Int, Int) }

type Draft {
  choices: Choices,
  total: Load,
  house_minutes: Int = 0,
  lowest: Visit,  // The best schedule that this draft has been.
  // The groups that have moved since, so that only their choices are copied.
  moved: List<Size> = [],
}

// A draft begins with every group left alone.
fn Draft.new(menus: [Menu]) -> Draft {
  var total = load.zero()
  for offered in menus { offered.curves.add_to(edit total, 0) }
  choices: Choices = List.filled(menus.size, 0)
  Draft { choices, total, lowest: Visit { choices, cost: (load.peak(total), 0) } }
}

fn Draft.move(edit self, menus: [Menu], at: Size, choice: Size) {
  (offered, current) = (menus[at], @choices[at])
  peak = offered.curves.apply_move(edit @total, current, choice)
  longer_by = offered.order(choice).minutes() - offered.order(current).minutes()
  @house_minutes += offered.group.size * longer_by
  @choices[at] = choice
  @moved.push(at)
  if (peak, @house_minutes) < @lowest.cost {
    @lowest.cost = (peak, @house_minutes)
    for changed in @moved { @lowest.choices[changed] = @choices[changed] }
    @moved.clear()
  }
}

fn Draft.shake(edit self, menus: [Menu], moves: Size, edit rng: random.Rng) {
  for _ in 0..moves {
    at = rng.below(menus.size)
    @move(menus, at, rng.below(menus[at].curves.choice_count))
  }
}

// Shaves the load at each depth, and then goes by the peak itself. There the screen's level is the
// peak so far, so it leaves the choices that wouldn't raise it.
fn Draft.settle(edit self, menus: [Menu], edit screen: Screen) {
  for depth in depths {
    peak = load.peak(@total)
    level = peak - peak * depth / 1000
    @improve(
      menus,
      edit screen,
      _ => level,
      (offered, total, current, contenders) => {
        least_excess(offered, total, current, contenders, level)
      },
    )
  }

  @improve(menus, edit screen, total => load.peak(total), least_peak)
}

// Moves one group at a time to the contender that `choose` returns, until no move helps.
fn Draft.improve(
  edit self,
  menus: [Menu],
  edit screen: Screen,
  level_for: fn(Load) -> Int,
  choose: fn(Menu, Load, Size, [Size]) -> Size,
) {
  screen.set(@total, level_for(@total))
  var settled = 0  // The groups in a row that are known to have their best choice.
  for _ in 0..max_passes {
    for at, offered in menus {
      current = @choices[at]
      screen.run(offered.curves, current)
      contenders = screen.contenders
      choice = if contenders.size == 1 {
        contenders[0]
      } else {
        choose(offered, @total, current, contenders)
      }

      if choice != current {
        @move(menus, at, choice)
        screen.set(@total, level_for(@total))
        settled = 0
      }

      settled += 1
      if settled == menus.size { return }
    }
  }
}

// Of choices with the same peak it takes the earliest, whose hold is never longer than a later
// one's, so that nobody is kept warm for nothing.
fn least_peak(offered: Menu, total: Load, current: Size, contenders: [Size]) -> Size {
  var best = contenders[0], lowest = offered.curves.peak_after(total, current, best)
  for choice in contenders[1..] {
    // Most choices are no better in that one minute, so their whole day needn't be added up.
    (peak, minute) = lowest
    if offered.curves.load_after(total, current, choice, minute) >= peak { continue }
    found = offered.curves.peak_after(total, current, choice)
    if found.0 < peak { (best, lowest) = (choice, found) }
  }

  best
}

// A tie goes to the current choice, and then to the earliest.
fn least_excess(offered: Menu, total: Load, current: Size, contenders: [Size], level: Int) -> Size {
  costs = offered.curves.excesses_after(total, current, contenders, level)
  var best: Size = 0
  for at, choice in contenders {
    if costs[at] < costs[best] or (costs[at] == costs[best] and choice == current) { best = at }
  }

  contenders[best]
}
