// Proposes schedules for one size of group. There are far too many to try them all, so it moves one
// group's release at a time. It only proposes, and the ranking module decides.
import parallel
import random
import ./load { Load }
import ./menu { Menu }

// For each menu, the position of one of its choices.
pub type Picks = List<Size>

// It's fixed, and not the number of cores, so that every machine finds the same schedules.
const searches = 4

// Each round shaves the load above a level that's this many thousandths below the peak so far. The
// early rounds settle the broad shape, and the later ones trim the spikes that are left.
const depths = [200, 60, 20, 6]

// With thousands of small groups, a few keep moving for hundreds of passes, and gain almost
// nothing.
const max_passes = 10

// A search is shaken this many times, divided by its number of groups. Large groups get stuck more
// easily, and are quicker to settle again.
const shakes_times_groups = 300

pub fn propose(menus: [Menu]) -> List<Picks> {
  parallel.filled_by(searches, number => search(menus, number)).flatten()
}

// Settles a schedule, and then keeps moving a few groups at random and settling it again.
fn search(menus: [Menu], number: Int) -> List<Picks> {
  var rng = random.stream(0, number), best = Draft(menus)
  if number > 0 { best.shake(menus, menus.size, edit rng) }
  best.settle(menus)
  var proposals: List<Picks> = [best.picks]
  for _ in 0..shakes_times_groups / menus.size {
    var draft = copy best
    draft.shake(menus, 3, edit rng)
    draft.settle(menus)
    proposals.push(draft.picks)
    if load.peak(draft.total) < load.peak(best.total) { best = draft }
  }

  proposals
}

type Draft { picks: Picks, total: Load }

// A draft begins with every group left alone.
fn Draft.new(menus: [Menu]) -> Draft {
  var total = load.zero()
  for offered in menus { load.add(edit total, offered.choices[0].load) }
  Draft { picks: List.filled(menus.size, 0), total }
}

// Lets `choose` pick again for one group, given the load of all the others.
fn Draft.repick(edit self, menus: [Menu], at: Size, choose: fn(Load) -> Size) {
  choices = menus[at].choices
  load.subtract(edit @total, choices[@picks[at]].load)
  @picks[at] = choose(@total)
  load.add(edit @total, choices[@picks[at]].load)
}

fn Draft.shake(edit self, menus: [Menu], moves: Size, edit rng: random.Rng) {
  for _ in 0..moves {
    at = rng.below(menus.size)
    pick = rng.below(menus[at].choices.size)
    @repick(menus, at, _ => pick)
  }
}

fn Draft.settle(edit self, menus: [Menu]) {
  for depth in depths {
    peak = load.peak(@total)
    @shave(menus, peak - peak * depth / 1000)
  }

  @lower_peak(menus)
}

// Moves one group at a time to its best choice, until no move helps.
fn Draft.shave(edit self, menus: [Menu], level: Int) {
  for _ in 0..max_passes {
    before = copy @picks
    for at, offered in menus {
      @repick(menus, at, others => least_excess(offered, before[at], others, level))
    }

    if @picks == before { return }
  }
}

// The same, but by the peak itself.
fn Draft.lower_peak(edit self, menus: [Menu]) {
  for _ in 0..max_passes {
    before = copy @picks
    for at, offered in menus { @repick(menus, at, others => least_peak(offered, others)) }
    if @picks == before { return }
  }
}

// Of choices with the same peak it takes the shortest, so that nobody is kept warm for nothing.
fn least_peak(offered: Menu, others: Load) -> Size {
  (from, to) = busy_minutes(offered, others, load.peak(others))
  best = offered.choices.find_min_by(choice => {
    (peak_with(others[from..to], choice.load[from..to]), choice.order.minutes())
  })

  best else panic("a menu has a choice")
}

fn least_excess(offered: Menu, current: Size, others: Load, level: Int) -> Size {
  (from, to) = busy_minutes(offered, others, level)
  costs = offered.choices.map(choice => excess(others[from..to], choice.load[from..to], level))
  var best = current
  for at, cost in costs {
    if cost < costs[best] { best = at }
  }

  best
}

// The vector loops take this many minutes at a time, which divides the day evenly. They work in
// floats, which need no overflow guards, and are exact for any sum of watts.
const stride = 16

// Returns the strides outside which the load can't pass `level`, whatever this group does.
fn busy_minutes(offered: Menu, others: Load, level: Int) -> (Size, Size) {
  floor = level - offered.group.full_watts()
  first = others.find_where(watts => watts > floor) else return (0, 0)
  last = others.find_last_where(watts => watts > floor) else return (0, 0)
  (first - first % stride, (last + 1).round_up(stride))
}

simd fn peak_with(others: [Int], own: [Int]) -> F64 {
  require others.size == own.size, own.size % stride == 0

  var peaks = [0.0; stride]
  for start in 0..own.size by stride {
    for k in 0..stride {
      watts = F64(others[start + k]) + F64(own[start + k])
      peaks[k] = if watts > peaks[k] { watts } else { peaks[k] }
    }
  }

  var peak = 0.0
  for watts in peaks {
    peak = if watts > peak { watts } else { peak }
  }

  peak
}

// The sum of the squares of the watts above `level`. Unlike the peak, it rewards a move that lowers
// one of two equal humps.
simd fn excess(others: [Int], own: [Int], level: Int) -> F64 {
  require others.size == own.size, own.size % stride == 0

  var sums = [0.0; stride]
  for start in 0..own.size by stride {
    for k in 0..stride {
      over = F64(others[start + k]) + F64(own[start + k]) - F64(level)
      sums[k] += if over > 0.0 { over * over } else { 0.0 }
    }
  }

  sums.sum()
}
