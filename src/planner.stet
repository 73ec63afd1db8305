// Tries each group size and its release times, and keeps the schedule with the lowest peak.
import parallel
import ./fleet { Fleet }
import ./group
import ./load { Load }
import ./menu { Menu }
import ./ranking { Candidate }
import ./scenario { HouseCount, Scenario }
import ./schedule { is_schedule }
import ./search { Picks }
import ./simulation { Outcome, is_load_of }

// What came of one group size.
pub data Tally { group_size: HouseCount, groups: Size, schedules: Size, lowest_peak: Int }

pub data Plan {
  usual: Load,          // With no house controlled.
  together: Candidate,  // With no staggering, for comparison.
  tried: List<Candidate>,
  tallies: List<Tally>,
  chosen: Candidate,
  outcome: Outcome,
}

pub fn plan(houses: Fleet) -> Plan {
  claim result.tried.has(result.chosen) and result.tried.has(result.together)
  claim every other in result.tried { is_schedule(other.orders, houses.scenario.houses) }
  claim is_load_of(result.outcome.load, houses, result.chosen.orders)
  claim every other in result.tried { load.peak(result.outcome.load) <= load.peak(other.load) }

  // The plan never causes a second peak that's higher than the one it was meant to avoid.
  claim every watts in result.outcome.load { watts <= load.peak(result.usual) }

  given = houses.scenario
  var menus = menu.simulate_all(houses), staggered = List<Candidate>()
  sizes = group_sizes(given)
  for size in sizes {
    invariant menu.cover(menus, given.houses)
      and every offered in menus { offered.is_right(houses) }
    invariant every other in staggered { is_schedule(other.orders, given.houses) }

    if size > given.program.smallest_group { menus = menu.merge(menus, houses, size) }
    staggered.append(parallel.map(staggered_picks(menus), picks => assemble(menus, size, picks)))
  }

  // Doing nothing and each unstaggered release are always tried, so the plan is never worse than
  // those. Their loads are the same for any size of group, and the largest would win the tie.
  largest = sizes[sizes.size - 1]
  var tried = parallel.filled_by(menus[0].curves.choices, pick => {
    assemble(menus, largest, all_pick(menus, pick))
  })

  tallies = sizes.map(size => tally(given, size, tried, staggered))
  tried.append(staggered)

  // The chosen schedule is run again from midnight, without the menus' shortcuts.
  chosen = ranking.best(tried)
  outcome = simulation.run(houses, chosen.orders)
  if outcome.load != chosen.load { panic("a schedule's load is the sum of its groups' loads") }

  usual = tried[0].load  // The first candidate leaves every group alone.
  together = tried[release_after_peak(tried[..menus[0].curves.choices], usual)]
  Plan { usual, together, tried, tallies, chosen, outcome }
}

// Doubles the smallest size until each type of house is a single group.
pub fn group_sizes(given: Scenario) -> List<HouseCount> {
  var size = given.program.smallest_group
  var sizes: List<HouseCount> = [size]
  while given.houses.any(kind => kind.count > size) {
    size = min(2 * size, scenario.max_houses_of_a_type)  // That holds any whole type.
    sizes.push(size)
  }

  sizes
}

// The search's proposals, without repeats, or any that give every group the same release.
fn staggered_picks(menus: [Menu]) -> List<Picks> {
  Set.of(search.propose(menus)).keys().filter(picks => picks.any(pick => pick != picks[0]))
}

fn tally(
  given: Scenario,
  size: HouseCount,
  unstaggered: [Candidate],
  staggered: [Candidate],
) -> Tally {
  var peaks = unstaggered.map(candidate => load.peak(candidate.load))
  for candidate in staggered {
    if candidate.group_size == size { peaks.push(load.peak(candidate.load)) }
  }

  Tally {
    group_size: size,
    groups: group.divide(given.houses, size).size,
    schedules: peaks.size,
    lowest_peak: peaks.min() else panic("doing nothing is tried"),
  }
}

fn all_pick(menus: [Menu], pick: Size) -> Picks { List.filled(menus.size, pick) }

fn assemble(menus: [Menu], group_size: HouseCount, picks: [Size]) -> Candidate {
  claim result.orders.map(order => order.group) == menus.map(offered => offered.group)

  var candidate = Candidate { group_size, orders: [], load: load.zero() }
  for at, offered in menus {
    invariant candidate.orders.size == at
    invariant every done in 0..at { candidate.orders[done].group == menus[done].group }

    candidate.orders.push(offered.order(picks[at]))
    offered.curves.add_to(edit candidate.load, picks[at])
  }

  candidate
}

// What a utility does without a plan: it holds through the usual peak, and lets go an hour later.
fn release_after_peak(unstaggered: [Candidate], usual: Load) -> Size {
  wanted = load.peak_minute(usual) + 60
  unstaggered.find_where(candidate => candidate.orders[0].release_at >= wanted)
    else unstaggered.size - 1
}
