// Tries each group size and its release times, and keeps the schedule with the lowest peak.
import ./fleet { Fleet }
import ./load { Load }
import ./menu { Menu }
import ./ranking { Candidate }
import ./scenario { HouseCount, Scenario }
import ./search { Picks }
import ./simulation { Outcome }

pub data Plan {
  usual: Load,          // With no house controlled.
  together: Candidate,  // With no staggering, for comparison.
  tried: List<Candidate>,
  chosen: Candidate,
  outcome: Outcome,
}

pub fn plan(houses: Fleet) -> Plan {
  claim result.tried.has(result.chosen)
  claim every other in result.tried { load.peak(result.outcome.load) <= load.peak(other.load) }

  // The plan never causes a second peak that's higher than the one it was meant to avoid.
  claim every watts in result.outcome.load { watts <= load.peak(result.usual) }

  given = houses.scenario
  var menus = menu.simulate_all(houses), tried = List<Candidate>()
  sizes = group_sizes(given)
  for size in sizes {
    if size > given.program.smallest_group { menus = menu.merge(menus, given, size) }
    tried.append(candidates(menus, size))
  }

  // The chosen schedule is run again from midnight, without the menus' shortcuts.
  chosen = ranking.best(tried)
  outcome = simulation.run(houses, chosen.orders)
  if outcome.load != chosen.load { panic("a schedule's load is the sum of its groups' loads") }

  largest = sizes[sizes.size - 1]
  usual = tried[0].load  // The first candidate leaves every group alone.
  together = assemble(menus, largest, all_pick(menus, release_after_peak(menus[0], usual)))
  Plan { usual, together, tried, chosen, outcome }
}

// Doubles the smallest size until each type of house is a single group.
pub fn group_sizes(given: Scenario) -> List<HouseCount> {
  var size = given.program.smallest_group
  var sizes: List<HouseCount> = [size]
  while given.houses.any(kind => kind.count > size) {
    size = min(2 * size, scenario.max_houses_of_a_type)  // That holds any whole type.
    sizes.push(size)
  }

  sizes
}

// Doing nothing and each unstaggered release are always tried, so the plan is never worse than
// those.
fn candidates(menus: [Menu], size: HouseCount) -> List<Candidate> {
  var proposals = Set<Picks>()
  for pick in 0..menus[0].choices.size { proposals.add(all_pick(menus, pick)) }
  proposals.extend(search.propose(menus))
  proposals.map(picks => assemble(menus, size, picks))
}

fn all_pick(menus: [Menu], pick: Size) -> Picks { List.filled(menus.size, pick) }

fn assemble(menus: [Menu], group_size: HouseCount, picks: [Size]) -> Candidate {
  var candidate = Candidate { group_size, orders: [], load: load.zero() }
  for at, offered in menus {
    choice = offered.choices[picks[at]]
    candidate.orders.push(choice.order)
    load.add(edit candidate.load, choice.load)
  }

  candidate
}

// What a utility does without a plan: it holds through the usual peak, and lets go an hour later.
fn release_after_peak(offered: Menu, usual: Load) -> Size {
  wanted = load.peak_minute(usual) + 60
  offered.choices.find_where(choice => choice.order.release_at >= wanted)
    else offered.choices.size - 1
}
