// Tries each limit on the holds, each group size and its release times, and keeps the schedule with
// the lowest peak.
part proofs/planner

import parallel
import ./day { minutes_per_day }
import ./fleet { Fleet }
import ./group
import ./load { Load }
import ./menu { Menu }
import ./ranking { Candidate }
import ./scenario { HouseCount, Program, Scenario }
import ./schedule { Limit, Order, is_schedule, no_limit, possible_hold }
import ./search { Choices }
import ./simulation { Outcome, group_watts, is_load_of }

// What came of one group size.
pub data SizeTally { group_size: HouseCount, groups: Size, schedules: Size, lowest_peak: Int }

// What came of one limit.
pub data LimitTally { limit: Limit, lowest_peak: Int }

pub data Plan {
  usual: Load,          // With no house controlled.
  together: Candidate,  // With no staggering, for comparison.
  tried: ProofOnly<List<Candidate>>,
  size_tallies: List<SizeTally>,
  limit_tallies: List<LimitTally>,  // Shortest first.
  chosen: Candidate,
  outcome: Outcome,
}

// Each house gets one order, inside the program's window, and the load is what those orders give.
pub spec fn is_honest(candidate: Candidate, houses: Fleet) -> Bool {
  opaque
  is_schedule(candidate.orders, houses.scenario.houses)
    and (every order in candidate.orders { order.keeps_to(houses.scenario.program) })
    and is_load_of(candidate.load, houses, candidate.orders)
}

pub fn plan(houses: Fleet) -> Plan {
  claim result.tried.has(result.chosen) and result.tried.has(result.together)
  claim every other in result.tried { is_honest(other, houses) }
  claim is_load_of(result.outcome.load, houses, result.chosen.orders)
  claim every other in result.tried { load.peak(result.outcome.load) <= load.peak(other.load) }

  // Neither of the report's tables shows a peak that's lower than the plan's.
  claim every row in result.size_tallies { load.peak(result.outcome.load) <= row.lowest_peak }
  claim every row in result.limit_tallies { load.peak(result.outcome.load) <= row.lowest_peak }

  // Every limit has its row, which shows the peak of a schedule that was ranked.
  claim result.limit_tallies.map(row => row.limit) == schedule.limits(houses.scenario)
  claim every row in result.limit_tallies {
    any other in result.tried { load.peak(other.load) == row.lowest_peak }
  }

  // "No control" is the load with no orders at all.
  claim is_load_of(result.usual, houses, [])

  // "All released at" gives every group the same release, after as long a hold as it may have.
  claim any choice in 1..schedule.order_count(houses.scenario.program) {
    all_get(result.together.orders, houses.scenario.program, no_limit, choice)
  }

  // Doing nothing is tried, and so is each release for everyone at once.
  claim every choice in 0..schedule.order_count(houses.scenario.program) {
    any other in result.tried {
      all_get(other.orders, houses.scenario.program, no_limit, choice)
    }
  }

  // The plan never causes a second peak that's higher than the one it was meant to avoid.
  claim every watts in result.outcome.load { watts <= load.peak(result.usual) }

  // The longest limit cuts no hold short, so its round has the schedules for comparison.
  limits = schedule.limits(houses.scenario)
  uncut = try_limit(houses, limits[limits.size - 1])
  usual = copy uncut.tried.no_control.load
  together = release_after_peak(uncut.tried.unstaggered, usual)
  proof simulation.nobody_is_held(usual, houses, uncut.tried.no_control.orders)
  proof the_last_limit_cuts_nothing(uncut.tried, houses, uncut.limit)

  var standings = Standings(uncut)
  for at in reverse 0..limits.size - 1 {
    invariant every other in standings.tried { is_honest(other, houses) }
    invariant standings.limit_tallies.map(row => row.limit) == limits[at..]

    standings.add(Standings(try_limit(houses, limits[at])))
  }

  Standings { tried, size_tallies, limit_tallies, best: chosen } = take standings

  // The chosen schedule is run again from midnight, which also counts its opt-outs.
  outcome = simulation.run(houses, chosen.orders)

  // The two loads are the same, so this panic could only catch a fault in the compiler or the
  // processor.
  prove outcome.load == chosen.load by { a_schedule_has_one_load(chosen, outcome.load, houses) }
  if outcome.load != chosen.load { panic("a schedule's load is the sum of its groups' loads") }

  Plan { usual, together, tried, size_tallies, limit_tallies, chosen, outcome }
}

// The schedules that are ranked under one limit.
data Tried {
  no_control: Candidate,
  unstaggered: List<Candidate>,  // Every group has the same release, for each release in turn.
  staggered: List<Candidate>,
}

spec fn Tried.all(self) -> List<Candidate> { [@no_control] + @unstaggered + @staggered }

// "No control" leaves every group alone, and each release has an unstaggered schedule.
spec fn Tried.has_comparisons(self, program: Program, limit: Limit) -> Bool {
  all_get(@no_control.orders, program, limit, 0)
    and @unstaggered.size == schedule.order_count(program) - 1
    and every at in 0..@unstaggered.size {
      all_get(@unstaggered[at].orders, program, limit, at + 1)
    }
}

// What came of one limit, before it's ranked.
data Round { limit: Limit, tried: Tried, size_tallies: List<SizeTally> }

fn try_limit(houses: Fleet, limit: Limit) -> Round {
  claim result.limit == limit and every other in result.tried.all() { is_honest(other, houses) }
  claim result.tried.has_comparisons(houses.scenario.program, limit)
  claim every row in result.size_tallies {
    any other in result.tried.all() { load.peak(other.load) == row.lowest_peak }
  }

  given = houses.scenario
  var menus = menu.simulate_all(houses, limit), staggered = List<Candidate>()
  sizes = group_sizes(given)
  for size in sizes {
    invariant every other in staggered { is_honest(other, houses) }

    if size > given.program.smallest_group { menus = menu.merge(menus, houses, limit, size) }
    staggered.append(try_staggered(menus, size, proof_only(houses), proof_only(limit)))
  }

  // The other schedules' loads are the same for any size of group, and the largest would win the
  // tie.
  largest = sizes[sizes.size - 1]
  no_control =
    assemble(menus, largest, same_choice(menus, 0), proof_only(houses), proof_only(limit))
  unstaggered = try_unstaggered(menus, largest, proof_only(houses), proof_only(limit))
  tried = Tried { no_control, unstaggered, staggered }
  size_tallies = sizes.map(size => size_tally(given, size, tried))
  Round { limit, tried, size_tallies }
}

// What's kept of one or more rounds. Only the best schedule is, so that memory doesn't grow with
// the number of limits.
type Standings {
  tried: ProofOnly<List<Candidate>>,
  size_tallies: List<SizeTally>,
  limit_tallies: List<LimitTally>,
  best: Candidate,
}
  claim @tried.has(@best)
  claim every other in @tried { load.peak(@best.load) <= load.peak(other.load) }
  claim every row in @size_tallies { load.peak(@best.load) <= row.lowest_peak }
  claim every row in @limit_tallies {
    any other in @tried { load.peak(other.load) == row.lowest_peak }
  }

fn Standings.new(take round: Round) -> Standings {
  proved require every row in round.size_tallies {
    any other in round.tried.all() { load.peak(other.load) == row.lowest_peak }
  }

  claim result.tried == round.tried.all()
    and result.limit_tallies.map(row => row.limit) == [round.limit]

  Round { limit, tried, size_tallies } = take round
  Tried { no_control, unstaggered, staggered } = take tried
  candidates = [no_control] + unstaggered + staggered
  best = ranking.best(candidates)
  Standings {
    tried: proof_only(candidates),
    size_tallies,
    limit_tallies: [LimitTally { limit, lowest_peak: load.peak(best.load) }],
    best,
  }
}

// The longer limits come first, so they win a tie.
fn Standings.add(edit self, take shorter: Standings) {
  claim @tried == old @tried + shorter.tried
  claim @limit_tallies == shorter.limit_tallies + old @limit_tallies

  @tried = proof_only(@tried + shorter.tried)
  @best = ranking.best([@best, shorter.best])
  @limit_tallies = shorter.limit_tallies + @limit_tallies
  for at, more in shorter.size_tallies {
    @size_tallies[at].schedules += more.schedules
    @size_tallies[at].lowest_peak = min(@size_tallies[at].lowest_peak, more.lowest_peak)
  }
}

// Every group gets the same one of its possible orders.
pub spec fn all_get(orders: [Order], program: Program, limit: Limit, choice: Int) -> Bool {
  every order in orders {
    order.hold() == possible_hold(min(order.group.agreed_minutes, limit), program, choice)
  }
}

// The search's proposals, without repeats, or any that give every group the same release.
fn try_staggered(
  menus: [Menu],
  size: HouseCount,
  houses: ProofOnly<Fleet>,
  limit: ProofOnly<Limit>,
) -> List<Candidate> {
  proved require menu.are_right(menus, houses, limit)
  claim every other in result { is_honest(other, houses) }

  proposals = Set.of(search.propose(menus)).keys()
  staggered = proposals.filter(choices => choices.any(choice => choice != choices[0]))
  parallel.map(staggered, choices => assemble(menus, size, choices, houses, limit))
}

// Gives every group the same release, for each release in turn.
fn try_unstaggered(
  menus: [Menu],
  size: HouseCount,
  houses: ProofOnly<Fleet>,
  limit: ProofOnly<Limit>,
) -> List<Candidate> {
  proved require menu.are_right(menus, houses, limit)
  claim result.size == schedule.order_count(houses.scenario.program) - 1
  claim every at in 0..result.size {
    is_honest(result[at], houses)
      and all_get(result[at].orders, houses.scenario.program, limit, at + 1)
  }

  parallel.filled_by(menus[0].curves.choice_count - 1, at => {
    assemble(menus, size, same_choice(menus, at + 1), houses, limit)
  })
}

// Doubles the smallest size until each type of house is a single group.
pub fn group_sizes(given: Scenario) -> List<HouseCount> {
  var size = given.program.smallest_group
  var sizes: List<HouseCount> = [size]
  while given.houses.any(kind => kind.count > size) {
    size = min(2 * size, scenario.max_houses_of_a_type)  // That holds any whole type.
    sizes.push(size)
  }

  sizes
}

fn size_tally(given: Scenario, size: HouseCount, tried: Tried) -> SizeTally {
  claim any other in tried.all() { load.peak(other.load) == result.lowest_peak }

  var peaks = tried.unstaggered.map(candidate => load.peak(candidate.load))
  peaks.push(load.peak(tried.no_control.load))
  for candidate in tried.staggered {
    if candidate.group_size == size { peaks.push(load.peak(candidate.load)) }
  }

  SizeTally {
    group_size: size,
    groups: group.divide(given.houses, size).size,
    schedules: peaks.size,
    lowest_peak: peaks.min() else panic("doing nothing is tried"),
  }
}

fn same_choice(menus: [Menu], choice: Size) -> Choices { List.filled(menus.size, choice) }

fn assemble(
  menus: [Menu],
  group_size: HouseCount,
  choices: [Size],
  houses: ProofOnly<Fleet>,
  limit: ProofOnly<Limit>,
) -> Candidate {
  require choices.size == menus.size
  claim if menu.are_right(menus, houses, limit) { is_honest(result, houses) }
  claim result.orders.size == menus.size and every at in 0..menus.size {
    result.orders[at].group == menus[at].group
      and result.orders[at].hold() == menus[at].hold(choices[at])
  }

  var candidate = Candidate { group_size, orders: [], load: load.zero() }
  for at, offered in menus {
    invariant candidate.orders.size == at
    invariant every done in 0..at {
      order = candidate.orders[done]
      order.group == menus[done].group
        and order.hold() == menus[done].hold(choices[done])
        and order.keeps_to(menus[done].program)
    }

    invariant if menu.are_right(menus, houses, limit) {
      every minute in 0..minutes_per_day {
        candidate.load[minute] == candidate.orders.sum(order => group_watts(houses, order, minute))
      }
    }

    order = offered.order(choices[at])
    offered.curves.add_to(edit candidate.load, choices[at])
    prove if menu.are_right(menus, houses, limit) {
      every minute in 0..minutes_per_day {
        offered.curves.unit_watts * offered.curves.count(choices[at], minute)
          == group_watts(houses, order, minute)
      }
    } by {
      prove offered.is_right(houses, limit)
    }

    candidate.orders.push(order)
  }

  proof if menu.are_right(menus, houses, limit) {
    simulation.groups_add_up(candidate.load, houses, candidate.orders)
  }

  candidate
}

// What a utility does without a plan: it holds through the usual peak, and lets go an hour later.
fn release_after_peak(unstaggered: [Candidate], usual: Load) -> Candidate {
  require unstaggered.size > 0
  claim unstaggered.has(result)

  wanted = load.peak_minute(usual) + 60
  unstaggered.first_where(candidate => candidate.orders[0].release_at >= wanted)
    else unstaggered[unstaggered.size - 1]
}
