// Lemmas for the claims on a plan.
part of planner

proof fn the_last_limit_cuts_nothing(tried: Tried, houses: Fleet, limit: Limit) {
  spec program = houses.scenario.program

  require tried.has_comparisons(program, limit)
  require every other in tried.all() { is_honest(other, houses) }
  require limit == program.latest_release.minute - program.earliest_raise.minute
    or every kind in houses.scenario.houses { kind.agreed_minutes <= limit }

  claim tried.has_comparisons(program, no_limit)
}

proof fn a_schedule_has_one_load(candidate: Candidate, curve: Load, houses: Fleet) {
  require is_honest(candidate, houses), is_load_of(curve, houses, candidate.orders)
  claim curve == candidate.load
}
