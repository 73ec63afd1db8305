// Lemmas for the claims on a plan.
part of planner

proof fn the_last_limit_cuts_nothing(
  candidate: Candidate,
  houses: Fleet,
  limit: Limit,
  choice: Int,
) {
  spec program = houses.scenario.program

  require is_honest(candidate, houses), all_get(candidate.orders, program, limit, choice)
  require limit == program.latest_release.minute - program.earliest_raise.minute
    or every kind in houses.scenario.houses { kind.agreed_minutes <= limit }

  claim all_get(candidate.orders, program, no_limit, choice)
}

proof fn a_schedule_has_one_load(candidate: Candidate, curve: Load, houses: Fleet) {
  require is_honest(candidate, houses), is_load_of(curve, houses, candidate.orders)
  claim curve == candidate.load
}
