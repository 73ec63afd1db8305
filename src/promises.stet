// What the program promises a household. Nothing here is built.
//
// The first half is about any run of the plain rule, for every house, weather and hold. The second
// shows that each of a fleet's houses makes one such run, from the first minute of weather to the
// end of the planned day. Its states are those of `Fleet.state_at`, which the final run's lanes end
// in (`simulation.run_batch`), and which every curve is added up from (`planner.plan`).
import ./day { minutes_per_day }
import ./fleet { Fleet }
import ./house { Hold, House, State, no_hold, state_after, step }
import ./scenario
import ./schedule { Order, hold_on, is_schedule }
import ./weather { Weather }

spec data Run { home: House, start: State, minutes: [Weather], hold: Hold }

spec fn Run.before(self, minute: Int) -> State {
  state_after(@home, @start, @minutes, @hold, minute)
}

// A minute is controlled if anything in it goes differently because the utility asked. This doesn't
// rely on the house's own count of its minutes.
spec fn Run.is_controlled(self, minute: Int) -> Bool {
  0 <= minute < @minutes.size
    and not identical(@before(minute + 1), step(@home, @before(minute), @minutes[minute], false))
}

spec fn Run.controlled_before(self, minute: Int) -> Int {
  decreases minute

  if minute <= 0 {
    0
  } else {
    @controlled_before(minute - 1) + if @is_controlled(minute - 1) { 1 } else { 0 }
  }
}

pub proof fn no_control_after_opting_out(run: Run, left: Int, later: Int) {
  require 0 <= left <= later < run.minutes.size, run.before(left).has_opted_out
  claim not run.is_controlled(later)
  claim run.before(later).has_opted_out
  decreases later - left

  if later > left { no_control_after_opting_out(run, left, later - 1) }
}

pub proof fn no_control_beyond_the_agreed_minutes(run: Run) {
  claim run.controlled_before(run.minutes.size) <= run.home.agreed_minutes

  controlled_minutes_are_counted(run, run.minutes.size)
}

proof fn controlled_minutes_are_counted(run: Run, minute: Int) {
  require 0 <= minute <= run.minutes.size
  claim run.controlled_before(minute) <= run.before(minute).minutes_controlled
  claim run.controlled_before(minute) <= run.home.agreed_minutes
  decreases minute

  if minute > 0 { controlled_minutes_are_counted(run, minute - 1) }
}

pub proof fn no_control_outside_the_hold(run: Run, minute: Int) {
  require minute < run.hold.raise_at or minute >= run.hold.release_at
  claim not run.is_controlled(minute)
}

spec fn Run.runs_in(self, minute: Int) -> Bool { @before(minute + 1).is_running }

// `stop` is the first minute in which the unit is off.
pub proof fn a_compressor_gets_its_rest(run: Run, stop: Int, later: Int) {
  require 0 < stop <= later < run.minutes.size, later < stop + run.home.rest_minutes
  require run.runs_in(stop - 1), not run.runs_in(stop)
  claim not run.runs_in(later)
  claim run.before(later + 1).rest_left == run.home.rest_minutes - (later + 1 - stop)
  decreases later - stop

  if later > stop { a_compressor_gets_its_rest(run, stop, later - 1) }
}

pub proof fn the_comfort_limit_overrides_the_hold(home: House, state: State, weather: Weather) {
  require state.air >= home.comfort_limit
  claim step(home, state, weather, true).is_running == step(home, state, weather, false).is_running
}

// One of a fleet's houses, under a schedule.
spec data Household { houses: Fleet, orders: [Order], kind: Int, number: Int }
  where houses.has(kind, number) and is_schedule(orders, houses.scenario.houses)

spec fn Household.terms(self) -> scenario.HouseType { @houses.scenario.houses[@kind] }

spec fn Household.hold(self) -> Hold { hold_on(@orders, @kind, @number) }

// When the planned day begins, counted from the first minute of weather.
spec fn Household.midnight(self) -> Int { @houses.lead_up.size }

spec fn Household.life(self) -> Run {
  (home, start) = @houses.draw(@kind, @number)
  hold = Hold {
    raise_at: @midnight() + @hold().raise_at,
    release_at: @midnight() + @hold().release_at,
  }

  Run { home, start, minutes: @houses.lead_up + @houses.today, hold }
}

pub proof fn the_planned_day_carries_on_from_the_days_before(me: Household, minute: Int) {
  require 0 <= minute <= minutes_per_day
  claim identical(
    me.houses.state_at(me.kind, me.number, me.hold(), minute),
    me.life().before(me.midnight() + minute),
  )

  // The days before are the first part of the run.
  (run, houses) = (me.life(), me.houses)
  house.resumes(
    run.home,
    run.start,
    run.minutes,
    run.hold,
    0,
    houses.lead_up,
    no_hold,
    me.midnight(),
  )

  // The planned day is the rest of it.
  house.resumes(
    run.home,
    run.start,
    run.minutes,
    run.hold,
    me.midnight(),
    houses.today,
    me.hold(),
    minute,
  )
}

pub proof fn my_agreement_is_kept(me: Household) {
  claim me.hold().release_at - me.hold().raise_at <= me.terms().agreed_minutes
  claim me.life().controlled_before(me.life().minutes.size) <= me.terms().agreed_minutes

  no_control_beyond_the_agreed_minutes(me.life())
}

pub proof fn i_am_left_alone_outside_my_order(me: Household, minute: Int) {
  require not (me.hold().raise_at <= minute - me.midnight() < me.hold().release_at)
  claim not me.life().is_controlled(minute)
}

pub proof fn i_am_left_alone_once_i_opt_out(me: Household, left: Int, later: Int) {
  require 0 <= left <= later < me.life().minutes.size, me.life().before(left).has_opted_out
  claim not me.life().is_controlled(later)

  no_control_after_opting_out(me.life(), left, later)
}

// The minutes may lie on either side of midnight, a raise or a release.
pub proof fn my_compressor_gets_its_rest(me: Household, stop: Int, later: Int) {
  require 0 < stop <= later < me.life().minutes.size, later < stop + me.terms().rest_minutes
  require me.life().runs_in(stop - 1), not me.life().runs_in(stop)
  claim not me.life().runs_in(later)

  a_compressor_gets_its_rest(me.life(), stop, later)
}

pub proof fn my_own_setting_applies_at_the_comfort_limit(me: Household, minute: Int) {
  spec run = me.life()
  spec state = run.before(minute)

  require 0 <= minute < run.minutes.size, state.air >= F32(me.houses.scenario.program.max_indoor_f)

  claim run.runs_in(minute) == step(run.home, state, run.minutes[minute], false).is_running

  // Only its rest can keep my unit off while the air is also above my own setting.
  claim if state.air >= run.home.own.on_at
      and state.air > run.home.own.off_at
      and state.rest_left == 0 {
    run.runs_in(minute)
  }
}
