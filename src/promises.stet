// What the program promises a household, proved for every house, weather and hold. Nothing here is
// built. `Batch.run` claims that each lane follows `state_after`, so these hold for the lanes too.
import ./house { Hold, House, State, state_after, step }
import ./weather { Weather }

spec data Run { home: House, start: State, minutes: [Weather], hold: Hold }

spec fn Run.before(self, minute: Int) -> State {
  state_after(@home, @start, @minutes, @hold, minute)
}

// A minute is controlled if anything in it goes differently because the utility asked. This doesn't
// rely on the house's own count of its minutes.
spec fn Run.is_controlled(self, minute: Int) -> Bool {
  0 <= minute < @minutes.size
    and not identical(@before(minute + 1), step(@home, @before(minute), @minutes[minute], false))
}

spec fn Run.controlled_before(self, minute: Int) -> Int {
  decreases minute

  if minute <= 0 {
    0
  } else {
    @controlled_before(minute - 1) + if @is_controlled(minute - 1) { 1 } else { 0 }
  }
}

pub proof fn no_control_after_opting_out(run: Run, left: Int, later: Int) {
  require 0 <= left <= later < run.minutes.size, run.before(left).has_opted_out
  claim not run.is_controlled(later)
  claim run.before(later).has_opted_out
  decreases later - left

  if later > left { no_control_after_opting_out(run, left, later - 1) }
}

pub proof fn no_control_beyond_the_agreed_minutes(run: Run) {
  claim run.controlled_before(run.minutes.size) <= run.home.agreed_minutes

  controlled_minutes_are_counted(run, run.minutes.size)
}

proof fn controlled_minutes_are_counted(run: Run, minute: Int) {
  require 0 <= minute <= run.minutes.size
  claim run.controlled_before(minute) <= run.before(minute).minutes_controlled
  claim run.controlled_before(minute) <= run.home.agreed_minutes
  decreases minute

  if minute > 0 { controlled_minutes_are_counted(run, minute - 1) }
}

pub proof fn no_control_outside_the_hold(run: Run, minute: Int) {
  require minute < run.hold.raise_at or minute >= run.hold.release_at
  claim not run.is_controlled(minute)
}

spec fn Run.runs_in(self, minute: Int) -> Bool { @before(minute + 1).is_running }

// `stop` is the first minute in which the unit is off.
pub proof fn a_compressor_gets_its_rest(run: Run, stop: Int, later: Int) {
  require 0 < stop <= later < run.minutes.size, later < stop + run.home.rest_minutes
  require run.runs_in(stop - 1), not run.runs_in(stop)
  claim not run.runs_in(later)
  claim run.before(later + 1).rest_left == run.home.rest_minutes - (later + 1 - stop)
  decreases later - stop

  if later > stop { a_compressor_gets_its_rest(run, stop, later - 1) }
}

pub proof fn the_comfort_limit_overrides_the_hold(home: House, state: State, weather: Weather) {
  require state.air >= home.comfort_limit
  claim step(home, state, weather, true).is_running == step(home, state, weather, false).is_running
}
