// One house, and what a minute does to it. Each SIMD lane runs `step`, so its conditions are joined
// with `&` and `|`, which don't branch.
part proofs/house

import ./day { minutes_per_day }
import ./scenario { max_unit_watts }
import ./weather { Weather }

pub type Watts = i32 where 0 <= it <= max_unit_watts
pub type Minutes = i32 where 0 <= it <= minutes_per_day

// Each `from` is the share of a difference in temperature that's closed in one minute. The rest are
// in degrees a minute.
pub data Building {
  air_from_outdoor: F32,
  air_from_wall: F32,
  wall_from_air: F32,
  wall_from_outdoor: F32,
  indoor_heat: F32,
  sun_heat: F32,  // For each watt of sunshine on a square meter.
  cooling: F32,
}

pub data Thermostat { off_at: F32, on_at: F32 }

// The things about a house that never change.
pub data House {
  building: Building,
  watts: Watts,
  rest_minutes: Minutes,
  own: Thermostat,
  raised: Thermostat,
  comfort_limit: F32,
  agreed_minutes: Minutes,
}

pub data State {
  air: F32,
  wall: F32,
  is_running: Bool = false,  // Whether the unit ran in the minute that just ended.
  rest_left: Minutes = 0,
  minutes_controlled: Minutes = 0,
  patience: F32,  // The degree-minutes of extra warmth that the occupants will still put up with.
  has_opted_out: Bool = false,
}

// Each setting is a number, and raising one never lowers it. The fast loops rely on this.
pub spec fn House.is_sound(self) -> Bool {
  @own.off_at <= @raised.off_at < F32.infinity()
    and @own.on_at <= @raised.on_at
    and not @comfort_limit.is_nan()
}

// A running unit has its whole rest still to come, and one that's off has had a minute of it.
pub spec fn House.can_be_in(self, state: State) -> Bool {
  if state.is_running {
    state.rest_left == @rest_minutes
  } else {
    state.rest_left < max(@rest_minutes, 1)
  }
}

// The utility asks for the raised thermostat from the start of one minute to the start of the
// other.
pub data Hold { raise_at: Size, release_at: Size }

pub const no_hold = Hold { raise_at: 0, release_at: 0 }

inline fn may_control(house: House, state: State) -> Bool {
  (not state.has_opted_out) & (state.minutes_controlled < house.agreed_minutes)
}

inline fn runs(thermostat: Thermostat, state: State) -> Bool {
  starts = (state.rest_left == 0) & (state.air >= thermostat.on_at)
  if state.is_running { state.air > thermostat.off_at } else { starts }
}

inline fn next_air(building: Building, state: State, weather: Weather, is_running: Bool) -> F32 {
  heat = building.sun_heat.mul_add(weather.sun, building.indoor_heat)
  var air = state.air + if is_running { heat - building.cooling } else { heat }
  air = building.air_from_outdoor.mul_add(weather.outdoor - state.air, air)
  building.air_from_wall.mul_add(state.wall - state.air, air)
}

inline fn next_wall(building: Building, state: State, weather: Weather) -> F32 {
  wall = building.wall_from_outdoor.mul_add(weather.outdoor - state.wall, state.wall)
  (-building.wall_from_air).mul_add(state.wall - state.air, wall)
}

// Returns the state a minute later. `is_asked` says whether the utility wants the thermostat
// raised.
pub inline fn step(house: House, state: State, weather: Weather, is_asked: Bool) -> State {
  claim if house.can_be_in(state) { house.can_be_in(result) }

  is_controlled = is_asked & may_control(house, state)
  is_raised = is_controlled & (state.air < house.comfort_limit)
  thermostat = Thermostat {
    off_at: if is_raised { house.raised.off_at } else { house.own.off_at },
    on_at: if is_raised { house.raised.on_at } else { house.own.on_at },
  }

  is_running = runs(thermostat, state)
  extra_warmth = state.air - house.own.on_at
  is_bothered = is_controlled & (extra_warmth > 0.0)
  patience = if is_bothered { state.patience - extra_warmth } else { state.patience }
  State {
    air: next_air(house.building, state, weather, is_running),
    wall: next_wall(house.building, state, weather),
    is_running,
    rest_left: if is_running { house.rest_minutes } else { max(state.rest_left - 1, 0) },
    minutes_controlled: state.minutes_controlled + if is_controlled { 1 } else { 0 },
    patience,
    has_opted_out: state.has_opted_out | (is_bothered & (patience <= 0.0)),
  }
}

// The state after the first `count` of these minutes.
pub spec fn state_after(
  house: House,
  start: State,
  minutes: [Weather],
  hold: Hold,
  count: Int,
) -> State {
  claim if house.can_be_in(start) { house.can_be_in(result) }
  decreases count

  if count <= 0 or count > minutes.size { return start }
  last = count - 1
  is_asked = hold.raise_at <= last < hold.release_at
  step(house, state_after(house, start, minutes, hold, last), minutes[last], is_asked)
}

// Nobody has been controlled yet, and the occupants have some patience to lose.
pub spec fn State.is_untouched(self) -> Bool {
  @minutes_controlled == 0 and not @has_opted_out and @patience > 0.0
}

// Nobody has been controlled since the earlier state.
pub spec fn State.is_unbothered_since(self, earlier: State) -> Bool {
  @minutes_controlled == earlier.minutes_controlled
    and identical(@patience, earlier.patience)
    and @has_opted_out == earlier.has_opted_out
}
