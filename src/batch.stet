// Houses of one type side by side, one in each SIMD lane. Each field of a house is an array with
// an item for every lane.
part coasting, proofs/batch

import masks
import cpu/simd512
import ./fast_step { just_above, width }
import ./house { Building, Hold, House, Minutes, State, Thermostat, Watts, no_hold, state_after }
import ./scenario { max_unit_watts }
import ./weather { Weather }

// A house's next minute has to wait for its last one, so a batch is several vectors wide, to give
// the processor other houses to work on meanwhile.
const vectors = 5
pub const lanes = vectors * width

pub type Lane = Int where 0 <= it < lanes
pub type Vector = Int where 0 <= it < vectors

type BatchFloats = [F32; lanes]

// Bools, at the width of the floats, so that the vector code doesn't have to repack them.
type BatchFlags = [u32; lanes]

// A lane with no house stays at 0 °F, so it never starts its unit.
const never_reached: F32 = 1000.0

type Houses {
  unit_watts: Watts,
  rest_minutes: Minutes,
  air_from_outdoor: BatchFloats = [0.0; lanes],
  air_from_wall: BatchFloats = [0.0; lanes],
  wall_from_air: BatchFloats = [0.0; lanes],
  wall_from_outdoor: BatchFloats = [0.0; lanes],
  indoor_heat: BatchFloats = [0.0; lanes],
  sun_heat: BatchFloats = [0.0; lanes],
  cooling: BatchFloats = [0.0; lanes],
  watts: [Watts; lanes] = [0; lanes],
  own_off_at: BatchFloats = [0.0; lanes],
  own_on_at: BatchFloats = [never_reached; lanes],
  raised_off_at: BatchFloats = [0.0; lanes],
  raised_on_at: BatchFloats = [never_reached; lanes],
  comfort_limit: BatchFloats = [0.0; lanes],
  agreed_minutes: [Minutes; lanes] = [0; lanes],
}

type States {
  air: BatchFloats = [0.0; lanes],
  wall: BatchFloats = [0.0; lanes],
  is_running: BatchFlags = [0; lanes],
  rest_left: [Minutes; lanes] = [0; lanes],
  minutes_controlled: [Minutes; lanes] = [0; lanes],
  patience: BatchFloats = [0.0; lanes],
  has_opted_out: BatchFlags = [0; lanes],
}

inline fn Houses.get(self, lane: Lane) -> House {
  House {
    building: Building {
      air_from_outdoor: @air_from_outdoor[lane],
      air_from_wall: @air_from_wall[lane],
      wall_from_air: @wall_from_air[lane],
      wall_from_outdoor: @wall_from_outdoor[lane],
      indoor_heat: @indoor_heat[lane],
      sun_heat: @sun_heat[lane],
      cooling: @cooling[lane],
    },
    watts: @watts[lane],
    rest_minutes: @rest_minutes,
    own: Thermostat { off_at: @own_off_at[lane], on_at: @own_on_at[lane] },
    raised: Thermostat { off_at: @raised_off_at[lane], on_at: @raised_on_at[lane] },
    comfort_limit: @comfort_limit[lane],
    agreed_minutes: @agreed_minutes[lane],
  }
}

fn Houses.put(edit self, lane: Lane, home: House) {
  @air_from_outdoor[lane] = home.building.air_from_outdoor
  @air_from_wall[lane] = home.building.air_from_wall
  @wall_from_air[lane] = home.building.wall_from_air
  @wall_from_outdoor[lane] = home.building.wall_from_outdoor
  @indoor_heat[lane] = home.building.indoor_heat
  @sun_heat[lane] = home.building.sun_heat
  @cooling[lane] = home.building.cooling
  @watts[lane] = home.watts
  @own_off_at[lane] = home.own.off_at
  @own_on_at[lane] = home.own.on_at
  @raised_off_at[lane] = home.raised.off_at
  @raised_on_at[lane] = home.raised.on_at
  @comfort_limit[lane] = home.comfort_limit
  @agreed_minutes[lane] = home.agreed_minutes
}

inline fn States.get(self, lane: Lane) -> State {
  State {
    air: @air[lane],
    wall: @wall[lane],
    is_running: @is_running[lane] != 0,
    rest_left: @rest_left[lane],
    minutes_controlled: @minutes_controlled[lane],
    patience: @patience[lane],
    has_opted_out: @has_opted_out[lane] != 0,
  }
}

inline fn States.put(edit self, lane: Lane, state: State) {
  @air[lane] = state.air
  @wall[lane] = state.wall
  @is_running[lane] = if state.is_running { 1 } else { 0 }
  @rest_left[lane] = state.rest_left
  @minutes_controlled[lane] = state.minutes_controlled
  @patience[lane] = state.patience
  @has_opted_out[lane] = if state.has_opted_out { 1 } else { 0 }
}

// A lane with no house draws no power and has agreed to nothing.
pub type Batch { houses: Houses, states: States = States {} }
  claim every lane in 0..lanes {
    is_valid(@houses.get(lane), @states.get(lane), @houses.unit_watts)
  }

spec fn is_valid(home: House, state: State, unit_watts: Int) -> Bool {
  home.is_sound() and home.can_be_in(state) and (home.watts == unit_watts or is_vacant(home, state))
}

// Nothing warms the air of a lane that has no house, so it never starts its unit.
pub spec fn is_vacant(home: House, state: State) -> Bool {
  building = home.building
  home.watts == 0
    and home.agreed_minutes == 0
    and home.own.on_at > 0.0
    and (building.air_from_outdoor == 0.0 and building.air_from_wall == 0.0)
    and (building.wall_from_outdoor == 0.0 and building.wall_from_air == 0.0)
    and (building.indoor_heat == 0.0 and building.sun_heat == 0.0)
    and (state.air == 0.0 and state.wall == 0.0)
    and not (state.is_running or state.has_opted_out)
    and state.minutes_controlled == 0
}

// Every house that's put in has to have these watts and this rest.
pub fn Batch.empty(unit_watts: Watts, rest_minutes: Minutes) -> Batch {
  claim result.unit() == (unit_watts, rest_minutes)
  claim every lane in 0..lanes { is_vacant(result.house(lane), result.state(lane)) }

  Batch { houses: Houses { unit_watts, rest_minutes } }
}

pub fn Batch.unit(self) -> (Watts, Minutes) { (@houses.unit_watts, @houses.rest_minutes) }

pub fn Batch.put(edit self, lane: Lane, home: House, state: State) {
  require (home.watts, home.rest_minutes) == @unit()
  proved require home.is_sound() and home.can_be_in(state)
  claim @unit() == (old self).unit()
  claim identical(@house(lane), home) and identical(@state(lane), state)
  claim every other in 0..lanes {
    if other != lane {
      identical(@house(other), (old self).house(other))
        and identical(@state(other), (old self).state(other))
    }
  }

  @houses.put(lane, home)
  @states.put(lane, state)
}

pub inline fn Batch.house(self, lane: Lane) -> House { @houses.get(lane) }

pub inline fn Batch.state(self, lane: Lane) -> State { @states.get(lane) }

pub spec fn Batch.runs_in(self, lane: Int, minutes: [Weather], hold: Hold, at: Int) -> Bool {
  0 <= lane < lanes and state_after(@house(lane), @state(lane), minutes, hold, at + 1).is_running
}

// How many of the units run in one of the minutes that begin with this batch's state.
pub spec fn Batch.running_in(self, minutes: [Weather], hold: Hold, at: Int) -> Int {
  range_list(0, lanes).count(lane => @runs_in(lane, minutes, hold, at))
}

// These are the houses of `start`, as the plain rule leaves them after `count` of the minutes.
pub spec fn Batch.follows(self, start: Batch, minutes: [Weather], hold: Hold, count: Int) -> Bool {
  identical(@houses, start.houses) and every lane in 0..lanes {
    identical(@state(lane), state_after(start.house(lane), start.state(lane), minutes, hold, count))
  }
}

spec fn States.watts_now(self, houses: Houses, lane: Int) -> Int {
  if 0 <= lane < lanes and @get(lane).is_running { houses.get(lane).watts } else { 0 }
}

// Steps every lane through a held minute, and returns the watts of the units that ran in it.
inline fn States.step_held(edit self, houses: Houses, weather: Weather) -> i32 {
  claim every lane in 0..lanes {
    identical(@get(lane), house.step(houses.get(lane), (old self).get(lane), weather, true))
  }

  claim result == range_list(0, lanes).sum(lane => @watts_now(houses, lane))

  var watts: i32 = 0
  for lane in 0..lanes {
    // This lets the vector code add without an overflow guard.
    invariant 0 <= watts <= lane * max_unit_watts
    invariant watts == range_list(0, lane).sum(done => @watts_now(houses, done))

    next = house.step(houses.get(lane), @get(lane), weather, true)
    @put(lane, next)
    watts += if next.is_running { houses.watts[lane] } else { 0 }
  }

  watts
}

// Runs a minute for each item of `minutes`, and adds its watts to the same item of `load`. The
// hold counts its minutes from the first of these.
pub fn Batch.run(edit self, minutes: [Weather], hold: Hold, edit load: [Int]) {
  require load.size == minutes.size
  claim @follows(old self, minutes, hold, minutes.size)
  claim every at in 0..minutes.size {
    load[at] == (old load)[at] + @unit().0 * (old self).running_in(minutes, hold, at)
  }

  raise = min(hold.raise_at, minutes.size)
  release = hold.release_at.clamp(raise, minutes.size)

  proof resumes(self, old self, minutes, hold, 0, raise, no_hold)
  @run_alone(minutes[..raise], edit load[..raise])

  proof resumes(self, old self, minutes, hold, raise, release, throughout(release - raise))
  @run_held(minutes[raise..release], edit load[raise..release])

  proof resumes(self, old self, minutes, hold, release, minutes.size, no_hold)
  @run_alone(minutes[release..], edit load[release..])
}

spec fn throughout(minutes: Size) -> Hold { Hold { raise_at: 0, release_at: minutes } }

// Runs minutes that are all held, by `house.step` itself.
simd fn Batch.run_held(edit self, minutes: [Weather], edit load: [Int]) {
  spec hold = throughout(minutes.size)
  require load.size == minutes.size
  claim @follows(old self, minutes, hold, minutes.size)
  claim every at in 0..minutes.size {
    load[at] == (old load)[at] + @unit().0 * (old self).running_in(minutes, hold, at)
  }

  simd512.enable()
  for at, weather in minutes {
    invariant every lane in 0..lanes {
      identical(
        @states.get(lane),
        state_after((old self).house(lane), (old self).state(lane), minutes, hold, at),
      )
    }

    watts = @states.step_held(@houses, weather)
    proof units_draw_alike(old self, @states, minutes, hold, at, lanes)
    load[at] += watts
  }

  prove every lane in 0..lanes {
    is_valid(@houses.get(lane), @states.get(lane), @houses.unit_watts)
  } by {
    stays_valid(
      (old self).house(lane),
      (old self).state(lane),
      @houses.unit_watts,
      minutes,
      hold,
      minutes.size,
    )
  }
}

simd fn Batch.run_alone(edit self, minutes: [Weather], edit load: [Int]) {
  require load.size == minutes.size
  claim @follows(old self, minutes, no_hold, minutes.size)
  claim every at in 0..minutes.size {
    load[at] == (old load)[at] + @unit().0 * (old self).running_in(minutes, no_hold, at)
  }

  simd512.enable()
  @coast(minutes, true, edit load)
}

// Runs minutes in which nobody is controlled, and whose load doesn't matter.
pub simd fn Batch.lead_up(edit self, minutes: [Weather]) {
  claim @follows(old self, minutes, no_hold, minutes.size)

  simd512.enable()
  var no_load = List<Int>()
  @coast(minutes, false, edit no_load)
}
