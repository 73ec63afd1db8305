// Houses of one type side by side, one in each SIMD lane. Each field of a house is a row with an
// item for every lane.
import masks
import cpu/simd512
import ./day
import ./fast_step { larger, width }
import ./house { Building, Hold, House, Minutes, State, Thermostat, Watts, state_after }
import ./scenario { max_unit_watts }
import ./weather { Weather }

// A house's next minute has to wait for its last one, so a batch is several vectors wide, to give
// the processor other houses to work on meanwhile.
const vectors = 5
pub const lanes = vectors * width

pub type Lane = Int where 0 <= it < lanes
pub type Vector = Int where 0 <= it < vectors

type Row = [F32; lanes]

// Bools, at the width of the other rows, so that the vector code doesn't have to repack them.
type Flags = [u32; lanes]

// A lane with no house stays at 0 °F, so it never starts its unit.
const never_reached: F32 = 1000.0

type Houses {
  unit_watts: Watts,
  rest_minutes: Minutes,
  air_from_outdoor: Row = [0.0; lanes],
  air_from_wall: Row = [0.0; lanes],
  wall_from_air: Row = [0.0; lanes],
  wall_from_outdoor: Row = [0.0; lanes],
  indoor_heat: Row = [0.0; lanes],
  sun_heat: Row = [0.0; lanes],
  cooling: Row = [0.0; lanes],
  watts: [Watts; lanes] = [0; lanes],
  own_off_at: Row = [0.0; lanes],
  keep_running_at: Row = [0.0; lanes],  // Just above `own_off_at`.
  own_on_at: Row = [never_reached; lanes],
  raised_off_at: Row = [0.0; lanes],
  raised_on_at: Row = [never_reached; lanes],
  comfort_limit: Row = [0.0; lanes],
  agreed_minutes: [Minutes; lanes] = [0; lanes],
}

type States {
  air: Row = [0.0; lanes],
  wall: Row = [0.0; lanes],
  is_running: Flags = [0; lanes],
  rest_left: [Minutes; lanes] = [0; lanes],
  minutes_controlled: [Minutes; lanes] = [0; lanes],
  patience: Row = [0.0; lanes],
  has_opted_out: Flags = [0; lanes],
}

inline fn Houses.get(self, lane: Lane) -> House {
  House {
    building: Building {
      air_from_outdoor: @air_from_outdoor[lane],
      air_from_wall: @air_from_wall[lane],
      wall_from_air: @wall_from_air[lane],
      wall_from_outdoor: @wall_from_outdoor[lane],
      indoor_heat: @indoor_heat[lane],
      sun_heat: @sun_heat[lane],
      cooling: @cooling[lane],
    },
    watts: @watts[lane],
    rest_minutes: @rest_minutes,
    own: Thermostat { off_at: @own_off_at[lane], on_at: @own_on_at[lane] },
    raised: Thermostat { off_at: @raised_off_at[lane], on_at: @raised_on_at[lane] },
    comfort_limit: @comfort_limit[lane],
    agreed_minutes: @agreed_minutes[lane],
  }
}

fn Houses.put(edit self, lane: Lane, home: House) {
  @air_from_outdoor[lane] = home.building.air_from_outdoor
  @air_from_wall[lane] = home.building.air_from_wall
  @wall_from_air[lane] = home.building.wall_from_air
  @wall_from_outdoor[lane] = home.building.wall_from_outdoor
  @indoor_heat[lane] = home.building.indoor_heat
  @sun_heat[lane] = home.building.sun_heat
  @cooling[lane] = home.building.cooling
  @watts[lane] = home.watts
  @own_off_at[lane] = home.own.off_at
  @keep_running_at[lane] = fast_step.just_above(home.own.off_at)
  @own_on_at[lane] = home.own.on_at
  @raised_off_at[lane] = home.raised.off_at
  @raised_on_at[lane] = home.raised.on_at
  @comfort_limit[lane] = home.comfort_limit
  @agreed_minutes[lane] = home.agreed_minutes
}

inline fn States.get(self, lane: Lane) -> State {
  State {
    air: @air[lane],
    wall: @wall[lane],
    is_running: @is_running[lane] != 0,
    rest_left: @rest_left[lane],
    minutes_controlled: @minutes_controlled[lane],
    patience: @patience[lane],
    has_opted_out: @has_opted_out[lane] != 0,
  }
}

inline fn States.put(edit self, lane: Lane, state: State) {
  @air[lane] = state.air
  @wall[lane] = state.wall
  @is_running[lane] = if state.is_running { 1 } else { 0 }
  @rest_left[lane] = state.rest_left
  @minutes_controlled[lane] = state.minutes_controlled
  @patience[lane] = state.patience
  @has_opted_out[lane] = if state.has_opted_out { 1 } else { 0 }
}

// A lane with no house draws no power and has agreed to nothing.
pub type Batch { houses: Houses, states: States = States {} }

// Every house that's put in has to have these watts and this rest.
pub fn Batch.empty(unit_watts: Watts, rest_minutes: Minutes) -> Batch {
  claim result.unit() == (unit_watts, rest_minutes)
  claim every lane in 0..lanes { result.house(lane).watts == 0 }

  Batch { houses: Houses { unit_watts, rest_minutes } }
}

pub fn Batch.unit(self) -> (Watts, Minutes) { (@houses.unit_watts, @houses.rest_minutes) }

pub fn Batch.put(edit self, lane: Lane, home: House, state: State) {
  require (home.watts, home.rest_minutes) == @unit()
  claim @unit() == (old self).unit()
  claim identical(@house(lane), home) and identical(@state(lane), state)
  claim every other in 0..lanes {
    if other != lane {
      identical(@house(other), (old self).house(other))
        and identical(@state(other), (old self).state(other))
    }
  }

  @houses.put(lane, home)
  @states.put(lane, state)
}

pub inline fn Batch.house(self, lane: Lane) -> House { @houses.get(lane) }

pub inline fn Batch.state(self, lane: Lane) -> State { @states.get(lane) }

// What a lane draws in one of the minutes that begin with this batch's state.
pub spec fn Batch.watts_in(self, lane: Int, minutes: [Weather], hold: Hold, at: Int) -> Int {
  if 0 <= lane < lanes {
    house.watts_in(@house(lane), @state(lane), minutes, hold, at)
  } else {
    0
  }
}

spec fn Batch.watts_now(self, lane: Int) -> Int {
  if 0 <= lane < lanes and @state(lane).is_running { @house(lane).watts } else { 0 }
}

// Steps every lane through a minute, and returns the watts of the units that ran in it.
inline fn Batch.step(edit self, weather: Weather, is_asked: Bool) -> i32 {
  claim identical(@houses, old @houses)
  claim every lane in 0..lanes {
    identical(@state(lane), house.step(@house(lane), (old self).state(lane), weather, is_asked))
  }

  claim result == range_list(0, lanes).sum(lane => @watts_now(lane))

  var watts: i32 = 0
  for lane in 0..lanes {
    // This lets the vector code add without an overflow guard.
    invariant 0 <= watts <= lane * max_unit_watts
    invariant watts == range_list(0, lane).sum(done => @watts_now(done))

    next = house.step(@houses.get(lane), @states.get(lane), weather, is_asked)
    @states.put(lane, next)
    watts += if next.is_running { @houses.watts[lane] } else { 0 }
  }

  watts
}

// Does what `run` does, by `house.step` itself.
simd fn Batch.run_plainly(edit self, minutes: [Weather], hold: Hold, edit load: [Int]) {
  require load.size == minutes.size
  claim every lane in 0..lanes {
    identical(@house(lane), (old self).house(lane))
      and identical(
        @state(lane),
        state_after(@house(lane), (old self).state(lane), minutes, hold, minutes.size),
      )
  }

  claim every at in 0..minutes.size {
    load[at]
      == (old load)[at]
        + range_list(0, lanes).sum(lane => (old self).watts_in(lane, minutes, hold, at))
  }

  simd512.enable()
  for at, weather in minutes {
    invariant identical(@houses, old @houses)
    invariant every lane in 0..lanes {
      identical(@state(lane), state_after(@house(lane), (old self).state(lane), minutes, hold, at))
    }

    invariant every done in 0..at {
      load[done]
        == (old load)[done]
          + range_list(0, lanes).sum(lane => (old self).watts_in(lane, minutes, hold, done))
    }

    invariant every rest in at..load.size { load[rest] == (old load)[rest] }

    // With a literal, each copy of the loop leaves out the work that it doesn't need.
    load[at] += if hold.covers(at) { @step(weather, true) } else { @step(weather, false) }
  }
}

// Runs a minute for each item of `minutes`, and adds its watts to the same item of `load`. The
// hold counts its minutes from the first of these.
pub fn Batch.run(edit self, minutes: [Weather], hold: Hold, edit load: [Int]) {
  require load.size == minutes.size

  raise = min(hold.raise_at, minutes.size)
  release = hold.release_at.clamp(raise, minutes.size)
  @run_alone(minutes[..raise], edit load[..raise])
  throughout = Hold { raise_at: 0, release_at: release - raise }
  @run_plainly(minutes[raise..release], throughout, edit load[raise..release])
  @run_alone(minutes[release..], edit load[release..])
}

simd fn Batch.run_alone(edit self, minutes: [Weather], edit load: [Int]) {
  require load.size == minutes.size

  simd512.enable()
  watts: Int = @houses.unit_watts
  @coast(minutes, (at, running) => { load[at] += running * watts })
}

// Runs minutes in which nobody is controlled, and whose load doesn't matter.
pub simd fn Batch.lead_up(edit self, minutes: [Weather]) {
  simd512.enable()
  @coast(minutes, (_, _) => {})
}

// `coast` counts a minute of rest as this many degrees, which is more than any air can reach. The
// rest that's left can then serve as a threshold. It's a power of two, so the count is exact.
const rest_minute = F32(2.0.powi(100))

// Runs minutes in which nobody is controlled, with the states in registers, and reports how many
// units ran in each. A unit runs if its air is at or above its `threshold`.
inline fn Batch.coast(edit self, minutes: [Weather], report: fn(Size, Int)) {
  if minutes.is_empty() { return }
  full_rest = F32(@houses.rest_minutes) * rest_minute
  var air = [[F32(0); width]; vectors], wall = [[F32(0); width]; vectors]
  var rest = [[F32(0); width]; vectors], threshold = [[F32(0); width]; vectors]
  for v in 0..vectors {
    for k in 0..width {
      lane = v * width + k
      state = @states.get(lane)
      (air[v][k], wall[v][k]) = (state.air, state.wall)
      rest[v][k] = F32(state.rest_left) * rest_minute
      start_at = larger(rest[v][k], @houses.own_on_at[lane])
      threshold[v][k] = if state.is_running { @houses.keep_running_at[lane] } else { start_at }
    }
  }

  for at, weather in minutes {
    var running = 0
    for v in 0..vectors {
      running += Int(masks.bitmask_x16(k => air[v][k] >= threshold[v][k]).count_ones())
      for k in 0..width {
        lane = v * width + k
        building = @houses.get(lane).building
        is_running = air[v][k] >= threshold[v][k]
        gains = fast_step.gains(building, weather)
        heat = if is_running { gains - building.cooling } else { gains }
        (air[v][k], wall[v][k]) =
          fast_step.flow(building, air[v][k], wall[v][k], heat, weather.outdoor)
        rest[v][k] = if is_running { full_rest } else { rest[v][k] - rest_minute }
        start_at = larger(rest[v][k], @houses.own_on_at[lane])
        threshold[v][k] = if is_running { @houses.keep_running_at[lane] } else { start_at }
      }
    }

    report(at, running)
  }

  for v in 0..vectors {
    for k in 0..width {
      lane = v * width + k
      (@states.air[lane], @states.wall[lane]) = (air[v][k], wall[v][k])
      @states.is_running[lane] = if rest[v][k] == full_rest { 1 } else { 0 }

      // The count went on below zero, which saved an instruction.
      rest_left = (rest[v][k] / rest_minute).to_int_clamped(0, day.minutes_per_day)
      @states.rest_left[lane] = Minutes(rest_left)
    }
  }
}
