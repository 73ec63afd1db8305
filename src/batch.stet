// Houses side by side, one in each SIMD lane. Each field of a house is a row with an item for every
// lane, and the loop over the lanes runs `house.step` as vector instructions.
import cpu/simd512
import ./house { Building, Hold, House, Minutes, State, Thermostat, Watts, state_after }
import ./scenario { max_unit_watts }
import ./weather { Weather }

// A house's next minute has to wait for its last one, so a batch is several vectors wide, to give
// the processor other houses to work on meanwhile.
pub const lanes = 64

pub type Lane = Int where 0 <= it < lanes

type Row = [F32; lanes]

// Bools, at the width of the other rows, so that the vector code doesn't have to repack them.
type Flags = [u32; lanes]

type Houses {
  air_from_outdoor: Row = [0.0; lanes],
  air_from_wall: Row = [0.0; lanes],
  wall_from_air: Row = [0.0; lanes],
  wall_from_outdoor: Row = [0.0; lanes],
  indoor_heat: Row = [0.0; lanes],
  sun_heat: Row = [0.0; lanes],
  cooling: Row = [0.0; lanes],
  watts: [Watts; lanes] = [0; lanes],
  rest_minutes: [Minutes; lanes] = [0; lanes],
  own_off_at: Row = [0.0; lanes],
  own_on_at: Row = [0.0; lanes],
  raised_off_at: Row = [0.0; lanes],
  raised_on_at: Row = [0.0; lanes],
  comfort_limit: Row = [0.0; lanes],
  agreed_minutes: [Minutes; lanes] = [0; lanes],
}

type States {
  air: Row = [0.0; lanes],
  wall: Row = [0.0; lanes],
  is_running: Flags = [0; lanes],
  rest_left: [Minutes; lanes] = [0; lanes],
  minutes_controlled: [Minutes; lanes] = [0; lanes],
  patience: Row = [0.0; lanes],
  has_opted_out: Flags = [0; lanes],
}

inline fn Houses.get(self, lane: Lane) -> House {
  House {
    building: Building {
      air_from_outdoor: @air_from_outdoor[lane],
      air_from_wall: @air_from_wall[lane],
      wall_from_air: @wall_from_air[lane],
      wall_from_outdoor: @wall_from_outdoor[lane],
      indoor_heat: @indoor_heat[lane],
      sun_heat: @sun_heat[lane],
      cooling: @cooling[lane],
    },
    watts: @watts[lane],
    rest_minutes: @rest_minutes[lane],
    own: Thermostat { off_at: @own_off_at[lane], on_at: @own_on_at[lane] },
    raised: Thermostat { off_at: @raised_off_at[lane], on_at: @raised_on_at[lane] },
    comfort_limit: @comfort_limit[lane],
    agreed_minutes: @agreed_minutes[lane],
  }
}

fn Houses.put(edit self, lane: Lane, home: House) {
  @air_from_outdoor[lane] = home.building.air_from_outdoor
  @air_from_wall[lane] = home.building.air_from_wall
  @wall_from_air[lane] = home.building.wall_from_air
  @wall_from_outdoor[lane] = home.building.wall_from_outdoor
  @indoor_heat[lane] = home.building.indoor_heat
  @sun_heat[lane] = home.building.sun_heat
  @cooling[lane] = home.building.cooling
  @watts[lane] = home.watts
  @rest_minutes[lane] = home.rest_minutes
  @own_off_at[lane] = home.own.off_at
  @own_on_at[lane] = home.own.on_at
  @raised_off_at[lane] = home.raised.off_at
  @raised_on_at[lane] = home.raised.on_at
  @comfort_limit[lane] = home.comfort_limit
  @agreed_minutes[lane] = home.agreed_minutes
}

inline fn States.get(self, lane: Lane) -> State {
  State {
    air: @air[lane],
    wall: @wall[lane],
    is_running: @is_running[lane] != 0,
    rest_left: @rest_left[lane],
    minutes_controlled: @minutes_controlled[lane],
    patience: @patience[lane],
    has_opted_out: @has_opted_out[lane] != 0,
  }
}

inline fn States.put(edit self, lane: Lane, state: State) {
  @air[lane] = state.air
  @wall[lane] = state.wall
  @is_running[lane] = if state.is_running { 1 } else { 0 }
  @rest_left[lane] = state.rest_left
  @minutes_controlled[lane] = state.minutes_controlled
  @patience[lane] = state.patience
  @has_opted_out[lane] = if state.has_opted_out { 1 } else { 0 }
}

// A lane with no house holds zeros, so it draws no power and has agreed to nothing.
pub type Batch { houses: Houses = Houses {}, states: States = States {} }

pub fn Batch.empty() -> Batch {
  claim every lane in 0..lanes { result.house(lane).watts == 0 }

  Batch {}
}

pub fn Batch.put(edit self, lane: Lane, home: House, state: State) {
  claim identical(@house(lane), home) and identical(@state(lane), state)
  claim every other in 0..lanes {
    if other != lane {
      identical(@house(other), (old self).house(other))
        and identical(@state(other), (old self).state(other))
    }
  }

  @houses.put(lane, home)
  @states.put(lane, state)
}

pub fn Batch.house(self, lane: Lane) -> House { @houses.get(lane) }

pub fn Batch.state(self, lane: Lane) -> State { @states.get(lane) }

// What a lane draws in one of the minutes that begin with this batch's state.
pub spec fn Batch.watts_in(self, lane: Int, minutes: [Weather], hold: Hold, at: Int) -> Int {
  if 0 <= lane < lanes {
    house.watts_in(@house(lane), @state(lane), minutes, hold, at)
  } else {
    0
  }
}

spec fn Batch.watts_now(self, lane: Int) -> Int {
  if 0 <= lane < lanes and @state(lane).is_running { @house(lane).watts } else { 0 }
}

// Steps every lane through a minute, and returns the watts of the units that ran in it.
inline fn Batch.step(edit self, weather: Weather, is_asked: Bool) -> i32 {
  claim identical(@houses, old @houses)
  claim every lane in 0..lanes {
    identical(@state(lane), house.step(@house(lane), (old self).state(lane), weather, is_asked))
  }

  claim result == range_list(0, lanes).sum(lane => @watts_now(lane))

  var watts: i32 = 0
  for lane in 0..lanes {
    // This lets the vector code add without an overflow guard.
    invariant 0 <= watts <= lane * max_unit_watts
    invariant watts == range_list(0, lane).sum(done => @watts_now(done))

    next = house.step(@houses.get(lane), @states.get(lane), weather, is_asked)
    @states.put(lane, next)
    watts += if next.is_running { @houses.watts[lane] } else { 0 }
  }

  watts
}

// Runs a minute for each item of `minutes`, and adds its watts to the same item of `load`. The
// hold counts its minutes from the first of these.
pub simd fn Batch.run(edit self, minutes: [Weather], hold: Hold, edit load: [Int]) {
  require load.size == minutes.size
  claim every lane in 0..lanes {
    identical(@house(lane), (old self).house(lane))
      and identical(
        @state(lane),
        state_after(@house(lane), (old self).state(lane), minutes, hold, minutes.size),
      )
  }

  claim every at in 0..minutes.size {
    load[at]
      == (old load)[at]
        + range_list(0, lanes).sum(lane => (old self).watts_in(lane, minutes, hold, at))
  }

  simd512.enable()
  for at, weather in minutes {
    invariant identical(@houses, old @houses)
    invariant every lane in 0..lanes {
      identical(@state(lane), state_after(@house(lane), (old self).state(lane), minutes, hold, at))
    }

    invariant every done in 0..at {
      load[done]
        == (old load)[done]
          + range_list(0, lanes).sum(lane => (old self).watts_in(lane, minutes, hold, done))
    }

    invariant every rest in at..load.size { load[rest] == (old load)[rest] }

    // With a literal, each copy of the loop leaves out the work that it doesn't need.
    load[at] += if hold.covers(at) { @step(weather, true) } else { @step(weather, false) }
  }
}
