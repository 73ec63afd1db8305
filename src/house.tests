const ranch = House {
  building: Building {
    air_from_outdoor: 0.005,
    air_from_wall: 0.04,
    wall_from_air: 0.01,
    wall_from_outdoor: 0.0004,
    indoor_heat: 0.03,
    sun_heat: 0.0001,
    cooling: 0.45,
  },
  watts: 4000,
  rest_minutes: 5,
  own: Thermostat { off_at: 74.0, on_at: 76.0 },
  raised: Thermostat { off_at: 78.0, on_at: 80.0 },
  comfort_limit: 82.0,
  agreed_minutes: 120,
}

const hot = Weather { outdoor: 104.0, sun: 500.0 }

fn at(air: F32) -> State { State { air, wall: air, patience: 1e9 } }

// Returns the state after each minute of hot weather.
fn history(house: House, start: State, minutes: Size, is_asked: Bool) -> List<State> {
  var state = start, states = List<State>()
  for _ in 0..minutes {
    state = step(house, state, hot, is_asked)
    states.push(state)
  }

  states
}

test "heat moves as worked out by hand" {
  next = step(ranch, State { ..at(77.0), wall: 79.0 }, hot, false)
  expect (next.air - (77.0 + 0.005 * 27.0 + 0.04 * 2.0 + 0.03 + 0.05 - 0.45)).abs() < 0.0001
  expect (next.wall - (79.0 - 0.01 * 2.0 + 0.0004 * 25.0)).abs() < 0.0001
}

test "a unit cycles, and keeps the air near its deadband" {
  states = history(ranch, at(75.0), 600, false)
  expect states.all(state => 73.5 < state.air < 76.5)
  expect 300 < states.count(state => state.is_running) < 450
}

test "a compressor rests for exactly its time, however warm the house gets" {
  stopped = step(ranch, State { ..at(74.0), is_running: true, rest_left: 5 }, hot, false)
  expect not stopped.is_running
  states = history(ranch, State { ..stopped, air: 90.0 }, 6, false)
  expect states.map(state => state.is_running) == [false, false, false, false, true, true]
}

test "control ends with the agreed minutes, and the unit then runs without a break" {
  states = history(ranch, at(75.0), 200, true)
  expect states[60..120].all(state => state.air > 77.5)
  expect states[119..].all(state => state.minutes_controlled == 120)
  expect states[125..160].all(state => state.is_running)
}

test "occupants opt out when their patience runs out, and get their own setting back" {
  start = State { ..at(78.0), patience: 3.0 }
  states = history(ranch, start, 100, true)
  expect states[..3].map(state => state.has_opted_out) == [false, true, true]
  expect states[..3].map(state => state.is_running) == [false, false, true]
  expect states[99].minutes_controlled == 2
}

test "nobody opts out of a house that's no warmer than usual" {
  expect not step(ranch, State { ..at(75.9), patience: 0.0 }, hot, true).has_opted_out
}

test "a raised thermostat doesn't keep a unit off at the comfort limit" {
  strict = House { ..ranch, comfort_limit: 78.0 }
  expect not step(strict, at(77.9), hot, true).is_running
  expect step(strict, at(78.0), hot, true).is_running
}
