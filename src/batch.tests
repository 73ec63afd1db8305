import random

fn between(edit rng: random.Rng, low: F64, high: F64) -> F32 {
  F32(low + (high - low) * rng.float())
}

// Every field has its own value, so that two arrays can't be swapped unnoticed.
fn any_house(edit rng: random.Rng, watts: Watts, rest_minutes: Minutes) -> House {
  House {
    building: Building {
      air_from_outdoor: between(edit rng, 0.0, 0.02),
      air_from_wall: between(edit rng, 0.0, 0.1),
      wall_from_air: between(edit rng, 0.0, 0.02),
      wall_from_outdoor: between(edit rng, 0.0, 0.01),
      indoor_heat: between(edit rng, 0.0, 0.3),
      sun_heat: between(edit rng, 0.0, 0.001),
      cooling: between(edit rng, 0.5, 2.0),
    },
    watts,
    rest_minutes,
    own: Thermostat { off_at: between(edit rng, 73.0, 75.0), on_at: between(edit rng, 75.0, 77.0) },
    raised: Thermostat {
      off_at: between(edit rng, 77.0, 79.0),
      on_at: between(edit rng, 79.0, 81.0),
    },
    comfort_limit: between(edit rng, 78.0, 82.0),
    agreed_minutes: Minutes(rng.below(40)),
  }
}

fn any_state(edit rng: random.Rng) -> State {
  State {
    air: between(edit rng, 73.0, 78.0),
    wall: between(edit rng, 73.0, 78.0),
    is_running: rng.chance(0.5),
    patience: between(edit rng, 0.0, 60.0),
  }
}

type HouseCount = Int where 0 <= it <= lanes

test "each lane follows its own house, and empty ones add nothing" (seed: u32, count: HouseCount) {
  var rng = random.new(seed)
  (watts, rest_minutes) = (Watts(rng.between(1, max_unit_watts)), Minutes(rng.below(8)))
  var batch = Batch.empty(watts, rest_minutes)
  houses = List.filled_by(count, _ => any_house(edit rng, watts, rest_minutes))
  var states = List.filled_by(count, _ => any_state(edit rng))
  for lane, home in houses { batch.put(lane, home, states[lane]) }

  for hold in [
    house.no_hold,
    Hold { raise_at: 0, release_at: 15 },
    Hold { raise_at: 3, release_at: 14 },
    Hold { raise_at: 1, release_at: 15 },
    Hold { raise_at: 9, release_at: 99 },
    Hold { raise_at: 9, release_at: 4 },
  ] {
    minutes = List.filled_by(15, _ => Weather {
      outdoor: between(edit rng, 90.0, 110.0),
      sun: between(edit rng, 0.0, 900.0),
    })

    var load = List.filled(minutes.size, 7)
    batch.run(minutes, hold, edit load)
    for at, weather in minutes {
      var expected = 7
      for lane, home in houses {
        states[lane] =
          house.step(home, states[lane], weather, hold.raise_at <= at < hold.release_at)
        if states[lane].is_running { expected += home.watts }
      }

      expect load[at] == expected
    }

    expect List.filled_by(count, lane => batch.state(lane)) == states
  }
}

test "a full batch of the largest units adds up exactly" {
  var rng = random.new(1), batch = Batch.empty(max_unit_watts, 5), load = [0]
  home = any_house(edit rng, max_unit_watts, 5)
  for lane in 0..lanes {
    batch.put(lane, home, State { air: 99.0, wall: 99.0, patience: 1.0 })
  }

  batch.run([Weather { outdoor: 100.0, sun: 0.0 }], house.no_hold, edit load)
  expect load == [4_000_000]
}

test "air that's exactly at a threshold, or extreme, is treated as `house.step` treats it" {
  var rng = random.new(1), batch = Batch.empty(1000, 3), load = [0]
  home = any_house(edit rng, 1000, 3)
  edge = each(home.own.off_at, home.own.on_at, 1e20, -1e20)
  air = each(edge.nextafter(0.0), edge, edge.nextafter(100.0))
  (is_running, rest_left) = each((true, 3), (false, 2), (false, 1), (false, 0))
  state = State { air, wall: 75.0, is_running, rest_left: Minutes(rest_left), patience: 1.0 }
  hot = Weather { outdoor: 100.0, sun: 300.0 }
  batch.put(lanes - 1, home, state)
  var other = copy batch
  batch.run([hot], house.no_hold, edit load)
  other.lead_up([hot])
  expected = house.step(home, state, hot, false)
  expect batch.state(lanes - 1) == expected and other.state(lanes - 1) == expected
  expect load == [if expected.is_running { 1000 } else { 0 }]
}
