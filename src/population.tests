import ./samples
import ./weather { Weather }

test "a thermostat is raised by the program's degrees, but not past the comfort limit" {
  var rng = random.new(1)
  (limit, raise) = each((90.0, 4.0), (78.0, 2.25), (70.0, 0.0))
  kind = HouseType { ..samples.ranch(), thermostat_spread_f: 0.0 }
  (home, _) = draw(kind, Program { ..samples.street().program, max_indoor_f: limit }, edit rng)
  expect home.own == Thermostat { off_at: 74.25, on_at: 75.75 }
  expect home.raised == Thermostat { off_at: F32(74.25 + raise), on_at: F32(75.75 + raise) }
}

data Settings {
  thermostat: scenario.Indoor,
  spread: scenario.Degrees,
  deadband: scenario.Degrees,
  raise: scenario.Degrees,
  limit: scenario.Indoor,
}

// Single precision keeps a temperature to better than this.
fn is_near(a: F32, b: F64) -> Bool { (F64(a) - b).abs() < 0.0001 }

test "each house is raised as far as the program and its own setting allow, and no further" (
  seed: u32,
  given: Settings,
) {
  var rng = random.new(seed)
  kind = HouseType {
    ..samples.ranch(),
    thermostat_f: given.thermostat,
    thermostat_spread_f: given.spread,
    deadband_f: given.deadband,
  }

  program = Program { ..samples.street().program, raise_f: given.raise, max_indoor_f: given.limit }
  (House { own, raised, .. }, _) = draw(kind, program, edit rng)
  expect (F64(own.off_at + own.on_at) / 2.0 - given.thermostat).abs() < given.spread + 0.0001
  expect is_near(own.on_at - own.off_at, given.deadband)
  expect is_near(raised.on_at - raised.off_at, given.deadband)
  if F64(own.on_at) >= given.limit {
    expect is_near(raised.on_at, own.on_at)
  } else {
    expect is_near(raised.on_at, min(F64(own.on_at) + given.raise, given.limit))
  }
}

test "houses vary as much as the scenario says, and a minute overshoots in none of them" {
  // These are the least heat capacities that a scenario may have for these flows.
  var rng = random.new(1)
  kind = HouseType {
    ..samples.ranch(),
    air_wh_per_f: 100.0,
    wall_wh_per_f: 100.0,
    air_outdoor_w_per_f: 2000.0,
    air_wall_w_per_f: 0.0,
    wall_outdoor_w_per_f: 2000.0,
    cooling_w: 6000.0,
    variation_percent: 50.0,
  }

  buildings = List.filled_by(10_000, _ => draw_building(kind, edit rng))
  expect buildings.all(drawn => drawn.air_from_outdoor <= 1.0 and drawn.wall_from_outdoor <= 1.0)

  // A house's air, walls, leaks and gains, each as a share of its type's.
  for figure in 0..4 {
    shares = buildings.map(drawn => match figure {
      0 => 1.0 / drawn.cooling
      1 => drawn.air_from_outdoor / drawn.wall_from_outdoor / drawn.cooling
      2 => 3.0 * drawn.air_from_outdoor / drawn.cooling
      else => 6000.0 / 900.0 * drawn.indoor_heat / drawn.cooling
    })

    expect shares.all(share => 0.4999 < share < 1.5001)
    expect shares.any(share => share < 0.51) and shares.any(share => share > 1.49)
  }
}

test "occupants opt out as often as the scenario says" {
  var rng = random.new(1)
  (percent, low, high) = each((0.0, 0, 0), (25.0, 2350, 2650), (100.0, 10_000, 10_000))
  patiences = List.filled_by(10_000, _ => draw_patience(percent, edit rng))
  expect low <= patiences.count(patience => patience <= 60.0) <= high
}

test "in steady weather, a unit takes out the heat that comes in" {
  var rng = random.new(1)
  kind = HouseType { ..samples.ranch(), thermostat_spread_f: 0.0, variation_percent: 0.0 }
  (home, start) = draw(kind, samples.street().program, edit rng)
  var state = start, minutes_running = 0
  for _ in 0..20_000 {
    state = house.step(home, state, Weather { outdoor: 100.0, sun: 500.0 }, false)
    if state.is_running { minutes_running += 1 }
  }

  // 25 degrees drive heat straight to the air, and through the wall's two sides in series.
  heat_in = 25.0 * (150.0 + 1.0 / (1.0 / 1400.0 + 1.0 / 60.0)) + 900.0 + 2.2 * 500.0
  heat_out = 12_300.0 * F64(minutes_running) / 20_000.0
  expect (heat_out / heat_in - 1.0).abs() < 0.01
}
