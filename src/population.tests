import ./samples
import ./weather { Weather }

test "a thermostat is raised by the program's degrees, but not past the comfort limit" {
  var rng = random.new(1)
  (limit, raise) = each((90.0, 4.0), (78.0, 2.25), (70.0, 0.0))
  kind = HouseType { ..samples.ranch(), thermostat_spread_f: 0.0 }
  (home, _) = draw(kind, Program { ..samples.street().program, max_indoor_f: limit }, edit rng)
  expect home.own == Thermostat { off_at: 74.25, on_at: 75.75 }
  expect home.raised == Thermostat { off_at: F32(74.25 + raise), on_at: F32(75.75 + raise) }
}

test "occupants opt out as often as the scenario says" {
  var rng = random.new(1)
  (percent, low, high) = each((0.0, 0, 0), (25.0, 2350, 2650), (100.0, 10_000, 10_000))
  patiences = List.filled_by(10_000, _ => draw_patience(percent, edit rng))
  expect low <= patiences.count(patience => patience <= 60.0) <= high
}

test "in steady weather, a unit takes out the heat that comes in" {
  var rng = random.new(1)
  kind = HouseType { ..samples.ranch(), thermostat_spread_f: 0.0, variation_percent: 0.0 }
  (home, start) = draw(kind, samples.street().program, edit rng)
  var state = start, minutes_running = 0
  for _ in 0..20_000 {
    state = house.step(home, state, Weather { outdoor: 100.0, sun: 500.0 }, false)
    if state.is_running { minutes_running += 1 }
  }

  // 25 degrees drive heat straight to the air, and through the wall's two sides in series.
  heat_in = 25.0 * (150.0 + 1.0 / (1.0 / 1400.0 + 1.0 / 60.0)) + 900.0 + 2.2 * 500.0
  heat_out = 12_300.0 * F64(minutes_running) / 20_000.0
  expect (heat_out / heat_in - 1.0).abs() < 0.01
}
