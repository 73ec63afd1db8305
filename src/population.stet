// Draws the houses of a type, so that no two are quite alike and their units don't cycle in step.
import random
import ./house { Building, House, Minutes, State, Thermostat, Watts }
import ./scenario { HouseType, Program }

// The house has its type's unit and agreement, and the program hasn't yet touched it.
pub spec fn is_drawn(home: House, start: State, kind: HouseType, program: Program) -> Bool {
  home.watts == kind.unit_watts
    and home.agreed_minutes == kind.agreed_minutes
    and home.rest_minutes == kind.rest_minutes
    and identical(home.comfort_limit, F32(program.max_indoor_f))
    and home.is_sound()
    and home.can_be_in(start)
    and start.is_untouched()
}

// Returns a house, and its state as the simulation begins.
pub fn draw(kind: HouseType, program: Program, edit rng: random.Rng) -> (House, State) {
  claim never panics
  claim is_drawn(result.0, result.1, kind, program)

  setting = kind.thermostat_f + kind.thermostat_spread_f * plus_or_minus(edit rng)

  // This keeps the proof that the thermostats are sound short.
  prove 29.0 <= setting <= 131.0
  off_at = setting - kind.deadband_f / 2.0
  (own, raised) = thermostats(off_at, setting + kind.deadband_f / 2.0, program)
  prove own.off_at <= raised.off_at < F32.infinity() and own.on_at <= raised.on_at
  home = House {
    building: draw_building(kind, edit rng),
    watts: Watts(kind.unit_watts),
    rest_minutes: Minutes(kind.rest_minutes),
    own,
    raised,
    comfort_limit: F32(program.max_indoor_f),
    agreed_minutes: Minutes(kind.agreed_minutes),
  }

  state = State {
    air: F32(off_at + kind.deadband_f * rng.float()),
    wall: F32(setting),
    patience: draw_patience(kind.opt_out_percent, edit rng),
  }

  (home, state)
}

// Returns the occupants' own thermostat, and the raised one.
fn thermostats(off_at: F64, on_at: F64, program: Program) -> (Thermostat, Thermostat) {
  claim if 0.0 <= off_at <= 200.0 and 0.0 <= on_at <= 200.0 {
    result.0.off_at <= result.1.off_at < F32.infinity() and result.0.on_at <= result.1.on_at
  }

  raise = program.raise_from(on_at)
  (
    Thermostat { off_at: F32(off_at), on_at: F32(on_at) },
    Thermostat { off_at: F32(off_at + raise), on_at: F32(on_at + raise) },
  )
}

fn plus_or_minus(edit rng: random.Rng) -> F64 {
  claim -1.0 <= result <= 1.0

  2.0 * rng.float() - 1.0
}

fn draw_building(kind: HouseType, edit rng: random.Rng) -> Building {
  variation = kind.variation_percent / 100.0
  leakiness = 1.0 + variation * plus_or_minus(edit rng)
  gains = 1.0 + variation * plus_or_minus(edit rng)

  // These are in watt-minutes for each degree.
  air = 60.0 * kind.air_wh_per_f * (1.0 + variation * plus_or_minus(edit rng))
  wall = 60.0 * kind.wall_wh_per_f * (1.0 + variation * plus_or_minus(edit rng))
  Building {
    air_from_outdoor: F32(leakiness * kind.air_outdoor_w_per_f / air),
    air_from_wall: F32(kind.air_wall_w_per_f / air),
    wall_from_air: F32(kind.air_wall_w_per_f / wall),
    wall_from_outdoor: F32(leakiness * kind.wall_outdoor_w_per_f / wall),
    indoor_heat: F32(gains * kind.indoor_heat_w / air),
    sun_heat: F32(gains * kind.sunlit_m2 / air),
    cooling: F32(kind.cooling_w / air),
  }
}

// A steady chance of opting out for each degree-minute is the same as an exponentially distributed
// patience. Drawing that once keeps random numbers out of the lanes, and gives every schedule the
// same occupants.
fn draw_patience(opt_out_percent: scenario.Percent, edit rng: random.Rng) -> F32 {
  claim result > 0.0

  luck = -(1.0 - rng.float()).ln()
  per_degree_minute = -(1.0 - opt_out_percent / 100.0).ln() / 60.0
  patience = if per_degree_minute > 0.0 { F32(luck / per_degree_minute) } else { F32.infinity() }

  // Occupants with no patience at all still wait until they're too warm.
  if patience > 1e-30 { patience } else { 1e-30 }
}
