// The parts of `house.step`, in the forms that take the fewest vector instructions. They round in
// exactly the same way.
part proofs/fast_step

import ./house { Building }
import ./weather { Weather }

// The houses that one vector holds.
pub const width = 16

pub type VectorFloats = [F32; width]

// The degrees that a minute of people, appliances and sunshine adds to the air.
pub inline fn gains(building: Building, weather: Weather) -> F32 {
  building.sun_heat.mul_add(weather.sun, building.indoor_heat)
}

// Returns the air and the wall a minute later. `heat` is the gains, less any cooling.
pub inline fn flow(building: Building, air: F32, wall: F32, heat: F32, outdoor: F32) -> (F32, F32) {
  gap = wall - air
  air_so_far = building.air_from_outdoor.mul_add(outdoor - air, air + heat)
  wall_so_far = building.wall_from_outdoor.mul_add(outdoor - wall, wall)
  (
    building.air_from_wall.mul_add(gap, air_so_far),
    (-building.wall_from_air).mul_add(gap, wall_so_far),
  )
}

// The coolest air that keeps a unit running. With that, one `>=` decides for a unit that's on and
// for one that's off.
pub inline fn just_above(off_at: F32) -> F32 {
  claim if off_at < F32.infinity() {
    every air: F32 { (air >= result) == (air > off_at) }
  }

  off_at.nextafter(F32.infinity())
}

// This is one instruction, as it ignores NaNs, and no temperature is one.
pub inline fn larger(a: F32, b: F32) -> F32 {
  if a > b { a } else { b }
}
