// What a forecaster supplies: the weather, the mix of houses and the program's limits. Every number
// is checked here, as it's read. Temperatures are in degrees Fahrenheit, and heat is in watts.
import json { Json }
import ./day { Time }
import ./names { TypeName }

pub const max_unit_watts = 50_000
pub const max_houses_of_a_type = 10_000_000

// A later release could push its first surge past midnight, where the day's peak wouldn't count it.
pub const last_release = 23 * 60

pub type Outdoor = F64 where -60.0 <= it <= 160.0, "must be -60 to 160"
pub type Indoor = F64 where 50.0 <= it <= 110.0, "must be 50 to 110"
pub type Degrees = F64 where 0.0 <= it <= 20.0, "must be 0 to 20"
pub type Sunshine = F64 where 0.0 <= it <= 1500.0, "must be 0 to 1500"
pub type Percent = F64 where 0.0 <= it <= 100.0, "must be 0 to 100"
pub type Variation = F64 where 0.0 <= it <= 50.0, "must be 0 to 50"
pub type Amount = F64 where 0.0 <= it <= 1_000_000.0, "must be 0 to 1000000"
pub type Capacity = F64 where 1.0 <= it <= 1_000_000.0, "must be 1 to 1000000"
pub type HouseCount = Int where 1 <= it <= max_houses_of_a_type
pub type UnitWatts = Int where 1 <= it <= max_unit_watts
pub type RestMinutes = Int where 0 <= it <= 30
pub type AgreedMinutes = Int where 0 <= it <= day.minutes_per_day
pub type StepMinutes = Int where 1 <= it <= day.minutes_per_day

// Each list has a value for every hour, from 00:00 to 23:00.
pub data WeatherDay { outdoor_f: [Outdoor; 24], sun_w_per_m2: [Sunshine; 24] }

pub data HouseType {
  name: TypeName,
  count: HouseCount,
  unit_watts: UnitWatts,  // The electricity that the unit draws while it runs.
  cooling_w: Amount,      // The heat that it takes out of the air meanwhile.
  rest_minutes: RestMinutes = 5,
  thermostat_f: Indoor,
  thermostat_spread_f: Degrees = 2.0,  // How far a house's setting may be from that, either way.
  deadband_f: Degrees = 1.5,
  air_wh_per_f: Capacity,
  wall_wh_per_f: Capacity,
  air_outdoor_w_per_f: Amount,
  air_wall_w_per_f: Amount,
  wall_outdoor_w_per_f: Amount,
  indoor_heat_w: Amount,
  sunlit_m2: Amount,
  variation_percent: Variation = 15.0,  // How far a house's building may be from these figures.
  agreed_minutes: AgreedMinutes,
  opt_out_percent: Percent,  // The chance of opting out, in an hour of being a degree too warm.
}
  where is_steady(air_wh_per_f, air_outdoor_w_per_f + air_wall_w_per_f),
    "air_wh_per_f is too small to simulate a minute at a time",
    is_steady(wall_wh_per_f, air_wall_w_per_f + wall_outdoor_w_per_f),
    "wall_wh_per_f is too small to simulate a minute at a time"

// A step of one minute overshoots if it's longer than the time constant. Variation can make that a
// third as long as the type's, so the type's has to be three minutes or more.
fn is_steady(wh_per_f: F64, w_per_f: F64) -> Bool { 60.0 * wh_per_f >= 3.0 * w_per_f }

pub data Program {
  raise_f: Degrees,
  max_indoor_f: Indoor,
  earliest_raise: Time,
  latest_release: Time,
  step_minutes: StepMinutes = 5,  // The time between the releases that are tried.
  smallest_group: HouseCount,
}
  where earliest_raise.minute < latest_release.minute,
    "earliest_raise must be before latest_release",
    latest_release.minute <= last_release,
    "latest_release must be 23:00 or earlier, to leave an hour of the day for the rebound"

// Returns how far to raise a thermostat that usually starts its unit at `on_at`.
pub fn Program.raise_from(self, on_at: F64) -> F64 {
  claim if 0.0 <= on_at <= 200.0 { 0.0 <= result <= @raise_f }

  (@max_indoor_f - on_at).clamp(0.0, @raise_f)
}

pub type WeatherDays = List<WeatherDay> where it.size > 0, "needs at least one day"

pub type HouseTypes = List<HouseType>
  where it.size > 0, "needs at least one type of house",
    names.are_distinct(it.map(kind => kind.name)),
    "each type needs its own name, for the schedule to tell them apart"

pub data Scenario { weather: WeatherDays, houses: HouseTypes, program: Program }
  where fits_in_memory(houses, program),
    "there are over 100,000 pairs of a group and a release: raise smallest_group or step_minutes"

// The planner keeps a load curve for each pair, and this many take up to 0.7 GB.
fn fits_in_memory(houses: [HouseType], program: Program) -> Bool {
  window = program.latest_release.minute - program.earliest_raise.minute
  groups = houses.sum(kind => kind.count.ceil_div(program.smallest_group))
  groups <= 100_000 / (window.ceil_div(program.step_minutes) + 1)
}

pub Scenario is Json

// Refuses a field that it doesn't know, so that a misspelled limit isn't silently left out.
pub fn parse(text: [u8]) -> Scenario { json.decode_strict<Scenario>(text) }

pub fn Scenario.house_count(self) -> Int { @houses.sum(kind => kind.count) }
