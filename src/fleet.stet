// All of a scenario's houses. They aren't stored: a batch is drawn again whenever it's needed, so
// memory doesn't grow with their number.
import random
import ./batch { Batch, lanes }
import ./group { Group }
import ./house { House, Minutes, State, Watts }
import ./population
import ./scenario { Scenario }
import ./weather { Weather }

pub type Fleet {
  pub readonly scenario: Scenario,
  seed: u32,
  lead_up: List<Weather>,  // Every minute before the planned day.
  pub readonly today: weather.Day,
}

// The last day of the weather is the one that's planned. The first is run an extra time before the
// others, so that the temperatures that the houses start with have been forgotten.
pub fn Fleet.new(take given: Scenario, seed: u32) -> Fleet {
  days = given.weather
  last = days.size - 1
  var lead_up: List<Weather> = weather.by_minute(days[0], days[0])
  for at in 0..last { lead_up.append(weather.by_minute(days[at], days[at + 1])) }
  today = weather.by_minute(days[last], none)
  Fleet { scenario: given, seed, lead_up, today }
}

// Each house has its own random numbers, so it's the same whichever group it's in.
pub fn Fleet.draw(self, kind: Size, number: Size) -> (House, State) {
  require kind < @scenario.houses.size
  claim never panics

  var rng = random.stream((i128(kind) << 32) + @seed, number)
  population.draw(@scenario.houses[kind], @scenario.program, edit rng)
}

// Returns a group's houses from `start` on, as many as fit, as they are when the planned day
// begins.
pub fn Fleet.batch(self, members: Group, start: Size) -> Batch {
  require members.kind < @scenario.houses.size, start < members.size

  kind = @scenario.houses[members.kind]
  var houses = Batch.empty(Watts(kind.unit_watts), Minutes(kind.rest_minutes))
  for lane in 0..min(lanes, members.size - start) {
    (home, state) = @draw(members.kind, members.first + start + lane)
    houses.put(lane, home, state)
  }

  houses.lead_up(@lead_up)
  houses
}
