// All of a scenario's houses. They aren't stored: a batch is drawn again whenever it's needed, so
// memory doesn't grow with their number.
import random
import ./batch { Batch, lanes }
import ./group { Group }
import ./house { House, State }
import ./population
import ./scenario { Scenario }
import ./weather { Weather }

pub type Fleet {
  pub readonly scenario: Scenario,
  seed: u32,
  lead_up: List<Weather>,  // Every minute before the planned day.
  pub readonly today: weather.Day,
}

// The last day of the weather is the one that's planned. The first is run an extra time before the
// others, so that the temperatures that the houses start with have been forgotten.
pub fn Fleet.new(take given: Scenario, seed: u32) -> Fleet {
  days = given.weather
  last = days.size - 1
  var lead_up: List<Weather> = weather.by_minute(days[0], days[0])
  for at in 0..last { lead_up.append(weather.by_minute(days[at], days[at + 1])) }
  today = weather.by_minute(days[last], none)
  Fleet { scenario: given, seed, lead_up, today }
}

// Each house has its own random numbers, so it's the same whichever group it's in.
pub fn Fleet.draw(self, kind: Size, number: Size) -> (House, State) {
  require kind < @scenario.houses.size
  claim never panics

  var rng = random.stream((i128(kind) << 32) + @seed, number)
  population.draw(@scenario.houses[kind], @scenario.program, edit rng)
}

pub spec fn Fleet.at_midnight(self, kind: Size, number: Size) -> State {
  require kind < @scenario.houses.size

  (home, start) = @draw(kind, number)
  house.state_after(home, start, @lead_up, house.no_hold, @lead_up.size)
}

// Each lane holds one of the group's houses, from `start` on, and any lanes left over draw nothing.
pub spec fn Fleet.is_batch(self, houses: Batch, members: Group, start: Size) -> Bool {
  require members.kind < @scenario.houses.size

  every lane in 0..lanes {
    if start + lane < members.size {
      identical(houses.house(lane), @draw(members.kind, members.first + start + lane).0)
        and identical(houses.state(lane), @at_midnight(members.kind, members.first + start + lane))
    } else {
      houses.house(lane).watts == 0
    }
  }
}

// Returns a group's houses from `start` on, as many as fit, as they are when the planned day
// begins.
pub fn Fleet.batch(self, members: Group, start: Size) -> Batch {
  require members.kind < @scenario.houses.size, start < members.size
  claim @is_batch(result, members, start)

  var houses = Batch.empty()
  for lane in 0..min(lanes, members.size - start) {
    invariant every done in 0..lane {
      identical(houses.house(done), @draw(members.kind, members.first + start + done).0)
        and identical(houses.state(done), @draw(members.kind, members.first + start + done).1)
    }

    invariant every rest in lane..lanes { houses.house(rest).watts == 0 }

    (home, state) = @draw(members.kind, members.first + start + lane)
    houses.put(lane, home, state)
  }

  var unused = List.filled(@lead_up.size, 0)
  houses.run(@lead_up, house.no_hold, edit unused)
  houses
}
