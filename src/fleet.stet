// All of a scenario's houses. They aren't stored: a batch is drawn again whenever it's needed. Only
// what the days before did to each house is kept, which is slow to work out and takes nine bytes.
import parallel
import random
import ./batch { Batch, lanes }
import ./group { Group }
import ./house { House, Minutes, State, Watts }
import ./population
import ./scenario { Scenario }
import ./weather { Weather }

pub type Fleet {
  pub readonly scenario: Scenario,
  seed: u32,
  lead_up: List<Weather>,  // Every minute before the planned day.
  pub readonly today: weather.Day,
  midnight: List<List<Midnight>> = [],  // For each type, a batch's worth of houses at a time.
}

// Houses as the planned day begins. Nobody has been controlled yet, so nothing else has changed.
type Midnight {
  air: [F32; lanes] = [0.0; lanes],
  wall: [F32; lanes] = [0.0; lanes],
  rest_left: [i8; lanes] = [0; lanes],  // Or `running`, when the whole rest is still to come.
}

const running: i8 = -1

// Houses past this many go through the days before again whenever they're needed, so that memory
// stops growing at 150 MB.
const max_kept_houses = 1 << 24

// The last day of the weather is the one that's planned. The first is run an extra time before the
// others, so that the temperatures that the houses start with have been forgotten.
pub fn Fleet.new(take given: Scenario, seed: u32, max_kept: Size = max_kept_houses) -> Fleet {
  days = given.weather
  last = days.size - 1
  var lead_up: List<Weather> = weather.by_minute(days[0], days[0])
  for at in 0..last { lead_up.append(weather.by_minute(days[at], days[at + 1])) }
  today = weather.by_minute(days[last], none)

  var room = max_kept, kept = List<Size>()
  for kind in given.houses {
    kept.push(min(kind.count, room))
    room -= min(kind.count, room)
  }

  var houses = Fleet { scenario: given, seed, lead_up, today }
  houses.midnight = parallel.filled_by(kept.size, kind => {
    parallel.filled_by(kept[kind].ceil_div(lanes), at => houses.settle(kind, at * lanes))
  })

  houses
}

// Each house has its own random numbers, so it's the same whichever group it's in.
pub fn Fleet.draw(self, kind: Size, number: Size) -> (House, State) {
  require kind < @scenario.houses.size
  claim never panics

  var rng = random.stream((i128(kind) << 32) + @seed, number)
  population.draw(@scenario.houses[kind], @scenario.program, edit rng)
}

// Runs a batch's worth of a type's houses, from `first` on, through the days before.
fn Fleet.settle(self, kind: Size, first: Size) -> Midnight {
  var houses = @drawn(kind, first, min(lanes, @scenario.houses[kind].count - first))
  houses.lead_up(@lead_up)
  var saved = Midnight {}
  for lane in 0..lanes {
    state = houses.state(lane)
    (saved.air[lane], saved.wall[lane]) = (state.air, state.wall)
    saved.rest_left[lane] = if state.is_running { running } else { i8(state.rest_left) }
  }

  saved
}

fn Fleet.empty_batch(self, kind: Size) -> Batch {
  house_type = @scenario.houses[kind]
  Batch.empty(Watts(house_type.unit_watts), Minutes(house_type.rest_minutes))
}

fn Fleet.drawn(self, kind: Size, first: Size, count: Size) -> Batch {
  var houses = @empty_batch(kind)
  for lane in 0..count {
    (home, start) = @draw(kind, first + lane)
    houses.put(lane, home, start)
  }

  houses
}

// Returns a group's houses from `start` on, as many as fit, as they are when the planned day
// begins.
pub fn Fleet.batch(self, members: Group, start: Size) -> Batch {
  require members.kind < @scenario.houses.size, start < members.size

  (first, count) = (members.first + start, min(lanes, members.size - start))
  kept = @midnight[members.kind]
  if first + count > kept.size * lanes {
    var houses = @drawn(members.kind, first, count)
    houses.lead_up(@lead_up)
    return houses
  }

  var houses = @empty_batch(members.kind)
  for lane in 0..count {
    number = first + lane
    (home, drawn) = @draw(members.kind, number)
    saved = kept[number / lanes]
    at = number % lanes
    is_running = saved.rest_left[at] == running
    rest_left = if is_running { home.rest_minutes } else { Minutes(saved.rest_left[at]) }
    state = State { ..drawn, air: saved.air[at], wall: saved.wall[at], is_running, rest_left }
    houses.put(lane, home, state)
  }

  houses
}
