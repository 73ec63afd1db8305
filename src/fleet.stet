// All of a scenario's houses. They aren't stored: a batch is drawn again whenever it's needed. Only
// what the days before did to each house is kept, which is slow to work out and takes nine bytes.
part proofs/fleet

import parallel
import random
import ./batch { Batch, is_vacant, lanes }
import ./group { Group }
import ./house { Hold, House, Minutes, State, Watts, no_hold, state_after }
import ./population
import ./scenario { Scenario }
import ./weather { Weather }

pub type Fleet {
  pub readonly scenario: Scenario,
  seed: u32,
  pub readonly lead_up: List<Weather>,  // Every minute before the planned day.
  pub readonly today: weather.Day,
  midnight: List<List<Midnight>> = [],  // For each type, a batch's worth of houses at a time.
}
  claim every kind in 0..@midnight.size {
    every at in 0..@midnight[kind].size {
      @midnight[kind][at].holds(@scenario, @seed, @lead_up, kind, at * lanes)
    }
  }

// Houses as the planned day begins. Nobody has been controlled yet, so nothing else has changed.
type Midnight {
  air: [F32; lanes] = [0.0; lanes],
  wall: [F32; lanes] = [0.0; lanes],
  rest_left: [i8; lanes] = [0; lanes],  // Or `running`, when the whole rest is still to come.
}

const running: i8 = -1

// Each lane has what the days before did to one of a type's houses, from `first` on.
spec fn Midnight.holds(
  self,
  given: Scenario,
  seed: u32,
  lead_up: [Weather],
  kind: Int,
  first: Int,
) -> Bool {
  0 <= kind < given.houses.size and first >= 0 and every lane in 0..lanes {
    if first + lane < given.houses[kind].count {
      (home, start) = draw(given, seed, kind, first + lane)
      state = state_after(home, start, lead_up, no_hold, lead_up.size)
      identical(@air[lane], state.air)
        and identical(@wall[lane], state.wall)
        and @rest_left[lane] == if state.is_running { running } else { state.rest_left }
    }
  }
}

// Houses past this many go through the days before again whenever they're needed, so that memory
// stops growing at 150 MB.
const max_kept_houses = 1 << 24

// The last day of the weather is the one that's planned. The first is run an extra time before the
// others, so that the temperatures that the houses start with have been forgotten.
pub fn Fleet.new(take given: Scenario, seed: u32, max_kept: Size = max_kept_houses) -> Fleet {
  claim identical(result.scenario, given)

  days = given.weather
  last = days.size - 1
  var lead_up: List<Weather> = weather.by_minute(days[0], days[0])
  for at in 0..last { lead_up.append(weather.by_minute(days[at], days[at + 1])) }
  today = weather.by_minute(days[last], none)

  var room = max_kept, kept = List<Size>()
  for kind in given.houses {
    kept.push(min(kind.count, room))
    room -= min(kind.count, room)
  }

  var houses = Fleet { scenario: given, seed, lead_up, today }
  houses.midnight = parallel.filled_by(kept.size, kind => {
    parallel.filled_by(kept[kind].ceil_div(lanes), at => houses.settle(kind, at * lanes))
  })

  houses
}

// Each house has its own random numbers, so it's the same whichever group it's in.
fn draw(given: Scenario, seed: u32, kind: Size, number: Size) -> (House, State) {
  require kind < given.houses.size
  claim never panics
  claim population.is_drawn(result.0, result.1, given.houses[kind], given.program)

  var rng = random.stream((i128(kind) << 32) + seed, number)
  population.draw(given.houses[kind], given.program, edit rng)
}

// A house, and its state before the first minute of weather.
pub fn Fleet.draw(self, kind: Size, number: Size) -> (House, State) {
  require kind < @scenario.houses.size
  claim never panics

  draw(@scenario, @seed, kind, number)
}

pub spec fn Fleet.has(self, kind: Int, number: Int) -> Bool {
  0 <= kind < @scenario.houses.size and 0 <= number < @scenario.houses[kind].count
}

// A house's state as the planned day begins, if it's followed by itself.
pub spec fn Fleet.at_midnight(self, kind: Int, number: Int) -> State {
  require @has(kind, number)
  claim result.is_unbothered_since(@draw(kind, number).1) by {
    house.no_hold_bothers_nobody(
      @draw(kind, number).0,
      @draw(kind, number).1,
      @lead_up,
      @lead_up.size,
    )
  }

  (home, start) = @draw(kind, number)
  state_after(home, start, @lead_up, no_hold, @lead_up.size)
}

// A house's state at the start of one of the planned day's minutes, if it's followed by itself.
pub spec fn Fleet.state_at(self, kind: Int, number: Int, hold: Hold, minute: Int) -> State {
  require @has(kind, number)

  state_after(@draw(kind, number).0, @at_midnight(kind, number), @today, hold, minute)
}

pub spec fn Fleet.runs_in(self, kind: Int, number: Int, hold: Hold, minute: Int) -> Bool {
  @has(kind, number) and @state_at(kind, number, hold, minute + 1).is_running
}

// How many units run in a minute, of a type's houses whose numbers are below `end`.
pub spec fn Fleet.running_below(self, kind: Int, end: Int, hold: Hold, minute: Int) -> Int {
  range_list(0, end).count(number => @runs_in(kind, number, hold, minute))
}

// The same, of those from `first` up to `end`.
pub spec fn Fleet.running_from(
  self,
  kind: Int,
  first: Int,
  end: Int,
  hold: Hold,
  minute: Int,
) -> Int {
  @running_below(kind, end, hold, minute) - @running_below(kind, first, hold, minute)
}

pub spec fn Fleet.running_in(self, members: Group, hold: Hold, minute: Int) -> Int {
  @running_from(members.kind, members.first, members.first + members.size, hold, minute)
}

// Each lane holds one of a type's houses, from `first` up to `end`, and any others are vacant.
pub spec fn Fleet.is_batch(self, houses: Batch, kind: Int, first: Int, end: Int) -> Bool {
  0 <= kind < @scenario.houses.size
    and houses.unit().0 == @scenario.houses[kind].unit_watts
    and houses.unit().1 == @scenario.houses[kind].rest_minutes
    and every lane in 0..lanes {
      if first + lane < end {
        @has(kind, first + lane)
          and identical(houses.house(lane), @draw(kind, first + lane).0)
          and identical(houses.state(lane), @at_midnight(kind, first + lane))
      } else {
        is_vacant(houses.house(lane), houses.state(lane))
      }
    }
}

// Runs a batch's worth of a type's houses, from `first` on, through the days before.
fn Fleet.settle(self, kind: Size, first: Size) -> Midnight {
  claim result.holds(@scenario, @seed, @lead_up, kind, first)

  houses = @led_up(kind, first, min(lanes, @scenario.houses[kind].count - first))
  var saved = Midnight {}
  for lane in 0..lanes {
    state = houses.state(lane)
    (saved.air[lane], saved.wall[lane]) = (state.air, state.wall)
    saved.rest_left[lane] = if state.is_running { running } else { i8(state.rest_left) }
  }

  saved
}

fn Fleet.empty_batch(self, kind: Size) -> Batch {
  house_type = @scenario.houses[kind]
  Batch.empty(Watts(house_type.unit_watts), Minutes(house_type.rest_minutes))
}

// Draws `count` houses, and runs them through the days before.
fn Fleet.led_up(self, kind: Size, first: Size, count: Size) -> Batch {
  require kind < @scenario.houses.size,
    first + count <= @scenario.houses[kind].count,
    count <= lanes
  claim @is_batch(result, kind, first, first + count)

  var houses = @empty_batch(kind)
  for lane in 0..count {
    invariant every done in 0..lane {
      identical(houses.house(done), @draw(kind, first + done).0)
        and identical(houses.state(done), @draw(kind, first + done).1)
    }

    invariant every rest in lane..lanes { is_vacant(houses.house(rest), houses.state(rest)) }

    (home, start) = @draw(kind, first + lane)
    houses.put(lane, home, start)
  }

  houses.lead_up(@lead_up)
  houses
}

// Returns a group's houses from `start` on, as many as fit, as they are when the planned day
// begins.
pub fn Fleet.batch(self, members: Group, start: Size) -> Batch {
  require members.kind < @scenario.houses.size, start < members.size
  require members.end() <= @scenario.houses[members.kind].count
  claim @is_batch(result, members.kind, members.first + start, members.end())

  (kind, first) = (members.kind, members.first + start)
  count = min(lanes, members.size - start)
  if first + count > @midnight[kind].size * lanes { return @led_up(kind, first, count) }

  var houses = @empty_batch(kind)
  for lane in 0..count {
    invariant every done in 0..lane {
      identical(houses.house(done), @draw(kind, first + done).0)
        and identical(houses.state(done), @at_midnight(kind, first + done))
    }

    invariant every rest in lane..lanes { is_vacant(houses.house(rest), houses.state(rest)) }

    (home, state) = @recall(kind, first + lane)
    houses.put(lane, home, state)
  }

  houses
}

// Returns a house whose state at midnight was kept, and that state.
inline fn Fleet.recall(self, kind: Size, number: Size) -> (House, State) {
  proved require @has(kind, number)
  claim identical(result.0, @draw(kind, number).0)
  claim identical(result.1, @at_midnight(kind, number))

  (home, drawn) = @draw(kind, number)
  saved = @midnight[kind][number / lanes]
  at = number % lanes
  is_running = saved.rest_left[at] == running
  rest_left = if is_running { home.rest_minutes } else { Minutes(saved.rest_left[at]) }
  (home, State { ..drawn, air: saved.air[at], wall: saved.wall[at], is_running, rest_left })
}
