// Shows that each of a fan's branches follows the plain rule. The first half says what the fan's
// masks and floats stand for, and the second that each of its moves keeps that true.
part of fan

spec fn Course.is_of(self, houses: Batch, vector: Int) -> Bool {
  identical(@houses, houses) and @vector == vector
}

spec fn Thermostats.are_for(self, course: Course) -> Bool {
  every k in 0..width { @fit(k, course.house(k)) }
}

spec fn Heat.is_for(self, houses: Batch, vector: Vector, weather: Weather) -> Bool {
  every k in 0..width {
    building = houses.house(vector * width + k).building
    identical(@idle[k], fast_step.gains(building, weather))
      and identical(@cooled[k], fast_step.gains(building, weather) - building.cooling)
  }
}

spec fn is_flow(
  houses: Batch,
  vector: Vector,
  weather: Weather,
  is_running: u16,
  before: Temperatures,
  after: Temperatures,
) -> Bool {
  opaque
  every k in 0..width {
    building = houses.house(vector * width + k).building
    gains = fast_step.gains(building, weather)
    heat = if has_bit(is_running, k) { gains - building.cooling } else { gains }
    identical(
      (after.air[k], after.wall[k]),
      fast_step.flow(building, before.air[k], before.wall[k], heat, weather.outdoor),
    )
  }
}

spec fn Thermostats.is_own_reading(self, air: VectorFloats, is_running: u16, is_warm: u16) -> Bool {
  opaque
  every k in 0..width { has_bit(is_warm, k) == (air[k] >= @own.at(k, is_running)) }
}

spec fn Thermostats.is_held_reading(
  self,
  air: VectorFloats,
  is_running: u16,
  is_warm: u16,
  before: VectorFloats,
  after: VectorFloats,
) -> Bool {
  opaque
  every k in 0..width {
    threshold = if before[k] <= 0.0 { @own.at(k, is_running) } else { @held.at(k, is_running) }
    has_bit(is_warm, k) == (air[k] >= threshold)
      and identical(after[k], before[k] - larger(air[k] - @own.start[k], 0.0))
  }
}

// Whether the plain rule would run the unit, if it didn't have to rest.
spec fn calls_for_cooling(home: House, state: State, is_asked: Bool) -> Bool {
  is_controlled =
    is_asked and not state.has_opted_out and state.minutes_controlled < home.agreed_minutes
  thermostat = if is_controlled and state.air < home.comfort_limit { home.raised } else { home.own }
  if state.is_running { state.air > thermostat.off_at } else { state.air >= thermostat.on_at }
}

// One number stands for the occupants' patience, and for whether they've opted out.
spec fn is_patience(patience: F32, home: House, state: State) -> Bool {
  is_vacant(home, state)
    or ((patience <= 0.0) == state.has_opted_out
      and (state.has_opted_out or identical(patience, state.patience)))
}

spec fn Course.has_heat(self, hold: Hold, minute: Int, now: Temperatures) -> Bool {
  opaque
  every k in 0..width {
    identical(now.air[k], @state(hold, k, minute).air)
      and identical(now.wall[k], @state(hold, k, minute).wall)
  }
}

spec fn Course.has_units(self, hold: Hold, minute: Int, is_running: u16) -> Bool {
  opaque
  every k in 0..width { has_bit(is_running, k) == @state(hold, k, minute).is_running }
}

// `stops` is the mask in the ring that comes round in `left` minutes.
spec fn Course.has_stops(
  self,
  hold: Hold,
  minute: Int,
  left: Int,
  stops: u16,
  is_resting: u16,
) -> Bool {
  opaque
  every k in 0..width {
    state = @state(hold, k, minute)
    if left == 0 {
      (has_bit(is_resting, k) and not has_bit(stops, k))
        == (not state.is_running and state.rest_left > 0)
    } else {
      has_bit(stops, k) == (not state.is_running and state.rest_left == left)
    }
  }
}

spec fn Course.has_patience(self, hold: Hold, minute: Int, patience: VectorFloats) -> Bool {
  opaque
  every k in 0..width { is_patience(patience[k], @house(k), @state(hold, k, minute)) }
}

spec fn Course.has_first_patience(self, patience: VectorFloats) -> Bool {
  opaque
  every k in 0..width { identical(patience[k], @start(k).patience) }
}

// Reading the thermostats for a held minute has already taken that minute's patience.
spec fn Course.has_reading(
  self,
  hold: Hold,
  minute: Int,
  is_warm: u16,
  patience: VectorFloats,
) -> Bool {
  opaque
  (not asks(hold, minute) or @has_patience(hold, minute + 1, patience)) and every k in 0..width {
    has_bit(is_warm, k) == calls_for_cooling(@house(k), @state(hold, k, minute), asks(hold, minute))
  }
}

spec fn Branches.fit(self, layout: Layout) -> Bool {
  @temperatures.size == layout.holds.size
    and @patience.size == layout.holds.size
    and @is_warm.size == layout.stride
    and @is_running.size == layout.stride
    and @is_resting.size == layout.stride
    and @stops.size == max(layout.rest_minutes, 1)
    and every slot in 0..@stops.size { @stops[slot].size == layout.stride }
}

spec fn Branches.has(self, b: Int) -> Bool {
  0 <= b
    and b < @temperatures.size
    and b < @patience.size
    and b < @is_warm.size
    and b < @is_running.size
    and b < @is_resting.size
    and every slot in 0..@stops.size { b < @stops[slot].size }
}

spec fn Branches.has_copy(self, to: Int, other: Branches, from: Int) -> Bool {
  @has(to)
    and other.has(from)
    and @stops.size == other.stops.size
    and identical(@temperatures[to], other.temperatures[from])
    and identical(@patience[to], other.patience[from])
    and @is_warm[to] == other.is_warm[from]
    and @is_running[to] == other.is_running[from]
    and @is_resting[to] == other.is_resting[from]
    and every slot in 0..@stops.size { @stops[slot][to] == other.stops[slot][from] }
}

// The minutes until a slot of the ring comes round, when it's the turn of `slot`.
spec fn minutes_until(other: Int, slot: Int, slots: Int) -> Int {
  if other >= slot { other - slot } else { other - slot + slots }
}

spec fn Branches.tracks_units(
  self,
  course: Course,
  hold: Hold,
  b: Int,
  minute: Int,
  slot: Int,
) -> Bool {
  @has(b) and course.has_units(hold, minute, @is_running[b]) and every other in 0..@stops.size {
    course.has_stops(
      hold,
      minute,
      minutes_until(other, slot, @stops.size),
      @stops[other][b],
      @is_resting[b],
    )
  }
}

// The branch has the houses as the plain rule has them at the start of the minute.
spec fn Branches.tracks(self, course: Course, hold: Hold, b: Int, minute: Int, slot: Int) -> Bool {
  @tracks_units(course, hold, b, minute, slot)
    and course.has_heat(hold, minute, @temperatures[b])
    and course.has_reading(hold, minute, @is_warm[b], @patience[b])
}

// So has every branch that's followed.
spec fn Branches.track(
  self,
  course: Course,
  layout: Layout,
  front: Front,
  minute: Int,
  slot: Int,
) -> Bool {
  opaque
  @fit(layout)
    and 0 <= slot < @stops.size
    and course.has_first_patience(@patience[0])
    and every b in 0..layout.holds.size {
      if front.follows(layout, b) { @tracks(course, layout.holds[b], b, minute, slot) }
    }
}

// The counts have gained these houses in the minutes before `now`, wherever no other branch stands
// in.
spec fn Course.is_counted(self, layout: Layout, before: [u16], after: [u16], now: Int) -> Bool {
  after.size == before.size and every b in 0..layout.holds.size {
    every minute in layout.opening..minutes_per_day {
      if layout.stand_in(b, minute) == b {
        layout.read(after, b, minute)
          == layout.read(before, b, minute)
            + if minute < now { @running_in(layout.holds[b], minute) } else { 0 }
      }
    }
  }
}

proof fn stays_possible(course: Course, hold: Hold, k: masks.Lane16, minute: Int) {
  spec home = course.house(k)
  spec state = course.state(hold, k, minute)
  claim home.is_sound() and home.can_be_in(state)
  claim if is_vacant(home, course.start(k)) { is_vacant(home, state) }
  claim state.minutes_controlled
    <= course.start(k).minutes_controlled + max(min(minute, hold.release_at) - hold.raise_at, 0)
  claim if minute <= hold.raise_at { state.is_unbothered_since(course.start(k)) }

  decreases minute

  if minute > course.opening {
    last = minute - 1
    stays_possible(course, hold, k, last)
    if is_vacant(home, course.start(k)) {
      batch.vacant_step(
        home,
        course.state(hold, k, last),
        course.today[min(last, minutes_per_day - 1)],
        asks(hold, last),
      )
    }
  }
}

spec fn agree_before(course: Course, a: Hold, b: Hold, end: Int) -> Bool {
  every minute in course.opening..end { asks(a, minute) == asks(b, minute) }
}

proof fn same_state(course: Course, a: Hold, b: Hold, k: masks.Lane16, minute: Int) {
  require agree_before(course, a, b, minute)
  claim identical(course.state(a, k, minute), course.state(b, k, minute))
  decreases minute

  if minute > course.opening { same_state(course, a, b, k, minute - 1) }
}

proof fn alike_so_far(course: Course, a: Hold, b: Hold, minute: Int) {
  require agree_before(course, a, b, minute)
  claim every now: Temperatures {
    course.has_heat(a, minute, now) == course.has_heat(b, minute, now)
  }

  claim every mask: u16 {
    course.has_units(a, minute, mask) == course.has_units(b, minute, mask)
  }

  claim every left: Int {
    every stops: u16 {
      every is_resting: u16 {
        course.has_stops(a, minute, left, stops, is_resting)
          == course.has_stops(b, minute, left, stops, is_resting)
      }
    }
  }

  prove every k in 0..width {
    identical(course.state(a, k, minute), course.state(b, k, minute))
  }
}

proof fn read_alike(course: Course, a: Hold, b: Hold, minute: Int) {
  require minute >= course.opening, agree_before(course, a, b, minute + 1)
  claim every is_warm: u16 {
    every patience: VectorFloats {
      if course.has_reading(a, minute, is_warm, patience) {
        course.has_reading(b, minute, is_warm, patience)
      }
    }
  }

  prove every k in 0..width {
    identical(course.state(a, k, minute), course.state(b, k, minute))
      and identical(course.state(a, k, minute + 1), course.state(b, k, minute + 1))
  }
}

proof fn own_settings_are_read(
  course: Course,
  hold: Hold,
  minute: Int,
  thermostats: Thermostats,
  now: Temperatures,
  is_running: u16,
  is_warm: u16,
  patience: VectorFloats,
) {
  require thermostats.are_for(course), not asks(hold, minute)
  require course.has_heat(hold, minute, now), course.has_units(hold, minute, is_running)
  require thermostats.is_own_reading(now.air, is_running, is_warm)
  claim course.has_reading(hold, minute, is_warm, patience)
}

proof fn held_settings_are_read(
  course: Course,
  layout: Layout,
  b: Int,
  minute: Int,
  thermostats: Thermostats,
  now: Temperatures,
  is_running: u16,
  is_warm: u16,
  before: VectorFloats,
  after: VectorFloats,
) {
  require course.suits(layout), thermostats.are_for(course), 0 <= b < layout.holds.size
  require minute >= course.opening, asks(layout.holds[b], minute)
  require course.has_heat(layout.holds[b], minute, now),
    course.has_units(layout.holds[b], minute, is_running)
  require course.has_patience(layout.holds[b], minute, before)
  require thermostats.is_held_reading(now.air, is_running, is_warm, before, after)
  claim course.has_reading(layout.holds[b], minute, is_warm, after)

  hold = layout.holds[b]
  prove every k in 0..width {
    has_bit(is_warm, k) == calls_for_cooling(course.house(k), course.state(hold, k, minute), true)
      and is_patience(after[k], course.house(k), course.state(hold, k, minute + 1))
  } by {
    (home, state) = (course.house(k), course.state(hold, k, minute))
    stays_possible(course, hold, k, minute)
    one_threshold_is_enough(home, state.air)
    patience_is_tried(home, state, course.today[min(minute, minutes_per_day - 1)], before[k])
  }
}

proof fn one_threshold_is_enough(home: House, air: F32) {
  require home.is_sound()

  spec thermostat = if air < home.comfort_limit { home.raised } else { home.own }
  claim (air >= when_held(home, home.own.on_at, home.raised.on_at)) == (air >= thermostat.on_at)
  claim (air >= when_held(home, just_above(home.own.off_at), just_above(home.raised.off_at)))
    == (air > thermostat.off_at)
  claim (air >= just_above(home.own.off_at)) == (air > home.own.off_at)
}

proof fn patience_is_tried(home: House, state: State, weather: Weather, patience: F32) {
  require is_patience(patience, home, state)
  require is_vacant(home, state) or state.minutes_controlled < home.agreed_minutes
  claim is_patience(
    patience - larger(state.air - home.own.on_at, 0.0),
    home,
    house.step(home, state, weather, true),
  )

  if is_vacant(home, state) { batch.vacant_step(home, state, weather, true) }
}

// Until its raise, a branch is the trunk.
proof fn starts_as_the_trunk(
  course: Course,
  layout: Layout,
  hold: Hold,
  minute: Int,
  is_warm: u16,
  patience: VectorFloats,
) {
  require course.suits(layout), course.opening <= minute == hold.raise_at
  require course.has_first_patience(patience),
    course.has_reading(no_hold, minute, is_warm, patience)
  claim course.has_patience(hold, minute, patience)
  claim if not asks(hold, minute) { course.has_reading(hold, minute, is_warm, patience) }

  prove every k in 0..width {
    is_patience(patience[k], course.house(k), course.state(hold, k, minute))
  } by {
    stays_possible(course, hold, k, minute)
  }

  if not asks(hold, minute) { read_alike(course, no_hold, hold, minute) }
}

proof fn heat_flows(
  course: Course,
  hold: Hold,
  minute: Int,
  before: Temperatures,
  after: Temperatures,
  is_running: u16,
) {
  require course.opening <= minute < minutes_per_day
  require course.has_heat(hold, minute, before), course.has_units(hold, minute + 1, is_running)
  require is_flow(course.houses, course.vector, course.today[minute], is_running, before, after)
  claim course.has_heat(hold, minute + 1, after)
}

proof fn compressor_moves(course: Course, hold: Hold, k: masks.Lane16, minute: Int) {
  spec state = course.state(hold, k, minute)
  spec next = course.state(hold, k, minute + 1)
  spec rest = course.houses.unit().1

  require minute >= course.opening

  claim next.is_running
    == (calls_for_cooling(course.house(k), state, asks(hold, minute))
      and (state.is_running or state.rest_left == 0))
  claim next.rest_left == if next.is_running { rest } else { max(state.rest_left - 1, 0) }
  claim if state.is_running { state.rest_left == rest } else { state.rest_left < max(rest, 1) }
}

proof fn units_are_switched(
  before: Branches,
  after: Branches,
  course: Course,
  layout: Layout,
  b: Int,
  minute: Int,
  slot: Int,
) {
  require before.fit(layout), after.fit(layout), course.suits(layout), minute >= course.opening
  require 0 <= b < layout.holds.size, 0 <= slot < before.stops.size
  require before.tracks(course, layout.holds[b], b, minute, slot)
  require (after.is_running[b], after.is_resting[b], after.stops[slot][b])
    == switch(before.is_warm[b], before.is_running[b], before.is_resting[b], before.stops[slot][b])
  require every other in 0..before.stops.size {
    other == slot or after.stops[other][b] == before.stops[other][b]
  }

  claim after.tracks_units(
    course,
    layout.holds[b],
    b,
    minute + 1,
    if slot + 1 < after.stops.size { slot + 1 } else { 0 },
  )
  claim after.is_running[b].count_ones() == course.running_in(layout.holds[b], minute)

  (hold, slots) = (layout.holds[b], before.stops.size)
  (runs, rests, stopped) = (after.is_running[b], after.is_resting[b], after.stops[slot][b])
  next_slot = if slot + 1 < slots { slot + 1 } else { 0 }
  prove every k in 0..width {
    (state, next) = (course.state(hold, k, minute), course.state(hold, k, minute + 1))
    has_bit(runs, k) == next.is_running
      and has_bit(stopped, k) == (state.is_running and not next.is_running)
      and has_bit(rests, k)
        == (has_bit(stopped, k) or (not state.is_running and state.rest_left > 0))
  }

  prove every other in 0..slots {
    course.has_stops(
      hold,
      minute + 1,
      minutes_until(other, next_slot, slots),
      after.stops[other][b],
      rests,
    )
  } by {
    left = minutes_until(other, slot, slots)
    the_ring_turns(
      course,
      hold,
      minute,
      left,
      before.stops[other][b],
      before.is_resting[b],
      stopped,
      rests,
    )
  }

  fast_step.ones_are_counted(runs, 0, k => course.runs_in(hold, k, minute))
}

// The mask whose turn it was now has the units that stopped, and the others are a minute nearer.
proof fn the_ring_turns(
  course: Course,
  hold: Hold,
  minute: Int,
  left: Int,
  stops: u16,
  was_resting: u16,
  stopped: u16,
  rests: u16,
) {
  spec slots = max(course.houses.unit().1, 1)

  require minute >= course.opening, 0 <= left < slots
  require course.has_stops(hold, minute, left, stops, was_resting)
  require every k in 0..width {
    (state, next) = (course.state(hold, k, minute), course.state(hold, k, minute + 1))
    has_bit(stopped, k) == (state.is_running and not next.is_running)
      and has_bit(rests, k)
        == (has_bit(stopped, k) or (not state.is_running and state.rest_left > 0))
  }

  claim if left == 0 {
    course.has_stops(hold, minute + 1, slots - 1, stopped, rests)
  }

  claim if left > 0 { course.has_stops(hold, minute + 1, left - 1, stops, rests) }

  prove every k in 0..width {
    (state, next) = (course.state(hold, k, minute), course.state(hold, k, minute + 1))
    (if state.is_running {
      next.is_running or next.rest_left == slots - 1
    } else {
      state.rest_left < slots
    })
      and (state.is_running or next.is_running or next.rest_left == max(state.rest_left - 1, 0))
      and (state.is_running or state.rest_left == 0 or not next.is_running)
  } by {
    compressor_moves(course, hold, k, minute)
  }
}

proof fn one_more_minute_is_counted(
  course: Course,
  layout: Layout,
  front: Front,
  start: [u16],
  before: [u16],
  after: [u16],
  minute: Int,
  active: Int,
) {
  spec first = (minute - layout.opening) * layout.stride

  require layout.opening <= minute < minutes_per_day, front.is_ready_for(layout, minute)
  require course.is_counted(layout, start, before, minute)
  require after.size == before.size,
    front.raised <= active <= layout.stride,
    0 <= first,
    first + active <= before.size
  require every at in 0..before.size { first <= at < first + active or after[at] == before[at] }
  require every b in 0..front.raised {
    if front.follows(layout, b) {
      after[first + b] == before[first + b] + course.running_in(layout.holds[b], minute)
    }
  }

  claim course.is_counted(layout, start, after, minute + 1)
}

proof fn stand_ins_count_the_same(course: Course, layout: Layout, b: Int, minute: Int) {
  require 0 <= b < layout.holds.size, course.opening == layout.opening <= minute

  spec other = layout.stand_in(b, minute)
  claim 0 <= other < layout.holds.size and layout.stand_in(other, minute) == other
  claim course.running_in(layout.holds[other], minute) == course.running_in(layout.holds[b], minute)

  prove every k in 0..width {
    course.runs_in(layout.holds[other], k, minute) == course.runs_in(layout.holds[b], k, minute)
  } by {
    same_state(course, layout.holds[other], layout.holds[b], k, minute + 1)
  }
}
