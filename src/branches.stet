// The state of a vector of houses in each of a fan's branches. Whatever is a yes or a no is kept as
// a mask, with a bit for each lane, so that one instruction can work on the compressors of 32
// branches.
part of fan

data Temperatures { air: VectorFloats = [0.0; width], wall: VectorFloats = [0.0; width] }

// Each list has an item for each branch, with the trunk first.
data Branches {
  temperatures: List<Temperatures>,
  patience: List<VectorFloats>,  // Occupants have opted out once it's zero or less.
  is_warm: List<u16>,            // The thermostat calls for cooling in the coming minute.
  is_running: List<u16>,
  is_resting: List<u16>,
  stops: List<List<u16>>,  // A ring of the units that stopped, in each of the last `rest_minutes`.
}

fn Branches.new(layout: Layout) -> Branches {
  claim result.fit(layout)

  Branches {
    temperatures: List.filled(layout.holds.size, Temperatures {}),
    patience: List.filled(layout.holds.size, [0.0; width]),
    is_warm: List.filled(layout.stride, 0),
    is_running: List.filled(layout.stride, 0),
    is_resting: List.filled(layout.stride, 0),
    // With no rest at all, a unit that stops is still off for that minute.
    stops: List.filled(max(layout.rest_minutes, 1), List.filled(layout.stride, u16(0))),
  }
}

// Starts the trunk from the houses' states.
inline fn Branches.plant(
  edit self,
  houses: Batch,
  vector: Vector,
  thermostats: Thermostats,
  layout: Layout,
  course: ProofOnly<Course>,
) {
  proved require @fit(layout)
    and course.is_of(houses, vector)
    and course.suits(layout)
    and thermostats.are_for(course)
  claim @track(course, layout, Front { raised: layout.stem, released: 1 }, layout.opening, 0)

  first = vector * width
  var now = Temperatures {}, patience = [F32(0); width]
  for k in 0..width {
    state = houses.state(first + k)
    (now.air[k], now.wall[k], patience[k]) = (state.air, state.wall, state.patience)
  }

  is_running = masks.bitmask_x16(k => houses.state(first + k).is_running)
  is_resting = masks.bitmask_x16(k => houses.state(first + k).rest_left > 0) & ~is_running
  is_warm = thermostats.read_own(now.air, is_running)
  proof own_settings_are_read(
    course, no_hold, layout.opening, thermostats, now, is_running, is_warm, patience,
  )
  (@temperatures[0], @patience[0]) = (now, patience)
  (@is_running[0], @is_resting[0], @is_warm[0]) = (is_running, is_resting, is_warm)
  for left in 0..@stops.size {
    invariant every done in 0..left {
      course.has_stops(no_hold, layout.opening, done, @stops[done][0], is_resting)
    }

    stops = masks.bitmask_x16(k => houses.state(first + k).rest_left == left) & is_resting
    @stops[left][0] = stops
  }
}

inline fn Branches.copy_branch(edit self, from: Size, to: Size, layout: ProofOnly<Layout>) {
  proved require @fit(layout) and from < layout.holds.size and to < layout.holds.size
  claim @fit(layout) and @has_copy(to, old self, from)
  claim every b in 0..layout.holds.size { b == to or @has_copy(b, old self, b) }

  @temperatures[to] = @temperatures[from]
  @patience[to] = @patience[from]
  @is_warm[to] = @is_warm[from]
  @is_running[to] = @is_running[from]
  @is_resting[to] = @is_resting[from]
  for slot in 0..@stops.size { @stops[slot][to] = @stops[slot][from] }
}

// Starts the next branch from the trunk, in the minute of its raise.
inline fn Branches.branch_off(
  edit self,
  front: Front,
  layout: Layout,
  thermostats: Thermostats,
  now: ProofOnly<Int>,
  slot: ProofOnly<Size>,
  course: ProofOnly<Course>,
) {
  proved require course.suits(layout) and thermostats.are_for(course) and now >= layout.opening
  proved require front.has_reached(layout, now) and @track(course, layout, front, now, slot)
  proved require front.raised < layout.holds.size and layout.holds[front.raised].raise_at == now
  claim @track(course, layout, Front { ..front, raised: front.raised + 1 }, now, slot)

  (branch, hold) = (front.raised, layout.holds[front.raised])
  prove @tracks(course, no_hold, 0, now, slot)
  proof starts_as_the_trunk(course, layout, hold, now, @is_warm[0], @patience[0])
  proof alike_so_far(course, no_hold, hold, now)
  @copy_branch(0, branch, proof_only(layout))
  if hold.release_at > hold.raise_at {
    spec before = @patience[branch]
    @is_warm[branch] =
      thermostats.read_held(@temperatures[0].air, @is_running[0], edit @patience[branch])
    proof held_settings_are_read(
      course,
      layout,
      branch,
      now,
      thermostats,
      @temperatures[0],
      @is_running[0],
      @is_warm[branch],
      before,
      @patience[branch],
    )
  }
}

// Starts the next branch to be released from the stem, which has stood in for it.
inline fn Branches.leave_stem(
  edit self,
  front: Front,
  layout: Layout,
  now: ProofOnly<Int>,
  slot: ProofOnly<Size>,
  course: ProofOnly<Course>,
) {
  proved require course.opening == layout.opening <= now
    and front.released < layout.stem < front.raised
  proved require front.has_reached(layout, now) and @track(course, layout, front, now, slot)
  claim @track(course, layout, Front { ..front, released: front.released + 1 }, now, slot)

  proof alike_so_far(course, layout.holds[layout.stem], layout.holds[front.released], now)
  proof read_alike(course, layout.holds[layout.stem], layout.holds[front.released], now)
  @copy_branch(layout.stem, front.released, proof_only(layout))
}

// Takes every branch that's followed from one minute to the other, and counts its running units.
inline fn Branches.run(
  edit self,
  houses: Batch,
  vector: Vector,
  thermostats: Thermostats,
  today: weather.Day,
  layout: Layout,
  front: Front,
  from: Int,
  until: Int,
  edit slot: Size,
  edit counts: [u16],
  course: ProofOnly<Course>,
  first_counts: ProofOnly<List<u16>>,
) {
  proved require course.is_of(houses, vector) and identical(course.today, today)
  proved require course.suits(layout) and thermostats.are_for(course)
  proved require layout.opening <= from <= until <= minutes_per_day
  proved require every minute in from..until { front.is_ready_for(layout, minute) }
  proved require @track(course, layout, front, from, slot)
  proved require course.is_counted(layout, first_counts, counts, from)
  claim @track(course, layout, front, until, slot)
  claim course.is_counted(layout, first_counts, counts, until)

  (raised, released) = (front.raised, front.released)
  (first_held, active) = (max(released, layout.stem), raised.round_up(chunk))
  edit is_warm = @is_warm[..active]
  edit is_running = @is_running[..active]
  edit is_resting = @is_resting[..active]
  edit temperatures = @temperatures[..raised]
  edit patience = @patience[..raised]
  for minute in from..until {
    invariant @track(course, layout, front, minute, slot)

    spec (before, counted, turn) = (self, counts, slot)
    row = layout.cell(minute, 0)
    switch_units(
      is_warm,
      edit is_running,
      edit is_resting,
      edit @stops[slot][..active],
      edit counts[row..row + active],
    )
    slot = if slot + 1 < @stops.size { slot + 1 } else { 0 }
    prove @fit(layout)
    prove every b in 0..raised {
      if front.follows(layout, b) {
        @tracks_units(course, layout.holds[b], b, minute + 1, slot)
          and counts[row + b] == counted[row + b] + course.running_in(layout.holds[b], minute)
      }
    } by {
      units_are_switched(before, self, course, layout, b, minute, turn)
    }

    proof one_more_minute_is_counted(
      course, layout, front, first_counts, counted, counts, minute, active,
    )
    pass_minute(
      houses,
      vector,
      thermostats,
      today[minute],
      released,
      first_held,
      is_running[..raised],
      edit temperatures,
      edit patience,
      edit is_warm[..raised],
    )
    prove every b in 0..raised {
      if front.follows(layout, b) { @tracks(course, layout.holds[b], b, minute + 1, slot) }
    } by {
      hold = layout.holds[b]
      prove before.tracks(course, hold, b, minute, turn)
      heat_flows(course, hold, minute, before.temperatures[b], @temperatures[b], @is_running[b])
      if b < released {
        own_settings_are_read(
          course,
          hold,
          minute + 1,
          thermostats,
          @temperatures[b],
          @is_running[b],
          @is_warm[b],
          @patience[b],
        )
      } else {
        held_settings_are_read(
          course,
          layout,
          b,
          minute + 1,
          thermostats,
          @temperatures[b],
          @is_running[b],
          @is_warm[b],
          before.patience[b],
          @patience[b],
        )
      }
    }
  }
}

// A thermostat calls for cooling when the air is at or above one of these.
data Thresholds { keep_running: VectorFloats = [0.0; width], start: VectorFloats = [0.0; width] }

inline fn has(mask: u16, lane: masks.Lane16) -> Bool {
  claim result == has_bit(mask, lane)

  (mask >> lane) & 1 != 0
}

inline fn Thresholds.at(self, lane: masks.Lane16, is_running: u16) -> F32 {
  if has(is_running, lane) { @keep_running[lane] } else { @start[lane] }
}

// Each house's thresholds under its own setting, and while it's held.
data Thermostats { own: Thresholds = Thresholds {}, held: Thresholds = Thresholds {} }

spec fn Thermostats.fit(self, k: masks.Lane16, home: House) -> Bool {
  keep_running = just_above(home.own.off_at)
  identical(@own.keep_running[k], keep_running)
    and identical(@own.start[k], home.own.on_at)
    and identical(
      @held.keep_running[k],
      when_held(home, keep_running, just_above(home.raised.off_at)),
    )
    and identical(@held.start[k], when_held(home, home.own.on_at, home.raised.on_at))
}

fn Thermostats.new(houses: Batch, vector: Vector) -> Thermostats {
  claim every k in 0..width { result.fit(k, houses.house(vector * width + k)) }

  var thermostats = Thermostats {}
  for k in 0..width {
    home = houses.house(vector * width + k)
    keep_running = just_above(home.own.off_at)
    thermostats.own.keep_running[k] = keep_running
    thermostats.own.start[k] = home.own.on_at
    thermostats.held.keep_running[k] = when_held(home, keep_running, just_above(home.raised.off_at))
    thermostats.held.start[k] = when_held(home, home.own.on_at, home.raised.on_at)
  }

  thermostats
}

// The house's own setting applies from the comfort limit up, and the raised one, which is never
// lower, below it. That comes to a single threshold.
fn when_held(home: House, own: F32, raised: F32) -> F32 {
  from_the_limit = larger(own, home.comfort_limit)
  if raised < from_the_limit { raised } else { from_the_limit }
}

// Returns the thermostats that call for cooling in a minute that isn't held.
inline fn Thermostats.read_own(self, air: VectorFloats, is_running: u16) -> u16 {
  claim @is_own_reading(air, is_running, result)

  masks.bitmask_x16(k => air[k] >= @own.at(k, is_running))
}

// The same in a held minute, which tries the occupants' patience.
inline fn Thermostats.read_held(
  self,
  air: VectorFloats,
  is_running: u16,
  edit patience: VectorFloats,
) -> u16 {
  claim @is_held_reading(air, is_running, result, old patience, patience)

  var threshold = [F32(0); width]
  for k in 0..width {
    own = @own.at(k, is_running)
    held = @held.at(k, is_running)
    threshold[k] = if patience[k] <= 0.0 { own } else { held }
    patience[k] -= larger(air[k] - @own.start[k], 0.0)
  }

  masks.bitmask_x16(k => air[k] >= threshold[k])
}

// Decides which units run in this minute, and counts them. `stops` has those whose rest ends now,
// and is left with those whose rest begins.
inline fn switch_units(
  is_warm: [u16],
  edit is_running: [u16],
  edit is_resting: [u16],
  edit stops: [u16],
  edit counts: [u16],
) {
  require is_warm.size % chunk == 0, is_running.size == is_warm.size
  require is_resting.size == is_warm.size, stops.size == is_warm.size, counts.size == is_warm.size
  claim every at in 0..is_warm.size {
    (is_running[at], is_resting[at], stops[at])
        == switch(is_warm[at], (old is_running)[at], (old is_resting)[at], (old stops)[at])
      and counts[at] == (old counts)[at] + is_running[at].count_ones()
  }

  for first in 0..is_warm.size by chunk {
    invariant every at in 0..first {
      (is_running[at], is_resting[at], stops[at])
          == switch(is_warm[at], (old is_running)[at], (old is_resting)[at], (old stops)[at])
        and counts[at] == (old counts)[at] + is_running[at].count_ones()
    }

    invariant every at in first..is_warm.size {
      (is_running[at], is_resting[at], stops[at], counts[at])
        == ((old is_running)[at], (old is_resting)[at], (old stops)[at], (old counts)[at])
    }

    for k in 0..chunk {
      invariant every at in 0..first + k {
        (is_running[at], is_resting[at], stops[at])
            == switch(is_warm[at], (old is_running)[at], (old is_resting)[at], (old stops)[at])
          and counts[at] == (old counts)[at] + is_running[at].count_ones()
      }

      invariant every at in first + k..is_warm.size {
        (is_running[at], is_resting[at], stops[at], counts[at])
          == ((old is_running)[at], (old is_resting)[at], (old stops)[at], (old counts)[at])
      }

      at = first + k
      (runs, rests, stopped) = switch(is_warm[at], is_running[at], is_resting[at], stops[at])
      (is_running[at], is_resting[at], stops[at]) = (runs, rests, stopped)
      counts[at] += u16(runs.count_ones())
    }
  }
}

// Returns the units that run, those that rest, and those that have just stopped.
inline fn switch(
  is_warm: u16,
  was_running: u16,
  was_resting: u16,
  is_rested: u16,
) -> (u16, u16, u16) {
  still_resting = was_resting & ~is_rested
  runs = is_warm & ~still_resting
  stopped = was_running & ~runs
  (runs, still_resting | stopped, stopped)
}

// Moves each branch's heat for a minute, and reads its thermostats for the next. The branches below
// `released` won't be held in that, and those from `first_held` on will.
inline fn pass_minute(
  houses: Batch,
  vector: Vector,
  thermostats: Thermostats,
  weather: Weather,
  released: Size,
  first_held: Size,
  is_running: [u16],
  edit temperatures: [Temperatures],
  edit patience: [VectorFloats],
  edit is_warm: [u16],
) {
  require released <= first_held <= is_running.size, temperatures.size == is_running.size
  require patience.size == is_running.size, is_warm.size == is_running.size
  claim every b in 0..released {
    is_flow(houses, vector, weather, is_running[b], (old temperatures)[b], temperatures[b])
      and thermostats.is_own_reading(temperatures[b].air, is_running[b], is_warm[b])
      and identical(patience[b], (old patience)[b])
  }

  claim every b in first_held..is_running.size {
    is_flow(houses, vector, weather, is_running[b], (old temperatures)[b], temperatures[b])
      and thermostats.is_held_reading(
        temperatures[b].air,
        is_running[b],
        is_warm[b],
        (old patience)[b],
        patience[b],
      )
  }

  heat = Heat(houses, vector, weather)
  for branch in first_held..is_running.size {
    invariant every b in 0..is_running.size {
      first_held <= b < branch
        or (identical(temperatures[b], (old temperatures)[b])
          and identical(patience[b], (old patience)[b]))
    }

    mask = is_running[branch]
    air = temperatures[branch].flow(houses, vector, mask, heat, weather)
    is_warm[branch] = thermostats.read_held(air, mask, edit patience[branch])
  }

  for branch in 0..released {
    mask = is_running[branch]
    air = temperatures[branch].flow(houses, vector, mask, heat, weather)
    is_warm[branch] = thermostats.read_own(air, mask)
  }
}

// The degrees that a minute adds to each house's air, with its unit off and on.
data Heat { idle: VectorFloats = [0.0; width], cooled: VectorFloats = [0.0; width] }

inline fn Heat.new(houses: Batch, vector: Vector, weather: Weather) -> Heat {
  claim result.is_for(houses, vector, weather)

  var heat = Heat {}
  for k in 0..width {
    building = houses.house(vector * width + k).building
    heat.idle[k] = fast_step.gains(building, weather)
    heat.cooled[k] = heat.idle[k] - building.cooling
  }

  heat
}

// Returns the new air.
inline fn Temperatures.flow(
  edit self,
  houses: Batch,
  vector: Vector,
  is_running: u16,
  heat: Heat,
  weather: Weather,
) -> VectorFloats {
  proved require heat.is_for(houses, vector, weather)
  claim is_flow(houses, vector, weather, is_running, old self, self) and identical(result, @air)

  var air = [F32(0); width], wall = [F32(0); width]
  for k in 0..width {
    building = houses.house(vector * width + k).building
    gained = if has(is_running, k) { heat.cooled[k] } else { heat.idle[k] }
    (air[k], wall[k]) = fast_step.flow(building, @air[k], @wall[k], gained, weather.outdoor)
  }

  (@air, @wall) = (air, wall)
  air
}
