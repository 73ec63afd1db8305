// Runs a batch through minutes in which nobody is controlled, with its states in registers.
part of batch

// If `is_counted`, it adds each minute's watts to the same item of `load`.
inline fn Batch.coast(edit self, minutes: [Weather], is_counted: Bool, edit load: [Int]) {
  claim @follows(old self, minutes, no_hold, minutes.size)
  claim if is_counted and load.size == minutes.size {
    every at in 0..minutes.size {
      load[at] == (old load)[at] + @unit().0 * (old self).running_in(minutes, no_hold, at)
    }
  }

  if minutes.is_empty() { return }
  watts: Int = @houses.unit_watts
  keep_running_at = @houses.keep_running_at()
  var now = Coasting(self, keep_running_at)
  for at, weather in minutes {
    invariant every lane in 0..lanes {
      now.get(lane)
        .stands_for(@house(lane), state_after(@house(lane), @state(lane), minutes, no_hold, at))
    }

    invariant at == 0 or every lane in 0..lanes {
      (now.get(lane).rest == @houses.rest_minutes) == @runs_in(lane, minutes, no_hold, at - 1)
    }

    invariant if is_counted and load.size == minutes.size {
      every done in 0..at {
        load[done] == (old load)[done] + watts * @running_in(minutes, no_hold, done)
      }
    }

    spec before = now
    running = now.pass(@houses, keep_running_at, weather)
    prove every lane in 0..lanes {
      now.get(lane).stands_for(
        @house(lane),
        state_after(@house(lane), @state(lane), minutes, no_hold, at + 1),
      )
        and before.runs(lane) == @runs_in(lane, minutes, no_hold, at)
        and (now.get(lane).rest == @houses.rest_minutes) == @runs_in(lane, minutes, no_hold, at)
    } by {
      coasting_is_a_step(
        before.get(lane),
        @house(lane),
        state_after(@house(lane), @state(lane), minutes, no_hold, at),
        weather,
      )
    }

    if is_counted { load[at] += running * watts }
  }

  prove every lane in 0..lanes {
    spec end = state_after(@house(lane), @state(lane), minutes, no_hold, minutes.size)
    is_valid(@house(lane), end, @houses.unit_watts) and end.is_unbothered_since(@state(lane))
  } by {
    stays_valid(@house(lane), @state(lane), @houses.unit_watts, minutes, no_hold, minutes.size)
    house.no_hold_bothers_nobody(@house(lane), @state(lane), minutes, minutes.size)
  }

  now.save(edit @states, @houses.rest_minutes)
}

fn Houses.keep_running_at(self) -> BatchFloats {
  claim every lane in 0..lanes { identical(result[lane], just_above(@own_off_at[lane])) }

  var thresholds = [F32(0); lanes]
  for lane in 0..lanes { thresholds[lane] = just_above(@own_off_at[lane]) }
  thresholds
}

// What changes in a house that's left alone. Its unit runs if the air is at or above `threshold`.
// `rest` goes down to -1, so it only equals the full rest if the unit has just run.
data Coaster { air: F32, wall: F32, rest: i32, threshold: F32 }

spec fn Coaster.stands_for(self, home: House, state: State) -> Bool {
  identical(@air, state.air)
    and identical(@wall, state.wall)
    and max(@rest, 0) == state.rest_left
    and identical(
      @threshold,
      threshold_for(home, just_above(home.own.off_at), state.is_running, @rest),
    )
    and home.is_sound()
    and home.can_be_in(state)
}

// No air is at or above a NaN, so that keeps a resting unit off.
inline fn threshold_for(home: House, keep_running_at: F32, is_running: Bool, rest: i32) -> F32 {
  start_at = if rest > 0 { F32.nan() } else { home.own.on_at }
  if is_running { keep_running_at } else { start_at }
}

inline fn Coaster.next(self, home: House, keep_running_at: F32, weather: Weather) -> Coaster {
  is_running = @air >= @threshold
  gains = fast_step.gains(home.building, weather)
  heat = if is_running { gains - home.building.cooling } else { gains }
  (air, wall) = fast_step.flow(home.building, @air, @wall, heat, weather.outdoor)
  rest: i32 = if is_running { home.rest_minutes } else { max(@rest, 0) - 1 }
  Coaster { air, wall, rest, threshold: threshold_for(home, keep_running_at, is_running, rest) }
}

// A Coaster for each lane, a vector at a time.
data Coasting {
  air: [fast_step.VectorFloats; vectors] = [[0.0; width]; vectors],
  wall: [fast_step.VectorFloats; vectors] = [[0.0; width]; vectors],
  rest: [[i32; width]; vectors] = [[0; width]; vectors],
  threshold: [fast_step.VectorFloats; vectors] = [[0.0; width]; vectors],
}

inline fn Coasting.at(self, v: Vector, k: masks.Lane16) -> Coaster {
  Coaster { air: @air[v][k], wall: @wall[v][k], rest: @rest[v][k], threshold: @threshold[v][k] }
}

spec fn Coasting.get(self, lane: Lane) -> Coaster { @at(lane / width, lane % width) }

spec fn Coasting.runs(self, lane: Int) -> Bool {
  0 <= lane < lanes and @get(lane).air >= @get(lane).threshold
}

inline fn Coasting.put(edit self, v: Vector, k: masks.Lane16, coaster: Coaster) {
  claim every lane in 0..lanes {
    identical(@get(lane), if lane == v * width + k { coaster } else { (old self).get(lane) })
  }

  (@air[v][k], @wall[v][k]) = (coaster.air, coaster.wall)
  (@rest[v][k], @threshold[v][k]) = (coaster.rest, coaster.threshold)
}

inline fn Coasting.new(start: Batch, keep_running_at: BatchFloats) -> Coasting {
  proved require every lane in 0..lanes {
    identical(keep_running_at[lane], just_above(start.house(lane).own.off_at))
  }

  claim every lane in 0..lanes {
    result.get(lane).stands_for(start.house(lane), start.state(lane))
  }

  var now = Coasting {}
  for v in 0..vectors {
    for k in 0..width {
      invariant every done in 0..v * width + k {
        now.get(done).stands_for(start.house(done), start.state(done))
      }

      lane = v * width + k
      state = start.state(lane)
      threshold =
        threshold_for(start.house(lane), keep_running_at[lane], state.is_running, state.rest_left)
      now.put(v, k, Coaster { air: state.air, wall: state.wall, rest: state.rest_left, threshold })
    }
  }

  now
}

// Takes every lane through a minute, and returns how many units ran in it.
inline fn Coasting.pass(
  edit self,
  houses: Houses,
  keep_running_at: BatchFloats,
  weather: Weather,
) -> Int {
  claim every lane in 0..lanes {
    identical(
      @get(lane),
      (old self).get(lane).next(houses.get(lane), keep_running_at[lane], weather),
    )
  }

  claim result == range_list(0, lanes).count(lane => (old self).runs(lane))

  var running = 0
  for v in 0..vectors {
    invariant running == range_list(0, v * width).count(lane => (old self).runs(lane))

    invariant every lane in v * width..lanes { identical(@get(lane), (old self).get(lane)) }

    is_running = masks.bitmask_x16(k => @air[v][k] >= @threshold[v][k])

    proof fast_step.ones_are_counted(is_running, v * width, lane => (old self).runs(lane))
    running += is_running.count_ones()
    for k in 0..width {
      invariant every lane in 0..v * width + k {
        identical(
          @get(lane),
          (old self).get(lane).next(houses.get(lane), keep_running_at[lane], weather),
        )
      }

      invariant every lane in v * width + k..lanes { identical(@get(lane), (old self).get(lane)) }

      lane = v * width + k
      @put(v, k, @at(v, k).next(houses.get(lane), keep_running_at[lane], weather))
    }
  }

  running
}

spec fn Coaster.saved(self, before: State, full_rest: Int) -> State {
  State {
    ..before,
    air: @air,
    wall: @wall,
    is_running: @rest == full_rest,
    rest_left: Minutes(Int(@rest).clamp(0, 1440)),
  }
}

inline fn Coasting.save(self, edit states: States, full_rest: Minutes) {
  claim every lane in 0..lanes {
    identical(states.get(lane), @get(lane).saved((old states).get(lane), full_rest))
  }

  for v in 0..vectors {
    for k in 0..width {
      lane = v * width + k
      (states.air[lane], states.wall[lane]) = (@air[v][k], @wall[v][k])
      states.is_running[lane] = if @rest[v][k] == full_rest { 1 } else { 0 }
      states.rest_left[lane] = Minutes(max(@rest[v][k], 0))
    }
  }
}
