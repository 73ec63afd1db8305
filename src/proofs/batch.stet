// Lemmas for the claims on a batch.
part of batch

proof fn coasting_is_a_step(coaster: Coaster, home: House, state: State, weather: Weather) {
  require coaster.stands_for(home, state)

  spec next = coaster.next(home, just_above(home.own.off_at), weather)
  spec stepped = house.step(home, state, weather, false)
  claim (coaster.air >= coaster.threshold) == stepped.is_running
  claim (next.rest == home.rest_minutes) == stepped.is_running
  claim next.stands_for(home, stepped)
}

pub proof fn stays_vacant(home: House, start: State, minutes: [Weather], hold: Hold, count: Int) {
  require is_vacant(home, start)
  claim is_vacant(home, state_after(home, start, minutes, hold, count))
  decreases count

  if 0 < count <= minutes.size {
    stays_vacant(home, start, minutes, hold, count - 1)
    vacant_step(
      home,
      state_after(home, start, minutes, hold, count - 1),
      minutes[count - 1],
      hold.raise_at <= count - 1 < hold.release_at,
    )
  }
}

pub proof fn vacant_step(home: House, state: State, weather: Weather, is_asked: Bool) {
  require is_vacant(home, state)
  claim is_vacant(home, house.step(home, state, weather, is_asked))
}

proof fn stays_valid(
  home: House,
  start: State,
  unit_watts: Int,
  minutes: [Weather],
  hold: Hold,
  count: Int,
) {
  require is_valid(home, start, unit_watts)
  claim is_valid(home, state_after(home, start, minutes, hold, count), unit_watts)

  if is_vacant(home, start) { stays_vacant(home, start, minutes, hold, count) }
}

// Only a lane with a house can run, so every running unit draws the batch's watts.
proof fn units_draw_alike(
  start: Batch,
  states: States,
  minutes: [Weather],
  hold: Hold,
  at: Int,
  count: Int,
) {
  require 0 <= count <= lanes
  require every lane in 0..lanes {
    identical(
      states.get(lane),
      state_after(start.house(lane), start.state(lane), minutes, hold, at + 1),
    )
  }

  claim range_list(0, count).sum(lane => states.watts_now(start.houses, lane))
    == start.houses.unit_watts
      * range_list(0, count).count(lane => start.runs_in(lane, minutes, hold, at))
  decreases count

  if count > 0 {
    lane = count - 1
    units_draw_alike(start, states, minutes, hold, at, lane)
    stays_valid(
      start.house(lane),
      start.state(lane),
      start.houses.unit_watts,
      minutes,
      hold,
      at + 1,
    )
  }
}

// A batch that has reached `from` can go on to `to` as a run of its own, under the hold `part`.
proof fn resumes(
  now: Batch,
  start: Batch,
  minutes: [Weather],
  hold: Hold,
  from: Int,
  to: Int,
  part: Hold,
) {
  require 0 <= from <= to <= minutes.size, now.follows(start, minutes, hold, from)
  require hold.matches(part, from, to)
  claim every lane in 0..lanes {
    identical(
      state_after(now.house(lane), now.state(lane), minutes[from..to], part, to - from),
      state_after(start.house(lane), start.state(lane), minutes, hold, to),
    )
  } by {
    house.resumes(
      start.house(lane),
      start.state(lane),
      minutes,
      hold,
      from,
      minutes[from..to],
      part,
      to - from,
    )
  }

  claim every at in 0..to - from {
    now.running_in(minutes[from..to], part, at) == start.running_in(minutes, hold, from + at)
  } by {
    prove every lane in 0..lanes {
      now.runs_in(lane, minutes[from..to], part, at)
        == start.runs_in(lane, minutes, hold, from + at)
    } by {
      house.resumes(
        start.house(lane),
        start.state(lane),
        minutes,
        hold,
        from,
        minutes[from..to],
        part,
        at + 1,
      )
    }
  }
}
