// Lemmas about runs of the plain rule.
part of house

pub proof fn no_hold_bothers_nobody(house: House, start: State, minutes: [Weather], count: Int) {
  claim state_after(house, start, minutes, no_hold, count).is_unbothered_since(start)
}

// From one minute until the other, this asks what `part` does, which counts from the first of them.
pub spec fn Hold.matches(self, part: Hold, from: Int, to: Int) -> Bool {
  every at in from..to {
    (@raise_at <= at < @release_at) == (part.raise_at <= at - from < part.release_at)
  }
}

// A run can be stopped at `from`, and taken up again as a run of the `next` minutes.
pub proof fn resumes(
  house: House,
  start: State,
  minutes: [Weather],
  hold: Hold,
  from: Int,
  next: [Weather],
  part: Hold,
  count: Int,
) {
  require 0 <= from, from + next.size <= minutes.size, 0 <= count <= next.size
  require identical(next, minutes[from..from + next.size]),
    hold.matches(part, from, from + next.size)
  claim identical(
    state_after(house, state_after(house, start, minutes, hold, from), next, part, count),
    state_after(house, start, minutes, hold, from + count),
  )
  decreases count

  if count > 0 {
    resumes(house, start, minutes, hold, from, next, part, count - 1)
  }
}

pub proof fn only_held_minutes_count(
  house: House,
  start: State,
  minutes: [Weather],
  hold: Hold,
  count: Int,
) {
  require 0 <= count <= minutes.size
  claim state_after(house, start, minutes, hold, count).minutes_controlled
    <= start.minutes_controlled + max(min(count, hold.release_at) - hold.raise_at, 0)
}

pub proof fn usual_until_raised(
  house: House,
  start: State,
  minutes: [Weather],
  hold: Hold,
  count: Int,
) {
  require count <= hold.raise_at
  claim identical(
    state_after(house, start, minutes, hold, count),
    state_after(house, start, minutes, no_hold, count),
  )
}
