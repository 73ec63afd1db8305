// Shows that a morning and a fan make up a batch's whole day.
part of menu

// How many units run in a minute, of a batch's lanes below `end`.
spec fn running_below(midnight: Batch, end: Int, today: [Weather], hold: Hold, minute: Int) -> Int {
  range_list(0, end).count(lane => midnight.runs_in(lane, today, hold, minute))
}

proof fn the_morning_is_usual(midnight: Batch, today: weather.Day, opening: Int, minute: Int) {
  require 0 <= minute < opening <= minutes_per_day
  claim midnight.running_in(today[..opening], no_hold, minute)
    == midnight.running_in(today, no_hold, minute)

  prove every lane in 0..lanes {
    midnight.runs_in(lane, today[..opening], no_hold, minute)
      == midnight.runs_in(lane, today, no_hold, minute)
  } by {
    house.resumes(
      midnight.house(lane),
      midnight.state(lane),
      today,
      no_hold,
      0,
      today[..opening],
      no_hold,
      minute + 1,
    )
  }
}

spec fn comes_from(course: Course, midnight: Batch) -> Bool {
  course.houses.follows(midnight, course.today[..course.opening], no_hold, course.opening)
}

proof fn a_fan_can_follow(
  course: Course,
  layout: fan.Layout,
  houses: Fleet,
  midnight: Batch,
  members: Group,
  first: Int,
) {
  require members.belongs_to(houses.scenario.houses),
    houses.is_batch(midnight, members.kind, first, members.end())
  require comes_from(course, midnight), course.opening == layout.opening
  require layout.rest_minutes == houses.scenario.houses[members.kind].rest_minutes
  require every hold in layout.holds { hold.release_at - hold.raise_at <= members.agreed_minutes }
  claim course.suits(layout)

  prove every k in 0..width {
    batch.is_vacant(course.house(k), course.start(k))
      or (course.start(k).is_untouched()
        and course.house(k).agreed_minutes == members.agreed_minutes)
  } by {
    lane = course.vector * width + k
    (home, start, morning) =
      (midnight.house(lane), midnight.state(lane), course.today[..course.opening])
    house.no_hold_bothers_nobody(home, start, morning, course.opening)
  }
}

proof fn a_course_is_the_next_lanes(
  course: Course,
  midnight: Batch,
  hold: Hold,
  count: Int,
  minute: Int,
) {
  spec first = course.vector * width

  require comes_from(course, midnight), hold == no_hold or hold.raise_at >= course.opening
  require course.opening <= minute < minutes_per_day, 0 <= count <= width

  claim running_below(midnight, first + count, course.today, hold, minute)
    == running_below(midnight, first, course.today, hold, minute)
      + range_list(0, count).count(k => course.runs_in(hold, k, minute))

  decreases count

  if count > 0 {
    k = count - 1
    a_course_is_the_next_lanes(course, midnight, hold, k, minute)
    a_course_carries_on(course, midnight, hold, k, minute + 1)
  }
}

proof fn a_course_carries_on(course: Course, midnight: Batch, hold: Hold, k: Int, minute: Int) {
  require comes_from(course, midnight), hold == no_hold or hold.raise_at >= course.opening
  require course.opening <= minute <= minutes_per_day, 0 <= k < width

  spec home = midnight.house(course.vector * width + k)
  spec start = midnight.state(course.vector * width + k)
  claim identical(
    course.state(hold, k, minute),
    house.state_after(home, start, course.today, hold, minute),
  )

  decreases minute

  if minute == course.opening {
    house.resumes(home, start, course.today, hold, 0, course.today[..minute], no_hold, minute)
  } else {
    a_course_carries_on(course, midnight, hold, k, minute - 1)
  }
}

// The curves of the group's next houses branch off as the menu's do, and there's room for them.
proof fn curves_can_be_added(houses: Fleet, whole: Menu, first: Int, end: Int) {
  spec kind = whole.group.kind

  require whole.is_for(houses, whole.limit), whole.counts_below(houses, first)
  require whole.group.first <= first <= end <= whole.group.end()

  claim every choice in 1..whole.curves.choice_count {
    every minute in 0..minutes_per_day {
      if minute < whole.curves.raises[choice - 1] {
        houses.running_from(kind, first, end, whole.hold(choice), minute)
          == houses.running_from(kind, first, end, whole.hold(0), minute)
      }
    }
  } by {
    fleet.usual_until_raised(houses, kind, first, whole.hold(choice), minute)
  }

  claim every choice in 0..whole.curves.choice_count {
    every minute in 0..minutes_per_day {
      whole.curves.count(choice, minute)
          + houses.running_from(kind, first, end, whole.hold(choice), minute)
        <= whole.curves.houses
    }
  } by {
    fleet.no_more_run_than_there_are(
      houses,
      kind,
      whole.group.first,
      end,
      whole.hold(choice),
      minute,
    )
  }
}
