// Lemmas about how many of a fleet's units run.
part of fleet

// A batch's first `count` lanes run as the next houses do, and its vacant lanes never run.
pub proof fn lanes_are_the_next_houses(
  houses: Fleet,
  members: Batch,
  kind: Int,
  first: Int,
  end: Int,
  count: Int,
  hold: Hold,
  minute: Int,
) {
  require houses.is_batch(members, kind, first, end), 0 <= first <= end, 0 <= count <= lanes
  claim range_list(0, count).count(lane => members.runs_in(lane, houses.today, hold, minute))
    == houses.running_from(kind, first, min(first + count, end), hold, minute)
  decreases count

  if count > 0 {
    lane = count - 1
    lanes_are_the_next_houses(houses, members, kind, first, end, lane, hold, minute)
    if first + lane < end {
      prove members.runs_in(lane, houses.today, hold, minute)
        == houses.runs_in(kind, first + lane, hold, minute)
    } else {
      batch.stays_vacant(members.house(lane), members.state(lane), houses.today, hold, minute + 1)
      prove not members.runs_in(lane, houses.today, hold, minute)
    }
  }
}

pub proof fn no_more_run_than_there_are(
  houses: Fleet,
  kind: Int,
  first: Int,
  end: Int,
  hold: Hold,
  minute: Int,
) {
  require 0 <= first <= end
  claim houses.running_from(kind, first, end, hold, minute) <= end - first
}

pub proof fn usual_until_raised(houses: Fleet, kind: Int, end: Int, hold: Hold, minute: Int) {
  require 0 <= minute < hold.raise_at
  claim houses.running_below(kind, end, hold, minute)
    == houses.running_below(kind, end, no_hold, minute)

  prove every number in 0..end {
    houses.runs_in(kind, number, hold, minute) == houses.runs_in(kind, number, no_hold, minute)
  } by {
    if houses.has(kind, number) {
      house.usual_until_raised(
        houses.draw(kind, number).0,
        houses.at_midnight(kind, number),
        houses.today,
        hold,
        minute + 1,
      )
    }
  }
}
