// Lemmas about how many of a fleet's units run.
part of fleet

// A batch's first `count` lanes run as the next houses do, and its vacant lanes never run.
pub proof fn lanes_are_the_next_houses(
  houses: Fleet,
  members: Batch,
  kind: Int,
  first: Int,
  end: Int,
  count: Int,
  hold: Hold,
  minute: Int,
) {
  require houses.is_batch(members, kind, first, end), 0 <= first <= end, 0 <= count <= lanes
  claim range_list(0, count).count(lane => members.runs_in(lane, houses.today, hold, minute))
    == houses.running_from(kind, first, min(first + count, end), hold, minute)
  decreases count

  if count > 0 {
    lane = count - 1
    lanes_are_the_next_houses(houses, members, kind, first, end, lane, hold, minute)
    if first + lane < end {
      prove members.runs_in(lane, houses.today, hold, minute)
        == houses.runs_in(kind, first + lane, hold, minute)
    } else {
      batch.stays_vacant(members.house(lane), members.state(lane), houses.today, hold, minute + 1)
      prove not members.runs_in(lane, houses.today, hold, minute)
    }
  }
}

pub proof fn usual_until_raised(houses: Fleet, members: Group, hold: Hold, minute: Int) {
  require 0 <= minute < hold.raise_at
  claim houses.running_in(members, hold, minute) == houses.running_in(members, no_hold, minute)

  kind = members.kind
  prove every number in 0..members.first + members.size {
    houses.runs_in(kind, number, hold, minute) == houses.runs_in(kind, number, no_hold, minute)
  } by {
    if houses.has(kind, number) {
      house.usual_until_raised(
        houses.draw(kind, number).0,
        houses.at_midnight(kind, number),
        houses.today,
        hold,
        minute + 1,
      )
    }
  }
}
