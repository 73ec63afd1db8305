import ./group { Group }
import ./samples

// Makes a schedule of `groups` groups, whose load is zero but for the given minutes.
fn candidate(spikes: [(Int, Int)], groups: Size = 1, minutes: Int = 60) -> Candidate {
  members = Group {
    kind: 0,
    first: 0,
    size: 12 / groups,
    unit_watts: 1000,
    agreed_minutes: minutes,
  }

  order = schedule.hold_until(members, samples.street().program, 18 * 60)
  var curve = load.zero()
  for (minute, watts) in spikes { curve[minute] = watts }
  Candidate { group_size: members.size, orders: List.filled(groups, order), load: curve }
}

test "a deep cut loses to a shallow one, if it rebounds at any time of day" {
  deep = candidate([(16 * 60, 1000), (each(0, 18 * 60, 1439), 9001)])
  shallow = candidate([(16 * 60, 9000)], 2, 120)
  expect best([deep, shallow]) == shallow and best([shallow, deep]) == shallow
}

test "a tie in everything goes to the first" {
  (early, late) = (candidate([(15 * 60, 9000)]), candidate([(16 * 60, 9000)]))
  expect best([early, late]) == early and best([late, early]) == late
}

test "a tie goes to fewer minutes, and then to fewer groups" {
  spikes = [(16 * 60, 9000)]
  expect best([candidate(spikes, 1, 61), candidate(spikes, 2, 60)]) == candidate(spikes, 2, 60)
  expect best([candidate(spikes, 2, 60), candidate(spikes, 1, 60)]) == candidate(spikes, 1, 60)
}
