import ./samples

fn hold(kinds: [HouseType], kind: Size, first: Size, end: Size) -> Order {
  schedule.hold_until(Group(kinds, kind, first, end), samples.street().program, 17 * 60)
}

test "the houses before, between and after the orders are left alone" {
  var kinds = samples.street().houses
  kinds[0].count = largest_group + 10
  var roster = Roster()
  roster.add(hold(kinds, 2, 0, 2))
  roster.add(hold(kinds, 0, 5, 9))
  roster.add(hold(kinds, 0, 1, 3))
  runs = roster.complete(kinds)
    .map(order => (order.group.kind, order.group.first, order.group.size, order.minutes()))
  expect runs == [
    (2, 0, 2, 90),
    (0, 5, 4, 120),
    (0, 1, 2, 120),
    (0, 0, 1, 0),
    (0, 3, 2, 0),
    (0, 9, largest_group, 0),
    (0, largest_group + 9, 1, 0),
    (1, 0, 4, 0),
  ]
}

test "an order is refused just when it shares a house with an earlier one" {
  kinds = samples.street().houses
  (kind, first) = (each(0..2), each(0..4))
  end = each(first + 1..5)
  var roster = Roster()
  roster.add(hold(kinds, 0, 1, 3))
  if kind == 0 and first < 3 and end > 1 {
    expect roster.add(hold(kinds, kind, first, end)) fails Taken { number: max(first, 1) }
  } else {
    roster.add(hold(kinds, kind, first, end))
  }
}
