import ./group
import ./samples

const top = "raise,release,first,last,type\n"

test "a schedule that holds nobody is just the header" {
  given = samples.street()
  orders = group.divide(given.houses, 2).map(members => schedule.leave_alone(members))
  expect text(given, orders) == top
}

test "a name is written as the scenario has it, and quoted only where CSV needs it" {
  (name, cell) = each(
    (" Big\tRanch ", " Big\tRanch "),
    ("=1+1", "=1+1"),
    ("", ""),
    ("a,b", `"a,b"`),
    (`a"b`, `"a""b"`),
    ("a\r\nb", "\"a\r\nb\""),
  )
  var given = samples.street()
  given.houses[0].name = name
  order = schedule.hold_until(group.divide(given.houses, 2)[1], given.program, 18 * 60)
  expect text(given, [order]) == "{top}16:00,18:00,3,4,{cell}\n"
}
