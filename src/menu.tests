import ./plain
import ./samples
import ./simulation

fn expect_simulated_loads(houses: Fleet, menus: [Menu]) {
  for offered in menus {
    for choice in 0..offered.curves.choice_count {
      order = offered.order(choice)
      expect order.group == offered.group
      expect plain.load_of(offered.curves, choice) == simulation.run(houses, [order]).load
    }
  }
}

test "each choice has the load that its order gets when it's simulated from midnight" {
  var given = samples.street()
  given.houses = [
    scenario.HouseType { ..samples.ranch(), count: lanes + 2, agreed_minutes: each(0, 150, 1440) },
  ]
  given.program.smallest_group = lanes + 2
  given.program.step_minutes = 100
  houses = Fleet(given, 1)
  menus = simulate_all(houses, each(120, schedule.no_limit))
  expect menus.map(offered => offered.curves.choice_count) == [6]
  expect_simulated_loads(houses, menus)
}

test "each choice for a merged group has the load that's simulated from midnight" {
  var given = samples.street()
  given.houses[0].count = 7
  given.program.step_minutes = 240
  houses = Fleet(given, 1)
  limit: Limit = each(100, schedule.no_limit)
  menus = merge(simulate_all(houses, limit), houses, limit, 4)
  expect menus.all(offered => offered.limit == limit)
  expect menus.map(offered => offered.group.size) == [4, 3, 4, 2]
  expect_simulated_loads(houses, menus)
}

test "a group that's simulated in parts has the loads that it has when it's simulated whole" {
  var given = samples.street()
  given.weather = [given.weather[1]]
  given.houses = [scenario.HouseType { ..samples.ranch(), count: max_part + 1 }]
  given.program.smallest_group = max_part + 1
  given.program.step_minutes = 1440
  houses = Fleet(given, 1)
  expect_simulated_loads(houses, simulate_all(houses, each(60, schedule.no_limit)))
}
