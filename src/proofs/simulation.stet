// Shows that adding up a schedule's groups counts each of the fleet's houses once.
part of simulation

pub proof fn groups_add_up(curve: [Int], houses: Fleet, orders: [Order]) {
  require is_schedule(orders, houses.scenario.houses), curve.size == minutes_per_day
  require every minute in 0..minutes_per_day {
    curve[minute] == orders.sum(order => group_watts(houses, order, minute))
  }

  claim is_load_of(curve, houses, orders)

  kinds = houses.scenario.houses

  prove every minute in 0..minutes_per_day {
    curve[minute] == range_list(0, kinds.size).sum(kind => type_watts(houses, orders, kind, minute))
  } by {
    types_add_up(houses, orders, kinds.size, minute)
    prove every order in orders {
      part_below(houses, order, kinds.size, 0, minute) == group_watts(houses, order, minute)
    }
  }
}

// What an order's group draws, counting only the houses that come before this one in the scenario.
spec fn part_below(houses: Fleet, order: Order, kind: Int, number: Int, minute: Int) -> Int {
  members = order.group
  if members.kind > kind { return 0 }
  end = if members.kind < kind {
    members.end()
  } else {
    min(max(number, members.first), members.end())
  }

  members.unit_watts * houses.running_from(members.kind, members.first, end, order.hold(), minute)
}

spec fn all_below(houses: Fleet, orders: [Order], kind: Int, number: Int, minute: Int) -> Int {
  orders.sum(order => part_below(houses, order, kind, number, minute))
}

proof fn types_add_up(houses: Fleet, orders: [Order], count: Int, minute: Int) {
  require is_schedule(orders, houses.scenario.houses), 0 <= count <= houses.scenario.houses.size
  require every order in orders { order.group.belongs_to(houses.scenario.houses) }
  claim range_list(0, count).sum(kind => type_watts(houses, orders, kind, minute))
    == all_below(houses, orders, count, 0, minute)
  decreases count

  if count == 0 {} else {
    kind = count - 1
    size = houses.scenario.houses[kind].count
    types_add_up(houses, orders, kind, minute)
    houses_add_up(houses, orders, kind, size, minute)
    prove every order in orders {
      part_below(houses, order, kind, size, minute) == part_below(houses, order, count, 0, minute)
    }
  }
}

proof fn houses_add_up(houses: Fleet, orders: [Order], kind: Int, count: Int, minute: Int) {
  require is_schedule(orders, houses.scenario.houses), 0 <= kind < houses.scenario.houses.size
  require 0 <= count <= houses.scenario.houses[kind].count
  require every order in orders { order.group.belongs_to(houses.scenario.houses) }
  claim range_list(0, count).sum(number => house_watts(houses, orders, kind, number, minute))
    == all_below(houses, orders, kind, count, minute) - all_below(houses, orders, kind, 0, minute)
  decreases count

  if count > 0 {
    number = count - 1
    houses_add_up(houses, orders, kind, number, minute)
    prove orders.map(order => order.group).count(members => members.has(kind, number)) == 1
    one_more_house(houses, orders, kind, number, minute)
  }
}

// Only the order that has the house gains its watts.
proof fn one_more_house(houses: Fleet, orders: [Order], kind: Int, number: Int, minute: Int) {
  spec owners = orders.count(order => order.group.has(kind, number))

  require owners <= 1, houses.has(kind, number)
  require every order in orders { order.group.belongs_to(houses.scenario.houses) }

  claim all_below(houses, orders, kind, number + 1, minute)
      - all_below(houses, orders, kind, number, minute)
    == if owners == 1 { house_watts(houses, orders, kind, number, minute) } else { 0 }

  decreases orders.size

  if orders.size > 0 {
    (order, others) = (orders[0], orders[1..])
    one_more_house(houses, others, kind, number, minute)
    prove hold_on(orders, kind, number)
      == if order.group.has(kind, number) { order.hold() } else { hold_on(others, kind, number) }
    prove houses.running_below(kind, number + 1, order.hold(), minute)
      == houses.running_below(kind, number, order.hold(), minute)
        + if houses.runs_in(kind, number, order.hold(), minute) { 1 } else { 0 }
    prove part_below(houses, order, kind, number + 1, minute)
        - part_below(houses, order, kind, number, minute)
      == if order.group.has(kind, number) {
        house_watts(houses, orders, kind, number, minute)
      } else {
        0
      }
  }
}

pub proof fn nobody_is_held(curve: [Int], houses: Fleet, orders: [Order]) {
  require is_load_of(curve, houses, orders), every order in orders { order.hold() == house.no_hold }
  claim is_load_of(curve, houses, [])

  only_the_holds_matter(curve, houses, orders, [])
}

// Orders that give each house the same hold have the same load, however they're ordered or split.
pub proof fn only_the_holds_matter(curve: [Int], houses: Fleet, orders: [Order], others: [Order]) {
  require is_load_of(curve, houses, orders)
  require every kind in 0..houses.scenario.houses.size {
    every number in 0..houses.scenario.houses[kind].count {
      hold_on(orders, kind, number) == hold_on(others, kind, number)
    }
  }

  claim is_load_of(curve, houses, others)

  prove every minute in 0..minutes_per_day {
    every kind in 0..houses.scenario.houses.size {
      type_watts(houses, orders, kind, minute) == type_watts(houses, others, kind, minute)
    }
  }
}
