// What the utility tells its groups. A schedule is a list of orders, with one for each group.
import ./day { Minute, Time }
import ./group { Group }
import ./house { Hold }
import ./scenario { HouseType, Program, Scenario }

// The longest that any group is held, whatever it agreed to.
pub type Limit = Int where 0 <= it <= day.minutes_per_day

pub const no_limit: Limit = day.minutes_per_day

// How many minutes later a saved schedule is run, or earlier if it's negative.
pub type Shift = Int where -180 <= it <= 180

pub fn shift_text(shift: Shift) -> Text {
  "{shift.abs()} min {if shift < 0 { "earlier" } else { "later" }}"
}

// The group's thermostats are raised from the start of one minute until the start of the other.
pub type Order {
  pub readonly group: Group,
  pub readonly raise_at: Minute,
  pub readonly release_at: Minute,
}
  // No order asks for more minutes than its houses agreed to.
  claim 0 <= @release_at - @raise_at <= @group.agreed_minutes

pub Order is Equal

pub fn leave_alone(members: Group) -> Order { Order { group: members, raise_at: 0, release_at: 0 } }

// Holds the group for just these minutes.
pub fn hold_between(members: Group, raise_at: Minute, release_at: Minute) -> Order {
  proved require 0 <= release_at - raise_at <= members.agreed_minutes

  Order { group: members, raise_at, release_at }
}

// Raises the group as early as its agreement, the limit and the program's window allow.
pub fn hold_until(
  members: Group,
  program: Program,
  release_at: Minute,
  limit: Limit = no_limit,
) -> Order {
  require program.earliest_raise.minute <= release_at <= program.latest_release.minute
  claim result.group == members and result.release_at == release_at
  claim result.raise_at >= program.earliest_raise.minute

  raise_at = max(release_at - min(members.agreed_minutes, limit), program.earliest_raise.minute)
  Order { group: members, raise_at, release_at }
}

pub fn Order.minutes(self) -> Int { @release_at - @raise_at }

pub fn Order.hold(self) -> Hold { Hold { raise_at: @raise_at, release_at: @release_at } }

// The order holds nobody, or stays inside the program's window, which leaves an hour of the day for
// its rebound.
pub spec fn Order.keeps_to(self, program: Program) -> Bool {
  @raise_at == @release_at
    or (program.earliest_raise.minute <= @raise_at
      and @release_at <= program.latest_release.minute <= 23 * 60)
}

// Each house gets exactly one of the orders, under its own type's agreement.
pub spec fn is_schedule(orders: [Order], kinds: [HouseType]) -> Bool {
  claim if result {
    every order in orders { order.group.belongs_to(kinds) }
  }

  group.is_division(orders.map(order => order.group), kinds)
}

// The hold that the orders put on one house.
pub spec fn hold_on(orders: [Order], kind: Int, number: Int) -> Hold {
  order = orders.first_where(order => order.group.has(kind, number)) else return house.no_hold
  Hold { raise_at: order.raise_at, release_at: order.release_at }
}

// The orders that hold anyone, earliest release first.
pub fn as_listed(orders: [Order]) -> List<Order> {
  orders.filter(order => order.minutes() > 0).sorted_by(order => order.release_at)
}

// An order as people read it, in the report or in a file. Houses count from 1 there.
pub data PrintedOrder { raise: Time, release: Time, first: Int, last: Int, name: Str }

pub fn Order.as_printed(self, kinds: [HouseType]) -> PrintedOrder {
  PrintedOrder {
    raise: Time { minute: @raise_at },
    release: Time { minute: @release_at },
    first: @group.first + 1,
    last: @group.end(),
    name: kinds[@group.kind].name,
  }
}

// The limits that are tried, shortest first. The last is the longest hold that anyone could be
// given, and the others are the whole hours below it.
pub fn limits(given: Scenario) -> List<Limit> {
  spec window = given.program.latest_release.minute - given.program.earliest_raise.minute
  claim result.size > 0

  spec last = result[result.size - 1]
  claim last <= window and any kind in given.houses { last <= kind.agreed_minutes }
  claim last == window or every kind in given.houses { kind.agreed_minutes <= last }
  claim last <= 60 * result.size
  claim every at in 0..result.size - 1 { result[at] == 60 * (at + 1) < last }

  agreed = given.houses.map(kind => kind.agreed_minutes).max() else panic("there's a type of house")
  longest = min(agreed, given.program.latest_release.minute - given.program.earliest_raise.minute)
  List.filled_by(max(longest.ceil_div(60), 1), at => Limit(min(60 * (at + 1), longest)))
}

// How many orders are tried for each group.
pub fn order_count(program: Program) -> Size {
  claim never panics

  window = program.latest_release.minute - program.earliest_raise.minute
  1 + window.ceil_div(program.step_minutes)
}

// The hold of each order that's tried, for houses that may be held for these minutes.
pub spec fn possible_hold(minutes: Int, program: Program, choice: Int) -> Hold {
  if choice <= 0 or choice >= order_count(program) { return house.no_hold }
  release_at =
    program.latest_release.minute - (order_count(program) - 1 - choice) * program.step_minutes
  raise_at = max(release_at - max(minutes, 0), program.earliest_raise.minute)
  if release_at < raise_at { return house.no_hold }
  Hold { raise_at, release_at }
}

// The first order that's tried for a group leaves it alone, and the rest have each release in turn.
// The releases are counted back from the latest, which is always tried.
pub fn possible_order(members: Group, program: Program, limit: Limit, choice: Size) -> Order {
  require choice < order_count(program)
  claim result.group == members and result.keeps_to(program)
  claim result.hold() == possible_hold(min(members.agreed_minutes, limit), program, choice)

  if choice == 0 { return leave_alone(members) }
  steps_back = order_count(program) - 1 - choice
  release_at = program.latest_release.minute - steps_back * program.step_minutes
  hold_until(members, program, release_at, limit)
}
