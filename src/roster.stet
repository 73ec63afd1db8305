// Makes a schedule out of orders that come in any order, and may leave houses out.
import bitset { BitSet }
import ./group { Group }
import ./scenario { HouseType }
import ./schedule { Order, hold_on, is_schedule }

pub type Roster {
  pub readonly orders: List<Order> = [],
  taken: List<BitSet> = [],  // For each type, the houses that have an order.
}
  // No house has two orders.
  claim every kind: Int {
    every number: Int {
      @orders.count(order => order.group.has(kind, number))
        == if is_taken(@taken, kind, number) { 1 } else { 0 }
    }
  }

fn is_taken(taken: [BitSet], kind: Int, number: Int) -> Bool {
  0 <= kind < taken.size and taken[kind].has(number)
}

pub fn Roster.new() -> Roster {
  claim result.orders.is_empty()

  Roster {}
}

// The first of an order's houses that has an order already.
pub data Taken { number: Size }

pub fn Roster.add(edit self, order: Order) {
  claim fails == any number in order.group.first..order.group.end() {
    any earlier in old @orders { earlier.group.has(order.group.kind, number) }
  }

  claim @orders == if succeeds { old @orders + [order] } else { old @orders }

  members = order.group
  for number in members.first..members.end() {
    if is_taken(@taken, members.kind, number) { fail Taken { number } }
  }

  @taken.grow_to(members.kind + 1, BitSet())
  for number in members.first..members.end() { @taken[members.kind].add(number) }
  @orders.push(order)
}

// Houses that are left alone go in groups of up to this many, so that all cores share the work.
const largest_group = 800

// Returns the orders, and then more that leave every other house alone.
pub fn Roster.complete(take self, kinds: [HouseType]) -> List<Order> {
  proved require every order in @orders { order.group.belongs_to(kinds) }
  claim is_schedule(result, kinds)
  claim result.size >= @orders.size and result[..@orders.size] == @orders
  claim every order in result[@orders.size..] { order.minutes() == 0 }

  var orders = @orders
  for kind, house_type in kinds {
    var first: Size = 0
    while first < house_type.count {
      if is_taken(@taken, kind, first) {
        first += 1
        continue
      }

      var end = first + 1
      while end < min(first + largest_group, house_type.count) and not is_taken(@taken, kind, end) {
        end += 1
      }

      orders.push(schedule.leave_alone(Group(kinds, kind, first, end)))
      first = end
    }
  }

  orders
}
