// Makes a schedule out of orders that come in any order, and may leave houses out.
import bitset { BitSet }
import ./group { Group }
import ./house
import ./scenario { HouseType }
import ./schedule { Order, is_schedule }

pub type Roster {
  pub readonly orders: List<Order> = [],
  taken: List<BitSet> = [],  // For each type, the houses that have an order.
}
  // No house has two orders.
  claim every kind: Int {
    every number: Int {
      @orders.count(order => order.group.has(kind, number))
        == if is_taken(@taken, kind, number) { 1 } else { 0 }
    }
  }

fn is_taken(taken: [BitSet], kind: Int, number: Int) -> Bool {
  0 <= kind < taken.size and taken[kind].has(number)
}

pub fn Roster.new() -> Roster {
  claim result.orders.is_empty()

  Roster {}
}

// The first of an order's houses that has an order already.
pub data Taken { number: Size }

pub fn Roster.add(edit self, order: Order) {
  claim fails == any number in order.group.first..order.group.end() {
    any earlier in old @orders { earlier.group.has(order.group.kind, number) }
  }

  claim @orders == if succeeds { old @orders + [order] } else { old @orders }

  members = order.group
  for number in members.first..members.end() {
    if is_taken(@taken, members.kind, number) { fail Taken { number } }
  }

  @taken.grow_to(members.kind + 1, BitSet())
  for next in members.first..members.end() {
    invariant every kind: Int {
      every number: Int {
        is_taken(@taken, kind, number)
          == (is_taken(old @taken, kind, number) or (members.has(kind, number) and number < next))
      }
    }

    @taken[members.kind].add(next)
  }

  @orders.push(order)
}

// Houses that are left alone go in groups of up to this many, so that all cores share the work.
const largest_group = 800

// Returns the orders, and then more that leave every other house alone.
pub fn Roster.complete(self, kinds: [HouseType]) -> List<Order> {
  proved require every order in @orders { order.group.belongs_to(kinds) }
  claim is_schedule(result, kinds)
  claim result.size >= @orders.size and result[..@orders.size] == @orders
  claim every order in result[@orders.size..] { order.hold() == house.no_hold }

  var orders = @orders
  for kind, house_type in kinds {
    invariant every order in orders { order.group.belongs_to(kinds) }

    var first: Size = 0
    while first < house_type.count {
      invariant every other in 0..kinds.size {
        every number in 0..kinds[other].count {
          is_done = other < kind or (other == kind and number < first)
          orders.count(order => order.group.has(other, number))
            == if is_done or is_taken(@taken, other, number) { 1 } else { 0 }
        }
      }

      if is_taken(@taken, kind, first) {
        first += 1
        continue
      }

      var end = first + 1
      while end < min(first + largest_group, house_type.count) and not is_taken(@taken, kind, end) {
        end += 1
      }

      orders.push(schedule.leave_alone(Group(kinds, kind, first, end)))
      first = end
    }
  }

  orders
}
