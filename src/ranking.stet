// Decides between schedules.
import ./load { Load }
import ./scenario { HouseCount }
import ./schedule { Order }

// A schedule that was tried, and the load that it gives.
pub data Candidate { group_size: HouseCount, orders: List<Order>, load: Load }

pub fn Candidate.house_minutes(self) -> Int {
  @orders.sum(order => order.group.size * order.minutes())
}

// The lowest peak over the entire day wins. A tie goes to the schedule that asks less of the
// occupants, then to the one with fewer groups, and then to the first.
pub fn best(candidates: [Candidate]) -> Candidate {
  require candidates.size > 0
  claim candidates.has(result)
  claim every other in candidates { load.peak(result.load) <= load.peak(other.load) }
  claim every other in candidates {
    if load.peak(other.load) == load.peak(result.load)
        and result.house_minutes() returns fewest
        and other.house_minutes() returns minutes {
      (fewest, result.orders.size) <= (minutes, other.orders.size)
    }
  }

  winner =
    candidates.min_by(tried => (load.peak(tried.load), tried.house_minutes(), tried.orders.size))
  winner else panic("there's a candidate")
}
