// Runs a schedule that's already made, beside the same houses with no control.
import ./fleet { Fleet }
import ./load { Load }
import ./roster { Roster }
import ./schedule { Order, is_schedule }
import ./simulation { Outcome, is_load_of }

pub data Replay { usual: Load, outcome: Outcome }

pub fn run(houses: Fleet, orders: [Order]) -> Replay {
  proved require is_schedule(orders, houses.scenario.houses)
  claim is_load_of(result.outcome.load, houses, orders)
  claim is_load_of(result.usual, houses, [])

  no_control = Roster().complete(houses.scenario.houses)
  usual = simulation.run(houses, no_control).load
  proof simulation.nobody_is_held(usual, houses, no_control)
  Replay { usual, outcome: simulation.run(houses, orders) }
}
