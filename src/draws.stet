// Runs one schedule on several draws of the houses, to show how much of its cut is luck.
import ./fleet { Fleet }
import ./load
import ./replay
import ./scenario { Scenario }
import ./schedule { Order, is_schedule }

pub data Figures { usual_peak: Int, peak: Int, opt_outs: Int }

pub data Draw { seed: u32, figures: Figures }

// The seeds take turns, and only their figures are kept, so that memory doesn't grow with them.
pub fn run(given: Scenario, orders: [Order], seeds: [u32]) -> List<Draw> {
  proved require is_schedule(orders, given.houses)

  seeds.map(seed => {
    replayed = replay.run(Fleet(copy given, seed), orders)
    figures = Figures {
      usual_peak: load.peak(replayed.usual),
      peak: load.peak(replayed.outcome.load),
      opt_outs: replayed.outcome.opt_outs,
    }

    Draw { seed, figures }
  })
}

pub fn mean(drawn: [Draw]) -> Figures {
  require drawn.size > 0

  Figures {
    usual_peak: rounded_mean(drawn.map(draw => draw.figures.usual_peak)),
    peak: rounded_mean(drawn.map(draw => draw.figures.peak)),
    opt_outs: rounded_mean(drawn.map(draw => draw.figures.opt_outs)),
  }
}

// Halves round up.
fn rounded_mean(values: [Int]) -> Int {
  require values.size > 0

  (values.sum() + values.size / 2) / values.size
}
