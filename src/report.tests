import ./group
import ./ranking { Candidate }
import ./samples
import ./simulation { Outcome }

fn curve(base: Int, minute: Int, peak: Int) -> Load {
  var watts = List.filled(minutes_per_day, base)
  watts[minute] = peak
  watts
}

// A plan with made-up loads, which holds the street's second and last groups.
pub fn sample_plan(given: Scenario) -> Plan {
  groups = group.divide(given.houses, 2)
  alone = groups.map(members => schedule.leave_alone(members))
  var held = copy alone
  held[1] = schedule.hold_until(groups[1], given.program, 18 * 60)
  held[4] = schedule.hold_until(groups[4], given.program, 14 * 60)
  usual = curve(1000, 15 * 60, 4000)
  chosen = Candidate { group_size: 2, orders: held, load: curve(1000, 15 * 60 + 29, 3000) }
  together = Candidate {
    group_size: 4,
    orders: group.divide(given.houses, 4)
      .map(members => schedule.hold_until(members, given.program, 16 * 60)),
    load: curve(1000, 16 * 60 + 1, 56_000),
  }

  Plan {
    usual,
    together,
    tried: proof_only([chosen, together]),
    size_tallies: [
      planner.SizeTally { group_size: 2, groups: 5, schedules: 2, lowest_peak: 3000 },
      planner.SizeTally { group_size: 4, groups: 3, schedules: 1, lowest_peak: 56_000 },
    ],
    limit_tallies: [
      planner.LimitTally { limit: 60, lowest_peak: 3500 },
      planner.LimitTally { limit: 120, lowest_peak: 3000 },
    ],
    chosen,
    outcome: Outcome { load: chosen.load, opt_outs: 1, longest_control: 120 },
  }
}

test "the report has the peaks, the sizes and holds tried, the schedule and the curve" {
  given = samples.street()
  lines = plan_text(given, sample_plan(given)).lines().map(line => "{line}")
  expect lines[..21].join("\n") == """
    Peak load of 10 houses over the whole day
    No control              4,000 W  at 15:00
    All released at 16:00  56,000 W  at 16:01  +1300.0%
    This schedule           3,000 W  at 15:29    -25.0%

    Tried
    group size  groups  schedules  lowest peak
             2       5          2      3,000 W
             4       3          1     56,000 W

    Holds tried
    longest hold  lowest peak
          60 min      3,500 W
         120 min      3,000 W

    Schedule, in groups of up to 2
    raise  release  minutes  houses  type
    13:00  14:00         60     1-2  apartment
    16:00  18:00        120     3-4  1970s ranch
    Houses asked: 4. Left alone: 6. Expected to opt out: 1. Longest control: 120 min.

    """
  expect lines.size == 23 + 48
  expect lines[23 + 30] == "15:00  3,000 W  x##|"
  expect lines[23 + 31] == "15:30  1,000 W  #"
  expect lines[23 + 32] == "16:00  1,000 W  #" + " ".repeat(54) + "x"
}

test "a day with no load has an empty schedule and an empty chart" {
  given = samples.street()
  var plan = sample_plan(given)
  plan.usual = load.zero()
  plan.together.load = load.zero()
  plan.outcome.load = load.zero()
  plan.chosen.orders = plan.chosen.orders.map(order => schedule.leave_alone(order.group))
  report = plan_text(given, plan)
  expect report.contains("That peak comes before earliest_raise")
  expect report.contains("Control no houses") and report.ends_with("23:30  0 W\n")
}

test "the mean's change is of the rounded peaks, and the lowest seed wins a tie" {
  drawn = [(999, 20, 9, 1000), (1000, 10, 10, 1001), (1001, 8, 10, 1000), (1002, 11, 9, 1001)].map(
    ((seed, usual_peak, peak, opt_outs)) => {
      Draw { seed: u32(seed), figures: Figures { usual_peak, peak, opt_outs } }
    }
  )
  expect draw_table(drawn) == """
    Draws
    seed  no control  this schedule  change  opt-outs
     999        20 W            9 W  -55.0%     1,000
    1000        10 W           10 W             1,001
    1001         8 W           10 W  +25.0%     1,000
    1002        11 W            9 W  -18.2%     1,001
    mean        12 W           10 W  -16.7%     1,001
    Highest peak: 10 W, with seed 1000.

    """
}

test "the CSV has a row for every minute" {
  rows = plan_csv(sample_plan(samples.street()))
  expect rows.lines().size == 1 + minutes_per_day
  expect rows.starts_with("time,usual_watts,together_watts,planned_watts\n00:00,1000,1000,1000\n")
  expect rows.contains("\n15:00,4000,1000,1000\n") and rows.contains("\n15:29,1000,1000,3000\n")
}
