// What the command prints.
import unicode
import ./day { Time, minutes_per_day }
import ./draws { Draw, Figures }
import ./load { Load }
import ./planner { Plan }
import ./replay { Replay }
import ./scenario { Scenario }
import ./schedule { Order, Shift }
import ./simulation { Outcome }

// The plan, for people.
pub fn plan_text(given: Scenario, plan: Plan, drawn: [Draw] = []) -> Text {
  var sections: List<Text> = [
    peaks(given, plan),
    sizes_tried(plan),
    holds_tried(plan),
    orders(given, plan),
  ]
  if not drawn.is_empty() { sections.push(draw_table(drawn)) }
  sections.push(chart(plan.outcome.load, plan.usual, plan.together.load))
  sections.join("\n")
}

// A replay of these orders, for people. They've already been moved by the shift.
pub fn replay_text(
  given: Scenario,
  sent: [Order],
  shift: Shift,
  replayed: Replay,
  drawn: [Draw],
) -> Text {
  Replay { usual, outcome } = replayed
  rows: List<List<Text>> = [
    peak_row("No control", usual, load.peak(usual)),
    peak_row("This schedule", outcome.load, load.peak(usual)),
  ]

  var summary = peak_table(given, rows) + houses_asked(given, sent, outcome)
  if shift != 0 { summary.add("Orders moved {schedule.shift_text(shift)}.\n") }
  var sections: List<Text> = [summary]
  if not drawn.is_empty() { sections.push(draw_table(drawn)) }
  sections.push(chart(outcome.load, usual, none))
  sections.join("\n")
}

fn peaks(given: Scenario, plan: Plan) -> Text {
  usual = load.peak(plan.usual)
  release = Time { minute: plan.together.orders[0].release_at }
  rows: List<List<Text>> = [
    peak_row("No control", plan.usual, usual),
    peak_row("All released at {release}", plan.together.load, usual),
    peak_row("This schedule", plan.outcome.load, usual),
  ]

  var out = peak_table(given, rows)
  if load.peak_minute(plan.outcome.load) < given.program.earliest_raise.minute {
    out.add("That peak comes before earliest_raise, so no schedule could be lower.\n")
  }

  out
}

fn peak_table(given: Scenario, rows: [List<Text>]) -> Text {
  "Peak load of {given.house_count().with_noun("house", "houses")} over the whole day\n"
    + unicode.format_table(rows, [:left, :right, :left, :right])
}

fn peak_row(title: Str, curve: Load, usual_peak: Int) -> List<Text> {
  peak = load.peak(curve)
  time = Time { minute: load.peak_minute(curve) }
  [title, "{peak.with_commas()} W", "at {time}", change(usual_peak, peak)]
}

fn change(from: Int, to: Int) -> Text {
  if from == to or from == 0 { return "" }
  percent = 100.0 * F64((to - from).abs()) / F64(from)
  "{if to > from { "+" } else { "-" }}{percent.to_fixed(1)}%"
}

fn sizes_tried(plan: Plan) -> Text {
  var rows: List<List<Text>> = [["group size", "groups", "schedules", "lowest peak"]]
  for tally in plan.tallies {
    rows.push([
      tally.group_size.with_commas(),
      tally.groups.with_commas(),
      tally.schedules.with_commas(),
      "{tally.lowest_peak.with_commas()} W",
    ])
  }

  "Tried\n" + unicode.format_table(rows, [:right, :right, :right, :right])
}

fn holds_tried(plan: Plan) -> Text {
  var rows: List<List<Text>> = [["longest hold", "lowest peak"]]
  for tally in plan.limit_tallies {
    rows.push(["{tally.limit} min", "{tally.lowest_peak.with_commas()} W"])
  }

  "Holds tried\n" + unicode.format_table(rows, [:right, :right])
}

fn orders(given: Scenario, plan: Plan) -> Text {
  held = schedule.as_listed(plan.chosen.orders)
  if held.is_empty() {
    return "Schedule\nControl no houses, as nothing that was tried lowers the peak.\n"
  }

  var rows: List<List<Text>> = [["raise", "release", "minutes", "houses", "type"]]
  for order in held { rows.push(order_row(given, order)) }
  "Schedule, in groups of up to {plan.chosen.group_size.with_commas()}\n"
    + unicode.format_table(rows, [:left, :left, :right, :right])
    + houses_asked(given, held, plan.outcome)
}

fn houses_asked(given: Scenario, sent: [Order], outcome: Outcome) -> Text {
  asked = sent.sum(order => if order.minutes() > 0 { order.group.size } else { 0 })
  "Houses asked: {asked.with_commas()}. Left alone: {(given.house_count() - asked).with_commas()}. "
    + "Expected to opt out: {outcome.opt_outs.with_commas()}. "
    + "Longest control: {outcome.longest_control} min.\n"
}

fn order_row(given: Scenario, order: Order) -> List<Text> {
  members = order.group
  [
    "{Time { minute: order.raise_at }}",
    "{Time { minute: order.release_at }}",
    "{order.minutes()}",
    "{members.first + 1}-{members.first + members.size}",
    given.houses[members.kind].name,
  ]
}

fn draw_table(drawn: [Draw]) -> Text {
  var rows: List<List<Text>> = [["seed", "no control", "this schedule", "change", "opt-outs"]]
  for draw in drawn { rows.push(draw_row("{draw.seed}", draw.figures)) }
  rows.push(draw_row("mean", draws.mean(drawn)))
  worst = drawn.min_by(draw => (-draw.figures.peak, draw.seed)) else panic("there's a draw")
  "Draws\n"
    + unicode.format_table(rows, [:right, :right, :right, :right, :right])
    + "Highest peak: {worst.figures.peak.with_commas()} W, with seed {worst.seed}.\n"
}

fn draw_row(title: Str, figures: Figures) -> List<Text> {
  [
    title,
    "{figures.usual_peak.with_commas()} W",
    "{figures.peak.with_commas()} W",
    change(figures.usual_peak, figures.peak),
    figures.opt_outs.with_commas(),
  ]
}

const minutes_per_bar = 30
const bar_width = 56

// A bar shows the highest minute of its half hour, since an average would hide a short surge.
fn chart(planned: Load, usual: Load, together: Load?) -> Text {
  top = max(load.peak(usual), load.peak(together else planned))
  var rows = List<List<Text>>()
  for start in 0..minutes_per_day by minutes_per_bar {
    watts = highest(planned, start)

    // With no curve for the x, it's put at the end of the bar, where it isn't drawn.
    marks = bar(watts, highest(usual, start), highest(together else planned, start), top)
    rows.push(["{Time { minute: start }}", "{watts.with_commas()} W", marks])
  }

  key = if together is none { "" } else { ", x all released together" }
  "Expected load, at the highest minute of each half hour\n"
    + "(# this schedule, | no control{key})\n"
    + unicode.format_table(rows, [:left, :right])
}

fn highest(curve: Load, start: Int) -> Int {
  curve[start..start + minutes_per_bar].max() else panic("a bar has minutes")
}

// The marks for comparison are only drawn where they differ from the bar.
fn bar(planned: Int, usual: Int, together: Int, top: Int) -> Text {
  (end, usual_end, together_end) = (cells(planned, top), cells(usual, top), cells(together, top))
  var out = ""
  for cell in 1..=max(end, max(usual_end, together_end)) {
    out.add(
      if cell == usual_end and usual_end != end {
        "|"
      } else if cell == together_end and together_end != end {
        "x"
      } else if cell <= end {
        "#"
      } else {
        " "
      }
    )
  }

  out
}

fn cells(watts: Int, top: Int) -> Int {
  if watts == 0 { 0 } else { (watts * bar_width).ceil_div(top) }
}

// The load in every minute, for other programs.
pub fn plan_csv(plan: Plan) -> Text {
  var text = "time,usual_watts,together_watts,planned_watts\n"
  for minute, watts in plan.outcome.load {
    text.add("{Time { minute }},{plan.usual[minute]},{plan.together.load[minute]},{watts}\n")
  }

  text
}

pub fn replay_csv(replayed: Replay) -> Text {
  var text = "time,usual_watts,planned_watts\n"
  for minute, watts in replayed.outcome.load {
    text.add("{Time { minute }},{replayed.usual[minute]},{watts}\n")
  }

  text
}
