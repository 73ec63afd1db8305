// What the command prints.
import unicode
import ./day { Time, minutes_per_day }
import ./draws { Draw, Figures }
import ./load { Load }
import ./names
import ./planner { Plan }
import ./replay { Replay }
import ./scenario { Scenario }
import ./schedule { Order, PrintedOrder, Shift }
import ./simulation { Outcome }

// The curves that the chart and the CSV compare. Only a plan has one for "All released at".
data Loads { usual: Load, together: Load?, planned: Load }

fn Loads.of_plan(plan: Plan) -> Loads {
  Loads { usual: plan.usual, together: plan.together.load, planned: plan.outcome.load }
}

fn Loads.of_replay(replayed: Replay) -> Loads {
  Loads { usual: replayed.usual, together: none, planned: replayed.outcome.load }
}

// The plan, for people.
pub fn plan_text(given: Scenario, plan: Plan, drawn: [Draw] = []) -> Text {
  sections: List<Text> = [
    peaks(given, plan),
    sizes_tried(plan),
    holds_tried(plan),
    orders(given, plan),
  ]
  with_draws_and_chart(sections, drawn, Loads.of_plan(plan))
}

// A replay of these orders, for people. They've already been moved by the shift.
pub fn replay_text(
  given: Scenario,
  sent: [Order],
  shift: Shift,
  replayed: Replay,
  drawn: [Draw],
) -> Text {
  Replay { usual, outcome } = replayed
  rows: List<List<Text>> = [
    peak_row("No control", usual, load.peak(usual)),
    peak_row("This schedule", outcome.load, load.peak(usual)),
  ]

  var summary = peak_table(given, rows) + houses_asked(given, sent, outcome)
  if shift != 0 { summary.add("Orders moved {schedule.shift_text(shift)}.\n") }
  with_draws_and_chart([summary], drawn, Loads.of_replay(replayed))
}

fn with_draws_and_chart(take sections: List<Text>, drawn: [Draw], loads: Loads) -> Text {
  if not drawn.is_empty() { sections.push(draw_table(drawn)) }
  sections.push(chart(loads))
  sections.join("\n")
}

fn peaks(given: Scenario, plan: Plan) -> Text {
  usual = load.peak(plan.usual)
  release = Time { minute: plan.together.orders[0].release_at }
  rows: List<List<Text>> = [
    peak_row("No control", plan.usual, usual),
    peak_row("All released at {release}", plan.together.load, usual),
    peak_row("This schedule", plan.outcome.load, usual),
  ]

  var out = peak_table(given, rows)
  if load.peak_minute(plan.outcome.load) < given.program.earliest_raise.minute {
    out.add("That peak comes before earliest_raise, so no schedule could be lower.\n")
  }

  out
}

fn peak_table(given: Scenario, rows: [List<Text>]) -> Text {
  "Peak load of {given.house_count().with_noun("house", "houses")} over the whole day\n"
    + unicode.format_table(rows, [:left, :right, :left, :right])
}

fn peak_row(title: Str, curve: Load, usual_peak: Int) -> List<Text> {
  peak = load.peak(curve)
  time = Time { minute: load.peak_minute(curve) }
  [title, "{peak.with_commas()} W", "at {time}", change(usual_peak, peak)]
}

fn change(from: Int, to: Int) -> Text {
  if from == to or from == 0 { return "" }
  percent = 100.0 * F64((to - from).abs()) / F64(from)
  "{if to > from { "+" } else { "-" }}{percent.to_fixed(1)}%"
}

fn sizes_tried(plan: Plan) -> Text {
  var rows: List<List<Text>> = [["group size", "groups", "schedules", "lowest peak"]]
  for tally in plan.size_tallies {
    rows.push([
      tally.group_size.with_commas(),
      tally.groups.with_commas(),
      tally.schedules.with_commas(),
      "{tally.lowest_peak.with_commas()} W",
    ])
  }

  "Tried\n" + unicode.format_table(rows, [:right, :right, :right, :right])
}

fn holds_tried(plan: Plan) -> Text {
  var rows: List<List<Text>> = [["longest hold", "lowest peak"]]
  for tally in plan.limit_tallies {
    rows.push(["{tally.limit} min", "{tally.lowest_peak.with_commas()} W"])
  }

  "Holds tried\n" + unicode.format_table(rows, [:right, :right])
}

fn orders(given: Scenario, plan: Plan) -> Text {
  held = schedule.as_listed(plan.chosen.orders)
  if held.is_empty() {
    return "Schedule\nControl no houses, as nothing that was tried lowers the peak.\n"
  }

  var rows: List<List<Text>> = [["raise", "release", "minutes", "houses", "type"]]
  for order in held { rows.push(order_row(given, order)) }
  "Schedule, in groups of up to {plan.chosen.group_size.with_commas()}\n"
    + unicode.format_table(rows, [:left, :left, :right, :right])
    + houses_asked(given, held, plan.outcome)
}

fn houses_asked(given: Scenario, sent: [Order], outcome: Outcome) -> Text {
  asked = sent.sum(order => if order.minutes() > 0 { order.group.size } else { 0 })
  "Houses asked: {asked.with_commas()}. Left alone: {(given.house_count() - asked).with_commas()}. "
    + "Expected to opt out: {outcome.opt_outs.with_commas()}. "
    + "Longest control: {outcome.longest_control} min.\n"
}

// A scenario's names are checked to be distinct in just the form that's printed here.
fn order_row(given: Scenario, order: Order) -> List<Text> {
  PrintedOrder { raise, release, first, last, name } = order.as_printed(given.houses)
  ["{raise}", "{release}", "{order.minutes()}", "{first}-{last}", names.in_report(name)]
}

fn draw_table(drawn: [Draw]) -> Text {
  var rows: List<List<Text>> = [["seed", "no control", "this schedule", "change", "opt-outs"]]
  for draw in drawn { rows.push(draw_row("{draw.seed}", draw.figures)) }
  rows.push(draw_row("mean", draws.mean(drawn)))
  worst = drawn.min_by(draw => (-draw.figures.peak, draw.seed)) else panic("there's a draw")
  "Draws\n"
    + unicode.format_table(rows, [:right, :right, :right, :right, :right])
    + "Highest peak: {worst.figures.peak.with_commas()} W, with seed {worst.seed}.\n"
}

fn draw_row(title: Str, figures: Figures) -> List<Text> {
  [
    title,
    "{figures.usual_peak.with_commas()} W",
    "{figures.peak.with_commas()} W",
    change(figures.usual_peak, figures.peak),
    figures.opt_outs.with_commas(),
  ]
}

const minutes_per_bar = 30
const bar_width = 56

// A bar shows the highest minute of its half hour, since an average would hide a short surge.
fn chart(loads: Loads) -> Text {
  Loads { usual, together, planned } = loads
  var top = max(load.peak(usual), load.peak(planned)), key = "# this schedule, | no control"
  if together is some(curve) {
    top = max(top, load.peak(curve))
    key.add(", x all released together")
  }

  var rows = List<List<Text>>()
  for start in 0..minutes_per_day by minutes_per_bar {
    watts = highest(planned, start)
    marks = bar(
      cells(watts, top),
      cells(highest(usual, start), top),
      together.map(curve => cells(highest(curve, start), top)),
    )
    rows.push(["{Time { minute: start }}", "{watts.with_commas()} W", marks])
  }

  "Expected load, at the highest minute of each half hour\n({key})\n"
    + unicode.format_table(rows, [:left, :right])
}

fn highest(curve: Load, start: Int) -> Int {
  curve[start..start + minutes_per_bar].max() else panic("a bar has minutes")
}

// The marks for comparison are only drawn where they differ from the bar.
fn bar(end: Int, usual_end: Int, together_end: Int?) -> Text {
  var out = ""
  for cell in 1..=max(end, max(usual_end, together_end else 0)) {
    out.add(
      if cell == usual_end and cell != end {
        "|"
      } else if cell == together_end and cell != end {
        "x"
      } else if cell <= end {
        "#"
      } else {
        " "
      }
    )
  }

  out
}

fn cells(watts: Int, top: Int) -> Int {
  if watts == 0 { 0 } else { (watts * bar_width).ceil_div(top) }
}

pub fn plan_csv(plan: Plan) -> Text { csv(Loads.of_plan(plan)) }

pub fn replay_csv(replayed: Replay) -> Text { csv(Loads.of_replay(replayed)) }

// The load in every minute, for other programs.
fn csv(loads: Loads) -> Text {
  var text = "time,usual_watts"
  if loads.together is not none { text.add(",together_watts") }
  text.add(",planned_watts\n")
  for minute, watts in loads.planned {
    text.add("{Time { minute }},{loads.usual[minute]}")
    if loads.together is some(curve) { text.add(",{curve[minute]}") }
    text.add(",{watts}\n")
  }

  text
}
