// A schedule as CSV, with a row for each run of houses that's held. Houses count from 1 there.
import csv
import ./day { Time }
import ./scenario { Scenario }
import ./schedule { Order }

const header: List<Text> = ["raise", "release", "first", "last", "type"]

pub fn text(given: Scenario, orders: [Order]) -> Text {
  var out = csv.Writer.for_programs(',', line_ending: :lf)
  out.write_row(header)
  for order in schedule.as_listed(orders) {
    out.write_row([
      "{Time { minute: order.raise_at }}",
      "{Time { minute: order.release_at }}",
      "{order.group.first + 1}",
      "{order.group.end()}",
      given.houses[order.group.kind].name,
    ])
  }

  out.take_text()
}
