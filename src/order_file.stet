// A schedule as CSV, with a row for each run of houses that's held. Houses count from 1 there.
import csv
import system
import ./day { Minute, Time }
import ./group { Group }
import ./names
import ./roster { Roster }
import ./scenario { Scenario }
import ./schedule { Order, PrintedOrder, Shift, is_schedule }

const header: List<Text> = ["raise", "release", "first", "last", "type"]

pub fn text(given: Scenario, orders: [Order]) -> Text {
  var out = csv.Writer.for_programs(',', line_ending: :lf)
  out.write_row(header)
  for order in schedule.as_listed(orders) {
    PrintedOrder { raise, release, first, last, name } = order.as_printed(given.houses)
    out.write_row(["{raise}", "{release}", "{first}", "{last}", name])
  }

  out.take_text()
}

pub type Problem =
  | bad_header
  | not_csv(csv.ErrorKind)
  | wrong_cell_count
  | bad_time
  | bad_number
  | unknown_type(Text)
  | first_above_last
  | no_such_house(count: Int)
  | release_not_after_raise
  | outside_window(earliest: Time, latest: Time, shift: Shift)
  | too_long(agreed_minutes: Int)
  | house_taken(Int)

pub Problem is Shown {
  fn text(self) -> Text {
    match self {
      :bad_header => "the file must begin with the header {header.join(",")}"
      :not_csv(reason) => "{reason.message()}"
      :wrong_cell_count => "a row must have {header.size} cells"
      :bad_time => "raise and release must be times from 00:00 to 23:59"
      :bad_number => "first and last must be house numbers"
      :unknown_type(name) => "the scenario has no type of house named \"{name}\""
      :first_above_last => "first is above last"
      :no_such_house(count) => "this type only has houses 1 to {count}"
      :release_not_after_raise => "release must be after raise"
      :outside_window(earliest, latest, shift) => {
        moved = if shift == 0 { "" } else { ", when it's moved {schedule.shift_text(shift)}" }
        "the hold leaves the window, {earliest} to {latest}{moved}"
      }
      :too_long(agreed) => "the hold is longer than the {agreed} min that this type agreed to"
      :house_taken(number) => "house {number} is already in an earlier row"
    }
  }
}

// `line` is where the first row at fault starts.
pub data Refusal { line: Int, problem: Problem }

// Returns an order for each row, moved by the shift, and then more that leave the rest alone.
pub fn parse(file: [u8], given: Scenario, shift: Shift = 0) -> List<Order> {
  // Whatever the file and the shift, each house gets one order, within its agreement and the
  // window.
  claim if succeeds {
    is_schedule(result, given.houses) and every order in result { order.keeps_to(given.program) }
  }

  var kinds = Map<Text, Size>(), listed = Roster()
  for kind, house_type in given.houses { kinds[names.as_read(house_type.name)] = kind }
  each_row(file, cells => {
    invariant every order in listed.orders {
      order.group.belongs_to(given.houses) and order.keeps_to(given.program)
    }

    order = parse_row(cells, kinds).order(given, shift)
    listed.add(order) catch taken { fail Problem.house_taken(taken.number + 1) }
  })

  listed.complete(given.houses)
}

// Checks the header, and passes on the cells of each row below it.
fn each_row(file: [u8], handle: fn([Text]) fails Problem) {
  var reader = csv.line_reader(','), has_header = false
  reader.max_row_bytes = system.no_limit  // A name may be of any length.
  for line in file.split_inclusive('\n') {
    match reader.add_line(line) {
      :need_input => {}
      :invalid(reason) => fail Refusal { line: reader.line, problem: :not_csv(reason) }

      // The reader skips an empty line, but not one of spaces.
      :row if reader.row is [cell] and cell.is_blank() and not line.has('"') => {}
      :row if has_header => {
        handle(reader.row) catch problem { fail Refusal { line: reader.line, problem } }
      }
      :row if reader.row == header => has_header = true
      :row => fail Refusal { line: reader.line, problem: :bad_header }
    }
  }

  if reader.end() is :invalid(reason) {
    fail Refusal { line: reader.line, problem: :not_csv(reason) }
  }

  if not has_header { fail Refusal { line: 1, problem: :bad_header } }
}

data Row { raise_at: Minute, release_at: Minute, first: Int, last: Int, kind: Size }

fn parse_row(cells: [Text], kinds: Map<Text, Size>) -> Row {
  [raise, release, first, last, name] = cells else fail Problem.wrong_cell_count
  Row {
    raise_at: Time.read(raise)?.minute else fail Problem.bad_time,
    release_at: Time.read(release)?.minute else fail Problem.bad_time,
    first: first.parse_digits(10) else fail Problem.bad_number,
    last: last.parse_digits(10) else fail Problem.bad_number,
    kind: kinds.get(names.as_read(name)) else fail Problem.unknown_type(name),
  }
}

// It's the moved times that have to be inside the window, since they're the ones that are run.
fn Row.order(self, given: Scenario, shift: Shift) -> Order {
  require @kind < given.houses.size
  claim succeeds
    == (1 <= @first <= @last <= given.houses[@kind].count
      and given.program.earliest_raise.minute <= @raise_at + shift
      and @release_at + shift <= given.program.latest_release.minute
      and 0 < @release_at - @raise_at <= given.houses[@kind].agreed_minutes)

  // The order holds just the row's houses, for just its minutes once they're moved.
  claim if succeeds {
    (result.raise_at, result.release_at) == (@raise_at + shift, @release_at + shift)
      and (result.group.kind, result.group.first + 1, result.group.end()) == (@kind, @first, @last)
  }

  kind = given.houses[@kind]
  (earliest, latest) = (given.program.earliest_raise, given.program.latest_release)
  (raise_at, release_at) = (@raise_at + shift, @release_at + shift)
  minutes = release_at - raise_at
  if @first > @last { fail Problem.first_above_last }
  if @first < 1 or @last > kind.count { fail Problem.no_such_house(kind.count) }
  if minutes <= 0 { fail Problem.release_not_after_raise }
  if raise_at < earliest.minute or release_at > latest.minute {
    fail Problem.outside_window(earliest, latest, shift)
  }

  if minutes > kind.agreed_minutes { fail Problem.too_long(kind.agreed_minutes) }
  members = Group(given.houses, @kind, @first - 1, @last)
  schedule.hold_between(members, raise_at, release_at)
}
