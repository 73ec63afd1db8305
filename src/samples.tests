// Scenarios and files of orders that several modules' tests use.
import ./day { Minute, Time }
import ./scenario { AgreedMinutes, HouseCount, HouseType, Program, Scenario, StepMinutes }

const austin: Str = embed "../examples/austin.json"

// The example, cut down to ten houses and eight release times, after a raise at 13:00 or later.
pub fn street_json() -> Text {
  austin
    .replace(`"count": 4000`, `"count": 4`)
    .replace(`"count": 2000`, `"count": 2`)
    .replace("11:00", "13:00")
    .replace(`"smallest_group": 250`, `"smallest_group": 2, "step_minutes": 60`)
}

pub fn street() -> Scenario {
  scenario.parse(street_json()) catch e { panic("{e}") }
}

pub fn ranch() -> HouseType { street().houses[0] }

pub fn ranches(count: HouseCount, agreed_minutes: AgreedMinutes) -> HouseType {
  HouseType { ..ranch(), count, agreed_minutes }
}

pub fn two_stories(count: HouseCount, agreed_minutes: AgreedMinutes) -> HouseType {
  HouseType { ..street().houses[1], count, agreed_minutes }
}

pub fn apartments(count: HouseCount, agreed_minutes: AgreedMinutes) -> HouseType {
  HouseType { ..street().houses[2], count, agreed_minutes }
}

pub fn minute_of(time: Str) -> Minute { Time.read(time)?.minute else panic("it's a time") }

// These houses on the example's last day, with no day before it.
pub fn one_day(
  houses: List<HouseType>,
  smallest_group: HouseCount,
  step_minutes: StepMinutes,
  earliest_raise: Str = "11:00",
  latest_release: Str = "21:00",
) -> Scenario {
  example = street()
  program = Program {
    ..example.program,
    earliest_raise: Time { minute: minute_of(earliest_raise) },
    latest_release: Time { minute: minute_of(latest_release) },
    smallest_group,
    step_minutes,
  }

  Scenario { weather: [example.weather[1]], houses, program }
}

// The example with 61 houses.
pub fn hamlet() -> Scenario {
  var given = street()
  for kind, count in [30, 20, 11] { given.houses[kind].count = count }
  given.program.earliest_raise = Time { minute: 11 * 60 }
  given.program.smallest_group = 10
  given.program.step_minutes = 30
  given
}

// The example with 133 houses, and a name that CSV has to quote.
pub fn village() -> Scenario {
  var given = street()
  for kind, count in [70, 40, 23] { given.houses[kind].count = count }
  given.houses[1].name = `two-story, "new"`
  given.program.earliest_raise = Time { minute: 11 * 60 }
  given.program.smallest_group = 20
  given.program.step_minutes = 30
  given
}

// The first line of a file of orders.
pub const header_line = "raise,release,first,last,type\n"

// The village's own plan.
pub const village_orders = """
  raise,release,first,last,type
  12:30,14:00,1,20,apartment
  13:30,15:30,61,70,1970s ranch
  14:30,16:00,21,23,apartment
  14:30,16:30,21,40,1970s ranch
  13:30,16:30,21,40,"two-story, ""new""\"
  15:30,17:30,41,60,1970s ranch
  16:30,18:30,1,20,1970s ranch
  17:00,20:00,1,20,"two-story, ""new""\"

  """

// Orders for the village. Four of the rows have the same release, and the last two could be joined.
pub const untidy_orders = "\u{feff}raise,release,first,last,type\r\n"
  + "15:07,16:37,1,23,Apartment\r\n"
  + "14:10,16:37,11,40,\"two-story, \"\"new\"\"\"\r\n"
  + "14:05,15:55,36,70,1970S  RANCH\r\n"
  + "15:20,17:20,1,17,1970s ranch\r\n"
  + "14:37,16:37,18,18,1970s ranch\r\n"
  + "14:37,16:37,19,30,1970s ranch\r\n\r\n"
