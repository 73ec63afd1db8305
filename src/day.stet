// Times of day, counted in whole minutes from midnight.

pub const minutes_per_day = 24 * 60

// The start of one of the day's minutes.
pub type Minute = Int where 0 <= it < minutes_per_day

// A time of day as people write it, such as "16:30".
pub data Time { minute: Minute }

pub Time is Shown {
  fn text(self) -> Text { "{(@minute / 60).zero_pad(2)}:{(@minute % 60).zero_pad(2)}" }
}

pub Time is FromText {
  misfit = "must be a time from 00:00 to 23:59"

  fn read(text: Str) -> Time? {
    (hours, some(minutes)) = text.cut(':') else return none
    if hours.size != 2 or minutes.size != 2 { return none }
    hour = try hours.parse_digits(10)
    minute = try minutes.parse_digits(10)
    if hour >= 24 or minute >= 60 { return none }
    Time { minute: Int(hour) * 60 + Int(minute) }
  }
}

test "every time reads back as it's written" (time: Time) { expect Time.read("{time}") == time }

expect Time.read("16:05") == Time { minute: 965 }
expect Time.read(each("24:00", "12:60", "9:30", "0930", "-1:30", "12:30:00", "")) is none
