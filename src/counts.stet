// How many of a group's units run in each minute of the day, under each of its choices.
import ./day { Minute, minutes_per_day }

// Every choice has the morning's counts. After that, each minute has a row of `stride` of them.
pub data Counts { morning: List<u16>, rows: List<u16>, stride: Size }
  where morning.size <= minutes_per_day and rows.size == (minutes_per_day - morning.size) * stride

pub spec fn Counts.count(self, choice: Int, minute: Int) -> Int {
  if 0 <= minute < @morning.size { return @morning[minute] }
  @rows.get((minute - @morning.size) * @stride + choice) else 0
}

pub inline fn Counts.at(self, choice: Size, minute: Minute) -> u16 {
  require choice < @stride
  claim never panics
  claim result == @count(choice, minute)

  if minute < @morning.size { @morning[minute] } else { @after_morning(choice, minute) }
}

pub inline fn Counts.after_morning(self, choice: Size, minute: Minute) -> u16 {
  require choice < @stride, minute >= @morning.size
  claim never panics
  claim result == @count(choice, minute)

  row = minute - @morning.size
  @rows[row * @stride + choice]
}
