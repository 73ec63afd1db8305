// Load curves.
import ./day { minutes_per_day }

// The watts that are drawn in each minute of the day.
pub type Load = List<Int> where it.size == minutes_per_day

pub fn zero() -> Load { List.filled(minutes_per_day, 0) }

pub fn add(edit total: [Int], part: [Int]) {
  require total.size == part.size
  claim every at in 0..total.size { total[at] == (old total)[at] + part[at] }

  for at, watts in part { total[at] += watts }
}

// The first minute with the day's highest load.
pub fn peak_minute(curve: Load) -> day.Minute {
  claim every watts in curve { watts <= curve[result] }

  var highest: day.Minute = 0
  for minute, watts in curve {
    if watts > curve[highest] { highest = minute }
  }

  highest
}

pub fn peak(curve: Load) -> Int {
  claim curve.has(result) and every watts in curve { watts <= result }

  curve[peak_minute(curve)]
}
