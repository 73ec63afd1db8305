// Load curves.
import ./day { minutes_per_day }

// The watts that are drawn in each minute of the day.
pub type Load = List<Int> where it.size == minutes_per_day

pub fn zero() -> Load { List.filled(minutes_per_day, 0) }

pub fn add(edit total: [Int], part: [Int]) {
  require total.size == part.size

  for at, watts in part { total[at] += watts }
}
