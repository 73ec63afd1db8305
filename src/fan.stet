// Follows a vector of houses under many holds at once. A large fleet's time is nearly all spent
// here.
//
// The houses' usual day is the trunk, and each hold is a branch that leaves it at its raise. All of
// them go through a minute together, so they share the houses' figures, which stay in registers,
// and none has to wait for another. Whatever is a yes or a no is kept as a mask, with a bit for
// each lane, so that one instruction can work on the compressors of 32 branches.
//
// The holds that begin at the opening are all alike until they're released. The last of them, which
// is called the stem, stands in for the others until then.
import masks
import cpu/simd512
import ./batch { Batch, Vector }
import ./day { Minute, minutes_per_day }
import ./fast_step { Row, just_above, larger, width }
import ./house { Hold, House }
import ./weather { Weather }

// The masks, or the counts, that one vector holds.
const chunk = 32

// The most houses that a fan can count.
pub const max_houses = 65_535

data Temperatures { air: Row = [0.0; width], wall: Row = [0.0; width] }

// Each list has an item for each branch, with the trunk first.
pub type Fan {
  holds: List<Hold>,
  opening: Minute,
  stem: Size,
  stride: Size,  // The branches, rounded up to whole chunks.
  temperatures: List<Temperatures>,
  patience: List<Row>,  // Occupants have opted out once it's no longer above zero.
  is_warm: List<u16>,   // The thermostat calls for cooling in the coming minute.
  is_running: List<u16>,
  is_resting: List<u16>,
  stops: List<u16>,   // The units that stopped, in each of the last `rest_minutes` minutes.
  counts: List<u16>,  // The units that ran, in each minute from the opening on.
}

// No hold may begin or end before the one ahead of it, or be longer than the houses agreed to.
pub fn Fan.new(holds: [Hold], opening: Minute, rest_minutes: Size) -> Fan {
  require holds.size > 0, holds.all(hold => opening <= hold.raise_at <= hold.release_at)
  require holds.map(hold => hold.raise_at).is_sorted()
  require holds.map(hold => hold.release_at).is_sorted()

  stride = (holds.size + 1).round_up(chunk)
  is_shared = holds.all(hold => hold.release_at > opening)
  Fan {
    holds: [house.no_hold] + holds,
    opening,
    stem: if is_shared { max(holds.count(hold => hold.raise_at == opening), 1) } else { 1 },
    stride,
    temperatures: List.filled(holds.size + 1, Temperatures {}),
    patience: List.filled(holds.size + 1, [0.0; width]),
    is_warm: List.filled(stride, 0),
    is_running: List.filled(stride, 0),
    is_resting: List.filled(stride, 0),
    // With no rest at all, a unit that stops is still off for that minute.
    stops: List.filled(max(rest_minutes, 1) * stride, 0),
    counts: List.filled((minutes_per_day - opening) * stride, 0),
  }
}

// Gives each branch the counts for the minutes when the trunk or the stem stood in for it. No
// houses can be added after this.
pub fn Fan.finish(edit self) {
  var raised: Size = 1, released: Size = 1
  for minute in @opening..minutes_per_day {
    while @raise_of(raised) == minute { raised += 1 }
    while released < @stem and @holds[released].release_at == minute { released += 1 }
    edit row = @counts[(minute - @opening) * @stride..][..@holds.size]
    (trunk, stem) = (row[0], row[@stem])
    row[raised..].fill(trunk)
    row[released..@stem].fill(stem)
  }
}

// How many of the units run in a minute, from the opening on, once the fan is finished.
pub inline fn Fan.count(self, branch: Size, minute: Int) -> u16 {
  @counts[(minute - @opening) * @stride + branch]
}

// Follows one vector of a batch from the opening to midnight. None of its houses has been
// controlled yet.
pub simd fn Fan.add(edit self, houses: Batch, vector: Vector, today: weather.Day) {
  simd512.enable()
  limits = Limits(houses, vector)
  @plant(houses, vector, limits.own)
  var raised: Size = @stem, released: Size = 1, slot: Size = 0, now: Int = @opening
  while now < minutes_per_day {
    while @raise_of(raised) == now {
      @branch_off(raised, limits)
      raised += 1
    }

    // A minute ends by reading the thermostats for the next, so a release counts a minute early.
    while released < raised and @holds[released].release_at <= now + 1 {
      if released < @stem { @copy_branch(@stem, released) }
      released += 1
    }

    // Until the next raise or release, every minute is the same work.
    var until = min(@raise_of(raised), minutes_per_day)
    if released < raised { until = min(until, @holds[released].release_at - 1) }
    (first_held, active) = (max(released, @stem), raised.round_up(chunk))
    edit is_warm = @is_warm[..active]
    edit is_running = @is_running[..active]
    edit is_resting = @is_resting[..active]
    edit temperatures = @temperatures[..raised]
    edit patience = @patience[..raised]
    for minute in now..until {
      row = (minute - @opening) * @stride
      edit stops = @stops[slot..slot + active]
      switch_units(
        is_warm,
        edit is_running,
        edit is_resting,
        edit stops,
        edit @counts[row..row + active],
      )
      slot = if slot + @stride < @stops.size { slot + @stride } else { 0 }
      pass_minute(
        houses,
        vector,
        limits,
        today[minute],
        released,
        first_held,
        is_running[..raised],
        edit temperatures,
        edit patience,
        edit is_warm[..raised],
      )
    }

    now = until
  }
}

inline fn Fan.raise_of(self, branch: Size) -> Int {
  if branch < @holds.size { @holds[branch].raise_at } else { minutes_per_day }
}

// Starts the trunk from the houses' states.
inline fn Fan.plant(edit self, houses: Batch, vector: Vector, own: Thresholds) {
  first = vector * width
  var now = Temperatures {}, patience = [F32(0); width]
  for k in 0..width {
    state = houses.state(first + k)
    (now.air[k], now.wall[k]) = (state.air, state.wall)

    // Occupants with no patience at all still wait until they're too warm.
    patience[k] = larger(state.patience, 1e-30)
  }

  is_running = masks.bitmask_x16(k => houses.state(first + k).is_running)
  (@temperatures[0], @patience[0], @is_running[0]) = (now, patience, is_running)
  @is_warm[0] = masks.bitmask_x16(k => now.air[k] >= own.at(k, is_running))
  @is_resting[0] = masks.bitmask_x16(k => houses.state(first + k).rest_left > 0) & ~is_running
  for left in 0..@stops.size / @stride {
    has_left = masks.bitmask_x16(k => houses.state(first + k).rest_left == left)
    @stops[left * @stride] = has_left & @is_resting[0]
  }
}

inline fn Fan.copy_branch(edit self, from: Size, to: Size) {
  @temperatures[to] = @temperatures[from]
  @patience[to] = @patience[from]
  @is_warm[to] = @is_warm[from]
  @is_running[to] = @is_running[from]
  @is_resting[to] = @is_resting[from]
  for slot in 0..@stops.size by @stride { @stops[slot + to] = @stops[slot + from] }
}

// Starts a branch from the trunk, in the minute of its raise.
inline fn Fan.branch_off(edit self, branch: Size, limits: Limits) {
  @copy_branch(0, branch)
  if @holds[branch].release_at > @holds[branch].raise_at {
    @is_warm[branch] =
      limits.read_held(@temperatures[0].air, @is_running[0], edit @patience[branch])
  }
}

// A thermostat calls for cooling when the air is at or above one of these.
data Thresholds { keep_running: Row = [0.0; width], start: Row = [0.0; width] }

inline fn has(mask: u16, lane: masks.Lane16) -> Bool { (mask >> lane) & 1 != 0 }

inline fn Thresholds.at(self, lane: masks.Lane16, is_running: u16) -> F32 {
  if has(is_running, lane) { @keep_running[lane] } else { @start[lane] }
}

data Limits { own: Thresholds = Thresholds {}, held: Thresholds = Thresholds {} }

fn Limits.new(houses: Batch, vector: Vector) -> Limits {
  var limits = Limits {}
  for k in 0..width {
    home = houses.house(vector * width + k)
    keep_running = just_above(home.own.off_at)
    limits.own.keep_running[k] = keep_running
    limits.own.start[k] = home.own.on_at
    limits.held.keep_running[k] = when_held(home, keep_running, just_above(home.raised.off_at))
    limits.held.start[k] = when_held(home, home.own.on_at, home.raised.on_at)
  }

  limits
}

// The house's own setting applies from the comfort limit up, and the raised one, which is never
// lower, below it. That comes to a single threshold.
fn when_held(home: House, own: F32, raised: F32) -> F32 {
  from_the_limit = larger(own, home.comfort_limit)
  if raised < from_the_limit { raised } else { from_the_limit }
}

// Returns the thermostats that call for cooling in a held minute, which tries the occupants'
// patience.
inline fn Limits.read_held(self, air: Row, is_running: u16, edit patience: Row) -> u16 {
  var threshold = [F32(0); width]
  for k in 0..width {
    own = @own.at(k, is_running)
    held = @held.at(k, is_running)
    threshold[k] = if patience[k] > 0.0 { held } else { own }
    patience[k] -= larger(air[k] - @own.start[k], 0.0)
  }

  masks.bitmask_x16(k => air[k] >= threshold[k])
}

// Decides which units run in this minute, and counts them. `stops` has those whose rest ends now,
// and is left with those whose rest begins.
inline fn switch_units(
  is_warm: [u16],
  edit is_running: [u16],
  edit is_resting: [u16],
  edit stops: [u16],
  edit counts: [u16],
) {
  require is_warm.size % chunk == 0, is_running.size == is_warm.size
  require is_resting.size == is_warm.size, stops.size == is_warm.size, counts.size == is_warm.size

  for first in 0..is_warm.size by chunk {
    for k in 0..chunk {
      at = first + k
      still_resting = is_resting[at] & ~stops[at]
      runs = is_warm[at] & ~still_resting
      stopped = is_running[at] & ~runs
      (is_running[at], is_resting[at], stops[at]) = (runs, still_resting | stopped, stopped)
      counts[at] += u16(runs.count_ones())
    }
  }
}

// Moves each branch's heat for a minute, and reads its thermostats for the next. The branches below
// `released` won't be held in that, and those from `first_held` on will.
inline fn pass_minute(
  houses: Batch,
  vector: Vector,
  limits: Limits,
  weather: Weather,
  released: Size,
  first_held: Size,
  is_running: [u16],
  edit temperatures: [Temperatures],
  edit patience: [Row],
  edit is_warm: [u16],
) {
  require released <= first_held <= is_running.size, temperatures.size == is_running.size
  require patience.size == is_running.size, is_warm.size == is_running.size

  var idle = [F32(0); width], cooled = [F32(0); width]
  for k in 0..width {
    building = houses.house(vector * width + k).building
    idle[k] = fast_step.gains(building, weather)
    cooled[k] = idle[k] - building.cooling
  }

  for branch in first_held..is_running.size {
    mask = is_running[branch]
    air = temperatures[branch].flow(houses, vector, mask, idle, cooled, weather.outdoor)
    is_warm[branch] = limits.read_held(air, mask, edit patience[branch])
  }

  for branch in 0..released {
    mask = is_running[branch]
    air = temperatures[branch].flow(houses, vector, mask, idle, cooled, weather.outdoor)
    is_warm[branch] = masks.bitmask_x16(k => air[k] >= limits.own.at(k, mask))
  }
}

// Returns the new air.
inline fn Temperatures.flow(
  edit self,
  houses: Batch,
  vector: Vector,
  is_running: u16,
  idle: Row,
  cooled: Row,
  outdoor: F32,
) -> Row {
  var air = [F32(0); width], wall = [F32(0); width]
  for k in 0..width {
    building = houses.house(vector * width + k).building
    heat = if has(is_running, k) { cooled[k] } else { idle[k] }
    (air[k], wall[k]) = fast_step.flow(building, @air[k], @wall[k], heat, outdoor)
  }

  (@air, @wall) = (air, wall)
  air
}
