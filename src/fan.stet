// Follows a vector of houses under many holds at once. A large fleet's time is nearly all spent
// here.
//
// The houses' usual day is the trunk, and each hold is a branch that leaves it at its raise. All of
// them go through a minute together, so they share the houses' figures, which stay in registers,
// and none has to wait for another.
//
// The holds that begin at the opening are all alike until they're released. The last of them, which
// is called the stem, stands in for the others until then.
part branches, proofs/fan

import masks
import cpu/simd512
import ./batch { Batch, Vector, is_vacant }
import ./counts { Counts }
import ./day { Minute, minutes_per_day }
import ./fast_step { VectorFloats, just_above, larger, width }
import ./house { Hold, House, State, no_hold }
import ./weather { Weather }

// The masks, or the counts, that one vector holds.
const chunk = 32

// The most houses that a fan can count.
pub const max_houses = 65_535

pub type Fan {
  pub readonly layout: Layout,
  branches: Branches,
  counts: List<u16>,  // The units that ran, with a row for each minute from the opening on.
}
  claim @branches.fit(@layout)
  claim @counts.size == (minutes_per_day - @layout.opening) * @layout.stride

// What doesn't change as houses are added.
pub type Layout {
  pub readonly holds: List<Hold>,  // One for each branch, with the trunk's first.
  pub readonly opening: Minute,
  pub readonly rest_minutes: Size,
  stem: Size,
  stride: Size,  // The branches, rounded up to whole chunks.
}
  claim 1 <= @stem < @holds.size <= @stride and @holds[0] == no_hold
  claim every b in 1..@holds.size { @opening <= @holds[b].raise_at <= @holds[b].release_at }
  claim every b in 1..@holds.size {
    every a in 1..b {
      @holds[a].raise_at <= @holds[b].raise_at and @holds[a].release_at <= @holds[b].release_at
    }
  }
  claim @stem == 1 or every b in 1..=@stem { @holds[b].raise_at == @opening < @holds[b].release_at }

// A vector of houses, as they are at the opening, for the plain rule to follow one at a time.
pub spec data Course { houses: Batch, vector: Vector, today: weather.Day, opening: Minute }

pub spec fn Course.house(self, k: masks.Lane16) -> House { @houses.house(@vector * width + k) }

pub spec fn Course.start(self, k: masks.Lane16) -> State { @houses.state(@vector * width + k) }

pub spec fn asks(hold: Hold, minute: Int) -> Bool { hold.raise_at <= minute < hold.release_at }

// A fan reads its thermostats a minute ahead, so this goes on past midnight.
pub spec fn Course.state(self, hold: Hold, k: masks.Lane16, minute: Int) -> State {
  decreases minute

  if minute <= @opening { return @start(k) }
  last = minute - 1
  house.step(
    @house(k),
    @state(hold, k, last),
    @today[min(last, minutes_per_day - 1)],
    asks(hold, last),
  )
}

pub spec fn Course.runs_in(self, hold: Hold, k: Int, minute: Int) -> Bool {
  0 <= k < width and @state(hold, k, minute + 1).is_running
}

pub spec fn Course.running_in(self, hold: Hold, minute: Int) -> Int {
  range_list(0, width).count(k => @runs_in(hold, k, minute))
}

// A fan doesn't count a house's controlled minutes, and takes any occupants who have no patience
// left to have opted out. So nobody may have been controlled yet, and no hold may be too long.
pub spec fn Course.suits(self, layout: Layout) -> Bool {
  @opening == layout.opening and @houses.unit().1 == layout.rest_minutes and every k in 0..width {
    is_vacant(@house(k), @start(k))
      or (@start(k).is_untouched() and every hold in layout.holds {
        hold.release_at - hold.raise_at <= @house(k).agreed_minutes
      })
  }
}

// No hold may begin or end before the one ahead of it.
pub fn Fan.new(holds: [Hold], opening: Minute, rest_minutes: Size) -> Fan {
  require holds.size > 0, holds.all(hold => opening <= hold.raise_at <= hold.release_at)
  require holds.map(hold => hold.raise_at).is_sorted()
  require holds.map(hold => hold.release_at).is_sorted()
  claim result.layout.holds == [no_hold] + holds
  claim result.layout.opening == opening and result.layout.rest_minutes == rest_minutes
  claim every branch in 0..=holds.size {
    every minute in opening..minutes_per_day { result.total(branch, minute) == 0 }
  }

  is_shared = holds.all(hold => hold.release_at > opening)
  at_opening = holds.find_where(hold => hold.raise_at > opening) else holds.size
  layout = Layout {
    holds: [no_hold] + holds,
    opening,
    rest_minutes,
    stem: if is_shared { max(at_opening, 1) } else { 1 },
    stride: (holds.size + 1).round_up(chunk),
  }

  Fan {
    layout,
    branches: Branches(layout),
    counts: List.filled(layout.cell(minutes_per_day, 0), 0),
  }
}

// Where a branch's count is.
inline fn Layout.cell(self, minute: Int, branch: Int) -> Int {
  (minute - @opening) * @stride + branch
}

inline fn Layout.raise_of(self, branch: Size) -> Int {
  if branch < @holds.size { @holds[branch].raise_at } else { minutes_per_day }
}

// The branch that stands in for this one in a minute, which is often itself.
spec fn Layout.stand_in(self, branch: Int, minute: Int) -> Int {
  require 0 <= branch < @holds.size

  if 0 < branch < @stem {
    if minute < @holds[branch].release_at { @stem } else { branch }
  } else {
    if minute < @holds[branch].raise_at { 0 } else { branch }
  }
}

spec fn Layout.read(self, counts: [u16], branch: Int, minute: Int) -> Int {
  counts.get((minute - @opening) * @stride + branch) else 0
}

// How many of the units that have been added run in a minute, under a branch's hold.
pub spec fn Fan.total(self, branch: Int, minute: Int) -> Int {
  require 0 <= branch < @layout.holds.size

  @layout.read(@counts, @layout.stand_in(branch, minute), minute)
}

// Returns the whole day's counts, given those from before the opening.
pub fn Fan.finish(take self, take morning: List<u16>) -> Counts {
  require morning.size == @layout.opening
  claim result.stride >= @layout.holds.size
  claim every branch in 0..@layout.holds.size {
    every minute in 0..minutes_per_day {
      result.count(branch, minute)
        == if minute < morning.size { morning[minute] } else { @total(branch, minute) }
    }
  }

  var whole = self
  whole.fill_in()
  Counts { morning, stride: whole.layout.stride, rows: take whole.counts }
}

// Gives each branch the counts for the minutes when the trunk or the stem stood in for it.
fn Fan.fill_in(edit self) {
  claim identical(@layout, old @layout)
  claim every branch in 0..@layout.holds.size {
    every minute in @layout.opening..minutes_per_day {
      @layout.read(@counts, branch, minute) == (old self).total(branch, minute)
    }
  }

  (layout, size) = (@layout, @layout.holds.size)
  var raised: Size = 1, released: Size = 1
  for minute in layout.opening..minutes_per_day {
    invariant 1 <= raised <= size and 1 <= released <= layout.stem
    invariant (every b in 1..raised { layout.holds[b].raise_at < minute })
      and layout.raise_of(raised) >= minute
    invariant every b in 1..released { layout.holds[b].release_at < minute }
    invariant every b in released..layout.stem { layout.holds[b].release_at >= minute }
    invariant every branch in 0..size {
      every other in layout.opening..minutes_per_day {
        layout.read(@counts, branch, other) == layout.read(
          old @counts,
          if other < minute { layout.stand_in(branch, other) } else { branch },
          other,
        )
      }
    }

    while layout.raise_of(raised) == minute {
      invariant 1 <= raised <= size and layout.raise_of(raised) >= minute

      raised += 1
    }

    while released < layout.stem and layout.holds[released].release_at == minute {
      invariant 1 <= released <= layout.stem

      released += 1
    }

    spec before = @counts
    first = layout.cell(minute, 0)
    fill_row(edit @counts[first..first + size], raised, released, layout.stem)
    prove every b in 0..size {
      layout.read(@counts, b, minute) == layout.read(before, layout.stand_in(b, minute), minute)
    }
  }
}

inline fn fill_row(edit row: [u16], raised: Size, released: Size, stem: Size) {
  claim every b in 0..row.size {
    row[b] == (old row)[if released <= b < stem { stem } else if b >= raised { 0 } else { b }]
  }

  (of_trunk, of_stem) = (row[0], row[stem])
  row[raised..].fill(of_trunk)
  row[released..stem].fill(of_stem)
}

// Follows one vector of a batch from the opening to midnight.
pub simd fn Fan.add(edit self, houses: Batch, vector: Vector, today: weather.Day) {
  spec course = Course { houses, vector, today, opening: old @layout.opening }
  proved require course.suits(@layout)
  claim identical(@layout, old @layout)
  claim every branch in 0..@layout.holds.size {
    every minute in @layout.opening..minutes_per_day {
      @total(branch, minute)
        == (old self).total(branch, minute) + course.running_in(@layout.holds[branch], minute)
    }
  }

  simd512.enable()
  layout = @layout
  thermostats = Thermostats(houses, vector)
  @branches.plant(houses, vector, thermostats, layout, proof_only(course))
  var front = Front { raised: layout.stem, released: 1 }, slot: Size = 0, now: Int = layout.opening
  while now < minutes_per_day {
    // No raise or release has been missed.
    invariant layout.opening <= now <= minutes_per_day and front.has_reached(layout, now)

    // The branches are where the plain rule has them, and every minute before this is counted.
    invariant @branches.track(course, layout, front, now, slot)
      and course.is_counted(layout, old @counts, @counts, now)

    @branches.catch_up(edit front, layout, thermostats, now, proof_only(slot), proof_only(course))

    // Until the next raise or release, every minute is the same work.
    until = front.next_change(layout)
    @branches.run(
      houses,
      vector,
      thermostats,
      today,
      layout,
      front,
      now,
      until,
      edit slot,
      edit @counts,
      proof_only(course),
      proof_only(old @counts),
    )
    now = until
  }

  prove every branch in 0..layout.holds.size {
    every minute in layout.opening..minutes_per_day {
      @total(branch, minute)
        == (old self).total(branch, minute) + course.running_in(layout.holds[branch], minute)
    }
  } by {
    stand_ins_count_the_same(course, layout, branch, minute)
  }
}

// The branches below `raised` have begun, and those below `released` won't be held again.
data Front { raised: Size, released: Size }

// The branch is followed in its own right.
spec fn Front.follows(self, layout: Layout, branch: Int) -> Bool {
  0 <= branch < @raised and (branch < @released or branch >= layout.stem)
}

// No raise or release has been missed before this minute, or made too soon.
spec fn Front.has_reached(self, layout: Layout, minute: Int) -> Bool {
  1 <= @released <= @raised <= layout.holds.size
    and layout.stem <= @raised
    and (every b in 1..@raised { layout.holds[b].raise_at <= minute })
    and (every b in @raised..layout.holds.size { layout.holds[b].raise_at >= minute })
    and (every b in 1..@released { layout.holds[b].release_at <= minute + 1 })
    and (every b in @released..layout.stem { layout.holds[b].release_at > minute })
}

// Nor has any that's due in this minute. A minute ends by reading the thermostats for the next, so
// a release counts a minute early.
spec fn Front.is_ready_for(self, layout: Layout, minute: Int) -> Bool {
  @has_reached(layout, minute)
    and (every b in @raised..layout.holds.size { layout.holds[b].raise_at > minute })
    and (every b in @released..@raised { layout.holds[b].release_at > minute + 1 })
}

inline fn Front.next_change(self, layout: Layout) -> Int {
  claim result <= minutes_per_day
  claim every now in 0..minutes_per_day {
    if @is_ready_for(layout, now) {
      now < result
        and @has_reached(layout, result)
        and every minute in now..result { @is_ready_for(layout, minute) }
    }
  }

  until = min(layout.raise_of(@raised), minutes_per_day)
  if @released < @raised { min(until, layout.holds[@released].release_at - 1) } else { until }
}

// Makes the raises and releases that are due.
inline fn Branches.catch_up(
  edit self,
  edit front: Front,
  layout: Layout,
  thermostats: Thermostats,
  now: Minute,
  slot: ProofOnly<Size>,
  course: ProofOnly<Course>,
) {
  proved require course.suits(layout) and thermostats.are_for(course) and now >= layout.opening
  proved require front.has_reached(layout, now) and @track(course, layout, front, now, slot)
  claim front.is_ready_for(layout, now) and @track(course, layout, front, now, slot)

  while layout.raise_of(front.raised) == now {
    @branch_off(front, layout, thermostats, proof_only(now), slot, course)
    front.raised += 1
  }

  while front.released < front.raised and layout.holds[front.released].release_at <= now + 1 {
    if front.released < layout.stem { @leave_stem(front, layout, proof_only(now), slot, course) }
    front.released += 1
  }
}
