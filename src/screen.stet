// Estimates the excess of all of a group's choices in single precision, which is many times quicker
// than `excesses_after`, and nearly always leaves only one that could be the best.
part of curves

pub type Screen {
  above: [F32; minutes_per_day] = [0.0; minutes_per_day],  // The total load, less the level.
  sums: List<F32> = [],  // A row of partial sums for each choice, and then the estimates.
  halves: List<F32> = [],  // Room for `add_up_rows` to work in.
  pub readonly contenders: List<Size> = [],
}

pub fn Screen.new() -> Screen { Screen {} }

// This has to be called again whenever the total changes.
pub simd fn Screen.set(edit self, total: Load, level: Int) {
  simd512.enable()
  for minute in 0..minutes_per_day { @above[minute] = F32(total[minute] - level) }
}

// Leaves `contenders` with every choice that has the least excess, and perhaps others, in order. It
// leaves out a repeat unless that's the current choice, since the earlier one would win their tie.
pub simd fn Screen.run(edit self, offered: Curves, current: Size) {
  simd512.enable()
  @contenders.clear()
  if offered.are_all_alike() {
    @keep_first_and(current)
  } else {
    size = @estimate(offered, current)
    @keep_closest(offered, current, size)
  }
}

// When every other choice repeats the first, these contend whatever their estimates would be.
inline fn Screen.keep_first_and(edit self, current: Size) {
  @contenders.push(0)
  if current != 0 { @contenders.push(current) }
}

// Leaves each choice's estimate at the start of `sums`, padded with infinities to a whole number of
// vectors, and returns that size.
inline fn Screen.estimate(edit self, offered: Curves, current: Size) -> Size {
  size = offered.choice_count.round_up(offered.per_word).round_up(width)
  @sums.grow_to(size * width, 0.0)
  @halves.grow_to(size * width / 2, 0.0)

  // With a literal, each copy of the loop has its shifts and masks as constants.
  edit sums = @sums[..size * width]
  match offered.per_word {
    1 => offered.sum_squares(@above, current, 1, edit sums)
    2 => offered.sum_squares(@above, current, 2, edit sums)
    3 => offered.sum_squares(@above, current, 3, edit sums)
    else => offered.sum_squares(@above, current, 4, edit sums)
  }

  add_up_rows(edit sums, edit @halves, size)
  sums[offered.choice_count..size].fill(F32.infinity())
  size
}

// Keeps the choices whose estimates are too close to the lowest to rule them out.
inline fn Screen.keep_closest(edit self, offered: Curves, current: Size, size: Size) {
  estimates = @sums[..size]
  limit = offered.doubt_above(lowest_of(estimates))
  for first in 0..size by width {
    var found: u64 = masks.bitmask_x16(k => estimates[first + k] <= limit)
    while found != 0 {
      choice = first + masks.first_set_bit(found)
      if choice == current or not offered.repeats[choice] { @contenders.push(choice) }
      found = masks.clear_first_set_bit(found)
    }
  }
}

// The estimates fill whole vectors, so each lane finds its own lowest first.
inline fn lowest_of(estimates: [F32]) -> F32 {
  var least = [F32.infinity(); width]
  for first in 0..estimates.size by width {
    for k in 0..width {
      least[k] = if estimates[first + k] < least[k] { estimates[first + k] } else { least[k] }
    }
  }

  var lowest = F32.infinity()
  for estimate in least {
    lowest = if estimate < lowest { estimate } else { lowest }
  }

  lowest
}

// Returns the highest estimate that the best choice could have, if the lowest is `lowest`.
//
// Let u be 2^-24, and F the group's full watts. A minute's `over` is rounded three times, so it's
// off by at most u(3 over + 2F), and its square goes through at most 94 additions. The square root
// of an estimate is therefore off by at most 50u of itself, plus 2uF times the root of 1,440. Two
// estimates take twice that, which is 100u and 152uF, and this allows 128u and 256uF.
fn Curves.doubt_above(self, lowest: F32) -> F32 {
  root = (F64(lowest).sqrt() + F64(@houses * @unit_watts) / 65_536.0) * (1.0 + 1.0 / 131_072.0)
  F32(root * root)
}

// Leaves the total of each row of 16 lanes at the start of `sums`. Adding neighbors halves every
// row at once, in whole vectors, so four passes take a row from 16 items to 8, 4, 2 and 1. They go
// back and forth between the two lists, and `doubt_above` counts them as four of its additions.
inline fn add_up_rows(edit sums: [F32], edit halves: [F32], rows: Size) {
  add_pairs(sums[..16 * rows], edit halves[..8 * rows])
  add_pairs(halves[..8 * rows], edit sums[..4 * rows])
  add_pairs(sums[..4 * rows], edit halves[..2 * rows])
  add_pairs(halves[..2 * rows], edit sums[..rows])
}

inline fn add_pairs(items: [F32], edit sums: [F32]) {
  require items.size == 2 * sums.size

  for at in 0..sums.size { sums[at] = items[2 * at] + items[2 * at + 1] }
}

// Gives each choice a row of `sums`, with a lane for each minute of a block.
inline fn Curves.sum_squares(
  self,
  above: [F32; minutes_per_day],
  current: Size,
  per_word: PerWord,
  edit sums: [F32],
) {
  watts = F32(@unit_watts)
  held = field_of(current, per_word)
  sums[..width].fill(0.0)
  var started: Size = 1
  for block in 0..blocks {
    // Blocks in which no choice could pass the level add nothing.
    highest = F32(@highest[block])
    is_near = masks.bitmask_x32(k => watts.mul_add(highest, above[block * span + k]) > 0.0)
    if is_near == 0 { continue }
    counts = @read(block, held)
    var others = [F32(0); span]
    for k in 0..span {
      others[k] = (-watts).mul_add(F32(counts[k]), above[block * span + k])
    }

    if masks.bitmask_x32(k => watts.mul_add(highest, others[k]) > 0.0) == 0 { continue }

    packs = @packs[@starts[block]..@starts[block + 1]]
    copy_first_row(edit sums, started, packs.size * per_word)
    started = packs.size * per_word
    edit rows = sums[..started * width]
    for at, words in packs {
      @packs.prefetch(@starts[block] + at + 24)
      for j in 0..per_word {
        // A count is left where it is in its word, and the watts are scaled down to match.
        field = field_of(j, per_word)
        scaled = watts / F32(1 << field.first_bit)
        first = (at * per_word + j) * width
        var row = [F32(0); width]
        for k in 0..width { row[k] = rows[first + k] }
        for start in 0..span by width {
          for k in 0..width {
            count = F32(words[start + k] & (field.mask << field.first_bit))
            over = larger(scaled.mul_add(count, others[start + k]), 0.0)
            row[k] = over.mul_add(over, row[k])
          }
        }

        for k in 0..width { rows[first + k] = row[k] }
      }
    }
  }

  copy_first_row(edit sums, started, @choice_count)
}

// Choices that haven't been raised have the same sums as the first.
inline fn copy_first_row(edit sums: [F32], from: Size, to: Size) {
  var first = [F32(0); width]
  for k in 0..width { first[k] = sums[k] }
  for row in from..to {
    for k in 0..width { sums[row * width + k] = first[k] }
  }
}
