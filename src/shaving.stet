// What moving a group from its current choice to another would do to the total load.
part of curves

// Returns the day's highest load after the move.
pub simd fn Curves.apply_move(self, edit total: Load, current: Size, choice: Size) -> Int {
  simd512.enable()
  (from, to) = (field_of(current, @per_word), field_of(choice, @per_word))
  var peaks = [0; span]
  for block in 0..blocks {
    watts = @after_move(total, block, from, to)
    for k in 0..span { total[block * span + k] = watts[k] }
    for k in 0..span { peaks[k] = max(peaks[k], watts[k]) }
  }

  peaks.max() else panic("a block has minutes")
}

// The day's highest load after the move, and a minute that has it.
pub simd fn Curves.peak_after(self, total: Load, current: Size, choice: Size) -> (Int, Minute) {
  simd512.enable()
  (from, to) = (field_of(current, @per_word), field_of(choice, @per_word))
  var peaks = [0; span], peak_blocks = [0; span]
  for block in 0..blocks {
    watts = @after_move(total, block, from, to)
    for k in 0..span {
      peak_blocks[k] = if watts[k] > peaks[k] { block } else { peak_blocks[k] }
    }

    for k in 0..span { peaks[k] = max(peaks[k], watts[k]) }
  }

  k = peaks.find_max_by(watts => watts) else panic("a block has minutes")
  (peaks[k], peak_blocks[k] * span + k)
}

// One minute's load after the move.
pub fn Curves.load_after(self, total: Load, current: Size, choice: Size, minute: Minute) -> Int {
  (from, to) = (field_of(current, @per_word), field_of(choice, @per_word))
  @after_move(total, minute / span, from, to)[minute % span]
}

// For each of the choices, the sum of the squares of the watts above `level` after a move to it.
// Unlike the peak, that rewards a move that lowers one of two equal humps. Its rounding, and so its
// order of adding, breaks ties.
pub simd fn Curves.excesses_after(
  self,
  total: Load,
  current: Size,
  choices: [Size],
  level: Int,
) -> List<F64> {
  require choices.is_sorted()

  simd512.enable()
  (held, usual) = (field_of(current, @per_word), field_of(0, @per_word))
  fields = choices.map(choice => field_of(choice, @per_word))
  watts = F64(@unit_watts)

  // A choice shares the usual curve's sums until it's raised, and then gets a row of its own.
  var usual_sums = [0.0; width], rows = List<[F64; width]>()
  rows.reserve(choices.size)
  for block in 0..blocks {
    counts = @read(block, held)
    var others = [0.0; span]
    for k in 0..span {
      others[k] = F64(total[block * span + k]) - F64(level) - watts * F64(counts[k])
    }

    // Blocks in which no choice could pass the level add nothing.
    highest = watts * F64(@highest[block])
    if masks.bitmask_x32(k => others[k] + highest > 0.0) == 0 { continue }

    packs = @starts[block + 1] - @starts[block]
    while rows.size < fields.size and fields[rows.size].pack < packs { rows.push(usual_sums) }
    for at in 0..rows.size {
      rows[at] = add_excess(rows[at], others, watts, @read(block, fields[at]))
    }

    usual_sums = add_excess(usual_sums, others, watts, @read(block, usual))
  }

  rows.grow_to(choices.size, usual_sums)
  rows.map(sums => sums.sum())
}

inline fn add_excess(
  take sums: [F64; width],
  others: [F64; span],
  watts: F64,
  counts: Pack,
) -> [F64; width] {
  for start in 0..span by width {
    for k in 0..width {
      over = others[start + k] + watts * F64(counts[start + k])
      sums[k] += if over > 0.0 { over * over } else { 0.0 }
    }
  }

  sums
}

inline fn Curves.after_move(
  self,
  total: Load,
  block: Block,
  from: Field,
  to: Field,
) -> [Int; span] {
  (before, after) = (@read(block, from), @read(block, to))
  var watts = [0; span]
  for k in 0..span {
    watts[k] = total[block * span + k] + @unit_watts * (Int(after[k]) - Int(before[k]))
  }

  watts
}

// A hold often changes nothing, or just what the one before it does. Other repeats aren't found.
fn Curves.find_repeats(self) -> List<Bool> {
  List.filled_by(@choices, choice => {
    choice > 0 and (@are_same(choice, 0) or @are_same(choice, choice - 1))
  })
}

// Any difference nearly always lasts until midnight, so this looks from there back.
simd fn Curves.are_same(self, choice: Size, other: Size) -> Bool {
  (one, another) = (field_of(choice, @per_word), field_of(other, @per_word))
  for block in reverse 0..blocks {
    if @read(block, one) != @read(block, another) { return false }
  }

  true
}

// Estimates the excess of all of a group's choices in single precision, which is many times quicker
// than `excesses_after`, and nearly always leaves only one that could be the best.
pub type Screen {
  above: [F32; minutes_per_day] = [0.0; minutes_per_day],  // The total load, less the level.
  sums: List<F32> = [],                                    // A row of partial sums for each choice.
  halves: List<F32> = [],
  pub readonly contenders: List<Size> = [],
}

pub fn Screen.new() -> Screen { Screen {} }

// This has to be called again whenever the total changes.
pub simd fn Screen.set(edit self, total: Load, level: Int) {
  simd512.enable()
  for minute in 0..minutes_per_day { @above[minute] = F32(total[minute] - level) }
}

// Leaves `contenders` with every choice that has the least excess, and perhaps others, in order. It
// leaves out a repeat unless that's the current choice, since the earlier one would win their tie.
pub simd fn Screen.run(edit self, offered: Curves, current: Size) {
  simd512.enable()
  @contenders.clear()
  if not offered.repeats[1..].has(false) {
    @contenders.push(0)
    if current != 0 { @contenders.push(current) }
    return
  }

  size = offered.choices.round_up(offered.per_word).round_up(width)
  @sums.grow_to(size * width, 0.0)
  @halves.grow_to(size * width / 2, 0.0)

  // With a literal, each copy of the loop has its shifts and masks as constants.
  edit sums = @sums[..size * width]
  match offered.per_word {
    1 => offered.sum_squares(@above, current, 1, edit sums)
    2 => offered.sum_squares(@above, current, 2, edit sums)
    3 => offered.sum_squares(@above, current, 3, edit sums)
    else => offered.sum_squares(@above, current, 4, edit sums)
  }

  add_pairs(sums, edit @halves[..8 * size])
  add_pairs(@halves[..8 * size], edit sums[..4 * size])
  add_pairs(sums[..4 * size], edit @halves[..2 * size])
  add_pairs(@halves[..2 * size], edit sums[..size])
  sums[offered.choices..size].fill(F32.infinity())

  var least = [F32.infinity(); width]
  for first in 0..size by width {
    for k in 0..width {
      least[k] = if sums[first + k] < least[k] { sums[first + k] } else { least[k] }
    }
  }

  var lowest = F32.infinity()
  for estimate in least {
    lowest = if estimate < lowest { estimate } else { lowest }
  }

  limit = offered.doubt_above(lowest)
  for first in 0..size by width {
    var found: u64 = masks.bitmask_x16(k => sums[first + k] <= limit)
    while found != 0 {
      choice = first + masks.first_set_bit(found)
      if choice == current or not offered.repeats[choice] { @contenders.push(choice) }
      found = masks.clear_first_set_bit(found)
    }
  }
}

// Returns the highest estimate that the best choice could have, if the lowest is `lowest`.
//
// Let u be 2^-24, and F the group's full watts. A minute's `over` is rounded three times, so it's
// off by at most u(3 over + 2F), and its square goes through at most 94 additions. The square root
// of an estimate is therefore off by at most 50u of itself, plus 2uF times the root of 1,440. Two
// estimates take twice that, which is 100u and 152uF, and this allows 128u and 256uF.
fn Curves.doubt_above(self, lowest: F32) -> F32 {
  root = (F64(lowest).sqrt() + F64(@houses * @unit_watts) / 65_536.0) * (1.0 + 1.0 / 131_072.0)
  F32(root * root)
}

inline fn add_pairs(items: [F32], edit sums: [F32]) {
  require items.size == 2 * sums.size

  for at in 0..sums.size { sums[at] = items[2 * at] + items[2 * at + 1] }
}

// Gives each choice a row of `sums`, with a lane for each minute of a block.
inline fn Curves.sum_squares(
  self,
  above: [F32; minutes_per_day],
  current: Size,
  per_word: PerWord,
  edit sums: [F32],
) {
  watts = F32(@unit_watts)
  held = field_of(current, per_word)
  sums[..width].fill(0.0)
  var started: Size = 1
  for block in 0..blocks {
    // Blocks in which no choice could pass the level add nothing.
    highest = F32(@highest[block])
    is_near = masks.bitmask_x32(k => watts.mul_add(highest, above[block * span + k]) > 0.0)
    if is_near == 0 { continue }
    counts = @read(block, held)
    var others = [F32(0); span]
    for k in 0..span {
      others[k] = (-watts).mul_add(F32(counts[k]), above[block * span + k])
    }

    if masks.bitmask_x32(k => watts.mul_add(highest, others[k]) > 0.0) == 0 { continue }

    packs = @packs[@starts[block]..@starts[block + 1]]
    copy_first_row(edit sums, started, packs.size * per_word)
    started = packs.size * per_word
    edit rows = sums[..started * width]
    for at, words in packs {
      @packs.prefetch(@starts[block] + at + 24)
      for j in 0..per_word {
        // A count is left where it is in its word, and the watts are scaled down to match.
        field = field_of(j, per_word)
        scaled = watts / F32(1 << field.shift)
        first = (at * per_word + j) * width
        var row = [F32(0); width]
        for k in 0..width { row[k] = rows[first + k] }
        for start in 0..span by width {
          for k in 0..width {
            count = F32(words[start + k] & (field.mask << field.shift))
            over = larger(scaled.mul_add(count, others[start + k]), 0.0)
            row[k] = over.mul_add(over, row[k])
          }
        }

        for k in 0..width { rows[first + k] = row[k] }
      }
    }
  }

  copy_first_row(edit sums, started, @choices)
}

// Choices that haven't been raised have the same sums as the first.
inline fn copy_first_row(edit sums: [F32], from: Size, to: Size) {
  var first = [F32(0); width]
  for k in 0..width { first[k] = sums[k] }
  for row in from..to {
    for k in 0..width { sums[row * width + k] = first[k] }
  }
}
