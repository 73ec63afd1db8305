// Works out exactly what moving a group from its current choice to another does to the total load.
part of curves

// Returns the day's highest load after the move.
pub simd fn Curves.apply_move(self, edit total: Load, current: Size, choice: Size) -> Int {
  simd512.enable()
  (from, to) = (field_of(current, @per_word), field_of(choice, @per_word))
  var peaks = [0; span]
  for block in 0..blocks {
    watts = @after_move(total, block, from, to)
    for k in 0..span { total[block * span + k] = watts[k] }
    for k in 0..span { peaks[k] = max(peaks[k], watts[k]) }
  }

  peaks.max() else panic("a block has minutes")
}

// The day's highest load after the move, and a minute that has it.
pub simd fn Curves.peak_after(self, total: Load, current: Size, choice: Size) -> (Int, Minute) {
  simd512.enable()
  (from, to) = (field_of(current, @per_word), field_of(choice, @per_word))
  var peaks = [0; span], peak_blocks = [0; span]
  for block in 0..blocks {
    watts = @after_move(total, block, from, to)
    for k in 0..span {
      peak_blocks[k] = if watts[k] > peaks[k] { block } else { peak_blocks[k] }
    }

    for k in 0..span { peaks[k] = max(peaks[k], watts[k]) }
  }

  k = peaks.find_max_by(watts => watts) else panic("a block has minutes")
  (peaks[k], peak_blocks[k] * span + k)
}

// One minute's load after the move.
pub fn Curves.load_after(self, total: Load, current: Size, choice: Size, minute: Minute) -> Int {
  (from, to) = (field_of(current, @per_word), field_of(choice, @per_word))
  @after_move(total, minute / span, from, to)[minute % span]
}

// For each of the choices, the sum of the squares of the watts above `level` after a move to it.
// Unlike the peak, that rewards a move that lowers one of two equal humps. Its rounding, and so its
// order of adding, breaks ties.
pub simd fn Curves.excesses_after(
  self,
  total: Load,
  current: Size,
  choices: [Size],
  level: Int,
) -> List<F64> {
  require choices.is_sorted()

  simd512.enable()
  (held, usual) = (field_of(current, @per_word), field_of(0, @per_word))
  fields = choices.map(choice => field_of(choice, @per_word))
  watts = F64(@unit_watts)

  // A choice shares the usual curve's sums until it's raised, and then gets a row of its own.
  var usual_sums = [0.0; width], rows = List<[F64; width]>()
  rows.reserve(choices.size)
  for block in 0..blocks {
    counts = @read(block, held)
    var others = [0.0; span]
    for k in 0..span {
      others[k] = F64(total[block * span + k]) - F64(level) - watts * F64(counts[k])
    }

    // Blocks in which no choice could pass the level add nothing.
    highest = watts * F64(@highest[block])
    if masks.bitmask_x32(k => others[k] + highest > 0.0) == 0 { continue }

    packs = @starts[block + 1] - @starts[block]
    while rows.size < fields.size and fields[rows.size].pack < packs { rows.push(usual_sums) }
    for at in 0..rows.size {
      rows[at] = add_excess(rows[at], others, watts, @read(block, fields[at]))
    }

    usual_sums = add_excess(usual_sums, others, watts, @read(block, usual))
  }

  rows.grow_to(choices.size, usual_sums)
  rows.map(sums => sums.sum())
}

inline fn add_excess(
  take sums: [F64; width],
  others: [F64; span],
  watts: F64,
  counts: Pack,
) -> [F64; width] {
  for start in 0..span by width {
    for k in 0..width {
      over = others[start + k] + watts * F64(counts[start + k])
      sums[k] += if over > 0.0 { over * over } else { 0.0 }
    }
  }

  sums
}

inline fn Curves.after_move(
  self,
  total: Load,
  block: Block,
  from: Field,
  to: Field,
) -> [Int; span] {
  (before, after) = (@read(block, from), @read(block, to))
  var watts = [0; span]
  for k in 0..span {
    watts[k] = total[block * span + k] + @unit_watts * (Int(after[k]) - Int(before[k]))
  }

  watts
}
