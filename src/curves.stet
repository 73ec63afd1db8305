// The load curves of one group's choices, packed small. A group's units all draw the same watts, so
// a curve is kept as counts of running units, in as few bits as the group needs. Until a choice is
// raised it has the usual curve, which is the first, so that part of it isn't kept.
//
// The day is cut into blocks, and all the choices' counts for a block lie together.
part shaving

import masks
import cpu/simd512
import ./day { minutes_per_day }
import ./fast_step { Row, larger, width }
import ./group { Group }
import ./load { Load }
import ./scenario { HouseCount, UnitWatts }

// The minutes in a block, which fill a whole number of vectors.
const span = 2 * width
const blocks = minutes_per_day / span

type Block = Int where 0 <= it < blocks

// A word for each of a block's minutes, which holds the counts of one or more choices in a row.
type Pack = [u32; span]
type PerWord = Int where 1 <= it <= 4

pub type Curves {
  pub readonly choices: Size,
  houses: HouseCount,
  unit_watts: UnitWatts,
  per_word: PerWord,
  starts: [u32; blocks + 1],  // Where each block's packs begin.
  packs: List<Pack>,
  highest: [u32; blocks] = [0; blocks],  // No count in the block is above this.
}

// Makes curves with no load. `raises` has the minute when each choice after the first is raised.
pub fn Curves.new(members: Group, raises: [Int]) -> Curves {
  require raises.is_sorted()

  per_word = min(32 / u32(members.size).bit_width(), 4)
  var starts = [u32(0); blocks + 1]
  for block in 0..blocks {
    kept = 1 + raises.partition_point(minute => minute < (block + 1) * span)
    starts[block + 1] = starts[block] + u32(kept.ceil_div(per_word))
  }

  Curves {
    choices: raises.size + 1,
    houses: members.size,
    unit_watts: members.unit_watts,
    per_word,
    starts,
    packs: List.filled(starts[blocks], [0; span]),
  }
}

// Where a choice's count is in its word.
data Field { pack: Size, shift: Shift, mask: u32 }
type Shift = Int where 0 <= it < 32

inline fn field_of(choice: Size, per_word: PerWord) -> Field {
  bits = 32 / per_word
  Field { pack: choice / per_word, shift: choice % per_word * bits, mask: u32((1 << bits) - 1) }
}

inline fn Curves.read(self, block: Block, field: Field) -> Pack {
  pack = @starts[block] + field.pack
  (at, shift) = if pack < @starts[block + 1] {
    (pack, field.shift)
  } else {
    (Int(@starts[block]), 0)
  }

  words = @packs[at]
  var counts = [u32(0); span]
  for k in 0..span { counts[k] = (words[k] >> shift) & field.mask }
  counts
}

// Adds some of the group's houses. `count(choice, minute)` is how many of them run, and has to be
// the same as choice 0's until that choice is raised.
pub inline fn Curves.add_houses(edit self, count: fn(Size, Int) -> u16) {
  for block in 0..blocks {
    var highest: u32 = 0
    @add_block(block, choice => {
      var counts = [u32(0); span]
      for k in 0..span { counts[k] = count(choice, block * span + k) }
      for running in counts { highest = max(highest, running) }
      counts
    })

    @highest[block] += highest
  }
}

// Adds the curves of a part of the group, whose choices have the same raises.
pub simd fn Curves.add_part(edit self, part: Curves) {
  require part.choices == @choices

  simd512.enable()
  fields = List.filled_by(@choices, choice => field_of(choice, part.per_word))
  for block in 0..blocks {
    @add_block(block, choice => part.read(block, fields[choice]))
    @highest[block] += part.highest[block]
  }
}

// No house may be added twice, or a count could spill into the next one in its word.
inline fn Curves.add_block(edit self, block: Block, counts_of: fn(Size) -> Pack) {
  (choices, per_word) = (@choices, @per_word)
  bits = 32 / per_word
  for at, edit words in @packs[@starts[block]..@starts[block + 1]] {
    for j in 0..per_word {
      choice = at * per_word + j
      counts = counts_of(if choice < choices { choice } else { 0 })
      unit = u32(1 << (j * bits))
      for k in 0..span { words[k] += counts[k] * unit }
    }
  }
}

// Adds a choice's watts to `total`.
pub simd fn Curves.add_to(self, edit total: [Int], choice: Size) {
  require choice < @choices, total.size == minutes_per_day

  simd512.enable()
  field = field_of(choice, @per_word)
  watts: Int = @unit_watts
  for block in 0..blocks {
    counts = @read(block, field)
    for k in 0..span { total[block * span + k] += watts * counts[k] }
  }
}
