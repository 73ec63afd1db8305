// The load curves of one group's choices, packed small. A group's units all draw the same watts, so
// a curve is kept as counts of running units, in as few bits as the group needs. Until a choice is
// raised it has the usual curve, which is the first, so that part of it isn't kept.
//
// The day is cut into blocks, and all the choices' counts for a block lie together.
part shaving

import masks
import cpu/simd512
import ./day { minutes_per_day }
import ./fast_step { Row, larger, width }
import ./group { Group }
import ./load { Load }
import ./scenario { HouseCount, UnitWatts }

// A block has a minute for each lane of a vector.
const blocks = minutes_per_day / width

type Block = Int where 0 <= it < blocks

// A word for each of a block's minutes, which holds the counts of one or more choices in a row.
type Pack = [u32; width]
type PerWord = Int where 1 <= it <= 4

pub type Curves {
  pub readonly choices: Size,
  houses: HouseCount,
  unit_watts: UnitWatts,
  per_word: PerWord,
  raised: [u16; blocks],      // The choices that have to be kept in each block, counting the first.
  starts: [u32; blocks + 1],  // Where each block's packs begin.
  packs: List<Pack>,
  highest: [u32; blocks] = [0; blocks],  // No count in the block is above this.
}

// Makes curves with no load. `raises` has the minute when each choice after the first is raised.
pub fn Curves.new(members: Group, raises: [Int]) -> Curves {
  require raises.is_sorted()

  per_word = min(32 / u32(members.size).bit_width(), 4)
  var raised = [u16(0); blocks], starts = [u32(0); blocks + 1]
  for block in 0..blocks {
    kept = 1 + raises.partition_point(minute => minute < (block + 1) * width)
    raised[block] = u16(kept)
    starts[block + 1] = starts[block] + u32(kept.ceil_div(per_word))
  }

  Curves {
    choices: raises.size + 1,
    houses: members.size,
    unit_watts: members.unit_watts,
    per_word,
    raised,
    starts,
    packs: List.filled(starts[blocks], [0; width]),
  }
}

// Where a choice's count is in its word.
data Field { pack: Size, shift: Shift, mask: u32 }
type Shift = Int where 0 <= it < 32

inline fn field_of(choice: Size, per_word: PerWord) -> Field {
  bits = 32 / per_word
  Field { pack: choice / per_word, shift: choice % per_word * bits, mask: u32((1 << bits) - 1) }
}

inline fn Curves.read(self, block: Block, field: Field) -> Pack {
  pack = @starts[block] + field.pack
  (at, shift) = if pack < @starts[block + 1] {
    (pack, field.shift)
  } else {
    (Int(@starts[block]), 0)
  }

  words = @packs[at]
  var counts = [u32(0); width]
  for k in 0..width { counts[k] = (words[k] >> shift) & field.mask }
  counts
}

// Adds some of the group's houses. `count(choice, minute)` is how many of them run, and is asked
// for choice 0 in place of one that hasn't been raised. No house may be added twice.
pub inline fn Curves.add_houses(edit self, raises: [Int], count: fn(Size, Int) -> u16) {
  for block in 0..blocks {
    var highest: u16 = 0
    for choice in 0..Int(@raised[block]).round_up(@per_word) {
      field = field_of(choice, @per_word)
      raise = if 0 < choice < @choices { raises[choice - 1] } else { minutes_per_day }
      edit words = @packs[@starts[block] + field.pack]
      for k in 0..width {
        minute = block * width + k
        running = count(if minute < raise { 0 } else { choice }, minute)
        words[k] += u32(running) << field.shift
        highest = max(highest, running)
      }
    }

    @highest[block] += highest
  }
}

// Adds the curves of a part of the group.
pub simd fn Curves.add_part(edit self, part: Curves) {
  require part.raised == @raised

  simd512.enable()
  for block in 0..blocks {
    for choice in 0..Int(@raised[block]).round_up(@per_word) {
      counts = part.read(block, field_of(choice, part.per_word))
      field = field_of(choice, @per_word)
      edit words = @packs[@starts[block] + field.pack]
      for k in 0..width { words[k] += counts[k] << field.shift }
    }

    @highest[block] += part.highest[block]
  }
}

// Adds a choice's watts to `total`, or takes them away if `sign` is -1.
pub simd fn Curves.add_to(self, edit total: [Int], choice: Size, sign: i8 = 1) {
  require choice < @choices, total.size == minutes_per_day

  simd512.enable()
  field = field_of(choice, @per_word)
  watts: Int = sign * @unit_watts
  for block in 0..blocks {
    counts = @read(block, field)
    for k in 0..width { total[block * width + k] += watts * counts[k] }
  }
}

pub fn Curves.load(self, choice: Size) -> Load {
  var curve = load.zero()
  @add_to(edit curve, choice)
  curve
}
