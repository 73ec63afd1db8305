// The load curves of one group's choices, packed small. A group's units all draw the same watts, so
// a curve is kept as counts of running units, in as few bits as the group needs. Until a choice is
// raised it has the usual curve, which is the first, so that part of it isn't kept.
//
// The day is cut into blocks, and all the choices' counts for a block lie together.
part moves, repeats, screen, proofs/curves

import masks
import cpu/simd512
import ./counts { Counts }
import ./day { Minute, minutes_per_day }
import ./fast_step { larger, width }
import ./group { Group }
import ./load { Load }
import ./scenario { HouseCount, UnitWatts }

// The minutes in a block, which fill a whole number of vectors.
const span = 2 * width
const blocks = minutes_per_day / span

type Block = Int where 0 <= it < blocks

// A word for each of a block's minutes, which holds the counts of one or more choices in a row.
type Pack = [u32; span]
type PerWord = Int where 1 <= it <= 4

pub type Curves {
  pub readonly choice_count: Size,
  pub readonly raises: ProofOnly<List<Int>>,  // When each choice after the first is raised.
  pub readonly houses: HouseCount,
  pub readonly unit_watts: UnitWatts,
  per_word: PerWord,
  starts: [u32; blocks + 1],  // Where each block's packs begin.
  packs: List<Pack>,
  highest: [u32; blocks] = [0; blocks],  // No count in the block is above this.
  repeats: List<Bool>,                   // Whether each choice has the first or previous curve.
}
  claim @choice_count == @raises.size + 1 and @houses <= field_of(0, @per_word).mask
  claim @starts[blocks] == @packs.size
  claim every later in 0..=blocks {
    every block in 0..later { @starts[block] < @starts[later] }
  }
  claim every block in 0..blocks {
    keeps_raised(@raises, block, @starts[block + 1] - @starts[block], @per_word)
  }

// That many packs have room for each choice that's raised before the block ends.
spec fn keeps_raised(raises: [Int], block: Int, packs: Int, per_word: PerWord) -> Bool {
  every choice in 1..=raises.size {
    if raises[choice - 1] < (block + 1) * span { choice / per_word < packs }
  }
}

// How many of the group's units run in a minute, under a choice.
pub spec fn Curves.count(self, choice: Int, minute: Int) -> Int {
  if choice < 0 or minute < 0 or minute >= minutes_per_day { return 0 }
  count_among(@packs_of(minute / span), @per_word, choice, minute % span)
}

spec fn Curves.packs_of(self, block: Block) -> [Pack] { @packs[@starts[block]..@starts[block + 1]] }

// A choice's count, among a block's packs.
spec fn count_among(packs: [Pack], per_word: PerWord, choice: Int, k: Int) -> Int {
  require packs.size > 0, choice >= 0, 0 <= k < span

  if choice / per_word < packs.size {
    count_in(packs[choice / per_word][k], choice % per_word, per_word)
  } else {
    count_in(packs[0][k], 0, per_word)
  }
}

// One of the counts in a word.
spec fn count_in(word: u32, place: Int, per_word: PerWord) -> Int {
  require 0 <= place < per_word
  claim result >= 0

  field = field_of(place, per_word)
  (word >> field.first_bit) & field.mask
}

// Each choice has the first one's counts until it's raised.
pub spec fn branches_off(raises: [Int], count: fn(Size, Int) -> Int) -> Bool {
  every choice in 1..=raises.size {
    every minute in 0..minutes_per_day {
      if minute < raises[choice - 1] { count(choice, minute) == count(0, minute) }
    }
  }
}

// Makes curves with no load. `raises` has the minute when each choice after the first is raised.
pub fn Curves.new(members: Group, raises: [Int]) -> Curves {
  require raises.is_sorted()
  claim result.raises == raises
  claim result.houses == members.size and result.unit_watts == members.unit_watts
  claim every choice in 0..result.choice_count {
    every minute in 0..minutes_per_day { result.count(choice, minute) == 0 }
  }

  per_word = per_word_for(members.size)
  var starts = [u32(0); blocks + 1]
  for block in 0..blocks {
    // Each block so far has at least one pack.
    invariant every later in 0..=block {
      every done in 0..later { starts[done] < starts[later] }
    }

    invariant every done in 0..block {
      keeps_raised(raises, done, starts[done + 1] - starts[done], per_word)
    }

    kept = 1 + raises.partition_point(minute => minute < (block + 1) * span)
    prove every choice in 1..=raises.size {
      if raises[choice - 1] < (block + 1) * span { choice < kept }
    }

    starts[block + 1] = starts[block] + u32(kept.ceil_div(per_word))
  }

  Curves {
    choice_count: raises.size + 1,
    raises: proof_only(raises),
    houses: members.size,
    unit_watts: members.unit_watts,
    per_word,
    starts,
    packs: List.filled(starts[blocks], [0; span]),
    repeats: List.filled_by(raises.size + 1, choice => choice > 0),
  }
}

fn per_word_for(houses: HouseCount) -> PerWord {
  claim houses <= field_of(0, result).mask

  min(32 / u32(houses).bit_width(), 4)
}

// Where a choice's count is in its word.
data Field { pack: Size, first_bit: BitPosition, mask: u32 }
type BitPosition = Int where 0 <= it < 32

inline fn field_of(choice: Size, per_word: PerWord) -> Field {
  bits = 32 / per_word
  Field { pack: choice / per_word, first_bit: choice % per_word * bits, mask: u32((1 << bits) - 1) }
}

inline fn Curves.read(self, block: Block, field: Field) -> Pack {
  claim never panics
  claim every choice in 0..@choice_count {
    if field == field_of(choice, @per_word) {
      every k in 0..span { result[k] == @count(choice, block * span + k) }
    }
  }

  pack = @starts[block] + field.pack
  (at, first_bit) = if pack < @starts[block + 1] {
    (pack, field.first_bit)
  } else {
    (Int(@starts[block]), 0)
  }

  words = @packs[at]
  var counts = [u32(0); span]
  for k in 0..span { counts[k] = (words[k] >> first_bit) & field.mask }
  counts
}

// These are the same choices, for the same group.
pub spec fn Curves.is_like(self, other: Curves) -> Bool {
  @raises == other.raises and @houses == other.houses and @unit_watts == other.unit_watts
}

// Adds some of the group's houses.
pub simd fn Curves.add_houses(edit self, running: Counts) {
  require @choice_count <= running.stride
  proved require branches_off(@raises, (choice, minute) => running.count(choice, minute))
  proved require every choice in 0..@choice_count {
    every minute in 0..minutes_per_day {
      @count(choice, minute) + running.count(choice, minute) <= @houses
    }
  }

  claim @is_like(old self)
  claim every choice in 0..@choice_count {
    every minute in 0..minutes_per_day {
      @count(choice, minute) == (old self).count(choice, minute) + running.count(choice, minute)
    }
  }

  for block in 0..blocks {
    invariant every choice in 0..@choice_count {
      every minute in 0..minutes_per_day {
        @count(choice, minute)
          == (old self).count(choice, minute)
            + if minute < block * span { running.count(choice, minute) } else { 0 }
      }
    }

    spec before = self
    highest = @add_block(block, choice => gather(running, choice, block))
    prove every choice in 0..@choice_count {
      every minute in block * span..(block + 1) * span {
        @count(choice, minute) == before.count(choice, minute) + running.count(choice, minute)
      }
    }

    @highest[block] += highest
  }

  @repeats = @find_repeats()
}

inline fn gather(running: Counts, choice: Size, block: Block) -> Pack {
  require choice < running.stride
  claim never panics
  claim every k in 0..span { result[k] == running.count(choice, block * span + k) }

  var counts = [u32(0); span]
  if block * span < running.morning.size {
    for k in 0..span { counts[k] = running.at(choice, block * span + k) }
  } else {
    // Most counts come this way, where the loop has no branch and is several times as fast.
    for k in 0..span { counts[k] = running.after_morning(choice, block * span + k) }
  }

  counts
}

// Adds the curves of a part of the group.
pub simd fn Curves.add_part(edit self, part: Curves) {
  require part.choice_count == @choice_count
  proved require branches_off(@raises, (choice, minute) => part.count(choice, minute))
  proved require every choice in 0..@choice_count {
    every minute in 0..minutes_per_day {
      @count(choice, minute) + part.count(choice, minute) <= @houses
    }
  }

  claim @is_like(old self)
  claim every choice in 0..@choice_count {
    every minute in 0..minutes_per_day {
      @count(choice, minute) == (old self).count(choice, minute) + part.count(choice, minute)
    }
  }

  simd512.enable()
  fields = List.filled_by(@choice_count, choice => field_of(choice, part.per_word))
  for block in 0..blocks {
    invariant every choice in 0..@choice_count {
      every minute in 0..minutes_per_day {
        @count(choice, minute)
          == (old self).count(choice, minute)
            + if minute < block * span { part.count(choice, minute) } else { 0 }
      }
    }

    _ = @add_block(block, choice => part.read(block, fields[choice]))
    @highest[block] += part.highest[block]
  }

  @repeats = @find_repeats()
}

// The choice whose counts a block has for this one.
spec fn Curves.kept_as(self, block: Block, choice: Size) -> Size {
  claim result == choice or result == 0
  claim if result != choice and choice < @choice_count { @raises[choice - 1] >= (block + 1) * span }

  if choice / @per_word < @starts[block + 1] - @starts[block] { choice } else { 0 }
}

// Returns the highest count that was added.
inline fn Curves.add_block(edit self, block: Block, counts_of: fn(Size) -> Pack) -> u32 {
  // Otherwise a count could spill into the next one in its word.
  proved require every choice in 0..@choice_count {
    every k in 0..span {
      @count(choice, block * span + k) + counts_of(choice)[k] <= @houses
    }
  }

  claim @is_like(old self)
  claim every choice in 0..@choice_count {
    every minute in 0..minutes_per_day {
      @count(choice, minute)
        == (old self).count(choice, minute)
          + if minute / span == block {
            counts_of(@kept_as(block, choice))[minute % span]
          } else {
            0
          }
    }
  }

  highest = add_to_packs(
    edit @packs[@starts[block]..@starts[block + 1]],
    @choice_count,
    @per_word,
    counts_of,
  )
  prove every other in 0..blocks {
    other == block or @packs_of(other) == (old self).packs_of(other)
  }

  highest
}

inline fn add_to_packs(
  edit packs: [Pack],
  choice_count: Size,
  per_word: PerWord,
  counts_of: fn(Size) -> Pack,
) -> u32 {
  proved require packs.size > 0 and choice_count > 0
  proved require every choice in 0..choice_count {
    every k in 0..span {
      count_among(packs, per_word, choice, k) + counts_of(choice)[k] <= field_of(0, per_word).mask
    }
  }

  claim every choice in 0..choice_count {
    every k in 0..span {
      count_among(packs, per_word, choice, k)
        == count_among(old packs, per_word, choice, k)
          + counts_of(if choice / per_word < packs.size { choice } else { 0 })[k]
    }
  }

  var highest: u32 = 0
  for at in 0..packs.size {
    invariant every choice in 0..choice_count {
      if choice / per_word < at {
        every k in 0..span {
          count_in(packs[choice / per_word][k], choice % per_word, per_word)
            == count_in((old packs)[choice / per_word][k], choice % per_word, per_word)
              + counts_of(choice)[k]
        }
      }
    }

    highest =
      max(highest, add_to_pack(edit packs[at], at * per_word, choice_count, per_word, counts_of))
  }

  highest
}

// Adds the counts of the choices from `first` on. Any room after the last choice gets the first's.
inline fn add_to_pack(
  edit words: Pack,
  first: Size,
  choice_count: Size,
  per_word: PerWord,
  counts_of: fn(Size) -> Pack,
) -> u32 {
  spec used = min(per_word, choice_count - first)
  proved require every j in 0..used {
    every k in 0..span {
      count_in(words[k], j, per_word) + counts_of(first + j)[k] <= field_of(0, per_word).mask
    }
  }

  claim every j in 0..used {
    every k in 0..span {
      count_in(words[k], j, per_word)
        == count_in((old words)[k], j, per_word) + counts_of(first + j)[k]
    }
  }

  var highest: u32 = 0
  for j in 0..per_word {
    counts = counts_of(if first + j < choice_count { first + j } else { 0 })
    for running in counts { highest = max(highest, running) }
    add_counts(edit words, counts, j, per_word)
  }

  highest
}

inline fn add_counts(edit words: Pack, counts: Pack, place: Size, per_word: PerWord) {
  proved require place < per_word
  claim every k in 0..span {
    is_added((old words)[k], words[k], counts[k], place, per_word)
  }

  unit = u32(1 << (place * (32 / per_word)))
  for k in 0..span { words[k] += counts[k] * unit }
  prove every k in 0..span {
    is_added((old words)[k], words[k], counts[k], place, per_word)
  } by {
    adds_in_place((old words)[k], words[k], counts[k], place, per_word)
  }
}

// Adds a choice's watts to `total`.
pub simd fn Curves.add_to(self, edit total: [Int], choice: Size) {
  require choice < @choice_count, total.size == minutes_per_day
  claim every minute in 0..minutes_per_day {
    total[minute] == (old total)[minute] + @unit_watts * @count(choice, minute)
  }

  simd512.enable()
  field = field_of(choice, @per_word)
  watts: Int = @unit_watts
  for block in 0..blocks {
    invariant every minute in 0..minutes_per_day {
      total[minute]
        == (old total)[minute]
          + if minute < block * span { watts * @count(choice, minute) } else { 0 }
    }

    counts = @read(block, field)
    for k in 0..span { total[block * span + k] += watts * counts[k] }
  }
}
