// Shows that the counts in a word can be added to one at a time.
part of curves

// The counts below `place` are as they were. If there was room, so are those above it, and it has
// gained `count`.
spec fn is_added(before: u32, after: u32, count: u32, place: Int, per_word: PerWord) -> Bool {
  require 0 <= place < per_word

  has_room = count_in(before, place, per_word) + count <= field_of(0, per_word).mask
  every i in 0..per_word {
    if i < place or has_room {
      count_in(after, i, per_word)
        == count_in(before, i, per_word) + if i == place { count } else { 0 }
    }
  }
}

proof fn adds_in_place(before: u32, after: u32, count: u32, place: Int, per_word: PerWord) {
  require 0 <= place < per_word, after == before + count * (1 << (place * (32 / per_word)))
  claim is_added(before, after, count, place, per_word) by {
    prove every i in 0..per_word {
      if i < place or count_in(before, place, per_word) + count <= field_of(0, per_word).mask {
        count_in(after, i, per_word)
          == count_in(before, i, per_word) + if i == place { count } else { 0 }
      }
    } by {
      cases place
      cases i  // With both places known, every shift is a constant.
    }
  }
}
