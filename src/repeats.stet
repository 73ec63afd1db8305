// Finds the choices that only repeat another's curve, so that the search needn't cost them.
part of curves

// A hold often changes nothing, or just what the one before it does. So each choice is only
// compared with the first and the previous one, and other repeats aren't found.
fn Curves.find_repeats(self) -> List<Bool> {
  List.filled_by(@choice_count, choice => {
    choice > 0 and (@are_same(choice, 0) or @are_same(choice, choice - 1))
  })
}

// No hold changes anything, as when the group agreed to no minutes.
inline fn Curves.are_all_alike(self) -> Bool { not @repeats[1..].has(false) }

// Any difference nearly always lasts until midnight, so this looks from there back.
simd fn Curves.are_same(self, choice: Size, other: Size) -> Bool {
  (one, another) = (field_of(choice, @per_word), field_of(other, @per_word))
  for block in reverse 0..blocks {
    if @read(block, one) != @read(block, another) { return false }
  }

  true
}
