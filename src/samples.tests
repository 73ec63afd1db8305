// Scenarios that several modules' tests use.
import random
import ./scenario { HouseType, Scenario }

const austin: Str = embed "../examples/austin.json"

// The example, cut down to ten houses and eight release times, after a raise at 13:00 or later.
pub fn street_json() -> Text {
  austin
    .replace(`"count": 4000`, `"count": 4`)
    .replace(`"count": 2000`, `"count": 2`)
    .replace("11:00", "13:00")
    .replace(`"smallest_group": 250`, `"smallest_group": 2, "step_minutes": 60`)
}

pub fn street() -> Scenario {
  scenario.parse(street_json()) catch e { panic("{e}") }
}

pub fn ranch() -> HouseType { street().houses[0] }

// These are from Unicode's own lists: White_Space, and then Bidi_Control and the other controls.
const white_space = "\t\n\u{b}\u{c}\r \u{85}\u{a0}\u{1680}\u{2000}\u{2001}\u{2002}\u{2003}\u{2004}"
  + "\u{2005}\u{2006}\u{2007}\u{2008}\u{2009}\u{200a}\u{2028}\u{2029}\u{202f}\u{205f}\u{3000}"

const unseen = [
  (0x61c, 0x61c),
  (0x200e, 0x200f),
  (0x202a, 0x202e),
  (0x2066, 0x2069),
  (0x00, 0x08),
  (0x0e, 0x1f),
  (0x7f, 0x84),
  (0x86, 0x9f),
]

// The name with other white space for each space, and perhaps at its ends, and with marks of
// direction and control characters strewn through it.
pub fn respelled(name: Str, edit rng: random.Rng) -> Text {
  spaces = white_space.char_list()
  var out = ""
  for character in "{" ".repeat(rng.below(2))}{name}{" ".repeat(rng.below(2))}".chars {
    if character == ' ' {
      for _ in 0..=rng.below(2) { out.push_char(spaces[rng.below(spaces.size)]) }
    } else {
      out.push_char(character)
    }

    if rng.below(4) == 0 {
      (first, last) = unseen[rng.below(unseen.size)]
      out.push_char(Char.of(u32(first + rng.below(last - first + 1))) else panic("it's a Char"))
    }
  }

  out
}
