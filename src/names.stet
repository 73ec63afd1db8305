// The rule for the names of types of house. A schedule says whom an order is for by name alone, so
// whoever reads one has to be able to tell every name from the others.
import unicode

pub type TypeName = Text
  where not as_read(it).is_empty(),
    "can't be blank, as the schedule says whom an order is for by name"

// They have to read differently in a file of orders, which has them as they are, and in the report.
pub fn are_distinct(names: [Text]) -> Bool {
  Set.of(names.map(name => as_read(name))).size == names.size
    and Set.of(names.map(name => as_read(in_report(name)))).size == names.size
}

// What's left of a name for someone who reads it. Any run of white space is one space, and case,
// other control characters and invisible ones, such as marks of direction, don't count.
pub fn as_read(name: Str) -> Text {
  var visible = ""
  for character in name.chars {
    is_unseen = unicode.category(character) is :control or unicode.is_default_ignorable(character)
    if character.is_space() or not is_unseen { visible.push_char(character) }
  }

  unicode.name_key(unicode.words(visible).join(" "))
}

// The name as the report prints it. Three marks of direction that are common in Hebrew and Arabic
// are left out, and whatever else could disturb a table, such as a tab or an escape, is U+FFFD.
pub fn in_report(name: Str) -> Text {
  var printed = ""
  for character in name.chars {
    if character is '\u{200e}' | '\u{200f}' | '\u{61c}' { continue }
    printed.push_char(if character.is_unsafe_to_print() { '\u{fffd}' } else { character })
  }

  printed
}
