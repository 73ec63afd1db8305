test "a name in the report is what its table would make of it, and the table then leaves it alone" {
  // Every control character and mark of direction is in the first plane.
  for first in 0..0x1_0000 by 0x100 {
    var name = ""
    for code in first..first + 0x100 {
      if Char.of(u32(code)) is some(character) { name.push_char(character) }
    }

    for cell in [name, in_report(name)] {
      expect unicode.format_table([[cell]], [:left]) == "{in_report(name)}\n"
    }
  }
}
