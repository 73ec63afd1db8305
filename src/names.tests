// Which names a scenario may have, and which type a row of orders names.
import json
import random
import server/scenarios { CommandResult, run_command }
import ./group
import ./main { run_replay, with_tool }
import ./order_file { understood }
import ./report { sample_plan }
import ./samples { header_line, village }
import ./scenario { refusal }
import ./schedule

// These are from Unicode's own lists: White_Space, and then Bidi_Control and the other controls.
const white_space = "\t\n\u{b}\u{c}\r \u{85}\u{a0}\u{1680}\u{2000}\u{2001}\u{2002}\u{2003}\u{2004}"
  + "\u{2005}\u{2006}\u{2007}\u{2008}\u{2009}\u{200a}\u{2028}\u{2029}\u{202f}\u{205f}\u{3000}"

const unseen = [
  (0x61c, 0x61c),
  (0x200e, 0x200f),
  (0x202a, 0x202e),
  (0x2066, 0x2069),
  (0x00, 0x08),
  (0x0e, 0x1f),
  (0x7f, 0x84),
  (0x86, 0x9f),
]

// The name with other white space for each space, and perhaps at its ends, and with marks of
// direction and control characters strewn through it.
fn respelled(name: Str, edit rng: random.Rng) -> Text {
  spaces = white_space.char_list()
  var out = ""
  for character in "{" ".repeat(rng.below(2))}{name}{" ".repeat(rng.below(2))}".chars {
    if character == ' ' {
      for _ in 0..=rng.below(2) { out.push_char(spaces[rng.below(spaces.size)]) }
    } else {
      out.push_char(character)
    }

    if rng.below(4) == 0 {
      (first, last) = unseen[rng.below(unseen.size)]
      out.push_char(Char.of(u32(first + rng.below(last - first + 1))) else panic("it's a Char"))
    }
  }

  out
}

// Each has how it reads in a file of orders, how it looks in the report, and some names that do so.
const look_alikes: List<(Text, Text, List<Text>)> = [
  ("ranch", "ranch", ["ranch", "ranch ", "ranch\u{a0}", "ran\u{200b}ch", "\u{200e}ranch"]),
  ("ranch 2", "ranch 2", ["ranch 2", "ranch\u{a0}2", "ranch \u{200b}2"]),
  ("ranch 2", "ranch?2", ["ranch\t2", "ranch\n2"]),
  ("ranch2", "ranch2", ["ranch2"]),
  ("ranch2", "ranch?2", ["ranch\u{202e}2", "ranch\u{1b}2"]),
  ("ranch?2", "ranch?2", ["ranch\u{fffd}2"]),
  ("café", "café", ["caf\u{e9}", "cafe\u{301}"]),
  ("cafe", "cafe", ["cafe"]),
  ("", "", ["", " ", "\u{200b}"]),
]

test "two types of house can't share a name" with scenarios {
  with_tool(() => {
    expect run_command("", input: samples.street_json().replace("apartment", "1970s ranch"))
      == CommandResult {
        exit_code: 1,
        stderr: "rebound: \"houses\": each type needs its own name, for the schedule to tell them apart\n",
      }
  })
}

test "two types of house can't have names that read the same" with scenarios {
  var given = village()
  given.houses[1].name = "renamed"
  name = each(`apartment\t`, `apartment\u202c`, `1970s\tranch`, `\u2068apart\u0001ment\u2069\u202c`)
  with_tool(() => {
    expect run_command("--orders", input: json.encode(given).replace("renamed", name))
      == CommandResult {
        exit_code: 1,
        stderr: "rebound: \"houses\": each type needs its own name, for the schedule to tell them apart\n",
      }
  })
}

test "a tab and an escape, which the report prints alike, can't tell two types apart"
    with scenarios {
  input = samples.street_json()
    .replace("1970s ranch", `ranch\t2`)
    .replace("new two-story", `ranch\u001b2`)
  with_tool(() => {
    result = run_command("", input: input)
    expect result.exit_code == 1 and result.stdout == "" and result.stderr.contains("its own name")
  })
}

test "a type whose name reads as nothing is refused" with scenarios {
  name = each("", ` \u200b\t`, `\u0001\u202c`)
  with_tool(() => {
    expect run_command("", input: samples.street_json().replace("1970s ranch", name))
      == CommandResult {
        exit_code: 1,
        stderr: "rebound: \"houses[0].name\": can't be blank, as the schedule says whom an order is for by name\n",
      }
  })
}

test "no spelling lets a type take another's name, or go without one" (seed: u32) {
  var rng = random.new(seed)
  for (name, reason) in [("1970s ranch", "its own name"), (" ", "can't be blank")] {
    expect refusal(`"apartment"`, json.encode(respelled(name, edit rng))).contains(reason)
  }
}

test "names that read differently are refused if the report prints them alike" {
  (spaced, other) = (each(`a\tb`, `a\u2029b`), each(`a\u0001b`, `a\u2068b`, `a\ufffdb`))
  input = samples.street_json().replace("new two-story", spaced).replace("apartment", other)
  expect scenario.parse(input) fails _
}

test "a schedule is printed just when its reader could tell every type from the others" (
  seed: u32,
) {
  var rng = random.new(seed), input = samples.street_json()
  var readings = Set<Text>(), looks = Set<Text>()
  for kind in samples.street().houses {
    (reading, look, names) = look_alikes[rng.below(look_alikes.size)]
    input = input.replace("\"{kind.name}\"", json.encode(names[rng.below(names.size)]))
    readings.add(reading)
    looks.add(look)
  }

  are_clear = readings.size == 3 and looks.size == 3 and not readings.has("")
  given = scenario.parse(input) catch _ {
    expect not are_clear
    return
  }

  // The first houses of each type get the same order, so only the name tells their rows apart.
  var plan = sample_plan(given)
  plan.chosen.orders = group.divide(given.houses, 2)
    .filter(members => members.first == 0)
    .map(members => schedule.hold_until(members, given.program, 14 * 60))
  rows = report.plan_text(given, plan)
    .lines()
    .filter(row => row.starts_with("13:00  14:00"))
    .map(row => "{row}")
  expect rows.size == 3 and Set.of(rows).size == 3
  expect are_clear
}

test "a name in the report is what its table would make of it, and the table then leaves it alone" {
  // Every control character and mark of direction is in the first plane.
  for first in 0..0x1_0000 by 0x100 {
    var name = ""
    for code in first..first + 0x100 {
      if Char.of(u32(code)) is some(character) { name.push_char(character) }
    }

    for cell in [name, in_report(name)] {
      expect unicode.format_table([[cell]], [:left]) == "{in_report(name)}\n"
    }
  }
}

test "names match whatever their case, spacing and invisible characters" {
  name = each("1970S RANCH", " 1970s \u{a0}ranch ", "1970s ran\u{200b}ch", `"1970s ranch"`)
  expect understood("{header_line}13:00,14:00,1,2,{name}", samples.street())
    == "13:00,14:00,1,2,1970s ranch\n"
}

test "a name's kind of spacing and marks of direction never change which type it names" (
  seed: u32,
) {
  var rng = random.new(seed), given = samples.street()
  spellings = ["big caf\u{e9}", "bigcafe\u{301}", "big ca f\u{e9}"]
  for kind, name in spellings {
    // The others are left plain, since the report could print two respelled names alike.
    for other, plain_name in spellings { given.houses[other].name = plain_name }
    given.houses[kind].name = respelled(name, edit rng)
    row = "13:00,14:00,1,2,\"{respelled(name, edit rng)}\""
    expect order_file.parse(header_line + row, given)[0].group.kind == kind
  }
}

test "a row's name matches with any white space or marks of direction" with scenarios {
  rows = "15:07,16:37,1,23,apartment\t\n"
    + "14:10,16:37,11,40,\"two-story,\n\"\"new\"\"\"\n"
    + "14:05,15:55,36,70,1970s\tranch\n"
    + "15:20,17:20,1,17,\u{202a}1970s\u{2028}ranch\u{202c}\n"
  stdout = """
    raise,release,first,last,type
    14:05,15:55,36,70,1970s ranch
    15:07,16:37,1,23,apartment
    14:10,16:37,11,40,"two-story, ""new""\"
    15:20,17:20,1,17,1970s ranch

    """
  expect run_replay("--orders", village(), header_line + rows)
    == CommandResult { exit_code: 0, stdout }
}
