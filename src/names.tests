import random
import ./inventory { parse }
import ./random_rows { any_of }
import ./refusal { Invalid }
import ./samples { header }

test "names that the report couldn't tell apart are refused" {
  lines = each(
    "r1,db\t1,5,A,yes\nr1,\"db\u{b}1\",5,A,no",
    "r1,db\u{fffd},5,A,yes\nr1,db\u{200f},5,A,no",
    "r\t1,db,5,A,yes\n\"r\u{b}1\",db,5,A,no",
    "r\t1,db,5,A,yes\n\"r\u{b}1\",web,5,A,no",
  )
  expect parse(header + lines) fails Invalid { line: 3, problem: :look_alike }
}

test "so is a name that passes for a fixed server's by a character that can't be seen" {
  name = each("caf\u{e9}\u{200b}", "caf\u{e9}\u{a0}", "cafe\u{301}")
  expect parse("{header}r1,caf\u{e9},5,A,yes\nr1,{name},5,A,no") fails Invalid {
    line: 3,
    problem: :look_alike,
  }
}

test "servers in different racks may look alike" {
  expect parse("{header}r1,db\t1,5,A,yes\nr2,\"db\u{b}1\",5,A,no").size == 2
}

// What a copy from a web page or another system can add to a name, without showing.
const unseen: [Str] = [
  "\u{ad}",
  "\u{34f}",
  "\u{200b}",
  "\u{200d}",
  "\u{2060}",
  "\u{fe0f}",
  "\u{feff}",
]

const spaces: [Str] = [" ", "\u{a0}", "\u{2009}", "\u{202f}", "\u{3000}"]

// Another spelling of the name, which a person would read as the same.
fn respelled(edit rng: random.Rng, name: Str) -> Text {
  var spelling = any_of(edit rng, spaces).repeat(rng.below(2))
  for char in name.chars {
    spelling.add(match char {
      ' ' => any_of(edit rng, spaces).repeat(1 + rng.below(2))
      'é' => any_of(edit rng, ["\u{e9}", "e\u{301}"])
      else => "{char}"
    })

    if rng.below(4) == 0 { spelling.add(any_of(edit rng, unseen)) }
  }

  spelling + any_of(edit rng, spaces).repeat(rng.below(2))
}

test "names are accepted just when a person could read them and tell them apart" (seed: u64) {
  var rng = random.new(seed)
  names: [Str] = ["", "café 1", "Café 1", "cafe 1", "café1", "café l"]
  first = any_of(edit rng, names)
  second = any_of(edit rng, names)
  one = respelled(edit rng, first)
  other = respelled(edit rng, second)

  as_servers = "{header}r1,{one},5,A,yes\nr1,{other},5,A,no"
  as_racks = "{header}{one},db,5,A,yes\n{other},db,5,A,no"
  file = each(as_servers, as_racks)
  is_one_rack = file == as_racks and first.lower_ascii() == second.lower_ascii()
  if first == second or is_one_rack or first.is_empty() or second.is_empty() {
    expect parse(file) fails Invalid {
      problem: :blank_name | :repeated_server | :look_alike | :rack_case,
      ..,
    }
  } else {
    expect parse(file).sum(rack => rack.servers.size) == 2
  }
}

test "a rack's second spelling is refused at its first line, and another rack isn't" (seed: u64) {
  var rng = random.new(seed), lines = List<Text>(), first_spellings = Map<Int, Text>()

  // Each list has one rack's name in several cases.
  racks: List<List<Text>> = [
    ["r1", "R1"],
    ["café 1", "Café 1", "CAFÉ 1"],
    ["cafe 1", "CAFE 1"],
    ["straße", "STRASSE", "STRAẞE"],
    ["οδος", "ΟΔΟΣ", "Οδοσ"],
    ["ışık", "Işık", "IŞIK"],
    ["ipek", "İpek", "IPEK"],
  ]

  for line in 2..12 {
    rack = rng.below(racks.size)
    var spelling = respelled(edit rng, racks[rack][rng.below(racks[rack].size)])
    first: Text = first_spellings.get_or_insert(rack, spelling)
    if rng.below(2) == 0 { spelling = first }
    lines.push("{spelling},s{line},5,A,no\n")
    if spelling.trim() != first.trim() {
      lines.push(lines[lines.size - 1].replace(",s", ",t"))
      expect parse(header + lines.join("")) fails Invalid {
        line,
        problem: :look_alike | :rack_case,
      }

      return
    }

    expect parse(header + lines.join("")).size == first_spellings.size
  }
}

test "any letter's other case makes a second spelling of a rack, but another server" {
  for code in 0..0x20000 {
    letter = Char.of(u32(code)) else continue
    name = "{letter}"
    for other in [unicode.upper(name), unicode.lower(name), "{unicode.title_char(letter)}"] {
      if appearance(other) == appearance(name) { continue }
      expect parse("{header}{name},a,5,A,no\n{other},b,5,A,no") fails Invalid {
        line: 3,
        problem: :rack_case,
      }

      expect parse("{header}r1,{name},5,A,no\nr1,{other},5,A,no")[0].servers.size == 2
    }
  }
}
