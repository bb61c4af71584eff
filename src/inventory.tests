import random
import ./samples { reading }

const header = "rack,server,amps,phase,fixed\n"

test "servers are grouped by rack, in the file's order" {
  racks = parse("{header}r2,web,1.5,A,no\nr1,web,0,B,yes\nr2,db,12.125,C,no\n")
  expect racks.map(rack => rack.name).join(" ") == "r2 r1"
  expect racks[0].servers == [
    Server { name: "web", draw: 1.5, phase: :a, is_fixed: false },
    Server { name: "db", draw: 12.125, phase: :c, is_fixed: false },
  ]
  expect racks[1].servers == [Server { name: "web", draw: 0, phase: :b, is_fixed: true }]
}

test "a spreadsheet's export is read as it is" {
  racks = parse("\u{feff}Server, Rack ,Note,Fixed,Phase,Amps\r\n\"db, old\", r1 ,x,YES, b ,2\r\n")
  server = Server { name: "db, old", draw: 2, phase: :b, is_fixed: true }
  expect racks == [Rack { name: "r1", servers: [server] }]
}

test "a mistake is reported with its line" {
  (line, problem) = each(
    ("r1,,1,A,no", Problem.blank_name),
    (" ,db,1,A,no", Problem.blank_name),
    ("r1,db,,A,no", Problem.bad_amps),
    ("r1,db,-0.001,A,no", Problem.bad_amps),
    ("r1,db,1.0001,A,no", Problem.bad_amps),
    ("r1,db,1000000.001,A,no", Problem.bad_amps),
    ("r1,db,NaN,A,no", Problem.bad_amps),
    ("r1,db,1,AB,no", Problem.bad_phase),
    ("r1,db,1,A,", Problem.bad_fixed),
    ("r1,web ,1,B,no", Problem.repeated_server),
  )
  expect parse("{header}r1,web,1,A,no\n{line}\n") fails Invalid { line: 3, problem }
}

test "names that the report couldn't tell apart are refused" {
  lines = each(
    "r1,db\t1,5,A,yes\nr1,\"db\u{b}1\",5,A,no",
    "r1,db\u{fffd},5,A,yes\nr1,db\u{200f},5,A,no",
    "r\t1,db,5,A,yes\n\"r\u{b}1\",db,5,A,no",
    "r\t1,db,5,A,yes\n\"r\u{b}1\",web,5,A,no",
  )
  expect parse(header + lines) fails Invalid { line: 3, problem: :look_alike }
}

test "so is a name that passes for a fixed server's by a character that can't be seen" {
  name = each("caf\u{e9}\u{200b}", "caf\u{e9}\u{a0}", "cafe\u{301}")
  expect parse("{header}r1,caf\u{e9},5,A,yes\nr1,{name},5,A,no") fails Invalid {
    line: 3,
    problem: :look_alike,
  }
}

test "servers in different racks may look alike" {
  expect parse("{header}r1,db\t1,5,A,yes\nr2,\"db\u{b}1\",5,A,no").size == 2
}

test "a file needs every column, and a server" {
  expect parse("") fails Invalid { problem: :missing_column, .. }
  expect parse("rack,server,amps,phase\nr1,db,1,A\n") fails Invalid { problem: :missing_column, .. }
  expect parse(header) fails Invalid { problem: :no_servers, .. }
  expect parse("{header}r1,db,1,A\n") fails Invalid {
    line: 2,
    problem: :bad_csv(:wrong_cell_count),
  }
}

test "a damaged file is read or refused, without a panic" (position: u16, byte: u8) {
  var bytes = concat([header, "r1,web,1.5,A,no\nr2,\"db\",2,B,yes\n"])
  bytes[Int(position) % bytes.size] = byte
  text = bytes.utf8() else return
  racks = parse(text) catch _ { return }
  expect racks.all(rack => not rack.servers.is_empty())
}

// A line of a generated file. There are few names, so that racks interleave and share server names.
data Listed { rack: RackName, server: Name, milliamps: Milliamps, phase: Phase, is_fixed: Bool }
type RackName = Name where it != :plain  // It can't be in a file with its capital.
type Milliamps = Int where 0 <= it <= 1_000_000_000
type Listing = List<Listed> where it.size > 0

table Name | text: Str {
  plain    | "web"
  capital  | "Web"
  longer   | "web 1"
  quoted   | "\"db\", old"
  tabbed   | "a\tb"
  accented | "é"
  column   | "rack"
}

fn in_any_case(edit rng: random.Rng, word: Str) -> Text {
  if rng.below(2) == 0 { word.upper_ascii() } else { word.lower_ascii() }
}

// Writes the cells in the given order, with any padding, quoting and line ending.
fn csv_line(edit rng: random.Rng, cells: [Text], order: [Int]) -> Text {
  var written = List<Text>()
  for at in order {
    padded = " ".repeat(rng.below(2)) + cells[at] + " ".repeat(rng.below(2))
    is_quoted = padded.has('"') or rng.below(3) == 0
    written.push(if is_quoted { "\"{padded.replace("\"", "\"\"")}\"" } else { padded })
  }

  written.join(",") + (rng.choice(["\n", "\r\n", "\n\n"]) else panic("there are endings"))
}

fn file_of(listing: [Listed], seed: u64) -> Text {
  var rng = random.new(seed), order: List<Int> = [0, 1, 2, 3, 4, 5], names = List<Text>()
  rng.shuffle(edit order)
  for name in "rack server amps phase fixed note".words() {
    names.push(in_any_case(edit rng, name))
  }

  var file = csv_line(edit rng, names, order)
  for listed in listing {
    amps = "{listed.milliamps / 1000}.{(listed.milliamps % 1000).zero_pad(3)}"
    cells: List<Text> = [
      listed.rack.text,
      listed.server.text,
      if rng.below(2) == 0 { amps } else { amps.without_trailing_zeros() },
      in_any_case(edit rng, listed.phase.label),
      in_any_case(edit rng, if listed.is_fixed { "yes" } else { "no" }),
      "7",
    ]
    file.add(csv_line(edit rng, cells, order))
  }

  if rng.below(2) == 0 { file } else { file.trim_end() }
}

test "every line of a valid file becomes one server, in its own rack" (
  listing: Listing,
  seed: u64,
) {
  var valid = List<Listed>(), expected = List<Rack>()
  for listed in listing {
    if valid.any(other => other.rack == listed.rack and other.server == listed.server) { continue }
    valid.push(listed)
    if not expected.any(rack => rack.name == listed.rack.text) {
      expected.push(Rack { name: listed.rack.text, servers: [] })
    }

    edit rack =
      expected.first_where(each => each.name == listed.rack.text) else panic("it was added")
    rack.servers.push(Server {
      name: listed.server.text,
      draw: reading(listed.milliamps),
      phase: listed.phase,
      is_fixed: listed.is_fixed,
    })
  }

  expect parse(file_of(valid, seed)) == expected
  if valid.size < listing.size {
    expect parse(file_of(listing, seed)) fails Invalid { problem: :repeated_server, .. }
  }
}

test "two ditto marks can't hide a server's line" {
  file = "rack,server,amps,phase,fixed,note\nr1,a,5,A,no,new\nr1,b,5,B,no,\"\nr1,c,500,C,no,\"\n"
  expect parse(file) fails Invalid { line: 3, problem: :open_quote }
}

test "nor can a quote that's left open in the header" {
  lines = each(
    "\"\nr1,a,5,A,no,2U\"\nr1,b,5,A,no,2U",
    "\"note\nr1\",a,5,A,no,2U\nr1,b,5,A,no,\"2U\nr1\",c,5,A,no,2U",
  )
  expect parse("rack,server,amps,phase,fixed,{lines}") fails Invalid {
    line: 1,
    problem: :open_quote,
  }
}

test "a note may have many commas, but it can't have several lines, and nor can a heading" {
  start = "rack,server,amps,phase,fixed,note\nr1,db,5,A,no,"
  expect parse("{start}\"a,b,c,d,e,f\"\n").size == 1

  note = each("feed:\nB", "two feeds, A,\nand B", "fans, disks, cards,\nrails, cables, lid")
  expect parse("{start}\"{note}\"\n") fails Invalid { line: 2, problem: :open_quote }
  expect parse("rack,server,amps,phase,fixed,\"last\nnote\"\nr1,db,5,A,no,\n") fails Invalid {
    line: 1,
    problem: :open_quote,
  }
}

test "a mistake in the CSV itself is reported with its line, counting empty ones" {
  (lines, kind) = each(
    ("\n\nrack,server,amps,phase,fixed, Rack", csv.ErrorKind.duplicate_column),
    ("{header}\nr1,db,1,A,no,", csv.ErrorKind.wrong_cell_count),
    ("{header}\nr1,19\" db,1,A,no", csv.ErrorKind.bare_quote),
    ("{header}\nr1,\"19\" db,1,A,no", csv.ErrorKind.text_after_quote),
    ("{header}\nr1,db,1,A,no\rr1,web,1,A,no", csv.ErrorKind.bare_cr),
  )
  expect parse(lines) fails Invalid { line: 3, problem: :bad_csv(kind) }
}

// A cell as someone might type it, who doesn't know that quotes mean something in CSV.
fn carelessly_typed(edit rng: random.Rng, cell: Str) -> Text {
  match rng.below(12) {
    0 => "\""
    1 => "\"{cell}"
    2 => "{cell}\""
    else => cell
  }
}

test "whatever quotes stray into a file, it's refused or has a server for each line" (seed: u64) {
  var rng = random.new(seed), order: List<Int> = [0, 1, 2, 3, 4, 5]
  for _ in 0..200 {
    rng.shuffle(edit order)
    count = 1 + rng.below(3)
    var file = ""
    for line in 0..=count {
      cells = if line == 0 { "rack server amps phase fixed note" } else { "r1 s{line} 5 A no 2U" }
      for position, column in order {
        cell = cells.words().list()[column]
        is_free_text = column == 5 or (line > 0 and column <= 1)
        file.add(if is_free_text { carelessly_typed(edit rng, cell) } else { cell })
        file.add(if position == 5 { "\n" } else { "," })
      }
    }

    racks = parse(file) catch _ { continue }
    expect racks.sum(rack => rack.servers.size) == count
  }
}

test "a quote that runs past its line's end is refused there, whatever follows" (seed: u64) {
  var rng = random.new(seed)
  var lines: List<Text> = ["rack,server,amps,phase,fixed,note"]
  for at in 0..rng.below(4) {
    lines.push(any_of(edit rng, ["", "r1,s{at},5,A,no,", "\"r1\",s{at},5,A,no,\"19\"\", A\""]))
  }

  // It may open in any cell of any line, even the header.
  at = rng.below(lines.size + 1)
  opening =
    any_of(edit rng, ["", "\"r1\",", "r1,db,5,A,no,"]) + "\"" + any_of(edit rng, ["", "a\"\""])
  var file = lines[..at].map(line => line + any_of(edit rng, ["\n", "\r\n"])).join("") + opening
  file.add(each("\n", "\r\n", "\r"))
  for _ in 0..rng.below(6) {
    file.add(any_of(edit rng, ["\"", "\"\n", "\n", "\r", ",", "r1,web,30,A,no", "see the log"]))
  }

  expect parse(file) fails Invalid { line: at + 1, problem: :open_quote }
}

// What a copy from a web page or another system can add to a name, without showing.
const unseen: [Str] = [
  "\u{ad}",
  "\u{34f}",
  "\u{200b}",
  "\u{200d}",
  "\u{2060}",
  "\u{fe0f}",
  "\u{feff}",
]

const spaces: [Str] = [" ", "\u{a0}", "\u{2009}", "\u{202f}", "\u{3000}"]

fn any_of(edit rng: random.Rng, choices: [Str]) -> Text {
  rng.choice(choices) else panic("there are choices")
}

// Another spelling of the name, which a person would read as the same.
fn respelled(edit rng: random.Rng, name: Str) -> Text {
  var spelling = any_of(edit rng, spaces).repeat(rng.below(2))
  for char in name.chars {
    spelling.add(match char {
      ' ' => any_of(edit rng, spaces).repeat(1 + rng.below(2))
      'é' => any_of(edit rng, ["\u{e9}", "e\u{301}"])
      else => "{char}"
    })

    if rng.below(4) == 0 { spelling.add(any_of(edit rng, unseen)) }
  }

  spelling + any_of(edit rng, spaces).repeat(rng.below(2))
}

test "names are accepted just when a person could read them and tell them apart" (seed: u64) {
  var rng = random.new(seed)
  names: [Str] = ["", "café 1", "Café 1", "cafe 1", "café1", "café l"]
  first = any_of(edit rng, names)
  second = any_of(edit rng, names)
  one = respelled(edit rng, first)
  other = respelled(edit rng, second)

  as_servers = "{header}r1,{one},5,A,yes\nr1,{other},5,A,no"
  as_racks = "{header}{one},db,5,A,yes\n{other},db,5,A,no"
  file = each(as_servers, as_racks)
  is_one_rack = file == as_racks and first.lower_ascii() == second.lower_ascii()
  if first == second or is_one_rack or first.is_empty() or second.is_empty() {
    expect parse(file) fails Invalid {
      problem: :blank_name | :repeated_server | :look_alike | :rack_case,
      ..,
    }
  } else {
    expect parse(file).sum(rack => rack.servers.size) == 2
  }
}

test "a rack's second spelling is refused at its first line, and another rack isn't" (seed: u64) {
  var rng = random.new(seed), lines = List<Text>(), first_spellings = Map<Int, Text>()

  // Each list has one rack's name in several cases.
  racks: List<List<Text>> = [
    ["r1", "R1"],
    ["café 1", "Café 1", "CAFÉ 1"],
    ["cafe 1", "CAFE 1"],
    ["straße", "STRASSE", "STRAẞE"],
    ["οδος", "ΟΔΟΣ", "Οδοσ"],
    ["ışık", "Işık", "IŞIK"],
    ["ipek", "İpek", "IPEK"],
  ]

  for line in 2..12 {
    rack = rng.below(racks.size)
    var spelling = respelled(edit rng, racks[rack][rng.below(racks[rack].size)])
    first: Text = first_spellings.get_or_insert(rack, spelling)
    if rng.below(2) == 0 { spelling = first }
    lines.push("{spelling},s{line},5,A,no\n")
    if spelling.trim() != first.trim() {
      lines.push(lines[lines.size - 1].replace(",s", ",t"))
      expect parse(header + lines.join("")) fails Invalid {
        line,
        problem: :look_alike | :rack_case,
      }

      return
    }

    expect parse(header + lines.join("")).size == first_spellings.size
  }
}

test "any letter's other case makes a second spelling of a rack, but another server" {
  for code in 0..0x20000 {
    letter = Char.of(u32(code)) else continue
    name = "{letter}"
    for other in [unicode.upper(name), unicode.lower(name), "{unicode.title_char(letter)}"] {
      if appearance(other) == appearance(name) { continue }
      expect parse("{header}{name},a,5,A,no\n{other},b,5,A,no") fails Invalid {
        line: 3,
        problem: :rack_case,
      }

      expect parse("{header}r1,{name},5,A,no\nr1,{other},5,A,no")[0].servers.size == 2
    }
  }
}
