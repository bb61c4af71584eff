import random
import ./refusal { Problem }
import ./samples { header, reading }

test "servers are grouped by rack, in the file's order" {
  racks = parse("{header}r2,web,1.5,A,no\nr1,web,0,B,yes\nr2,db,12.125,C,no\n")
  expect racks.map(rack => rack.name).join(" ") == "r2 r1"
  expect racks[0].servers == [
    Server { name: "web", draw: 1.5, phase: :a, is_fixed: false },
    Server { name: "db", draw: 12.125, phase: :c, is_fixed: false },
  ]
  expect racks[1].servers == [Server { name: "web", draw: 0, phase: :b, is_fixed: true }]
}

test "a spreadsheet's export is read as it is" {
  racks = parse("\u{feff}Server, Rack ,Note,Fixed,Phase,Amps\r\n\"db, old\", r1 ,x,YES, b ,2\r\n")
  server = Server { name: "db, old", draw: 2, phase: :b, is_fixed: true }
  expect racks == [Rack { name: "r1", servers: [server] }]
}

test "a mistake is reported with its line" {
  (line, problem) = each(
    ("r1,,1,A,no", Problem.blank_name),
    (" ,db,1,A,no", Problem.blank_name),
    ("r1,db,,A,no", Problem.bad_amps),
    ("r1,db,-0.001,A,no", Problem.bad_amps),
    ("r1,db,1.0001,A,no", Problem.bad_amps),
    ("r1,db,1000000.001,A,no", Problem.bad_amps),
    ("r1,db,NaN,A,no", Problem.bad_amps),
    ("r1,db,1,AB,no", Problem.bad_phase),
    ("r1,db,1,A,", Problem.bad_fixed),
    ("r1,web ,1,B,no", Problem.repeated_server),
  )
  expect parse("{header}r1,web,1,A,no\n{line}\n") fails Invalid { line: 3, problem }
}

test "a file needs every column, and a server" {
  expect parse("") fails Invalid { problem: :missing_column, .. }
  expect parse("rack,server,amps,phase\nr1,db,1,A\n") fails Invalid { problem: :missing_column, .. }
  expect parse(header) fails Invalid { problem: :no_servers, .. }
  expect parse("{header}r1,db,1,A\n") fails Invalid {
    line: 2,
    problem: :bad_csv(:wrong_cell_count),
  }
}

test "a damaged file is read or refused, without a panic" (position: u16, byte: u8) {
  var bytes = concat([header, "r1,web,1.5,A,no\nr2,\"db\",2,B,yes\n"])
  bytes[Int(position) % bytes.size] = byte
  text = bytes.utf8() else return
  racks = parse(text) catch _ { return }
  expect racks.all(rack => not rack.servers.is_empty())
}

// A line of a generated file. There are few names, so that racks interleave and share server names.
data Listed { rack: RackName, server: Name, milliamps: Milliamps, phase: Phase, is_fixed: Bool }
type RackName = Name where it != :plain  // It can't be in a file with its capital.
type Milliamps = Int where 0 <= it <= 1_000_000_000
type Listing = List<Listed> where it.size > 0

table Name | text: Str {
  plain    | "web"
  capital  | "Web"
  longer   | "web 1"
  quoted   | "\"db\", old"
  tabbed   | "a\tb"
  accented | "é"
  column   | "rack"
}

fn in_any_case(edit rng: random.Rng, word: Str) -> Text {
  if rng.below(2) == 0 { word.upper_ascii() } else { word.lower_ascii() }
}

// Writes the cells in the given order, with any padding, quoting and line ending.
fn csv_line(edit rng: random.Rng, cells: [Text], order: [Int]) -> Text {
  var written = List<Text>()
  for at in order {
    padded = " ".repeat(rng.below(2)) + cells[at] + " ".repeat(rng.below(2))
    is_quoted = padded.has('"') or rng.below(3) == 0
    written.push(if is_quoted { "\"{padded.replace("\"", "\"\"")}\"" } else { padded })
  }

  written.join(",") + (rng.choice(["\n", "\r\n", "\n\n"]) else panic("there are endings"))
}

fn file_of(listing: [Listed], seed: u64) -> Text {
  var rng = random.new(seed), order: List<Int> = [0, 1, 2, 3, 4, 5], names = List<Text>()
  rng.shuffle(edit order)
  for name in "rack server amps phase fixed note".words() {
    names.push(in_any_case(edit rng, name))
  }

  var file = csv_line(edit rng, names, order)
  for listed in listing {
    amps = "{listed.milliamps / 1000}.{(listed.milliamps % 1000).zero_pad(3)}"
    cells: List<Text> = [
      listed.rack.text,
      listed.server.text,
      if rng.below(2) == 0 { amps } else { amps.without_trailing_zeros() },
      in_any_case(edit rng, listed.phase.label),
      in_any_case(edit rng, if listed.is_fixed { "yes" } else { "no" }),
      "7",
    ]
    file.add(csv_line(edit rng, cells, order))
  }

  if rng.below(2) == 0 { file } else { file.trim_end() }
}

test "every line of a valid file becomes one server, in its own rack" (
  listing: Listing,
  seed: u64,
) {
  var valid = List<Listed>(), expected = List<Rack>()
  for listed in listing {
    if valid.any(other => other.rack == listed.rack and other.server == listed.server) { continue }
    valid.push(listed)
    if not expected.any(rack => rack.name == listed.rack.text) {
      expected.push(Rack { name: listed.rack.text, servers: [] })
    }

    edit rack =
      expected.first_where(each => each.name == listed.rack.text) else panic("it was added")
    rack.servers.push(Server {
      name: listed.server.text,
      draw: reading(listed.milliamps),
      phase: listed.phase,
      is_fixed: listed.is_fixed,
    })
  }

  expect parse(file_of(valid, seed)) == expected
  if valid.size < listing.size {
    expect parse(file_of(listing, seed)) fails Invalid { problem: :repeated_server, .. }
  }
}
