// Reads the operator's file, which is CSV with a line for each server.
import csv
import unicode
import ./refusal { Invalid, Problem }
import ./row { Amps, Phase, Rack, Reading, Server }

const columns: [Str] = ["rack", "server", "amps", "phase", "fixed"]

// One line of the file.
data Entry { rack: Text, server: Server }

// Each rack is there once, with just the servers that are listed for it, and none is left out.
spec fn are_racks_of(racks: [Rack], entries: [Entry]) -> Bool {
  (every entry in entries {
    any rack in racks { rack.name == entry.rack }
  })
    and (every at, rack in racks {
      every earlier in 0..at { racks[earlier].name != rack.name }
    })
    and every rack in racks {
      rack.servers.size > 0
        and rack.servers
          == entries.filter(entry => entry.rack == rack.name).map(entry => entry.server)
    }
}

// Returns the racks in the order that the file first names them.
pub fn parse(text: Str) -> List<Rack> {
  claim if succeeds {
    read_entries(text) returns entries and are_racks_of(result, entries)
  }

  claim if succeeds { row.has_distinct_names(result) }

  // No rack is there under two spellings.
  claim if succeeds {
    every at, rack in result {
      every earlier in 0..at {
        rack_key(row.printed(result[earlier].name)) != rack_key(row.printed(rack.name))
      }
    }
  }

  listed = read_entries(text)
  racks = racks_of(listed)
  proof names_stay_distinct(racks, listed)
  racks
}

fn racks_of(entries: [Entry]) -> List<Rack> {
  claim are_racks_of(result, entries)

  groups = entries.group_by(entry => entry.rack)
  groups.entry_list()
    .map(group => Rack { name: group.key, servers: group.value.map(entry => entry.server) })
}

spec fn are_told_apart(a: Entry, b: Entry) -> Bool {
  if a.rack == b.rack {
    appearance(row.printed(a.server.name)) != appearance(row.printed(b.server.name))
  } else {
    rack_key(row.printed(a.rack)) != rack_key(row.printed(b.rack))
  }
}

spec fn are_distinct(entries: [Entry]) -> Bool {
  every at, entry in entries {
    every earlier in 0..at { are_told_apart(entries[earlier], entry) }
  }
}

proof fn names_stay_distinct(racks: [Rack], entries: [Entry]) {
  require are_racks_of(racks, entries), are_distinct(entries)
  claim row.has_distinct_names(racks)

  // Without this step, the proof needs a long search.
  prove every rack in racks { row.has_distinct_servers(rack) } by {
    servers_stay_distinct(rack, entries)
  }
}

proof fn servers_stay_distinct(rack: Rack, entries: [Entry]) {
  spec own = entries.filter(entry => entry.rack == rack.name)

  require are_distinct(entries), rack.servers == own.map(entry => entry.server)

  claim row.has_distinct_servers(rack)

  // Entries of one rack can only be told apart by their servers' names.
  prove are_distinct(own) and every entry in own { entry.rack == rack.name }
}

fn read_entries(text: Str) -> List<Entry> {
  claim if succeeds { are_distinct(result) }

  // There's an entry for each line but the header and empty ones, and no CR hides another line.
  claim if succeeds {
    result.size == text.lines().count(line => not line.is_empty()) - 1
      and every line in text.lines() { not line.has('\r') }
  }

  lines = text.lines()
  first = lines.find_where(line => not line.is_empty())
    else fail Invalid { line: 1, problem: :missing_column }
  header = read_header(lines[first], first + 1)

  var entries = List<Entry>(), names = Names {}
  for at in first + 1..lines.size {
    invariant entries.size == lines[..at].count(line => not line.is_empty()) - 1
    invariant every line in lines[..at] { not line.has('\r') }
    invariant are_distinct(entries) and every entry in entries { names.has(entry) }

    if lines[at].is_empty() { continue }
    record = Record(header, lines[at], at + 1)
    rack = record.cell("rack")
    server = parse_server(record)
    if appearance(rack).is_empty() or appearance(server.name).is_empty() {
      fail record.invalid(:blank_name)
    }

    if names.add(rack, server.name) is some(problem) { fail record.invalid(problem) }
    entries.push(Entry { rack, server })
  }

  if entries.is_empty() { fail Invalid { line: first + 1, problem: :no_servers } }
  entries
}

// CSV lets a quoted cell have line breaks, but two stray quotes, such as ditto marks, would then
// hide the servers between them. So each line is read by itself.
fn split_cells(text: Str, line: Size) -> List<Text> {
  claim if succeeds { not text.has('\r') }

  // A CR is refused wherever it is. Quotes come in pairs, even doubled ones, so after an odd number
  // of them it's inside a quoted cell, where it's a line break as an LF would be.
  if text.find('\r') is some(at) {
    if text[..at].count("\"") % 2 == 1 { fail Invalid { line, problem: :open_quote } }
    fail Invalid { line, problem: :bad_csv(:bare_cr) }
  }

  var reader = csv.reader_with_blank_lines(text, ',')
  _ = reader.next() catch e {
    if e.kind is :unclosed_quote { fail Invalid { line, problem: :open_quote } }
    fail Invalid { line, problem: :bad_csv(e.kind) }
  }

  reader.row.map(cell => cell.trim())
}

// Returns the columns' names.
fn read_header(text: Str, line: Size) -> List<Text> {
  claim if succeeds { not text.has('\r') }

  header = split_cells(text, line).map(name => name.lower_ascii())
  named = header.filter(name => not name.is_empty())
  if Set.of(named).size < named.size { fail Invalid { line, problem: :bad_csv(:duplicate_column) } }
  if columns.any(column => not header.has(column)) {
    fail Invalid { line, problem: :missing_column }
  }

  header
}

// A server's line, with a cell for each column of the header.
type Record { header: [Text], cells: List<Text>, line: Size }

fn Record.new(header: [Text], text: Str, line: Size) -> Record {
  claim if succeeds { not text.has('\r') }

  cells = split_cells(text, line)
  if cells.size != header.size { fail Invalid { line, problem: :bad_csv(:wrong_cell_count) } }
  Record { header, cells, line }
}

fn Record.cell(self, column: Str) -> Text {
  @cells[@header.find(column) else panic("the header has every column")]
}

fn Record.invalid(self, problem: Problem) -> Invalid { Invalid { line: @line, problem } }

// What a person sees of a text, which leaves out invisible characters, the kind and number of
// spaces, and how an accent is encoded.
fn appearance(text: Str) -> Text {
  visible = unicode.split_where(text, char => unicode.is_default_ignorable(char)).join("")
  unicode.nfc(unicode.words(visible).join(" "))
}

// All the spellings of a rack's name have the same key, in any case. Turkish pairs ı with I and i
// with İ, so those four count as one letter.
fn rack_key(printed: Str) -> Text {
  unicode.name_key(unicode.upper(appearance(printed))).replace("i\u{307}", "i")
}

// The names that the file has used so far, a rack's under its key, and a server's under the way
// that it looks.
type Names { racks: Map<Text, Text> = Map(), servers: Map<(Text, Text), Text> = Map() }

spec fn Names.has(self, entry: Entry) -> Bool {
  @racks.get(rack_key(row.printed(entry.rack))) == entry.rack
    and @servers.has((entry.rack, appearance(row.printed(entry.server.name))))
}

// The electrician finds a server by its printed names, so those mustn't fit any other.
fn Names.add(edit self, rack: Str, server: Str) -> Problem? {
  first = @racks.get_or_insert(rack_key(row.printed(rack)), rack)
  if first != rack {
    looks_alike = appearance(row.printed(first)) == appearance(row.printed(rack))
    return if looks_alike { :look_alike } else { :rack_case }
  }

  earlier = try @servers.put((rack, appearance(row.printed(server))), server)
  if earlier == server { :repeated_server } else { :look_alike }
}

fn parse_server(record: Record) -> Server {
  amps = Amps.read(record.cell("amps")) else fail record.invalid(:bad_amps)
  draw = Reading.of(amps) else fail record.invalid(:bad_amps)
  phase = Phase.from_name(record.cell("phase").lower_ascii()) else fail record.invalid(:bad_phase)

  // A blank is refused, since a guess could move a server that has to stay.
  is_fixed = match record.cell("fixed").lower_ascii() {
    "yes" => true
    "no" => false
    else => fail record.invalid(:bad_fixed)
  }

  Server { name: record.cell("server"), draw, phase, is_fixed }
}
