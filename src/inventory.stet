// Reads the operator's file, which is CSV with a line for each server.
import csv
import unicode
import ./row { Amps, Phase, Rack, Reading, Server }

const columns: [Str] = ["rack", "server", "amps", "phase", "fixed"]

pub data Invalid { line: Int, problem: Problem }

pub table Problem | message: LogLine {
  missing_column  | "the first line has to name the columns rack, server, amps, phase and fixed"
  no_servers      | "there are no servers"
  blank_name      | "the rack and the server each need a name"
  bad_amps        | "amps has to be a number from 0 to 1000000, with at most 3 decimal places"
  bad_phase       | "phase has to be A, B or C"
  bad_fixed       | "fixed has to be yes or no"
  repeated_server | "this rack already has a server of that name"
  look_alike      | "a name differs from an earlier one only in ways that can't be seen"
  hidden_line     | "a quote isn't closed until a later line, and seems to hide a server's line"
}

Invalid is Shown {
  fn text(self) -> LogLine { "line {@line}: {@problem.message}" }
}

// One line of the file.
data Entry { rack: Text, server: Server }

// Each rack is there once, with just the servers that are listed for it, and none is left out.
spec fn are_racks_of(racks: [Rack], entries: [Entry]) -> Bool {
  (every entry in entries {
    any rack in racks { rack.name == entry.rack }
  })
    and (every at, rack in racks {
      every earlier in 0..at { racks[earlier].name != rack.name }
    })
    and every rack in racks {
      rack.servers.size > 0
        and rack.servers
          == entries.filter(entry => entry.rack == rack.name).map(entry => entry.server)
    }
}

// Returns the racks in the order that the file first names them.
pub fn parse(text: Str) -> List<Rack> {
  claim if succeeds {
    read_entries(text) returns entries and are_racks_of(result, entries)
  }

  claim if succeeds { row.has_distinct_names(result) }

  listed = read_entries(text)
  racks = racks_of(listed)
  proof names_stay_distinct(racks, listed)
  racks
}

fn racks_of(entries: [Entry]) -> List<Rack> {
  claim are_racks_of(result, entries)

  groups = entries.group_by(entry => entry.rack)
  groups.entry_list()
    .map(group => Rack { name: group.key, servers: group.value.map(entry => entry.server) })
}

spec fn are_told_apart(a: Entry, b: Entry) -> Bool {
  if a.rack == b.rack {
    appearance(row.printed(a.server.name)) != appearance(row.printed(b.server.name))
  } else {
    appearance(row.printed(a.rack)) != appearance(row.printed(b.rack))
  }
}

spec fn are_distinct(entries: [Entry]) -> Bool {
  every at, entry in entries {
    every earlier in 0..at { are_told_apart(entries[earlier], entry) }
  }
}

proof fn names_stay_distinct(racks: [Rack], entries: [Entry]) {
  require are_racks_of(racks, entries), are_distinct(entries)
  claim row.has_distinct_names(racks)

  // Without this step, the proof needs a long search.
  prove every rack in racks { row.has_distinct_servers(rack) } by {
    servers_stay_distinct(rack, entries)
  }
}

proof fn servers_stay_distinct(rack: Rack, entries: [Entry]) {
  spec own = entries.filter(entry => entry.rack == rack.name)

  require are_distinct(entries), rack.servers == own.map(entry => entry.server)

  claim row.has_distinct_servers(rack)

  // Entries of one rack can only be told apart by their servers' names.
  prove are_distinct(own) and every entry in own { entry.rack == rack.name }
}

fn read_entries(text: Str) -> List<Entry> {
  claim if succeeds { are_distinct(result) }

  // There's an entry for each line but the header and empty ones, and no CR hides another line.
  claim if succeeds {
    result.size == text.lines().count(line => not line.is_empty()) - 1
      and every line in text.lines() { not line.has('\r') }
  }

  // It reads to the end of the file, and each line that it reads gives one entry.
  claim if succeeds {
    last next_line returned false and result.size == next_line.calls.size - 1
  }

  var lines = csv.named_reader(text, ',')
  if header_hides_a_line(lines.names) { fail invalid(lines, :hidden_line) }
  lines.rename_columns(name => name.trim().lower_ascii())
  if columns.any(column => not lines.names.has(column)) { fail invalid(lines, :missing_column) }

  var entries = List<Entry>(), names = Names {}
  while next_line(edit lines) {
    invariant entries.size == next_line.calls.size
    invariant every entry in entries { names.has(entry) }

    if hides_a_line(lines.row) { fail invalid(lines, :hidden_line) }
    rack = cell(lines, "rack")
    server = parse_server(lines)
    if appearance(rack).is_empty() or appearance(server.name).is_empty() {
      fail invalid(lines, :blank_name)
    }

    if names.add(rack, server.name) is some(problem) { fail invalid(lines, problem) }
    entries.push(Entry { rack, server })
  }

  if entries.is_empty() { fail invalid(lines, :no_servers) }
  entries
}

// The claims count these calls, since the reader's own also take in the header.
fn next_line(edit lines: csv.Reader) -> Bool { lines.next() }

const cell_ends = ascii_set(",\n")

// Two stray quotes, such as ditto marks, make one cell of all that's between them, and that's valid
// CSV. Unlike a note of several lines, it brings in a whole line's commas, and a second phase.
fn hides_a_line(cells: [Text]) -> Bool {
  spans_lines(cells)
    and cells.sum(text => text.count(",")) >= cells.size - 1
    and phases_in(cells) > 1
}

// Commas prove nothing here, since a line that runs on from the header adds to its columns.
fn header_hides_a_line(names: [Text]) -> Bool { spans_lines(names) and phases_in(names) > 0 }

fn spans_lines(cells: [Text]) -> Bool { cells.any(text => text.has('\n')) }

fn phases_in(cells: [Text]) -> Int {
  cells.join(",").split_in(cell_ends).count(part => phase_of(part.trim()) is not none)
}

// What a person sees of a text, which leaves out invisible characters, the kind and number of
// spaces, and how an accent is encoded.
fn appearance(text: Str) -> Text {
  visible = unicode.split_where(text, char => unicode.is_default_ignorable(char)).join("")
  unicode.nfc(unicode.words(visible).join(" "))
}

// The names that the file has used so far, each under the way that it looks.
type Names { racks: Map<Text, Text> = Map(), servers: Map<(Text, Text), Text> = Map() }

spec fn Names.has(self, entry: Entry) -> Bool {
  @racks.get(appearance(row.printed(entry.rack))) == entry.rack
    and @servers.has((entry.rack, appearance(row.printed(entry.server.name))))
}

// The electrician finds a server by its printed names, so those mustn't fit any other.
fn Names.add(edit self, rack: Str, server: Str) -> Problem? {
  if @racks.get_or_insert(appearance(row.printed(rack)), rack) != rack { return :look_alike }
  earlier = try @servers.put((rack, appearance(row.printed(server))), server)
  if earlier == server { :repeated_server } else { :look_alike }
}

fn parse_server(lines: csv.Reader) -> Server {
  amps = Amps.read(cell(lines, "amps")) else fail invalid(lines, :bad_amps)
  draw = Reading.of(amps) else fail invalid(lines, :bad_amps)
  phase = phase_of(cell(lines, "phase")) else fail invalid(lines, :bad_phase)

  // A blank is refused, since a guess could move a server that has to stay.
  is_fixed = match cell(lines, "fixed").lower_ascii() {
    "yes" => true
    "no" => false
    else => fail invalid(lines, :bad_fixed)
  }

  Server { name: cell(lines, "server"), draw, phase, is_fixed }
}

fn phase_of(text: Str) -> Phase? { Phase.from_name(text.lower_ascii()) }

fn cell(lines: csv.Reader, column: Str) -> Text {
  (lines.get(column) else panic("the header has every column")).trim()
}

fn invalid(lines: csv.Reader, problem: Problem) -> Invalid { Invalid { line: lines.line, problem } }
