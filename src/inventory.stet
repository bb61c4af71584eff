// Reads the operator's file, which is CSV with a line for each server.
import csv
import ./row { Amps, Phase, Rack, Reading, Server }

const columns: [Str] = ["rack", "server", "amps", "phase", "fixed"]

pub data Invalid { line: Int, problem: Problem }

pub table Problem | message: LogLine {
  missing_column  | "the first line has to name the columns rack, server, amps, phase and fixed"
  no_servers      | "there are no servers"
  blank_name      | "the rack and the server each need a name"
  bad_amps        | "amps has to be a number from 0 to 1000000, with at most 3 decimal places"
  bad_phase       | "phase has to be A, B or C"
  bad_fixed       | "fixed has to be yes or no"
  repeated_server | "this rack already has a server of that name"
  look_alike      | "a name differs from an earlier one only in characters that can't be printed"
}

Invalid is Shown {
  fn text(self) -> LogLine { "line {@line}: {@problem.message}" }
}

// Returns the racks in the order that the file first names them.
pub fn parse(text: Str) -> List<Rack> {
  var lines = csv.named_reader(text, ',')
  lines.rename_columns(name => name.trim().lower_ascii())
  if columns.any(column => not lines.names.has(column)) { fail invalid(lines, :missing_column) }

  var racks = Map<Text, Rack>(), names = Names {}
  while lines.next() {
    name = cell(lines, "rack")
    server = parse_server(lines)
    if name.is_empty() or server.name.is_empty() { fail invalid(lines, :blank_name) }
    if names.add(name, server.name) is some(problem) { fail invalid(lines, problem) }
    racks.get_or_insert(name, Rack { name, servers: [] }).servers.push(server)
  }

  if racks.is_empty() { fail invalid(lines, :no_servers) }
  racks.values()
}

// The names that the file has used so far, each under the way that it's printed.
type Names { racks: Map<Text, Text> = Map(), servers: Map<(Text, Text), Text> = Map() }

// The electrician finds a server by its printed names, so those mustn't fit any other.
fn Names.add(edit self, rack: Str, server: Str) -> Problem? {
  if @racks.get_or_insert(row.printed(rack), rack) != rack { return :look_alike }
  earlier = try @servers.put((rack, row.printed(server)), server)
  if earlier == server { :repeated_server } else { :look_alike }
}

fn parse_server(lines: csv.Reader) -> Server {
  amps = Amps.read(cell(lines, "amps")) else fail invalid(lines, :bad_amps)
  draw = Reading.of(amps) else fail invalid(lines, :bad_amps)
  phase = Phase.from_name(cell(lines, "phase").lower_ascii()) else fail invalid(lines, :bad_phase)

  // A blank is refused, since a guess could move a server that has to stay.
  is_fixed = match cell(lines, "fixed").lower_ascii() {
    "yes" => true
    "no" => false
    else => fail invalid(lines, :bad_fixed)
  }

  Server { name: cell(lines, "server"), draw, phase, is_fixed }
}

fn cell(lines: csv.Reader, column: Str) -> Text {
  (lines.get(column) else panic("the header has every column")).trim()
}

fn invalid(lines: csv.Reader, problem: Problem) -> Invalid { Invalid { line: lines.line, problem } }
