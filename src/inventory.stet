// Reads the operator's file, which is CSV with a line for each server.
import csv
import ./row { Amps, Phase, Rack, Reading, Server }

const columns: [Str] = ["rack", "server", "amps", "phase", "fixed"]

pub data Invalid { line: Int, problem: Problem }

pub table Problem | message: LogLine {
  missing_column  | "the first line has to name the columns rack, server, amps, phase and fixed"
  no_servers      | "there are no servers"
  blank_name      | "the rack and the server each need a name"
  bad_amps        | "amps has to be a number from 0 to 1000000, with at most 3 decimal places"
  bad_phase       | "phase has to be A, B or C"
  bad_fixed       | "fixed has to be yes or no"
  repeated_server | "this rack already has a server of that name"
}

Invalid is Shown {
  fn text(self) -> LogLine { "line {@line}: {@problem.message}" }
}

// Returns the racks in the order that the file first names them.
pub fn parse(text: Str) -> List<Rack> {
  var lines = csv.named_reader(text, ',')
  lines.rename_columns(name => name.trim().lower_ascii())
  if columns.any(column => not lines.names.has(column)) { fail invalid(lines, :missing_column) }

  var racks = Map<Text, Rack>(), seen = Set<(Text, Text)>()
  while lines.next() {
    name = cell(lines, "rack")
    server = parse_server(lines)
    if name.is_empty() or server.name.is_empty() { fail invalid(lines, :blank_name) }
    if not seen.add((name, server.name)) { fail invalid(lines, :repeated_server) }
    racks.get_or_insert(name, Rack { name, servers: [] }).servers.push(server)
  }

  if racks.is_empty() { fail invalid(lines, :no_servers) }
  racks.values()
}

fn parse_server(lines: csv.Reader) -> Server {
  amps = Amps.read(cell(lines, "amps")) else fail invalid(lines, :bad_amps)
  draw = Reading.of(amps) else fail invalid(lines, :bad_amps)
  phase = Phase.from_name(cell(lines, "phase").lower_ascii()) else fail invalid(lines, :bad_phase)

  // A blank is refused, since a guess could move a server that has to stay.
  is_fixed = match cell(lines, "fixed").lower_ascii() {
    "yes" => true
    "no" => false
    else => fail invalid(lines, :bad_fixed)
  }

  Server { name: cell(lines, "server"), draw, phase, is_fixed }
}

fn cell(lines: csv.Reader, column: Str) -> Text {
  (lines.get(column) else panic("the header has every column")).trim()
}

fn invalid(lines: csv.Reader, problem: Problem) -> Invalid { Invalid { line: lines.line, problem } }
