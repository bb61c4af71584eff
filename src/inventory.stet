// Builds the row's racks from the operator's file, which is CSV with a line for each server.
import ./names { Names, appearance, rack_key }
import ./records { Record }
import ./refusal { Invalid }
import ./row { Amps, Phase, Rack, Reading, Server }

const columns: [Str] = ["rack", "server", "amps", "phase", "fixed"]

// One line of the file.
data Entry { rack: Text, server: Server }

// Each rack is there once, with just the servers that are listed for it, and none is left out.
spec fn are_racks_of(racks: [Rack], entries: [Entry]) -> Bool {
  (every entry in entries {
    any rack in racks { rack.name == entry.rack }
  })
    and (every at, rack in racks {
      every earlier in 0..at { racks[earlier].name != rack.name }
    })
    and every rack in racks {
      rack.servers.size > 0
        and rack.servers
          == entries.filter(entry => entry.rack == rack.name).map(entry => entry.server)
    }
}

// Returns the racks in the order that the file first names them.
pub fn parse(text: Str) -> List<Rack> {
  claim if succeeds {
    read_entries(text) returns entries and are_racks_of(result, entries)
  }

  claim if succeeds { row.has_distinct_names(result) }

  // No rack is there under two spellings.
  claim if succeeds {
    every at, rack in result {
      every earlier in 0..at {
        rack_key(row.printed(result[earlier].name)) != rack_key(row.printed(rack.name))
      }
    }
  }

  listed = read_entries(text)
  racks = racks_of(listed)
  proof names_stay_distinct(racks, listed)
  racks
}

fn racks_of(entries: [Entry]) -> List<Rack> {
  claim are_racks_of(result, entries)

  groups = entries.group_by(entry => entry.rack)
  groups.entry_list()
    .map(group => Rack { name: group.key, servers: group.value.map(entry => entry.server) })
}

spec fn are_told_apart(a: Entry, b: Entry) -> Bool {
  if a.rack == b.rack {
    appearance(row.printed(a.server.name)) != appearance(row.printed(b.server.name))
  } else {
    rack_key(row.printed(a.rack)) != rack_key(row.printed(b.rack))
  }
}

spec fn are_distinct(entries: [Entry]) -> Bool {
  every at, entry in entries {
    every earlier in 0..at { are_told_apart(entries[earlier], entry) }
  }
}

proof fn names_stay_distinct(racks: [Rack], entries: [Entry]) {
  require are_racks_of(racks, entries), are_distinct(entries)
  claim row.has_distinct_names(racks)

  // Without this step, the proof needs a long search.
  prove every rack in racks { row.has_distinct_servers(rack) } by {
    servers_stay_distinct(rack, entries)
  }
}

proof fn servers_stay_distinct(rack: Rack, entries: [Entry]) {
  spec own = entries.filter(entry => entry.rack == rack.name)

  require are_distinct(entries), rack.servers == own.map(entry => entry.server)

  claim row.has_distinct_servers(rack)

  // Entries of one rack can only be told apart by their servers' names.
  prove are_distinct(own) and every entry in own { entry.rack == rack.name }
}

fn read_entries(text: Str) -> List<Entry> {
  claim if succeeds { are_distinct(result) }

  // There's an entry for each line but the header and empty ones, and no CR hides another line.
  claim if succeeds {
    result.size == text.lines().count(line => not line.is_empty()) - 1
      and every line in text.lines() { not line.has('\r') }
  }

  lines = text.lines()
  first = lines.find_where(line => not line.is_empty())
    else fail Invalid { line: 1, problem: :missing_column }
  header = records.read_header(lines[first], first + 1, columns)

  var entries = List<Entry>(), used = Names()
  for at in first + 1..lines.size {
    invariant entries.size == lines[..at].count(line => not line.is_empty()) - 1
    invariant are_distinct(entries)
      and every entry in entries { used.has(entry.rack, entry.server.name) }

    if lines[at].is_empty() { continue }
    record = Record(header, lines[at], at + 1)
    rack = record.cell("rack")
    server = parse_server(record)
    if names.is_blank(rack) or names.is_blank(server.name) { fail record.invalid(:blank_name) }

    if used.add(rack, server.name) is some(problem) { fail record.invalid(problem) }
    entries.push(Entry { rack, server })
  }

  if entries.is_empty() { fail Invalid { line: first + 1, problem: :no_servers } }
  entries
}

fn parse_server(record: Record) -> Server {
  amps = Amps.read(record.cell("amps")) else fail record.invalid(:bad_amps)
  draw = Reading.of(amps) else fail record.invalid(:bad_amps)
  phase = Phase.from_name(record.cell("phase").lower_ascii()) else fail record.invalid(:bad_phase)

  // A blank is refused, since a guess could move a server that has to stay.
  is_fixed = match record.cell("fixed").lower_ascii() {
    "yes" => true
    "no" => false
    else => fail record.invalid(:bad_fixed)
  }

  Server { name: record.cell("server"), draw, phase, is_fixed }
}
