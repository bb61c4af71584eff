// Runs the real main on a simulated machine, and its searches as processes there. The other files
// in this folder use it, as main.tests does.
import server/scenarios { CommandResult }
import ../electrician { amps_text }
import ../main
import ../row { Rack }
import ../samples { header, rack_of }

// Runs a test's commands on a machine that has this text in row.csv.
pub fn with_file(file: Str, scene: fn()) {
  files: [(Str, [u8])] = [("row.csv", file.bytes)]
  scenarios.run(main.main, autostart: false, files: files, other_programs: _ => main.main(), scene)
}

pub fn with_row(servers: Str, scene: fn()) { with_file("{header}{servers}\n", scene) }

// Each rack is as even as it can be, but all three have their odd server on phase A.
pub const like_racks = "r1,web,5,A,no\nr2,web,5,A,no\nr3,web,5,A,yes"

pub fn moves_in(run: CommandResult) -> List<Str> {
  run.stdout.lines().filter(line => line.starts_with("  move"))
}

// Racks r1, r2 and so on, with servers named a-1, a-2 and so on in the first, and b-1 in the next.
pub fn lettered(racks: [Str]) -> List<Rack> {
  var wired = List<Rack>()
  for at, servers in racks {
    var rack = rack_of(servers, "r{at + 1}")
    for number, edit server in rack.servers { server.name = "{Char("abcd"[at])}-{number + 1}" }
    wired.push(rack)
  }

  wired
}

// The racks take turns, so that no rack's lines are all together.
pub fn lines_for(racks: [Rack]) -> Text {
  var lines = List<Text>()
  for turn in 0..racks.sum(rack => rack.servers.size) {
    for rack in racks {
      server = rack.servers.get(turn) else continue
      names = [rack.name, server.name].map(name => "\"{name.replace("\"", "\"\"")}\"").join(",")
      fixed = if server.is_fixed { "yes" } else { "no" }
      lines.push("{names},{amps_text(server.draw.units)},{server.phase.label},{fixed}")
    }
  }

  lines.join("\n")
}
