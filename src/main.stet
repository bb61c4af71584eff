// rebalance plan FILE
// rebalance search
import cli
import io
import ./inventory
import ./protocol
import ./row { Phase }
import ./search

// Plans new phases for the servers in a data-center row.
type Command =
  | plan(file: cli.File)  // plan the moves for the row in a CSV file
  | search                // search one rack (plan runs this for you)

Command is cli.Cli

fn plan(file: cli.File) -> u8 {
  text = io.read_text(file.path()) catch e { return io.report(2, "rebalance: {e}") }
  racks = inventory.parse(text) catch e { return io.report(2, "rebalance: {file}: {e}") }
  for phase in Phase.all { Console.print("{phase.label} {row.draw_on(racks, phase)}") }
  0
}

fn search_rack() -> u8 {
  request = protocol.read_request(io.read_stdin()) catch e {
    return io.report(2, "rebalance search: {e}")
  }

  Console.print(protocol.write_plans(search.propose(request.rack, request.tolerance)))
  0
}

fn main() -> u8 {
  command = cli.read<Command>("rebalance") catch e { return cli.report(e) }
  match command {
    :plan(file) => plan(file)
    :search => search_rack()
  }
}
