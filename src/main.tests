// These tests run the real main on a simulated machine.
import server/scenarios { CommandResult, run_command }

// Runs a test's commands on a machine that has these servers in row.csv.
fn with_row(servers: Str, scene: fn()) {
  file = "rack,server,amps,phase,fixed\n{servers}\n"
  scenarios.run(main, autostart: false, files: [("row.csv", file.bytes)], scene)
}

test "the row's load is printed" with scenarios {
  with_row("r1,web,0.1,A,no\nr2,db,0.2,A,no\nr2,san,4,C,yes", () => {
    expect run_command("plan row.csv") == CommandResult { stdout: "A 0.300\nB 0.000\nC 4.000\n" }
  })
}

test "a file that's missing or wrong is refused" with scenarios {
  with_row("r1,web,1,D,no", () => {
    expect run_command("plan x")
      == CommandResult { exit_code: 2, stderr: "rebalance: \"x\": no such file or folder\n" }
    expect run_command("plan row.csv") == CommandResult {
      exit_code: 2,
      stderr: "rebalance: row.csv: line 2: phase has to be A, B or C\n",
    }
  })
}

test "a search reads a rack and prints its plans" with scenarios {
  server = `{"name":"web","draw":2,"phase":"a","is_fixed":false}`
  request = `{"tolerance":0,"rack":{"name":"r1","servers":[` + server + "]}}"
  with_row("", () => {
    expect run_command("search", input: request)
      == CommandResult { stdout: `{"plans":[["a"],["b"],["c"]]}` + "\n" }
    expect run_command("search", input: request.first_bytes(40)).exit_code == 2
  })
}
