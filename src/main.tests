// The commands' streams. What `plan` prints is tested in end_to_end/.
import server/scenarios { CommandResult, run_command, start_command }
import ./end_to_end/machine { like_racks, with_row }

test "a report that can't be written isn't a success" with scenarios {
  with_row(like_racks, () => {
    process = start_command("plan row.csv --rating 5 --balance-limit 0")
    process.close_output()
    expect process.wait_for_exit(1m) == 3
  })
}

test "a search reads a rack and prints its plans" with scenarios {
  server = `{"name":"web","draw":2,"phase":"a","is_fixed":false}`
  request = `{"tolerance":0,"headroom":0,"rack":{"name":"r1","servers":[` + server + "]}}"
  with_row("", () => {
    expect run_command("search", input: request)
      == CommandResult { stdout: `{"plans":[["a"],["b"],["c"]]}` + "\n" }
    expect run_command("search", input: request.first_bytes(40)).exit_code == 2
  })
}
