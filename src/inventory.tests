const header = "rack,server,amps,phase,fixed\n"

test "servers are grouped by rack, in the file's order" {
  racks = parse("{header}r2,web,1.5,A,no\nr1,web,0,B,yes\nr2,db,12.125,C,no\n")
  expect racks.map(rack => rack.name).join(" ") == "r2 r1"
  expect racks[0].servers == [
    Server { name: "web", draw: 1.5, phase: :a, is_fixed: false },
    Server { name: "db", draw: 12.125, phase: :c, is_fixed: false },
  ]
  expect racks[1].servers == [Server { name: "web", draw: 0, phase: :b, is_fixed: true }]
}

test "a spreadsheet's export is read as it is" {
  racks = parse("\u{feff}Server, Rack ,Note,Fixed,Phase,Amps\r\n\"db, old\", r1 ,x,YES, b ,2\r\n")
  server = Server { name: "db, old", draw: 2, phase: :b, is_fixed: true }
  expect racks == [Rack { name: "r1", servers: [server] }]
}

test "a mistake is reported with its line" {
  (line, problem) = each(
    ("r1,,1,A,no", Problem.blank_name),
    (" ,db,1,A,no", Problem.blank_name),
    ("r1,db,,A,no", Problem.bad_amps),
    ("r1,db,-0.001,A,no", Problem.bad_amps),
    ("r1,db,1.0001,A,no", Problem.bad_amps),
    ("r1,db,1000000.001,A,no", Problem.bad_amps),
    ("r1,db,NaN,A,no", Problem.bad_amps),
    ("r1,db,1,AB,no", Problem.bad_phase),
    ("r1,db,1,A,", Problem.bad_fixed),
    ("r1,web ,1,B,no", Problem.repeated_server),
  )
  expect parse("{header}r1,web,1,A,no\n{line}\n") fails Invalid { line: 3, problem }
}

test "a file needs every column, and a server" {
  expect parse("") fails Invalid { problem: :missing_column, .. }
  expect parse("rack,server,amps,phase\nr1,db,1,A\n") fails Invalid { problem: :missing_column, .. }
  expect parse(header) fails Invalid { problem: :no_servers, .. }
  expect parse("{header}r1,db,1,A\n") fails csv.ParseError { line: 2, kind: :wrong_cell_count }
}

test "a damaged file is read or refused, without a panic" (position: u16, byte: u8) {
  var bytes = concat([header, "r1,web,1.5,A,no\nr2,\"db\",2,B,yes\n"])
  bytes[Int(position) % bytes.size] = byte
  text = bytes.utf8() else return
  racks = parse(text) catch _ { return }
  expect racks.all(rack => not rack.servers.is_empty())
}
