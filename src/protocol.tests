import ./samples { rack_of, wiring_of }

test "a request reads back as it was written" (request: Request) {
  expect read_request(write_request(request)) == request
}

test "plans read back as they were written" {
  plans: List<Wiring> = [wiring_of("BB"), wiring_of("CB")]
  expect read_plans(write_plans(plans), rack_of("1A 1B!")) == plans
}

test "a malformed reply is refused, with the reason" {
  (output, reason) = each(
    ("", Malformed.unreadable),
    (`{"plans":[["a","b"]`, Malformed.unreadable),
    (`{"plans":[["a","b"]]} and more`, Malformed.unreadable),
    (`{"plans":[["d","b"]]}`, Malformed.unreadable),
    (`{"plans":[[["a","c"],"b"]]}`, Malformed.unreadable),
    (`{"plans":[]}`, Malformed.no_plan),
    (`{"plans":[["a"]]}`, Malformed.wrong_size),
    (`{"plans":[["a","b","c"]]}`, Malformed.wrong_size),
    (`{"plans":[["a","c"]]}`, Malformed.moves_fixed),
    (`{"plans":[["c","b"],["a","c"]]}`, Malformed.moves_fixed),
  )
  expect read_plans(output, rack_of("1A 1B!")) fails reason
}
