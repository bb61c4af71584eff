import ./model { spread, totals }
import ./samples { Sample, rack_from, rack_of }

type Row = List<List<Sample>> where 1 <= it.size <= 3
type Slack = Int where 0 <= it <= 40

test "a load that's right at a limit meets it, and a milliamp more doesn't" {
  racks = [rack_of("0.1A 0.2B"), rack_of("0.2A 0.1C")]
  expect Limits { rating: 0.3, balance: 0.2 }.are_met_by(racks)
  expect not Limits { rating: 0.299, balance: 0.2 }.are_met_by(racks)
  expect not Limits { rating: 0.3, balance: 0.199 }.are_met_by(racks)
}

test "the tolerance comes from whichever limit is tighter" {
  racks = [rack_of("15A"), rack_of("15A")]
  expect Limits { rating: 100, balance: 5 }.rack_tolerance(racks) == 2.5
  expect Limits { rating: 12, balance: 5 }.rack_tolerance(racks) == 1.5
  expect Limits { rating: 9, balance: 5 }.rack_tolerance(racks) == 0
}

test "racks within the tolerance make a row within the limits" (
  samples: Row,
  headroom: Slack,
  balance: Slack,
) {
  racks = samples.map(servers => rack_from(servers))
  total = samples.sum(servers => servers.sum(server => server.amps))
  limits = Limits { rating: Reading(total.ceil_div(3) + headroom), balance: Reading(balance) }
  tolerance = limits.rack_tolerance(racks)
  if racks.all(rack => spread(totals(rack, rack.wiring())) <= tolerance.units) {
    expect limits.are_met_by(racks)
  }
}
