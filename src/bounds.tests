import ./row { Reading }
import ./samples { idle, rack_of }

// A rack with 8, 5 and 5 A that may all move, beside one that's all fixed.
fn row_beside(fixed: Str, code: Int = 0) -> List<Searched> {
  racks = [rack_of("1A 1B 1C ".repeat(5) + "1A ".repeat(3)), rack_of(fixed)]
  racks.map(rack => idle(rack, :exited(code)))
}

test "limits are ruled out when they're a milliamp tighter than split draws could meet" {
  // The first rack has 18 A in all, and may have 8 A on a phase. So each phase keeps 2 A of it.
  (fixed, rating, balance): (Str, Reading, Reading) = each(
    ("0.001A!", 6.001, 0.001),  // The total can't be shared evenly.
    ("20A!", 22, 14),           // A can't shed enough.
    ("20A! 20B!", 25, 17),      // C can't take enough.
    ("30A! 20B! 10C!", 32, 14),
  )

  searches = row_beside(fixed)
  expect not rule_out(searches, Limits { rating, balance })
  expect rule_out(searches, Limits { rating: Reading(rating - 0.001), balance })
  expect rule_out(searches, Limits { rating, balance: Reading(balance - 0.001) })
}

test "a rack whose search failed is no help" {
  breaker = Limits { rating: 7, balance: 0 }
  expect not rule_out(row_beside("3A!"), breaker)
  expect rule_out(row_beside("3A!", code: 1), breaker)
}
