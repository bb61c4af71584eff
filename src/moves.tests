import ./samples { rack_of }

test "only the servers that change phase are listed, in the rack's order" {
  expect between(rack_of("1A 2B! 3C 4A"), rack_of("1C 2B! 3C 4B")) == [
    Move { server: "s1", draw: 1, from: :a, to: :c },
    Move { server: "s4", draw: 4, from: :a, to: :b },
  ]
}
