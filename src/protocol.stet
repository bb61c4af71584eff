// What a rack's search reads and prints. Both are JSON, so a message that's cut short is noticed.
import json { Json }
import ./row { Amps, Rack, Wiring }

pub data Request { rack: Rack, tolerance: Amps, headroom: Amps }
Request is Json

// The plans come in order of preference, as in {"plans":[["a","b"],["a","c"]]}.
data Reply { plans: List<Wiring> }
Reply is Json

pub table Malformed | message: Str {
  unreadable        | "it isn't a list of plans"
  no_plan           | "it has no plan"
  wrong_size        | "it doesn't give each server exactly one phase"
  moves_fixed       | "it moves a fixed server"
}

pub fn write_request(request: Request) -> Text { json.encode(request) }
pub fn read_request(input: [u8]) -> Request { json.decode_strict<Request>(input) }
pub fn write_plans(take plans: List<Wiring>) -> Text { json.encode(Reply { plans }) }

// The output is a reply with just these plans.
pub spec fn lists_plans(output: [u8], plans: List<Wiring>) -> Bool {
  text = json.unmarked(output)
  is_utf8(text) and any reply: Reply { reply.plans == plans and json.means_strictly(text, reply) }
}

// One bad plan spoils the reply, since the search that made it can't be trusted.
pub fn read_plans(output: [u8], rack: Rack) -> List<Wiring> {
  claim if succeeds {
    result.size > 0 and every plan in result { rack.allows(plan) }
  }

  // A reply is accepted just when it lists such plans, and then they're returned as it lists them.
  claim if succeeds { lists_plans(output, result) }
  claim every plans: List<Wiring> {
    if lists_plans(output, plans) and plans.size > 0 and every plan in plans { rack.allows(plan) } {
      succeeds and result == plans
    }
  }

  Reply { plans } = json.decode_strict<Reply>(output) catch _ { fail Malformed.unreadable }
  if plans.is_empty() { fail Malformed.no_plan }
  if plans.any(plan => plan.size != rack.servers.size) { fail Malformed.wrong_size }
  if plans.any(plan => not rack.allows(plan)) { fail Malformed.moves_fixed }
  plans
}
