// The input that's proved never to be refused, and the limits that the work then stays within.
//
// The limits don't depend on how many links, demands or rounds there are. Adding to a float that's
// 1e17 times as large doesn't change it, so a running sum can't get past 1e17 times its largest
// term.

part proofs/moderation

import ./curves { Curve, Goal }
import ./networks { Demand, Link, Network }
import ./routes { Route, load_on, plus_crossings, plus_routes }

pub const max_amount = 1e12
pub const max_load = 1e29
pub const max_cost = 1e200

pub spec fn cannot_overflow(network: Network, demands: [Demand]) -> Bool {
  are_bounded(network.links) and are_small(demands)
}

pub spec fn are_small(demands: [Demand]) -> Bool {
  every demand in demands { 0.0 <= demand.amount <= max_amount }
}

// At any load up to the limit, the curve isn't negative, falling or huge, under either goal.
pub spec fn is_bounded(curve: Curve) -> Bool {
  every load: F64 {
    if 0.0 <= load <= max_load { is_bounded_at(curve, load) }
  }
}

pub spec fn is_bounded_at(curve: Curve, load: F64) -> Bool {
  curve.behaves_at(load)
    and 0.0 <= curve.cost(:selfish, load).value <= max_cost
    and 0.0 <= curve.cost(:planned, load).value <= max_cost
}

internal spec fn are_bounded(links: [Link]) -> Bool {
  every link in links { is_bounded(link.curve) }
}

internal spec fn are_within(values: [F64], limit: F64) -> Bool {
  every value in values { 0.0 <= value <= limit }
}

internal spec fn are_light(routes: [Route]) -> Bool {
  every route in routes { 0.0 <= route.flow <= max_amount }
}
