// The input that's proved never to be refused, and the limits that the work then stays within.
//
// The limits don't depend on how many links, demands or rounds there are. Adding to a float that's
// 1e17 times as large doesn't change it, so a running sum can't get past 1e17 times its largest
// term.

part proofs/moderation

import ./classes { Class }
import ./costs { cost_of }
import ./curves { Curve, Goal }
import ./gaps {
  Costs, Tally, costs_at, least_for, senders_are_grouped, senders_by_origin, tally_of,
  tally_of_group, tally_of_groups, with_tolls,
}
import ./networks { Demand, Link, Network }
import ./problems { Problem }
import ./reach { Path, has_path }
import ./routes {
  Route, add_up_to, are_routes, flow_of, flow_on, load_on, plus_crossings, plus_routes, sends,
}
import ./shortest { no_path_is_under }

pub const min_amount = 1e-12
pub const max_amount = 1e12
pub const min_weight = 0.01
pub const max_toll = 1e24
pub const min_load = 1e-30
pub const max_load = 1e29
pub const min_cost = 1e-200
pub const max_cost = 1e200

// Each demand that has somewhere to go isn't tiny, and can't get there for nothing.
pub spec fn is_moderate(network: Network, demands: [Demand]) -> Bool {
  cannot_overflow(network, demands) and every demand in demands {
    if demand.amount > 0.0 and demand.from != demand.to {
      demand.amount >= min_amount
        and demand.weight_in(network.classes) >= min_weight
        and has_no_free_path(network, demand)
    }
  }
}

pub spec fn has_no_free_path(network: Network, demand: Demand) -> Bool {
  every path: Path {
    if network.is_path_for(path.links, demand.from, demand.to, demand.class) {
      has_costly_link(network.links, path.links)
    }
  }
}

pub spec fn has_costly_link(links: [Link], path: [u32]) -> Bool {
  any link in path { link < links.size and is_costly(links[link].curve) }
}

// Unless it's nearly empty, the link costs something under either goal.
pub spec fn is_costly(curve: Curve) -> Bool {
  opaque

  every load: F64 {
    if min_load <= load <= max_load { is_costly_at(curve, load) }
  }
}

pub spec fn is_costly_at(curve: Curve, load: F64) -> Bool {
  curve.cost(:selfish, load).value >= min_cost and curve.cost(:planned, load).value >= min_cost
}

pub spec fn cannot_overflow(network: Network, demands: [Demand]) -> Bool {
  are_bounded(network.links)
    and are_small(demands, network.classes)
    and have_small_tolls(network.classes)
}

// Whether every toll is within the limit, both as money and as delay.
pub spec fn have_small_tolls(classes: [Class]) -> Bool {
  every class in classes {
    every toll in class.tolls {
      toll.price <= max_toll and toll.price / class.value_of_time <= max_toll
    }
  }
}

pub spec fn are_small(demands: [Demand], classes: [Class]) -> Bool {
  every demand in demands { is_small(demand.amount, demand.weight_in(classes)) }
}

// Whether this much flow is within the limit, weighted or not.
pub spec fn is_small(flow: F64, weight: F64) -> Bool {
  0.0 <= flow <= max_amount and 0.0 < weight < F64.infinity() and 0.0 <= flow * weight <= max_amount
}

// At any load up to the limit, the curve isn't negative, falling or huge, under either goal.
pub spec fn is_bounded(curve: Curve) -> Bool {
  every load: F64 {
    if 0.0 <= load <= max_load { is_bounded_at(curve, load) }
  }
}

pub spec fn is_bounded_at(curve: Curve, load: F64) -> Bool {
  curve.behaves_at(load)
    and 0.0 <= curve.cost(:selfish, load).value <= max_cost
    and 0.0 <= curve.cost(:planned, load).value <= max_cost
}

internal spec fn are_bounded(links: [Link]) -> Bool {
  every link in links { is_bounded(link.curve) }
}

// Whether some curve isn't bounded, and if the problem names a link, it's that link's.
internal spec fn is_due_to_curves(problem: Problem, links: [Link]) -> Bool {
  match problem {
    :bad_delay(link) => 0 <= link < links.size and not is_bounded(links[link].curve)
    else => not are_bounded(links)
  }
}

internal spec fn are_within(values: [F64], limit: F64) -> Bool {
  every value in values { 0.0 <= value <= limit }
}

internal spec fn are_all_within(costs: Costs, limit: F64) -> Bool {
  every link_costs in costs.by_class { are_within(link_costs, limit) }
}

internal spec fn are_light(routes: [Route], weight: F64) -> Bool {
  every route in routes { is_small(route.flow, weight) }
}

internal spec fn are_all_light(classes: [Class], demands: [Demand], routes: [List<Route>]) -> Bool {
  routes.size <= demands.size and every index, its_routes in routes {
    are_light(its_routes, demands[index].weight_in(classes))
  }
}
