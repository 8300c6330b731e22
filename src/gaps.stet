// What the gaps mean. Nothing here runs: it's what the surveys are proved to work out. Floats give
// another sum in another order, so it says the order too.

part proofs/gaps, proofs/own_gaps

import ./costs { cost_of }
import ./curves { Goal }
import ./moderation { product_grows, sum_grows }
import ./networks { Demand, Link, Network }
import ./reach { Path }
import ./routes { Route, are_routes, sends }
import ./shortest { is_least, least_cost, no_path_is_under }

// This is 2^600. Multiplying by it is exact, and no product of two magnified numbers underflows.
pub const magnification = 4.149515568880993e180

// What each link costs each class.
pub spec data Costs { by_class: List<List<F64>> }

pub spec fn Costs.of(self, demand: Demand) -> [F64] {
  if 0 <= demand.class < @by_class.size { @by_class[demand.class] } else { [] }
}

// What some flow pays, how much of that it would save on the cheapest paths, and whether any of it
// is on a dearer one. Each flow counts by its weight.
pub spec data Tally {
  cost: F64 = 0.0,
  excess: F64 = 0.0,
  has_detour: Bool = false,
  // A demand's own gap isn't weighted, so this mustn't overflow either.
  unweighted_cost: F64 = 0.0,
}

pub spec fn Tally.gap(self) -> F64 {
  if @has_detour { @excess / @cost } else { 0.0 }
}

pub spec fn Tally.is_in_range(self) -> Bool {
  @cost.is_finite()
    and @unweighted_cost.is_finite()
    and if @has_detour { @cost >= F64.smallest_normal() }
}

// Whether this is the gap of these routes, against each demand's cheapest path.
pub spec fn is_gap(
  gap: F64,
  network: Network,
  demands: [Demand],
  routes: [List<Route>],
  costs: Costs,
) -> Bool {
  tally = tally_of(network, demands, routes, costs)
  identical(gap, tally.gap())
    and tally.is_in_range()
    and (every link_costs in costs.by_class {
      every cost in link_costs { cost >= 0.0 }
    })
    and every demand in demands {
      if sends(network, demand) { has_least(network, costs, demand) }
    }
}

// What the cheapest path costs, of those that the demand's class may take.
pub spec fn least_for(network: Network, costs: Costs, demand: Demand) -> F64 {
  least_cost(network, costs.of(demand), demand.from, demand.to, demand.class)
}

internal spec fn has_least(network: Network, costs: Costs, demand: Demand) -> Bool {
  least = least_for(network, costs, demand)
  least.is_finite()
    and is_least(network, costs.of(demand), demand.from, demand.to, demand.class, least)
}

// No route's flow would save more than this share of all the cost, on any other path.
pub spec fn no_switch_saves_over(
  share: F64,
  network: Network,
  demands: [Demand],
  routes: [List<Route>],
  costs: Costs,
) -> Bool {
  total = tally_of(network, demands, routes, costs).cost
  routes.size == demands.size and every index, demand in demands {
    every route in routes[index] {
      route_saves_at_most(
        share,
        total,
        network,
        demand,
        route,
        demand.weight_in(network.classes),
        costs.of(demand),
      )
    }
  }
}

// The same, as a share of what the route's own demand pays, unless that's too little for a float.
pub spec fn no_demand_saves_over(
  share: F64,
  network: Network,
  demands: [Demand],
  routes: [List<Route>],
  costs: Costs,
) -> Bool {
  routes.size == demands.size and every index, demand in demands {
    every route in routes[index] {
      if paid_by(routes[index], costs.of(demand)) >= F64.smallest_normal() {
        route_saves_at_most(
          share,
          paid_by(routes[index], costs.of(demand)),
          network,
          demand,
          route,
          1.0,
          costs.of(demand),
        )
      }
    }
  }
}

spec fn paid_by(routes: [Route], link_costs: [F64]) -> F64 {
  last = routes.last() else return 0.0
  paid_by(routes[..routes.size - 1], link_costs) + last.flow * cost_of(last.links, link_costs)
}

spec fn route_saves_at_most(
  share: F64,
  total: F64,
  network: Network,
  demand: Demand,
  route: Route,
  weight: F64,
  link_costs: [F64],
) -> Bool {
  cost = cost_of(route.links, link_costs)
  every path: Path {
    if network.is_path_for(path.links, demand.from, demand.to, demand.class)
        and cost_of(path.links, link_costs) < cost {
      route.flow * weight * (cost - cost_of(path.links, link_costs)) / total <= share
    }
  }
}

// What each link costs each class at these loads.
pub spec fn class_costs_at(network: Network, goal: Goal, loads: [F64]) -> Costs {
  require loads.size == network.links.size

  with_tolls(network, goal, costs_at(network.links, goal, loads))
}

pub spec fn with_tolls(network: Network, goal: Goal, link_costs: [F64]) -> Costs {
  Costs { by_class: network.classes.map(class => class.costs(goal, link_costs)) }
}

// Each link's cost at these loads, before any toll.
pub spec fn costs_at(links: [Link], goal: Goal, loads: [F64]) -> [F64] {
  require loads.size == links.size

  range_list(0, links.size).map(link => links[link].curve.cost(goal, loads[link]).value)
}

pub spec fn tally_of(
  network: Network,
  demands: [Demand],
  routes: [List<Route>],
  costs: Costs,
) -> Tally {
  tally_of_groups(
    network,
    demands,
    routes,
    costs,
    senders_by_origin(network, demands, network.node_count),
  )
}

// The demands that send flow from the first nodes, in a group for each node and class.
internal spec fn senders_by_origin(
  network: Network,
  demands: [Demand],
  node_count: Int,
) -> [List<Int>] {
  if node_count <= 0 { return [] }
  senders_by_origin(network, demands, node_count - 1)
    + senders_by_class(network, demands, node_count - 1, network.classes.size)
}

// The demands that send flow from this node, in a group for each of the first classes that has any.
internal spec fn senders_by_class(
  network: Network,
  demands: [Demand],
  node: Int,
  class_count: Int,
) -> [List<Int>] {
  if class_count <= 0 { return [] }
  earlier = senders_by_class(network, demands, node, class_count - 1)
  group = range_list(0, demands.size)
    .filter(index => demands[index].from == node)
    .filter(index => sends(network, demands[index]))
    .filter(index => demands[index].class == class_count - 1)
  if group.is_empty() { earlier } else { earlier + [group] }
}

internal spec fn tally_of_groups(
  network: Network,
  demands: [Demand],
  routes: [List<Route>],
  costs: Costs,
  groups: [List<Int>],
) -> Tally {
  last = groups.last() else return Tally {}
  earlier = tally_of_groups(network, demands, routes, costs, groups[..groups.size - 1])
  part = tally_of_group(network, demands, routes, costs, last)
  Tally {
    cost: earlier.cost + part.cost,
    excess: earlier.excess + part.excess,
    has_detour: earlier.has_detour or part.has_detour,
    unweighted_cost: earlier.unweighted_cost + part.unweighted_cost,
  }
}

internal spec fn tally_of_group(
  network: Network,
  demands: [Demand],
  routes: [List<Route>],
  costs: Costs,
  group: [Int],
) -> Tally {
  last = group.last() else return Tally {}
  earlier = tally_of_group(network, demands, routes, costs, group[..group.size - 1])
  if not (0 <= last < demands.size and last < routes.size) { return earlier }
  least = least_for(network, costs, demands[last])
  earlier.plus(
    routes[last],
    demands[last].weight_in(network.classes),
    costs.of(demands[last]),
    least,
  )
}

// Adds one demand's routes, where `least` is what its cheapest path costs.
internal spec fn Tally.plus(
  self,
  routes: [Route],
  weight: F64,
  link_costs: [F64],
  least: F64,
) -> Tally {
  claim if result.cost.is_finite() { @cost.is_finite() }

  last = routes.last() else return self
  earlier = @plus(routes[..routes.size - 1], weight, link_costs, least)
  cost = cost_of(last.links, link_costs)
  Tally {
    cost: earlier.cost + last.flow * weight * cost,
    excess: earlier.excess + last.flow * weight * (cost - least),
    has_detour: earlier.has_detour or cost > least,
    unweighted_cost: earlier.unweighted_cost + last.flow * cost,
  }
}

// Whether this is the largest of the demands' own gaps, or 0 if there are none. That they're all
// numbers from 0 to 1 is shown in proved.stet.
pub spec fn is_worst_gap(
  worst: F64,
  network: Network,
  demands: [Demand],
  routes: [List<Route>],
  costs: Costs,
) -> Bool {
  (every index in 0..demands.size {
    not (own_gap_of(network, demands, routes, costs, index) > worst)
  })
    and (worst == 0.0 or any index in 0..demands.size {
      identical(own_gap_of(network, demands, routes, costs, index), worst)
    })
}

// The gap of one demand's routes alone.
pub spec fn own_gap_of(
  network: Network,
  demands: [Demand],
  routes: [List<Route>],
  costs: Costs,
  index: Int,
) -> F64 {
  if not (0 <= index < demands.size and index < routes.size) { return 0.0 }
  least = least_for(network, costs, demands[index])
  own_tally(routes[index], costs.of(demands[index]), least).gap()
}

// A demand that pays too little for a float to hold is counted in smaller units.
internal spec fn own_tally(routes: [Route], link_costs: [F64], least: F64) -> Tally {
  plain = scaled_tally(routes, link_costs, least, 1.0)
  if plain.cost < F64.smallest_normal() {
    scaled_tally(routes, link_costs, least, magnification)
  } else {
    plain
  }
}

// One demand's tally, with its flows and its costs both multiplied by `scale`.
internal spec fn scaled_tally(routes: [Route], link_costs: [F64], least: F64, scale: F64) -> Tally {
  last = routes.last() else return Tally {}
  earlier = scaled_tally(routes[..routes.size - 1], link_costs, least, scale)
  cost = cost_of(last.links, link_costs)
  if cost == 0.0 { return earlier }
  Tally {
    cost: earlier.cost + (last.flow * scale) * (cost * scale),
    excess: earlier.excess + (last.flow * scale) * ((cost - least) * scale),
    has_detour: earlier.has_detour or cost > least,
  }
}
