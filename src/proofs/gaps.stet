// Why a gap can't hide a route that's too dear: no step of a tally makes its excess smaller.

part of gaps

spec fn Tally.is_a_share(self) -> Bool { 0.0 <= @excess <= @cost and 0.0 <= @unweighted_cost }

spec fn Tally.includes(self, route: Route, weight: F64, link_costs: [F64], least: F64) -> Bool {
  cost = cost_of(route.links, link_costs)
  route.flow * weight * (cost - least) <= @excess and if cost > least { @has_detour }
}

spec fn are_countable(routes: [Route], link_costs: [F64], least: F64) -> Bool {
  least.is_finite() and least >= 0.0 and every route in routes {
    route.flow > 0.0 and route.flow.is_finite() and least <= cost_of(route.links, link_costs)
  }
}

spec fn is_countable(
  network: Network,
  demands: [Demand],
  routes: [List<Route>],
  costs: Costs,
  index: Int,
) -> Bool {
  0 <= index < demands.size
    and index < routes.size
    and are_countable(
      routes[index],
      costs.of(demands[index]),
      least_for(network, costs, demands[index]),
    )
}

spec fn Tally.includes_all(
  self,
  network: Network,
  demand: Demand,
  routes: [Route],
  costs: Costs,
) -> Bool {
  weight = demand.weight_in(network.classes)
  paid_by(routes, costs.of(demand)) <= @unweighted_cost and every route in routes {
    @includes(route, weight, costs.of(demand), least_for(network, costs, demand))
  }
}

proof fn saving_is_a_share(flow: F64, cost: F64, least: F64) {
  require flow >= 0.0, flow.is_finite(), least.is_finite(), 0.0 <= least <= cost
  require flow > 0.0 or cost.is_finite()
  claim 0.0 <= flow * (cost - least) <= flow * cost

  prove 0.0 <= cost - least <= cost
}

proof fn shares_add(part: F64, whole: F64, more_part: F64, more_whole: F64) {
  require 0.0 <= part <= whole, 0.0 <= more_part <= more_whole
  claim part <= part + more_part, more_part <= part + more_part
  claim whole <= whole + more_whole, more_whole <= whole + more_whole
  claim part + more_part <= whole + more_whole

  prove part + more_part <= whole + more_part
}

proof fn routes_are_included(
  start: Tally,
  routes: [Route],
  weight: F64,
  link_costs: [F64],
  least: F64,
) {
  spec tally = start.plus(routes, weight, link_costs, least)

  require are_countable(routes, link_costs, least), weight > 0.0, tally.cost.is_finite()
  require start.is_a_share()

  claim tally.is_a_share(), start.excess <= tally.excess, if start.has_detour { tally.has_detour }
  claim every route in routes { tally.includes(route, weight, link_costs, least) }
  claim start.unweighted_cost <= tally.unweighted_cost
  claim 0.0 <= paid_by(routes, link_costs) <= tally.unweighted_cost

  if routes.last() is some(last) {
    routes_are_included(start, routes[..routes.size - 1], weight, link_costs, least)
    earlier = start.plus(routes[..routes.size - 1], weight, link_costs, least)
    cost = cost_of(last.links, link_costs)
    load = last.flow * weight
    saving_is_a_share(load, cost, least)
    shares_add(earlier.excess, earlier.cost, load * (cost - least), load * cost)
    paid = paid_by(routes[..routes.size - 1], link_costs)
    sum_grows(paid, last.flow * cost, earlier.unweighted_cost, last.flow * cost)
  }
}

proof fn group_is_included(
  network: Network,
  demands: [Demand],
  routes: [List<Route>],
  costs: Costs,
  group: [Int],
) {
  spec tally = tally_of_group(network, demands, routes, costs, group)

  require tally.cost.is_finite()
  require every index in group { is_countable(network, demands, routes, costs, index) }

  claim tally.is_a_share()
  claim every index in group {
    tally.includes_all(network, demands[index], routes[index], costs)
  }

  if group.last() is some(last) {
    group_is_included(network, demands, routes, costs, group[..group.size - 1])
    earlier = tally_of_group(network, demands, routes, costs, group[..group.size - 1])
    least = least_for(network, costs, demands[last])
    weight = demands[last].weight_in(network.classes)
    routes_are_included(earlier, routes[last], weight, costs.of(demands[last]), least)
  }
}

proof fn groups_are_included(
  network: Network,
  demands: [Demand],
  routes: [List<Route>],
  costs: Costs,
  groups: [List<Int>],
) {
  spec tally = tally_of_groups(network, demands, routes, costs, groups)

  require tally.cost.is_finite()
  require every group in groups {
    every index in group { is_countable(network, demands, routes, costs, index) }
  }

  claim tally.is_a_share()
  claim every group in groups {
    every index in group {
      tally.includes_all(network, demands[index], routes[index], costs)
    }
  }

  if groups.last() is some(last) {
    groups_are_included(network, demands, routes, costs, groups[..groups.size - 1])
    group_is_included(network, demands, routes, costs, last)
    earlier = tally_of_groups(network, demands, routes, costs, groups[..groups.size - 1])
    part = tally_of_group(network, demands, routes, costs, last)
    shares_add(earlier.excess, earlier.cost, part.excess, part.cost)
  }
}

proof fn classes_are_grouped(network: Network, demands: [Demand], node: Int, class_count: Int) {
  spec groups = senders_by_class(network, demands, node, class_count)

  claim every group in groups {
    every index in group { 0 <= index < demands.size and sends(network, demands[index]) }
  }

  claim every index, demand in demands {
    if sends(network, demand) and demand.from == node and 0 <= demand.class < class_count {
      any group in groups { group.has(index) }
    }
  }

  if class_count > 0 { classes_are_grouped(network, demands, node, class_count - 1) }
}

internal proof fn senders_are_grouped(network: Network, demands: [Demand], node_count: Int) {
  spec groups = senders_by_origin(network, demands, node_count)

  claim every group in groups {
    every index in group { 0 <= index < demands.size and sends(network, demands[index]) }
  }

  claim every index, demand in demands {
    if sends(network, demand)
        and 0 <= demand.from < node_count
        and network.has_class(demand.class) {
      any group in groups { group.has(index) }
    }
  }

  if node_count > 0 {
    senders_are_grouped(network, demands, node_count - 1)
    classes_are_grouped(network, demands, node_count - 1, network.classes.size)
  }
}

proof fn saving_is_bounded(flow: F64, cost: F64, other: F64, least: F64, excess: F64, total: F64) {
  require flow >= 0.0, 0.0 <= least <= other < cost
  require flow * (cost - least) <= excess, total > 0.0, total.is_finite()
  claim flow * (cost - other) / total <= excess / total

  prove 0.0 <= cost - other <= cost - least
  prove flow * (cost - other) <= flow * (cost - least)
}

pub proof fn gap_hides_nothing(
  gap: F64,
  network: Network,
  demands: [Demand],
  routes: [List<Route>],
  costs: Costs,
) {
  require is_gap(gap, network, demands, routes, costs), are_routes(network, demands, routes)
  require network.can_take(demands)
  require every its_routes in routes {
    every route in its_routes { route.flow > 0.0 and route.flow.is_finite() }
  }

  claim 0.0 <= gap <= 1.0
  claim no_switch_saves_over(gap, network, demands, routes, costs)
  claim every index, demand in demands {
    if sends(network, demand) {
      is_countable(network, demands, routes, costs, index)
        and paid_by(routes[index], costs.of(demand)) < F64.infinity()
    }
  }

  senders_are_grouped(network, demands, network.node_count)
  prove every index, demand in demands {
    if sends(network, demand) { is_countable(network, demands, routes, costs, index) }
  }

  groups_are_included(
    network,
    demands,
    routes,
    costs,
    senders_by_origin(network, demands, network.node_count),
  )
  tally = tally_of(network, demands, routes, costs)
  prove every index, demand in demands {
    every route in routes[index] {
      route_saves_at_most(
        gap,
        tally.cost,
        network,
        demand,
        route,
        demand.weight_in(network.classes),
        costs.of(demand),
      )
    }
  } by {
    least = least_for(network, costs, demand)
    weight = demand.weight_in(network.classes)
    included_route_saves_little(tally, network, demand, route, weight, costs.of(demand), least)
  }
}

proof fn included_route_saves_little(
  tally: Tally,
  network: Network,
  demand: Demand,
  route: Route,
  weight: F64,
  link_costs: [F64],
  least: F64,
) {
  require tally.is_in_range(), tally.includes(route, weight, link_costs, least)
  require route.flow * weight >= 0.0, least >= 0.0
  require no_path_is_under(network, link_costs, demand.from, demand.to, demand.class, least)
  claim route_saves_at_most(tally.gap(), tally.cost, network, demand, route, weight, link_costs)

  cost = cost_of(route.links, link_costs)
  prove every other: F64 {
    if least <= other < cost {
      route.flow * weight * (cost - other) / tally.cost <= tally.gap()
    }
  } by {
    saving_is_bounded(route.flow * weight, cost, other, least, tally.excess, tally.cost)
  }
}
