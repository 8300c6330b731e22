// Why a demand's own gap can always be measured, and can't hide a route that's too dear.

part of gaps

// Unscaled, a demand's own tally counts just what its routes pay.
proof fn plain_tally_includes(routes: [Route], link_costs: [F64], least: F64) {
  spec tally = scaled_tally(routes, link_costs, least, 1.0)

  require are_countable(routes, link_costs, least)

  claim tally.is_a_share(), tally.cost == paid_by(routes, link_costs)
  claim every route in routes {
    tally.includes(route, 1.0, link_costs, least)
      and route.flow * cost_of(route.links, link_costs) <= tally.cost
  }

  if routes.last() is some(last) {
    plain_tally_includes(routes[..routes.size - 1], link_costs, least)
    earlier = scaled_tally(routes[..routes.size - 1], link_costs, least, 1.0)
    cost = cost_of(last.links, link_costs)
    saving_is_a_share(last.flow, cost, least)
    shares_add(earlier.excess, earlier.cost, last.flow * (cost - least), last.flow * cost)
  }
}

proof fn magnified_factor_fits(factor: F64, other: F64) {
  require factor > 0.0, other > 0.0, factor * other < F64.smallest_normal()
  claim 1e-143 <= factor * magnification <= 1e198
  claim if factor <= 1e-150 { factor * magnification <= 1e31 }

  if factor > 1e17 { product_grows(1e17, 5e-324, factor, other) }
  product_grows(5e-324, magnification, factor, magnification)
  product_grows(factor, magnification, 1e17, magnification)
}

// If a product underflows, neither factor is huge and one is tiny. So there's room to magnify both.
proof fn magnified_payment_fits(flow: F64, cost: F64, least: F64) {
  spec paid = (flow * magnification) * (cost * magnification)

  require flow > 0.0, cost > 0.0, 0.0 <= least <= cost, flow * cost < F64.smallest_normal()

  claim F64.smallest_normal() <= paid <= 1e230
  claim 0.0 <= (flow * magnification) * ((cost - least) * magnification) <= paid

  magnified_factor_fits(flow, cost)
  magnified_factor_fits(cost, flow)
  product_grows(1e-143, 1e-143, flow * magnification, cost * magnification)

  // Either factor can be the tiny one. If neither were, the product wouldn't underflow.
  if flow <= 1e-150 {
    product_grows(flow * magnification, cost * magnification, 1e31, 1e198)
  } else if cost <= 1e-150 {
    product_grows(flow * magnification, cost * magnification, 1e198, 1e31)
  } else {
    product_grows(1e-150, 1e-150, flow, cost)
  }

  prove 0.0 <= cost - least <= cost
  prove 0.0 <= (cost - least) * magnification <= cost * magnification
}

proof fn magnified_tally_fits(routes: [Route], link_costs: [F64], least: F64) {
  spec tally = scaled_tally(routes, link_costs, least, magnification)

  require are_countable(routes, link_costs, least)
  require every route in routes {
    route.flow * cost_of(route.links, link_costs) < F64.smallest_normal()
  }

  claim tally.is_a_share(), tally.cost <= 1e247, tally.is_in_range()

  if routes.last() is some(last) {
    magnified_tally_fits(routes[..routes.size - 1], link_costs, least)
    earlier = scaled_tally(routes[..routes.size - 1], link_costs, least, magnification)
    cost = cost_of(last.links, link_costs)
    if cost > 0.0 {
      magnified_payment_fits(last.flow, cost, least)
      flow = last.flow * magnification
      paid = flow * (cost * magnification)
      shares_add(earlier.excess, earlier.cost, flow * ((cost - least) * magnification), paid)
      sum_grows(earlier.cost, paid, 1e247, 1e230)
    }
  }
}

proof fn own_tally_fits(routes: [Route], link_costs: [F64], least: F64) {
  spec tally = own_tally(routes, link_costs, least)

  require are_countable(routes, link_costs, least), paid_by(routes, link_costs) < F64.infinity()

  claim tally.is_in_range(), 0.0 <= tally.gap() <= 1.0
  claim if paid_by(routes, link_costs) >= F64.smallest_normal() {
    identical(tally.cost, paid_by(routes, link_costs))
      and every route in routes { tally.includes(route, 1.0, link_costs, least) }
  }

  plain_tally_includes(routes, link_costs, least)
  if paid_by(routes, link_costs) < F64.smallest_normal() {
    magnified_tally_fits(routes, link_costs, least)
  }
}

pub proof fn worst_gap_hides_nothing(
  gap: F64,
  worst: F64,
  network: Network,
  demands: [Demand],
  routes: [List<Route>],
  costs: Costs,
) {
  require is_gap(gap, network, demands, routes, costs), are_routes(network, demands, routes)
  require is_worst_gap(worst, network, demands, routes, costs)
  require network.can_take(demands)
  require every its_routes in routes {
    every route in its_routes { route.flow > 0.0 and route.flow.is_finite() }
  }

  claim 0.0 <= worst <= 1.0
  claim every index in 0..demands.size {
    0.0 <= own_gap_of(network, demands, routes, costs, index) <= worst
  }

  claim no_demand_saves_over(worst, network, demands, routes, costs)

  gap_hides_nothing(gap, network, demands, routes, costs)
  prove every index, demand in demands {
    0.0 <= own_gap_of(network, demands, routes, costs, index) <= 1.0
  } by {
    if sends(network, demand) {
      own_tally_fits(routes[index], costs.of(demand), least_for(network, costs, demand))
    }
  }

  prove every index, demand in demands {
    every route in routes[index] {
      if paid_by(routes[index], costs.of(demand)) >= F64.smallest_normal() {
        route_saves_at_most(
          worst,
          paid_by(routes[index], costs.of(demand)),
          network,
          demand,
          route,
          1.0,
          costs.of(demand),
        )
      }
    }
  } by {
    least = least_for(network, costs, demand)
    tally = own_tally(routes[index], costs.of(demand), least)
    own_tally_fits(routes[index], costs.of(demand), least)
    included_route_saves_little(tally, network, demand, route, 1.0, costs.of(demand), least)
  }
}
