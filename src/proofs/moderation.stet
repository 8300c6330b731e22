// Why moderate input keeps every sum within a float's range.

part of moderation

const max_path_cost = 1e217
const max_payment = 1e230
internal const max_subtotal = 1e247
const max_total = 1e264

// Even at the least weight, this much flow is at least the least load.
const min_flow = 1.005e-28

pub proof fn sum_grows(a: F64, b: F64, larger_a: F64, larger_b: F64) {
  require 0.0 <= a <= larger_a, 0.0 <= b <= larger_b
  claim a <= a + b, b <= a + b, a + b <= larger_a + larger_b

  prove a + b <= larger_a + b
}

pub proof fn product_grows(a: F64, b: F64, larger_a: F64, larger_b: F64) {
  require 0.0 <= a <= larger_a, 0.0 <= b <= larger_b, larger_a.is_finite(), larger_b.is_finite()
  claim 0.0 <= a * b <= larger_a * larger_b

  prove a * b <= larger_a * b
}

internal proof fn less_is_small(flow: F64, amount: F64, weight: F64) {
  claim if is_small(amount, weight) and 0.0 <= flow <= amount { is_small(flow, weight) }
}

proof fn crossings_are_bounded(load: F64, link: Int, path: [u32], flow: F64) {
  require 0.0 <= load <= max_load, 0.0 <= flow <= max_amount
  claim load <= plus_crossings(load, link, path, flow) <= max_load
  claim if path.any(crossed => crossed == link) { flow <= plus_crossings(load, link, path, flow) }

  if not path.is_empty() {
    crossings_are_bounded(load, link, path[..path.size - 1], flow)
  }
}

spec fn bears(load: F64, link: Int, routes: [Route], weight: F64) -> Bool {
  every route in routes {
    if route.links.any(crossed => crossed == link) { route.flow * weight <= load }
  }
}

proof fn routes_are_bounded(load: F64, link: Int, routes: [Route], weight: F64) {
  require 0.0 <= load <= max_load, are_light(routes, weight)
  claim load <= plus_routes(load, link, routes, weight) <= max_load
  claim bears(plus_routes(load, link, routes, weight), link, routes, weight)

  if routes.last() is some(last) {
    routes_are_bounded(load, link, routes[..routes.size - 1], weight)
    crossings_are_bounded(
      plus_routes(load, link, routes[..routes.size - 1], weight),
      link,
      last.links,
      last.flow * weight,
    )
  }
}

proof fn load_is_bounded(link: Int, classes: [Class], demands: [Demand], routes: [List<Route>]) {
  spec load = load_on(link, classes, demands, routes)

  require are_all_light(classes, demands, routes)

  claim 0.0 <= load <= max_load
  claim every index, its_routes in routes {
    bears(load, link, its_routes, demands[index].weight_in(classes))
  }

  if routes.last() is some(last) {
    earlier = routes[..routes.size - 1]
    load_is_bounded(link, classes, demands, earlier)
    weight = demands[earlier.size].weight_in(classes)
    routes_are_bounded(load_on(link, classes, demands, earlier), link, last, weight)
  }
}

internal proof fn loads_are_bounded(
  loads: [F64],
  classes: [Class],
  demands: [Demand],
  routes: [List<Route>],
) {
  require every link, load in loads { identical(load, load_on(link, classes, demands, routes)) }
  require routes.size == demands.size and every index, demand in demands {
    every route in routes[index] { 0.0 < route.flow <= demand.amount }
  }

  claim if are_small(demands, classes) {
    are_all_light(classes, demands, routes) and are_within(loads, max_load)
  }

  if are_small(demands, classes) {
    prove every index, demand in demands {
      every route in routes[index] { is_small(route.flow, demand.weight_in(classes)) }
    }

    prove every link, load in loads { 0.0 <= load <= max_load } by {
      load_is_bounded(link, classes, demands, routes)
    }
  }
}

proof fn flow_is_bounded(link: Int, class: Int, demands: [Demand], routes: [List<Route>]) {
  require every its_routes in routes { are_light(its_routes, 1.0) }
  claim 0.0 <= flow_on(link, class, demands, routes) <= max_load

  if routes.last() is some(last) {
    earlier = routes[..routes.size - 1]
    flow_is_bounded(link, class, demands, earlier)
    routes_are_bounded(flow_on(link, class, demands, earlier), link, last, 1.0)
  }
}

internal proof fn flows_are_bounded(
  flows: [F64],
  class: Int,
  classes: [Class],
  demands: [Demand],
  routes: [List<Route>],
) {
  require every link, flow in flows { identical(flow, flow_on(link, class, demands, routes)) }
  claim if are_all_light(classes, demands, routes) { are_within(flows, max_load) }

  if are_all_light(classes, demands, routes) {
    prove every link, flow in flows { 0.0 <= flow <= max_load } by {
      flow_is_bounded(link, class, demands, routes)
    }
  }
}

proof fn toll_only_adds(class: Class, link: Int, cost: F64) {
  spec toll = class.price_of(link) / class.value_of_time

  require class.has_valid_prices(), class.value_of_time > 0.0, cost >= 0.0

  claim cost <= cost + toll
  claim if cost <= max_cost and toll <= max_toll { cost + toll <= max_cost } by {
    sum_grows(cost, toll, max_cost, max_toll)
  }

  prove toll >= 0.0
}

internal proof fn tolls_only_add(network: Network, goal: Goal, link_costs: [F64]) {
  spec costs = with_tolls(network, goal, link_costs)

  require every cost in link_costs { cost >= 0.0 }

  claim every own_costs in costs.by_class {
    own_costs.size == link_costs.size
      and every link, cost in own_costs { 0.0 <= link_costs[link] <= cost }
  }

  claim if are_within(link_costs, max_cost) and have_small_tolls(network.classes) {
    are_all_within(costs, max_cost)
  }

  prove every class in network.classes {
    every link, cost in class.costs(goal, link_costs) {
      link_costs[link] <= cost
        and if link_costs[link] <= max_cost and have_small_tolls(network.classes) {
          cost <= max_cost
        }
    }
  } by {
    toll_only_adds(class, link, link_costs[link])
  }
}

proof fn path_is_bounded(path: [u32], link_costs: [F64]) {
  require are_within(link_costs, max_cost)
  claim 0.0 <= cost_of(path, link_costs) <= max_path_cost
  claim every link in path {
    if link < link_costs.size { link_costs[link] <= cost_of(path, link_costs) }
  }

  if path.last() is some(last) {
    path_is_bounded(path[..path.size - 1], link_costs)
    sum_grows(
      cost_of(path[..path.size - 1], link_costs),
      link_costs.get(last) else 0.0,
      max_path_cost,
      max_cost,
    )
  }
}

internal proof fn least_is_finite(
  network: Network,
  link_costs: [F64],
  from: Int,
  to: Int,
  class: Int,
  least: F64,
) {
  require has_path(network, from, to, class),
    no_path_is_under(network, link_costs, from, to, class, least)
  claim if are_within(link_costs, max_cost) { least <= max_path_cost }

  if are_within(link_costs, max_cost) {
    prove every path: Path { cost_of(path.links, link_costs) <= max_path_cost } by {
      path_is_bounded(path.links, link_costs)
    }
  }
}

spec fn pays_for(tally: Tally, routes: [Route], weight: F64, link_costs: [F64]) -> Bool {
  every route in routes {
    route.flow * weight * cost_of(route.links, link_costs) <= tally.cost
  }
}

proof fn payments_are_bounded(
  start: Tally,
  routes: [Route],
  weight: F64,
  link_costs: [F64],
  least: F64,
) {
  spec tally = start.plus(routes, weight, link_costs, least)

  require 0.0 <= start.cost <= max_subtotal, 0.0 <= start.unweighted_cost <= max_subtotal
  require are_light(routes, weight), are_within(link_costs, max_cost)

  claim start.cost <= tally.cost <= max_subtotal, pays_for(tally, routes, weight, link_costs)
  claim 0.0 <= tally.unweighted_cost <= max_subtotal
  claim if least >= 0.0 and every route in routes { route.links.is_empty() } {
    tally.has_detour == start.has_detour
  }

  if routes.last() is some(last) {
    payments_are_bounded(start, routes[..routes.size - 1], weight, link_costs, least)
    earlier = start.plus(routes[..routes.size - 1], weight, link_costs, least)
    cost = cost_of(last.links, link_costs)
    path_is_bounded(last.links, link_costs)
    product_grows(last.flow, cost, max_amount, max_path_cost)
    sum_grows(earlier.unweighted_cost, last.flow * cost, max_subtotal, max_payment)
    product_grows(last.flow * weight, cost, max_amount, max_path_cost)
    sum_grows(earlier.cost, last.flow * weight * cost, max_subtotal, max_payment)
  }
}

spec fn stays_put(
  network: Network,
  demands: [Demand],
  routes: [List<Route>],
  costs: Costs,
  index: Int,
) -> Bool {
  0 <= index < demands.size
    and index < routes.size
    and least_for(network, costs, demands[index]) >= 0.0
    and every route in routes[index] { route.links.is_empty() }
}

proof fn group_is_bounded(
  network: Network,
  demands: [Demand],
  routes: [List<Route>],
  costs: Costs,
  group: [Int],
) {
  spec tally = tally_of_group(network, demands, routes, costs, group)

  require are_all_within(costs, max_cost), are_all_light(network.classes, demands, routes)
  require routes.size == demands.size, every index in group { 0 <= index < demands.size }

  claim 0.0 <= tally.cost <= max_subtotal, 0.0 <= tally.unweighted_cost <= max_subtotal
  claim every index in group {
    pays_for(
      tally,
      routes[index],
      demands[index].weight_in(network.classes),
      costs.of(demands[index]),
    )
  }

  claim if every index in group { stays_put(network, demands, routes, costs, index) } {
    not tally.has_detour
  }

  if group.last() is some(last) {
    group_is_bounded(network, demands, routes, costs, group[..group.size - 1])
    earlier = tally_of_group(network, demands, routes, costs, group[..group.size - 1])
    least = least_for(network, costs, demands[last])
    weight = demands[last].weight_in(network.classes)
    payments_are_bounded(earlier, routes[last], weight, costs.of(demands[last]), least)
  }
}

proof fn groups_are_bounded(
  network: Network,
  demands: [Demand],
  routes: [List<Route>],
  costs: Costs,
  groups: [List<Int>],
) {
  spec tally = tally_of_groups(network, demands, routes, costs, groups)

  require are_all_within(costs, max_cost), are_all_light(network.classes, demands, routes)
  require routes.size == demands.size,
    every group in groups {
      every index in group { 0 <= index < demands.size }
    }

  claim 0.0 <= tally.cost <= max_total, 0.0 <= tally.unweighted_cost <= max_total
  claim every group in groups {
    every index in group {
      pays_for(
        tally,
        routes[index],
        demands[index].weight_in(network.classes),
        costs.of(demands[index]),
      )
    }
  }

  claim if every group in groups {
    every index in group { stays_put(network, demands, routes, costs, index) }
  } {
    not tally.has_detour
  }

  if groups.last() is some(last) {
    groups_are_bounded(network, demands, routes, costs, groups[..groups.size - 1])
    group_is_bounded(network, demands, routes, costs, last)
    earlier = tally_of_groups(network, demands, routes, costs, groups[..groups.size - 1])
    part = tally_of_group(network, demands, routes, costs, last)
    sum_grows(earlier.cost, part.cost, max_total, max_subtotal)
    sum_grows(earlier.unweighted_cost, part.unweighted_cost, max_total, max_subtotal)
  }
}

proof fn trickles_stay_small(routes: [Route]) {
  require every route in routes { 0.0 < route.flow <= min_flow }
  claim flow_of(routes) <= 0.95 * min_amount

  if routes.last() is some(last) { trickles_stay_small(routes[..routes.size - 1]) }
}

proof fn some_route_is_busy(routes: [Route], amount: F64) {
  require add_up_to(routes, amount), min_amount <= amount <= max_amount
  claim any route in routes { route.flow >= min_flow }

  if every route in routes { route.flow < min_flow } {
    trickles_stay_small(routes[..routes.size - 1])
  }
}

proof fn busy_route_pays(network: Network, demand: Demand, route: Route, goal: Goal, loads: [F64]) {
  spec link_costs = costs_at(network.links, goal, loads)
  spec own_costs = with_tolls(network, goal, link_costs).of(demand)
  spec load = route.flow * demand.weight_in(network.classes)

  require loads.size == network.links.size,
    are_within(loads, max_load),
    are_within(link_costs, max_cost)
  require have_small_tolls(network.classes), network.has_class(demand.class)
  require has_no_free_path(network, demand),
    network.is_path_for(route.links, demand.from, demand.to, demand.class)
  require min_load <= load <= max_amount, every link in route.links { load <= loads[link] }

  claim load * cost_of(route.links, own_costs) >= F64.smallest_normal()

  prove every link in route.links {
    if is_costly(network.links[link].curve) { link_costs[link] >= min_cost }
  }

  tolls_only_add(network, goal, link_costs)
  path_is_bounded(route.links, own_costs)
  product_grows(min_load, min_cost, load, cost_of(route.links, own_costs))
}

internal proof fn tally_is_in_range(
  network: Network,
  demands: [Demand],
  routes: [List<Route>],
  goal: Goal,
  loads: [F64],
) {
  spec link_costs = costs_at(network.links, goal, loads)
  spec costs = with_tolls(network, goal, link_costs)
  spec tally = tally_of(network, demands, routes, costs)

  require is_moderate(network, demands),
    network.can_take(demands),
    are_routes(network, demands, routes)
  require loads.size == network.links.size,
    are_within(loads, max_load),
    are_within(link_costs, max_cost)
  require every link, load in loads {
    identical(load, load_on(link, network.classes, demands, routes))
  }

  require are_all_light(network.classes, demands, routes)
  require every index, demand in demands {
    if sends(network, demand) {
      add_up_to(routes[index], demand.amount) and least_for(network, costs, demand) >= 0.0
    }
  }

  claim tally.is_in_range()

  tolls_only_add(network, goal, link_costs)
  senders_are_grouped(network, demands, network.node_count)
  groups_are_bounded(
    network,
    demands,
    routes,
    costs,
    senders_by_origin(network, demands, network.node_count),
  )
  prove every index, demand in demands {
    if sends(network, demand) and demand.from != demand.to { tally.cost >= F64.smallest_normal() }
  } by {
    prove pays_for(
      tally,
      routes[index],
      demands[index].weight_in(network.classes),
      costs.of(demands[index]),
    )
    some_route_is_busy(routes[index], demand.amount)
    if routes[index].first_where(route => route.flow >= min_flow) is some(busy) {
      weight = demand.weight_in(network.classes)
      product_grows(min_flow, min_weight, busy.flow, weight)
      prove every link in busy.links { busy.flow * weight <= loads[link] } by {
        load_is_bounded(link, network.classes, demands, routes)
      }

      busy_route_pays(network, demand, busy, goal, loads)
    }
  }
}

internal proof fn delay_is_absorbed(total: F64, load: F64, delay: F64) {
  claim if 0.0 <= total <= max_subtotal and 0.0 <= load <= max_load and 0.0 <= delay <= max_cost {
    0.0 <= total + load * delay <= max_subtotal
  } by {
    product_grows(load, delay, max_load, max_cost)
    sum_grows(total, load * delay, max_subtotal, max_payment)
  }
}

spec fn is_part_of(reduced: Network, network: Network) -> Bool {
  identical(reduced.links, network.links)
    and identical(reduced.classes, network.classes)
    and every link, is_open in reduced.is_open {
      if is_open { network.is_open[link] }
    }
}

proof fn path_was_open(
  reduced: Network,
  network: Network,
  path: [u32],
  from: Int,
  to: Int,
  class: Int,
) {
  require is_part_of(reduced, network), reduced.is_path_for(path, from, to, class)
  claim network.is_path_for(path, from, to, class)

  if path.last() is some(last) {
    path_was_open(reduced, network, path[..path.size - 1], from, network.links[last].from, class)
  }
}

internal proof fn closure_stays_moderate(reduced: Network, network: Network, demands: [Demand]) {
  require is_part_of(reduced, network)
  claim if is_moderate(network, demands) { is_moderate(reduced, demands) }

  prove every demand in demands {
    if has_no_free_path(network, demand) { has_no_free_path(reduced, demand) }
  } by {
    prove every path: Path {
      if reduced.is_path_for(path.links, demand.from, demand.to, demand.class) {
        has_costly_link(reduced.links, path.links)
      }
    } by {
      path_was_open(reduced, network, path.links, demand.from, demand.to, demand.class)
    }
  }
}
