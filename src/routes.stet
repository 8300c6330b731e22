// The routes that carry a demand, the loads that they put on links, and the rules that they obey.

import ./classes { Class }
import ./networks { Demand, Network, are_below, have_classes }
import ./reach { has_path }

// A demand's flows add up to it to within one part in this many, which is 2^51.
const precision = 2_251_799_813_685_248.0

// This is 2^64. Dividing by it keeps the flows' shares, and then no sum of them can overflow.
const headroom = 18_446_744_073_709_551_616.0

// The links that some of a demand's flow crosses, in order. There are none if the demand ends where
// it starts.
pub data Route { links: List<u32>, flow: F64 }

// Each link's load, given each demand's routes.
internal fn link_loads(network: Network, demands: [Demand], routes: [List<Route>]) -> List<F64> {
  proved require routes.size == demands.size and have_classes(demands, network.classes)
  proved require every its_routes in routes { stay_below(its_routes, network.links.size) }
  claim result.size == network.links.size
  claim every link, load in result {
    identical(load, load_on(link, network.classes, demands, routes))
  }

  var loads = List.filled(network.links.size, 0.0)
  for index, its_routes in routes {
    spread(edit loads, its_routes, network.classes[demands[index].class].weight)
  }

  loads
}

// One class's flow on each link.
internal fn link_flows(
  link_count: Size,
  class: Int,
  demands: [Demand],
  routes: [List<Route>],
) -> List<F64> {
  proved require routes.size == demands.size
  proved require every its_routes in routes { stay_below(its_routes, link_count) }
  claim result.size == link_count
  claim every link, flow in result { identical(flow, flow_on(link, class, demands, routes)) }

  var flows = List.filled(link_count, 0.0)
  for index, its_routes in routes {
    if demands[index].class == class { spread(edit flows, its_routes, 1.0) }
  }

  flows
}

// Adds each route's flow, times the weight, to every link that it crosses.
fn spread(edit loads: [F64], routes: [Route], weight: F64) {
  proved require stay_below(routes, loads.size)
  claim every link, load in loads {
    identical(load, plus_routes((old loads)[link], link, routes, weight))
  }

  for route in routes {
    for crossed in route.links { loads[crossed] += route.flow * weight }
  }
}

// The sum of the flows that cross a link, each times its weight, added in order.
pub spec fn load_on(link: Int, classes: [Class], demands: [Demand], routes: [List<Route>]) -> F64 {
  last = routes.last() else return 0.0
  earlier = load_on(link, classes, demands, routes[..routes.size - 1])
  demand = demands.get(routes.size - 1) else return earlier
  plus_routes(earlier, link, last, demand.weight_in(classes))
}

internal spec fn are_loads_of(
  loads: [F64],
  network: Network,
  demands: [Demand],
  routes: [List<Route>],
) -> Bool {
  loads.size == network.links.size and every link, load in loads {
    identical(load, load_on(link, network.classes, demands, routes))
  }
}

// The sum of one class's flows that cross a link, added in order.
pub spec fn flow_on(link: Int, class: Int, demands: [Demand], routes: [List<Route>]) -> F64 {
  last = routes.last() else return 0.0
  earlier = flow_on(link, class, demands, routes[..routes.size - 1])
  demand = demands.get(routes.size - 1) else return earlier
  if demand.class == class { plus_routes(earlier, link, last, 1.0) } else { earlier }
}

internal spec fn plus_routes(load: F64, link: Int, routes: [Route], weight: F64) -> F64 {
  last = routes.last() else return load
  earlier = plus_routes(load, link, routes[..routes.size - 1], weight)
  plus_crossings(earlier, link, last.links, last.flow * weight)
}

internal spec fn plus_crossings(load: F64, link: Int, path: [u32], flow: F64) -> F64 {
  last = path.last() else return load
  before = plus_crossings(load, link, path[..path.size - 1], flow)
  if last == link { before + flow } else { before }
}

// Drops the routes that carry nothing, and gives the busiest one whatever the others leave of the
// amount, so that rounding errors can't build up from one round to the next. It goes last. Flows
// that add up already are left exactly as they are, so that one answer can be the start of another.
internal fn settle(edit routes: List<Route>, amount: F64) {
  proved require amount >= 0.0 and amount.is_finite()
  claim if (old routes).is_empty() { routes.is_empty() } else { add_up_to(routes, amount) }
  claim if add_up_to(old routes, amount) { identical(routes, old routes) }
  claim if add_up_to(in_use(old routes), amount) { identical(routes, in_use(old routes)) }
  claim every route in routes {
    any earlier in old routes { earlier.links == route.links }
  }

  if amount == 0.0 { routes.clear() }
  if routes.any(route => route.flow > 0.0) {
    routes.retain(route => route.flow > 0.0)
    if ends_with_remainder(routes, amount) { return }
  }

  var busiest = routes.remove(routes.find_max_by(route => route.flow) else return)
  routes.retain(route => route.flow > 0.0)
  busiest.flow = amount - make_room(edit routes, amount)
  routes.push(busiest)
}

// Makes the routes carry this amount, in the shares that they have. If they carry it already, their
// flows are left exactly as they are.
internal fn rescale(edit routes: List<Route>, amount: F64) {
  proved require amount >= 0.0 and amount.is_finite() and every route in routes { route.flow > 0.0 }
  claim if (old routes).is_empty() { routes.is_empty() } else { add_up_to(routes, amount) }
  claim if add_up_to(old routes, amount) { identical(routes, old routes) }
  claim every route in routes {
    any earlier in old routes { earlier.links == route.links }
  }

  if ends_with_remainder(routes, amount) { return }

  if not total_flow(routes).is_finite() {
    for edit route in routes { route.flow /= headroom }
  }

  // The share comes first, since the ratio of the two amounts could overflow.
  total = total_flow(routes)
  for edit route in routes { route.flow = route.flow / total * amount }
  settle(edit routes, amount)
}

// Drops routes from the end until one more can carry the rest of the amount, and returns their
// total flow. Rounding could only make it drop any if there were many millions of routes.
fn make_room(edit routes: List<Route>, amount: F64) -> F64 {
  proved require amount > 0.0 and amount.is_finite() and every route in routes { route.flow > 0.0 }
  claim identical(result, flow_of(routes)) and 0.0 <= result < amount
  claim is_within_rounding(result + (amount - result), amount)
  claim routes.size <= (old routes).size and identical(routes, (old routes)[..routes.size])

  while not routes.is_empty() {
    others = total_flow(routes)
    if can_top_up(others, amount) { return others }
    _ = routes.pop()
  }

  0.0
}

fn ends_with_remainder(routes: [Route], amount: F64) -> Bool {
  proved require amount.is_finite() and every route in routes { route.flow > 0.0 }
  claim result == (not routes.is_empty() and add_up_to(routes, amount))

  last = routes.last() else return false
  others = total_flow(routes[..routes.size - 1])
  last.flow == amount - others and can_top_up(others, amount)
}

// Whether one more flow can bring the others up to the amount, within rounding. It can whenever
// they're less than the amount, but the prover only follows a rounding error for numbers of
// moderate size. Testing the sum is what lets `add_up_to` be claimed at every size.
fn can_top_up(others: F64, amount: F64) -> Bool {
  claim result == (others < amount and is_within_rounding(others + (amount - others), amount))
  claim if 0.0 <= others < amount and 1e-50 <= amount <= 1e50 { result }

  total = others + (amount - others)
  prove if 0.0 <= others < amount and amount <= 1e50 { (total - amount).abs() <= 1e36 }
  others < amount and (total - amount).abs() * precision <= amount
}

fn total_flow(routes: [Route]) -> F64 {
  claim identical(result, flow_of(routes))

  var total = 0.0
  for route in routes { total += route.flow }
  total
}

// The sum of the routes' flows, added in order.
pub spec fn flow_of(routes: [Route]) -> F64 {
  claim if every route in routes { route.flow > 0.0 } {
    result >= 0.0 and every route in routes { route.flow <= result }
  }

  last = routes.last() else return 0.0
  flow_of(routes[..routes.size - 1]) + last.flow
}

// Every flow is positive, the last is what the others leave of the amount, and their sum is within
// rounding of it.
pub spec fn add_up_to(routes: [Route], amount: F64) -> Bool {
  last = routes.last() else return amount == 0.0
  (every route in routes { 0.0 < route.flow <= amount })
    and identical(last.flow, amount - flow_of(routes[..routes.size - 1]))
    and is_within_rounding(flow_of(routes), amount)
}

// It's the error that's scaled, since a tiny limit would be rounded.
spec fn is_within_rounding(total: F64, amount: F64) -> Bool {
  opaque

  (total - amount).abs() * precision <= amount
}

// Whether the routes carry all of a demand, each along a real path.
pub spec fn carries(network: Network, routes: [Route], demand: Demand) -> Bool {
  add_up_to(routes, demand.amount)
    and every route in routes { serves(network, route.links, demand) }
}

// Whether this is a path for the demand, which goes nowhere if it ends where it starts.
pub spec fn serves(network: Network, path: [u32], demand: Demand) -> Bool {
  network.is_path_for(path, demand.from, demand.to, demand.class)
    and path.is_empty() == (demand.from == demand.to)
}

// Whether the demand has flow to send, and a path to send it on.
pub spec fn sends(network: Network, demand: Demand) -> Bool {
  demand.amount > 0.0 and has_path(network, demand.from, demand.to, demand.class)
}

// What's true of the routes throughout the work, whatever their flows.
pub spec fn are_routes(network: Network, demands: [Demand], routes: [List<Route>]) -> Bool {
  routes.size == demands.size and every index, demand in demands {
    (routes[index].is_empty() or sends(network, demand))
      and every route in routes[index] { serves(network, route.links, demand) }
  }
}

// Whether the work can begin from these routes. They needn't carry all of their demands.
pub spec fn can_start(network: Network, demands: [Demand], routes: [List<Route>]) -> Bool {
  are_routes(network, demands, routes) and every index, demand in demands {
    every route in routes[index] { 0.0 < route.flow <= demand.amount }
  }
}

internal spec fn are_all_routed(
  network: Network,
  demands: [Demand],
  routes: [List<Route>],
) -> Bool {
  are_routes(network, demands, routes) and every index, demand in demands {
    if sends(network, demand) { not routes[index].is_empty() }
  }
}

// Whether the routes carry all of every demand that has a path.
internal spec fn carry_all(network: Network, demands: [Demand], routes: [List<Route>]) -> Bool {
  are_routes(network, demands, routes) and every index, demand in demands {
    if has_path(network, demand.from, demand.to, demand.class) {
      carries(network, routes[index], demand)
    }
  }
}

internal spec fn in_use(routes: [Route]) -> [Route] { routes.filter(route => route.flow > 0.0) }

internal spec fn have_same_paths(routes: [Route], others: [Route]) -> Bool {
  routes.size == others.size and every index, route in routes { route.links == others[index].links }
}

internal spec fn all_have_same_paths(routes: [List<Route>], others: [List<Route>]) -> Bool {
  routes.size == others.size
    and every demand, its_routes in routes { have_same_paths(its_routes, others[demand]) }
}

internal spec fn stay_below(routes: [Route], link_count: Int) -> Bool {
  every route in routes { are_below(route.links, link_count) }
}
