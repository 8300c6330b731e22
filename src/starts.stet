// Turns an earlier assignment into the routes that the work begins from.
//
// A start and a closure both drop the routes that can't be taken any more, but they differ in where
// the dropped flow goes. A start shares it out, and after a closure the busiest route gets it all.
// Answers depend on which is done, so neither can stand in for the other.

part proofs/starts

import ./assignments { Assignment, is_increasing }
import ./curves { Goal, is_positive }
import ./gaps { class_costs_at, worst_gap_hides_nothing }
import ./networks { Demand, Network, RoadMap }
import ./options { Options }
import ./problems { Problem }
import ./routes { Route, are_routes, can_start, carries, rescale, serves }
import ./solver { keeps_flows, leave_nothing_to_do, loads_of }

// Demands and links are matched by their numbers, and links may have been added at the end.
pub spec fn fits(start: Assignment, network: Network, demands: [Demand]) -> Bool {
  start.routes.size == demands.size and start.loads.size <= network.links.size
}

// Whether it's a converged answer to this very problem, so that nothing has changed.
pub spec fn is_converged_answer(
  start: Assignment,
  network: Network,
  demands: [Demand],
  goal: Goal,
  options: Options,
) -> Bool {
  start.is_converged and start.is_sound(network, demands, goal, options)
}

// Whether it's the start over again, in no rounds. Only the sign of a worst gap of 0 is left open.
pub spec fn repeats(found: Assignment, start: Assignment) -> Bool {
  found.worst_gap == start.worst_gap
    and identical(found, Assignment { ..start, rounds: 0, worst_gap: found.worst_gap })
}

// For a start, each demand's whole amount is shared among its usable routes.
pub fn routes_from(start: Assignment, network: Network, demands: [Demand]) -> List<List<Route>>
    fails Problem {
  claim succeeds == (fits(start, network, demands) and network.can_take(demands))
  claim if succeeds { can_start(network, demands, result) }
  claim if succeeds {
    every index, demand in demands {
      if start.routes[index].is_empty() or carries(network, start.routes[index], demand) {
        identical(result[index], start.routes[index])
      }
    }
  }

  claim if fails problem {
    if fits(start, network, demands) {
      network.has_bad_demand(demands, problem)
    } else {
      problem is :bad_start
    }
  }

  if start.routes.size != demands.size or start.loads.size > network.links.size { fail :bad_start }
  network.check_demands(demands)

  maps = network.road_maps()
  var routes = List<List<Route>>()
  for index, demand in demands {
    var kept = usable_routes(start.routes[index], network, maps[demand.class], demand)
    rescale(edit kept, demand.amount)
    routes.push(kept)
  }

  routes
}

// After a closure, the usable routes keep their flows, and may fall short of their demand. The
// solver gives the rest to the busiest when it settles them, once the demands that lost every route
// have chosen a new one.
pub fn routes_after_closure(
  before: [List<Route>],
  reduced: Network,
  demands: [Demand],
) -> List<List<Route>> {
  proved require reduced.can_take(demands) and before.size == demands.size
  proved require every index, demand in demands {
    every route in before[index] { route.flow <= demand.amount }
  }

  claim can_start(reduced, demands, result)

  maps = reduced.road_maps()
  var routes = List<List<Route>>()
  for index, demand in demands {
    routes.push(usable_routes(before[index], reduced, maps[demand.class], demand))
  }

  routes
}

// The earlier routes that the demand may still take.
fn usable_routes(earlier: [Route], network: Network, map: RoadMap, demand: Demand) -> List<Route> {
  proved require network.has_map(map, demand.class) and demand.amount.is_finite()
  claim every route in result {
    earlier.has(route) and route.flow > 0.0 and serves(network, route.links, demand)
  }

  claim if earlier.is_empty() or carries(network, earlier, demand) { identical(result, earlier) }

  var kept = List<Route>()
  for route in earlier {
    if is_usable(route, network, map, demand) { kept.push(route) }
  }

  kept
}

// Anything may have changed since the route was found, and a caller can make one by hand.
fn is_usable(route: Route, network: Network, map: RoadMap, demand: Demand) -> Bool {
  proved require network.has_map(map, demand.class)
  claim result == (is_positive(route.flow) and serves(network, route.links, demand))

  is_positive(route.flow)
    and route.links.is_empty() == (demand.from == demand.to)
    and network.permits(map, route.links, demand)
}
