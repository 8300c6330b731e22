// Turns an earlier assignment into the routes that the work begins from.

part proofs/starts

import ./assignments { Assignment, is_increasing }
import ./curves { Goal, is_positive }
import ./gaps { class_costs_at, worst_gap_hides_nothing }
import ./networks { Demand, Network, RoadMap }
import ./options { Options }
import ./problems { Problem }
import ./routes { Route, are_routes, can_start, carries, rescale, serves }
import ./solver { keeps_flows, leave_nothing_to_do, loads_of }

// Demands and links are matched by their numbers, and links may have been added at the end.
pub spec fn fits(start: Assignment, network: Network, demands: [Demand]) -> Bool {
  start.routes.size == demands.size and start.loads.size <= network.links.size
}

// Whether it's a converged answer to this very problem, so that nothing has changed.
pub spec fn is_converged_answer(
  start: Assignment,
  network: Network,
  demands: [Demand],
  goal: Goal,
  options: Options,
) -> Bool {
  start.is_converged and start.is_sound(network, demands, goal, options)
}

// Whether it's the start over again, in no rounds. Only the sign of a worst gap of 0 is left open.
pub spec fn repeats(found: Assignment, start: Assignment) -> Bool {
  found.worst_gap == start.worst_gap
    and identical(found, Assignment { ..start, rounds: 0, worst_gap: found.worst_gap })
}

pub fn routes_from(start: Assignment, network: Network, demands: [Demand]) -> List<List<Route>>
    fails Problem {
  claim succeeds == (fits(start, network, demands) and network.can_take(demands))
  claim if succeeds { can_start(network, demands, result) }
  claim if succeeds {
    every index, demand in demands {
      if start.routes[index].is_empty() or carries(network, start.routes[index], demand) {
        identical(result[index], start.routes[index])
      }
    }
  }

  claim if fails problem {
    if fits(start, network, demands) {
      network.has_bad_demand(demands, problem)
    } else {
      problem is :bad_start
    }
  }

  if start.routes.size != demands.size or start.loads.size > network.links.size { fail :bad_start }
  network.check_demands(demands)

  maps = network.road_maps()
  var routes = List<List<Route>>()
  for index, demand in demands {
    routes.push(carried_over(start.routes[index], network, maps[demand.class], demand))
  }

  routes
}

// The earlier routes that the demand may still take, with all of its amount shared among them.
fn carried_over(earlier: [Route], network: Network, map: RoadMap, demand: Demand) -> List<Route> {
  proved require network.has_map(map, demand.class)
  proved require demand.amount >= 0.0 and demand.amount.is_finite()
  claim result.is_empty() or carries(network, result, demand)
  claim if earlier.is_empty() or carries(network, earlier, demand) { identical(result, earlier) }

  var kept = List<Route>()
  for done, route in earlier {
    invariant if carries(network, earlier, demand) { identical(kept, earlier[..done]) }

    if is_usable(route, network, map, demand) { kept.push(route) }
  }

  rescale(edit kept, demand.amount)
  kept
}

// Anything may have changed since the route was found, and a caller can make one by hand.
fn is_usable(route: Route, network: Network, map: RoadMap, demand: Demand) -> Bool {
  proved require network.has_map(map, demand.class)
  claim result == (is_positive(route.flow) and serves(network, route.links, demand))

  is_positive(route.flow)
    and route.links.is_empty() == (demand.from == demand.to)
    and network.permits(map, route.links, demand)
}
