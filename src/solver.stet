// Alternates between finding the cheapest paths and shifting flow toward them.

part proofs/solver

import ./assignments { Assignment, answer }
import ./curves { Goal }
import ./exploring { explore, route_newcomers }
import ./flows { Flows }
import ./gaps { class_costs_at, own_gap_of, tally_of }
import ./networks { Demand, Network }
import ./options { Options }
import ./problems { Problem }
import ./progress { Progress, measure, traffic_of }
import ./reach
import ./refusals { check_input, is_due_to_extremes, is_fair_refusal }
import ./routes {
  Route, are_all_routed, are_loads_of, are_routes, can_start, carries, carry_all, load_on, sends,
  settle,
}
import ./steering { Steering }
import ./surveys { Surveyor }

// Whether each demand that its earlier routes carry in full has just those, with the same flows.
pub spec fn keeps_flows(
  network: Network,
  demands: [Demand],
  earlier: [List<Route>],
  routes: [List<Route>],
) -> Bool {
  earlier.size == demands.size and routes.size == demands.size and every index, demand in demands {
    if carries(network, earlier[index], demand) { identical(routes[index], earlier[index]) }
  }
}

// Whether these routes carry all that can be carried, and meet both tolerances.
pub spec fn leave_nothing_to_do(
  network: Network,
  demands: [Demand],
  goal: Goal,
  options: Options,
  routes: [List<Route>],
) -> Bool {
  costs = class_costs_at(network, goal, loads_of(network, demands, routes))
  routes.size == demands.size
    and tally_of(network, demands, routes, costs).gap() <= options.tolerance
    and every index, demand in demands {
      (not sends(network, demand) or carries(network, routes[index], demand))
        and own_gap_of(network, demands, routes, costs, index) <= options.demand_tolerance
    }
}

pub spec fn loads_of(network: Network, demands: [Demand], routes: [List<Route>]) -> [F64] {
  range_list(0, network.links.size).map(link => load_on(link, network.classes, demands, routes))
}

// Each round measures the gaps, and unless that ends the work, offers the demands cheaper paths and
// rebalances their flows. `start` has the routes to begin from, for each demand. If any demand has
// none, it begins on its cheapest path.
pub fn solve(
  network: Network,
  demands: [Demand],
  goal: Goal,
  options: Options,
  take start: List<List<Route>>,
) -> Assignment fails Problem {
  spec is_done = leave_nothing_to_do(network, demands, goal, options, old start)

  proved require can_start(network, demands, start)
  claim if succeeds { result.is_sound(network, demands, goal, options) }
  claim if fails problem { is_fair_refusal(problem, network, demands, options) }
  claim if succeeds and result.rounds == 0 {
    keeps_flows(network, demands, old start, result.routes)
  }

  claim if succeeds and is_done { result.rounds == 0 }

  check_input(network, demands, options)
  maps = network.road_maps()
  is_served = reach.served(network, maps, demands)
  surveyor = Surveyor(network, maps, demands, is_served)
  var routes = first_routes(surveyor, goal, start), steering = Steering(options), rounds = 0
  loop {
    // Whatever a round does, it leaves every demand that has a path carried in full.
    invariant carry_all(network, demands, routes)
    decreases options.max_rounds - rounds

    traffic = traffic_of(network, demands, goal, routes)
    progress = measure(surveyor, routes, traffic)
    proof if is_done {
      is_done_at_once(network, demands, goal, options, old start, routes, traffic.loads, progress)
    }

    if progress.meets(options) or rounds >= options.max_rounds {
      return answer(network, demands, options, is_served, routes, traffic, progress, rounds)
    }

    var flows = Flows(demands, routes, traffic)
    explore(surveyor, edit flows)
    steering.rebalance(edit flows, rounds, progress)
    routes = flows.into_routes()
    settle_all(network, demands, edit routes)
    rounds += 1
  }
}

fn first_routes(surveyor: Surveyor, goal: Goal, take start: List<List<Route>>) -> List<List<Route>>
    fails Problem {
  spec network = surveyor.network
  spec demands = surveyor.demands

  proved require network.can_take(demands) and can_start(network, demands, start)
  claim if succeeds {
    carry_all(network, demands, result) and keeps_flows(network, demands, old start, result)
  }

  claim if fails problem { is_due_to_extremes(problem, network, demands) }

  var routes = start
  traffic = traffic_of(surveyor.network, surveyor.demands, goal, routes)
  route_newcomers(surveyor, traffic, edit routes)
  settle_all(surveyor.network, surveyor.demands, edit routes)
  routes
}

fn settle_all(network: Network, demands: [Demand], edit routes: [List<Route>]) {
  proved require network.can_take(demands) and are_all_routed(network, demands, routes)
  claim carry_all(network, demands, routes), keeps_flows(network, demands, old routes, routes)

  for index, edit its_routes in routes { settle(edit its_routes, demands[index].amount) }
}
