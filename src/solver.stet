// Alternates between finding the cheapest paths and shifting flow toward them.

part proofs/solver

import ./assignments { Assignment, answer }
import ./curves { Goal, is_amount }
import ./flows { Flows }
import ./gaps { class_costs_at, own_gap_of, tally_of }
import ./moderation { is_due_to_costs }
import ./networks { Demand, Network }
import ./options { Options }
import ./problems { Problem }
import ./progress { Progress, measure, traffic_of }
import ./reach
import ./refusals { check_input, is_fair_refusal }
import ./routes {
  Route, add_up_to, are_loads_of, are_routes, can_start, carries, in_use, load_on, sends, settle,
}
import ./steering { Steering }
import ./surveys { DemandGroup, Surveyor }
import ./sweeps { balance_each }
import ./traffic { Traffic }

// How many groups of demands are searched side by side. It's fixed, so that the cores don't affect
// the answer.
const batch_size = 16

// Whether each demand that its earlier routes carry in full has just those, with the same flows.
pub spec fn keeps_flows(
  network: Network,
  demands: [Demand],
  earlier: [List<Route>],
  routes: [List<Route>],
) -> Bool {
  earlier.size == demands.size and routes.size == demands.size and every index, demand in demands {
    if carries(network, earlier[index], demand) { identical(routes[index], earlier[index]) }
  }
}

// Whether these routes carry all that can be carried, and meet both tolerances.
pub spec fn leave_nothing_to_do(
  network: Network,
  demands: [Demand],
  goal: Goal,
  options: Options,
  routes: [List<Route>],
) -> Bool {
  costs = class_costs_at(network, goal, loads_of(network, demands, routes))
  routes.size == demands.size
    and tally_of(network, demands, routes, costs).gap() <= options.tolerance
    and every index, demand in demands {
      (not sends(network, demand) or carries(network, routes[index], demand))
        and own_gap_of(network, demands, routes, costs, index) <= options.demand_tolerance
    }
}

pub spec fn loads_of(network: Network, demands: [Demand], routes: [List<Route>]) -> [F64] {
  range_list(0, network.links.size).map(link => load_on(link, network.classes, demands, routes))
}

// `start` has the routes to begin from, for each demand. If any demand has none, it begins on its
// cheapest path.
pub fn solve(
  network: Network,
  demands: [Demand],
  goal: Goal,
  options: Options,
  take start: List<List<Route>>,
) -> Assignment fails Problem {
  proved require can_start(network, demands, start)
  claim if succeeds { result.is_sound(network, demands, goal, options) }
  claim if fails problem { is_fair_refusal(problem, network, demands, options) }
  claim if succeeds and result.rounds == 0 {
    keeps_flows(network, demands, old start, result.routes)
  }

  claim if succeeds and leave_nothing_to_do(network, demands, goal, options, old start) {
    result.rounds == 0
  }

  check_input(network, demands, options)
  is_served = reach.served(network, demands)
  surveyor = Surveyor(network, demands, is_served)

  spec given = start
  spec is_done = leave_nothing_to_do(network, demands, goal, options, given)
  var routes = start, rounds = 0, steering = Steering(options)
  first = traffic_of(network, demands, goal, routes)
  add_routes(surveyor, lacking_routes(surveyor, routes), edit routes, first)
  loop {
    // Whatever a round does, every demand that sends flow has a real path for it.
    invariant are_all_routed(network, demands, routes)
    invariant if rounds == 0 { only_offers(given, routes) } else { not is_done }
    decreases options.max_rounds - rounds

    // Each round adds the loads up afresh, so the gap is measured on exactly what's returned.
    spec unsettled = routes
    settle_all(network, demands, edit routes)
    proof if rounds == 0 {
      offers_are_dropped(network, demands, given, unsettled, routes)
    }

    traffic = traffic_of(network, demands, goal, routes)
    progress = measure(surveyor, routes, traffic)
    proof if is_done {
      is_done_at_once(network, demands, goal, options, given, routes, traffic.loads, progress)
    }

    if progress.meets(options) or rounds == options.max_rounds {
      return answer(network, demands, options, is_served, routes, traffic, progress, rounds)
    }

    var flows = Flows(demands, routes, traffic)
    explore(surveyor, edit flows)
    steering.rebalance(edit flows, rounds, progress)
    routes = flows.into_routes()
    rounds += 1
  }
}

// Offers each demand its cheapest path, and shifts flow to it. This searches a few groups at a
// time, at the latest costs. With one search for all, everyone would be offered the same few
// shortcuts, the first comers would fill them, and a large problem would take several times as many
// rounds.
fn explore(surveyor: Surveyor, edit flows: Flows) fails Problem {
  spec network = surveyor.network

  proved require flows.traffic.is_on(network)
  proved require are_all_routed(network, surveyor.demands, flows.routes)
  claim flows.continues(old flows), are_all_routed(network, surveyor.demands, flows.routes)
  claim if fails problem { problem.is_numeric(network.links.size) }
  claim if (old flows).is_bounded() and fails problem {
    is_due_to_costs(problem, network.links, network.classes)
  }

  for batch in surveyor.groups.chunks(batch_size) {
    flows.traffic.check_costs()
    survey = surveyor.survey(batch, flows.routes, flows.traffic)
    for shortcut in take survey.shortcuts { flows.add_route(shortcut.demand, shortcut.links) }
    for group in batch { _ = balance_each(edit flows, group.demands, 0.0) }
  }
}

// The groups that have a demand with no route. After a start there are usually few.
fn lacking_routes(surveyor: Surveyor, routes: [List<Route>]) -> List<DemandGroup> {
  proved require routes.size == surveyor.demands.size
  claim every group in result { group.fits(surveyor.network, surveyor.demands) }
  claim every index, demand in surveyor.demands {
    if sends(surveyor.network, demand) and routes[index].is_empty() {
      any group in result { group.demands.has(index) }
    }
  }

  var lacking = List<DemandGroup>()
  for done, group in surveyor.groups {
    invariant every earlier in surveyor.groups[..done] {
      every demand in earlier.demands {
        if routes[demand].is_empty() {
          any kept in lacking { kept.demands.has(demand) }
        }
      }
    }

    if group.demands.any(demand => routes[demand].is_empty()) { lacking.push(group) }
  }

  lacking
}

// Gives each demand from these groups its cheapest path. A demand's first route takes all of it,
// and later ones start empty.
fn add_routes(
  surveyor: Surveyor,
  groups: [DemandGroup],
  edit routes: [List<Route>],
  traffic: Traffic,
) fails Problem {
  proved require traffic.is_on(surveyor.network)
  proved require every group in groups { group.fits(surveyor.network, surveyor.demands) }
  proved require are_routes(surveyor.network, surveyor.demands, routes)
  claim if fails problem { problem.is_numeric(surveyor.network.links.size) }
  claim if traffic.is_bounded() and fails problem {
    is_due_to_costs(problem, traffic.links, surveyor.network.classes)
  }

  claim are_routes(surveyor.network, surveyor.demands, routes)
  claim every demand, its_routes in routes { its_routes.size >= (old routes)[demand].size }
  claim only_offers(old routes, routes)
  claim if succeeds {
    every group in groups {
      every demand in group.demands { not routes[demand].is_empty() }
    }
  }

  traffic.check_costs()
  survey = surveyor.survey(groups, routes, traffic)
  for shortcut in take survey.shortcuts {
    edit its_routes = routes[shortcut.demand]
    flow = if its_routes.is_empty() { surveyor.demands[shortcut.demand].amount } else { 0.0 }
    its_routes.push(Route { links: shortcut.links, flow })
  }
}

// Whether the demands that had routes have gained only ones that carry nothing.
spec fn only_offers(earlier: [List<Route>], routes: [List<Route>]) -> Bool {
  earlier.size == routes.size and every index, its_routes in earlier {
    its_routes.is_empty() or identical(in_use(routes[index]), in_use(its_routes))
  }
}

fn settle_all(network: Network, demands: [Demand], edit routes: [List<Route>]) {
  proved require are_all_routed(network, demands, routes)
  proved require every demand in demands { is_amount(demand.amount) }
  claim are_all_routed(network, demands, routes)
  claim every index, demand in demands {
    if reach.has_path(network, demand.from, demand.to, demand.class) {
      carries(network, routes[index], demand)
    }
  }

  claim keeps_whole(demands, old routes, routes)

  for index, edit its_routes in routes { settle(edit its_routes, demands[index].amount) }
}

// Whether the demands whose flows added up have lost just the routes that carried nothing.
spec fn keeps_whole(demands: [Demand], earlier: [List<Route>], routes: [List<Route>]) -> Bool {
  earlier.size == demands.size and routes.size == demands.size and every index, demand in demands {
    if add_up_to(in_use(earlier[index]), demand.amount) {
      identical(routes[index], in_use(earlier[index]))
    }
  }
}

spec fn are_all_routed(network: Network, demands: [Demand], routes: [List<Route>]) -> Bool {
  are_routes(network, demands, routes) and every index, demand in demands {
    if sends(network, demand) { not routes[index].is_empty() }
  }
}
