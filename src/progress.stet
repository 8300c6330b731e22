// Measures how far some routes are from the goal.

import ./curves { Goal }
import ./gaps { Costs, costs_at, has_least, is_gap, is_worst_gap, least_for, with_tolls }
import ./moderation { are_small, is_moderate, loads_are_bounded, tally_is_in_range, tolls_only_add }
import ./networks { Demand, Network }
import ./options { Options }
import ./problems { Problem }
import ./refusals { is_due_to_extremes }
import ./routes { Route, are_loads_of, can_start, carry_all, link_loads, sends }
import ./surveys { Surveyor }
import ./traffic { Traffic }

internal data Progress {
  gap: F64,
  worst_gap: F64,
  // What all the flow pays, by weight, and how much of that it would save on the cheapest paths.
  cost: F64,
  excess: F64,
}

internal spec fn Progress.is_true_of(
  self,
  network: Network,
  demands: [Demand],
  routes: [List<Route>],
  costs: Costs,
) -> Bool {
  is_gap(@gap, network, demands, routes, costs)
    and is_worst_gap(@worst_gap, network, demands, routes, costs)
}

internal fn Progress.meets(self, options: Options) -> Bool {
  @gap <= options.tolerance and @worst_gap <= options.demand_tolerance
}

internal spec fn is_traffic_of(
  traffic: Traffic,
  network: Network,
  demands: [Demand],
  routes: [List<Route>],
) -> Bool {
  traffic.is_on(network)
    and are_loads_of(traffic.loads, network, demands, routes)
    and identical(traffic.costs, costs_at(network.links, traffic.pricing.goal, traffic.loads))
    and if are_small(demands, network.classes) { traffic.is_bounded() }
}

// This adds the loads up afresh, so that the gaps are measured on exactly what's returned.
internal fn traffic_of(
  network: Network,
  demands: [Demand],
  goal: Goal,
  routes: [List<Route>],
) -> Traffic fails Problem {
  from network
  proved require network.can_take(demands) and can_start(network, demands, routes)
  claim if succeeds {
    is_traffic_of(result, network, demands, routes) and result.pricing.goal == goal
  }

  claim if fails problem { is_due_to_extremes(problem, network, demands) }

  loads = link_loads(network, demands, routes)
  proof loads_are_bounded(loads, network.classes, demands, routes)
  Traffic(network.links, network.classes, goal, loads)
}

internal fn measure(surveyor: Surveyor, routes: [List<Route>], traffic: Traffic) -> Progress
    fails Problem {
  spec network = surveyor.network
  spec demands = surveyor.demands
  spec goal = traffic.pricing.goal
  spec costs = with_tolls(network, goal, traffic.costs)

  proved require network.can_take(demands) and carry_all(network, demands, routes)
  proved require is_traffic_of(traffic, network, demands, routes)
  claim if succeeds { result.is_true_of(network, demands, routes, costs) }
  claim if fails problem { is_due_to_extremes(problem, network, demands) }

  traffic.check_costs()
  survey = surveyor.survey(surveyor.groups, routes, traffic)
  proof tolls_only_add(network, goal, traffic.costs)
  prove every demand in demands {
    if sends(network, demand) { has_least(network, costs, demand) }
  }

  prove every demand in demands {
    if sends(network, demand) { least_for(network, costs, demand) >= 0.0 }
  }

  proof if is_moderate(network, demands) {
    loads_are_bounded(traffic.loads, network.classes, demands, routes)
    tally_is_in_range(network, demands, routes, goal, traffic.loads)
  }

  Progress {
    gap: survey.gap(),
    worst_gap: survey.worst_gap,
    cost: survey.cost,
    excess: survey.excess,
  }
}
