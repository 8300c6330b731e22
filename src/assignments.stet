// An answer, and the rules that it obeys.

import ./costs { cost_of, sum_over }
import ./curves { Goal }
import ./gaps { class_costs_at, is_gap, is_worst_gap, with_tolls }
import ./moderation { are_bounded, are_within, loads_are_bounded, max_cost, max_load }
import ./networks { Demand, Network }
import ./options { Options }
import ./problems { Problem }
import ./progress { Progress, is_traffic_of }
import ./reach { marks_served }
import ./refusals { is_due_to_extremes }
import ./routes { Route, carries, carry_all, load_on }
import ./totals { ClassTotals, sum_of_products, total_of }
import ./traffic { Traffic }

// Where the flow goes. Links, classes and demands are numbered as they were given.
pub data Assignment {
  is_converged: Bool,
  // The share of all the cost that would be saved if every unit of flow paid only what its demand's
  // cheapest path costs, counting each by its weight. The cost is the delay plus the toll divided
  // by the value of time, or for a plan the marginal delay.
  gap: F64,
  // The largest such share for any one demand, of what its own flow pays.
  worst_gap: F64,
  rounds: Int,
  // The sum of load times delay, over all links.
  total_delay: F64,
  // For each link, its load, which is the sum of flow times weight, and its delay at that load.
  loads: List<F64>,
  delays: List<F64>,
  // For each demand, the routes that carry some of it.
  routes: List<List<Route>>,
  // The demands whose class may take no path, in order.
  unserved: List<Int>,
  // For each class, its flows, and what they suffer and pay. Another answer that's as good may
  // split the loads otherwise among the classes, above all in a plan.
  by_class: List<ClassTotals> = [],
}

// How long one of this assignment's routes takes.
pub fn Assignment.route_delay(self, route: Route) -> F64 {
  claim identical(result, cost_of(route.links, @delays))

  if route.links.any(link => link >= @delays.size) { panic("the route is from another network") }
  sum_over(route.links, @delays)
}

// The rules that every answer obeys, whether or not it converged.
pub spec fn Assignment.is_sound(
  self,
  network: Network,
  demands: [Demand],
  goal: Goal,
  options: Options,
) -> Bool {
  @is_converged == (@gap <= options.tolerance and @worst_gap <= options.demand_tolerance)
    and 0 <= @rounds <= options.max_rounds
    and (@is_converged or @rounds == options.max_rounds)
    and options.is_valid()
    and network.can_take(demands)
    and @routes.size == demands.size
    and @loads.size == network.links.size
    and (every link, load in @loads {
      identical(load, load_on(link, network.classes, demands, @routes))
    })
    and is_gap(@gap, network, demands, @routes, class_costs_at(network, goal, @loads))
    and is_worst_gap(@worst_gap, network, demands, @routes, class_costs_at(network, goal, @loads))
    and @delays.size == @loads.size
    and (every link, load in @loads {
      identical(@delays[link], network.links[link].curve.delay(load))
    })
    and identical(@total_delay, sum_of_products(@loads, @delays))
    and @by_class.size == network.classes.size
    and (every class, its_totals in @by_class {
      its_totals.is_sound(network, class, demands, @routes, @delays)
    })
    and (every index in @unserved { 0 <= index < demands.size })
    and is_increasing(@unserved)
    and every index, demand in demands {
      if reach.has_path(network, demand.from, demand.to, demand.class) {
        not @unserved.has(index) and carries(network, @routes[index], demand)
      } else {
        @unserved.has(index) and @routes[index].is_empty()
      }
    }
}

// Whether the indexes are in order, with no repeats.
pub spec fn is_increasing(indexes: [Int]) -> Bool {
  every later in 0..indexes.size {
    every earlier in 0..later { indexes[earlier] < indexes[later] }
  }
}

// Works out the rest of an assignment, from the routes that the work ended with.
internal fn answer(
  network: Network,
  demands: [Demand],
  options: Options,
  is_served: [Bool],
  take routes: List<List<Route>>,
  traffic: Traffic,
  progress: Progress,
  rounds: Int,
) -> Assignment fails Problem {
  proved require options.is_valid()
    and network.can_take(demands)
    and marks_served(is_served, network, demands)
  proved require carry_all(network, demands, routes)
    and is_traffic_of(traffic, network, demands, routes)
  proved require progress.is_true_of(
    network,
    demands,
    routes,
    with_tolls(network, traffic.pricing.goal, traffic.costs),
  )
  proved require 0 <= rounds <= options.max_rounds
    and (progress.meets(options) or rounds == options.max_rounds)
  claim if succeeds {
    result.is_sound(network, demands, traffic.pricing.goal, options)
  }

  claim if succeeds {
    identical(result.routes, old routes) and result.rounds == rounds
  }

  claim if fails problem { is_due_to_extremes(problem, network, demands) }

  proof loads_are_bounded(traffic.loads, network.classes, demands, routes)
  delays = delays_at(network, traffic.loads)
  total_delay = total_of(traffic.loads, delays)
  if not total_delay.is_finite() { fail :out_of_range }

  by_class = totals.by_class(network, demands, routes, delays)
  Assignment {
    is_converged: progress.meets(options),
    gap: progress.gap,
    worst_gap: progress.worst_gap,
    rounds,
    total_delay,
    loads: traffic.loads,
    delays,
    routes,
    unserved: unserved_among(is_served),
    by_class,
  }
}

fn delays_at(network: Network, loads: [F64]) -> List<F64> {
  proved require loads.size == network.links.size
  claim result.size == loads.size
  claim every link, load in loads {
    identical(result[link], network.links[link].curve.delay(load))
  }

  claim if are_bounded(network.links) and are_within(loads, max_load) {
    are_within(result, max_cost)
  }

  List.filled_by(loads.size, link => network.links[link].curve.delay(loads[link]))
}

fn unserved_among(is_served: [Bool]) -> List<Int> {
  claim is_increasing(result)
  claim every index in result { 0 <= index < is_served.size }
  claim every index, served in is_served { result.has(index) == not served }

  var unserved = List<Int>()
  for index, served in is_served {
    if not served { unserved.push(index) }
  }

  unserved
}
