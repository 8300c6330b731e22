// Why a converged answer is given again, if nothing has changed.

part of starts

import ../options
import ../assignments

proof fn own_gaps_are_shares(
  found: Assignment,
  network: Network,
  demands: [Demand],
  goal: Goal,
  options: Options,
) {
  spec costs = class_costs_at(network, goal, found.loads)

  require found.is_sound(network, demands, goal, options)

  claim are_routes(network, demands, found.routes), 0.0 <= found.worst_gap
  claim every index in 0..demands.size {
    0.0 <= gaps.own_gap_of(network, demands, found.routes, costs, index) <= found.worst_gap
  }

  worst_gap_hides_nothing(found.gap, found.worst_gap, network, demands, found.routes, costs)
}

pub proof fn answer_is_done(
  start: Assignment,
  network: Network,
  demands: [Demand],
  goal: Goal,
  options: Options,
  routes: [List<Route>],
) {
  require is_converged_answer(start, network, demands, goal, options), routes.size == demands.size
  require every index, demand in demands {
    if start.routes[index].is_empty() or carries(network, start.routes[index], demand) {
      identical(routes[index], start.routes[index])
    }
  }

  claim leave_nothing_to_do(network, demands, goal, options, routes)

  own_gaps_are_shares(start, network, demands, goal, options)
  prove identical(start.loads, loads_of(network, demands, start.routes))
}

// All else in an answer follows from its routes.
pub proof fn answer_is_repeated(
  start: Assignment,
  found: Assignment,
  network: Network,
  demands: [Demand],
  goal: Goal,
  options: Options,
) {
  require start.is_sound(network, demands, goal, options)
  require found.is_sound(network, demands, goal, options)
  require found.rounds == 0, keeps_flows(network, demands, start.routes, found.routes)
  claim repeats(found, start)

  prove every index in 0..demands.size { identical(found.routes[index], start.routes[index]) }
  prove identical(found.routes, start.routes)
  prove identical(found.loads, start.loads)

  own_gaps_are_shares(start, network, demands, goal, options)

  // Both are the largest of the same own gaps, none of which is NaN.
  prove found.worst_gap == start.worst_gap

  same_indexes(found.unserved, start.unserved)
}

proof fn same_indexes(a: [Int], b: [Int]) {
  require is_increasing(a), is_increasing(b)
  require every index in a { b.has(index) }, every index in b { a.has(index) }
  claim identical(a, b)
}
