// Why the work leaves a start as it is, until a round is needed.

part of solver

import ../options

proof fn is_done_at_once(
  network: Network,
  demands: [Demand],
  goal: Goal,
  options: Options,
  start: [List<Route>],
  routes: [List<Route>],
  loads: [F64],
  progress: Progress,
) {
  require options.is_valid(), leave_nothing_to_do(network, demands, goal, options, start)
  require are_routes(network, demands, start), are_routes(network, demands, routes)
  require keeps_flows(network, demands, start, routes),
    are_loads_of(loads, network, demands, routes)
  require progress.is_true_of(network, demands, routes, class_costs_at(network, goal, loads))
  claim progress.meets(options)

  prove every index in 0..demands.size { identical(routes[index], start[index]) }
}
