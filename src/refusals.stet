// The checks that come before the work, and the rule that every refusal obeys.

import ./classes { Class }
import ./curves { is_amount }
import ./moderation { are_small, is_bounded, max_load }
import ./networks { Demand, Network }
import ./options { Options }
import ./problems { Problem }

// A refusal names a real fault in the input, or else the input isn't moderate.
pub spec fn is_fair_refusal(
  problem: Problem,
  network: Network,
  demands: [Demand],
  options: Options,
) -> Bool {
  match problem {
    :bad_options => not options.is_valid()
    :bad_demand_end(_) | :bad_amount(_) | :bad_demand_class(_) =>
      network.has_bad_demand(demands, problem)
    :bad_delay(_) | :out_of_range => is_due_to_extremes(problem, network, demands)
    :bad_size | :bad_link_end(_) | :bad_curve(_) | :no_such_link(_) | :bad_start => false
    :no_classes | :bad_weight(_) | :bad_class_link(_) | :bad_class_node(_) => false
    :bad_value_of_time(_) | :bad_toll(_) | :repeated_toll(_) => false
  }
}

// Whether it's about the numbers that the work reached, and the input really isn't moderate.
pub spec fn is_due_to_extremes(problem: Problem, network: Network, demands: [Demand]) -> Bool {
  match problem {
    :bad_delay(link) => 0 <= link < network.links.size
      and not (is_bounded(network.links[link].curve) and are_small(demands, network.classes))
    :out_of_range => not moderation.is_moderate(network, demands)
    else => false
  }
}

internal fn check_input(network: Network, demands: [Demand], options: Options) fails Problem {
  claim if succeeds { options.is_valid() and network.can_take(demands) }
  claim if fails problem { is_fair_refusal(problem, network, demands, options) }

  if not (is_amount(options.tolerance) and is_amount(options.demand_tolerance)) {
    fail :bad_options
  }

  if options.max_rounds < 0 { fail :bad_options }
  network.check_demands(demands)

  // Rounding can take a sum of flows a little past the total demand, and that mustn't overflow.
  if total_amount(demands, network.classes) > F64.max_value() / 2.0 { fail :out_of_range }
}

// The total demand, weighted or not, whichever is more.
fn total_amount(demands: [Demand], classes: [Class]) -> F64 {
  proved require networks.have_classes(demands, classes)
  claim if are_small(demands, classes) { result <= max_load }

  var flow = 0.0, load = 0.0
  for demand in demands {
    invariant if are_small(demands, classes) { flow <= max_load and load <= max_load }

    flow += demand.amount
    load += demand.amount * classes[demand.class].weight
  }

  max(flow, load)
}
