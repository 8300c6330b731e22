// What follows from the calls' claims, in a user's terms.

import ./wardrop { Assignment, Demand, Goal, Network, Options }
import ./src/gaps { costs_at, gap_hides_nothing, no_switch_saves_over }

// In an answer that converged, no route's flow could save more than the tolerance, as a share of
// all the cost, by taking any other path. This doesn't rest on how the gap is defined.
pub proof fn converged_leaves_little_to_gain(
  found: Assignment,
  network: Network,
  demands: [Demand],
  goal: Goal,
  options: Options,
) {
  spec link_costs = costs_at(network.links, goal, found.loads)

  require found.is_sound(network, demands, goal, options)

  claim 0.0 <= found.gap <= 1.0
  claim if found.is_converged {
    no_switch_saves_over(options.tolerance, network, demands, found.routes, link_costs)
  }

  gap_hides_nothing(found.gap, network, demands, found.routes, link_costs)
}
