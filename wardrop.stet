// Spreads demands over links that slow down with use. It finds the selfish equilibrium, where
// everyone takes a quickest route, and the planned arrangement with the least total delay.

pub module

must only panic explicitly
must terminate

import ./src/assignments
import ./src/classes
import ./src/comparisons
import ./src/curves
import ./src/moderation { is_moderate }
import ./src/networks
import ./src/options
import ./src/problems
import ./src/refusals { is_fair_refusal }
import ./src/routes
import ./src/solver { keeps_flows }
import ./src/starts
import ./src/totals

pub type Curve = curves.Curve
pub type Goal = curves.Goal
pub type Class = classes.Class
pub type Toll = classes.Toll
pub type Demand = networks.Demand
pub type Link = networks.Link
pub type Network = networks.Network
pub type Problem = problems.Problem
pub type Route = routes.Route
pub type Options = options.Options
pub type Assignment = assignments.Assignment
pub type ClassTotals = totals.ClassTotals
pub type PlanComparison = comparisons.PlanComparison
pub type ClosureComparison = comparisons.ClosureComparison
pub type Effect = comparisons.Effect

// The input that's proved never to be refused.
pub spec fn is_acceptable(network: Network, demands: [Demand], options: Options) -> Bool {
  options.is_valid() and network.can_take(demands) and is_moderate(network, demands)
}

// Spreads the demands over the network. Running out of rounds isn't a failure, so look at
// `is_converged`, and at `unserved` for the demands whose class may take no path. If there's a
// `start`, each demand begins on those of its routes there that it may still take.
pub fn assign(
  network: Network,
  demands: [Demand],
  goal: Goal = :selfish,
  options: Options = Options {},
  start: read Assignment? = none,
) -> Assignment fails Problem {
  spec is_misfit = start is some(given) and not starts.fits(given, network, demands)

  claim terminates
  claim if is_acceptable(network, demands, options) and not is_misfit { succeeds }
  claim if succeeds { result.is_sound(network, demands, goal, options) }
  claim if is_misfit { fails :bad_start }
  claim if fails problem {
    is_misfit or is_fair_refusal(problem, network, demands, options)
  }

  claim if succeeds and start is some(given) and result.rounds == 0 {
    keeps_flows(network, demands, given.routes, result.routes)
  }

  claim if succeeds
      and start is some(given)
      and starts.is_converged_answer(given, network, demands, goal, options) {
    starts.repeats(result, given)
  } by {
    if start is some(earlier) {
      starts.answer_is_repeated(earlier, result, network, demands, goal, options)
    }
  }

  first_routes = match start {
    some(earlier) => starts.routes_from(earlier, network, demands)
    none => List.filled(demands.size, List<Route>())
  }

  proof if start is some(earlier)
      and starts.is_converged_answer(earlier, network, demands, goal, options) {
    starts.answer_is_done(earlier, network, demands, goal, options, first_routes)
  }

  solver.solve(network, demands, goal, options, first_routes)
}

// Finds both the selfish equilibrium and the planned optimum.
pub fn compare_with_plan(
  network: Network,
  demands: [Demand],
  options: Options = Options {},
) -> PlanComparison fails Problem {
  claim terminates
  claim if is_acceptable(network, demands, options) { succeeds }
  claim if succeeds { result.is_sound(network, demands, options) }
  claim if fails problem { is_fair_refusal(problem, network, demands, options) }

  comparisons.with_plan(network, demands, options)
}

// Spreads the demands over the network as it is, and again with these links closed.
pub fn compare_with_closure(
  network: Network,
  demands: [Demand],
  closed: [Int],
  goal: Goal = :selfish,
  options: Options = Options {},
) -> ClosureComparison fails Problem {
  claim terminates
  claim if is_acceptable(network, demands, options)
      and every link in closed { 0 <= link < network.links.size } {
    succeeds
  }

  claim if succeeds {
    result.is_sound(network, network.without(closed), demands, goal, options)
  }

  claim if fails problem {
    network.lacks_link(closed, problem) or is_fair_refusal(problem, network, demands, options)
  }

  comparisons.with_closure(network, demands, closed, goal, options)
}
