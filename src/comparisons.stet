// Sets an outcome beside a planned one, or beside the one with some links closed.

import ./networks { Demand, Network }
import ./problems { Problem }
import ./routes { Route }
import ./solver { Assignment, Options, solve }

pub data PlanComparison {
  selfish: Assignment,
  planned: Assignment,
  // The selfish total delay divided by the planned one, or none unless both converged.
  price_of_anarchy: F64?,
}

pub fn with_plan(network: Network, demands: [Demand], options: Options) -> PlanComparison
    fails Problem {
  claim if succeeds {
    result.selfish.is_sound(network, demands, options)
      and result.planned.is_sound(network, demands, options)
      and (result.price_of_anarchy is not none)
        == (result.selfish.is_converged and result.planned.is_converged)
  }

  selfish = solve(network, demands, :selfish, options, List.filled(demands.size, List<Route>()))

  // Starting from the selfish routes saves rounds. And where they're already as good as a plan, the
  // two then agree, instead of differing by whatever the tolerance leaves.
  planned = solve(network, demands, :planned, options, selfish.routes)
  ratio = if selfish.total_delay == planned.total_delay {
    1.0
  } else {
    selfish.total_delay / planned.total_delay
  }

  price_of_anarchy = if selfish.is_converged and planned.is_converged { some(ratio) } else { none }
  PlanComparison { selfish, planned, price_of_anarchy }
}
