// Sets an outcome beside a planned one, or beside the one with some links closed.

import ./assignments { Assignment, is_increasing }
import ./curves { Goal }
import ./moderation { closure_stays_moderate }
import ./networks { Demand, Network }
import ./options { Options }
import ./problems { Problem }
import ./reach { has_path }
import ./refusals { is_fair_refusal }
import ./routes { Route }
import ./solver { solve }
import ./starts { routes_after_closure }

pub data PlanComparison {
  selfish: Assignment,
  planned: Assignment,
  // The selfish total delay divided by the planned one, or none unless both converged.
  price_of_anarchy: F64?,
}

pub spec fn PlanComparison.is_sound(
  self,
  network: Network,
  demands: [Demand],
  options: Options,
) -> Bool {
  @selfish.is_sound(network, demands, :selfish, options)
    and @planned.is_sound(network, demands, :planned, options)
    and (@price_of_anarchy is not none) == (@selfish.is_converged and @planned.is_converged)
    and if @price_of_anarchy is some(price) {
      if @selfish.total_delay == @planned.total_delay {
        price == 1.0
      } else {
        identical(price, @selfish.total_delay / @planned.total_delay)
      }
    }
}

pub fn with_plan(network: Network, demands: [Demand], options: Options) -> PlanComparison
    fails Problem {
  claim if succeeds { result.is_sound(network, demands, options) }
  claim if fails problem { is_fair_refusal(problem, network, demands, options) }

  selfish = solve(network, demands, :selfish, options, List.filled(demands.size, List<Route>()))

  // Starting from the selfish routes saves rounds. And where they're already as good as a plan, the
  // two then agree, instead of differing by whatever the tolerance leaves.
  planned = solve(network, demands, :planned, options, selfish.routes)
  ratio = if selfish.total_delay == planned.total_delay {
    1.0
  } else {
    selfish.total_delay / planned.total_delay
  }

  price_of_anarchy = if selfish.is_converged and planned.is_converged { some(ratio) } else { none }
  PlanComparison { selfish, planned, price_of_anarchy }
}

pub data ClosureComparison { before: Assignment, after: Assignment, effect: Effect }

// What a closure does. Flow that's cut off suffers no delay and crowds nobody, so the totals are
// compared only if none is.
pub type Effect =
  // These demands had flow to send, and have lost their last path.
  | strands(List<Int>)
  // The total delay after, less the total before. It's negative if the closure helps.
  | changes_delay(F64)
  // Nobody is cut off, but one of the two assignments ran out of rounds.
  | not_converged

pub spec fn ClosureComparison.is_sound(
  self,
  network: Network,
  reduced: Network,
  demands: [Demand],
  goal: Goal,
  options: Options,
) -> Bool {
  @before.is_sound(network, demands, goal, options)
    and @after.is_sound(reduced, demands, goal, options)
    and match @effect {
      :strands(stranded) => not stranded.is_empty()
        and is_increasing(stranded)
        and every index in stranded { 0 <= index < demands.size }
      :changes_delay(change) => @before.is_converged
        and @after.is_converged
        and identical(change, @after.total_delay - @before.total_delay)
      :not_converged => not (@before.is_converged and @after.is_converged)
    }
    and every index, demand in demands {
      (@effect is :strands(stranded) and stranded.has(index))
        == (demand.amount > 0.0
          and has_path(network, demand.from, demand.to, demand.class)
          and not has_path(reduced, demand.from, demand.to, demand.class))
    }
}

pub fn with_closure(
  network: Network,
  demands: [Demand],
  closed: [Int],
  goal: Goal,
  options: Options,
) -> ClosureComparison fails Problem {
  claim if succeeds {
    result.is_sound(network, network.without(closed), demands, goal, options)
  }

  claim if fails problem {
    network.lacks_link(closed, problem) or is_fair_refusal(problem, network, demands, options)
  }

  reduced = network.without(closed)
  proof closure_stays_moderate(reduced, network, demands)
  before = solve(network, demands, goal, options, List.filled(demands.size, List<Route>()))

  // Starting afresh would stop at another point within the tolerance, and that difference would
  // pass for the closure's effect.
  after =
    solve(reduced, demands, goal, options, routes_after_closure(before.routes, reduced, demands))
  already_unserved = Set.of(before.unserved)
  stranded =
    after.unserved.filter(index => demands[index].amount > 0.0 and not already_unserved.has(index))
  effect: Effect = if not stranded.is_empty() {
    :strands(stranded)
  } else if before.is_converged and after.is_converged {
    :changes_delay(after.total_delay - before.total_delay)
  } else {
    :not_converged
  }

  ClosureComparison { before, after, effect }
}
