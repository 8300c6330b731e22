// Balances the demands in turn, on the routes that they already have.

import random
import ./flows { Flows }
import ./moves { Move }
import ./networks { Demand }
import ./routes { Route }
import ./surveys { own_gap }

// After this many sweeps, a round gives up on its target.
const max_sweeps = 30

// How many sweeps it takes to see which way the flows are drifting.
const sweeps_per_drift = 2

const links_per_cache_line = 16

// A limit on the excess of all the demands together, or on each one's own gap.
internal type Target = excess(F64) | own_gap(F64)

// When to stop, once the target is met. Sweeps come in pairs, and a spare one often saves a round.
internal type Stop = after_pair | at_once

internal type Outcome = met_target | gave_up

// Balances the demands in turn, over and over, until they meet the target on their known routes.
internal fn sweep(edit flows: Flows, target: Target, stop: Stop) -> Outcome {
  claim flows.is_shifted_from(old flows)

  split = split_demands(flows.routes)
  turns = shuffled(split)
  var earlier = flows_of(flows.routes, split)
  for _ in 0..max_sweeps / sweeps_per_drift {
    // A program that imports the package, and says `must terminate`, needs this to be written out.
    invariant earlier.size == split.size
      and every at, demand in split { earlier[at].size == (old flows).routes[demand].size }

    var is_met = false
    for _ in 0..sweeps_per_drift {
      is_met = match target {
        :excess(limit) => {
          // Together, the demands that are passed over can't use up the limit.
          negligible = 0.5 * limit / F64(split.size)
          balance_each(edit flows, turns, negligible) <= limit
        }
        :own_gap(limit) => not balance_lagging(edit flows, turns, limit)
      }

      if is_met and stop is :at_once { break }
    }

    if is_met { return :met_target }

    // The next drift includes these moves too, so a steady one gathers speed.
    latest = flows_of(flows.routes, split)
    drift = List.filled_by(split.size, at => Move.from_drift(split[at], earlier[at], latest[at]))
    _ = moves.follow(drift, edit flows)
    earlier = latest
  }

  :gave_up
}

// The demands that have more than one route.
internal fn split_demands(routes: [List<Route>]) -> List<Int> {
  claim every demand in result { 0 <= demand < routes.size }

  var split = List<Int>()
  for demand, its_routes in routes {
    if its_routes.size > 1 { split.push(demand) }
  }

  split
}

// The order in which the demands take turns. Neighbors in a sorted table share most of their links,
// and if they move one after another, it takes up to a hundred times as many rounds. The seed is
// fixed, so that the same input gives the same answer.
internal fn shuffled(chosen: [Int]) -> List<Int> {
  claim every demand in result { chosen.has(demand) }

  var turns = copy chosen, rng = random.new(7)
  rng.shuffle(edit turns)
  turns
}

// Balances the chosen demands in turn, and returns their excess.
internal fn balance_each(edit flows: Flows, chosen: [Int], negligible: F64) -> F64 {
  proved require every demand in chosen { 0 <= demand < flows.demands.size }
  claim flows.is_shifted_from(old flows)

  var excess = 0.0
  for at, demand in chosen {
    fetch_ahead(flows.routes, flows.demands, chosen[at..])
    if flows.routes[demand].size > 1 { excess += flows.balance(demand, negligible) }
  }

  excess
}

// Balances those of the chosen demands whose own gap on known routes is over the limit, and returns
// whether there were any.
fn balance_lagging(edit flows: Flows, chosen: [Int], limit: F64) -> Bool {
  proved require every demand in chosen { 0 <= demand < flows.demands.size }
  claim flows.is_shifted_from(old flows)

  var any_lagged = false
  for at, demand in chosen {
    fetch_ahead(flows.routes, flows.demands, chosen[at..])
    routes = flows.routes[demand]
    costs = flows.traffic.costs_for(flows.demands[demand].class)
    var least = F64.infinity()
    for route in routes { least = min(least, costs.of_path(route.links)) }
    if own_gap(routes, costs, least) > limit {
      // A tiny demand's excess can round to 0, so not even that is negligible.
      _ = flows.balance(demand, negligible: -1.0)
      any_lagged = true
    }
  }

  any_lagged
}

// Shuffled demands lie all over memory, and waiting for each would double the time of a large
// sweep. A demand's links are three pointers away, so this follows one of them every second turn.
inline fn fetch_ahead(routes: [List<Route>], demands: [Demand], coming: [Int]) {
  proved require every demand in coming { 0 <= demand < routes.size }

  [_, _, near, _, middle, _, far, ..] = coming else return
  demands.prefetch(far)
  routes.prefetch(far)
  for route in 0..routes[middle].size { routes[middle].prefetch(route) }
  if routes[near].size == 1 { return }
  for route in routes[near] {
    for at in 0..route.links.size by links_per_cache_line { route.links.prefetch(at) }
  }
}

fn flows_of(routes: [List<Route>], chosen: [Int]) -> List<List<F64>> {
  proved require every demand in chosen { 0 <= demand < routes.size }
  claim result.size == chosen.size
  claim every at, demand in chosen { result[at].size == routes[demand].size }

  chosen.map(demand => routes[demand].map(route => route.flow))
}
