// Moves many demands' flows together, for as far as that gains.
//
// Two demands often have to trade places on a steep link. Either alone can move only a sliver
// before that link's cost stops it, so balancing them in turn would take many thousands of sweeps.
// Moving together leaves the link's load as it is, and they can go all the way at once.

must not panic

import ./flows { Flows }
import ./routes { Route }
import ./traffic { Traffic }

// This is enough to double a stride to 2^40 and halve it back to 1.
const max_strides = 80

// A change in each of one demand's route flows, and how many times it may be made.
internal data Move { demand: Int, changes: List<F64>, max_repeats: F64 }

internal spec fn Move.fits(self, routes: [List<Route>]) -> Bool {
  0 <= @demand < routes.size and @changes.size == routes[@demand].size
}

// Carries on in the direction that the flows have been drifting, until a route is empty.
internal fn Move.from_drift(demand: Int, earlier: [F64], flows: [F64]) -> Move {
  proved require earlier.size == flows.size
  claim result.demand == demand and result.changes.size == flows.size

  // An emptied route has no more to give. The busiest one makes up for that, and for rounding.
  var changes = List.filled_by(flows.size, route => if flows[route] > 0.0 {
    flows[route] - earlier[route]
  } else {
    0.0
  })

  if flows.find_max_by(flow => flow) is some(busiest) {
    var others = 0.0
    for route, change in changes {
      if route != busiest { others += change }
    }

    changes[busiest] = -others
  }

  var max_repeats = F64.infinity()
  for route, change in changes {
    if change < 0.0 { max_repeats = min(max_repeats, flows[route] / -change) }
  }

  Move { demand, changes, max_repeats }
}

// One of this many equal steps from the routes' flows to the proposed ones.
internal fn Move.toward(demand: Int, routes: [Route], proposal: [Route], step_count: F64) -> Move {
  proved require proposal.size == routes.size
  claim result.demand == demand and result.changes.size == routes.size

  changes = List.filled_by(routes.size, at => (proposal[at].flow - routes[at].flow) / step_count)
  Move { demand, changes, max_repeats: step_count }
}

// Repeats all the moves together, for as long as that gains something, and returns how often.
internal fn follow(moves: [Move], edit flows: Flows) -> F64 {
  proved require every move in moves { move.fits(flows.routes) }
  claim flows.is_shifted_from(old flows)

  repeats = best_repeats(moves, flows)
  if repeats == 0.0 { return 0.0 }
  for move in moves {
    flows.adjust(move.demand, move.changes.map(change => change * min(repeats, move.max_repeats)))
  }

  repeats
}

// The stride doubles until it goes too far, and then halves.
fn best_repeats(moves: [Move], flows: Flows) -> F64 {
  proved require every move in moves { move.fits(flows.routes) }

  var loads = copy flows.traffic.loads, repeats = 0.0, stride = 1.0, growth = 2.0
  for _ in 0..max_strides {
    if stride < 1.0 { break }
    (changes, extra_tolls) = effects(moves, flows, repeats, repeats + stride)
    if is_gain(flows.traffic, loads, changes, extra_tolls) {
      for link, change in changes { loads[link] += change }
      repeats += stride
    } else {
      growth = 0.5
    }

    stride *= growth
  }

  repeats
}

// How each link's load changes between two numbers of repeats, and how much more the tolls then
// cost, by weight. When two classes trade places, only the tolls may change.
fn effects(moves: [Move], flows: Flows, from: F64, to: F64) -> (List<F64>, F64) {
  proved require every move in moves { move.fits(flows.routes) }
  claim result.0.size == flows.traffic.links.size

  var changes = List.filled(flows.traffic.links.size, 0.0), extra_tolls = 0.0
  for move in moves {
    repeats = min(to, move.max_repeats) - min(from, move.max_repeats)
    class = flows.demands[move.demand].class
    weight = flows.traffic.classes[class].weight
    for index, route in flows.routes[move.demand] {
      change = repeats * move.changes[index] * weight
      if change == 0.0 { continue }
      for link in route.links { changes[link] += change }
      extra_tolls += change * flows.traffic.costs_for(class).tolls_on(route.links)
    }
  }

  (changes, extra_tolls)
}

// Whether flow is still going to cheaper links at the end of these changes. Costs only rise with
// load, so then it was all the way.
fn is_gain(traffic: Traffic, loads: [F64], changes: [F64], extra_tolls: F64) -> Bool {
  proved require loads.size == traffic.links.size and changes.size == loads.size

  var extra_cost = extra_tolls
  for link, change in changes {
    if change != 0.0 {
      extra_cost += change * traffic.cost_at(link, max(loads[link] + change, 0.0)).value
    }
  }

  extra_cost < 0.0
}
