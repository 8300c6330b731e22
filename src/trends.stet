// Carries on in the direction that the flows have been drifting.
//
// Two demands often have to trade places on a steep link. Either alone can move only a sliver
// before that link's cost stops it, so balancing them in turn would take many thousands of sweeps.
// Moving together leaves the link's load as it is, and they can go all the way at once.

must not panic

import ./moderation { are_small }
import ./networks { Demand, have_classes }
import ./routes { Route, have_same_paths, stay_below }
import ./shifting { Traffic }

// This is enough to double a stride to 2^40 and halve it back to 1.
const max_strides = 80

// How each of one demand's route flows changed, and how many times that can happen again before a
// route is empty.
internal data Trend { demand: Int, changes: List<F64>, limit: F64 }

internal spec fn Trend.fits(self, routes: [List<Route>]) -> Bool {
  0 <= @demand < routes.size and @changes.size == routes[@demand].size
}

internal fn Trend.new(demand: Int, earlier: [F64], flows: [F64]) -> Trend {
  proved require earlier.size == flows.size
  claim result.demand == demand and result.changes.size == flows.size

  // An emptied route has no more to give. The busiest one makes up for that, and for rounding.
  var changes = List.filled_by(flows.size, route => if flows[route] > 0.0 {
    flows[route] - earlier[route]
  } else {
    0.0
  })

  if flows.find_max_by(flow => flow) is some(busiest) {
    var others = 0.0
    for route, change in changes {
      if route != busiest { others += change }
    }

    changes[busiest] = -others
  }

  var limit = F64.infinity()
  for route, change in changes {
    if change < 0.0 { limit = min(limit, flows[route] / -change) }
  }

  Trend { demand, changes, limit }
}

// Repeats all the trends together, for as long as that gains something, and returns how often.
internal fn follow(
  trends: [Trend],
  edit traffic: Traffic,
  edit routes: [List<Route>],
  demands: [Demand],
) -> F64 {
  proved require routes.size == demands.size and every trend in trends { trend.fits(routes) }
  proved require every its_routes in routes { stay_below(its_routes, traffic.links.size) }
  proved require have_classes(demands, traffic.classes)
  claim identical(traffic.links, old traffic.links), identical(traffic.classes, old traffic.classes)
  claim if (old traffic).is_bounded() and are_small(demands, traffic.classes) {
    traffic.is_bounded()
  }

  claim every demand, its_routes in routes { have_same_paths(its_routes, (old routes)[demand]) }

  repeats = best_repeats(trends, traffic, routes, demands)
  if repeats == 0.0 { return 0.0 }
  for trend in trends {
    changes = trend.changes.map(change => change * min(repeats, trend.limit))
    traffic.adjust(edit routes[trend.demand], changes, demands[trend.demand])
  }

  repeats
}

// The stride doubles until it goes too far, and then halves.
fn best_repeats(
  trends: [Trend],
  traffic: Traffic,
  routes: [List<Route>],
  demands: [Demand],
) -> F64 {
  proved require routes.size == demands.size and have_classes(demands, traffic.classes)
  proved require every trend in trends { trend.fits(routes) }
  proved require every its_routes in routes { stay_below(its_routes, traffic.links.size) }

  var loads = copy traffic.loads, repeats = 0.0, stride = 1.0, growth = 2.0
  for _ in 0..max_strides {
    if stride < 1.0 { break }
    (changes, extra_tolls) = effects(trends, traffic, routes, demands, repeats, repeats + stride)
    if is_gain(traffic, loads, changes, extra_tolls) {
      for link, change in changes { loads[link] += change }
      repeats += stride
    } else {
      growth = 0.5
    }

    stride *= growth
  }

  repeats
}

// How each link's load changes between two numbers of repeats, and how much more the tolls then
// cost, by weight. When two classes trade places, only the tolls may change.
fn effects(
  trends: [Trend],
  traffic: Traffic,
  routes: [List<Route>],
  demands: [Demand],
  from: F64,
  to: F64,
) -> (List<F64>, F64) {
  proved require routes.size == demands.size and have_classes(demands, traffic.classes)
  proved require every trend in trends { trend.fits(routes) }
  proved require every its_routes in routes { stay_below(its_routes, traffic.links.size) }
  claim result.0.size == traffic.links.size

  var changes = List.filled(traffic.links.size, 0.0), extra_tolls = 0.0
  for trend in trends {
    repeats = min(to, trend.limit) - min(from, trend.limit)
    class = demands[trend.demand].class
    weight = traffic.classes[class].weight
    for index, route in routes[trend.demand] {
      change = repeats * trend.changes[index] * weight
      if change == 0.0 { continue }
      for link in route.links { changes[link] += change }
      extra_tolls += change * traffic.costs_for(class).tolls_on(route.links)
    }
  }

  (changes, extra_tolls)
}

// Whether flow is still going to cheaper links at the end of these changes. Costs only rise with
// load, so then it was all the way.
fn is_gain(traffic: Traffic, loads: [F64], changes: [F64], extra_tolls: F64) -> Bool {
  proved require loads.size == traffic.links.size and changes.size == loads.size

  var extra_cost = extra_tolls
  for link, change in changes {
    if change != 0.0 {
      extra_cost += change * traffic.cost_at(link, max(loads[link] + change, 0.0)).value
    }
  }

  extra_cost < 0.0
}
