import random
import ./curves { Curve }
import ./networks { Link }

fn route(take links: List<u32>, flow: F64) -> Route { Route { links, flow } }

test "a load is the sum of flow times weight" {
  links = List.filled(4, Link { from: 0, to: 0, curve: Curve.constant(1.0) })
  network = Network(1, links).with_classes([Class {}, Class { weight: 2.5 }])
  routes: List<List<Route>> = [[route([0, 1], 1.0), route([2], 2.0)], [], [route([1], 4.0)]]
  var demands = [3.0, 0.0, 4.0].map(amount => Demand { from: 0, to: 0, amount })
  expect link_loads(network, demands, routes) == [1.0, 5.0, 2.0, 0.0]

  demands[2].class = 1
  expect link_loads(network, demands, routes) == [1.0, 11.0, 2.0, 0.0]
}

// To within one rounding for each route, and two at most.
fn adds_up(routes: [Route], amount: F64) -> Bool {
  (total_flow(routes) - amount).abs() <= F64(min(routes.size, 2)) * F64.epsilon() * amount
}

test "settling drops empty routes, and corrects the busiest" {
  var routes: List<Route> = [route([0], 1.0), route([1], 0.0), route([2], 3.001)]
  settle(edit routes, 4.0)
  expect routes == [route([0], 1.0), route([2], 3.0)]
}

test "settled flows add up" (shares: List<u32>) {
  var routes = shares.map(share => route([], F64(share) / 7.0))
  amount = F64(shares.sum(share => Int(share))) / 7.0
  settle(edit routes, amount)
  expect adds_up(routes, amount) and routes.all(route => route.flow > 0.0)
}

test "any flows are settled to an amount of any size" (shares: List<F64>, digits: u32) {
  for exponent in [-1074, -1060, -1022, -1000, -500, 0, 500, 1000, 1022] {
    amount = (1.0 + F64(digits) / 4.3e9).ldexp(exponent)
    var routes = shares.map(share => route([], share * amount / 7.0))
    routes.push(route([], amount / 3.0))
    settle(edit routes, amount)
    expect adds_up(routes, amount) and routes.all(route => route.flow > 0.0)
  }
}

test "the busiest route keeps some flow, even if the others have drifted past the amount" {
  var routes: List<Route> = [route([0], 3.0), route([1], 2.0), route([2], 2.0)]
  settle(edit routes, 4.0)
  expect routes == [route([1], 2.0), route([0], 2.0)]
}

test "rounding never costs a demand a route, at any size that's accepted" {
  var rng = random.new(1)
  for exponent in -1074..1023 {
    for _ in 0..200 {
      digits = [1.0, 1.0 + rng.float(), 2.0 - F64.epsilon()][rng.below(3)]
      amount = digits.ldexp(exponent)
      others = amount * rng.float().ldexp(-rng.below(1 + rng.below(60)))
      expect can_top_up(others, amount) == (others < amount)
    }
  }
}
