import ./curves { Curve }
import ./networks { Link }

fn route(take links: List<u32>, flow: F64) -> Route { Route { links, flow } }

expect link_loads(4, [[route([0, 1], 1.0), route([2], 2.0)], [], [route([1], 4.0)]])
  == [1.0, 5.0, 2.0, 0.0]

test "settling drops empty routes, and corrects the busiest" {
  var routes: List<Route> = [route([0], 1.0), route([1], 0.0), route([2], 3.001)]
  settle(edit routes, 4.0)
  expect routes == [route([0], 1.0), route([2], 3.0)]
}

test "settled flows add up" (shares: List<u32>) {
  var routes = shares.map(share => route([], F64(share) / 7.0))
  amount = F64(shares.sum(share => Int(share))) / 7.0
  settle(edit routes, amount)
  expect adds_up(routes, amount) and routes.all(route => route.flow > 0.0)
}

test "the check refuses lost flow, negative flow and broken paths" {
  curve = Curve.constant(1.0)
  network = Network(3, [(0, 1), (1, 2), (0, 2)].map(((from, to)) => Link { from, to, curve }))
  demand = Demand { from: 0, to: 2, amount: 3.0 }
  expect is_carried(network, [route([0, 1], 1.0), route([2], 2.0)], demand)
  expect not is_carried(network, [], demand)
  expect not is_carried(network, [route([2], 3.0 + each(-1e-14, 1e-14, F64.nan()))], demand)
  expect not is_carried(network, [route([0, 1], -1.0), route([2], 4.0)], demand)
  expect not is_carried(network.without([2]), [route([2], 3.0)], demand)

  broken: List<List<u32>> = [[], [0], [1], [1, 0], [0, 2], [3]]
  expect not broken.any(links => is_carried(network, [route(links, 3.0)], demand))
}
