import ./classes { Class }
import ./curves { Curve }
import ./networks { Link }

const cars = [Class {}]

fn trips(amount: F64) -> Demand { Demand { from: 0, to: 0, amount } }

// Starts with all of the flow on the first of two parallel links, which share a third.
fn balanced(first: Curve, second: Curve, amount: F64, times: Int) -> List<F64> {
  links = [first, second, Curve.linear(1.0, 100.0)].map(curve => Link { from: 0, to: 0, curve })
  var routes = [Route { links: [2, 0], flow: amount }, Route { links: [2, 1], flow: 0.0 }]
  var traffic = Traffic(links, cars, :selfish, [amount, 0.0, amount])
  var shifter = Shifter(links.size)
  for _ in 0..times {
    _ = shifter.balance(edit traffic, edit routes, trips(amount), 0.0)
  }

  expect traffic.loads == [routes[0].flow, routes[1].flow, amount]
  expect traffic.costs == List.filled_by(3, i => links[i].curve.delay(traffic.loads[i]))
  routes.map(route => route.flow)
}

test "one step balances straight lines" {
  expect balanced(Curve.linear(0.0, 1.0), Curve.linear(2.0, 1.0), 10.0, 1) == [6.0, 4.0]
}

test "a route that's dearer even when empty loses all its flow" {
  expect balanced(Curve.constant(2.0), Curve.constant(1.0), 10.0, 1) == [0.0, 10.0]
  expect balanced(Curve.linear(20.0, 1.0), Curve.linear(1.0, 1.0), 10.0, 1) == [0.0, 10.0]
}

test "a curve that's flat when empty and then overflows isn't flooded" {
  flows = balanced(Curve.constant(2.0), Curve.bpr(1.0, 1.0, alpha: 1.0, power: 400.0), 1000.0, 20)
  expect flows[1].is_near(1.0, 1e-12)
}

test "a curve that's vertical when empty gets its tiny share" {
  flows = balanced(Curve.constant(1.001), Curve.bpr(1.0, 1.0, alpha: 1.0, power: 0.1), 1.0, 20)
  expect flows[1].is_near(1e-30, 1e-39)
}

test "balancing returns the excess, and leaves a negligible one alone" {
  links = [5.0, 2.0, 3.0].map(delay => Link { from: 0, to: 1, curve: Curve.constant(delay) })
  var routes = List.filled_by(3, link => Route { links: [u32(link)], flow: 2.0 })
  var traffic = Traffic(links, cars, :selfish, [2.0, 2.0, 2.0])
  var shifter = Shifter(links.size)
  expect shifter.balance(edit traffic, edit routes, trips(6.0), 8.0) == 8.0
  expect shifter.balance(edit traffic, edit routes, trips(6.0), 7.0) == 8.0
  expect routes.map(route => route.flow) == [0.0, 6.0, 0.0]
}

test "loads and costs keep up with the flows, however often routes cross a link" (
  paths: List<List<u8>>,
) {
  links = [1.0, 2.0, 7.0].map(slope => Link { from: 0, to: 0, curve: Curve.linear(1.0, slope) })
  network = networks.Network(1, links)
  var its_routes = paths.map(path => Route { links: path.map(link => u32(link % 3)), flow: 1.0 })
  demand = trips(F64(paths.size))
  var traffic = Traffic(links, cars, :selfish, routes.link_loads(network, [demand], [its_routes]))
  var shifter = Shifter(links.size)
  _ = shifter.balance(edit traffic, edit its_routes, demand, 0.0)
  for link, load in routes.link_loads(network, [demand], [its_routes]) {
    expect traffic.loads[link].is_near(load, 1e-6)
    expect traffic.costs[link] == links[link].curve.delay(traffic.loads[link])
  }
}

fn falling(load: F64) -> F64 { 10.0 - load }
fn zero(_load: F64) -> F64 { 0.0 }

test "a cost that a shift has made negative isn't given to a search" {
  links =
    [Curve.constant(20.0), Curve.custom(falling, zero)].map(curve => Link { from: 0, to: 0, curve })
  var routes = [Route { links: [0], flow: 15.0 }, Route { links: [1], flow: 0.0 }]
  var traffic = Traffic(links, cars, :selfish, [15.0, 0.0])
  var shifter = Shifter(links.size)
  _ = shifter.balance(edit traffic, edit routes, trips(15.0), 0.0)
  expect traffic.check_costs() fails :bad_delay(1)
}
