// Worked examples in which an assignment starts from an earlier one.

import wardrop {
  Assignment, Class, Curve, Demand, Goal, Link, Network, Options, Problem, Route, Toll,
}
import ./examples { are_near, demand, link, no_rounds, side_by_side, two_roads }

const commuters = [demand(0, 1, 1500.0)]

fn three_roads() -> Network {
  side_by_side([Curve.constant(30.0), Curve.linear(10.0, 0.02), Curve.constant(20.0)])
}

// Any split between these is an equilibrium.
fn flat_roads() -> Network { side_by_side([Curve.constant(5.0), Curve.constant(5.0)]) }

// Its flows are 500 and 1,000.
fn earlier() -> Assignment { wardrop.assign(two_roads(), commuters) }

// Where a selfish assignment begins.
fn beginning(network: Network, demands: [Demand], start: Assignment) -> Assignment {
  wardrop.assign(network, demands, :selfish, no_rounds, start)
}

// One demand's flow on each link.
fn flows(found: Assignment, index: Int) -> List<F64> {
  var on_links = List.filled(found.loads.size, 0.0)
  for route in found.routes[index] {
    for crossed in route.links { on_links[crossed] += route.flow }
  }

  on_links
}

test "a converged answer is given again, in no rounds" {
  goal = each(Goal.all)
  start = wardrop.assign(two_roads(), commuters, goal)
  expect start.is_converged and start.rounds > 0
  expect wardrop.assign(two_roads(), commuters, goal, start: start)
    == Assignment { ..start, rounds: 0 }
}

test "a larger demand begins in the same shares" {
  first = beginning(two_roads(), [demand(0, 1, 3000.0)], earlier())
  expect not first.is_converged and are_near(first.loads, [1000.0, 2000.0])
  expect are_near([first.total_delay, first.gap, first.worst_gap], [130e3, 4.0 / 13.0, 4.0 / 13.0])

  found = wardrop.assign(two_roads(), [demand(0, 1, 3000.0)], start: earlier())
  expect found.is_converged and are_near(found.loads, [2000.0, 1000.0])
  expect found.total_delay.is_near(90_000.0, 1e-6)
}

test "a plan can start from a selfish answer, and from one that didn't converge" {
  first = wardrop.assign(two_roads(), commuters, :planned, no_rounds, earlier())
  expect not first.is_converged and are_near(first.loads, [500.0, 1000.0])
  expect first.routes == earlier().routes and first.gap.is_near(4.0 / 13.0, 1e-9)

  found = wardrop.assign(two_roads(), commuters, :planned, start: first)
  expect found.is_converged and are_near(found.loads, [1000.0, 500.0])
  expect found.total_delay.is_near(40_000.0, 1e-6)
}

test "a new toll is counted from the start" {
  network = two_roads().with_classes([Class { tolls: [Toll { link: 1, price: 4.0 }] }])
  first = beginning(network, commuters, earlier())
  expect are_near(first.loads, [500.0, 1000.0]) and first.gap.is_near(4.0 / 49.0, 1e-9)
  expect first.by_class[0].tolls_paid.is_near(4000.0, 1e-6)

  found = wardrop.assign(network, commuters, start: earlier())
  expect found.is_converged and are_near(found.loads, [700.0, 800.0])
  expect found.by_class[0].tolls_paid.is_near(3200.0, 1e-6)
}

test "a demand that had no routes takes its cheapest path, at the loads that the others begin with" {
  start = wardrop.assign(two_roads(), [demand(0, 1, 1500.0), demand(0, 1, 0.0)])
  busier = beginning(two_roads(), [demand(0, 1, 1800.0), demand(0, 1, 100.0)], start)
  expect are_near(flows(busier, 0), [600.0, 1200.0]) and flows(busier, 1) == [100.0, 0.0]

  quieter = beginning(two_roads(), [demand(0, 1, 1200.0), demand(0, 1, 100.0)], start)
  expect are_near(flows(quieter, 0), [400.0, 800.0]) and flows(quieter, 1) == [0.0, 100.0]
}

test "a new road begins empty" {
  first = beginning(three_roads(), commuters, earlier())
  expect are_near(first.loads, [500.0, 1000.0, 0.0]) and first.gap.is_near(1.0 / 3.0, 1e-9)

  found = wardrop.assign(three_roads(), commuters, start: earlier())
  expect found.is_converged and are_near(found.loads, [0.0, 500.0, 1000.0])
}

test "a start with more links, or another number of demands, is refused" {
  wider = wardrop.assign(three_roads(), commuters, start: earlier())
  expect wardrop.assign(two_roads(), commuters, start: wider) fails :bad_start
  expect wardrop.assign(
    two_roads(),
    [demand(0, 1, 1500.0), demand(0, 1, 1.0)],
    start: earlier(),
  ) fails :bad_start
  expect wardrop.assign(two_roads(), [], start: earlier()) fails :bad_start

  // It makes no difference that the extra link carried nothing.
  idle = beginning(three_roads(), commuters, earlier())
  expect wardrop.assign(two_roads(), commuters, start: idle) fails :bad_start
}

expect "{Problem.bad_start}".starts_with("the start doesn't fit")

test "a start that meets both tolerances is kept, though a fresh run would split otherwise" {
  sloped = side_by_side([Curve.linear(0.0, 1.0), Curve.linear(0.0, 3.0)])
  found = wardrop.assign(flat_roads(), [demand(0, 1, 40.0)], start: wardrop.assign(sloped, [
    demand(0, 1, 40.0),
  ]))
  expect found.is_converged and found.rounds == 0
  expect are_near(found.loads, [30.0, 10.0]) and found.total_delay.is_near(200.0, 1e-9)
}

test "with a start, bad demands and options are still named" {
  start = earlier()
  good = demand(0, 1, 1500.0)
  expect beginning(two_roads(), [Demand { ..good, to: 2 }], start) fails :bad_demand_end(0)
  expect beginning(two_roads(), [Demand { ..good, amount: -1.0 }], start) fails :bad_amount(0)
  expect beginning(two_roads(), [Demand { ..good, class: 1 }], start) fails :bad_demand_class(0)

  options = Options { max_rounds: -1 }
  expect wardrop.assign(two_roads(), [good], :selfish, options, start) fails :bad_options
}

test "each run of a study can start from the last" {
  var last: Assignment? = none
  for amount in [1500.0, 0.0, 3000.0, 3060.0] {
    found = wardrop.assign(two_roads(), [demand(0, 1, amount)], start: last)
    expect found.is_converged and found.loads[1].is_near(min(amount, 1000.0), 1e-6)
    last = found
  }
}

// Three routes from node 0 to node 1, which carry 10, 20 and 30. The last goes by node 2.
fn town_links() -> List<Link> {
  [
    link(0, 1, Curve.linear(0.0, 6.0)),
    link(0, 1, Curve.linear(0.0, 3.0)),
    link(0, 2, Curve.linear(0.0, 2.0)),
    link(2, 1, Curve.constant(0.0)),
  ]
}

fn town() -> Network { Network(3, town_links()) }

fn town_answer() -> Assignment {
  wardrop.assign(town(), [demand(0, 1, 60.0)], options: Options { tolerance: 1e-13 })
}

test "a route that may no longer be taken is dropped, and the others share its flow" {
  var moved = town_links()
  moved[3].to = 0
  network = each(
    town().without([3]),
    town().with_classes([Class { barred_links: [2] }]),
    town().with_classes([Class { no_through_nodes: [2] }]),
    Network(3, moved),
  )
  expect are_near(town_answer().loads, [10.0, 20.0, 30.0, 30.0])
  expect are_near(beginning(network, [demand(0, 1, 60.0)], town_answer()).loads, [
    20.0, 40.0, 0.0, 0.0,
  ])
}

test "after a closure, the busiest route that's left gets all of the dropped flow" {
  // These are loose enough that no round is run after the closure.
  options = Options { tolerance: 0.2, demand_tolerance: 0.2 }
  demands = [demand(0, 1, 60.0)]
  found = wardrop.compare_with_closure(town(), demands, [0], :selfish, options)
  (before, after) = (found.before.loads, found.after.loads)
  expect found.after.rounds == 0 and 0.0 < before[0] and 0.0 < before[1] < before[2]
  expect after[1] == before[1] and after[2].is_near(before[2] + before[0], 1e-9)
  expect beginning(town().without([0]), demands, found.before).loads[1] > before[1] + 1.0
}

test "a demand that has changed class keeps to its new class's rules" {
  network = town().with_classes([Class {}, Class { weight: 2.0, barred_links: [1] }])
  first = beginning(network, [demand(0, 1, 60.0, class: 1)], town_answer())
  expect are_near(first.loads, [30.0, 0.0, 90.0, 90.0])
}

test "a demand with other ends begins afresh" {
  moved = demand(each(0..3), each(0, 2), 60.0)
  expect beginning(town(), [moved], town_answer())
    == wardrop.assign(town(), [moved], options: no_rounds)
}

test "a demand that has lost its last path is unserved, and is served again once it has one" {
  cut_off = beginning(two_roads().without([0, 1]), commuters, earlier())
  expect cut_off.unserved == [0] and cut_off.routes == [[]] and cut_off.loads == [0.0, 0.0]

  reopened = beginning(two_roads(), commuters, cut_off)
  expect reopened.unserved.is_empty() and reopened.loads == [0.0, 1500.0]
}

test "a demand that now ends where it starts doesn't go round a loop" {
  network = Network(2, List.filled(2, link(0, 0, Curve.constant(0.0))))
  first = beginning(network, [demand(0, 0, 1500.0)], earlier())
  expect first.routes == [[Route { links: [], flow: 1500.0 }]]
}

test "a start that's made by hand can't put nonsense in the answer" {
  nonsense = each(
    Route { links: [1], flow: each(0.0, -1.0, F64.nan(), F64.infinity()) },
    Route { links: [0xffff_ffff], flow: 1.0 },
    Route { links: [1, 1], flow: 1.0 },
    Route { links: [], flow: 1.0 },
  )
  start = Assignment { ..earlier(), routes: [[nonsense, Route { links: [0], flow: 1.0 }]] }
  first = beginning(two_roads(), commuters, start)
  expect first.routes == [[Route { links: [0], flow: 1500.0 }]] and not first.is_converged
}

// A start for one demand, on a network of at least two links.
fn by_hand(take routes: List<Route>) -> Assignment { Assignment { ..earlier(), routes: [routes] } }

fn there_and_back() -> Network {
  Network(2, [link(0, 1, Curve.linear(1.0, 1.0)), link(1, 0, Curve.constant(0.0))])
}

test "a start's route that crosses a link twice loads it twice" {
  route = Route { links: [0, 1, 0], flow: 10.0 }
  start = by_hand([route])
  first = wardrop.assign(there_and_back(), [demand(0, 1, 10.0)], each(Goal.all), no_rounds, start)
  expect first.routes == [[route]] and first.route_delay(route) == 42.0
  expect first.loads == [20.0, 10.0] and first.total_delay == 420.0
  expect first.gap == 0.5 and first.worst_gap == 0.5 and not first.is_converged
}

test "a start whose route crosses a link twice converges" {
  start = by_hand([Route { links: [0, 1, 0], flow: 10.0 }])
  found = wardrop.assign(there_and_back(), [demand(0, 1, 10.0)], each(Goal.all), start: start)
  expect found.is_converged and are_near(found.loads, [10.0, 0.0])
  expect found.total_delay.is_near(110.0, 1e-6)
}

test "a start keeps its shares even if its flows add up to more than a float holds" {
  (first, second, expected) = each((1e308, 1e308, [20.0, 20.0]), (1.5e308, 0.5e308, [30.0, 10.0]))
  start = by_hand([Route { links: [0], flow: first }, Route { links: [1], flow: second }])
  found = wardrop.assign(flat_roads(), [demand(0, 1, 40.0)], start: start)
  expect found.is_converged and found.rounds == 0 and flows(found, 0) == expected
}

test "a start's route is dropped if its share is too small for a float" {
  start = by_hand([Route { links: [0], flow: 1e-300 }, Route { links: [1], flow: 1e300 }])
  found = wardrop.assign(flat_roads(), [demand(0, 1, 40.0)], start: start)
  expect found.is_converged and found.rounds == 0
  expect found.routes == [[Route { links: [1], flow: 40.0 }]]
}

// README.md's warning about a slow route with very little flow.
test "a trickle stays on a route that's twice as slow, until the tolerance is tighter" {
  network = side_by_side([Curve.constant(60.0), Curve.linear(10.0, 0.02)])
  demands = [demand(0, 1, 1000.0005)]
  start = by_hand([Route { links: [0], flow: 0.0005 }, Route { links: [1], flow: 1000.0 }])
  loose = wardrop.assign(network, demands, start: start)
  expect loose.is_converged and loose.rounds == 0
  expect loose.routes[0].size == 2 and loose.gap.is_near(5e-7, 1e-9)

  tight = wardrop.assign(network, demands, :selfish, Options { tolerance: 1e-12 }, start)
  expect tight.is_converged and tight.loads[0] < 1e-8
}
