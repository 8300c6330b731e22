// Worked examples in which classes of traffic share the roads.

import wardrop { Class, Curve, Demand, Goal, Link, Network, Options }

const cars = Class {}
const trucks = Class { weight: 2.5, barred_links: [0] }
const cars_and_trucks = [trips(1000.0, 0), trips(200.0, 1)]
const no_rounds = Options { max_rounds: 0 }

// A wide, slow road, and a short one that jams.
fn two_roads() -> Network {
  Network(2, [
    Link { from: 0, to: 1, curve: Curve.constant(30.0) },
    Link { from: 0, to: 1, curve: Curve.linear(10.0, 0.02) },
  ])
}

fn trips(amount: F64, class: Int) -> Demand { Demand { from: 0, to: 1, amount, class } }

fn are_near(found: [F64], expected: [F64]) -> Bool {
  found.size == expected.size and every i, x in found { x.is_near(expected[i], 1e-6) }
}

test "trucks take more room than cars, and all suffer one delay" {
  network = two_roads().with_classes([cars, trucks])
  found = wardrop.assign(network, cars_and_trucks)
  expect found.is_converged and are_near(found.loads, [500.0, 1000.0])
  expect found.total_delay.is_near(45_000.0, 1e-6)
}

test "a plan leaves the short road to the trucks" {
  network = two_roads().with_classes([cars, trucks])
  both = wardrop.compare_with_plan(network, cars_and_trucks)
  expect both.price_of_anarchy is some(price) and price.is_near(1.125, 1e-9)

  plan = each(both.planned, wardrop.assign(network, cars_and_trucks, :planned))
  expect plan.is_converged and are_near(plan.loads, [1000.0, 500.0])
  expect plan.total_delay.is_near(40_000.0, 1e-6)
}

test "the gap counts each flow by its weight, against a path that its class may take" {
  network = two_roads().with_classes([cars, trucks])
  found = wardrop.assign(network, cars_and_trucks, options: no_rounds)
  expect not found.is_converged and found.loads == [0.0, 1500.0]
  expect found.gap == 1.0 / 6.0 and found.worst_gap == 0.25
}

test "closing the road that only cars may use delays everyone" {
  network = two_roads().with_classes([cars, trucks])
  found = wardrop.compare_with_closure(network, cars_and_trucks, [0])
  expect found.effect is :changes_delay(change) and change.is_near(15_000.0, 1e-6)
}

test "a closure can strand trucks while cars get through" {
  network = two_roads().with_classes([cars, trucks])
  found = wardrop.compare_with_closure(network, cars_and_trucks, [1])
  expect found.effect == :strands([1]) and found.after.loads == [1000.0, 0.0]
  expect found.before.is_converged and found.after.is_converged
}

test "classes can be given before a link is closed, or after" {
  network = each(
    two_roads().with_classes([cars, trucks]).without([1]),
    two_roads().without([1]).with_classes([cars, trucks]),
  )
  found = wardrop.assign(network, cars_and_trucks)
  expect found.is_converged and found.unserved == [1]
}

test "a network begins with one class, and new ones take the place of the old" {
  expect two_roads().classes == [cars]
  expect two_roads().with_classes([cars, cars]).with_classes([trucks]).classes == [trucks]
}

test "a route may start or end at a no-through node, but never passes through one" {
  network = Network(3, [
    Link { from: 0, to: 1, curve: Curve.constant(1.0) },
    Link { from: 1, to: 2, curve: Curve.constant(1.0) },
    Link { from: 0, to: 2, curve: Curve.constant(5.0) },
  ]).with_classes([Class { no_through_nodes: [0, 1, 2] }, cars])
  ends = [(0, 2, 0), (0, 1, 0), (1, 2, 0), (1, 1, 0), (0, 2, 1)]
  demands = ends.map(((from, to, class)) => Demand { from, to, amount: 10.0, class })

  goal = each(Goal.all)
  found = wardrop.assign(network, demands, goal)
  expect found.unserved.is_empty() and found.loads == [20.0, 20.0, 10.0]
  expect found.is_converged and found.gap == 0.0 and found.worst_gap == 0.0
  expect wardrop.compare_with_closure(network, demands, [2], goal).effect == :strands([0])
}

fn beside_cars(class: Class) -> Network { two_roads().with_classes([cars, class]) }

expect two_roads().with_classes([]) fails :no_classes

test "a class whose weight isn't positive and finite is named" {
  bad = each(0.0, -1.0, F64.nan(), F64.infinity())
  expect beside_cars(Class { weight: bad }) fails :bad_weight(1)
}

test "a class that lists a link or a node that the network lacks is named" {
  missing = each(-1, 2)
  expect beside_cars(Class { barred_links: [missing] }) fails :bad_class_link(1)
  expect beside_cars(Class { no_through_nodes: [missing] }) fails :bad_class_node(1)
}

test "every call names a demand whose class doesn't exist" {
  network = beside_cars(trucks)
  demands = [trips(1.0, 1), trips(1.0, 0), trips(each(0.0, 1.0), each(-1, 2))]
  expect wardrop.assign(network, demands) fails :bad_demand_class(2)
  expect wardrop.compare_with_plan(network, demands) fails :bad_demand_class(2)
  expect wardrop.compare_with_closure(network, demands, [0]) fails :bad_demand_class(2)
}
