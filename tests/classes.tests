// Worked examples in which classes of traffic share the roads.

import wardrop { Class, Curve, Demand, Goal, Link, Network }

const cars = Class {}
const trucks = Class { barred_links: [0] }
const cars_and_trucks = [trips(1000.0, 0), trips(200.0, 1)]

// A wide, slow road, and a short one that jams.
fn two_roads() -> Network {
  Network(2, [
    Link { from: 0, to: 1, curve: Curve.constant(30.0) },
    Link { from: 0, to: 1, curve: Curve.linear(10.0, 0.02) },
  ])
}

fn trips(amount: F64, class: Int) -> Demand { Demand { from: 0, to: 1, amount, class } }

test "a closure can strand trucks while cars get through" {
  network = two_roads().with_classes([cars, trucks])
  found = wardrop.compare_with_closure(network, cars_and_trucks, [1])
  expect found.effect == :strands([1]) and found.after.loads == [1000.0, 0.0]
  expect found.before.is_converged and found.after.is_converged
}

test "classes can be given before a link is closed, or after" {
  network = each(
    two_roads().with_classes([cars, trucks]).without([1]),
    two_roads().without([1]).with_classes([cars, trucks]),
  )
  found = wardrop.assign(network, cars_and_trucks)
  expect found.is_converged and found.unserved == [1]
}

test "a network begins with one class, and new ones take the place of the old" {
  expect two_roads().classes == [cars]
  expect two_roads().with_classes([cars, cars]).with_classes([trucks]).classes == [trucks]
}

test "a route may start or end at a no-through node, but never passes through one" {
  network = Network(3, [
    Link { from: 0, to: 1, curve: Curve.constant(1.0) },
    Link { from: 1, to: 2, curve: Curve.constant(1.0) },
    Link { from: 0, to: 2, curve: Curve.constant(5.0) },
  ]).with_classes([Class { no_through_nodes: [0, 1, 2] }, cars])
  ends = [(0, 2, 0), (0, 1, 0), (1, 2, 0), (1, 1, 0), (0, 2, 1)]
  demands = ends.map(((from, to, class)) => Demand { from, to, amount: 10.0, class })

  goal = each(Goal.all)
  found = wardrop.assign(network, demands, goal)
  expect found.unserved.is_empty() and found.loads == [20.0, 20.0, 10.0]
  expect found.is_converged and found.gap == 0.0 and found.worst_gap == 0.0
  expect wardrop.compare_with_closure(network, demands, [2], goal).effect == :strands([0])
}

fn beside_cars(class: Class) -> Network { two_roads().with_classes([cars, class]) }

expect two_roads().with_classes([]) fails :no_classes

test "a class that lists a link or a node that the network lacks is named" {
  missing = each(-1, 2)
  expect beside_cars(Class { barred_links: [missing] }) fails :bad_class_link(1)
  expect beside_cars(Class { no_through_nodes: [missing] }) fails :bad_class_node(1)
}

test "every call names a demand whose class doesn't exist" {
  network = beside_cars(trucks)
  demands = [trips(1.0, 1), trips(1.0, 0), trips(each(0.0, 1.0), each(-1, 2))]
  expect wardrop.assign(network, demands) fails :bad_demand_class(2)
  expect wardrop.compare_with_plan(network, demands) fails :bad_demand_class(2)
  expect wardrop.compare_with_closure(network, demands, [0]) fails :bad_demand_class(2)
}
