// Worked examples in which classes of traffic share the roads.

import wardrop { Assignment, Class, ClassTotals, Curve, Demand, Goal, Link, Network, Options, Toll }
import ./examples { are_near, demand, no_rounds, refusal_of, side_by_side, two_roads }

const cars = Class {}
const trucks = Class { weight: 2.5, barred_links: [0] }
const cars_and_trucks = [demand(0, 1, 1000.0, class: 0), demand(0, 1, 200.0, class: 1)]

// Each class's flows on the two roads, one class after another.
fn flows(found: Assignment) -> List<F64> { found.by_class.flat_map(class => class.flows) }

fn suffered(found: Assignment) -> List<F64> { found.by_class.map(class => class.total_delay) }
fn paid(found: Assignment) -> List<F64> { found.by_class.map(class => class.tolls_paid) }

test "trucks take more room than cars, and all suffer one delay" {
  network = two_roads().with_classes([cars, trucks])
  found = wardrop.assign(network, cars_and_trucks)
  expect found.is_converged and are_near(found.loads, [500.0, 1000.0])
  expect found.total_delay.is_near(45_000.0, 1e-6)
  expect are_near(flows(found), [500.0, 500.0, 0.0, 200.0])
  expect are_near(suffered(found), [30_000.0, 6000.0])
}

test "a plan leaves the short road to the trucks" {
  network = two_roads().with_classes([cars, trucks])
  both = wardrop.compare_with_plan(network, cars_and_trucks)
  expect both.price_of_anarchy is some(price) and price.is_near(1.125, 1e-9)

  plan = each(both.planned, wardrop.assign(network, cars_and_trucks, :planned))
  expect plan.is_converged and are_near(plan.loads, [1000.0, 500.0])
  expect plan.total_delay.is_near(40_000.0, 1e-6)
  expect are_near(flows(plan), [1000.0, 0.0, 0.0, 200.0])
  expect are_near(suffered(plan), [30_000.0, 4000.0])
}

test "the gap counts each flow by its weight, against a path that its class may take" {
  network = two_roads().with_classes([cars, trucks])
  found = wardrop.assign(network, cars_and_trucks, options: no_rounds)
  expect not found.is_converged and found.loads == [0.0, 1500.0]
  expect found.gap == 1.0 / 6.0 and found.worst_gap == 0.25
}

test "closing the road that only cars may use delays everyone" {
  network = two_roads().with_classes([cars, trucks])
  found = wardrop.compare_with_closure(network, cars_and_trucks, [0])
  expect found.effect is :changes_delay(change) and change.is_near(15_000.0, 1e-6)
}

test "a closure can strand trucks while cars get through" {
  network = two_roads().with_classes([cars, trucks])
  found = wardrop.compare_with_closure(network, cars_and_trucks, [1])
  expect found.effect == :strands([1]) and found.after.loads == [1000.0, 0.0]
  expect found.before.is_converged and found.after.is_converged
}

test "classes can be given before a link is closed, or after" {
  network = each(
    two_roads().with_classes([cars, trucks]).without([1]),
    two_roads().without([1]).with_classes([cars, trucks]),
  )
  found = wardrop.assign(network, cars_and_trucks)
  expect found.is_converged and found.unserved == [1]
}

test "a network begins with one class, and new ones take the place of the old" {
  expect two_roads().classes == [cars]
  expect two_roads().with_classes([cars, cars]).with_classes([trucks]).classes == [trucks]
}

test "a route may start or end at a no-through node, but never passes through one" {
  network = Network(3, [
    Link { from: 0, to: 1, curve: Curve.constant(1.0) },
    Link { from: 1, to: 2, curve: Curve.constant(1.0) },
    Link { from: 0, to: 2, curve: Curve.constant(5.0) },
  ]).with_classes([Class { no_through_nodes: [0, 1, 2] }, cars])
  ends = [(0, 2, 0), (0, 1, 0), (1, 2, 0), (1, 1, 0), (0, 2, 1)]
  demands = ends.map(((from, to, class)) => Demand { from, to, amount: 10.0, class })

  goal = each(Goal.all)
  found = wardrop.assign(network, demands, goal)
  expect found.unserved.is_empty() and found.loads == [20.0, 20.0, 10.0]
  expect found.is_converged and found.gap == 0.0 and found.worst_gap == 0.0
  expect wardrop.compare_with_closure(network, demands, [2], goal).effect == :strands([0])
}

fn on_short_road(price: F64) -> List<Toll> { [Toll { link: 1, price }] }

// Both classes pay the same toll, but it's worth 4 minutes to the first and 10 to the second.
fn toll_road() -> Network {
  tolls = on_short_road(4.0)
  two_roads().with_classes([Class { tolls }, Class { tolls, value_of_time: 0.4 }])
}

test "a toll road goes first to those who value their time most" {
  both = wardrop.compare_with_plan(toll_road(), [
    demand(0, 1, 300.0, class: 0),
    demand(0, 1, 1200.0, class: 1),
  ])
  expect both.price_of_anarchy is some(price) and price.is_near(1.0, 1e-9)

  found = both.selfish
  expect found.total_delay.is_near(40_000.0, 1e-6)
  expect found.routes[0].map(route => route.links) == [[1]]
  expect are_near(flows(found), [0.0, 300.0, 1000.0, 200.0])
  expect are_near(paid(found), [1200.0, 800.0])
  expect found.route_delay(found.routes[0][0]).is_near(20.0, 1e-9)
}

test "if there are enough of those, nobody else takes it" {
  found =
    wardrop.assign(toll_road(), [demand(0, 1, 900.0, class: 0), demand(0, 1, 600.0, class: 1)])
  expect found.is_converged and found.total_delay.is_near(41_800.0, 1e-6)
  expect are_near(flows(found), [100.0, 800.0, 600.0, 0.0])
  expect are_near(paid(found), [3200.0, 0.0])
}

test "both gaps count what a toll is worth to each class" {
  found = wardrop.assign(
    toll_road(),
    [demand(0, 1, 300.0, class: 0), demand(0, 1, 1200.0, class: 1)],
    options: no_rounds,
  )
  expect not found.is_converged and found.loads == [0.0, 1500.0]
  expect found.gap == 47.0 / 122.0 and found.worst_gap == 0.4
}

test "a toll is for each vehicle, whatever its weight" {
  network = two_roads().with_classes([Class { weight: 2.0, tolls: on_short_road(4.0) }])
  found = wardrop.assign(network, [demand(0, 1, 750.0, class: 0)])
  expect found.is_converged and are_near(found.loads, [700.0, 800.0])
  expect found.total_delay.is_near(41_800.0, 1e-6)
  expect are_near(flows(found), [350.0, 400.0])
  expect are_near(suffered(found), [20_900.0]) and are_near(paid(found), [1600.0])
}

test "a toll that keeps everyone off a road doesn't sway a plan" {
  network = two_roads().with_classes([Class { weight: 2.0, tolls: on_short_road(100.0) }])
  both = wardrop.compare_with_plan(network, [demand(0, 1, 750.0, class: 0)])
  expect both.selfish.is_converged and both.selfish.loads == [1500.0, 0.0]
  expect paid(both.selfish) == [0.0]

  plan = each(both.planned, wardrop.assign(network, [demand(0, 1, 750.0, class: 0)], :planned))
  expect plan.is_converged and are_near(plan.loads, [1000.0, 500.0])
  expect are_near(flows(plan), [500.0, 250.0]) and are_near(paid(plan), [25_000.0])
}

// README.md's warning about tolls that make routes tie.
test "a tight tolerance settles a tie that a toll makes, whichever link is listed first" {
  var curves = [Curve.bpr(10.0, 2000.0), Curve.bpr(6.0, 2000.0)]
  tolled = each(0, 1)
  if tolled == 0 { curves.reverse() }
  class = Class { tolls: [Toll { link: tolled, price: 2.0 }], value_of_time: 0.5 }
  network = side_by_side(curves).with_classes([class])
  found = wardrop.assign(network, [demand(0, 1, 100.0)], options: Options { tolerance: 1e-12 })
  expect found.is_converged and found.loads[tolled].is_near(53.19, 0.01)
  expect found.total_delay.is_near(787.25, 0.01) and paid(found)[0].is_near(106.38, 0.01)
}

fn beside_cars(class: Class) -> Network { two_roads().with_classes([cars, class]) }

expect two_roads().with_classes([]) fails :no_classes

test "a class whose weight or value of time isn't positive and finite is named" {
  bad = each(0.0, -1.0, F64.nan(), F64.infinity())
  expect beside_cars(Class { weight: bad }) fails :bad_weight(1)
  expect beside_cars(Class { value_of_time: bad }) fails :bad_value_of_time(1)
}

test "a class that lists a link or a node that the network lacks is named" {
  missing = each(-1, 2)
  expect beside_cars(Class { barred_links: [missing] }) fails :bad_class_link(1)
  expect beside_cars(Class { tolls: [Toll { link: missing, price: 1.0 }] }) fails :bad_class_link(1)
  expect beside_cars(Class { no_through_nodes: [missing] }) fails :bad_class_node(1)
}

test "a class with a toll that's negative, or isn't finite as a delay, is named" {
  (price, value_of_time) =
    each((-1.0, 1.0), (F64.nan(), 1.0), (F64.infinity(), 1.0), (1e300, 1e-300), (-1e-300, 1e300))
  expect beside_cars(Class { tolls: on_short_road(price), value_of_time }) fails :bad_toll(1)
}

test "a class with two tolls on one link is named, even if they agree" {
  tolls = on_short_road(1.0) + [Toll { link: 0, price: 1.0 }] + on_short_road(each(0.0, 1.0, 2.0))
  expect beside_cars(Class { tolls }) fails :repeated_toll(1)
}

expect refusal_of(() => beside_cars(Class { tolls: on_short_road(1.0) + on_short_road(2.0) }))
  == "class 1 has two tolls on one link"

test "other repeats are harmless, as is a toll on a barred link" {
  tolls: List<Toll> = [Toll { link: 0, price: 3.0 }]
  network = beside_cars(Class { barred_links: [0, 0], no_through_nodes: [1, 1], tolls })
  found = wardrop.assign(network, [demand(0, 1, 1500.0, class: 0)])
  expect found.is_converged and are_near(found.loads, [500.0, 1000.0])
  expect found.by_class[1] == ClassTotals { flows: [0.0, 0.0], total_delay: 0.0, tolls_paid: 0.0 }
}

test "every call names a demand whose class doesn't exist" {
  network = beside_cars(trucks)
  demands = [
    demand(0, 1, 1.0, class: 1),
    demand(0, 1, 1.0, class: 0),
    demand(0, 1, each(0.0, 1.0), class: each(-1, 2)),
  ]
  expect wardrop.assign(network, demands) fails :bad_demand_class(2)
  expect wardrop.compare_with_plan(network, demands) fails :bad_demand_class(2)
  expect wardrop.compare_with_closure(network, demands, [0]) fails :bad_demand_class(2)
}

// README.md's example. Any split of the short road between the classes is as good a plan.
test "however the classes are numbered, a plan has the same loads and total delay" {
  var classes = [
    Class { tolls: [Toll { link: 1, price: 2.0 }] },
    Class { weight: 2.5, tolls: [Toll { link: 1, price: 10.0 }] },
  ]
  (car, truck) = each((0, 1), (1, 0))
  if car == 1 { classes.reverse() }
  plan = wardrop.assign(
    two_roads().with_classes(classes),
    [demand(0, 1, 1000.0, class: car), demand(0, 1, 200.0, class: truck)],
    :planned,
  )
  expect plan.is_converged and are_near(plan.loads, [1000.0, 500.0])
  expect plan.total_delay.is_near(40_000.0, 1e-6)
  expect 1000.0 <= paid(plan)[car] + paid(plan)[truck] <= 2000.0
}
