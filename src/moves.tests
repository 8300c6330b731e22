import ./classes { Class, Toll }
import ./curves { Curve }
import ./networks { Demand, Link }

const cars = [Class {}]

test "a drift can be repeated until a route is empty" {
  expect Move.from_drift(7, [9.0, 1.0], [8.0, 2.0])
    == Move { demand: 7, changes: [-1.0, 1.0], max_repeats: 8.0 }
}

test "the busiest route gives what an emptied one no longer can" {
  expect Move.from_drift(0, [1.0, 8.0, 1.0], [0.0, 8.0, 2.0]).changes == [0.0, -1.0, 1.0]
}

// Two demands of 100 each have a link of their own, and share a steep one that takes 100 as it is.
// Each has just moved 1 of its flow, the first onto the shared link and the second off it.
fn followed(first: Curve, second: Curve) -> List<F64> {
  links = [first, second, Curve.linear(0.0, 1.0)].map(curve => Link { from: 0, to: 1, curve })
  demands = List.filled(2, Demand { from: 0, to: 1, amount: 100.0 })
  var routes = List<List<Route>>()
  for own in 0..2 {
    routes.push([Route { links: [u32(own)], flow: 50.0 }, Route { links: [2], flow: 50.0 }])
  }

  var flows = Flows(demands, routes, Traffic(links, cars, :selfish, [50.0, 50.0, 100.0]))
  drift = [
    Move.from_drift(0, [51.0, 49.0], [50.0, 50.0]),
    Move.from_drift(1, [49.0, 51.0], [50.0, 50.0]),
  ]
  _ = follow(drift, edit flows)

  shared = flows.routes[0][1].flow + flows.routes[1][1].flow
  expect flows.traffic.loads == [flows.routes[0][0].flow, flows.routes[1][0].flow, shared]
  expect flows.traffic.costs == List.filled_by(3, i => links[i].curve.delay(flows.traffic.loads[i]))
  flows.traffic.loads
}

test "demands trade places entirely if that's a gain all the way" {
  expect followed(Curve.constant(101.0), Curve.constant(100.0)) == [0.0, 100.0, 100.0]
}

test "they stop at the last repeat that's a gain" {
  expect followed(Curve.constant(101.0), Curve.linear(29.5, 1.0)) == [29.0, 71.0, 100.0]
}

test "a drift toward dearer links isn't followed" {
  expect followed(Curve.constant(100.0), Curve.constant(101.0)) == [50.0, 50.0, 100.0]
}

test "classes trade places if that saves only tolls, and not if it costs more of them" {
  (value_of_time, expected) = each((0.9, 100.0), (1.1, 50.0))
  tolls: List<Toll> = [Toll { link: 1, price: 1.0 }]
  classes = [Class { tolls }, Class { weight: 2.0, tolls, value_of_time }]
  links = List.filled(2, Link { from: 0, to: 1, curve: Curve.linear(0.0, 1.0) })
  demands = [
    Demand { from: 0, to: 1, amount: 100.0 },
    Demand { from: 0, to: 1, amount: 50.0, class: 1 },
  ]
  var routes = List<List<Route>>()
  for flow in [50.0, 25.0] {
    routes.push([Route { links: [0], flow }, Route { links: [1], flow }])
  }

  var flows = Flows(demands, routes, Traffic(links, classes, :selfish, [100.0, 100.0]))
  drift = [
    Move.from_drift(0, [52.0, 48.0], [50.0, 50.0]),
    Move.from_drift(1, [24.0, 26.0], [25.0, 25.0]),
  ]
  _ = follow(drift, edit flows)
  expect flows.traffic.loads == [100.0, 100.0] and flows.routes[0][1].flow == expected
}
