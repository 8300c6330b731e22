import ./classes { Class }
import ./curves { Curve }
import ./networks { Demand, Link }

const cars = [Class {}]

// Two demands of 100 each have a link of their own, and send half their flow by a very steep one.
test "one easing lets two demands trade places on a steep link" {
  curves = [Curve.constant(1e6 + 1.0), Curve.constant(1e6), Curve.linear(0.0, 1e4)]
  links = curves.map(curve => Link { from: 0, to: 1, curve })
  demands = List.filled(2, Demand { from: 0, to: 1, amount: 100.0 })
  var routes = List<List<Route>>()
  for own in 0..2 {
    routes.push([Route { links: [u32(own)], flow: 50.0 }, Route { links: [2], flow: 50.0 }])
  }

  var flows = Flows(demands, routes, Traffic(links, cars, :selfish, [50.0, 50.0, 100.0]))
  var easer = Easer()
  easer.ease(edit flows, excess: 50.0)
  for link, expected in [0.0, 100.0, 100.0] {
    expect flows.traffic.loads[link].is_near(expected, 0.1)
    expect flows.traffic.costs[link] == curves[link].delay(flows.traffic.loads[link])
  }
}
