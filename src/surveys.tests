import ./curves { Curve }
import ./networks { Link }

// One demand, split evenly over the first two of three parallel links.
fn survey_of(flow: F64, link_costs: [F64]) -> Survey {
  network = Network(2, link_costs.map(cost => Link { from: 0, to: 1, curve: Curve.constant(cost) }))
  demands = [Demand { from: 0, to: 1, amount: 2.0 * flow }]
  routes: List<Route> = [Route { links: [0], flow }, Route { links: [1], flow }]
  surveyor = Surveyor(network, network.road_maps(), demands, [true])
  traffic = Traffic(network.links, network.classes, :selfish, [flow, flow, 0.0])
  surveyor.survey(surveyor.groups, [routes], traffic)
}

test "the gap counts a cheaper path that isn't in use, and offers it" {
  survey = survey_of(2.0, [3.0, 5.0, 1.0])
  expect survey.gap() == 0.75
  expect survey.shortcuts == [Shortcut { demand: 0, links: [2] }]
}

test "a path that only ties with a route in use isn't offered" {
  survey = survey_of(2.0, [5.0, 3.0, 3.0])
  expect survey.gap() == 0.25 and survey.shortcuts.is_empty()
}

expect survey_of(2.0, [0.0, 0.0, 0.0]).gap() == 0.0

test "totals beyond a float's range are refused, and not taken for a gap of 0" {
  scale = each(1e-200, 1e200)
  expect survey_of(scale, [scale, scale, 0.5 * scale]).gap() fails :out_of_range
}

test "a demand's own gap is measured however little it pays" {
  (flow, unit) = (each(5e-324, 1.0.ldexp(-530), 1.0), each(5e-324, 1.0.ldexp(-530), 1.0))
  expect survey_of(flow, [3.0 * unit, 5.0 * unit, unit]).worst_gap == 0.75
}

test "a trickle that pays, beside a flood that doesn't, could save all that its demand pays" {
  routes: List<Route> = [Route { links: [0], flow: 1e300 }, Route { links: [1], flow: 5e-324 }]
  base = [0.0, each(5e-324, 1.0, 1e300)]
  expect own_gap(routes, ClassCosts { base, tolls: [] }, 0.0) == 1.0
}
