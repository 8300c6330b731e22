import ./curves { Curve }

const cars = [Class {}]

test "a softened link feels a share of a change in its load, and then more of the rest" {
  links = [1.0, 4.0].map(slope => Link { from: 0, to: 0, curve: Curve.linear(0.0, slope) })
  var routes = [Route { links: [0, 1], flow: 0.0 }]
  var traffic = Traffic(links, cars, :selfish, [0.0, 0.0])
  traffic.reprice(traffic.pricing.softened(links, traffic.loads, 2.0))
  traffic.adjust(edit routes, [8.0], Demand { from: 0, to: 0, amount: 8.0 })
  expect traffic.costs == [8.0, 16.0] and traffic.slopes == [1.0, 2.0]

  traffic.reprice(traffic.pricing.softened(links, traffic.loads, 2.0))
  expect traffic.costs == [8.0, 24.0]

  traffic.reprice(Pricing(:selfish))
  expect traffic.costs == [8.0, 32.0] and traffic.slopes == [1.0, 4.0]
}

fn falling(load: F64) -> F64 { 10.0 - load }
fn minus_one(_load: F64) -> F64 { -1.0 }
fn zero(_load: F64) -> F64 { 0.0 }

test "a delay that's falling, negative or infinite is refused" {
  goal = each(Goal.all)
  for curve in [
    Curve.custom(falling, minus_one),
    Curve.custom(minus_one, zero),
    Curve.linear(0.0, 1e308),
  ] {
    expect Traffic([Link { from: 0, to: 1, curve }], cars, goal, [2.0]) fails :bad_delay(0)
  }
}
