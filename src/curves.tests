expect Curve.constant(3.0).delay(100.0) == 3.0
expect Curve.linear(3.0, 0.5).delay(10.0) == 8.0
expect Curve.bpr(10.0, 100.0).delay(200.0).is_near(34.0, 1e-12)
expect Curve.bpr(10.0, 100.0, alpha: 1.0, power: 0.5).delay(400.0) == 30.0
expect Curve.bpr(10.0, 100.0, alpha: 1.0, power: 0.0).delay(0.0) == 20.0
expect Curve.bpr(10.0, 1e-300, alpha: 0.0).delay(1e300) == 10.0
expect Curve.queue(2.0, 10.0).delay(8.0) == 2.5
expect Curve.queue(2.0, 10.0, knee: 0.8).delay(12.0) == 3.5

fn exponential(load: F64) -> F64 { (load / 4.0).exp() }
fn exponential_slope(load: F64) -> F64 { (load / 4.0).exp() / 4.0 }

fn samples() -> List<Curve> {
  [
    Curve.constant(3.0),
    Curve.linear(3.0, 0.5),
    Curve.bpr(2.0, 5.0),
    Curve.bpr(2.0, 5.0, power: 0.0),
    Curve.bpr(2.0, 5.0, power: 0.5),
    Curve.bpr(2.0, 5.0, power: 1.0),
    Curve.bpr(2.0, 5.0, power: 6.5),
    Curve.queue(1.0, 8.0, knee: 0.9),
    Curve.custom(exponential, exponential_slope),
  ]
}

fn is_derivative(value: F64, at: F64, f: fn(F64) -> F64) -> Bool {
  estimate = (f(at + 1e-5) - f(at - 1e-5)) / 2e-5
  value.is_near(estimate, 1e-5 * (1.0 + estimate.abs()))
}

test "a planner's cost is the derivative of the link's total delay" {
  load = each(0.3, 4.0, 7.0, 12.0)
  for curve in samples() {
    expect is_derivative(curve.cost(:planned, load).value, load, x => x * curve.delay(x))
  }
}

test "a cost's slope is its derivative" {
  load = each(0.3, 4.0, 7.0, 12.0)
  goal = each(Goal.all)
  for curve in samples() {
    expect is_derivative(curve.cost(goal, load).slope, load, x => curve.cost(goal, x).value)
  }
}

test "an empty link costs its free delay under either goal" {
  for curve in samples() {
    expect curve.is_valid()
    expect is_amount(curve.delay(0.0)) and curve.cost(:planned, 0.0).value == curve.delay(0.0)
  }
}

test "a parameter that's negative or not finite makes a curve invalid" {
  bad = each(-1.0, F64.nan(), F64.infinity())
  curves = [
    Curve.constant(bad),
    Curve.linear(1.0, bad),
    Curve.bpr(bad, 1.0),
    Curve.bpr(1.0, bad),
    Curve.bpr(1.0, 1.0, alpha: bad),
    Curve.bpr(1.0, 1.0, power: bad),
    Curve.queue(bad, 1.0),
    Curve.queue(1.0, bad),
    Curve.queue(1.0, 1.0, knee: bad),
  ]
  expect not curves.any(curve => curve.is_valid())
}

expect not Curve.bpr(1.0, 0.0).is_valid()
expect not Curve.queue(1.0, 0.0).is_valid()
expect not Curve.queue(1.0, 1.0, knee: 1.0).is_valid()
