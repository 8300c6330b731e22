import ./tests/examples { are_near, demand, link, no_rounds, refusal_of, side_by_side, two_roads }

const exact = Options { tolerance: 1e-13 }

// Pigou's example: a wide, slow road beside a short one that jams.
fn pigou() -> Network { side_by_side([Curve.constant(1.0), Curve.linear(0.0, 1.0)]) }

// Braess's example, whose link 4 is a free shortcut between the two routes.
fn braess() -> Network {
  Network(4, [
    link(0, 1, Curve.linear(0.0, 0.01)),
    link(1, 3, Curve.constant(45.0)),
    link(0, 2, Curve.constant(45.0)),
    link(2, 3, Curve.linear(0.0, 0.01)),
    link(1, 2, Curve.constant(0.0)),
  ])
}

// The two roads, beside one at 150 times its capacity.
fn jammed() -> Network {
  Network(4, two_roads().links + [link(2, 3, Curve.bpr(10.0, 10.0))])
}

const jammed_demands = [demand(0, 1, 1500.0), demand(2, 3, 1500.0)]

// A busy road, and far from it, two that one traveler has to split between.
fn lopsided() -> Network {
  Network(4, [
    link(0, 1, Curve.constant(60.0)),
    link(2, 3, Curve.linear(1.0, 10.0)),
    link(2, 3, Curve.constant(2.0)),
  ])
}

const lopsided_demands = [demand(0, 1, 1e6), demand(2, 3, 1.0)]

test "selfish travelers all take the short road, and a planner sends half" {
  selfish = assign(pigou(), [demand(0, 1, 1.0)])
  expect selfish.is_converged and selfish.loads == [0.0, 1.0] and selfish.total_delay == 1.0

  planned = assign(pigou(), [demand(0, 1, 1.0)], :planned)
  expect planned.is_converged and planned.loads == [0.5, 0.5] and planned.total_delay == 0.75
  expect planned.delays == [1.0, 0.5]
}

test "every route in use takes equally long" {
  found = assign(braess(), [demand(0, 3, 6000.0)], options: exact)
  expect found.is_converged and are_near(found.loads, [4500.0, 1500.0, 1500.0, 4500.0, 3000.0])
  expect are_near(found.routes[0].map(route => found.route_delay(route)), [90.0, 90.0, 90.0])
}

test "a plan for two queues follows the square-root rule" {
  network = side_by_side([Curve.queue(0.0, 9.0), Curve.queue(0.0, 4.0)])
  expect are_near(assign(network, [demand(0, 1, 8.0)], :selfish, exact).loads, [6.5, 1.5])
  expect are_near(assign(network, [demand(0, 1, 8.0)], :planned, exact).loads, [6.0, 2.0])
}

test "a busy queue goes to the demand that gains more from it" {
  network = Network(4, [
    link(0, 3, Curve.constant(100.1)),
    link(1, 3, Curve.constant(100.0)),
    link(0, 2, Curve.constant(0.0)),
    link(1, 2, Curve.constant(0.0)),
    link(2, 3, Curve.queue(0.1, 1.0)),
  ])
  found = assign(network, [demand(0, 3, 1.0), demand(1, 3, 1.0)])
  expect found.is_converged and are_near(found.loads, [0.01, 1.0, 0.99, 0.0, 0.99])
}

test "five overloaded queues converge, in every order of their demands" {
  network = Network(4, [
    link(2, 3, Curve.queue(0.001, 10.0)),
    link(0, 1, Curve.queue(0.01, 10.0)),
    link(3, 1, Curve.queue(0.001, 1.0)),
    link(0, 3, Curve.queue(0.0, 1.0)),
    link(3, 0, Curve.queue(0.001, 1000.0)),
  ])
  var demands = List<Demand>()
  for (from, amount) in [(3, 0.8), (2, 13.0), (3, 18.3), (0, 5.0)] {
    demands.insert(each(0..demands.size + 1), demand(from, 1, amount))
  }

  (goal, total_delay) = each((Goal.selfish, 100_841.0), (Goal.planned, 99_260.0))
  found = assign(network, demands, goal)
  expect found.is_converged and found.total_delay.is_near(total_delay, 0.0005 * total_delay)
}

fn power_of(load: F64, power: F64) -> F64 { load.pow(power) }
fn slope_of(load: F64, power: F64) -> F64 { power * load.pow(power - 1.0) }

test "a custom curve works under both goals" {
  power = each(0.5, 3.0)
  network =
    side_by_side([Curve.custom(power_of(_, power), slope_of(_, power)), Curve.constant(1.0)])
  expect are_near(assign(network, [demand(0, 1, 5.0)], :selfish, exact).loads, [1.0, 4.0])

  best = (power + 1.0).pow(-1.0 / power)
  expect are_near(assign(network, [demand(0, 1, 5.0)], :planned, exact).loads, [best, 5.0 - best])
}

test "a free link takes all the flow from one whose delay only fades to nothing" {
  power = each(2.0, 4.0)
  network =
    side_by_side([Curve.custom(power_of(_, power), slope_of(_, power)), Curve.constant(0.0)])
  found = assign(network, [demand(0, 1, 1.0)], each(Goal.all))
  expect found.is_converged and found.loads == [0.0, 1.0]
}

test "only demands with no path are unserved, whatever their amounts" {
  demands = [demand(1, 0, 5.0), demand(0, 1, 0.0), demand(1, 1, 2.0), demand(1, 0, 0.0)]
  found = assign(pigou(), demands)
  expect found.unserved == [0, 3] and found.loads == [0.0, 0.0]
  expect found.routes == [[], [], [Route { links: [], flow: 2.0 }], []]
  expect found.is_converged and found.gap == 0.0 and found.total_delay == 0.0
}

expect assign(Network(0, []), []).is_converged

test "running out of rounds is reported, with the gap that's left" {
  found = assign(pigou(), [demand(0, 1, 4.0)], options: no_rounds)
  expect not found.is_converged and found.rounds == 0
  expect found.loads == [0.0, 4.0] and found.gap == 0.75
  expect assign(pigou(), [demand(0, 1, 4.0)], options: Options {
    tolerance: 0.75,
    max_rounds: 0,
    demand_tolerance: 0.75,
  }).is_converged
}

fn cliff(load: F64) -> F64 {
  if load < 1.0 { 0.0 } else { 10.0 }
}

fn flat(_load: F64) -> F64 { 0.0 }

test "a curve with a jump has no equilibrium, and none is claimed" {
  network = side_by_side([Curve.custom(cliff, flat), Curve.constant(5.0)])
  found = assign(network, [demand(0, 1, 2.0)], options: Options { max_rounds: 20 })
  expect not found.is_converged and found.rounds == 20 and found.gap > 0.1
}

fn corner(load: F64) -> F64 { 1.0 + max(load - 5.0, 0.0) }

fn corner_slope(load: F64) -> F64 {
  if load > 5.0 { 1.0 } else { 0.0 }
}

test "a curve with a corner has an equilibrium, but a plan that sits on the corner keeps a gap" {
  network = side_by_side([Curve.custom(corner, corner_slope), Curve.constant(3.0)])
  found = compare_with_plan(network, [demand(0, 1, 10.0)], Options { max_rounds: 20 })
  expect found.selfish.is_converged and are_near(found.selfish.loads, [7.0, 3.0])
  expect not found.planned.is_converged and are_near(found.planned.loads, [5.0, 5.0])
}

test "bad input is refused" {
  tolerance = each(-1.0, F64.nan(), F64.infinity())
  expect assign(pigou(), [], options: Options { tolerance }) fails :bad_options
  expect assign(pigou(), [], options: Options { max_rounds: -1 }) fails :bad_options
  expect assign(pigou(), [demand(0, 2, 1.0)]) fails :bad_demand_end(0)
  expect assign(pigou(), [demand(0, 1, tolerance)]) fails :bad_amount(0)
}

test "a path whose delay overflows is refused, and not called unserved" {
  network = Network(3, [link(0, 1, Curve.constant(1e308)), link(1, 2, Curve.constant(1e308))])
  expect assign(network, [demand(0, 2, 1.0)]) fails :out_of_range
}

test "a load that overflows is refused" {
  network = side_by_side([Curve.bpr(0.0, 1.0)])
  expect assign(network, [demand(0, 1, 1e308), demand(0, 1, 1e308)]) fails :out_of_range
}

test "every call refuses a curve that overflows, and names its link" {
  network = side_by_side([Curve.bpr(1.0, 10.0, alpha: 1.0, power: 200.0)])
  demands = [demand(0, 1, 1000.0)]
  expect assign(network, demands) fails :bad_delay(0)
  expect compare_with_plan(network, demands) fails :bad_delay(0)
  expect compare_with_closure(network, demands, [0]) fails :bad_delay(0)
  expect "{Problem.bad_delay(0)}"
    == "link 0 has a delay that's negative, falling or not finite at its load"
}

test "a refusal's message names the demand or the link at fault" {
  expect refusal_of(() => assign(two_roads(), [demand(0, 1, 5.0), demand(0, 1, -1.0)]))
    == "demand 1 has an amount that's negative or not finite"
  expect refusal_of(() => compare_with_closure(two_roads(), [demand(0, 1, 5.0)], [7]))
    == "the network has no link 7"
}

test "Pigou's example has a price of anarchy of 4/3" {
  found = compare_with_plan(pigou(), [demand(0, 1, 1.0)])
  expect found.price_of_anarchy == 4.0 / 3.0
  expect found.selfish.loads == [0.0, 1.0] and found.planned.loads == [0.5, 0.5]
}

expect compare_with_plan(pigou(), []).price_of_anarchy == 1.0

test "there's no price of anarchy unless both sides converged" {
  found = compare_with_plan(pigou(), [demand(0, 1, 1.0)], no_rounds)
  expect found.selfish.is_converged and not found.planned.is_converged
  expect found.price_of_anarchy is none
}

test "closing Braess's shortcut helps selfish travelers, and can't help a planner" {
  demands = [demand(0, 3, 4000.0)]
  selfish = compare_with_closure(braess(), demands, [4], options: exact)
  expect selfish.effect is :changes_delay(gain) and gain.is_near(4000.0 * (65.0 - 80.0), 1e-6)
  expect are_near(selfish.after.loads, [2000.0, 2000.0, 2000.0, 2000.0, 0.0])

  planned = compare_with_closure(braess(), demands, [4], :planned, exact)
  expect planned.effect is :changes_delay(loss) and loss.is_near(1250.0, 1e-6)
}

test "closing a road that nobody uses is no gain" {
  network = Network(3, [
    link(0, 2, Curve.bpr(8.0, 1000.0)),
    link(0, 2, Curve.bpr(11.0, 500.0)),
    link(0, 1, Curve.bpr(2.0, 700.0)),
    link(1, 2, Curve.bpr(3.0, 100.0)),
  ])
  found = compare_with_closure(network, [demand(0, 2, 2000.0), demand(1, 2, 1000.0)], [2])
  expect found.before.loads[2] == 0.0
  expect found.effect == :changes_delay(0.0)
}

test "a jammed road doesn't hide everyone else's bad routes" {
  found = assign(jammed(), jammed_demands)
  expect found.is_converged and are_near(found.loads, [500.0, 1000.0, 1500.0])
  expect found.worst_gap <= 1e-3

  closure = compare_with_closure(jammed(), jammed_demands, [1])
  expect closure.effect is :changes_delay(change) and change.abs() < 100.0

  plan = assign(jammed(), jammed_demands, :planned)
  expect plan.is_converged and are_near(plan.loads, [1000.0, 500.0, 1500.0])
}

test "the worst gap shows what the gap hides" {
  found = assign(jammed(), jammed_demands, :selfish, no_rounds)
  expect found.loads == [0.0, 1500.0, 1500.0]
  expect found.gap.is_near(1.317e-8, 1e-11) and found.worst_gap == 0.25
  expect assign(jammed(), jammed_demands, :planned, no_rounds).worst_gap == 4.0 / 7.0
  expect assign(lopsided(), lopsided_demands, :selfish, no_rounds).worst_gap == 9.0 / 11.0
}

expect assign(jammed(), []).worst_gap == 0.0

test "nothing has converged while one demand lags" {
  expect not assign(jammed(), jammed_demands, each(Goal.all), no_rounds).is_converged
  expect compare_with_plan(jammed(), jammed_demands, no_rounds).price_of_anarchy is none

  closure = compare_with_closure(jammed(), jammed_demands, [1], options: no_rounds)
  expect closure.effect == :not_converged
}

test "a demand may lag by as much as the demand tolerance" {
  found = assign(jammed(), jammed_demands, options: Options { demand_tolerance: each(0.25, 1.0) })
  expect found.is_converged and found.rounds == 0
  expect found.loads == [0.0, 1500.0, 1500.0] and found.worst_gap == 0.25
}

test "one traveler counts as much as a million" {
  found = assign(lopsided(), lopsided_demands)
  expect found.is_converged and are_near(found.loads, [1e6, 0.1, 0.9])
}

test "a demand that pays nothing, has no flow or is unserved has no gap of its own" {
  network = Network(3, [link(0, 1, Curve.constant(0.0)), link(0, 2, Curve.constant(5.0))])
  demands = [demand(0, 1, 5.0), demand(0, 2, 0.0), demand(1, 0, 5.0), demand(2, 2, 5.0)]
  found = assign(network, demands, options: Options { tolerance: 0.0, demand_tolerance: 0.0 })
  expect found.is_converged and found.worst_gap == 0.0 and found.unserved == [2]
}

test "every call refuses a bad demand tolerance" {
  options = Options { demand_tolerance: each(-1.0, F64.infinity(), F64.nan()) }
  expect assign(jammed(), jammed_demands, :selfish, options) fails :bad_options
  expect compare_with_plan(jammed(), jammed_demands, options) fails :bad_options
  expect compare_with_closure(jammed(), jammed_demands, [1], :selfish, options) fails :bad_options
}

test "by the gap alone, a jam hides a closure's effect until the tolerance is tighter" {
  network = Network(4, two_roads().links + [link(2, 3, Curve.bpr(1.0, 10.0))])
  demands = [demand(0, 1, 1500.0), demand(2, 3, 1500.0)]
  loose = compare_with_closure(network, demands, [1], options: Options { demand_tolerance: 1.0 })
  expect loose.effect is :changes_delay(error) and error.abs() <= 1e-6 * loose.before.total_delay

  tight = Options { ..exact, demand_tolerance: 1.0 }
  expect compare_with_closure(network, demands, [1], options: tight).effect == :changes_delay(0.0)
}

// README.md's warning about a closure's small effect.
test "a tight tolerance gives a closure's true effect, though the same travelers cross a jam" {
  network = Network(3, two_roads().links + [link(1, 2, Curve.bpr(10.0, 10.0))])
  (goal, closed, expected) = each(
    (Goal.selfish, 0, 15_000.0),
    (Goal.selfish, 1, 0.0),
    (Goal.planned, 0, 20_000.0),
    (Goal.planned, 1, 5000.0),
  )
  tight = Options { tolerance: 1e-12 }
  found = compare_with_closure(network, [demand(0, 2, 1500.0)], [closed], goal, tight)
  expect found.effect is :changes_delay(change) and change.is_near(expected, 1.0)
}

test "closing a closed link again changes nothing, and closing the last open one strands" {
  (network, demands, goal) = (two_roads().without([1]), [demand(0, 1, 1500.0)], each(Goal.all))
  found = compare_with_closure(network, demands, [1, 1], goal)
  expect found.effect == :changes_delay(0.0)
  expect found.after.loads == [1500.0, 0.0] and found.after.delays == [30.0, 10.0]
  expect compare_with_closure(network, demands, [0], goal).effect == :strands([0])
}

test "a closure that cuts flow off says so, though the total delay falls" {
  demands = [demand(3, 0, 1.0), demand(0, 1, 0.0), demand(0, 1, 5.0), demand(0, 3, 1.0)]
  found = compare_with_closure(braess(), demands, [0, 4])
  expect found.before.unserved == [0] and found.after.unserved == [0, 1, 2]
  expect found.effect == :strands([2])

  emptied = compare_with_closure(braess(), [demand(0, 2, 5.0)], [0, 2])
  expect emptied.after.total_delay < emptied.before.total_delay and emptied.effect == :strands([0])
}

test "a closure's effect on delay isn't given unless both sides converged" {
  found = compare_with_closure(pigou(), [demand(0, 1, 4.0)], [1], options: no_rounds)
  expect found.after.is_converged and found.effect == :not_converged
}

expect compare_with_closure(pigou(), [demand(0, 1, 4.0)], []).effect == :changes_delay(0.0)
expect compare_with_closure(pigou(), [], [2]) fails :no_such_link(2)
