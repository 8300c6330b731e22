// Numbers from all over a float's range. A call may refuse them as out of range, but it mustn't
// panic, or return something that isn't a number.

import random
import wardrop { Assignment, Class, Curve, Demand, Goal, Link, Network, Options, Route, Toll }

fn extreme(edit rng: random.Rng) -> F64 {
  ends = [5e-324, F64.smallest_normal(), 1e-200, 1e-17, 1e17, 1e200, F64.max_value()]
  if rng.chance(0.3) { ends[rng.below(ends.size)] } else { 10.0.pow(6.0 * rng.float() - 3.0) }
}

fn any_curve(edit rng: random.Rng) -> Curve {
  (a, b) = (extreme(edit rng), extreme(edit rng))
  match rng.below(4) {
    0 => Curve.linear(a, b)
    1 => Curve.linear(0.0, b)
    2 => Curve.queue(a, b)
    else => Curve.bpr(a, b, extreme(edit rng), [0.01, 1.0, 4.0, 50.0][rng.below(4)])
  }
}

fn any_problem(seed: Int) -> (Network, List<Demand>) {
  var rng = random.new(seed)
  links = List.filled_by(6, _ => Link {
    from: rng.below(2),
    to: 1 + rng.below(2),
    curve: any_curve(edit rng),
  })

  demands =
    List.filled_by(2, _ => Demand { from: 0, to: 1 + rng.below(2), amount: extreme(edit rng) })
  (Network(3, links), demands)
}

test "extreme numbers are solved or refused" {
  var answered = 0
  for seed in 0..5000 {
    (network, demands) = any_problem(seed)
    goal = Goal.all[seed % 2]
    found = wardrop.assign(network, demands, goal, Options { max_rounds: 30 }) catch e {
      expect e is :out_of_range | :bad_delay(_)
      continue
    }

    expect 0.0 <= found.worst_gap <= 1.0
    expect 0.0 <= found.gap <= 1.0 and found.total_delay.is_finite()
    expect (found.loads + found.delays).all(x => x.is_finite() and x >= 0.0)
    answered += 1
  }

  expect answered > 2000
}

test "the demand tolerance is never a reason to refuse" {
  strict = Options { max_rounds: 5 }
  lax = Options { ..strict, demand_tolerance: 1.0 }
  seed = each(0..2000)
  (network, demands) = any_problem(seed)
  goal = Goal.all[seed % 2]
  _ = wardrop.assign(network, demands, goal, lax) catch _ { return }
  expect wardrop.assign(network, demands, goal, strict).worst_gap <= 1.0
}

test "a demand is brought into line even if what it pays rounds to 0" {
  (amount, delay) = (each(1e-300, 1e-200), each(1e-300, 1e-200))
  network = Network(3, [
    Link { from: 0, to: 1, curve: Curve.constant(1.0) },
    Link { from: 0, to: 2, curve: Curve.linear(delay, 4.0 * delay / amount) },
    Link { from: 0, to: 2, curve: Curve.constant(2.0 * delay) },
  ])
  demands = [Demand { from: 0, to: 1, amount: 1.0 }, Demand { from: 0, to: 2, amount }]
  start = wardrop.assign(network, demands, options: Options { max_rounds: 0 })
  expect start.gap == 0.0 and start.worst_gap.is_near(0.6, 1e-15) and not start.is_converged

  found = wardrop.assign(network, demands)
  expect found.is_converged and (found.loads[1] / amount).is_near(0.25, 1e-9)
}

// The proof of this leaves out the powers other than 4.
test "the corners of the moderate range are solved" {
  (amount, free_delay, capacity) = (each(1e-12, 1e12), each(1e-12, 1e12), each(1e-12, 1e12))
  power = each(0.0, 0.5, 1.0, 2.5, 4.0, 8.0)
  curves = [
    Curve.bpr(free_delay, capacity, 0.15, power),
    Curve.bpr(2.0 * free_delay, capacity, 0.15, power),
  ]
  network = Network(2, curves.map(curve => Link { from: 0, to: 1, curve }))
  found = wardrop.compare_with_plan(network, [Demand { from: 0, to: 1, amount }])
  expect found.price_of_anarchy is some(price) and price >= 1.0
}

test "the largest demand can be split, and one whose flows could overflow is refused" {
  slopes = [1.0, F64(each(1..20)), F64(each(1..20))]
  links = slopes.map(slope => Link { from: 0, to: 1, curve: Curve.linear(0.0, slope * 1e-311) })
  network = Network(2, links)
  largest = Demand { from: 0, to: 1, amount: F64.max_value() / 2.0 }
  expect wardrop.assign(network, [largest]).is_converged
  expect wardrop.assign(network, [
    Demand { ..largest, amount: F64.max_value() },
  ]) fails :out_of_range
}

// To within 2^-51 of the amount. It's the error that's scaled, since a tiny limit would be rounded.
fn add_up_to(routes: [Route], amount: F64) -> Bool {
  var total = 0.0
  for route in routes { total += route.flow }
  (total - amount).abs().ldexp(51) <= amount
}

test "a tiny or a huge demand is split evenly, and adds up" {
  amount = each(1e-300, 1e300)
  link = Link { from: 0, to: 1, curve: Curve.linear(1.0, 1.0 / amount) }
  network = Network(2, [link, link])
  demands = [Demand { from: 0, to: 1, amount }]
  found = wardrop.assign(network, demands)
  expect found.is_converged and found.loads.all(load => (load / amount).is_near(0.5, 1e-9))
  expect add_up_to(found.routes[0], amount)

  start = wardrop.assign(network, demands, options: Options { max_rounds: 0 })
  expect start.worst_gap.is_near(0.5, 1e-15)
}

test "flows add up at every size, from the smallest float to the largest demand" {
  exponent = each(-1074..1023)
  var rng = random.new(exponent)
  amount = (1.0 + rng.float()).ldexp(exponent)
  var links = List.filled_by(2 + rng.below(6), _ => Link {
    from: 0,
    to: 1,
    curve: Curve.bpr(0.01 * (1.0 + rng.float()), amount, 20.0),
  })

  // An ordinary demand elsewhere keeps the total cost large enough to measure.
  links.push(Link { from: 1, to: 0, curve: Curve.constant(1.0) })
  demands = [Demand { from: 0, to: 1, amount }, Demand { from: 1, to: 0, amount: 1.0 }]
  network = Network(2, links)
  for max_rounds in [1, 3, 10] {
    routes = wardrop.assign(network, demands, options: Options { max_rounds }).routes[0]
    expect add_up_to(routes, amount) and routes.all(route => route.flow > 0.0)

    // The very smallest amounts have too few digits to be split.
    expect routes.size > 1 or exponent < -1070
  }
}

fn any_class(edit rng: random.Rng) -> Class {
  value_of_time = extreme(edit rng)
  tolls = List.filled_by(rng.below(7), link => Toll { link, price: extreme(edit rng) })
  Class {
    weight: extreme(edit rng),
    // The others are refused before any call can be made.
    tolls: tolls.filter(toll => (toll.price / value_of_time).is_finite()),
    value_of_time,
  }
}

test "extreme classes are solved or refused" {
  var answered = 0
  for seed in 0..5000 {
    var rng = random.stream(seed, 1)
    (plain, trips) = any_problem(seed)
    network = plain.with_classes([any_class(edit rng), any_class(edit rng)])
    demands = [trips[0], Demand { ..trips[1], class: 1 }]
    goal = Goal.all[seed % 2]
    found = wardrop.assign(network, demands, goal, Options { max_rounds: 30 }) catch e {
      expect e is :out_of_range | :bad_delay(_)
      continue
    }

    expect 0.0 <= found.gap <= 1.0 and 0.0 <= found.worst_gap <= 1.0
    var numbers = found.loads + found.delays + [found.total_delay]
    for class in found.by_class {
      numbers.extend(class.flows + [class.total_delay, class.tolls_paid])
    }

    expect numbers.all(x => x.is_finite() and x >= 0.0)
    answered += 1
  }

  expect answered > 2000
}

test "the same load is split the same way, however it's made up of amount and weight" {
  weight = each(1e-290, 1e-12, 1e12, 1e300)
  network = Network(2, [
    Link { from: 0, to: 1, curve: Curve.constant(30e-30) },
    Link { from: 0, to: 1, curve: Curve.linear(10e-30, 0.02e-30) },
  ]).with_classes([Class { weight }])
  demands = [Demand { from: 0, to: 1, amount: 1500.0 / weight }]
  start = wardrop.assign(network, demands, options: Options { max_rounds: 0 })
  expect start.gap.is_near(0.25, 1e-14) and start.worst_gap.is_near(0.25, 1e-14)

  found = wardrop.assign(network, demands)
  expect found.is_converged and found.loads[1].is_near(1000.0, 1e-6)
}

test "a weighted amount that overflows is refused, and no link is blamed" {
  network = Network(2, [Link { from: 0, to: 1, curve: Curve.constant(1.0) }])
  heavy = network.with_classes([Class { weight: 1e200 }])
  expect wardrop.assign(heavy, [Demand { from: 0, to: 1, amount: 1e200 }]) fails :out_of_range
}

test "a light class whose vehicles pay more than a float holds isn't taken to have no gap" {
  network = Network(2, [
    Link { from: 0, to: 1, curve: Curve.linear(1e8, 1e8) },
    Link { from: 0, to: 1, curve: Curve.constant(1.5e8) },
  ]).with_classes([Class { weight: 1e-300 }])
  demands = [Demand { from: 0, to: 1, amount: 1e300 }]
  options = Options { tolerance: 1.0, max_rounds: 0 }
  expect wardrop.assign(network, demands, :selfish, options) fails :out_of_range
}

test "tolls that add up to more than a float holds are refused, and no link is blamed" {
  class = Class { tolls: [Toll { link: 0, price: 1e308 }], value_of_time: each(1.0, 1e308) }
  network = Network(2, [Link { from: 0, to: 1, curve: Curve.constant(1.0) }]).with_classes([class])
  demands = [Demand { from: 0, to: 1, amount: 2.0 }]
  expect wardrop.assign(network, demands, each(Goal.all)) fails :out_of_range
}

test "a start's shares are kept, however far the amount has moved" {
  (before, after) = (each(1e-300, 1.0, 1e300), each(1e-300, 1.0, 1e300))
  links = [1.0, 3.0].map(slope => Link { from: 0, to: 1, curve: Curve.linear(0.0, slope / before) })
  start = wardrop.assign(Network(2, links), [Demand { from: 0, to: 1, amount: before }])

  flat = Network(2, List.filled(2, Link { from: 0, to: 1, curve: Curve.constant(1.0) }))
  found = wardrop.assign(flat, [Demand { from: 0, to: 1, amount: after }], start: start)
  expect found.rounds == 0 and add_up_to(found.routes[0], after)
  expect (found.loads[0] / after).is_near(0.75, 1e-9)
}

test "only the shares of a start's flows count, at every size that a float has" {
  exponent = each(-1074..=1020)
  flat = Network(2, List.filled(40, Link { from: 0, to: 1, curve: Curve.constant(1.0) }))
  var rng = random.new(exponent), start = wardrop.assign(flat, [])
  parts = List.filled_by(each(2, 5, 40), _ => 1 + rng.below(15))
  start.routes.push(List.filled_by(parts.size, link => Route {
    links: [u32(link)],
    flow: F64(parts[link]).ldexp(exponent),
  }))

  for amount in [1e-300, 40.0, 1e300] {
    found = wardrop.assign(flat, [Demand { from: 0, to: 1, amount }], start: start)
    expect found.rounds == 0 and add_up_to(found.routes[0], amount)
    for link, part in parts {
      expect (found.loads[link] / amount).is_near(F64(part) / F64(parts.sum()), 1e-14)
    }
  }
}

test "an extreme answer is given again exactly, and can start a run with any other amounts" {
  options = Options { max_rounds: 30 }
  var answered = 0
  for seed in 0..5000 {
    var rng = random.stream(seed, 2)
    (network, demands) = any_problem(seed)
    goal = Goal.all[seed % 2]
    start = wardrop.assign(network, demands, goal, options) catch _ { continue }
    if start.is_converged {
      again = wardrop.assign(network, demands, goal, options, start)
      expect again == Assignment { ..start, rounds: 0 }
    }

    changed = demands.map(demand => Demand { ..demand, amount: extreme(edit rng) })
    found = wardrop.assign(network, changed, goal, Options { max_rounds: 0 }, start) catch e {
      expect e is :out_of_range | :bad_delay(_)
      continue
    }

    for index, routes in found.routes {
      expect found.unserved.has(index) or add_up_to(routes, changed[index].amount)
    }

    answered += 1
  }

  expect answered > 2000
}
