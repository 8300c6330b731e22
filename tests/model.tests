// Judges answers on small networks by listing every path. It has its own formulas for the curves,
// and uses only the package's public calls.

import wardrop { Assignment, Class, Curve, Demand, Effect, Goal, Link, Network, Options }

pub type Kind = street | queue | custom | free

pub data Road {
  from: Int,
  to: Int,
  kind: Kind = :street,
  base: F64,
  capacity: F64,
  power: F64,
  // Loads often fall on both sides of this knee.
  knee: F64 = 0.75,
  is_open: Bool,
}

pub data World {
  node_count: Int,
  roads: List<Road>,
  demands: List<Demand>,
  classes: List<Class> = [Class {}],
}

pub fn Road.cost(self, goal: Goal, load: F64) -> F64 {
  match @kind {
    :street => @street_cost(goal, load)
    :queue => @queue_cost(goal, load)
    :custom => @custom_cost(goal, load)
    :free => 0.0
  }
}

// The delay is `base * (1 + (load / capacity)^power)`, or `load / capacity` if base is 0.
fn Road.street_cost(self, goal: Goal, load: F64) -> F64 {
  ratio = load / @capacity
  if @base == 0.0 {
    return if goal is :planned { 2.0 * ratio } else { ratio }
  }

  @base * (1.0 + ratio.pow(@power) * if goal is :planned { @power + 1.0 } else { 1.0 })
}

fn Road.queue_cost(self, goal: Goal, load: F64) -> F64 {
  ratio = load / @capacity
  spare = 1.0 - @knee
  wait = match goal {
    :selfish if ratio <= @knee => 1.0 / (1.0 - ratio)
    :planned if ratio <= @knee => (1.0 - ratio).powi(-2)
    :selfish => (ratio - @knee + spare) / spare.powi(2)
    :planned => (2.0 * ratio - @knee + spare) / spare.powi(2)
  }

  @base + wait / @capacity
}

// The delay is `base + load^2 / capacity`. With a base of 0, no built-in curve is like it.
fn Road.custom_cost(self, goal: Goal, load: F64) -> F64 {
  @base + load.powi(2) / @capacity * if goal is :planned { 3.0 } else { 1.0 }
}

fn parabola(load: F64, base: F64, capacity: F64) -> F64 { base + load * load / capacity }
fn parabola_slope(load: F64, capacity: F64) -> F64 { 2.0 * load / capacity }

fn Road.link(self) -> Link {
  curve = match @kind {
    :street if @base == 0.0 => Curve.linear(0.0, 1.0 / @capacity)
    :street => Curve.bpr(@base, @capacity, 1.0, @power)
    :queue => Curve.queue(@base, @capacity, @knee)
    :custom => Curve.custom(parabola(_, @base, @capacity), parabola_slope(_, @capacity))
    :free => Curve.constant(0.0)
  }

  Link { from: @from, to: @to, curve }
}

fn price(class: Class, link: Int) -> F64 {
  add_up(class.tolls.filter(toll => toll.link == link).map(toll => toll.price))
}

pub fn World.network(self) -> Network {
  closed = List.filled_by(@roads.size, index => index).filter(index => not @roads[index].is_open)
  Network(@node_count, @roads.map(road => road.link())).without(closed).with_classes(@classes)
}

fn World.without(self, closed: [Int]) -> World {
  var reduced = copy self
  for road in closed { reduced.roads[road].is_open = false }
  reduced
}

fn World.paths(self, from: Int, to: Int, visited: [Int] = []) -> List<List<u32>> {
  if from == to { return [[]] }
  var found = List<List<u32>>()
  for index, road in @roads {
    if not road.is_open or road.from != from or road.to == from or visited.has(road.to) { continue }
    for rest in @paths(road.to, to, visited + [from]) { found.push([u32(index)] + rest) }
  }

  found
}

pub fn World.allowed_paths(self, demand: Demand) -> List<List<u32>> {
  class = @classes[demand.class]
  @paths(demand.from, demand.to).filter(path => every at, link in path {
    not class.barred_links.has(link)
      and (at == 0 or not class.no_through_nodes.has(@roads[link].from))
  })
}

pub fn add_up(xs: [F64]) -> F64 {
  var total = 0.0
  for x in xs { total += x }
  total
}

pub fn is_close(a: F64, b: F64) -> Bool { a.is_near(b, 1e-13 * b.abs()) }

fn World.costs_for(self, demand: Demand, goal: Goal, loads: [F64]) -> List<F64> {
  class = @classes[demand.class]
  List.filled_by(@roads.size, link => {
    toll = if goal is :selfish { price(class, link) / class.value_of_time } else { 0.0 }
    @roads[link].cost(goal, loads[link]) + toll
  })
}

pub fn World.judge(self, found: Assignment, goal: Goal, options: Options) {
  var loads = List.filled(@roads.size, 0.0), unserved = List<Int>(), least_total = 0.0
  var worst_gap = 0.0, total = 0.0
  for index, demand in @demands {
    class = @classes[demand.class]
    costs = @costs_for(demand, goal, found.loads)
    paths = @allowed_paths(demand)
    routes = found.routes[index]
    expect routes.all(route => route.flow > 0.0 and paths.has(route.links))
    expect Set.of(routes.map(route => route.links)).size == routes.size
    least = paths.map(path => add_up(path.map(link => costs[link]))).min_by(cost => cost) else {
      unserved.push(index)
      continue
    }

    expect is_close(add_up(routes.map(route => route.flow)), demand.amount)
    least_total += class.weight * demand.amount * least
    paid = add_up(routes.map(route => route.flow * add_up(route.links.map(link => costs[link]))))
    total += class.weight * paid
    if paid > 0.0 {
      worst_gap = max(worst_gap, 1.0 - demand.amount * least / paid)
    }

    for route in routes {
      for link in route.links { loads[link] += class.weight * route.flow }
    }
  }

  expect found.unserved == unserved
  expect found.by_class.size == @classes.size
  for class in 0..@classes.size { @judge_class(found, class) }

  var total_delay = 0.0
  for link, road in @roads {
    expect is_close(found.loads[link], loads[link])
    expect is_close(found.delays[link], road.cost(:selfish, loads[link]))
    total_delay += loads[link] * road.cost(:selfish, loads[link])
  }

  expect is_close(found.total_delay, total_delay)
  expect found.gap.is_near(if total == 0.0 { 0.0 } else { 1.0 - least_total / total }, 1e-13)
  expect found.worst_gap.is_near(worst_gap, 1e-13)
  expect found.is_converged
    == (found.gap <= options.tolerance and found.worst_gap <= options.demand_tolerance)
}

// This adds up route by route, where the package goes link by link.
fn World.judge_class(self, found: Assignment, class: Int) {
  var flows = List.filled(@roads.size, 0.0), suffered = 0.0, paid = 0.0
  for index, demand in @demands {
    if demand.class != class { continue }
    for route in found.routes[index] {
      suffered += route.flow * found.route_delay(route)
      paid += route.flow * add_up(route.links.map(link => price(@classes[class], link)))
      for link in route.links { flows[link] += route.flow }
    }
  }

  totals = found.by_class[class]
  for link, flow in flows { expect is_close(totals.flows[link], flow) }
  expect is_close(totals.total_delay, suffered) and is_close(totals.tolls_paid, paid)
}

// Expects both goals to converge, and judges the answers.
pub fn World.expect_convergence(self, options: Options = Options {}) {
  for goal in Goal.all {
    found = wardrop.assign(@network(), @demands, goal, options)
    expect found.is_converged
    @judge(found, goal, options)
  }
}

pub fn World.judge_closure(self, closed: [Int], goal: Goal, options: Options) -> Effect {
  reduced = @without(closed)
  found = wardrop.compare_with_closure(@network(), @demands, closed, goal, options)
  @judge(found.before, goal, options)
  reduced.judge(found.after, goal, options)

  var stranded = List<Int>()
  for index, demand in @demands {
    had_path = not @allowed_paths(demand).is_empty()
    has_path = not reduced.allowed_paths(demand).is_empty()
    if demand.amount > 0.0 and had_path and not has_path { stranded.push(index) }
  }

  if not stranded.is_empty() {
    expect found.effect == :strands(stranded)
  } else if found.before.is_converged and found.after.is_converged {
    change = found.after.total_delay - found.before.total_delay
    expect found.effect == :changes_delay(change)

    // A planner could have left those links empty, so closing them is never a gain.
    expect goal is :selfish or change >= -5.0 * options.tolerance * found.before.total_delay
  } else {
    expect found.effect == :not_converged
  }

  found.effect
}

// Judges the routes that the work began on, given the world before and its answer.
pub fn World.judge_start(self, found: Assignment, goal: Goal, before: World, start: Assignment) {
  var loads = List.filled(@roads.size, 0.0), newcomers = List<Int>()
  for index, demand in @demands {
    paths = @allowed_paths(demand)
    kept = start.routes[index].filter(route => paths.has(route.links))
    if demand.amount == 0.0 or paths.is_empty() { continue }
    if kept.is_empty() {
      newcomers.push(index)
      continue
    }

    if kept == start.routes[index] and demand.amount == before.demands[index].amount {
      expect found.routes[index] == kept
    }

    expect found.routes[index].size == kept.size
    for route in kept {
      flow = demand.amount * route.flow / add_up(kept.map(other => other.flow))
      expect found.routes[index].any(it => it.links == route.links and is_close(it.flow, flow))
      for link in route.links { loads[link] += @classes[demand.class].weight * flow }
    }
  }

  for index in newcomers {
    demand = @demands[index]
    costs = @costs_for(demand, goal, loads)
    expect found.routes[index].size == 1
    paid = add_up(found.routes[index][0].links.map(link => costs[link]))
    for path in @allowed_paths(demand) {
      expect paid <= add_up(path.map(link => costs[link])) * (1.0 + 1e-12)
    }
  }
}
