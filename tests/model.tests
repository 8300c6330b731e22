// Judges answers on small networks by listing every path. It has its own formulas for the curves,
// and uses only the package's public calls.

import random
import wardrop {
  Assignment, Class, Curve, Demand, Effect, Goal, Link, Network, Options, Route, Toll,
}

type Kind = street | queue | custom | free

const slowing_kinds = [Kind.street, :queue, :custom]

data Road {
  from: Int,
  to: Int,
  kind: Kind = :street,
  base: F64,
  capacity: F64,
  power: F64,
  // Loads often fall on both sides of this knee.
  knee: F64 = 0.75,
  is_open: Bool,
}

data World {
  node_count: Int,
  roads: List<Road>,
  demands: List<Demand>,
  classes: List<Class> = [Class {}],
}

fn Road.cost(self, goal: Goal, load: F64) -> F64 {
  match @kind {
    :street => @street_cost(goal, load)
    :queue => @queue_cost(goal, load)
    :custom => @custom_cost(goal, load)
    :free => 0.0
  }
}

// The delay is `base * (1 + (load / capacity)^power)`, or `load / capacity` if base is 0.
fn Road.street_cost(self, goal: Goal, load: F64) -> F64 {
  ratio = load / @capacity
  if @base == 0.0 {
    return if goal is :planned { 2.0 * ratio } else { ratio }
  }

  @base * (1.0 + ratio.pow(@power) * if goal is :planned { @power + 1.0 } else { 1.0 })
}

fn Road.queue_cost(self, goal: Goal, load: F64) -> F64 {
  ratio = load / @capacity
  spare = 1.0 - @knee
  wait = match goal {
    :selfish if ratio <= @knee => 1.0 / (1.0 - ratio)
    :planned if ratio <= @knee => (1.0 - ratio).powi(-2)
    :selfish => (ratio - @knee + spare) / spare.powi(2)
    :planned => (2.0 * ratio - @knee + spare) / spare.powi(2)
  }

  @base + wait / @capacity
}

// The delay is `base + load^2 / capacity`. With a base of 0, no built-in curve is like it.
fn Road.custom_cost(self, goal: Goal, load: F64) -> F64 {
  @base + load.powi(2) / @capacity * if goal is :planned { 3.0 } else { 1.0 }
}

fn parabola(load: F64, base: F64, capacity: F64) -> F64 { base + load * load / capacity }
fn parabola_slope(load: F64, capacity: F64) -> F64 { 2.0 * load / capacity }

fn Road.link(self) -> Link {
  curve = match @kind {
    :street if @base == 0.0 => Curve.linear(0.0, 1.0 / @capacity)
    :street => Curve.bpr(@base, @capacity, 1.0, @power)
    :queue => Curve.queue(@base, @capacity, @knee)
    :custom => Curve.custom(parabola(_, @base, @capacity), parabola_slope(_, @capacity))
    :free => Curve.constant(0.0)
  }

  Link { from: @from, to: @to, curve }
}

// Small whole numbers make ties common.
fn World.new(seed: Int) -> World {
  node_count = 6
  var rng = random.new(seed), roads = List<Road>(), demands = List<Demand>()
  for _ in 0..rng.below(20) {
    roads.push(Road {
      from: rng.below(node_count),
      to: rng.below(node_count),
      base: F64(rng.below(4)),
      capacity: F64(1 + rng.below(5)),
      power: [0.0, 0.5, 1.0, 2.0, 4.0][rng.below(5)],
      is_open: rng.chance(0.9),
    })
  }

  for _ in 0..rng.below(10) {
    demands.push(Demand {
      from: rng.below(node_count),
      to: rng.below(node_count),
      amount: F64(rng.below(12)) / 3.0,
    })
  }

  World { node_count, roads, demands }
}

// The same world, with every kind of curve.
fn World.mixed(seed: Int) -> World {
  var world = World(seed), rng = random.stream(seed, 1)
  for edit road in world.roads { road.kind = slowing_kinds[rng.below(slowing_kinds.size)] }
  world
}

fn World.free_when_empty(seed: Int) -> World {
  var world = World.mixed(seed)
  for edit road in world.roads {
    road.base = 0.0
    if road.kind is :queue { road.kind = :free }
  }

  world
}

// Queues have the default knee, and delays and capacities differ by thousands of times. So some
// links are nearly flat where others are very steep.
fn World.steep(seed: Int) -> World {
  var world = World.mixed(seed), rng = random.stream(seed, 3)
  for edit road in world.roads {
    road.base *= 10.0.pow(3.0 * rng.float() - 1.5)
    road.capacity *= 10.0.pow(3.0 * rng.float() - 2.0)
    road.knee = 0.99
    if rng.chance(0.5) { road.kind = :queue }
  }

  world
}

// Queues of very different capacities, most of which have to take far more than they can.
fn World.overloaded(seed: Int) -> World {
  var rng = random.new(seed)
  node_count = 4 + rng.below(4)
  roads = List.filled_by(3 * node_count, _ => Road {
    from: rng.below(node_count),
    to: rng.below(node_count),
    kind: :queue,
    base: [0.0, 0.001, 0.01, 1.0][rng.below(4)],
    capacity: [1.0, 10.0, 100.0, 1000.0][rng.below(4)],
    power: 1.0,
    knee: 0.99,
    is_open: true,
  })

  largest = [2.0, 20.0, 200.0][rng.below(3)]
  demands = List.filled_by(1 + rng.below(12), _ => Demand {
    from: rng.below(node_count),
    to: rng.below(node_count),
    amount: largest * rng.float(),
  })

  World { node_count, roads, demands }
}

// A steep world, beside a separate one that's so overloaded that it pays nearly all the cost.
fn World.beside_jam(seed: Int) -> World {
  var world = World.steep(seed), rng = random.stream(seed, 4)
  jam = World.mixed(rng.below(1_000_000))
  overload = 10.0.pow(20.0 * rng.float())
  first = world.node_count
  world.node_count += jam.node_count
  for road in jam.roads {
    world.roads.push(Road { ..road, from: first + road.from, to: first + road.to })
  }

  for demand in jam.demands {
    amount = overload * demand.amount
    world.demands.push(Demand { from: first + demand.from, to: first + demand.to, amount })
  }

  world
}

// Demands of very different sizes share the same roads.
fn World.uneven(seed: Int) -> World {
  var world = World.steep(seed), rng = random.stream(seed, 5)
  for edit demand in world.demands { demand.amount *= 10.0.pow(3.0 - 12.0 * rng.float()) }
  world
}

// A two-way ring with a few chords, which has many origins but few enough paths to list. Each node
// sends two demands, and they're listed in no order.
fn World.ring(node_count: Int, seed: Int) -> World {
  var rng = random.new(seed), ends = List<(Int, Int)>(), demands = List<Demand>()
  for node in 0..node_count {
    next = (node + 1) % node_count
    ends.extend([(node, next), (next, node)])
    for _ in 0..2 {
      demands.push(Demand { from: node, to: rng.below(node_count), amount: 0.1 + rng.float() })
    }
  }

  for _ in 0..4 { ends.push((rng.below(node_count), rng.below(node_count))) }
  rng.shuffle(edit demands)
  roads = ends.map(((from, to)) => Road {
    from,
    to,
    kind: slowing_kinds[rng.below(slowing_kinds.size)],
    base: F64(rng.below(4)),
    capacity: F64(5 + rng.below(10)),
    power: [0.5, 1.0, 4.0][rng.below(3)],
    is_open: true,
  })

  World { node_count, roads, demands }
}

// The same world, with each demand split among a few classes. Some pay the same tolls and value
// their time almost alike, so that they gain very little by trading places.
fn World.with_classes(self, seed: Int) -> World {
  var world = World { ..self, demands: [], classes: [] }, rng = random.stream(seed, 6)
  var tolls = List<Toll>()
  for _ in 0..1 + rng.below(4) {
    if rng.chance(0.5) {
      tolled = some_below(@roads.size, 0.4, edit rng)
      tolls = tolled.map(link => Toll { link, price: F64(rng.below(5)) / 2.0 })
    }

    world.classes.push(Class {
      weight: [0.2, 1.0, 1.0, 2.5, 40.0][rng.below(5)],
      barred_links: some_below(@roads.size, 0.15 * F64(rng.below(2)), edit rng),
      no_through_nodes: some_below(@node_count, 0.3 * F64(rng.below(2)), edit rng),
      tolls,
      value_of_time: [0.25, 0.3, 1.0, 1.001, 20.0][rng.below(5)],
    })
  }

  for demand in @demands {
    for class in some_below(world.classes.size, 0.7, edit rng) {
      amount = demand.amount / F64(world.classes.size)
      world.demands.push(Demand { ..demand, amount, class })
    }
  }

  world
}

// Some of the numbers below `count`, in no order.
fn some_below(count: Int, chance: F64, edit rng: random.Rng) -> List<Int> {
  var chosen = List<Int>()
  for number in 0..count {
    if rng.chance(chance) { chosen.push(number) }
  }

  rng.shuffle(edit chosen)
  chosen
}

fn price(class: Class, link: Int) -> F64 {
  add_up(class.tolls.filter(toll => toll.link == link).map(toll => toll.price))
}

fn World.network(self) -> Network {
  closed = List.filled_by(@roads.size, index => index).filter(index => not @roads[index].is_open)
  Network(@node_count, @roads.map(road => road.link())).without(closed).with_classes(@classes)
}

fn World.without(self, closed: [Int]) -> World {
  var reduced = copy self
  for road in closed { reduced.roads[road].is_open = false }
  reduced
}

fn World.paths(self, from: Int, to: Int, visited: [Int] = []) -> List<List<u32>> {
  if from == to { return [[]] }
  var found = List<List<u32>>()
  for index, road in @roads {
    if not road.is_open or road.from != from or road.to == from or visited.has(road.to) { continue }
    for rest in @paths(road.to, to, visited + [from]) { found.push([u32(index)] + rest) }
  }

  found
}

fn World.allowed_paths(self, demand: Demand) -> List<List<u32>> {
  class = @classes[demand.class]
  @paths(demand.from, demand.to).filter(path => every at, link in path {
    not class.barred_links.has(link)
      and (at == 0 or not class.no_through_nodes.has(@roads[link].from))
  })
}

fn add_up(xs: [F64]) -> F64 {
  var total = 0.0
  for x in xs { total += x }
  total
}

fn is_close(a: F64, b: F64) -> Bool { a.is_near(b, 1e-13 * b.abs()) }

fn World.costs_for(self, demand: Demand, goal: Goal, loads: [F64]) -> List<F64> {
  class = @classes[demand.class]
  List.filled_by(@roads.size, link => {
    toll = if goal is :selfish { price(class, link) / class.value_of_time } else { 0.0 }
    @roads[link].cost(goal, loads[link]) + toll
  })
}

fn World.judge(self, found: Assignment, goal: Goal, options: Options) {
  var loads = List.filled(@roads.size, 0.0), unserved = List<Int>(), least_total = 0.0
  var worst_gap = 0.0, total = 0.0
  for index, demand in @demands {
    class = @classes[demand.class]
    costs = @costs_for(demand, goal, found.loads)
    paths = @allowed_paths(demand)
    routes = found.routes[index]
    expect routes.all(route => route.flow > 0.0 and paths.has(route.links))
    expect Set.of(routes.map(route => route.links)).size == routes.size
    least = paths.map(path => add_up(path.map(link => costs[link]))).min_by(cost => cost) else {
      unserved.push(index)
      continue
    }

    expect is_close(add_up(routes.map(route => route.flow)), demand.amount)
    least_total += class.weight * demand.amount * least
    paid = add_up(routes.map(route => route.flow * add_up(route.links.map(link => costs[link]))))
    total += class.weight * paid
    if paid > 0.0 {
      worst_gap = max(worst_gap, 1.0 - demand.amount * least / paid)
    }

    for route in routes {
      for link in route.links { loads[link] += class.weight * route.flow }
    }
  }

  expect found.unserved == unserved
  expect found.by_class.size == @classes.size
  for class in 0..@classes.size { @judge_class(found, class) }

  var total_delay = 0.0
  for link, road in @roads {
    expect is_close(found.loads[link], loads[link])
    expect is_close(found.delays[link], road.cost(:selfish, loads[link]))
    total_delay += loads[link] * road.cost(:selfish, loads[link])
  }

  expect is_close(found.total_delay, total_delay)
  expect found.gap.is_near(if total == 0.0 { 0.0 } else { 1.0 - least_total / total }, 1e-13)
  expect found.worst_gap.is_near(worst_gap, 1e-13)
  expect found.is_converged
    == (found.gap <= options.tolerance and found.worst_gap <= options.demand_tolerance)
}

// This adds up route by route, where the package goes link by link.
fn World.judge_class(self, found: Assignment, class: Int) {
  var flows = List.filled(@roads.size, 0.0), suffered = 0.0, paid = 0.0
  for index, demand in @demands {
    if demand.class != class { continue }
    for route in found.routes[index] {
      suffered += route.flow * found.route_delay(route)
      paid += route.flow * add_up(route.links.map(link => price(@classes[class], link)))
      for link in route.links { flows[link] += route.flow }
    }
  }

  totals = found.by_class[class]
  for link, flow in flows { expect is_close(totals.flows[link], flow) }
  expect is_close(totals.total_delay, suffered) and is_close(totals.tolls_paid, paid)
}

test "an answer obeys the rules however early the work stops" (seed: Int) {
  plain = each(World(seed), World.mixed(seed), World.beside_jam(seed), World.uneven(seed))
  world = each(plain, plain.with_classes(seed))
  for goal in Goal.all {
    for max_rounds in 0..3 {
      options = Options { max_rounds }
      world.judge(wardrop.assign(world.network(), world.demands, goal, options), goal, options)
    }
  }
}

test "a thousand small networks converge tightly" {
  options = Options { tolerance: 1e-11 }
  seed = each(0..1000)
  world = each(World(seed), World.mixed(seed))
  for goal in Goal.all {
    found = wardrop.assign(world.network(), world.demands, goal, options)
    expect found.is_converged
    world.judge(found, goal, options)
  }
}

test "networks that cost nothing when empty converge too" {
  world = World.free_when_empty(each(0..1000))
  for goal in Goal.all {
    found = wardrop.assign(world.network(), world.demands, goal)
    expect found.is_converged
    world.judge(found, goal, Options {})
  }
}

test "networks with very steep links converge too" {
  world = World.steep(each(0..5000))
  for goal in Goal.all {
    found = wardrop.assign(world.network(), world.demands, goal)
    expect found.is_converged
    world.judge(found, goal, Options {})
  }
}

test "overloaded queues converge in a tenth of the default rounds" {
  world = World.overloaded(each(0..10_000))
  options = Options { max_rounds: 100 }
  for goal in Goal.all {
    found = wardrop.assign(world.network(), world.demands, goal, options)
    expect found.is_converged
    world.judge(found, goal, options)
  }
}

test "every demand is brought into line, however little of the whole cost it pays" {
  seed = each(0..2500)
  world = each(World.beside_jam(seed), World.uneven(seed))
  for goal in Goal.all {
    found = wardrop.assign(world.network(), world.demands, goal)
    expect found.is_converged
    world.judge(found, goal, Options {})
  }
}

test "classes converge together, in every kind of world" {
  seed = each(0..1000)
  plain = each(
    World(seed),
    World.mixed(seed),
    World.free_when_empty(seed),
    World.steep(seed),
    World.beside_jam(seed),
    World.uneven(seed),
  )
  world = plain.with_classes(seed)
  for goal in Goal.all {
    found = wardrop.assign(world.network(), world.demands, goal)
    expect found.is_converged
    world.judge(found, goal, Options {})
  }
}

// This judges a plan by total delay alone, so it doesn't share the idea of a marginal cost.
test "moving flow to another path never improves a plan" (seed: Int) {
  world = each(World(seed), World.mixed(seed), World.mixed(seed).with_classes(seed))
  plan = wardrop.assign(world.network(), world.demands, :planned, Options { tolerance: 1e-11 })
  for index, demand in world.demands {
    for route in plan.routes[index] {
      moved = world.classes[demand.class].weight * route.flow / 100.0
      for path in world.allowed_paths(demand) {
        var loads = copy plan.loads
        for link in route.links { loads[link] -= moved }
        for link in path { loads[link] += moved }
        total = add_up(
          List.filled_by(
            loads.size,
            link => loads[link] * world.roads[link].cost(:selfish, loads[link]),
          )
        )
        expect total >= plan.total_delay * (1.0 - 1e-10)
      }
    }
  }
}

test "a plan is never worse than selfish routing" {
  seed = each(0..1000)
  world = each(World(seed), World.mixed(seed), World.mixed(seed).with_classes(seed))
  found = wardrop.compare_with_plan(world.network(), world.demands)
  world.judge(found.selfish, :selfish, Options {})
  world.judge(found.planned, :planned, Options {})
  expect found.price_of_anarchy is some(price) and price >= 1.0
  expect found.price_of_anarchy is some(ratio)
    and is_close(ratio * found.planned.total_delay, found.selfish.total_delay)
}

fn World.judge_closure(self, closed: [Int], goal: Goal, options: Options) -> Effect {
  reduced = @without(closed)
  found = wardrop.compare_with_closure(@network(), @demands, closed, goal, options)
  @judge(found.before, goal, options)
  reduced.judge(found.after, goal, options)

  var stranded = List<Int>()
  for index, demand in @demands {
    had_path = not @allowed_paths(demand).is_empty()
    has_path = not reduced.allowed_paths(demand).is_empty()
    if demand.amount > 0.0 and had_path and not has_path { stranded.push(index) }
  }

  if not stranded.is_empty() {
    expect found.effect == :strands(stranded)
  } else if found.before.is_converged and found.after.is_converged {
    change = found.after.total_delay - found.before.total_delay
    expect found.effect == :changes_delay(change)

    // A planner could have left those links empty, so closing them is never a gain.
    expect goal is :selfish or change >= -5.0 * options.tolerance * found.before.total_delay
  } else {
    expect found.effect == :not_converged
  }

  found.effect
}

test "a closure has the effect that the model expects" {
  goal = each(Goal.all)
  has_classes = each(false, true)
  var effects = List<Effect>()
  for seed in 0..500 {
    world = if has_classes { World.mixed(seed).with_classes(seed) } else { World.mixed(seed) }
    var rng = random.stream(seed, 2)
    closed = List.filled_by(min(rng.below(4), world.roads.size), _ => rng.below(world.roads.size))
    for max_rounds in [0, 1000] {
      effects.push(world.judge_closure(closed, goal, Options { max_rounds }))
    }
  }

  expect effects.any(effect => effect is :strands(stranded) and stranded.size > 2)
  expect effects.any(effect => effect is :changes_delay(change) and change > 1.0)
  expect effects.has(:not_converged)
}

test "closing links that carry nothing changes nothing" {
  seed = each(0..1000)
  world = each(World(seed), World.mixed(seed), World.steep(seed), World(seed).with_classes(seed))
  options = each(Options {}, Options { tolerance: 0.01 })
  for goal in Goal.all {
    loads = wardrop.assign(world.network(), world.demands, goal, options).loads
    idle = List.filled_by(loads.size, link => link).filter(link => loads[link] == 0.0)
    found = wardrop.compare_with_closure(world.network(), world.demands, idle, goal, options)
    expect found.effect == :changes_delay(0.0)
    expect found.after.routes == found.before.routes
  }
}

// The solver searches 16 origins at a time.
test "every origin is served, in full batches and in a last short one" {
  world = World.ring(each(15, 16, 17, 32, 33, 40), each(0..3))
  goal = each(Goal.all)
  _ = world.judge_closure([0], goal, Options { max_rounds: 1 })
  expect world.judge_closure([0], goal, Options { tolerance: 1e-9 }) is :changes_delay(_)
}

test "every class is served from every origin, wherever a batch ends" {
  seed = each(0..20)
  world = World.ring(17, seed).with_classes(seed)
  expect world.judge_closure([0], each(Goal.all), Options {}) is not :not_converged
}

// In the first, two demands must trade places on a steep link for a gain that's nearly flat.
test "networks where one demand at a time can barely move converge tightly" {
  seed = each(2635, 9419, 40308, 42719, 87895, 93157, 93719, 95114, 96380)
  world = each(World(seed), World.free_when_empty(seed))
  options = each(Options {}, Options { tolerance: 1e-11 })
  for goal in Goal.all {
    found = wardrop.assign(world.network(), world.demands, goal, options)
    expect found.is_converged
    world.judge(found, goal, options)
  }
}

test "a network that stalls the sweeps meets the default tolerance, and a much tighter one" {
  world = World.free_when_empty(16624)
  options = each(Options {}, Options { tolerance: 1e-11 })
  for goal in Goal.all {
    found = wardrop.assign(world.network(), world.demands, goal, options)
    expect found.is_converged
    world.judge(found, goal, options)
  }
}

// The same world in a later run of a study. Anything may have changed but the number of demands.
fn World.later(self, seed: Int) -> World {
  var world = copy self, rng = random.stream(seed, 7)
  for edit road in world.roads {
    if rng.chance(0.1) { road.is_open = not road.is_open }
    if rng.chance(0.2) { road.capacity *= 0.5 + rng.float() }
  }

  world.roads.extend(World.mixed(rng.below(1_000_000)).roads.first_items(rng.below(3)))
  if rng.chance(0.3) {
    world.classes = world.with_classes(rng.below(1_000_000)).classes
  }

  for edit demand in world.demands {
    if rng.chance(0.5) { demand.amount *= [0.0, 0.3, 1.02, 7.0][rng.below(4)] }
    if demand.amount == 0.0 and rng.chance(0.5) { demand.amount = 1.0 }
    if rng.chance(0.05) { demand.from = rng.below(@node_count) }
    if rng.chance(0.05) { demand.to = rng.below(@node_count) }
    if demand.class >= world.classes.size or rng.chance(0.1) {
      demand.class = rng.below(world.classes.size)
    }
  }

  world
}

// Judges the routes that the work began on, given the world before and its answer.
fn World.judge_start(self, found: Assignment, goal: Goal, before: World, start: Assignment) {
  var loads = List.filled(@roads.size, 0.0), newcomers = List<Int>()
  for index, demand in @demands {
    paths = @allowed_paths(demand)
    kept = start.routes[index].filter(route => paths.has(route.links))
    if demand.amount == 0.0 or paths.is_empty() { continue }
    if kept.is_empty() {
      newcomers.push(index)
      continue
    }

    if kept == start.routes[index] and demand.amount == before.demands[index].amount {
      expect found.routes[index] == kept
    }

    expect found.routes[index].size == kept.size
    for route in kept {
      flow = demand.amount * route.flow / add_up(kept.map(other => other.flow))
      expect found.routes[index].any(it => it.links == route.links and is_close(it.flow, flow))
      for link in route.links { loads[link] += @classes[demand.class].weight * flow }
    }
  }

  for index in newcomers {
    demand = @demands[index]
    costs = @costs_for(demand, goal, loads)
    expect found.routes[index].size == 1
    paid = add_up(found.routes[index][0].links.map(link => costs[link]))
    for path in @allowed_paths(demand) {
      expect paid <= add_up(path.map(link => costs[link])) * (1.0 + 1e-12)
    }
  }
}

fn any_world(seed: Int) -> World {
  plain = match seed % 6 {
    0 => World(seed)
    1 => World.mixed(seed)
    2 => World.free_when_empty(seed)
    3 => World.steep(seed)
    4 => World.beside_jam(seed)
    else => World.uneven(seed)
  }

  if seed / 6 % 2 == 0 { plain } else { plain.with_classes(seed) }
}

test "a start is carried over as the model expects, and the work converges from it" {
  seed = each(0..3000)
  before = any_world(seed)
  earlier_options = Options { max_rounds: [0, 1, 1000, 1000, 1000][seed % 5] }
  start = wardrop.assign(before.network(), before.demands, each(Goal.all), earlier_options)
  world = before.later(seed)
  no_rounds = Options { max_rounds: 0 }
  for goal in Goal.all {
    first = wardrop.assign(world.network(), world.demands, goal, no_rounds, start)
    world.judge(first, goal, no_rounds)
    world.judge_start(first, goal, before, start)

    found = wardrop.assign(world.network(), world.demands, goal, start: start)
    expect found.is_converged and (found.rounds == 0) == first.is_converged
    world.judge(found, goal, Options {})
  }
}

test "with nothing changed, a start is given again exactly, whether or not it converged" {
  world = any_world(each(0..3000))
  for goal in Goal.all {
    start = wardrop.assign(world.network(), world.demands, goal)
    expect wardrop.assign(world.network(), world.demands, goal, start: start)
      == Assignment { ..start, rounds: 0 }

    early = wardrop.assign(world.network(), world.demands, goal, Options { max_rounds: 1 })
    expect wardrop.assign(world.network(), world.demands, goal, Options { max_rounds: 0 }, early)
      == Assignment { ..early, rounds: 0 }
  }
}

test "a start is carried over for many origins and classes" {
  seed = each(0..20)
  before = World.ring(33, seed).with_classes(seed)
  start = wardrop.assign(before.network(), before.demands, options: Options { max_rounds: 2 })
  world = before.later(seed)
  no_rounds = Options { max_rounds: 0 }
  first = wardrop.assign(world.network(), world.demands, :selfish, no_rounds, start)
  world.judge(first, :selfish, no_rounds)
  world.judge_start(first, :selfish, before, start)
}

test "the work converges from starts where classes have to trade places on very steep links" {
  (seed, earlier_goal, max_rounds) = each((92_723, Goal.selfish, 1000), (103_605, Goal.planned, 0))
  before = any_world(seed)
  start = wardrop.assign(before.network(), before.demands, earlier_goal, Options { max_rounds })
  world = before.later(seed)
  found = wardrop.assign(world.network(), world.demands, start: start)
  expect found.is_converged
  world.judge(found, :selfish, Options {})
}

// A route that may go round any loops on its way, or none if it got lost.
fn World.wander(self, demand: Demand, edit rng: random.Rng) -> Route? {
  var links = List<u32>(), node = demand.from
  for _ in 0..30 {
    exits = List
      .filled_by(@roads.size, link => link)
      .filter(link => @roads[link].from == node and @roads[link].is_open)
    exit = try rng.choice(exits)
    links.push(u32(exit))
    node = @roads[exit].to
    if node == demand.to and rng.chance(0.4) { return Route { links, flow: 0.1 + rng.float() } }
  }

  none
}

test "the work converges from routes that wander, to as good a plan as it does from nothing" {
  var repeats = 0
  for seed in 0..3000 {
    world = any_world(seed)
    fresh = wardrop.assign(world.network(), world.demands, :planned)
    var start = copy fresh, rng = random.stream(seed, 8)
    for index, demand in world.demands {
      start.routes[index] = [0, 1, 2].filter_map(_ => world.wander(demand, edit rng))
      repeats += start.routes[index].count(route => Set.of(route.links).size < route.links.size)
    }

    expect wardrop.assign(world.network(), world.demands, :selfish, start: start).is_converged
    plan = wardrop.assign(world.network(), world.demands, :planned, start: start)
    expect plan.is_converged
    expect plan.total_delay.is_near(fresh.total_delay, 1e-3 * fresh.total_delay)
  }

  expect repeats > 3000
}
