// Draws the small worlds that the model judges. A seed always gives the same one.

import random
import wardrop { Class, Demand, Route, Toll }
import ./model { Kind, Road, World }

const slowing_kinds = [Kind.street, :queue, :custom]

// Small whole numbers make ties common.
pub fn streets(seed: Int) -> World {
  node_count = 6
  var rng = random.new(seed), roads = List<Road>(), demands = List<Demand>()
  for _ in 0..rng.below(20) {
    roads.push(Road {
      from: rng.below(node_count),
      to: rng.below(node_count),
      base: F64(rng.below(4)),
      capacity: F64(1 + rng.below(5)),
      power: [0.0, 0.5, 1.0, 2.0, 4.0][rng.below(5)],
      is_open: rng.chance(0.9),
    })
  }

  for _ in 0..rng.below(10) {
    demands.push(Demand {
      from: rng.below(node_count),
      to: rng.below(node_count),
      amount: F64(rng.below(12)) / 3.0,
    })
  }

  World { node_count, roads, demands }
}

// The same world, with every kind of curve.
pub fn mixed(seed: Int) -> World {
  var world = streets(seed), rng = random.stream(seed, 1)
  for edit road in world.roads { road.kind = slowing_kinds[rng.below(slowing_kinds.size)] }
  world
}

pub fn free_when_empty(seed: Int) -> World {
  var world = mixed(seed)
  for edit road in world.roads {
    road.base = 0.0
    if road.kind is :queue { road.kind = :free }
  }

  world
}

// Queues have the default knee, and delays and capacities differ by thousands of times. So some
// links are nearly flat where others are very steep.
pub fn steep(seed: Int) -> World {
  var world = mixed(seed), rng = random.stream(seed, 3)
  for edit road in world.roads {
    road.base *= 10.0.pow(3.0 * rng.float() - 1.5)
    road.capacity *= 10.0.pow(3.0 * rng.float() - 2.0)
    road.knee = 0.99
    if rng.chance(0.5) { road.kind = :queue }
  }

  world
}

// Queues of very different capacities, most of which have to take far more than they can.
pub fn overloaded(seed: Int) -> World {
  var rng = random.new(seed)
  node_count = 4 + rng.below(4)
  roads = List.filled_by(3 * node_count, _ => Road {
    from: rng.below(node_count),
    to: rng.below(node_count),
    kind: :queue,
    base: [0.0, 0.001, 0.01, 1.0][rng.below(4)],
    capacity: [1.0, 10.0, 100.0, 1000.0][rng.below(4)],
    power: 1.0,
    knee: 0.99,
    is_open: true,
  })

  largest = [2.0, 20.0, 200.0][rng.below(3)]
  demands = List.filled_by(1 + rng.below(12), _ => Demand {
    from: rng.below(node_count),
    to: rng.below(node_count),
    amount: largest * rng.float(),
  })

  World { node_count, roads, demands }
}

// A steep world, beside a separate one that's so overloaded that it pays nearly all the cost.
pub fn beside_jam(seed: Int) -> World {
  var world = steep(seed), rng = random.stream(seed, 4)
  jam = mixed(rng.below(1_000_000))
  overload = 10.0.pow(20.0 * rng.float())
  first = world.node_count
  world.node_count += jam.node_count
  for road in jam.roads {
    world.roads.push(Road { ..road, from: first + road.from, to: first + road.to })
  }

  for demand in jam.demands {
    amount = overload * demand.amount
    world.demands.push(Demand { from: first + demand.from, to: first + demand.to, amount })
  }

  world
}

// Demands of very different sizes share the same roads.
pub fn uneven(seed: Int) -> World {
  var world = steep(seed), rng = random.stream(seed, 5)
  for edit demand in world.demands { demand.amount *= 10.0.pow(3.0 - 12.0 * rng.float()) }
  world
}

// A two-way ring with a few chords, which has many origins but few enough paths to list. Each node
// sends two demands, and they're listed in no order.
pub fn ring(node_count: Int, seed: Int) -> World {
  var rng = random.new(seed), ends = List<(Int, Int)>(), demands = List<Demand>()
  for node in 0..node_count {
    next = (node + 1) % node_count
    ends.extend([(node, next), (next, node)])
    for _ in 0..2 {
      demands.push(Demand { from: node, to: rng.below(node_count), amount: 0.1 + rng.float() })
    }
  }

  for _ in 0..4 { ends.push((rng.below(node_count), rng.below(node_count))) }
  rng.shuffle(edit demands)
  roads = ends.map(((from, to)) => Road {
    from,
    to,
    kind: slowing_kinds[rng.below(slowing_kinds.size)],
    base: F64(rng.below(4)),
    capacity: F64(5 + rng.below(10)),
    power: [0.5, 1.0, 4.0][rng.below(3)],
    is_open: true,
  })

  World { node_count, roads, demands }
}

pub type WorldKind = streets | mixed | free_when_empty | steep | beside_jam | uneven

pub fn of_kind(kind: WorldKind, seed: Int) -> World {
  match kind {
    :streets => streets(seed)
    :mixed => mixed(seed)
    :free_when_empty => free_when_empty(seed)
    :steep => steep(seed)
    :beside_jam => beside_jam(seed)
    :uneven => uneven(seed)
  }
}

// The seeds go through every kind in turn, without classes and then with them.
pub fn any_kind(seed: Int) -> World {
  kinds = WorldKind.all
  plain = of_kind(kinds[seed % kinds.size], seed)
  if seed / kinds.size % 2 == 0 { plain } else { with_classes(plain, seed) }
}

// The same world, with each demand split among a few classes. Some pay the same tolls and value
// their time almost alike, so that they gain very little by trading places.
pub fn with_classes(original: World, seed: Int) -> World {
  var world = World { ..original, demands: [], classes: [] }, rng = random.stream(seed, 6)
  var tolls = List<Toll>()
  for _ in 0..1 + rng.below(4) {
    if rng.chance(0.5) {
      tolled = some_below(original.roads.size, 0.4, edit rng)
      tolls = tolled.map(link => Toll { link, price: F64(rng.below(5)) / 2.0 })
    }

    world.classes.push(Class {
      weight: [0.2, 1.0, 1.0, 2.5, 40.0][rng.below(5)],
      barred_links: some_below(original.roads.size, 0.15 * F64(rng.below(2)), edit rng),
      no_through_nodes: some_below(original.node_count, 0.3 * F64(rng.below(2)), edit rng),
      tolls,
      value_of_time: [0.25, 0.3, 1.0, 1.001, 20.0][rng.below(5)],
    })
  }

  for demand in original.demands {
    for class in some_below(world.classes.size, 0.7, edit rng) {
      amount = demand.amount / F64(world.classes.size)
      world.demands.push(Demand { ..demand, amount, class })
    }
  }

  world
}

// Some of the numbers below `count`, in no order.
fn some_below(count: Int, chance: F64, edit rng: random.Rng) -> List<Int> {
  var chosen = List<Int>()
  for number in 0..count {
    if rng.chance(chance) { chosen.push(number) }
  }

  rng.shuffle(edit chosen)
  chosen
}

// The same world in a later run of a study. Anything may have changed but the number of demands.
pub fn later(original: World, seed: Int) -> World {
  var world = copy original, rng = random.stream(seed, 7)
  for edit road in world.roads {
    if rng.chance(0.1) { road.is_open = not road.is_open }
    if rng.chance(0.2) { road.capacity *= 0.5 + rng.float() }
  }

  world.roads.extend(mixed(rng.below(1_000_000)).roads.first_items(rng.below(3)))
  if rng.chance(0.3) {
    world.classes = with_classes(world, rng.below(1_000_000)).classes
  }

  for edit demand in world.demands {
    if rng.chance(0.5) { demand.amount *= [0.0, 0.3, 1.02, 7.0][rng.below(4)] }
    if demand.amount == 0.0 and rng.chance(0.5) { demand.amount = 1.0 }
    if rng.chance(0.05) { demand.from = rng.below(original.node_count) }
    if rng.chance(0.05) { demand.to = rng.below(original.node_count) }
    if demand.class >= world.classes.size or rng.chance(0.1) {
      demand.class = rng.below(world.classes.size)
    }
  }

  world
}

// A route that may go round any loops on its way, or none if it got lost.
pub fn wander(world: World, demand: Demand, edit rng: random.Rng) -> Route? {
  var links = List<u32>(), node = demand.from
  for _ in 0..30 {
    exits = List
      .filled_by(world.roads.size, link => link)
      .filter(link => world.roads[link].from == node and world.roads[link].is_open)
    exit = try rng.choice(exits)
    links.push(u32(exit))
    node = world.roads[exit].to
    if node == demand.to and rng.chance(0.4) { return Route { links, flow: 0.1 + rng.float() } }
  }

  none
}
