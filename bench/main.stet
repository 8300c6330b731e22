// Times both goals on a congested street grid, with a demand between every two of its zones.
// The arguments are the grid's side, the number of zones, the tolerance and the demand tolerance,
// as in `100 300 1e-5 1e-3`. The last may be left out. `--classes` splits each demand in three.
// `--start` also times a run with 2% more traffic, from nothing and from the first answer.

import random
import wardrop { Assignment, Class, Curve, Demand, Goal, Link, Network, Options, Problem, Toll }

// Every fifth street is a main road, which is quicker and wider.
fn is_main_road(street: Int) -> Bool { street % 5 == 0 }

pub fn street_grid(side: Int, edit rng: random.Rng) -> Network {
  var links = List<Link>()
  for street in 0..side {
    (delay, capacity) = if is_main_road(street) { (0.5, 2400.0) } else { (1.0, 600.0) }
    for block in 0..side - 1 {
      across = street * side + block
      down = block * side + street
      for (a, b) in [(across, across + 1), (down, down + side)] {
        curve = Curve.bpr(delay * (1.0 + rng.float()), capacity)
        links.push(Link { from: a, to: b, curve })
        links.push(Link { from: b, to: a, curve })
      }
    }
  }

  Network(side * side, links)
}

// The total grows with the side, as the capacity across the grid does, so any size is about as
// busy.
pub fn trips(side: Int, zone_count: Int, edit rng: random.Rng) -> List<Demand> {
  zones = List.filled_by(zone_count, _ => rng.below(side * side))
  mean = 2500.0 * F64(side) / F64(zone_count * zone_count)
  var demands = List<Demand>()
  for from in zones {
    for to in zones {
      demands.push(Demand { from, to, amount: 2.0 * mean * rng.float() })
    }
  }

  demands
}

// Two kinds of cars, which value their time almost alike, and trucks. All pay on the main roads.
pub fn cars_and_trucks(side: Int) -> List<Class> {
  links_per_street = 4 * (side - 1)
  links = List.filled_by(side * links_per_street, link => link)
  tolled = links.filter(link => is_main_road(link / links_per_street))
  car_tolls = tolled.map(link => Toll { link, price: 0.05 })
  [
    Class { tolls: car_tolls, value_of_time: 0.25 },
    Class { tolls: car_tolls, value_of_time: 0.3 },
    Class {
      weight: 2.5,
      barred_links: links.filter(link => link % 17 == 0),
      tolls: tolled.map(link => Toll { link, price: 0.15 }),
    },
  ]
}

pub fn split_in_three(demands: [Demand]) -> List<Demand> {
  var parts = List<Demand>()
  for demand in demands {
    for class, share in [0.6, 0.3, 0.1] {
      parts.push(Demand { ..demand, amount: share * demand.amount, class })
    }
  }

  parts
}

pub fn next_year(demands: [Demand]) -> List<Demand> {
  demands.map(demand => Demand { ..demand, amount: 1.02 * demand.amount })
}

fn main() -> u8 {
  has_classes = Env.args().any(arg => arg == "--classes")
  has_start = Env.args().any(arg => arg == "--start")
  args = Env.args().filter(arg => arg != "--classes" and arg != "--start")
  [side_text, zones_text, tolerance_text, ..] = args else return usage()
  side = side_text.to_int() else return usage()
  zone_count = zones_text.to_int() else return usage()
  tolerance = tolerance_text.to_float() else return usage()
  if args.size > 4 or not (1 <= side <= 65_535 and 1 <= zone_count <= side * side) {
    return usage()
  }

  var options = Options { tolerance }
  if args.get(3) is some(text) {
    options.demand_tolerance = text.to_float() else return usage()
  }

  var rng = random.new(1)
  grid = street_grid(side, edit rng)
  network = if has_classes { grid.with_classes(cars_and_trucks(side)) } else { grid }
  var demands = trips(side, zone_count, edit rng)
  if has_classes { demands = split_in_three(demands) }
  Console.print("{network.links.size} links, {demands.size} demands")
  for goal in Goal.all {
    found = timed(goal.name, () => wardrop.assign(network, demands, goal, options))
    if not found.is_converged { return 1 }
    if not has_start { continue }

    more = next_year(demands)
    if not timed("2% more", () => wardrop.assign(network, more, goal, options)).is_converged {
      return 1
    }

    resumed =
      timed("2% more, with a start", () => wardrop.assign(network, more, goal, options, found))
    if not resumed.is_converged { return 1 }
  }

  0
}

pub fn timed(name: Str, run: fn() -> Assignment fails Problem) -> Assignment {
  start = Clock.monotonic()
  found = run()
  seconds = (Clock.monotonic() - start).float_seconds()
  route_count = found.routes.sum(routes => routes.size)
  Console.print("{name}: total delay {found.total_delay.to_fixed(0)} on {route_count} routes")
  Console.print("  gap {found.gap}, and {found.worst_gap} at worst")
  Console.print("  after {found.rounds} rounds and {seconds.to_fixed(2)} s")
  found
}

fn usage() -> u8 {
  Log.line("usage: bench SIDE ZONES TOLERANCE [DEMAND_TOLERANCE] [--classes] [--start]")
  2
}
