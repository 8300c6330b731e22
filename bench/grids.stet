// The congested street grids that are timed and tested, with their demands and classes.

import random
import wardrop { Class, Curve, Demand, Link, Network, Toll }

// Every fifth street is a main road, which is quicker and wider.
fn is_main_road(street: Int) -> Bool { street % 5 == 0 }

pub fn street_grid(side: Int, edit rng: random.Rng) -> Network {
  var links = List<Link>()
  for street in 0..side {
    (delay, capacity) = if is_main_road(street) { (0.5, 2400.0) } else { (1.0, 600.0) }
    for block in 0..side - 1 {
      across = street * side + block
      down = block * side + street
      for (a, b) in [(across, across + 1), (down, down + side)] {
        curve = Curve.bpr(delay * (1.0 + rng.float()), capacity)
        links.push(Link { from: a, to: b, curve })
        links.push(Link { from: b, to: a, curve })
      }
    }
  }

  Network(side * side, links)
}

// The total grows with the side, as the capacity across the grid does, so any size is about as
// busy.
pub fn trips(side: Int, zone_count: Int, edit rng: random.Rng) -> List<Demand> {
  zones = List.filled_by(zone_count, _ => rng.below(side * side))
  mean = 2500.0 * F64(side) / F64(zone_count * zone_count)
  var demands = List<Demand>()
  for from in zones {
    for to in zones {
      demands.push(Demand { from, to, amount: 2.0 * mean * rng.float() })
    }
  }

  demands
}

// Two kinds of cars, which value their time almost alike, and trucks. All pay on the main roads.
pub fn cars_and_trucks(side: Int) -> List<Class> {
  links_per_street = 4 * (side - 1)
  links = List.filled_by(side * links_per_street, link => link)
  tolled = links.filter(link => is_main_road(link / links_per_street))
  car_tolls = tolled.map(link => Toll { link, price: 0.05 })
  [
    Class { tolls: car_tolls, value_of_time: 0.25 },
    Class { tolls: car_tolls, value_of_time: 0.3 },
    Class {
      weight: 2.5,
      barred_links: links.filter(link => link % 17 == 0),
      tolls: tolled.map(link => Toll { link, price: 0.15 }),
    },
  ]
}

pub fn split_in_three(demands: [Demand]) -> List<Demand> {
  var parts = List<Demand>()
  for demand in demands {
    for class, share in [0.6, 0.3, 0.1] {
      parts.push(Demand { ..demand, amount: share * demand.amount, class })
    }
  }

  parts
}

pub fn next_year(demands: [Demand]) -> List<Demand> {
  demands.map(demand => Demand { ..demand, amount: 1.02 * demand.amount })
}
