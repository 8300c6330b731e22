// Times both goals on a congested street grid, with a demand between every two of its zones.
// The arguments are the grid's side, the number of zones, the tolerance and the demand tolerance,
// as in `100 300 1e-5 1e-3`. The last may be left out. `--classes` splits each demand in three.
// `--start` also times a run with 2% more traffic, from nothing and from the first answer.

import random
import wardrop { Goal, Options }
import ./grids { cars_and_trucks, next_year, split_in_three, street_grid, trips }
import ./runs { timed }

fn main() -> u8 {
  has_classes = Env.args().any(arg => arg == "--classes")
  has_start = Env.args().any(arg => arg == "--start")
  args = Env.args().filter(arg => arg != "--classes" and arg != "--start")
  [side_text, zones_text, tolerance_text, ..] = args else return usage()
  side = side_text.to_int() else return usage()
  zone_count = zones_text.to_int() else return usage()
  tolerance = tolerance_text.to_float() else return usage()
  if args.size > 4 or not (1 <= side <= 65_535 and 1 <= zone_count <= side * side) {
    return usage()
  }

  var options = Options { tolerance }
  if args.get(3) is some(text) {
    options.demand_tolerance = text.to_float() else return usage()
  }

  var rng = random.new(1)
  grid = street_grid(side, edit rng)
  network = if has_classes { grid.with_classes(cars_and_trucks(side)) } else { grid }
  var demands = trips(side, zone_count, edit rng)
  if has_classes { demands = split_in_three(demands) }
  Console.print("{network.links.size} links, {demands.size} demands")
  for goal in Goal.all {
    found = timed(goal.name, () => wardrop.assign(network, demands, goal, options))
    if not found.is_converged { return 1 }
    if not has_start { continue }

    more = next_year(demands)
    if not timed("2% more", () => wardrop.assign(network, more, goal, options)).is_converged {
      return 1
    }

    resumed =
      timed("2% more, with a start", () => wardrop.assign(network, more, goal, options, found))
    if not resumed.is_converged { return 1 }
  }

  0
}

fn usage() -> u8 {
  Log.line("usage: bench SIDE ZONES TOLERANCE [DEMAND_TOLERANCE] [--classes] [--start]")
  2
}
