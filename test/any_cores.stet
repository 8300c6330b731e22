// Solves four problems on all of the machine's cores, and then on fewer and fewer. Every number of
// the answer has to stay the same. This is a script so that the threads are real ones.

import cores
import io
import random
import wardrop { Assignment, Curve, Demand, Link, Network, Options, PlanComparison }
import ../bench/grids
import ../bench/queue_meshes

const node_count = 600

// A ring, so that every demand has a path, and many links across it.
fn tangle(edit rng: random.Rng) -> Network {
  var links = List<Link>()
  for from in 0..node_count {
    for to in [(from + 1) % node_count, rng.below(node_count), rng.below(node_count)] {
      links.push(Link { from, to, curve: Curve.bpr(1.0 + rng.float(), 5.0) })
    }
  }

  Network(node_count, links)
}

fn answers() -> (List<PlanComparison>, Assignment) {
  var rng = random.new(1)
  network = tangle(edit rng)
  demands = List.filled_by(3000, _ => Demand {
    from: rng.below(node_count),
    to: rng.below(node_count),
    amount: rng.float(),
  })

  // This is the grid that's used for timing, with its three classes.
  rng = random.new(1)
  grid = grids.street_grid(30, edit rng).with_classes(grids.cars_and_trucks(30))
  trips = grids.split_in_three(grids.trips(30, 100, edit rng))
  options = Options { tolerance: 1e-5 }
  town = wardrop.compare_with_plan(grid, trips, options)

  // Some demands lose all of their routes to this closure.
  reduced = grid.without([100, 1000])
  later = wardrop.assign(reduced, grids.next_year(trips), :selfish, options, town.selfish)

  (queues, messages) = queue_meshes.uneven_queues(12, 800, 12.0)
  overloaded = wardrop.compare_with_plan(queues, messages)
  (
    [wardrop.compare_with_plan(network, demands, Options { max_rounds: 4 }), town, overloaded],
    later,
  )
}

fn main() -> u8 {
  if cores.count() == 1 {
    skip_file = Env.get("SKIP_FILE") else return 1
    io.save("{skip_file}", "this machine has only one core")
    return 0
  }

  expected = answers()
  for count in [3, 2, 1] {
    cores.at_most(count)
    if answers() != expected {
      Log.line("the answer is different on {cores.count()} cores")
      return 1
    }
  }

  0
}
