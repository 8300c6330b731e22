// Times both goals on a square mesh of queues. With `16 0.88`, the mesh has a side of 16, and
// there's a demand of 0.88 from every node to every node. With `20 2.95 4000`, its queues have two
// speeds, and there are 4,000 demands of 2.95 between drawn nodes.

import wardrop { Curve, Demand, Goal, Link, Network }
import ./main as grids

// The nodes are numbered row by row, and there's a link each way between neighbors.
pub fn mesh(side: Int, next_curve: fn() -> Curve) -> Network {
  var links = List<Link>()
  for from in 0..side * side {
    for to in 0..side * side {
      if (from / side - to / side).abs() + (from % side - to % side).abs() == 1 {
        links.push(Link { from, to, curve: next_curve() })
      }
    }
  }

  Network(side * side, links)
}

pub fn even_queues(side: Int) -> Network { mesh(side, () => Curve.queue(0.001, 1000.0)) }

// A demand from every node to every node, listed by origin and then by destination.
pub fn trip_table(network: Network, amount: F64) -> List<Demand> {
  nodes = network.node_count
  List.filled_by(nodes * nodes, at => Demand { from: at / nodes, to: at % nodes, amount })
}

// A mesh of slow and quick queues, and equal demands between drawn nodes.
pub fn uneven_queues(
  side: Int,
  count: Size,
  amount: F64,
  seed: Int = 1,
) -> (Network, List<Demand>) {
  var last = seed
  network = mesh(side, () => Curve.queue(0.001, [100.0, 1000.0][draw(edit last) % 2]))
  demands = List.filled_by(count, _ => Demand {
    from: draw(edit last) % network.node_count,
    to: draw(edit last) % network.node_count,
    amount,
  })

  (network, demands)
}

fn draw(edit last: Int) -> Int {
  last = 48_271 * last % 2_147_483_647
  last
}

fn main() -> u8 {
  args = Env.args()
  [side_text, amount_text, ..] = args else return usage()
  side = side_text.to_int() else return usage()
  amount = amount_text.to_float() else return usage()
  if args.size > 3 or not (1 <= side <= 65_535) { return usage() }

  (network, demands) = if args.get(2) is some(text) {
    count = text.to_int() else return usage()
    uneven_queues(side, Size.of(count) else return usage(), amount)
  } else {
    queues = even_queues(side)
    (queues, trip_table(queues, amount))
  }

  Console.print("{network.links.size} links, {demands.size} demands")
  for goal in Goal.all {
    found = grids.timed(goal.name, () => wardrop.assign(network, demands, goal))
    if not found.is_converged { return 1 }
  }

  0
}

fn usage() -> u8 {
  Log.line("usage: meshes SIDE AMOUNT [COUNT]")
  2
}
