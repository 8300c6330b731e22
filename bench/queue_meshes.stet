// The square meshes that are timed and tested, with their demands.

import wardrop { Curve, Demand, Link, Network }

// The nodes are numbered row by row, and there's a link each way between neighbors.
pub fn mesh(side: Int, next_curve: fn() -> Curve) -> Network {
  var links = List<Link>()
  for from in 0..side * side {
    for to in 0..side * side {
      if (from / side - to / side).abs() + (from % side - to % side).abs() == 1 {
        links.push(Link { from, to, curve: next_curve() })
      }
    }
  }

  Network(side * side, links)
}

pub fn even_queues(side: Int) -> Network { mesh(side, () => Curve.queue(0.001, 1000.0)) }

// A demand from every node to every node, listed by origin and then by destination.
pub fn trip_table(network: Network, amount: F64) -> List<Demand> {
  nodes = network.node_count
  List.filled_by(nodes * nodes, at => Demand { from: at / nodes, to: at % nodes, amount })
}

// A mesh of slow and quick queues, and equal demands between drawn nodes.
pub fn uneven_queues(
  side: Int,
  count: Size,
  amount: F64,
  seed: Int = 1,
) -> (Network, List<Demand>) {
  var last = seed
  network = mesh(side, () => Curve.queue(0.001, [100.0, 1000.0][draw(edit last) % 2]))
  demands = List.filled_by(count, _ => Demand {
    from: draw(edit last) % network.node_count,
    to: draw(edit last) % network.node_count,
    amount,
  })

  (network, demands)
}

fn draw(edit last: Int) -> Int {
  last = 48_271 * last % 2_147_483_647
  last
}
