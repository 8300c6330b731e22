// Times both goals on a square mesh of queues. With `16 0.88`, the mesh has a side of 16, and
// there's a demand of 0.88 from every node to every node. With `20 2.95 4000`, its queues have two
// speeds, and there are 4,000 demands of 2.95 between drawn nodes.

import wardrop { Goal }
import ./queue_meshes { even_queues, trip_table, uneven_queues }
import ./runs { timed }

fn main() -> u8 {
  args = Env.args()
  [side_text, amount_text, ..] = args else return usage()
  side = side_text.to_int() else return usage()
  amount = amount_text.to_float() else return usage()
  if args.size > 3 or not (1 <= side <= 65_535) { return usage() }

  (network, demands) = if args.get(2) is some(text) {
    count = text.to_int() else return usage()
    uneven_queues(side, Size.of(count) else return usage(), amount)
  } else {
    queues = even_queues(side)
    (queues, trip_table(queues, amount))
  }

  Console.print("{network.links.size} links, {demands.size} demands")
  for goal in Goal.all {
    found = timed(goal.name, () => wardrop.assign(network, demands, goal))
    if not found.is_converged { return 1 }
  }

  0
}

fn usage() -> u8 {
  Log.line("usage: meshes SIDE AMOUNT [COUNT]")
  2
}
