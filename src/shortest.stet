// Dijkstra's search. The graph library's takes only whole costs, and rounding to those would put a
// floor under the gap.

import ./networks { Exit }

// The cheapest paths from one origin.
internal type Tree { origin: Int, costs: List<F64>, arrivals: List<Arrival> }

// The last step of the cheapest path to a node.
data Arrival { link: u32, from: u32 }
data Candidate { cost: F64, node: u32 }

fn is_cheaper(a: Candidate, b: Candidate) -> Bool { a.cost < b.cost }

// Searches until it has reached every target, so the tree can only be asked about those. No link's
// cost may be negative.
internal fn Tree.new(exits: [List<Exit>], link_costs: [F64], origin: Int, targets: [Int]) -> Tree {
  var costs = List.filled(exits.size, F64.infinity())
  var arrivals = List.filled(exits.size, Arrival { link: 0, from: 0 })
  var is_target = List.filled(exits.size, false), targets_left = 0
  for target in targets {
    if not replace(edit is_target[target], true) { targets_left += 1 }
  }

  var frontier = Heap<Candidate>()
  costs[origin] = 0.0
  frontier.push(Candidate { cost: 0.0, node: u32(origin) }, is_cheaper)
  while targets_left > 0 and frontier.pop(is_cheaper) is some(nearest) {
    if nearest.cost > costs[nearest.node] { continue }
    if is_target[nearest.node] { targets_left -= 1 }
    for exit in exits[nearest.node] {
      cost = nearest.cost + link_costs[exit.link]
      if cost < costs[exit.to] {
        costs[exit.to] = cost
        arrivals[exit.to] = Arrival { link: exit.link, from: nearest.node }
        frontier.push(Candidate { cost, node: exit.to }, is_cheaper)
      }
    }
  }

  Tree { origin, costs, arrivals }
}

// This is infinite if there's no path, or if its cost overflows.
internal fn Tree.cost_to(self, target: Int) -> F64 { @costs[target] }

internal fn Tree.path_to(self, target: Int) -> List<u32> {
  require @cost_to(target).is_finite()

  var path = List<u32>(), node = target
  while node != @origin {
    path.push(@arrivals[node].link)
    node = @arrivals[node].from
  }

  path.reverse()
  path.shrink_to_fit()
  path
}

// This adds in the same order as the search, so even after rounding no path costs less than the
// tree's.
internal fn path_cost(path: [u32], link_costs: [F64]) -> F64 {
  var total = 0.0
  for link in path { total += link_costs[link] }
  total
}
