// Dijkstra's search. The graph library's takes only whole costs, and rounding to those would put a
// floor under the gap.

part proofs/shortest

import ./costs { ClassCosts, cost_of }
import ./networks { Network, RoadMap }
import ./reach { Path }

// One class's cheapest paths from one origin.
internal type Tree {
  origin: Int,
  costs: List<F64>,
  arrivals: List<Arrival>,
  paths: ProofOnly<List<Path>>,
}
  claim spells_out(@arrivals, @paths, @costs, @origin)
  claim every path in @paths { path.links.size <= @costs.size }

// The last step of the cheapest path to a node.
data Arrival { link: u32, from: u32 }
data Candidate { cost: F64, node: u32 }

fn is_cheaper(a: Candidate, b: Candidate) -> Bool { a.cost < b.cost }

// What the cheapest path costs: the one float that some path costs, and that none is under.
pub spec fn least_cost(network: Network, link_costs: [F64], from: Int, to: Int, class: Int) -> F64 {
  opaque

  all_floats().first_where(cost => is_least(network, link_costs, from, to, class, cost))
    else F64.infinity()
}

spec fn all_floats() -> [F64] {
  opaque

  range_list(0, 1 << 64).map(bits => F64.from_bits(u64(bits)))
}

pub spec fn is_least(
  network: Network,
  link_costs: [F64],
  from: Int,
  to: Int,
  class: Int,
  cost: F64,
) -> Bool {
  no_path_is_under(network, link_costs, from, to, class, cost) and any path: Path {
    network.is_path_for(path.links, from, to, class)
      and identical(cost, cost_of(path.links, link_costs))
  }
}

pub spec fn no_path_is_under(
  network: Network,
  link_costs: [F64],
  from: Int,
  to: Int,
  class: Int,
  cost: F64,
) -> Bool {
  every path: Path {
    if network.is_path_for(path.links, from, to, class) { cost <= cost_of(path.links, link_costs) }
  }
}

// Searches until it has reached every target, so the tree can only be asked about those.
internal fn Tree.new(
  network: Network,
  class: Int,
  map: RoadMap,
  class_costs: ClassCosts,
  origin: Int,
  targets: [Int],
) -> Tree {
  spec link_costs = class_costs.all()

  proved require network.has_map(map, class) and network.has_node(origin)
  proved require every target in targets { network.has_node(target) }
  proved require link_costs.size == network.links.size and every cost in link_costs { cost >= 0.0 }
  claim result.node_count() == network.node_count and result.path(origin).is_empty()
  claim every target in targets {
    no_path_is_under(network, link_costs, origin, target, class, result.cost_to(target))
  }

  claim every target in targets {
    result.cost_to(target) == F64.infinity()
      or (network.is_path_for(result.path(target), origin, target, class)
        and identical(result.cost_to(target), cost_of(result.path(target), link_costs)))
  }

  var costs = List.filled(network.node_count, F64.infinity())
  var arrivals = List.filled(network.node_count, Arrival { link: 0, from: 0 })
  var is_settled = List.filled(network.node_count, false)
  var is_awaited = List.filled(network.node_count, false), targets_left = 0
  for done, target in targets {
    invariant targets_left == is_awaited.count(awaited => awaited)
    invariant every earlier in targets[..done] { is_awaited[earlier] }

    if not replace(edit is_awaited[target], true) { targets_left += 1 }
  }

  var frontier = Heap<Candidate>()
  costs[origin] = 0.0
  offer(edit frontier, Candidate { cost: 0.0, node: u32(origin) })
  spec var paths = range_list(0, network.node_count).map(_ => Path { links: [] })

  // The cost of the node that was settled last.
  spec var horizon = 0.0
  for settled_count in 0..network.node_count {
    invariant is_settled.count(settled => not settled) == network.node_count - settled_count
    invariant every path in paths { path.links.size <= settled_count }
    invariant spells_out(arrivals, paths, costs, origin)
    invariant are_priced(network, link_costs, origin, class, paths, costs)
    invariant every node, cost in costs {
      cost == F64.infinity() or node == origin or is_settled[arrivals[node].from]
    }

    invariant horizon >= 0.0 and costs[origin] == 0.0
    invariant is_split_at(horizon, costs, is_settled)
    invariant is_frontier(frontier.items(), costs, is_settled)
    invariant every node, settled in is_settled {
      if settled and map.can_leave(node, origin) {
        every exit in map.exits[node] { costs[exit.to] <= costs[node] + link_costs[exit.link] }
      }
    }

    invariant targets_left == is_awaited.count(awaited => awaited)
    invariant every target in targets { is_awaited[target] or is_settled[target] }

    if targets_left == 0 { break }
    nearest = take_unsettled(edit frontier, proof_only(costs), is_settled) else break
    is_settled[nearest.node] = true
    if replace(edit is_awaited[nearest.node], false) { targets_left -= 1 }
    so_far = costs[nearest.node]
    spec horizon = so_far
    if not map.can_leave(nearest.node, origin) { continue }
    for done, exit in map.exits[nearest.node] {
      invariant every path in paths { path.links.size <= settled_count + 1 }
      invariant paths[nearest.node].links.size <= settled_count
      invariant spells_out(arrivals, paths, costs, origin)
      invariant are_priced(network, link_costs, origin, class, paths, costs)
      invariant every node, cost in costs {
        cost == F64.infinity() or node == origin or is_settled[arrivals[node].from]
      }

      invariant costs[origin] == 0.0 and identical(costs[nearest.node], so_far)
      invariant is_split_at(horizon, costs, is_settled)
      invariant is_frontier(frontier.items(), costs, is_settled)
      invariant every node, settled in is_settled {
        if settled and node != nearest.node and map.can_leave(node, origin) {
          every way in map.exits[node] { costs[way.to] <= costs[node] + link_costs[way.link] }
        }
      }

      invariant every way in map.exits[nearest.node][..done] {
        costs[way.to] <= so_far + link_costs[way.link]
      }

      cost = so_far + class_costs.of_link(exit.link)
      prove cost >= so_far
      if cost < costs[exit.to] {
        prove not is_settled[exit.to]
        costs[exit.to] = cost
        arrivals[exit.to] = Arrival { link: exit.link, from: nearest.node }
        spec paths =
          paths.with_item_at(exit.to, Path { links: paths[nearest.node].links + [exit.link] })
        offer(edit frontier, Candidate { cost, node: exit.to })
      }
    }
  }

  spec limit = if targets_left > 0 { F64.infinity() } else { horizon }
  prove is_split_at(limit, costs, is_settled)
  prove every target in targets {
    no_path_is_under(network, link_costs, origin, target, class, costs[target])
  } by {
    prove costs[target] <= limit
    prove every path: Path {
      if network.is_path_for(path.links, origin, target, class) {
        costs[target] <= cost_of(path.links, link_costs)
      }
    } by {
      no_path_beats_settled(
        network, link_costs, costs, is_settled, limit, path.links, origin, target, class,
      )
    }
  }

  Tree { origin, costs, arrivals, paths: proof_only(paths) }
}

// A node is offered again whenever it gets cheaper, so this passes over those that are settled.
fn take_unsettled(
  edit frontier: Heap<Candidate>,
  costs: ProofOnly<List<F64>>,
  is_settled: [Bool],
) -> Candidate? {
  proved require is_frontier(frontier.items(), costs, is_settled)
  claim if result is some(nearest) {
    nearest.node < costs.size
      and not is_settled[nearest.node]
      and costs[nearest.node] < F64.infinity()
      and is_frontier(frontier.items(), costs, is_settled.with_item_at(nearest.node, true))
      and every node, cost in costs { is_settled[node] or costs[nearest.node] <= cost }
  } else {
    every node, cost in costs { is_settled[node] or cost == F64.infinity() }
  }

  for _ in 0..frontier.size {
    invariant is_frontier(frontier.items(), costs, is_settled)

    nearest = try take_nearest(edit frontier)
    if not is_settled[nearest.node] { return nearest }
  }

  none
}

fn offer(edit frontier: Heap<Candidate>, candidate: Candidate) {
  proved require is_queue(frontier.items()) and candidate.cost >= 0.0
  claim is_queue(frontier.items())
  claim every item in frontier.items() { item == candidate or (old frontier).items().has(item) }
  claim every item in (old frontier).items() { frontier.items().has(item) }
  claim frontier.items().has(candidate)

  frontier.push(candidate, is_cheaper)
}

fn take_nearest(edit frontier: Heap<Candidate>) -> Candidate? {
  proved require is_queue(frontier.items())
  claim is_queue(frontier.items())
  claim if result is some(nearest) {
    frontier.size == old frontier.size - 1
      and (old frontier).items().has(nearest)
      and (every item in frontier.items() { (old frontier).items().has(item) })
      and every item in (old frontier).items() {
        nearest.cost <= item.cost and (item == nearest or frontier.items().has(item))
      }
  } else {
    frontier.size == 0 and old frontier.size == 0
  }

  frontier.pop(is_cheaper)
}

internal spec fn Tree.node_count(self) -> Int { @costs.size }

internal spec fn Tree.path(self, target: Int) -> [u32] {
  require 0 <= target < @node_count()

  @paths[target].links
}

// This is infinite if there's no path, or if its cost overflows.
internal fn Tree.cost_to(self, target: Int) -> F64 {
  proved require 0 <= target < @node_count()

  @costs[target]
}

internal fn Tree.path_to(self, target: Int) -> List<u32> {
  proved require 0 <= target < @node_count() and @cost_to(target) != F64.infinity()
  claim result == @path(target)

  var path = List<u32>(), node = target
  for steps in 0..@costs.size {
    invariant 0 <= node < @costs.size and @costs[node] != F64.infinity()
    invariant @path(node) + path.reversed() == @path(target)
    invariant @path(node).size <= @costs.size - steps

    if node == @origin { break }
    path.push(@arrivals[node].link)
    node = @arrivals[node].from
  }

  path.reverse()
  path.shrink_to_fit()
  path
}
