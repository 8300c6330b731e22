// Finds the demands that have no path. This looks only at which links are open, so that no delay,
// however large, can make a demand look unserved.

import ./networks { Demand, Exit, Network }

pub spec data Path { links: List<u32> }

pub spec fn has_path(network: Network, from: Int, to: Int) -> Bool {
  any path: Path { network.is_path(path.links, from, to) }
}

// For each demand, whether it has a path.
pub fn served(network: Network, demands: [Demand]) -> List<Bool> {
  proved require demands.all(
    demand => network.has_node(demand.from) and network.has_node(demand.to)
  )
  claim result.size == demands.size
  claim every index, demand in demands {
    result[index] == has_path(network, demand.from, demand.to)
  }

  exits = network.exits()
  var is_served = List.filled(demands.size, false)
  for origin, group in by_origin(network.node_count, demands) {
    if group.is_empty() { continue }
    is_reached = reached(network, exits, origin)
    for done, member in group {
      invariant every index, demand in demands {
        if demand.from < origin or group[..done].has(index) {
          is_served[index] == has_path(network, demand.from, demand.to)
        }
      }

      is_served[member] = is_reached[demands[member].to]
    }
  }

  is_served
}

// For each node, the indexes of the demands that start there, which can all share one search.
pub fn by_origin(node_count: Size, demands: [Demand]) -> List<List<Int>> {
  proved require demands.all(demand => 0 <= demand.from < node_count)
  claim result.size == node_count
  claim every origin, group in result {
    every index in group { 0 <= index < demands.size and demands[index].from == origin }
  }

  claim every index, demand in demands { result[demand.from].has(index) }
  claim every origin, group in result {
    group == range_list(0, demands.size).filter(index => demands[index].from == origin)
  }

  var groups = List.filled(node_count, List<Int>())
  for index, demand in demands { groups[demand.from].push(index) }
  groups
}

// For each node, whether a path leads to it from the origin.
fn reached(network: Network, exits: [List<Exit>], origin: Int) -> List<Bool> {
  proved require network.has_exits(exits) and network.has_node(origin)
  claim result.size == network.node_count
  claim every node, is_reached in result { is_reached == has_path(network, origin, node) }

  var is_seen = List.filled(network.node_count, false), pending: List<Int> = [origin]
  is_seen[origin] = true
  for visited in 0..network.node_count {
    invariant pending.size + is_seen.count(seen => not seen) == network.node_count - visited
    invariant every waiting in pending { 0 <= waiting < is_seen.size and is_seen[waiting] }
    invariant every other, seen in is_seen {
      if seen { has_path(network, origin, other) }
    }

    // Once a node is no longer pending, all that it leads to has been seen.
    invariant every other, seen in is_seen {
      if seen and not pending.has(other) {
        every exit in exits[other] { is_seen[exit.to] }
      }
    }

    node = pending.pop() else break
    for done, exit in exits[node] {
      invariant pending.size + is_seen.count(seen => not seen) == network.node_count - visited - 1
      invariant every other, seen in is_seen {
        if seen and other != node and not pending.has(other) {
          every way in exits[other] { is_seen[way.to] }
        }
      }

      invariant every way in exits[node][..done] { is_seen[way.to] }

      if is_seen[exit.to] { continue }
      proof path_extends(network, origin, exit.link, node, exit.to)
      is_seen[exit.to] = true
      pending.push(exit.to)
    }
  }

  prove every node, seen in is_seen {
    if has_path(network, origin, node) { seen }
  } by {
    prove every path: Path {
      if network.is_path(path.links, origin, node) { seen }
    } by {
      path_stays_inside(network, is_seen, path.links, origin, node)
    }
  }

  is_seen
}

proof fn path_extends(network: Network, origin: Int, link: u32, from: Int, to: Int) {
  require has_path(network, origin, from), network.leads(link, from, to)
  claim has_path(network, origin, to)

  prove every path: Path {
    if network.is_path(path.links, origin, from) { has_path(network, origin, to) }
  } by {
    prove network.is_path(Path { links: path.links + [link] }.links, origin, to)
  }
}

// No path leaves a set of nodes that no open link leaves.
proof fn path_stays_inside(network: Network, is_inside: [Bool], path: [u32], from: Int, to: Int) {
  require is_inside.size == network.node_count, 0 <= from < is_inside.size, is_inside[from]
  require every index, link in network.links {
    if network.is_open[index] and is_inside[link.from] { is_inside[link.to] }
  }

  require network.is_path(path, from, to)
  claim 0 <= to < is_inside.size and is_inside[to]

  if path.last() is some(last) {
    path_stays_inside(network, is_inside, path[..path.size - 1], from, network.links[last].from)
  }
}
