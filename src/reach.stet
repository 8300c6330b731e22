// Finds the demands that have no path. This looks only at where each class may go, so that no
// delay, however large, can make a demand look unserved.

import ./networks { Demand, Network, RoadMap }

pub spec data Path { links: List<u32> }

pub spec fn has_path(network: Network, from: Int, to: Int, class: Int) -> Bool {
  any path: Path { network.is_path_for(path.links, from, to, class) }
}

pub spec fn marks_served(is_served: [Bool], network: Network, demands: [Demand]) -> Bool {
  is_served.size == demands.size and every index, demand in demands {
    is_served[index] == has_path(network, demand.from, demand.to, demand.class)
  }
}

// For each demand, whether it has a path.
internal fn served(network: Network, maps: [RoadMap], demands: [Demand]) -> List<Bool> {
  proved require network.has_maps(maps) and network.can_take(demands)
  claim marks_served(result, network, demands)

  groups = by_origin(network.node_count, demands)
  var is_served = List.filled(demands.size, false)
  for class, map in maps {
    for origin, group in groups {
      if not group.any(member => demands[member].class == class) { continue }
      is_reached = reached(network, class, map, origin)
      for done, member in group {
        invariant every index, demand in demands {
          if demand.class < class
              or (demand.class == class and (demand.from < origin or group[..done].has(index))) {
            is_served[index] == has_path(network, demand.from, demand.to, demand.class)
          }
        }

        if demands[member].class == class { is_served[member] = is_reached[demands[member].to] }
      }
    }
  }

  is_served
}

// For each node, the indexes of the demands that start there.
pub fn by_origin(node_count: Size, demands: [Demand]) -> List<List<Int>> {
  proved require demands.all(demand => 0 <= demand.from < node_count)
  claim result.size == node_count
  claim every origin, group in result {
    every index in group { 0 <= index < demands.size and demands[index].from == origin }
  }

  claim every index, demand in demands { result[demand.from].has(index) }
  claim every origin, group in result {
    group == range_list(0, demands.size).filter(index => demands[index].from == origin)
  }

  var groups = List.filled(node_count, List<Int>())
  for index, demand in demands { groups[demand.from].push(index) }
  groups
}

// For each node, whether the class has a path to it from the origin.
fn reached(network: Network, class: Int, map: RoadMap, origin: Int) -> List<Bool> {
  proved require network.has_map(map, class) and network.has_node(origin)
  claim result.size == network.node_count
  claim every node, is_reached in result { is_reached == has_path(network, origin, node, class) }

  var is_seen = List.filled(network.node_count, false), pending: List<Int> = [origin]
  is_seen[origin] = true
  for visited in 0..network.node_count {
    invariant pending.size + is_seen.count(seen => not seen) == network.node_count - visited
    invariant every waiting in pending { 0 <= waiting < is_seen.size and is_seen[waiting] }
    invariant every other, seen in is_seen {
      if seen { has_path(network, origin, other, class) }
    }

    // Once a node is no longer pending, all that it leads to has been seen.
    invariant every other, seen in is_seen {
      if seen and not pending.has(other) and map.can_leave(other, origin) {
        every exit in map.exits[other] { is_seen[exit.to] }
      }
    }

    node = pending.pop() else break
    if not map.can_leave(node, origin) { continue }
    for done, exit in map.exits[node] {
      invariant pending.size + is_seen.count(seen => not seen) == network.node_count - visited - 1
      invariant every other, seen in is_seen {
        if seen and other != node and not pending.has(other) and map.can_leave(other, origin) {
          every way in map.exits[other] { is_seen[way.to] }
        }
      }

      invariant every way in map.exits[node][..done] { is_seen[way.to] }

      if is_seen[exit.to] { continue }
      proof path_extends(network, origin, exit.link, node, exit.to, class)
      is_seen[exit.to] = true
      pending.push(exit.to)
    }
  }

  prove every node, seen in is_seen {
    if has_path(network, origin, node, class) { seen }
  } by {
    prove every path: Path {
      if network.is_path_for(path.links, origin, node, class) { seen }
    } by {
      path_stays_inside(network, is_seen, path.links, origin, node, class)
    }
  }

  is_seen
}

proof fn path_extends(network: Network, origin: Int, link: u32, from: Int, to: Int, class: Int) {
  require has_path(network, origin, from, class), network.leads(link, from, to)
  require network.allows(link, class), from == origin or network.lets_through(from, class)
  claim has_path(network, origin, to, class)

  prove every path: Path {
    if network.is_path_for(path.links, origin, from, class) { has_path(network, origin, to, class) }
  } by {
    // A path that has come back to the origin may not be allowed to pass through it.
    start = if from == origin { Path { links: [] } } else { path }
    prove network.is_path_for(Path { links: start.links + [link] }.links, origin, to, class)
  }
}

// No path leaves a set of nodes that the class has no way out of.
proof fn path_stays_inside(
  network: Network,
  is_inside: [Bool],
  path: [u32],
  from: Int,
  to: Int,
  class: Int,
) {
  require is_inside.size == network.node_count, 0 <= from < is_inside.size, is_inside[from]
  require every index, link in network.links {
    if network.allows(index, class)
        and is_inside[link.from]
        and (link.from == from or network.lets_through(link.from, class)) {
      is_inside[link.to]
    }
  }

  require network.is_path_for(path, from, to, class)
  claim 0 <= to < is_inside.size and is_inside[to]

  if path.last() is some(last) {
    path_stays_inside(
      network,
      is_inside,
      path[..path.size - 1],
      from,
      network.links[last].from,
      class,
    )
  }
}
