// What stays true during a search, and why no path can beat a settled node's.

part of shortest

// Following the arrivals back from a node that has been reached gives its path.
spec fn spells_out(arrivals: [Arrival], paths: [Path], costs: [F64], origin: Int) -> Bool {
  arrivals.size == costs.size
    and paths.size == costs.size
    and 0 <= origin < costs.size
    and paths[origin].links.is_empty()
    and every node, arrival in arrivals {
      if node != origin and costs[node] != F64.infinity() {
        arrival.from < costs.size
          and costs[arrival.from] != F64.infinity()
          and paths[node].links == paths[arrival.from].links + [arrival.link]
      }
    }
}

// Each node that has been reached has a real path, and that path's cost.
spec fn are_priced(
  network: Network,
  link_costs: [F64],
  origin: Int,
  class: Int,
  paths: [Path],
  costs: [F64],
) -> Bool {
  paths.size == costs.size and every node, cost in costs {
    cost >= 0.0
      and if cost != F64.infinity() {
        network.is_path_for(paths[node].links, origin, node, class)
          and identical(cost, cost_of(paths[node].links, link_costs))
      }
  }
}

spec fn is_split_at(horizon: F64, costs: [F64], is_settled: [Bool]) -> Bool {
  is_settled.size == costs.size and every node, cost in costs {
    if is_settled[node] { cost <= horizon } else { horizon <= cost }
  }
}

spec fn is_queue(items: [Candidate]) -> Bool {
  is_heap(items, is_cheaper) and every item in items { item.cost >= 0.0 }
}

// Each node that has been reached but not settled is waiting, at its latest cost.
spec fn is_frontier(items: [Candidate], costs: [F64], is_settled: [Bool]) -> Bool {
  is_settled.size == costs.size
    and is_queue(items)
    and (every item in items {
      item.node < costs.size and costs[item.node] <= item.cost < F64.infinity()
    })
    and every node, cost in costs {
      is_settled[node]
        or cost == F64.infinity()
        or any item in items { item.node == node and item.cost == cost }
    }
}

// A path either stays among the settled nodes, whose links have all been tried, or passes the
// horizon.
proof fn no_path_beats_settled(
  network: Network,
  link_costs: [F64],
  costs: [F64],
  is_settled: [Bool],
  horizon: F64,
  path: [u32],
  from: Int,
  to: Int,
  class: Int,
) {
  require link_costs.size == network.links.size, every cost in link_costs { cost >= 0.0 }
  require costs.size == network.node_count, every cost in costs { cost >= 0.0 }
  require is_split_at(horizon, costs, is_settled), 0 <= from < costs.size, costs[from] == 0.0
  require every index, link in network.links {
    if network.allows(index, class)
        and is_settled[link.from]
        and (link.from == from or network.lets_through(link.from, class)) {
      costs[link.to] <= costs[link.from] + link_costs[index]
    }
  }

  require network.is_path_for(path, from, to, class)
  claim 0 <= to < costs.size and cost_of(path, link_costs) >= 0.0
  claim costs[to] <= cost_of(path, link_costs) or horizon <= cost_of(path, link_costs)

  if path.last() is some(last) {
    start = path[..path.size - 1]
    middle = network.links[last].from
    no_path_beats_settled(
      network, link_costs, costs, is_settled, horizon, start, from, middle, class,
    )
    before = cost_of(start, link_costs)
    prove identical(cost_of(path, link_costs), before + link_costs[last])
    prove before <= before + link_costs[last]
  }
}

internal proof fn is_the_least(
  network: Network,
  link_costs: [F64],
  from: Int,
  to: Int,
  class: Int,
  path: [u32],
) {
  require network.is_path_for(path, from, to, class), every cost in link_costs { cost >= 0.0 }
  require no_path_is_under(network, link_costs, from, to, class, cost_of(path, link_costs))
  claim identical(least_cost(network, link_costs, from, to, class), cost_of(path, link_costs))
  claim is_least(
    network,
    link_costs,
    from,
    to,
    class,
    least_cost(network, link_costs, from, to, class),
  )

  least = cost_of(Path { links: path }.links, link_costs)
  prove all_floats().size == 1 << 64 and identical(all_floats()[least.bits()], least)
}
