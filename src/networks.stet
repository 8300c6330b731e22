// The links, the demands on them, and what counts as a path.

import ./curves { Curve, is_amount }
import ./problems { Problem }

// Routes take most of the memory, so they hold their links' numbers as u32s.
const max_count = 0xffff_ffff

// A one-way link. A two-way road is two links.
pub data Link { from: Int, to: Int, curve: Curve }

// An amount of flow that has to get from one node to another.
pub data Demand { from: Int, to: Int, amount: F64 }

// A way out of a node, by an open link.
internal data Exit { link: u32, to: u32 }

// Nodes are numbered from 0, and a link's number is its index in `links`.
pub type Network {
  pub readonly node_count: Size,
  pub readonly links: List<Link>,
  pub readonly is_open: List<Bool>,
}
  claim @node_count <= max_count and @links.size <= max_count and @is_open.size == @links.size
  claim every link in @links { 0 <= link.from < @node_count and 0 <= link.to < @node_count }

// Parallel links, loops and nodes with no links are all allowed.
pub fn Network.new(node_count: Int, take links: List<Link>) -> Network fails Problem {
  claim succeeds
    == (0 <= node_count <= max_count and links.size <= max_count and every link in links {
      0 <= link.from < node_count and 0 <= link.to < node_count and link.curve.is_valid()
    })

  claim if succeeds {
    result.node_count == node_count
      and identical(result.links, old links)
      and result.is_open.all(is_open => is_open)
  }

  claim if fails problem { is_fault_of(problem, node_count, old links) }

  if not (0 <= node_count <= max_count) or links.size > max_count { fail :bad_size }
  for index, link in links {
    if not (0 <= link.from < node_count and 0 <= link.to < node_count) { fail :bad_link_end(index) }
    if not link.curve.is_valid() { fail :bad_curve(index) }
  }

  is_open = List.filled(links.size, true)
  Network { node_count, links, is_open }
}

// Whether the problem is a real fault in this size, or in the link that it names.
pub spec fn is_fault_of(problem: Problem, node_count: Int, links: [Link]) -> Bool {
  match problem {
    :bad_size => not (0 <= node_count <= max_count and links.size <= max_count)
    :bad_link_end(index) => links.get(index) is some(link)
      and not (0 <= link.from < node_count and 0 <= link.to < node_count)
    :bad_curve(index) => links.get(index) is some(link) and not link.curve.is_valid()
    else => false
  }
}

// The same network with these links closed. Every link keeps its number.
pub fn Network.without(self, closed: [Int]) -> Network fails Problem {
  claim fails == closed.any(link => not (0 <= link < @links.size))
  claim if fails problem { @lacks_link(closed, problem) }
  claim if succeeds {
    result.node_count == @node_count
      and identical(result.links, @links)
      and every link in 0..@links.size {
        result.is_open[link] == (@is_open[link] and not closed.has(link))
      }
  }

  var is_open = copy @is_open
  for link in closed {
    if not (0 <= link < @links.size) { fail :no_such_link(link) }
    is_open[link] = false
  }

  Network { ..self, is_open }
}

// Whether the problem names one of these links, which really isn't in the network.
pub spec fn Network.lacks_link(self, links: [Int], problem: Problem) -> Bool {
  problem is :no_such_link(link) and links.has(link) and not (0 <= link < @links.size)
}

internal fn Network.has_node(self, node: Int) -> Bool { 0 <= node < @node_count }

pub spec fn Network.can_take(self, demands: [Demand]) -> Bool {
  every demand in demands {
    @has_node(demand.from) and @has_node(demand.to) and is_amount(demand.amount)
  }
}

// Whether the problem names a demand that really has that fault.
pub spec fn Network.has_bad_demand(self, demands: [Demand], problem: Problem) -> Bool {
  match problem {
    :bad_demand_end(index) =>
      demands.get(index) is some(demand) and not (@has_node(demand.from) and @has_node(demand.to))
    :bad_amount(index) => demands.get(index) is some(demand) and not is_amount(demand.amount)
    else => false
  }
}

internal fn Network.check_demands(self, demands: [Demand]) fails Problem {
  claim succeeds == @can_take(demands)
  claim if fails problem { @has_bad_demand(demands, problem) }

  for index, demand in demands {
    if not (@has_node(demand.from) and @has_node(demand.to)) { fail :bad_demand_end(index) }
    if not is_amount(demand.amount) { fail :bad_amount(index) }
  }
}

// The ways out of each node.
internal fn Network.exits(self) -> List<List<Exit>> {
  claim @has_exits(result)

  var exits = List.filled(@node_count, List<Exit>())
  for index, link in @links {
    if @is_open[index] {
      exits[link.from].push(Exit { link: u32(index), to: u32(link.to) })
    }
  }

  exits
}

// Whether `exits` lists exactly the open links, each under the node that it leaves.
internal spec fn Network.has_exits(self, exits: [List<Exit>]) -> Bool {
  exits.size == @node_count
    and (every node, ways in exits {
      every exit in ways { @leads(exit.link, node, exit.to) }
    })
    and every index, link in @links {
      if @is_open[index] {
        exits[link.from].has(Exit { link: u32(index), to: u32(link.to) })
      }
    }
}

// Whether this is an open link from one node to the other.
pub spec fn Network.leads(self, link: Int, from: Int, to: Int) -> Bool {
  0 <= link < @links.size and @is_open[link] and @links[link].from == from and @links[link].to == to
}

// Whether these are open links that lead, end to end, from one node to the other.
pub spec fn Network.is_path(self, path: [u32], from: Int, to: Int) -> Bool {
  claim if result { are_below(path, @links.size) }

  last = path.last() else return from == to
  last < @links.size
    and @is_open[last]
    and @links[last].to == to
    and @is_path(path[..path.size - 1], from, @links[last].from)
}

pub spec fn are_below(links: [u32], link_count: Int) -> Bool {
  every link in links { link < link_count }
}
