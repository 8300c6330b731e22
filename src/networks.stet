// The links, the demands on them, and what counts as a path.

import ./classes { Class }
import ./curves { Curve, is_amount, is_positive }
import ./problems { Problem }

// Routes take most of the memory, so they hold their links' numbers as u32s.
const max_count = 0xffff_ffff

// A one-way link. A two-way road is two links.
pub data Link { from: Int, to: Int, curve: Curve }

// An amount of one class's flow that has to get from one node to another.
pub data Demand { from: Int, to: Int, amount: F64, class: Int = 0 }

// A way out of a node, by an open link.
internal data Exit { link: u32, to: u32 }

// Where one class may go: whether it may use each link, and pass through each node. `exits` lists
// the allowed links by the node that they leave.
internal data RoadMap { is_allowed: List<Bool>, is_through: List<Bool>, exits: List<List<Exit>> }

// Nodes are numbered from 0. A link's number is its index in `links`, and a class's in `classes`.
pub type Network {
  pub readonly node_count: Size,
  pub readonly links: List<Link>,
  pub readonly is_open: List<Bool>,
  pub readonly classes: List<Class>,
}
  claim @node_count <= max_count and @links.size <= max_count and @is_open.size == @links.size
  claim every link in @links { 0 <= link.from < @node_count and 0 <= link.to < @node_count }
  claim every class in @classes { class.is_valid(@node_count, @links.size) }

// Parallel links, loops and nodes with no links are all allowed.
pub fn Network.new(node_count: Int, take links: List<Link>) -> Network fails Problem {
  claim succeeds
    == (0 <= node_count <= max_count and links.size <= max_count and every link in links {
      0 <= link.from < node_count and 0 <= link.to < node_count and link.curve.is_valid()
    })

  claim if succeeds {
    result.node_count == node_count
      and identical(result.links, old links)
      and result.is_open.all(is_open => is_open)
      and identical(result.classes, [Class {}])
  }

  claim if fails problem { is_fault_of(problem, node_count, old links) }

  if not (0 <= node_count <= max_count) or links.size > max_count { fail :bad_size }
  for index, link in links {
    if not (0 <= link.from < node_count and 0 <= link.to < node_count) { fail :bad_link_end(index) }
    if not link.curve.is_valid() { fail :bad_curve(index) }
  }

  is_open = List.filled(links.size, true)
  Network { node_count, links, is_open, classes: [Class {}] }
}

// Whether the problem is a real fault in this size, or in the link that it names.
pub spec fn is_fault_of(problem: Problem, node_count: Int, links: [Link]) -> Bool {
  match problem {
    :bad_size => not (0 <= node_count <= max_count and links.size <= max_count)
    :bad_link_end(index) => links.get(index) is some(link)
      and not (0 <= link.from < node_count and 0 <= link.to < node_count)
    :bad_curve(index) => links.get(index) is some(link) and not link.curve.is_valid()
    else => false
  }
}

// The same network with these links closed. Every link keeps its number.
pub fn Network.without(self, closed: [Int]) -> Network fails Problem {
  claim fails == closed.any(link => not (0 <= link < @links.size))
  claim if fails problem { @lacks_link(closed, problem) }
  claim if succeeds {
    result.node_count == @node_count
      and identical(result.links, @links)
      and identical(result.classes, @classes)
      and every link in 0..@links.size {
        result.is_open[link] == (@is_open[link] and not closed.has(link))
      }
  }

  var is_open = copy @is_open
  for link in closed {
    if not (0 <= link < @links.size) { fail :no_such_link(link) }
    is_open[link] = false
  }

  Network { ..self, is_open }
}

// Whether the problem names one of these links, which really isn't in the network.
pub spec fn Network.lacks_link(self, links: [Int], problem: Problem) -> Bool {
  problem is :no_such_link(link) and links.has(link) and not (0 <= link < @links.size)
}

// The same network with these classes, in place of those that it has.
pub fn Network.with_classes(self, classes: [Class]) -> Network fails Problem {
  claim succeeds
    == (not classes.is_empty()
      and every class in classes { class.is_valid(@node_count, @links.size) })

  claim if fails problem { @has_bad_class(classes, problem) }
  claim if succeeds {
    result.node_count == @node_count
      and identical(result.links, @links)
      and result.is_open == @is_open
      and identical(result.classes, classes)
  }

  if classes.is_empty() { fail :no_classes }
  for index, class in classes {
    if not is_positive(class.weight) { fail :bad_weight(index) }
    if not is_positive(class.value_of_time) { fail :bad_value_of_time(index) }
    if not class.has_links_below(@links.size) { fail :bad_class_link(index) }
    if not class.has_nodes_below(@node_count) { fail :bad_class_node(index) }
    if not class.has_valid_prices() { fail :bad_toll(index) }
    if class.repeats_a_toll() { fail :repeated_toll(index) }
  }

  Network { ..self, classes }
}

// Whether the problem is a real fault in this list, or in the class that it names.
pub spec fn Network.has_bad_class(self, classes: [Class], problem: Problem) -> Bool {
  match problem {
    :no_classes => classes.is_empty()
    :bad_weight(index) => classes.get(index) is some(class) and not is_positive(class.weight)
    :bad_value_of_time(index) =>
      classes.get(index) is some(class) and not is_positive(class.value_of_time)
    :bad_class_link(index) =>
      classes.get(index) is some(class) and not class.has_links_below(@links.size)
    :bad_class_node(index) =>
      classes.get(index) is some(class) and not class.has_nodes_below(@node_count)
    :bad_toll(index) => classes.get(index) is some(class) and not class.has_valid_prices()
    :repeated_toll(index) => classes.get(index) is some(class) and not class.has_one_toll_per_link()
    else => false
  }
}

internal fn Network.has_node(self, node: Int) -> Bool { 0 <= node < @node_count }

internal fn Network.has_class(self, class: Int) -> Bool { 0 <= class < @classes.size }

pub spec fn Network.can_take(self, demands: [Demand]) -> Bool {
  every demand in demands {
    @has_node(demand.from)
      and @has_node(demand.to)
      and is_amount(demand.amount)
      and @has_class(demand.class)
  }
}

pub spec fn have_classes(demands: [Demand], classes: [Class]) -> Bool {
  every demand in demands { 0 <= demand.class < classes.size }
}

// The load that one unit of its flow puts on a link.
pub spec fn Demand.weight_in(self, classes: [Class]) -> F64 {
  if 0 <= @class < classes.size { classes[@class].weight } else { 1.0 }
}

// Whether the problem names a demand that really has that fault.
pub spec fn Network.has_bad_demand(self, demands: [Demand], problem: Problem) -> Bool {
  match problem {
    :bad_demand_end(index) =>
      demands.get(index) is some(demand) and not (@has_node(demand.from) and @has_node(demand.to))
    :bad_amount(index) => demands.get(index) is some(demand) and not is_amount(demand.amount)
    :bad_demand_class(index) => demands.get(index) is some(demand) and not @has_class(demand.class)
    else => false
  }
}

internal fn Network.check_demands(self, demands: [Demand]) fails Problem {
  claim succeeds == @can_take(demands)
  claim if fails problem { @has_bad_demand(demands, problem) }

  for index, demand in demands {
    if not (@has_node(demand.from) and @has_node(demand.to)) { fail :bad_demand_end(index) }
    if not is_amount(demand.amount) { fail :bad_amount(index) }
    if not @has_class(demand.class) { fail :bad_demand_class(index) }
  }
}

internal fn Network.road_maps(self) -> List<RoadMap> {
  claim @has_maps(result)

  List.filled_by(@classes.size, class => @road_map(class))
}

internal fn Network.road_map(self, class: Int) -> RoadMap {
  proved require @has_class(class)
  claim @has_map(result, class)

  is_unbarred = all_except(@classes[class].barred_links, @links.size)
  is_allowed = List.filled_by(@links.size, link => @is_open[link] and is_unbarred[link])
  var exits = List.filled(@node_count, List<Exit>())
  for index, link in @links {
    if is_allowed[index] {
      exits[link.from].push(Exit { link: u32(index), to: u32(link.to) })
    }
  }

  is_through = all_except(@classes[class].no_through_nodes, @node_count)
  RoadMap { is_allowed, is_through, exits }
}

// Whether the demand may take these links, which can be any numbers at all.
internal fn Network.permits(self, map: RoadMap, path: [u32], demand: Demand) -> Bool {
  proved require @has_map(map, demand.class)
  claim result == @is_path_for(path, demand.from, demand.to, demand.class)

  var node = demand.to
  for at, link in reverse path {
    // The links from `at` on are fine, so the rest have to lead to where those begin.
    invariant @is_path_for(path, demand.from, demand.to, demand.class)
      == @is_path_for(path[..at], demand.from, node, demand.class)

    if not (link < @links.size and map.is_allowed[link] and @links[link].to == node) {
      return false
    }

    node = @links[link].from
    if at > 0 and not map.is_through[node] { return false }
  }

  node == demand.from
}

// For each number below `count`, whether it's missing from the list.
fn all_except(listed: [Int], count: Size) -> List<Bool> {
  proved require listed.all(number => 0 <= number < count)
  claim result.size == count
    and every number, missing in result { missing == not listed.has(number) }

  var is_missing = List.filled(count, true)
  for number in listed { is_missing[number] = false }
  is_missing
}

// Whether a path from the origin may go on from this node.
internal fn RoadMap.can_leave(self, node: Int, origin: Int) -> Bool {
  proved require 0 <= node < @is_through.size

  node == origin or @is_through[node]
}

internal spec fn Network.has_maps(self, maps: [RoadMap]) -> Bool {
  maps.size == @classes.size and every class, map in maps { @has_map(map, class) }
}

// Whether the map marks exactly the links that the class may use and the nodes that it may pass
// through, and lists just those links, each under the node that it leaves.
internal spec fn Network.has_map(self, map: RoadMap, class: Int) -> Bool {
  map.exits.size == @node_count
    and map.is_allowed.size == @links.size
    and (every link, is_allowed in map.is_allowed { is_allowed == @allows(link, class) })
    and map.is_through.size == @node_count
    and (every node, is_through in map.is_through { is_through == @lets_through(node, class) })
    and (every node, ways in map.exits {
      every exit in ways {
        @leads(exit.link, node, exit.to) and @allows(exit.link, class)
      }
    })
    and every index, link in @links {
      if @allows(index, class) {
        map.exits[link.from].has(Exit { link: u32(index), to: u32(link.to) })
      }
    }
}

// Whether this is an open link from one node to the other.
pub spec fn Network.leads(self, link: Int, from: Int, to: Int) -> Bool {
  0 <= link < @links.size and @is_open[link] and @links[link].from == from and @links[link].to == to
}

// Whether this link is open, and isn't barred to the class.
pub spec fn Network.allows(self, link: Int, class: Int) -> Bool {
  0 <= link < @links.size
    and @is_open[link]
    and 0 <= class < @classes.size
    and not @classes[class].barred_links.has(link)
}

pub spec fn Network.lets_through(self, node: Int, class: Int) -> Bool {
  0 <= class < @classes.size and not @classes[class].no_through_nodes.has(node)
}

// Whether these links lead, end to end, from one node to the other, by a way that the class may go.
pub spec fn Network.is_path_for(self, path: [u32], from: Int, to: Int, class: Int) -> Bool {
  claim if result { are_below(path, @links.size) }

  last = path.last() else return from == to
  @allows(last, class)
    and @links[last].to == to
    and (path.size == 1 or @lets_through(@links[last].from, class))
    and @is_path_for(path[..path.size - 1], from, @links[last].from, class)
}

// The same, for the claims of a caller that uses no classes.
pub spec fn Network.is_path(self, path: [u32], from: Int, to: Int) -> Bool {
  @is_path_for(path, from, to, 0)
}

pub spec fn are_below(links: [u32], link_count: Int) -> Bool {
  every link in links { link < link_count }
}
