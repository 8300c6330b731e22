// What follows from the calls' claims, in a user's terms.

import ./wardrop { Assignment, Class, Curve, Demand, Goal, Network, Options }
import ./src/gaps {
  class_costs_at, costs_at, gap_hides_nothing, no_demand_saves_over, no_switch_saves_over,
  own_gap_of, worst_gap_hides_nothing,
}
import ./src/moderation {
  are_small, has_no_free_path, have_small_tolls, is_bounded, is_bounded_at, is_costly, is_costly_at,
  max_load, min_load, product_grows, sum_grows,
}
import ./src/reach { Path }

// Whether the demand may take this path, said link by link. This doesn't rest on how the package
// defines a path.
pub spec fn may_take(network: Network, demand: Demand, path: [u32]) -> Bool {
  class = network.classes.get(demand.class) else return false
  (every link in path {
    link < network.links.size and network.is_open[link] and not class.barred_links.has(link)
  })
    and (every at, link in path {
      node = network.links[link].from
      if at == 0 {
        node == demand.from
      } else {
        node == network.links[path[at - 1]].to and not class.no_through_nodes.has(node)
      }
    })
    and demand.to == if path.last() is some(last) { network.links[last].to } else { demand.from }
}

// Converged or not, no route uses a link that's barred to its class, or passes through one of its
// no-through nodes.
pub proof fn routes_keep_to_their_class(
  found: Assignment,
  network: Network,
  demands: [Demand],
  goal: Goal,
  options: Options,
) {
  require found.is_sound(network, demands, goal, options)
  claim every index, demand in demands {
    every route in found.routes[index] { may_take(network, demand, route.links) }
  } by {
    paths_agree(network, demand, route.links)
  }
}

// A demand is unserved exactly when there's no path that it may take.
pub proof fn unserved_have_no_way(
  found: Assignment,
  network: Network,
  demands: [Demand],
  goal: Goal,
  options: Options,
) {
  require found.is_sound(network, demands, goal, options)
  claim every index, demand in demands {
    found.unserved.has(index) == not any path: Path { may_take(network, demand, path.links) }
  } by {
    prove every path: Path {
      may_take(network, demand, path.links)
        == network.is_path_for(path.links, demand.from, demand.to, demand.class)
    } by {
      paths_agree(network, demand, path.links)
    }
  }
}

proof fn paths_agree(network: Network, demand: Demand, path: [u32]) {
  require 0 <= demand.class < network.classes.size
  claim may_take(network, demand, path)
    == network.is_path_for(path, demand.from, demand.to, demand.class)

  if path.last() is some(last) and last < network.links.size {
    paths_agree(network, Demand { ..demand, to: network.links[last].from }, path[..path.size - 1])
  }
}

// With the class that a network begins with, every open link and node may be used, a flow is its
// own load, the costs have no tolls, and the limits on weights and tolls ask nothing more.
pub proof fn default_class_changes_nothing(
  network: Network,
  demands: [Demand],
  goal: Goal,
  loads: [F64],
) {
  require identical(network.classes, [Class {}]),
    network.can_take(demands),
    loads.size == network.links.size
  claim every link, is_open in network.is_open { network.allows(link, 0) == is_open }
  claim every node: Int { network.lets_through(node, 0) }
  claim every demand in demands {
    demand.weight_in(network.classes) == 1.0
      and identical(
        class_costs_at(network, goal, loads).of(demand),
        costs_at(network.links, goal, loads),
      )
  }

  claim have_small_tolls(network.classes)
  claim are_small(demands, network.classes) == every demand in demands { demand.amount <= 1e12 }
}

// In an answer that converged, no route's flow could save more than the tolerance, as a share of
// all the cost, by taking any other path. This doesn't rest on how the gap is defined.
pub proof fn converged_leaves_little_to_gain(
  found: Assignment,
  network: Network,
  demands: [Demand],
  goal: Goal,
  options: Options,
) {
  spec costs = class_costs_at(network, goal, found.loads)

  require found.is_sound(network, demands, goal, options)

  claim 0.0 <= found.gap <= 1.0
  claim if found.is_converged {
    no_switch_saves_over(options.tolerance, network, demands, found.routes, costs)
  }

  gap_hides_nothing(found.gap, network, demands, found.routes, costs)
}

// Nor could it save more than the demand tolerance, as a share of what its own demand pays, however
// much the others pay.
pub proof fn converged_leaves_no_demand_behind(
  found: Assignment,
  network: Network,
  demands: [Demand],
  goal: Goal,
  options: Options,
) {
  spec costs = class_costs_at(network, goal, found.loads)

  require found.is_sound(network, demands, goal, options)

  claim 0.0 <= found.worst_gap <= 1.0
  claim every index in 0..demands.size {
    0.0 <= own_gap_of(network, demands, found.routes, costs, index) <= found.worst_gap
  }

  claim if found.is_converged {
    no_demand_saves_over(options.demand_tolerance, network, demands, found.routes, costs)
  }

  worst_gap_hides_nothing(found.gap, found.worst_gap, network, demands, found.routes, costs)
}

// The rest show that ordinary networks are moderate, and so are never refused.

pub proof fn costly_links_leave_no_free_path(network: Network, demand: Demand) {
  require demand.from != demand.to, every link in network.links { is_costly(link.curve) }
  claim has_no_free_path(network, demand)
}

pub proof fn lines_are_moderate(free_delay: F64, slope: F64) {
  spec curve = Curve.linear(free_delay, slope)

  require 0.0 <= free_delay <= 1e12, 0.0 <= slope <= 1e12

  claim curve.is_valid(), is_bounded(curve)
  claim if free_delay >= 1e-12 or slope >= 1e-12 { is_costly(curve) }

  prove every load: F64 {
    if 0.0 <= load <= max_load { is_bounded_at(curve, load) }
  } by {
    unfold Curve.linear
    prove 0.0 <= free_delay + 1.0 * (slope * load) <= 1e43
    prove 0.0 <= free_delay + 2.0 * (slope * load) <= 1e43
  }

  prove every load: F64 {
    if min_load <= load <= max_load and (free_delay >= 1e-12 or slope >= 1e-12) {
      is_costly_at(curve, load)
    }
  } by {
    prove free_delay + 1.0 * (slope * load) >= 1e-43
    prove free_delay + 2.0 * (slope * load) >= 1e-43
  }

  unfold is_costly(curve)
}

pub proof fn constants_are_lines(delay: F64) {
  claim identical(Curve.constant(delay), Curve.linear(delay, 0.0))
}

pub proof fn queues_are_moderate(latency: F64, capacity: F64, knee: F64) {
  spec curve = Curve.queue(latency, capacity, knee)

  require 0.0 <= latency <= 1e12, 1e-12 <= capacity <= 1e12, 0.0 <= knee <= 0.99

  claim curve.is_valid(), is_bounded(curve), is_costly(curve)

  prove knee * capacity <= 0.99 * capacity
  prove capacity - 0.99 * capacity >= 5e-15
  prove every load: F64 {
    if 0.0 <= load <= max_load { is_bounded_at(curve, load) and is_costly_at(curve, load) }
  } by {
    curved_load = min(load, knee * capacity)
    prove 0.0 <= curved_load <= 0.99 * capacity
    prove 5e-15 <= capacity - curved_load <= 1e12
    prove 0.0 <= load - curved_load <= max_load
    wait = 1.0 / (capacity - curved_load)
    prove 1e-13 <= wait <= 3e14
    prove 0.0 <= wait * wait <= 1e29
    delay = latency + wait + wait * wait * (load - curved_load)
    prove 1e-14 <= delay <= 2e58
    prove 1e-15 <= delay + load * (wait * wait) <= 4e58
  }

  unfold is_costly(curve)
}

pub proof fn roads_are_moderate(free_delay: F64, capacity: F64, alpha: F64) {
  spec curve = Curve.bpr(free_delay, capacity, alpha)

  require 0.0 <= free_delay <= 1e12, 1e-12 <= capacity <= 1e12, 0.0 <= alpha <= 1e12

  claim curve.is_valid(), is_bounded(curve)
  claim if free_delay >= 1e-12 { is_costly(curve) }

  prove every load: F64 {
    if 0.0 <= load <= max_load {
      is_bounded_at(curve, load) and if free_delay >= 1e-12 { is_costly_at(curve, load) }
    }
  } by {
    quartic_is_bounded(free_delay, free_delay * alpha * 1.0, load / capacity)
    quartic_is_bounded(free_delay, free_delay * alpha * 5.0, load / capacity)
  }
}

proof fn quartic_is_bounded(base: F64, scale: F64, ratio: F64) {
  require 0.0 <= base <= 1e12, 0.0 <= scale <= 1e25, 0.0 <= ratio <= 1e42
  claim base <= base + scale * (ratio * ratio * ratio) * ratio <= 1e200

  // Each factor in turn raises the limit.
  product_grows(ratio, ratio, 1e42, 1e42)
  product_grows(ratio * ratio, ratio, 1e85, 1e42)  // The cube.
  product_grows(scale, ratio * ratio * ratio, 1e25, 1e128)
  product_grows(scale * (ratio * ratio * ratio), ratio, 1e154, 1e42)  // The fourth power.
  sum_grows(base, scale * (ratio * ratio * ratio) * ratio, 1e12, 1e197)
}
