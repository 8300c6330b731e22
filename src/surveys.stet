// Compares the routes in use with the cheapest paths at the current costs. That measures the gaps,
// and finds the routes to try next.

must not panic

import parallel
import ./costs { ClassCosts }
import ./gaps {
  Costs, Tally, has_least, is_worst_gap, least_for, magnification, own_gap_of, own_tally,
  scaled_tally, senders_are_grouped, senders_by_class, senders_by_origin, tally_of, tally_of_group,
  tally_of_groups, with_tolls,
}
import ./moderation { are_within, have_small_tolls, least_is_finite, max_cost, tolls_only_add }
import ./networks { Demand, Network, RoadMap }
import ./problems { Problem }
import ./reach { marks_served }
import ./routes { Route, are_routes, sends, serves, stay_below }
import ./shortest { Tree, is_the_least }
import ./traffic { Traffic }

// What stays the same from one survey to the next.
internal type Surveyor {
  pub readonly network: read Network,
  // For each class, where it may go.
  maps: List<RoadMap>,
  pub readonly demands: [Demand],
  pub readonly groups: List<DemandGroup>,
}
  claim @network.has_maps(@maps)
  claim members_of(@groups) == senders_by_origin(@network, @demands, @network.node_count)
  claim every demand in @demands { @network.has_node(demand.to) }
  claim every group in @groups { group.fits(@network, @demands) }
  claim every index, demand in @demands {
    if sends(@network, demand) {
      any group in @groups { group.demands.has(index) }
    }
  }

// One class's demands from one origin that have flow to send and a path to send it on. They all
// share one search.
internal data DemandGroup { origin: Int, class: Int, demands: List<Int> }

internal spec fn DemandGroup.fits(self, network: Network, demands: [Demand]) -> Bool {
  network.has_node(@origin) and network.has_class(@class) and every index in @demands {
    0 <= index < demands.size
      and demands[index].from == @origin
      and demands[index].class == @class
      and sends(network, demands[index])
  }
}

spec fn members_of(groups: [DemandGroup]) -> [List<Int>] { groups.map(group => group.demands) }

// A path that's cheaper than every route that its demand has.
internal data Shortcut { demand: Int, links: List<u32> }

internal spec fn Shortcut.fits(self, network: Network, demands: [Demand]) -> Bool {
  0 <= @demand < demands.size
    and sends(network, demands[@demand])
    and serves(network, @links, demands[@demand])
}

internal data Survey {
  // What all the flow pays, by weight, and how much of that it would save on the cheapest paths.
  cost: F64 = 0.0,
  excess: F64 = 0.0,
  // Whether any route is dearer than it need be. Tiny products round to 0, so `excess` may not say.
  has_detour: Bool = false,
  unweighted_cost: F64 = 0.0,
  // The largest of the demands' own gaps.
  worst_gap: F64 = 0.0,
  shortcuts: List<Shortcut> = [],
}

internal spec fn Survey.tally(self) -> Tally {
  Tally { cost: @cost, excess: @excess, has_detour: @has_detour, unweighted_cost: @unweighted_cost }
}

// Each of these demands has a route already, or is offered one.
internal spec fn Survey.leaves_none_out(self, demands: [Int], routes: [List<Route>]) -> Bool {
  every demand in demands {
    0 <= demand < routes.size
      and (not routes[demand].is_empty()
        or any shortcut in @shortcuts { shortcut.demand == demand })
  }
}

// Whether this is the largest of the chosen demands' own gaps, or 0 if none is larger.
spec fn Surveyor.is_worst_of(
  self,
  worst: F64,
  chosen: [Int],
  routes: [List<Route>],
  costs: Costs,
) -> Bool {
  not (worst < 0.0)
    and (every index in chosen {
      not (own_gap_of(@network, @demands, routes, costs, index) > worst)
    })
    and (worst == 0.0 or any index in chosen {
      identical(own_gap_of(@network, @demands, routes, costs, index), worst)
    })
}

internal fn Surveyor.new(
  network: Network,
  take maps: List<RoadMap>,
  demands: [Demand],
  is_served: [Bool],
) -> Surveyor {
  proved require network.has_maps(maps) and network.can_take(demands)
  proved require marks_served(is_served, network, demands)
  claim identical(result.network, network) and identical(result.demands, demands)

  var groups = List<DemandGroup>()
  for node, leaving in reach.by_origin(network.node_count, demands) {
    invariant members_of(groups) == senders_by_origin(network, demands, node)
    invariant every group in groups { group.fits(network, demands) }

    sending = leaving.filter(demand => is_served[demand] and demands[demand].amount > 0.0)
    prove sending == leaving.filter(index => sends(network, demands[index]))
    for class in 0..network.classes.size {
      invariant members_of(groups)
        == senders_by_origin(network, demands, node)
          + senders_by_class(network, demands, node, class)
      invariant every group in groups { group.fits(network, demands) }

      members = sending.filter(demand => demands[demand].class == class)
      if not members.is_empty() {
        groups.push(DemandGroup { origin: node, class, demands: members })
      }
    }
  }

  proof senders_are_grouped(network, demands, network.node_count)
  Surveyor { network, maps, demands, groups }
}

// The groups are searched side by side, but added up in order, so the answer is the same on any
// number of cores.
internal fn Surveyor.survey(
  self,
  groups: [DemandGroup],
  routes: [List<Route>],
  traffic: Traffic,
) -> Survey fails Problem {
  spec costs = with_tolls(@network, traffic.pricing.goal, traffic.costs)

  proved require every group in groups { group.fits(@network, @demands) }
  proved require traffic.is_on(@network) and every cost in traffic.costs { cost >= 0.0 }
  proved require are_routes(@network, @demands, routes)
  claim if fails {
    fails :out_of_range
      and not (are_within(traffic.costs, max_cost) and have_small_tolls(@network.classes))
  }

  claim if succeeds {
    every shortcut in result.shortcuts { shortcut.fits(@network, @demands) }
  }

  claim if succeeds {
    every group in groups { result.leaves_none_out(group.demands, routes) }
  }

  claim if succeeds and groups == @groups {
    identical(result.tally(), tally_of(@network, @demands, routes, costs))
      and is_worst_gap(result.worst_gap, @network, @demands, routes, costs)
  }

  claim if succeeds {
    every group in groups {
      every demand in group.demands { has_least(@network, costs, @demands[demand]) }
    }
  }

  parts = parallel.map(groups, group => @survey_from(group, routes, traffic))
  var whole = Survey {}
  for done, part in take parts {
    invariant identical(
      whole.tally(),
      tally_of_groups(@network, @demands, routes, costs, members_of(groups)[..done]),
    )

    invariant every group in groups[..done] { whole.leaves_none_out(group.demands, routes) }
    invariant not (whole.worst_gap < 0.0)
    invariant every group in groups[..done] {
      every index in group.demands {
        not (own_gap_of(@network, @demands, routes, costs, index) > whole.worst_gap)
      }
    }

    invariant whole.worst_gap == 0.0 or any index in 0..@demands.size {
      identical(own_gap_of(@network, @demands, routes, costs, index), whole.worst_gap)
    }

    whole.cost += part.cost
    whole.excess += part.excess
    whole.has_detour = whole.has_detour or part.has_detour
    whole.unweighted_cost += part.unweighted_cost
    whole.worst_gap = max(whole.worst_gap, part.worst_gap)
    whole.shortcuts.append(part.shortcuts)
  }

  whole
}

fn Surveyor.survey_from(self, group: DemandGroup, routes: [List<Route>], traffic: Traffic) -> Survey
    fails Problem {
  spec costs = with_tolls(@network, traffic.pricing.goal, traffic.costs)

  proved require group.fits(@network, @demands)
  proved require traffic.is_on(@network) and every cost in traffic.costs { cost >= 0.0 }
  proved require are_routes(@network, @demands, routes)
  claim if fails {
    fails :out_of_range
      and not (are_within(traffic.costs, max_cost) and have_small_tolls(@network.classes))
  }

  claim if succeeds {
    every shortcut in result.shortcuts { shortcut.fits(@network, @demands) }
  }

  claim if succeeds { result.leaves_none_out(group.demands, routes) }

  claim if succeeds {
    identical(result.tally(), tally_of_group(@network, @demands, routes, costs, group.demands))
  }

  claim if succeeds {
    every demand in group.demands { has_least(@network, costs, @demands[demand]) }
  }

  claim if succeeds { @is_worst_of(result.worst_gap, group.demands, routes, costs) }

  own_costs = traffic.costs_for(group.class)
  proof tolls_only_add(@network, traffic.pricing.goal, traffic.costs)
  prove identical(own_costs.all(), costs.by_class[group.class])
  tree = Tree(
    @network,
    group.class,
    @maps[group.class],
    own_costs,
    group.origin,
    group.demands.map(demand => @demands[demand].to),
  )
  weight = @network.classes[group.class].weight
  var survey = Survey {}
  for done, demand in group.demands {
    invariant identical(
      survey.tally(),
      tally_of_group(@network, @demands, routes, costs, group.demands[..done]),
    )

    invariant @is_worst_of(survey.worst_gap, group.demands[..done], routes, costs)

    // Without this, the proof needs a much longer search.
    invariant every earlier in group.demands[..done] {
      has_least(@network, costs, @demands[earlier])
    }

    target = @demands[demand].to
    least = tree.cost_to(target)
    proof least_is_finite(@network, own_costs.all(), group.origin, target, group.class, least)
    if not least.is_finite() { fail :out_of_range }
    proof is_the_least(
      @network,
      own_costs.all(),
      group.origin,
      target,
      group.class,
      tree.path(target),
    )

    // The search went by this demand's own costs and rules.
    prove identical(least, least_for(@network, costs, @demands[demand]))
      and has_least(@network, costs, @demands[demand])
    survey.worst_gap = max(survey.worst_gap, own_gap(routes[demand], own_costs, least))
    has_cheapest = survey.count(routes[demand], weight, own_costs, least)
    if not has_cheapest {
      survey.shortcuts.push(Shortcut { demand, links: tree.path_to(target) })
    }
  }

  survey
}

// Counts one demand's routes, and returns whether any is as cheap as its cheapest path.
fn Survey.count(edit self, routes: [Route], weight: F64, costs: ClassCosts, least: F64) -> Bool {
  proved require stay_below(routes, costs.base.size)
  claim identical(@tally(), (old self).tally().plus(routes, weight, costs.all(), least))
  claim @shortcuts == old @shortcuts and identical(@worst_gap, old @worst_gap)
  claim if result { not routes.is_empty() }

  var has_cheapest = false
  for route in routes {
    cost = costs.of_path(route.links)
    @cost += route.flow * weight * cost
    @excess += route.flow * weight * (cost - least)
    @unweighted_cost += route.flow * cost
    if cost > least { @has_detour = true } else { has_cheapest = true }
  }

  has_cheapest
}

// The relative gap, from 0 to 1. A total that overflowed or underflowed is refused, since it would
// make any arrangement look converged.
internal fn Survey.gap(self) -> F64 fails Problem {
  claim if succeeds { identical(result, @tally().gap()) }
  claim succeeds == @tally().is_in_range()

  if not (@cost.is_finite() and @unweighted_cost.is_finite()) { fail :out_of_range }
  if not @has_detour { return 0.0 }
  if @cost < F64.smallest_normal() { fail :out_of_range }
  @excess / @cost
}

// The share of what one demand's flow pays that it would save, if all of it paid only `least`.
internal fn own_gap(routes: [Route], costs: ClassCosts, least: F64) -> F64 {
  proved require stay_below(routes, costs.base.size)
  claim identical(result, own_tally(routes, costs.all(), least).gap())

  var own = own_sums(routes, costs, least, 1.0)
  if own.cost < F64.smallest_normal() { own = own_sums(routes, costs, least, magnification) }

  if own.has_detour { own.excess / own.cost } else { 0.0 }
}

// What one demand's flow pays, unweighted, and how much of that it would save on its cheapest path.
data OwnSums { cost: F64 = 0.0, excess: F64 = 0.0, has_detour: Bool = false }

spec fn OwnSums.tally(self) -> Tally {
  Tally { cost: @cost, excess: @excess, has_detour: @has_detour }
}

// The flows and the costs are both multiplied by `scale`.
fn own_sums(routes: [Route], costs: ClassCosts, least: F64, scale: F64) -> OwnSums {
  proved require stay_below(routes, costs.base.size)
  claim identical(result.tally(), scaled_tally(routes, costs.all(), least, scale))

  var sums = OwnSums {}
  for route in routes {
    cost = costs.of_path(route.links)

    // A free route pays nothing, and its flow may be too large to scale.
    if cost == 0.0 { continue }
    sums.cost += (route.flow * scale) * (cost * scale)
    sums.excess += (route.flow * scale) * ((cost - least) * scale)
    if cost > least { sums.has_detour = true }
  }

  sums
}
