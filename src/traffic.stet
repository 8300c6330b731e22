// Each link's load, and what it costs at that load.

must not panic

import ./classes { Class }
import ./costs { ClassCosts }
import ./curves { Cost, Goal, is_amount, is_positive }
import ./gaps { costs_at }
import ./moderation {
  are_within, is_bounded, is_due_to_curves, is_small, less_is_small, max_amount, max_cost, max_load,
}
import ./networks { Demand, Link, Network }
import ./pricing { Pricing }
import ./problems { Problem }
import ./routes { Route, have_same_paths, stay_below }

// A link's load, and its cost at that load.
internal data LinkState { link: u32, load: F64, cost: Cost }

internal spec fn LinkState.is_bounded(self, links: [Link]) -> Bool {
  @link < links.size
    and 0.0 <= @load <= max_load
    and if is_bounded(links[@link].curve) { 0.0 <= @cost.value <= max_cost }
}

// The state of every link under one goal.
internal type Traffic {
  pub readonly links: [Link],
  pub readonly classes: [Class],
  pub readonly pricing: Pricing,
  pub readonly loads: List<F64>,
  // What each link costs before any toll.
  pub readonly costs: List<F64>,
  pub readonly slopes: List<F64>,
  // For each class, what its tolls add to those costs.
  tolls: List<List<F64>>,
}
  claim @loads.size == @links.size and @costs.size == @links.size and @slopes.size == @links.size
  claim @tolls.size == @classes.size and every class in @classes { is_positive(class.weight) }
  claim every class, tolls in @tolls {
    @classes[class].has_toll_costs(tolls, @pricing.goal, @links.size)
  }
  claim every method {
    identical(@links, old @links) and identical(@classes, old @classes)
  }

internal spec fn Traffic.is_on(self, network: Network) -> Bool {
  identical(@links, network.links) and identical(@classes, network.classes)
}

// No load is huge, and the cost of a link whose curve is bounded neither is nor can become so.
internal spec fn Traffic.is_bounded(self) -> Bool {
  @pricing.keeps_bounds(@links) and are_within(@loads, max_load) and every index, link in @links {
    if is_bounded(link.curve) { 0.0 <= @costs[index] <= max_cost }
  }
}

internal fn Traffic.new(
  links: [Link],
  classes: [Class],
  goal: Goal,
  take loads: List<F64>,
) -> Traffic fails Problem {
  proved require loads.size == links.size
  proved require every class in classes {
    is_positive(class.weight) and class.has_links_below(links.size)
  }

  claim if are_within(loads, max_load) and succeeds { result.is_bounded() }
  claim if are_within(loads, max_load) and fails problem { is_due_to_curves(problem, links) }
  claim if fails problem { problem.is_numeric(links.size) }
  claim if succeeds {
    identical(result.links, links)
      and identical(result.classes, classes)
      and identical(result.costs, costs_at(links, goal, loads))
  }

  var costs = List<F64>(), slopes = List<F64>()
  for index, link in links {
    cost = link.curve.cost(goal, loads[index])
    if not (cost.value.is_finite() and link.curve.behaves_at(loads[index])) {
      fail :bad_delay(index)
    }

    costs.push(cost.value)
    slopes.push(cost.slope)
  }

  tolls = classes.map(class => class.toll_costs(goal, links.size))
  Traffic { links, classes, pricing: Pricing(goal), loads, costs, slopes, tolls }
}

// A shift can take a custom curve to a load where it's negative, and a search would then never end.
internal fn Traffic.check_costs(self) fails Problem {
  claim if @is_bounded() and fails problem { is_due_to_curves(problem, @links) }
  claim if fails problem { problem.is_numeric(@links.size) }
  claim if succeeds {
    every cost in @costs { is_amount(cost) }
  }

  if @costs.find_where(cost => not is_amount(cost)) is some(link) { fail :bad_delay(link) }
}

internal fn Traffic.costs_for(self, class: Int) -> ClassCosts {
  proved require 0 <= class < @classes.size
  claim result.base.size == @links.size
  claim result.tolls.is_empty() or result.tolls.size == @links.size
  claim identical(result.all(), @classes[class].costs(@pricing.goal, @costs))

  ClassCosts { base: @costs, tolls: @tolls[class] }
}

// What a link would cost at another load, before any toll.
internal inline fn Traffic.cost_at(self, link: Int, load: F64) -> Cost {
  proved require 0 <= link < @links.size

  @pricing.cost_of(@links, link, load)
}

// The state that a link would have at another load.
internal inline fn Traffic.state_at(self, link: u32, load: F64) -> LinkState {
  proved require link < @links.size
  claim result.link == link
  claim if @is_bounded() and 0.0 <= load <= max_load { result.is_bounded(@links) }

  LinkState { link, load, cost: @cost_at(link, load) }
}

internal fn Traffic.set(edit self, state: LinkState) {
  proved require state.link < @links.size
  claim if (old self).is_bounded() and state.is_bounded(@links) { @is_bounded() }

  @loads[state.link] = state.load
  @costs[state.link] = state.cost.value
  @slopes[state.link] = state.cost.slope
}

// Works out every link's cost again, by another pricing.
internal fn Traffic.reprice(edit self, take pricing: Pricing) {
  proved require pricing.goal == @pricing.goal

  @pricing = pricing
  for link in 0..@links.size {
    cost = @cost_at(link, @loads[link])
    (@costs[link], @slopes[link]) = (cost.value, cost.slope)
  }
}

// Changes the flows of one demand's routes by this much each.
internal fn Traffic.adjust(edit self, edit routes: [Route], changes: [F64], demand: Demand) {
  proved require 0 <= demand.class < @classes.size
  proved require stay_below(routes, @links.size) and changes.size == routes.size
  claim have_same_paths(routes, old routes)
  claim if (old self).is_bounded() and is_small(demand.amount, demand.weight_in(@classes)) {
    @is_bounded()
  }

  weight = @classes[demand.class].weight
  for index, change in changes {
    if not (change.abs() > 0.0) { continue }

    // Rounding can make a change a hair more than the whole amount.
    step = min(change.abs(), demand.amount)
    routes[index].flow += if change > 0.0 { step } else { -step }
    load = step * weight
    proof less_is_small(step, demand.amount, weight)
    for link in routes[index].links {
      new_load = if change > 0.0 { more(@loads[link], load) } else { less(@loads[link], load) }
      @set(@state_at(link, new_load))
    }
  }
}

// A running load has rounding errors, so taking off its last route can leave a hair below zero.
internal fn less(load: F64, step: F64) -> F64 {
  claim if 0.0 <= load <= max_load and 0.0 <= step <= max_amount { 0.0 <= result <= max_load }

  max(load - step, 0.0)
}

internal fn more(load: F64, step: F64) -> F64 {
  claim if 0.0 <= load <= max_load and 0.0 <= step <= max_amount { 0.0 <= result <= max_load }

  load + step
}
