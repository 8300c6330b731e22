// Moves a demand's flow from its dearer routes to its cheapest. Each shift is planned first, and
// the traffic changes only when the plan is carried out.

must not panic

import ./costs { sum_over }
import ./moderation { is_small, less_is_small, max_amount, max_load }
import ./networks { Demand, are_below }
import ./routes { Route, have_same_paths, stay_below }
import ./traffic { LinkState, Traffic, less, more }

// A step may turn a route's advantage into a disadvantage of this share of it. Newton's method
// often overshoots a little, and correcting that would cost more than it gains.
const allowed_overshoot = 0.25

// What moving some flow from one path to another would do.
data Plan {
  step: F64 = 0.0,
  // How much cheaper the joining links would still be, before any toll.
  advantage: F64 = 0.0,
  states: List<LinkState> = [],
}

// The scratch space for one shift. It's kept for the next, so that shifts don't allocate.
internal type Shifter {
  pub readonly link_count: Size,
  // The links that the shift takes flow off, and those that it puts flow on, once for each
  // crossing.
  leaving: List<u32> = [],
  joining: List<u32> = [],
  plan: Plan = Plan {},
  // For adding up those links' crossings.
  loads: List<F64>,
  // For comparing two paths. It's all false between shifts.
  is_marked: List<Bool>,
}
  claim @loads.size == @link_count and @is_marked.size == @link_count
  claim are_below(@leaving, @link_count) and are_below(@joining, @link_count)
  claim every state in @plan.states { state.link < @link_count }

spec fn Plan.is_bounded(self, traffic: Traffic) -> Bool {
  every state in @states { state.is_bounded(traffic.links) }
}

internal fn Shifter.new(link_count: Size) -> Shifter {
  claim result.link_count == link_count

  Shifter {
    link_count,
    loads: List.filled(link_count, 0.0),
    is_marked: List.filled(link_count, false),
  }
}

// Shifts flow to the cheapest of one demand's routes. It returns their excess before that, which is
// what their load paid above the cheapest one's cost. If that's `negligible`, nothing moves.
internal fn Shifter.balance(
  edit self,
  edit traffic: Traffic,
  edit routes: [Route],
  demand: Demand,
  negligible: F64,
) -> F64 {
  proved require @link_count == traffic.links.size
  proved require stay_below(routes, traffic.links.size) and 0 <= demand.class < traffic.classes.size
  claim have_same_paths(routes, old routes)
  claim if (old traffic).is_bounded()
      and is_small(demand.amount, demand.weight_in(traffic.classes)) {
    traffic.is_bounded()
  }

  weight = traffic.classes[demand.class].weight
  var cheapest = 0, least = F64.infinity(), load = 0.0, excess = 0.0
  for index, route in routes {
    cost = traffic.costs_for(demand.class).of_path(route.links)
    if cost >= least {
      excess += route.flow * weight * (cost - least)
    } else {
      if load > 0.0 { excess += load * (least - cost) }
      (cheapest, least) = (index, cost)
    }

    load += route.flow * weight
  }

  if excess <= negligible { return excess }
  for index in 0..routes.size {
    // Rounding can leave a route a hair more than the whole amount.
    available = min(routes[index].flow, demand.amount)
    if index == cheapest or not (available > 0.0) { continue }
    proof less_is_small(available, demand.amount, weight)
    moved =
      @shift(edit traffic, routes[index].links, routes[cheapest].links, available, demand.class)
    routes[index].flow -= moved
    routes[cheapest].flow += moved
  }

  excess
}

// Moves up to `available` from one path to the other, until they cost the class about the same, and
// returns how much it moved.
fn Shifter.shift(
  edit self,
  edit traffic: Traffic,
  from: [u32],
  to: [u32],
  available: F64,
  class: Int,
) -> F64 {
  proved require @link_count == traffic.links.size and 0 <= class < traffic.classes.size
  proved require are_below(from, @link_count) and are_below(to, @link_count)
  claim if (old traffic).is_bounded() and is_small(available, traffic.classes[class].weight) {
    traffic.is_bounded()
  }

  @list_difference(from, to)
  leaving_cost = traffic.costs_for(class).of_path(@leaving)
  advantage = leaving_cost - traffic.costs_for(class).of_path(@joining)
  if not (advantage > F64.epsilon() * leaving_cost.abs()) { return 0.0 }

  @plan_best_step(traffic, advantage, available, class)
  for state in @plan.states { traffic.set(state) }
  @plan.step
}

// Links that both paths cross keep their load, so a shift leaves them out. A start's route may
// cross a link again, and each further crossing is listed.
fn Shifter.list_difference(edit self, from: [u32], to: [u32]) {
  proved require are_below(from, @link_count) and are_below(to, @link_count)

  @leaving.clear()
  @joining.clear()
  for link in from {
    if replace(edit @is_marked[link], true) { @leaving.push(link) }
  }

  for link in to {
    if not replace(edit @is_marked[link], false) { @joining.push(link) }
  }

  for link in from {
    if replace(edit @is_marked[link], false) { @leaving.push(link) }
  }
}

// Newton's step nearly always does. Where the slopes mislead, a search takes over.
fn Shifter.plan_best_step(edit self, traffic: Traffic, advantage: F64, available: F64, class: Int) {
  proved require @link_count == traffic.links.size and 0 <= class < traffic.classes.size
  proved require advantage > 0.0
  claim if 0.0 <= available { 0.0 <= @plan.step <= available }
  claim if traffic.is_bounded() and is_small(available, traffic.classes[class].weight) {
    @plan.is_bounded(traffic)
  }

  weight = traffic.classes[class].weight
  costs = traffic.costs_for(class)
  tolls_saved = costs.tolls_on(@leaving) - costs.tolls_on(@joining)
  joining_slope = sum_over(@joining, traffic.slopes)
  slope = sum_over(@leaving, traffic.slopes) + joining_slope

  // Free links should get everything. Newton's method would only take a share off a curve like
  // load^2 each time, and the gap would stay at 1 until the costs underflowed.
  is_free = joining_slope == 0.0 and costs.of_path(@joining) == 0.0
  guess = if slope.is_finite() and slope > 0.0 and not is_free {
    min(advantage / slope / weight, available)
  } else {
    available
  }

  proof less_is_small(guess, available, weight)
  @plan_step(traffic, guess, weight)
  if @plan.advantage + tolls_saved >= -allowed_overshoot * advantage { return }

  // The right step can be smaller by any number of powers of ten, as on a curve like load^0.1. So
  // after one plain halving this halves the floats that are left, which takes at most 64 tries.
  var too_small = 0.0, too_large = guess, step = guess / 2.0
  for _ in 0..=64 {
    invariant too_small >= 0.0 and too_small.bits() < 1 << 63
    invariant if 0.0 <= available { too_small <= available and too_large <= available }

    if not (too_small < step < too_large) { break }
    proof less_is_small(step, available, weight)
    @plan_step(traffic, step, weight)
    remaining = @plan.advantage + tolls_saved
    if remaining.abs() <= allowed_overshoot * advantage { return }
    if remaining > 0.0 { too_small = step } else { too_large = step }
    step = F64.from_bits((too_small.bits() + too_large.bits()) / 2)
  }

  proof less_is_small(too_small, available, weight)
  @plan_step(traffic, too_small, weight)
}

// Replaces the plan with one that moves this much flow.
fn Shifter.plan_step(edit self, traffic: Traffic, step: F64, weight: F64) {
  proved require @link_count == traffic.links.size
  claim identical(@plan.step, step)
  claim if traffic.is_bounded() and is_small(step, weight) { @plan.is_bounded(traffic) }

  @plan_loads(traffic, step * weight)
  var advantage = 0.0
  @plan.states.clear()
  for link in @leaving {
    state = traffic.state_at(link, @loads[link])
    advantage += state.cost.value
    @plan.states.push(state)
  }

  for link in @joining {
    state = traffic.state_at(link, @loads[link])
    advantage -= state.cost.value
    @plan.states.push(state)
  }

  (@plan.step, @plan.advantage) = (step, advantage)
}

// Works out what the links' loads would be, counting every crossing.
fn Shifter.plan_loads(edit self, traffic: Traffic, load: F64) {
  proved require @link_count == traffic.links.size
  claim if traffic.is_bounded() and 0.0 <= load <= max_amount {
    (every link in @leaving { 0.0 <= @loads[link] <= max_load })
      and every link in @joining { 0.0 <= @loads[link] <= max_load }
  }

  for link in @leaving { @loads[link] = traffic.loads[link] }
  for link in @joining { @loads[link] = traffic.loads[link] }
  for link in @leaving { @loads[link] = less(@loads[link], load) }
  for link in @joining { @loads[link] = more(@loads[link], load) }
}
