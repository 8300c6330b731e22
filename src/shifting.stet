// Moves a demand's flow from its dearer routes to its cheapest, and keeps the links' costs up to
// date as it goes.

must not panic

import ./classes { Class }
import ./costs { ClassCosts, sum_over }
import ./curves { Cost, Goal, is_amount, is_positive }
import ./gaps { costs_at }
import ./moderation {
  are_within, is_bounded, is_due_to_curves, is_small, less_is_small, max_amount, max_cost, max_load,
}
import ./networks { Demand, Link, are_below }
import ./problems { Problem }
import ./routes { Route, have_same_paths, stay_below }

// A step may turn a route's advantage into a disadvantage of this share of it. Newton's method
// often overshoots a little, and correcting that would cost more than it gains.
const allowed_overshoot = 0.25

// A softened link feels only a share of how far its load is from the anchor.
data Cushion { anchor: F64, share: F64 }

fn Cushion.felt(self, load: F64) -> F64 { @anchor + @share * (load - @anchor) }

// The state of every link under one goal.
internal type Traffic {
  pub readonly links: [Link],
  pub readonly classes: [Class],
  goal: Goal,
  pub readonly loads: List<F64>,
  // What each link costs before any toll.
  pub readonly costs: List<F64>,
  pub readonly slopes: List<F64>,
  // One for each link while the links are softened, and otherwise none.
  cushions: List<Cushion> = [],
  // For each class, what its tolls add to those costs.
  tolls: List<List<F64>>,
  // The links that a shift takes flow off, and those that it puts flow on, once for each crossing.
  leaving: List<u32> = [],
  joining: List<u32> = [],
  // What those links' loads would be after the step that was tried last.
  tried_loads: List<F64>,
  // Scratch space for comparing two paths. It's all false between shifts.
  is_marked: List<Bool>,
}
  claim @loads.size == @links.size and @costs.size == @links.size
  claim @tried_loads.size == @links.size
  claim @slopes.size == @links.size and @is_marked.size == @links.size
  claim @tolls.size == @classes.size and every class in @classes { is_positive(class.weight) }
  claim every tolls in @tolls { tolls.is_empty() or tolls.size == @links.size }
  claim are_below(@leaving, @links.size) and are_below(@joining, @links.size)
  claim every method {
    identical(@links, old @links) and identical(@classes, old @classes)
  }

// No link is softened, no load is huge, and nor is the cost of any link whose curve is bounded.
internal spec fn Traffic.is_bounded(self) -> Bool {
  @cushions.is_empty()
    and are_within(@loads, max_load)
    and are_within(@tried_loads, max_load)
    and every index, link in @links {
      if is_bounded(link.curve) { 0.0 <= @costs[index] <= max_cost }
    }
}

internal fn Traffic.new(
  links: [Link],
  classes: [Class],
  goal: Goal,
  take loads: List<F64>,
) -> Traffic fails Problem {
  proved require loads.size == links.size
  proved require every class in classes {
    is_positive(class.weight) and class.has_links_below(links.size)
  }

  claim if are_within(loads, max_load) and succeeds { result.is_bounded() }
  claim if are_within(loads, max_load) and fails problem { is_due_to_curves(problem, links) }
  claim if fails problem { problem.is_numeric(links.size) }
  claim if succeeds {
    identical(result.links, links)
      and identical(result.classes, classes)
      and identical(result.costs, costs_at(links, goal, loads))
  }

  var costs = List<F64>(), slopes = List<F64>()
  for index, link in links {
    cost = link.curve.cost(goal, loads[index])
    if not (cost.value.is_finite() and link.curve.behaves_at(loads[index])) {
      fail :bad_delay(index)
    }

    costs.push(cost.value)
    slopes.push(cost.slope)
  }

  tolls = classes.map(class => class.toll_costs(goal, links.size))
  Traffic {
    links,
    classes,
    goal,
    loads,
    costs,
    slopes,
    tolls,
    tried_loads: List.filled(links.size, 0.0),
    is_marked: List.filled(links.size, false),
  }
}

// Each link's cost, for a search. A shift can take a custom curve to a load where it's negative,
// and a search would then never end.
internal fn Traffic.checked_costs(self) -> [F64] fails Problem {
  claim if @is_bounded() and fails problem { is_due_to_curves(problem, @links) }
  claim if fails problem { problem.is_numeric(@links.size) }
  claim if succeeds {
    identical(result, @costs) and every cost in result { is_amount(cost) }
  }

  if @costs.find_where(cost => not is_amount(cost)) is some(link) { fail :bad_delay(link) }
  @costs
}

internal fn Traffic.costs_for(self, class: Int) -> ClassCosts {
  proved require 0 <= class < @classes.size
  claim result.base.size == @links.size
  claim result.tolls.is_empty() or result.tolls.size == @links.size

  ClassCosts { base: @costs, tolls: @tolls[class] }
}

// What a link would cost at another load, before any toll.
internal fn Traffic.cost_at(self, link: Int, load: F64) -> Cost {
  proved require 0 <= link < @links.size

  curve = @links[link].curve
  cushion = @cushions.get(link) else return curve.cost(@goal, load)
  cost = curve.cost(@goal, cushion.felt(load))
  Cost { ..cost, slope: cushion.share * cost.slope }
}

// Makes each link that's steeper than `limit` about that steep. It's anchored at the load that it
// feels now, so each call takes that a little nearer to its real load.
internal fn Traffic.soften(edit self, limit: F64) {
  @cushions = List.filled_by(@links.size, link => {
    anchor = if @cushions.get(link) is some(cushion) {
      cushion.felt(@loads[link])
    } else {
      @loads[link]
    }

    slope = @links[link].curve.cost(@goal, anchor).slope
    Cushion { anchor, share: if slope.is_finite() and slope > limit { limit / slope } else { 1.0 } }
  })

  @reprice_all()
}

// Gives every link its real cost again.
internal fn Traffic.harden(edit self) {
  @cushions.clear()
  @reprice_all()
}

// Shifts flow to the cheapest of one demand's routes. It returns their excess before that, which is
// what their load paid above the cheapest one's cost. If that's `negligible`, nothing moves.
internal fn Traffic.balance(
  edit self,
  edit routes: [Route],
  demand: Demand,
  negligible: F64,
) -> F64 {
  proved require stay_below(routes, @links.size) and 0 <= demand.class < @classes.size
  claim have_same_paths(routes, old routes)
  claim if (old self).is_bounded() and is_small(demand.amount, demand.weight_in(@classes)) {
    @is_bounded()
  }

  weight = @classes[demand.class].weight
  var cheapest = 0, least = F64.infinity(), load = 0.0, excess = 0.0
  for index, route in routes {
    cost = @costs_for(demand.class).of_path(route.links)
    if cost >= least {
      excess += route.flow * weight * (cost - least)
    } else {
      if load > 0.0 { excess += load * (least - cost) }
      (cheapest, least) = (index, cost)
    }

    load += route.flow * weight
  }

  if excess <= negligible { return excess }
  for index in 0..routes.size {
    // Rounding can leave a route a hair more than the whole amount.
    available = min(routes[index].flow, demand.amount)
    if index == cheapest or not (available > 0.0) { continue }
    proof less_is_small(available, demand.amount, weight)
    moved = @shift(routes[index].links, routes[cheapest].links, available, demand.class)
    routes[index].flow -= moved
    routes[cheapest].flow += moved
  }

  excess
}

// Changes the flows of one demand's routes by this much each.
internal fn Traffic.adjust(edit self, edit routes: [Route], changes: [F64], demand: Demand) {
  proved require 0 <= demand.class < @classes.size
  proved require stay_below(routes, @links.size) and changes.size == routes.size
  claim have_same_paths(routes, old routes)
  claim if (old self).is_bounded() and is_small(demand.amount, demand.weight_in(@classes)) {
    @is_bounded()
  }

  weight = @classes[demand.class].weight
  for index, change in changes {
    if not (change.abs() > 0.0) { continue }

    // Rounding can make a change a hair more than the whole amount.
    step = min(change.abs(), demand.amount)
    routes[index].flow += if change > 0.0 { step } else { -step }
    load = step * weight
    proof less_is_small(step, demand.amount, weight)
    for link in routes[index].links {
      @loads[link] = if change > 0.0 { more(@loads[link], load) } else { less(@loads[link], load) }
      _ = @reprice(link, @loads[link])
    }
  }
}

// Moves up to `available` from one path to the other, until they cost the class about the same, and
// returns how much it moved.
fn Traffic.shift(edit self, from: [u32], to: [u32], available: F64, class: Int) -> F64 {
  proved require 0 <= class < @classes.size
  proved require are_below(from, @links.size) and are_below(to, @links.size)
  claim if (old self).is_bounded() and is_small(available, @classes[class].weight) { @is_bounded() }

  @find_difference(from, to)
  leaving_cost = @costs_for(class).of_path(@leaving)
  advantage = leaving_cost - @costs_for(class).of_path(@joining)
  if not (advantage > F64.epsilon() * leaving_cost.abs()) { return 0.0 }

  step = @find_step(advantage, available, class)
  @keep_tried_loads()
  step
}

fn Traffic.keep_tried_loads(edit self) {
  claim if (old self).is_bounded() { @is_bounded() }

  for link in @leaving { @loads[link] = @tried_loads[link] }
  for link in @joining { @loads[link] = @tried_loads[link] }
}

// Links that both paths cross keep their load, so a shift leaves them out. A start's route may
// cross a link again, and each further crossing is listed.
fn Traffic.find_difference(edit self, from: [u32], to: [u32]) {
  proved require are_below(from, @links.size) and are_below(to, @links.size)

  @leaving.clear()
  @joining.clear()
  for link in from {
    if replace(edit @is_marked[link], true) { @leaving.push(link) }
  }

  for link in to {
    if not replace(edit @is_marked[link], false) { @joining.push(link) }
  }

  for link in from {
    if replace(edit @is_marked[link], false) { @leaving.push(link) }
  }
}

// Chooses how much flow to move, and tries that step last. Newton's step nearly always does.
// Where the slopes mislead, a search takes over.
fn Traffic.find_step(edit self, advantage: F64, available: F64, class: Int) -> F64 {
  proved require 0 <= class < @classes.size
  proved require advantage > 0.0
  claim if 0.0 <= available { 0.0 <= result <= available }
  claim if (old self).is_bounded() and is_small(available, @classes[class].weight) { @is_bounded() }

  weight = @classes[class].weight
  tolls_saved = @costs_for(class).tolls_on(@leaving) - @costs_for(class).tolls_on(@joining)
  joining_slope = sum_over(@joining, @slopes)
  slope = sum_over(@leaving, @slopes) + joining_slope

  // Free links should get everything. Newton's method would only take a share off a curve like
  // load^2 each time, and the gap would stay at 1 until the costs underflowed.
  is_free = joining_slope == 0.0 and @costs_for(class).of_path(@joining) == 0.0
  guess = if slope.is_finite() and slope > 0.0 and not is_free {
    min(advantage / slope / weight, available)
  } else {
    available
  }

  proof less_is_small(guess, available, weight)
  if @advantage_after(guess * weight) + tolls_saved >= -allowed_overshoot * advantage {
    return guess
  }

  // The right step can be smaller by any number of powers of ten, as on a curve like load^0.1. So
  // after one plain halving this halves the floats that are left, which takes at most 64 tries.
  var too_small = 0.0, too_large = guess, step = guess / 2.0
  for _ in 0..=64 {
    invariant too_small >= 0.0 and too_small.bits() < 1 << 63
    invariant if 0.0 <= available { too_small <= available and too_large <= available }
    invariant if (old self).is_bounded() and is_small(available, weight) { @is_bounded() }

    if not (too_small < step < too_large) { break }
    proof less_is_small(step, available, weight)
    remaining = @advantage_after(step * weight) + tolls_saved
    if remaining.abs() <= allowed_overshoot * advantage { return step }
    if remaining > 0.0 { too_small = step } else { too_large = step }
    step = F64.from_bits((too_small.bits() + too_large.bits()) / 2)
  }

  proof less_is_small(too_small, available, weight)
  _ = @advantage_after(too_small * weight)
  too_small
}

// Sets the costs to what they'd be if this much load moved, and returns how much cheaper the
// joining links would still be, before any toll.
fn Traffic.advantage_after(edit self, step: F64) -> F64 {
  claim if (old self).is_bounded() and 0.0 <= step <= max_amount { @is_bounded() }

  @try_loads(step)
  var advantage = 0.0
  for index in 0..@leaving.size {
    link = @leaving[index]
    advantage += @reprice(link, @tried_loads[link])
  }

  for index in 0..@joining.size {
    link = @joining[index]
    advantage -= @reprice(link, @tried_loads[link])
  }

  advantage
}

fn Traffic.try_loads(edit self, step: F64) {
  claim if (old self).is_bounded() and 0.0 <= step <= max_amount { @is_bounded() }

  for link in @leaving { @tried_loads[link] = @loads[link] }
  for link in @joining { @tried_loads[link] = @loads[link] }
  for link in @leaving { @tried_loads[link] = less(@tried_loads[link], step) }
  for link in @joining { @tried_loads[link] = more(@tried_loads[link], step) }
}

fn Traffic.reprice_all(edit self) {
  for link in 0..@links.size { _ = @reprice(link, @loads[link]) }
}

fn Traffic.reprice(edit self, link: Int, load: F64) -> F64 {
  proved require 0 <= link < @links.size
  claim if (old self).is_bounded() and 0.0 <= load <= max_load { @is_bounded() }

  cost = @cost_at(link, load)
  @costs[link] = cost.value
  @slopes[link] = cost.slope
  cost.value
}

// A running load has rounding errors, so taking off its last route can leave a hair below zero.
fn less(load: F64, step: F64) -> F64 {
  claim if 0.0 <= load <= max_load and 0.0 <= step <= max_amount { 0.0 <= result <= max_load }

  max(load - step, 0.0)
}

fn more(load: F64, step: F64) -> F64 {
  claim if 0.0 <= load <= max_load and 0.0 <= step <= max_amount { 0.0 <= result <= max_load }

  load + step
}
