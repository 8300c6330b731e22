// How a link's delay rises with its load, and what a link costs under each goal.

// `selfish` is the equilibrium, where nobody can arrive sooner by changing route alone. `planned`
// is the arrangement with the least total delay.
pub type Goal = selfish | planned

// A curve of any kind may be refused if it overflows at a load up to the total weighted demand.
pub type Curve { shape: Shape }

type Shape = linear(Linear) | bpr(Bpr) | queue(Queue) | custom(Custom)

data Linear { free_delay: F64, slope: F64 }
data Bpr { free_delay: F64, capacity: F64, alpha: F64, power: F64 }
data Queue { latency: F64, capacity: F64, knee: F64 }
data Custom { delay: fn(F64) -> F64, slope: fn(F64) -> F64 }

// A delay that's the same at any load.
pub fn Curve.constant(delay: F64) -> Curve {
  claim every load: F64 {
    if result.is_valid() and is_amount(load) { result.delay(load) == delay }
  }

  Curve.linear(delay, 0.0)
}

// `free_delay + slope * load`.
pub fn Curve.linear(free_delay: F64, slope: F64) -> Curve {
  claim every load: F64 {
    if result.is_valid() and is_amount(load) { result.delay(load) == free_delay + slope * load }
  }

  Curve { shape: :linear(Linear { free_delay, slope }) }
}

// The Bureau of Public Roads' curve, `free_delay * (1 + alpha * (load / capacity)^power)`. The
// capacity isn't a hard limit.
pub fn Curve.bpr(free_delay: F64, capacity: F64, alpha: F64 = 0.15, power: F64 = 4.0) -> Curve {
  Curve { shape: :bpr(Bpr { free_delay, capacity, alpha, power }) }
}

// An M/M/1 queue, `latency + 1 / (capacity - load)`, up to a load of `knee * capacity`. From there
// it goes on in a straight line, so that an overloaded link is very slow and not infinitely so.
pub fn Curve.queue(latency: F64, capacity: F64, knee: F64 = 0.99) -> Curve {
  Curve { shape: :queue(Queue { latency, capacity, knee }) }
}

// A curve of your own, from two named functions of the load: the delay, and its derivative. The
// delay must be continuous, never fall, and be finite up to the total weighted demand and a
// rounding error past it. For a plan to be the best one, `load * delay(load)` must be convex too.
// For it to converge, the slope mustn't jump, as it does at a corner between two straight pieces.
pub fn Curve.custom(take delay: fn(F64) -> F64, take slope: fn(F64) -> F64) -> Curve {
  claim every load: F64 { identical(result.delay(load), delay(load)) }

  Curve { shape: :custom(Custom { delay, slope }) }
}

internal fn is_amount(x: F64) -> Bool { x.is_finite() and x >= 0.0 }

internal fn is_positive(x: F64) -> Bool { x.is_finite() and x > 0.0 }

// Whether the parameters give a delay that's never negative and never falls. A custom curve can
// only be judged by its values, as they're used.
pub fn Curve.is_valid(self) -> Bool {
  match @shape {
    :linear(line) => is_amount(line.free_delay) and is_amount(line.slope)
    :bpr(road) => is_amount(road.free_delay)
      and is_positive(road.capacity)
      and is_amount(road.alpha)
      and is_amount(road.power)
    :queue(queue) =>
      is_amount(queue.latency) and is_positive(queue.capacity) and 0.0 <= queue.knee < 1.0
    :custom(_) => true
  }
}

// Whether the curve is neither negative nor falling at this load, as a valid built-in one never is.
internal fn Curve.behaves_at(self, load: F64) -> Bool {
  :custom(custom) = @shape else return true
  custom.delay(load) >= 0.0 and custom.slope(load) >= 0.0
}

// The delay that each unit of flow suffers at this load.
pub fn Curve.delay(self, load: F64) -> F64 { @cost(:selfish, load).value }

// What a route's choice is based on, and its derivative by the load.
internal data Cost { value: F64, slope: F64 }

// A selfish traveler counts only their own delay. A planner also counts what one more traveler adds
// to everyone else's, which gives the marginal cost, `delay + load * slope`.
internal inline fn Curve.cost(self, goal: Goal, load: F64) -> Cost {
  match @shape {
    :linear(line) => line.cost(goal, load)
    :bpr(road) => road.cost(goal, load)
    :queue(queue) => queue.cost(goal, load)
    :custom(custom) => custom.cost(goal, load)
  }
}

fn Linear.cost(self, goal: Goal, load: F64) -> Cost {
  factor = if goal is :planned { 2.0 } else { 1.0 }
  Cost { value: @free_delay + factor * (@slope * load), slope: factor * @slope }
}

inline fn Bpr.cost(self, goal: Goal, load: F64) -> Cost {
  scale = @free_delay * @alpha * if goal is :planned { @power + 1.0 } else { 1.0 }

  // These flat curves would otherwise multiply zero by infinity.
  if scale == 0.0 or @power == 0.0 { return Cost { value: @free_delay + scale, slope: 0.0 } }

  ratio = load / @capacity
  if @power == 4.0 {
    // Nearly every road network uses this power, and multiplying is much faster than `pow`.
    growth = scale * (ratio * ratio * ratio)
    return Cost { value: @free_delay + growth * ratio, slope: 4.0 * growth / @capacity }
  }

  extra = scale * ratio.pow(@power)
  growth = if ratio > 0.0 { extra / ratio } else { scale * ratio.pow(@power - 1.0) }
  Cost { value: @free_delay + extra, slope: @power * growth / @capacity }
}

fn Queue.cost(self, goal: Goal, load: F64) -> Cost {
  curved_load = min(load, @knee * @capacity)
  wait = 1.0 / (@capacity - curved_load)
  slope = wait * wait
  delay = @latency + wait + slope * (load - curved_load)
  if goal is :selfish { return Cost { value: delay, slope } }

  bend = if load > curved_load { 0.0 } else { 2.0 * slope * wait }
  Cost { value: delay + load * slope, slope: 2.0 * slope + load * bend }
}

fn Custom.cost(self, goal: Goal, load: F64) -> Cost {
  delay = @delay(load)
  slope = @slope(load)
  if goal is :selfish { return Cost { value: delay, slope } }

  // The slope may be infinite at no load, as a square root's is.
  if load == 0.0 { return Cost { value: delay, slope: 2.0 * slope } }

  // The marginal cost's slope only guides the size of a step, so an estimate will do.
  nudge = 1e-6
  load_times_bend = (slope - @slope(load * (1.0 - nudge))) / nudge
  Cost { value: delay + load * slope, slope: 2.0 * slope + load_times_bend }
}
