// The model judges both comparisons in drawn worlds.

import random
import wardrop { Effect, Goal, Options }
import ./model { is_close }
import ./worlds

test "a plan is never worse than selfish routing" {
  seed = each(0..1000)
  world =
    each(worlds.streets(seed), worlds.mixed(seed), worlds.with_classes(worlds.mixed(seed), seed))
  found = wardrop.compare_with_plan(world.network(), world.demands)
  world.judge(found.selfish, :selfish, Options {})
  world.judge(found.planned, :planned, Options {})
  expect found.price_of_anarchy is some(price) and price >= 1.0
  expect found.price_of_anarchy is some(ratio)
    and is_close(ratio * found.planned.total_delay, found.selfish.total_delay)
}

test "a closure has the effect that the model expects" {
  goal = each(Goal.all)
  has_classes = each(false, true)
  var effects = List<Effect>()
  for seed in 0..500 {
    world = if has_classes {
      worlds.with_classes(worlds.mixed(seed), seed)
    } else {
      worlds.mixed(seed)
    }

    var rng = random.stream(seed, 2)
    closed = List.filled_by(min(rng.below(4), world.roads.size), _ => rng.below(world.roads.size))
    for max_rounds in [0, 1000] {
      effects.push(world.judge_closure(closed, goal, Options { max_rounds }))
    }
  }

  expect effects.any(effect => effect is :strands(stranded) and stranded.size > 2)
  expect effects.any(effect => effect is :changes_delay(change) and change > 1.0)
  expect effects.has(:not_converged)
}

test "closing links that carry nothing changes nothing" {
  seed = each(0..1000)
  world = each(
    worlds.streets(seed),
    worlds.mixed(seed),
    worlds.steep(seed),
    worlds.with_classes(worlds.streets(seed), seed),
  )
  options = each(Options {}, Options { tolerance: 0.01 })
  for goal in Goal.all {
    loads = wardrop.assign(world.network(), world.demands, goal, options).loads
    idle = List.filled_by(loads.size, link => link).filter(link => loads[link] == 0.0)
    found = wardrop.compare_with_closure(world.network(), world.demands, idle, goal, options)
    expect found.effect == :changes_delay(0.0)
    expect found.after.routes == found.before.routes
  }
}

// The solver searches 16 groups of demands at a time.
test "every origin is served, in full batches and in a last short one" {
  world = worlds.ring(each(15, 16, 17, 32, 33, 40), each(0..3))
  goal = each(Goal.all)
  _ = world.judge_closure([0], goal, Options { max_rounds: 1 })
  expect world.judge_closure([0], goal, Options { tolerance: 1e-9 }) is :changes_delay(_)
}

test "every class is served from every origin, wherever a batch ends" {
  seed = each(0..20)
  world = worlds.with_classes(worlds.ring(17, seed), seed)
  expect world.judge_closure([0], each(Goal.all), Options {}) is not :not_converged
}
