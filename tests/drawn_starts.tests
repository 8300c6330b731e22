// The model judges starts in drawn worlds.

import random
import wardrop { Assignment, Goal, Options }
import ./examples { no_rounds }
import ./worlds

test "a start is carried over as the model expects, and the work converges from it" {
  seed = each(0..3000)
  before = worlds.any_kind(seed)
  earlier_options = Options { max_rounds: [0, 1, 1000, 1000, 1000][seed % 5] }
  start = wardrop.assign(before.network(), before.demands, each(Goal.all), earlier_options)
  world = worlds.later(before, seed)
  for goal in Goal.all {
    first = wardrop.assign(world.network(), world.demands, goal, no_rounds, start)
    world.judge(first, goal, no_rounds)
    world.judge_start(first, goal, before, start)

    found = wardrop.assign(world.network(), world.demands, goal, start: start)
    expect found.is_converged and (found.rounds == 0) == first.is_converged
    world.judge(found, goal, Options {})
  }
}

test "with nothing changed, a start is given again exactly, whether or not it converged" {
  world = worlds.any_kind(each(0..3000))
  for goal in Goal.all {
    start = wardrop.assign(world.network(), world.demands, goal)
    expect wardrop.assign(world.network(), world.demands, goal, start: start)
      == Assignment { ..start, rounds: 0 }

    early = wardrop.assign(world.network(), world.demands, goal, Options { max_rounds: 1 })
    expect wardrop.assign(world.network(), world.demands, goal, Options { max_rounds: 0 }, early)
      == Assignment { ..early, rounds: 0 }
  }
}

test "a start is carried over for many origins and classes" {
  seed = each(0..20)
  before = worlds.with_classes(worlds.ring(33, seed), seed)
  start = wardrop.assign(before.network(), before.demands, options: Options { max_rounds: 2 })
  world = worlds.later(before, seed)
  first = wardrop.assign(world.network(), world.demands, :selfish, no_rounds, start)
  world.judge(first, :selfish, no_rounds)
  world.judge_start(first, :selfish, before, start)
}

test "the work converges from starts where classes have to trade places on very steep links" {
  (seed, earlier_goal, max_rounds) = each((92_723, Goal.selfish, 1000), (103_605, Goal.planned, 0))
  before = worlds.any_kind(seed)
  start = wardrop.assign(before.network(), before.demands, earlier_goal, Options { max_rounds })
  world = worlds.later(before, seed)
  found = wardrop.assign(world.network(), world.demands, start: start)
  expect found.is_converged
  world.judge(found, :selfish, Options {})
}

test "the work converges from routes that wander, to as good a plan as it does from nothing" {
  var repeats = 0
  for seed in 0..3000 {
    world = worlds.any_kind(seed)
    fresh = wardrop.assign(world.network(), world.demands, :planned)
    var start = copy fresh, rng = random.stream(seed, 8)
    for index, demand in world.demands {
      start.routes[index] = [0, 1, 2].filter_map(_ => worlds.wander(world, demand, edit rng))
      repeats += start.routes[index].count(route => Set.of(route.links).size < route.links.size)
    }

    expect wardrop.assign(world.network(), world.demands, :selfish, start: start).is_converged
    plan = wardrop.assign(world.network(), world.demands, :planned, start: start)
    expect plan.is_converged
    expect plan.total_delay.is_near(fresh.total_delay, 1e-3 * fresh.total_delay)
  }

  expect repeats > 3000
}
