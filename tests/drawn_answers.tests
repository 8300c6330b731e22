// The model judges assignments in drawn worlds.

import wardrop { Goal, Options }
import ./model { add_up }
import ./worlds

test "an answer obeys the rules however early the work stops" (seed: Int) {
  plain =
    each(worlds.streets(seed), worlds.mixed(seed), worlds.beside_jam(seed), worlds.uneven(seed))
  world = each(plain, worlds.with_classes(plain, seed))
  for goal in Goal.all {
    for max_rounds in 0..3 {
      options = Options { max_rounds }
      world.judge(wardrop.assign(world.network(), world.demands, goal, options), goal, options)
    }
  }
}

test "a thousand small networks converge tightly" {
  options = Options { tolerance: 1e-11 }
  seed = each(0..1000)
  world = each(worlds.streets(seed), worlds.mixed(seed))
  world.expect_convergence(options)
}

test "networks that cost nothing when empty converge too" {
  world = worlds.free_when_empty(each(0..1000))
  world.expect_convergence()
}

test "networks with very steep links converge too" {
  world = worlds.steep(each(0..5000))
  world.expect_convergence()
}

test "overloaded queues converge in a tenth of the default rounds" {
  world = worlds.overloaded(each(0..10_000))
  options = Options { max_rounds: 100 }
  world.expect_convergence(options)
}

test "every demand is brought into line, however little of the whole cost it pays" {
  seed = each(0..2500)
  world = each(worlds.beside_jam(seed), worlds.uneven(seed))
  world.expect_convergence()
}

test "classes converge together, in every kind of world" {
  seed = each(0..1000)
  plain = worlds.of_kind(each(worlds.WorldKind.all), seed)
  world = worlds.with_classes(plain, seed)
  world.expect_convergence()
}

// This judges a plan by total delay alone, so it doesn't share the idea of a marginal cost.
test "moving flow to another path never improves a plan" (seed: Int) {
  world =
    each(worlds.streets(seed), worlds.mixed(seed), worlds.with_classes(worlds.mixed(seed), seed))
  plan = wardrop.assign(world.network(), world.demands, :planned, Options { tolerance: 1e-11 })
  for index, demand in world.demands {
    for route in plan.routes[index] {
      moved = world.classes[demand.class].weight * route.flow / 100.0
      for path in world.allowed_paths(demand) {
        var loads = copy plan.loads
        for link in route.links { loads[link] -= moved }
        for link in path { loads[link] += moved }
        total = add_up(
          List.filled_by(
            loads.size,
            link => loads[link] * world.roads[link].cost(:selfish, loads[link]),
          )
        )
        expect total >= plan.total_delay * (1.0 - 1e-10)
      }
    }
  }
}

// In the first, two demands must trade places on a steep link for a gain that's nearly flat.
test "networks where one demand at a time can barely move converge tightly" {
  seed = each(2635, 9419, 40308, 42719, 87895, 93157, 93719, 95114, 96380)
  world = each(worlds.streets(seed), worlds.free_when_empty(seed))
  options = each(Options {}, Options { tolerance: 1e-11 })
  world.expect_convergence(options)
}

test "a network that stalls the sweeps meets the default tolerance, and a much tighter one" {
  world = worlds.free_when_empty(16624)
  options = each(Options {}, Options { tolerance: 1e-11 })
  world.expect_convergence(options)
}
