import random
import wardrop { Goal, Options }
import ./runs { converged_at }

const few_rounds = Options { max_rounds: 50 }

type Order = by_origin | by_destination | shuffled

fn listed(demands: [Demand], order: Order) -> List<Demand> {
  var sorted = copy demands, rng = random.new(1)
  match order {
    :by_origin => sorted.sort_by(demand => (demand.from, demand.to))
    :by_destination => sorted.sort_by(demand => (demand.to, demand.from))
    :shuffled => rng.shuffle(edit sorted)
  }

  sorted
}

test "a trip table converges within 50 rounds, however it's listed" {
  network = even_queues(12)
  demands = listed(trip_table(network, 2.0), each(Order.all))
  expect converged_at(wardrop.assign(network, demands, each(Goal.all), few_rounds), 1755.98)
}

test "the order of the demands makes little difference to the rounds, on drawn meshes" {
  var rng = random.new(each(0..6))
  has_queues = rng.chance(0.5)
  side = 7 + rng.below(3)
  network = mesh(side, () => if has_queues {
    Curve.queue(0.001 * (1.0 + 0.2 * rng.float()), 1000.0)
  } else {
    Curve.bpr(1.0 + 0.2 * rng.float(), 600.0)
  })

  // The links across the middle carry 700 to 900.
  demands = trip_table(network, (2800.0 + 800.0 * rng.float()) / F64(side.pow(3)))
  goal = each(Goal.all)
  expected = wardrop.assign(network, listed(demands, :shuffled), goal)
  by_offset = demands.sorted_by(demand => demand.to - demand.from)
  for sorted in [demands, demands.reversed(), listed(demands, :by_destination), by_offset] {
    found = wardrop.assign(network, sorted, goal, Options { max_rounds: expected.rounds + 3 })
    expect converged_at(found, expected.total_delay)
  }
}

expect uneven_queues(8, 1, 1.0).1 == [Demand { from: 9, to: 16, amount: 1.0 }]
expect uneven_queues(20, 1, 1.0).1 == [Demand { from: 112, to: 265, amount: 1.0 }]

test "a plan for queues that are nearly full, or overloaded, converges" {
  (amount, total_delay) = each((23.0, 2609.5), (28.0, 54_723.0))
  (network, demands) = uneven_queues(8, 250, amount)
  expect converged_at(wardrop.assign(network, demands, :planned), total_delay)
}

test "drawn meshes converge within 50 rounds, from half full to many times overloaded" {
  (network, demands) =
    uneven_queues(7, 150, each(15.0, 25.0, 35.0, 50.0, 80.0, 250.0), seed: each(1..9))
  expect wardrop.assign(network, demands, each(Goal.all), few_rounds).is_converged
}
