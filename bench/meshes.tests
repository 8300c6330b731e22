import random
import wardrop { Assignment, Options }

const few_rounds = Options { max_rounds: 50 }

fn converged_at(found: Assignment, total_delay: F64) -> Bool {
  found.is_converged and found.total_delay.is_near(total_delay, 0.0005 * total_delay)
}

type Order = by_origin | by_destination | shuffled

fn listed(demands: [Demand], order: Order) -> List<Demand> {
  var sorted = copy demands, rng = random.new(1)
  match order {
    :by_origin => sorted.sort_by(demand => (demand.from, demand.to))
    :by_destination => sorted.sort_by(demand => (demand.to, demand.from))
    :shuffled => rng.shuffle(edit sorted)
  }

  sorted
}

test "a trip table converges within 50 rounds, however it's listed" {
  network = even_queues(12)
  demands = listed(trip_table(network, 2.0), each(Order.all))
  expect converged_at(wardrop.assign(network, demands, each(Goal.all), few_rounds), 1755.98)
}
