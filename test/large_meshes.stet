// Solves the meshes that are too large for a quick test.

import wardrop { Assignment, Curve, Goal, Options }
import ../bench/meshes { even_queues, mesh, trip_table }

type Missed { expected: F64, total_delay: F64, is_converged: Bool }

fn check(found: Assignment, expected: F64) {
  if not (found.is_converged and found.total_delay.is_near(expected, 0.0005 * expected)) {
    fail Missed { expected, total_delay: found.total_delay, is_converged: found.is_converged }
  }
}

fn main() {
  few_rounds = Options { max_rounds: 50 }
  queues = even_queues(16)
  streets = mesh(16, () => Curve.bpr(1.0, 600.0))
  sorted_trips = trip_table(queues, 0.88)
  for goal in Goal.all {
    check(wardrop.assign(queues, sorted_trips, goal, few_rounds), 3877.6)
    check(wardrop.assign(streets, sorted_trips, goal, few_rounds), 872_901.0)
  }
}
