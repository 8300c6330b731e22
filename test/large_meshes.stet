// Solves the meshes that are too large for a quick test.

import wardrop { Assignment, Curve, Goal, Options }
import ../bench/meshes { even_queues, mesh, trip_table, uneven_queues }

data Missed { low: F64, high: F64, total_delay: F64, is_converged: Bool }

fn check(found: Assignment, low: F64, high: F64) {
  if not (found.is_converged and low <= found.total_delay <= high) {
    fail Missed { low, high, total_delay: found.total_delay, is_converged: found.is_converged }
  }
}

fn check_near(found: Assignment, total_delay: F64) {
  check(found, 0.9995 * total_delay, 1.0005 * total_delay)
}

fn main() {
  few_rounds = Options { max_rounds: 50 }
  queues = even_queues(16)
  streets = mesh(16, () => Curve.bpr(1.0, 600.0))
  sorted_trips = trip_table(queues, 0.88)
  for goal in Goal.all {
    check_near(wardrop.assign(queues, sorted_trips, goal, few_rounds), 3877.6)
    check_near(wardrop.assign(streets, sorted_trips, goal, few_rounds), 872_901.0)
  }

  (nearly_full, drawn_trips) = uneven_queues(20, 4000, 2.95)
  plan = wardrop.assign(nearly_full, drawn_trips, :planned)
  check(plan, 3623.0, 3658.0)
}
