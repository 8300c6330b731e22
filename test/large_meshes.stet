// Solves the meshes that are too large for a quick test.

import wardrop { Assignment, Curve, Goal, Options }
import ../bench/queue_meshes { even_queues, mesh, trip_table, uneven_queues }
import ../bench/runs { converged_at }

data Missed { name: Text, total_delay: F64, is_converged: Bool }

fn check(name: Str, found: Assignment, is_right: Bool) {
  if not is_right {
    fail Missed { name, total_delay: found.total_delay, is_converged: found.is_converged }
  }
}

fn main() {
  few_rounds = Options { max_rounds: 50 }
  queues = even_queues(16)
  streets = mesh(16, () => Curve.bpr(1.0, 600.0))
  sorted_trips = trip_table(queues, 0.88)
  for goal in Goal.all {
    on_queues = wardrop.assign(queues, sorted_trips, goal, few_rounds)
    check("{goal.name}, on queues", on_queues, converged_at(on_queues, 3877.6))
    on_streets = wardrop.assign(streets, sorted_trips, goal, few_rounds)
    check("{goal.name}, on streets", on_streets, converged_at(on_streets, 872_901.0))
  }

  (nearly_full, drawn_trips) = uneven_queues(20, 4000, 2.95)
  plan = wardrop.assign(nearly_full, drawn_trips, :planned)
  check("nearly full", plan, plan.is_converged and 3623.0 <= plan.total_delay <= 3658.0)
}
