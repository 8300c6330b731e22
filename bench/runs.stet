// Times and checks a run on a large network.

import wardrop { Assignment, Problem }

pub fn timed(name: Str, run: fn() -> Assignment fails Problem) -> Assignment {
  start = Clock.monotonic()
  found = run()
  seconds = (Clock.monotonic() - start).float_seconds()
  route_count = found.routes.sum(routes => routes.size)
  Console.print("{name}: total delay {found.total_delay.to_fixed(0)} on {route_count} routes")
  Console.print("  gap {found.gap}, and {found.worst_gap} at worst")
  Console.print("  after {found.rounds} rounds and {seconds.to_fixed(2)} s")
  found
}

// Whether it converged, with a total delay within 0.05% of this one.
pub fn converged_at(found: Assignment, total_delay: F64) -> Bool {
  found.is_converged and found.total_delay.is_near(total_delay, 0.0005 * total_delay)
}
