// When the work stops.

pub data Options {
  // The work stops once the gap is no more than this, and `demand_tolerance` is met too.
  tolerance: F64 = 1e-6,
  // It also stops after this many rounds of shifting flow, converged or not.
  max_rounds: Int = 1000,
  // The most that any one demand's own gap may be. At 1, only `tolerance` counts.
  demand_tolerance: F64 = 1e-3,
}

pub spec fn Options.is_valid(self) -> Bool {
  0.0 <= @tolerance < F64.infinity()
    and 0.0 <= @demand_tolerance < F64.infinity()
    and @max_rounds >= 0
}
