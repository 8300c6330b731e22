// Decides how a round shifts flow among the known routes: whether to ease, and how far to sweep.

import ./easing { Easer }
import ./flows { Flows }
import ./options { Options }
import ./progress { Progress }
import ./sweeps { Outcome, sweep }

// A sweep over the known routes is much cheaper than a survey. So a round keeps sweeping until it
// has cut the excess to this share of what its survey found.
const sweep_target = 0.05

// A lagging demand is brought to this share of the demand tolerance, so that the others' moves
// seldom push it back over.
const lag_target = 0.25

// The work has stalled if this many rounds haven't halved the gap.
const patience = 3

// If this many haven't, easing isn't helping, as when only rounding is left. It takes as long as
// several rounds, so from then on it's only tried this often.
const long_stall = 30

// What's remembered from one round to the next.
internal type Steering {
  options: Options,
  easer: Easer,
  last_sweep: Outcome = :met_target,
  gap_to_beat: F64 = F64.infinity(),
  // The last round that halved the gap.
  last_good_round: Int where it >= 0 = 0,
}

internal fn Steering.new(options: Options) -> Steering { Steering { options, easer: Easer() } }

// `progress` is what was measured when the round began.
internal fn Steering.rebalance(edit self, edit flows: Flows, round: Int, progress: Progress) {
  proved require round >= 0
  claim flows.is_shifted_from(old flows)

  @record_gap(round, progress.gap)
  if @is_easing_due(round) { @easer.ease(edit flows, progress.excess) }

  excess = max(progress.excess, @options.tolerance * progress.cost) * sweep_target
  if progress.gap <= @options.tolerance {
    // Once the gap is met, there's no need to keep cutting it by as much in every round.
    @last_sweep = sweep(edit flows, :excess(excess), stop: :at_once)

    // That sweep passes over the demands that pay little of the whole cost. Most fall into line as
    // the gap closes, so they get a sweep of their own only once they're all that's left.
    _ = sweep(edit flows, :own_gap(@options.demand_tolerance * lag_target), stop: :at_once)
  } else {
    @last_sweep = sweep(edit flows, :excess(excess), stop: :after_pair)
  }
}

fn Steering.record_gap(edit self, round: Int, gap: F64) {
  proved require round >= 0

  if gap < @gap_to_beat { (@gap_to_beat, @last_good_round) = (gap / 2.0, round) }
}

// It's due if the last round's sweeps missed their target, or the work has stalled.
fn Steering.is_easing_due(self, round: Int) -> Bool {
  proved require round >= 0

  idle = round - @last_good_round
  if idle >= long_stall { return idle % long_stall == 0 }
  @last_sweep is :gave_up or (idle > 0 and idle % patience == 0)
}
