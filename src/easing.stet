// Gets the work moving again when steep links have brought it to a stand.
//
// A queue that's nearly full can be millions of times as steep as the links around it. Following a
// drift gets demands past a few such links, but not past dozens that each need a trade of their
// own. So this tries the sweeps on a copy in which the steep links are softened, where demands
// trade places freely. Stage by stage, the links grow steep again, and the cost of any that has
// taken too much keeps rising until it sheds that load. This is the method of multipliers, with a
// rising penalty.
//
// The copy only proposes. The real flows move toward its flows for as long as that's a gain at the
// real costs.

must not panic

import ./flows { Flows }
import ./moves { Move }
import ./pricing { Pricing }
import ./routes { Route, all_have_same_paths, stay_below }
import ./sweeps { balance_each, shuffled, split_demands }
import ./traffic { Traffic }

// With fewer of these, a large mesh takes more rounds, and with more it takes longer.
const stage_count = 50
const sweeps_per_stage = 2

// The way to a proposal is cut into this many steps.
const step_count = 1024.0

// After a poor proposal, the next one's links begin this many times as steep.
const caution_growth = 10.0

// What's remembered from one easing to the next.
internal type Easer {
  // Very soft links stir up so much that the stages can't settle it all. This firms them up.
  caution: F64 = 1.0,
}

internal fn Easer.new() -> Easer { Easer {} }

// Makes a proposal, and follows it as far as it gains. `excess` is what the last survey found.
internal fn Easer.ease(edit self, edit flows: Flows, excess: F64) {
  claim flows.is_shifted_from(old flows)

  turns = shuffled(split_demands(flows.routes))
  movers = turns.map(demand => flows.demands[demand])
  their_routes = turns.map(demand => copy flows.routes[demand])

  // At this slope, what's left to gain is about enough to move whole demands.
  var squares = 0.0
  for mover in movers {
    squares += (mover.amount * flows.traffic.classes[mover.class].weight).powi(2)
  }

  softest = @caution * excess / squares
  steepest = steepest_slope(flows.traffic, their_routes)
  if not (0.0 < softest < steepest) {
    @caution = 1.0
    return
  }

  proposal = balance_in_stages(Flows(movers, their_routes, copy flows.traffic), softest, steepest)
  steps = List.filled_by(
    turns.size,
    at => Move.toward(turns[at], flows.routes[turns[at]], proposal[at], step_count),
  )
  taken = moves.follow(steps, edit flows)
  if taken < step_count / 2.0 { @caution *= caution_growth }
}

// A curve like a square root is vertical only when it's empty, so that doesn't count.
fn steepest_slope(traffic: Traffic, routes: [List<Route>]) -> F64 {
  proved require every its_routes in routes { stay_below(its_routes, traffic.links.size) }

  var steepest = 0.0
  for its_routes in routes {
    for route in its_routes {
      for link in route.links {
        if traffic.slopes[link].is_finite() { steepest = max(steepest, traffic.slopes[link]) }
      }
    }
  }

  steepest
}

// The limit on the slopes grows by the same factor at each stage, and the last has none.
fn balance_in_stages(take flows: Flows, softest: F64, steepest: F64) -> List<List<Route>> {
  claim all_have_same_paths(result, (old flows).routes)

  everyone = List.filled_by(flows.demands.size, demand => demand)
  for stage in 0..=stage_count {
    pricing = if stage < stage_count {
      progress = F64(stage) / F64(stage_count)
      limit = softest.pow(1.0 - progress) * steepest.pow(progress)
      flows.traffic.pricing.softened(flows.traffic.links, flows.traffic.loads, limit)
    } else {
      Pricing(flows.traffic.pricing.goal)
    }

    flows.reprice(pricing)
    for _ in 0..sweeps_per_stage { _ = balance_each(edit flows, everyone, 0.0) }
  }

  flows.into_routes()
}
