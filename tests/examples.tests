// The small networks and the checks that the worked examples share.

import wardrop { Curve, Demand, Link, Network, Options, Problem }

pub const no_rounds = Options { max_rounds: 0 }

pub fn link(from: Int, to: Int, take curve: Curve) -> Link { Link { from, to, curve } }

pub fn demand(from: Int, to: Int, amount: F64, class: Int = 0) -> Demand {
  Demand { from, to, amount, class }
}

// Links that all lead from node 0 to node 1.
pub fn side_by_side(curves: [Curve]) -> Network {
  Network(2, curves.map(curve => link(0, 1, curve)))
}

// README.md's example: a wide, slow road, and a short one that jams.
pub fn two_roads() -> Network {
  side_by_side([Curve.constant(30.0), Curve.linear(10.0, 0.02)])
}

pub fn are_near(found: [F64], expected: [F64]) -> Bool {
  found.size == expected.size and every i, x in found { x.is_near(expected[i], 1e-6) }
}

// What a call's problem prints as, or none if it isn't refused.
pub fn refusal_of<T>(call: fn() -> T fails Problem) -> Text? {
  _ = call() catch problem { return "{problem}" }
  none
}
