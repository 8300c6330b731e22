// How each link's cost follows from its load: by its curve, unless easing has softened it.

must not panic

import ./curves { Cost, Goal }
import ./moderation { is_bounded, max_cost, max_load }
import ./networks { Link }

// A softened link feels only a share of how far its load is from the anchor.
data Cushion { anchor: F64, share: F64 }

fn Cushion.felt(self, load: F64) -> F64 { @anchor + @share * (load - @anchor) }

internal type Pricing {
  pub readonly goal: Goal,
  // One for each link if the links are softened, and otherwise none.
  cushions: List<Cushion> = [],
}

// A link whose curve is bounded has no huge cost, at any load up to the limit.
internal spec fn Pricing.keeps_bounds(self, links: [Link]) -> Bool {
  every index, link in links {
    every load: F64 {
      if is_bounded(link.curve) and 0.0 <= load <= max_load {
        0.0 <= @cost_of(links, index, load).value <= max_cost
      }
    }
  }
}

// The real costs, with no link softened.
internal fn Pricing.new(goal: Goal) -> Pricing { Pricing { goal } }

// What a link costs at this load, before any toll.
internal inline fn Pricing.cost_of(self, links: [Link], link: Int, load: F64) -> Cost {
  proved require 0 <= link < links.size

  curve = links[link].curve
  cushion = @cushions.get(link) else return curve.cost(@goal, load)
  cost = curve.cost(@goal, cushion.felt(load))
  Cost { ..cost, slope: cushion.share * cost.slope }
}

// Makes each link that's steeper than `limit` about that steep. It's anchored at the load that it
// feels now, so each call takes that a little nearer to its real load.
internal fn Pricing.softened(self, links: [Link], loads: [F64], limit: F64) -> Pricing {
  proved require loads.size == links.size

  cushions = List.filled_by(links.size, link => {
    anchor = if @cushions.get(link) is some(cushion) {
      cushion.felt(loads[link])
    } else {
      loads[link]
    }

    slope = links[link].curve.cost(@goal, anchor).slope
    Cushion { anchor, share: if slope.is_finite() and slope > limit { limit / slope } else { 1.0 } }
  })

  Pricing { goal: @goal, cushions }
}
