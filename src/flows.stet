// The demands' routes and the traffic that they make, which a round changes together.

must not panic

import ./moderation { are_small }
import ./networks { Demand, are_below, have_classes }
import ./pricing { Pricing }
import ./routes { Route, all_have_same_paths, stay_below }
import ./shifting { Shifter }
import ./traffic { Traffic }

internal type Flows {
  pub readonly demands: [Demand],
  // For each demand, the routes that it knows. Some may carry nothing.
  pub readonly routes: List<List<Route>>,
  pub readonly traffic: Traffic,
  shifter: Shifter,
}
  claim @shifter.link_count == @traffic.links.size
  claim @routes.size == @demands.size and have_classes(@demands, @traffic.classes)
  claim every its_routes in @routes { stay_below(its_routes, @traffic.links.size) }

// No demand is huge, and the traffic is bounded.
internal spec fn Flows.is_bounded(self) -> Bool {
  are_small(@demands, @traffic.classes) and @traffic.is_bounded()
}

// Whether it's the same demands on the same links, and still bounded if it was.
internal spec fn Flows.continues(self, earlier: Flows) -> Bool {
  identical(@demands, earlier.demands)
    and identical(@traffic.links, earlier.traffic.links)
    and identical(@traffic.classes, earlier.traffic.classes)
    and if earlier.is_bounded() { @is_bounded() }
}

// Whether all that has happened is that flow has moved among each demand's routes.
internal spec fn Flows.is_shifted_from(self, earlier: Flows) -> Bool {
  @continues(earlier) and all_have_same_paths(@routes, earlier.routes)
}

internal fn Flows.new(
  demands: [Demand],
  take routes: List<List<Route>>,
  take traffic: Traffic,
) -> Flows {
  proved require routes.size == demands.size and have_classes(demands, traffic.classes)
  proved require every its_routes in routes { stay_below(its_routes, traffic.links.size) }
  claim identical(result.demands, demands), identical(result.routes, old routes)
  claim identical(result.traffic, old traffic)

  shifter = Shifter(traffic.links.size)
  Flows { demands, routes, traffic, shifter }
}

internal fn Flows.into_routes(take self) -> List<List<Route>> { take @routes }

// Gives a demand another route, which carries nothing yet.
internal fn Flows.add_route(edit self, demand: Int, take links: List<u32>) {
  proved require 0 <= demand < @demands.size and are_below(links, @traffic.links.size)
  claim @continues(old self)
  claim every index, its_routes in @routes {
    if index == demand {
      identical(its_routes, (old @routes)[index] + [Route { links: old links, flow: 0.0 }])
    } else {
      identical(its_routes, (old @routes)[index])
    }
  }

  @routes[demand].push(Route { links, flow: 0.0 })
}

// Shifts flow to a demand's cheapest route, unless its excess is `negligible`, and returns that
// excess.
internal fn Flows.balance(edit self, demand: Int, negligible: F64) -> F64 {
  proved require 0 <= demand < @demands.size
  claim @is_shifted_from(old self)

  @shifter.balance(edit @traffic, edit @routes[demand], @demands[demand], negligible)
}

// Changes the flows of a demand's routes by this much each.
internal fn Flows.adjust(edit self, demand: Int, changes: [F64]) {
  proved require 0 <= demand < @demands.size and changes.size == @routes[demand].size
  claim @is_shifted_from(old self)

  @traffic.adjust(edit @routes[demand], changes, @demands[demand])
}

internal fn Flows.reprice(edit self, take pricing: Pricing) {
  proved require pricing.goal == @traffic.pricing.goal

  @traffic.reprice(pricing)
}
