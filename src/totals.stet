// Adds up the delay that an answer's flows suffer, and the tolls that they pay.

import ./moderation {
  are_all_light, are_within, delay_is_absorbed, flows_are_bounded, have_small_tolls, max_cost,
  max_load, max_subtotal,
}
import ./networks { Demand, Network }
import ./problems { Problem }
import ./routes { Route, flow_on, link_flows, stay_below }

// One class's part of an assignment. It's all in vehicles, so none of it is weighted.
pub data ClassTotals {
  // Its flow on each link.
  flows: List<F64>,
  // The sum of flow times delay, over all links.
  total_delay: F64,
  // The money that it pays, in a plan too.
  tolls_paid: F64,
}

pub spec fn ClassTotals.is_sound(
  self,
  network: Network,
  class: Int,
  demands: [Demand],
  routes: [List<Route>],
  delays: [F64],
) -> Bool {
  rules = network.classes.get(class) else return false
  prices = range_list(0, delays.size).map(link => rules.price_of(link))
  @flows.size == delays.size
    and (every link, flow in @flows { identical(flow, flow_on(link, class, demands, routes)) })
    and identical(@total_delay, sum_of_products(@flows, delays))
    and identical(@tolls_paid, sum_of_products(@flows, prices))
}

internal fn by_class(
  network: Network,
  demands: [Demand],
  routes: [List<Route>],
  delays: [F64],
) -> List<ClassTotals> fails Problem {
  proved require routes.size == demands.size and delays.size == network.links.size
  proved require every its_routes in routes { stay_below(its_routes, network.links.size) }
  claim if succeeds {
    result.size == network.classes.size
      and every class, totals in result { totals.is_sound(network, class, demands, routes, delays) }
  }

  claim if fails {
    fails :out_of_range
      and not (are_all_light(network.classes, demands, routes)
        and are_within(delays, max_cost)
        and have_small_tolls(network.classes))
  }

  var all = List<ClassTotals>()
  for index, class in network.classes {
    flows = link_flows(network.links.size, index, demands, routes)
    proof flows_are_bounded(flows, index, network.classes, demands, routes)
    total_delay = total_of(flows, delays)
    tolls_paid = total_of(flows, class.prices(network.links.size))
    if not (total_delay.is_finite() and tolls_paid.is_finite()) { fail :out_of_range }
    all.push(ClassTotals { flows, total_delay, tolls_paid })
  }

  all
}

// The sum, over all links, of an amount times the delay or the price for each unit of it.
internal fn total_of(amounts: [F64], rates: [F64]) -> F64 {
  require amounts.size == rates.size
  claim identical(result, sum_of_products(amounts, rates))
  claim if are_within(amounts, max_load) and are_within(rates, max_cost) { result.is_finite() }

  var total = 0.0
  for link, amount in amounts {
    invariant if are_within(amounts, max_load) and are_within(rates, max_cost) {
      0.0 <= total <= max_subtotal
    }

    proof delay_is_absorbed(total, amount, rates[link])
    total += amount * rates[link]
  }

  total
}

pub spec fn sum_of_products(amounts: [F64], rates: [F64]) -> F64 {
  require amounts.size <= rates.size

  amount = amounts.last() else return 0.0
  sum_of_products(amounts[..amounts.size - 1], rates) + amount * rates[amounts.size - 1]
}
