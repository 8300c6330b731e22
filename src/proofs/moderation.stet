// Why moderate input keeps every sum within a float's range.

part of moderation

proof fn sum_grows(a: F64, b: F64, larger_a: F64, larger_b: F64) {
  require 0.0 <= a <= larger_a, 0.0 <= b <= larger_b
  claim a <= a + b, b <= a + b, a + b <= larger_a + larger_b

  prove a + b <= larger_a + b
}

proof fn crossings_are_bounded(load: F64, link: Int, path: [u32], flow: F64) {
  require 0.0 <= load <= max_load, 0.0 <= flow <= max_amount
  claim load <= plus_crossings(load, link, path, flow) <= max_load
  claim if path.any(crossed => crossed == link) { flow <= plus_crossings(load, link, path, flow) }

  if not path.is_empty() {
    crossings_are_bounded(load, link, path[..path.size - 1], flow)
    sum_grows(plus_crossings(load, link, path[..path.size - 1], flow), flow, max_load, max_amount)
  }
}

spec fn bears(load: F64, link: Int, routes: [Route]) -> Bool {
  every route in routes {
    if route.links.any(crossed => crossed == link) { route.flow <= load }
  }
}

proof fn routes_are_bounded(load: F64, link: Int, routes: [Route]) {
  require 0.0 <= load <= max_load, are_light(routes)
  claim load <= plus_routes(load, link, routes) <= max_load
  claim bears(plus_routes(load, link, routes), link, routes)

  if routes.last() is some(last) {
    routes_are_bounded(load, link, routes[..routes.size - 1])
    crossings_are_bounded(
      plus_routes(load, link, routes[..routes.size - 1]),
      link,
      last.links,
      last.flow,
    )
  }
}

proof fn load_is_bounded(link: Int, routes: [List<Route>]) {
  require every its_routes in routes { are_light(its_routes) }
  claim 0.0 <= load_on(link, routes) <= max_load
  claim every its_routes in routes { bears(load_on(link, routes), link, its_routes) }

  if routes.last() is some(last) {
    load_is_bounded(link, routes[..routes.size - 1])
    routes_are_bounded(load_on(link, routes[..routes.size - 1]), link, last)
  }
}

internal proof fn loads_are_bounded(loads: [F64], routes: [List<Route>]) {
  require every link, load in loads { identical(load, load_on(link, routes)) }
  claim if every its_routes in routes { are_light(its_routes) } { are_within(loads, max_load) }

  if every its_routes in routes { are_light(its_routes) } {
    prove every link, load in loads { 0.0 <= load <= max_load } by { load_is_bounded(link, routes) }
  }
}
