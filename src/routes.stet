// The routes that carry a demand, the loads that they put on links, and the rules that they obey.

import ./networks { Demand, Network }

// The links that some of a demand's flow crosses, in order. There are none if the demand ends where
// it starts.
pub data Route { links: List<u32>, flow: F64 }

// Each link's load, given each demand's routes.
internal fn link_loads(link_count: Size, routes: [List<Route>]) -> List<F64> {
  claim result.size == link_count
  claim every link in 0..link_count { identical(result[link], load_on(link, routes)) }

  var loads = List.filled(link_count, 0.0)
  for its_routes in routes {
    spec before_demand = loads
    for index, route in its_routes {
      invariant every link in 0..link_count {
        identical(loads[link], plus_routes(before_demand[link], link, its_routes[..index]))
      }

      for crossed in route.links { loads[crossed] += route.flow }
    }
  }

  loads
}

// The sum of the flows that cross a link, added in order.
pub spec fn load_on(link: Int, routes: [List<Route>]) -> F64 {
  last = routes.last() else return 0.0
  plus_routes(load_on(link, routes[..routes.size - 1]), link, last)
}

spec fn plus_routes(load: F64, link: Int, routes: [Route]) -> F64 {
  last = routes.last() else return load
  plus_crossings(plus_routes(load, link, routes[..routes.size - 1]), link, last.links, last.flow)
}

spec fn plus_crossings(load: F64, link: Int, path: [u32], flow: F64) -> F64 {
  last = path.last() else return load
  before = plus_crossings(load, link, path[..path.size - 1], flow)
  if last == link { before + flow } else { before }
}

// Drops the routes that carry nothing, and gives the busiest one whatever the others leave of the
// amount, so that rounding errors can't build up from one round to the next.
internal fn settle(edit routes: List<Route>, amount: F64) {
  routes.retain(route => route.flow > 0.0)
  busiest = routes.find_max_by(route => route.flow) else return
  routes[busiest].flow = 0.0
  routes[busiest].flow = amount - total_flow(routes)
}

pub fn total_flow(routes: [Route]) -> F64 {
  var total = 0.0
  for route in routes { total += route.flow }
  total
}

// Whether the flows add up to the amount, to within one rounding for each route.
pub fn adds_up(routes: [Route], amount: F64) -> Bool {
  (total_flow(routes) - amount).abs() <= F64(routes.size) * F64.epsilon() * amount
}

// Whether the routes carry all of a demand, each along a real path.
pub spec fn carries(network: Network, routes: [Route], demand: Demand) -> Bool {
  adds_up(routes, demand.amount) and every route in routes {
    route.flow > 0.0 and network.is_path(route.links, demand.from, demand.to)
  }
}

internal fn is_carried(network: Network, routes: [Route], demand: Demand) -> Bool {
  claim result == carries(network, routes, demand)

  adds_up(routes, demand.amount)
    and routes.all(
      route => route.flow > 0.0 and connects(network, route.links, demand.from, demand.to)
    )
}

fn connects(network: Network, path: [u32], from: Int, to: Int) -> Bool {
  claim result == network.is_path(path, from, to)

  var node = to
  for link in reverse path {
    if link >= network.links.size or not network.is_open[link] or network.links[link].to != node {
      return false
    }

    node = network.links[link].from
  }

  node == from
}
