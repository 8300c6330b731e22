// Gives the demands new routes, along the cheapest paths.

import ./flows { Flows }
import ./moderation { are_small }
import ./problems { Problem }
import ./refusals { is_due_to_extremes }
import ./routes { Route, are_all_routed, are_routes, sends }
import ./surveys { DemandGroup, Surveyor }
import ./sweeps { balance_each }
import ./traffic { Traffic }

// How many groups of demands are searched side by side. It's fixed, so that the cores don't affect
// the answer.
const batch_size = 16

// Offers each demand its cheapest path, and shifts flow to it. This searches a few groups at a
// time, at the latest costs. With one search for all, everyone would be offered the same few
// shortcuts, the first comers would fill them, and a large problem would take several times as many
// rounds.
internal fn explore(surveyor: Surveyor, edit flows: Flows) fails Problem {
  spec network = surveyor.network

  proved require flows.traffic.is_on(network)
  proved require are_all_routed(network, surveyor.demands, flows.routes)
  proved require if are_small(surveyor.demands, network.classes) { flows.is_bounded() }
  claim flows.continues(old flows), are_all_routed(network, surveyor.demands, flows.routes)
  claim if fails problem { is_due_to_extremes(problem, network, surveyor.demands) }

  for batch in surveyor.groups.chunks(batch_size) {
    flows.traffic.check_costs()
    survey = surveyor.survey(batch, flows.routes, flows.traffic)
    for shortcut in take survey.shortcuts { flows.add_route(shortcut.demand, shortcut.links) }
    for group in batch { _ = balance_each(edit flows, group.demands, 0.0) }
  }
}

// Puts all of each demand that has no route on its cheapest path.
internal fn route_newcomers(surveyor: Surveyor, traffic: Traffic, edit routes: [List<Route>])
    fails Problem {
  spec network = surveyor.network

  proved require traffic.is_on(network) and are_routes(network, surveyor.demands, routes)
  proved require if are_small(surveyor.demands, network.classes) { traffic.is_bounded() }
  claim if succeeds { are_all_routed(network, surveyor.demands, routes) }
  claim every demand, earlier in old routes {
    earlier.is_empty() or identical(routes[demand], earlier)
  }

  claim if fails problem { is_due_to_extremes(problem, network, surveyor.demands) }

  traffic.check_costs()
  survey = surveyor.survey(lacking_routes(surveyor, routes), routes, traffic)
  spec shortcuts = survey.shortcuts
  for done, shortcut in take survey.shortcuts {
    invariant every earlier in shortcuts[..done] { not routes[earlier.demand].is_empty() }

    edit its_routes = routes[shortcut.demand]
    if its_routes.is_empty() {
      its_routes.push(Route {
        links: shortcut.links,
        flow: surveyor.demands[shortcut.demand].amount,
      })
    }
  }
}

// The groups that have a demand with no route. After a start there are usually few.
fn lacking_routes(surveyor: Surveyor, routes: [List<Route>]) -> List<DemandGroup> {
  proved require routes.size == surveyor.demands.size
  claim every group in result { group.fits(surveyor.network, surveyor.demands) }
  claim every index, demand in surveyor.demands {
    if sends(surveyor.network, demand) and routes[index].is_empty() {
      any group in result { group.demands.has(index) }
    }
  }

  var lacking = List<DemandGroup>()
  for done, group in surveyor.groups {
    invariant every earlier in surveyor.groups[..done] {
      every demand in earlier.demands {
        if routes[demand].is_empty() {
          any kept in lacking { kept.demands.has(demand) }
        }
      }
    }

    if group.demands.any(demand => routes[demand].is_empty()) { lacking.push(group) }
  }

  lacking
}
