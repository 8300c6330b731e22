# wardrop
A Stet package that spreads origin-to-destination demands over links that slow down with use. It finds the **selfish** equilibrium, where nobody can arrive sooner by changing route, and the **planned** arrangement with the least total delay. It can compare the two, or show what closing a link would do.

Add it with `stet add PATH/TO/THIS/FOLDER local/wardrop`. Then:

```stet
import local/wardrop { Curve, Demand, Link, Network }

fn main() {
  // Two one-way links from node 0 to node 1: a wide, slow road, and a short one that jams.
  network = Network(2, [
    Link { from: 0, to: 1, curve: Curve.constant(30.0) },
    Link { from: 0, to: 1, curve: Curve.linear(10.0, 0.02) },
  ])
  demands = [Demand { from: 0, to: 1, amount: 1500.0 }]

  found = wardrop.assign(network, demands)
  if not found.is_converged { Console.print("stopped at a gap of {found.gap}") }
  for index in found.unserved { Console.print("demand {index} has no path") }
  for route in found.routes[0] {
    Console.print("{route.flow} take links {route.links} in {found.route_delay(route)} minutes")
  }

  if wardrop.compare_with_plan(network, demands).price_of_anarchy is some(price) {
    Console.print("selfishness costs {price.to_fixed(2)} times as much as a plan")
  }

  Console.print(match wardrop.compare_with_closure(network, demands, [0]).effect {
    :changes_delay(minutes) => "closing link 0 adds {minutes} minutes"
    :strands(stranded) => "closing link 0 cuts off demands {stranded}"
    :not_converged => "more rounds are needed"
  })
}
```
```text
1000 take links [1] in 30 minutes
500 take links [0] in 30 minutes
selfishness costs 1.13 times as much as a plan
closing link 0 adds 15000 minutes
```
demo/main.stet is a longer example, of a town that's better off without its bridge. Build it with `stet build demo/main.stet -o tmp/demo`.

## Calls
Nodes are numbered from 0, and links and demands by their place in your lists. Use any units, as long as they agree.

| Call | What it gives |
|-|-|
| `Network(node_count, links)` | A network of one-way links. A two-way road is two links. |
| `network.without(closed)` | The same network with those links closed. Every link keeps its number. |
| `assign(network, demands, goal, options)` | An `Assignment`. The goal is `:selfish`, the default, or `:planned`. |
| `compare_with_plan(network, demands, options)` | The `selfish` and `planned` assignments, and if both converged, `price_of_anarchy`, the ratio of their total delays. |
| `compare_with_closure(network, demands, closed, goal, options)` | The assignments `before` and `after`, and the `effect`: the demands that are cut off, or if none is, the change in total delay. |

An `Assignment` has each link's `loads` and `delays`, each demand's `routes` (with their `links` and `flow`), the `unserved` demands, `total_delay`, `gap`, `rounds` and `is_converged`. Bad input fails with a `Problem`, which names the link or demand at fault if there is one.

The **gap** is the share of all the cost that would be saved if every unit of flow paid only what its demand's cheapest path costs now. The cost is the delay, or for a plan the marginal delay, which also counts the delay caused to others. The work stops when the gap meets the tolerance or the rounds run out, and the default is `Options { tolerance: 1e-6, max_rounds: 1000 }`. Running out isn't a failure, so look at `is_converged`. Before you trust a small difference between two totals, try a tighter tolerance. A very tight one can take many more rounds: of 100,000 small random networks, all reached 1e-6 in the default rounds, and all but 8 reached 1e-11.

| Curve | Delay |
|-|-|
| `Curve.constant(delay)` | `delay` |
| `Curve.linear(free_delay, slope)` | `free_delay + slope * load` |
| `Curve.bpr(free_delay, capacity, alpha = 0.15, power = 4)` | `free_delay * (1 + alpha * (load / capacity)^power)`, the usual curve for roads |
| `Curve.queue(latency, capacity, knee = 0.99)` | `latency + 1 / (capacity - load)` up to a load of `knee * capacity`, and along its tangent from there |
| `Curve.custom(delay, slope)` | Your own named functions of the load, for the delay and its derivative |

A capacity is never a hard limit, so compare it with `loads` to find overloaded links. A custom delay must be continuous, never fall, and be finite up to the total demand. For a plan to be the best one, `load * delay` must also be convex, as it is for the other curves.

## What's proved
Of every assignment that's returned, converged or not:
- A demand is listed as unserved exactly when no path of open links serves it.
- `is_converged` is true exactly when the reported gap meets the tolerance, and otherwise every allowed round was used. That the gap is measured correctly is only tested.
- Each link's load is the floating-point sum of the flows of the returned routes that cross it.

A closure's effect lists exactly the demands with flow that lost their last path. A change in delay, or a price of anarchy, is given only if both sides converged.

**Checked on every call,** with a panic if it were ever false: an unserved demand has no routes, and so loads no link. A served demand's routes are real paths over open links. Their flows are positive, and add up to the demand to within 2^-52 of it for each route.

**Only tested:** the curves, the shortest paths, the gap, the delays and totals, that a plan is the best one, and that the work converges and valid input isn't refused. The tests use textbook examples, a thousand small networks judged by listing every path, and numbers from all over a float's range.

## Speed
bench/main.stet times a congested street grid. Its searches use every core, and the answer doesn't depend on how many there are. On four cores:

| Links | Demands | Tolerance | Selfish | Planned | Memory |
|-:|-:|-:|-:|-:|-:|
| 3,480 | 10,000 | 1e-6 | 0.06 s | 0.12 s | |
| 39,600 | 90,000 | 1e-5 | 7 s | 19 s | 130 MB |
| 39,600 | 1,000,000 | 1e-4 | 25 s | 69 s | 1.1 GB |
