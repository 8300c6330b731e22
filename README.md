# wardrop
This Stet package works out where traffic goes when links slow down with use, as roads and data links do. You give it a network, a delay curve for each link, and the demands that have to cross it. It gives you each link's load and the routes in use.

It finds either the **selfish** equilibrium, where nobody can arrive sooner by changing route, or the **planned** arrangement, which has the least total delay even if some travelers are then slower than others. It can also compare the two, or show what closing a link would do.

## Assigning traffic
Add the package to your project with `stet add PATH/TO/THIS/FOLDER local/wardrop`. Save this as src/main.stet, and run it with `stet run src/main.stet`.

```stet
import local/wardrop { Curve, Demand, Link, Network }

fn main() {
  // Two one-way links from node 0 to node 1: a wide, slow road, and a short one that jams.
  network = Network(2, [
    Link { from: 0, to: 1, curve: Curve.constant(30.0) },
    Link { from: 0, to: 1, curve: Curve.linear(10.0, 0.02) },
  ])

  found = wardrop.assign(network, [Demand { from: 0, to: 1, amount: 1500.0 }])
  if not found.is_converged { Console.print("gap {found.gap}, and {found.worst_gap} at worst") }
  for index in found.unserved { Console.print("demand {index} has no path") }
  for route in found.routes[0] {
    Console.print("{route.flow} take links {route.links} in {found.route_delay(route)} minutes")
  }
}
```
```text
1000 take links [1] in 30 minutes
500 take links [0] in 30 minutes
```
Travelers fill the short road until it's as slow as the wide one. Nodes are numbered from 0, and links and demands by their place in your lists. You can use any units, as long as they agree.

The package works in **rounds**. Each one finds the quickest paths at the current delays, and shifts flow toward them. Two numbers say how much is left to gain:
- The **gap** is the share of all the delay that would be saved if everyone took only as long as their quickest path takes now.
- A demand's **own gap** is the same share of just its own delay, and `worst_gap` is the largest of these. It's there because one badly jammed link can have nearly all of the delay, and hide what's left to gain elsewhere.

The work has **converged** when both are small enough, which by default is 1e-6 for the gap and 1e-3 for the worst gap. It stops then, or after 1,000 rounds. Running out of rounds isn't a failure, so always look at `is_converged`.

## What's proved, and what's only tested
These are proved of every answer, whether or not it converged:
- No traffic is lost or invented. A served demand's route flows are positive, and add up to it within rounding.
- Every route leads from its demand's origin to its destination, by a way that the demand may take.
- Exactly the demands with no path are listed as unserved, and they load no link.
- The loads, delays, totals and gaps are those of the routes that you get.
- `is_converged` is true exactly when both gaps meet their tolerances.

It's also proved that solving always ends and never panics, provided that your custom curves return.

It's only tested that the work converges, that it does so quickly, and that a plan is the best one. Nothing is proved about how near a converged answer's loads and totals are to an exact equilibrium's. The full lists of [what's proved](#whats-proved-in-full) and [what's only tested](#whats-only-tested-in-full) are below.

## Before you rely on an answer
The examples here use the two roads above, unless they give other links.

### A closure's effect may be wrong if it's small beside the totals
A total delay can be off by many times the tolerance, as a share of it. So try tighter tolerances before you trust a small effect.

A jam that the same travelers cross can hide their bad routes from both gaps, and even reverse the sign of the effect. Add a link 2 from node 1 to node 2 with `Curve.bpr(10.0, 10.0)`, and send the 1,500 on to node 2. With the default options the run converges at once, though everyone takes 40 minutes on link 1 beside an empty road of 30. A tolerance of 1e-12 gives the true changes in total delay:

| Goal | Closed link | By default | With a tolerance of 1e-12 |
|-|-:|-:|-:|
| Selfish | 0 | 0 | +15,000 |
| Selfish | 1 | -15,000 | 0 |
| Planned | 0 | 0 | +20,000 |
| Planned | 1 | -15,000 | +5,000 |

### A toll can make routes tie
Where a toll makes a quick route and a slow one cost about the same, two converged answers can have very different total delays and tolls, and so can give very different comparisons. Send 100 over `Curve.bpr(10.0, 2000.0)`, beside `Curve.bpr(6.0, 2000.0)` with a toll that's worth 4 minutes. The total delay is 600 or 1,000, depending on which link is listed first, and with a tolerance of 1e-12 it's 787 either way. If the curves are constant, no tolerance helps.

### Each class's totals may be one choice of many
A plan cares how much load each link has, and not whose it is. So any split among the classes that meets both tolerances may be returned, and you may get another if you renumber the classes, reorder the demands or give a start. No tolerance settles it.

Send 1,000 cars that pay 2 on the short road, and 200 trucks of weight 2.5 that pay 10 there. Both of these plans have a gap of 0, as does any mix of them:

| On the short road | Loads | `total_delay` | Cars' delay | Trucks' delay | All tolls |
|-|-|-:|-:|-:|-:|
| 200 trucks | 1,000 and 500 | 40,000 | 30,000 | 4,000 | 2,000 |
| 500 cars | 1,000 and 500 | 40,000 | 25,000 | 6,000 | 1,000 |

- **Rely on** `unserved`, and as nearly as the tolerances allow, on the plan's own `total_delay`, and on the load and delay of each link with a built-in curve that rises. Load can move freely between flat links that tie.
- **Don't rely on** a demand's `routes`, or on a class's `flows`, `total_delay` or `tolls_paid`, or even on their sums over all classes. They're true of the plan that you got, but needn't be of another that's as good.

A selfish answer's split is open in the same way, wherever several classes are each torn between the same routes.

### A route with very little flow can be much slower than the best
Both gaps limit what could be saved in total, and not what each traveler could. So a converged answer can leave 0.0005 of a demand of 1,000 on a route that takes twice as long as the other. A tighter tolerance leaves less there.

### A demand with hundreds of routes can run out of rounds
A demand gains at most one route in a round, so one that spreads over hundreds of routes can need a larger `max_rounds`. One whose right split needs a flow too small for a float never converges.

### A custom curve is taken on trust
Its delay must be continuous and never fall, though it may be flat. Its slope must be its delay's derivative, and for a plan to be the best one, `load * delay` must be convex, as it is for the other curves. Nothing proves or checks those last two. If either is false, a plan can be called converged and be far from the best.

A plan needn't converge unless the slope is continuous too, and it says so if it didn't. So round off the corners of a curve that's made of straight pieces.

### Loads can go far past a capacity
A capacity is never a hard limit, so compare it with `loads` to find overloaded links.

Every curve, of any kind, must be finite up to the total weighted demand and a rounding error past it, and for a plan so must its marginal delay. One that overflows there may be refused with `:bad_delay`, even if it wouldn't at the answer. `Curve.bpr(1.0, 10.0, 1.0, 200.0)` with a demand of 1,000 is one.

## Calls
| Call | What it gives |
|-|-|
| `Network(node_count, links)` | A network of one-way links. A two-way road is two links. |
| `network.without(closed)` | The same network with those links closed. Every link keeps its number. |
| `network.with_classes(classes)` | The same network with those classes, in place of the ones it has. Closed links stay closed. |
| `assign(network, demands, goal, options, start)` | An `Assignment`. The goal is `:selfish`, the default, or `:planned`. The start is an earlier `Assignment`, or by default none. |
| `compare_with_plan(network, demands, options)` | The `selfish` and `planned` assignments, and if both converged, `price_of_anarchy`, the ratio of their total delays. |
| `compare_with_closure(network, demands, closed, goal, options)` | The assignments `before` and `after`, and the `effect`: the demands that are cut off, or if none is, the change in total delay. |

An `Assignment` has each link's `loads` and `delays`, each demand's `routes` (with their `links` and `flow`), the `unserved` demands, `total_delay`, `gap`, `worst_gap`, `rounds` and `is_converged`. `by_class` has each class's `flows` on every link, the `total_delay` that its vehicles suffer and its `tolls_paid`, in a plan too. None of those three is weighted. Bad input fails with a `Problem`, which names the link, class or demand at fault if there is one.

The default options are `Options { tolerance: 1e-6, max_rounds: 1000, demand_tolerance: 1e-3 }`. `tolerance` limits `gap`, and `demand_tolerance` limits `worst_gap`, so with a `demand_tolerance` of 1 only the gap counts.

Strictly, both gaps are shares of **cost**. That's the delay plus the toll divided by the value of time, or for a plan just the marginal delay, which also counts the delay caused to others. Each demand is set against the cheapest path that its class may take. In the gap each flow counts by its weight, while in the worst gap a tiny demand counts as much as a huge one. A demand that's unserved, has no flow or pays nothing has an own gap of 0.

## Curves
| Curve | Delay |
|-|-|
| `Curve.constant(delay)` | `delay` |
| `Curve.linear(free_delay, slope)` | `free_delay + slope * load` |
| `Curve.bpr(free_delay, capacity, alpha = 0.15, power = 4)` | `free_delay * (1 + alpha * (load / capacity)^power)`, the usual curve for roads |
| `Curve.queue(latency, capacity, knee = 0.99)` | `latency + 1 / (capacity - load)` up to a load of `knee * capacity`, and along its tangent from there |
| `Curve.custom(delay, slope)` | Your own named functions of the load, for the delay and its derivative |

## Comparisons
This compares the two roads' equilibrium with a plan, with a closure, and with next year's traffic.

```stet
import local/wardrop { Curve, Demand, Link, Network }

fn main() {
  network = Network(2, [
    Link { from: 0, to: 1, curve: Curve.constant(30.0) },
    Link { from: 0, to: 1, curve: Curve.linear(10.0, 0.02) },
  ])
  demands = [Demand { from: 0, to: 1, amount: 1500.0 }]

  if wardrop.compare_with_plan(network, demands).price_of_anarchy is some(price) {
    Console.print("selfishness costs {price.to_fixed(2)} times as much as a plan")
  }

  Console.print(match wardrop.compare_with_closure(network, demands, [0]).effect {
    :changes_delay(minutes) => "closing link 0 adds {minutes} minutes"
    :strands(stranded) => "closing link 0 cuts off demands {stranded}"
    :not_converged => "more rounds are needed"
  })

  // A second run, with 2% more traffic, starts from the first.
  this_year = wardrop.assign(network, demands)
  next_year = wardrop.assign(network, [Demand { ..demands[0], amount: 1530.0 }], start: this_year)
  if next_year.is_converged { Console.print("next year {next_year.loads[0].round()} take link 0") }
}
```
```text
selfishness costs 1.13 times as much as a plan
closing link 0 adds 15000 minutes
next year 530 take link 0
```
demo/main.stet is a longer example, of a town that's better off without its bridge. Run it from this folder with `stet run demo/main.stet`.

## Cars, trucks, zones and a toll
Several **classes** of traffic can share the links, each under its own rules. Classes are numbered by their place in your list.

```stet
import local/wardrop { Class, Curve, Demand, Link, Network, Toll }

fn main() {
  (suburb, center, village) = (0, 1, 2)
  (old_road, bridge) = (0, 1)
  roads = Network(3, [
    Link { from: suburb, to: center, curve: Curve.constant(30.0) },
    Link { from: suburb, to: center, curve: Curve.linear(10.0, 0.02) },
    Link { from: suburb, to: village, curve: Curve.constant(2.0) },
    Link { from: village, to: center, curve: Curve.constant(2.0) },
  ])

  // Trips start and end in the zones, but nobody may cut through one.
  zones: List<Int> = [suburb, center, village]
  (cars, trucks) = (0, 1)
  network = roads.with_classes([
    // A minute is worth 0.50 to a driver, so the toll is as bad as 4 minutes.
    Class {
      no_through_nodes: zones,
      tolls: [Toll { link: bridge, price: 2.0 }],
      value_of_time: 0.5,
    },
    Class {
      weight: 2.5,
      barred_links: [old_road],
      no_through_nodes: zones,
      tolls: [Toll { link: bridge, price: 5.0 }],
    },
  ])

  found = wardrop.assign(network, [
    Demand { from: suburb, to: center, amount: 1000.0, class: cars },
    Demand { from: village, to: center, amount: 100.0, class: cars },
    Demand { from: suburb, to: center, amount: 200.0, class: trucks },
  ])
  if not found.is_converged { Console.print("gap {found.gap}, and {found.worst_gap} at worst") }
  for index in found.unserved { Console.print("demand {index} has no path that it may take") }
  for class, name in ["cars", "trucks"] {
    totals = found.by_class[class]
    Console.print("{name}: {totals.flows}, {totals.total_delay} minutes, {totals.tolls_paid} paid")
  }
}
```
```text
cars: [700, 300, 0, 100], 29000 minutes, 600 paid
trucks: [0, 200, 0, 0], 5200 minutes, 1000 paid
```
A network begins with one class, `Class {}`, and a demand's `class` is 0 unless you say otherwise.

| Field of a `Class` | Default | Meaning |
|-|-|-|
| `weight` | 1 | The load that one unit of its flow puts on a link. |
| `barred_links` | none | The links that it never uses. |
| `no_through_nodes` | none | The nodes where its routes may start or end, but that they never pass through. |
| `tolls` | none | Each is a `link`, and the `price` for one unit of flow to cross it. |
| `value_of_time` | 1 | The money that one unit of delay is worth. |

Amounts and flows are in vehicles. A link's load is the sum of flow times weight, and all classes suffer its one delay. No reported delay includes a toll, and both comparisons compare total delays. A plan keeps to the bars and the no-through nodes, but tolls don't sway it. A demand is unserved when its own class has no path, so a closure can strand trucks while cars get through.

`with_classes` refuses an empty list, a weight or value of time that isn't positive and finite, a link or node that the network lacks, a toll that's negative or isn't finite once divided by the value of time, and two of one class's tolls on one link. Other repeats are harmless, as is a toll on a barred link.

## Starting from an earlier answer
Give `assign` an earlier `Assignment` as its `start` to save rounds, as the example of comparisons does. The network, the demands, the goal and the options may all have changed, and the earlier run needn't have converged. Demands and links are matched by their numbers, so add new links at the end. To leave room for a new demand, give it an amount of 0 in the earlier run.

- Each demand begins on the routes that it had, in the same shares of its amount. If its amount hasn't changed, neither have its flows.
- The exception is a route that the demand may no longer take, as when a link is closed or barred, or the demand has other ends. That route is dropped, and the others share the whole amount in the proportions that they had.
- A demand that had no routes, or has none left, begins on its cheapest path, at the loads that those with routes begin with.
- Rounds are counted from 0 again. If none is allowed, or the start already meets both tolerances, you get the starting routes, with everything else worked out afresh.
- A start with another number of demands, or more links than the network has now, is refused with `:bad_start`.

The answer can differ from that of a run from nothing, as any two answers that meet the tolerances can. The two comparisons take no start.

## What's proved, in full
The proofs are about real floating-point arithmetic, so a sum here is a rounded one, in a fixed order. They assume that a custom curve's functions return, and that memory doesn't run out. The claims are in wardrop.stet and proved.stet.

**Every assignment that's returned,** converged or not, and from any start or none:
- `unserved` lists exactly the demands that have no path of open links that their class may take, in order and once each. They have no routes, and so load no link.
- Every other demand's routes are real paths over open links. They use no link that's barred to their class, and pass through none of its no-through nodes. Their flows are positive, and the last is the demand less the sum of the others. They add up to within 2^-51 of the demand, as a share of it, whatever its size. From 1e-50 to 1e50 that follows from the arithmetic. Beyond those, it holds because the sum is checked on every call, and routes would be merged until it passed.
- A link's load is the sum of the flows that cross it, each times its weight, and its delay is its curve's at that load. `total_delay` is the sum of load times delay, and `route_delay` is the sum of a route's delays.
- A class's flow on a link is the sum of its routes' flows there. Its delay and its tolls are the sums of those flows times the links' delays and its prices.
- `gap` is from 0 to 1, and is the gap of the returned routes, at the returned loads and each class's own costs, against the cheapest of all the paths that the class may take.
- `worst_gap` is from 0 to 1, and is the largest own gap of any demand, measured in the same way. What a demand pays is never too large or too small for that to be measured.
- `is_converged` is true exactly when both meet their tolerances, and otherwise every allowed round was used.

**In a converged answer,** little would be saved by moving any route's flow to another path that it may take, at the costs as they stand:
- Counted by its weight, the saving is at most `tolerance`, as a share of all the cost.
- It's at most `demand_tolerance`, as a share of what its whole demand pays, if that demand pays at least about 2e-308.

**With a start:**
- If it's a converged answer and nothing has changed, the answer that's returned is that one in every field, except that `rounds` is 0. That the call isn't refused is proved for the ordinary input below, and only tested beyond it.
- If no round is run, a demand whose amount is the same, and that may still take all of its routes, has exactly those routes and flows.

**The comparisons:**
- The price of anarchy is given exactly when both sides converged. It's the selfish total delay divided by the planned one, or 1 if they're equal.
- A closure's effect is `:strands` exactly when a demand with flow lost its last path, and it lists just those, in order and once each. Otherwise it's the total delay after less the total before if both sides converged, and `:not_converged` if not.

**Every call ends, and none panics,** except `route_delay` if it's given a link that the network doesn't have.

**Refusals:**
- `Network`, `without` and `with_classes` refuse exactly the input that's invalid, except that `Network` accepts any custom curve.
- `assign` and the two comparisons refuse bad options, demands and links to close. `assign` refuses a start as `:bad_start` exactly when it doesn't fit.
- Whatever a refusal names is really at fault. Less is proved of `:bad_delay`: only that the named link's curve is negative, falling, not a number or over 1e200, in delay or marginal delay, at some load up to 1e29. Even that needs every amount, weighted or not, to be at most 1e12.
- Valid input is refused only with `:bad_delay` or `:out_of_range`.

**Ordinary input is never refused,** however large the network is, and whatever routes a start has. That's valid input for which all of these hold:
- Each amount is 0, or from 1e-12 to 1e12.
- Each weight is at least 0.01, and no amount times its weight is over 1e12.
- No toll is over 1e24, as it is or divided by its value of time.
- Each curve is constant, linear, a queue with a knee of at most 0.99, or BPR with a power of 4, and its other parameters are 0 or from 1e-12 to 1e12.
- No demand can get to another node wholly on links that have no delay at any load.

The proof also covers any other curve that stays within the limits in src/moderation.stet, but nothing shows that yours does.

## What's only tested, in full
The tests check these, and no proof covers them:
- The work converges, and a plan is the best one. Shifting flow is proved to keep the rules above, but not to make progress.
- It takes few rounds in any order of the demands, and with queues that are full or overloaded. It also converges from a start whose routes go round loops.
- The BPR and queue formulas are right, as are every curve's marginal delay and the rules for which parameters of a curve or a class are valid. The proofs take these from the code. The constant, linear and custom delays are proved.
- The check on the flows' sum never has to merge routes, for demands under 1e-50 or over 1e50. That's drawn at every power of two.
- Valid input outside the limits above is accepted, unless its numbers go beyond a float's range.
- A start's flows keep their shares when an amount changes, a route is dropped or their sum overflows, and a demand with no routes begins on its cheapest path. A start saves rounds, and one that meets the tolerances after a change takes none.
- Closing links that carry nothing changes nothing, and the work after a closure begins with the closed routes' flow on the busiest one that's left.
- The answer is the same on any number of cores, which test/any_cores.stet checks.

The tests use textbook examples, and numbers from all over a float's range. A model that lists every path judges thousands of drawn networks, with every kind of curve, with closures, with classes, from starts in networks that have changed, beside jams, with overloaded queues, and with up to 40 origins.

No load on queues is known to run out of rounds, though that isn't proved. These drawn runs, half for each goal, all converged with the default options. They say nothing of larger networks, or of other mixes of curves.

| Runs | Networks | Rounds |
|-:|-|-|
| 4 million | 2 to 9 nodes and up to 12 demands, often many times overloaded. Half have only queues, and half have every built-in curve. | 100 at most |
| 4 million | The tests' worlds of 6 or 12 nodes, with very steep links, free links, jams and demands of very different sizes. Half have classes, and half a start. | 100 at most |
| 800 | Meshes of 224 or 528 queues with 250 or 800 demands, from about 0.6 to 10 times the load that fills them, and with knees from 0.9 to 0.9999. | 30 at most |

## Speed
On four cores, a congested street grid with 3,480 links and 10,000 demands takes about 0.1 s. One with 39,600 links takes 6 to 10 s for 90,000 demands, and about 40 s and 1.2 GB for a million. Three classes take 3 to 5 times as long as one, and a start makes a run with 2% more traffic 2 to 7 times as fast. [bench/README.md](bench/README.md) has all the timings, and says what they depend on.
