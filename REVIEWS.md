# Reviews

## 2027-01-08, of fede0a1
I found one bug, which costs time and convergence. I saw no lost flow, no panic, and no false claim of convergence.

### Bug: a trip table in its natural order takes minutes and doesn't converge, where the same trips shuffled take seconds
**Input.** A square mesh of queues, with an equal demand between every two nodes, listed by origin and then by destination. The options are the defaults. At the answer, the busiest link is 90% full.

```stet
import random
import wardrop { Curve, Demand, Link, Network }

fn main() {
  (side, amount) = (16, 0.88)
  var links = List<Link>(), demands = List<Demand>()
  for from in 0..side * side {
    for to in 0..side * side {
      if (from / side - to / side).abs() + (from % side - to % side).abs() == 1 {
        links.push(Link { from, to, curve: Curve.queue(0.001, 1000.0) })
      }

      demands.push(Demand { from, to, amount })
    }
  }

  var shuffled = copy demands, rng = random.new(1)
  rng.shuffle(edit shuffled)
  for trips in [demands, shuffled] {
    found = wardrop.assign(Network(side * side, links), trips, :planned)
    Console.print("{found.is_converged} after {found.rounds} rounds, with a gap of {found.gap}")
  }
}
```

**The right answer** is a converged assignment, in seconds. The order of the demands doesn't change the problem, and the package itself solves it in about ten rounds once they're shuffled. README.md's warning about a demand with hundreds of routes doesn't apply, since in order none has more than 32.

**What it did,** on four cores:

| Side | Links | Amount | Curve | Goal | In order | Shuffled |
|-:|-:|-:|-|-|-|-|
| 20 | 1,520 | 0.45 | that queue | planned | **not converged**, 1,000 rounds, 268 s | 11 rounds, 11 s |
| 16 | 960 | 0.88 | that queue | planned | **not converged**, 1,000 rounds, 93 s | 10 rounds, 3.9 s |
| 16 | 960 | 0.88 | that queue | selfish | 371 rounds, 31 s | 8 rounds, 1.3 s |
| 16 | 960 | 0.88 | `bpr(1.0, 600.0)` | planned | 352 rounds, 31 s | 6 rounds, 1.4 s |
| 16 | 960 | 0.88 | `bpr(1.0, 600.0)` | selfish | 168 rounds, 13 s | 5 rounds, 0.9 s |

The two that didn't converge said so, with gaps of 5.7e-6 and 1.9e-6. It doesn't need exact ties: with each latency and amount drawn within 50% of those above, the third row took 714 rounds and 53 s, against 11 rounds and 5 s. It's older than starts, since 9fc045c takes the same rounds on the last row.

### For the owner to decide
None of these breaks a written rule, but each could hurt a user. Unless it says otherwise, each has two links from node 0 to node 1, and one demand.

1. **Where a toll makes two routes tie, the totals depend on the order of the links.** Take `bpr(10.0, 2000.0)`, and `bpr(6.0, 2000.0)` with a toll of 2, for a value of time of 0.5 and a demand of 100. Every run below converges. README.md warns that a total can be off by "many times the tolerance", and here it's off by about a quarter. With constant curves, both 600 and 1,000 have a gap of 0, so no tolerance helps. A start can tip it too: in 19 of the 160,000 drawn selfish runs, the totals with and without one differed by over 0.2%, and once they were 262 and 444.

   | | Total delay | Tolls paid | Price of anarchy | Closing the toll road adds |
   |-|-:|-:|-:|-:|
   | Toll road listed first | 600 | 200 | 1 | 400 |
   | Toll road listed second | 1,000 | 0 | 1.67 | 0 |
   | Either, with a tolerance of 1e-12 | 787 | 106 | 1.31 | 213 |

2. **A custom curve that breaks README.md's conditions gives a wrong plan, with no warning.** Take the rising delay `1 + 9x^8 / (1 + x^8)`, whose `load * delay` isn't convex, beside constant 11, with a demand of 2. The plan converges at 19.93, with a price of anarchy of 1, though 15.03 is possible. A wrong slope does the same: a delay of `x` with a slope of 0, beside constant 1, with a demand of 1, gives a price of 1 and not 4/3.
3. **A converged answer can list a far slower route, if it carries very little.** Solve constant 30 beside linear (10, 0.02) for 1,000.0005, to 1e-12. Make the constant 60, and start from that answer. It converges in 0 rounds, with 0.0005 on a route that takes twice as long as the other.
4. **A demand with many routes runs out of rounds,** as README.md says it can. A single demand of 2,000, between opposite corners of a 20 by 20 grid of `bpr(1.0, 600.0)`, is enough for a plan to miss the defaults.
5. **A start that's made by hand can keep a run from converging.** Link 0 is linear (1, 1), and link 1 leads back to node 0 with constant 0. Start a demand of 10 on the route `[0, 1, 0]`. After 1,000 rounds it's all still there, with a gap of 0.5, and it says that it hasn't converged.

### What else I tried, and found right
- Both of README.md's examples print what it shows.
- Starts on the three-class street grid, for both goals: nothing changed, 0.1 to 2 times the demand, another value of time, no tolls, 100 closed links, a new road, and 40 runs that each start from the last. Where I compared them with runs from nothing, both converged, and the totals agreed to 1e-5.
- 160,000 drawn networks of 2 to 11 nodes, half of them with classes and tolls. Each was solved for both goals, repeated from its own answer, and then changed and solved with and without a start. All converged, and every repeat was exact. No price of anarchy was under 0.9999, or over 1.3334 with linear curves and no tolls, and no closure helped a plan by over 1e-5.
- Starts with the demands reversed, with demands that are 0, unserved or go nowhere, from an empty network, and made by hand with repeated routes and flows of 5e-324. Flows made by hand whose sum overflows lose their shares, but the run ends at the right answer.
- Many ties: 100 and 500 equal links side by side converge. 2,000 run out of rounds, and say so.

## 2027-01-08, a second review, of d265e27
I found one bug, which again costs time and convergence. I saw no panic, no wrong refusal, and no false claim of convergence.

### Bug: a plan for queues that are nearly full, or overloaded, takes minutes and misses the default rounds
**Input.** A square mesh of queues with two speeds, and equal demands between drawn nodes. The options are the defaults. The demands are in random order already, so the shuffle that avoids the first review's bug is no answer here.

```stet
import random
import wardrop { Curve, Demand, Link, Network }

fn main() {
  (side, count, amount) = (20, 4000, 3.0)
  nodes = side * side
  var links = List<Link>(), rng = random.new(1)
  for from in 0..nodes {
    for to in 0..nodes {
      if (from / side - to / side).abs() + (from % side - to % side).abs() == 1 {
        capacity = if rng.below(2) == 0 { 100.0 } else { 1000.0 }
        links.push(Link { from, to, curve: Curve.queue(0.001, capacity) })
      }
    }
  }

  rng = random.new(2)
  trips =
    List.filled_by(count, _ => Demand { from: rng.below(nodes), to: rng.below(nodes), amount })
  found = wardrop.assign(Network(nodes, links), trips, :planned)
  Console.print("{found.is_converged} after {found.rounds} rounds, with a gap of {found.gap}")
}
```

**The right answer** is a converged plan, in seconds, with a total delay of about 5,219.4 and no link over its capacity. A short solver that I wrote separately, by the method of multipliers, met both default tolerances in 21 s on one core, once its penalty was tuned. It took 18 s for the last row below. README.md doesn't warn that load costs so much time, and solves 39,600 links in 20 s.

**What it did,** on four cores:

| Side | Links | Count | Amount | Fullest link | The plan | With 10,000 rounds allowed |
|-:|-:|-:|-:|-:|-|-|
| 20 | 1,520 | 4,000 | 2.5 | 87% | 30 rounds, 3 s | |
| 20 | 1,520 | 4,000 | 3 | 99.8% | **not converged**, 1,000 rounds, 93 s | 1,601 rounds, 219 s |
| 16 | 960 | 2,000 | 3 | 82% | 20 rounds, 0.4 s | |
| 16 | 960 | 2,000 | 4 | 97% | 410 rounds, 21 s | |
| 16 | 960 | 2,000 | 5 | 167% | **not converged**, 1,000 rounds, 68 s | 2,861 rounds, 167 s |

The two that didn't converge said so, with gaps of 3.3e-6 and 5.1e-6, and no demand had more than 148 routes. With a tolerance of 1e-4, they take 4 s and 6 s. Selfish runs converge, but slow down too, from 1 s in the first row to 45 s in the second.

**Five links are enough to miss the rounds.** Take `queue(0.001, 10)` from node 2 to 3, `queue(0.01, 10)` from 0 to 1, `queue(0.001, 1)` from 3 to 1, `queue(0, 1)` from 0 to 3, and `queue(0.001, 1000)` from 3 to 0. The demands all go to node 1: 0.8 from node 3, 13 from 2, 18.3 from 3, and 5 from 0. The selfish run needs 1,612 rounds, and the plan 84,238. With the demands reversed, they need 1 and 2.

### For the owner to decide
Neither breaks a written rule, but each could hurt a user. Both use README.md's two roads from node 0 to node 1: link 0 is constant 30, and link 1 is linear (10, 0.02).

1. **A jam still hides a bad route, if the same travelers cross it.** Add `bpr(10.0, 10.0)` from node 1 to node 2, and send 1,500 from 0 to 2. It converges in 0 rounds, with both gaps at 1.3e-8, while all 1,500 take 40 minutes beside an empty road of 30. Closing link 1 is said to save 15,000 minutes, and closing link 0 to cost nothing. In truth the first saves nothing, and the second costs 15,000. For a plan, closing link 1 is said to save 15,000, where it costs 5,000. These are the very figures of the ticket on jammed roads, with the jam moved onto the trip. A tolerance of 1e-12 gives the right effects. In a town of 40 zones with one mistyped access road, the harm was small: no load was off by more than 17.
2. **In a plan, each class's delay and tolls depend on how the classes are numbered.** Send 1,000 cars that pay 2 on link 1, and 200 trucks of weight 2.5 that pay 10. If cars are class 0, the trucks suffer 4,000 minutes and the tolls come to 2,000. If trucks are, they suffer 6,000 and the tolls come to 1,000. Both plans have a gap of 0, so no tolerance helps. NOTES.md allows any split with the same loads, but README.md offers these totals "in a plan too", and doesn't say that they're one choice of many.

### What else I tried, and found right
All of it ran from a separate program that added the package with `stet add`.
- 42,000 drawn networks of 2 to 9 nodes, for both goals, with free links, BPR powers from 0 to 8, overloaded queues, knees of 0.9999 and classes. None was refused, and all but two converged. One became the five links above. The other was a plan on custom curves that are free until they're full, which stopped at a total delay of 3e-28 with a gap of 1, and said so.
- Street grids with square-root, tenth-power and Akçelik curves, with up to 30 classes, cut by a river with three bridges, and with tolerances down to 1e-14 and demand tolerances down to 1e-10.
- A leaf-and-spine network at 50% to 105% of its capacity, a chain of 300 pairs of links, a route of 200,000 links, demands cut into 10,000 equal parts, and 30,000 classes. All converged within 5 s.
- Closing each of a grid's 840 links, for both goals. Each effect was within about 5 of the one at a tolerance of 1e-12, on totals of over 350,000, and no closure helped a plan.
