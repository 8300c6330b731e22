# Notes

## Open questions about the spec
None.

## Rules that must always hold
1. No traffic is lost or invented: a served demand's route flows are nonnegative, and add up to it within rounding, whatever its size.
2. I'm told that it converged only when, at each class's own costs and on the very flows that I get, the gap meets my tolerance and every demand's own gap meets my demand tolerance.
3. A demand is listed as unserved exactly when no open path is allowed to its class, and then it loads no link.
4. Every route really leads from its demand's origin to its destination, and never over a closed link. Converged or not, it never uses a link that's barred to its class, or passes through one of its no-through nodes.
5. A link's load is the sum of the flows of the routes that cross it, each times its class's weight.
6. A closure never looks like a gain just because it cut some travelers off, and closing links that carry nothing changes nothing.
7. Valid input of ordinary size isn't refused, and a refusal never blames something that's valid.
8. Solving never crashes or hangs my program, and gives exactly the same answer on every run, and on any number of cores.
9. Starting from a converged answer, with nothing changed, gives me exactly that answer again, in 0 rounds.
10. The order of my demands makes little difference to how long a run takes, and every answer and refusal goes by my own numbering.
11. No change makes the street grids that are used for timing slower, with classes and starts or without, and starts cost no time to a caller that gives none.

## Other rules
- A demand that names a node outside the network is refused, and not listed as unserved.
- A demand of 0 has no routes, but is still listed as unserved if it has no path.
- A demand that ends where it starts is served by one route with no links.
- Demands with the same two ends are kept apart, each with its own routes.
- Routes come in no particular order. Where several splits give the same loads, any one may be returned.
- The work after a closure starts from the routes before it. A closed route's flow goes to the busiest one that its demand has left, where a start would share it out. So `after` can differ from an `assign` on the closed network, with a start or without, as two answers that meet the tolerances can.
- A closed link has a load of 0, and the delay that it would have when empty.
- When there's no delay at all, the gap is 0 and the price of anarchy is 1.
- A call fails with `:bad_delay` if a curve is negative, falling or not finite at a load that the work reaches, even in an early round. For a plan, its marginal delay must be finite too.
- It fails with `:out_of_range` if the total demand, weighted or not, is over half the largest float. It also does if a total delay, cost or sum of tolls overflows, weighted or not, or the total cost is too small for the gap to be measured. A demand's own gap is never a reason to refuse input.
- A flow times its weight is rounded like any product, so a load that's too small for a float is 0, and isn't refused.
- Only a start's routes and its number of links are read. Its flows keep their shares even if they add up to more than a float holds.
- A start's route is dropped if its flow isn't positive and finite, if its share or its new flow is too small for a float, or if it names a link that the network lacks.
- A start's route may visit a node or cross a link twice. Each crossing loads the link, and the work converges from it as from any other.
- A caller that lists every kind of refusal, or every field of a record, may have to change when one is added.
