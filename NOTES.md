# Notes

## Open questions about the spec
- **Which gap?** The spec doesn't define it. It's taken to be the usual relative gap: the share of all the cost that would be saved if every unit of flow paid only its demand's cheapest route's cost. It's an average, so a tiny demand can be further from its best route than the tolerance.
- **What's "best for everyone"?** It's taken to be the least total delay, even if some travelers are then slower than others.
- **Is a flat curve "rising"?** It's accepted, since the textbook examples need one. Only a falling curve is ruled out.

## Rules that must always hold
1. No traffic is lost or invented: a served demand's route flows are nonnegative, and add up to it within rounding.
2. I'm told that it converged only when the gap, measured on the very flows that I get, meets my tolerance.
3. A demand is listed as unserved exactly when it has no path, and then it loads no link.
4. Every route really leads from its demand's origin to its destination, and never over a closed link.
5. A link's load is the sum of the flows of the routes that cross it.
6. A closure never looks like a gain just because it cut some travelers off.
