# Notes

## Open questions
The spec is silent on these. Each has the answer that the service gives today.

- **Is every way through an arrival a route?** Yes. Designers enter points and the legs between
  them, and each way from a point that no leg reaches to a point that no leg leaves is a route. So no
  combination of branches is overlooked. One that's never meant to be flown is just left unapproved.
- **What is a descent limit?** The most feet that a class can lose in a nautical mile. A leg may give
  a class a different limit. Speed and wind aren't modeled, and there's no least rate of descent.
- **May an aircraft climb on an arrival?** No. It may fly level or descend.
- **Which relaxation is the smallest?** The one that moves the route's altitude restrictions by the
  fewest feet in total. Distances and descent limits are never relaxed.
- **Does an approval outlast an edit?** It stays with the revision that was reviewed. An edit makes a
  new revision, which starts with no approvals, even for the routes that didn't change.
- **Is there more than one facility?** No. Everyone with an account can read every arrival.

## Rules that must always hold
1. A route that's called flyable comes with altitudes in whole feet that meet all of its restrictions
   and descent limits, and a route that has such altitudes is never called impossible.
2. A point's window has every altitude at which the route can be flown there, and no others.
3. A restriction on one branch never narrows a route that doesn't use it.
4. An impossible route shows the restrictions that clash, and each pair that it shows really does.
5. The suggested relaxation makes the route flyable, and no smaller one would.
6. An impossible route is never approved for that aircraft class.
7. Only a reviewer approves a route, and what they approved never changes afterward.
