# Notes

## Open questions
The spec is silent on these. Each has the answer that the service gives today.

- **Is every way through an arrival a route?** Yes. Designers enter points and the legs between
  them, and each way from a point that no leg reaches to a point that no leg leaves is a route. So no
  combination of branches is overlooked. One that's never meant to be flown is just left unapproved.
- **What is a descent limit?** The most feet that a class can lose in a nautical mile. A leg may give
  a class a different limit. Speed and wind aren't modeled, and there's no least rate of descent.
- **May an aircraft climb on an arrival?** No. It may fly level or descend.
- **Which relaxation is the smallest?** The one that moves the route's altitude restrictions by the
  fewest feet in total. Distances and descent limits are never relaxed.
- **Does an approval outlast an edit?** It stays with the revision that was reviewed. An edit makes a
  new revision, which starts with no approvals, even for the routes that didn't change.
- **Is there more than one facility?** No. Everyone with an account can read every arrival.
- **Is an admin trusted not to act as someone else?** Yes. An admin is shown each token that they
  issue, so they could replace a reviewer's and approve in that name. The alternative is for people
  to set their own credentials.
- **Should a withdrawn approval leave a record?** No. Its row is deleted. The alternative is to keep
  it, with who withdrew it and when.
- **Will anything but this service write to the database?** It's assumed not. Plain SQL can save a
  flyable route's points under an impossible route's number, and the list of approvals then shows that
  number. To refuse that, the database would have to store or work out each revision's routes.

## Rules that must always hold
1. A route that's called flyable comes with altitudes in whole feet that meet all of its restrictions
   and descent limits, and a route that has such altitudes is never called impossible.
2. A point's window has every altitude at which the route can be flown there, and no others.
3. A restriction on one branch never narrows a route that doesn't use it.
4. An impossible route shows the restrictions that clash, and each pair that it shows really does.
5. The suggested relaxation makes the route flyable, and no smaller one would.
6. An impossible route is never approved for that aircraft class.
7. Only a reviewer approves a route, and what they approved never changes afterward.
8. Every route through a draft is listed, so that no impossible one goes unseen.
9. An approval is of the arrival, revision, route and class that were asked for and judged, and
   withdrawing it removes no other.
10. An account has one token at a time, and one that's been replaced never works again. A
    write that's still being sent at that moment gets 401. One that's already being saved may finish.

## Other rules
- Altitudes are whole feet from -2,000 to 100,000. Where nothing on a route limits one side of its
  windows, they reach that end of the range.
- A distance is 0.01 to 10,000 nautical miles, with at most two decimal places. A descent limit is 0
  to 10,000 whole feet a mile. What a leg allows is rounded down to a whole foot, leg by leg.
- A draft has 2 to 200 points, 1 to 20 classes and at most 1,000 routes, and a request at most 2 MB.
  Nothing limits the number of arrivals or revisions, since an admin chooses who may save them.
- A point or a class is named by 1 to 32 ASCII letters, digits, hyphens or underscores. Case matters.
- A draft is refused if it has a loop, a point on no leg, a name that it doesn't define, an unknown
  field, or a point whose lowest altitude is above its highest. Impossible routes don't stop a save.
- A revision's routes are numbered from 1, in order of their points' names. So the same route may
  have another number in another revision.
- The altitudes that come with a flyable route stay as high as they can, but no higher than the
  highest altitude that the route names, or than sea level if it names none above that. A
  `highest_ft` of 100,000 restricts nothing, so it doesn't count as named.
- Clashes are listed with the largest shortfall first.
- If several relaxations are equally small, one is shown. It's for one route and one class, and is
  only a suggestion. Making it can't make another route impossible, since it only loosens.
- An account has one role, and no role includes another, so an admin can't draft or approve.
- Any revision can be approved, even after a later one is saved. If a route is approved twice, the
  first approval stands. Any reviewer may withdraw it, which deletes it.
