# Notes

## Open questions
None.

## Rules that must always hold
1. A route that's called flyable comes with altitudes in whole feet that meet all of its restrictions
   and descent limits, and a route that has such altitudes is never called impossible.
2. A point's window has every altitude at which the route can be flown there, and no others.
3. A restriction on one branch never narrows a route that doesn't use it.
4. An impossible route shows the restrictions that clash, and each pair that it shows really does.
5. The suggested relaxation makes the route flyable, and no smaller one within the hard limits would.
   A report says `blocked` only when there's none.
6. An impossible route is never approved for that aircraft class.
7. Only a reviewer approves a route, and what they approved never changes afterward.
8. Every route through a draft is listed, so that no impossible one goes unseen.
9. An approval is of the arrival, revision, route and class that were asked for and judged, and
   withdrawing it removes no other.
10. An account has one token at a time, and one that's been replaced never works again. Once
    the replacement is answered, a write that was still being sent or saved gets 401 and saves nothing.
11. Once a repair's draft is saved, every route is flyable for every chosen class.
12. No smaller repair in those steps would do, and `blocked` is said only when none exists.
13. No relaxation or repair moves a restriction past its hard limit.
14. A hard limit changes no verdict, window, clash or approval, nor a flyable route's altitudes.
15. Copying never changes or removes an approval, in either revision, whoever else is working.
16. Each of the earlier revision's approvals is accounted for just once in a copy's reply, whoever
    else is working.
17. Nobody can keep their token working by keeping busy.
18. A write is never carried out with its body or its query ignored.
19. No build that would ignore a hard limit starts on a database that this one has started on.

## Other rules
- Designers enter points and the legs between them, and each way from a point that no leg reaches to
  a point that no leg leaves is a route. One that's never meant to be flown is just left unapproved.
- A descent limit is the most feet that a class can lose in a nautical mile, and a leg may give a
  class a different one. An aircraft may fly level or descend, but not climb. Speed and wind aren't
  modeled.
- Altitudes are whole feet from -2,000 to 100,000. Where nothing on a route limits one side of its
  windows, they reach that end of the range.
- A distance is 0.01 to 10,000 nautical miles, with at most two decimal places. A descent limit is 0
  to 10,000 whole feet a mile. What a leg allows is rounded down to a whole foot, leg by leg.
- A draft has 2 to 200 points, 1 to 20 classes and at most 1,000 routes, and a request at most 2 MB.
  Nothing limits the number of arrivals or revisions, since an admin chooses who may save them.
- A point or a class is named by 1 to 32 ASCII letters, digits, hyphens or underscores. Case matters.
- A draft is refused if it has a loop, a point on no leg, a name that it doesn't define, an unknown
  field, or a point whose lowest altitude is above its highest. So is one with a hard limit that lacks
  its restriction, is tighter than it or is out of range. Impossible routes don't stop a save.
- A revision's routes are numbered from 1, in order of their points' names. So the same route may
  have another number in another revision.
- The altitudes that come with a flyable route stay as high as they can, but no higher than the
  highest altitude that the route names, or than sea level if it names none above that. A
  `highest_ft` of 100,000 restricts nothing, so it doesn't count as named.
- Clashes are listed with the largest shortfall first.
- The smallest relaxation or repair moves altitude restrictions by the fewest feet in total. Distances
  and descent limits are never relaxed.
- If several relaxations are equally small, one is shown. It's for one route and one class, and is
  only a suggestion. Making it can't make another route impossible, since it only loosens.
- A repair counts each restriction once, however many routes use it. Of equally small ones, it's the
  one that lowers floors by the fewest feet. Its changes are in order of their points' names, with a
  floor before a ceiling.
- A repair's steps are counted from where a restriction is, so 4,545 moves to 4,645 and not to 4,600.
  A restriction with no hard limit stops at the last whole step within the range of altitudes.
- A blocked repair shows each floor and ceiling once, with their largest shortfall. If several routes
  or classes have that, it names the first route, and then the first class by name. Equal shortfalls
  go by the floor's point name, and then the ceiling's.
- A repair's query gets 400 for an empty or unknown class, a bad step, or a name that's given twice. A
  class that's repeated in the list counts once.
- An unknown query name or an unwanted body gets its 400 after a 401 or a 403, and before the 404 for a
  missing row or a 409. `{}` may have spaces in it or around it, but spaces alone are refused. A read's
  body is ignored.
- There's one facility, and everyone with an account can read every arrival.
- An account has one role, and no role includes another, so an admin can't draft or approve.
- An admin is shown each token that they issue, and is trusted not to act as someone else.
- An approval stays with the revision that was reviewed. A new revision starts with none, even for the
  routes that didn't change, until a reviewer copies them from an earlier one.
- A copy goes to the route with the same points in the same order, for the class of the same name. It
  has the original's altitudes, and is only made if they fly that route in the new revision. Its
  reviewer and its time are those of the copying. `not_copied` gives no reasons, and copying again puts
  back a copy that was withdrawn.
- A route and class that's already approved counts as `already_approved`, whether or not the original's
  altitudes would fly it.
- While a copy runs, approvals, withdrawals and other copies in the revision that it's copying to wait
  for it, for up to 2 minutes. Each holds one of a server's database connections meanwhile, so 13 or
  more keep its other writes waiting too, apart from the replacement of a token.
- A copy takes the earlier revision's approvals as they are when its turn comes. One that's withdrawn
  there while it runs is still copied.
- A copy to an unknown revision gets 404 whatever number `from` is, but a body that can't be read gets
  400 first.
- A retry of a copy under the same `idempotency-key` gets the first reply, or 409 `already_done` if that
  was over 1 MiB, which takes some 18,000 approvals in `not_copied`.
- Any revision can be approved, even after a later one is saved. If a route is approved twice, the
  first approval stands. Any reviewer may withdraw it, which deletes it and leaves no record.
- Nothing but this service writes to the database. Plain SQL could save a flyable route's points under
  an impossible route's number, and the list of approvals would then show that number.
