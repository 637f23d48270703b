# Notes

## Rules that must always hold
1. Every route through a draft is listed, so that no impossible one goes unseen.
2. A route that's called flyable comes with altitudes in whole feet that meet all of its restrictions
   and descent limits, and a route that has such altitudes is never called impossible.
3. A point's window has every altitude at which the route can be flown there, and no others.
4. An impossible route shows the restrictions that clash, and each pair that it shows really does.
5. Only a route's own restrictions and descent limits bear on its verdict, altitudes, windows, clashes
   and approval. Another branch's restrictions never do, and nor does a hard limit.
6. A relaxation makes its route flyable, and a repair's saved draft has every route flyable for every
   chosen class. Neither moves a restriction past its hard limit, and no smaller one would do (for a
   repair, in its steps). `blocked` is said only when there's none.
7. An impossible route is never approved for that aircraft class.
8. Only a reviewer approves a route. An approval is of the arrival, revision, route and class that were
   asked for and judged, and never changes afterward. Withdrawing it removes no other.
9. Whoever else is working, a copy changes or removes no approval in either revision, and its reply
   accounts for each of the earlier revision's just once.
10. An account has one token at a time, and nobody can keep theirs working by keeping busy. Once a
    replacement is answered, the last token never works again, and a write that was still being sent
    or saved with it gets 401 and saves nothing.
11. A write is never carried out with its body or its query ignored.
12. No build that would ignore a hard limit starts on a database that this one has started on.

## Other rules
### Drafts
- Each way from a point that no leg reaches to a point that no leg leaves is a route. One that's never
  meant to be flown is just left unapproved.
- A revision's routes are numbered from 1, in order of their points' names. So the same route may
  have another number in another revision.
- A leg may give a class a different descent limit. An aircraft may fly level or descend, but not climb.
  Speed and wind aren't modeled.
- Altitudes are whole feet from -2,000 to 100,000. A distance is 0.01 to 10,000 nautical miles, with at
  most two decimal places. A descent limit is 0 to 10,000 whole feet a nautical mile. What a leg allows
  is rounded down to a whole foot, leg by leg.
- A draft has 2 to 200 points, 1 to 20 classes and at most 1,000 routes, and a request at most 2 MB.
  Nothing limits the number of arrivals or revisions, since an admin chooses who may save them.
- A point or a class is named by 1 to 32 ASCII letters, digits, hyphens or underscores. Case matters.
  An arrival or an account is named by 1 to 100 characters.
- A draft is refused if it has a loop, a point on no leg, a name that it doesn't define, an unknown
  field, or a point whose lowest altitude is above its highest. So is one with a hard limit that lacks
  its restriction, is tighter than it or is out of range. Impossible routes don't stop a save.

### Reports and repairs
- Where nothing on a route limits one side of its windows, they reach that end of the range.
- The altitudes that come with a flyable route stay as high as they can, but no higher than the
  highest altitude that the route names, or than sea level if it names none above that. A
  `highest_ft` of 100,000 restricts nothing, so it doesn't count as named.
- The smallest relaxation or repair moves altitude restrictions by the fewest feet in total, and a
  repair counts each once, however many routes use it. Distances and descent limits are never relaxed.
- A repair's changes are in order of their points' names, with a floor before a ceiling.
- A repair's steps are counted from where a restriction is, so 4,545 moves to 4,645 and not to 4,600.
  A restriction with no hard limit stops at the last whole step within the range of altitudes.
- A blocked repair has the largest shortfall first, and equal ones go by the floor's point name and
  then the ceiling's. If several routes or classes have a pair's largest shortfall, it names the first
  route, and then the first class by name.
- A repair's query gets 400 for an empty or unknown class, a bad step, or a name that's given twice. A
  class that's repeated in the list counts once.

### Approvals
- Any revision can be approved, even after a later one is saved. If a route is approved twice, the
  first approval stands.
- Any reviewer may withdraw an approval, which deletes it and leaves no record. So copying again puts
  back a copy that was withdrawn.
- A copy takes the earlier revision's approvals as they are when its turn comes. One that's withdrawn
  there while it runs is still copied.
- While a copy runs, approvals, withdrawals and other copies in the revision that it's copying to wait
  for it, for up to 2 minutes. Each holds one of a server's database connections meanwhile, so 13 or
  more keep its other writes waiting too, apart from the replacement of a token.
- A copy to an unknown revision gets 404 whatever number `from` is, but a body that can't be read gets
  400 first.
- A retry of a copy under the same `idempotency-key` gets the first reply, or 409 `already_done` if that
  was over 1 MiB, which takes some 18,000 approvals in `not_copied`.
- Nothing but this service writes to the database. Plain SQL could save a flyable route's points under
  an impossible route's number, and the list of approvals would then show that number.

### Accounts and requests
- An account has one role, and no role includes another, so an admin can't draft or approve.
- An admin is shown each token that they issue, and is trusted not to act as someone else. A retry of a
  replacement gets another token, even under the same `idempotency-key`.
- An unknown query name or an unwanted body gets its 400 after a 401 or a 403, and before the 404 for a
  missing row or a 409. `{}` may have spaces in it or around it, but spaces alone are refused. A read's
  body is ignored.
