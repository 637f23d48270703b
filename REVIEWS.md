# Reviews

## 2027-01-09, at 00ad1f5
One bug, at the largest size only. I saw no wrong answer, lost data or panic.

### What I tried
All of it was over HTTP, on the built server and Postgres 15.
- 700 random drafts against a separate brute-force model: routes, windows, clashes, relaxations,
  repairs, approvals, paging and copies, with many ties and at both ends of the range of altitudes.
- Odd numbers, repeated JSON names, odd queries, and points and classes named `NULL`, `0` or `-1`.
- A stranger, the wrong role, a replaced token, retries under one key, and 60 rounds of simultaneous
  edits, copies and withdrawals. The counts always added up.
- The largest reports and repairs, twelve at once (2.2 s at worst), and four of the largest copies at
  once (22 s). Killing the server during a copy saved none of it, and a retry then copied it all.

### Bug: the largest copy fails with 503 while another reviewer is working
**Input.** On a new database, arrival 1 is `longest_routes(lambda _: {})` from test/largest.py, with
its 20,000 approvals added by `approve_everything`. The same draft is saved again as later revisions,
and arrival 2 is Harbor One. Ray sends `POST /arrivals/1/revisions/2/approvals/copy` with
`{"from": 1}`. Until he's answered, Sue does one of these:
- **a.** Every 2 s, she approves or withdraws route 2 for a jet, in turn, on *arrival 2*.
- **b.** Every 3 s, she approves one route of the revision that he's copying to, for the first class,
  starting at route 1,000 and going down.

**Right answer.** 200 within seconds, with all 20,000 as `copied` or `already_approved`. The draft is
within the limits, the ticket says that an approval that's there stands and the rest are copied, and
README.md gives this copy about 7 s. In (a), Sue doesn't even touch his arrival.

**What it did.** After 40 to 47 s it answered 503, `{"error": "it can't be done now"}`, and copied
nothing. All of Sue's requests succeeded. Once she stopped, the same copy took 4.4 s.

Case (b) failed 3 times of 3, and also with 5 s between her requests, after 66 s. Case (a) failed both
times on a new database. Like work on another arrival failed twice more on one with some 700 small
arrivals, but not after that had grown to several hundred thousand approvals. Copies of 2,000 and of
20,000 approvals on routes of 10 points went through under (b), even at 20 requests a second.

### For the owner to decide
These are as the ticket or NOTES.md says, and I saw each. They could still hurt someone.
- **A withdrawal leaves no record, and copying again undoes it.** If Sue withdraws a copied approval
  as a mistake, the next copy from that revision puts it back, and only counts it in `copied`.
- **`not_copied` gives no reason.** With RW09's ceiling lowered to 3,900 ft, three approvals were left
  out though their routes are still flyable. They look just like those whose route is gone. This is
  the open question in NOTES.md.
- **An old revision can still be approved,** with no warning, for a route and class that the latest
  revision makes impossible.
- **An admin can approve in a reviewer's name,** by replacing that reviewer's token and using it.
- **Plain SQL can put an approval under an impossible route's number,** and the list then shows it.
  A copy of it is refused, as `not_copied`.

## 2027-01-09, a second review, at da261cc
One new bug, on a large draft. I saw no wrong answer, lost data or panic. The code hasn't changed since
the review above, so its bug is still open.

### What I tried
All of it was over HTTP, on the built server and Postgres 15.
- Replacing a token while its owner is writing, which found the bug.
- Upgrading from the builds at cf89ca1 and c738b48 while they ran, and going back to them. Drafts,
  reports, approvals and a retry's reply were the same afterward.
- Two servers on one database, whose connections were cut 62 times during 9,000 writes that were
  retried under their keys. None was lost or done twice.
- Up to 64 callers at once on each kind of read and on saves and approvals, with the largest drafts. The
  largest copy beside repairs, saves, new accounts and a withdrawal of one of its originals.
- 3,000 repairs of chains, trees and fans of 30 to 200 points. Each repaired draft saved, and was flyable.
- Unicode and control characters in names, names repeated by escapes, damaged cursors, hostile bodies of
  nearly 2 MB, and paging and `not_copied` with classes sorted as in English.

### Bug: an admin can't replace the token of a reviewer who keeps approving
**Input.** On a new database, save `draft_of([NAMES[:10], NAMES[10:110]], lambda _: {})` from
test/largest.py, which has 1,000 routes and 20 classes in 910 KB. Ray, a reviewer, approves its routes
by a script with 16 threads. Each sends `PUT …/routes/:route/classes/:class/approval` for a new pair as
soon as its last is answered. A second later, the admin sends `POST /accounts/:id/token` for Ray.

**Right answer.** 201 within moments, and 401 for Ray from then on. This is the only way to shut out
someone who has left or whose token was stolen, so they mustn't be able to prevent it. Rule 10 in
NOTES.md only lets a write finish if it's already being saved, and each of his took under a second.

**What it did.** After 30 s it answered 503, `{"error": "it can't be done now"}`, and Ray's token still
worked. He added 3,700 to 5,900 approvals while the admin waited, and none of his requests failed. A
second try usually went the same way. Once he stopped, the replacement took under 0.01 s.

It failed 17 times of 21 with 16 to 64 threads, and once of 3 with 8. With a draft of 274 KB it got
through after 4 to 7 s, and 2,000 to 3,400 more approvals. It took under a second with a draft of 93 KB,
with Harbor One, for a busy designer, or if the busy reviewer was someone else. One of the largest copies
holds it up for as long as that runs, about 10 s.

### For the owner to decide
I saw each of these. No rule forbids them, but they could hurt someone.
- **A build from before hard limits still starts on today's database, and ignores them.** With NORTH's
  floor and RW09's ceiling both fixed, the one at cf89ca1 suggested raising RW09 to 4,500 ft, where
  today's says `blocked`. Nothing warns whoever goes back that far.
- **An approval ignores a body.** A reviewer who sends `{"altitudes_ft": [9000, 6000, 3000]}` for
  Harbor One's route 4 and a jet gets 204, and has approved 12000, 11500 and 4000.
- **The lists ignore a query name that they don't know,** though a repair refuses one. `class` filters
  `REV/routes`, but `REV/approvals?class=turboprop` lists the jets' approvals too.
