# Reviews

## 2027-01-09, at 00ad1f5
One bug, at the largest size only. I saw no wrong answer, lost data or panic.

### What I tried
All of it was over HTTP, on the built server and Postgres 15.
- 700 random drafts against a separate brute-force model: routes, windows, clashes, relaxations,
  repairs, approvals, paging and copies, with many ties and at both ends of the range of altitudes.
- Odd numbers, repeated JSON names, odd queries, and points and classes named `NULL`, `0` or `-1`.
- A stranger, the wrong role, a replaced token, retries under one key, and 60 rounds of simultaneous
  edits, copies and withdrawals. The counts always added up.
- The largest reports and repairs, twelve at once (2.2 s at worst), and four of the largest copies at
  once (22 s). Killing the server during a copy saved none of it, and a retry then copied it all.

### Bug: the largest copy fails with 503 while another reviewer is working
**Input.** On a new database, arrival 1 is `longest_routes(lambda _: {})` from test/largest.py, with
its 20,000 approvals added by `approve_everything`. The same draft is saved again as later revisions,
and arrival 2 is Harbor One. Ray sends `POST /arrivals/1/revisions/2/approvals/copy` with
`{"from": 1}`. Until he's answered, Sue does one of these:
- **a.** Every 2 s, she approves or withdraws route 2 for a jet, in turn, on *arrival 2*.
- **b.** Every 3 s, she approves one route of the revision that he's copying to, for the first class,
  starting at route 1,000 and going down.

**Right answer.** 200 within seconds, with all 20,000 as `copied` or `already_approved`. The draft is
within the limits, the ticket says that an approval that's there stands and the rest are copied, and
README.md gives this copy about 7 s. In (a), Sue doesn't even touch his arrival.

**What it did.** After 40 to 47 s it answered 503, `{"error": "it can't be done now"}`, and copied
nothing. All of Sue's requests succeeded. Once she stopped, the same copy took 4.4 s.

Case (b) failed 3 times of 3, and also with 5 s between her requests, after 66 s. Case (a) failed both
times on a new database. Like work on another arrival failed twice more on one with some 700 small
arrivals, but not after that had grown to several hundred thousand approvals. Copies of 2,000 and of
20,000 approvals on routes of 10 points went through under (b), even at 20 requests a second.

### For the owner to decide
These are as the ticket or NOTES.md says, and I saw each. They could still hurt someone.
- **A withdrawal leaves no record, and copying again undoes it.** If Sue withdraws a copied approval
  as a mistake, the next copy from that revision puts it back, and only counts it in `copied`.
- **`not_copied` gives no reason.** With RW09's ceiling lowered to 3,900 ft, three approvals were left
  out though their routes are still flyable. They look just like those whose route is gone. This is
  the open question in NOTES.md.
- **An old revision can still be approved,** with no warning, for a route and class that the latest
  revision makes impossible.
- **An admin can approve in a reviewer's name,** by replacing that reviewer's token and using it.
- **Plain SQL can put an approval under an impossible route's number,** and the list then shows it.
  A copy of it is refused, as `not_copied`.
