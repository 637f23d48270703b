# Arrival Altitude Windows

This HTTP service finds the arrival routes that an aircraft couldn't descend through in time. It's for
an air traffic facility's training simulator, and it keeps its data in Postgres.

An *arrival* is a set of named points joined by legs, and its *routes* are the ways through them. A
point may have a lowest altitude (its *floor*) and a highest (its *ceiling*), and each aircraft *class*
can only lose so many feet a mile. A floor early on a route can therefore *clash* with a ceiling many
miles later.

A designer saves a draft of an arrival, and each edit becomes a new *revision*. For each route and
class, a reviewer sees either the altitudes that can be flown, or the restrictions that clash and the
smallest change that would reconcile them. A reviewer can only approve a route that's flyable. An admin
adds the accounts, and every account can read every arrival.

NOTES.md has the rules that must always hold, and the finer ones that aren't here.

## Try it
This example needs Stet, Postgres 14 or later, bash, curl and openssl. Run it in the project's folder.
Each command's reply is shown below it, after `#>`, with some line breaks added.

First build the server, start it on a new development database, and add a designer and a reviewer.

```bash
stet build
export ADMIN_TOKEN=$(openssl rand -hex 16)
DATA=$(mktemp -d) kit/bin/with-database tmp/main &
curl -s -o /dev/null --retry 30 --retry-delay 1 --retry-connrefused 127.0.0.1:8080/healthz

api() { curl -s -H "Authorization: Bearer $1" "127.0.0.1:8080$2" "${@:3}"; echo; }
account() { api $ADMIN_TOKEN /accounts --json "{\"name\": \"$1\", \"role\": \"$2\"}" | cut -d'"' -f6; }
DEE=$(account Dee designer) RAY=$(account Ray reviewer)
```

Dee saves Harbor One, which has two entries that join at MERGE and then divide for two runways.

```bash
api $DEE /arrivals --json @examples/harbor.json
#> {"arrival":1,"revision":1,"route_count":4}
```

Ray looks for impossible routes, and reads the report on the one that he finds. A jet that crosses
NORTH at 15,000 feet is still 500 feet too high at RW09.

```bash
api $RAY "/arrivals/1/revisions/1/routes?verdict=impossible"
#> {"items":[{"route":1,"points":["NORTH","MERGE","RW09"],"class":"jet","verdict":"impossible"}]}

api $RAY /arrivals/1/revisions/1/routes/1/classes/jet
#> {"verdict":"impossible","route":1,"points":["NORTH","MERGE","RW09"],"class":"jet",
#>  "clashes":[{"kind":"too_steep","lowest":{"point":"NORTH","ft":15000},
#>              "highest":{"point":"RW09","ft":4000},"shortfall_ft":500}],
#>  "relaxation":{"total_ft":500,
#>                "changes":[{"point":"RW09","limit":"highest_ft","from":4000,"to":4500}],
#>                "altitudes_ft":[15000,9000,4500]}}
```

He can't approve that route for a jet, but a turboprop can fly it.

```bash
api $RAY /arrivals/1/revisions/1/routes/1/classes/jet/approval -X PUT
#> {"error":"this class can't fly this route","code":"impossible_route"}

api $RAY /arrivals/1/revisions/1/routes/1/classes/turboprop/approval -X PUT -w '%{http_code}'
#> 204
```

Dee asks for a repair, whose reply ends with a mended draft, and saves that draft as revision 2.

```bash
api $DEE /arrivals/1/revisions/1/repair | sed 's/.*"draft":/{"based_on":1,"draft":/' |
  api $DEE /arrivals/1/revisions --json @-
#> {"arrival":1,"revision":2,"route_count":4}
```

Ray copies his approval to the new revision. The last command stops the server.

```bash
api $RAY /arrivals/1/revisions/2/approvals/copy --json '{"from": 1}'
#> {"copied":1,"already_approved":0,"not_copied":[]}

kill $!
```

## Reports
A report is about one route for one class. A flyable route's has `altitudes_ft`, which is one way to fly
it, and `windows`, which has the usable altitudes at each point. An impossible route's has its
`clashes`, and the smallest `relaxation` that would mend it. A clash is `too_steep` if its floor comes
before its ceiling, and `needs_climb` if it comes after, and the largest shortfall is listed first.
A relaxation is only a suggestion, and if several are equally small, one is shown. It only loosens
restrictions, so it can't make another route impossible.

## Hard limits and repairs
A point may have a `hard_lowest_ft`, the lowest that its `lowest_ft` may ever be moved to, and a
`hard_highest_ft`, the highest for its `highest_ft`. One that equals its restriction fixes it. A
clash is *blocked* if its two restrictions, each moved as far as is allowed, still don't make up its
shortfall. A report with such clashes has them as `blocked`, in place of `relaxation`.

A repair makes every route flyable for the chosen `classes`, a comma-separated list that's all of them
by default. It moves each restriction by whole steps of `step_ft`, which is 1 to 1,000, and 100 by
default. Of equally small repairs, it's the one that lowers the floors by the fewest feet. It saves
nothing, and has one of three verdicts:

| `verdict` | It has |
|-|-|
| `repairable` | `total_ft`, `changes` like a relaxation's, and the changed `draft`, to save as the next revision |
| `flyable` | The same, with a total of 0 and no changes |
| `blocked` | Only `blocked`, which has each blocked pair's worst clash, with its `route` and `class` |

## Copying approvals
An approval stays with the revision that was reviewed, so a new revision starts with none. A reviewer
can copy those of any earlier revision, as Ray did above.

Each approval goes to the route with the same points in the same order, under its new number, for the
class of the same name. It keeps its altitudes, and has the reviewer and the time of the copying. If
that route and class are approved already, that approval stands, and the original counts as
`already_approved` whether or not its altitudes would fly the route.

An approval isn't copied if its route or its class is gone, **or if its altitudes no longer fly the
route.** `not_copied` lists those by their earlier numbers, as in `[{"route": 2, "class": "jet"}]`, and
gives no reasons. If such a route is still flyable, a reviewer can approve it afresh, at new altitudes.

## The API
examples/harbor.json shows every field of a draft but the hard limits. Below, REV is
`/arrivals/:id/revisions/:number`. A request sends its account's token in `Authorization: Bearer`. A list
takes a `limit` of up to 100, and has a `next` to pass as `after` if there's more.

Every request but the health check gets 400 for a query name that it doesn't take, with that name in
`field`. Approving, withdrawing and replacing a token take no body, or `{}`, and get 400 for any other.

| Request | Who | What it does |
|-|-|-|
| `POST /accounts` | Admin | Takes a `name` and a `role` (`designer`, `reviewer` or `admin`), and returns a token |
| `GET /accounts` | Admin | Lists the accounts |
| `POST /accounts/:id/token` | Admin | Replaces a token, however busy its owner is. Their unfinished writes get 401. It's 409 for account 1, whose token you replace by restarting with another ADMIN_TOKEN |
| `POST /arrivals` | Designer | Takes a `name` and a `draft`, which becomes revision 1 |
| `POST /arrivals/:id/revisions` | Designer | Takes a `draft`, and the revision that it's `based_on`. It's 409 if that isn't the latest |
| `GET /arrivals` | Any account | Lists the arrivals, each with its latest revision |
| `GET REV` | Any account | Shows the draft |
| `GET REV/routes` | Any account | Lists each route's verdict for each class. Filter by `verdict` or `class` |
| `GET REV/routes/:route/classes/:class` | Any account | Shows the full report |
| `GET REV/repair` | Any account | Finds the smallest repair. Takes `classes` and `step_ft` |
| `PUT REV/routes/:route/classes/:class/approval` | Reviewer | Approves it. It's 409 if the route is impossible |
| `DELETE REV/routes/:route/classes/:class/approval` | Reviewer | Withdraws the approval |
| `POST REV/approvals/copy` | Reviewer | Copies the approvals `from` an earlier revision. It's 400 for any other number |
| `GET REV/approvals` | Any account | Lists the approved routes, with their altitudes |
| `GET /healthz` | Anyone | Says whether the server is up. It doesn't check the database |

## Running it on your own database
The server needs Postgres 14 or later, and creates its own tables. ADMIN_TOKEN is the first admin's
token, and has to be at least 16 bytes long.

```sh
ADMIN_TOKEN=… DATABASE_URL=postgres://localhost/arrivals tmp/main
```

It listens on 127.0.0.1:8080, unless you set HOST or PORT. It keeps up to 16 connections to the database,
unless you set SQL_POOL. It opens one more while it replaces a token, so leave room for that.

## Upgrading and going back
A new build opens any earlier one's data. **The oldest build that you can go back to is the first with
the migration `hard_limits`,** in src/database.stet. Once one with it has started on a database, every
earlier build refuses to, including those that know hard limits. An earlier build that's already
running keeps going, and doesn't take turns with newer ones' writes, so stop it before you upgrade.

## What's proved
These hold for every draft, route and class, in the names and numbers that the designer entered,
whenever an answer is given. The end of this section says where the proofs stop.

- **Every route is listed,** once and in order, and nothing else is. Every point is on some route. If
  a draft is refused for its points and legs, it has the flaw that was found, and one is only saved
  after its routes have been listed. Its JSON reads back as the same draft.
- **A search hides no route.** Each item has its route's true verdict, and a page has every match from
  where it starts to the place that its `next` names, or to the end if it has none. That the items are
  in order, and that none is shown twice, is only tested.
- **A route that's called flyable has altitudes** in whole feet that meet every restriction and
  descent limit. One that's called impossible has none.
- **The windows are exact.** No flight leaves them, and every altitude in one is on some flight.
- **Other branches don't matter.** A route's verdict, altitudes, windows, clashes and relaxation are
  the same in any two drafts that agree on its own points, its legs and the class. Its number may not be.
- **Hard limits change no verdict,** window or clash, nor a flyable route's altitudes.
- **An impossible route has a clash.** Each clash quotes a floor and a ceiling on the route, is of the
  right kind, and has the fewest feet by which any descent misses the two. Every floor and ceiling that
  can't both be met are shown, with the worst first. That no pair is shown twice is only tested.
- **The relaxation's changes make the route flyable** at its altitudes. Each loosens a different
  restriction on the route and keeps within its hard limit, they add up to its total, and no such
  changes that move fewer feet would do.
- **A report is only blocked if no changes within the hard limits would mend the route.** It then has
  just the blocked clashes, in the order of its clashes, and there's at least one.
- **A repair's draft has every route flyable for every chosen class.** It differs from the revision's
  only by restrictions that are looser by whole steps, and within their hard limits. Its changes are
  just those differences, in order, and add up to its total. It's `flyable` just when nothing has to move.
- **No repair in those steps is smaller,** or as small and lowers the floors by fewer feet.
- **A repair is only blocked if none exists.** Each clash that it shows is blocked, and has that
  shortfall on its route for its class. Every blocked pair is there once, with its largest shortfall,
  and they're in order.
- **An approval is only made with altitudes that fly its route** for its class, even if it's a copy.
  It's for the arrival and revision that the URL names, and has the points of its numbered route there.
  A single approval is of the URL's route and class, and a flyable route isn't refused as impossible.
- **A copy accounts for each earlier approval just once.** It's `already_approved` if the route with
  the same points is approved for its class. If not, it's copied to that route with its own class and
  altitudes, so long as they fly it. The rest are `not_copied`, in their order. This is proved for any
  two lists of approvals. That the copy works from the two revisions' whole lists is only tested.
- **Copying makes no approvals but those,** and only from an earlier revision of the same arrival.
  That it never changes or removes an approval is only tested.
- **A report, a search or a repair** is worked out from the draft that was read for the URL's arrival and
  revision. A repair is for the query's step, and for just the classes that it lists.
- **Every write checks its caller's token twice** in its own transaction. The first check comes before
  it saves anything. The second comes before it commits, once it has asked for that token's lock, and
  nothing but a new token is saved after it. A replacement makes both checks, and asks for the lock of
  the token that it's replacing, before it changes that. That the check refuses a replaced token is
  only tested.
- **A revision's approvals are only added or withdrawn after asking for that revision's lock,** and a
  copy asks to have it alone before it reads any. That the locks make writes take turns is only tested.

The proofs stop at the SQL and at HTTP. They don't say that the right rows are read, that the approvals
which were made are all stored as they were made, or that a request is parsed and a reply written
correctly. Nor do they promise an answer, since a request may still panic, run out of time, or get 503
while it waits for other writes. A repair relies on a library to pair floors with ceilings. That
pairing is checked on every call, and that the check never fails is only tested.

## What the database checks
On every write, the database refuses to change or delete a revision, to change an approval, or to
store a token for account 1. It refuses a new approval unless the account is a reviewer's, the points
are a whole route of that revision's stored draft, and the altitudes fly them for that class. It
doesn't check the route's number.

## What's only tested
Tests check the following, and no proof does.

- The SQL reads the right revision, and saves, lists and withdraws the right approval. The tests use
  four drafts that number their routes differently, and compare generated steps with a plain map.
- A valid copy isn't refused, and any other gets the right status. A copy reads the approvals in order,
  and what it adds has the right reviewer and time.
- Every flawed draft or hard limit is refused, and the refusal names the right place.
- A repair's draft is accepted when it's saved, and a bad step is refused.
- Every route refuses an unknown query name, and every write refuses a body that it doesn't take. The
  tests go by the server's own list of routes.
- A token is replaced at once while its owner is busy.
- A copy and another reviewer's writes both succeed, with the right counts.
- Earlier builds don't start, and each field that's added to a draft has a migration to see to that.
- A revision from before hard limits still opens, with its reports and its approval.
- Where several answers would do, the expected one is given. That covers a flyable route's many lists of
  altitudes, equally small relaxations, and the route and class that a blocked pair names if several
  have its shortfall.
- The lists of accounts, arrivals and approvals can be paged through. Each role and token admits just
  whom it should, and the replies have the right JSON. Retries and simultaneous requests are handled
  correctly.
- The largest drafts get the right answers from the built server, in test/largest.py. A repair takes
  about 1 s of one core, and has to take under 5 s. Copying 20,000 approvals of 200 points takes up to
  some 10 s, nearly all in the database, whether or not another reviewer is working. The token of a
  reviewer who's approving from 64 threads has to be replaced in under 5 s. The script needs `psql`, to
  add those approvals.

`stet prove --thorough` checks the proofs, and `stet test --thorough --scripts` runs all of the tests.
