# Arrival Altitude Windows

An HTTP service on Postgres that carries altitude limits along branching arrival routes, to find
those that an aircraft couldn't descend through in time. Designers save drafts. For each route and
aircraft class, reviewers see either the usable window at every point, or the restrictions that clash
and the smallest relaxation that would reconcile them. They can approve only what's flyable. It's for
a training simulator. NOTES.md has the rules, and the choices made where the spec is silent.

## Running it
Build it with `stet build`. It needs Postgres 14 or later, and creates its own tables.

    export ADMIN_TOKEN=$(openssl rand -hex 16)
    DATABASE_URL=postgres://localhost/arrivals tmp/main &

To try it on a development database instead, start it with `kit/bin/with-database tmp/main &`. It
listens on 127.0.0.1:8080, unless you set HOST or PORT.

    api() { curl -s -H "Authorization: Bearer $1" "127.0.0.1:8080$2" "${@:3}"; echo; }
    account() { api $ADMIN_TOKEN /accounts --json "{\"name\": \"$1\", \"role\": \"$2\"}" | cut -d'"' -f6; }
    DEE=$(account Dee designer) RAY=$(account Ray reviewer) REV=/arrivals/1/revisions/1

    api $DEE /arrivals --json @examples/harbor.json
    api $RAY "$REV/routes?verdict=impossible"
    api $RAY $REV/routes/1/classes/jet
    api $RAY $REV/routes/1/classes/jet/approval -X PUT        # refused
    api $RAY $REV/routes/1/classes/turboprop/approval -X PUT
    api $RAY $REV/approvals

The report on route 1 for a jet is:

    {"route": 1, "points": ["NORTH", "MERGE", "RW09"], "class": "jet", "verdict": "impossible",
     "clashes": [{"kind": "too_steep", "lowest": {"point": "NORTH", "ft": 15000},
                  "highest": {"point": "RW09", "ft": 4000}, "shortfall_ft": 500}],
     "relaxation": {"total_ft": 500,
                    "changes": [{"point": "RW09", "limit": "highest_ft", "from": 4000, "to": 4500}],
                    "altitudes_ft": [15000, 9000, 4500]}}

A clash is `too_steep` or `needs_climb`. A flyable route has `altitudes_ft` and `windows` instead.

## The API
examples/harbor.json shows every field of a draft. Below, REV is `/arrivals/:id/revisions/:number`.
A list takes `limit`, up to 100, and has a `next` to pass as `after` if there's more.

| Request | Who | What it does |
|-|-|-|
| `POST /accounts` | Admin | Takes a `name` and a `role` (`designer`, `reviewer` or `admin`), and returns a token |
| `GET /accounts` | Admin | Lists the accounts |
| `POST /accounts/:id/token` | Admin | Replaces a token. It's 409 for account 1, whose token you replace by restarting with another ADMIN_TOKEN |
| `POST /arrivals` | Designer | Takes a `name` and a `draft`, which becomes revision 1 |
| `POST /arrivals/:id/revisions` | Designer | Takes a `draft`, and the revision that it's `based_on`. It's 409 if that isn't the latest |
| `GET /arrivals` | Any account | Lists the arrivals, each with its latest revision |
| `GET REV` | Any account | Shows the draft |
| `GET REV/routes` | Any account | Lists each route's verdict for each class. Filter by `verdict` or `class` |
| `GET REV/routes/:route/classes/:class` | Any account | Shows the full report |
| `PUT REV/routes/:route/classes/:class/approval` | Reviewer | Approves it. It's 409 if the route is impossible |
| `DELETE REV/routes/:route/classes/:class/approval` | Reviewer | Withdraws the approval |
| `GET REV/approvals` | Any account | Lists the approved routes, with their altitudes |
| `GET /healthz` | Anyone | Says whether the server is up. It doesn't check the database |

## What's proved
These hold for every draft, route and class, whenever an answer is given. They're about the report,
the list or the approval that a handler makes, in the names and numbers that the designer entered.

- **Every route is listed,** once and in order, and nothing else is. Every point is on some route. If
  a draft is refused for its points and legs, it has the flaw that was found, and one is only saved
  after its routes have been listed. Its JSON reads back as the same draft.
- **A search hides no route.** Each item has its route's true verdict, and a page has every match from
  where it starts to the place that its `next` names, or to the end if it has none. That the items are
  in order, and that none is shown twice, is only tested.
- **A route that's called flyable has altitudes** in whole feet that meet every restriction and
  descent limit. One that's called impossible has none.
- **The windows are exact.** No flight leaves them, and every altitude in one is on some flight.
- **Other branches don't matter.** A route's verdict, altitudes, windows, clashes and relaxation are
  the same in any two drafts that agree on its own points, its legs and the class. Its number may not be.
- **An impossible route has a clash.** Each clash quotes a floor and a ceiling on the route, is of the
  right kind, and has the fewest feet by which any descent misses the two. Every floor and ceiling that
  can't both be met are shown, with the worst first. That no pair is shown twice is only tested.
- **The relaxation's changes make the route flyable** at its altitudes. Each loosens a different
  restriction on the route, they add up to its total, and no changes that move fewer feet would do.
- **An approval is only saved with altitudes that fly the route** for that class. Its arrival, revision,
  route number and class are the URL's. Its points are those of that numbered route, in the draft that
  its transaction read for that arrival and revision. A flyable route isn't refused as impossible.
- **A report or a search** is worked out from the draft that was read for the URL's arrival and revision.
- **Every write checks its caller's token again** in its own transaction, before it saves anything.
  That this check refuses a replaced token is only tested.

The proofs stop at the SQL and at HTTP. They don't say that a statement reads or writes the right row,
or that a request is parsed and a reply written correctly. Nor do they rule out a panic or a time limit.

## What the database checks
On every write, it refuses to change or delete a revision, to change an approval, or to store a token
for account 1. It refuses a new approval unless the account is a reviewer's, the points are a whole
route of that revision's stored draft, and the altitudes fly them for that class. It doesn't check the
route's number.

## What's only tested
- The SQL: which revision is read, and which approval is saved, listed or withdrawn. The tests use
  four drafts that number their routes differently, and compare generated steps with a plain map.
- That every flawed draft is refused, and the place that the refusal names.
- Which of a flyable route's many lists of altitudes is given.
- Paging through approvals, roles, tokens, the replies' JSON, retries and simultaneous requests.
- The largest drafts, which test/largest.py sends the built server. Its slowest request takes about
  0.4 s.
