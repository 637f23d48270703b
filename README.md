# Arrival Altitude Windows

An HTTP service on Postgres that carries altitude limits along branching arrival routes, to find
those that an aircraft couldn't descend through in time. Designers save drafts. For each route and
aircraft class, reviewers see either the usable window at every point, or the restrictions that clash
and the smallest relaxation that would reconcile them. They can approve only what's flyable. It's for
a training simulator. NOTES.md has the rules, and the choices made where the spec is silent.

## Running it
Build it with `stet build`. It needs Postgres 14 or later, and creates its own tables.

    export ADMIN_TOKEN=$(openssl rand -hex 16)
    DATABASE_URL=postgres://localhost/arrivals tmp/main &

To try it on a development database instead, start it with `kit/bin/with-database tmp/main &`. It
listens on 127.0.0.1:8080, unless you set HOST or PORT.

    api() { curl -s -H "Authorization: Bearer $1" "127.0.0.1:8080$2" "${@:3}"; echo; }
    account() { api $ADMIN_TOKEN /accounts --json "{\"name\": \"$1\", \"role\": \"$2\"}" | cut -d'"' -f6; }
    DEE=$(account Dee designer) RAY=$(account Ray reviewer) REV=/arrivals/1/revisions/1

    api $DEE /arrivals --json @examples/harbor.json
    api $RAY "$REV/routes?verdict=impossible"
    api $RAY $REV/routes/1/classes/jet
    api $RAY $REV/routes/1/classes/jet/approval -X PUT        # refused
    api $RAY $REV/routes/1/classes/turboprop/approval -X PUT
    api $RAY $REV/approvals

The report on route 1 for a jet is:

    {"route": 1, "points": ["NORTH", "MERGE", "RW09"], "class": "jet", "verdict": "impossible",
     "clashes": [{"kind": "too_steep", "lowest": {"point": "NORTH", "ft": 15000},
                  "highest": {"point": "RW09", "ft": 4000}, "shortfall_ft": 500}],
     "relaxation": {"total_ft": 500,
                    "changes": [{"point": "RW09", "limit": "highest_ft", "from": 4000, "to": 4500}],
                    "altitudes_ft": [15000, 9000, 4500]}}

A clash is `too_steep` or `needs_climb`. A flyable route has `altitudes_ft` and `windows` instead.

## The API
examples/harbor.json shows every field of a draft. Below, REV is `/arrivals/:id/revisions/:number`.
A list takes `limit`, up to 100, and has a `next` to pass as `after` if there's more.

| Request | Who | What it does |
|-|-|-|
| `POST /accounts` | Admin | Takes a `name` and a `role` (`designer`, `reviewer` or `admin`), and returns a token |
| `GET /accounts` | Admin | Lists the accounts |
| `POST /accounts/:id/token` | Admin | Replaces a token |
| `POST /arrivals` | Designer | Takes a `name` and a `draft`, which becomes revision 1 |
| `POST /arrivals/:id/revisions` | Designer | Takes a `draft`, and the revision that it's `based_on`. It's 409 if that isn't the latest |
| `GET /arrivals` | Any account | Lists the arrivals, each with its latest revision |
| `GET REV` | Any account | Shows the draft |
| `GET REV/routes` | Any account | Lists each route's verdict for each class. Filter by `verdict` or `class` |
| `GET REV/routes/:route/classes/:class` | Any account | Shows the full report |
| `PUT REV/routes/:route/classes/:class/approval` | Reviewer | Approves it. It's 409 if the route is impossible |
| `DELETE REV/routes/:route/classes/:class/approval` | Reviewer | Withdraws the approval |
| `GET REV/approvals` | Any account | Lists the approved routes, with their altitudes |
| `GET /healthz` | Anyone | Says whether it's up |

## What's proved
These hold for every draft, route and class, whenever an answer is given.

- **A route that's called flyable has altitudes** in whole feet that meet every restriction and
  descent limit, as the designer entered them. One that's called impossible has none.
- **The windows are exact.** No flight leaves them, and every altitude in one is on some flight.
- **Other branches don't matter.** The limits that a route is judged by are the same in any two
  drafts that agree on its own points, its legs and the class.
- **An impossible route has a clash.** Every clash that's found is real: any descent misses those two
  restrictions by at least its shortfall. Every floor that's too far above a ceiling is found.
- **The relaxation makes the route flyable,** and none that moves fewer feet does. For this and the
  clashes, putting the points' names on the answer is only tested.
- **An approval is only saved with altitudes that fly the route** for that class. That the draft and
  the route are the ones that the URL names is only tested.

The database refuses to change or delete a revision, or to change an approval.

The rest is only tested: listing a draft's routes (against a plain model), refusing flawed drafts,
the order of clashes, paging, roles, the JSON and the SQL, retries and simultaneous requests.
test/largest.py sends the built server the largest drafts. Its slowest request takes about 0.4 s.
