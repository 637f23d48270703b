#!/usr/bin/env python3
"""Sends the built server the largest drafts that it accepts, and checks its answers against the
drafts' own numbers. It also copies the most approvals that a revision can have, and replaces the
token of a reviewer who's approving as fast as they can.

Each scenario adds its own accounts and arrivals, so they can be run alone or in any order."""
import json
import os
import random
import subprocess
import time
import urllib.error
import urllib.parse
import urllib.request
from collections import namedtuple
from concurrent.futures import ThreadPoolExecutor, wait
from itertools import cycle
from threading import Event

ADMIN = "the-admin-token-for-this-script"
CLASSES = [f"class-{i:02}".ljust(32, "x") for i in range(20)]
NAMES = [f"POINT-{i:03}".ljust(32, "X") for i in range(200)]
PAIRS = [(route, name) for route in range(1, 1_001) for name in CLASSES]


def send(token, method, path, body=None):
    request = urllib.request.Request(
        os.environ["URL"] + path,
        data=None if body is None else json.dumps(body).encode(),
        headers={"authorization": f"Bearer {token}", "content-type": "application/json"},
        method=method,
    )
    try:
        reply = urllib.request.urlopen(request, timeout=60)
    except urllib.error.HTTPError as refusal:
        reply = refusal
    return reply.status, reply.read()


def call(token, method, path, body=None, status=200):
    started = time.monotonic()
    answer, text = send(token, method, path, body)
    print(f"{time.monotonic() - started:6.3f} s {len(text):8} bytes  {method} {path[:70]}")
    assert answer == status, (answer, text[:300])
    return json.loads(text) if text else None


Account = namedtuple("Account", "id token")


def add_account(role):
    added = call(ADMIN, "POST", "/accounts", {"name": role, "role": role}, 201)
    return Account(added["id"], added["token"])


def add_staff():
    return add_account("designer"), add_account("reviewer")


def save(designer, draft, route_count):
    """Saves a new arrival, and returns its id."""
    saved = call(designer.token, "POST", "/arrivals", {"name": "Largest", "draft": draft}, 201)
    assert saved["route_count"] == route_count
    return saved["arrival"]


def revise(designer, arrival, based_on, draft):
    body = {"based_on": based_on, "draft": draft}
    call(designer.token, "POST", f"/arrivals/{arrival}/revisions", body, 201)


def path_of(arrival, revision=1):
    return f"/arrivals/{arrival}/revisions/{revision}"


def approval_path(revision, route, name):
    return f"{revision}/routes/{route}/classes/{name}/approval"


def all_items(token, path, query="limit=100"):
    """Follows a list's pages to its end."""
    pages = [call(token, "GET", f"{path}?{query}")]
    while "next" in pages[-1]:
        after = urllib.parse.quote(pages[-1]["next"])
        pages.append(call(token, "GET", f"{path}?{query}&after={after}"))
    return [item for page in pages for item in page["items"]]


def approved_pairs(token, revision):
    return [(item["route"], item["class"]) for item in all_items(token, f"{revision}/approvals")]


def repair_of(token, revision, query=""):
    started = time.monotonic()
    repair = call(token, "GET", f"{revision}/repair?{query}")
    assert time.monotonic() - started < 5
    return repair


def sql(statement):
    psql = ["psql", "-XAtq", "-v", "ON_ERROR_STOP=1", os.environ["DATABASE_URL"]]
    return subprocess.run(psql, input=statement, stdout=subprocess.PIPE, text=True, check=True).stdout


# Drafts


def draft_of(layers, limits):
    """Each point has a leg to every point in the next layer, with a limit for each class."""
    leg = {"distance_nm": 1, "max_descent_ft_per_nm": {name: 100 for name in CLASSES}}
    points = {}
    for depth, (layer, following) in enumerate(zip(layers, layers[1:] + [[]])):
        for name in layer:
            points[name] = {**limits(depth), "legs_to": {to: leg for to in following}}
    return {"classes": {name: {"max_descent_ft_per_nm": 1} for name in CLASSES}, "points": points}


def exactly(feet):
    return {"lowest_ft": feet, "highest_ft": feet}


def assert_flies(draft, points, altitudes):
    assert len(altitudes) == len(points)
    for name, feet in zip(points, altitudes):
        assert draft["points"][name]["lowest_ft"] <= feet <= draft["points"][name]["highest_ft"]
    assert all(0 <= a - b <= 100 for a, b in zip(altitudes, altitudes[1:]))


def longest_routes(limits):
    """A thousand routes that share nearly every point, and differ by the short cuts that they take.
    Each class has its own limit on each leg."""
    draft = draft_of([[name] for name in NAMES], limits)
    legs, start = [(at, at + 1) for at in range(199)], 0
    for ways in [2, 2, 2, 5, 5, 5]:
        legs += [(start, start + length) for length in range(2, ways + 1)]
        start += ways
    rng = random.Random(1)
    for a, b in legs:
        rates = {name: rng.randrange(100) for name in CLASSES}
        leg = {"distance_nm": 1, "max_descent_ft_per_nm": rates}
        draft["points"][NAMES[a]]["legs_to"][NAMES[b]] = leg
    return draft


def most_routes():
    """The most routes, each as long as it can then be: three wide layers, and then a single file."""
    layers = [NAMES[:10], NAMES[10:20], NAMES[20:30]] + [[name] for name in NAMES[30:]]
    return draft_of(layers, lambda depth: exactly(50_000 - 100 * depth))


def most_legs(limits):
    """The most legs, which is the largest body."""
    return draft_of([NAMES[:10], NAMES[10:110]], limits)


def steepest_route():
    """The longest route, with each leg a foot too steep, so that every pair of points clashes."""
    return draft_of([[name] for name in NAMES], lambda depth: exactly(50_000 - 101 * depth))


# Saving and reading


def check_most_routes():
    designer, reviewer = add_staff()
    draft = most_routes()
    revision = path_of(save(designer, draft, 1_000))
    assert call(reviewer.token, "GET", revision)["draft"] == draft
    for item in call(reviewer.token, "GET", f"{revision}/routes")["items"]:
        assert_flies(draft, item["points"], item["altitudes_ft"])

    report = call(reviewer.token, "GET", f"{revision}/routes/1000/classes/{CLASSES[-1]}")
    assert_flies(draft, report["points"], report["altitudes_ft"])

    # Finding no impossible route means judging all 20,000 pairs. Several reviewers ask at once.
    with ThreadPoolExecutor(8) as pool:
        search = f"{revision}/routes?verdict=impossible"
        assert all(pool.map(lambda _: call(reviewer.token, "GET", search)["items"] == [], range(8)))


def check_largest_body():
    designer, reviewer = add_staff()
    arrival = save(designer, most_routes(), 1_000)
    draft = most_legs(lambda _: exactly(5_000))
    revise(designer, arrival, 1, draft)
    unchanged = repair_of(reviewer.token, path_of(arrival, 2))
    assert unchanged == {"verdict": "flyable", "total_ft": 0, "changes": [], "draft": draft}


def check_one_past_each_limit():
    designer = add_account("designer")
    too_long = draft_of([[name] for name in NAMES + ["EXTRA"]], lambda _: {})
    too_wide = draft_of([NAMES[:7], NAMES[7:18], NAMES[18:31]], lambda _: {})
    too_varied = steepest_route()
    too_varied["classes"]["extra"] = {"max_descent_ft_per_nm": 1}
    for draft in [too_long, too_wide, too_varied]:
        call(designer.token, "POST", "/arrivals", {"name": "Too large", "draft": draft}, 400)


# Clashes and repairs


def check_most_clashes():
    designer, reviewer = add_staff()
    draft = steepest_route()
    revision = path_of(save(designer, draft, 1))
    report = call(reviewer.token, "GET", f"{revision}/routes/1/classes/{CLASSES[0]}")
    assert len(report["clashes"]) == 200 * 199 // 2 and report["clashes"][0]["shortfall_ft"] == 199
    call(reviewer.token, "PUT", approval_path(revision, 1, CLASSES[0]), status=409)

    relaxation = report["relaxation"]
    assert relaxation["total_ft"] == sum(abs(depth - 100) for depth in range(200))
    assert repair_of(reviewer.token, revision, "step_ft=1")["total_ft"] == relaxation["total_ft"]
    for change in relaxation["changes"]:
        draft["points"][change["point"]][change["limit"]] = change["to"]
    assert_flies(draft, NAMES, relaxation["altitudes_ft"])


def check_slowest_repair():
    """Its restrictions are all over the range. The repaired draft is saved and flown."""
    designer, reviewer = add_staff()
    rng = random.Random(2)
    draft = longest_routes(lambda _: exactly(rng.randrange(-2_000, 100_001)))
    revision = path_of(save(designer, draft, 1_000))
    for query in ["step_ft=1", "step_ft=1000"]:
        repair = repair_of(reviewer.token, revision, query)
        assert repair["verdict"] == "repairable"
        repaired = path_of(save(designer, repair["draft"], 1_000))
        assert call(reviewer.token, "GET", f"{repaired}/routes?verdict=impossible")["items"] == []


def check_longest_blocked_repair():
    """Every pair of points is blocked. Several reviewers ask at once."""

    def fixed(depth):
        return {**exactly(depth), "hard_lowest_ft": depth, "hard_highest_ft": depth}

    designer, reviewer = add_staff()
    revision = path_of(save(designer, longest_routes(fixed), 1_000))
    blocked = repair_of(reviewer.token, revision)["blocked"]
    pairs = [(each["lowest"]["point"], each["highest"]["point"]) for each in blocked]
    climbs = [(at + feet, at) for feet in range(199, 0, -1) for at in range(200 - feet)]
    assert pairs == [(NAMES[floor], NAMES[ceiling]) for floor, ceiling in climbs]
    with ThreadPoolExecutor(4) as pool:
        replies = pool.map(lambda _: call(reviewer.token, "GET", f"{revision}/repair"), range(4))
        assert all(reply["blocked"] == blocked for reply in replies)


# Approvals


def check_many_approvals():
    """The database checks each against the whole draft. Many are asked for at once, and they fill
    more than one page."""
    designer, reviewer = add_staff()
    draft = most_routes()
    revision = path_of(save(designer, draft, 1_000))

    def approve(pair):
        call(reviewer.token, "PUT", approval_path(revision, *pair), status=204)

    approve(PAIRS[-1])
    [approval] = all_items(reviewer.token, f"{revision}/approvals")
    assert_flies(draft, approval["points"], approval["altitudes_ft"])

    with ThreadPoolExecutor(8) as pool:
        list(pool.map(approve, PAIRS[:120]))
    assert approved_pairs(reviewer.token, revision) == PAIRS[:120] + PAIRS[-1:]


def approve_everything(reviewer, arrival):
    """Approves revision 1's routes for every class, each at a level of its own. That's done in SQL,
    since 20,000 requests would take minutes."""
    items = all_items(reviewer.token, f"{path_of(arrival)}/routes", f"class={CLASSES[0]}")
    routes = [f"({item['route']}, array{item['points']})" for item in items]
    statements = [f"create temp table routes (route, points) as values {', '.join(routes)}"]
    for place, name in enumerate(CLASSES):
        statements.append(f"""
            insert into approval (arrival_id, revision, route, class, points, altitudes_ft, reviewer_id)
            select {arrival}, 1, route, '{name}', points,
              array_fill(20 * route + {place}, array[cardinality(points)]), {reviewer.id}
            from routes
            """)
    sql(";".join(statements))


def check_copying():
    """The most approvals, on the longest routes, while another reviewer works. Adding them is slow,
    so each copy is from the same revision to a new one."""
    designer, reviewer = add_staff()
    sue = add_account("reviewer")
    draft = longest_routes(lambda _: {})
    arrival = save(designer, draft, 1_000)
    approve_everything(reviewer, arrival)
    with open(os.path.join(os.path.dirname(__file__), "../examples/harbor.json")) as example:
        harbor = save(designer, json.load(example)["draft"], 4)

    def copy_to(revision):
        path = f"{path_of(arrival, revision)}/approvals/copy"
        return call(reviewer.token, "POST", path, {"from": 1})

    def copy_beside(revision, seconds, requests):
        """Sue sends the next of `requests` at that interval, until the copy is answered."""
        with ThreadPoolExecutor(1) as pool:
            copying = pool.submit(copy_to, revision)
            while not wait([copying], seconds).done:
                call(sue.token, *next(requests), status=204)
            return copying.result()

    # Sue works on another arrival.
    revise(designer, arrival, 1, draft)
    url = approval_path(path_of(harbor), 2, "jet")
    elsewhere = cycle([("PUT", url), ("DELETE", url)])
    assert copy_beside(2, 2, elsewhere) == {"copied": 20_000, "already_approved": 0, "not_copied": []}
    assert copy_to(2) == {"copied": 0, "already_approved": 20_000, "not_copied": []}
    matching = sql(f"""
        select count(*) from approval original join approval copy using (arrival_id, route, class)
        where arrival_id = {arrival} and original.revision = 1 and copy.revision = 2
          and (original.points, original.altitudes_ft) = (copy.points, copy.altitudes_ft)
        """)
    assert int(matching) == 20_000

    # Sue approves the routes that the copy reaches last.
    revise(designer, arrival, 2, draft)
    urls = (approval_path(path_of(arrival, 3), route, CLASSES[0]) for route in range(1_000, 0, -1))
    reply = copy_beside(3, 3, (("PUT", url) for url in urls))
    assert reply["copied"] + reply["already_approved"] == 20_000 and reply["not_copied"] == []
    counts = sql(f"""
        select count(*), count(*) filter (where reviewer_id <> {sue.id}) from approval
        where arrival_id = {arrival} and revision = 3
        """)
    assert counts == f"20000|{reply['copied']}\n"

    # The longest reply, since every approval is too high at its last point.
    draft["points"][NAMES[-1]]["highest_ft"] = 0
    revise(designer, arrival, 3, draft)
    pairs = [{"route": route, "class": name} for route, name in PAIRS]
    assert copy_to(4) == {"copied": 0, "already_approved": 0, "not_copied": pairs}


# Tokens


def check_shutting_out(threads):
    """Ray approves routes of the largest body as fast as he can, and his token is replaced."""
    designer, ray = add_staff()
    revision = path_of(save(designer, most_legs(lambda _: {}), 1_000))
    is_over = Event()

    def approve(token, pair):
        return send(token, "PUT", approval_path(revision, *pair))[0]

    def keep_approving(thread):
        """Returns the pairs that got 204. The last request is begun after the admin's answer."""
        approved = []
        for pair in PAIRS[thread::threads]:
            is_late = is_over.is_set()
            status = approve(ray.token, pair)
            assert status == 401 or status == 204 and not is_late, (status, is_late)
            if status == 204:
                approved.append(pair)
            if is_late:
                break
        return approved

    with ThreadPoolExecutor(threads) as pool:
        work = pool.map(keep_approving, range(threads))
        time.sleep(1)
        started = time.monotonic()
        try:
            renewed = call(ADMIN, "POST", f"/accounts/{ray.id}/token", status=201)["token"]
            assert time.monotonic() - started < 5
        finally:
            is_over.set()
        approved = sorted(pair for pairs_of_thread in work for pair in pairs_of_thread)

    assert approved_pairs(renewed, revision) == approved
    assert approve(renewed, PAIRS[-1]) == 204


SCENARIOS = [
    check_most_routes,
    check_largest_body,
    check_one_past_each_limit,
    check_most_clashes,
    check_slowest_repair,
    check_longest_blocked_repair,
    check_many_approvals,
    check_copying,
    lambda: check_shutting_out(threads=16),
    lambda: check_shutting_out(threads=64),
]


def wait_until_up(server):
    for _ in range(300):
        assert server.poll() is None, "the server stopped"
        try:
            return urllib.request.urlopen(os.environ["URL"] + "/healthz", timeout=5)
        except OSError:
            time.sleep(0.1)
    raise TimeoutError("the server didn't start")


server = subprocess.Popen([os.environ["PROGRAM"]], env={**os.environ, "ADMIN_TOKEN": ADMIN})
try:
    wait_until_up(server)
    for scenario in SCENARIOS:
        scenario()
finally:
    server.terminate()
    server.wait()
