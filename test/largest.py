#!/usr/bin/env python3
"""Sends the built server the largest drafts that it accepts, and checks its answers against the
drafts' own numbers."""
import json
import os
import random
import subprocess
import time
import urllib.error
import urllib.parse
import urllib.request
from concurrent.futures import ThreadPoolExecutor, wait
from itertools import cycle
from threading import Event

ADMIN = "the-admin-token-for-this-script"
CLASSES = [f"class-{i:02}".ljust(32, "x") for i in range(20)]
NAMES = [f"POINT-{i:03}".ljust(32, "X") for i in range(200)]


def send(token, method, path, body=None):
    request = urllib.request.Request(
        os.environ["URL"] + path,
        data=None if body is None else json.dumps(body).encode(),
        headers={"authorization": f"Bearer {token}", "content-type": "application/json"},
        method=method,
    )
    try:
        reply = urllib.request.urlopen(request, timeout=60)
    except urllib.error.HTTPError as refusal:
        reply = refusal
    return reply.status, reply.read()


def call(token, method, path, body=None, status=200):
    started = time.monotonic()
    answer, text = send(token, method, path, body)
    print(f"{time.monotonic() - started:6.3f} s {len(text):8} bytes  {method} {path[:70]}")
    assert answer == status, (answer, text[:300])
    return json.loads(text) if text else None


def add_account(name, role):
    return call(ADMIN, "POST", "/accounts", {"name": name, "role": role}, 201)


def draft_of(layers, limits):
    """Each point has a leg to every point in the next layer, with a limit for each class."""
    leg = {"distance_nm": 1, "max_descent_ft_per_nm": {name: 100 for name in CLASSES}}
    points = {}
    for depth, (layer, following) in enumerate(zip(layers, layers[1:] + [[]])):
        for name in layer:
            points[name] = {**limits(depth), "legs_to": {to: leg for to in following}}
    return {"classes": {name: {"max_descent_ft_per_nm": 1} for name in CLASSES}, "points": points}


def exactly(feet):
    return {"lowest_ft": feet, "highest_ft": feet}


def assert_flies(draft, points, altitudes):
    assert len(altitudes) == len(points)
    for name, feet in zip(points, altitudes):
        assert draft["points"][name]["lowest_ft"] <= feet <= draft["points"][name]["highest_ft"]
    assert all(0 <= a - b <= 100 for a, b in zip(altitudes, altitudes[1:]))


def longest_routes(limits):
    """A thousand routes that share nearly every point, and differ by the short cuts that they take.
    Each class has its own limit on each leg."""
    draft = draft_of([[name] for name in NAMES], limits)
    legs, start = [(at, at + 1) for at in range(199)], 0
    for ways in [2, 2, 2, 5, 5, 5]:
        legs += [(start, start + length) for length in range(2, ways + 1)]
        start += ways
    rng = random.Random(1)
    for a, b in legs:
        rates = {name: rng.randrange(100) for name in CLASSES}
        leg = {"distance_nm": 1, "max_descent_ft_per_nm": rates}
        draft["points"][NAMES[a]]["legs_to"][NAMES[b]] = leg
    return draft


def repair_of(token, revision, query=""):
    started = time.monotonic()
    repair = call(token, "GET", f"{revision}/repair?{query}")
    assert time.monotonic() - started < 5
    return repair


def approvals_of(token, revision):
    pages = [call(token, "GET", f"{revision}/approvals")]
    while "next" in pages[-1]:
        after = urllib.parse.quote(pages[-1]["next"])
        pages.append(call(token, "GET", f"{revision}/approvals?after={after}"))
    return [item for page in pages for item in page["items"]]


def sql(statement):
    psql = ["psql", "-XAtq", "-v", "ON_ERROR_STOP=1", os.environ["DATABASE_URL"]]
    return subprocess.run(psql, input=statement, stdout=subprocess.PIPE, text=True, check=True).stdout


def approve_everything(token, arrival):
    """Approves revision 1's routes for every class, each at a level of its own. That's done in SQL,
    since 20,000 requests would take minutes."""
    path = f"/arrivals/{arrival}/revisions/1/routes?class={CLASSES[0]}"
    pages = [call(token, "GET", f"{path}&after={at}")["items"] for at in range(0, 1_000, 100)]
    routes = [f"({item['route']}, array{item['points']})" for page in pages for item in page]
    statements = [f"create temp table routes (route, points) as values {', '.join(routes)}"]
    for place, name in enumerate(CLASSES):
        statements.append(f"""
            insert into approval (arrival_id, revision, route, class, points, altitudes_ft, reviewer_id)
            select {arrival}, 1, route, '{name}', points,
              array_fill(20 * route + {place}, array[cardinality(points)]),
              (select id from account where role = 'reviewer')
            from routes
            """)
    sql(";".join(statements))


def check_copying(designer, reviewer):
    """The most approvals, on the longest routes, while another reviewer works."""
    draft = longest_routes(lambda _: {})
    arrival = call(designer, "POST", "/arrivals", {"name": "Copied", "draft": draft}, 201)["arrival"]
    approve_everything(reviewer, arrival)
    sue = add_account("Sue", "reviewer")
    with open(os.path.join(os.path.dirname(__file__), "../examples/harbor.json")) as example:
        harbor = call(designer, "POST", "/arrivals", json.load(example), 201)["arrival"]

    def copy_to(revision):
        path = f"/arrivals/{arrival}/revisions/{revision}/approvals/copy"
        return call(reviewer, "POST", path, {"from": 1})

    def revise(based_on):
        body = {"based_on": based_on, "draft": draft}
        call(designer, "POST", f"/arrivals/{arrival}/revisions", body, 201)

    def copy_beside(revision, seconds, requests):
        """Sue sends the next of `requests` at that interval, until the copy is answered."""
        with ThreadPoolExecutor(1) as pool:
            copying = pool.submit(copy_to, revision)
            while not wait([copying], seconds).done:
                call(sue["token"], *next(requests), status=204)
            return copying.result()

    revise(1)
    url = f"/arrivals/{harbor}/revisions/1/routes/2/classes/jet/approval"
    elsewhere = cycle([("PUT", url), ("DELETE", url)])
    assert copy_beside(2, 2, elsewhere) == {"copied": 20_000, "already_approved": 0, "not_copied": []}
    assert copy_to(2) == {"copied": 0, "already_approved": 20_000, "not_copied": []}
    matching = sql(f"""
        select count(*) from approval original join approval copy using (arrival_id, route, class)
        where arrival_id = {arrival} and original.revision = 1 and copy.revision = 2
          and (original.points, original.altitudes_ft) = (copy.points, copy.altitudes_ft)
        """)
    assert int(matching) == 20_000

    # Sue approves the routes that the copy reaches last.
    revise(2)
    routes = f"/arrivals/{arrival}/revisions/3/routes"
    urls = (f"{routes}/{route}/classes/{CLASSES[0]}/approval" for route in range(1_000, 0, -1))
    reply = copy_beside(3, 3, (("PUT", url) for url in urls))
    assert reply["copied"] + reply["already_approved"] == 20_000 and reply["not_copied"] == []
    counts = sql(f"""
        select count(*), count(*) filter (where reviewer_id <> {sue["id"]}) from approval
        where arrival_id = {arrival} and revision = 3
        """)
    assert counts == f"20000|{reply['copied']}\n"

    # The longest reply, since every approval is too high at its last point.
    draft["points"][NAMES[-1]]["highest_ft"] = 0
    revise(3)
    pairs = [{"route": route, "class": name} for route in range(1, 1_001) for name in CLASSES]
    assert copy_to(4) == {"copied": 0, "already_approved": 0, "not_copied": pairs}


def check_shutting_out(designer, threads):
    """Ray approves routes of the largest body as fast as he can, and his token is replaced."""
    ray = add_account("Ray", "reviewer")
    draft = draft_of([NAMES[:10], NAMES[10:110]], lambda _: {})
    arrival = call(designer, "POST", "/arrivals", {"name": "Busy", "draft": draft}, 201)["arrival"]
    revision = f"/arrivals/{arrival}/revisions/1"
    pairs = [(route, name) for route in range(1, 1_001) for name in CLASSES]
    is_over = Event()

    def approve(token, route, name):
        return send(token, "PUT", f"{revision}/routes/{route}/classes/{name}/approval")[0]

    def keep_approving(thread):
        """Returns the pairs that got 204. The last request is begun after the admin's answer."""
        approved = []
        for pair in pairs[thread::threads]:
            is_late = is_over.is_set()
            status = approve(ray["token"], *pair)
            assert status == 401 or status == 204 and not is_late, (status, is_late)
            if status == 204:
                approved.append(pair)
            if is_late:
                break
        return approved

    with ThreadPoolExecutor(threads) as pool:
        work = pool.map(keep_approving, range(threads))
        time.sleep(1)
        started = time.monotonic()
        try:
            renewed = call(ADMIN, "POST", f"/accounts/{ray['id']}/token", status=201)["token"]
            assert time.monotonic() - started < 5
        finally:
            is_over.set()
        approved = sorted(pair for pairs_of_thread in work for pair in pairs_of_thread)

    assert [(item["route"], item["class"]) for item in approvals_of(renewed, revision)] == approved
    assert approve(renewed, *pairs[-1]) == 204


def check():
    designer, reviewer = (add_account(role, role)["token"] for role in ["designer", "reviewer"])

    def save(draft, route_count):
        saved = call(designer, "POST", "/arrivals", {"name": "Largest", "draft": draft}, 201)
        assert saved["route_count"] == route_count
        return f"/arrivals/{saved['arrival']}/revisions/1"

    # The most routes, each as long as it can then be: three wide layers, and then a single file.
    wide = [NAMES[:10], NAMES[10:20], NAMES[20:30]] + [[name] for name in NAMES[30:]]
    flyable = draft_of(wide, lambda depth: exactly(50_000 - 100 * depth))
    revision = save(flyable, 1_000)
    assert call(reviewer, "GET", revision)["draft"] == flyable
    for item in call(reviewer, "GET", f"{revision}/routes")["items"]:
        assert_flies(flyable, item["points"], item["altitudes_ft"])

    last = f"{revision}/routes/1000/classes/{CLASSES[-1]}"
    report = call(reviewer, "GET", last)
    assert_flies(flyable, report["points"], report["altitudes_ft"])
    call(reviewer, "PUT", f"{last}/approval", status=204)
    [approval] = call(reviewer, "GET", f"{revision}/approvals")["items"]
    assert_flies(flyable, approval["points"], approval["altitudes_ft"])

    # The database checks each approval against the whole draft. Many are asked for at once, and
    # they fill more than one page.
    wanted = [(route, name) for route in range(1, 7) for name in CLASSES]
    urls = [f"{revision}/routes/{route}/classes/{name}/approval" for route, name in wanted]
    with ThreadPoolExecutor(8) as pool:
        list(pool.map(lambda url: call(reviewer, "PUT", url, status=204), urls))
    first = call(reviewer, "GET", f"{revision}/approvals?limit=100")
    after = urllib.parse.quote(first["next"])
    second = call(reviewer, "GET", f"{revision}/approvals?limit=100&after={after}")
    listed = [(item["route"], item["class"]) for item in first["items"] + second["items"]]
    assert listed == wanted + [(1_000, CLASSES[-1])] and "next" not in second

    # Finding no impossible route means judging all 20,000 pairs. Several reviewers ask at once.
    with ThreadPoolExecutor(8) as pool:
        search = f"{revision}/routes?verdict=impossible"
        assert all(pool.map(lambda _: call(reviewer, "GET", search)["items"] == [], range(8)))

    # The most legs, which is the largest body.
    most_legs = draft_of([NAMES[:10], NAMES[10:110]], lambda _: exactly(5_000))
    call(designer, "POST", "/arrivals/1/revisions", {"based_on": 1, "draft": most_legs}, 201)
    unchanged = repair_of(reviewer, "/arrivals/1/revisions/2")
    assert unchanged == {"verdict": "flyable", "total_ft": 0, "changes": [], "draft": most_legs}

    # The longest route, with each leg a foot too steep, so that every pair of points clashes.
    steep = draft_of([[name] for name in NAMES], lambda depth: exactly(50_000 - 101 * depth))
    revision = save(steep, 1)
    route = f"{revision}/routes/1/classes/{CLASSES[0]}"
    report = call(reviewer, "GET", route)
    assert len(report["clashes"]) == 200 * 199 // 2 and report["clashes"][0]["shortfall_ft"] == 199
    assert report["relaxation"]["total_ft"] == sum(abs(depth - 100) for depth in range(200))
    to_the_foot = repair_of(reviewer, revision, "step_ft=1")
    assert to_the_foot["total_ft"] == report["relaxation"]["total_ft"]
    call(reviewer, "PUT", f"{route}/approval", status=409)
    for change in report["relaxation"]["changes"]:
        steep["points"][change["point"]][change["limit"]] = change["to"]
    assert_flies(steep, NAMES, report["relaxation"]["altitudes_ft"])

    # The slowest repair, with its restrictions all over the range. Its draft is saved and flown.
    rng = random.Random(2)
    revision = save(longest_routes(lambda _: exactly(rng.randrange(-2_000, 100_001))), 1_000)
    for query in ["step_ft=1", "step_ft=1000"]:
        repair = repair_of(reviewer, revision, query)
        assert repair["verdict"] == "repairable"
        repaired = save(repair["draft"], 1_000)
        assert call(reviewer, "GET", f"{repaired}/routes?verdict=impossible")["items"] == []

    # The longest reply, in which every pair of points is blocked. Several reviewers ask at once.
    def fixed(depth):
        return {**exactly(depth), "hard_lowest_ft": depth, "hard_highest_ft": depth}

    revision = save(longest_routes(fixed), 1_000)
    blocked = repair_of(reviewer, revision)["blocked"]
    pairs = [(each["lowest"]["point"], each["highest"]["point"]) for each in blocked]
    climbs = [(at + feet, at) for feet in range(199, 0, -1) for at in range(200 - feet)]
    assert pairs == [(NAMES[floor], NAMES[ceiling]) for floor, ceiling in climbs]
    with ThreadPoolExecutor(4) as pool:
        replies = pool.map(lambda _: call(reviewer, "GET", f"{revision}/repair"), range(4))
        assert all(reply["blocked"] == blocked for reply in replies)

    check_copying(designer, reviewer)
    for threads in [16, 64]:
        check_shutting_out(designer, threads)

    # One past each limit is refused.
    too_long = draft_of([[name] for name in NAMES + ["EXTRA"]], lambda _: {})
    too_wide = draft_of([NAMES[:7], NAMES[7:18], NAMES[18:31]], lambda _: {})
    too_varied = {**steep, "classes": {**steep["classes"], "extra": {"max_descent_ft_per_nm": 1}}}
    for draft in [too_long, too_wide, too_varied]:
        call(designer, "POST", "/arrivals", {"name": "Too large", "draft": draft}, 400)


def wait_until_up(server):
    for _ in range(300):
        assert server.poll() is None, "the server stopped"
        try:
            return urllib.request.urlopen(os.environ["URL"] + "/healthz", timeout=5)
        except OSError:
            time.sleep(0.1)
    raise TimeoutError("the server didn't start")


server = subprocess.Popen([os.environ["PROGRAM"]], env={**os.environ, "ADMIN_TOKEN": ADMIN})
try:
    wait_until_up(server)
    check()
finally:
    server.terminate()
    server.wait()
