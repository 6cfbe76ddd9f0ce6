#!/usr/bin/env python3
"""Runs the built server on the largest log and the largest conditions, and across a restart."""
import json
import os
import subprocess
import time
import urllib.error
import urllib.parse
import urllib.request
from concurrent.futures import ThreadPoolExecutor

MAX_ASCENTS = 50_000
MAX_COMPARISONS = 50


def call(method, path, token=None, body=None):
    request = urllib.request.Request(os.environ["URL"] + path, method=method)
    if token:
        request.add_header("authorization", f"Bearer {token}")
    if body is not None:
        request.add_header("content-type", "application/json")
        request.data = json.dumps(body).encode()
    try:
        with urllib.request.urlopen(request, timeout=60) as reply:
            return reply.status, reply.read().decode()
    except urllib.error.HTTPError as refusal:
        return refusal.code, refusal.read().decode()


def ok(method, path, token=None, body=None):
    status, text = call(method, path, token, body)
    assert status < 300, (path[:100], status, text)
    return text


def start():
    server = subprocess.Popen([os.environ["PROGRAM"]])
    for _ in range(600):
        try:
            ok("GET", "/healthz")
            return server
        except (OSError, AssertionError):
            time.sleep(0.1)
    server.kill()
    raise SystemExit("the server didn't start")


def join(name, role):
    account = {"name": name, "password": f"{name} holds on", "role": role}
    return json.loads(ok("POST", "/join", body=account))["token"]


def count_routes(token, condition, path="/pyramid"):
    query = urllib.parse.urlencode({"system": "yds", "condition": condition})
    began = time.monotonic()
    routes = json.loads(ok("GET", f"{path}?{query}", token))["routes"]
    print(f"{time.monotonic() - began:.2f} s for {condition[:40]!r}")
    return routes


# Copies the one ascent until the log is full, each time as another route. All but the first 1,000
# copies are outdoors.
FILL_LOG = f"""
    insert into ascent (id, climber_id, crag, crag_folded, route, route_folded, route_key,
      discipline, outdoors, system, grade, style, falls, rests, date, place_in_day)
    select id + n, climber_id, crag, crag_folded, route, route_folded, encode(sha256(int4send(n)), 'hex'),
      discipline, n > 1000, system, (1 + n % 39)::text, style, falls, rests, date - n % 3650, n + 1
    from ascent, generate_series(1, {MAX_ASCENTS - 1}) n
"""

server = start()
try:
    ann, cy = join("ann", "climber"), join("cy", "coach")
    ascent = {
        "crag": "岩" * 100, "route": "壁" * 100, "discipline": "sport", "outdoors": True,
        "system": "ewbank", "grade": "18", "style": "flash", "date": "2024-06-01",
    }
    ok("POST", "/ascents", ann, ascent)
    subprocess.run(["psql", "-q", os.environ["DATABASE_URL"], "-c", FILL_LOG], check=True)
    assert call("POST", "/ascents", ann, ascent)[0] == 409

    assert count_routes(ann, "") == MAX_ASCENTS
    assert count_routes(ann, "sport routes indoors without falls") == 1000

    most_grades = " and ".join(['grade >= "5.0"'] * MAX_COMPARISONS)
    most_searches = " and ".join(f'not route contains "{n}"' for n in range(MAX_COMPARISONS))
    assert count_routes(ann, most_grades) == MAX_ASCENTS
    assert count_routes(ann, most_searches) == MAX_ASCENTS

    for too_many in [MAX_COMPARISONS + 1, 364]:  # The second is as long as a condition may be.
        share = {"coach": "cy", "condition": " or ".join(["grade>1"] * too_many), "system": "ewbank"}
        assert call("POST", "/shares", ann, share)[0] == 400

    ok("POST", "/shares", ann, {"coach": "cy", "condition": most_grades, "system": "yds"})
    assert count_routes(cy, most_grades, "/climbers/ann/pyramid") == MAX_ASCENTS

    with ThreadPoolExecutor(8) as pool:
        assert set(pool.map(lambda _: count_routes(ann, "outdoors"), range(8))) == {MAX_ASCENTS - 1000}

    # While one member asks for many slow pyramids, another doesn't wait for any of them to end.
    slow = " or ".join(f'route contains "{n}{"壁" * 19}"' for n in range(15))
    began = time.monotonic()
    assert count_routes(ann, slow) == 0
    time_for_one = time.monotonic() - began

    with ThreadPoolExecutor(32) as pool:
        for _ in range(32):
            pool.submit(count_routes, ann, slow)
        time.sleep(0.5)
        began = time.monotonic()
        assert count_routes(cy, "") == 0
        waited = time.monotonic() - began
        server.kill()
    assert waited < time_for_one / 2, (waited, time_for_one)

    server.wait()
    server = start()
    rows = ok("GET", "/climbers/ann/pyramid.csv?system=french", cy).splitlines()[1:]
    assert sum(int(row.split(",")[1]) for row in rows) == MAX_ASCENTS
finally:
    server.kill()
    server.wait()
