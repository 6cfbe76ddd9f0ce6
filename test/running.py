"""Starts the built server, calls it and fills a log, for the scripts here and in slow/."""
import json
import os
import subprocess
import time
import urllib.error
import urllib.parse
import urllib.request

MAX_ASCENTS = 50_000
MAX_COMPARISONS = 50


def call(method, path, token=None, body=None, url=None):
    """Sends bytes as a sheet, and any other body as JSON."""
    request = urllib.request.Request((url or os.environ["URL"]) + path, method=method)
    if token:
        request.add_header("authorization", f"Bearer {token}")
    if isinstance(body, bytes):
        request.add_header("content-type", "text/csv")
        request.data = body
    elif body is not None:
        request.add_header("content-type", "application/json")
        request.data = json.dumps(body).encode()
    try:
        with urllib.request.urlopen(request, timeout=200) as reply:
            return reply.status, reply.read().decode()
    except urllib.error.HTTPError as refusal:
        return refusal.code, refusal.read().decode()


def ok(method, path, token=None, body=None):
    status, text = call(method, path, token, body)
    assert status < 300, (path[:100], status, text)
    return text


def start(port=None):
    port = str(port or os.environ["PORT"])
    server = subprocess.Popen([os.environ["PROGRAM"]], env={**os.environ, "PORT": port})
    for _ in range(600):
        try:
            assert call("GET", "/healthz", url=f"http://127.0.0.1:{port}")[0] == 200
            return server
        except (OSError, AssertionError):
            time.sleep(0.1)
    server.kill()
    raise SystemExit("the server didn't start")


def join(name, role):
    account = {"name": name, "password": f"{name} holds on", "role": role}
    return json.loads(ok("POST", "/join", body=account))["token"]


def totals(token, condition, path="/pyramid", system="yds"):
    """Returns a pyramid's routes, by_system and by_condition."""
    query = urllib.parse.urlencode({"system": system, "condition": condition})
    began = time.monotonic()
    report = json.loads(ok("GET", f"{path}?{query}", token))
    print(f"{time.monotonic() - began:.2f} s for {condition[:40]!r}")
    return report["routes"], report["left_out"]["by_system"], report["left_out"]["by_condition"]


def count_routes(token, condition, path="/pyramid"):
    return totals(token, condition, path)[0]


# Copies the one ascent until the log is full, each time as another route. All but the first 1,000
# copies are outdoors.
FILL_LOG = f"""
    insert into ascent (id, climber_id, crag, crag_folded, route, route_folded, route_key,
      discipline, outdoors, system, grade, style, falls, rests, date, place_in_day)
    select id + n, climber_id, crag, crag_folded, route, route_folded, encode(sha256(int4send(n)), 'hex'),
      discipline, n > 1000, system, (1 + n % 39)::text, style, falls, rests, date - n % 3650, n + 1
    from ascent, generate_series(1, {MAX_ASCENTS - 1}) n
"""


def fill_log(token, crag, route):
    """Fills the log of the only member who has one, and returns the ascent that was copied."""
    ascent = {
        "crag": crag, "route": route, "discipline": "sport", "outdoors": True,
        "system": "ewbank", "grade": "18", "style": "flash", "date": "2024-06-01",
    }
    ok("POST", "/ascents", token, ascent)
    subprocess.run(["psql", "-q", os.environ["DATABASE_URL"], "-c", FILL_LOG], check=True)
    return ascent
