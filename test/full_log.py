#!/usr/bin/env python3
"""Runs the built server on the largest log and the largest conditions, and across a restart."""
import time
from concurrent.futures import ThreadPoolExecutor

from running import MAX_ASCENTS, MAX_COMPARISONS, call, count_routes, fill_log, join, ok, start

server = start()
try:
    ann, cy = join("ann", "climber"), join("cy", "coach")
    ascent = fill_log(ann, "岩" * 100, "壁" * 100)
    assert call("POST", "/ascents", ann, ascent)[0] == 409

    assert count_routes(ann, "") == MAX_ASCENTS
    assert count_routes(ann, "sport routes indoors without falls") == 1000

    most_grades = " and ".join(['grade >= "5.0"'] * MAX_COMPARISONS)
    most_searches = " and ".join(f'not route contains "{n}"' for n in range(MAX_COMPARISONS))
    assert count_routes(ann, most_grades) == MAX_ASCENTS
    assert count_routes(ann, most_searches) == MAX_ASCENTS

    for too_many in [MAX_COMPARISONS + 1, 364]:  # The second is as long as a condition may be.
        share = {"coach": "cy", "condition": " or ".join(["grade>1"] * too_many), "system": "ewbank"}
        assert call("POST", "/shares", ann, share)[0] == 400

    # A like is slow when it nearly matches at every place. slow/ has costlier conditions still.
    likes = [f'route not like "%{"壁" * 50}{n}"' for n in range(2)]
    most_likes = " and ".join(likes + [f'not route contains "{n}"' for n in range(MAX_COMPARISONS - 2)])
    ok("POST", "/shares", ann, {"coach": "cy", "condition": most_likes})
    assert count_routes(cy, most_likes, "/climbers/ann/pyramid") == MAX_ASCENTS

    ok("POST", "/shares", ann, {"coach": "cy", "condition": most_grades, "system": "yds"})
    assert count_routes(cy, most_grades, "/climbers/ann/pyramid") == MAX_ASCENTS

    with ThreadPoolExecutor(8) as pool:
        assert set(pool.map(lambda _: count_routes(ann, "outdoors"), range(8))) == {MAX_ASCENTS - 1000}

    # While one member asks for many slow pyramids, another doesn't wait for any of them to end.
    slow = " or ".join(f'route contains "{n}{"壁" * 19}"' for n in range(15))
    began = time.monotonic()
    assert count_routes(ann, slow) == 0
    time_for_one = time.monotonic() - began

    with ThreadPoolExecutor(32) as pool:
        for _ in range(32):
            pool.submit(count_routes, ann, slow)
        time.sleep(0.5)
        began = time.monotonic()
        assert count_routes(cy, "") == 0
        waited = time.monotonic() - began
        server.kill()
    assert waited < time_for_one / 2, (waited, time_for_one)

    server.wait()
    server = start()
    rows = ok("GET", "/climbers/ann/pyramid.csv?system=french", cy).splitlines()[1:]
    assert sum(int(row.split(",")[1]) for row in rows) == MAX_ASCENTS
finally:
    server.kill()
    server.wait()
