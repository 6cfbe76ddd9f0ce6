#!/usr/bin/env python3
"""Tries the costliest searches that the limits allow on a full log, as a share's and its coach's.

It takes a few minutes. After `stet build`, run it on an empty database:

    DATA=$(mktemp -d) kit/bin/with-database slow/costliest_conditions.py
"""
import os
import sys
from pathlib import Path

TOP = Path(__file__).resolve().parent.parent
sys.path.append(str(TOP / "test"))
os.environ.update(PROGRAM=str(TOP / "tmp/main"), PORT="8391", URL="http://127.0.0.1:8391")

from running import MAX_ASCENTS, MAX_COMPARISONS, call, count_routes, fill_log, join, ok, start

MAX_BYTES = 4000

# A search is slowest when it nearly matches at every place in a long name. This musical note makes
# the longest, since it folds to three characters of four bytes each.
NOTE = "\U0001d160"


def longest(condition_with):
    """Returns the condition with as many notes as fit."""
    conditions = (condition_with(NOTE * count) for count in range(MAX_BYTES // 4, 0, -1))
    return next(condition for condition in conditions if len(condition.encode()) <= MAX_BYTES)


def with_two_likes(search):
    searches = [search(n) for n in range(MAX_COMPARISONS - 2)]
    return " and ".join(searches + ["route like crag"] * 2)


# Every part is true of every ascent, so the database can skip none.
CONDITIONS = [
    longest(lambda notes: with_two_likes(lambda n: f'not route contains "{n}{notes}"')),
    with_two_likes(lambda _: "not route contains crag"),
    with_two_likes(lambda _: "not route starts_with crag"),
    longest(lambda notes: with_two_likes(lambda n: f'route > "{notes}{n}"')),
    longest(lambda notes: f'not "{notes}" contains crag and route like crag and route like crag'),
    " and ".join([f'"{NOTE * 100}" like crag'] * 2),
]

server = start()
try:
    ann, cy = join("ann", "climber"), join("cy", "coach")
    fill_log(ann, "%" + NOTE * 50, NOTE * 100)
    for condition in CONDITIONS:
        ok("POST", "/shares", ann, {"coach": "cy", "condition": condition})
        assert count_routes(cy, condition, "/climbers/ann/pyramid") == MAX_ASCENTS

    # This one would take minutes.
    too_long = longest(lambda notes: f'"{notes}" like crag')
    assert call("POST", "/shares", ann, {"coach": "cy", "condition": too_long})[0] == 400
finally:
    server.kill()
    server.wait()
