#!/usr/bin/env python3
"""Imports and downloads the largest sheets on the built server, and races two copies of it."""
import json
import os
import time
from concurrent.futures import ThreadPoolExecutor

from running import MAX_ASCENTS, call, count_routes, fill_log, join, ok, start, totals

MAX_BYTES = 10_000_000
HEADER = "date,crag,route,discipline,outdoors,system,grade,style,falls,rests\n"


def sheet_of(routes):
    return HEADER + "".join(f"2026-06-01,Siurana,{route},sport,true,french,7a,redpoint,0,0\n" for route in routes)


def filled(start, piece):
    """Returns the start, and then the piece as many times as fit in a body."""
    return start + piece * ((MAX_BYTES - len(start.encode())) // len(piece.encode()))


def send(token, sheet, options="", url=None):
    began = time.monotonic()
    status, text = call("POST", "/ascents.csv" + options, token, sheet.encode(), url)
    print(f"{time.monotonic() - began:.2f} s for {len(sheet):,} characters: {status} {text[:80]}")
    return status, json.loads(text)


def counts(added, skipped):
    return 200, {"added": added, "skipped": skipped}


def download(token):
    began = time.monotonic()
    sheet = ok("GET", "/ascents.csv", token)
    print(f"{time.monotonic() - began:.2f} s to download {len(sheet):,} characters")
    return sheet


def rows_in(token):
    return len(download(token).splitlines()) - 1


def download_the_longest_names():
    ann = join("ann", "climber")
    fill_log(ann, "\U0001d160" * 100, "\U0001d160" * 100)
    assert rows_in(ann) == MAX_ASCENTS


def fill_a_log():
    bo = join("bo", "climber")
    routes = [f"Route {n}" for n in range(MAX_ASCENTS + 1)]
    assert send(bo, sheet_of(routes[:-2])) == counts(MAX_ASCENTS - 1, 0)
    for options in ["?preview=true", ""]:
        status, reply = send(bo, sheet_of(routes[-2:]), options)
        assert (status, reply["code"]) == (409, "log_full")
    assert rows_in(bo) == MAX_ASCENTS - 1

    assert send(bo, sheet_of(routes[:-1])) == counts(1, MAX_ASCENTS - 1)
    sheet = download(bo)
    assert [line.split(",")[2] for line in sheet.splitlines()[1:]] == routes[:-1]
    assert send(bo, sheet) == counts(0, MAX_ASCENTS)
    assert count_routes(bo, "") == MAX_ASCENTS


def count_what_a_full_log_leaves_out():
    eve, flo = join("eve", "climber"), join("flo", "coach")
    sends = [("2025", "sport", "french")] * 30_000 + [("2026", "sport", "french")] * 15_000
    sends += [("2026", "boulder", "font")] * 5_000
    sheet = HEADER + "".join(
        f"{year}-06-01,Siurana,{n},{discipline},true,{system},7a,redpoint,0,0\n"
        for n, (year, discipline, system) in enumerate(sends)
    )
    assert send(eve, sheet) == counts(MAX_ASCENTS, 0)
    assert totals(eve, "since 2026", system="french") == (15_000, 5_000, 30_000)
    assert totals(eve, "since 2026", system="font") == (5_000, 45_000, 0)

    ok("POST", "/shares", eve, {"coach": "flo", "condition": "since 2026"})
    assert totals(flo, "boulders", "/climbers/eve/pyramid", "french") == (0, 5_000, 15_000)


def send_the_largest_bodies():
    cy = join("cy", "climber")
    assert send(cy, filled(HEADER, "\n")) == counts(0, 0)
    assert send(cy, filled(HEADER, "\n") + "\n")[0] == 413
    assert send(cy, filled(HEADER, ",")) == counts(0, 0)
    assert send(cy, filled(HEADER + "a", ","))[1]["bad_rows"] == 1
    assert send(cy, filled(HEADER, "a\n"))[1]["bad_rows"] == (MAX_BYTES - len(HEADER)) // 2
    for unreadable in [filled("", ","), filled("", "a"), filled(HEADER + '"', "a")]:
        status, reply = send(cy, unreadable)
        assert status == 400 and "bad_rows" not in reply

    shortest_rows = filled(HEADER.replace(",falls,rests", ""), "2026-06-01,a,a,trad,no,uiaa,I,flash\n")
    assert send(cy, shortest_rows)[0] == 409

    # Names with accents are the slowest to compare.
    longest_rows = sheet_of(f"{'ǖ' * 70}{n}" for n in range(MAX_ASCENTS))
    assert send(cy, longest_rows) == counts(MAX_ASCENTS, 0)


def import_as_several_members():
    members = [join(f"member{n}", "climber") for n in range(6)]
    sheet = sheet_of(range(MAX_ASCENTS))
    with ThreadPoolExecutor(len(members)) as pool:
        replies = list(pool.map(lambda token: send(token, sheet), members))
    assert replies == [counts(MAX_ASCENTS, 0)] * len(members)


def race_two_copies(other_url):
    """One copy has a member's sheets take turns, but between two only the database can."""
    di = join("di", "climber")
    sheet = sheet_of(range(5000))
    with ThreadPoolExecutor(2) as pool:
        replies = list(pool.map(lambda url: send(di, sheet, url=url), [None, other_url]))
    assert counts(5000, 0) in replies and counts(0, 5000) in replies
    assert rows_in(di) == 5000


other_port = int(os.environ["PORT"]) + 1
servers = [start()]
try:
    download_the_longest_names()
    import_as_several_members()
    fill_a_log()
    count_what_a_full_log_leaves_out()
    send_the_largest_bodies()
    servers.append(start(other_port))
    race_two_copies(f"http://127.0.0.1:{other_port}")
finally:
    for server in servers:
        server.kill()
        server.wait()
