#!/usr/bin/env python3
"""Plays a crowded night against the built server, in PROGRAM, which listens on PORT.

    night.py [SHAPE [STATIONS [REQUESTS_EACH [flexible]]]]

Stations ask at the same time, some switch reporters, the desk interrupts, and the server is killed and
restarted. The cues that the stations are told are checked here against SPEC.md, second by second. With
`flexible`, most requests would take less than they ask for.
"""
import http.client
import json
import os
import random
import subprocess
import sys
import time
from concurrent.futures import ThreadPoolExecutor
from datetime import datetime, timezone

DESK = "[REDACTED]"
HOUR = 3600

# Each has its reporters, its lines, the night's length, and the widths and lengths that are asked for.
SHAPES = {
    "usual": (6, 4, 8 * HOUR, [120, 300, 900], [60, 60, 90, 120]),
    "wide": (2, 2, 60, [8 * HOUR], [30, 60, 90]),
    "brief": (50, 50, 60, [HOUR], [1, 2]),
    "few-lines": (50, 1, HOUR, [600, 8 * HOUR], [30, 60]),
    "handfuls": (50, 40, 18 * HOUR, [60, 600], [60, 240]),
}

slowest = {}


def start_server():
    settings = dict(os.environ, DESK_TOKENS="dana:" + DESK)
    with open("server.log", "a") as log:
        server = subprocess.Popen([os.environ["PROGRAM"]], env=settings, stdout=subprocess.PIPE, stderr=log)
    assert server.stdout.readline(), "the server didn't start"
    return server


def call(key, method, path, body=None):
    connection = http.client.HTTPConnection("127.0.0.1", int(os.environ["PORT"]), timeout=60)
    headers = {"authorization": "Bearer " + key, "content-type": "application/json"}
    began = time.monotonic()
    connection.request(method, path, None if body is None else json.dumps(body), headers)
    response = connection.getresponse()
    text = response.read()
    connection.close()
    route = method + " /" + path.split("/")[1].split("?")[0]
    slowest[route] = max(slowest.get(route, 0), time.monotonic() - began)
    assert response.status < 300, (method, path, response.status, text)
    return json.loads(text) if text else None


def stamp(second):
    return datetime.fromtimestamp(second, timezone.utc).isoformat()


def second_of(text):
    return int(datetime.fromisoformat(text.replace("Z", "+00:00")).timestamp())


def read_feeds(keys):
    return {station: call(key, "GET", "/requests")["requests"] for station, key in keys.items()}


def check(feeds, interrupted=range(0)):
    carried = {}
    for station, requests in feeds.items():
        for request in requests:
            cue = request["cue"]
            if cue is None:
                continue
            start, end = second_of(cue["start"]), second_of(cue["end"])
            assert second_of(request["earliest_start"]) <= start <= second_of(request["latest_start"])
            assert request["min_seconds"] <= end - start <= request["seconds"]
            may_share = request["format"] == "shared" or request["consented"]
            report = (request["reporter"], cue["line"], start, end, None if may_share else request["id"])
            for second in range(start, end):
                assert second not in interrupted, request
                for resource in (station, request["reporter"], cue["line"]):
                    assert carried.setdefault((resource, second), report) == report, request

    cues = [request["cue"] for requests in feeds.values() for request in requests]
    booked = [cue for cue in cues if cue]
    print(f"{len(booked)} of {len(cues)} booked, {sum(cue['shared'] for cue in booked)} in shared reports")
    assert booked or interrupted


def play(shape, station_count, requests_each, is_flexible):
    reporters, lines, length, widths, lengths = SHAPES[shape]
    opens = int(time.time()) + 2 * HOUR
    for n in range(reporters):
        needs = {"switch_seconds": 0, "stretch_seconds": 14_400} if shape == "brief" else {}
        call(DESK, "PUT", f"/reporters/reporter-{n}", needs)
    for n in range(lines):
        call(DESK, "PUT", f"/lines/line-{n}", {})
    names = [f"station-{n}" for n in range(station_count)]
    keys = {name: call(DESK, "POST", "/stations", {"name": name})["key"] for name in names}

    def ask(number):
        rng = random.Random(number)
        earliest = opens + rng.randrange(length)
        body = {
            "reporter": f"reporter-{rng.randrange(reporters)}",
            "earliest_start": stamp(earliest),
            "latest_start": stamp(earliest + rng.choice(widths)),
            "seconds": rng.choice(lengths),
            "format": "exclusive" if rng.random() < 0.2 else "shared",
        }
        if is_flexible and rng.random() < 0.8:
            body["min_seconds"] = rng.randint(1, body["seconds"])
        asked = call(keys[names[number % station_count]], "POST", "/requests", body)
        assert asked["min_seconds"] == body.get("min_seconds", body["seconds"])

    with ThreadPoolExecutor(4) as producers:
        list(producers.map(ask, range(station_count * requests_each)))
    feeds = read_feeds(keys)
    check(feeds)

    for station in names[:10]:
        for request in [each for each in feeds[station] if each["format"] == "exclusive"][:1]:
            call(keys[station], "GET", f"/requests/{request['id']}/offer")
            call(keys[station], "PUT", f"/requests/{request['id']}/consent")
        if is_flexible:
            length = {"min_seconds": max(lengths), "seconds": 2 * max(lengths)}
            call(keys[station], "PUT", f"/requests/{feeds[station][0]['id']}/length", length)
        switcher = feeds[station][1]
        other = f"reporter-{(int(switcher['reporter'].split('-')[1]) + 1) % reporters}"
        switched = call(keys[station], "PUT", f"/requests/{switcher['id']}/reporter", {"reporter": other})
        assert switched["reporter"] == other
        call(keys[station], "DELETE", f"/requests/{feeds[station][-1]['id']}")
    call(DESK, "PUT", "/lines/line-0", {"switch_seconds": 5})

    # A speech runs for ten minutes, then for most of the night, and is then cut back.
    speech = call(DESK, "POST", "/interruptions", {"reason": "a speech", "start": stamp(opens), "seconds": 600})
    assert speech["displaced"]
    check(read_feeds(keys), range(opens, opens + 600))
    for seconds in (7 * HOUR, 900):
        call(DESK, "PATCH", f"/interruptions/{speech['id']}", {"seconds": seconds})
        check(read_feeds(keys), range(opens, opens + seconds))
    return keys


def main(shape="usual", station_count="60", requests_each="40", kind="exact"):
    server = start_server()
    try:
        keys = play(shape, int(station_count), int(requests_each), kind == "flexible")
        saved = (read_feeds(keys), call(DESK, "GET", "/rundown"))
        server.kill()
        server.wait()
        server = start_server()
        assert (read_feeds(keys), call(DESK, "GET", "/rundown")) == saved, "a restart changed the schedule"
        server.terminate()
        assert server.wait(20) == 0, "the server didn't stop cleanly"
    finally:
        server.kill()
    print("slowest:", ", ".join(f"{route} {seconds * 1000:.0f} ms" for route, seconds in slowest.items()))


main(*sys.argv[1:])
