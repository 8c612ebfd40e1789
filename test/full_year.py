#!/usr/bin/env python3
"""Gives the built server a year of tallies for 120 lanes, from 16 phones at once, and restarts it.

Its curve and its list of slipped lanes then have to match a plain model that's written from
NOTES.md, and shares no code with the server.
"""
import http.client
import json
import math
import os
import random
import subprocess
import tempfile
import time
import uuid
from collections import defaultdict
from concurrent.futures import ThreadPoolExecutor
from contextlib import contextmanager
from datetime import datetime, timedelta, timezone
from fractions import Fraction

LANES = 120
DAYS = 360
PORT = int(os.environ["PORT"])
TODAY = datetime.now(timezone(timedelta(hours=5, minutes=30))).date()
ADMIN = {"email": "admin@example.com", "password": "a-long-password"}


class Phone:
    def __init__(self, cookie=""):
        self.connection = http.client.HTTPConnection("127.0.0.1", PORT, timeout=60)
        self.cookie = cookie

    def call(self, name, **arguments):
        headers = {
            "content-type": "application/json",
            "origin": f"http://127.0.0.1:{PORT}",
            "cookie": self.cookie,
            "idempotency-key": str(uuid.uuid4()),
        }
        self.connection.request("POST", f"/_calls/{name}", json.dumps(arguments), headers)
        reply = self.connection.getresponse()
        body = reply.read()
        assert reply.status == 200, (name, reply.status, body)
        if cookies := reply.headers.get_all("set-cookie"):
            self.cookie = "; ".join(cookie.split(";")[0] for cookie in cookies)
        return json.loads(body)


@contextmanager
def signed_in_to_server(folder):
    settings = {"DATA": folder, "ADMIN_EMAIL": ADMIN["email"], "ADMIN_PASSWORD": ADMIN["password"]}
    server = subprocess.Popen(
        [os.environ["PROGRAM"]], env=os.environ | settings, stderr=subprocess.DEVNULL
    )
    try:
        yield sign_in_when_ready()
    finally:
        server.kill()
        server.wait()


def sign_in_when_ready():
    for _ in range(300):
        try:
            phone = Phone()
            phone.call("account/sign_in", **ADMIN)
            return phone
        except ConnectionError:
            time.sleep(0.1)
    raise TimeoutError("the server didn't start")


def make_up_lane(rng):
    """Returns its visits' days, and (separated, served) by day. Today is day 0."""
    visits = rng.sample(range(-DAYS, 1), rng.randrange(6))
    base, lift, fade = rng.uniform(0.1, 0.6), rng.uniform(0, 0.35), rng.uniform(10, 50)
    tallies = {}
    for day in rng.sample(range(-DAYS, 1), rng.choice([20, 200, DAYS, DAYS])):
        since = min((day - visit for visit in visits if visit < day), default=math.inf)
        share = base + lift * math.exp(-since / fade) + rng.uniform(-0.04, 0.04)
        served = rng.randrange(5, 300)
        tallies[day] = (round(share * served), served)
    return visits, tallies


def send_lane(cookie, name, visits, tallies):
    phone = Phone(cookie)
    lane_id = phone.call("lanes/add", details={"name": name, "area": "Kothrud"})
    for day in visits:
        phone.call("visits/record", lane_id=lane_id, day=str(TODAY + timedelta(day)))
    for day, (separated, served) in tallies.items():
        counts = {"served": served, "separated": separated}
        phone.call("tallies/add", entry={"lane_id": lane_id, "day": str(TODAY + timedelta(day))} | counts)


def nearest(total, count):
    return math.floor(Fraction(total, count) + Fraction(1, 2))


def level(counts):
    return nearest(100 * sum(count[0] for count in counts), sum(count[1] for count in counts))


def gains_by_week(visit, visits, tallies):
    before = [counts for day, counts in tallies.items() if 1 <= visit - day <= 14]
    weeks = defaultdict(list)
    for day, counts in tallies.items():
        if max((other for other in visits if other < day), default=None) == visit:
            weeks[math.ceil((day - visit) / 7)].append(counts)
    return {week: level(counts) - level(before) for week, counts in weeks.items() if before}


def expected_results(lanes):
    by_week, slipped = defaultdict(list), set()
    for name, (visits, tallies) in lanes.items():
        for visit in visits:
            gains = gains_by_week(visit, visits, tallies)
            for week, gain in gains.items():
                by_week[week].append(gain)
            if visit == max(visits) and gains and gains[max(gains)] <= 2 < max(gains.values()):
                slipped.add(name)
    curve = [
        {"week": week, "gain": nearest(sum(gains), len(gains)), "visits": len(gains)}
        for week, gains in sorted(by_week.items())
        if week <= 26
    ]
    return curve, slipped


def timed(phone, name, **arguments):
    start = time.monotonic()
    result = phone.call(name, **arguments)
    print(f"{name} took {1000 * (time.monotonic() - start):.0f} ms")
    return result


def main():
    rng = random.Random(1)
    lanes = {f"Lane {number}": make_up_lane(rng) for number in range(LANES)}
    curve, slipped = expected_results(lanes)
    assert len(curve) == 26 and 10 < len(slipped) < LANES - 10

    with tempfile.TemporaryDirectory() as folder:
        with signed_in_to_server(folder) as phone, ThreadPoolExecutor(16) as pool:
            list(pool.map(lambda name: send_lane(phone.cookie, name, *lanes[name]), lanes))
        with signed_in_to_server(folder) as phone:
            assert timed(phone, "overview/of", area="", kind="all")["points"] == curve
            listed = timed(phone, "revisits/list")["slipped"]
            assert {revisit["summary"]["lane"]["name"] for revisit in listed} == slipped
            assert len(timed(phone, "reports/summaries")) == LANES
            history = timed(phone, "rounds/history", query={})
            assert history["total"] == sum(len(tallies) for _, tallies in lanes.values())
    print(f"{history['total']} tallies gave the model's curve and its {len(slipped)} slipped lanes")


main()
