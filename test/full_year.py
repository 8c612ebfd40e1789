#!/usr/bin/env python3
"""Gives the built server a team's year in 120 lanes, from 16 phones at once, and restarts it.

Collectors share lanes, and correct, move and delete tallies. Some visits are deleted, some lanes
closed, and some days set aside or put back. Visits are planned, and some plans changed, cancelled
or marked as done. The curves, the lists, the download and each collector's round and own tallies
then have to match a plain model that's written from NOTES.md, and shares no code with the server.
"""
import csv
import http.client
import json
import math
import os
import random
import re
import subprocess
import tempfile
import time
import uuid
from collections import defaultdict
from concurrent.futures import ThreadPoolExecutor
from contextlib import contextmanager
from dataclasses import dataclass, field, replace
from datetime import datetime, timedelta, timezone
from fractions import Fraction
from itertools import groupby
from pathlib import Path

LANES = 120
DAYS = 360
AREAS = ["Kothrud", "Aundh", "Karve Nagar", "KARVENAGAR"]  # The last two are one area.
COLLECTORS = ["asha", "bo", "cy", "admin"]
WORKERS = ["om", "priya"]
PORT = int(os.environ["PORT"])
PUNE = timezone(timedelta(hours=5, minutes=30))
TODAY = datetime.now(PUNE).date()
PASSWORD = "a-long-password"


# ## The model. A day is a number, and today is 0.


@dataclass
class Lane:
    name: str
    area: str
    visits: dict  # who went, by day
    tallies: dict  # (separated, served), by (day, collector)
    days_aside: set = field(default_factory=set)
    is_closed: bool = False
    plan: tuple = None  # (day, worker)
    id: str = ""


def date(day):
    return str(TODAY + timedelta(day))


def nearest(total, count):
    return math.floor(Fraction(total, count) + Fraction(1, 2))


def level(counts):
    return nearest(100 * sum(count[0] for count in counts), sum(count[1] for count in counts))


def daily_totals(lane, aside=False):
    """Returns those of the days that count, or else of those that are set aside."""
    totals = defaultdict(lambda: (0, 0))
    for (day, _), (separated, served) in lane.tallies.items():
        if (day in lane.days_aside) == aside:
            totals[day] = (totals[day][0] + separated, totals[day][1] + served)
    return dict(sorted(totals.items()))


def visit_and_week(lane, day):
    visit = max((other for other in lane.visits if other < day), default=None)
    return (None, None) if visit is None else (visit, math.ceil((day - visit) / 7))


def follow_up(lane, visit):
    """Returns the starting level, the daily totals by week, and the gains by week."""
    totals = daily_totals(lane)
    before = [counts for day, counts in totals.items() if 1 <= visit - day <= 14]
    start = level(before) if before else None
    weeks = defaultdict(list)
    for day, counts in totals.items():
        its_visit, week = visit_and_week(lane, day)
        if its_visit == visit:
            weeks[week].append(counts)
    return start, weeks, {week: level(counts) - start for week, counts in weeks.items() if before}


def expected_curve(lanes, area, kind):
    """Returns its points, the visits that are lined up, and how many are left out."""
    by_week, lined_up, left_out = defaultdict(list), [], 0
    for lane in lanes:
        if area and lane.area.replace(" ", "").lower() != area.replace(" ", "").lower():
            continue
        visits = sorted(lane.visits)
        for visit in {"all": visits, "first": visits[:1], "repeat": visits[1:]}[kind]:
            start, _, gains = follow_up(lane, visit)
            gains = {week: gain for week, gain in gains.items() if week <= 26}
            for week, gain in gains.items():
                by_week[week].append(gain)
            if gains:
                lined_up.append((lane.name, date(visit), start, gains))
            else:
                left_out += 1
    points = [
        {"week": week, "gain": nearest(sum(gains), len(gains)), "visits": len(gains)}
        for week, gains in sorted(by_week.items())
    ]
    return points, lined_up, left_out


def expected_rise(points):
    """Returns the points of the headline's peak and last week, and the one after, if any."""
    stretches = [list(run) for is_up, run in groupby(points, lambda it: it["gain"] > 2) if is_up]
    if not stretches:
        return None
    stretch = max(stretches, key=lambda run: max(it["gain"] * it["visits"] for it in run))
    after = [it for it in points if it["week"] > stretch[-1]["week"]]
    return max(stretch, key=lambda it: it["gain"]), stretch[-1], after[0] if after else None


def as_counted(lane, today):
    """Returns the lane without this week's tallies, if they're from fewer than 3 days."""
    visit, week = visit_and_week(lane, today)
    if visit != max(lane.visits, default=0):
        return lane
    days = [day for day in daily_totals(lane) if visit_and_week(lane, day) == (visit, week)]
    if len(days) >= 3:
        return lane
    earlier = {key: counts for key, counts in lane.tallies.items() if key[0] not in days}
    return replace(lane, tallies=earlier)


def expected_standing(lane):
    if not lane.visits:
        return "unvisited"
    start, _, gains = follow_up(lane, max(lane.visits))
    if not gains:
        return "no_start" if start is None else "waiting"
    if gains[max(gains)] > 2:
        return "holding"
    return "slipped" if max(gains.values()) > 2 else "no_rise"


def expected_card(lane):
    """Returns the gains, the level now, the homes lost, and the week by which it was back."""
    start, weeks, gains = follow_up(lane, max(lane.visits))
    latest, now = weeks[max(weeks)], gains[max(gains)]
    homes_a_day = Fraction(sum(served for _, served in latest), len(latest))
    lost = nearest((max(gains.values()) - now) * homes_a_day, 100)
    last_up = max((week for week, gain in gains.items() if gain > 2), default=math.inf)
    return gains, start + now, lost, min((week for week in gains if week > last_up), default=None)


def in_order(lanes):
    return sorted(lanes, key=lambda it: (it.area.replace(" ", "").lower(), int(it.name.split()[1])))


def days_needed(lane, day):
    return max(0, 3 - len(set(range(day - 14, day)) & set(daily_totals(lane))))


def expected_agenda(lanes, today):
    planned, slipped, unvisited, untallied = [], [], [], []
    for lane in in_order(it for it in lanes if not it.is_closed):
        totals, counted = daily_totals(lane), as_counted(lane, today)
        if lane.plan:
            day, worker = lane.plan
            planned.append((lane.name, date(day), worker, days_needed(lane, max(day, today))))
        elif days_needed(lane, today):
            untallied.append((lane.name, date(max(totals)) if totals else ""))
        elif not lane.visits:
            now = [counts for day, counts in totals.items() if max(totals) - day < 7]
            unvisited.append((lane.name, nearest(sum(b - a for a, b in now), len(now)), "unvisited"))
        elif expected_standing(counted) == "slipped":
            slipped.append((lane.name, expected_card(counted)[2], "slipped"))
    return (
        sorted(planned, key=lambda it: it[1]),
        sorted(slipped, key=lambda it: -it[1]) + sorted(unvisited, key=lambda it: -it[1]),
        sorted(untallied, key=lambda it: it[1]),
    )


def is_marked(lane, today):
    return lane.plan and 1 <= lane.plan[0] - today <= 14 and days_needed(lane, lane.plan[0])


# ## The server


class Phone:
    def __init__(self, cookie=""):
        self.connection = http.client.HTTPConnection("127.0.0.1", PORT, timeout=60)
        self.cookie = cookie

    def request(self, method, path, body=None):
        headers = {
            "content-type": "application/json",
            "origin": f"http://127.0.0.1:{PORT}",
            "cookie": self.cookie,
            "idempotency-key": str(uuid.uuid4()),
        }
        self.connection.request(method, path, body, headers)
        reply = self.connection.getresponse()
        body = reply.read()
        assert reply.status == 200, (path, reply.status, body)
        if cookies := reply.headers.get_all("set-cookie"):
            self.cookie = "; ".join(cookie.split(";")[0] for cookie in cookies)
        return body

    def call(self, name, /, **arguments):
        return json.loads(self.request("POST", f"/_calls/{name}", json.dumps(arguments)))


@contextmanager
def running_server(folder):
    """Yields the path of its log, where its mail is printed."""
    log = Path(folder, "log")
    settings = {
        "DATA": f"{folder}/data",
        "ADMIN_EMAIL": "admin@example.com",
        "ADMIN_PASSWORD": PASSWORD,
        "SMTP": "log",
    }
    with log.open("w") as errors:
        server = subprocess.Popen([os.environ["PROGRAM"]], env=os.environ | settings, stderr=errors)
    try:
        yield log
    finally:
        server.kill()
        server.wait()


def sign_in(name):
    """Waits for the server to start, and returns the session's cookie."""
    for _ in range(300):
        try:
            phone = Phone()
            phone.call("account/sign_in", email=f"{name}@example.com", password=PASSWORD)
            return phone.cookie
        except ConnectionError:
            time.sleep(0.1)
    raise TimeoutError("the server didn't start")


def invite(admin, log, name):
    role = "outreach_worker" if name in WORKERS else "collector"
    admin.call("people/invite", name=name, email=f"{name}@example.com", role=role)
    for _ in range(300):
        if link := re.search(rf'to "{name}@example.com".*?/reset#(\w+)"', log.read_text(), re.S):
            Phone().call("reset/set_password", code=link[1], password=PASSWORD)
            return sign_in(name)
        time.sleep(0.1)
    raise TimeoutError("the invitation wasn't mailed")


# ## The year. Each step changes both the model and the server.


def make_up_lane(rng, number):
    visits = {day: rng.choice(WORKERS) for day in rng.sample(range(-DAYS, 1), rng.randrange(7))}
    base, lift, fade = rng.uniform(0.1, 0.6), rng.uniform(0, 0.35), rng.uniform(10, 50)
    tallies = {}
    for day in rng.sample(range(-DAYS, 1), rng.choice([20, 200, DAYS, DAYS])):
        since = min((day - visit for visit in visits if visit < day), default=math.inf)
        for collector in rng.sample(COLLECTORS, rng.choice([1, 1, 1, 1, 1, 1, 2, 3])):
            share = base + lift * math.exp(-since / fade) + rng.uniform(-0.04, 0.04)
            served = rng.randrange(5, 300)
            tallies[day, collector] = (round(share * served), served)
    return Lane(f"Lane {number}", rng.choice(AREAS), visits, tallies)


def entry(lane, day, collector):
    separated, served = lane.tallies[day, collector]
    return {"lane_id": lane.id, "day": date(day), "served": served, "separated": separated}


def send_lane(cookies, lane):
    phone = Phone(cookies["om"])
    lane.id = phone.call("lanes/add", details={"name": lane.name, "area": lane.area})
    for day, worker in lane.visits.items():
        phone.cookie = cookies[worker]
        phone.call("visits/record", lane_id=lane.id, day=date(day))
    for day, collector in lane.tallies:
        phone.cookie = cookies[collector]
        phone.call("tallies/add", entry=entry(lane, day, collector))


def delete_visits_and_close_lanes(cookies, lanes, rng):
    for lane in lanes:
        if lane.visits and rng.random() < 0.3:
            day = rng.choice(list(lane.visits))
            worker = lane.visits.pop(day)
            seen = {"lane_id": lane.id, "day": date(day), "worker": worker}
            Phone(cookies[rng.choice([worker, "admin"])]).call("visits/delete", seen=seen)
        if rng.random() < 0.15:
            seen = {"id": lane.id, "name": lane.name, "area": lane.area, "is_closed": False}
            Phone(cookies["admin"]).call("lanes/set_closed", seen=seen, is_closed=True)
            lane.is_closed = True


def lane_day(lane, day):
    is_aside = day in lane.days_aside
    separated, served = daily_totals(lane, is_aside).get(day, (0, 0))
    counts = {"served": served, "separated": separated}
    return {"lane_id": lane.id, "day": date(day), **counts, "is_aside": is_aside}


def set_aside_or_put_back(phone, lane, day):
    phone.call("days_aside/set", seen=lane_day(lane, day), is_aside=day not in lane.days_aside)
    lane.days_aside ^= {day}


def change_tallies(cookie, collector, places, lanes):
    phone, rng = Phone(cookie), random.Random(collector)
    for lane, day in rng.sample(places, 500):
        was = entry(lane, day, collector)
        separated, served = lane.tallies.pop((day, collector))
        change = rng.choice(["delete", "recount", "other day", "other lane"])
        if change == "delete":
            phone.call("tallies/delete", seen=was)
            continue
        to_lane = rng.choice(lanes) if change == "other lane" else lane
        to_day = rng.randrange(-DAYS, 1) if change == "other day" else day
        if to_lane.is_closed or (to_day, collector) in to_lane.tallies:
            to_lane, to_day = lane, day
        if (to_lane.id, to_day) == (lane.id, day):
            separated = rng.randrange(served + 1)
        to_lane.tallies[to_day, collector] = (separated, served)
        edit = {"was": was, "now": entry(to_lane, to_day, collector)}
        phone.call("tallies/correct", lane_id=lane.id, day=date(day), change=edit)


def own_places(lanes, collector):
    return [(lane, day) for lane in lanes for day, who in lane.tallies if who == collector]


def mark_plans_done(cookies, lanes, rng):
    """Each is planned for today, so this first lets a midnight that's near go by."""
    while datetime.now(PUNE).strftime("%H:%M:%S") >= "23:59:45":
        time.sleep(1)
    today = (datetime.now(PUNE).date() - TODAY).days
    for lane in [it for it in lanes if not it.is_closed and today not in it.visits][::9]:
        worker = rng.choice(WORKERS)
        phone = Phone(cookies[worker])
        worker_id = phone.call("account/me")["id"]
        phone.call("plans/make", lane_id=lane.id, worker_id=worker_id, day=date(today))
        seen = phone.call("reports/of_lane", lane_id=lane.id)["plan"]["plan"]
        lane.visits[today] = rng.choice([worker, "admin"])
        start = Phone(cookies[lane.visits[today]]).call("plans/mark_done", seen=seen)
        assert start == follow_up(lane, today)[0], lane.name


def plan_visits(cookies, lanes, rng):
    """No plan is for day 0, which would be refused if midnight had passed."""
    admin = Phone(cookies["admin"])
    ids = {name: Phone(cookies[name]).call("account/me")["id"] for name in WORKERS}
    for lane in [it for it in lanes if not it.is_closed][::2]:
        day, worker = rng.randrange(1, 29), rng.choice(WORKERS)
        phone = Phone(cookies[worker])
        phone.call("plans/make", lane_id=lane.id, worker_id=ids[worker], day=date(day))
        lane.plan = (day, worker)
        seen = phone.call("reports/of_lane", lane_id=lane.id)["plan"]["plan"]
        change = rng.choice(["none", "move", "hand over", "cancel"])
        if change == "move":
            lane.plan = (rng.randrange(12, 17), worker)
            phone.call("plans/move", seen=seen, day=date(lane.plan[0]))
        elif change == "hand over":
            lane.plan = (day, "priya")
            admin.call("plans/hand_over", seen=seen, worker_id=ids["priya"])
        elif change == "cancel":
            lane.plan = None
            phone.call("plans/cancel", seen=seen)


def play_year(log, lanes, rng):
    """Returns each person's cookie."""
    cookies = {"admin": sign_in("admin")}
    for name in COLLECTORS[:-1] + WORKERS:
        cookies[name] = invite(Phone(cookies["admin"]), log, name)
    with ThreadPoolExecutor(16) as pool:
        list(pool.map(lambda lane: send_lane(cookies, lane), lanes))
        delete_visits_and_close_lanes(cookies, lanes, rng)
        admin = Phone(cookies["admin"])
        for lane in lanes[::2]:
            days = list(daily_totals(lane))
            for day in set(rng.sample(days, len(days) // 10) + days[-1:]):
                set_aside_or_put_back(admin, lane, day)
        places = {name: own_places(lanes, name) for name in COLLECTORS}
        list(pool.map(lambda who: change_tallies(cookies[who], who, places[who], lanes), places))
    admin = Phone(cookies["admin"])
    for lane in lanes:
        for day in sorted(lane.days_aside)[::3]:
            set_aside_or_put_back(admin, lane, day)
    mark_plans_done(cookies, lanes, rng)
    plan_visits(cookies, lanes, rng)
    return cookies


# ## The checks


def timed(phone, name, **arguments):
    start = time.monotonic()
    result = phone.call(name, **arguments)
    print(f"{name} took {1000 * (time.monotonic() - start):.0f} ms")
    return result


def by_week(gains):
    return {week: gain for week, gain in enumerate(gains, 1) if gain is not None}


def card(revisit):
    gains, now = by_week(revisit["summary"]["gains"]), revisit["summary"]["now"]
    return gains, now, revisit["homes_lost"], revisit.get("back_by_week")


def check_curves(phone, lanes):
    assert len(timed(phone, "overview/of", area="", kind="all")["points"]) == 26
    assert len({area["name"] for area in phone.call("overview/areas").values()}) == 3
    for area in ["", "Kothrud", "aundh", "Karve Nagar", "Nowhere"]:
        for kind in ["all", "first", "repeat"]:
            found = phone.call("overview/of", area=area, kind=kind)
            points, lined_up, left_out = expected_curve(lanes, area, kind)
            assert bool(points) == (area != "Nowhere")
            assert (found["points"], found["left_out"]) == (points, left_out), (area, kind)
            rise = found.get("rise")
            headline = rise and (rise["peak"], rise["last_up"], rise.get("gone"))
            assert headline == expected_rise(points), (area, kind)
            assert sorted(lined_up) == sorted(
                (row["lane"]["name"], row["day"], row["start"], by_week(row["gains"]))
                for row in found["visits"]
            ), (area, kind)


def lists_of_one_day(phone, *names):
    """Returns the day, which is 1 if midnight has passed since the start, and that day's lists."""
    day = datetime.now(PUNE).date()
    lists = [timed(phone, name) for name in names]
    if day != datetime.now(PUNE).date():
        return lists_of_one_day(phone, *names)
    return (day - TODAY).days, *lists


def check_lists(phone, all_tallied):
    today, summaries, found = lists_of_one_day(phone, "reports/summaries", "revisits/list")
    lanes = [as_counted(lane, today) for lane in all_tallied]
    standings = {lane.name: expected_standing(lane) for lane in lanes}
    assert len(summaries) == LANES
    assert {it["lane"]["name"]: it["standing"] for it in summaries} == standings

    # Otherwise the year wouldn't try every case.
    assert len(set(standings.values())) == 6
    assert 10 < list(standings.values()).count("slipped") < LANES - 10
    assert any(lane.is_closed and standings[lane.name] == "slipped" for lane in lanes)
    assert any(expected_standing(lane) != standings[lane.name] for lane in all_tallied)

    not_counted = {it.name for it, counted in zip(all_tallied, lanes) if it != counted}
    assert {it["lane"]["name"] for it in summaries if it.get("week_not_counted")} == not_counted
    open_lanes = [lane for lane in lanes if not lane.is_closed]
    assert found["holding_count"] == sum(standings[lane.name] == "holding" for lane in open_lanes)
    for standing in ["slipped", "no_rise"]:
        cards = [(it["summary"]["lane"]["name"], card(it)) for it in found[standing]]
        listed = [lane for lane in open_lanes if standings[lane.name] == standing]
        assert sorted(cards) == sorted((it.name, expected_card(it)) for it in listed), standing
        order = [-lost if standing == "slipped" else now for _, (_, now, lost, _) in cards]
        assert order == sorted(order), standing


def plan_row(lane, listed):
    return lane["name"], listed["plan"]["day"], listed["plan"]["worker"], listed["days_needed"]


def suggested_row(lane, reason):
    [(standing, homes)] = reason.items()
    return lane["name"], homes, standing


def check_plans(phone, collector, lanes):
    today, found, own_round = lists_of_one_day(phone, "agenda/lists", "rounds/round")
    lists = (
        [plan_row(it["lane"], it["listed"]) for it in found["planned"]],
        [suggested_row(it["lane"], it["reason"]) for it in found["to_plan"]],
        [(it["lane"]["name"], it.get("last_tally") or "") for it in found["needs_tallies"]],
    )
    assert all(lists) and lists == expected_agenda(lanes, today)
    recent = {lane.id for lane, day in own_places(lanes, collector) if today - day <= 28}
    stops = in_order(it for it in lanes if it.id in recent and not it.is_closed)
    assert [it["lane"]["id"] for it in own_round["latest"]] == [it.id for it in stops]
    assert sorted(own_round["to_count"]) == sorted(it.id for it in stops if is_marked(it, today))


def check_visits(phone, lanes):
    found = [it["visit"] for it in phone.call("visits/list")]
    assert sorted((it["lane_id"], it["day"], it["worker"]) for it in found) == sorted(
        (lane.id, date(day), "Coordinator" if who == "admin" else who)
        for lane in lanes
        for day, who in lane.visits.items()
    )


def check_download(phone, lanes):
    expected = []
    for lane in lanes:
        for day, (separated, served) in daily_totals(lane).items():
            visit, week = visit_and_week(lane, day)
            after = ["", ""] if visit is None else [date(visit), str(week)]
            expected.append([lane.area, lane.name, date(day), str(served), str(separated)] + after)
    sheet = phone.request("GET", "/daily-totals.csv").decode("utf-8-sig")
    assert sorted(csv.reader(sheet.splitlines()[1:])) == sorted(expected)


def check_days_aside(phone, lanes):
    assert any(lane.is_closed and lane.days_aside for lane in lanes)
    for lane in lanes:
        report = phone.call("reports/of_lane", lane_id=lane.id)
        assert report["days_aside"] == [lane_day(lane, day) for day in sorted(lane.days_aside)]
        assert [it["day"] for it in report["days"]] == [date(day) for day in daily_totals(lane)]


def check_own_tallies(phone, collector, lanes):
    own = [entry(lane, day, collector) for lane, day in own_places(lanes, collector)]
    history = timed(phone, "rounds/history", query={})
    assert history["total"] == len(own)
    assert all(row["entry"] in own for row in history["rows"])
    newest_days = sorted((it["day"] for it in own), reverse=True)[:25]
    assert [row["entry"]["day"] for row in history["rows"]] == newest_days


def check_is_quick(phone, name, **arguments):
    """It has three tries, in case the machine is busy. An ordinary call takes some 15 ms."""
    body = json.dumps(arguments, ensure_ascii=False).encode()
    for _ in range(3):
        start = time.monotonic()
        phone.request("POST", f"/_calls/{name}", body)
        seconds = time.monotonic() - start
        if seconds < 1:
            return
    raise AssertionError(f"{name} took {seconds:.1f} s for a request of {len(body):,} bytes")


def check_long_texts(phone):
    """Fills each text that a list is narrowed or sorted by, to nearly the limit on a request."""
    for unit in ["É", "ग", "a", "a ", "a,", "\u200b"]:
        text = unit * (1_800_000 // len(unit.encode()))
        for part in ["search", "filter", "sort"]:
            check_is_quick(phone, "rounds/history", query={part: text})
        check_is_quick(phone, "overview/of", area=text, kind="all")


def main():
    rng = random.Random(1)
    lanes = [make_up_lane(rng, number) for number in range(LANES)]
    with tempfile.TemporaryDirectory() as folder:
        with running_server(folder) as log:
            cookies = play_year(log, lanes, rng)
        with running_server(folder):
            phone = Phone(sign_in("om"))
            check_curves(phone, lanes)
            check_lists(phone, lanes)
            check_visits(phone, lanes)
            check_download(phone, lanes)
            check_days_aside(phone, lanes)
            check_long_texts(Phone(cookies["asha"]))
            for name in COLLECTORS:
                check_plans(Phone(cookies[name]), name, lanes)
            for name in cookies:
                check_own_tallies(Phone(cookies[name]), name, lanes)
    print(f"{sum(len(lane.tallies) for lane in lanes)} tallies gave the model's results")


main()
