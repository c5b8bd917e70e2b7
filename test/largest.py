#!/usr/bin/env python3
"""Fills the built server up to its quotas, tries each costly route, and then kills and restarts it.

The allowances are tight, which is what makes the search work hardest. Filling the quota of
bookings takes over a minute, so that is only done for slow/all_bookings.sh. If WINDOWS is set, every
job is promised a window, and then slower roads make every day late.
"""
import datetime, http.client, json, os, random, subprocess, time

ALL_BOOKINGS = "ALL_BOOKINGS" in os.environ
WINDOWS = "WINDOWS" in os.environ
BOOKINGS, DATES = (2000, 31) if ALL_BOOKINGS else (290, 4)
TANKERS, PLANTS, PLACES, ROADS, JOBS_IN_A_DAY = 50, 12, 2000, 5000, 30
EVERY_DAY = ["mon", "tue", "wed", "thu", "fri", "sat", "sun"]
ALL_HOURS = {"days": EVERY_DAY, "from": "00:00", "until": "24:00"}
FIRST_DATE = datetime.date.today() + datetime.timedelta(days=2)
rng = random.Random(1)
headers = {"content-type": "application/json"}
slowest = {}


def start():
    global connection
    settings = dict(os.environ, OWNER_NAME="owner", OWNER_PASSWORD="a long password")
    with open("server.log", "a") as log:
        server = subprocess.Popen([os.environ["PROGRAM"]], env=settings, stdout=subprocess.PIPE, stderr=log)
    assert server.stdout.readline(), "the server didn't start"
    connection = http.client.HTTPConnection("127.0.0.1", int(os.environ["PORT"]), timeout=120)
    return server


def call(method, path, body=None, status=200, label=None):
    began = time.monotonic()
    connection.request(method, path, None if body is None else json.dumps(body), headers)
    reply = connection.getresponse()
    text = reply.read()
    assert reply.status == status, (method, path, reply.status, text)
    if label:
        slowest[label] = max(slowest.get(label, 0), time.monotonic() - began)
    return json.loads(text) if text else None


def put_plant(number, liters):
    plant = {"place": f"p{number + 1}", "hours": [ALL_HOURS], "daily_liters": liters, "unload_minutes": 10}
    return call("PUT", f"/plants/plant{number}", plant, label="change a plant")


def add_job(place):
    job = {"customer": "Mrs Daly", "address": "Inagh", "place": f"p{place}", "lane_cm": 300,
           "tank_liters": rng.randint(2000, 4000), "minutes_on_site": 10}
    return call("POST", "/jobs", job, 201)["id"]


def date(number):
    return str(FIRST_DATE + datetime.timedelta(days=number))


def clock(minute):
    return f"{minute // 60:02}:{minute % 60:02}"


def enter_fleet():
    for number in range(TANKERS):
        tanker = {"capacity_liters": 12000, "min_lane_cm": 300, "yard": "p0", "shift": ALL_HOURS}
        call("PUT", f"/tankers/t{number}", tanker)
    for number in range(PLANTS):
        put_plant(number, 25000)
    roads = {(place, rng.randrange(place)) for place in range(1, PLACES)}
    while len(roads) < ROADS:
        place = rng.randrange(1, PLACES)
        roads.add((place, rng.randrange(place)))
    times = {}
    for place, other in sorted(roads):
        times.setdefault(place, {})[f"p{other}"] = rng.randint(1, 5)
    for place, minutes in times.items():
        call("PATCH", f"/travel/p{place}", {"travel_minutes": minutes})
    call("PATCH", "/travel/p0", {"travel_minutes": {"one-more": 1}}, 409)


def fill_days():
    """Leaves room for one more job in each day, so that an offer has to try every position."""
    for number in range(BOOKINGS):
        day, position = divmod(number, JOBS_IN_A_DAY - 1)
        booking = {"date": date(day % DATES), "tanker": f"t{day // DATES}"}
        if WINDOWS:
            booking["window"] = {"from": clock(position * 20), "until": clock(position * 35 + 35)}
        call("PUT", f"/jobs/{add_job(number)}/booking", booking, label="book")


def make_every_day_late():
    near_yard = [road["to"] for road in call("GET", "/travel")["roads"] if road["from"] == "p0"]
    slower = {"travel_minutes": {place: 180 for place in near_yard}}
    outcome = call("PATCH", "/travel/p0", slower, label="make every day late")
    assert not outcome["put_off"] and len(outcome["late"]) >= BOOKINGS / JOBS_IN_A_DAY
    late = call("GET", "/jobs?late=true&limit=200", label="list the late jobs")["jobs"]
    assert [job["id"] for job in late] == sorted(outcome["late"])[:200]


def hand_over_and_back():
    """The spare is smaller, so the full day has to be planned again."""
    def visits(tanker):
        return [stop["job"] for stop in call("GET", f"/days/{date(0)}/{tanker}")["stops"] if "job" in stop]

    spare = f"t{TANKERS - 1}"
    call("PUT", f"/tankers/{spare}", {"capacity_liters": 8000, "min_lane_cm": 300, "yard": "p0", "shift": ALL_HOURS})
    for first, second in [("t0", spare), (spare, "t0")]:
        jobs = visits(first)
        outcome = call("POST", f"/days/{date(0)}/{first}/handover", {"to": second}, label="hand a day over")
        assert not outcome["put_off"] and visits(second) == jobs and not visits(first)


def try_costly_routes():
    job = add_job(7)
    offers = call("GET", f"/jobs/{job}/offers?from={date(0)}&to={date(30)}", label="offers")
    assert len(offers["offers"]) == 31
    if ALL_BOOKINGS:
        refusal = call("PUT", f"/jobs/{job}/booking", {"date": date(0)}, 409)
        assert "too many booked" in refusal["message"], refusal
    else:
        call("PUT", f"/jobs/{job}/booking", {"date": date(0), "tanker": "t0"}, label="book")
        call("PUT", f"/jobs/{add_job(7)}/booking", {"date": date(0), "tanker": "t0"}, 409)
    hand_over_and_back()
    call("PATCH", "/travel/p1", {"travel_minutes": {"p0": 6}}, label="change a road")
    put_off = [job for number in range(PLANTS) for job in put_plant(number, 13000)["put_off"]]
    assert put_off
    assert len(call("GET", "/travel", label="list the roads")["roads"]) == ROADS
    days = call("GET", f"/days/{date(0)}", label="list a date's sheets")
    for sheet in days["days"]:
        assert all(0 <= stop["aboard_after"] <= 12000 for stop in sheet["stops"])
        assert not sheet["stops"] or sheet["stops"][-1]["aboard_after"] == 0
    return days


server = start()
try:
    token = call("POST", "/login", {"name": "owner", "password": "a long password"})["token"]
    headers["authorization"] = f"Bearer {token}"
    enter_fleet()
    fill_days()
    if WINDOWS:
        make_every_day_late()
    days = try_costly_routes()
    server.kill()
    server.wait()
    server = start()
    assert call("GET", f"/days/{date(0)}") == days, "the plans were lost"
    server.terminate()
    assert server.wait(20) == 0, "the server didn't stop cleanly"
finally:
    server.kill()
    for label, seconds in slowest.items():
        print(f"{label}: {seconds:.2f} s")
