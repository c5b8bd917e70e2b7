#!/usr/bin/env python3
"""Checks that a change to today doesn't plan the whole fleet again for each tanker that's stuck.

Half of the fleet has loads that are shared among all of the plants, which is slow to plan. Nothing
takes any minutes, so this works at any time of day. It compares times, so it suits any machine.
"""
import datetime, http.client, json, os, subprocess, time, timeit, zoneinfo

WORKING, STUCK, PLANTS = 25, 25, 12
ALL_HOURS = {"days": ["mon", "tue", "wed", "thu", "fri", "sat", "sun"], "from": "00:00", "until": "24:00"}
headers = {"content-type": "application/json"}
connection = http.client.HTTPConnection("127.0.0.1", int(os.environ["PORT"]), timeout=120)


def irish_date(seconds_ahead=0):
    return datetime.datetime.fromtimestamp(time.time() + seconds_ahead, zoneinfo.ZoneInfo("Europe/Dublin")).date()


def call(method, path, body):
    connection.request(method, path, json.dumps(body), headers)
    reply = connection.getresponse()
    text = reply.read()
    assert reply.status == (201 if path == "/jobs" else 200), (method, path, reply.status, text)
    return json.loads(text)


def put_plant(number, liters):
    plant = {"place": f"p{number}", "hours": [ALL_HOURS], "daily_liters": liters, "unload_minutes": 0}
    call("PUT", f"/plants/p{number}", plant)


def add_job():
    form = {"customer": "Mrs Daly", "address": "Inagh", "place": "yard", "lane_cm": 300,
            "tank_liters": 10, "minutes_on_site": 0}
    return call("POST", "/jobs", form)["id"]


def book(job, tanker):
    call("PUT", f"/jobs/{job}/booking", {"date": today, "tanker": tanker})


def load_up(tanker, liters):
    call("PUT", f"/tankers/{tanker}", {"capacity_liters": 30000, "min_lane_cm": 300, "yard": "yard", "shift": ALL_HOURS})
    return call("POST", f"/days/{today}/{tanker}/collections", {"job": add_job(), "liters": liters})["status"]


def time_changes():
    changes = {
        "a report": lambda: call("POST", f"/days/{today}/working0/deliveries", {"plant": "p0", "liters": 1}),
        # A stuck tanker has all of the spare allowance, so only a job that's booked already can fit.
        "a booking": lambda: book(jobs[0], "working0"),
        "a change to a plant": lambda: put_plant(0, 33000),
    }
    return {label: min(timeit.repeat(change, number=1, repeat=3)) for label, change in changes.items()}


while irish_date(120) != irish_date():
    time.sleep(1)
today = str(irish_date())
settings = dict(os.environ, OWNER_NAME="owner", OWNER_PASSWORD="a long password")
with open("server.log", "a") as log:
    server = subprocess.Popen([os.environ["PROGRAM"]], env=settings, stdout=subprocess.PIPE, stderr=log)
try:
    assert server.stdout.readline(), "the server didn't start"
    token = call("POST", "/login", {"name": "owner", "password": "a long password"})["token"]
    headers["authorization"] = f"Bearer {token}"
    call("PATCH", "/travel/yard", {"travel_minutes": {f"p{number}": 0 for number in range(PLANTS)}})
    for number in range(PLANTS):
        put_plant(number, 31500)
    jobs = [add_job() for _ in range(WORKING)]
    for number in range(WORKING):
        assert load_up(f"working{number}", 15000) == "planned"
        book(jobs[number], f"working{number}")
    for number in range(PLANTS):
        put_plant(number, 33000)

    assert load_up("stuck0", 30000) == "stuck"
    with_one = time_changes()
    for number in range(1, STUCK):
        assert load_up(f"stuck{number}", 30000) == "stuck"
    with_all = time_changes()
    for label, seconds in with_all.items():
        print(f"{label}: {with_one[label]:.2f} s with one stuck, and {seconds:.2f} s with {STUCK}")
    assert all(with_all[label] < 12 * with_one[label] for label in with_all)
finally:
    server.kill()
