#!/usr/bin/env python3
"""Fills the built server with a very busy year, and checks that the planner still answers quickly.

It has 30 volunteers and 15 weekly occasions, and tries to book a visit on every other day. Some
days get a second, by a special trip.
"""
import datetime
import http.cookiejar
import json
import os
import random
import subprocess
import time
import urllib.error
import urllib.request
import uuid

URL = os.environ["URL"]
SLOWEST_ALLOWED = 5  # seconds
SLOWEST_LIST_OF_GUIDES = 1
opener = urllib.request.build_opener(urllib.request.HTTPCookieProcessor(http.cookiejar.CookieJar()))
slowest = {}


def call(name, /, **arguments):
    headers = {"content-type": "application/json", "origin": URL, "idempotency-key": str(uuid.uuid4())}
    request = urllib.request.Request(f"{URL}/_calls/{name}", json.dumps(arguments).encode(), headers)
    started = time.monotonic()
    try:
        return json.loads(opener.open(request, timeout=30).read() or "null")
    finally:
        slowest[name] = max(slowest.get(name, 0), time.monotonic() - started)


def day(days_from_now):
    return str(datetime.date.today() + datetime.timedelta(days_from_now))


def hours(days_from_now):
    return {"date": day(days_from_now), "from": "14:00", "until": "15:00"}


def wait_for_server():
    for _ in range(300):
        try:
            return opener.open(f"{URL}/healthz")
        except OSError:
            time.sleep(0.1)
    raise SystemExit("The server didn't start.")


def set_up_village(dice):
    call("account/sign_in", email="admin@example.com", password="a-long-password")
    for number in range(29):
        call("people/invite", name=f"Volunteer {number}", email=f"v{number}@example.com", role="volunteer")
    people = [person["id"] for person in call("directory/volunteers")]
    occasions = []
    for number in range(15):
        start = dice.choice([9, 11, 17, 19])
        details = {"title": f"Occasion {number}", "date": day(number % 7), "from": f"{start:02}:00", "until": f"{start + 1}:30"}
        occasions.append(call("occasions/add", details=details, is_going=False))
        for person in dice.sample(people, 10):
            call("occasions/set_regular", id=occasions[-1], volunteer=person, is_regular=True)
    call("custody/announce", receiver=call("account/me")["id"])
    call("custody/confirm_announced")
    return people


def book_a_year(dice, people):
    booked = 0
    for days_from_now in range(8, 360, 2):
        slot = {"hours": hours(days_from_now), "guide": dice.choice(people)}
        try:
            call("visits/book", slot=slot, party={"name": "Visitors", "size": 4})
            booked += 1
        except urllib.error.HTTPError as refusal:
            assert refusal.code == 400, refusal.read()
    return booked


def book_by_trips(days_from_now):
    """Books an hour after another visit, which leaves no occasion between the two."""
    wanted = {"date": day(days_from_now), "from": "16:00", "until": "16:45"}
    options = call("availability/guides", visit="", wanted=wanted)["guides"]
    trip_hours = {**wanted, "from": "15:15", "until": "15:45"}
    giver, guide = options[0]["guide"]["id"], options[1]["guide"]["id"]
    proposal = {
        "slot": {"hours": wanted, "guide": guide},
        "new_trips": [{"giver": giver, "receiver": guide, "hours": trip_hours, "place": "é" * 80}],
    }
    if "possible" in json.dumps(call("availability/with_trips", visit="", wanted=proposal)):
        call("visits/book", party={"name": "Latecomers", "size": 4}, **proposal)


def use_each_screen(people):
    call("availability/guides", visit="", wanted=hours(101))
    moving = call("visit_lists/all")[50]["id"]
    call("availability/guides", visit=moving, wanted=hours(101))
    call("availability/other_days", visit="", slot={"hours": hours(101), "guide": people[1]})
    for name in ["journey/to_come", "duties/mine", "visit_lists/all", "calendar/month", "repairs/preview"]:
        call(name)
    for name in ["absences/everyone", "custody/whereabouts", "directory/invitees", "trips/to_call_off"]:
        call(name)
    call("occasion_lists/one", id=call("occasion_lists/all")[0]["id"], whole_year=True)


def cancel_and_undo():
    """Cancels every tenth visit, and brings back those that need nothing typed. Returns how many."""
    undone = 0
    for visit in call("visit_lists/all")[::10]:
        slot = call("visit_lists/one", id=visit["id"])["slot"]
        call("visits/cancel", id=visit["id"], seen=slot)
        if "possible" in call("availability/undoing", visit=visit["id"]):
            call("visits/undo_cancel", id=visit["id"], seen=slot)
            undone += 1
    return undone


def main():
    dice = random.Random(1)
    wait_for_server()
    people = set_up_village(dice)
    booked = book_a_year(dice, people)
    assert booked > 50, booked
    for days_from_now in range(20, 360, 6):
        book_by_trips(days_from_now)
    trips = call("trips/to_call_off")
    assert len(trips) > 20, trips

    # Everyone's holiday is after the last visit, so it gets in the way of none.
    for person in people:
        call("absences/add", first=day(361), last=day(365), volunteer=person)
    use_each_screen(people)
    assert cancel_and_undo() > 10
    trips = call("trips/to_call_off")

    # No chain rescues these visits, which is the most work for a repair when they come last.
    for trip in trips[-10:]:
        call("trips/call_off", id=trip)
    assert len(call("repairs/preview")["by_trip"]) >= 10
    use_each_screen(people)

    # The holder going away breaks the first handover, which flags every visit.
    call("absences/add", first=day(0), last=day(14))
    repair = call("repairs/preview")
    assert len(repair["rescued"]) > 40 and repair["lost"], repair
    use_each_screen(people)
    call("repairs/apply", seen=repair)
    assert cancel_and_undo() > 5

    # With holidays all through the year, the search has more routes to weigh.
    for person in people:
        for first in dice.sample(range(15, 350), 4):
            call("absences/add", first=day(first), last=day(first + 10), volunteer=person)
    call("repairs/apply", seen=call("repairs/preview"))
    use_each_screen(people)

    print(f"{booked} visits, and {len(trips)} more by trips.", ", ".join(f"{name} {took:.2f}s" for name, took in slowest.items()))
    assert max(slowest.values()) < SLOWEST_ALLOWED
    assert slowest["availability/guides"] < SLOWEST_LIST_OF_GUIDES


settings = {"ADMIN_EMAIL": "admin@example.com", "ADMIN_PASSWORD": "a-long-password", "SMTP": "log"}
server = subprocess.Popen([os.environ["PROGRAM"]], env={**os.environ, **settings}, stderr=subprocess.DEVNULL)
try:
    main()
finally:
    server.terminate()
    server.wait()
