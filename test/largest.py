#!/usr/bin/env python3
"""Fills the built server with the shortest sessions, and times its heaviest requests.

Each institution uses its whole quota of open requests. INSTITUTIONS says how many there are.
"""
import contextlib, http.client, json, os, subprocess, tempfile, threading, time
from concurrent.futures import ThreadPoolExecutor
from datetime import datetime, timedelta, timezone

INSTITUTIONS = int(os.environ.get("INSTITUTIONS", "20"))
QUOTA, MOST_TEAMS, DAY = 1000, 200, 1440
LONGEST_OUTAGE = 31 * DAY
OPERATOR = {"name": "olga", "password": "a long password"}
FIRST_MINUTE = datetime.now(timezone.utc).replace(second=0, microsecond=0) + timedelta(days=3)


def at(minute):
    return (FIRST_MINUTE + timedelta(minutes=minute)).isoformat()


class Client:
    def __init__(self):
        self.headers = {"content-type": "application/json"}
        self.local = threading.local()
        self.headers["authorization"] = "Bearer " + self.call("POST", "/login", OPERATOR)["token"]

    def call(self, method, path, body=None, status=None):
        if not hasattr(self.local, "connection"):
            self.local.connection = http.client.HTTPConnection("127.0.0.1", int(os.environ["PORT"]))
        self.local.connection.request(method, path, body and json.dumps(body), self.headers)
        reply = self.local.connection.getresponse()
        text = reply.read()
        assert (reply.status == status if status else reply.status < 300), (path, reply.status, text)
        return json.loads(text) if text else None

    def add_team(self, institution, team):
        path = f"/institutions/{institution}/teams/{team}"
        self.call("PUT", path, {"shares": 1})
        self.call("PUT", f"{path}/researchers/olga")
        return path

    def add_institution(self, name, shares, teams):
        self.call("PUT", f"/institutions/{name}", {"shares": shares})
        return [self.add_team(name, f"team-{number}") for number in range(teams)]

    def ask(self, team, minutes, start, end, status=201):
        body = {"minutes": minutes, "not_before": at(start), "finish_by": at(end)}
        return self.call("POST", f"{team}/sessions", body, status)

    def fill(self, window_of):
        """Has all but one of the institutions make all the requests that they may."""
        def fill_one(number):
            teams = self.add_institution(f"partner-{number}", 3, MOST_TEAMS)
            for count in range(QUOTA):
                self.ask(teams[count % MOST_TEAMS], 5, *window_of(number * QUOTA + count))
            self.ask(teams[0], 5, *window_of(0), status=409)

        with timed("filling"), ThreadPoolExecutor(8) as pool:
            list(pool.map(fill_one, range(INSTITUTIONS - 1)))


@contextlib.contextmanager
def timed(name):
    start = time.monotonic()
    yield
    print(f"{name}: {time.monotonic() - start:.3f} s", flush=True)


@contextlib.contextmanager
def server():
    with tempfile.TemporaryDirectory(dir=".") as data:
        settings = {"DATA": data, "OPERATOR_NAME": "olga", "OPERATOR_PASSWORD": OPERATOR["password"]}
        with subprocess.Popen(
            os.environ["PROGRAM"], env=os.environ | settings, stdout=subprocess.PIPE, stderr=subprocess.DEVNULL
        ) as process:
            try:
                assert process.stdout.readline(), "the server didn't start"
                yield Client()
            finally:
                process.kill()


def outage_from(start):
    return {"start": at(start), "end": at(start + LONGEST_OUTAGE), "reason": "x" * 1000}


def booked_minutes(client):
    return sum(each["booked_minutes"] for each in client.call("GET", "/institutions")["items"])


def full_calendar(client):
    end = 5 * QUOTA * (INSTITUTIONS - 1)
    client.fill(lambda number: (5 * number, 5 * number + 5))
    with timed("standings"):
        assert booked_minutes(client) == end
        client.call("GET", "/institutions/partner-0/teams")

    with timed("the longest outage"):
        outage = client.call("POST", "/outages", outage_from(0))
    with timed("moving it"):
        client.call("PUT", f"/outages/{outage['id']}", outage_from(LONGEST_OUTAGE))
    assert booked_minutes(client) == end - LONGEST_OUTAGE
    with timed("withdrawing it"):
        client.call("DELETE", f"/outages/{outage['id']}")

    # With one share it beats most bookings singly, but not a day's worth together.
    [newcomer] = client.add_institution("newcomer", 1, 1)
    with timed("a close contest for any day"):
        session = client.ask(newcomer, DAY, 0, end)
    client.call("POST", f"/sessions/{session['id']}/cancel")
    client.call("PUT", "/institutions/newcomer", {"shares": 1_000_000})
    with timed("displacing a day's bookings"):
        assert client.ask(newcomer, DAY, 0, end)["status"] == "booked"
    assert booked_minutes(client) == end


def full_waiting_list(client):
    outage = client.call("POST", "/outages", outage_from(0))
    client.fill(lambda number: (0, LONGEST_OUTAGE))
    with timed("handing out a month"):
        client.call("DELETE", f"/outages/{outage['id']}")
    assert booked_minutes(client) == LONGEST_OUTAGE

    [newcomer] = client.add_institution("newcomer", 1_000_000, 1)
    with timed("displacing a day's bookings"):
        session = client.ask(newcomer, DAY, 0, LONGEST_OUTAGE)
    with timed("handing out a day"):
        client.call("POST", f"/sessions/{session['id']}/cancel")
    assert session["status"] == "booked" and booked_minutes(client) == LONGEST_OUTAGE

    # The first four days are less than a week away, so with that warning they stay free.
    client.call("PATCH", "/policy", {"warning_hours": 168})
    for session in [client.ask(newcomer, DAY, start, start + DAY) for start in range(0, 4 * DAY, DAY)]:
        client.call("POST", f"/sessions/{session['id']}/cancel")
    assert booked_minutes(client) == LONGEST_OUTAGE - 4 * DAY
    with timed("lowering the warning"):
        client.call("PATCH", "/policy", {"warning_hours": 0})
    assert booked_minutes(client) == LONGEST_OUTAGE


for scene in (full_calendar, full_waiting_list):
    with server() as client:
        scene(client)
