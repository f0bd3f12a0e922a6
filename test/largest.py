#!/usr/bin/env python3
"""Fills the built server with the shortest sessions, and times its heaviest requests.

Each institution uses its whole quota of open requests. INSTITUTIONS says how many there are, and
CANCELLATIONS how many sessions each one cancels late.
"""
import contextlib, http.client, json, os, subprocess, tempfile, threading, time
from concurrent.futures import ThreadPoolExecutor
from datetime import datetime, timedelta, timezone

INSTITUTIONS = int(os.environ.get("INSTITUTIONS", "20"))
CANCELLATIONS = int(os.environ.get("CANCELLATIONS", "250"))
QUOTA, MOST_TEAMS, DAY = 1000, 200, 1440
LONGEST_OUTAGE = 31 * DAY
SHARE_OF_OUTAGE = min(DAY, LONGEST_OUTAGE // INSTITUTIONS)
MOST_HIT = LONGEST_OUTAGE // 5
OPERATOR = {"name": "olga", "password": "a long password"}
FIRST_MINUTE = datetime.now(timezone.utc).replace(second=0, microsecond=0) + timedelta(days=3)


def at(minute):
    return (FIRST_MINUTE + timedelta(minutes=minute)).isoformat()


class Client:
    def __init__(self):
        self.headers = {"content-type": "application/json"}
        self.local = threading.local()
        self.headers["authorization"] = "Bearer " + self.call("POST", "/login", OPERATOR)["token"]

    def call(self, method, path, body=None, status=None):
        if not hasattr(self.local, "connection"):
            self.local.connection = http.client.HTTPConnection("127.0.0.1", int(os.environ["PORT"]))
        self.local.connection.request(method, path, body and json.dumps(body), self.headers)
        reply = self.local.connection.getresponse()
        text = reply.read()
        assert (reply.status == status if status else reply.status < 300), (path, reply.status, text)
        return json.loads(text) if text else None

    def add_team(self, institution, team):
        path = f"/institutions/{institution}/teams/{team}"
        self.call("PUT", path, {"shares": 1})
        self.call("PUT", f"{path}/researchers/olga")
        return path

    def add_institution(self, name, shares, teams):
        self.call("PUT", f"/institutions/{name}", {"shares": shares})
        return [self.add_team(name, f"team-{number}") for number in range(teams)]

    def ask(self, team, minutes, start, end, status=201):
        body = {"minutes": minutes, "not_before": at(start), "finish_by": at(end)}
        return self.call("POST", f"{team}/sessions", body, status)

    def fill(self, window_of, numbers=range(INSTITUTIONS - 1)):
        """Has those institutions, or else all but one, make all the requests that they may."""
        def fill_one(number):
            teams = self.add_institution(f"partner-{number}", 3, MOST_TEAMS)
            for count in range(QUOTA):
                self.ask(teams[count % MOST_TEAMS], 5, *window_of(number * QUOTA + count))
            self.ask(teams[0], 5, *window_of(number * QUOTA), status=409)

        with timed("filling"), ThreadPoolExecutor(8) as pool:
            list(pool.map(fill_one, numbers))


@contextlib.contextmanager
def timed(name):
    start = time.monotonic()
    yield
    print(f"{name}: {time.monotonic() - start:.3f} s", flush=True)


@contextlib.contextmanager
def server():
    with tempfile.TemporaryDirectory(dir=".") as data:
        settings = {"DATA": data, "OPERATOR_NAME": "olga", "OPERATOR_PASSWORD": OPERATOR["password"]}
        with subprocess.Popen(
            os.environ["PROGRAM"], env=os.environ | settings, stdout=subprocess.PIPE, stderr=subprocess.DEVNULL
        ) as process:
            try:
                assert process.stdout.readline(), "the server didn't start"
                yield Client()
            finally:
                process.kill()


def outage_from(start):
    return {"start": at(start), "end": at(start + LONGEST_OUTAGE), "reason": "x" * 1000}


def booked_minutes(client):
    return sum(each["booked_minutes"] for each in client.call("GET", "/institutions")["items"])


def full_calendar(client):
    end = 5 * QUOTA * (INSTITUTIONS - 1)
    client.fill(lambda number: (5 * number, 5 * number + 5))
    with timed("standings"):
        assert booked_minutes(client) == end
        client.call("GET", "/institutions/partner-0/teams")

    with timed("the longest outage"):
        outage = client.call("POST", "/outages", outage_from(0))
    with timed("moving it"):
        client.call("PUT", f"/outages/{outage['id']}", outage_from(LONGEST_OUTAGE))
    assert booked_minutes(client) == end - LONGEST_OUTAGE
    with timed("withdrawing it"):
        client.call("DELETE", f"/outages/{outage['id']}")

    # With one share it beats most bookings singly, but not a day's worth together.
    [newcomer] = client.add_institution("newcomer", 1, 1)
    with timed("a close contest for any day"):
        session = client.ask(newcomer, DAY, 0, end)
    client.call("POST", f"/sessions/{session['id']}/cancel")
    client.call("PUT", "/institutions/newcomer", {"shares": 1_000_000})
    with timed("displacing a day's bookings"):
        assert client.ask(newcomer, DAY, 0, end)["status"] == "booked"
    assert booked_minutes(client) == end


def full_waiting_list(client):
    outage = client.call("POST", "/outages", outage_from(0))
    client.fill(lambda number: (0, LONGEST_OUTAGE))
    with timed("handing out a month"):
        client.call("DELETE", f"/outages/{outage['id']}")
    assert booked_minutes(client) == LONGEST_OUTAGE

    [newcomer] = client.add_institution("newcomer", 1_000_000, 1)
    with timed("displacing a day's bookings"):
        session = client.ask(newcomer, DAY, 0, LONGEST_OUTAGE)
    with timed("handing out a day"):
        client.call("POST", f"/sessions/{session['id']}/cancel")
    assert session["status"] == "booked" and booked_minutes(client) == LONGEST_OUTAGE

    # The first four days are less than a week away, so with that warning they stay free.
    client.call("PATCH", "/policy", {"warning_hours": 168})
    for session in [client.ask(newcomer, DAY, start, start + DAY) for start in range(0, 4 * DAY, DAY)]:
        client.call("POST", f"/sessions/{session['id']}/cancel")
    assert booked_minutes(client) == LONGEST_OUTAGE - 4 * DAY
    with timed("lowering the warning"):
        client.call("PATCH", "/policy", {"warning_hours": 0})
    assert booked_minutes(client) == LONGEST_OUTAGE


def most_moves(client):
    """Each booking in the longest outage has to search a year of gaps that are too short for it."""
    year = range(0, 11 * LONGEST_OUTAGE, LONGEST_OUTAGE)
    last_month, end = year[-1], year[-1] + LONGEST_OUTAGE
    outages = [client.call("POST", "/outages", outage_from(start)) for start in year]
    client.call("POST", "/outages", outage_from(end) | {"end": at(end + 5)})

    # Any request that isn't needed waits for time that's never free.
    client.fill(lambda number: (0, end) if number < MOST_HIT else (end, end + 5), range(9))
    for outage in outages:
        client.call("DELETE", f"/outages/{outage['id']}")

    def window_of(number):
        start = LONGEST_OUTAGE + 6 * (number - 9 * QUOTA)
        return (start, start + 5) if start + 5 <= last_month else (end, end + 5)

    client.fill(window_of, range(9, INSTITUTIONS - 1))
    booked = booked_minutes(client)
    with timed("moving a month's bookings"):
        outage = client.call("POST", "/outages", outage_from(2))
    assert booked_minutes(client) == booked - 2  # It also takes two minutes of one that can't move.

    moved_to = min(LONGEST_OUTAGE + 6 * (INSTITUTIONS - 10) * QUOTA, last_month)
    with timed("moving them back, by a correction"):
        client.call("PUT", f"/outages/{outage['id']}", outage_from(moved_to))
    assert booked_minutes(client) == booked
    notices = client.call("GET", "/institutions/partner-0/teams/team-0/notices")["items"]
    assert [each["kind"] for each in notices] == ["moved"] * 10 + ["booked"] * 5


def most_make_ups(client):
    """A month of whole days is lost, and each is made up in the month before, five minutes at a time."""
    days = range(LONGEST_OUTAGE, 2 * LONGEST_OUTAGE, DAY)
    teams = [client.add_institution(f"partner-{start}", 1, 1)[0] for start in days]
    lost = [client.ask(team, DAY, start, start + DAY) for team, start in zip(teams, days)]
    outage = client.call("POST", "/outages", outage_from(LONGEST_OUTAGE))

    def make_up(start, session):
        first = start - LONGEST_OUTAGE
        for minute in range(first, first + DAY, 5):
            body = {"minutes": 5, "not_before": at(minute), "finish_by": at(minute + 5)}
            assert client.call("POST", f"/sessions/{session['id']}/make-up", body)["status"] == "booked"

    with timed("making up a month"), ThreadPoolExecutor(8) as pool:
        list(pool.map(make_up, days, lost))
    with timed("ending a month's make-ups"):
        client.call("DELETE", f"/outages/{outage['id']}")
    assert booked_minutes(client) == 2 * LONGEST_OUTAGE
    assert all(each["makes_up"] is None for each in client.call("GET", f"{teams[0]}/sessions")["items"])


def latest_make_up(client):
    """The machine is down for 12 minutes in every 13, so a make-up's 30 days stretch to as much as a year."""
    [team] = client.add_institution("partner", 1, 1)
    lost = client.ask(team, DAY, -DAY, 0)
    client.call("POST", "/outages", outage_from(-DAY) | {"end": at(0)})
    count = 360 * INSTITUTIONS

    def record(number):
        client.call("POST", "/outages", {"start": at(13 * number), "end": at(13 * number + 12), "reason": "x"})

    with timed("recording short outages"), ThreadPoolExecutor(8) as pool:
        list(pool.map(record, range(count)))
    with timed("the latest make-up, and one that's too late"):
        for extra, status in (1, 409), (0, 201):
            body = {"minutes": 5, "finish_by": at(30 * DAY + 12 * count + extra), "not_before": at(0)}
            client.call("POST", f"/sessions/{lost['id']}/make-up", body, status)


def most_charges(client):
    """Each institution cancels one slot late again and again, and one outage covers them all."""
    client.call("PATCH", "/policy", {"protected_hours": 366 * 24})

    def cancel_late(number):
        teams = client.add_institution(f"partner-{number}", 1, MOST_TEAMS)
        start = number * SHARE_OF_OUTAGE
        for count in range(CANCELLATIONS):
            session = client.ask(teams[count % MOST_TEAMS], SHARE_OF_OUTAGE, start, start + SHARE_OF_OUTAGE)
            client.call("POST", f"/sessions/{session['id']}/cancel")

    with timed("canceling late"), ThreadPoolExecutor(8) as pool:
        list(pool.map(cancel_late, range(INSTITUTIONS)))
    charged = INSTITUTIONS * CANCELLATIONS * (SHARE_OF_OUTAGE // 2)
    assert booked_minutes(client) == charged
    with timed("an outage over every charge"):
        outage = client.call("POST", "/outages", outage_from(0))
    assert booked_minutes(client) == 0
    with timed("withdrawing it"):
        client.call("DELETE", f"/outages/{outage['id']}")
    assert booked_minutes(client) == charged


for scene in (full_calendar, full_waiting_list, most_moves, most_make_ups, latest_make_up, most_charges):
    with server() as client:
        scene(client)
