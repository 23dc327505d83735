#!/usr/bin/env python3
"""Fills the built server to its limits, and times each costly route and a restart.

Everyone counts at the same times, which makes the most links, and the counts are random, which
makes the most disagreements. It takes over a minute. Run it in an empty folder, with the built
program's path in PROGRAM and a free port in PORT.
"""
import csv, http.client, json, os, random, subprocess, time
from concurrent.futures import ThreadPoolExecutor
from datetime import datetime, timedelta, timezone

STREETS, PEOPLE, SLOTS_EACH, FREE_HOURS, RECOUNTS = 200, 100, 200, 200, 200
PASSWORD = "a long password"
THIS_HOUR = datetime.now(timezone.utc).replace(minute=0, second=0, microsecond=0)


def at(hours, minutes=0):
    return (THIS_HOUR + timedelta(hours=hours, minutes=minutes)).isoformat()


def start_server():
    env = dict(os.environ, TUTOR_NAME="tutor", TUTOR_PASSWORD=PASSWORD)
    with open("server.log", "a") as log:
        server = subprocess.Popen([env["PROGRAM"]], env=env, stdout=subprocess.PIPE, stderr=log)
    assert server.stdout.readline(), "the server didn't start"
    return server


def call(token, method, path, body=None, status=200):
    headers = {"content-type": "application/json"}
    if token:
        headers["authorization"] = f"Bearer {token}"
    connection = http.client.HTTPConnection("127.0.0.1", int(os.environ["PORT"]), timeout=60)
    connection.request(method, path, None if body is None else json.dumps(body), headers)
    reply = connection.getresponse()
    text = reply.read()
    connection.close()
    assert reply.status == status, (method, path, reply.status, text)
    if reply.getheader("content-type", "").startswith("text/csv"):
        return list(csv.DictReader(text.decode().splitlines(keepends=True)))
    return json.loads(text) if text else None


def timed(name, work):
    began = time.monotonic()
    result = work()
    print(f"{name}: {time.monotonic() - began:.2f} s", flush=True)
    return result


def enroll(tutor, name, status=201):
    invitation = call(tutor, "POST", "/invitations", status=201)["invitation"]
    form = {"name": name, "password": PASSWORD, "invitation": invitation}
    return call(None, "POST", "/join", form, status).get("token")


def do_fieldwork(number, token, streets):
    rng = random.Random(number)
    hours = {"spans": [{"start": at(2), "end": at(2 + FREE_HOURS)}]}
    call(token, "PUT", "/free-hours", hours)

    # The tutor's last slot is left for the service to choose.
    for turn in range(SLOTS_EACH - (number == 0)):
        wish = {"street": streets[(number + turn) % STREETS], "start": at(2 + turn)}
        slot = call(token, "POST", "/slots", wish, 201)["id"]
        count = {"start": at(-1 - turn), "end": at(-1 - turn, 10), "pedestrians": rng.randrange(999)}
        call(token, "PUT", f"/slots/{slot}/count", dict(count, confirm_times=True))


def fill():
    tutor = call(None, "POST", "/login", {"name": "tutor", "password": PASSWORD})["token"]
    places = [{"name": f"{i}", "latitude": 52 + i / 20_000, "longitude": 4} for i in range(STREETS)]
    streets = [call(tutor, "POST", "/streets", place, 201)["id"] for place in places]
    people = [tutor] + [enroll(tutor, f"student{i}") for i in range(1, PEOPLE)]
    with ThreadPoolExecutor(8) as pool:
        list(pool.map(lambda i: do_fieldwork(i, people[i], streets), range(PEOPLE)))
    return tutor, streets


def put_right(tutor, streets):
    # Everyone has a slot in the first street, so this rewrites every diary.
    path = f"/streets/{streets[0]}"
    near, far = ({"name": "first", "latitude": north, "longitude": 4} for north in (52.001, 53))
    timed("street", lambda: call(tutor, "PUT", path, near))
    timed("street, refused", lambda: call(tutor, "PUT", path, far, 409))

    slots = call(tutor, "GET", "/slots")["slots"]
    first, last = slots[0]["id"], slots[-1]["id"]
    timed("move", lambda: call(tutor, "POST", f"/slots/{first}/move-count", {"to": last}))
    count = {"start": at(-999), "end": at(-999, 10), "pedestrians": 1, "confirm_times": True}
    timed("report", lambda: call(tutor, "PUT", f"/slots/{last}/count", count))


def ask_for_recounts(tutor, streets):
    # Every count began before these are asked for, so they all stay open.
    pairs = [{"street": streets[i], "against": streets[i - 1]} for i in range(RECOUNTS)]
    for pair in pairs[:-1]:
        call(tutor, "POST", "/recounts", pair, 201)
    timed("recount", lambda: call(tutor, "POST", "/recounts", pairs[-1], 201))
    call(tutor, "POST", "/recounts", {"street": streets[0], "against": streets[2]}, 409)

    listed = timed("recounts", lambda: call(tutor, "GET", "/recounts"))["recounts"]
    assert [recount["status"] for recount in listed] == ["open"] * RECOUNTS
    offers = timed("queue, with recounts", lambda: call(tutor, "GET", "/queue"))["offers"]
    assert offers[0]["purpose"] == "starts_recount"


server = start_server()
try:
    tutor, streets = timed("filling", fill)
    enroll(tutor, "toomany", 507)
    assert timed("queue", lambda: call(tutor, "GET", "/queue"))["offers"]
    ask_for_recounts(tutor, streets)
    timed("claim", lambda: call(tutor, "POST", "/slots", {}, 201))
    call(tutor, "POST", "/slots", {"street": streets[0], "start": at(999)}, 409)
    put_right(tutor, streets)

    estimates = timed("estimates", lambda: call(tutor, "GET", "/estimates"))
    assert len(estimates["groups"][0]["streets"]) == STREETS
    ranking = timed("ranking", lambda: call(tutor, "GET", "/ranking"))
    assert len(ranking) == STREETS and all(row["rank"] for row in ranking)
    assert sum(int(row["counts"]) for row in ranking) == PEOPLE * SLOTS_EACH - 1
    pair = f"street={streets[0]}&against={streets[-1]}"
    timed("comparison", lambda: call(tutor, "GET", f"/comparison?{pair}"))
    assert timed("disagreements", lambda: call(tutor, "GET", "/disagreements"))["has_more"]
    assert timed("sole links", lambda: call(tutor, "GET", "/sole-links"))["counts"] == []

    with open(f"/proc/{server.pid}/status") as status:
        print(*(line for line in status if line.startswith("VmHWM")), end="")

    server.kill()
    server.wait()
    server = timed("restart", start_server)
    assert call(tutor, "GET", "/estimates") == estimates
    assert call(tutor, "GET", "/ranking") == ranking
    recounts = call(tutor, "GET", "/recounts")["recounts"]
    assert len(recounts) == RECOUNTS
    timed("withdrawal", lambda: call(tutor, "DELETE", f"/recounts/{recounts[0]['id']}", status=204))
finally:
    server.kill()
    server.wait()
