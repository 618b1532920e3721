#!/usr/bin/env python3
"""Times the built server on the most that availability can cost: a full board of the largest
profiles, 99 friends in every circle, and 20 spans for each friend. It takes a few minutes.

    stet build && slow/full_circles.py tmp/main
"""
import http.client, json, os, socket, subprocess, sys, tempfile, threading, time
from concurrent.futures import ThreadPoolExecutor
from datetime import datetime, timedelta, timezone

PASSWORD = "a long password"
WEEK = ["mon", "tue", "wed", "thu", "fri", "sat", "sun"]
MAX_MEMBERS = 2000

with socket.create_server(("127.0.0.1", 0)) as spare:
    PORT = spare.getsockname()[1]
thread = threading.local()


def call(user, method, path, body=None, status=200):
    if time.monotonic() > getattr(thread, "idle_at", 0):
        thread.connection = http.client.HTTPConnection("127.0.0.1", PORT, timeout=60)
    headers = {"content-type": "application/json"}
    if user:
        headers["authorization"] = "Bearer " + user["token"]
    thread.connection.request(method, path, None if body is None else json.dumps(body), headers)
    reply = thread.connection.getresponse()
    text = reply.read()
    thread.idle_at = time.monotonic() + 5
    assert reply.status == status, (method, path, reply.status, text)
    return json.loads(text)


def timed(step, *request, **options):
    began = time.monotonic()
    reply = call(*request, **options)
    print(f"{step}: {time.monotonic() - began:.3f}s", flush=True)
    return reply


def day(ahead):
    return str(datetime.now(timezone.utc).date() + timedelta(ahead))


def away_from(ahead):
    """Only the last span matters, so that every one has to be read."""
    past = [{"from": day(-1), "to": day(-1)}] * 19
    return {"away": past + [{"from": day(ahead)}]}


def availability_of(user):
    return f"/people/{user['id']}/availability"


def fill_board():
    cora = call(None, "POST", "/login", {"name": "cora", "password": PASSWORD})
    logins = [{"name": f"person {i}", "password": PASSWORD} for i in range(199)]
    people = [call(None, "POST", "/join", login, 201) for login in logins]
    friends, avoid = people[:99], [person["id"] for person in people[99:]]
    for friend in friends:
        call(cora, "PUT", f"/people/{friend['id']}/role", {"role": "volunteer"})
    wishes = {"every_days": 366, "good_days": WEEK, "circle_limit": 100, "avoid": avoid}
    profile = {"name": "🌷" * 100, "address": "🏠" * 500, "notes": "🫖" * 2000, "wishes": wishes}

    def add_member(_):
        member = call(cora, "POST", "/members", profile, 201)
        for friend in friends:
            call(cora, "PUT", f"/members/{member['id']}/circle/{friend['id']}")

    with ThreadPoolExecutor(8) as pool:
        list(pool.map(add_member, range(MAX_MEMBERS)))
    return cora, friends


def try_availability(cora, friends):
    ann, every_date = friends[0], {"dates": [day(ahead) for ahead in range(8)]}
    for friend in friends:
        call(friend, "PUT", availability_of(friend), away_from(0))
    lines = timed("the board, with everyone away", cora, "GET", "/members")["items"]
    assert sum(line["needs_cover"] and line["steady_friends"] == 0 for line in lines) == MAX_MEMBERS
    refusal = timed("finding no host", cora, "POST", "/visits", every_date, status=409)
    assert refusal["error"] == "nobody_due"

    call(ann, "PUT", availability_of(ann), away_from(9))
    for _ in range(MAX_MEMBERS - 1):
        call(ann, "POST", "/visits", {}, 201)
    timed("the last booking", ann, "POST", "/visits", {}, status=201)
    timed("calling off every visit", ann, "PUT", availability_of(ann), away_from(0))
    assert call(ann, "GET", "/visits")["items"] == []


def start(program, data):
    settings = {"COORDINATOR_NAME": "cora", "COORDINATOR_PASSWORD": PASSWORD, "DATA": data}
    server = subprocess.Popen(
        [os.path.abspath(program)],
        env={**settings, "PORT": str(PORT)},
        stdout=subprocess.PIPE,
        stderr=subprocess.DEVNULL,
    )
    assert server.stdout.readline(), "the server didn't start"
    return server


if __name__ == "__main__":
    with tempfile.TemporaryDirectory() as data, start(sys.argv[1], data) as server:
        try:
            try_availability(*fill_board())
        finally:
            server.terminate()
