"""Run by longest_survey.sh, with the path of the built server."""
import http.cookiejar
import json
import os
import socket
import subprocess
import sys
import tempfile
import time
import urllib.request
import uuid

STEPS, READING, SPACING, UNACCEPTED = 500, 5_000, 20, 200

with socket.socket() as probe:
    probe.bind(("127.0.0.1", 0))
    port = probe.getsockname()[1]

site = f"http://127.0.0.1:{port}"
browser = urllib.request.build_opener(
    urllib.request.ProxyHandler({}), urllib.request.HTTPCookieProcessor(http.cookiejar.CookieJar())
)


def call(name, **arguments):
    headers = {"content-type": "application/json", "origin": site, "idempotency-key": str(uuid.uuid4())}
    request = urllib.request.Request(f"{site}/_calls/{name}", json.dumps(arguments).encode(), headers)
    with browser.open(request, timeout=30) as reply:
        return json.loads(reply.read() or "null")


def wait_for_server():
    for _ in range(300):
        try:
            return browser.open(f"{site}/healthz", timeout=5).close()
        except OSError:
            time.sleep(0.1)
    sys.exit("The server didn't start.")


def accepted_survey(line_id, day, reading):
    survey_id = call("fieldwork/start", line_id=line_id, details={"day": day, "notes": ""})
    seen = {"id": survey_id, "revision": 1}

    def change(name, **arguments):
        call(name, seen=seen, **arguments)
        seen["revision"] += 1

    for index in range(STEPS):
        change("fieldwork/record", slot={"leg": "out", "index": index}, reading=reading)
    change("fieldwork/turn_back")
    for index in reversed(range(STEPS)):
        change("fieldwork/record", slot={"leg": "back", "index": index}, reading=-reading)
    change("fieldwork/hand_in")
    change("review/accept")
    return survey_id


def compare_the_extremes():
    call("account/sign_in", email="admin@example.com", password="a-password")
    setup = {"beach": "Cliffs", "name": "Steep", "directions": "", "spacing": SPACING, "tolerance": 1}
    line_id = call("lines/add", setup=setup)
    first = accepted_survey(line_id, "2020-01-01", READING)
    second = accepted_survey(line_id, "2020-02-01", -READING)

    # The ground between them is a triangle.
    pair = call("comparing/pair", first=first, second=second)
    length, depth = STEPS * SPACING * 1_000, 2 * STEPS * READING
    assert pair["later"]["heights"][-1] == -STEPS * READING
    assert pair["comparison"]["balance"] == {"gained": 0, "lost": length * depth // 2}
    return line_id, first, second


def follow_the_most_zones(line_id, first, second):
    starts = [0, 1, 100, 250, 400, STEPS - 1]
    for pole in starts:
        outline = {"name": f"{pole:é>30}", "from": pole * SPACING, "to": STEPS * SPACING}
        call("zones/add", line_id=line_id, outline=outline)

    # Each zone has the whole triangle, less the smaller one between it and the marker.
    losses = [(STEPS**2 - pole**2) * SPACING * 1_000 * READING for pole in starts]
    pair = call("comparing/pair", first=first, second=second)
    assert [zone["balance"] for zone in pair["zones"]] == [{"gained": 0, "lost": lost} for lost in losses]

    def trends():
        zones = call("history/of_line", line_id=line_id)["zones"]
        return [[figure["amount"] for figure in zone["figures"]] for zone in zones]

    def seen():
        return call("surveys/one", id=first)["version"]

    call("review/set_aside", seen=seen(), reason="é" * 500)
    assert trends() == [[0] for _ in starts]
    call("review/bring_back", seen=seen())
    assert trends() == [[0, -lost] for lost in losses]


def crowd_one_date(line_id, first):
    details = {"day": "2020-01-01", "notes": "é" * 2_000}
    started = [call("fieldwork/start", line_id=line_id, details=details) for _ in range(UNACCEPTED)]

    def told(name, **arguments):
        others = call(f"same_day/{name}", **arguments)
        return [(entry["id"], entry["length"]) for entry in others["named"]], others["more"]

    listed = [(first, STEPS * SPACING * 1_000)] + [(survey_id, 0) for survey_id in started]
    assert told("for_date", line_id=line_id, day=details["day"], own_id=None) == (listed[:5], UNACCEPTED - 4)
    assert told("for_survey", id=first) == (listed[1:6], UNACCEPTED - 5)


with tempfile.TemporaryDirectory() as folder:
    settings = {
        "PORT": str(port),
        "DATA": f"{folder}/data",
        "ADMIN_EMAIL": "admin@example.com",
        "ADMIN_PASSWORD": "a-password",
    }
    server = subprocess.Popen([sys.argv[1]], env=os.environ | settings, stderr=subprocess.DEVNULL)
    try:
        wait_for_server()
        line_id, first, second = compare_the_extremes()
        follow_the_most_zones(line_id, first, second)
        crowd_one_date(line_id, first)
    finally:
        server.terminate()
        server.wait()
