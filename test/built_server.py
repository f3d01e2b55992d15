"""What the scripts that fill a route on the built server share."""
import http.cookiejar
import json
import os
import subprocess
import time
import urllib.error
import urllib.request

HOLDS, MOVES, CHANGES, ATTEMPTS, ANSWERS = 99, 150, 500, 1000, 1000
ADMIN = {"email": "admin@example.com", "password": "a-password"}
browser = urllib.request.build_opener(urllib.request.HTTPCookieProcessor(http.cookiejar.CookieJar()))


def call(export, **arguments):
    url = f"{os.environ['URL']}/_calls/{export}"
    request = urllib.request.Request(url, json.dumps(arguments).encode(), {"content-type": "application/json"})
    with browser.open(request, timeout=60) as reply:
        return json.load(reply)


def expect_refusal(words, export, **arguments):
    try:
        call(export, **arguments)
    except urllib.error.HTTPError as refusal:
        assert words in refusal.read().decode(), f"{export} was refused for another reason"
    else:
        raise AssertionError(f"{export} wasn't refused")


def timed(export, **arguments):
    started = time.monotonic()
    result = call(export, **arguments)
    print(f"{export}: {time.monotonic() - started:.2f} s")
    return result


def written(holds):
    return " ".join(map(str, holds))


def set_route(competition):
    spots = [{"x": hold, "y": hold} for hold in range(HOLDS)]
    details = {"name": "Marathon", "grade": "", "color": "blue", "required": [50, 51]}
    details["sequence"] = written(range(1, HOLDS + 1))
    return call("setting/add", competition_id=competition, new={"spots": spots, "details": details})


def own_crossing(number):
    return [number // 40 + 1, number % 40 + 52]


def cards(route):
    return timed("route_page/get", id=route)["findings"]["bypasses"]


def run(check):
    """Starts the server, and calls `check` with a new competition's id, signed in as its head setter."""
    settings = {**os.environ, "ADMIN_EMAIL": ADMIN["email"], "ADMIN_PASSWORD": ADMIN["password"]}
    with subprocess.Popen([os.environ["PROGRAM"]], env=settings, stdout=subprocess.PIPE, stderr=subprocess.DEVNULL) as server:
        try:
            assert server.stdout.readline().startswith(b"ready")
            call("account/sign_in", **ADMIN)
            check(call("competitions/start", details={"name": "Open"}))
        finally:
            server.terminate()
