#!/usr/bin/env python3
"""Fills one route to every limit on the built server, and checks that its pages still load."""
import http.cookiejar
import json
import os
import random
import subprocess
import time
import urllib.error
import urllib.request

HOLDS, MOVES, CHANGES, ATTEMPTS, ANSWERS = 99, 150, 500, 1000, 1000
ADMIN = {"email": "admin@example.com", "password": "a-password"}
browser = urllib.request.build_opener(urllib.request.HTTPCookieProcessor(http.cookiejar.CookieJar()))


def call(export, **arguments):
    url = f"{os.environ['URL']}/_calls/{export}"
    request = urllib.request.Request(url, json.dumps(arguments).encode(), {"content-type": "application/json"})
    with browser.open(request, timeout=60) as reply:
        return json.load(reply)


def expect_refusal(words, export, **arguments):
    try:
        call(export, **arguments)
    except urllib.error.HTTPError as refusal:
        assert words in refusal.read().decode(), f"{export} was refused for another reason"
    else:
        raise AssertionError(f"{export} wasn't refused")


def timed(export, **arguments):
    started = time.monotonic()
    result = call(export, **arguments)
    print(f"{export}: {time.monotonic() - started:.2f} s")
    return result


def written(holds):
    return " ".join(map(str, holds))


def set_route(competition):
    spots = [{"x": hold, "y": hold} for hold in range(HOLDS)]
    details = {"name": "Marathon", "grade": "", "color": "blue", "required": [50, 51]}
    details["sequence"] = written(range(1, HOLDS + 1))
    return call("setting/add", competition_id=competition, new={"spots": spots, "details": details})


def fill_with_changes(route):
    def turning(times):
        seen = {"number": 51, "times_changed": times}
        return {"route_id": route, "seen": seen, "to": {"x": 5, "y": 5}, "note": "n" * 1000}

    for times in range(CHANGES):
        call("holds/change", **turning(times))
    expect_refusal("500 changes", "holds/change", **turning(CHANGES))


def own_crossing(number):
    return [number // 40 + 1, number % 40 + 52]


def fill_with_shortcuts(route, crossing):
    """Each attempt is a different way to the top without hold 50 or 51."""
    chance = random.Random(1)
    others = [hold for hold in range(1, HOLDS) if hold not in (50, 51)]

    def attempt(number):
        holds = crossing(number) + chance.choices(others, k=MOVES - 3) + [HOLDS]
        return {"route_id": route, "version": 0, "sequence": written(holds), "comment": "c" * 1000}

    for number in range(ATTEMPTS):
        assert call("attempts/post", **attempt(number)) == "new_method"
    expect_refusal("log is full", "attempts/post", **attempt(ATTEMPTS))


def cards(route):
    return timed("route_page/get", id=route)["findings"]["bypasses"]


def fill_with_repeats(route):
    method = {"route_id": route, "version": 0, "sequence": f"1 {HOLDS}"}
    for _ in range(ATTEMPTS - 1):
        call("attempts/post", **method, comment="c" * 1000)
    assert timed("attempts/repeat", **method) == "known_method"
    expect_refusal("log is full", "attempts/repeat", **method)


def fill_with_answers(route):
    """An answer outlasts its attempt, so withdrawing one makes room in the log for another."""

    def post(number):
        holds = own_crossing(number)
        call("attempts/post", route_id=route, version=0, sequence=written(holds), comment="")
        return {"crossing": holds, "since": 0, "skipped": [50, 51]}

    for number in range(ANSWERS):
        last = post(number)
        call("shortcuts/answer", route_id=route, seen=last, verdict="allowed")

    oldest = cards(route)[0]["methods"][0]["attempts"][0]
    call("attempts/withdraw", route_id=route, id=oldest["id"])
    expect_refusal("1,000 shortcuts", "shortcuts/answer", route_id=route, seen=post(ANSWERS), verdict="allowed")
    timed("shortcuts/answer", route_id=route, seen={**last, "verdict": "allowed"}, verdict="to_fix")


def allow_all_and_edit(route, bypasses):
    """An edit judges every allowance, and this one makes each shortcut skip another hold."""
    for card in bypasses[1:]:
        call("shortcuts/answer", route_id=route, seen=card["seen"], verdict="allowed")
    timed("shortcuts/answer", route_id=route, seen=bypasses[0]["seen"], verdict="allowed")

    def make_hard(required):
        was = call("setting/editable", id=route)["details"]
        timed("setting/update", id=route, change={"was": was, "now": {**was, "required": required}})
        return len(timed("shortcuts/alerts")["ids"])

    assert make_hard(list(range(1, HOLDS + 1))) == ATTEMPTS
    assert make_hard([51]) == 0


def check():
    call("account/sign_in", **ADMIN)
    competition = call("competitions/start", details={"name": "Open"})
    route = set_route(competition)
    fill_with_changes(route)
    fill_with_shortcuts(route, own_crossing)

    bypasses = cards(route)
    assert [card["seen"]["skipped"] for card in bypasses] == [[50, 51]] * ATTEMPTS
    alerts = timed("shortcuts/alerts")
    assert len(alerts["ids"]) == len(set(alerts["ids"])) == ATTEMPTS
    assert len(json.dumps(alerts["ids"])) <= 20 * ATTEMPTS
    assert timed("board/routes", competition_id=competition)[0]["methods"] == ATTEMPTS
    allow_all_and_edit(route, bypasses)

    # One answer covers a full log of methods, which the edit then parts.
    route = set_route(competition)
    fill_with_changes(route)
    fill_with_shortcuts(route, lambda _: [1, 52])
    bypasses = cards(route)
    assert [len(card["methods"]) for card in bypasses] == [ATTEMPTS]
    allow_all_and_edit(route, bypasses)

    # Each of a setter's screens waits for the alerts, so a tester mustn't be able to make them large.
    fill_with_repeats(set_route(competition))
    size = len(json.dumps(timed("shortcuts/alerts")))
    assert size < 1_000_000, f"the alerts take {size} bytes"

    fill_with_answers(set_route(competition))


settings = {**os.environ, "ADMIN_EMAIL": ADMIN["email"], "ADMIN_PASSWORD": ADMIN["password"]}
with subprocess.Popen([os.environ["PROGRAM"]], env=settings, stdout=subprocess.PIPE, stderr=subprocess.DEVNULL) as server:
    try:
        assert server.stdout.readline().startswith(b"ready")
        check()
    finally:
        server.terminate()
