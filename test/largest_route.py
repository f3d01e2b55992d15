#!/usr/bin/env python3
"""Fills a route's holds, changes and log on the built server, and checks that its pages still load."""
import json
import random

from built_server import ATTEMPTS, CHANGES, HOLDS, MOVES
from built_server import call, cards, expect_refusal, own_crossing, run, set_route, timed, written


def fill_with_changes(route):
    def turning(times):
        seen = {"number": 51, "times_changed": times}
        return {"route_id": route, "seen": seen, "to": {"x": 5, "y": 5}, "note": "n" * 1000}

    for times in range(CHANGES):
        call("holds/change", **turning(times))
    expect_refusal("500 changes", "holds/change", **turning(CHANGES))


def fill_with_shortcuts(route, crossing):
    """Each attempt is a different way to the top without hold 50 or 51."""
    chance = random.Random(1)
    others = [hold for hold in range(1, HOLDS) if hold not in (50, 51)]

    def attempt(number):
        holds = crossing(number) + chance.choices(others, k=MOVES - 3) + [HOLDS]
        return {"route_id": route, "version": 0, "sequence": written(holds), "comment": "c" * 1000}

    for number in range(ATTEMPTS):
        assert call("attempts/post", **attempt(number)) == "new_method"
    expect_refusal("log is full", "attempts/post", **attempt(ATTEMPTS))


def allow_all_and_edit(route, bypasses):
    """An edit judges every allowance, and this one makes each shortcut skip another hold."""
    for card in bypasses[1:]:
        call("shortcuts/answer", route_id=route, seen=card["seen"], verdict="allowed")
    timed("shortcuts/answer", route_id=route, seen=bypasses[0]["seen"], verdict="allowed")

    def make_hard(required):
        was = call("setting/editable", id=route)["details"]
        timed("setting/update", id=route, change={"was": was, "now": {**was, "required": required}})
        return len(timed("shortcuts/alerts")["ids"])

    assert make_hard(list(range(1, HOLDS + 1))) == ATTEMPTS
    assert make_hard([51]) == 0


def fill_with_repeats(route):
    method = {"route_id": route, "version": 0, "sequence": f"1 {HOLDS}"}
    for _ in range(ATTEMPTS - 1):
        call("attempts/post", **method, comment="c" * 1000)
    assert timed("attempts/repeat", **method) == "known_method"
    expect_refusal("log is full", "attempts/repeat", **method)


def check(competition):
    route = set_route(competition)
    fill_with_changes(route)
    fill_with_shortcuts(route, own_crossing)

    bypasses = cards(route)
    assert [card["seen"]["skipped"] for card in bypasses] == [[50, 51]] * ATTEMPTS
    alerts = timed("shortcuts/alerts")
    assert len(alerts["ids"]) == len(set(alerts["ids"])) == ATTEMPTS
    assert len(json.dumps(alerts["ids"])) <= 20 * ATTEMPTS
    assert timed("board/routes", competition_id=competition)[0]["methods"] == ATTEMPTS
    allow_all_and_edit(route, bypasses)

    # One answer covers a full log of methods, which the edit then parts.
    route = set_route(competition)
    fill_with_changes(route)
    fill_with_shortcuts(route, lambda _: [1, 52])
    bypasses = cards(route)
    assert [len(card["methods"]) for card in bypasses] == [ATTEMPTS]
    allow_all_and_edit(route, bypasses)

    # Each of a setter's screens waits for the alerts, so a tester mustn't be able to make them large.
    fill_with_repeats(set_route(competition))
    size = len(json.dumps(timed("shortcuts/alerts")))
    assert size < 1_000_000, f"the alerts take {size} bytes"


run(check)
