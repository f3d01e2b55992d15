#!/usr/bin/env python3
"""Answers as many shortcuts as a route allows on the built server, and checks that one more is refused."""
from built_server import ANSWERS, call, cards, expect_refusal, own_crossing, run, set_route, timed, written


def fill_with_answers(route):
    """An answer outlasts its attempt, so withdrawing one makes room in the log for another."""

    def post(number):
        holds = own_crossing(number)
        call("attempts/post", route_id=route, version=0, sequence=written(holds), comment="")
        return {"crossing": holds, "since": 0, "skipped": [50, 51]}

    for number in range(ANSWERS):
        last = post(number)
        call("shortcuts/answer", route_id=route, seen=last, verdict="allowed")

    oldest = cards(route)[0]["methods"][0]["attempts"][0]
    call("attempts/withdraw", route_id=route, id=oldest["id"])
    expect_refusal("1,000 shortcuts", "shortcuts/answer", route_id=route, seen=post(ANSWERS), verdict="allowed")
    timed("shortcuts/answer", route_id=route, seen={**last, "verdict": "allowed"}, verdict="to_fix")


run(lambda competition: fill_with_answers(set_route(competition)))
