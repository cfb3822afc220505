#!/usr/bin/env python3
"""One agent holds a move of nearly every machine and is held back, and then disputes each of them.

Run it in an empty folder, with the built program's path in PROGRAM and a free port in PORT.
"""
import os
import sys

sys.path.append(os.path.join(os.path.dirname(__file__), "../test"))
from service import (
    MACHINES, Client, add_hosts, add_machines, call_all, count_statuses, mark, plan, read_pages, serving, timed,
)

MOVES = MACHINES - 1


def claim_every_move():
    agent, ids = Client("agent"), []
    while len(ids) < MOVES:
        if move := agent.call("POST", "/claims"):
            ids.append(move["id"])
    return ids


def outcomes(ids, outcome, status):
    return [("POST", f"/moves/{id}/outcome", {"outcome": outcome}, [status]) for id in ids]


def count_disputes():
    return sum(1 for _ in read_pages("/disputes", "disputes"))


def plan_around_them():
    add_machines([("last", 1, "b")])
    plan(["b"], only="last")
    return Client().call("GET", "/machines/last")["steps"]


with serving():
    add_hosts({"old": MACHINES, "a": MACHINES})
    add_machines([(f"m{m}", 1, "old") for m in range(MOVES)])
    mark(["old"])
    ids = claim_every_move()
    call_all(outcomes(ids[:2], "failed", 200), "agent")
    claims = [("POST", "/claims", None, [409])] * 1_000
    timed("refuse 1,000 claims", lambda: call_all(claims, "agent"))
    timed("settle the moves", lambda: call_all(outcomes(ids[2:], "completed", 200), "agent"))
    contradictions = outcomes(ids[:2], "completed", 409) + outcomes(ids[2:], "failed", 409)
    timed("dispute them", lambda: call_all(contradictions, "agent"))

with serving():
    assert timed("list them after a crash", count_disputes) == MOVES
    assert timed("show the marked host", count_statuses) == {"disputed": 2}
    add_hosts({"b": 2 * MACHINES, "c": 2 * MACHINES})
    assert timed("plan around them", plan_around_them) == [{"machine": "last", "to": "c"}]
    timed("end them", lambda: call_all([("DELETE", f"/disputes/{id}") for id in ids]))
    assert count_disputes() == 0
