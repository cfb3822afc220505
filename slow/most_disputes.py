#!/usr/bin/env python3
"""One agent holds a move of nearly every machine and is held back, and then disputes each of them.

Run it in an empty folder, with the built program's path in PROGRAM and a free port in PORT.
"""
import os
import sys
import time

sys.path.append(os.path.join(os.path.dirname(__file__), "../test"))
from service import MACHINES, Client, call_all, count_statuses, start, timed

MOVES = MACHINES - 1


def claim_all():
    agent, ids = Client("agent"), []
    while len(ids) < MOVES:
        if move := agent.call("POST", "/claims"):
            ids.append(move["id"])
    return ids


def outcomes(ids, outcome, status):
    return [("POST", f"/moves/{id}/outcome", {"outcome": outcome}, [status]) for id in ids]


def count_disputes():
    client, count, cursor = Client(), 0, ""
    while cursor is not None:
        page = client.call("GET", f"/disputes?limit=200&from={cursor}")
        count += len(page["disputes"])
        cursor = page.get("next")
    return count


def plan_around_them():
    operator = Client()
    operator.call("POST", "/machines", {"name": "last", "memory_mib": 1, "host": "b"})
    operator.call("PUT", "/hosts/b/emptying")
    while (machine := operator.call("GET", "/machines/last"))["status"] == "planning":
        time.sleep(0.05)
    return machine["steps"]


server = start()
try:
    call_all([("POST", "/hosts", {"name": name, "memory_mib": MACHINES}) for name in ["old", "a"]])
    call_all([("POST", "/machines", {"name": f"m{m}", "memory_mib": 1, "host": "old"}) for m in range(MOVES)])
    Client().call("PUT", "/hosts/old/emptying")
    ids = claim_all()
    call_all(outcomes(ids[:2], "failed", 200), "agent")
    claims = [("POST", "/claims", None, [409])] * 1_000
    timed("refuse 1,000 claims", lambda: call_all(claims, "agent"))
    timed("settle the moves", lambda: call_all(outcomes(ids[2:], "completed", 200), "agent"))
    contradictions = outcomes(ids[:2], "completed", 409) + outcomes(ids[2:], "failed", 409)
    timed("dispute them", lambda: call_all(contradictions, "agent"))

    server.kill()
    server.wait()
    server = start()
    assert timed("list them after a crash", count_disputes) == MOVES
    assert timed("show the marked host", count_statuses) == {"disputed": 2}
    call_all([("POST", "/hosts", {"name": name, "memory_mib": 2 * MACHINES}) for name in ["b", "c"]])
    assert timed("plan around them", plan_around_them) == [{"machine": "last", "to": "c"}]
    timed("end them", lambda: call_all([("DELETE", f"/disputes/{id}") for id in ids]))
    assert count_disputes() == 0
finally:
    server.kill()
    server.wait()
