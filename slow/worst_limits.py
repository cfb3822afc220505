#!/usr/bin/env python3
"""Fleets at the quotas in which limits hold up every step. A claim still takes under a second, even
while the planner is looking for ways around a jam.

Run it in an empty folder, with the built program's path in PROGRAM and a free port in PORT. It takes
the names of the fleets to try, or else tries them all.
"""
import os
import sys
import time

sys.path.append(os.path.join(os.path.dirname(__file__), "../test"))
from service import HOSTS, MACHINES, Client, call_all, count_statuses, start, timed


def long(name):
    return name.rjust(100, "x")


def host(h):
    return long(f"h{h}")


def machine(m):
    return long(f"m{m:05}")


def add_hosts(sizes):
    call_all([("POST", "/hosts", {"name": host(h), "memory_mib": size}) for h, size in enumerate(sizes)])


def add_machines(describe):
    """`describe` gives a machine's host, memory and groups."""
    calls = []
    for m in range(MACHINES):
        h, size, groups = describe(m)
        body = {"name": machine(m), "memory_mib": size, "host": host(h), "groups": [long(g) for g in groups]}
        calls.append(("POST", "/machines", body))
    call_all(calls)


def set_limit(hosts, max_moves):
    call_all([("PUT", f"/hosts/{host(h)}/limit", {"max_moves": max_moves}) for h in hosts])


def plan(hosts, last):
    """Marks the hosts in order, and waits for the machine that's planned last."""
    operator, deadline = Client(), time.monotonic() + 900
    for h in hosts:
        operator.call("PUT", f"/hosts/{host(h)}/emptying")
    while (status := operator.call("GET", f"/machines/{last}")["status"]) == "planning":
        assert time.monotonic() < deadline
        time.sleep(1)
    assert status == "queued", status
    time.sleep(5)


def claim(status, times=30):
    agent, took = Client("agent"), []
    for _ in range(times):
        began = time.monotonic()
        agent.call("POST", "/claims", expect=[status])
        took.append(time.monotonic() - began)
        time.sleep(0.1)
    assert max(took) < 1, max(took)
    return f"claims took {min(took):.3f} to {max(took):.3f} s"


def look():
    operator = Client()
    timed("  show a machine", lambda: operator.call("GET", f"/machines/{machine(99)}")["status"])
    timed("  retry it", lambda: operator.call("POST", f"/machines/{machine(99)}/retry")["status"])
    timed("  show the marked hosts", count_statuses)


def nearly_all_leave():
    """Each marked host has 25 machines, and there's room for just those."""
    marked = range(4_000)
    add_hosts([25] * 4_000 + [100] * 1_000)
    add_machines(lambda m: (m % 4_000, 1, [f"g{m}"]))
    Client().call("PUT", "/limits", {"per_host": 0})
    timed("  plan in a pause", lambda: plan(marked, machine(MACHINES - 1)))
    print("  paused:", claim(204))
    look()
    set_limit([HOSTS - 1], 1)
    print("  one host isn't jammed:", claim(204))
    set_limit(marked, 1_000)
    set_limit([HOSTS - 1], 1_000)
    print("  only the last steps can start:", claim(201))


def all_on_one_host(groups=1):
    add_hosts([1 << 30] * 2)
    add_machines(lambda m: (0, 1, [f"g{m}-{g}" for g in range(groups)]))
    set_limit([0], 10)
    timed("  plan", lambda: plan([0], machine(MACHINES - 1)))
    print("  below the limit:", claim(201, times=10))
    print("  at the limit:", claim(204))
    look()
    operator = Client()
    for move in operator.call("GET", "/moves")["moves"][:3]:
        timed("  cancel a move", lambda: operator.call("POST", f"/moves/{move['id']}/cancel")["status"])
        time.sleep(0.3)  # so that the next meets a round of planning


def eight_groups():
    all_on_one_host(groups=8)


def each_needs_a_shift():
    """Each of 2,000 machines needs a whole host, from which a small one has to be shifted."""
    add_hosts([1 << 30] + [100] * 2_000 + [99] * (HOSTS - 2_001))
    add_machines(lambda m: (0, 100, []) if m < 2_000 else (m - 1_999 if m < 4_000 else 2_001 + m % 2_999, 1, []))
    Client().call("PUT", "/limits", {"per_host": 0})
    timed("  plan in a pause", lambda: plan([0], machine(1_999)))
    set_limit([HOSTS - 1], 1)
    print("  one host isn't jammed:", claim(204))
    look()


for fleet in [nearly_all_leave, all_on_one_host, eight_groups, each_needs_a_shift]:
    if sys.argv[1:] and fleet.__name__ not in sys.argv[1:]:
        continue
    os.environ["DATA"] = fleet.__name__
    print(fleet.__name__, flush=True)
    server = start()
    try:
        fleet()
    finally:
        server.kill()
        server.wait()
