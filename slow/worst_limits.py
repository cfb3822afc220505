#!/usr/bin/env python3
"""Fleets at the quotas in which limits hold up every step. A claim still takes under a second, even
while the planner is looking for ways around a jam.

Run it in an empty folder, with the built program's path in PROGRAM and a free port in PORT. It takes
the names of the fleets to try, or else tries them all.
"""
import os
import sys
import time

sys.path.append(os.path.join(os.path.dirname(__file__), "../test"))
from service import (
    HOSTS, MACHINES, Client, add_hosts, add_machines, call_all, count_statuses, long, plan, time_claims, timed,
    try_fleets,
)


def host(h):
    return long(f"h{h}")


def machine(m):
    return long(f"m{m:05}")


def fill(sizes, describe):
    """Adds hosts of these sizes, and every machine. `describe` gives a machine's host, memory and groups."""
    add_hosts({host(h): size for h, size in enumerate(sizes)})
    machines = []
    for m in range(MACHINES):
        h, size, groups = describe(m)
        machines.append((machine(m), size, host(h), [long(g) for g in groups]))
    add_machines(machines)


def set_limit(hosts, max_moves):
    call_all([("PUT", f"/hosts/{host(h)}/limit", {"max_moves": max_moves}) for h in hosts])


def expect_queued(what, hosts, last):
    """Showing so many machines is slow, so it only watches the one that's planned last."""
    assert timed(what, lambda: plan(map(host, hosts), within=900, only=machine(last))) == {"queued": 1}
    time.sleep(5)


def claim(status, times=30):
    return f"the slowest claim took {time_claims(times, expect=[status]):.3f} s"


def look():
    operator = Client()
    timed("  show a machine", lambda: operator.call("GET", f"/machines/{machine(99)}")["status"])
    timed("  retry it", lambda: operator.call("POST", f"/machines/{machine(99)}/retry")["status"])
    timed("  show the marked hosts", count_statuses)


def nearly_all_leave():
    """Each marked host has 25 machines, and there's room for just those."""
    marked = range(4_000)
    fill([25] * 4_000 + [100] * 1_000, lambda m: (m % 4_000, 1, [f"g{m}"]))
    Client().call("PUT", "/limits", {"per_host": 0})
    expect_queued("  plan in a pause", marked, last=MACHINES - 1)
    print("  paused:", claim(204))
    look()
    set_limit([HOSTS - 1], 1)
    print("  one host isn't jammed:", claim(204))
    set_limit(marked, 1_000)
    set_limit([HOSTS - 1], 1_000)
    print("  only the last steps can start:", claim(201))


def all_on_one_host(groups=1):
    fill([1 << 30] * 2, lambda m: (0, 1, [f"g{m}-{g}" for g in range(groups)]))
    set_limit([0], 10)
    expect_queued("  plan", [0], last=MACHINES - 1)
    print("  below the limit:", claim(201, times=10))
    print("  at the limit:", claim(204))
    look()
    operator = Client()
    for move in operator.call("GET", "/moves")["moves"][:3]:
        timed("  cancel a move", lambda: operator.call("POST", f"/moves/{move['id']}/cancel")["status"])
        time.sleep(0.3)  # so that the next meets a round of planning


def eight_groups():
    all_on_one_host(groups=8)


def each_needs_a_shift():
    """Each of 2,000 machines needs a whole host, from which a small one has to be shifted."""
    sizes = [1 << 30] + [100] * 2_000 + [99] * (HOSTS - 2_001)
    fill(sizes, lambda m: (0, 100, []) if m < 2_000 else (m - 1_999 if m < 4_000 else 2_001 + m % 2_999, 1, []))
    Client().call("PUT", "/limits", {"per_host": 0})
    expect_queued("  plan in a pause", [0], last=1_999)
    set_limit([HOSTS - 1], 1)
    print("  one host isn't jammed:", claim(204))
    look()


try_fleets([nearly_all_leave, all_on_one_host, eight_groups, each_needs_a_shift])
