#!/usr/bin/env python3
"""Fleets at the quotas that are as hard on the planner as they can be. It has to keep planning
them, and keep letting other writes through.

Run it in an empty folder, with the built program's path in PROGRAM and a free port in PORT.
"""
import os
import sys
import time

sys.path.append(os.path.join(os.path.dirname(__file__), "../test"))
from service import HOSTS, MACHINES, Client, call_all, count_statuses, start, timed


def long(name):
    return name.rjust(100, "x")


def machine(m, host, groups, memory_mib=2):
    body = {"name": long(f"m{m}"), "memory_mib": memory_mib, "host": long(f"h{host}"), "groups": groups}
    return "POST", "/machines", body


def add_hosts(count, memory_mib):
    call_all([("POST", "/hosts", {"name": long(f"h{h}"), "memory_mib": memory_mib}) for h in range(count)])


def everyone_has_rivals():
    """Each machine has eight groups, and a rival on every other host."""
    add_hosts(HOSTS, 1_000)
    call_all([machine(m, m % HOSTS, [long(f"g{m // HOSTS}-{g}") for g in range(8)]) for m in range(MACHINES)])
    return range(2)


def all_on_one_host():
    add_hosts(2, 1 << 30)
    call_all([machine(m, 0, [long(f"g{m}")]) for m in range(MACHINES)])
    return range(1)


def half_the_hosts_marked():
    add_hosts(HOSTS, 80)
    call_all([machine(m, m % HOSTS, []) for m in range(MACHINES)])
    return range(HOSTS // 2)


def plan(hosts):
    call_all([("PUT", f"/hosts/{long(f'h{h}')}/emptying") for h in hosts])
    agent, longest_claim = Client("agent"), 0
    deadline = time.monotonic() + 180
    while (counts := count_statuses())["planning"]:
        assert time.monotonic() < deadline, counts
        for _ in range(20):
            began = time.monotonic()
            agent.call("POST", "/claims")
            longest_claim = max(longest_claim, time.monotonic() - began)
            time.sleep(0.05)
    assert longest_claim < 1, longest_claim
    return f"{dict(counts)}, and the slowest claim took {longest_claim:.2f} s"


for fill in [everyone_has_rivals, half_the_hosts_marked, all_on_one_host]:
    os.environ["DATA"] = fill.__name__
    server = start()
    try:
        marked = fill()
        timed(fill.__name__, lambda: plan(marked))
    finally:
        server.kill()
        server.wait()
