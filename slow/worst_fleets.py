#!/usr/bin/env python3
"""Fleets at the quotas that are as hard on the planner as they can be. It has to keep planning
them, and keep letting other writes through.

Run it in an empty folder, with the built program's path in PROGRAM and a free port in PORT. It takes
the names of the fleets to try, or else tries them all.
"""
import os
import sys

sys.path.append(os.path.join(os.path.dirname(__file__), "../test"))
from service import HOSTS, MACHINES, add_hosts, add_machines, long, plan, time_claims, timed, try_fleets


def hosts(count):
    return [long(f"h{h}") for h in range(count)]


def machine(m, host, groups):
    return long(f"m{m}"), 2, long(f"h{host}"), groups


def claim_while_planning(marked):
    took = [0]
    claim = lambda: took.append(time_claims(20, expect=[201, 204], gap=0.05))
    timed("  plan", lambda: dict(plan(marked, within=180, at_once=True, meanwhile=claim)))
    print(f"  the slowest claim took {max(took):.2f} s")


def everyone_has_rivals():
    """Each machine has eight groups, and a rival on every other host."""
    add_hosts(dict.fromkeys(hosts(HOSTS), 1_000))
    add_machines([machine(m, m % HOSTS, [long(f"g{m // HOSTS}-{g}") for g in range(8)]) for m in range(MACHINES)])
    claim_while_planning(hosts(2))


def all_on_one_host():
    add_hosts(dict.fromkeys(hosts(2), 1 << 30))
    add_machines([machine(m, 0, [long(f"g{m}")]) for m in range(MACHINES)])
    claim_while_planning(hosts(1))


def half_the_hosts_marked():
    add_hosts(dict.fromkeys(hosts(HOSTS), 80))
    add_machines([machine(m, m % HOSTS, []) for m in range(MACHINES)])
    claim_while_planning(hosts(HOSTS // 2))


try_fleets([everyone_has_rivals, half_the_hosts_marked, all_on_one_host])
