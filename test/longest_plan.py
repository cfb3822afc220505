#!/usr/bin/env python3
"""A host can still be shown while nearly as many of its machines are to be shifted as a plan can hold."""
from service import GIB, Client, add_hosts, add_machines, plan, serving, timed

SHIFTS = 1_850

with serving():
    hosts = {"old": SHIFTS, "a": SHIFTS, "b": SHIFTS // 2, "c": SHIFTS // 2}
    add_hosts({name: size * GIB for name, size in hosts.items()})
    add_machines([(f"small-{m}", GIB, "a") for m in range(SHIFTS)] + [("big", SHIFTS * GIB, "old")])
    plan(["old"])
    operator = Client()
    assert len(operator.call("GET", "/machines/big")["steps"]) == SHIFTS + 1
    queued = lambda: sum(m["status"] == "queued" for m in operator.call("GET", "/hosts/a")["machines"])
    assert timed("show the host", queued) == SHIFTS
