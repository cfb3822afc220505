#!/usr/bin/env python3
"""A host can still be shown while nearly as many of its machines are to be shifted as a plan can hold."""
import time

from service import GIB, Client, call_all, count_statuses, start, timed

SHIFTS = 1_850

server = start()
try:
    hosts = {"old": SHIFTS, "a": SHIFTS, "b": SHIFTS // 2, "c": SHIFTS // 2}
    call_all([("POST", "/hosts", {"name": name, "memory_mib": size * GIB}) for name, size in hosts.items()])
    call_all([("POST", "/machines", {"name": f"small-{m}", "memory_mib": GIB, "host": "a"}) for m in range(SHIFTS)])
    operator = Client()
    operator.call("POST", "/machines", {"name": "big", "memory_mib": SHIFTS * GIB, "host": "old"})
    operator.call("PUT", "/hosts/old/emptying")
    while count_statuses()["planning"]:
        time.sleep(0.1)
    assert len(operator.call("GET", "/machines/big")["steps"]) == SHIFTS + 1
    queued = lambda: sum(m["status"] == "queued" for m in operator.call("GET", "/hosts/a")["machines"])
    assert timed("show the host", queued) == SHIFTS
finally:
    server.kill()
    server.wait()
