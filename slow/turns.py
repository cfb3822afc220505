#!/usr/bin/env python3
"""Who gets room, and how soon, when more machines are waiting than a round of planning covers.

Run it in an empty folder, with the built program's path in PROGRAM and a free port in PORT. It takes
the names of the fleets to try, or else tries them all.
"""
import itertools
import os
import sys
import time

sys.path.append(os.path.join(os.path.dirname(__file__), "../test"))
from service import (
    GIB, Client, add_hosts, add_machines, call_all, claim_all, count_statuses, mark, plan, timed, try_fleets, wait_for,
)


def add_filled_hosts(names, memory_mib, sizes):
    """Each host gets machines of these sizes, named as in "host-0"."""
    add_hosts(dict.fromkeys(names, memory_mib))
    add_machines([(f"{host}-{m}", size, host) for host in names for m, size in enumerate(sizes)])


def plan_and_rest(hosts):
    """Returns the counts a while later, when the blockers have been brought up to date."""
    plan(hosts, within=120)
    time.sleep(5)
    return count_statuses()


def bound_for(machine):
    return Client().call("GET", f"/machines/{machine}").get("steps", [{}])[-1].get("to")


def expect_only_queued(hosts, machines):
    wait_for(5, lambda: count_statuses()["queued"] == machines)
    time.sleep(5)
    assert count_statuses()["queued"] == machines
    for host in hosts:
        assert {m["status"] for m in Client().call("GET", f"/hosts/{host}")["machines"]} == {"queued"}


def expect_room_in_churn(machine, host, memory_mib):
    """Adds the host, and then a useless one five times a second."""
    operator, numbers = Client(), itertools.count()
    add_hosts({host: memory_mib})
    churn = lambda: operator.call("POST", "/hosts", {"name": f"{host}-useless{next(numbers)}", "memory_mib": 1})
    timed(f"  {machine} gets {host}", lambda: wait_for(5, lambda: bound_for(machine) == host, churn))


def many_blocked():
    hosts = [f"h{h:03}" for h in range(120)]
    add_filled_hosts(hosts, 81920, [4096] * 20)
    add_filled_hosts(["last"], 1024, [1024])
    assert plan_and_rest(hosts + ["last"]) == {"no_host_large_enough": 2_401}
    expect_room_in_churn("last-0", "tiny", 1024)
    add_hosts({"new1": 81920})
    time.sleep(0.4)
    add_hosts({"new2": 81920})
    expect_only_queued(hosts[:2], 41)


def one_rack_of_a_full_fleet():
    hosts = [f"h{h:04}" for h in range(4_960)]
    add_filled_hosts(hosts, 512 * GIB, [size * GIB for size in [64] * 2 + [32] * 7 + [16] * 8 + [24]])
    assert plan_and_rest(hosts[:40]) == {"no_way_to_make_room": 720}
    add_hosts({"new1": 512 * GIB})
    time.sleep(2)
    add_hosts({"new2": 512 * GIB})
    expect_only_queued(hosts[:2], 36)
    add_filled_hosts(["last"], 12 * GIB, [12 * GIB])
    plan_and_rest(["last"])
    expect_room_in_churn("last-0", "tiny", 12 * GIB)


def long_queue(jam):
    hosts = [f"h{h:04}" for h in range(4_990)]
    add_filled_hosts(hosts, 512 * GIB, [size * GIB for size in [128] * 2 + [32] * 2 + [16] * 2 + [4] * 14])
    add_filled_hosts(["first"], 600 * GIB, [600 * GIB])
    add_filled_hosts(["urgent"], 2048, [2048])
    add_hosts({"spare": 2048})
    assert plan_and_rest(["first"] + hosts[:800]) == {"queued": 16_000, "no_host_large_enough": 1}
    operator, agent = Client(), Client("agent")
    jam(operator, agent)
    for host in ["spare", "urgent"]:
        operator.call("PUT", f"/hosts/{host}/limit", {"max_moves": 1})
    mark(["urgent"])
    timed("  plan the urgent host", lambda: wait_for(5, lambda: bound_for("urgent-0") == "spare"))
    while (move := agent.call("POST", "/claims", expect=[201]))["machine"] != "urgent-0":
        assert jam is not pause, move

    add_hosts({"large": 600 * GIB})
    timed("  the first host gets a spare", lambda: wait_for(5, lambda: bound_for("first-0") == "large"))


def pause(operator, _agent):
    operator.call("PUT", "/limits", {"per_host": 0})


def cancel_all(operator, agent):
    operator.call("PUT", "/limits", {"per_host": 1})
    call_all([("POST", f"/moves/{move['id']}/cancel") for move in claim_all(agent)])


def long_queue_in_a_pause():
    long_queue(pause)


def long_queue_behind_cancels():
    long_queue(cancel_all)


try_fleets([many_blocked, one_rack_of_a_full_fleet, long_queue_in_a_pause, long_queue_behind_cancels])
