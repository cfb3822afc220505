#!/usr/bin/env python3
"""Who gets room, and how soon, when more machines are waiting than a round of planning covers.

Run it in an empty folder, with the built program's path in PROGRAM and a free port in PORT. It takes
the names of the fleets to try, or else tries them all.
"""
import itertools
import os
import sys
import time

sys.path.append(os.path.join(os.path.dirname(__file__), "../test"))
from service import GIB, Client, call_all, count_statuses, start, timed


def add_hosts(names, memory_mib, sizes=()):
    """Each host gets machines of these sizes, named as in "host-0"."""
    call_all([("POST", "/hosts", {"name": name, "memory_mib": memory_mib}) for name in names])
    machines = [{"name": f"{h}-{m}", "memory_mib": size, "host": h} for h in names for m, size in enumerate(sizes)]
    call_all([("POST", "/machines", machine) for machine in machines])


def mark(hosts):
    operator = Client()
    for host in hosts:
        operator.call("PUT", f"/hosts/{host}/emptying")


def wait_for(seconds, is_done, meanwhile=lambda: None):
    deadline = time.monotonic() + seconds
    while not is_done():
        assert time.monotonic() < deadline
        meanwhile()
        time.sleep(0.2)


def plan(hosts):
    mark(hosts)
    wait_for(120, lambda: not count_statuses()["planning"])
    time.sleep(5)
    return count_statuses()


def bound_for(machine):
    return Client().call("GET", f"/machines/{machine}").get("steps", [{}])[-1].get("to")


def expect_only_queued(hosts, machines):
    wait_for(5, lambda: count_statuses()["queued"] == machines)
    time.sleep(5)
    assert count_statuses()["queued"] == machines
    for host in hosts:
        assert {m["status"] for m in Client().call("GET", f"/hosts/{host}")["machines"]} == {"queued"}


def expect_room_in_churn(machine, host, memory_mib):
    """Adds the host, and then a useless one five times a second."""
    operator, numbers = Client(), itertools.count()
    add_hosts([host], memory_mib)
    churn = lambda: operator.call("POST", "/hosts", {"name": f"{host}-useless{next(numbers)}", "memory_mib": 1})
    timed(f"  {machine} gets {host}", lambda: wait_for(5, lambda: bound_for(machine) == host, churn))


def many_blocked():
    hosts = [f"h{h:03}" for h in range(120)]
    add_hosts(hosts, 81920, [4096] * 20)
    add_hosts(["last"], 1024, [1024])
    assert plan(hosts + ["last"]) == {"no_host_large_enough": 2_401}
    expect_room_in_churn("last-0", "tiny", 1024)
    add_hosts(["new1"], 81920)
    time.sleep(0.4)
    add_hosts(["new2"], 81920)
    expect_only_queued(hosts[:2], 41)


def one_rack_of_a_full_fleet():
    hosts = [f"h{h:04}" for h in range(4_960)]
    add_hosts(hosts, 512 * GIB, [size * GIB for size in [64] * 2 + [32] * 7 + [16] * 8 + [24]])
    assert plan(hosts[:40]) == {"no_way_to_make_room": 720}
    add_hosts(["new1"], 512 * GIB)
    time.sleep(2)
    add_hosts(["new2"], 512 * GIB)
    expect_only_queued(hosts[:2], 36)
    add_hosts(["last"], 12 * GIB, [12 * GIB])
    plan(["last"])
    expect_room_in_churn("last-0", "tiny", 12 * GIB)


def long_queue(jam):
    hosts = [f"h{h:04}" for h in range(4_990)]
    add_hosts(hosts, 512 * GIB, [size * GIB for size in [128] * 2 + [32] * 2 + [16] * 2 + [4] * 14])
    add_hosts(["first"], 600 * GIB, [600 * GIB])
    add_hosts(["urgent"], 2048, [2048])
    add_hosts(["spare"], 2048)
    assert plan(["first"] + hosts[:800]) == {"queued": 16_000, "no_host_large_enough": 1}
    operator, agent = Client(), Client("agent")
    jam(operator, agent)
    for host in ["spare", "urgent"]:
        operator.call("PUT", f"/hosts/{host}/limit", {"max_moves": 1})
    mark(["urgent"])
    timed("  plan the urgent host", lambda: wait_for(5, lambda: bound_for("urgent-0") == "spare"))
    while (move := agent.call("POST", "/claims", expect=[201]))["machine"] != "urgent-0":
        assert jam is not pause, move

    add_hosts(["large"], 600 * GIB)
    timed("  the first host gets a spare", lambda: wait_for(5, lambda: bound_for("first-0") == "large"))


def pause(operator, _agent):
    operator.call("PUT", "/limits", {"per_host": 0})


def cancel_all(operator, agent):
    operator.call("PUT", "/limits", {"per_host": 1})
    moves = list(iter(lambda: agent.call("POST", "/claims"), None))
    call_all([("POST", f"/moves/{move['id']}/cancel") for move in moves])


def long_queue_in_a_pause():
    long_queue(pause)


def long_queue_behind_cancels():
    long_queue(cancel_all)


for fleet in [many_blocked, one_rack_of_a_full_fleet, long_queue_in_a_pause, long_queue_behind_cancels]:
    if sys.argv[1:] and fleet.__name__ not in sys.argv[1:]:
        continue
    os.environ["DATA"] = fleet.__name__
    print(fleet.__name__, flush=True)
    server = start()
    try:
        fleet()
    finally:
        server.kill()
        server.wait()
