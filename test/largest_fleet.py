#!/usr/bin/env python3
"""Fills the built program to its quotas, and empties hosts in a fleet of that size."""
import random
import time

from service import (
    GIB, HOSTS, MACHINES, Client, add_hosts, add_machines, claim_all, count_statuses, plan, serving, time_claims, timed,
)


def fill_fleet():
    """Each host has 20 machines, and at most 8 GiB free."""
    rng = random.Random(1)
    hosts, machines = {}, []
    for h in range(HOSTS):
        sizes = rng.choices([1, 2, 4, 8, 16, 32, 64], k=MACHINES // HOSTS)
        hosts[f"h{h}"] = (sum(sizes) + rng.randrange(9)) * GIB
        for m, size in enumerate(sizes):
            groups = [f"g{m}-{h % 500}"] if m % 2 else []
            machines.append((f"m{h}-{m}", size * GIB, f"h{h}", groups))
    add_hosts(hosts)
    add_machines(machines)

    client = Client()
    refusal = client.call("POST", "/hosts", {"name": "extra", "memory_mib": 1}, expect=[409])
    assert refusal["error"] == "too_many_hosts"
    refusal = client.call("POST", "/machines", {"name": "extra", "memory_mib": 1, "host": "h0"}, expect=[409])
    assert refusal["error"] == "too_many_machines"


def carry_out_moves():
    """Keeps claiming and completing moves until the marked hosts are empty."""
    agent, done = Client("agent"), 0
    while counts := count_statuses():
        assert counts["queued"] or counts["planning"], counts
        moves = claim_all(agent)
        for move in moves:
            agent.call("POST", f"/moves/{move['id']}/progress", {"remaining_mib": 0})
            agent.call("POST", f"/moves/{move['id']}/outcome", {"outcome": "completed"})
        done += len(moves)
    return done


def claim_in_a_pause():
    """One host isn't jammed, so the planner keeps looking for a way for every queued machine."""
    operator = Client()
    operator.call("PUT", "/limits", {"per_host": 0})
    operator.call("PUT", f"/hosts/h{HOSTS - 1}/limit", {"max_moves": 1})
    return f"the slowest took {time_claims(20, expect=[204]):.2f} s"


def cancel_moves():
    """Each cancel calls for a round of planning, which the next may have to wait for."""
    operator, agent, longest = Client(), Client("agent"), 0
    operator.call("PUT", "/limits", {"total": 50})
    moves = claim_all(agent)
    assert len(moves) == 50
    for move in moves:
        began = time.monotonic()
        operator.call("POST", f"/moves/{move['id']}/cancel")
        longest = max(longest, time.monotonic() - began)
        assert agent.call("POST", f"/moves/{move['id']}/progress", {"remaining_mib": 0})["status"] == "canceling"
        assert agent.call("POST", f"/moves/{move['id']}/outcome", {"outcome": "failed"})["canceled_by"] == "olga"
        machine = operator.call("GET", f"/machines/{move['machine']}")
        assert (machine["tries_left"], machine["failed_on"]) == (3, [move["to"]])
    return f"the slowest took {longest:.2f} s"


names = [f"h{h}" for h in range(HOSTS)]
with serving():
    timed("fill the fleet", fill_fleet)
    assert timed("plan 10 hosts", lambda: plan(names[:10], at_once=True)) == {"queued": 200}

with serving():
    assert timed("empty them after a crash", carry_out_moves) > 200, "some moves need shifts"
    counts = timed("plan more hosts than there's room for", lambda: plan(names[10:200], at_once=True))
    assert counts["queued"] and counts["not_enough_memory"]
    timed("claim in a pause", claim_in_a_pause)
    assert count_statuses()["queued"] >= counts["queued"]
    timed("cancel moves", cancel_moves)
