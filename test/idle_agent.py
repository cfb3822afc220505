#!/usr/bin/env python3
"""An agent can ask for work all day, with a new key each time, and still gets the next move."""
import uuid
from concurrent.futures import ThreadPoolExecutor

from service import Client, add_hosts, add_machines, plan, serving, timed

POLLS = 102_400  # The store keeps at most 100,000 keys a day for one caller.


def claim(agent):
    agent.headers["idempotency-key"] = str(uuid.uuid4())
    return agent.call("POST", "/claims")


def poll(times):
    agent = Client("agent")
    for _ in range(times):
        assert claim(agent) is None


def poll_all_day():
    with ThreadPoolExecutor(32) as pool:
        list(pool.map(poll, [POLLS // 32] * 32))


with serving():
    timed("find nothing to claim", poll_all_day)
    add_hosts({"old": 8, "a": 8})
    add_machines([("m", 8, "old")])
    plan(["old"])
    assert claim(Client("agent"))["machine"] == "m"
