#!/usr/bin/env python3
"""An agent can ask for work all day, with a new key each time, and still gets the next move."""
import time
import uuid
from concurrent.futures import ThreadPoolExecutor

from service import Client, call_all, start, timed

POLLS = 102_400  # The store keeps at most 100,000 keys a day for one caller.


def claim(agent):
    agent.headers["idempotency-key"] = str(uuid.uuid4())
    return agent.call("POST", "/claims")


def poll(times):
    agent = Client("agent")
    for _ in range(times):
        assert claim(agent) is None


def poll_all_day():
    with ThreadPoolExecutor(32) as pool:
        list(pool.map(poll, [POLLS // 32] * 32))


server = start()
try:
    timed("find nothing to claim", poll_all_day)
    call_all([("POST", "/hosts", {"name": name, "memory_mib": 8}) for name in ["old", "a"]])
    operator = Client()
    operator.call("POST", "/machines", {"name": "m", "memory_mib": 8, "host": "old"})
    operator.call("PUT", "/hosts/old/emptying")
    while operator.call("GET", "/machines/m")["status"] == "planning":
        time.sleep(0.1)
    assert claim(Client("agent"))["machine"] == "m"
finally:
    server.kill()
    server.wait()
