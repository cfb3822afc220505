"""Starts the built program and calls it, for the scripts here and in slow/."""
import collections
import contextlib
import http.client
import json
import os
import subprocess
import sys
import time
from concurrent.futures import ThreadPoolExecutor

HOSTS, MACHINES, GIB = 5_000, 100_000, 1024
PORT = int(os.environ["PORT"])
TOKENS = {"operator": "operator-token-for-this-test", "agent": "agent-token-for-this-test"}


class Client:
    def __init__(self, role="operator"):
        self.connection = http.client.HTTPConnection("127.0.0.1", PORT, timeout=60)
        self.headers = {"authorization": f"Bearer {TOKENS[role]}", "content-type": "application/json"}

    def call(self, method, path, body=None, expect=(200, 201, 204)):
        self.connection.request(method, path, body and json.dumps(body).encode(), self.headers)
        reply = self.connection.getresponse()
        text = reply.read()
        assert reply.status in expect, (method, path, reply.status, text)
        return json.loads(text) if text else None


@contextlib.contextmanager
def serving():
    """Runs the server, and then kills it. So the next to run on that data starts after a crash."""
    settings = {"OPERATOR_TOKENS": f"olga:{TOKENS['operator']}", "AGENT_TOKENS": f"ann:{TOKENS['agent']}"}
    with open("log", "ab") as log:
        server = subprocess.Popen([os.environ["PROGRAM"]], env=os.environ | settings, stdout=log, stderr=log)
    try:
        wait_for(60, is_up)
        yield
    finally:
        server.kill()
        server.wait()


def is_up():
    try:
        return Client().call("GET", "/hosts")
    except ConnectionError:
        return False


def try_fleets(fleets):
    """Runs each function that the command line names, or else all of them, on a server with no data."""
    for fleet in fleets:
        if sys.argv[1:] and fleet.__name__ not in sys.argv[1:]:
            continue
        os.environ["DATA"] = fleet.__name__
        print(fleet.__name__, flush=True)
        with serving():
            fleet()


def timed(what, work):
    began = time.monotonic()
    result = work()
    print(f"{what}: {time.monotonic() - began:.1f} s", result or "", flush=True)
    return result


def wait_for(seconds, is_done, meanwhile=lambda: None):
    deadline = time.monotonic() + seconds
    while not is_done():
        assert time.monotonic() < deadline, f"still waiting after {seconds} s"
        meanwhile()
        time.sleep(0.2)


def call_all(calls, role="operator"):
    def call_some(some):
        client = Client(role)
        for call in some:
            client.call(*call)

    with ThreadPoolExecutor(32) as pool:
        list(pool.map(call_some, [calls[i::32] for i in range(32)]))


def long(name):
    """Pads a name to the longest that's allowed."""
    return name.rjust(100, "x")


def add_hosts(sizes):
    """Takes each host's memory, by its name."""
    call_all([("POST", "/hosts", {"name": name, "memory_mib": size}) for name, size in sizes.items()])


def add_machines(machines):
    """Each is a name, its memory and its host, and then its groups if it has any."""
    fields = ["name", "memory_mib", "host", "groups"]
    call_all([("POST", "/machines", dict(zip(fields, machine))) for machine in machines])


def mark(hosts, at_once=False):
    """They're marked in this order, unless it's all at once."""
    calls = [("PUT", f"/hosts/{host}/emptying") for host in hosts]
    if at_once:
        call_all(calls)
    else:
        operator = Client()
        for call in calls:
            operator.call(*call)


def read_pages(path, field):
    client, cursor = Client(), ""
    while cursor is not None:
        page = client.call("GET", f"{path}?limit=200&from={cursor}")
        yield from page[field]
        cursor = page.get("next")


def count_statuses(only=None):
    """Counts the marked hosts' machines, or only the one that's named, by blocker or else by status."""
    if only:
        machines = [Client().call("GET", f"/machines/{only}")]
    else:
        machines = (machine for host in read_pages("/emptying", "hosts") for machine in host["machines"])
    return collections.Counter(m.get("blocker", {}).get("reason", m["status"]) for m in machines)


def plan(hosts, within=600, at_once=False, only=None, meanwhile=lambda: None):
    """Marks the hosts, waits until `count_statuses` finds nothing that's planning, and returns its counts."""
    counts = None

    def is_planned():
        nonlocal counts
        counts = count_statuses(only)
        return not counts["planning"]

    mark(hosts, at_once)
    wait_for(within, is_planned, meanwhile)
    return counts


def claim_all(agent):
    """Returns every move that can start now."""
    return list(iter(lambda: agent.call("POST", "/claims"), None))


def time_claims(times, expect, gap=0.1):
    """Each claim has to take under a second. Returns how long the slowest took."""
    agent, slowest = Client("agent"), 0
    for _ in range(times):
        began = time.monotonic()
        agent.call("POST", "/claims", expect=expect)
        slowest = max(slowest, time.monotonic() - began)
        time.sleep(gap)
    assert slowest < 1, slowest
    return slowest
