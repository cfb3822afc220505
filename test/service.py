"""Starts the built program and calls it, for the scripts here and in slow/."""
import collections
import http.client
import json
import os
import subprocess
import time
from concurrent.futures import ThreadPoolExecutor

HOSTS, MACHINES, GIB = 5_000, 100_000, 1024
PORT = int(os.environ["PORT"])
TOKENS = {"operator": "operator-token-for-this-test", "agent": "agent-token-for-this-test"}


class Client:
    def __init__(self, role="operator"):
        self.connection = http.client.HTTPConnection("127.0.0.1", PORT, timeout=60)
        self.headers = {"authorization": f"Bearer {TOKENS[role]}", "content-type": "application/json"}

    def call(self, method, path, body=None, expect=(200, 201, 204)):
        self.connection.request(method, path, body and json.dumps(body).encode(), self.headers)
        reply = self.connection.getresponse()
        text = reply.read()
        assert reply.status in expect, (method, path, reply.status, text)
        return json.loads(text) if text else None


def start():
    settings = {"OPERATOR_TOKENS": f"olga:{TOKENS['operator']}", "AGENT_TOKENS": f"ann:{TOKENS['agent']}"}
    with open("log", "ab") as log:
        server = subprocess.Popen([os.environ["PROGRAM"]], env=os.environ | settings, stdout=log, stderr=log)
    for _ in range(600):
        try:
            Client().call("GET", "/hosts")
            return server
        except ConnectionError:
            time.sleep(0.1)
    server.kill()
    raise SystemExit("the server didn't start")


def call_all(calls, role="operator"):
    def call_some(some):
        client = Client(role)
        for call in some:
            client.call(*call)

    with ThreadPoolExecutor(32) as pool:
        list(pool.map(call_some, [calls[i::32] for i in range(32)]))


def count_statuses():
    client, counts, cursor = Client(), collections.Counter(), ""
    while cursor is not None:
        page = client.call("GET", f"/emptying?limit=200&from={cursor}")
        counts.update(m.get("blocker", {}).get("reason", m["status"]) for h in page["hosts"] for m in h["machines"])
        cursor = page.get("next")
    return counts


def timed(what, work):
    began = time.monotonic()
    result = work()
    print(f"{what}: {time.monotonic() - began:.1f} s", result or "", flush=True)
    return result
