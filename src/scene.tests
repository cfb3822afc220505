// Helpers for the tests that run the real server on a simulated network, disk and clock.
import json
import server/scenarios { Reply, TestClient, as_user }

pub const tokens: List<Text> = [
  "OPERATOR_TOKENS=olga:[REDACTED]olga",
  "AGENT_TOKENS=ann:[REDACTED]ann,bo:[REDACTED]bo",
]

pub fn client(name: Str) -> TestClient {
  as_user(name).with_header("authorization", "Bearer [REDACTED]{name}")
}

pub fn operator() -> TestClient { client("olga") }

pub fn post_host(name: Str, memory_mib: Int) -> Reply {
  operator().post("/hosts", json.object().put("name", name).put("memory_mib", memory_mib).finish())
}

pub fn is_conflict(reply: Reply, code: Str) -> Bool {
  reply.status() == 409 and reply.text_at("error") == code
}

pub fn post_machine(name: Str, memory_mib: Int, host: Str, groups: List<Text> = []) -> Reply {
  body = json.object().put("name", name).put("memory_mib", memory_mib).put("host", host)
  operator().post("/machines", body.put("groups", groups).finish())
}

pub fn add_host(name: Str, memory_mib: Int) { expect post_host(name, memory_mib).status() == 201 }

pub fn add_machine(name: Str, memory_mib: Int, host: Str, groups: List<Text> = []) {
  expect post_machine(name, memory_mib, host, groups).status() == 201
}

pub fn host_of(machine: Str) -> Text { operator().get("/machines/{machine}").text_at("host") }

pub fn mark(host: Str) {
  expect operator().put("/hosts/{host}/emptying", "").status() == 200
}

pub fn unmark(host: Str) {
  expect operator().delete("/hosts/{host}/emptying").status() == 200
}

pub fn status_of(host: Str) -> Text { operator().get("/hosts/{host}").text_at("status") }
