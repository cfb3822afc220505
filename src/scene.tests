// Helpers for the tests that run the real server on a simulated network, disk and clock.
import json
import server/scenarios { Reply, TestClient, as_user }

pub const tokens: List<Text> = [
  "OPERATOR_TOKENS=olga:[REDACTED]olga",
  "AGENT_TOKENS=ann:[REDACTED]ann,bo:[REDACTED]bo",
]

pub fn client(name: Str) -> TestClient {
  as_user(name).with_header("authorization", "Bearer [REDACTED]{name}")
}

pub fn operator() -> TestClient { client("olga") }

pub fn post_host(name: Str, memory_mib: Int) -> Reply {
  operator().post("/hosts", json.object().put("name", name).put("memory_mib", memory_mib).finish())
}

pub fn is_conflict(reply: Reply, code: Str) -> Bool {
  reply.status() == 409 and reply.text_at("error") == code
}
