// Helpers for the tests that run the real server on a simulated network, disk and clock.
import json
import server/scenarios { Reply, TestClient, as_user, wait }
import ./board { Step }
import ./main

const tokens: List<Text> = [
  "OPERATOR_TOKENS=olga:[REDACTED]olga,pat:[REDACTED]pat",
  "AGENT_TOKENS=ann:[REDACTED]ann,bo:[REDACTED]bo,cy:[REDACTED]cy",
]

pub fn with_server(scenario: fn()) { scenarios.run(main.main, settings: tokens, scenario) }

pub fn client(name: Str) -> TestClient {
  as_user(name).with_header("authorization", "Bearer [REDACTED]{name}")
}

pub fn operator() -> TestClient { client("olga") }

pub fn post_host(name: Str, memory_mib: Int) -> Reply {
  operator().post("/hosts", json.object().put("name", name).put("memory_mib", memory_mib).finish())
}

pub fn is_conflict(reply: Reply, code: Str) -> Bool {
  reply.status() == 409 and reply.text_at("error") == code
}

pub fn post_machine(name: Str, memory_mib: Int, host: Str, groups: List<Text> = []) -> Reply {
  body = json.object().put("name", name).put("memory_mib", memory_mib).put("host", host)
  operator().post("/machines", body.put("groups", groups).finish())
}

pub fn add_host(name: Str, memory_mib: Int) { expect post_host(name, memory_mib).status() == 201 }

pub fn add_machine(name: Str, memory_mib: Int, host: Str, groups: List<Text> = []) {
  expect post_machine(name, memory_mib, host, groups).status() == 201
}

pub fn add_hosts(hosts: [(Str, Int)]) {
  for (name, memory) in hosts { add_host(name, memory) }
}

pub fn add_machines(machines: [(Str, Int, Str)]) {
  for (name, memory, host) in machines { add_machine(name, memory, host) }
}

pub fn host_of(machine: Str) -> Text { operator().get("/machines/{machine}").text_at("host") }

pub fn mark(host: Str) {
  expect operator().put("/hosts/{host}/emptying", "").status() == 200
}

pub fn unmark(host: Str) {
  expect operator().delete("/hosts/{host}/emptying").status() == 200
}

pub fn set_limits(body: Str) { expect operator().put("/limits", body).status() == 200 }

pub fn set_limit(host: Str, max_moves: Int) {
  body = json.object().put("max_moves", max_moves).finish()
  expect operator().put("/hosts/{host}/limit", body).status() == 200
}

pub fn status_of(host: Str) -> Text { operator().get("/hosts/{host}").text_at("status") }

// Waits for the planner, and returns the machine's steps, or its blocker, or else its status.
pub fn plan_of(machine: Str) -> Text {
  wait(1s)
  reply = operator().get("/machines/{machine}")
  match reply.text_at("status") {
    "queued" => {
      steps = json.try_decode<List<Step>>(reply.json_at("steps")) else panic("steps are a list")
      steps.map(step => "{step.machine} to {step.to}").join(", ")
    }
    "blocked" => reply.text_at("blocker.reason")
    else => reply.text_at("status")
  }
}

// A queued machine's `limited_by` and `waiting_for`.
pub fn waits_of(machine: Str) -> Text {
  reply = operator().get("/machines/{machine}")
  "{reply.json_at("limited_by")} {reply.json_at("waiting_for")}"
}

pub fn used_on(host: Str) -> Int { operator().get("/hosts/{host}").int_at("used_mib") }

// Waits for the planner, claims a move that has to be the one described, and returns its id.
pub fn claim_as(agent: Str, described: Str) -> Text {
  wait(1s)
  reply = client(agent).post("/claims", "")
  expect reply.status() == 201
  expect "{reply.text_at("machine")} to {reply.text_at("to")}" == described
  reply.text_at("id")
}

pub fn nothing_to_claim() -> Bool {
  wait(1s)
  client("bo").post("/claims", "").status() == 204
}

pub fn post_outcome(caller: Str, id: Str, outcome: Str) -> Reply {
  client(caller).post("/moves/{id}/outcome", json.object().put("outcome", outcome).finish())
}

pub fn give_outcome(caller: Str, id: Str, outcome: Str) {
  expect post_outcome(caller, id, outcome).status() == 200
}

// Has ann claim the move that's described, and report this outcome.
pub fn carry_out(described: Str, outcome: Str = "completed") {
  expect post_outcome("ann", claim_as("ann", described), outcome).text_at("status") == outcome
}

pub fn post_progress(agent: Str, id: Str, remaining_mib: Int) -> Reply {
  body = json.object().put("remaining_mib", remaining_mib).finish()
  client(agent).post("/moves/{id}/progress", body)
}

pub fn post_cancel(caller: Str, id: Str) -> Reply { client(caller).post("/moves/{id}/cancel", "") }

// Has ann report no gain until the move is canceled.
pub fn stall(id: Str) {
  for status in ["copying", "copying", "copying", "canceling"] {
    wait(45s)
    expect post_progress("ann", id, 100).text_at("status") == status
  }
}

// Follows a list's pages to the end, and returns that field of each item.
pub fn read_pages(
  caller: TestClient,
  path: Str,
  list: Str,
  field: Str,
  page_size: Int = 1,
) -> List<Text> {
  var found = List<Text>(), from = ""
  loop {
    page = caller.get("{path}?limit={page_size}&from={from}")
    size = page.int_at("{list}.size")
    expect size <= page_size
    for at in 0..size { found.push(page.text_at("{list}.{at}.{field}")) }
    if not page.contains(`"next"`) { return found }
    from = page.text_at("next")
  }
}
