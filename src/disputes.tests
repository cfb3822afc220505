import server/scenarios { power_loss, start, wait }
import ./scene {
  add_host, add_machine, claim_as, client, host_of, is_conflict, mark, nothing_to_claim, operator,
  plan_of, post_machine, post_outcome, status_of, used_on, with_server,
}

with scenarios

// Ann claims db1's move from old to a, and goes silent. Returns the move's id.
fn set_up_silent_move() -> Text {
  add_host("old", 8192)
  add_host("a", 16384)
  add_machine("db1", 8192, "old", ["db"])
  mark("old")
  id = claim_as("ann", "db1 to a")
  wait(61s)
  id
}

fn settle(id: Str, outcome: Str) { expect post_outcome("olga", id, outcome).status() == 200 }

fn contradict(id: Str, outcome: Str, by: Str = "ann") {
  expect is_conflict(post_outcome(by, id, outcome), "already_settled")
}

fn end_dispute(id: Str) { expect operator().delete("/disputes/{id}").status() == 204 }

fn open_disputes() -> Text { operator().get("/disputes").json_at("disputes") }

fn listed(id: Str, machine: Str, host: Str) -> Text {
  "[\{\"move\":\"{id}\",\"machine\":\"{machine}\",\"host\":\"{host}\"}]"
}

fn expect_db1_disputed_on_a(id: Str) {
  expect status_of("a") == "disputed" and plan_of("db1") == "disputed"
  expect open_disputes() == listed(id, "db1", "a")
  expect operator().get("/moves/{id}").text_at("status") == "failed"
  expect is_conflict(post_machine("db2", 8192, "a", ["db"]), "host_disputed")
  expect nothing_to_claim()
  contradict(id, "completed")
}

test "a move that was called failed but completed is disputed, until an operator corrects it" {
  with_server(() => {
    id = set_up_silent_move()
    settle(id, "failed")
    contradict(id, "completed")
    expect_db1_disputed_on_a(id)
    power_loss()
    start([])
    expect_db1_disputed_on_a(id)
    wait(31 * 24h)
    expect_db1_disputed_on_a(id)

    expect operator().delete("/machines/db1").status() == 204
    add_machine("db1", 8192, "a", ["db"])
    expect status_of("old") == "empty" and status_of("a") == "disputed"
    end_dispute(id)
    expect status_of("a") == "in_service" and used_on("a") == 8192 and plan_of("db1") == "staying"
    expect is_conflict(post_machine("db2", 8192, "a", ["db"]), "must_stay_apart")
    contradict(id, "completed")
    expect open_disputes() == "[]" and status_of("a") == "in_service"
  })
}

test "a host isn't empty while a move off it is disputed, and only an operator ends that" {
  with_server(() => {
    id = set_up_silent_move()
    settle(id, "completed")
    expect status_of("old") == "empty"
    contradict(id, "failed")
    expect operator().get("/emptying").text_at("hosts.0.status") == "disputed"
    expect is_conflict(operator().delete("/hosts/old"), "host_disputed")

    expect client("ann").delete("/disputes/{id}").status() == 403
    end_dispute(id)
    expect operator().delete("/disputes/{id}").status() == 404
    expect status_of("old") == "empty" and plan_of("db1") == "staying" and host_of("db1") == "a"
  })
}

test "a disputed host keeps what it was given, and plans treat it as out of service" {
  with_server(() => {
    id = set_up_silent_move()
    settle(id, "failed")
    add_machine("db2", 4096, "a", ["db"])
    contradict(id, "completed")
    expect status_of("a") == "disputed" and used_on("a") == 4096

    add_host("x", 4096)
    add_machine("web", 1024, "x")
    mark("x")
    expect plan_of("web") == "no_host_large_enough"
    end_dispute(id)
    expect plan_of("web") == "web to a" and plan_of("db1") == "must_stay_apart"
  })
}
