import tasks
import server/scenarios { move_clock, power_loss, start, wait }
import ./scene {
  add_host, add_hosts, add_machine, carry_out, claim_as, client, give_outcome, host_of, is_conflict,
  mark, nothing_to_claim, operator, plan_of, post_host, post_machine, post_outcome, post_progress,
  status_of, unmark, used_on, with_server,
}

with scenarios

// Ann claims db1's move from old to a, and goes silent. Returns the move's id.
fn set_up_silent_move() -> Text {
  add_host("old", 8192)
  add_host("a", 16384)
  add_machine("db1", 8192, "old", ["db"])
  mark("old")
  id = claim_as("ann", "db1 to a")
  wait(61s)
  id
}

fn contradict(id: Str, outcome: Str, by: Str = "ann") {
  expect is_conflict(post_outcome(by, id, outcome), "already_settled")
}

fn end_dispute(id: Str) { expect operator().delete("/disputes/{id}").status() == 204 }

fn open_disputes() -> Text { operator().get("/disputes").json_at("disputes") }

fn listed(id: Str, machine: Str, host: Str) -> Text {
  "[\{\"move\":\"{id}\",\"machine\":\"{machine}\",\"host\":\"{host}\"}]"
}

fn expect_db1_disputed_on_a(id: Str) {
  expect status_of("a") == "disputed" and plan_of("db1") == "disputed"
  expect open_disputes() == listed(id, "db1", "a")
  expect operator().get("/moves/{id}").text_at("status") == "failed"
  expect is_conflict(post_machine("db2", 8192, "a", ["db"]), "host_disputed")
  expect nothing_to_claim()
  contradict(id, "completed")
}

test "a move that was called failed but completed is disputed, until an operator corrects it" {
  with_server(() => {
    id = set_up_silent_move()
    give_outcome("olga", id, "failed")
    contradict(id, "completed")
    expect_db1_disputed_on_a(id)
    power_loss()
    start([])
    expect_db1_disputed_on_a(id)
    wait(31 * 24h)
    expect_db1_disputed_on_a(id)

    expect operator().delete("/machines/db1").status() == 204
    add_machine("db1", 8192, "a", ["db"])
    expect status_of("old") == "empty" and status_of("a") == "disputed"
    end_dispute(id)
    expect status_of("a") == "in_service" and used_on("a") == 8192 and plan_of("db1") == "staying"
    expect is_conflict(post_machine("db2", 8192, "a", ["db"]), "must_stay_apart")
    contradict(id, "completed")
    expect open_disputes() == "[]" and status_of("a") == "in_service"
  })
}

test "a host isn't empty while a move off it is disputed, and only an operator ends that" {
  with_server(() => {
    id = set_up_silent_move()
    give_outcome("olga", id, "completed")
    expect status_of("old") == "empty"
    contradict(id, "failed")
    expect operator().get("/emptying").text_at("hosts.0.status") == "disputed"
    expect is_conflict(operator().delete("/hosts/old"), "host_disputed")

    expect client("ann").delete("/disputes/{id}").status() == 403
    end_dispute(id)
    expect operator().delete("/disputes/{id}").status() == 404
    expect status_of("old") == "empty" and plan_of("db1") == "staying" and host_of("db1") == "a"
  })
}

test "a disputed host keeps what it was given, and plans treat it as out of service" {
  with_server(() => {
    id = set_up_silent_move()
    give_outcome("olga", id, "failed")
    add_machine("db2", 4096, "a", ["db"])
    contradict(id, "completed")
    expect status_of("a") == "disputed" and used_on("a") == 4096

    add_host("x", 4096)
    add_machine("web", 1024, "x")
    mark("x")
    expect plan_of("web") == "no_host_large_enough"
    end_dispute(id)
    expect plan_of("web") == "web to a" and plan_of("db1") == "must_stay_apart"
  })
}

// ## Opening one

test "only the move's agent or an operator opens a dispute, and not by a repeat" {
  with_server(() => {
    id = set_up_silent_move()
    give_outcome("olga", id, "failed")
    expect post_outcome("bo", id, "completed").status() == 403
    give_outcome("ann", id, "failed")
    expect is_conflict(post_progress("ann", id, 0), "already_settled")
    expect open_disputes() == "[]" and operator().delete("/disputes/{id}").status() == 404
    contradict(id, "completed", by: "olga")
    expect_db1_disputed_on_a(id)
  })
}

test "whatever fails, a dispute is saved before its 409" {
  with_server(() => {
    id = set_up_silent_move()
    give_outcome("olga", id, "failed")
    ann = client("ann").with_header("idempotency-key", "an outcome")
    (path, body) = ("/moves/{id}/outcome", `{"outcome":"completed"}`)
    reply = simulate(() => ann.post(path, body))
    if reply.end is not :status(409) { expect is_conflict(ann.post(path, body), "already_settled") }
    power_loss()
    start([])
    expect_db1_disputed_on_a(id)
  })
}

test "a dispute opens even if its host and machine were removed, and covers them if they return" {
  with_server(() => {
    id = set_up_silent_move()
    give_outcome("olga", id, "completed")
    for path in ["/hosts/old", "/machines/db1"] { expect operator().delete(path).status() == 204 }
    contradict(id, "failed")
    expect open_disputes() == listed(id, "db1", "old")
    expect operator().delete("/hosts/old").status() == 404
    expect post_host("old", 8192).text_at("status") == "disputed"
    expect post_machine("db1", 8192, "old", ["db"]).text_at("status") == "disputed"
  })
}

test "when a contradiction, a claim and a rival come at once, none gets in after the dispute" {
  with_server(() => {
    id = set_up_silent_move()
    give_outcome("olga", id, "failed")
    wait(1s)

    // Two statuses, and the memory that was used on a once the dispute was open.
    results = simulate(only: [], () => {
      tasks.map_index(3, i => match i {
        0 => client("bo").post("/claims", "").status()
        1 => post_machine("db2", 4096, "a", ["db"]).status()
        else => {
          contradict(id, "completed")
          used_on("a")
        }
      })
    })

    expect results == [204, 409, 0] or results == [201, 409, 8192] or results == [204, 201, 4096]
    expect used_on("a") == results[2] and status_of("a") == "disputed"
  })
}

// ## While it's open

test "a move that was claimed goes on, but none that was only planned starts" {
  with_server(() => {
    id = set_up_silent_move()
    give_outcome("olga", id, "failed")
    add_host("x", 1)
    add_machine("web", 1, "x")
    mark("x")
    again = claim_as("bo", "db1 to a")
    expect plan_of("web") == "web to a"
    contradict(id, "completed")
    expect client("bo").post("/claims", "").status() == 204 and plan_of("db1") == "moving"
    expect post_progress("bo", again, 1).text_at("status") == "copying"
    give_outcome("bo", again, "completed")
    expect host_of("db1") == "a" and plan_of("db1") == "disputed"
  })
}

test "a disputed machine isn't shifted, and is named as stuck" {
  with_server(() => {
    id = set_up_silent_move()
    give_outcome("olga", id, "completed")
    add_hosts([("b", 8192), ("x", 16384)])
    add_machine("big", 16384, "x")
    mark("x")
    expect plan_of("big") == "db1 to b, big to a"
    contradict(id, "failed")
    expect client("bo").post("/claims", "").status() == 204
    expect plan_of("big") == "no_way_to_make_room"
    expect operator().get("/machines/big").json_at("blocker.stuck") == `["db1"]`
    end_dispute(id)
    carry_out("db1 to b")
  })
}

test "a disputed host's other machines leave only if it's marked, and so make way for a correction" {
  with_server(() => {
    id = set_up_silent_move()
    give_outcome("olga", id, "failed")
    (memory, groups, refusal) =
      each((8193, List<Text>(), "no_room"), (1, ["db"], "must_stay_apart"))
    add_machine("other", memory, "a", groups)
    contradict(id, "completed")
    add_host("b", 16384)
    expect plan_of("other") == "staying"
    expect operator().delete("/machines/db1").status() == 204
    expect is_conflict(post_machine("db1", 8192, "a", ["db"]), refusal)

    mark("a")
    carry_out("other to b")
    expect status_of("a") == "disputed"
    expect is_conflict(post_machine("web", 1, "a"), "host_disputed")
    expect is_conflict(post_machine("db1", 8192, "a", ["db"]), "host_marked")
    unmark("a")
    add_machine("db1", 8192, "a", ["db"])
  })
}

test "disputes are listed as they opened, and a host with two takes either machine until both end" {
  with_server(() => {
    first = set_up_silent_move()
    add_host("x", 1)
    add_machine("web", 1, "x")
    mark("x")
    second = claim_as("ann", "web to a")
    wait(61s)
    for id in [first, second] { give_outcome("olga", id, "failed") }
    contradict(second, "completed")
    move_clock(-1h)
    wait(3s)
    contradict(first, "completed")

    page = operator().get("/disputes?limit=1")
    rest = operator().get("/disputes?from={page.text_at("next")}")
    expect page.json_at("disputes") == listed(second, "web", "a")
    expect rest.json_at("disputes") == listed(first, "db1", "a") and not rest.contains(`"next"`)

    for name in ["web", "db1"] {
      expect operator().delete("/machines/{name}").status() == 204
      add_machine(name, 1, "a")
    }

    end_dispute(first)
    expect status_of("a") == "disputed" and ["web", "db1"].map(plan_of) == ["disputed", "staying"]
    end_dispute(second)
    expect status_of("a") == "in_service"
  })
}
