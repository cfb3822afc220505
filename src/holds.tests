import tasks
import server/scenarios { Reply, power_loss, start, wait }
import ./scene {
  add_hosts, add_machine, client, give_outcome, is_conflict, mark, operator, post_outcome,
  post_progress, status_of, with_server,
}

with scenarios

// The marked host old has 27 machines, and there's ample room for them.
fn set_up_repair() {
  add_hosts([("old", 262144), ("a", 262144), ("b", 262144), ("c", 262144), ("d", 262144)])
  for m in 0..27 { add_machine("m{m}", 8192, "old") }
  mark("old")
  wait(1s)
}

fn post_claim(agent: Str) -> Reply { client(agent).post("/claims", "") }

fn claim_any(agent: Str) -> Text {
  reply = post_claim(agent)
  expect reply.status() == 201
  reply.text_at("id")
}

fn fail_twice(agent: Str) {
  for _ in 0..2 { give_outcome(agent, claim_any(agent), "failed") }
}

fn is_refused(agent: Str) -> Bool { is_conflict(post_claim(agent), "held_back") }

fn held_back() -> Text { operator().get("/emptying").json_at("held_back") }

test "an agent that fails twice is held back, and another empties the host" {
  with_server(() => {
    set_up_repair()
    fail_twice("bo")
    expect is_refused("bo")
    power_loss()
    start([])
    expect is_refused("bo") and held_back() == `["bo"]`

    wait(1s)
    for _ in 0..27 { give_outcome("ann", claim_any("ann"), "completed") }
    expect status_of("old") == "empty"
  })
}

test "a held-back agent gets one move a minute after its latest failure, until it completes one" {
  with_server(() => {
    set_up_repair()
    fail_twice("bo")
    for outcome in ["failed", "completed"] {
      wait(59s)
      expect is_refused("bo")
      wait(1s)
      id = claim_any("bo")
      expect is_refused("bo")
      give_outcome("bo", id, outcome)
    }

    expect held_back() == "[]"
    for _ in 0..3 { _ = claim_any("bo") }
  })
}

test "a repeated failure, one before a success and one that an operator gives hold nobody back" {
  with_server(() => {
    set_up_repair()
    first = claim_any("bo")
    for _ in 0..2 { give_outcome("bo", first, "failed") }
    expect held_back() == "[]"
    for outcome in ["completed", "failed"] { give_outcome("bo", claim_any("bo"), outcome) }
    expect held_back() == "[]"

    fourth = claim_any("bo")
    wait(61s)
    give_outcome("olga", fourth, "failed")
    expect held_back() == "[]" and post_claim("bo").status() == 201
  })
}

test "a contradiction neither starts a hold nor ends one" {
  with_server(() => {
    set_up_repair()
    (first, second) = (claim_any("bo"), claim_any("bo"))
    give_outcome("bo", first, "completed")
    give_outcome("bo", second, "failed")
    expect is_conflict(post_outcome("bo", first, "failed"), "already_settled")
    expect held_back() == "[]"

    wait(1s)
    give_outcome("bo", claim_any("bo"), "failed")
    expect is_conflict(post_outcome("bo", second, "completed"), "already_settled")
    give_outcome("bo", first, "completed")
    expect held_back() == `["bo"]`
  })
}

test "a held-back agent still reports on its moves, and only its own success ends the hold" {
  with_server(() => {
    set_up_repair()
    (abandoned, finished) = (claim_any("bo"), claim_any("bo"))
    for agent in ["bo", "ann"] { fail_twice(agent) }
    wait(1h)
    give_outcome("olga", abandoned, "completed")
    expect is_refused("bo") and held_back() == `["ann","bo"]`
    expect post_progress("bo", finished, 1).text_at("status") == "copying"
    give_outcome("bo", finished, "completed")
    expect held_back() == `["ann"]` and post_claim("bo").status() == 201
  })
}

test "a claim that's held back leaves its key unused, and one that got a move can be repeated" {
  with_server(() => {
    set_up_repair()
    fail_twice("bo")
    bo = client("bo").with_header("idempotency-key", "a claim")
    expect is_conflict(bo.post("/claims", ""), "held_back")
    wait(1m)
    claimed = bo.post("/claims", "")
    expect claimed.status() == 201 and bo.post("/claims", "").body == claimed.body
    expect bo.get("/moves").int_at("moves.size") == 1
  })
}

test "when a held-back agent claims twice at once, it gets one move, and another agent gets its own" {
  with_server(() => {
    set_up_repair()
    fail_twice("bo")
    wait(1m)
    statuses = simulate(only: [], () => {
      tasks.map(["ann", "bo", "bo"], agent => post_claim(agent).status())
    })

    expect statuses == [201, 201, 409] or statuses == [201, 409, 201]
  })
}
