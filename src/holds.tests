import server/scenarios { Reply, power_loss, start, wait }
import ./scene {
  add_host, add_machine, client, is_conflict, mark, operator, post_outcome, status_of, with_server,
}

with scenarios

// The marked host old has 27 machines, and there's ample room for them.
fn set_up_repair() {
  for name in ["old", "a", "b", "c", "d"] { add_host(name, 262144) }
  for m in 0..27 { add_machine("m{m}", 8192, "old") }
  mark("old")
  wait(1s)
}

fn post_claim(agent: Str) -> Reply { client(agent).post("/claims", "") }

fn claim_any(agent: Str) -> Text {
  reply = post_claim(agent)
  expect reply.status() == 201
  reply.text_at("id")
}

fn report(caller: Str, id: Str, outcome: Str) {
  expect post_outcome(caller, id, outcome).status() == 200
}

fn fail_twice(agent: Str) {
  for _ in 0..2 { report(agent, claim_any(agent), "failed") }
}

fn is_refused(agent: Str) -> Bool { is_conflict(post_claim(agent), "held_back") }

fn held_back() -> Text { operator().get("/emptying").json_at("held_back") }

test "an agent that fails twice is held back, and another empties the host" {
  with_server(() => {
    set_up_repair()
    fail_twice("bo")
    expect is_refused("bo")
    power_loss()
    start([])
    expect is_refused("bo") and held_back() == `["bo"]`

    wait(1s)
    for _ in 0..27 { report("ann", claim_any("ann"), "completed") }
    expect status_of("old") == "empty"
  })
}

test "a held-back agent gets one move a minute after its latest failure, until it completes one" {
  with_server(() => {
    set_up_repair()
    fail_twice("bo")
    for outcome in ["failed", "completed"] {
      wait(59s)
      expect is_refused("bo")
      wait(1s)
      id = claim_any("bo")
      expect is_refused("bo")
      report("bo", id, outcome)
    }

    expect held_back() == "[]"
    for _ in 0..3 { _ = claim_any("bo") }
  })
}

test "a repeated failure, one before a success and one that an operator gives hold nobody back" {
  with_server(() => {
    set_up_repair()
    first = claim_any("bo")
    for _ in 0..2 { report("bo", first, "failed") }
    expect held_back() == "[]"
    for outcome in ["completed", "failed"] { report("bo", claim_any("bo"), outcome) }
    expect held_back() == "[]"

    fourth = claim_any("bo")
    wait(61s)
    report("olga", fourth, "failed")
    expect held_back() == "[]" and post_claim("bo").status() == 201
  })
}
