// An operator's cancel. moves.tests has the cancels that stalls make.
import tasks
import server/scenarios { Reply, power_loss, start, wait }
import ./scene {
  add_host, add_hosts, add_machine, carry_out, claim_as, client, give_outcome, is_conflict, mark,
  nothing_to_claim, operator, plan_of, post_cancel, post_outcome, post_progress, set_limit,
  set_limits, status_of, used_on, with_server,
}

with scenarios

// The machine m1 has to leave old, and can only go to a.
fn set_up_one_move() {
  add_host("old", 4096)
  add_host("a", 8192)
  add_machine("m1", 4096, "old")
  mark("old")
}

// The machine big can go to a, once small has gone to b or c.
fn set_up_shift() {
  add_hosts([("old", 8192), ("a", 8192), ("b", 2048), ("c", 4096)])
  add_machine("big", 8192, "old")
  add_machine("small", 2048, "a")
  mark("old")
}

// A move's status, and who canceled it if it has that field.
fn summary(reply: Reply) -> Text {
  expect reply.status() == 200
  status = reply.text_at("status")
  if reply.contains("canceled_by") { "{status}, by {reply.text_at("canceled_by")}" } else { status }
}

fn show(id: Str) -> Reply { operator().get("/moves/{id}") }

fn cancel(id: Str) {
  expect summary(post_cancel("olga", id)) == "canceling, by olga"
}

fn tries_of(machine: Str) -> Int { operator().get("/machines/{machine}").int_at("tries_left") }

// ## Canceling

test "only an operator cancels a move, and the first one's name outlasts a restart" {
  with_server(() => {
    set_up_one_move()
    id = claim_as("ann", "m1 to a")
    for agent in ["ann", "bo"] { expect post_cancel(agent, id).status() == 403 }
    expect summary(show(id)) == "copying"
    expect post_cancel("olga", "nope").status() == 404

    first = post_cancel("olga", id)
    expect summary(first) == "canceling, by olga" and post_cancel("pat", id).body == first.body
    power_loss()
    start([])
    expect operator().get("/moves").text_at("moves.0.canceled_by") == "olga"
    expect summary(post_progress("ann", id, 4000)) == "canceling, by olga"
  })
}

test "a settled move can't be canceled, and trying opens no dispute" {
  with_server(() => {
    set_up_one_move()
    (id, outcome) = (claim_as("ann", "m1 to a"), each("completed", "failed"))
    was_canceled = each(false, true)
    if was_canceled { cancel(id) }
    give_outcome("ann", id, outcome)
    expect is_conflict(post_cancel("olga", id), "already_settled")
    expect summary(show(id)) == if was_canceled { "{outcome}, by olga" } else { "{outcome}" }
    expect operator().get("/disputes").json_at("disputes") == "[]"
  })
}

test "canceling a move that has stalled changes nothing, and it still costs a try" {
  with_server(() => {
    set_up_one_move()
    id = claim_as("ann", "m1 to a")
    for status in ["copying", "copying", "copying", "copying", "canceling"] {
      expect summary(post_progress("ann", id, 4000)) == status
      wait(30s)
    }

    expect summary(post_cancel("olga", id)) == "canceling"
    expect summary(post_outcome("ann", id, "failed")) == "failed"
    expect tries_of("m1") == 2
  })
}

test "a canceled move's reports are answered with canceling, whether it gains or stalls" {
  with_server(() => {
    set_up_one_move()
    id = claim_as("ann", "m1 to a")
    cancel(id)
    for remaining_mib in [4000, 3000, 3000, 3000, 3000, 3000, 0] {
      wait(41s)
      expect summary(post_progress("ann", id, remaining_mib)) == "canceling, by olga"
    }

    expect is_conflict(post_outcome("olga", id, "failed"), "agent_not_silent")
  })
}

test "a canceled move keeps its room and its place, and shows who canceled it everywhere" {
  with_server(() => {
    set_up_one_move()
    add_host("other", 1)
    add_machine("m2", 1, "other")
    mark("other")
    set_limits(`{"total":1}`)
    id = claim_as("ann", "m1 to a")
    cancel(id)
    expect nothing_to_claim() and ["old", "a"].map(used_on) == [4096, 4096]
    for (caller, path, move) in [
      ("ann", "/moves", "moves.0"),
      ("olga", "/machines/m1", "move"),
      ("olga", "/hosts/a", "machines.0.move"),
      ("olga", "/emptying", "hosts.0.machines.0.move"),
    ] {
      expect client(caller).get(path).text_at("{move}.canceled_by") == "olga"
    }
  })
}

test "a cancel neither ends a silence nor puts one off" {
  with_server(() => {
    set_up_one_move()
    id = claim_as("ann", "m1 to a")
    (before, status) = each((50s, "canceling"), (62s, "silent"))
    wait(before)
    expect summary(post_cancel("olga", id)) == "{status}, by olga"
    wait(12s)
    expect summary(show(id)) == "silent, by olga"
    expect summary(post_progress("ann", id, 1)) == "canceling, by olga"
  })
}

test "a cancel ignores a body, and a repeated claim still gets its first reply" {
  with_server(() => {
    set_up_one_move()
    wait(1s)
    ann = client("ann").with_header("idempotency-key", "k1")
    first = ann.post("/claims", "")
    id = first.text_at("id")
    expect first.status() == 201 and first.text_at("status") == "copying"
    expect summary(operator().post("/moves/{id}/cancel", `{"why": "slow"}`)) == "canceling, by olga"

    for is_settled in [false, true] {
      if is_settled { give_outcome("ann", id, "failed") }
      repeated = ann.post("/claims", "")
      expect repeated.status() == 201 and repeated.body == first.body
    }

    expect is_conflict(post_progress("ann", id, 1), "already_settled")
  })
}

// ## Tries

test "a canceled move gives up its room and its place, and its machine goes elsewhere with every try" {
  with_server(() => {
    add_hosts([("old", 8192), ("a", 8192), ("b", 16384)])
    for name in ["m1", "m2"] { add_machine(name, 4096, "old") }
    set_limits(`{"total":1}`)
    mark("old")
    id = claim_as("ann", "m1 to a")
    expect summary(post_progress("ann", id, 4000)) == "copying"
    cancel(id)
    wait(1s)
    expect summary(post_progress("ann", id, 3000)) == "canceling, by olga"
    failed = post_outcome("ann", id, "failed")
    expect summary(failed) == "failed, by olga" and failed.text_at("settled_by") == "ann"
    expect plan_of("m1") == "m1 to b" and tries_of("m1") == 3
    expect operator().get("/machines/m1").json_at("failed_on") == `["a"]`

    for described in ["m2 to a", "m1 to b"] { carry_out(described) }
    expect status_of("old") == "empty"
  })
}

test "a cancel spares a machine's last try and gives none back, but counts toward a hold" {
  with_server(() => {
    set_up_one_move()
    for agent in ["ann", "bo"] {
      expect summary(post_outcome(agent, claim_as(agent, "m1 to a"), "failed")) == "failed"
    }

    id = claim_as("cy", "m1 to a")
    cancel(id)
    expect summary(post_outcome("cy", id, "failed")) == "failed, by olga"
    expect plan_of("m1") == "m1 to a" and tries_of("m1") == 1

    expect summary(post_outcome("cy", claim_as("cy", "m1 to a"), "failed")) == "failed"
    expect plan_of("m1") == "too_many_failures"
    expect operator().get("/emptying").json_at("held_back") == `["cy"]`
  })
}

test "a canceled shift goes elsewhere, and costs neither machine a try" {
  with_server(() => {
    set_up_shift()
    id = claim_as("ann", "small to b")
    cancel(id)
    wait(each(0s, 1s))
    expect summary(post_outcome("ann", id, "failed")) == "failed, by olga"
    expect plan_of("big") == "small to c, big to a" and ["big", "small"].map(tries_of) == [3, 3]
  })
}

test "a canceled move that stalls or goes silent costs no try, and one that completes gives all back" {
  with_server(() => {
    set_up_one_move()
    carry_out("m1 to a", "failed")
    id = claim_as("ann", "m1 to a")
    cancel(id)
    for _ in 0..2 {
      expect summary(post_progress("ann", id, 4000)) == "canceling, by olga"
      wait(3m)
    }

    (caller, outcome) = (each("ann", "pat"), each("failed", "completed"))
    expect summary(post_outcome(caller, id, outcome)) == "{outcome}, by olga"
    expect tries_of("m1") == if outcome == "failed" { 2 } else { 3 }
  })
}

// ## Plans

test "no plan waits for a shift that an operator has canceled" {
  with_server(() => {
    set_up_shift()
    id = claim_as("ann", "small to b")
    add_host("d", 8192)
    expect plan_of("big") == "big to a"
    cancel(id)
    expect plan_of("big") == "big to d"
  })
}

test "a canceled move can jam its host, and queued machines then go around it" {
  with_server(() => {
    add_hosts([("old", 8192), ("a", 8192), ("b", 16384)])
    for name in ["m1", "m2"] { add_machine(name, 4096, "old") }
    set_limit("a", 1)
    mark("old")
    id = claim_as("ann", "m1 to a")
    expect plan_of("m2") == "m2 to a"
    cancel(id)
    expect plan_of("m2") == "m2 to b"
  })
}

// ## Races and crashes

test "when two operators cancel at once, both are told the same name" {
  with_server(() => {
    set_up_one_move()
    id = claim_as("ann", "m1 to a")
    replies =
      simulate(only: [], () => tasks.map(["olga", "pat"], by => summary(post_cancel(by, id))))
    shown = summary(show(id))
    expect shown == "canceling, by olga" or shown == "canceling, by pat"
    expect replies == [shown, shown]
  })
}

test "when a cancel races a failure, the try is spared just if the cancel is accepted" {
  with_server(() => {
    set_up_one_move()
    id = claim_as("ann", "m1 to a")
    statuses = simulate(only: [], () => {
      tasks.map_index(2, i => {
        (if i == 0 { post_cancel("olga", id) } else { post_outcome("ann", id, "failed") }).status()
      })
    })

    expect statuses == [200, 200] or statuses == [409, 200]
    expect summary(show(id)) == if statuses[0] == 200 { "failed, by olga" } else { "failed" }
    expect tries_of("m1") == if statuses[0] == 200 { 3 } else { 2 }
    expect operator().get("/disputes").json_at("disputes") == "[]"
  })
}

test "when a cancel races a stall, the try is spared just if the operator is named" {
  with_server(() => {
    set_up_one_move()
    id = claim_as("ann", "m1 to a")
    expect summary(post_progress("ann", id, 4000)) == "copying"
    wait(2m)
    replies = simulate(only: [], () => {
      tasks.map_index(2, i => {
        summary(if i == 0 { post_cancel("olga", id) } else { post_progress("ann", id, 4000) })
      })
    })

    is_named = replies == ["silent, by olga", "canceling, by olga"]
    expect is_named or replies == ["canceling", "canceling"]
    give_outcome("ann", id, "failed")
    expect tries_of("m1") == if is_named { 3 } else { 2 }
  })
}

test "whatever fails, a cancel that was answered is kept, and another can be sent" {
  with_server(() => {
    set_up_one_move()
    id = claim_as("ann", "m1 to a")
    reply = simulate(() => post_cancel("olga", id))
    _ = post_cancel("pat", id)
    failed = summary(post_outcome("ann", id, "failed"))
    expect failed == "failed, by olga"
      or (failed == "failed, by pat" and reply.end is not :status(200))
    expect plan_of("m1") == "m1 to a" and tries_of("m1") == 3
  })
}
