import tasks
import server/scenarios { checkpoint, move_clock, power_loss, start, wait }
import ./scene {
  add_host, add_hosts, add_machine, carry_out, claim_as, client, give_outcome, host_of, is_conflict,
  mark, nothing_to_claim, operator, plan_of, post_machine, post_outcome, post_progress, set_limit,
  stall, status_of, unmark, used_on, with_server,
}

with scenarios

// The machine m has to leave old. It can go to a, or failing that to b.
fn set_up_one_move() {
  add_hosts([("old", 8), ("a", 8), ("b", 9)])
  add_machine("m", 8, "old", ["db"])
  mark("old")
  wait(1s)
}

// The machine m can go to a, once x has gone to b.
fn set_up_shift() {
  add_hosts([("old", 8), ("a", 8), ("b", 4)])
  add_machine("m", 8, "old")
  add_machine("x", 2, "a")
  mark("old")
  wait(1s)
}

// ## Claims

test "a claimed machine takes up room on both hosts, and keeps its rivals off the new one" {
  with_server(() => {
    add_hosts([("old", 8), ("a", 8)])
    add_machine("m", 5, "old", ["db"])
    mark("old")
    _ = claim_as("ann", "m to a")
    expect used_on("old") == 5 and used_on("a") == 5 and plan_of("m") == "moving"
    expect is_conflict(post_machine("x", 4, "a"), "no_room")
    expect is_conflict(post_machine("x", 1, "a", ["db"]), "must_stay_apart")
    expect is_conflict(operator().delete("/machines/m"), "machine_moving")
    expect is_conflict(operator().delete("/hosts/a"), "host_not_empty")
  })
}

test "a move isn't handed out while its room is still being made" {
  with_server(() => {
    set_up_shift()
    _ = claim_as("ann", "x to b")
    expect nothing_to_claim() and plan_of("m") == "m to a"
  })
}

test "a plan that has just been spoiled isn't handed out" {
  with_server(() => {
    set_up_one_move()
    match each(0..4) {
      0 => unmark("old")
      1 => mark("a")
      2 => add_machine("x", 1, "a")
      else => expect operator().delete("/machines/m").status() == 204
    }

    expect client("ann").post("/claims", "").status() == 204
  })
}

test "a claim that finds no move leaves its key unused" {
  with_server(() => {
    ann = client("ann").with_header("idempotency-key", "a claim")
    expect ann.post("/claims", "").status() == 204
    set_up_one_move()
    claimed = ann.post("/claims", "")
    expect claimed.status() == 201 and ann.post("/claims", "").body == claimed.body
  })
}

test "when two agents claim at once, only one gets the move" {
  with_server(() => {
    set_up_one_move()
    statuses = simulate(only: [], () => {
      tasks.map(["ann", "bo"], agent => client(agent).post("/claims", "").status())
    })

    expect statuses.sorted() == [201, 204]
  })
}

test "when a claim and a new machine want the same host at once, only one gets it" {
  with_server(() => {
    add_hosts([("old", 8), ("a", 8)])
    add_machine("m", 4, "old", ["db"])
    mark("old")
    wait(1s)
    is_rival = each(true, false)
    statuses = simulate(only: [], () => {
      tasks.map_index(2, i => {
        if i == 0 { return client("ann").post("/claims", "").status() }
        (if is_rival {
          post_machine("x", 1, "a", ["db"])
        } else {
          post_machine("x", 5, "a")
        }).status()
      })
    })

    expect statuses == [201, 409] or statuses == [204, 201]
    expect used_on("a") == if statuses[0] == 201 { 4 } else if is_rival { 1 } else { 5 }
  })
}

test "an agent sees only its own moves, and an operator can't claim one" {
  with_server(() => {
    set_up_one_move()
    expect operator().post("/claims", "").status() == 403
    id = claim_as("ann", "m to a")
    for caller in [client("ann"), operator()] {
      expect caller.get("/moves").text_at("moves.0.id") == id
      expect caller.get("/moves/{id}").text_at("from") == "old"
    }

    expect client("bo").get("/moves").int_at("moves.size") == 0
    expect client("bo").get("/moves/{id}").status() == 403
    expect client("ann").get("/moves/nothing").status() == 404
  })
}

// ## Outcomes

test "a small machine is shifted, the large one follows, and the host is empty" {
  with_server(() => {
    set_up_shift()
    carry_out("x to b")
    id = claim_as("bo", "m to a")
    expect status_of("old") == "emptying" and host_of("m") == "old"
    expect post_outcome("bo", id, "completed").text_at("settled_by") == "bo"
    expect status_of("old") == "empty" and host_of("m") == "a" and host_of("x") == "b"
    expect ["old", "a", "b"].map(used_on) == [0, 8, 2] and nothing_to_claim()
  })
}

test "a later move doesn't take the room that's being made for an earlier one" {
  with_server(() => {
    add_hosts([("old", 9), ("a", 9), ("b", 4)])
    add_machine("m", 8, "old")
    add_machine("n", 1, "old")
    add_machine("x", 4, "a")
    mark("old")
    shift = claim_as("bo", "x to b")
    expect nothing_to_claim()
    give_outcome("bo", shift, "completed")
    _ = claim_as("ann", "m to a")
    _ = claim_as("bo", "n to a")
  })
}

test "a machine that arrives on a host that was marked meanwhile is moved on" {
  with_server(() => {
    set_up_one_move()
    id = claim_as("ann", "m to a")
    mark("a")
    expect status_of("a") == "emptying"
    give_outcome("ann", id, "completed")
    carry_out("m to b")
    expect status_of("a") == "empty"
  })
}

test "an outcome comes from the move's agent, and can be repeated but not changed" {
  with_server(() => {
    set_up_one_move()
    id = claim_as("ann", "m to a")
    expect post_outcome("bo", id, "failed").status() == 403
    expect is_conflict(post_outcome("olga", id, "failed"), "agent_not_silent")
    for _ in 0..2 { give_outcome("ann", id, "failed") }
    expect post_outcome("bo", id, "failed").status() == 403
    if each(false, true) {
      since = checkpoint()
      expect is_conflict(post_outcome("ann", id, "completed"), "already_settled")
      expect since.was_logged("its move has two outcomes")
      expect operator().delete("/disputes/{id}").status() == 204
    }

    expect host_of("m") == "old" and used_on("a") == 0
    wait(719h)
    expect operator().get("/moves/{id}").text_at("status") == "failed"
    wait(2h)
    expect post_outcome("ann", id, "completed").status() == 404
  })
}

test "whatever fails, retries claim one move and settle it once" {
  with_server(() => {
    set_up_shift()
    ann = client("ann").with_header("idempotency-key", "first claim")
    simulate(() => {
      reply = ann.post("/claims", "")
      if reply.end is :status(201) { _ = post_outcome("ann", reply.text_at("id"), "completed") }
      wait(1s)
    })

    give_outcome("ann", ann.post("/claims", "").text_at("id"), "completed")
    expect ["old", "a", "b"].map(used_on) == [8, 0, 2]
    carry_out("m to a")
  })
}

// ## Failures

test "a failed move is replanned to another host, until the machine runs out of tries" {
  with_server(() => {
    set_up_one_move()
    for described in ["m to a", "m to b", "m to a"] {
      carry_out(described, "failed")
      wait(1m)  // Ann is held back from her second failure on.
    }

    expect plan_of("m") == "too_many_failures" and nothing_to_claim()
    expect ["old", "a", "b"].map(used_on) == [8, 0, 0]

    expect operator().post("/machines/m/retry", "").text_at("status") == "planning"
    carry_out("m to b")
    machine = operator().get("/machines/m")
    expect machine.int_at("tries_left") == 3 and machine.int_at("failed_on.size") == 0
  })
}

test "room is made on another host before a failed destination is tried again" {
  with_server(() => {
    set_up_one_move()
    add_host("c", 4)
    add_machine("x", 4, "b")
    carry_out("m to a", "failed")
    expect plan_of("m") == "x to c, m to b"
  })
}

test "a failed move that's queued again keeps its plan when room comes, until its host is jammed" {
  with_server(() => {
    add_hosts([("old", 4096), ("a", 8192)])
    add_machine("m", 4096, "old")
    mark("old")
    carry_out("m to a", "failed")
    expect plan_of("m") == "m to a"
    add_host("b", 16384)
    expect plan_of("m") == "m to a"
    expect operator().post("/machines/m/retry", "").status() == 200
    expect plan_of("m") == "m to a"
    set_limit("a", 0)
    expect plan_of("m") == "m to b"
  })
}

test "when a shift fails, the move that waited for it is replanned too" {
  with_server(() => {
    add_hosts([("old", 8), ("a", 8), ("b", 8), ("c", 3)])
    add_machine("m", 8, "old")
    add_machine("x", 2, "a")
    add_machine("y", 3, "b")
    mark("old")
    carry_out("x to c", "failed")
    carry_out("x to b", "failed")
    expect plan_of("m") == "y to c, m to b"
  })
}

// ## Progress

test "a stalled move is canceled, keeps its room until its agent has stopped, and is replanned" {
  with_server(() => {
    set_up_one_move()
    id = claim_as("ann", "m to a")
    stall(id)
    expect used_on("old") == 8 and used_on("a") == 8 and nothing_to_claim()
    give_outcome("ann", id, "failed")
    carry_out("m to b")
  })
}

test "a move that's gaining isn't canceled for having more left than its machine's memory" {
  with_server(() => {
    set_up_one_move()
    id = claim_as("ann", "m to a")
    for remaining_mib in [50, 40, 30, 20, 10] {
      wait(30s)
      expect post_progress("ann", id, remaining_mib).text_at("status") == "copying"
    }
  })
}

test "a move that completes before its agent can stop it has still moved the machine" {
  with_server(() => {
    set_up_one_move()
    id = claim_as("ann", "m to a")
    stall(id)
    give_outcome("ann", id, "completed")
    expect host_of("m") == "a" and status_of("old") == "empty"
  })
}

test "no plan waits for a shift that has been canceled" {
  with_server(() => {
    set_up_shift()
    id = claim_as("ann", "x to b")
    add_host("c", 8)
    expect plan_of("m") == "m to a"
    stall(id)
    expect plan_of("m") == "m to c"
  })
}

test "progress comes from the move's agent, until it's settled" {
  with_server(() => {
    set_up_one_move()
    id = claim_as("ann", "m to a")
    for other in ["bo", "olga"] { expect post_progress(other, id, 1).status() == 403 }
    expect post_progress("ann", id, -1).status() == 400
    expect post_progress("ann", "nothing", 1).status() == 404
    expect post_progress("ann", id, 0).status() == 200
    expect operator().get("/hosts/old").int_at("machines.0.move.remaining_mib") == 0
    give_outcome("ann", id, "completed")
    expect is_conflict(post_progress("ann", id, 0), "already_settled")
  })
}

// ## Silence

fn status_of_move(id: Str) -> Text { operator().get("/moves/{id}").text_at("status") }

test "a silent agent's move keeps its room for months, until an operator gives the outcome" {
  with_server(() => {
    set_up_one_move()
    id = claim_as("ann", "m to a")
    wait(59s)
    expect status_of_move(id) == "copying"
    power_loss()
    start([])
    wait(3s)
    expect status_of_move(id) == "silent"
    wait(2400h)
    expect used_on("old") == 8 and used_on("a") == 8 and nothing_to_claim()
    expect post_outcome("bo", id, "failed").status() == 403

    (outcome, host) = each(("completed", "a"), ("failed", "old"))
    expect post_outcome("olga", id, outcome).text_at("settled_by") == "olga"
    expect host_of("m") == host and used_on("old") + used_on("a") == 8
    expect is_conflict(post_progress("ann", id, 1), "already_settled")
    give_outcome("ann", id, outcome)
  })
}

test "an agent that comes back carries on if it has gained ground, and stops if it hasn't" {
  with_server(() => {
    set_up_one_move()
    id = claim_as("ann", "m to a")
    wait(1h)
    expect post_progress("ann", id, 4).text_at("status") == "copying"
    expect is_conflict(post_outcome("olga", id, "failed"), "agent_not_silent")
    wait(1h)
    expect post_progress("ann", id, 4).text_at("status") == "canceling"
    wait(1h)
    expect status_of_move(id) == "silent"
    give_outcome("ann", id, "failed")
  })
}

test "a report that races the silence timer is never lost to it" {
  with_server(() => {
    set_up_one_move()
    id = claim_as("ann", "m to a")
    wait(1m + 1ms * each(-20, -2, -1, 0, 1))
    expect simulate(only: [], () => post_progress("ann", id, 4).text_at("status")) == "copying"
    wait(5s)
    expect is_conflict(post_outcome("olga", id, "failed"), "agent_not_silent")
  })
}

test "a clock that's set back neither ends a silence nor locks the agent out" {
  with_server(() => {
    set_up_one_move()
    id = claim_as("ann", "m to a")
    wait(2m)
    move_clock(-1h)
    wait(3s)
    expect operator().post("/machines/m/retry", "").text_at("move.status") == "silent"
    expect post_progress("ann", id, 4).text_at("status") == "copying"
    wait(62s)
    give_outcome("olga", id, "failed")
  })
}

test "a plan waits for a silent shift only once its agent is back" {
  with_server(() => {
    set_up_shift()
    id = claim_as("ann", "x to b")
    wait(1m)
    expect plan_of("m") == "no_way_to_make_room"
    expect post_progress("ann", id, 1).status() == 200
    expect plan_of("m") == "m to a"
  })
}

test "when a silent agent reports just as an operator settles, the later one is refused" {
  with_server(() => {
    set_up_one_move()
    id = claim_as("ann", "m to a")
    wait(61s)
    statuses = simulate(only: [], () => {
      tasks.map_index(2, i => {
        (if i == 0 {
          post_progress("ann", id, 4)
        } else {
          post_outcome("olga", id, "failed")
        }).status()
      })
    })

    expect statuses.sorted() == [200, 409]
    expect status_of_move(id) == if statuses[0] == 200 { "copying" } else { "failed" }
    expect used_on("a") == if statuses[0] == 200 { 8 } else { 0 }
  })
}

test "when an operator and a returning agent disagree, one outcome stands and is disputed" {
  with_server(() => {
    set_up_one_move()
    id = claim_as("ann", "m to a")
    wait(2m)
    statuses = simulate(only: [], () => {
      tasks.map([("ann", "completed"), ("olga", "failed")], ((caller, outcome)) => {
        post_outcome(caller, id, outcome).status()
      })
    })

    expect statuses.sorted() == [200, 409]
    expect host_of("m") == if statuses[0] == 200 { "a" } else { "old" }
    expect status_of(if statuses[0] == 200 { "old" } else { "a" }) == "disputed"
    expect used_on("old") + used_on("a") == 8
  })
}
