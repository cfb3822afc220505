import tasks
import server/scenarios { Reply, power_loss, start, wait }
import ./scene {
  add_host, add_hosts, add_machine, add_machines, carry_out, claim_as, client, give_outcome,
  is_conflict, mark, nothing_to_claim, operator, plan_of, post_host, post_outcome, set_limit,
  set_limits, stall, unmark, waits_of, with_server,
}

with scenarios

fn limits() -> Text { operator().get("/limits").body }

// A host's count of moves, and its limit if it's shown with one.
fn count_in(reply: Reply, at: Str = "") -> Text {
  moves = reply.int_at("{at}moves")
  if reply.contains("max_moves") { "{moves} of {reply.int_at("{at}max_moves")}" } else { "{moves}" }
}

fn count_on(host: Str) -> Text { count_in(operator().get("/hosts/{host}")) }

// ## Setting limits

test "both limits are replaced together, and survive a crash" {
  with_server(() => {
    expect limits() == `{"moves":0}`
    expect operator().put("/limits", `{"per_host":0,"total":100000}`).body
      == `{"per_host":0,"total":100000,"moves":0}`
    power_loss()
    start([])
    expect limits() == `{"per_host":0,"total":100000,"moves":0}`
    set_limits(`{"total":3}`)
    expect limits() == `{"total":3,"moves":0}`
    set_limits("\{}")
    expect limits() == `{"moves":0}`
  })
}

test "a host's own limit stands in for per_host, until it's cleared or the host is removed" {
  with_server(() => {
    expect count_in(post_host("a", 8)) == "0"
    set_limits(`{"per_host":2}`)
    expect count_in(operator().delete("/hosts/a/limit")) == "0 of 2"
    for limit in [0, 100_000] {
      expect count_in(operator().put("/hosts/a/limit", "\{\"max_moves\":{limit}}"))
        == "0 of {limit}"
    }

    expect count_in(operator().put("/hosts/a/emptying", "")) == "0 of 100000"
    for list in ["/hosts", "/emptying"] {
      expect count_in(operator().get(list), "hosts.0.") == "0 of 100000"
    }

    expect count_in(operator().delete("/hosts/a/limit")) == "0 of 2"
    set_limit("a", 5)
    expect operator().delete("/hosts/a").status() == 204
    expect count_in(post_host("a", 8)) == "0 of 2"
  })
}

test "a limit is a whole number up to 100,000, which an operator sets on a host that exists" {
  with_server(() => {
    add_host("a", 8)
    fields = [("/limits", "per_host"), ("/limits", "total"), ("/hosts/a/limit", "max_moves")]
    for (path, field) in fields {
      for bad in ["-1", "1.5", "100001", "null", `"1"`, "true"] {
        expect operator().put(path, "\{\"{field}\":{bad}}").status() == 400
      }

      expect client("ann").put(path, "\{\"{field}\":1}").status() == 403
    }

    expect operator().put("/hosts/a/limit", "\{}").status() == 400
    expect operator().put("/limits", `{"perhost":1}`).status() == 400
    expect client("ann").get("/limits").status() == 403
    expect client("ann").delete("/hosts/a/limit").status() == 403
    expect operator().put("/hosts/nope/limit", `{"max_moves":1}`).status() == 404
    expect operator().delete("/hosts/nope/limit").status() == 404
    expect limits() == `{"moves":0}` and count_on("a") == "0"
  })
}

// ## What counts

test "a move counts on both hosts and in the total until it's settled, even if it's canceled" {
  with_server(() => {
    add_hosts([("old", 8), ("a", 8)])
    add_machine("m", 8, "old")
    mark("old")
    id = claim_as("ann", "m to a")
    stall(id)
    expect ["old", "a"].map(count_on) == ["1", "1"] and limits() == `{"moves":1}`
    give_outcome("ann", id, each("completed", "failed"))
    expect ["old", "a"].map(count_on) == ["0", "0"] and limits() == `{"moves":0}`
  })
}

// ## Claims

fn is_at_total_limit() -> Bool {
  operator().get("/emptying").json_at("at_total_limit") == "true"
}

// The machines m1 to m5 have to go from old to a, two at a time. Returns the first two moves.
fn set_up_two_at_a_time() -> (Text, Text) {
  add_hosts([("old", 65536), ("a", 65536)])
  for m in 1..=5 { add_machine("m{m}", 8192, "old") }
  set_limits(`{"per_host":2}`)
  mark("old")
  (claim_as("ann", "m1 to a"), claim_as("ann", "m2 to a"))
}

fn expect_m3_held_up() {
  expect nothing_to_claim() and ["old", "a"].map(count_on) == ["2 of 2", "2 of 2"]
  expect operator().get("/machines/m3").text_at("status") == "queued"
  expect waits_of("m3") == `["a","old"] ["m1","m2"]`
}

test "a host's moves start only up to its limit, even after a restart or with 20 claims at once" {
  with_server(() => {
    (first, _) = set_up_two_at_a_time()
    expect_m3_held_up()
    power_loss()
    start([])
    expect_m3_held_up()

    give_outcome("ann", first, "completed")
    replies = simulate(only: [], () => {
      tasks.map_index(20, i => client(if i % 2 == 0 { "ann" } else { "bo" }).post("/claims", ""))
    })

    expect replies.count(reply => reply.status() == 204) == 19
    expect replies.any(reply => reply.status() == 201 and reply.text_at("machine") == "m3")
  })
}

test "a lower limit cancels nothing, and holds up new moves until the count is below it" {
  with_server(() => {
    (first, second) = set_up_two_at_a_time()
    give_outcome("ann", first, "completed")
    third = claim_as("ann", "m3 to a")
    set_limit("old", 1)
    expect nothing_to_claim() and count_on("old") == "2 of 1"
    for id in [second, third] {
      expect operator().get("/moves/{id}").text_at("status") == "copying"
    }

    give_outcome("ann", second, "completed")
    expect nothing_to_claim()
    give_outcome("ann", third, "completed")
    _ = claim_as("ann", "m4 to a")
    expect nothing_to_claim()
    expect count_in(operator().delete("/hosts/old/limit")) == "1 of 2"
    _ = claim_as("ann", "m5 to a")
  })
}

test "silent and canceled moves fill a limit on either host, or the total" {
  with_server(() => {
    (first, _) = set_up_two_at_a_time()
    stall(first)
    limited = each("old", "a", "total")
    set_limits(if limited == "total" { `{"total":2}` } else { `{"per_host":3}` })
    if limited != "total" { set_limit(limited, 2) }
    expect nothing_to_claim() and is_at_total_limit() == (limited == "total")
    give_outcome("ann", first, "completed")
    expect not is_at_total_limit()
    _ = claim_as("ann", "m3 to a")
  })
}

test "a host's own limit may be higher than per_host" {
  with_server(() => {
    _ = set_up_two_at_a_time()
    set_limit("old", 3)
    expect nothing_to_claim()
    set_limit("a", 3)
    _ = claim_as("ann", "m3 to a")
  })
}

test "held_back comes before a pause" {
  with_server(() => {
    (first, second) = set_up_two_at_a_time()
    for id in [first, second] { give_outcome("ann", id, "failed") }
    set_limits(each(`{"total":0}`, `{"per_host":0}`))
    expect nothing_to_claim() and is_conflict(client("ann").post("/claims", ""), "held_back")
  })
}

test "when a pause and claims come at once, no move starts after the pause" {
  with_server(() => {
    _ = set_up_two_at_a_time()
    set_limits("\{}")
    wait(1s)

    // The count of moves as the pause began, and two statuses.
    results = simulate(only: [], () => {
      tasks.map(["olga", "ann", "bo"], caller => {
        if caller != "olga" { return client(caller).post("/claims", "").status() }
        operator().put("/limits", `{"total":0}`).int_at("moves")
      })
    })

    expect results[0] == 2 + results[1..].count(status => status == 201)
    expect nothing_to_claim() and count_on("a") == "{results[0]}"
  })
}

// ## Which move is next

fn set_up_busy_host() {
  add_hosts([("x", 8192), ("y", 4096), ("a", 32768)])
  add_machines([("x1", 4096, "x"), ("x2", 4096, "x"), ("y1", 4096, "y")])
  set_limit("x", 1)
  for host in ["x", "y"] { mark(host) }
}

test "a step passes one that a limit holds up, if there's room for both" {
  with_server(() => {
    set_up_busy_host()
    for described in ["x1 to a", "y1 to a"] { _ = claim_as("ann", described) }
    expect nothing_to_claim() and waits_of("x2") == `["x"] ["x1"]`
  })
}

test "a step doesn't pass a paused one until there's room for both" {
  with_server(() => {
    add_hosts([("x", 4096), ("y", 4096), ("a", 8192), ("b", 2048)])
    add_machines([("x1", 4096, "x"), ("y1", 4096, "y"), ("s", 2048, "a")])
    set_limit("x", 0)
    for host in ["x", "y"] { mark(host) }
    shift = claim_as("ann", "s to b")
    expect ["a", "b"].map(count_on) == ["1", "1"] and nothing_to_claim()
    expect waits_of("y1") == `[] ["s"]`
    give_outcome("ann", shift, "completed")
    _ = claim_as("ann", "y1 to a")
    expect plan_of("x1") == "x1 to a" and operator().get("/machines/x1").int_at("tries_left") == 3
    expect waits_of("x1") == `["x"] []`
  })
}

test "a machine that's planned again keeps its host's priority" {
  with_server(() => {
    add_hosts([("x", 8192), ("y", 8192), ("a", 65536)])
    names = ["x1", "x2", "y1", "y2"]
    for name in names { add_machine(name, 4096, name[..1]) }
    set_limits(`{"total":0}`)
    for host in ["x", "y"] { mark(host) }
    for name in names { expect plan_of(name) == "{name} to a" }
    expect is_at_total_limit() and nothing_to_claim() and waits_of("x1") == "[] []"

    set_limits(`{"total":1}`)
    first = claim_as("ann", "x1 to a")
    expect nothing_to_claim() and post_outcome("ann", first, "failed").status() == 200
    for name in ["x2", "x1", "y1", "y2"] { carry_out("{name} to a") }
    expect not is_at_total_limit()
  })
}

test "a host that's marked afresh goes last, though its plans are kept" {
  with_server(() => {
    set_up_busy_host()
    wait(1s)
    unmark("x")
    mark("x")
    if each(true, false) { wait(1s) }
    expect client("ann").post("/claims", "").text_at("machine") == "y1"
  })
}

test "with no limits, a shift counts for the marked host that it makes room for" {
  with_server(() => {
    add_hosts([("y", 8), ("x", 1), ("b", 2), ("c", 1)])
    add_machines([("y1", 8, "y"), ("x1", 1, "x")])
    mark("y")
    expect plan_of("y1") == "no_host_large_enough"
    mark("x")
    expect plan_of("x1") == "x1 to c"

    add_host("a", 8)
    add_machine("s", 2, "a")
    carry_out("s to b")
    for described in ["y1 to a", "x1 to c"] { _ = claim_as("ann", described) }
  })
}

// ## What's shown

test "a plan that counts on a shift names the moves that a limit makes the shift wait for" {
  with_server(() => {
    add_hosts([("old", 8), ("z", 1), ("a", 8), ("b", 3)])
    add_machine("s", 2, "a", ["m", "n"])
    add_machine("z1", 1, "z")
    mark("z")
    _ = claim_as("ann", "z1 to b")
    set_limit("b", 1)

    for (name, memory) in [("m", 4), ("n", 3)] { add_machine(name, memory, "old", [name]) }
    mark("old")
    expect ["m", "n"].map(plan_of) == ["s to b, m to a", "n to a"] and nothing_to_claim()
    expect ["s", "m", "n"].map(waits_of) == [`["b"] ["z1"]`, `["b"] ["z1"]`, `[] ["z1"]`]
  })
}

test "a machine that waits behind another plan's jam shows nothing, until that shift starts" {
  with_server(() => {
    add_hosts([("x", 12), ("y", 2), ("a", 14), ("b", 6), ("c", 4)])
    add_machines([("x1", 12, "x"), ("y1", 2, "y"), ("s", 6, "a")])
    set_limit("b", 0)
    mark("x")
    wait(1s)
    mark("y")
    expect ["x1", "y1"].map(plan_of) == ["s to b, x1 to a", "y1 to a"]
    expect ["x1", "y1"].map(waits_of) == [`["b"] []`, "[] []"] and nothing_to_claim()

    expect operator().delete("/hosts/b/limit").status() == 200
    shift = claim_as("ann", "s to b")
    expect nothing_to_claim() and ["x1", "y1"].map(waits_of) == [`[] ["s"]`, `[] ["s"]`]
    give_outcome("ann", shift, "completed")
    for described in ["x1 to a", "y1 to a"] { _ = claim_as("ann", described) }
  })
}

test "limited_by has the first ten hosts by name" {
  with_server(() => {
    add_hosts([("old", 11), ("a", 11)])
    add_machine("m", 11, "old")
    for i in reverse 0..11 {
      add_host("h{i.zero_pad(2)}", 1)
      add_machine("s{i}", 1, "a")
    }

    set_limits(`{"per_host":0}`)
    mark("old")
    wait(1s)
    expect waits_of("m") == `["a","h00","h01","h02","h03","h04","h05","h06","h07","h08"] []`
  })
}
