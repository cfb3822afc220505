import time
import server/scenarios { anonymous, fill_in_path, served_routes, wait }
import ./scene {
  add_host, add_hosts, add_machine, add_machines, claim_as, client, mark, nothing_to_claim,
  operator, plan_of, post_outcome, post_progress, read_pages, with_server,
}

with scenarios

test "an operator sees what still blocks each marked host" {
  with_server(() => {
    add_hosts([("old", 32), ("a", 8), ("b", 4), ("done", 8)])
    add_machine("big", 8, "old")
    add_machine("huge", 20, "old")
    add_machine("x", 2, "a")
    mark("done")
    wait(1s)
    mark("old")
    _ = claim_as("ann", "x to b")

    report = operator().get("/emptying")
    expect report.int_at("hosts.size") == 2 and report.text_at("hosts.0.status") == "empty"
    expect report.text_at("hosts.1.machines.0.status") == "queued"
    expect report.json_at("hosts.1.machines.0.waiting_for") == `["x"]`
    expect report.text_at("hosts.1.machines.1.blocker.reason") == "no_host_large_enough"

    // The shift's agent goes silent, and the shift is then what's in the way.
    wait(2m)
    expect operator().get("/emptying").json_at("hosts.1.machines.0.blocker")
      == `{"reason":"no_way_to_make_room","most_free_mib":6,"rivals":[],"stuck":["x"]}`
    expect operator().get("/machines/x").text_at("move.status") == "silent"
  })
}

test "a blocker's rivals begin with the one on the only host that has room" {
  with_server(() => {
    for i in 0..10 {
      add_host("h{i}", 16384)
      add_machine("r{i}", 1024, "h{i}", ["g"])
      add_machine("big{i}", 15360, "h{i}")
    }

    add_hosts([("z", 8192), ("old", 4096)])
    add_machine("rz", 2048, "z", ["g"])
    add_machine("m", 4096, "old", ["g"])
    mark("old")
    expect plan_of("m") == "must_stay_apart"
    shown = operator().get("/machines/m")
    expect shown.int_at("blocker.most_free_mib") == 6144
    expect shown.json_at("blocker.rivals") == `["rz","r0","r1","r2","r3","r4","r5","r6","r7","r8"]`
    expect operator().delete("/machines/rz").status() == 204
    expect plan_of("m") == "m to z"
  })
}

test "a plan names only the moves that it has to wait for" {
  with_server(() => {
    add_hosts([("old", 8), ("a", 16), ("b", 4)])
    add_machines([("m", 8, "old"), ("x", 2, "a"), ("y", 8, "a")])
    mark("old")
    _ = claim_as("ann", "x to b")
    expect operator().get("/machines/m").json_at("waiting_for") == `["x"]`
    expect operator().delete("/machines/y").status() == 204
    expect operator().get("/machines/m").json_at("waiting_for") == "[]"
  })
}

test "a plan that's held up behind another names the move that both wait for" {
  with_server(() => {
    add_hosts([("old", 8), ("next", 1), ("a", 9), ("b", 4)])
    add_machines([("m", 8, "old"), ("n", 1, "next"), ("x", 4, "a")])
    mark("old")
    _ = claim_as("ann", "x to b")
    mark("next")
    expect plan_of("n") == "n to a" and nothing_to_claim()
    expect operator().get("/hosts/next").json_at("machines.0.waiting_for") == `["x"]`
  })
}

test "a plan names up to ten moves that it waits for" {
  with_server(() => {
    add_hosts([("old", 11), ("a", 11), ("b", 6), ("c", 5)])
    add_machine("m", 11, "old")
    for x in 0..11 { add_machine("x{x}", 1, "a") }
    mark("old")
    wait(1s)
    for _ in 0..11 { expect client("ann").post("/claims", "").status() == 201 }
    expect operator().get("/machines/m").int_at("waiting_for.size") == 10
  })
}

test "a settled move shows where it went, and when each thing happened" {
  with_server(() => {
    add_hosts([("old", 8), ("a", 8)])
    add_machine("m", 8, "old")
    mark("old")
    id = claim_as("ann", "m to a")
    for remaining_mib in [4, 5] {
      wait(20s)
      expect post_progress("ann", id, remaining_mib).status() == 200
    }

    wait(20s)
    move = post_outcome("ann", id, "completed")
    expect ["machine", "from", "to", "agent"].map(field => move.text_at(field))
      == ["m", "old", "a", "ann"]
    for (field, seconds_ago) in [
      ("claimed_at", 60),
      ("gained_at", 40),
      ("heard_at", 20),
      ("settled_at", 0),
    ] {
      at = time.parse(move.text_at(field)) else panic("it's a time")
      expect (Clock.now() - at).seconds() == seconds_ago
    }
  })
}

test "the pages of a list have each move or marked host once, oldest first" {
  with_server(() => {
    add_host("a", 8)
    hosts: List<Text> = ["z", "x", "y"]
    for (host, agent) in [("z", "ann"), ("x", "bo"), ("y", "ann")] {
      add_host(host, 1)
      add_machine("on-{host}", 1, host)
      mark(host)
      _ = claim_as(agent, "on-{host} to a")
    }

    expect read_pages(operator(), "/emptying", "hosts", "name") == hosts
    expect read_pages(operator(), "/moves", "moves", "from") == hosts
    expect read_pages(client("ann"), "/moves", "moves", "from") == ["z", "y"]
  })
}

// It asks the server for its routes, so it covers those that are added later.
test "every route needs a token, and all but an agent's own need an operator's" {
  for_agents = [
    "GET /moves",
    "GET /moves/:id",
    "POST /claims",
    "POST /moves/:id/progress",
    "POST /moves/:id/outcome",
  ]
  with_server(() => {
    add_host("a", 8)
    add_machine("a", 1, "a")
    routes = served_routes().filter(((_, pattern)) => pattern != "/healthz")
    expect routes.size > for_agents.size
    for (method, pattern) in routes {
      for path in fill_in_path(pattern, ["a"]) {
        for stranger in [anonymous(), client("stranger")] {
          expect stranger.call(method, path, "").status() == 401
        }

        is_refused = client("ann").call(method, path, "").status() == 403
        expect is_refused == not for_agents.has("{method} {pattern}")
      }
    }
  })
}
