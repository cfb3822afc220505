import server/scenarios { wait }
import ./scene { add_host, add_machine, claim_as, client, mark, operator, with_server }

with scenarios

test "an operator sees what still blocks each marked host" {
  with_server(() => {
    for (name, memory) in [("old", 32), ("a", 8), ("b", 4), ("done", 8)] { add_host(name, memory) }
    add_machine("big", 8, "old")
    add_machine("huge", 20, "old")
    add_machine("x", 2, "a")
    mark("done")
    wait(1s)
    mark("old")
    _ = claim_as("ann", "x to b")

    report = operator().get("/emptying")
    expect report.int_at("hosts.size") == 2 and report.text_at("hosts.0.status") == "empty"
    expect report.text_at("hosts.1.machines.0.status") == "queued"
    expect report.json_at("hosts.1.machines.0.waiting_for") == `["x"]`
    expect report.text_at("hosts.1.machines.1.blocker.reason") == "no_host_large_enough"

    // The shift's agent goes silent, and the shift is then what's in the way.
    wait(2m)
    expect operator().get("/emptying").json_at("hosts.1.machines.0.blocker")
      == `{"reason":"no_way_to_make_room","most_free_mib":6,"rivals":[],"stuck":["x"]}`
    expect operator().get("/machines/x").text_at("move.status") == "silent"
  })
}

test "an agent can't use an operator's routes" {
  with_server(() => {
    add_host("a", 8)
    add_machine("m", 1, "a")
    for route in [
      "GET /emptying",
      "GET /hosts",
      "GET /hosts/a",
      "DELETE /hosts/a",
      "PUT /hosts/a/emptying",
      "DELETE /hosts/a/emptying",
      "GET /machines/m",
      "POST /machines",
      "DELETE /machines/m",
      "POST /machines/m/retry",
    ] {
      words = route.words().list()
      expect client("ann").call(words[0], words[1], "").status() == 403
    }
  })
}
