import server/scenarios { Reply, power_loss, start }
import ./scene {
  add_host, add_machine, claim_as, client, mark, operator, post_host, post_outcome, set_limit,
  set_limits, stall, with_server,
}

with scenarios

fn limits() -> Text { operator().get("/limits").body }

// A host's count of moves, and its limit if it's shown with one.
fn count_in(reply: Reply, at: Str = "") -> Text {
  moves = reply.int_at("{at}moves")
  if reply.contains("max_moves") { "{moves} of {reply.int_at("{at}max_moves")}" } else { "{moves}" }
}

fn count_on(host: Str) -> Text { count_in(operator().get("/hosts/{host}")) }

// ## Setting limits

test "both limits are replaced together, and survive a crash" {
  with_server(() => {
    expect limits() == `{"moves":0}`
    expect operator().put("/limits", `{"per_host":0,"total":100000}`).body
      == `{"per_host":0,"total":100000,"moves":0}`
    power_loss()
    start([])
    expect limits() == `{"per_host":0,"total":100000,"moves":0}`
    set_limits(`{"total":3}`)
    expect limits() == `{"total":3,"moves":0}`
    set_limits("\{}")
    expect limits() == `{"moves":0}`
  })
}

test "a host's own limit stands in for per_host, until it's cleared or the host is removed" {
  with_server(() => {
    expect count_in(post_host("a", 8)) == "0"
    set_limits(`{"per_host":2}`)
    expect count_in(operator().delete("/hosts/a/limit")) == "0 of 2"
    for limit in [0, 100_000] {
      expect count_in(operator().put("/hosts/a/limit", "\{\"max_moves\":{limit}}"))
        == "0 of {limit}"
    }

    expect count_in(operator().put("/hosts/a/emptying", "")) == "0 of 100000"
    for list in ["/hosts", "/emptying"] {
      expect count_in(operator().get(list), "hosts.0.") == "0 of 100000"
    }

    expect count_in(operator().delete("/hosts/a/limit")) == "0 of 2"
    set_limit("a", 5)
    expect operator().delete("/hosts/a").status() == 204
    expect count_in(post_host("a", 8)) == "0 of 2"
  })
}

test "a limit is a whole number up to 100,000, which an operator sets on a host that exists" {
  with_server(() => {
    add_host("a", 8)
    fields = [("/limits", "per_host"), ("/limits", "total"), ("/hosts/a/limit", "max_moves")]
    for (path, field) in fields {
      for bad in ["-1", "1.5", "100001", "null", `"1"`, "true"] {
        expect operator().put(path, "\{\"{field}\":{bad}}").status() == 400
      }

      expect client("ann").put(path, "\{\"{field}\":1}").status() == 403
    }

    expect operator().put("/hosts/a/limit", "\{}").status() == 400
    expect operator().put("/limits", `{"perhost":1}`).status() == 400
    expect client("ann").get("/limits").status() == 403
    expect client("ann").delete("/hosts/a/limit").status() == 403
    expect operator().put("/hosts/nope/limit", `{"max_moves":1}`).status() == 404
    expect operator().delete("/hosts/nope/limit").status() == 404
    expect limits() == `{"moves":0}` and count_on("a") == "0"
  })
}

// ## What counts

test "a move counts on both hosts and in the total until it's settled, even if it's canceled" {
  with_server(() => {
    for name in ["old", "a"] { add_host(name, 8) }
    add_machine("m", 8, "old")
    mark("old")
    id = claim_as("ann", "m to a")
    stall(id)
    expect ["old", "a"].map(count_on) == ["1", "1"] and limits() == `{"moves":1}`
    expect post_outcome("ann", id, each("completed", "failed")).status() == 200
    expect ["old", "a"].map(count_on) == ["0", "0"] and limits() == `{"moves":0}`
  })
}
