import server/scenarios { wait }
import ./scene {
  add_host, add_hosts, add_machine, add_machines, carry_out, claim_as, client, mark,
  nothing_to_claim, operator, plan_of, post_progress, set_limit, set_limits, stall, waits_of,
  with_server,
}

with scenarios

// ## New plans

test "a machine goes to a jammed host only if no other way is found, even one with a shift" {
  with_server(() => {
    add_hosts([("old", 16), ("jammed", 8), ("a", 9), ("b", 2)])
    add_machines([("m", 8, "old"), ("n", 8, "old"), ("s", 2, "a")])
    set_limit("jammed", 0)
    mark("old")
    expect ["m", "n"].map(plan_of) == ["s to b, m to a", "n to jammed"]
    for described in ["s to b", "m to a"] { carry_out(described) }
    expect nothing_to_claim() and waits_of("n") == `["jammed"] []`
    set_limit("jammed", 1)
    carry_out("n to jammed")
  })
}

test "a host's machines are packed another way if that keeps them all clear of a jam" {
  with_server(() => {
    add_hosts([("old", 9), ("a", 4), ("b", 5), ("jammed", 2)])
    add_machines([("m", 3, "old"), ("n", 2, "old"), ("o", 2, "old"), ("p", 2, "old")])
    set_limit("jammed", 0)
    mark("old")
    expect ["m", "n", "o", "p"].map(plan_of) == ["m to b", "n to a", "o to a", "p to b"]
  })
}

test "a machine doesn't keep clear of a jam by leaving another on its host blocked" {
  with_server(() => {
    add_hosts([("old", 7), ("a", 4), ("jammed", 9)])
    add_machine("m", 4, "old")
    add_machine("n", 3, "old", ["db"])
    add_machine("rival", 5, "jammed", ["db"])
    set_limit("jammed", 0)
    mark("old")
    expect ["m", "n"].map(plan_of) == ["m to jammed", "n to a"]
  })
}

test "a failed move is repeated sooner than wait for a jammed host" {
  with_server(() => {
    add_hosts([("old", 8), ("a", 8), ("jammed", 9)])
    add_machine("m", 8, "old")
    set_limit("jammed", 0)
    mark("old")
    carry_out("m to a", "failed")
    expect plan_of("m") == "m to a"
  })
}

test "a busy host, a jam on the marked host and a pause of the whole fleet change no new plan" {
  with_server(() => {
    add_hosts([("first", 1), ("old", 8), ("a", 9), ("b", 10)])
    add_machines([("f", 1, "first"), ("m", 8, "old")])
    mark("first")
    _ = claim_as("ann", "f to a")
    match each(0..4) {
      0 => set_limit("a", 1)
      1 => set_limit("old", 0)
      2 => set_limits(`{"total":0}`)
      else => set_limits(`{"per_host":0}`)
    }

    mark("old")
    expect plan_of("m") == "m to a" and nothing_to_claim()
  })
}

// ## Plans that are queued

// Ann is moving m1 to a, which takes one move at a time, and m2 waits. Returns the move's id.
fn set_up_busy_destination(others: [(Str, Int)]) -> Text {
  add_hosts([("old", 8192), ("a", 8192)])
  add_hosts(others)
  add_machines([("m1", 4096, "old"), ("m2", 4096, "old")])
  set_limit("a", 1)
  mark("old")
  id = claim_as("ann", "m1 to a")
  expect plan_of("m2") == "m2 to a" and nothing_to_claim()
  id
}

test "a queued machine goes elsewhere once a silent or canceled move fills its destination" {
  with_server(() => {
    id = set_up_busy_destination([("b", 16384)])
    if each(true, false) { wait(1m) } else { stall(id) }
    expect plan_of("m2") == "m2 to b"
    _ = claim_as("bo", "m2 to b")
    expect operator().get("/hosts/a").int_at("moves") == 1
  })
}

test "a machine with no way around a jam stays queued, and takes one that opens" {
  with_server(() => {
    _ = set_up_busy_destination([])
    wait(24h)
    expect plan_of("m2") == "m2 to a" and waits_of("m2") == `["a"] ["m1"]` and nothing_to_claim()
    add_host("b", 16384)
    expect plan_of("m2") == "m2 to b"
  })
}

test "a jam ends when its agent comes back" {
  with_server(() => {
    id = set_up_busy_destination([])
    wait(1h)
    expect post_progress("ann", id, 1).status() == 200
    add_host("b", 16384)
    expect plan_of("m2") == "m2 to a"
  })
}

test "a way around a jam may use the room that the old plan's shift was to take" {
  with_server(() => {
    add_hosts([("old", 8192), ("a", 8192), ("c", 8192), ("b", 4096)])
    add_machines([("big", 8192, "old"), ("s1", 2048, "a"), ("s2", 4096, "c")])
    mark("old")
    expect plan_of("big") == "s1 to b, big to a"
    set_limit("a", 0)
    expect plan_of("big") == "s2 to b, big to c" and plan_of("s1") == "staying"
    add_machine("new", 1024, "a")
  })
}

test "a jam on the marked host, or a pause, changes no queued plan" {
  with_server(() => {
    add_hosts([("old", 8), ("a", 8), ("b", 2)])
    add_machines([("m", 8, "old"), ("s", 2, "a")])
    mark("old")
    expect plan_of("m") == "s to b, m to a"
    add_host("c", 8)
    match each(0..3) {
      0 => set_limit("old", 0)
      1 => set_limits(`{"total":0}`)
      else => set_limits(`{"per_host":0}`)
    }

    expect plan_of("m") == "s to b, m to a"
  })
}

test "a plan with no way around a jam keeps its place and its room" {
  with_server(() => {
    add_hosts([("old", 12), ("a", 8), ("b", 2), ("c", 4), ("next", 2)])
    add_machines([("m", 8, "old"), ("n", 4, "old"), ("s", 2, "a"), ("late", 2, "next")])
    mark("old")
    expect ["m", "n"].map(plan_of) == ["s to b, m to a", "n to c"]
    set_limit("a", 0)
    mark("next")
    expect ["m", "n", "late"].map(plan_of) == ["s to b, m to a", "n to c", "not_enough_memory"]
    set_limit("a", 1)
    for described in ["s to b", "m to a", "n to c"] { carry_out(described) }
  })
}

test "queued machines are packed together around a jam" {
  with_server(() => {
    add_hosts([("old", 9), ("jammed", 9)])
    add_machines([("m", 3, "old"), ("n", 2, "old"), ("o", 2, "old"), ("p", 2, "old")])
    mark("old")
    expect plan_of("p") == "p to jammed"
    add_hosts([("a", 4), ("b", 5)])
    set_limit("jammed", 0)
    expect ["m", "n", "o", "p"].map(plan_of) == ["m to b", "n to a", "o to a", "p to b"]
  })
}

// The machines m and n both go to a, once their rival s has gone to b.
fn set_up_shared_shift() {
  add_hosts([("old", 9), ("a", 16), ("b", 2)])
  add_machine("s", 2, "a", ["m", "n"])
  for (name, memory) in [("m", 5), ("n", 4)] { add_machine(name, memory, "old", [name]) }
  mark("old")
  expect ["m", "n"].map(plan_of) == ["s to b, m to a", "n to a"]
  add_host("c", 5)
}

test "when a plan goes around a jam, one that counted on its shift takes the shift over" {
  with_server(() => {
    set_up_shared_shift()
    set_limit("b", 0)
    expect ["m", "n"].map(plan_of) == ["m to c", "s to b, n to a"]
  })
}

test "a plan doesn't go around a jam if that would leave another machine blocked" {
  with_server(() => {
    set_up_shared_shift()
    add_machine("t", 2, "c")
    set_limit("a", 0)
    expect ["m", "n"].map(plan_of) == ["s to b, m to a", "n to a"]
  })
}

// ## Machines that are blocked, and those that wait on a jam

test "a later host's machine that waits on a jam doesn't take the spare from a blocked one" {
  with_server(() => {
    add_hosts([("x", 8192), ("y", 4096), ("a", 4096)])
    add_machines([("x1", 8192, "x"), ("y1", 4096, "y")])
    for host in ["x", "y"] { mark(host) }
    expect ["x1", "y1"].map(plan_of) == ["no_host_large_enough", "y1 to a"]
    if each(true, false) { add_host("useless", 1) }
    set_limit("a", 0)
    wait(1s)
    add_host("spare", 8192)
    expect ["x1", "y1"].map(plan_of) == ["x1 to spare", "y1 to a"]
    _ = claim_as("ann", "x1 to spare")
  })
}

test "an earlier host's machine that waits on a jam gets the spare, and leaves its room" {
  with_server(() => {
    add_hosts([("x", 4096), ("y", 4096), ("a", 4096)])
    add_machines([("x1", 4096, "x"), ("y1", 4096, "y")])
    for host in ["x", "y"] { mark(host) }
    expect ["x1", "y1"].map(plan_of) == ["x1 to a", "not_enough_memory"]
    set_limit("a", 0)
    wait(1s)
    add_host("spare", 4096)
    expect ["x1", "y1"].map(plan_of) == ["x1 to spare", "y1 to a"]
  })
}

test "a machine doesn't pass its jammed shift into new room that an earlier host's can have" {
  with_server(() => {
    add_hosts([("x", 8), ("y", 4), ("a", 12), ("b", 2)])
    add_machines([("x1", 8, "x"), ("y1", 4, "y"), ("s", 2, "a"), ("z", 8, "a")])
    for host in ["x", "y"] { mark(host) }
    set_limit("b", 0)
    expect ["x1", "y1"].map(plan_of) == ["not_enough_memory", "s to b, y1 to a"]
    expect operator().delete("/machines/z").status() == 204
    if each(false, true) { expect client("ann").post("/claims", "").status() == 204 }
    carry_out("x1 to a")
    expect plan_of("y1") == "s to b, y1 to a" and nothing_to_claim()
    set_limit("b", 1)
    for described in ["s to b", "y1 to a"] { carry_out(described) }
  })
}

test "a later host's step doesn't pass such a machine while planning catches up" {
  with_server(() => {
    add_hosts([("x", 4), ("y", 4), ("a", 11), ("b", 26)])
    add_machine("x1", 4, "x", ["g"])
    add_machine("y1", 4, "y", ["h"])
    add_machine("s", 6, "a")
    add_machine("z", 3, "a", ["z"])
    add_machine("rival", 20, "b", ["g", "h", "z"])
    for host in ["x", "y"] { mark(host) }
    set_limit("b", 0)
    expect ["x1", "y1"].map(plan_of) == ["s to b, x1 to a", "y1 to a"]
    expect operator().delete("/machines/z").status() == 204
    expect client("ann").post("/claims", "").status() == 204
    _ = claim_as("ann", "x1 to a")
  })
}
