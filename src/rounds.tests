import server/saved_state
import server/scenarios { kill, move_clock, start, wait }
import ./board { Step }
import ./scene {
  add_host, add_hosts, add_machine, add_machines, carry_out, claim_as, mark, operator, plan_of,
  unmark, with_server,
}
import ./serverless { Fleet }

with scenarios

test "a marked host's machines are planned largest first, and the plans survive a crash" {
  with_server(() => {
    add_hosts([("old", 16), ("a", 8), ("b", 9)])
    add_machines([("m1", 4, "old"), ("m2", 5, "old"), ("m3", 7, "old")])
    mark("old")
    expect operator().get("/machines/m1").text_at("status") == "planning"
    expect ["m1", "m2", "m3"].map(plan_of) == ["m1 to b", "m2 to b", "m3 to a"]
    kill()
    start([])
    expect operator().get("/hosts/old").text_at("machines.2.steps.0.to") == "a"
    unmark("old")
    expect plan_of("m1") == "staying"
  })
}

test "a blocked machine is planned once there's a way, even if the server was down" {
  with_server(() => {
    add_host("old", 16)
    add_machine("m", 8, "old")
    mark("old")
    expect plan_of("m") == "no_host_large_enough"
    add_host("a", 8)
    add_machine("x", 2, "a")
    expect plan_of("m") == "not_enough_memory"
    add_host("b", 2)
    kill()
    start([])
    expect plan_of("m") == "x to b, m to a"
    expect operator().delete("/machines/x").status() == 204
    expect plan_of("m") == "m to a"
  })
}

test "planning goes on after the clock is set back just before a round" {
  with_server(() => {
    add_host("old", 8)
    add_machine("m", 8, "old")
    mark("old")
    move_clock(-1h)
    wait(3s)
    add_host("a", 8)
    expect plan_of("m") == "m to a"
  })
}

test "a blocker is forgotten when its host is unmarked" {
  with_server(() => {
    add_host("old", 8)
    add_machine("m", 8, "old")
    mark("old")
    expect plan_of("m") == "no_host_large_enough"
    unmark("old")
    add_host("a", 8)
    expect plan_of("m") == "staying"
    mark("old")
    expect operator().get("/machines/m").text_at("status") == "planning"
  })
}

test "a plan is replaced when its destination is filled, marked or removed" {
  with_server(() => {
    add_hosts([("old", 8), ("a", 8), ("b", 9), ("c", 10), ("d", 11)])
    add_machine("m", 8, "old")
    mark("old")
    expect plan_of("m") == "m to a"
    add_machine("x", 1, "a")
    expect plan_of("m") == "m to b"
    mark("b")
    expect plan_of("m") == "m to c"
    expect operator().delete("/hosts/c").status() == 204
    expect plan_of("m") == "m to d"
    unmark("b")
    expect plan_of("m") == "m to d"
  })
}

test "the host that was marked first gets scarce room" {
  with_server(() => {
    add_hosts([("first", 8), ("also", 8)])
    add_machine("small", 4, "first")
    add_machine("big", 8, "also")
    mark("first")
    wait(1s)
    mark("also")
    wait(1s)
    mark("first")  // A repeat keeps its place.
    wait(1s)
    add_host("a", 8)
    expect plan_of("small") == "small to a" and plan_of("big") == "not_enough_memory"
  })
}

test "when the first host's planned room is taken, a later host keeps its own" {
  with_server(() => {
    add_hosts([("x", 4096), ("y", 4096), ("a", 4096), ("b", 4096)])
    add_machines([("x1", 4096, "x"), ("y1", 4096, "y")])
    for host in ["x", "y"] { mark(host) }
    expect ["x1", "y1"].map(plan_of) == ["x1 to a", "y1 to b"]
    add_machine("n", 4096, "a")
    expect ["x1", "y1"].map(plan_of) == ["not_enough_memory", "y1 to b"]
    expect operator().delete("/machines/n").status() == 204
    expect plan_of("x1") == "x1 to a"
    _ = claim_as("ann", "x1 to a")
  })
}

test "a host's machines are packed another way if the tightest fits leave one behind" {
  with_server(() => {
    add_hosts([("old", 9), ("a", 4), ("b", 5)])
    add_machines([("m", 3, "old"), ("n", 2, "old"), ("o", 2, "old"), ("p", 2, "old")])
    mark("old")
    expect ["m", "n", "o", "p"].map(plan_of) == ["m to b", "n to a", "o to a", "p to b"]
  })
}

test "the others are packed another way even if one machine can't go anywhere" {
  with_server(() => {
    add_hosts([("old", 29), ("a", 4), ("b", 5)])
    add_machines([
      ("giant", 20, "old"),
      ("m", 3, "old"),
      ("n", 2, "old"),
      ("o", 2, "old"),
      ("p", 2, "old"),
    ])
    mark("old")
    expect plan_of("giant") == "no_host_large_enough"
    expect ["m", "n", "o", "p"].map(plan_of) == ["m to b", "n to a", "o to a", "p to b"]
  })
}

test "a machine leaves the one host that another may go to" {
  with_server(() => {
    add_hosts([("old", 16), ("a", 8), ("b", 9)])
    add_machine("m", 8, "old")
    add_machine("n", 8, "old", ["db"])
    add_machine("x", 1, "b", ["db"])
    mark("old")
    expect ["m", "n"].map(plan_of) == ["m to b", "n to a"]
  })
}

test "if no packing empties the host, the machines that can leave still do" {
  with_server(() => {
    add_hosts([("old", 9), ("a", 5), ("b", 4)])
    for name in ["m", "n", "o"] { add_machine(name, 3, "old") }
    mark("old")
    expect ["m", "n", "o"].map(plan_of) == ["m to b", "n to a", "no_way_to_make_room"]
  })
}

test "a machine that's to be shifted is shown as queued, while the shift is wanted" {
  with_server(() => {
    add_hosts([("old", 8), ("a", 8), ("b", 4)])
    add_machine("m", 8, "old")
    add_machine("x", 2, "a")
    mark("old")
    expect plan_of("x") == "x to b" and plan_of("m") == "x to b, m to a"
    expect operator().get("/machines/x").text_at("makes_room_for") == "m"
    expect not operator().get("/machines/m").contains("makes_room_for")
    unmark("old")
    expect operator().get("/machines/x").text_at("status") == "staying"
  })
}

test "a blocker counts the plans that were made after it" {
  with_server(() => {
    add_hosts([("old", 12), ("a", 8), ("b", 8)])
    add_machines([("m", 6, "old"), ("n", 4, "old"), ("x", 4, "a"), ("y", 5, "b")])
    mark("old")
    expect ["m", "n"].map(plan_of) == ["not_enough_memory", "n to a"]
    expect operator().get("/machines/m").int_at("blocker.most_free_mib") == 3
  })
}

test "when a move no longer needs its shift, a plan that counted on the shift is made again" {
  with_server(() => {
    add_hosts([("old", 8), ("a", 16), ("b", 6), ("c", 3)])
    add_machines([("m", 8, "old"), ("x", 5, "a"), ("z", 7, "a"), ("y", 3, "b")])
    mark("old")
    _ = claim_as("ann", "y to c")
    expect operator().delete("/machines/z").status() == 204
    add_host("next", 8)
    add_machine("n", 8, "next")
    mark("next")
    expect ["m", "n"].map(plan_of) == ["x to b, m to a", "n to a"]

    _ = claim_as("bo", "m to a")
    expect plan_of("n") == "x to b, n to a"
  })
}

test "a packing repeats a failed move only if no other packing works" {
  (machine, host, expected) =
    each(("n", "a", "m to b, n to b, o to a, p to a"), ("m", "b", "m to b, n to a, o to a, p to b"))

  with_server(() => {
    hosts = Map.of_pairs([("a", 4), ("b", 5)])
    machines = Map.of_pairs([("m", 3), ("n", 2), ("o", 2), ("p", 2)])
    add_host("old", 9)
    add_host(host, hosts[host])
    add_machine(machine, machines[machine], "old")
    mark("old")
    carry_out("{machine} to {host}", "failed")

    unmark("old")
    for name, memory in hosts {
      if name != host { add_host(name, memory) }
    }

    for name, memory in machines {
      if name != machine { add_machine(name, memory, "old") }
    }

    wait(1s)
    mark("old")
    expect ["m", "n", "o", "p"].map(plan_of).join(", ") == expected
  })
}

// ## Rounds

test "a round that can't search for every machine is followed by one that starts with the rest" {
  count = max_round_machines + 1
  var fleet = Fleet {}, tx = saved_state.fake_tx("", Moment.epoch())
  fleet.add_marked("old", count, 1)
  plan_round(edit fleet.state, edit tx, only_row)
  expect fleet.state.blocked.size() == count - 1 and fleet.is_round_due()

  is_busy = each(false, true)
  if is_busy { fleet.changed() }
  plan_round(edit fleet.state, edit tx, only_row)
  expect fleet.state.blocked.size() == count and fleet.is_round_due() == is_busy
}

test "plans that wait for a jam don't keep moving into the room that each other's shifts make" {
  var fleet = Fleet {}
  fleet.add_host("old", 12)
  fleet.add_host("jammed", 25, own_limit: 0)
  fleet.add_machine("rival", 1, "jammed", ["0", "1", "2"])
  for i in 0..3 {
    fleet.add_host("a{i}", 8)
    fleet.add_machine("s{i}", 8, "a{i}")
    fleet.add_machine("m{i}", 4, "old", ["{i}"])
  }

  fleet.mark("old")
  for i in 0..3 {
    steps = [Step { machine: "s{i}", to: "jammed" }, Step { machine: "m{i}", to: "a{i}" }]
    fleet.state.enqueue(Plan { machine: "m{i}", steps })
  }

  for _ in 0..3 { _ = fleet.round() }
  expect not fleet.is_round_due() and fleet.state.plans.size() == 3
}
