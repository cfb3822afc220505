import tasks
import server/scenarios { anonymous, kill, start, start_command }
import ./scene {
  add_host, add_hosts, add_machine, client, host_of, is_conflict, mark, operator, post_host,
  post_machine, status_of, unmark, with_server,
}

with scenarios

test "a host survives a crash, and its name can't be used again" {
  with_server(() => {
    expect post_host("a", 16).status() == 201
    kill()
    start([])
    expect is_conflict(post_host("a", 32), "name_taken")
  })
}

test "a host needs a plain name and some memory" {
  with_server(() => {
    for name in ["", "A", "a/b", "..", "é"] { expect post_host(name, 16).status() == 400 }
    expect [100, 101].map(size => post_host("x".repeat(size), 16).status()) == [201, 400]
    for memory in [-1, 0, (1 << 30) + 1] { expect post_host("a", memory).status() == 400 }
  })
}

test "only an operator adds a host" {
  with_server(() => {
    body = `{"name":"a","memory_mib":16}`
    expect anonymous().post("/hosts", body).status() == 401
    expect client("stranger").post("/hosts", body).status() == 401
    expect client("ann").post("/hosts", body).status() == 403
  })
}

// ## Machines

test "a host takes machines until it's exactly full, and a removal gives room back" {
  with_server(() => {
    add_host("a", 16)
    add_machine("big", 12, "a")
    expect is_conflict(post_machine("small", 5, "a"), "no_room")
    expect is_conflict(post_machine("small", 4, "nowhere"), "no_such_host")
    expect is_conflict(post_machine("big", 4, "a"), "name_taken")
    add_machine("small", 4, "a")
    expect host_of("small") == "a"

    expect operator().delete("/machines/big").status() == 204
    expect operator().delete("/machines/big").status() == 404
    add_machine("other", 12, "a")
  })
}

test "machines with a group in common can't be added to one host" {
  with_server(() => {
    add_host("a", 16)
    add_host("b", 16)
    add_machine("db-1", 1, "a", ["db", "shop"])
    expect is_conflict(post_machine("db-2", 1, "a", ["blog", "db"]), "must_stay_apart")
    add_machine("db-2", 1, "b", ["blog", "db"])
    add_machine("web", 1, "a", ["blog", "blog"])
    expect post_machine("joiner", 1, "a", List.filled_by(9, i => "g{i}")).status() == 400
  })
}

test "when two machines want the last room, only one gets it" {
  with_server(() => {
    add_host("a", 16)
    statuses = simulate(only: [], () => {
      tasks.map_index(2, i => post_machine("m{i}", 9, "a").status())
    })

    expect statuses.sorted() == [201, 409]
  })
}

// ## Marking hosts

test "a marked host takes no machines until it's back in service" {
  with_server(() => {
    add_host("a", 16)
    add_machine("m", 4, "a")
    expect status_of("a") == "in_service"
    mark("a")
    expect status_of("a") == "emptying"
    expect operator().delete("/machines/m").status() == 204
    expect status_of("a") == "empty"
    expect is_conflict(post_machine("m", 4, "a"), "host_marked")
    unmark("a")
    add_machine("m", 4, "a")
    expect operator().put("/hosts/nowhere/emptying", "").status() == 404
  })
}

test "only a host with no machines can be removed" {
  with_server(() => {
    add_hosts([("a", 16), ("b", 16), ("c", 16)])
    add_machine("m", 1, "a")
    expect is_conflict(operator().delete("/hosts/a"), "host_not_empty")
    expect operator().delete("/hosts/b").status() == 204

    first = operator().get("/hosts?limit=1")
    expect first.text_at("hosts.0.name") == "a" and first.int_at("hosts.0.used_mib") == 1
    rest = operator().get("/hosts?from={first.text_at("next")}")
    expect rest.int_at("hosts.size") == 1 and rest.text_at("hosts.0.name") == "c"
  })
}

// ## Pages and health

test "a page has fifty items unless it's given a limit, and a bad cursor gives the first" {
  with_server(() => {
    names = List.filled_by(51, i => "h{i.zero_pad(2)}")
    for name in names { add_host(name, 8) }
    first = operator().get("/hosts")
    expect first.int_at("hosts.size") == 50
    for at in 0..50 { expect first.text_at("hosts.{at}.name") == names[at] }
    expect operator().get("/hosts?from=zzz").body == first.body

    rest = operator().get("/hosts?from={first.text_at("next")}")
    expect rest.int_at("hosts.size") == 1 and rest.text_at("hosts.0.name") == "h50"
    expect not rest.contains(`"next"`)
    expect [200, 0, 201].map(n => operator().get("/hosts?limit={n}").status()) == [200, 400, 400]
  })
}

test "the health check needs no token" {
  with_server(() => { expect anonymous().get("/healthz").status() == 200 })
}

// ## Settings

test "the server won't start if an agent could be taken for an operator" {
  agents = each("olga:a-token-of-the-agent", "ann:a-token-of-the-operator")
  tokens = ["OPERATOR_TOKENS=olga:a-token-of-the-operator", "AGENT_TOKENS=" + agents]
  scenarios.run(main, autostart: false, settings: tokens, () => {
    expect start_command("").wait_for_exit(5s) == 2
  })
}
