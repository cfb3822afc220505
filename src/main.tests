import tasks
import server/scenarios { anonymous, kill, start }
import ./scene {
  add_host, add_machine, client, host_of, is_conflict, operator, post_host, post_machine,
}

with scenarios

fn with_server(scenario: fn()) { scenarios.run(main, settings: scene.tokens, scenario) }

test "a host survives a crash, and its name can't be used again" {
  with_server(() => {
    expect post_host("a", 16).status() == 201
    kill()
    start([])
    expect is_conflict(post_host("a", 32), "name_taken")
  })
}

test "a host needs a plain name and some memory" {
  with_server(() => {
    for name in ["", "A", "a/b", "..", "é"] { expect post_host(name, 16).status() == 400 }
    for memory in [-1, 0, (1 << 30) + 1] { expect post_host("a", memory).status() == 400 }
  })
}

test "only an operator adds a host" {
  with_server(() => {
    body = `{"name":"a","memory_mib":16}`
    expect anonymous().post("/hosts", body).status() == 401
    expect client("stranger").post("/hosts", body).status() == 401
    expect client("ann").post("/hosts", body).status() == 403
  })
}

// ## Machines

test "a host takes machines until it's exactly full, and a removal gives room back" {
  with_server(() => {
    add_host("a", 16)
    add_machine("big", 12, "a")
    expect is_conflict(post_machine("small", 5, "a"), "no_room")
    expect is_conflict(post_machine("small", 4, "nowhere"), "no_such_host")
    expect is_conflict(post_machine("big", 4, "a"), "name_taken")
    add_machine("small", 4, "a")
    expect host_of("small") == "a"

    expect operator().delete("/machines/big").status() == 204
    expect operator().delete("/machines/big").status() == 404
    add_machine("other", 12, "a")
  })
}

test "machines with a group in common can't be added to one host" {
  with_server(() => {
    add_host("a", 16)
    add_host("b", 16)
    add_machine("db-1", 1, "a", ["db", "shop"])
    expect is_conflict(post_machine("db-2", 1, "a", ["blog", "db"]), "must_stay_apart")
    add_machine("db-2", 1, "b", ["blog", "db"])
    add_machine("web", 1, "a", ["blog"])
  })
}

test "when two machines want the last room, only one gets it" {
  with_server(() => {
    add_host("a", 16)
    statuses = simulate(only: [], () => {
      tasks.map_index(2, i => post_machine("m{i}", 9, "a").status())
    })

    expect statuses.sorted() == [201, 409]
  })
}
