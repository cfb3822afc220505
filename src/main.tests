import server/scenarios { anonymous, kill, start }
import ./scene { client, is_conflict, post_host }

with scenarios

fn with_server(scenario: fn()) { scenarios.run(main, settings: scene.tokens, scenario) }

test "a host survives a crash, and its name can't be used again" {
  with_server(() => {
    expect post_host("a", 16).status() == 201
    kill()
    start([])
    expect is_conflict(post_host("a", 32), "name_taken")
  })
}

test "a host needs a plain name and some memory" {
  with_server(() => {
    for name in ["", "A", "a/b", "..", "é"] { expect post_host(name, 16).status() == 400 }
    for memory in [-1, 0, (1 << 30) + 1] { expect post_host("a", memory).status() == 400 }
  })
}

test "only an operator adds a host" {
  with_server(() => {
    body = `{"name":"a","memory_mib":16}`
    expect anonymous().post("/hosts", body).status() == 401
    expect client("stranger").post("/hosts", body).status() == 401
    expect client("ann").post("/hosts", body).status() == 403
  })
}
