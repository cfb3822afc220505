// Hosts take their turns in the order that they were marked.
import random
import server/scenarios { kill, move_clock, start, wait }
import ./scene {
  add_host, add_machine, claim_as, mark, nothing_to_claim, operator, plan_of, read_pages, unmark,
  with_server,
}

with scenarios

fn marked_hosts(page_size: Int = 50) -> List<Text> {
  read_pages(operator(), "/emptying", "hosts", "name", page_size)
}

fn add_full_host(name: Str) {
  add_host(name, 4096)
  add_machine("on-{name}", 4096, name)
}

test "hosts that are marked one straight after another keep that order" {
  with_server(() => {
    names = List.filled_by(400, i => "z{(399 - i).zero_pad(3)}")
    for name in names { add_full_host(name) }
    add_host("spare", 4096)

    // The store's time stands still through a small step back, so these share a millisecond.
    move_clock(-30s)
    for name in names { mark(name) }
    move_clock(30s)
    expect marked_hosts() == names
    kill()
    start([])
    expect marked_hosts() == names and plan_of("on-z399") == "on-z399 to spare"
    for name in names[1..] {
      expect operator().get("/machines/on-{name}").text_at("status") == "blocked"
    }

    mark("z399")
    unmark("z398")
    mark("z398")
    expect marked_hosts() == names[..1] + names[2..] + names[1..2]
  })
}

test "a host that's marked after the clock is set back goes last" {
  with_server(() => {
    for name in ["x", "y"] { add_full_host(name) }
    mark("x")
    wait(10s)
    move_clock(-5m)
    mark("y")
    expect plan_of("on-y") == "no_host_large_enough"
    add_host("spare", 4096)
    expect marked_hosts() == ["x", "y"]
    expect ["on-x", "on-y"].map(plan_of) == ["on-x to spare", "not_enough_memory"]
  })
}

test "a host that's removed, added again and marked goes last" {
  with_server(() => {
    add_host("x", 4096)
    add_full_host("y")
    for host in ["x", "y"] { mark(host) }
    wait(1s)
    expect operator().delete("/hosts/x").status() == 204
    add_full_host("x")
    mark("x")
    wait(1s)
    add_host("spare", 4096)
    expect marked_hosts() == ["y", "x"]
    expect ["on-y", "on-x"].map(plan_of) == ["on-y to spare", "not_enough_memory"]
  })
}

test "the list, scarce room and claims follow the marks, whatever the clock does" (seed: u32) {
  with_server(() => {
    var rng = random.new(seed), order = List<Text>()
    for host in 0..4 { add_full_host("h{host}") }
    for _ in 0..20 {
      host = "h{rng.below(4)}"
      match rng.below(10) {
        0..=4 => {
          mark(host)
          order.push_unique(host)
        }
        5..=6 => {
          unmark(host)
          order.retain(other => other != host)
        }
        7..=8 => move_clock(1s * (rng.below(200) - 120))
        else => {
          kill()
          start([])
        }
      }

      expect marked_hosts(page_size: 1) == order
    }

    // No machine is new to the planner by now, and the store's time has stopped standing still.
    add_host("useless", 1)
    wait(2m)
    add_host("spare", 8192)
    for host in order.first_items(2) { _ = claim_as("ann", "on-{host} to spare") }
    expect nothing_to_claim()
  })
}
