import server/scenarios
import ./scene {
  add_host, add_machine, carry_out, claim_as, mark, nothing_to_claim, plan_of, set_limit,
  set_limits, waits_of, with_server,
}

with scenarios

fn add_hosts(hosts: [(Str, Int)]) {
  for (name, memory) in hosts { add_host(name, memory) }
}

fn add_machines(machines: [(Str, Int, Str)]) {
  for (name, memory, host) in machines { add_machine(name, memory, host) }
}

// ## New plans

test "a machine goes to a jammed host only if no other way is found, even one with a shift" {
  with_server(() => {
    add_hosts([("old", 16), ("jammed", 8), ("a", 9), ("b", 2)])
    add_machines([("m", 8, "old"), ("n", 8, "old"), ("s", 2, "a")])
    set_limit("jammed", 0)
    mark("old")
    expect ["m", "n"].map(plan_of) == ["s to b, m to a", "n to jammed"]
    for described in ["s to b", "m to a"] { carry_out(described) }
    expect nothing_to_claim() and waits_of("n") == `["jammed"] []`
    set_limit("jammed", 1)
    carry_out("n to jammed")
  })
}

test "a host's machines are packed another way if that keeps them all clear of a jam" {
  with_server(() => {
    add_hosts([("old", 9), ("a", 4), ("b", 5), ("jammed", 2)])
    add_machines([("m", 3, "old"), ("n", 2, "old"), ("o", 2, "old"), ("p", 2, "old")])
    set_limit("jammed", 0)
    mark("old")
    expect ["m", "n", "o", "p"].map(plan_of) == ["m to b", "n to a", "o to a", "p to b"]
  })
}

test "a machine doesn't keep clear of a jam by leaving another on its host blocked" {
  with_server(() => {
    add_hosts([("old", 7), ("a", 4), ("jammed", 9)])
    add_machine("m", 4, "old")
    add_machine("n", 3, "old", ["db"])
    add_machine("rival", 5, "jammed", ["db"])
    set_limit("jammed", 0)
    mark("old")
    expect ["m", "n"].map(plan_of) == ["m to jammed", "n to a"]
  })
}

test "a failed move is repeated sooner than wait for a jammed host" {
  with_server(() => {
    add_hosts([("old", 8), ("a", 8), ("jammed", 9)])
    add_machine("m", 8, "old")
    set_limit("jammed", 0)
    mark("old")
    carry_out("m to a", "failed")
    expect plan_of("m") == "m to a"
  })
}

test "a busy host, a jam on the marked host and a pause of the whole fleet change no new plan" {
  with_server(() => {
    add_hosts([("first", 1), ("old", 8), ("a", 9), ("b", 10)])
    add_machines([("f", 1, "first"), ("m", 8, "old")])
    mark("first")
    _ = claim_as("ann", "f to a")
    match each(0..4) {
      0 => set_limit("a", 1)
      1 => set_limit("old", 0)
      2 => set_limits(`{"total":0}`)
      else => set_limits(`{"per_host":0}`)
    }

    mark("old")
    expect plan_of("m") == "m to a" and nothing_to_claim()
  })
}
