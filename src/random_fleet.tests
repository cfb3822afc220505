// Operators and agents act at random on a small, crowded fleet. The test keeps its own account of
// where every machine is, from the replies alone, and checks the rules against that.
import json
import random
import server/scenarios { kill, power_loss, start, wait }
import ./scene {
  add_host, client, host_of, is_conflict, mark, operator, post_host, post_machine, post_outcome,
  post_progress, unmark, with_server,
}
import ./status { MachineView }

with scenarios

data Vm { size: Int, groups: List<Text>, host: Text, to: Text? = none, tries_left: Int = 3 }

data Claim {
  id: Text,
  agent: Text,
  vm: Text,
  lowest: Int,
  heard_at: Moment,
  gained_at: Moment,
  is_canceled: Bool = false,
}

fn Claim.is_silent(self) -> Bool { Clock.now() - @heard_at >= 1m }

fn Claim.status(self) -> Text {
  if @is_silent() { "silent" } else if @is_canceled { "canceling" } else { "copying" }
}

// The test's clock readings are a little later than the server's, so it keeps clear of deadlines.
// fleet.tests and state.tests try the exact moments.
fn Claim.is_near_deadline(self) -> Bool {
  [@heard_at + 1m, @gained_at + 2m].any(deadline => -3s < deadline - Clock.now() < 3s)
}

data World {
  rng: random.Rng,
  capacities: Map<Text, Int> = Map(),
  marked: Set<Text> = Set(),
  vms: Map<Text, Vm> = Map(),
  claims: List<Claim> = [],
  outcomes: List<(Claim, Text)> = [],
  seen: Set<Text> = Set(),  // the rarer things that have happened
}

fn World.on(self, host: Str) -> List<Vm> {
  @vms.values().filter(vm => vm.host == host or vm.to == host)
}

fn World.admits(self, vm: Vm, host: Str) -> Bool {
  others = @on(host)
  not @marked.has(host)
    and others.sum(other => other.size) + vm.size <= (@capacities.get(host) else 0)
    and others.all(other => other.groups.all(group => not vm.groups.has(group)))
}

// ## What operators do

// It may have been removed, or not added yet.
fn World.any_host(edit self) -> Text { "h{@rng.below(6)}" }

fn World.add_any_host(edit self) {
  (host, capacity) = (@any_host(), 3 + @rng.below(12))
  expect post_host(host, capacity).status() == if @capacities.has(host) { 409 } else { 201 }
  if @capacities.has(host) { return }
  @capacities[host] = capacity
  @seen.add("host added")
}

fn World.remove_host(edit self) {
  host = @any_host()
  reply = operator().delete("/hosts/{host}")
  if not @capacities.has(host) {
    expect reply.status() == 404
  } else if not @on(host).is_empty() {
    expect is_conflict(reply, "host_not_empty")
  } else {
    expect reply.status() == 204
    _ = @capacities.swap_remove(host)
    _ = @marked.swap_remove(host)
    @seen.add("host removed")
  }
}

fn World.add_vm(edit self) {
  name = "m{@rng.below(30)}"
  groups: List<Text> = if @rng.below(3) == 0 { ["g{@rng.below(2)}"] } else { [] }
  vm = Vm { size: 1 + @rng.below(8), groups, host: @any_host() }
  is_allowed = not @vms.has(name) and @admits(vm, vm.host)
  expect post_machine(name, vm.size, vm.host, groups).status() == if is_allowed { 201 } else { 409 }
  if is_allowed { @vms[name] = vm }
}

fn World.remove_vm(edit self) {
  name = "m{@rng.below(30)}"
  status = operator().delete("/machines/{name}").status()
  expect status == if not @vms.has(name) { 404 } else if @vms[name].to is none { 204 } else { 409 }
  if status == 204 { _ = @vms.swap_remove(name) }
}

fn World.toggle_mark(edit self) {
  host = @any_host()
  if @marked.has(host) {
    unmark(host)
    _ = @marked.swap_remove(host)
  } else if @marked.size < 2 and @capacities.has(host) {
    mark(host)
    @marked.add(host)
  }
}

fn World.retry(edit self, name: Str) {
  expect operator().post("/machines/{name}/retry", "").status() == 200
  @vms[name].tries_left = 3
}

// ## What agents do, and what an operator tries in their place

fn World.claim_move(edit self) -> Bool {
  agent = if @rng.below(2) == 0 { "ann" } else { "bo" }
  reply = client(agent).post("/claims", "")
  if reply.status() == 204 { return false }
  (name, to) = (reply.text_at("machine"), reply.text_at("to"))
  vm = @vms[name]
  expect vm.to is none and vm.host == reply.text_at("from") and vm.host != to and @admits(vm, to)
  expect vm.tries_left > 0
  (id, now) = (reply.text_at("id"), Clock.now())
  @claims.push(Claim { id, agent, vm: name, lowest: vm.size, heard_at: now, gained_at: now })
  @vms[name].to = to
  true
}

// Usually the move's own agent.
fn World.any_caller(edit self, held: Claim) -> Text {
  match @rng.below(6) {
    0 => if held.agent == "ann" { "bo" } else { "ann" }
    1..=2 => "olga"
    else => held.agent
  }
}

fn World.report_any(edit self) {
  if @claims.is_empty() { return }
  (at, remaining) = (@rng.below(@claims.size), @rng.below(9))
  caller = @any_caller(@claims[at])
  edit held = @claims[at]
  reply = post_progress(caller, held.id, remaining)
  if caller != held.agent {
    expect reply.status() == 403
    return
  }

  if held.is_silent() { @seen.add("agent came back") }
  held.heard_at = Clock.now()
  if remaining < held.lowest {
    held.lowest = remaining
    held.gained_at = held.heard_at
  } else if held.heard_at - held.gained_at >= 2m {
    held.is_canceled = true
    @seen.add("move canceled")
  }

  expect reply.text_at("status") == held.status() and reply.int_at("remaining_mib") == remaining
}

fn World.settle_any(edit self, outcome: Str) {
  if @claims.is_empty() { return }
  at = @rng.below(@claims.size)
  held = @claims[at]
  caller = @any_caller(held)
  if caller == held.agent {
    @settle(at, caller, outcome)
  } else if caller != "olga" {
    expect post_outcome(caller, held.id, outcome).status() == 403
  } else if held.is_silent() {
    @settle(at, caller, outcome)
    @seen.add("operator said {outcome}")
  } else {
    expect is_conflict(post_outcome(caller, held.id, outcome), "agent_not_silent")
    @seen.add("operator too early")
  }
}

fn World.settle(edit self, at: Int, caller: Str, outcome: Str) {
  held = @claims.remove(at)
  reply = post_outcome(caller, held.id, outcome)
  expect reply.text_at("status") == outcome and reply.text_at("settled_by") == caller
  edit vm = @vms[held.vm]
  to = vm.to.take() else panic("a claimed machine is moving")
  if outcome == "completed" { vm.host = to }
  vm.tries_left = if outcome == "completed" { 3 } else { vm.tries_left - 1 }
  @outcomes.push((held, outcome))
}

// Late word of a settled move changes nothing, even if its machine is on the move again.
fn World.revisit_any(edit self) {
  (held, outcome) = @rng.choice(@outcomes) else return
  other = if outcome == "failed" { "completed" } else { "failed" }
  expect is_conflict(post_progress(held.agent, held.id, 0), "already_settled")
  for caller in [held.agent[..], "olga"] {
    expect is_conflict(post_outcome(caller, held.id, other), "already_settled")
    expect post_outcome(caller, held.id, outcome).text_at("status") == outcome
  }
}

// ## What the service shows

data ShownHost is json.Json {
  memory_mib: Int,
  used_mib: Int,
  status: Text,
  machines: List<MachineView>,
}

fn show_host(host: Str) -> ShownHost {
  json.try_decode<ShownHost>(operator().get("/hosts/{host}").body) else panic("it's a host")
}

fn World.expect_agreement(self) {
  expect operator().get("/hosts").int_at("hosts.size") == @capacities.size
  for host, capacity in @capacities {
    (shown, vms) = (show_host(host), @on(host))
    expect shown.memory_mib == capacity and shown.used_mib == vms.sum(vm => vm.size)
    expect shown.status
      == if not @marked.has(host) {
        "in_service"
      } else if vms.is_empty() {
        "empty"
      } else {
        "emptying"
      }

    expect shown.machines.size == vms.size
    for machine in shown.machines {
      vm = @vms[machine.name]
      expect (machine.memory_mib, machine.tries_left) == (vm.size, vm.tries_left)
      expect machine.groups.map(group => "{group}") == vm.groups
      expect machine.host == vm.host and machine.move?.to == vm.to
      held = @claims.first_where(other => other.vm == machine.name)
      expect machine.move.map(move => "{move.status}") == held?.status()
    }
  }
}

// ## The day

fn World.act(edit self) {
  match @rng.below(32) {
    0..=1 => @add_vm()
    2 => @remove_vm()
    3..=5 => @toggle_mark()
    6 => @add_any_host()
    7..=8 => @remove_host()
    9..=14 => _ = @claim_move()
    15..=17 => @settle_any("completed")
    18..=20 => @settle_any("failed")
    21..=23 => @report_any()
    24 => @revisit_any()
    25..=26 => wait(70s)
    27 => if @rng.below(3) == 0 {
      if @rng.below(2) == 0 { kill() } else { power_loss() }
      start([])
      wait(1s)
    }
    else => wait(1s)
  }
}

fn World.pass_deadlines(self) {
  while @claims.any(held => held.is_near_deadline()) { wait(3s) }
}

// Agents complete all that they're given. That has to end, with nothing left in the queue.
fn World.run_until_idle(edit self) {
  for name in @vms.keys() { @retry(name) }
  for _ in 0..100 {
    wait(1s)
    while @claim_move() {}
    if @claims.is_empty() { return }
    at = @rng.below(@claims.size)
    @settle(at, copy @claims[at].agent, "completed")
  }

  panic("machines are being moved in circles")
}

// Returns the rarer things that happened.
fn run_day(seed: u32) -> Set<Text> {
  var world = World { rng: random.new(seed) }
  with_server(() => {
    for i in 0..5 {
      world.capacities["h{i}"] = 10 + world.rng.below(10)
      add_host("h{i}", world.capacities["h{i}"])
    }

    for _ in 0..22 { world.add_vm() }
    for turn in 0..130 {
      world.pass_deadlines()
      if turn % 10 == 9 { world.expect_agreement() }
      world.act()
    }

    world.run_until_idle()
    world.expect_agreement()
    for name, vm in world.vms {
      expect host_of(name) == vm.host
      if world.marked.has(vm.host) {
        expect operator().get("/machines/{name}").text_at("status") == "blocked"
        expect world.capacities.all((host, _) => not world.admits(vm, host))
      }
    }
  })

  world.seen
}

test "a random day keeps the rules, and ends with only blocked machines left" (seed: u32) {
  set_time_limit(120s)
  _ = run_day(seed)
}

test "the random days reach the rarer cases" {
  set_time_limit(120s)
  var seen = Set<Text>()
  for seed in 0..8 { seen.add_all(run_day(u32(seed))) }
  expect seen.keys().sorted() == [
    "agent came back",
    "host added",
    "host removed",
    "move canceled",
    "operator said completed",
    "operator said failed",
    "operator too early",
  ]
}
