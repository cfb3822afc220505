// Operators and agents act at random on a small, crowded fleet. The test keeps its own account of
// where every machine is, from the replies alone, and checks the rules against that.
import random
import server/scenarios { kill, start, wait }
import ./scene {
  add_host, client, host_of, mark, operator, post_machine, post_outcome, post_progress, status_of,
  unmark, used_on, with_server,
}

with scenarios

data Vm { size: Int, groups: List<Text>, host: Text, to: Text? = none }
data Claim { id: Text, agent: Text, vm: Text }

data World {
  rng: random.Rng,
  capacities: Map<Text, Int> = Map(),
  marked: Set<Text> = Set(),
  vms: Map<Text, Vm> = Map(),
  claims: List<Claim> = [],
}

fn World.on(self, host: Str) -> List<Vm> {
  @vms.values().filter(vm => vm.host == host or vm.to == host)
}

fn World.admits(self, vm: Vm, host: Str) -> Bool {
  others = @on(host)
  not @marked.has(host)
    and others.sum(other => other.size) + vm.size <= @capacities[host]
    and others.all(other => other.groups.all(group => not vm.groups.has(group)))
}

fn World.any_host(edit self) -> Text { "h{@rng.below(@capacities.size)}" }

fn World.add_vm(edit self) {
  name = "m{@rng.below(30)}"
  groups: List<Text> = if @rng.below(3) == 0 { ["g{@rng.below(2)}"] } else { [] }
  vm = Vm { size: 1 + @rng.below(8), groups, host: @any_host() }
  is_allowed = not @vms.has(name) and @admits(vm, vm.host)
  expect post_machine(name, vm.size, vm.host, groups).status() == if is_allowed { 201 } else { 409 }
  if is_allowed { @vms[name] = vm }
}

fn World.remove_vm(edit self) {
  name = "m{@rng.below(30)}"
  status = operator().delete("/machines/{name}").status()
  vm = @vms.get(name) else return
  expect status == if vm.to is none { 204 } else { 409 }
  if status == 204 { _ = @vms.swap_remove(name) }
}

fn World.toggle_mark(edit self) {
  host = @any_host()
  if @marked.has(host) {
    unmark(host)
    _ = @marked.swap_remove(host)
  } else if @marked.size < 2 {
    mark(host)
    @marked.add(host)
  }
}

fn World.claim_move(edit self) -> Bool {
  agent = if @rng.below(2) == 0 { "ann" } else { "bo" }
  reply = client(agent).post("/claims", "")
  if reply.status() == 204 { return false }
  (name, to) = (reply.text_at("machine"), reply.text_at("to"))
  vm = @vms[name]
  expect vm.to is none and vm.host == reply.text_at("from") and vm.host != to and @admits(vm, to)
  @vms[name].to = to
  @claims.push(Claim { id: reply.text_at("id"), agent, vm: name })
  true
}

fn World.settle_any(edit self, outcome: Str) {
  if @claims.is_empty() { return }
  held = @claims.remove(@rng.below(@claims.size))
  expect post_outcome(held.agent, held.id, outcome).status() == 200
  edit vm = @vms[held.vm]
  to = vm.to.take() else panic("a claimed machine is moving")
  if outcome == "completed" { vm.host = to }
}

fn World.act(edit self) {
  match @rng.below(20) {
    0..=1 => @add_vm()
    2 => @remove_vm()
    3..=5 => @toggle_mark()
    6..=9 => _ = @claim_move()
    10..=11 => @settle_any("completed")
    12 => @settle_any("failed")
    13 => if @claims.first() is some(held) {
      expect post_progress(held.agent, held.id, @rng.below(9)).status() == 200
    }
    14 => wait(70s)
    15 => if @rng.below(4) == 0 {
      kill()
      start([])
    }
    else => wait(1s)
  }
}

// Agents complete all that they're given. That has to end, with nothing left in the queue.
fn World.run_until_idle(edit self) {
  for name, _ in @vms {
    expect operator().post("/machines/{name}/retry", "").status() == 200
  }

  for _ in 0..100 {
    wait(1s)
    while @claim_move() {}
    if @claims.is_empty() { return }
    @settle_any("completed")
  }

  panic("machines are being moved in circles")
}

fn World.expect_agreement(self) {
  for host, _ in @capacities {
    expect used_on(host) == @on(host).sum(vm => vm.size)
    expect (status_of(host) == "empty") == (@marked.has(host) and @on(host).is_empty())
  }
}

test "a random day keeps the rules, and ends with only blocked machines left" (seed: u32) {
  set_time_limit(120s)
  with_server(() => {
    var world = World { rng: random.new(seed) }
    for i in 0..5 {
      world.capacities["h{i}"] = 10 + world.rng.below(10)
      add_host("h{i}", world.capacities["h{i}"])
    }

    for _ in 0..18 { world.add_vm() }
    for _ in 0..80 { world.act() }
    world.expect_agreement()
    world.run_until_idle()
    world.expect_agreement()
    for name, vm in world.vms {
      expect host_of(name) == vm.host
      if world.marked.has(vm.host) {
        expect operator().get("/machines/{name}").text_at("status") == "blocked"
        expect world.capacities.all((host, _) => not world.admits(vm, host))
      }
    }
  })
}
