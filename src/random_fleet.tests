// Operators and agents act at random on a small, crowded fleet. The test keeps its own account of
// where every machine is, from the replies alone, and checks the rules against that.
import json
import random
import server/scenarios { kill, power_loss, start, wait }
import ./board { Step }
import ./planner { Blocker }
import ./scene {
  add_host, add_machine, client, host_of, is_conflict, mark, operator, post_cancel, post_host,
  post_machine, post_outcome, post_progress, set_limit, set_limits, unmark, with_server,
}
import ./status { MachineView, MoveView }

with scenarios

data Vm { size: Int, groups: List<Text>, host: Text, to: Text? = none, tries_left: Int = 3 }

data Claim {
  id: Text,
  agent: Text,
  vm: Text,
  from: Text,
  to: Text,
  lowest: Int = Int.max_value(),  // of its reports
  heard_at: Moment,
  gained_at: Moment,
  is_canceled: Bool = false,
  canceled_by: Text? = none,
}

fn Claim.is_silent(self) -> Bool { Clock.now() - @heard_at >= 1m }

fn Claim.status(self) -> Text {
  if @is_silent() { "silent" } else if @is_canceled { "canceling" } else { "copying" }
}

// The test's clock readings are a little later than the server's, so it keeps clear of deadlines.
// fleet.tests and state.tests try the exact moments.
fn is_near(deadline: Moment) -> Bool { -3s < deadline - Clock.now() < 3s }

fn Claim.is_near_deadline(self) -> Bool { is_near(@heard_at + 1m) or is_near(@gained_at + 2m) }

data Dispute is json.Json { move: Text, machine: Text, host: Text }

// An outcome with which an agent settled its own move.
data OwnOutcome { agent: Text, outcome: Text, at: Moment }

data Limits is json.Json { per_host: Int? = none, total: Int? = none }

data World {
  rng: random.Rng,
  capacities: Map<Text, Int> = Map(),
  marked: Set<Text> = Set(),
  vms: Map<Text, Vm> = Map(),
  claims: List<Claim> = [],
  outcomes: List<(Claim, Text)> = [],
  disputes: List<Dispute> = [],     // the open ones, oldest first
  contradicted: Set<Text> = Set(),  // the moves that have ever been disputed
  own_outcomes: List<OwnOutcome> = [],
  limits: Limits = Limits {},
  own_limits: Map<Text, Int> = Map(),
  seen: Set<Text> = Set(),  // the rarer things that have happened
}

fn World.on(self, host: Str) -> List<Vm> {
  @vms.values().filter(vm => vm.host == host or vm.to == host)
}

fn World.free_on(self, host: Str) -> Int {
  (@capacities.get(host) else 0) - @on(host).sum(vm => vm.size)
}

fn Vm.must_avoid(self, other: Vm) -> Bool { @groups.any(group => other.groups.has(group)) }

fn World.is_host_disputed(self, host: Str) -> Bool { @disputes.any(it => it.host == host) }

fn World.is_vm_disputed(self, name: Str) -> Bool { @disputes.any(it => it.machine == name) }

fn World.passes_usual_checks(self, vm: Vm, host: Str) -> Bool {
  not @marked.has(host)
    and vm.size <= @free_on(host)
    and not @on(host).any(other => vm.must_avoid(other))
}

fn World.admits(self, vm: Vm, host: Str) -> Bool {
  @passes_usual_checks(vm, host) and not @is_host_disputed(host)
}

fn World.may_move(self, name: Str) -> Bool {
  @vms[name].to is none and @vms[name].tries_left > 0 and not @is_vm_disputed(name)
}

fn World.moves_on(self, host: Str) -> Int { @claims.count(it => it.from == host or it.to == host) }

fn World.limit_on(self, host: Str) -> Int? { @own_limits.get(host) else @limits.per_host }

fn World.is_at_limit(self, host: Str) -> Bool {
  @moves_on(host) >= (@limit_on(host) else return false)
}

fn World.is_at_total_limit(self) -> Bool { @claims.size >= (@limits.total else return false) }

// ## What operators do

// It may have been removed, or not added yet.
fn World.any_host(edit self) -> Text { "h{@rng.below(6)}" }

fn World.add_any_host(edit self) {
  (host, capacity) = (@any_host(), 3 + @rng.below(12))
  expect post_host(host, capacity).status() == if @capacities.has(host) { 409 } else { 201 }
  if @capacities.has(host) { return }
  @capacities[host] = capacity
  @seen.add("host added")
}

fn World.remove_host(edit self) {
  host = @any_host()
  reply = operator().delete("/hosts/{host}")
  if not @capacities.has(host) {
    expect reply.status() == 404
  } else if @is_host_disputed(host) {
    expect is_conflict(reply, "host_disputed")
  } else if not @on(host).is_empty() {
    expect is_conflict(reply, "host_not_empty")
  } else {
    expect reply.status() == 204
    _ = @capacities.swap_remove(host)
    _ = @marked.swap_remove(host)
    _ = @own_limits.swap_remove(host)
    @seen.add("host removed")
  }
}

fn World.add_vm(edit self) {
  name = "m{@rng.below(30)}"
  var groups = List<Text>()
  for group in ["g0", "g1"] {
    if @rng.below(4) == 0 { groups.push(group) }
  }

  @try_adding(name, Vm { size: 1 + @rng.below(8), groups, host: @any_host() })
}

fn World.try_adding(edit self, name: Str, take vm: Vm) {
  is_correction = @disputes.any(it => it.machine == name and it.host == vm.host)
  is_allowed = not @vms.has(name)
    and if is_correction { @passes_usual_checks(vm, vm.host) } else { @admits(vm, vm.host) }

  status = post_machine(name, vm.size, vm.host, vm.groups).status()
  expect status == if is_allowed { 201 } else { 409 }
  if is_allowed { @vms[name] = vm }
  if is_allowed and is_correction { @seen.add("record corrected") }
}

fn World.add_giant(edit self) {
  add_host("h5", 24)
  add_machine("giant", 20, "h5")
  @capacities["h5"] = 24
  @vms["giant"] = Vm { size: 20, groups: [], host: "h5" }
}

fn World.remove_vm(edit self, name: Str) {
  status = operator().delete("/machines/{name}").status()
  expect status == if not @vms.has(name) { 404 } else if @vms[name].to is none { 204 } else { 409 }
  if status == 204 { _ = @vms.swap_remove(name) }
}

fn World.toggle_mark(edit self) {
  host = @any_host()
  if @marked.has(host) {
    unmark(host)
    _ = @marked.swap_remove(host)
  } else if @marked.size < 2 and @capacities.has(host) {
    mark(host)
    @marked.add(host)
  }
}

fn World.any_limit(edit self) -> Int? {
  if @rng.below(2) == 0 { none } else { some(@rng.below(4)) }
}

fn World.change_limits(edit self) {
  (host, limit) = (@any_host(), @any_limit())
  if not @capacities.has(host) or @rng.below(3) == 0 {
    @limits = Limits { per_host: limit, total: @any_limit() }
    set_limits(json.encode(@limits))
  } else if limit is some(max_moves) {
    set_limit(host, max_moves)
    @own_limits[host] = max_moves
  } else {
    expect operator().delete("/hosts/{host}/limit").status() == 200
    _ = @own_limits.swap_remove(host)
  }
}

fn World.end_pauses(edit self) {
  if @limits.per_host == 0 { @limits.per_host = 1 }
  if @limits.total == 0 { @limits.total = 1 }
  set_limits(json.encode(@limits))
  for host in @own_limits.keys() {
    @own_limits[host] = max(@own_limits[host], 1)
    set_limit(host, @own_limits[host])
  }
}

fn World.retry(edit self, name: Str) {
  expect operator().post("/machines/{name}/retry", "").status() == 200
  @vms[name].tries_left = 3
}

fn World.correct_any(edit self) {
  dispute = @rng.choice(@disputes) else return
  vm = @vms.get(dispute.machine) else return
  @remove_vm(dispute.machine)
  @try_adding(dispute.machine, Vm { size: vm.size, groups: vm.groups, host: dispute.host })
}

fn World.end_dispute(edit self, at: Int) {
  path = "/disputes/{@disputes.remove(at).move}"
  for (caller, status) in [("ann", 403), ("olga", 204), ("olga", 404)] {
    expect client(caller).delete(path).status() == status
  }
}

// ## What agents do, and what an operator tries in their place

const agents: List<Text> = ["ann", "bo"]

// If the agent is held back, returns when it last failed.
fn World.held_since(self, agent: Str) -> Moment? {
  [earlier, latest] = @own_outcomes.filter(it => it.agent == agent).last_items(2) else return none
  if earlier.outcome == "failed" and latest.outcome == "failed" { some(latest.at) } else { none }
}

fn World.claim_move(edit self) -> Bool {
  agent = agents[@rng.below(2)]
  reply = client(agent).post("/claims", "")
  if @held_since(agent) is some(failed_at) {
    (is_busy, is_early) = (@claims.any(held => held.agent == agent), Clock.now() - failed_at < 1m)
    if is_busy or is_early {
      expect is_conflict(reply, "held_back")
      @seen.add(if is_early { "held back for a minute" } else { "held back with a move" })
      return false
    }

    if reply.status() == 201 { @seen.add("held-back agent given a move") }
  }

  if reply.status() == 204 { return false }
  expect reply.status() == 201
  (name, to) = (reply.text_at("machine"), reply.text_at("to"))
  vm = @vms[name]
  expect @may_move(name) and vm.host == reply.text_at("from") and vm.host != to and @admits(vm, to)
  expect not (@is_at_limit(vm.host) or @is_at_limit(to) or @is_at_total_limit())
  (id, now) = (reply.text_at("id"), Clock.now())
  @claims.push(Claim { id, agent, vm: name, from: vm.host, to, heard_at: now, gained_at: now })
  @vms[name].to = to
  true
}

// Usually the move's own agent.
fn World.any_caller(edit self, held: Claim) -> Text {
  match @rng.below(6) {
    0 => if held.agent == "ann" { "bo" } else { "ann" }
    1..=2 => "olga"
    else => held.agent
  }
}

fn World.report_any(edit self) {
  if @claims.is_empty() { return }
  (at, remaining) = (@rng.below(@claims.size), @rng.below(9))
  caller = @any_caller(@claims[at])
  @report(at, caller, remaining)
}

// Chance alone seldom stalls a move before it's settled or an operator cancels it.
fn World.stall_any(edit self) {
  if @claims.is_empty() { return }
  at = @rng.below(@claims.size)
  agent = copy @claims[at].agent
  @report(at, agent, 8)
  wait(130s)
  @pass_deadlines()
  @report(at, agent, 8)
}

fn World.report(edit self, at: Int, caller: Str, remaining: Int) {
  edit held = @claims[at]
  reply = post_progress(caller, held.id, remaining)
  if caller != held.agent {
    expect reply.status() == 403
    return
  }

  if held.is_silent() { @seen.add("agent came back") }
  held.heard_at = Clock.now()
  if remaining < held.lowest {
    held.lowest = remaining
    held.gained_at = held.heard_at
  } else if held.heard_at - held.gained_at >= 2m {
    if not held.is_canceled { @seen.add("move canceled") }
    held.is_canceled = true
  }

  expect reply.text_at("status") == held.status() and reply.int_at("remaining_mib") == remaining
}

fn World.cancel_any(edit self) {
  if @claims.is_empty() { return }
  (at, caller) = (@rng.below(@claims.size), if @rng.below(2) == 0 { "olga" } else { "pat" })
  edit held = @claims[at]
  expect post_cancel(held.agent, held.id).status() == 403
  reply = post_cancel(caller, held.id)
  if held.is_canceled {
    @seen.add("canceled again")
  } else {
    held.is_canceled = true
    held.canceled_by = some(copy caller)
  }

  expect reply.text_at("status") == held.status()
}

fn World.settle_any(edit self, outcome: Str) {
  if @claims.is_empty() { return }
  at = @rng.below(@claims.size)
  held = @claims[at]
  caller = @any_caller(held)
  if caller == held.agent {
    @settle(at, caller, outcome)
  } else if caller != "olga" {
    expect post_outcome(caller, held.id, outcome).status() == 403
  } else if held.is_silent() {
    @settle(at, caller, outcome)
    @seen.add("operator said {outcome}")
  } else {
    expect is_conflict(post_outcome(caller, held.id, outcome), "agent_not_silent")
    @seen.add("operator too early")
  }
}

fn World.settle(edit self, at: Int, caller: Str, outcome: Str) {
  held = @claims.remove(at)
  reply = post_outcome(caller, held.id, outcome)
  expect reply.text_at("status") == outcome and reply.text_at("settled_by") == caller
  edit vm = @vms[held.vm]
  to = vm.to.take() else panic("a claimed machine is moving")
  if outcome == "completed" { vm.host = to }
  if outcome == "completed" {
    vm.tries_left = 3
  } else if held.canceled_by is none {
    vm.tries_left -= 1
  } else {
    @seen.add("try spared")
  }

  if caller == held.agent {
    @own_outcomes.push(OwnOutcome { agent: caller, outcome, at: Clock.now() })
  }

  @outcomes.push((held, outcome))
}

// Late word of a settled move changes no record, even if its machine is on the move again. The
// first that contradicts it opens a dispute.
fn World.revisit_any(edit self) {
  (held, outcome) = @rng.choice(@outcomes) else return
  other = if outcome == "failed" { "completed" } else { "failed" }
  expect is_conflict(post_progress(held.agent, held.id, 0), "already_settled")
  expect is_conflict(post_cancel("olga", held.id), "already_settled")
  var callers = [held.agent[..], "olga"]
  @rng.shuffle(edit callers)
  for caller in callers {
    expect post_outcome(caller, held.id, outcome).text_at("status") == outcome
    @expect_same_disputes()
    expect is_conflict(post_outcome(caller, held.id, other), "already_settled")
    if @contradicted.has(held.id) { continue }
    @contradicted.add(held.id)
    host = if other == "completed" { held.to } else { held.from }
    @disputes.push(Dispute { move: held.id, machine: held.vm, host })
    @expect_same_disputes()
  }

  shown =
    json.try_decode<MoveView>(operator().get("/moves/{held.id}").body) else panic("it's a move")
  expect "{shown.status}" == outcome and shown.canceled_by == held.canceled_by
}

// ## What the service shows

data ShownHost is json.Json {
  memory_mib: Int,
  used_mib: Int,
  status: Text,
  moves: Int,
  max_moves: Int?,
  machines: List<MachineView>,
}

fn show_host(host: Str) -> ShownHost {
  json.try_decode<ShownHost>(operator().get("/hosts/{host}").body) else panic("it's a host")
}

fn World.expect_same_disputes(self) {
  expect operator().get("/disputes").json_at("disputes") == json.encode(@disputes)
}

fn World.expect_same_holds(self) {
  held_back = agents.filter(agent => @held_since(agent) is not none)
  expect operator().get("/emptying").json_at("held_back") == json.encode(held_back)
}

fn World.expect_same_limits(self) {
  shown = operator().get("/limits")
  expect json.try_decode<Limits>(shown.body) == @limits and shown.int_at("moves") == @claims.size
  expect operator().get("/emptying").json_at("at_total_limit") == "{@is_at_total_limit()}"
}

fn World.expect_agreement(self) {
  expect operator().get("/hosts").int_at("hosts.size") == @capacities.size
  for host, capacity in @capacities {
    (shown, vms) = (show_host(host), @on(host))
    expect shown.memory_mib == capacity and shown.used_mib == vms.sum(vm => vm.size)
    expect (shown.moves, shown.max_moves) == (@moves_on(host), @limit_on(host))
    expect shown.status
      == if @is_host_disputed(host) {
        "disputed"
      } else if not @marked.has(host) {
        "in_service"
      } else if vms.is_empty() {
        "empty"
      } else {
        "emptying"
      }

    expect shown.machines.size == vms.size
    for machine in shown.machines {
      vm = @vms[machine.name]
      expect (machine.memory_mib, machine.tries_left) == (vm.size, vm.tries_left)
      expect machine.groups.map(group => "{group}") == vm.groups
      expect machine.host == vm.host and machine.move?.to == vm.to
      held = @claims.first_where(other => other.vm == machine.name)
      expect machine.move.map(move => "{move.status}") == held?.status()
      expect machine.move?.canceled_by == held?.canceled_by
      expect ("{machine.status}" == "disputed") == (@is_vm_disputed(machine.name) and vm.to is none)
    }
  }
}

// ## Plans and blockers

fn World.is_in_doubt(self, name: Str) -> Bool {
  @claims.any(held => held.vm == name and held.status() != "copying")
}

// The fleet once the moves under way have completed. One that's in doubt keeps both of its hosts.
fn World.after_moves(self) -> World {
  var future = copy self
  for name, vm in @vms {
    if vm.to is some(to) and not @is_in_doubt(name) {
      future.vms[name] = Vm { ..vm, host: to, to: none }
    }
  }

  future
}

fn World.after_plan(self, steps: [Step]) -> World? {
  var future = copy self
  for step in steps {
    if not future.admits(future.vms[step.machine], step.to) { return none }
    future.vms[step.machine].host = step.to
  }

  future
}

// The order of the queue isn't shown, so this looks for one in which all the plans work.
fn World.after_plans(self, plans: [List<Step>]) -> World? {
  if plans.is_empty() { return copy self }
  for at, steps in plans {
    next = @after_plan(steps) else continue
    if next.after_plans(plans[..at] + plans[at + 1..]) is some(future) { return future }
  }

  none
}

// The machines that pass this test, and take up room on one of these hosts.
fn World.names_on(self, hosts: [Text], passes: fn(Str, Vm) -> Bool) -> List<Text> {
  @vms.keys().filter(name => {
    vm = @vms[name]
    passes(name, vm) and hosts.any(host => vm.host == host or vm.to == host)
  })
}

fn lists_up_to_ten(shown: [Text], names: [Text]) -> Bool {
  shown.all(name => names.has(name)) and Set.of(shown).size == min(names.size, 10)
}

// Each reason has to mean what README.md says.
fn World.expect_true_blocker(self, vm: Vm, blocker: Blocker) {
  open = @capacities.keys().filter(host => not @marked.has(host) and not @is_host_disputed(host))
  large = open.filter(host => @capacities[host] >= vm.size)
  free = open.map(host => @free_on(host))
  expect blocker.most_free_mib == (free.max() else 0)
  expect vm.tries_left == 0 or not open.any(host => @admits(vm, host))
  expect (blocker.reason is :too_many_failures) == (vm.tries_left == 0)
  match blocker.reason {
    :too_many_failures => {}
    :no_host_large_enough => expect large.is_empty()
    :not_enough_memory => expect free.sum() < vm.size and not large.is_empty()
    :must_stay_apart => {
      with_rivals = large.filter(host => @on(host).any(other => vm.must_avoid(other)))
      expect with_rivals == large or with_rivals.any(host => @free_on(host) >= vm.size)
      expect not blocker.rivals.is_empty()
    }
    :no_way_to_make_room =>
      expect blocker.most_free_mib < vm.size <= free.sum() and not large.is_empty()
    :search_cut_short => panic("this fleet is too small for that")
  }

  rivals =
    @names_on(large, (_, other) => blocker.reason is :must_stay_apart and vm.must_avoid(other))
  expect lists_up_to_ten(blocker.rivals, rivals)
  stuck = @names_on(large, (name, other) => {
    other.tries_left == 0 or @is_in_doubt(name) or @is_vm_disputed(name)
  })

  expect lists_up_to_ten(blocker.stuck, stuck)
}

// Once the planner has caught up, each machine that has to leave has a way out or a true blocker.
fn World.expect_true_plans(edit self) {
  wait(2s)
  @pass_deadlines()
  machines = @marked.keys().flat_map(host => show_host(host).machines)
  var plans = List<List<Step>>()
  for machine in machines {
    steps = machine.steps else continue
    expect steps.all(step => @may_move(step.machine))
    hosts = Set.of(steps.flat_map(step => [@vms[step.machine].host, step.to])).keys().sorted()
    expect machine.limited_by == hosts.filter(host => @is_at_limit(host))
    if hosts.any(host => @is_at_limit(host)) { @seen.add("held up by a limit") }
    if machine.makes_room_for is none { plans.push(steps) }
  }

  future = @after_moves().after_plans(plans) else panic("the queued moves can't all be made")
  for machine in machines {
    if machine.move is not none or @is_vm_disputed(machine.name) { continue }
    vm = future.vms[machine.name]
    if machine.blocker is some(blocker) {
      expect machine.status is :blocked
      future.expect_true_blocker(vm, blocker)
      @seen.add("{blocker.reason}")
      if not blocker.stuck.is_empty() { @seen.add("stuck machine named") }
    } else {
      expect machine.status is :queued and not @marked.has(vm.host)
    }
  }
}

// ## The day

fn World.act(edit self, failures_in_ten: Int) {
  match @rng.below(39) {
    0..=1 => @add_vm()
    2 => @remove_vm("m{@rng.below(30)}")
    3..=4 => @toggle_mark()
    5 => @add_any_host()
    6..=7 => @remove_host()
    8..=14 => _ = @claim_move()
    15..=20 => @settle_any(if @rng.below(10) < failures_in_ten { "failed" } else { "completed" })
    21..=23 => @report_any()
    24 => @revisit_any()
    25..=26 => wait(70s)
    27 => if @rng.below(3) == 0 {
      if @rng.below(2) == 0 { kill() } else { power_loss() }
      start([])
      wait(1s)
    }
    28 => if @rng.choice(@vms.keys()) is some(name) { @retry(name) }
    29 => @correct_any()
    30 => if not @disputes.is_empty() { @end_dispute(@rng.below(@disputes.size)) }
    31..=32 => @change_limits()
    33..=34 => @cancel_any()
    35 => @stall_any()
    else => wait(1s)
  }
}

fn World.pass_deadlines(self) {
  hold_ends = agents.filter_map(agent => @held_since(agent).map(failed_at => failed_at + 1m))
  while @claims.any(held => held.is_near_deadline()) or hold_ends.any(is_near) { wait(3s) }
}

// Agents complete all that they're given. That has to end, with nothing left in the queue.
fn World.run_until_idle(edit self) {
  while not @disputes.is_empty() { @end_dispute(0) }
  for name in @vms.keys() { @retry(name) }
  @end_pauses()
  wait(70s)  // An agent that's held back may then claim again.
  for _ in 0..100 {
    wait(1s)
    while @claim_move() {}
    if @claims.is_empty() { return }
    at = @rng.below(@claims.size)
    @settle(at, copy @claims[at].agent, "completed")
  }

  panic("machines are being moved in circles")
}

// Returns the rarer things that happened.
fn run_day(seed: u32) -> Set<Text> {
  var world = World { rng: random.new(seed) }
  with_server(() => {
    for i in 0..5 {
      world.capacities["h{i}"] = 10 + world.rng.below(10)
      add_host("h{i}", world.capacities["h{i}"])
    }

    // On some days one machine is too large for any other host, and on some most moves fail.
    if world.rng.below(3) == 0 { world.add_giant() }
    failures_in_ten = 1 + 4 * world.rng.below(3)
    for _ in 0..18 + world.rng.below(18) { world.add_vm() }
    world.toggle_mark()
    for turn in 0..130 {
      world.pass_deadlines()
      world.expect_agreement()
      world.act(failures_in_ten)

      // Not at every turn, so that agents also get to claim from plans that are out of date.
      if turn % 4 == 3 {
        world.expect_true_plans()
        world.expect_same_holds()
        world.expect_same_limits()
      }
    }

    world.run_until_idle()
    world.expect_agreement()
    world.expect_true_plans()
    for name, vm in world.vms {
      expect host_of(name) == vm.host
      if world.marked.has(vm.host) {
        expect operator().get("/machines/{name}").text_at("status") == "blocked"
        expect world.capacities.all((host, _) => not world.admits(vm, host))
      }
    }
  })

  world.seen
}

test "a random day keeps the rules, and ends with only blocked machines left" (seed: u32) {
  set_time_limit(120s)
  _ = run_day(seed)
}

test "the random days reach the rarer cases" {
  set_time_limit(120s)
  var unseen = Set<Text>()
  unseen.extend(["host added", "host removed", "agent came back", "move canceled"])
  unseen.extend(["operator said completed", "operator said failed", "operator too early"])
  unseen.extend(["too_many_failures", "no_host_large_enough", "not_enough_memory"])
  unseen.extend(["must_stay_apart", "no_way_to_make_room", "stuck machine named"])
  unseen.extend(["record corrected", "held-back agent given a move"])
  unseen.extend(["held back for a minute", "held back with a move", "held up by a limit"])
  unseen.extend(["canceled again", "try spared"])
  for seed in 0..40 {
    if unseen.is_empty() { break }
    unseen = unseen.difference(run_day(u32(seed)))
  }

  expect unseen.keys() == []
}
