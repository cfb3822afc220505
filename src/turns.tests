// Whose turn it is to be searched for, and to get room.
import random
import server/saved_state
import ./access
import ./board { Step }
import ./fleet { Limit, Machine, Name }
import ./migration
import ./queue
import ./serverless { Fleet, any_groups }
import ./state { Plan, State, Turn }

// ## A plain model

// Where each machine will be once its move and some plans are done.
data Future { machines: Map<Text, Machine>, plans: List<Plan> = [] }

fn Future.admits(self, state: State, name: Str, host: Str) -> Bool {
  (machine, row) = (@machines[name], state.hosts.get(host) else return false)
  others = @machines.values().filter(other => other.hosts().has(host))
  not row.is_marked()
    and machine.can_start_move()
    and others.sum(other => Int(other.memory_mib)) + machine.memory_mib <= row.memory_mib
    and not others.any(other => other.groups.any(group => machine.groups.has(group)))
}

fn Future.with_plan(self, state: State, plan: Plan) -> Future? {
  var future = copy self
  for step in plan.steps {
    if not (future.machines.has(step.machine) and future.admits(state, step.machine, step.to)) {
      return none
    }

    future.machines[step.machine].host = step.to
  }

  future.plans.push(plan)
  future
}

// It leaves out the plans that no longer work.
fn future_of(state: State, plans: [Plan]) -> Future {
  var future = Future { machines: Map.of_pairs(state.machines.all().to_list()) }
  for name, machine in copy future.machines {
    if machine.move is some(move) and not move.is_in_doubt() {
      future.machines[name] = Machine { ..machine, host: move.to, move: none }
    }
  }

  for plan in plans {
    if future.with_plan(state, plan) is some(next) { future = next }
  }

  future
}

// The machines on marked hosts that have neither a working plan nor a blocker.
fn unplanned(state: State) -> List<Text> {
  plans = future_of(state, state.plans.all().values()).plans
  state.machines.all().keys().filter(name => {
    state.needs_to_leave(name)
      and not state.blocked.has(name)
      and not plans.any(plan => plan.machine == name)
  })
}

// ## Random fleets

fn Fleet.try_adding_any(edit self, edit rng: random.Rng, host: Str) {
  (name, memory_mib) = ("m{@state.revision}", 1 + rng.below(6))
  @try_adding(name, memory_mib, host, any_groups(edit rng))
}

fn Fleet.add_any_host(edit self, edit rng: random.Rng, max_machines: Int) -> Text {
  name = "h{rng.below(100)}-{@state.revision}"
  @add_host(name, 2 + rng.below(9), if rng.below(3) == 0 { some(rng.below(2)) } else { none })
  for _ in 0..max_machines { @try_adding_any(edit rng, name) }
  name
}

// A move that's canceled jams a host whose limit is 1.
fn Fleet.claim_and_cancel(edit self) {
  var tx = saved_state.fake_tx("ann", Moment.epoch() + 1ms * @state.revision)
  id = migration.claim_next(edit @state, edit tx) else return
  migration.cancel(edit @state, saved_state.fake_tx("olga", tx.now, access.operator_role), id)
}

fn Fleet.change_anything(edit self, edit rng: random.Rng) {
  unmarked = @state.hosts.all().keys().filter(host => @state.is_unmarked(host))
  host = rng.choice(unmarked) else panic("the first hosts are never marked")
  match rng.below(12) {
    0..=2 => _ = @add_any_host(edit rng, rng.below(2))
    3 => @mark(@add_any_host(edit rng, 3))
    4..=5 => @set_limit(host, Limit.of(rng.below(3) - 1))
    6..=7 => {
      plan = rng.choice(@state.plans.all().values()) else return
      step = rng.choice(plan.steps) else panic("a plan has a step")
      @set_limit(step.to, 0)
    }
    8 => @try_adding_any(edit rng, host)
    9..=10 => {
      (name, machine) = rng.choice(@state.occupants(host)) else return
      if machine.move is none { @remove_machine(name) }
    }
    else => @claim_and_cancel()
  }
}

// Has `check` look at the state before and after each round, while a crowded fleet keeps changing.
fn play(seed: Int, check: fn(Fleet, Fleet)) {
  var rng = random.new(u32(seed)), fleet = Fleet { round_size: [1, 2, 4, 2_000][seed % 4] }
  for _ in 0..4 { _ = fleet.add_any_host(edit rng, 2) }
  for _ in 0..5 { fleet.mark(fleet.add_any_host(edit rng, 3)) }
  fleet.come_to_rest()
  for _ in 0..25 {
    for _ in 0..rng.below(3) { fleet.change_anything(edit rng) }
    before = copy fleet
    if fleet.round() { check(before, fleet) }
  }
}

// ## A newly marked host

test "a round searches for as many unplanned machines as it can, whatever is waiting" {
  for seed in 0..100 {
    play(seed, (before, after) => {
      expect unplanned(after.state).size == max(unplanned(before.state).size - before.round_size, 0)
    })
  }
}

test "a newly marked host is planned in the next round, though a pause holds up a long queue" {
  var fleet = Fleet {}
  fleet.add_host("large", 1 << 30)
  for host in 0..120 { fleet.add_marked("h{host}", 20, 4096) }
  fleet.come_to_rest()

  fleet.state.limits.per_host = 0
  fleet.add_host("spare", 2048, own_limit: 1)
  fleet.add_marked("urgent", 1, 2048)
  fleet.set_limit("urgent", 1)
  expect fleet.round() and fleet.bound_for("urgent-0") == "spare"
  expect queue.take_ready_step(edit fleet.state, Moment.epoch())?.machine == "urgent-0"
}

// ## New room

// 2,400 machines are blocked, which is more than one round searches for.
fn long_line() -> Fleet {
  var fleet = Fleet {}
  for host in 0..120 { fleet.add_marked("h{host.zero_pad(3)}", 20, 4096) }
  fleet.come_to_rest()
  expect fleet.state.blocked.size() == 2_400
  fleet
}

test "a second spare goes to the second host, though it comes before all have been searched for" {
  var fleet = long_line()
  fleet.add_host("new1", 81920)
  expect fleet.round()
  fleet.add_host("new2", 81920)
  fleet.come_to_rest()
  expect fleet.state.plans.all().values().map(plan => plan.turn.host).sorted()
    == List<Text>.filled(20, "h000") + List<Text>.filled(20, "h001")
  expect fleet.state.blocked.size() == 2_360
}

test "the last host gets room that the others can't use, while the fleet keeps changing" {
  var fleet = long_line()
  fleet.add_marked("last", 1, 1024)
  fleet.come_to_rest()
  expect fleet.state.blocked.has("last-0")
  fleet.add_host("tiny", 1024)
  for round in 0..2 {
    fleet.add_host("useless-{round}", 1)
    expect fleet.round() and fleet.bound_for("last-0") == "tiny"
  }
}

fn is_jammed(state: State, host: Str) -> Bool { state.is_unmarked(host) and state.is_jammed(host) }

fn meets_jam(state: State, plan: Plan) -> Bool {
  plan.steps.any(step => {
    from = state.machines.get(step.machine)?.host else panic("the plan works")
    is_jammed(state, from) or is_jammed(state, step.to)
  })
}

fn is_ahead(state: State, machine: Str, plan: Plan) -> Bool {
  state.turn_of(state.machines.get(machine)?.host else return false) is some(turn)
    and turn < plan.turn
}

// Goes through a round's new plans in the order that they were made, and returns how many of them
// were for waiting machines.
fn expect_no_room_taken_out_of_turn(before: State, after: State) -> Int {
  var future = future_of(before, before.plans.all().values()), checked = 0
  var detour: Turn? = none  // of the latest plan to give up its shifts
  for plan in after.plans.all().values() {
    old_plan = future.plans.first_where(other => other.machine == plan.machine)
    if old_plan?.steps == plan.steps { continue }
    was_waiting =
      before.blocked.has(plan.machine) or (old_plan is some(old) and meets_jam(before, old))

    // One that was planned earlier in the round, and counted on those shifts, has just been
    // spoiled.
    if was_waiting and not (detour is some(turn) and plan.turn < turn) {
      checked += 1
      for name in before.blocked.all().keys().filter(name => after.blocked.has(name)) {
        if not is_ahead(before, name, plan) { continue }
        expect not plan.steps.any(step => future.admits(before, name, step.to))
      }
    }

    if old_plan is some(old) and old.steps.size > 1 { detour = plan.turn }
    others = future.plans.filter(other => other.machine != plan.machine)
    future = future_of(before, others + [plan])
  }

  checked
}

test "a waiting machine takes no room that an earlier host's blocked one could move straight into" {
  var checked = 0
  for seed in 0..200 {
    play(seed, (before, after) => {
      checked += expect_no_room_taken_out_of_turn(before.state, after.state)
    })
  }

  expect checked > 500
}

// Returns whether the next claim is for a waiting machine's own step.
fn expect_no_room_claimed_out_of_turn(state: State) -> Bool {
  var claimed = copy state, without = copy state
  step = queue.take_ready_step(edit claimed, Moment.epoch()) else return false
  (place, plan) = state.plans.find(it => it.machine, step.machine) else panic("it was queued")
  future = future_of(state, state.plans.all().values())
  if plan.machine != step.machine or not (future.plans.has(plan) and meets_jam(state, plan)) {
    return false
  }

  for name in state.blocked.all().keys() {
    expect not (is_ahead(state, name, plan) and future.admits(state, name, step.to))
  }

  // Nor is it all that keeps an earlier host's machine from starting, once that has been planned.
  without.plans.remove(place)
  if queue.take_ready_step(edit without, Moment.epoch()) is some(other) {
    expect not (is_ahead(state, other.machine, plan) and other.to == step.to)
  }

  true
}

test "nor does a claim give it that room, before a round or after" {
  var checked = 0
  for seed in 0..2_000 {
    var rng = random.new(u32(seed)), fleet = Fleet {}
    for _ in 0..4 { _ = fleet.add_any_host(edit rng, 4) }
    for _ in 0..4 { fleet.mark(fleet.add_any_host(edit rng, 2)) }
    fleet.come_to_rest()

    // A plan's shift is paused, and then room opens where the plan was making it.
    plan =
      rng.choice(fleet.state.plans.all().values().filter(it => it.steps.size > 1)) else continue
    to = fleet.bound_for(plan.machine) else panic("it's queued")
    fleet.set_limit(plan.steps[0].to, 0)
    for (name, _) in fleet.state.occupants(to) {
      fleet.come_to_rest()
      if fleet.state.plan_for(name) is not none { continue }
      fleet.remove_machine(name)
      loop {
        if expect_no_room_claimed_out_of_turn(fleet.state) { checked += 1 }
        if not fleet.round() { break }
      }
    }
  }

  expect checked >= 10
}

// A host with this much free, and a machine that no marked host's "picky" one may be with.
fn Fleet.add_room(edit self, name: Str, free_mib: Int, own_limit: Limit? = none) {
  @add_host(name, free_mib + 1, own_limit)
  @add_machine("on-{name}", 1, name, ["picky"])
}

// How a spare of 50 MiB comes.
type Source = added | emptied | unpaused

fn Fleet.prepare_spare(edit self, at: Int, source: Source) {
  match source {
    :added => {}
    :emptied => {
      @add_room("spare-{at}", 50)
      @add_machine("fills-{at}", 50, "spare-{at}")
    }
    :unpaused => @add_room("spare-{at}", 50, own_limit: 0)
  }
}

fn Fleet.open_spare(edit self, at: Int, source: Source) {
  match source {
    :added => @add_room("spare-{at}", 50)
    :emptied => @remove_machine("fills-{at}")
    :unpaused => @set_limit("spare-{at}", none)
  }
}

// Marks hosts whose machines wait in each of the ways, and returns those that can be helped. Any
// one of those can use a spare of 50 MiB, even if only by a shift. The others take a search to rule
// out.
fn Fleet.add_line(edit self, edit rng: random.Rng, source: Source) -> List<Text> {
  var machines = List<Text>(), jammed = List<(Text, Text)>()

  // With this host, which none of them can use, the jammed ones take a search to rule out too.
  groups: List<Name> = if source is :unpaused { ["line"] } else { [] }
  if source is :unpaused {
    @add_host("decoy", 1_100)
    @add_machine("on-decoy", 1_000, "decoy", ["line", "picky"])
  }

  for at in 0..12 {
    for picky in 0..rng.below(3) { @add_marked("picky-{at}-{picky}", 1, 1, ["picky"]) }
    (host, memory_mib) = ("h{rng.below(100)}-{at}", if rng.below(2) == 0 { 50 } else { 80 })
    @add_marked(host, 1, memory_mib, groups)
    machines.push("{host}-0")
    @add_room("nearly-{at}", 80)
    @add_machine("shiftable-{at}", 50, "nearly-{at}", groups)
    @prepare_spare(at, source)

    // A blocked machine would have queued for a paused spare.
    if rng.below(3) == 0 or source is :unpaused {
      @add_room("paused-{at}", memory_mib, own_limit: 0)
      jammed.push(("{host}-0", "paused-{at}"))
    }
  }

  for (machine, to) in jammed {
    @state.enqueue(Plan { machine, steps: [Step { machine, to }] })
  }

  @come_to_rest()
  machines
}

fn Fleet.has_clear_way(self, machine: Str) -> Bool {
  @state.plan_for(machine) is some(plan) and not meets_jam(@state, plan)
}

test "spares go down the line in the order of marking, however they fall between rounds" {
  set_time_limit(120s)
  source = each(Source.all)
  for seed in 0..if source is :added { 60 } else { 12 } {
    var rng = random.new(u32(seed)), fleet = Fleet { round_size: 1 + seed % 6 }, spares = 0
    machines = fleet.add_line(edit rng, source)
    for round in 0..40 {
      if rng.below(6) == 0 and spares < machines.size {
        fleet.open_spare(spares, source)
        spares += 1
      } else if rng.below(2) == 0 {
        fleet.changed()
      }

      _ = fleet.round()
      helped = machines.filter(name => fleet.has_clear_way(name))
      expect helped == machines[..helped.size]

      // Waiting its turn doesn't give a machine rivals.
      expect not machines.any(
        name => fleet.state.blocked.get(name)?.blocker.reason is some(:must_stay_apart)
      )
    }

    fleet.come_to_rest()
    expect machines.filter(name => fleet.has_clear_way(name)) == machines[..spares]
  }
}

test "room that a plan leaves as it goes around a jam is the first host's" {
  is_first_jammed = each(false, true)
  var fleet = Fleet {}
  fleet.add_marked("first", 1, 4, ["picky"])
  fleet.add_marked("second", 1, 8)
  fleet.add_marked("third", 1, 4)
  fleet.add_host("paused", 8, own_limit: 0)
  fleet.add_host("b", 4)
  fleet.add_machine("s", 4, "paused")
  steps = [Step { machine: "s", to: "b" }, Step { machine: "second-0", to: "paused" }]
  fleet.state.enqueue(Plan { machine: "second-0", steps })
  if is_first_jammed {
    fleet.add_host("also-paused", 4, own_limit: 0)
    fleet.state.enqueue(Plan {
      machine: "first-0",
      steps: [Step { machine: "first-0", to: "also-paused" }],
    })
  }

  fleet.come_to_rest()
  fleet.add_host("spare", 9)
  fleet.add_machine("rival", 1, "spare", ["picky"])
  fleet.come_to_rest()
  expect fleet.bound_for("second-0") == "spare" and fleet.bound_for("first-0") == "b"
}

test "room that only the last host can use reaches it, whatever keeps changing" {
  (churn, rounds_before) = (each(0..4), each(0..4))
  var fleet = Fleet { round_size: 4 }
  for host in 0..12 { fleet.add_marked("picky-{host}", 1, 1, ["picky"]) }
  for host in 0..20 { fleet.add_marked("large-{host}", 1, 1_000) }
  fleet.add_marked("last", 1, 50, ["last"])
  fleet.add_room("roomy", 100)
  fleet.add_machine("rival", 1, "roomy", ["last"])
  for m in 0..30 { fleet.add_machine("m{m}", 1, "roomy") }
  fleet.come_to_rest()
  expect fleet.state.plans.size() == 0

  for round in 0..rounds_before + 20 {
    if round == rounds_before { fleet.remove_machine("rival") }
    match churn {
      0 => fleet.changed()
      1 => fleet.add_room("useless-{round}", 1)
      2 => fleet.remove_machine("m{round}")
      else => {
        fleet.add_host("spare-{round}", 1_001)
        fleet.add_machine("on-spare-{round}", 1, "spare-{round}", ["picky", "last"])
      }
    }

    expect fleet.round()
  }

  expect fleet.bound_for("last-0") == "roomy"
}

test "blockers are renewed while the fleet keeps changing, though searches fill every round" {
  var fleet = Fleet { round_size: 4 }
  for host in 0..40 { fleet.add_marked("picky-{host}", 1, 1, ["picky"]) }
  fleet.add_marked("large", 8, 1_000)
  fleet.add_room("a", 1)
  fleet.come_to_rest()
  fleet.add_room("b", 2)
  for _ in 0..8 {
    expect fleet.round()
    fleet.changed()
  }

  for m in 0..8 {
    expect fleet.state.blocked.get("large-{m}")?.blocker.most_free_mib == 2
  }
}

test "the first host gets new room in the next round, however long the sweep has to go" {
  var fleet = Fleet { round_size: 4 }
  fleet.add_marked("first", 1, 1_000)
  for host in 0..40 { fleet.add_marked("picky-{host}", 1, 1, ["picky"]) }
  fleet.add_room("a", 1)
  fleet.come_to_rest()
  fleet.changed()
  expect fleet.round()
  fleet.add_room("spare", 1_000)
  expect fleet.round() and fleet.bound_for("first-0") == "spare"
}
