// Random fleets, limits and outcomes, with no server, so that thousands of them can be tried.
// What's handed out is compared with a slow, plain reading of the rules.
import random
import server/saved_state { Tx }
import ./access
import ./board { Step }
import ./fleet { Host, Limit, Machine, Move }
import ./migration
import ./queue
import ./room
import ./serverless { Build, Fleet, any_groups }
import ./state { Plan, State }
import ./status

// ## The plain model

// The last by name is first.
const marking_order: List<Text> = ["h2", "h1", "h0"]

fn machine_of(state: State, name: Str) -> Machine {
  state.machines.get(name) else panic("no machine is removed")
}

fn host_of(state: State, name: Str) -> Host {
  state.hosts.get(name) else panic("no host is removed")
}

fn fills(state: State, host: Str, counts: fn(Move) -> Bool) -> Bool {
  limit = host_of(state, host).own_limit else state.limits.per_host else return false
  moves = state.machines.all().values().count(machine => {
    machine.move is some(move) and (machine.host == host or move.to == host) and counts(move)
  })

  moves >= limit
}

fn is_full(state: State, host: Str) -> Bool { fills(state, host, _ => true) }

fn is_jammed(state: State, host: Str) -> Bool {
  fills(state, host, move => move.is_silent or move.is_canceled)
}

fn meets_jam(state: State, plan: Plan) -> Bool {
  plan.steps.any(step => {
    from = machine_of(state, step.machine).host
    is_jammed(state, step.to) or (is_jammed(state, from) and not host_of(state, from).is_marked())
  })
}

fn moving(state: State) -> List<Text> {
  state.machines.all().keys().filter(name => machine_of(state, name).move is not none)
}

fn expected_step(state: State) -> Step? {
  if state.limits.total is some(total) and moving(state).size >= total { return none }
  var earlier = List<Step>(), ready = List<(Int, Step)>(), waiting = List<(Int, Step)>()
  for plan in state.plans.all().values() {
    turn = marking_order.find(machine_of(state, plan.machine).host) else continue
    for step in plan.steps {
      earlier.push(step)
      machine = machine_of(state, step.machine)
      wanted_mib = earlier
        .filter(other => other.to == step.to)
        .filter(other => not waiting.any(it => it.1 == other and turn < it.0))
        .sum(other => Int(machine_of(state, other.machine).memory_mib))

      if wanted_mib <= host_of(state, step.to).free_mib()
          and room.refusal(state, step.machine, machine, step.to) is none
          and not is_full(state, machine.host)
          and not is_full(state, step.to) {
        ready.push((turn, step))

        // A waiting machine that has found room without its shifts holds up no earlier host's step.
        if step.machine == plan.machine and meets_jam(state, plan) { waiting.push((turn, step)) }
      }
    }
  }

  first = try ready.map(it => it.0).min()
  ready.first_where(it => it.0 == first).map(it => it.1)
}

// The machines that a host will have once the moves under way and the whole queue are done.
fn future_of(state: State, host: Str) -> List<Machine> {
  steps = state.plans.all().values().flat_map(plan => plan.steps)
  state.machines.all().to_list().filter_map(((name, machine)) => {
    to = steps.first_where(step => step.machine == name)?.to else machine.move?.to else machine.host
    may_stay = machine.host == host and machine.move?.is_in_doubt() == true
    if to == host or may_stay { some(machine) } else { none }
  })
}

fn has_clear_place(state: State, machine: Machine) -> Bool {
  state.hosts.all().to_list().any(((name, host)) => {
    others = future_of(state, name)
    not host.is_marked()
      and not is_jammed(state, name)
      and others.sum(other => Int(other.memory_mib)) + machine.memory_mib <= host.memory_mib
      and not others.any(other => other.groups.any(group => machine.groups.has(group)))
  })
}

// ## A repair

data Repair { rng: random.Rng, fleet: Fleet, seen: Map<Text, Int> = Map() }

fn as_agent() -> Tx { saved_state.fake_tx("ann", Moment.epoch() + 1h) }

// Twelve hosts that are nearly full, of which three are marked.
fn crowded_repair(seed: Int, marked_by: Build) -> Repair {
  var rng = random.new(u32(seed)), fleet = Fleet {}
  for host in 0..12 { fleet.add_host("h{host}", 10 + rng.below(5)) }
  for name in 0..36 {
    groups = any_groups(edit rng)
    host = rng.below(12)
    memory_mib = if host < 3 {
      if rng.below(3) == 0 { 8 } else { 1 }
    } else {
      3 + rng.below(3)
    }

    fleet.try_adding("m{name}", memory_mib, "h{host}", groups)
  }

  for turn, host in marking_order {
    match marked_by {
      :current => fleet.mark(host)
      :older => fleet.mark_as_older_build(host, Moment.epoch() + 1s * turn)
    }
  }

  Repair { rng, fleet }
}

fn Repair.catch_up(edit self) { @fleet.come_to_rest(within: 20) }

// A limit takes no machine's plan away, and changes none unless a jam is in some plan's way.
fn Repair.change_a_limit(edit self) {
  limit = Limit.of(@rng.below(4) - 1)
  match @rng.below(8) {
    0 => @fleet.state.limits.total = limit
    1 => @fleet.state.limits.per_host = limit
    2..=3 => {
      // Other plans may count on a shift, so these are the hardest jams to get around.
      plan =
        @rng.choice(@fleet.state.plans.all().values().filter(it => it.steps.size > 1)) else return
      @fleet.set_limit(plan.steps[0].to, 0)
    }
    else => @fleet.set_limit("h{@rng.below(12)}", limit)
  }

  before = @fleet.state.plans.all().values()
  @fleet.changed()
  @catch_up()
  is_any_jammed = before.any(plan => meets_jam(@fleet.state, plan))
  for plan in before {
    now = @fleet.state.plan_for(plan.machine) else panic("a queued machine has lost its plan")
    if now.steps == plan.steps { continue }
    expect is_any_jammed
    @seen.increment(if meets_jam(@fleet.state, plan) { "went around a jam" } else { "displaced" })
  }
}

fn Repair.claim_move(edit self) -> Bool {
  expected = expected_step(@fleet.state)
  var tx = as_agent()
  first = @fleet.state.plans.all().values().first()?.steps.first()
  step = queue.take_ready_step(edit @fleet.state, tx.now)
  expect step == expected
  (name, to) = (step?.machine else return false, step?.to else return false)
  if step != first { @seen.increment("out of order") }
  machine = machine_of(@fleet.state, name)
  room.reserve(edit @fleet.state, name, machine, to)
  id = "{name} {@fleet.state.settled.size()}"
  move = Move(id, to, "ann", machine.memory_mib, Moment.epoch())
  @fleet.state.machines.put(name, Machine { ..machine, move })
  @catch_up()
  true
}

fn Repair.end_or_silence_a_move(edit self, goes_well: Bool) {
  name = @rng.choice(moving(@fleet.state)) else return
  move = machine_of(@fleet.state, name).move else panic("it's moving")
  var tx = as_agent()
  match if goes_well { 2 } else { @rng.below(4) } {
    0 => if not move.is_silent { migration.mark_silent(edit @fleet.state, edit tx, name) }
    1 => migration.settle(edit @fleet.state, tx, move.id, :failed)
    else => migration.settle(edit @fleet.state, tx, move.id, :completed)
  }

  @catch_up()
}

fn Repair.cancel_a_move(edit self) {
  name = @rng.choice(moving(@fleet.state)) else return
  move = machine_of(@fleet.state, name).move else panic("it's moving")
  migration.cancel(
    edit @fleet.state,
    saved_state.fake_tx("olga", as_agent().now, access.operator_role),
    move.id,
  )
  @catch_up()
}

fn Repair.expect_true_waits(edit self) {
  is_idle = expected_step(@fleet.state) is none and not @fleet.state.is_at_total_limit()
  for plan in @fleet.state.plans.all().values() {
    machine = machine_of(@fleet.state, plan.machine)
    view = status.view_machine(@fleet.state, plan.machine, machine)
    hosts = plan.steps.flat_map(step => [machine_of(@fleet.state, step.machine).host, step.to])
    full = Set.of(hosts.filter(host => is_full(@fleet.state, host))).keys().sorted()
    expect view.limited_by == full

    awaited = view.waiting_for else panic("it's queued")
    expect awaited.all(name => machine_of(@fleet.state, name).move is not none)
    for name in moving(@fleet.state) {
      is_in_way = machine_of(@fleet.state, name).hosts().any(host => full.has(host))
      expect not is_in_way or awaited.has(name) or awaited.size == 10
    }

    // Unless something is paused, whatever can't start is waiting for a move.
    has_pause = @fleet.state.hosts.all().keys().any(host => fills(@fleet.state, host, _ => false))
    expect not is_idle or has_pause or not awaited.is_empty()

    if meets_jam(@fleet.state, plan) {
      @seen.increment("no way around")
      expect plan.steps.size > 1 or not has_clear_place(@fleet.state, machine)
    }
  }
}

// With every limit at least 1, and every move completed.
fn Repair.run_to_the_end(edit self) {
  if @fleet.state.limits.total == 0 { @fleet.state.limits.total = 1 }
  if @fleet.state.limits.per_host == 0 { @fleet.state.limits.per_host = 1 }
  for name in @fleet.state.hosts.all().keys() {
    if host_of(@fleet.state, name).own_limit == 0 { @fleet.set_limit(name, 1) }
  }

  @fleet.changed()
  @catch_up()
  for _ in 0..100 {
    while @claim_move() {}
    @expect_true_waits()
    if moving(@fleet.state).is_empty() {
      expect @fleet.state.plans.size() == 0
      return
    }

    @end_or_silence_a_move(goes_well: true)
  }

  panic("machines are being moved in circles")
}

test "under random limits, the right move is next, jams are avoided, and the queue runs to its end" {
  set_time_limit(120s)
  marked_by = each(Build.all)
  var seen = Map<Text, Int>()
  for seed in 0..900 {
    var repair = crowded_repair(seed, marked_by)
    repair.catch_up()
    for _ in 0..16 {
      match repair.rng.below(4) {
        0..=1 => repair.change_a_limit()
        2 => _ = repair.claim_move()
        else => repair.end_or_silence_a_move(goes_well: false)
      }

      // Cancels make some of the cases below rarer, so only the last fleets have them.
      if seed >= 700 and repair.rng.below(4) == 0 { repair.cancel_a_move() }
      repair.expect_true_waits()
    }

    repair.run_to_the_end()
    for what, count in repair.seen { seen.get_or_insert(what, 0) += count }
  }

  for what in ["out of order", "went around a jam", "displaced", "no way around"] {
    expect (seen.get(what) else 0) >= 10
  }
}
