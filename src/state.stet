// The stored data, and the rules that every change to it has to follow.
import server/saved_state { Tx }
import server/store
import ./access
import ./board { Step }
import ./changes
import ./fleet { Failing, Host, Limit, Limits, Machine, Name, Settled }
import ./planner { Blocker }

// A marked host's priority. An earlier turn comes first. The time and the name only order the marks
// that an older build saved, which have no numbers.
pub data Turn { mark_number: Int = 0, marked_at: Moment, host: Text }
pub Turn is Ordered

pub fn Turn.of(name: Str, host: Host) -> Turn? {
  Turn { mark_number: host.mark_number, marked_at: try host.marked_at, host: name }
}

// A count of the changes that have called for planning. A machine's `searched_revision` is the
// latest whose room it has had a full chance at, or 0 if it hasn't been searched for.
pub type Revision = Int

// The moves that get one machine off a marked host, and that nobody has claimed yet. It reserves no
// room, and may count on the plans ahead of it in the queue.
pub data Plan {
  machine: Text,
  steps: List<Step>,

  // Its host's turn as of the latest round, or the earliest if an older build saved it. So it's
  // never later than the host's, which is what ranks a claim's steps. It tells a claim where to
  // stop looking, decides whom the plan gives way to if it passes a jam, and is the turn in
  // `Waits`.
  turn: Turn = Turn { marked_at: Moment.epoch(), host: "" },
  searched_revision: Revision = 0,  // of the latest search that found no way around its jam
}

pub Plan is store.Row { searched_revision as "searched_at" }

// Why the latest search for a machine found no plan.
pub data Blocked { blocker: Blocker, searched_revision: Revision }
pub Blocked is store.Row { searched_revision as "revision" }

// A sweep may use a host while it has no more than this free. grants.stet says why.
pub data Grant { max_free_mib: Int, is_only_while_jammed: Bool }

pub Grant is store.Row {
  max_free_mib as "free_mib"
  is_only_while_jammed as "is_jammed"
}

// Hosts and machines are keyed by their names, moves by their ids, and plans by their places in the
// queue.
pub type State {
  pub hosts: store.Table<Text, Host, store.InMemory, HostIndexes> = store.Table(),
  pub machines: store.Table<Text, Machine, store.InMemory, MachineIndexes> = store.Table(),
  pub settled: store.Table<Text, Settled, store.InMemory, SettledIndexes> = store.Table(),
  pub plans: store.Table<Int, Plan, store.InMemory, PlanIndexes> = store.Table(),
  pub blocked: store.Table<Text, Blocked> = store.Table(),  // by machine
  pub failing: store.Table<Text, Failing> = store.Table(),  // by agent
  pub limits: Limits = Limits {},
  pub marks: Int = 0,  // counts the times that a host was marked

  // It has one row while a round of planning is due.
  pub next_round: store.Table<Text, Moment, store.InMemory, RoundIndexes> = store.Table(),
  pub revision: Revision = 0,

  // The revision at which a sweep that's under way began, and the hosts that it may use.
  pub sweep_revision: Revision? = none,
  pub sweep_grants: store.Table<Text, Grant> = store.Table(),
}

pub State is store.Tables {
  sweep_revision as "sweep_began_at"
  sweep_grants as "sweep_room"
}

pub const database = saved_state.Database<State>.new()

pub data HostIndexes { marked: store.Index<Turn> }

pub HostIndexes is store.Indexes<Text, Host> {
  fn add_keys(edit self, name: Text, host: Host) {
    if Turn.of(name, host) is some(turn) { @marked.add(turn) }
  }
}

// `room` finds a machine by each host on which it takes up room, and adds up that room.
pub data MachineIndexes {
  room: store.Index<Text>,
  group: store.Index<(Text, Text)>,  // by each of those hosts, with each of its groups
  move: store.Index<Text>,           // by its id
  moving_from: store.Index<Text>,    // by the host that its move leaves
  moving: store.Index<Text>,         // by both of its move's hosts
  in_doubt: store.Index<Text>,       // the same, if that move is silent or canceled
  agent: store.Index<Text>,          // by the agent who holds its move
  unsettled: store.Index<Int>,       // by 0 if it's moving, which a proof can count
  silence: store.Due,
}

pub MachineIndexes is store.Indexes<Text, Machine> {
  fn add_keys(edit self, _name: Text, machine: Machine) {
    claim every host: Text, group: Name {
      if is_on(machine, host) and machine.groups.has(group) { @group.has((host, group)) }
    }

    claim every host: Text, group: Name {
      if @group.has((host, group)) and not (old @group).has((host, group)) {
        is_on(machine, host) and machine.groups.has(group)
      }
    }

    claim every id: Text {
      @move.has(id) == ((old @move).has(id) or machine.move?.id == some(id))
    }

    claim every agent: Text {
      @agent.has(agent) == ((old @agent).has(agent) or machine.move?.agent == some(agent))
    }

    claim every host: Text {
      @moving.has(host) == ((old @moving).has(host) or is_moving_on(machine, host))
    }

    claim @unsettled.has(0) == ((old @unsettled).has(0) or machine.move is not none)

    @room.add_amount(machine.host, machine.memory_mib)
    for done, group in machine.groups {
      invariant every host: Text, earlier: Name {
        if is_on(machine, host) and machine.groups[..done].has(earlier) {
          @group.has((host, earlier))
        }
      }

      @group.add((machine.host, group))
      if machine.move is some(move) { @group.add((move.to, group)) }
    }

    if machine.move is some(move) {
      @room.add_amount(move.to, machine.memory_mib)
      @move.add_unique(move.id)
      @moving_from.add(machine.host)
      @moving.add(machine.host)
      @moving.add(move.to)
      if move.is_in_doubt() {
        @in_doubt.add(machine.host)
        @in_doubt.add(move.to)
      }

      @unsettled.add(0)
      @agent.add(move.agent)
      @silence.add(move.goes_silent_at())
    }
  }
}

// All but `expires` have only the moves whose disputes are open.
pub data SettledIndexes {
  expires: store.Due,
  disputes: store.Index<Text>,  // oldest first
  disputed_host: store.Index<Text>,
  disputed_machine: store.Index<Text>,
  disputed_place: store.Index<(Text, Text)>,  // by that host, with that machine
}

pub SettledIndexes is store.Indexes<Text, Settled> {
  fn add_keys(edit self, _id: Text, settled: Settled) {
    @expires.add(settled.expires_at())
    if settled.dispute is some(:open(order)) {
      @disputes.add(order)
      @disputed_host.add(settled.disputed_host())
      @disputed_machine.add(settled.machine)
      @disputed_place.add((settled.disputed_host(), settled.machine))
    }
  }
}

// A plan is found by each machine that it moves, and by its turn.
pub data PlanIndexes { machine: store.Index<Text>, turn: store.Index<Turn> }

pub PlanIndexes is store.Indexes<Int, Plan> {
  fn add_keys(edit self, _place: Int, plan: Plan) {
    @turn.add(plan.turn)
    for step in plan.steps { @machine.add_unique(step.machine) }
  }
}

pub data RoundIndexes { due: store.Due }

pub RoundIndexes is store.Indexes<Text, Moment> {
  fn add_keys(edit self, _row: Text, time: Moment) { @due.add(time) }
}

pub fn State.plan_for(self, machine: Str) -> Plan? {
  @plans.find(it => it.machine, machine).map(((_, plan)) => plan)
}

pub fn State.enqueue(edit self, take plan: Plan) {
  last_place = @plans.all().reversed().limit(1).keys().first() else 0
  host = @machines.get(plan.machine)?.host else panic("a planned machine is there")
  turn = @turn_of(host) else panic("a planned machine's host is marked")
  @plans.insert(last_place + 1, Plan { ..plan, turn })
}

pub fn State.turn_of(self, host: Str) -> Turn? { Turn.of(host, try @hosts.get(host)) }

// The machines that take up room on a host, with their names.
pub fn State.occupants(self, host: Str) -> List<(Text, Machine)> {
  @machines.all_with_key(it => it.room, host).to_list()
}

// The names of a group's machines that take up room on a host.
pub fn State.members_on(self, host: Str, group: Str) -> List<Text> {
  @machines.all_with_key(it => it.group, (host, group)).keys()
}

// Whether the host exists and isn't marked. It may be disputed.
pub fn State.is_unmarked(self, host: Str) -> Bool {
  // The rules and the routes both rely on `is_marked`, so only this would notice a mistake in it.
  claim result == (@hosts.get(host) is some(row) and row.marked_at is none)

  @hosts.get(host) is some(found) and not found.is_marked()
}

// A dispute goes by names, so it outlasts the removal of its host or its machine.
pub fn State.is_host_disputed(self, host: Str) -> Bool {
  // The rules and the routes both rely on these three, so only their claims would notice a mistake.
  claim result == any id: Text { @settled.row(id) is some(row) and disputes_host(row, host) }

  @settled.count_by(it => it.disputed_host, host) > 0
}

pub fn State.is_machine_disputed(self, name: Str) -> Bool {
  claim result == any id: Text {
    @settled.row(id) is some(row) and row.dispute is some(:open(_)) and row.machine == name
  }

  @settled.count_by(it => it.disputed_machine, name) > 0
}

// A disputed host takes only a machine that a dispute puts there, so that the record can be
// corrected.
pub fn State.is_barred_by_dispute(self, name: Str, host: Str) -> Bool {
  claim result
    == (@is_host_disputed(host) and not any id: Text {
      @settled.row(id) is some(row) and disputes_host(row, host) and row.machine == name
    })

  @is_host_disputed(host) and @settled.count_by(it => it.disputed_place, (host, name)) == 0
}

// Whether the machine is neither moving nor disputed. A disputed one may have moved already.
pub fn State.is_idle(self, name: Str, machine: Machine) -> Bool {
  machine.move is none and not @is_machine_disputed(name)
}

pub fn State.needs_to_leave(self, name: Str) -> Bool {
  @machines.get(name) is some(machine)
    and @is_idle(name, machine)
    and not @is_unmarked(machine.host)
}

pub fn State.holds_a_move(self, agent: Str) -> Bool {
  // The rules and the routes both rely on this, so only its claim would notice a mistake.
  claim result == any name: Text {
    @machines.row(name)?.move is some(move) and move.agent == agent
  }

  @machines.count_by(it => it.agent, agent) > 0
}

// The number of unsettled moves.
pub fn State.moves(self) -> Int {
  // The rules and the routes both rely on these three, so only their claims would notice a mistake.
  spec counted = @machines.rows_with(it => it.unsettled, 0)
  claim result == min(counted.size(), 1 << 50)
  claim every name: Text { counted.has(name) == (@machines.row(name)?.move is not none) }

  @machines.count_by(it => it.unsettled, 0)
}

// The number of unsettled moves to or from a host.
pub fn State.moves_on(self, host: Str) -> Int {
  spec counted = @machines.rows_with(it => it.moving, host)
  claim result == min(counted.size(), 1 << 50)
  claim every name: Text {
    counted.has(name) == (@machines.row(name) is some(machine) and is_moving_on(machine, host))
  }

  @machines.count_by(it => it.moving, host)
}

// The limit that's in force on a host.
pub fn State.limit_on(self, host: Str) -> Limit? {
  claim result
    == if @hosts.row(host)?.own_limit is some(own) { some(own) } else { @limits.per_host }

  @hosts.get(host)?.own_limit else @limits.per_host
}

pub fn State.is_at_limit(self, host: Str) -> Bool {
  @limit_on(host) is some(limit) and @moves_on(host) >= limit
}

pub fn State.is_at_total_limit(self) -> Bool { @limits.total is some(limit) and @moves() >= limit }

// Whether the host would be at its limit even if all its moves that are going well had ended.
pub fn State.is_jammed(self, host: Str) -> Bool {
  @limit_on(host) is some(limit) and @machines.count_by(it => it.in_doubt, host) >= limit
}

// Their names, sorted.
pub fn State.held_back_agents(self) -> List<Text> {
  @failing.all().keys().filter(agent => @failing.get(agent)?.is_held_back == true)
}

pub State is saved_state.Stored {
  // This runs after every change, whichever route or job made it. If a rule is broken, nothing is
  // saved.
  fn rules(before: State, after: State, edit tx: Tx) {
    // The rules never depend on the plans, which are only proposals.
    State {
      hosts,
      machines,
      settled,
      failing,
      limits,
      marks,
      plans: _,
      blocked: _,
      next_round: _,
      revision: _,
      sweep_revision: _,
      sweep_grants: _,
    } = after

    // A Host's type keeps `used_mib` within its memory, so a true count rules out overfilling.
    room_is_counted = hosts.all_changes(before.hosts, (name, _, _) => after.counts_room_on(name))
      and machines.all_changes(before.machines, (_, was, now) => {
        (hosts_of(was) + hosts_of(now)).all(host => after.counts_room_on(host))
      })

    tx.guard_rule("a host's used memory is that of its machines", room_is_counted)

    are_apart = machines.all_changes(before.machines, (name, _, now) => {
      machine = now else return true
      machine.hosts()
        .all(host => machine.groups.all(group => after.members_on(host, group) == [name]))
    })

    tx.guard_rule("machines that must stay apart never share a host", are_apart)

    avoids_marked = machines.all_changes(before.machines, (_, was, now) => {
      hosts_of(now).all(host => hosts_of(was).has(host) or before.is_unmarked(host))
    })

    kept_avoids_marked = tx.keeps_rule("nothing new is sent to a marked host", avoids_marked)
    proved require kept_avoids_marked

    ends_when_settled = machines.all_changes(before.machines, (_, was, now) => {
      old_machine = was else return true
      move = old_machine.move else return now is none or now?.host == some(old_machine.host)
      machine = now else return false
      if machine.move is some(same) {
        machine.host == old_machine.host and same.id == move.id and same.to == move.to
      } else {
        outcome = settled.get(move.id)?.outcome else return false
        ends_on = if outcome is :completed { move.to } else { old_machine.host }
        machine.host == ends_on and not before.settled.has(move.id)
      }
    })

    kept_ends_when_settled =
      tx.keeps_rule("a move ends only when it's settled, on the right host", ends_when_settled)
    proved require kept_ends_when_settled

    has_right_settler = machines.all_changes(before.machines, (_, was, now) => {
      move = was?.move else return true
      if now?.move is some(same) { return same.agent == move.agent }
      move.agent == tx.user_id or (move.is_silent and tx.role == access.operator_role)
    })

    kept_has_right_settler =
      tx.keeps_rule("nobody settles a move behind its agent's back", has_right_settler)
    proved require kept_has_right_settler

    // The first two rules trust these figures, so they'd miss a change that rewrote them.
    stay_as_added = hosts.all_changes(before.hosts, (_, was, now) => changes.keeps_memory(was, now))
      and machines.all_changes(before.machines, (_, was, now) => changes.keeps_needs(was, now))

    kept_stay_as_added = tx.keeps_rule("memory and groups stay as they were added", stay_as_added)
    proved require kept_stay_as_added

    cancels_are_final = machines.all_changes(
      before.machines,
      (_, was, now) => changes.keeps_cancel(was?.move, now?.move),
    )
    kept_cancels_are_final = tx.keeps_rule("a cancel is final", cancels_are_final)
    proved require kept_cancels_are_final

    // An operator's right to settle a move rests on the next three.
    are_claimed = machines.all_changes(before.machines, (_, was, now) => {
      changes.is_claimed_by_agent(was?.move, now, tx)
    })

    kept_are_claimed =
      tx.keeps_rule("a move starts afresh, with the agent who claims it", are_claimed)
    proved require kept_are_claimed

    silence_is_true = machines.all_changes(before.machines, (_, was, now) => {
      changes.is_silent_only_after_a_minute(was?.move, now?.move, tx)
    })

    kept_silence_is_true =
      tx.keeps_rule("a move is silent only after a minute with no report", silence_is_true)
    proved require kept_silence_is_true

    has_right_reporter = machines.all_changes(before.machines, (_, was, now) => {
      changes.is_reported_by_its_agent(was?.move, now?.move, tx)
    })

    kept_has_right_reporter =
      tx.keeps_rule("only its agent's reports change a move", has_right_reporter)
    proved require kept_has_right_reporter

    has_right_canceler = machines.all_changes(before.machines, (_, was, now) => {
      changes.is_canceled_by_operator_or_stall(was?.move, now?.move, tx)
    })

    kept_has_right_canceler =
      tx.keeps_rule("a move is only canceled by an operator or a stall", has_right_canceler)
    proved require kept_has_right_canceler

    outcomes_stand =
      settled.all_changes(before.settled, (_, was, now) => changes.keeps_outcome(was, now, tx))
    kept_outcomes_stand = tx.keeps_rule("the first outcome stands for 30 days", outcomes_stand)
    proved require kept_outcomes_stand

    // An outcome that was recorded ahead of time would stand, and shut out the agent's own.
    outcomes_are_true = settled.all_changes(before.settled, (id, was, now) => {
      was is not none or changes.records_an_ending(id, now else return true, before, after, tx)
    })

    kept_outcomes_are_true =
      tx.keeps_rule("an outcome is recorded only as its move ends", outcomes_are_true)
    proved require kept_outcomes_are_true

    // A machine that was struck off the records would still be running, on a host shown as empty.
    keeps_hosts_and_marks =
      hosts.all_changes(before.hosts, (_, was, now) => changes.keeps_host_and_mark(was, now))
    has_right_editor = tx.role == access.operator_role
      or (keeps_hosts_and_marks
        and machines.all_changes(
          before.machines,
          (_, was, now) => was is not none and now is not none,
        ))

    kept_has_right_editor =
      tx.keeps_rule("only an operator adds, removes, marks or unmarks", has_right_editor)
    proved require kept_has_right_editor

    marks_are_in_order = marks >= before.marks
      and hosts.all_changes(before.hosts, (_, was, now) => {
        changes.keeps_turn(was, now, before.marks, marks)
      })

    kept_marks_are_in_order =
      tx.keeps_rule("a new mark goes last, and a marked host keeps its turn", marks_are_in_order)
    proved require kept_marks_are_in_order

    avoids_disputed = machines.all_changes(before.machines, (name, was, now) => {
      hosts_of(now)
        .all(host => hosts_of(was).has(host) or not before.is_barred_by_dispute(name, host))
    })

    kept_avoids_disputed = tx.keeps_rule("a disputed host takes no other machine", avoids_disputed)
    proved require kept_avoids_disputed

    disputed_hosts_stay = hosts.all_changes(before.hosts, (name, _, now) => {
      now is not none or not before.is_host_disputed(name)
    })

    kept_disputed_hosts_stay = tx.keeps_rule("a disputed host isn't removed", disputed_hosts_stay)
    proved require kept_disputed_hosts_stay

    disputed_machines_stay = machines.all_changes(before.machines, (name, was, now) => {
      was?.move is not none or now?.move is none or not before.is_machine_disputed(name)
    })

    kept_disputed_machines_stay =
      tx.keeps_rule("a disputed machine starts no move", disputed_machines_stay)
    proved require kept_disputed_machines_stay

    disputes_are_in_order =
      settled.all_changes(before.settled, (_, was, now) => changes.keeps_dispute(was, now, tx))
    kept_disputes_are_in_order =
      tx.keeps_rule("a dispute opens once, and only an operator ends it", disputes_are_in_order)
    proved require kept_disputes_are_in_order

    holds_are_kept = machines.all_changes(before.machines, (_, was, now) => {
      changes.respects_hold(was?.move, now?.move, before, tx)
    })

    kept_holds_are_kept = tx.keeps_rule(
      "a held-back agent gets one move at a time, a minute after it failed",
      holds_are_kept,
    )
    proved require kept_holds_are_kept

    // That rule trusts `failing`, which has to follow each outcome from an agent, and nothing else.
    is_agent = tx.role != access.operator_role
    settles_a_move = not settled.all_changes(before.settled, (_, was, _) => was is not none)
    failures_are_counted = failing.all_changes(
      before.failing,
      (agent, _, _) => agent == tx.user_id and is_agent and settles_a_move,
    )
      and settled.all_changes(before.settled, (_, was, now) => {
        if was is not none or not is_agent { return true }
        outcome = now?.outcome else return true
        changes.counts_outcome(before.failing.get(tx.user_id), failing.get(tx.user_id), outcome, tx)
      })

    kept_failures_are_counted =
      tx.keeps_rule("a hold follows its agent's own outcomes", failures_are_counted)
    proved require kept_failures_are_counted

    are_within_limits = machines.all_changes(before.machines, (_, was, now) => {
      changes.respects_limits(was?.move, now, before, after)
    })

    kept_are_within_limits = tx.keeps_rule("no move starts past a limit", are_within_limits)
    proved require kept_are_within_limits

    keeps_limits = limits == before.limits
      and hosts.all_changes(before.hosts, (_, was, now) => was?.own_limit == now?.own_limit)
    has_right_limiter = keeps_limits or tx.role == access.operator_role
    kept_has_right_limiter = tx.keeps_rule("only an operator changes a limit", has_right_limiter)
    proved require kept_has_right_limiter

    // An operator's change may cancel a move, but not as a side effect of one of these.
    cancels_stand_alone = (keeps_limits and keeps_hosts_and_marks)
      or machines.all_changes(
        before.machines,
        (_, was, now) => not changes.cancels(was?.move, now?.move),
      )
    kept_cancels_stand_alone =
      tx.keeps_rule("a change to a limit or a mark cancels no move", cancels_stand_alone)
    proved require kept_cancels_stand_alone

    tries_are_kept =
      machines.all_changes(before.machines, (_, was, now) => changes.keeps_tries(was, now, after))
    kept_tries_are_kept = tx.keeps_rule("only a failed move uses up a try", tries_are_kept)
    proved require kept_tries_are_kept

    tries_are_spared =
      machines.all_changes(before.machines, (_, was, now) => changes.spares_tries(was, now, after))
    kept_tries_are_spared =
      tx.keeps_rule("a move that an operator canceled costs no try", tries_are_spared)
    proved require kept_tries_are_spared

    // The first two rules, and that on marks, are about all of the rows together, so they're proved
    // in that form.
    if not tx.skips_proof {
      proved require if before.counts_all_room() { after.counts_all_room() }
      proved require if before.keeps_groups_apart() { after.keeps_groups_apart() }
      proved require if before.counts_all_marks() { after.counts_all_marks() }
      proved require if before.counts_all_marks() { keeps_order_of_marks(before, after) }
    }
  }
}

fn hosts_of(machine: Machine?) -> List<Text> { machine?.hosts() else [] }

fn State.counts_room_on(self, host: Str) -> Bool {
  (@hosts.get(host)?.used_mib else 0) == @machines.sum_by(it => it.room, host)
}

// ## What's true of every saved State

pub spec fn is_on(machine: Machine, host: Text) -> Bool {
  machine.host == host or (machine.move is some(move) and move.to == host)
}

spec fn is_moving_on(machine: Machine, host: Text) -> Bool {
  machine.move is some(move) and (machine.host == host or move.to == host)
}

// Whether the move has an open dispute, in which the second outcome puts its machine on that host.
pub spec fn disputes_host(settled: Settled, host: Text) -> Bool {
  settled.dispute is some(:open(_)) and match settled.outcome {
    :completed => host == settled.from
    :failed => host == settled.move.to
  }
}

// The memory of all the machines on a host, including those that are arriving or leaving.
spec fn State.load_on(self, host: Text) -> Int {
  @machines.sum(machine => if is_on(machine, host) { Int(machine.memory_mib) } else { 0 })
}

pub spec fn State.counts_all_room(self) -> Bool {
  every host: Text { @load_on(host) == (@hosts.row(host)?.used_mib else 0) }
}

spec fn State.keeps_groups_apart(self) -> Bool {
  every one: Text, other: Text, host: Text, group: Name {
    if one != other and @machines.row(one) is some(a) and @machines.row(other) is some(b) {
      not (is_on(a, host) and is_on(b, host) and a.groups.has(group) and b.groups.has(group))
    }
  }
}

spec fn State.counts_all_marks(self) -> Bool {
  @marks >= 0 and every name: Text { (@hosts.row(name)?.mark_number else 0) <= @marks }
}

// A host that stays marked keeps its turn, and any that's newly marked comes after it.
spec fn keeps_order_of_marks(before: State, after: State) -> Bool {
  every name: Text, other: Text {
    if before.turn_of(name) is some(was) and after.turn_of(name) is some(now) {
      now == was
        and if before.turn_of(other) is none and after.turn_of(other) is some(new) { now < new }
    }
  }
}

pub proof fn new_state_is_valid() {
  claim State {}.counts_all_room() and State {}.keeps_groups_apart() and State {}.counts_all_marks()
}

pub proof fn no_host_is_overfilled(state: State, name: Text) {
  require state.counts_all_room()
  claim state.load_on(name)
    <= if state.hosts.row(name) is some(host) { Int(host.memory_mib) } else { 0 }
}
