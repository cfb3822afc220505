// The stored data. Its part rules.stet has the rules that every change to it has to follow.
part rules

import server/saved_state { Tx }
import server/store
import ./access
import ./board { Step }
import ./fleet { Failing, Host, Limit, Limits, Machine, Move, Name, Outcome, Settled }
import ./planner { Blocker }

// A marked host's priority. An earlier turn comes first. The time and the name only order the marks
// that an older build saved, which have no numbers.
pub data Turn { mark_number: Int = 0, marked_at: Moment, host: Text }
pub Turn is Ordered

pub fn Turn.of(name: Str, host: Host) -> Turn? {
  Turn { mark_number: host.mark_number, marked_at: try host.marked_at, host: name }
}

// A count of the changes that have called for planning. A machine's `searched_revision` is the
// latest whose room it has had a full chance at, or 0 if it hasn't been searched for.
pub type Revision = Int

// The moves that get one machine off a marked host, and that nobody has claimed yet. It reserves no
// room, and may count on the plans ahead of it in the queue.
pub data Plan {
  machine: Text,
  steps: List<Step>,

  // Its host's turn as of the latest round, or the earliest if an older build saved it. So it's
  // never later than the host's, which is what ranks a claim's steps. It tells a claim where to
  // stop looking, decides whom the plan gives way to if it passes a jam, and is the turn in
  // `Waits`.
  turn: Turn = Turn { marked_at: Moment.epoch(), host: "" },
  searched_revision: Revision = 0,  // of the latest search that found no way around its jam
}

pub Plan is store.Row { searched_revision as "searched_at" }

// Why the latest search for a machine found no plan.
pub data Blocked { blocker: Blocker, searched_revision: Revision }
pub Blocked is store.Row { searched_revision as "revision" }

// A sweep may use a host while it has no more than this free. grants.stet says why.
pub data Grant { max_free_mib: Int, is_only_while_jammed: Bool }

pub Grant is store.Row {
  max_free_mib as "free_mib"
  is_only_while_jammed as "is_jammed"
}

// Hosts and machines are keyed by their names, moves by their ids, and plans by their places in the
// queue.
pub type State {
  pub hosts: store.Table<Text, Host, store.InMemory, HostIndexes> = store.Table(),
  pub machines: store.Table<Text, Machine, store.InMemory, MachineIndexes> = store.Table(),
  pub settled: store.Table<Text, Settled, store.InMemory, SettledIndexes> = store.Table(),
  pub plans: store.Table<Int, Plan, store.InMemory, PlanIndexes> = store.Table(),
  pub blocked: store.Table<Text, Blocked> = store.Table(),  // by machine
  pub failing: store.Table<Text, Failing> = store.Table(),  // by agent
  pub limits: Limits = Limits {},
  pub marks: Int = 0,  // counts the times that a host was marked

  // It has one row while a round of planning is due.
  pub next_round: store.Table<Text, Moment, store.InMemory, RoundIndexes> = store.Table(),
  pub revision: Revision = 0,

  // The revision at which a sweep that's under way began, and the hosts that it may use.
  pub sweep_revision: Revision? = none,
  pub sweep_grants: store.Table<Text, Grant> = store.Table(),
}

pub State is store.Tables {
  sweep_revision as "sweep_began_at"
  sweep_grants as "sweep_room"
}

pub const database = saved_state.Database<State>.new()

pub data HostIndexes { marked: store.Index<Turn> }

pub HostIndexes is store.Indexes<Text, Host> {
  fn add_keys(edit self, name: Text, host: Host) {
    if Turn.of(name, host) is some(turn) { @marked.add(turn) }
  }
}

// `room` finds a machine by each host on which it takes up room, and adds up that room.
pub data MachineIndexes {
  room: store.Index<Text>,
  group: store.Index<(Text, Text)>,  // by each of those hosts, with each of its groups
  move: store.Index<Text>,           // by its id
  moving_from: store.Index<Text>,    // by the host that its move leaves
  moving: store.Index<Text>,         // by both of its move's hosts
  in_doubt: store.Index<Text>,       // the same, if that move is silent or canceled
  agent: store.Index<Text>,          // by the agent who holds its move
  unsettled: store.Index<Int>,       // by 0 if it's moving, which a proof can count
  silence: store.Due,
}

pub MachineIndexes is store.Indexes<Text, Machine> {
  fn add_keys(edit self, _name: Text, machine: Machine) {
    claim every host: Text, group: Name {
      if is_on(machine, host) and machine.groups.has(group) { @group.has((host, group)) }
    }

    claim every host: Text, group: Name {
      if @group.has((host, group)) and not (old @group).has((host, group)) {
        is_on(machine, host) and machine.groups.has(group)
      }
    }

    claim every id: Text {
      @move.has(id) == ((old @move).has(id) or machine.move?.id == some(id))
    }

    claim every agent: Text {
      @agent.has(agent) == ((old @agent).has(agent) or machine.move?.agent == some(agent))
    }

    claim every host: Text {
      @moving.has(host) == ((old @moving).has(host) or is_moving_on(machine, host))
    }

    claim @unsettled.has(0) == ((old @unsettled).has(0) or machine.move is not none)

    @room.add_amount(machine.host, machine.memory_mib)
    for done, group in machine.groups {
      invariant every host: Text, earlier: Name {
        if is_on(machine, host) and machine.groups[..done].has(earlier) {
          @group.has((host, earlier))
        }
      }

      @group.add((machine.host, group))
      if machine.move is some(move) { @group.add((move.to, group)) }
    }

    if machine.move is some(move) {
      @room.add_amount(move.to, machine.memory_mib)
      @move.add_unique(move.id)
      @moving_from.add(machine.host)
      @moving.add(machine.host)
      @moving.add(move.to)
      if move.is_in_doubt() {
        @in_doubt.add(machine.host)
        @in_doubt.add(move.to)
      }

      @unsettled.add(0)
      @agent.add(move.agent)
      @silence.add(move.goes_silent_at())
    }
  }
}

// All but `expires` have only the moves whose disputes are open.
pub data SettledIndexes {
  expires: store.Due,
  disputes: store.Index<Text>,  // oldest first
  disputed_host: store.Index<Text>,
  disputed_machine: store.Index<Text>,
  disputed_place: store.Index<(Text, Text)>,  // by that host, with that machine
}

pub SettledIndexes is store.Indexes<Text, Settled> {
  fn add_keys(edit self, _id: Text, settled: Settled) {
    @expires.add(settled.expires_at())
    if settled.dispute is some(:open(order)) {
      @disputes.add(order)
      @disputed_host.add(settled.disputed_host())
      @disputed_machine.add(settled.machine)
      @disputed_place.add((settled.disputed_host(), settled.machine))
    }
  }
}

// A plan is found by each machine that it moves, and by its turn.
pub data PlanIndexes { machine: store.Index<Text>, turn: store.Index<Turn> }

pub PlanIndexes is store.Indexes<Int, Plan> {
  fn add_keys(edit self, _place: Int, plan: Plan) {
    @turn.add(plan.turn)
    for step in plan.steps { @machine.add_unique(step.machine) }
  }
}

pub data RoundIndexes { due: store.Due }

pub RoundIndexes is store.Indexes<Text, Moment> {
  fn add_keys(edit self, _row: Text, time: Moment) { @due.add(time) }
}

pub fn State.plan_for(self, machine: Str) -> Plan? {
  @plans.find(it => it.machine, machine).map(((_, plan)) => plan)
}

pub fn State.enqueue(edit self, take plan: Plan) {
  last_place = @plans.all().reversed().limit(1).keys().first() else 0
  host = @machines.get(plan.machine)?.host else panic("a planned machine is there")
  turn = @turn_of(host) else panic("a planned machine's host is marked")
  @plans.insert(last_place + 1, Plan { ..plan, turn })
}

pub fn State.turn_of(self, host: Str) -> Turn? { Turn.of(host, try @hosts.get(host)) }

// The machines that take up room on a host, with their names.
pub fn State.occupants(self, host: Str) -> List<(Text, Machine)> {
  @machines.all_with_key(it => it.room, host).to_list()
}

// The names of a group's machines that take up room on a host.
pub fn State.members_on(self, host: Str, group: Str) -> List<Text> {
  @machines.all_with_key(it => it.group, (host, group)).keys()
}

// Whether the host exists and isn't marked. It may be disputed.
pub fn State.is_unmarked(self, host: Str) -> Bool {
  // The rules and the routes both rely on `is_marked`, so only this would notice a mistake in it.
  claim result == (@hosts.get(host) is some(row) and row.marked_at is none)

  @hosts.get(host) is some(found) and not found.is_marked()
}

// A dispute goes by names, so it outlasts the removal of its host or its machine.
pub fn State.is_host_disputed(self, host: Str) -> Bool {
  // The rules and the routes both rely on these three, so only their claims would notice a mistake.
  claim result == any id: Text { @settled.row(id) is some(row) and disputes_host(row, host) }

  @settled.count_by(it => it.disputed_host, host) > 0
}

pub fn State.is_machine_disputed(self, name: Str) -> Bool {
  claim result == any id: Text {
    @settled.row(id) is some(row) and row.dispute is some(:open(_)) and row.machine == name
  }

  @settled.count_by(it => it.disputed_machine, name) > 0
}

// A disputed host takes only a machine that a dispute puts there, so that the record can be
// corrected.
pub fn State.is_barred_by_dispute(self, name: Str, host: Str) -> Bool {
  claim result
    == (@is_host_disputed(host) and not any id: Text {
      @settled.row(id) is some(row) and disputes_host(row, host) and row.machine == name
    })

  @is_host_disputed(host) and @settled.count_by(it => it.disputed_place, (host, name)) == 0
}

// Whether the machine is neither moving nor disputed. A disputed one may have moved already.
pub fn State.is_idle(self, name: Str, machine: Machine) -> Bool {
  machine.move is none and not @is_machine_disputed(name)
}

pub fn State.needs_to_leave(self, name: Str) -> Bool {
  @machines.get(name) is some(machine)
    and @is_idle(name, machine)
    and not @is_unmarked(machine.host)
}

pub fn State.holds_a_move(self, agent: Str) -> Bool {
  // The rules and the routes both rely on this, so only its claim would notice a mistake.
  claim result == any name: Text {
    @machines.row(name)?.move is some(move) and move.agent == agent
  }

  @machines.count_by(it => it.agent, agent) > 0
}

// The number of unsettled moves.
pub fn State.moves(self) -> Int {
  // The rules and the routes both rely on these three, so only their claims would notice a mistake.
  spec counted = @machines.rows_with(it => it.unsettled, 0)
  claim result == min(counted.size(), 1 << 50)
  claim every name: Text { counted.has(name) == (@machines.row(name)?.move is not none) }

  @machines.count_by(it => it.unsettled, 0)
}

// The number of unsettled moves to or from a host.
pub fn State.moves_on(self, host: Str) -> Int {
  spec counted = @machines.rows_with(it => it.moving, host)
  claim result == min(counted.size(), 1 << 50)
  claim every name: Text {
    counted.has(name) == (@machines.row(name) is some(machine) and is_moving_on(machine, host))
  }

  @machines.count_by(it => it.moving, host)
}

// The limit that's in force on a host.
pub fn State.limit_on(self, host: Str) -> Limit? {
  claim result
    == if @hosts.row(host)?.own_limit is some(own) { some(own) } else { @limits.per_host }

  @hosts.get(host)?.own_limit else @limits.per_host
}

pub fn State.is_at_limit(self, host: Str) -> Bool {
  @limit_on(host) is some(limit) and @moves_on(host) >= limit
}

pub fn State.is_at_total_limit(self) -> Bool { @limits.total is some(limit) and @moves() >= limit }

// Whether the host would be at its limit even if all its moves that are going well had ended.
pub fn State.is_jammed(self, host: Str) -> Bool {
  @limit_on(host) is some(limit) and @machines.count_by(it => it.in_doubt, host) >= limit
}

// Their names, sorted.
pub fn State.held_back_agents(self) -> List<Text> {
  @failing.all().keys().filter(agent => @failing.get(agent)?.is_held_back == true)
}

// ## Terms for claims

pub spec fn is_on(machine: Machine, host: Text) -> Bool {
  machine.host == host or (machine.move is some(move) and move.to == host)
}

spec fn is_moving_on(machine: Machine, host: Text) -> Bool {
  machine.move is some(move) and (machine.host == host or move.to == host)
}

// Whether the move has an open dispute, in which the second outcome puts its machine on that host.
pub spec fn disputes_host(settled: Settled, host: Text) -> Bool {
  settled.dispute is some(:open(_)) and match settled.outcome {
    :completed => host == settled.from
    :failed => host == settled.move.to
  }
}
