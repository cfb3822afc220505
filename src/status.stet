// What callers are shown of hosts, machines and moves, and of what keeps a host from being empty.
import format
import json { Json }
import ./board { Step }
import ./fleet { Host, Limit, Machine, Move, Name, Settled }
import ./planner { Blocker }
import ./state { State, disputes_host, is_on }
import ./waits { Waits }

pub type HostStatus = in_service | emptying | empty | disputed

pub data HostSummary is Json {
  name: Text,
  memory_mib: Int,
  used_mib: Int,
  status: HostStatus,
  moves: Int,
  max_moves: Limit?,
}

pub fn summarize(state: State, name: Str, host: Host) -> HostSummary {
  claim (result.status is :empty)
    == (host.marked_at is not none and host.used_mib == 0 and not state.is_host_disputed(name))

  status: HostStatus = if state.is_host_disputed(name) {
    :disputed
  } else if not host.is_marked() {
    :in_service
  } else if host.used_mib > 0 {
    :emptying
  } else {
    :empty
  }

  HostSummary {
    name,
    memory_mib: host.memory_mib,
    used_mib: host.used_mib,
    status,
    moves: state.moves_on(name),
    max_moves: state.limit_on(name),
  }
}

// Nobody is told to repair a host that a machine is on, or is on its way to.
pub proof fn empty_host_has_no_machine(state: State, name: Text, machine_name: Text) {
  require state.counts_all_room()
  claim if state.hosts.row(name) is some(host)
      and state.machines.row(machine_name) is some(machine) {
    not (summarize(state, name, host).status is :empty and is_on(machine, name))
  }
}

// Nor one that a machine may be on, going by an outcome that's disputed.
pub proof fn disputed_host_is_never_empty(state: State, name: Text, host: Host, id: Text) {
  claim if state.settled.row(id) is some(settled) and disputes_host(settled, name) {
    summarize(state, name, host).status is :disputed
  }
}

// `machines` has each one that takes up room on the host.
pub data HostView is Json { summary: format.Flat<HostSummary>, machines: List<MachineView> }

pub fn view_host(state: State, waits: Waits, name: Str, host: Host) -> HostView {
  HostView {
    summary: format.Flat { value: summarize(state, name, host) },
    machines: state.occupants(name)
      .map(((machine_name, machine)) => { view_with(state, waits, machine_name, machine) }),
  }
}

pub type MachineStatus = staying | planning | queued | moving | blocked | disputed

pub data MachineView is Json {
  name: Text,
  memory_mib: Int,
  groups: List<Name>,
  host: Text,
  tries_left: Int,
  failed_on: List<Text>,
  status: MachineStatus = :staying,
  steps: List<Step>? = none,        // if it's queued, the moves that nobody has claimed yet
  waiting_for: List<Text>? = none,  // the machines whose moves those wait for
  limited_by: List<Text>? = none,   // and their hosts that are at their limits
  makes_room_for: Text? = none,     // if it's to be shifted, the machine that has the whole plan
  move: MoveView? = none,
  blocker: Blocker? = none,
}

pub fn view_machine(state: State, name: Str, machine: Machine) -> MachineView {
  // Finding the waits takes a pass over the queue, and only a queued machine needs them.
  waits = if state.plan_for(name) is none { Waits.empty() } else { Waits(state) }
  view_with(state, waits, name, machine)
}

fn view_with(state: State, waits: Waits, name: Str, machine: Machine) -> MachineView {
  view = MachineView {
    name,
    memory_mib: machine.memory_mib,
    groups: machine.groups,
    host: machine.host,
    tries_left: machine.tries_left,
    failed_on: machine.failed_on,
  }

  if view_current_move(name, machine) is some(move) {
    MachineView { ..view, status: :moving, move }
  } else if state.is_machine_disputed(name) {
    MachineView { ..view, status: :disputed }
  } else if state.plan_for(name) is some(plan) and state.needs_to_leave(plan.machine) {
    is_shift = name != plan.machine
    steps = plan.steps.filter(step => not is_shift or step.machine == name)
    makes_room_for = if is_shift { some(plan.machine) } else { none }
    limited_by = waits.limited_by(state, steps)
    MachineView {
      ..view,
      status: :queued,
      steps,
      waiting_for: waits.of_steps(steps, limited_by),
      limited_by,
      makes_room_for,
    }
  } else if state.is_unmarked(machine.host) {
    view
  } else if state.blocked.get(name) is some(blocked) {
    MachineView { ..view, status: :blocked, blocker: blocked.blocker }
  } else {
    MachineView { ..view, status: :planning }
  }
}

pub type MoveStatus = copying | canceling | silent | completed | failed

pub data MoveView is Json {
  id: Text,
  machine: Text,
  from: Text,
  to: Text,
  agent: Text,
  status: MoveStatus,
  remaining_mib: Int,
  claimed_at: Moment,
  gained_at: Moment,
  heard_at: Moment,
  canceled_by: Text?,
  settled_at: Moment? = none,
  settled_by: Text? = none,
}

pub fn find_move(state: State, id: Str) -> MoveView? {
  if state.settled.get(id) is some(settled) { return view_settled(settled) }
  (name, machine) = try state.machines.find(it => it.move, id)
  view_current_move(name, machine)
}

pub fn view_current_move(name: Str, machine: Machine) -> MoveView? {
  view_move(name, machine.host, try machine.move)
}

fn view_settled(settled: Settled) -> MoveView {
  MoveView {
    ..view_move(settled.machine, settled.from, settled.move),
    status: match settled.outcome {
      :completed => :completed
      :failed => :failed
    },
    settled_at: settled.at,
    settled_by: settled.by,
  }
}

fn view_move(machine: Str, from: Str, move: Move) -> MoveView {
  MoveView {
    id: move.id,
    machine,
    from,
    to: move.to,
    agent: move.agent,
    status: if move.is_silent { :silent } else if move.is_canceled { :canceling } else { :copying },
    remaining_mib: move.remaining_mib,
    claimed_at: move.claimed_at,
    gained_at: move.gained_at,
    heard_at: move.heard_at,
    canceled_by: move.canceled_by,
  }
}
