// What an operator is shown of a host, and of what keeps it from being empty.
import format
import json { Json }
import ./board { Step }
import ./fleet { Host, Machine, Name }
import ./planner { Blocker }
import ./state { State }

pub type HostStatus = in_service | emptying | empty

pub data HostSummary is Json { name: Text, memory_mib: Int, used_mib: Int, status: HostStatus }

pub fn summarize(name: Str, host: Host) -> HostSummary {
  status: HostStatus = if not host.is_marked() {
    :in_service
  } else if host.used_mib > 0 {
    :emptying
  } else {
    :empty
  }

  HostSummary { name, memory_mib: host.memory_mib, used_mib: host.used_mib, status }
}

// `machines` has each one that takes up room on the host.
pub data HostView is Json { summary: format.Flat<HostSummary>, machines: List<MachineView> }

pub fn view_host(state: State, name: Str, host: Host) -> HostView {
  HostView {
    summary: format.Flat { value: summarize(name, host) },
    machines: state.occupants(name)
      .map(((machine_name, machine)) => { view_machine(state, machine_name, machine) }),
  }
}

pub type MachineStatus = staying | planning | queued | blocked

pub data MachineView is Json {
  name: Text,
  memory_mib: Int,
  groups: List<Name>,
  host: Text,
  status: MachineStatus = :staying,
  steps: List<Step>? = none,  // if it's queued, the moves that nobody has claimed yet
  blocker: Blocker? = none,
}

pub fn view_machine(state: State, name: Str, machine: Machine) -> MachineView {
  view = MachineView {
    name,
    memory_mib: machine.memory_mib,
    groups: machine.groups,
    host: machine.host,
  }

  if state.is_open(machine.host) {
    view
  } else if state.plan_for(name) is some(plan) {
    MachineView { ..view, status: :queued, steps: plan.steps }
  } else if state.blocked.get(name) is some(blocked) {
    MachineView { ..view, status: :blocked, blocker: blocked.blocker }
  } else {
    MachineView { ..view, status: :planning }
  }
}
