// Taking and giving back room on a host. A machine gets onto a host only through `reserve`.
import ./fleet { Machine, Name }
import ./state { State, is_on }

pub type Refusal = no_such_host | host_disputed | host_marked | no_room | must_stay_apart

// Says why the host can't take the machine as things stand, or returns none if it can.
pub fn refusal(state: State, machine_name: Str, machine: Machine, host_name: Str) -> Refusal? {
  claim if result is none {
    every name: Text, group: Name {
      if state.machines.row(name) is some(other) and is_on(other, host_name) {
        not (machine.groups.has(group) and other.groups.has(group))
      }
    }
  }

  // Refusing everything would keep the rules too, so each refusal has to be true.
  claim match result {
    some(:no_such_host) => state.hosts.row(host_name) is none
    some(:host_disputed) => state.is_barred_by_dispute(machine_name, host_name)
    some(:host_marked) => state.hosts.row(host_name)?.marked_at is not none
    some(:no_room) =>
      state.hosts.row(host_name) is some(row) and row.used_mib + machine.memory_mib > row.memory_mib
    some(:must_stay_apart) => any name: Text, group: Name {
      state.machines.row(name) is some(other)
        and is_on(other, host_name)
        and machine.groups.has(group)
        and other.groups.has(group)
    }
    none => true
  }

  host = state.hosts.get(host_name) else return :no_such_host
  if state.is_barred_by_dispute(machine_name, host_name) { return :host_disputed }
  if host.is_marked() { return :host_marked }
  if machine.memory_mib > host.free_mib() { return :no_room }
  if machine.groups.any(group => not state.members_on(host_name, group).is_empty()) {
    return :must_stay_apart
  }

  none
}

pub fn reserve(edit state: State, machine_name: Str, machine: Machine, host_name: Str) {
  require refusal(state, machine_name, machine, host_name) is none

  _ = state.hosts.update(host_name, host => { host.used_mib += machine.memory_mib })
}

pub fn release(edit state: State, machine: Machine, host_name: Str) {
  is_there = state.hosts.update(host_name, host => { host.used_mib -= machine.memory_mib })
  if not is_there { panic("a host isn't removed while a machine has room on it") }
}
