// A fleet with no server, so that thousands can be tried, each round of planning can be looked at,
// and changes can come between any two rounds.
import random
import ./fleet { Host, Limit, Machine, Name }
import ./room
import ./rounds
import ./state { State }

pub data Fleet { state: State = State {}, round_size: Size = 2_000 }

pub fn Fleet.changed(edit self) { rounds.replan_soon(edit @state, Moment.epoch()) }

pub fn Fleet.add_host(edit self, name: Str, memory_mib: Int, own_limit: Limit? = none) {
  @state.hosts.insert(name, Host { memory_mib, own_limit })
  @changed()
}

pub fn Fleet.add_machine(
  edit self,
  name: Str,
  memory_mib: Int,
  host: Str,
  groups: List<Name> = [],
) {
  machine = Machine { memory_mib, groups, host }
  room.reserve(edit @state, name, machine, host)
  @state.machines.insert(name, machine)
  @changed()
}

// Does nothing if the host would refuse the machine.
pub fn Fleet.try_adding(edit self, name: Str, memory_mib: Int, host: Str, groups: List<Name>) {
  if room.refusal(@state, name, Machine { memory_mib, groups, host }, host) is none {
    @add_machine(name, memory_mib, host, groups)
  }
}

pub fn Fleet.remove_machine(edit self, name: Str) {
  machine = @state.machines.get(name) else panic("it's in the fleet")
  room.release(edit @state, machine, machine.host)
  @state.machines.remove(name)
  @changed()
}

pub fn Fleet.set_limit(edit self, name: Str, limit: Limit?) {
  expect @state.hosts.update(name, host => { host.own_limit = limit })
  @changed()
}

// Which build saved a fleet's marks.
pub type Build = current | older

// All of these marks have the same time, so only their numbers can order them.
pub fn Fleet.mark(edit self, name: Str) {
  @state.marks += 1
  host = @state.hosts.get(name) else panic("it's in the fleet")
  @state.hosts.put(name, Host { ..host, marked_at: Moment.epoch(), mark_number: @state.marks })
  @changed()
}

// Such a mark has a time, but no number.
pub fn Fleet.mark_as_older_build(edit self, name: Str, time: Moment = Moment.epoch()) {
  expect @state.hosts.update(name, host => { host.marked_at = some(time) })
  @changed()
}

// Adds a host that's filled by machines such as "name-0", and marks it.
pub fn Fleet.add_marked(
  edit self,
  name: Str,
  machines: Int,
  memory_mib: Int,
  groups: List<Name> = [],
) {
  @add_host(name, machines * memory_mib)
  for m in 0..machines { @add_machine("{name}-{m}", memory_mib, name, groups) }
  @mark(name)
}

pub fn Fleet.is_round_due(self) -> Bool { rounds.is_due(@state) }

// Returns false if no round was due.
pub fn Fleet.round(edit self) -> Bool {
  if not @is_round_due() { return false }
  rounds.plan_up_to(edit @state, Moment.epoch(), @round_size)
  true
}

// Planning has to stop in fewer than this many rounds.
pub fn Fleet.come_to_rest(edit self, within: Int = 300) {
  for _ in 0..within {
    if not @round() { return }
  }

  panic("planning doesn't come to rest")
}

// The host that a machine is queued for.
pub fn Fleet.bound_for(self, machine: Str) -> Text? { @state.plan_for(machine)?.steps.last()?.to }

pub fn any_groups(edit rng: random.Rng) -> List<Name> {
  if rng.below(3) == 0 { ["g{rng.below(2)}"] } else { [] }
}
