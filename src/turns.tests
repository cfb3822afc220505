// Whose turn it is to be searched for, and to get room. There's no server, so that each round of
// planning can be looked at, and changes can come between any two.
import server/saved_state
import ./fleet { Host, Limit, Machine, Name }
import ./queue
import ./room
import ./state { State }

data Fleet { state: State = State {} }

fn Fleet.changed(edit self) { queue.replan_soon(edit @state, Moment.epoch()) }

fn Fleet.add_host(edit self, name: Str, memory_mib: Int, own_limit: Limit? = none) {
  @state.hosts.insert(name, Host { memory_mib, own_limit })
  @changed()
}

fn Fleet.add_machine(edit self, name: Str, memory_mib: Int, host: Str, groups: List<Name> = []) {
  machine = Machine { memory_mib, groups, host }
  room.reserve(edit @state, name, machine, host)
  @state.machines.insert(name, machine)
  @changed()
}

fn Fleet.set_limit(edit self, name: Str, limit: Limit?) {
  expect @state.hosts.update(name, host => { host.own_limit = limit })
  @changed()
}

fn Fleet.mark(edit self, name: Str) {
  @state.marks += 1
  host = @state.hosts.get(name) else panic("it's in the fleet")
  @state.hosts.put(name, Host { ..host, marked_at: Moment.epoch(), mark_number: @state.marks })
  @changed()
}

// Adds a host that's filled by machines such as "name-0", and marks it.
fn Fleet.add_marked(edit self, name: Str, machines: Int, memory_mib: Int, groups: List<Name> = []) {
  @add_host(name, machines * memory_mib)
  for m in 0..machines { @add_machine("{name}-{m}", memory_mib, name, groups) }
  @mark(name)
}

// Returns false if no round was due.
fn Fleet.round(edit self) -> Bool {
  row = @state.next_round.all().keys().first() else return false
  var tx = saved_state.fake_tx("", Moment.epoch())
  queue.plan_round(edit @state, edit tx, row)
  true
}

fn Fleet.come_to_rest(edit self) {
  for _ in 0..300 {
    if not @round() { return }
  }

  panic("planning doesn't come to rest")
}

// The host that a machine is queued for.
fn Fleet.bound_for(self, machine: Str) -> Text? { @state.plan_for(machine)?.steps.last()?.to }

// ## A newly marked host

test "a newly marked host is planned in the next round, though a pause holds up a long queue" {
  var fleet = Fleet {}
  fleet.add_host("large", 1 << 30)
  for host in 0..120 { fleet.add_marked("h{host}", 20, 4096) }
  fleet.come_to_rest()

  fleet.state.limits.per_host = 0
  fleet.add_host("spare", 2048, own_limit: 1)
  fleet.add_marked("urgent", 1, 2048)
  fleet.set_limit("urgent", 1)
  expect fleet.round() and fleet.bound_for("urgent-0") == "spare"
  expect queue.take_ready_step(edit fleet.state, Moment.epoch())?.machine == "urgent-0"
}
