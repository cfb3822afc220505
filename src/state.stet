// The stored data, and the rules that every change to it has to follow.
import server/saved_state { Tx }
import server/store
import ./fleet { Host, Machine }

// Hosts and machines are keyed by their names.
pub type State {
  pub hosts: store.Table<Text, Host> = store.Table(),
  pub machines: store.Table<Text, Machine, store.InMemory, MachineIndexes> = store.Table(),
}

pub State is store.Tables

pub const database = saved_state.Database<State>.new()

// `room` finds a machine by each host on which it takes up room, and adds up that room.
pub data MachineIndexes { room: store.Index<Text> }

pub MachineIndexes is store.Indexes<Text, Machine> {
  fn add_keys(edit self, _name: Text, machine: Machine) {
    @room.add_amount(machine.host, machine.memory_mib)
  }
}

// The machines that take up room on a host, with their names.
pub fn State.occupants(self, host: Str) -> List<(Text, Machine)> {
  @machines.all_with_key(it => it.room, host).to_list()
}

pub fn State.is_open(self, host: Str) -> Bool {
  @hosts.get(host) is some(found) and not found.is_marked()
}

pub State is saved_state.Stored {
  // This runs after every change, whichever route or job made it. If a rule is broken, nothing is
  // saved.
  fn rules(before: State, after: State, edit tx: Tx) {
    State { hosts, machines } = after

    // A Host's type keeps `used_mib` within its memory, so a true count rules out overfilling.
    room_is_counted = hosts.all_changes(before.hosts, (name, _, _) => after.counts_room_on(name))
      and machines.all_changes(before.machines, (_, was, now) => {
        (hosts_of(was) + hosts_of(now)).all(host => after.counts_room_on(host))
      })

    tx.guard_rule("a host's used memory is that of its machines", room_is_counted)

    are_apart = machines.all_changes(before.machines, (name, _, now) => {
      machine = now else return true
      machine.hosts().all(host => after.is_apart_on(host, name, machine))
    })

    tx.guard_rule("machines that must stay apart never share a host", are_apart)

    avoids_marked = machines.all_changes(before.machines, (_, was, now) => {
      hosts_of(now).all(host => hosts_of(was).has(host) or before.is_open(host))
    })

    tx.guard_rule("nothing new is sent to a marked host", avoids_marked)
  }
}

fn hosts_of(machine: Machine?) -> List<Text> { machine?.hosts() else [] }

fn State.counts_room_on(self, host: Str) -> Bool {
  (@hosts.get(host)?.used_mib else 0) == @machines.sum_by(it => it.room, host)
}

fn State.is_apart_on(self, host: Str, name: Str, machine: Machine) -> Bool {
  machine.groups.is_empty() or @occupants(host)
    .all(((other_name, other)) => { other_name == name or not machine.must_avoid(other) })
}
