// Works out which moves and limits hold up the queued steps, for an operator to see.
import ./board { Step }
import ./few
import ./lineup { Lineup, can_start }
import ./state { State }

pub type Waits {
  // For each machine whose step has no room yet, a few of the moving machines that it waits for.
  by_machine: Map<Text, List<Text>> = Map(),

  // For each host that's at its limit, a few of the machines moving to or from it.
  by_limited_host: Map<Text, List<Text>> = Map(),
}

pub fn Waits.empty() -> Waits { Waits {} }

// It lines the queue up as a claim does, but goes by the turn that's saved in each plan, where a
// claim asks the host. So a host that's marked afresh shows its old waits until the next round.
pub fn Waits.new(state: State) -> Waits {
  if state.plans.size() == 0 { return Waits {} }

  // The moves that have to end before each host has all the room that's being made on it.
  var by_host = Map<Text, List<Text>>()
  for row in state.machines.all_by(it => it.moving_from) {
    few.add(edit by_host.get_or_insert(row.value().host, []), [row.key()])
  }

  var waits = Waits { by_limited_host: moves_on_limited_hosts(state) }, lineup = Lineup()
  shifted_from = hosts_with_shifts(state)
  for row in state.plans.all() {
    plan = row.value()
    for step in plan.steps {
      // Looking up every machine is slow, and most steps have no room to wait for or to make.
      is_shift = step.machine != plan.machine
      if not (is_shift or by_host.has(step.to) or shifted_from.has(step.to)) { continue }
      machine = state.machines.get(step.machine) else continue  // It has just been removed.
      has_room = lineup.add(state, plan, step, machine, plan.turn) is not :no_room
      if by_host.get(step.to) is some(awaited)
          and not (has_room and can_start(state, step, machine)) {
        waits.by_machine[step.machine] = awaited
      }

      if is_shift {
        awaited = waits.of_steps([step], waits.limited_by(state, [step]))
        if not awaited.is_empty() {
          few.add(edit by_host.get_or_insert(machine.host, []), awaited)
        }
      }
    }
  }

  waits
}

fn moves_on_limited_hosts(state: State) -> Map<Text, List<Text>> {
  Map.of(state.hosts.all().keys().filter(host => state.is_at_limit(host)), host => {
    (host, state.machines.all_with_key(it => it.moving, host).limit(few.max_names).keys())
  })
}

fn hosts_with_shifts(state: State) -> Set<Text> {
  var hosts = Set<Text>()
  for row in state.plans.all() {
    plan = row.value()
    for step in plan.steps {
      if step.machine != plan.machine {
        hosts.add(state.machines.get(step.machine)?.host else continue)
      }
    }
  }

  hosts
}

// The hosts that these steps leave or go to, and that are at their limits.
pub fn Waits.limited_by(self, state: State, steps: [Step]) -> List<Text> {
  if @by_limited_host.is_empty() { return [] }
  var hosts = Set<Text>()
  for step in steps {
    machine = state.machines.get(step.machine) else continue  // It has just been removed.
    for host in [machine.host[..], step.to[..]] {
      if @by_limited_host.has(host) { hosts.add(host) }
    }
  }

  copy hosts.keys().sorted().first_items(few.max_names)
}

pub fn Waits.of_steps(self, steps: [Step], limited_by: [Text]) -> List<Text> {
  var names = List<Text>()
  for step in steps {
    few.add(edit names, @by_machine.get(step.machine) else continue)
  }

  for host in limited_by { few.add(edit names, @by_limited_host[host]) }
  names
}
