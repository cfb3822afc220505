// The queue of planned moves. Routes only record what has happened and call `replan_soon`, so a
// slow search never keeps a route's own change from being saved.
import server/saved_state { Tx }
import ./board { Board, Step }
import ./fleet { Machine }
import ./room
import ./state { Plan, State, Turn }
import ./turns { Leaving }

// Changes that come close together share one round of planning.
const replan_delay = 250ms

// A round stops at this limit, so that other writers get a turn, and the next carries on.
const max_round_machines = 2_000

// Call this in any change that may spoil a plan, or open a way for a blocked machine.
pub fn replan_soon(edit state: State, now: Moment) {
  // Whatever the clock has done, the change doesn't wait long, and a busy fleet can't keep putting
  // the round off.
  claim state.next_round.row(only_row) is some(due) and due <= now + 1s
  claim if (old state).next_round.row(only_row) is some(was) {
    state.next_round.row(only_row) is some(due) and due <= was
  }

  state.revision += 1
  soon = now + replan_delay
  state.next_round.put(only_row, min(soon, state.next_round.get(only_row) else soon))
}

const only_row = "round"

// ## Planning

// Drops the plans that no longer work, and looks for a way out for each machine that has none,
// or whose plan meets a jam.
pub fn plan_round(edit state: State, edit tx: Tx, _row: Str) {
  plan_up_to(edit state, tx.now, max_round_machines)
}

// Tests pass a small limit, so that a small fleet takes many rounds.
pub fn plan_up_to(edit state: State, now: Moment, max_machines: Size) {
  state.next_round.remove(only_row)
  for name in state.blocked.all().keys() {
    if not needs_to_leave(state, name) { state.blocked.remove(name) }
  }

  leaving = machines_that_need_to_leave(state)
  if leaving.is_empty() {
    turns.forget_sweep(edit state)
    return state.plans.clear()
  }

  var board = board_of(state)
  drop_spoiled_plans(edit state, edit board, leaving)
  line = without_clear_plans(state, board, leaving)
  round = turns.search(edit state, edit board, line, max_machines)

  // A new plan takes room and shifts machines, so the blockers found before it may no longer be
  // true, and there may be a new way around a jam.
  if round.has_planned and (state.blocked.size() > 0 or board.has_jams_to_avoid()) {
    replan_soon(edit state, now)
  }

  if not round.is_finished { state.next_round.put(only_row, now + replan_delay) }
}

// A disputed machine has to wait, since it may have left already.
pub fn needs_to_leave(state: State, name: Str) -> Bool {
  state.machines.get(name) is some(machine)
    and is_idle(state, name, machine)
    and not state.is_open(machine.host)
}

fn is_idle(state: State, name: Str, machine: Machine) -> Bool {
  machine.move is none and not state.is_machine_disputed(name)
}

// It has all that a round needs to know of them, since each lookup of 100,000 rows holds up claims.
fn machines_that_need_to_leave(state: State) -> Map<Text, Leaving> {
  var leaving = Map<Text, Leaving>()
  for (host, marked) in state.hosts.all_by(it => it.marked).to_list() {
    turn = Turn.of(host, marked) else panic("the index has only hosts that are marked")
    for row in state.machines.all_with_key(it => it.room, host) {
      (name, machine) = (row.key(), row.value())
      if not is_idle(state, name, machine) { continue }
      blocked_at = state.blocked.get(name)?.revision
      leaving[name] = Leaving {
        name,
        memory_mib: machine.memory_mib,
        turn,
        standing: if blocked_at is none { :unplanned } else { :blocked },
        searched_at: blocked_at else 0,
      }
    }
  }

  leaving
}

fn board_of(state: State) -> Board {
  var board = Board()
  for row in state.hosts.all() {
    name = row.key()
    board.add_host(name, row.value(), state.is_host_disputed(name), state.is_jammed(name))
  }

  for row in state.machines.all() {
    board.add_machine(row.key(), row.value(), state.is_machine_disputed(row.key()))
  }

  board
}

// Plays the queue out on the board. A plan that counted on a dropped one fails in its turn.
fn drop_spoiled_plans(edit state: State, edit board: Board, leaving: Map<Text, Leaving>) {
  for (place, plan) in state.plans.all().to_list() {
    if leaving.get(plan.machine) is some(machine) and board.replay(plan.steps) {
      // Its host may have been marked afresh since the last round.
      if plan.turn != machine.turn { state.plans.put(place, Plan { ..plan, turn: machine.turn }) }
    } else {
      state.plans.remove(place)
    }
  }
}

// The machines that have no plan, or one that meets a jam.
fn without_clear_plans(
  state: State,
  board: Board,
  take leaving: Map<Text, Leaving>,
) -> List<Leaving> {
  for row in state.plans.all() {
    plan = row.value()
    is_jammed = board.has_jams_to_avoid() and board.meets_jam(plan.steps)
    for step in plan.steps {
      if is_jammed and step.machine == plan.machine {
        edit machine = leaving[plan.machine]
        machine.standing = if plan.steps.size == 1 { :jammed } else { :jammed_with_shifts }
        machine.searched_at = plan.searched_at
      } else {
        _ = leaving.swap_remove(step.machine)
      }
    }
  }

  leaving.values()
}

// ## Handing out moves

// Removes the next step that can start now from the queue, and returns it.
pub fn take_ready_step(edit state: State, now: Moment) -> Step? {
  (place, step) = try next_ready_step(state)
  var plan = state.plans.get(place) else panic("the step came from this plan")
  if step.machine == plan.machine {
    // It may have found room without its shifts, which later plans may have counted on.
    if plan.steps.size > 1 { replan_soon(edit state, now) }
    state.plans.remove(place)
  } else {
    plan.steps.retain(other => other.machine != step.machine)
    state.plans.put(place, plan)
  }

  step
}

// What a pass over the queue knows of a host. `spare_mib` is its free memory, less that of the
// steps to it so far. Some of those may give way, to a turn that's earlier than all of theirs.
data Stop {
  spare_mib: Int,
  is_at_limit: Bool,
  turn: Turn?,
  given_mib: Int = 0,
  given_before: Turn? = none,
}

// A pass may meet every machine, so it looks each host up only once.
type Pass { stops: Map<Text, Stop> = Map() }

fn Pass.at(edit self, state: State, name: Str) -> edit Stop {
  @stops.get_or_insert_by(name, () => {
    host = state.hosts.get(name)  // It may have just been removed.
    Stop {
      spare_mib: host?.free_mib() else 0,
      is_at_limit: state.is_at_limit(name),
      turn: state.turn_of(name),
    }
  })
}

// Adds a step to those that want room on its host, and returns whether there's room for them all.
// If so it may pass the others, since it can't be taking the room that's being made for them.
fn Pass.line_up(edit self, state: State, turn: Turn, step: Step, machine: Machine) -> Bool {
  edit stop = @at(state, step.to)
  stop.spare_mib -= machine.memory_mib
  stop.spare_mib >= 0
    or (stop.given_before is some(giver) and turn < giver and stop.spare_mib + stop.given_mib >= 0)
}

fn Pass.is_limited(edit self, state: State, step: Step, machine: Machine) -> Bool {
  @at(state, machine.host).is_at_limit or @at(state, step.to).is_at_limit
}

// A machine whose shift is jammed may find room without it. That's new room, so its step lets those
// of earlier hosts pass. Returns whether this is such a step.
fn Pass.give_way(edit self, state: State, plan: Plan, step: Step, machine: Machine) -> Bool {
  passes_jam = step.machine == plan.machine
    and plan.steps.any(shift => shift != step and is_jammed_shift(state, shift))
    and not @is_limited(state, step, machine)
    and can_start(state, step, machine)

  if passes_jam {
    edit stop = @at(state, step.to)
    stop.given_mib += machine.memory_mib
    stop.given_before = min(plan.turn, stop.given_before else plan.turn)
  }

  passes_jam
}

fn is_jammed_shift(state: State, shift: Step) -> Bool {
  state.is_jammed(shift.to)
    or state.is_jammed(state.machines.get(shift.machine)?.host else return false)
}

data Ready { turn: Turn, place: Int, step: Step }

// Of the steps that can start, the first in the queue for the host that was marked first.
fn next_ready_step(state: State) -> (Int, Step)? {
  claim if result is some((_, step)) { can_take(state, step) }

  if state.is_at_total_limit() { return none }
  var pass = Pass {}, best: Ready? = none, last_place = Int.max_value()
  for row in state.plans.all() {
    invariant if best is some(found) { can_take(state, found.step) }

    if row.key() > last_place { break }
    plan = row.value()
    if plan.steps.all(step => pass.at(state, step.to).is_at_limit) { continue }  // It saves time.
    leaving = state.machines.get(plan.machine) else continue
    turn = pass.at(state, leaving.host).turn else continue
    if not is_idle(state, plan.machine, leaving) { continue }
    for step in plan.steps {
      is_shift = step.machine != plan.machine
      shifted = if is_shift { some(state.machines.get(step.machine) else continue) } else { none }
      machine = shifted else leaving
      if not pass.line_up(state, turn, step, machine) or pass.is_limited(state, step, machine) {
        continue
      }

      // Until planning has caught up, that room may be due to a machine that's still blocked.
      if pass.give_way(state, plan, step, machine) and state.next_round.has(only_row) { continue }
      if best is some(found) and found.turn <= turn { continue }
      if not can_start(state, step, machine) { continue }
      if best is none { last_place = last_place_before(state, turn) }
      best = Ready { turn, place: row.key(), step }
    }
  }

  best.map(found => (found.place, found.step))
}

spec fn can_take(state: State, step: Step) -> Bool {
  state.machines.row(step.machine) is some(machine)
    and machine.can_start_move()
    and not state.is_machine_disputed(step.machine)
    and machine.host != step.to
}

// The last place in the queue of a plan for a host whose turn is earlier, or 0 if there's none.
fn last_place_before(state: State, turn: Turn) -> Int {
  state.plans.all_by(it => it.turn).before(turn).keys().max() else 0
}

// Whether it could start if it had no limits and no other steps to think of.
fn can_start(state: State, step: Step, machine: Machine) -> Bool {
  machine.can_start_move()
    and not state.is_machine_disputed(step.machine)
    and machine.host != step.to
    and room.refusal(state, step.machine, machine, step.to) is none
}

// ## What's held up

const max_names = 10

pub type Waits {
  // For each machine whose step has no room yet, a few of the moving machines that it waits for.
  by_machine: Map<Text, List<Text>> = Map(),

  // For each host that's at its limit, a few of the machines moving to or from it.
  by_limited_host: Map<Text, List<Text>> = Map(),
}

pub fn Waits.empty() -> Waits { Waits {} }

// It follows the order of `next_ready_step`, in a pass over the queue.
pub fn Waits.new(state: State) -> Waits {
  if state.plans.size() == 0 { return Waits {} }

  // The moves that have to end before each host has all the room that's being made on it.
  var by_host = Map<Text, List<Text>>()
  for row in state.machines.all_by(it => it.leaving) {
    add_a_few(edit by_host.get_or_insert(row.value().host, []), [row.key()])
  }

  var waits = Waits { by_limited_host: moves_on_limited_hosts(state) }, pass = Pass {}
  shifted_from = hosts_with_shifts(state)
  for row in state.plans.all() {
    plan = row.value()
    for step in plan.steps {
      // Looking up every machine is slow, and most steps have no room to wait for or to make.
      is_shift = step.machine != plan.machine
      if not (is_shift or by_host.has(step.to) or shifted_from.has(step.to)) { continue }
      machine = state.machines.get(step.machine) else continue  // It has just been removed.
      has_room = pass.line_up(state, plan.turn, step, machine)
      if has_room { _ = pass.give_way(state, plan, step, machine) }
      if by_host.get(step.to) is some(awaited)
          and not (has_room and can_start(state, step, machine)) {
        waits.by_machine[step.machine] = awaited
      }

      if is_shift {
        awaited = waits.of_steps([step], waits.limited_by(state, [step]))
        if not awaited.is_empty() {
          add_a_few(edit by_host.get_or_insert(machine.host, []), awaited)
        }
      }
    }
  }

  waits
}

fn moves_on_limited_hosts(state: State) -> Map<Text, List<Text>> {
  Map.of(state.hosts.all().keys().filter(host => state.is_at_limit(host)), host => {
    (host, state.machines.all_with_key(it => it.moving, host).limit(max_names).keys())
  })
}

fn hosts_with_shifts(state: State) -> Set<Text> {
  var hosts = Set<Text>()
  for row in state.plans.all() {
    plan = row.value()
    for step in plan.steps {
      if step.machine != plan.machine {
        hosts.add(state.machines.get(step.machine)?.host else continue)
      }
    }
  }

  hosts
}

// The hosts that these steps leave or go to, and that are at their limits.
pub fn Waits.limited_by(self, state: State, steps: [Step]) -> List<Text> {
  if @by_limited_host.is_empty() { return [] }
  var hosts = Set<Text>()
  for step in steps {
    machine = state.machines.get(step.machine) else continue  // It has just been removed.
    for host in [machine.host[..], step.to[..]] {
      if @by_limited_host.has(host) { hosts.add(host) }
    }
  }

  copy hosts.keys().sorted().first_items(max_names)
}

pub fn Waits.of_steps(self, steps: [Step], limited_by: [Text]) -> List<Text> {
  var names = List<Text>()
  for step in steps {
    add_a_few(edit names, @by_machine.get(step.machine) else continue)
  }

  for host in limited_by { add_a_few(edit names, @by_limited_host[host]) }
  names
}

fn add_a_few(edit names: List<Text>, more: [Text]) {
  for name in more {
    if names.size == max_names { return }
    names.push_unique(name)
  }
}
