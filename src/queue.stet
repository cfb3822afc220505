// Picks the step that the next claim gets, from the queue of planned moves.
import ./board { Step }
import ./fleet { Machine }
import ./room
import ./rounds
import ./state { Plan, State, Turn }

// Removes the next step that can start now from the queue, and returns it.
pub fn take_ready_step(edit state: State, now: Moment) -> Step? {
  (place, step) = try next_ready_step(state)
  var plan = state.plans.get(place) else panic("the step came from this plan")
  if step.machine == plan.machine {
    // It may have found room without its shifts, which later plans may have counted on.
    if plan.steps.size > 1 { rounds.replan_soon(edit state, now) }
    state.plans.remove(place)
  } else {
    plan.steps.retain(other => other.machine != step.machine)
    state.plans.put(place, plan)
  }

  step
}

// What a pass over the queue knows of a host. `spare_mib` is its free memory, less that of the
// steps to it so far. Some of those may give way, to a turn that's earlier than all of theirs.
data Stop {
  spare_mib: Int,
  is_at_limit: Bool,
  turn: Turn?,
  given_mib: Int = 0,
  given_before: Turn? = none,
}

// A pass may meet every machine, so it looks each host up only once.
pub type Pass { stops: Map<Text, Stop> = Map() }

pub fn Pass.new() -> Pass { Pass {} }

fn Pass.at(edit self, state: State, name: Str) -> edit Stop {
  @stops.get_or_insert_by(name, () => {
    host = state.hosts.get(name)  // It may have just been removed.
    Stop {
      spare_mib: host?.free_mib() else 0,
      is_at_limit: state.is_at_limit(name),
      turn: state.turn_of(name),
    }
  })
}

// Adds a step to those that want room on its host, and returns whether there's room for them all.
// If so it may pass the others, since it can't be taking the room that's being made for them.
pub fn Pass.line_up(edit self, state: State, turn: Turn, step: Step, machine: Machine) -> Bool {
  edit stop = @at(state, step.to)
  stop.spare_mib -= machine.memory_mib
  stop.spare_mib >= 0
    or (stop.given_before is some(giver) and turn < giver and stop.spare_mib + stop.given_mib >= 0)
}

fn Pass.is_limited(edit self, state: State, step: Step, machine: Machine) -> Bool {
  @at(state, machine.host).is_at_limit or @at(state, step.to).is_at_limit
}

// A machine whose shift is jammed may find room without it. That's new room, so its step lets those
// of earlier hosts pass. Returns whether this is such a step.
pub fn Pass.give_way(edit self, state: State, plan: Plan, step: Step, machine: Machine) -> Bool {
  passes_jam = step.machine == plan.machine
    and plan.steps.any(shift => shift != step and is_jammed_shift(state, shift))
    and not @is_limited(state, step, machine)
    and can_start(state, step, machine)

  if passes_jam {
    edit stop = @at(state, step.to)
    stop.given_mib += machine.memory_mib
    stop.given_before = min(plan.turn, stop.given_before else plan.turn)
  }

  passes_jam
}

fn is_jammed_shift(state: State, shift: Step) -> Bool {
  state.is_jammed(shift.to)
    or state.is_jammed(state.machines.get(shift.machine)?.host else return false)
}

data Ready { turn: Turn, place: Int, step: Step }

// Of the steps that can start, the first in the queue for the host that was marked first.
fn next_ready_step(state: State) -> (Int, Step)? {
  claim if result is some((_, step)) { can_take(state, step) }

  if state.is_at_total_limit() { return none }
  var pass = Pass {}, best: Ready? = none, last_place = Int.max_value()
  for row in state.plans.all() {
    invariant if best is some(found) { can_take(state, found.step) }

    if row.key() > last_place { break }
    plan = row.value()
    if plan.steps.all(step => pass.at(state, step.to).is_at_limit) { continue }  // It saves time.
    leaving = state.machines.get(plan.machine) else continue
    turn = pass.at(state, leaving.host).turn else continue
    if not state.is_idle(plan.machine, leaving) { continue }
    for step in plan.steps {
      is_shift = step.machine != plan.machine
      shifted = if is_shift { some(state.machines.get(step.machine) else continue) } else { none }
      machine = shifted else leaving
      if not pass.line_up(state, turn, step, machine) or pass.is_limited(state, step, machine) {
        continue
      }

      // Until planning has caught up, that room may be due to a machine that's still blocked.
      if pass.give_way(state, plan, step, machine) and rounds.is_due(state) { continue }
      if best is some(found) and found.turn <= turn { continue }
      if not can_start(state, step, machine) { continue }
      if best is none { last_place = last_place_before(state, turn) }
      best = Ready { turn, place: row.key(), step }
    }
  }

  best.map(found => (found.place, found.step))
}

spec fn can_take(state: State, step: Step) -> Bool {
  state.machines.row(step.machine) is some(machine)
    and machine.can_start_move()
    and not state.is_machine_disputed(step.machine)
    and machine.host != step.to
}

// The last place in the queue of a plan for a host whose turn is earlier, or 0 if there's none.
fn last_place_before(state: State, turn: Turn) -> Int {
  state.plans.all_by(it => it.turn).before(turn).keys().max() else 0
}

// Whether it could start if it had no limits and no other steps to think of.
pub fn can_start(state: State, step: Step, machine: Machine) -> Bool {
  machine.can_start_move()
    and not state.is_machine_disputed(step.machine)
    and machine.host != step.to
    and room.refusal(state, step.machine, machine, step.to) is none
}
