// Picks the step that the next claim gets, from the queue of planned moves.
import ./board { Step }
import ./lineup { Lineup, Prospect, can_start }
import ./rounds
import ./state { Plan, State, Turn }

// Removes the next step that can start now from the queue, and returns it.
pub fn take_ready_step(edit state: State, now: Moment) -> Step? {
  (place, step) = try next_ready_step(state)
  var plan = state.plans.get(place) else panic("the step came from this plan")
  if step.machine == plan.machine {
    // It may have found room without its shifts, which later plans may have counted on.
    if plan.steps.size > 1 { rounds.replan_soon(edit state, now) }
    state.plans.remove(place)
  } else {
    plan.steps.retain(other => other.machine != step.machine)
    state.plans.put(place, plan)
  }

  step
}

// A step that can start, with its plan's place in the queue and the turn that it counts for.
data Ready { turn: Turn, place: Int, step: Step }

// Of the steps that can start, the first in the queue for the host that was marked first.
fn next_ready_step(state: State) -> (Int, Step)? {
  claim if result is some((_, step)) { can_take(state, step) }

  if state.is_at_total_limit() { return none }
  var lineup = Lineup(), best: Ready? = none, last_place = Int.max_value()
  for row in state.plans.all() {
    invariant if best is some(found) { can_take(state, found.step) }

    place = row.key()
    if place > last_place { break }
    plan = row.value()
    if goes_only_to_busy_hosts(state, edit lineup, plan) { continue }
    better = line_up(state, edit lineup, place, plan, best) else continue
    if best is none { last_place = last_place_before(state, better.turn) }
    best = better
  }

  best.map(found => (found.place, found.step))
}

// The last place in the queue of a plan for a host whose turn is earlier, or 0 if there's none.
// Nothing after it can come ahead of a step with this turn, so a claim stops there.
fn last_place_before(state: State, turn: Turn) -> Int {
  state.plans.all_by(it => it.turn).before(turn).keys().max() else 0
}

// No step to a host that's at its limit can start, so nobody needs to know of the room there.
// Skipping such a plan saves looking up its machines.
fn goes_only_to_busy_hosts(state: State, edit lineup: Lineup, plan: Plan) -> Bool {
  plan.steps.all(step => lineup.is_at_limit(state, step.to))
}

// Adds a plan's steps to the lineup, unless its machine no longer has to leave. Returns the first
// of them that can start, if that comes ahead of the best so far.
fn line_up(state: State, edit lineup: Lineup, place: Int, plan: Plan, best: Ready?) -> Ready? {
  claim if result is some(found) { can_take(state, found.step) }

  own = try state.machines.get(plan.machine)
  turn = try lineup.turn_of(state, own.host)
  if not state.is_idle(plan.machine, own) { return none }
  is_ahead = not (best is some(found) and found.turn <= turn)
  var first: Ready? = none
  for step in plan.steps {
    invariant if first is some(found) { can_take(state, found.step) }

    is_shift = step.machine != plan.machine
    shifted = if is_shift { some(state.machines.get(step.machine) else continue) } else { none }
    machine = shifted else own
    prospect = lineup.add(state, plan, step, machine, turn)
    if not is_ahead or first is not none { continue }
    if may_take_room(state, prospect)
        and not lineup.is_limited(state, step, machine)
        and can_start(state, step, machine) {
      first = Ready { turn, place, step }
    }
  }

  first
}

fn may_take_room(state: State, prospect: Prospect) -> Bool {
  match prospect {
    :no_room => false
    :has_room => true

    // Until planning has caught up, that room may be due to a machine that's still blocked.
    :passes_jam => not rounds.is_due(state)
  }
}

spec fn can_take(state: State, step: Step) -> Bool {
  state.machines.row(step.machine) is some(machine)
    and machine.can_start_move()
    and not state.is_machine_disputed(step.machine)
    and machine.host != step.to
}
