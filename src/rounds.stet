// Rounds of planning, which fill the queue. Routes only record what has happened and call
// `replan_soon`, so a slow search never keeps a route's own change from being saved.
import server/saved_state { Tx }
import ./board { Board }
import ./grants
import ./state { Plan, State, Turn }
import ./turns { Candidate }

// Changes that come close together share one round of planning.
const replan_delay = 250ms

// A round stops at this limit, so that other writers get a turn, and the next carries on.
const max_round_machines = 2_000

// Call this in any change that may spoil a plan, or open a way for a blocked machine.
pub fn replan_soon(edit state: State, now: Moment) {
  // Whatever the clock has done, the change doesn't wait long, and a busy fleet can't keep putting
  // the round off.
  claim state.next_round.row(only_row) is some(due) and due <= now + 1s
  claim if (old state).next_round.row(only_row) is some(was) {
    state.next_round.row(only_row) is some(due) and due <= was
  }

  state.revision += 1
  soon = now + replan_delay
  state.next_round.put(only_row, min(soon, state.next_round.get(only_row) else soon))
}

const only_row = "round"

pub fn is_due(state: State) -> Bool { state.next_round.has(only_row) }

// Drops the plans that no longer work, and looks for a way out for each machine that has none,
// or whose plan meets a jam.
pub fn plan_round(edit state: State, edit tx: Tx, _row: Str) {
  plan_up_to(edit state, tx.now, max_round_machines)
}

// Tests pass a small limit, so that a small fleet takes many rounds.
pub fn plan_up_to(edit state: State, now: Moment, max_machines: Size) {
  state.next_round.remove(only_row)
  for name in state.blocked.all().keys() {
    if not state.needs_to_leave(name) { state.blocked.remove(name) }
  }

  candidates = machines_that_need_to_leave(state)
  if candidates.is_empty() {
    grants.end_sweep(edit state)
    return state.plans.clear()
  }

  var board = board_of(state)
  drop_spoiled_plans(edit state, edit board, candidates)
  line = without_clear_plans(state, board, candidates)
  round = turns.search(edit state, edit board, line, max_machines)

  // A new plan takes room and shifts machines, so the blockers found before it may no longer be
  // true, and there may be a new way around a jam.
  if round.has_planned and (state.blocked.size() > 0 or board.has_jams_to_avoid()) {
    replan_soon(edit state, now)
  }

  if not round.is_finished { state.next_round.put(only_row, now + replan_delay) }
}

// It has all that a round needs to know of them, since each lookup of 100,000 rows holds up claims.
fn machines_that_need_to_leave(state: State) -> Map<Text, Candidate> {
  var candidates = Map<Text, Candidate>()
  for (host, marked) in state.hosts.all_by(it => it.marked).to_list() {
    turn = Turn.of(host, marked) else panic("the index has only hosts that are marked")
    for row in state.machines.all_with_key(it => it.room, host) {
      (name, machine) = (row.key(), row.value())
      if not state.is_idle(name, machine) { continue }
      searched_revision = state.blocked.get(name)?.searched_revision
      candidates[name] = Candidate {
        name,
        memory_mib: machine.memory_mib,
        turn,
        standing: if searched_revision is none { :unplanned } else { :blocked },
        searched_revision: searched_revision else 0,
      }
    }
  }

  candidates
}

fn board_of(state: State) -> Board {
  var board = Board()
  for row in state.hosts.all() {
    name = row.key()
    board.add_host(name, row.value(), state.is_host_disputed(name), state.is_jammed(name))
  }

  for row in state.machines.all() {
    board.add_machine(row.key(), row.value(), state.is_machine_disputed(row.key()))
  }

  board
}

// Plays the queue out on the board. A plan that counted on a dropped one fails in its turn.
fn drop_spoiled_plans(edit state: State, edit board: Board, candidates: Map<Text, Candidate>) {
  for (place, plan) in state.plans.all().to_list() {
    if candidates.get(plan.machine) is some(machine) and board.replay(plan.steps) {
      // Its host may have been marked afresh since the last round.
      if plan.turn != machine.turn { state.plans.put(place, Plan { ..plan, turn: machine.turn }) }
    } else {
      state.plans.remove(place)
    }
  }
}

// The machines that have no plan, or one that meets a jam.
fn without_clear_plans(
  state: State,
  board: Board,
  take candidates: Map<Text, Candidate>,
) -> List<Candidate> {
  for row in state.plans.all() {
    plan = row.value()
    is_jammed = board.has_jams_to_avoid() and board.meets_jam(plan.steps)
    for step in plan.steps {
      if is_jammed and step.machine == plan.machine {
        edit machine = candidates[plan.machine]
        machine.standing = if plan.steps.size == 1 { :jammed } else { :jammed_with_shifts }
        machine.searched_revision = plan.searched_revision
      } else {
        _ = candidates.swap_remove(step.machine)
      }
    }
  }

  candidates.values()
}
