// Finds another way for a queued plan that meets a jam. It keeps its place and its room until one
// is found, and no other machine is left without a plan, so a jam never blocks a queued machine.
import ./board { Board }
import ./jams
import ./planner
import ./state { Plan, Revision, State }

// Searches for these queued machines until the board's effort is past the limit, and returns
// whether it found a way for any. The board has the whole queue on it, before and after.
pub fn search(
  edit state: State,
  edit board: Board,
  machines: [Text],
  searched_revision: Revision,
  effort_limit: Int,
) -> Bool {
  var has_found = false
  for name in machines {
    if board.effort > effort_limit { return has_found }
    (_, plan) = queued(state, name)
    if plan.steps.size == 1 or not board.meets_jam(plan.steps) { continue }
    if find_without_shifts(state, edit board, name) is some(plans) {
      replace_plans(edit state, plans)
      has_found = true
    } else {
      _ = lay_out(state, edit board, without: none)
      note_search(edit state, name, searched_revision)
    }
  }

  // A plan with no shifts only holds room on the jammed host, so it can stay on the board.
  direct = machines.filter(name => {
    (_, plan) = queued(state, name)
    plan.steps.size == 1 and board.meets_jam(plan.steps)
  })

  board.set_movable(direct, true)
  for found in jams.plan_avoiding(edit board, copy board.jammed_bins, direct, effort_limit) {
    if found.answer is :planned(steps) {
      replace_plans(edit state, [Plan { machine: found.machine, steps }])
      has_found = true
    } else {
      note_search(edit state, found.machine, searched_revision)
    }
  }

  board.set_movable(direct, false)
  has_found
}

// Returns new plans for the machine, and for those that counted on its shifts. If there are none,
// the caller has to lay the board out again.
fn find_without_shifts(state: State, edit board: Board, name: Str) -> List<Plan>? {
  (displaced, held_up_bins) = lay_out(state, edit board, without: some(name))

  // Waiting behind another jammed plan is no reason to upset others, and plans that did so could
  // displace each other forever.
  avoided = if displaced.is_empty() { copy board.jammed_bins } else { held_up_bins }
  own = jams.plan_avoiding(edit board, avoided, [name], Int.max_value())
  var plans: List<Plan> = [try first_plan(own)]
  effort_limit = board.effort + planner.max_search_effort
  for plan in displaced {
    if board.replay(plan.steps) {
      plans.push(plan)
    } else {
      plans.push(try first_plan(jams.plan_around(edit board, [plan.machine], effort_limit)))
    }
  }

  plans
}

fn first_plan(answers: [jams.Found]) -> Plan? {
  found = try answers.first()
  :planned(steps) = found.answer else return none
  Plan { machine: found.machine, steps }
}

// Plays the queue out afresh, without one machine's plan. Returns the plans that then don't work,
// and the bins that are jammed or whose room is being made by a plan that a jam holds up.
fn lay_out(state: State, edit board: Board, without: Str?) -> (List<Plan>, List<Size>) {
  board.undo(0)
  var displaced = List<Plan>(), held_up = Set.of(board.jammed_bins)
  for row in state.plans.all() {
    plan = row.value()
    if without == plan.machine { continue }
    if not board.replay(plan.steps) {
      displaced.push(plan)
    } else if plan.steps.size > 1 {
      ends = plan.steps.map(step => board.ends_of(step))
      if ends.any(((from, to)) => board.bins[from].is_jammed or held_up.has(to)) {
        held_up.extend(ends.map(((from, _)) => from))
      }
    }
  }

  (displaced, held_up.keys())
}

fn queued(state: State, name: Str) -> (Int, Plan) {
  state.plans.find(it => it.machine, name) else panic("a search takes away no machine's plan")
}

// The new plans go to the end of the queue, as their moves are last on the board.
fn replace_plans(edit state: State, plans: [Plan]) {
  for plan in plans { state.plans.remove(queued(state, plan.machine).0) }
  for plan in plans { state.enqueue(plan) }
}

fn note_search(edit state: State, name: Str, searched_revision: Revision) {
  (place, plan) = queued(state, name)
  state.plans.put(place, Plan { ..plan, searched_revision })
}
