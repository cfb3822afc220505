// Plans a host's machines so that they keep clear of jammed hosts where they can.
import ./board { Board }
import ./packing
import ./planner { Answer }

pub data Found { machine: Text, answer: Answer }

pub fn Found.is_planned(self) -> Bool { @answer is :planned(_) }

// Like `packing.plan_together`, but a plan only meets a jam if no other way is found. The answers
// are in the order that their moves were made, and any guest may be left out if effort runs short.
pub fn plan_around(edit board: Board, machines: [Text], effort_limit: Int) -> List<Found> {
  if not board.has_jams_to_avoid() { return plan(edit board, machines, effort_limit) }

  // Each attempt gets the same allowance, or the first could leave none for the next.
  (start, allowance) = (board.checkpoint(), effort_limit - board.effort)
  first = plan_avoiding(edit board, copy board.jammed_bins, machines, effort_limit)
  clear = first.filter(it => it.is_planned())
  rest = first.filter(it => not it.is_planned()).map(it => it.machine)
  found = clear + plan(edit board, rest, board.effort + allowance)
  planned = found.count(it => it.is_planned())
  if clear.is_empty() or planned == found.size or found.size < machines.size { return found }

  // The machines that kept clear may have taken the only room that a blocked one could use.
  steps = board.steps_since(start)
  board.undo(start)
  regardless = plan(edit board, machines, board.effort + allowance)
  if regardless.count(it => it.is_planned()) > planned { return regardless }
  board.undo(start)
  if not board.replay(steps) { panic("the same moves worked on the same board") }
  found
}

// Plans as if these bins were out of service.
pub fn plan_avoiding(
  edit board: Board,
  bins: [Size],
  machines: [Text],
  effort_limit: Int,
) -> List<Found> {
  board.avoiding(bins, rest => plan(edit rest, machines, effort_limit))
}

fn plan(edit board: Board, machines: [Text], effort_limit: Int) -> List<Found> {
  guests = machines.map(name => board.guest_named(name) else panic("it's on the board"))
  var found = List<Found>()
  for at, answer in packing.plan_together(edit board, guests, effort_limit) {
    found.push(Found { machine: machines[at], answer })
  }

  found
}
