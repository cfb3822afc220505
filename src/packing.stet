// Plans a host's machines together. One at a time, an early machine can take the only room that a
// later one could use, and on full hosts there may be no undoing that once it has moved.
import ./board { Board }
import ./planner { Answer }

// Returns an answer for each guest in turn, but stops early once the board's effort is past the
// limit. The moves are made on the board.
pub fn plan_together(edit board: Board, guests: [Size], effort_limit: Int) -> List<Answer> {
  start = board.checkpoint()
  var answers = List<Answer>()
  for guest in guests {
    if board.effort > effort_limit { return answers }
    answers.push(planner.plan(edit board, guest))
  }

  planned = answers.count(answer => answer is :planned(_))
  if planned == 0 or planned == answers.size { return answers }

  steps = board.steps_since(start)
  board.undo(start)
  bins = bins_with_room(edit board, guests)

  // A blocked guest that has no place even without the others is left out, and stays blocked.
  var included = List<Size>()
  for at, answer in answers {
    if answer is :planned(_) or has_place(edit board, guests[at], bins) { included.push(at) }
  }

  if may_pack_better(included.map(at => answers[at]))
      and pack_around_failures(edit board, included.map(at => guests[at]), bins) {
    for i, step in board.steps_since(start) { answers[included[i]] = :planned([step]) }
  } else if not board.replay(steps) {
    panic("the same moves worked on the same board")
  }

  answers
}

fn has_place(edit board: Board, guest: Size, bins: [Size]) -> Bool {
  board.spend(bins.size)
  bins.any(bin => board.can_move(guest, bin))
}

// Whether some machines are blocked, though there's enough free memory for each of them.
fn may_pack_better(answers: [Answer]) -> Bool {
  reasons = answers.filter_map(answer => {
    if answer is :blocked(blocker) { some(blocker.reason) } else { none }
  })

  not reasons.is_empty() and not reasons.has(:not_enough_memory)
}

// The bins that could take one of these guests, fullest first.
fn bins_with_room(edit board: Board, guests: [Size]) -> List<Size> {
  least_mib = guests.map(guest => board.memory_of(guest)).min() else return []
  var bins = List<Size>()
  for id, bin in board.bins {
    if bin.is_usable() and not bin.is_withheld and bin.free_mib >= least_mib { bins.push(id) }
  }

  board.spend(board.bins.size + 10 * bins.size)
  bins.sorted_by(bin => board.bins[bin].free_mib)
}

// A move that has failed is only repeated if no other packing is found.
fn pack_around_failures(edit board: Board, guests: [Size], bins: [Size]) -> Bool {
  has_failures = guests.any(guest => not board.guests[guest].failed_on.is_empty())
  for repeats_failures in [false, true] {
    effort_limit = board.effort + planner.max_search_effort
    if pack(edit board, guests, bins, effort_limit, repeats_failures) { return true }
    if not has_failures { break }
  }

  false
}

// Tries every way of moving all the guests with no shifts. If none works, the board is as it was.
// allow(may-not-terminate): It goes a level down for each guest, and a round has a limit on those.
fn pack(
  edit board: Board,
  guests: [Size],
  bins: [Size],
  effort_limit: Int,
  repeats_failures: Bool,
) -> Bool {
  guest = guests.first() else return true
  start = board.checkpoint()
  board.spend(bins.size)
  for bin in bins {
    if board.effort > effort_limit { break }
    if not board.can_move(guest, bin) { continue }
    if board.failure_rank(guest, bin) > 0 and not repeats_failures { continue }
    board.move(guest, bin)
    if pack(edit board, guests[1..], bins, effort_limit, repeats_failures) { return true }
    board.undo(start)
  }

  false
}
