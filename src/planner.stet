// Finds a machine somewhere to go, or says why there's nowhere.
import json { Json }
import ./board { Board, Step }

pub type Reason =
  | no_host_large_enough
  | not_enough_memory    // The open hosts' free memory doesn't add up to the machine's.
  | must_stay_apart      // Machines that it must avoid are in the way.
  | no_way_to_make_room  // The free memory is scattered.

// `most_free_mib` is of any one open host, and `rivals` names a few of the machines in the way.
pub data Blocker is Json { reason: Reason, most_free_mib: Int, rivals: List<Text> = [] }

pub type Answer = planned(List<Step>) | blocked(Blocker)

const max_rivals_named = 10

// Plans how to get a guest off its host, and makes those moves on the board.
pub fn plan(edit board: Board, guest: Size) -> Answer {
  start = board.checkpoint()
  bin = best_fit(board, guest) else return :blocked(explain(board, guest))
  board.move(guest, bin)
  :planned(board.steps_since(start))
}

// The tightest fit, which keeps large gaps for large machines.
fn best_fit(board: Board, guest: Size) -> Size? {
  var best: Size? = none, least_free = Int.max_value()
  for id, bin in board.bins {
    if bin.free_mib < least_free and board.may_go(guest, id) and board.fits(guest, id) {
      best = id
      least_free = bin.free_mib
    }
  }

  best
}

fn explain(board: Board, guest: Size) -> Blocker {
  memory_mib = board.memory_of(guest)
  var total_free_mib = 0, most_free_mib = 0, rivals = List<Text>()
  var large_hosts = 0, hosts_with_rivals = 0
  for id, bin in board.bins {
    if not bin.is_open { continue }
    total_free_mib += bin.free_mib
    most_free_mib = max(most_free_mib, bin.free_mib)
    if not board.may_go(guest, id) { continue }

    large_hosts += 1
    in_the_way = board.rivals(guest, id)
    if not in_the_way.is_empty() { hosts_with_rivals += 1 }
    for rival in in_the_way {
      if rivals.size < max_rivals_named { rivals.push_unique(board.guests[rival].name) }
    }
  }

  reason: Reason = if large_hosts == 0 {
    :no_host_large_enough
  } else if total_free_mib < memory_mib {
    :not_enough_memory
  } else if most_free_mib >= memory_mib or hosts_with_rivals == large_hosts {
    :must_stay_apart
  } else {
    :no_way_to_make_room
  }

  Blocker { reason, most_free_mib, rivals: if reason is :must_stay_apart { rivals } else { [] } }
}
