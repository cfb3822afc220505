// Finds a machine somewhere to go, shifting others out of its way if need be, or says why there's
// nowhere. It only proposes: each move is checked against the real hosts when it's claimed.
import json { Json }
import ./board { Bin, Board, Step }
import ./few

pub type Reason =
  | too_many_failures
  | no_host_large_enough
  | not_enough_memory    // All the free memory together is less than the machine's.
  | must_stay_apart      // Machines that it must avoid are in the way.
  | no_way_to_make_room  // The free memory is scattered, and no shifts were found to gather it.
  | search_cut_short

// All of it is about the hosts in service, as they'll be after the moves that are already planned.
pub data Blocker is Json {
  reason: Reason,
  most_free_mib: Int,       // on any one host
  rivals: List<Text> = [],  // a few of the machines that it must avoid, if that's the reason
  stuck: List<Text> = [],   // a few stuck machines on the hosts that are large enough
}

pub type Answer = planned(List<Step>) | blocked(Blocker)

// A shift makes room for the machine, and a second level of shifts makes room for those.
const max_depth = 2

// Packing is NP-hard, and other writers wait for the planner, so each search has a limit.
pub const max_search_effort = 2_000_000

// Plans how to get a guest off its host, and makes those moves on the board. They're safe to carry
// out one after another, and the guest's own is last.
pub fn plan(edit board: Board, guest: Size, max_effort: Int = max_search_effort) -> Answer {
  start = board.checkpoint()
  var search = Search { effort_limit: board.effort + max_effort }
  if board.guests[guest].is_movable and search.find_way(edit board, guest) {
    return :planned(board.steps_since(start))
  }

  :blocked(explain(edit board, guest, was_cut_short: search.is_spent(board)))
}

// Estimates of the memory that shifts can free up: in each bin, and in the best of them.
data Reach { of_bin: List<Int>, most_mib: Int }

// A greedy search, so it can miss a way that exists.
type Search {
  effort_limit: Int,
  reach: List<Reach> = [],    // by the depth of the shifts
  clearing: List<Size> = [],  // bins where room is being made, which nothing else may take
  repeats_failures: Bool = false,
  has_skipped_failure: Bool = false,
}

fn Search.is_spent(self, board: Board) -> Bool { board.effort > @effort_limit }

// A move that has failed is only repeated if no other way is found.
fn Search.find_way(edit self, edit board: Board, guest: Size) -> Bool {
  if @deepen(edit board, guest) { return true }
  @repeats_failures = true
  @has_skipped_failure and @deepen(edit board, guest)
}

// Tries the shallowest plans first, since each shift disturbs a machine that could have stayed.
fn Search.deepen(edit self, edit board: Board, guest: Size) -> Bool {
  for depth in 0..=max_depth {
    if depth == @reach.size {
      @reach.push(estimate_reach(edit board, @reach.last()?.most_mib else 0))
    }

    // Shifts only move free memory around.
    if @reach[0].of_bin.sum() < board.memory_of(guest) { return false }
    if @relocate(edit board, guest, depth) { return true }
  }

  false
}

// How much memory would be free if every movable guest of up to this size were shifted away.
fn estimate_reach(edit board: Board, max_shifted_mib: Int, avoids_jams: Bool = false) -> Reach {
  var of_bin = board.bins.map(bin => if is_counted(bin, avoids_jams) { bin.free_mib } else { 0 })
  board.spend(of_bin.size)
  if max_shifted_mib > 0 {
    board.spend(board.guests.size)
    for guest in board.guests {
      memory_mib = guest.memory_mib
      if guest.is_movable
          and memory_mib <= max_shifted_mib
          and is_counted(board.bins[guest.bin], avoids_jams) {
        of_bin[guest.bin] += memory_mib
      }
    }
  }

  Reach { most_mib: of_bin.max() else 0, of_bin }
}

fn is_counted(bin: Bin, avoids_jams: Bool) -> Bool {
  bin.is_usable() and not (avoids_jams and bin.is_jammed)
}

// The estimates that every search begins with, kept so that many machines can be ruled out at once.
pub type Outlook {
  avoids_jams: Bool,
  free_mib: Int = 0,
  most_mib: List<Int> = [],  // by the depth of the shifts
}

pub fn Outlook.new(avoids_jams: Bool) -> Outlook { Outlook { avoids_jams } }

// Call this after any move on the board.
pub fn Outlook.forget(edit self) { @most_mib.clear() }

// If it returns false, no search would find a way for a machine of this size.
pub fn Outlook.may_have_way(edit self, edit board: Board, memory_mib: Int) -> Bool {
  for depth in 0..=max_depth {
    if depth == @most_mib.size {
      reach = estimate_reach(edit board, @most_mib.last() else 0, @avoids_jams)
      if depth == 0 { @free_mib = reach.of_bin.sum() }
      @most_mib.push(reach.most_mib)
    }

    if memory_mib > @free_mib { return false }
    if memory_mib <= @most_mib[depth] { return true }
  }

  false
}

// Moves the guest elsewhere, with up to `depth` levels of shifts before it. If it can't, it leaves
// the board as it was.
// allow(may-not-terminate): `depth` is one less each time that `make_room` calls this.
fn Search.relocate(edit self, edit board: Board, guest: Size, depth: Size) -> Bool {
  board.spend(board.bins.size * (1 + board.guests[guest].groups.size))
  if @best_fit(board, guest) is some(bin) {
    board.move(guest, bin)
    return true
  }

  if depth == 0 { return false }
  start = board.checkpoint()
  for bin in @bins_to_clear(edit board, guest, depth) {
    if @is_spent(board) { break }
    @clearing.push(bin)
    has_room = @make_room(edit board, guest, bin, depth - 1)
    _ = @clearing.pop()
    if has_room {
      board.move(guest, bin)
      return true
    }

    board.undo(start)
  }

  false
}

fn Search.may_use(edit self, board: Board, guest: Size, bin: Size) -> Bool {
  if not board.may_go(guest, bin) or board.bins[bin].is_withheld or @clearing.has(bin) {
    return false
  }

  if @repeats_failures or board.failure_rank(guest, bin) == 0 { return true }
  @has_skipped_failure = true
  false
}

// The tightest fit, which keeps large gaps for large machines.
fn Search.best_fit(edit self, board: Board, guest: Size) -> Size? {
  memory_mib = board.memory_of(guest)
  var best: Size? = none, best_score = (Int.max_value(), 0)
  for id, bin in board.bins {
    if bin.free_mib < memory_mib { continue }
    score = (board.failure_rank(guest, id), bin.free_mib)
    if score < best_score and board.fits(guest, id) and @may_use(board, guest, id) {
      best = id
      best_score = score
    }
  }

  best
}

// The bins where room might be made for the guest, starting with the one that has most free.
fn Search.bins_to_clear(edit self, edit board: Board, guest: Size, depth: Size) -> List<Size> {
  var bins = List<Size>()
  for bin, reach_mib in copy @reach[depth].of_bin {
    if reach_mib >= board.memory_of(guest) and @may_use(board, guest, bin) { bins.push(bin) }
  }

  board.spend(board.bins.size + 10 * bins.size)
  bins.sort_by(bin => (board.failure_rank(guest, bin), -board.bins[bin].free_mib))
  bins
}

// Shifts guests out of a bin until this one fits. If it returns false, the caller has to undo that.
fn Search.make_room(edit self, edit board: Board, guest: Size, bin: Size, depth: Size) -> Bool {
  for rival in board.rivals(guest, bin) {
    if board.guests[rival].bin != bin { continue }  // It had two groups in common, and has gone.
    if not (board.guests[rival].is_movable and @relocate(edit board, rival, depth)) { return false }
  }

  var others = board.bins[bin].first_guests.filter(other => {
    board.guests[other].is_movable and board.memory_of(other) <= @reach[depth].most_mib
  })

  board.spend(10 * board.bins[bin].first_guests.size)
  others.sort_by_int(other => board.memory_of(other))
  while not board.fits(guest, bin) {
    if others.is_empty() or @is_spent(board) { return false }

    // Shift the smallest guest that's enough by itself, or else the largest.
    lacking_mib = board.memory_of(guest) - board.bins[bin].free_mib
    at = others.partition_point(other => board.memory_of(other) < lacking_mib)
    board.spend(others.size)
    _ = @relocate(edit board, others.remove(min(at, others.size - 1)), depth)
  }

  true
}

// ## Explaining

pub fn explain(edit board: Board, guest: Size, was_cut_short: Bool) -> Blocker {
  board.spend(10 * board.bins.size + board.stuck_guests.size)
  free = board.bins.filter_map(bin => if bin.is_usable() { some(bin.free_mib) } else { none })
  most_free_mib = free.max() else 0
  var large_bins = List<Size>()
  for bin in 0..board.bins.size {
    if board.may_go(guest, bin) { large_bins.push(bin) }
  }

  reason: Reason = if not board.guests[guest].has_tries {
    :too_many_failures
  } else if large_bins.is_empty() {
    :no_host_large_enough
  } else if free.sum() < board.memory_of(guest) {
    :not_enough_memory
  } else if most_free_mib >= board.memory_of(guest)
      or large_bins.all(bin => not board.rivals(guest, bin).is_empty()) {
    :must_stay_apart
  } else if was_cut_short {
    :search_cut_short
  } else {
    :no_way_to_make_room
  }

  var rivals = List<Size>()
  if reason is :must_stay_apart {
    // Only a few are named, so those on the bins with room come first.
    rivals = large_bins
      .sorted_by(bin => board.bins[bin].free_mib < board.memory_of(guest))
      .flat_map(bin => board.rivals(guest, bin))
  }

  stuck = board.stuck_guests.filter(other => board.may_go(guest, board.guests[other].bin))
  Blocker {
    reason,
    most_free_mib,
    rivals: few.names_of(rivals, other => board.guests[other].name),
    stuck: few.names_of(stuck, other => board.guests[other].name),
  }
}
