// Decides which machines a round of planning searches for, and so who gets room.
//
// Waiting machines are searched for in the order of marking, in a sweep that may take many rounds.
// A change to the fleet doesn't start the sweep again, or a busy fleet would starve the last hosts.
// Instead, room that comes meanwhile is withheld from the rest of the sweep, until the machines
// that it has passed have had their chance.
//
// A machine is *stale* if it hasn't been searched for since the fleet last changed. It's also *due*
// if it hasn't been since the sweep began. A sweep has to search for every due machine, but may
// pass one that's only stale. The round is then *behind*, and another sweep has to follow.
import ./board { Board }
import ./detours
import ./grants
import ./jams
import ./planner { Outlook }
import ./state { Blocked, Plan, Revision, State, Turn }

// A round stops at this limit too, so that other writers get a turn, and the next carries on.
const max_round_effort = 10_000_000

pub type Standing = unplanned | blocked | jammed | jammed_with_shifts

// A machine that has to leave its host, and hasn't started to, so a round may search for it.
pub data Candidate {
  name: Text,
  memory_mib: Int,
  turn: Turn,
  standing: Standing,
  searched_revision: Revision,
}

fn Candidate.is_waiting(self) -> Bool { @standing is not :unplanned }

fn Candidate.is_stale(self, state: State) -> Bool { @searched_revision != state.revision }

fn Candidate.is_due(self, round: Round) -> Bool { @searched_revision < round.sweep_revision }

fn Candidate.guest(self, board: Board) -> Size {
  board.guest_named(@name) else panic("it's on the board")
}

// What a round may still spend on one kind of search.
data Allowance { machines: Int, effort: Int }

fn Allowance.is_spent(self) -> Bool { @machines <= 0 or @effort < 0 }

fn Allowance.quarter(self) -> Allowance {
  Allowance { machines: @machines.ceil_div(4), effort: @effort / 4 }
}

pub type Round {
  pub readonly has_planned: Bool = false,
  pub readonly is_finished: Bool = false,  // whether it left nothing for another round
  sweep_revision: Revision,                // at which its sweep began
  is_behind: Bool = false,                 // whether it has passed a stale machine

  // The guests of the hosts that it has passed. The first `protected` have had their places
  // withheld.
  passed: List<Size> = [],
  protected: Size = 0,
  outlook: Outlook = Outlook(avoids_jams: false),
  outlook_around_jams: Outlook = Outlook(avoids_jams: true),
}

// Searches for as many of these machines as one round allows. The board has the queue on it.
pub fn search(
  edit state: State,
  edit board: Board,
  take line: List<Candidate>,
  max_machines: Size,
) -> Round {
  line.sort_by(it => (it.is_waiting(), it.turn, -it.memory_mib, it.name[..]))
  var round = Round { sweep_revision: state.sweep_revision else state.revision }
  var allowance = Allowance { machines: max_machines, effort: max_round_effort }
  quarter = allowance.quarter()
  if round.sweep(edit state, edit board, line, edit allowance) {
    if round.is_behind { grants.hand_over(edit state, board) } else { grants.end_sweep(edit state) }
    round.is_finished = not round.is_behind
  } else if state.sweep_revision is none {
    grants.begin_sweep(edit state, board)
  }

  // However long sweeps take, blockers are kept up to date.
  allowance.machines = max(allowance.machines, quarter.machines)
  allowance.effort = max(allowance.effort, quarter.effort)
  if not round.renew_blockers(edit state, edit board, line, edit allowance) {
    round.is_finished = false
  }

  round
}

// A machine with no hope needs no search, so it holds up nobody behind it.
fn Round.has_hope(edit self, edit board: Board, machine: Candidate) -> Bool {
  match machine.standing {
    :unplanned => true
    :blocked => @outlook.may_have_way(edit board, machine.memory_mib)
      and board.guests[machine.guest(board)].has_tries
    :jammed => @outlook_around_jams.may_have_way(edit board, machine.memory_mib)

    // It may use room that its own plan has taken, which the outlook doesn't count.
    :jammed_with_shifts => machine.memory_mib <= board.largest_unjammed_mib
  }
}

// Says afresh why the blocked machines with no hope are blocked, starting with the oldest blockers.
// Returns whether the allowance was enough for them all.
fn Round.renew_blockers(
  edit self,
  edit state: State,
  edit board: Board,
  take line: List<Candidate>,
  edit allowance: Allowance,
) -> Bool {
  line.retain(it => it.standing is :blocked and it.is_stale(state))
  line.sort_by_int(it => it.searched_revision)
  for machine in line {
    if @has_hope(edit board, machine) or not state.blocked.has(machine.name) { continue }
    if allowance.is_spent() { return false }
    start = board.effort
    blocker = planner.explain(edit board, machine.guest(board), was_cut_short: false)
    state.blocked.put(machine.name, Blocked { blocker, searched_revision: state.revision })
    allowance.machines -= 1
    allowance.effort -= board.effort - start
  }

  true
}

// Goes down the line, a host at a time, and returns whether it got to the end. It stops when the
// allowance runs out on due machines, and the next round gets back to those. Hosts whose machines
// are only stale share a smaller allowance, so that the first hosts get new room at once. When
// that runs out, the round falls behind and goes on to the due ones.
fn Round.sweep(
  edit self,
  edit state: State,
  edit board: Board,
  line: [Candidate],
  edit allowance: Allowance,
) -> Bool {
  var for_stale = allowance.quarter()
  for batch in line.chunks_by(it => it.turn.host[..]) {
    stale = batch.filter(it => it.is_stale(state) and @has_hope(edit board, it))
    due = stale.filter(it => it.is_due(self))
    if not due.is_empty() {
      if not @search_batch(edit state, edit board, due, edit allowance) { return false }
      if due.size < stale.size { @fall_behind(edit state, edit board) }
    } else if not (stale.is_empty() or @is_behind) {
      if not @search_batch(edit state, edit board, stale, edit for_stale) {
        @fall_behind(edit state, edit board)
      }
    }

    // A plan with shifts may have to stay though it has a place, which would then go to nobody.
    for machine in batch {
      if machine.standing is not :jammed_with_shifts { @passed.push(machine.guest(board)) }
    }
  }

  true
}

// Searches for one host's machines, and returns whether the allowance was enough for them all.
fn Round.search_batch(
  edit self,
  edit state: State,
  edit board: Board,
  machines: [Candidate],
  edit allowance: Allowance,
) -> Bool {
  if allowance.is_spent() { return false }
  batch = machines.first_items(allowance.machines)
  allowance.machines -= batch.size

  // While room is withheld, a search only counts for the room that the sweep began with.
  searched_revision = if @is_behind { @sweep_revision } else { state.revision }
  for group in in_groups(batch) {
    // Whatever protecting them costs, one search follows, so that the sweep always gets on.
    start = board.effort
    if group.any(it => it.is_waiting()) { @protect_passed(edit board) }
    (names, effort_limit) = (group.map(it => it.name), board.effort + allowance.effort)
    if group[0].standing is :unplanned | :blocked {
      for found in jams.plan_around(edit board, names, effort_limit) {
        record(edit state, board, found, searched_revision)
        if found.answer is :planned(steps) { @note_plan(may_free_room: steps.size > 1) }
      }
    } else if detours.search(edit state, edit board, names, searched_revision, effort_limit) {
      @note_plan(may_free_room: true)
    }

    allowance.effort -= board.effort - start
    if allowance.effort < 0 { return false }
  }

  batch.size == machines.size
}

// The machines that are planned together. Plans with shifts go ahead of the other jammed ones,
// since their machines are usually the harder to place, and singly, since each may leave room
// behind.
fn in_groups(batch: [Candidate]) -> List<List<Candidate>> {
  var groups: List<List<Candidate>> = [batch.filter(it => it.standing is :unplanned | :blocked)]
  for machine in batch {
    if machine.standing is :jammed_with_shifts { groups.push([machine]) }
  }

  groups.push(batch.filter(it => it.standing is :jammed))
  groups.filter(group => not group.is_empty())
}

fn Round.note_plan(edit self, may_free_room: Bool) {
  @has_planned = true
  @outlook.forget()
  @outlook_around_jams.forget()
  if may_free_room { @protected = 0 }
}

fn record(edit state: State, board: Board, found: jams.Found, searched_revision: Revision) {
  name = found.machine
  match found.answer {
    :planned(steps) => {
      state.enqueue(Plan { machine: name, steps })
      state.blocked.remove(name)
    }
    :blocked(blocker) => if board.has_withheld_place(name) {
      // The only thing in its way is that it has to wait its turn, which no reason describes.
      _ = state.blocked.update(name, blocked => { blocked.searched_revision = searched_revision })
    } else {
      state.blocked.put(name, Blocked { blocker, searched_revision })
    }
  }
}

// ## Withholding room

// No machine takes room that an earlier host's could move straight into, however that room came.
fn Round.protect_passed(edit self, edit board: Board) {
  board.withhold_places_of(@passed[@protected..])
  @protected = @passed.size
}

// Call this on passing a machine that's stale. Room that it hasn't seen is then withheld from the
// rest.
fn Round.fall_behind(edit self, edit state: State, edit board: Board) {
  if @is_behind { return }
  @is_behind = true
  grants.withhold_new_room(edit state, edit board)
}
