// What one change may do to one row, for `State.rules`. Each function takes the row as it was and
// as it is now, which is none if it didn't exist or no longer does.
import server/saved_state { Tx }
import ./access
import ./fleet { Failing, Host, Limit, Machine, Move, Outcome, Settled }
import ./state { State }

pub fn keeps_memory(was: Host?, now: Host?) -> Bool {
  was is none or now is none or now?.memory_mib == was?.memory_mib
}

pub fn keeps_needs(was: Machine?, now: Machine?) -> Bool {
  (before, after) = (was else return true, now else return true)
  after.memory_mib == before.memory_mib and after.groups == before.groups
}

pub fn keeps_host_and_mark(was: Host?, now: Host?) -> Bool {
  (before, after) = (was else return false, now else return false)
  after.marked_at == before.marked_at
}

// A new mark has a number that this change has counted, so it's higher than any before it.
pub fn keeps_turn(was: Host?, now: Host?, marks_before: Int, marks_after: Int) -> Bool {
  host = now else return true
  if not host.is_marked() { return true }
  if was is some(before) and before.is_marked() {
    return (host.mark_number, host.marked_at) == (before.mark_number, before.marked_at)
  }

  marks_before < host.mark_number <= marks_after
}

// ## Moves

// A timer has an agent's role and no name. If it could hold a move, any timer could settle that.
pub fn is_claimed_by_agent(was: Move?, now: Machine?, tx: Tx) -> Bool {
  if was is not none { return true }
  machine = now else return true
  move = machine.move else return true
  tx.role == access.agent_role
    and tx.user_id != ""
    and move == Move(move.id, move.to, tx.user_id, machine.memory_mib, tx.now)
}

// The minute is written out, so that a slip in the timer's constant breaks this rule.
pub fn is_silent_only_after_a_minute(was: Move?, now: Move?, tx: Tx) -> Bool {
  move = now else return true
  not move.is_silent
    or (was?.is_silent == true and was?.heard_at == move.heard_at)
    or tx.now - move.heard_at >= 1m
}

// Apart from going silent or being canceled by name, which have rules of their own, a move under
// way changes only as a report from its agent changes it.
pub fn is_reported_by_its_agent(was: Move?, now: Move?, tx: Tx) -> Bool {
  (before, after) = (was else return true, now else return true)
  if after == before or after == (Move { ..before, is_silent: true }) { return true }
  if after.canceled_by is some(name)
      and after == (Move { ..before, is_canceled: true, canceled_by: name }) {
    return true
  }

  var reported = copy before
  reported.record_progress(after.remaining_mib, tx.now)
  tx.user_id == before.agent and after == reported
}

pub fn keeps_cancel(was: Move?, now: Move?) -> Bool {
  (before, after) = (was else return true, now else return true)
  not before.is_canceled or (after.is_canceled and after.canceled_by == before.canceled_by)
}

pub fn cancels(was: Move?, now: Move?) -> Bool {
  was?.is_canceled != true and now?.is_canceled == true
}

// The two minutes are written out, so that a slip in the stall's constant breaks this rule.
pub fn is_canceled_by_operator_or_stall(was: Move?, now: Move?, tx: Tx) -> Bool {
  (before, after) = (was else return true, now else return true)
  if not cancels(was, now) { return after.canceled_by == before.canceled_by }
  if tx.role == access.operator_role and after.canceled_by == tx.user_id { return true }
  after.canceled_by == before.canceled_by
    and before.lowest_mib is some(lowest_mib)
    and after.remaining_mib >= lowest_mib
    and tx.now - before.gained_at >= 2m
}

// ## Outcomes

// The 30 days are written out, so that a slip in the timer's constant breaks this rule.
pub fn keeps_outcome(was: Settled?, now: Settled?, tx: Tx) -> Bool {
  first = was else return true
  kept = now else return tx.now - first.at >= 720h
  kept == (Settled { ..first, dispute: kept.dispute })
}

// An ended dispute is remembered for 30 days, along with its outcome.
pub fn keeps_dispute(was: Settled?, now: Settled?, tx: Tx) -> Bool {
  first = was else return now?.dispute is none
  if now?.dispute == first.dispute { return true }
  is_operator = tx.role == access.operator_role
  match first.dispute {
    none => now?.dispute is some(:open(_)) and (is_operator or tx.user_id == first.move.agent)
    some(:open(_)) => now?.dispute == some(:ended(tx.now)) and is_operator
    some(:ended(at)) => now is none and tx.now - at >= 720h
  }
}

// Whether a new outcome describes a move that this change ended, and says truly who ended it and
// when.
pub fn records_an_ending(id: Str, settled: Settled, before: State, after: State, tx: Tx) -> Bool {
  was = before.machines.get(settled.machine) else return false
  now = after.machines.get(settled.machine) else return false
  was.move == some(settled.move)
    and now.move is none
    and (id, settled.from) == (settled.move.id, was.host)
    and (settled.by, settled.at) == (tx.user_id, tx.now)
}

// ## Holds

// The minute is written out, so that a slip in the route's constant breaks this rule.
pub fn respects_hold(was: Move?, now: Move?, before: State, tx: Tx) -> Bool {
  if was is not none { return true }
  agent = now?.agent else return true
  failing = before.failing.get(agent) else return true
  not failing.is_held_back or (not before.holds_a_move(agent) and tx.now - failing.failed_at >= 1m)
}

pub fn counts_outcome(was: Failing?, now: Failing?, outcome: Outcome, tx: Tx) -> Bool {
  if outcome is :completed { return now is none }
  now == some(Failing { failed_at: tx.now, is_held_back: was is not none })
}

// ## Limits

// It counts the moves afterward, so that several that start in one change can't share a last place.
pub fn respects_limits(was: Move?, now: Machine?, before: State, after: State) -> Bool {
  if was is not none { return true }
  machine = now else return true
  move = machine.move else return true
  is_within(after.moves_on(machine.host), before.limit_on(machine.host))
    and is_within(after.moves_on(move.to), before.limit_on(move.to))
    and is_within(after.moves(), before.limits.total)
}

fn is_within(moves: Int, limit: Limit?) -> Bool { moves <= (limit else return true) }

pub fn keeps_tries(was: Machine?, now: Machine?, after: State) -> Bool {
  (before, machine) = (was else return true, now else return true)
  if machine.tries_left >= before.tries_left { return true }
  move = before.move else return false
  machine.tries_left == before.tries_left - 1
    and machine.move is none
    and after.settled.get(move.id)?.outcome == some(:failed)
}

// A move that an operator canceled costs no try, and gives none back if it fails.
pub fn spares_tries(was: Machine?, now: Machine?, after: State) -> Bool {
  (before, machine) = (was else return true, now else return true)
  move = before.move else return true
  if move.canceled_by is none { return true }
  has_failed = machine.move is none and after.settled.get(move.id)?.outcome == some(:failed)
  if has_failed {
    machine.tries_left == before.tries_left
  } else {
    machine.tries_left >= before.tries_left
  }
}
