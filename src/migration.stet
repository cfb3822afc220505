// The life of a move, from its claim until it's settled.
import error
import server/saved_state { Tx }
import ./access
import ./fleet { Failing, Machine, Move, Outcome, Remaining, Settled }
import ./queue
import ./room
import ./rounds
import ./state { State }

const held_back_for = 1m

// Gives the caller the next move in the queue that can start, and returns its id.
pub fn claim_next(edit state: State, edit tx: Tx) -> Text? {
  // Refusing everyone would keep the rules too, so an agent is only refused while it has to wait.
  spec agent = (old tx).user_id
  claim if fails and (old tx).role == access.agent_role and agent != "" {
    (old state).failing.row(agent) is some(failing)
      and failing.is_held_back
      and ((old state).holds_a_move(agent) or (old tx).now - failing.failed_at < 1m)
  }

  if tx.role != access.agent_role or tx.user_id == "" { fail error.forbidden() }
  if must_wait(state, tx.user_id, tx.now) { fail error.conflict(code: "held_back") }
  step = try queue.take_ready_step(edit state, tx.now)
  var machine = state.machines.get(step.machine) else panic("a ready step's machine is there")
  if state.is_at_total_limit() or state.is_at_limit(machine.host) or state.is_at_limit(step.to) {
    panic("a ready step is within its limits")
  }

  id = tx.new_id()
  room.reserve(edit state, step.machine, machine, step.to)
  machine.move = Move(id, step.to, tx.user_id, machine.memory_mib, tx.now)
  state.machines.put(step.machine, machine)
  id
}

// An agent that's held back gets one move at a time, and none just after a failure.
fn must_wait(state: State, agent: Str, now: Moment) -> Bool {
  state.failing.get(agent) is some(failing)
    and failing.is_held_back
    and (state.holds_a_move(agent) or now - failing.failed_at < held_back_for)
}

fn find_unsettled(state: State, id: Str) -> (Text, Machine, Move) {
  if state.settled.has(id) { fail error.conflict(code: "already_settled") }
  (name, machine) = error.found(state.machines.find(it => it.move, id))
  (name, machine, machine.move else panic("the index has only machines that are moving"))
}

pub fn report_progress(edit state: State, tx: Tx, id: Str, remaining_mib: Remaining) {
  // The rules only judge what's saved, so they'd miss a report that was dropped or refused.
  claim every name: Text {
    if (old state).machines.row(name)?.move is some(was)
        and was.id == id
        and was.agent == tx.user_id
        and not (old state).settled.has(id) {
      succeeds
        and state.machines.row(name)?.move is some(now)
        and now.heard_at == tx.now
        and now.remaining_mib == remaining_mib
    }
  }

  (name, machine, before) = find_unsettled(state, id)
  if before.agent != tx.user_id { fail error.forbidden() }
  var move = copy before
  move.record_progress(remaining_mib, tx.now)
  if move.is_in_doubt() != before.is_in_doubt() { rounds.replan_soon(edit state, tx.now) }
  state.machines.put(name, Machine { ..machine, move })
}

// An operator calls a move off. As after a stall, it keeps its room until its outcome is known.
pub fn cancel(edit state: State, tx: Tx, id: Str) {
  // The rules only judge what's saved, so they'd miss a cancel that was dropped or refused.
  claim every name: Text {
    if (old state).machines.row(name)?.move is some(was)
        and was.id == id
        and not (old state).settled.has(id) {
      succeeds
        and state.machines.row(name)?.move is some(now)
        and now.is_canceled
        and now.canceled_by == if was.is_canceled { was.canceled_by } else { some(tx.user_id) }
    }
  }

  (name, machine, move) = find_unsettled(state, id)
  if move.is_canceled { return }
  canceled = Move { ..move, is_canceled: true, canceled_by: tx.user_id }
  state.machines.put(name, Machine { ..machine, move: canceled })
  rounds.replan_soon(edit state, tx.now)
}

// The move keeps its room, since the copy may still be running, or may have finished.
pub fn mark_silent(edit state: State, edit tx: Tx, name: Str) {
  machine = state.machines.get(name) else panic("a row that's due is there")
  move = machine.move else panic("only a moving machine is due")
  due = move.goes_silent_at() else panic("a silent move isn't due")
  if tx.now < due { return }  // The clock has just been set back. The timer will try again.
  state.machines.put(name, Machine { ..machine, move: Move { ..move, is_silent: true } })
  rounds.replan_soon(edit state, tx.now)
  tx.log_after_commit("the agent {move.agent} has gone silent on the move of {name}")
}

// Ends a move, and gives back its room on the host that the machine isn't on. A caller who didn't
// get a reply can report the same outcome again.
pub fn settle(edit state: State, tx: Tx, id: Str, outcome: Outcome) {
  // A caller is only told that an outcome was taken if it's the one on record.
  claim if succeeds { state.settled.row(id)?.outcome == some(outcome) }

  // A move's agent is never refused its first outcome, and nor is an operator once it's silent.
  claim every name: Text {
    if (old state).machines.row(name)?.move is some(was)
        and was.id == id
        and not (old state).settled.has(id)
        and (was.agent == tx.user_id or (was.is_silent and tx.role == access.operator_role)) {
      succeeds
    }
  }

  is_operator = tx.role == access.operator_role
  if state.settled.get(id) is some(settled) {
    if settled.move.agent != tx.user_id and not is_operator { fail error.forbidden() }
    if settled.outcome == outcome { return }
    Log.line("{settled.machine} may not be where it's recorded: its move has two outcomes")
    fail error.conflict(code: "already_settled")
  }

  (name, machine, move) = find_unsettled(state, id)
  if move.agent != tx.user_id {
    if not is_operator { fail error.forbidden() }
    if not move.is_silent { fail error.conflict(code: "agent_not_silent") }
  }

  room.release(edit state, machine, if outcome is :completed { machine.host } else { move.to })
  state.machines.put(name, machine.after_move(move, outcome))
  settled = Settled { machine: name, from: machine.host, move, outcome, by: tx.user_id, at: tx.now }
  state.settled.insert(move.id, settled)
  if not is_operator { count_outcome(edit state, move.agent, outcome, tx.now) }
  rounds.replan_soon(edit state, tx.now)
}

fn count_outcome(edit state: State, agent: Str, outcome: Outcome, now: Moment) {
  match outcome {
    :completed => state.failing.remove(agent)
    :failed =>
      state.failing.put(agent, Failing { failed_at: now, is_held_back: state.failing.has(agent) })
  }
}

pub fn forget_settled(edit state: State, edit tx: Tx, id: Str) {
  settled = state.settled.get(id) else panic("a row that's due is there")
  due = settled.expires_at() else panic("a disputed outcome isn't due")
  if tx.now < due { return }  // As in `mark_silent`.
  state.settled.remove(id)
}
