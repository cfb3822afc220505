// The life of a move, from its claim until it's settled.
import error
import server/saved_state { Tx }
import ./fleet { Move, Outcome, Settled }
import ./queue
import ./room
import ./state { State }

// Gives the caller the first move in the queue that can start, and returns its id.
pub fn claim_next(edit state: State, edit tx: Tx) -> Text? {
  step = try queue.take_ready_step(edit state)
  var machine = state.machines.get(step.machine) else panic("a ready step's machine is there")
  id = tx.new_id()
  room.reserve(edit state, machine, step.to)
  machine.move = Move { id, to: step.to, agent: tx.user_id, claimed_at: tx.now }
  state.machines.put(step.machine, machine)
  id
}

// Ends a move, and gives back its room on the host that the machine isn't on. A caller who didn't
// get a reply can report the same outcome again.
pub fn settle(edit state: State, tx: Tx, id: Str, outcome: Outcome) {
  if state.settled.get(id) is some(settled) {
    if settled.move.agent != tx.user_id { fail error.forbidden() }
    if settled.outcome != outcome { fail error.conflict(code: "already_settled") }
    return
  }

  (name, machine) = error.found(state.machines.find(it => it.move, id))
  move = machine.move else panic("the index has only machines that are moving")
  if move.agent != tx.user_id { fail error.forbidden() }

  room.release(edit state, machine, if outcome is :completed { machine.host } else { move.to })
  state.machines.put(name, machine.after_move(move, outcome))
  settled = Settled { machine: name, from: machine.host, move, outcome, by: tx.user_id, at: tx.now }
  state.settled.insert(id, settled)
  queue.replan_soon(edit state, tx.now)
}

pub fn forget_settled(edit state: State, edit _tx: Tx, id: Str) { state.settled.remove(id) }
