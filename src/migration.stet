// The life of a move, from its claim until it's settled.
import server/saved_state { Tx }
import ./fleet { Machine, Move }
import ./queue
import ./room
import ./state { State }

// Gives the caller the first move in the queue that can start, and returns its id.
pub fn claim_next(edit state: State, edit tx: Tx) -> Text? {
  step = try queue.take_ready_step(edit state)
  var machine = state.machines.get(step.machine) else panic("a ready step's machine is there")
  id = tx.new_id()
  room.reserve(edit state, machine, step.to)
  machine.move = Move { id, to: step.to, agent: tx.user_id, claimed_at: tx.now }
  state.machines.put(step.machine, machine)
  id
}
