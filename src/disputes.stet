// Disputes, which open when a move is given a second outcome that contradicts the first.
import error
import json { Json }
import server/http { Request, Response }
import server/saved_state { Tx }
import server/verbs { Verbs }
import ./access { Operator }
import ./fleet { Outcome, Settled }
import ./paging { Paging }
import ./rounds
import ./state { State, database }

pub fn add_routes(edit router: http.Router<Text>) {
  router.read("GET /disputes", list)
  router.write("DELETE /disputes/:move", end)
}

// Opens a dispute if this outcome is the first to contradict the one on record.
pub fn open(edit state: State, edit tx: Tx, id: Str, outcome: Outcome) {
  // The rules only judge what's saved, so they'd miss a contradiction that was dropped.
  claim if (old state).settled.row(id) is some(was)
      and was.dispute is none
      and (was.move.agent == tx.user_id or tx.role == access.operator_role) {
    succeeds
      and state.settled.row(id) is some(now)
      and (now.dispute is some(:open(_))) == (outcome != was.outcome)
  }

  settled = error.found(state.settled.get(id))
  if settled.move.agent != tx.user_id and tx.role != access.operator_role { fail error.forbidden() }
  if settled.outcome == outcome or settled.dispute is not none { return }
  state.settled.put(id, Settled { ..settled, dispute: :open(tx.new_id()) })
  rounds.replan_soon(edit state, tx.now)
}

data DisputeView is Json { move: Text, machine: Text, host: Text }

data DisputePage is Json { disputes: List<DisputeView>, next: Text? }

fn list(_: Operator, request: Request, wanted: Paging) -> DisputePage {
  database.read(request, state => {
    page = state.settled
      .all_by(it => it.disputes)
      .page(wanted.from, wanted.limit, (id, settled) => {
        some(DisputeView { move: id, machine: settled.machine, host: settled.disputed_host() })
      })

    DisputePage { disputes: page.items, next: page.next }
  })
}

fn end(operator: Operator, request: Request, move: Str) -> Response {
  access.write_as(operator, request, (state, tx) => {
    settled = error.found(state.settled.get(move))
    if not settled.is_disputed() { fail error.not_found() }
    state.settled.put(move, Settled { ..settled, dispute: :ended(tx.now) })
    rounds.replan_soon(edit state, tx.now)
    http.empty(204)
  })
}
