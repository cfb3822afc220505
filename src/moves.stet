// The routes for moves. An agent sees its own, and an operator sees them all.
import error
import json { Json }
import server/http { Created, Request, Response, SignedIn }
import server/verbs { Verbs }
import ./access { Operator }
import ./disputes
import ./fleet { Outcome, Remaining }
import ./migration
import ./paging { Paging }
import ./state { State, database }
import ./status { MoveView }

pub fn add_routes(edit router: http.Router<Text>) {
  router.read("GET /moves", list)
  router.read("GET /moves/:id", show)
  router.write("POST /claims", claim_move)
  router.write("POST /moves/:id/progress", report_progress)
  router.write("POST /moves/:id/outcome", settle)
  router.write("POST /moves/:id/cancel", cancel)
}

fn may_see(caller: SignedIn<Text>, move: MoveView) -> Bool {
  caller.role == access.operator_role or caller.id == move.agent
}

fn view(state: State, id: Str) -> MoveView { error.found(status.find_move(state, id)) }

data MovePage is Json { moves: List<MoveView>, next: Text? }

// The moves that aren't settled, oldest first.
fn list(caller: SignedIn<Text>, request: Request, wanted: Paging) -> MovePage {
  database.read(request, state => {
    page = state.machines.all_by(it => it.move).page(wanted.from, wanted.limit, (name, machine) => {
      move = try status.view_current_move(name, machine)
      if may_see(caller, move) { some(move) } else { none }
    })

    MovePage { moves: page.items, next: page.next }
  })
}

fn show(caller: SignedIn<Text>, request: Request, id: Str) -> MoveView {
  move = database.read(request, state => view(state, id))
  if not may_see(caller, move) { fail error.forbidden() }
  move
}

fn claim_move(caller: SignedIn<Text>, request: Request) -> Response {
  database.write(request, caller, (state, tx) => {
    id = migration.claim_next(edit state, edit tx) else {
      tx.rollback()  // Otherwise an idle agent would use up its day's idempotency keys.
      return http.empty(204)
    }

    Created(view(state, id)).respond()
  })
}

data Progress is Json { remaining_mib: Remaining }

// The reply's status tells the agent whether to go on.
fn report_progress(
  caller: SignedIn<Text>,
  request: Request,
  id: Str,
  progress: Progress,
) -> Response {
  database.write(request, caller, (state, tx) => {
    migration.report_progress(edit state, tx, id, progress.remaining_mib)
    http.json_of(200, view(state, id))
  })
}

data Ending is Json { outcome: Outcome }

fn settle(caller: SignedIn<Text>, request: Request, id: Str, ending: Ending) -> Response {
  database.write(request, caller, (state, tx) => {
    tx.allow_when_full()
    migration.settle(edit state, tx, id, ending.outcome)
    http.json_of(200, view(state, id))
  }) catch refusal {
    // A write that's refused saves nothing, so the dispute takes a change of its own. That comes
    // second, or it would miss a first outcome that was saved between the two.
    if refusal.client_code() == "already_settled" {
      database.change(caller, (state, tx) => {
        tx.allow_when_full()
        disputes.open(edit state, edit tx, id, ending.outcome)
      })
    }

    fail refusal
  }
}

fn cancel(operator: Operator, request: Request, id: Str) -> Response {
  access.write_as(operator, request, (state, tx) => {
    migration.cancel(edit state, tx, id)
    http.json_of(200, view(state, id))
  })
}
