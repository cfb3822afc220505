// An operator's routes for the limits on moves that run at once.
import error
import json { Json }
import server/http { Request, Response }
import server/verbs { Verbs }
import ./access { Operator }
import ./fleet { Limit, Limits }
import ./rounds
import ./state { State, database }
import ./status

pub fn add_routes(edit router: http.Router<Text>) {
  router.read("GET /limits", show)
  router.write("PUT /limits", replace_both)
  router.write("PUT /hosts/:name/limit", set_own)
  router.write("DELETE /hosts/:name/limit", clear_own)
}

data LimitsView is Json { per_host: Limit?, total: Limit?, moves: Int }

fn view(state: State) -> LimitsView {
  LimitsView { per_host: state.limits.per_host, total: state.limits.total, moves: state.moves() }
}

fn show(_: Operator, request: Request) -> LimitsView { database.read(request, view) }

data NewLimits { per_host: Limit?, total: Limit? }
NewLimits is Json { null_is_none = false }

fn replace_both(operator: Operator, request: Request, new: NewLimits) -> Response {
  access.write_as(operator, request, (state, tx) => {
    state.limits = Limits { per_host: new.per_host, total: new.total }
    rounds.replan_soon(edit state, tx.now)
    http.json_of(200, view(state))
  })
}

data OwnLimit is Json { max_moves: Limit }

fn set_own(operator: Operator, request: Request, name: Str, new: OwnLimit) -> Response {
  replace_own(operator, request, name, new.max_moves)
}

fn clear_own(operator: Operator, request: Request, name: Str) -> Response {
  replace_own(operator, request, name, none)
}

fn replace_own(operator: Operator, request: Request, name: Str, limit: Limit?) -> Response {
  access.write_as(operator, request, (state, tx) => {
    var host = error.found(state.hosts.get(name))
    host.own_limit = limit
    state.hosts.put(name, host)
    rounds.replan_soon(edit state, tx.now)
    http.json_of(200, status.summarize(state, name, host))
  })
}
