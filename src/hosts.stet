// An operator's routes for hosts.
import error
import json { Json }
import server/http { Created, Request, Response }
import server/verbs { Verbs }
import ./access { Operator }
import ./fleet { Host, Mib, Name }
import ./paging { Paging }
import ./rounds
import ./state { database }
import ./status { HostSummary, HostView }
import ./waits { Waits }

const max_hosts = 5_000

pub fn add_routes(edit router: http.Router<Text>) {
  router.read("GET /hosts", list)

  // One host may have every machine, and at its limit each of them names ten that it waits for.
  router.with(http.Options { memory: 1 << 30, cpu: 2s }, group => {
    group.read("GET /hosts/:name", show)
    group.read("GET /emptying", list_marked)
  })

  router.write("POST /hosts", add)
  router.write("DELETE /hosts/:name", remove)
  router.write("PUT /hosts/:name/emptying", mark)
  router.write("DELETE /hosts/:name/emptying", unmark)
}

data HostPage is Json { hosts: List<HostSummary>, next: Text? }

fn list(_: Operator, request: Request, wanted: Paging) -> HostPage {
  database.read(request, state => {
    page = state.hosts.all().page(wanted.from, wanted.limit, (name, host) => {
      some(status.summarize(state, name, host))
    })

    HostPage { hosts: page.items, next: page.next }
  })
}

data MarkedPage is Json {
  hosts: List<HostView>,
  held_back: List<Text>,
  at_total_limit: Bool,
  next: Text?,
}

// The marked hosts in the order they were marked, each with what's still on it and why.
fn list_marked(_: Operator, request: Request, wanted: Paging) -> MarkedPage {
  database.read(request, state => {
    waits = Waits(state)
    page = state.hosts.all_by(it => it.marked).page(wanted.from, wanted.limit, (name, host) => {
      some(status.view_host(state, waits, name, host))
    })

    MarkedPage {
      hosts: page.items,
      held_back: state.held_back_agents(),
      at_total_limit: state.is_at_total_limit(),
      next: page.next,
    }
  })
}

fn show(_: Operator, request: Request, name: Str) -> HostView {
  database.read(request, state => {
    host = error.found(state.hosts.get(name))
    status.view_host(state, Waits(state), name, host)
  })
}

data NewHost is Json { name: Name, memory_mib: Mib }

fn add(operator: Operator, request: Request, new: NewHost) -> Response {
  access.write_as(operator, request, (state, tx) => {
    if state.hosts.has(new.name) { fail error.conflict(code: "name_taken") }
    if state.hosts.size() >= max_hosts { fail error.conflict(code: "too_many_hosts") }
    host = Host { memory_mib: new.memory_mib }
    state.hosts.insert(new.name, host)
    rounds.replan_soon(edit state, tx.now)
    Created(status.summarize(state, new.name, host)).respond()
  })
}

fn remove(operator: Operator, request: Request, name: Str) -> Response {
  access.write_as(operator, request, (state, tx) => {
    host = error.found(state.hosts.get(name))
    if state.is_host_disputed(name) { fail error.conflict(code: "host_disputed") }
    if host.used_mib > 0 { fail error.conflict(code: "host_not_empty") }
    state.hosts.remove(name)
    rounds.replan_soon(edit state, tx.now)
    http.empty(204)
  })
}

fn mark(operator: Operator, request: Request, name: Str) -> Response {
  access.write_as(operator, request, (state, tx) => {
    var host = error.found(state.hosts.get(name))
    if not host.is_marked() {
      state.marks += 1
      host.mark_number = state.marks
      host.marked_at = some(tx.now)
    }

    state.hosts.put(name, host)
    rounds.replan_soon(edit state, tx.now)
    http.json_of(200, status.summarize(state, name, host))
  })
}

fn unmark(operator: Operator, request: Request, name: Str) -> Response {
  access.write_as(operator, request, (state, tx) => {
    var host = error.found(state.hosts.get(name))
    host.marked_at = none
    state.hosts.put(name, host)
    rounds.replan_soon(edit state, tx.now)
    http.json_of(200, status.summarize(state, name, host))
  })
}
