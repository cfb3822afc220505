// An operator's routes for machines.
import error
import json { Json }
import server/http { Created, Request, Response }
import server/verbs { Verbs }
import ./access { Operator }
import ./fleet { Groups, Machine, Mib, Name, max_tries }
import ./room
import ./rounds
import ./state { database }
import ./status { MachineView, view_machine }

const max_machines = 100_000

pub fn add_routes(edit router: http.Router<Text>) {
  router.read("GET /machines/:name", show)
  router.write("POST /machines", add)
  router.write("DELETE /machines/:name", remove)
  router.write("POST /machines/:name/retry", retry)
}

fn show(_: Operator, request: Request, name: Str) -> MachineView {
  database.read(request, state => view_machine(state, name, error.found(state.machines.get(name))))
}

data NewMachine is Json { name: Name, memory_mib: Mib, host: Name, groups: Groups = [] }

fn add(operator: Operator, request: Request, new: NewMachine) -> Response {
  access.write_as(operator, request, (state, tx) => {
    if state.machines.has(new.name) { fail error.conflict(code: "name_taken") }
    if state.machines.size() >= max_machines { fail error.conflict(code: "too_many_machines") }
    machine = Machine { memory_mib: new.memory_mib, groups: new.groups, host: new.host }
    if room.refusal(state, new.name, machine, machine.host) is some(refusal) {
      fail error.conflict(code: "{refusal}")
    }

    room.reserve(edit state, new.name, machine, machine.host)
    state.machines.insert(new.name, machine)
    rounds.replan_soon(edit state, tx.now)
    Created(view_machine(state, new.name, machine)).respond()
  })
}

fn remove(operator: Operator, request: Request, name: Str) -> Response {
  access.write_as(operator, request, (state, tx) => {
    machine = error.found(state.machines.get(name))
    if machine.move is not none { fail error.conflict(code: "machine_moving") }
    room.release(edit state, machine, machine.host)
    state.machines.remove(name)
    rounds.replan_soon(edit state, tx.now)
    http.empty(204)
  })
}

// It keeps `failed_on`, so that the new tries go to other hosts first.
fn retry(operator: Operator, request: Request, name: Str) -> Response {
  access.write_as(operator, request, (state, tx) => {
    var machine = error.found(state.machines.get(name))
    machine.tries_left = max_tries
    state.machines.put(name, machine)
    state.blocked.remove(name)
    rounds.replan_soon(edit state, tx.now)
    http.json_of(200, view_machine(state, name, machine))
  })
}
