// An operator's routes for hosts.
import error
import json { Json }
import server/http { Created, Request, Response }
import server/verbs { Verbs }
import ./access { Operator }
import ./fleet { Host, Mib, Name }
import ./state { database }

const max_hosts = 5_000

pub fn add_routes(edit router: http.Router<Text>) { router.write("POST /hosts", add) }

data NewHost is Json { name: Name, memory_mib: Mib }

fn add(operator: Operator, request: Request, new: NewHost) -> Response {
  database.write(request, operator, (state, _) => {
    if state.hosts.has(new.name) { fail error.conflict(code: "name_taken") }
    if state.hosts.size() >= max_hosts { fail error.conflict(code: "too_many_hosts") }
    state.hosts.insert(new.name, Host { memory_mib: new.memory_mib })
    Created(new).respond()
  })
}
