// A migration queue that empties hosts for repair. NOTES.md lists what must always hold, and
// rules.stet enforces that on every change.
import cores
import settings
import system
import server/config
import server/http
import server/jobs
import server/saved_state
import ./access
import ./disputes
import ./hosts
import ./limits
import ./machines
import ./migration
import ./moves
import ./rounds
import ./state { database }

fn add_routes(edit router: http.Router<Text>) {
  hosts.add_routes(edit router)
  machines.add_routes(edit router)
  moves.add_routes(edit router)
  disputes.add_routes(edit router)
  limits.add_routes(edit router)
  router.health("/healthz", () => true)
  add_timers(edit router)
}

fn add_timers(edit router: http.Router<Text>) {
  router.background(() => {
    jobs.when_due(database, s => s.next_round.times(it => it.due), rounds.plan_round)
  })

  router.background(() => {
    jobs.when_due(database, s => s.machines.times(it => it.silence), migration.mark_silent)
  })

  router.background(() => {
    jobs.when_due(database, s => s.settled.times(it => it.expires), migration.forget_settled)
  })
}

pub fn main() {
  system.private_file_modes()  // so that this machine's other users can't read what it saves
  host = settings.host("HOST") else "127.0.0.1"
  port = settings.port("PORT") else 8080
  tokens = access.tokens_from_env()
  http_config = http.Config { max_body: 65_536, staff_role: access.operator_role }

  // Check the settings first, since opening the data may upgrade it, and that can't be undone.
  http_config.validate(host)
  with saved_state.Store = database.open() {
    cores.each(config.core_count(port), _ => {
      http.serve(
        host,
        port,
        http_config,
        request => tokens.sign_in(request),
        http.coded_errors,
        add_routes,
        store: database.upkeep(),
      )
    })
  }
}
