// Each test breaks a rule on purpose, so that it's noticed if the rule is weakened or removed. The
// subjects are those of rules.stet.

import ./fleet { Dispute }

// Each host has 16 MiB, a has the machine db-1, and old is marked for emptying.
fn small_fleet() -> State {
  var state = State {}
  state.hosts.insert("a", Host { memory_mib: 16, used_mib: 4 })
  state.hosts.insert("b", Host { memory_mib: 16 })
  state.hosts.insert("old", Host { memory_mib: 16, marked_at: Moment.epoch() })
  state.machines.insert("db-1", Machine { memory_mib: 4, groups: ["db"], host: "a" })
  state
}

// Ann is moving db-1 from a to b.
fn fleet_with_move() -> State {
  var state = small_fleet()
  place_db(edit state, "a", move_to("b"))
  state
}

fn move_to(host: Str) -> Move { Move("1", host, "ann", 4, Moment.epoch()) }

fn set_used(edit state: State, host: Str, used_mib: Int) {
  expect state.hosts.update(host, row => { row.used_mib = used_mib })
}

fn place_db(edit state: State, host: Str, take move: Move?) {
  state.machines.put("db-1", Machine { memory_mib: 4, groups: ["db"], host, move })
  for name in ["a", "b"] {
    set_used(edit state, name, state.machines.sum_by(it => it.room, name))
  }
}

fn edit_db(edit state: State, change: fn(edit Machine)) {
  expect state.machines.update("db-1", change)
}

// Records the outcome of db-1's move, and leaves the machine as it is.
fn record(edit state: State, outcome: Outcome, by: Str = "ann") {
  move = state.machines.get("db-1")?.move else move_to("b")
  state.settled.put("1", Settled {
    machine: "db-1",
    from: "a",
    move,
    outcome,
    by,
    at: Moment.epoch(),
  })
}

fn settle_on(edit state: State, host: Str, outcome: Outcome, by: Str = "ann") {
  record(edit state, outcome, by)
  place_db(edit state, host, none)
  if by == "ann" and outcome is :failed { state.failing.put(by, failing_since(0s)) }
}

fn failing_since(time: Duration, is_held_back: Bool = false) -> Failing {
  Failing { failed_at: Moment.epoch() + time, is_held_back }
}

fn tx_for(by: Str, at: Duration) -> Tx {
  role = if by == "olga" { access.operator_role } else { access.agent_role }
  saved_state.fake_tx(by, Moment.epoch() + at, role)
}

// Returns the name of the rule that the change breaks, or none if it's allowed.
// The change is made this long after the epoch, for a timer if `by` is "".
fn broken_rule(before: State, change: fn(edit State), by: Str = "ann", at: Duration = 0s) -> Text? {
  var after = copy before, tx = tx_for(by, at)
  change(edit after)
  saved_state.run_rules(before, after, edit tx)
  tx.broken_rule.map(rule => "{rule.text()}")
}

fn rule_broken_by_adding(take machine: Machine) -> Text? {
  broken_rule(small_fleet(), by: "olga", change: state => {
    state.machines.insert("new", machine)
    for host in machine.hosts() {
      set_used(edit state, host, state.machines.sum_by(it => it.room, host))
    }
  })
}

// Returns the rule that's broken if db-1's move is replaced.
fn rule_broken_by_move(was: Move?, now: Move, by: Str, at: Duration = 0s) -> Text? {
  var before = small_fleet()
  place_db(edit before, "a", was)
  broken_rule(before, state => place_db(edit state, "a", now), by, at)
}

// ## Room, and staying apart

test "a host's used memory is that of its machines" {
  rule = "a host's used memory is that of its machines"
  web = Machine { memory_mib: 2, groups: [], host: "a" }
  expect broken_rule(small_fleet(), state => state.machines.insert("web", web)) == rule
  expect broken_rule(small_fleet(), state => state.machines.remove("db-1")) == rule
  expect broken_rule(small_fleet(), state => state.hosts.remove("a")) == rule
  expect broken_rule(small_fleet(), state => set_used(edit state, "a", 3)) == rule
  expect broken_rule(small_fleet(), state => state.hosts.remove("b"), "olga") is none
}

test "machines that must stay apart never share a host" {
  rule = "machines that must stay apart never share a host"
  expect rule_broken_by_adding(Machine { memory_mib: 1, groups: ["x", "db"], host: "a" }) == rule
  expect rule_broken_by_adding(Machine { memory_mib: 1, groups: ["x", "db"], host: "b" }) is none
  expect rule_broken_by_adding(Machine { memory_mib: 1, groups: ["x"], host: "a" }) is none

  arriving = Machine { memory_mib: 1, groups: ["db"], host: "b", move: move_to("a") }
  expect rule_broken_by_adding(arriving) == rule
}

test "memory and groups stay as they were added" {
  rule = "memory and groups stay as they were added"
  by = each("ann", "olga", "")
  expect broken_rule(small_fleet(), state => edit_db(edit state, db => db.groups = []), by) == rule
  expect broken_rule(small_fleet(), state => edit_db(edit state, db => db.groups = ["x"]), by)
    == rule

  shrunk = broken_rule(small_fleet(), by: by, change: state => {
    edit_db(edit state, db => db.memory_mib = 3)
    set_used(edit state, "a", 3)
  })

  expect shrunk == rule
  expect broken_rule(small_fleet(), state => state.hosts.put("b", Host { memory_mib: 17 }), by)
    == rule
}

test "a settlement can't drop a machine's groups" {
  broken = broken_rule(fleet_with_move(), state => {
    settle_on(edit state, "b", :completed)
    edit_db(edit state, db => db.groups = [])
  })

  expect broken == "memory and groups stay as they were added"
}

// ## Marks, and what only an operator edits

test "nothing new is sent to a marked host" {
  rule = "nothing new is sent to a marked host"
  expect rule_broken_by_adding(Machine { memory_mib: 1, groups: [], host: "old" }) == rule

  arriving = Machine { memory_mib: 1, groups: [], host: "b", move: move_to("old") }
  expect rule_broken_by_adding(arriving) == rule
}

fn mark_b(edit state: State) {
  state.marks += 1
  host = state.hosts.get("b") else panic("it's in the fleet")
  state.hosts.put("b", Host { ..host, marked_at: Moment.epoch(), mark_number: state.marks })
}

test "only an operator adds, removes, marks or unmarks" {
  (by, kind) = (each("olga", "ann", ""), each(0..6))
  broken = broken_rule(small_fleet(), by: by, change: state => match kind {
    0 => state.hosts.insert("c", Host { memory_mib: 1 })
    1 => state.hosts.remove("b")
    2 => mark_b(edit state)
    3 => state.hosts.put("old", Host { memory_mib: 16 })
    4 => {
      state.machines.insert("web", Machine { memory_mib: 2, groups: [], host: "b" })
      set_used(edit state, "b", 2)
    }
    else => {
      state.machines.remove("db-1")
      set_used(edit state, "a", 0)
    }
  })

  if by == "olga" {
    expect broken is none
  } else {
    expect broken == "only an operator adds, removes, marks or unmarks"
  }
}

test "a new mark goes last, and a marked host keeps its turn" {
  var before = small_fleet()
  before.marks = 5
  kind = each(0..6)
  broken = broken_rule(before, by: "olga", change: state => {
    mark_b(edit state)
    match kind {
      0 => {}
      1 => expect state.hosts.update("b", host => { host.mark_number = 5 })
      2 => state.marks = 5
      3 => expect state.hosts.update("old", host => { host.mark_number = 6 })
      4 => expect state.hosts.update("old", host => { host.marked_at = some(Moment.epoch() + 1s) })
      else => {
        state.hosts.remove("b")
        state.marks = 4
      }
    }
  })

  rule = "a new mark goes last, and a marked host keeps its turn"
  expect broken == if kind == 0 { none } else { some(rule) }
}

test "marks that an older build saved go by time and then by name, ahead of any new one" {
  var state = small_fleet()
  for (name, time) in [("z", 1s), ("y", 2s), ("x", 2s)] {
    state.hosts.insert(name, Host { memory_mib: 1, marked_at: Moment.epoch() + time })
  }

  mark_b(edit state)
  expect state.hosts.all_by(it => it.marked).keys() == ["old", "z", "x", "y", "b"]
}

// ## Outcomes

test "a move ends only when it's settled, on the right host" {
  rule = "a move ends only when it's settled, on the right host"
  moving = fleet_with_move()
  expect broken_rule(moving, state => settle_on(edit state, "b", :completed)) is none
  expect broken_rule(moving, state => settle_on(edit state, "a", :failed)) is none
  expect broken_rule(moving, state => settle_on(edit state, "a", :completed)) == rule
  expect broken_rule(moving, state => settle_on(edit state, "b", :failed)) == rule
  expect broken_rule(moving, state => place_db(edit state, "a", none)) == rule
  expect broken_rule(moving, state => place_db(edit state, "a", Move { ..move_to("b"), id: "2" }))
    == rule
  expect broken_rule(small_fleet(), state => place_db(edit state, "b", none)) == rule

  removed = broken_rule(moving, by: "olga", change: state => {
    state.machines.remove("db-1")
    for host in ["a", "b"] { set_used(edit state, host, 0) }
  })

  expect removed == rule

  // An earlier move's outcome won't do, even if the two have the same id.
  var reused = fleet_with_move()
  record(edit reused, :failed)
  expect broken_rule(reused, state => place_db(edit state, "a", none)) == rule
}

test "nobody settles a move behind its agent's back" {
  rule = "nobody settles a move behind its agent's back"
  for by in ["bo", "olga", ""] {
    expect broken_rule(fleet_with_move(), state => settle_on(edit state, "a", :failed), by) == rule
  }

  var silent = small_fleet()
  place_db(edit silent, "a", Move { ..move_to("b"), is_silent: true })
  expect broken_rule(silent, state => settle_on(edit state, "a", :failed, "olga"), "olga") is none
  for by in ["bo", ""] {
    expect broken_rule(silent, state => settle_on(edit state, "a", :failed), by) == rule
  }
}

test "the first outcome stands for 30 days" {
  rule = "the first outcome stands for 30 days"
  var done = fleet_with_move()
  settle_on(edit done, "a", :failed)
  for by in ["ann", "olga", ""] {
    expect broken_rule(done, state => record(edit state, :completed), by) == rule
    expect broken_rule(done, state => record(edit state, :completed), by, at: 720h) == rule
    expect broken_rule(done, state => record(edit state, :failed, "bo"), by) == rule
    expect broken_rule(done, state => state.settled.remove("1"), by, at: 720h - 1ms) == rule
  }

  expect broken_rule(done, state => state.settled.remove("1"), "", at: 720h) is none
}

test "an outcome is recorded only as its move ends" {
  rule = "an outcome is recorded only as its move ends"
  moving = fleet_with_move()
  expect broken_rule(moving, state => record(edit state, :failed)) == rule
  expect broken_rule(small_fleet(), state => record(edit state, :failed)) == rule
  expect broken_rule(moving, state => settle_on(edit state, "a", :failed, "olga")) == rule
  expect broken_rule(moving, state => settle_on(edit state, "a", :failed), at: 1h) == rule

  misrecorded = broken_rule(moving, state => {
    settle_on(edit state, "a", :failed)
    var settled = state.settled.get("1") else panic("it has just been settled")
    match each(0..4) {
      0 => settled.machine = "other"
      1 => settled.from = "b"
      2 => settled.move.agent = "bo"
      else => state.settled.insert("2", settled)
    }

    state.settled.put("1", settled)
  })

  expect misrecorded == rule
}

// ## Cancels

fn canceled_by(name: Str) -> Move {
  Move { ..move_to("b"), is_canceled: true, canceled_by: name }
}

// A false cancel breaks the rule on cancels, which is the one that's named, and that on reports
// too.
fn expect_false_cancel(was: Move, now: Move, by: Str, at: Duration = 0s) {
  expect rule_broken_by_move(was, now, by, at)
    == "a move is only canceled by an operator or a stall"
  expect not is_reported_by_its_agent(was, now, tx_for(by, at))
}

test "a cancel is final" {
  canceled = Move { ..move_to("b"), is_canceled: true }
  for by in ["ann", "olga", ""] {
    expect rule_broken_by_move(canceled, move_to("b"), by) == "a cancel is final"
  }

  expect rule_broken_by_move(canceled, Move { ..canceled, remaining_mib: 1, lowest_mib: 1 }, "ann")
    is none
}

test "nobody changes who canceled a move, or takes over a stall's cancel" {
  stalled = Move { ..move_to("b"), is_canceled: true }
  (was, now) = each(
    (canceled_by("pat"), canceled_by("olga")),
    (canceled_by("pat"), stalled),
    (stalled, canceled_by("olga")),
  )

  expect rule_broken_by_move(was, now, each("ann", "olga", "")) == "a cancel is final"
}

test "a move is only canceled by an operator or a stall" {
  rule = "a move is only canceled by an operator or a stall"
  fresh = move_to("b")
  expect rule_broken_by_move(fresh, canceled_by("olga"), "olga") is none
  expect rule_broken_by_move(fresh, canceled_by("pat"), "olga") == rule
  for by in ["ann", "bo", ""] {
    for name in [by, "olga"] {
      expect rule_broken_by_move(fresh, canceled_by(name), by) == rule
    }
  }

  // Nor can a move start with an operator's name on it, which would spare its machine a try.
  expect rule_broken_by_move(none, Move { ..fresh, canceled_by: "olga" }, "ann")
    == "a move starts afresh, with the agent who claims it"
}

test "an operator's cancel changes nothing else about the move" {
  canceled = canceled_by("olga")
  (was, now) = each(
    (Move { ..move_to("b"), is_silent: true }, canceled),
    (move_to("b"), Move { ..canceled, heard_at: Moment.epoch() - 1h }),
  )

  expect rule_broken_by_move(was, now, "olga") == "only its agent's reports change a move"
  expect_false_cancel(move_to("b"), Move { ..canceled, is_canceled: false }, "olga")
}

test "a change to a limit or a mark cancels no move, even in the operator's name" {
  kind = each(0..4)
  broken = broken_rule(fleet_with_move(), by: "olga", change: state => {
    place_db(edit state, "a", canceled_by("olga"))
    match kind {
      0 => state.limits.total = 0
      1 => set_own_limit(edit state, "b", 0)
      2 => mark_b(edit state)
      else => state.hosts.put("old", Host { memory_mib: 16 })
    }
  })

  expect broken == "a change to a limit or a mark cancels no move"
}

test "a move that an operator canceled costs no try, and gives none back when it fails" {
  rule = "a move that an operator canceled costs no try"
  (by, tries_left) = (each("ann", "olga"), each(1, 2, 3))
  var before = small_fleet()
  place_db(edit before, "a", Move { ..canceled_by("pat"), is_silent: true })
  edit_db(edit before, db => db.tries_left = 2)
  broken = broken_rule(before, by: by, change: state => {
    settle_on(edit state, "a", :failed, by)
    edit_db(edit state, db => db.tries_left = tries_left)
  })

  expect broken == if tries_left == 2 { none } else { some(rule) }
}

// ## Claims, reports and silence

test "a move starts afresh, with the agent who claims it" {
  rule = "a move starts afresh, with the agent who claims it"
  fresh = move_to("b")
  expect rule_broken_by_move(none, fresh, "ann") is none
  expect rule_broken_by_move(none, fresh, "bo") == rule
  for by in ["olga", ""] {
    expect rule_broken_by_move(none, Move { ..fresh, agent: by }, by) == rule
  }

  // Each of these would go silent or be canceled before its time.
  expect rule_broken_by_move(none, fresh, "ann", at: 1ms) == rule
  expect rule_broken_by_move(none, Move { ..fresh, is_silent: true }, "ann") == rule
  expect rule_broken_by_move(none, Move { ..fresh, is_canceled: true }, "ann") == rule
  expect rule_broken_by_move(none, Move { ..fresh, lowest_mib: 0 }, "ann") == rule
}

test "a move is silent only after a minute with no report" {
  rule = "a move is silent only after a minute with no report"
  fresh = move_to("b")
  silent = Move { ..fresh, is_silent: true }
  expect rule_broken_by_move(fresh, silent, "", at: 1m) is none
  for by in ["", "olga", "ann"] {
    expect rule_broken_by_move(fresh, silent, by, at: 1m - 1ms) == rule
  }

  // A report can't leave it silent.
  heard = Move { ..silent, heard_at: Moment.epoch() + 90s }
  expect rule_broken_by_move(silent, heard, "ann", at: 90s) == rule
}

test "only its agent's reports change a move" {
  rule = "only its agent's reports change a move"
  (fresh, time) = (move_to("b"), Moment.epoch() + 30s)
  gained = Move { ..fresh, remaining_mib: 1, lowest_mib: 1, gained_at: time, heard_at: time }
  expect rule_broken_by_move(fresh, gained, "ann", at: 30s) is none
  for by in ["bo", "olga", ""] {
    expect rule_broken_by_move(fresh, gained, by, at: 30s) == rule
    expect rule_broken_by_move(Move { ..fresh, is_silent: true }, fresh, by, at: 1h) == rule
  }

  // Not even its agent can backdate a report, or have it cancel a move that hasn't stalled.
  backdated = Move { ..fresh, heard_at: Moment.epoch() - 1h }
  expect rule_broken_by_move(fresh, backdated, "ann", at: 30s) == rule
  expect rule_broken_by_move(fresh, Move { ..backdated, is_silent: true }, "", at: 30s) == rule
  expect_false_cancel(fresh, Move { ..gained, is_canceled: true }, "ann", at: 30s)

  stalled = Move { ..gained, heard_at: time + 2m }
  expect rule_broken_by_move(gained, stalled, "ann", at: 150s) == rule
  expect rule_broken_by_move(gained, Move { ..stalled, is_canceled: true }, "ann", at: 150s) is none
}

// ## Tries

test "a limit can't cancel a move, and only a failed move uses up a try" {
  rule = "only a failed move uses up a try"
  canceled = broken_rule(fleet_with_move(), by: "olga", change: state => {
    state.limits.total = 0
    place_db(edit state, "a", Move { ..move_to("b"), is_canceled: true })
  })

  expect canceled == "a move is only canceled by an operator or a stall"
  expect_false_cancel(move_to("b"), Move { ..move_to("b"), is_canceled: true }, "olga")
  for by in ["olga", "ann", ""] {
    for before in [small_fleet(), fleet_with_move()] {
      expect broken_rule(before, state => edit_db(edit state, db => db.tries_left = 2), by) == rule
    }
  }

  (outcome, tries_left) = (each(Outcome.failed, Outcome.completed), each(1, 2))
  broken = broken_rule(fleet_with_move(), state => {
    settle_on(edit state, if outcome is :failed { "a" } else { "b" }, outcome)
    edit_db(edit state, db => db.tries_left = tries_left)
  })

  expect broken == if outcome is :failed and tries_left == 2 { none } else { some(rule) }
}

// ## Disputes

fn set_dispute(edit state: State, take dispute: Dispute?) {
  expect state.settled.update("1", settled => { settled.dispute = dispute })
}

// It's on record that db-1's move from a to b failed.
fn fleet_with_dispute(take dispute: Dispute? = :open("first")) -> State {
  var state = fleet_with_move()
  settle_on(edit state, "a", :failed)
  set_dispute(edit state, dispute)
  state
}

test "a disputed host takes no other machine" {
  rule = "a disputed host takes no other machine"
  var disputed = fleet_with_dispute()
  disputed.machines.remove("db-1")
  set_used(edit disputed, "a", 0)
  (name, expected) = each(("db-1", none), ("web", some(rule)))
  added = broken_rule(disputed, by: "olga", change: state => {
    state.machines.insert(name, Machine { memory_mib: 4, groups: [], host: "b" })
    set_used(edit state, "b", 4)
  })

  expect added == expected

  disputed.machines.insert("web", Machine { memory_mib: 4, groups: [], host: "a" })
  set_used(edit disputed, "a", 4)
  moved = broken_rule(disputed, state => {
    expect state.machines.update("web", web => { web.move = Move { ..move_to("b"), id: "2" } })
    set_used(edit state, "b", 4)
  })

  expect moved == rule
}

test "a disputed host isn't removed" {
  expect broken_rule(fleet_with_dispute(), state => state.hosts.remove("b"), "olga")
    == "a disputed host isn't removed"
  expect broken_rule(fleet_with_dispute(), state => state.hosts.remove("old"), "olga") is none
}

test "a disputed machine starts no move" {
  again = Move { ..move_to("b"), id: "2" }
  expect broken_rule(fleet_with_dispute(), state => place_db(edit state, "a", again))
    == "a disputed machine starts no move"
  ended = fleet_with_dispute(:ended(Moment.epoch()))
  expect broken_rule(ended, state => place_db(edit state, "a", again)) is none
}

// Returns those who may make this change to the dispute. A timer has no name.
fn who_may_change(was: Dispute?, now: Dispute?) -> List<Text> {
  callers: List<Text> = ["ann", "bo", "olga", ""]
  callers.filter(by => {
    broken = broken_rule(fleet_with_dispute(was), state => set_dispute(edit state, now), by)
    expect broken is none or broken == "a dispute opens once, and only an operator ends it"
    broken is none
  })
}

test "a dispute opens once, and only an operator ends it" {
  (open, ended) = (Dispute.open("first"), Dispute.ended(Moment.epoch()))
  expect who_may_change(none, open) == ["ann", "olga"]
  expect who_may_change(open, ended) == ["olga"]
  expect who_may_change(none, ended) == [] and who_may_change(open, none) == []
  expect who_may_change(ended, open) == [] and who_may_change(ended, none) == []
  expect who_may_change(open, :open("second")) == []
  expect who_may_change(open, :ended(Moment.epoch() - 1h)) == []
}

test "a disputed outcome isn't forgotten until 30 days after its dispute" {
  rule = "a dispute opens once, and only an operator ends it"
  (open, ended) = (fleet_with_dispute(), fleet_with_dispute(:ended(Moment.epoch() + 1h)))
  by = each("olga", "")
  expect broken_rule(open, state => state.settled.remove("1"), by, at: 9_000h) == rule
  expect broken_rule(ended, state => state.settled.remove("1"), by, at: 721h - 1ms) == rule
  expect broken_rule(ended, state => state.settled.remove("1"), by, at: 721h) is none
}

// ## Holds

test "a held-back agent gets one move at a time, a minute after it failed" {
  rule = "a held-back agent gets one move at a time, a minute after it failed"
  (failing_agent, is_held_back, is_busy, ago) =
    (each("ann", "bo"), each(true, false), each(true, false), each(1m, 1m - 1ms, -1h))
  var before = small_fleet()
  before.failing.put(failing_agent, failing_since(-ago, is_held_back))
  if is_busy {
    move = Move { ..move_to("b"), id: "2", is_silent: true }
    before.machines.insert("web", Machine { memory_mib: 4, groups: [], host: "a", move })
  }

  broken = broken_rule(before, state => place_db(edit state, "a", move_to("b")))
  must_wait = failing_agent == "ann" and is_held_back and (is_busy or ago != 1m)
  expect broken == if must_wait { some(rule) } else { none }
}

// Ann had failed an hour before, and now ends db-1's move and leaves this on her record.
fn rule_broken_by_counting(outcome: Outcome, counted: Failing?) -> Text? {
  var before = fleet_with_move()
  before.failing.put("ann", failing_since(-1h))
  broken_rule(before, state => {
    settle_on(edit state, if outcome is :completed { "b" } else { "a" }, outcome)
    if counted is some(row) { state.failing.put("ann", row) } else { state.failing.remove("ann") }
  })
}

test "a hold follows its agent's own outcomes" {
  rule = "a hold follows its agent's own outcomes"
  held = failing_since(0s, is_held_back: true)
  expect rule_broken_by_counting(:failed, held) is none
  expect rule_broken_by_counting(:completed, none) is none
  expect rule_broken_by_counting(:completed, failing_since(-1h)) == rule
  for wrong in [none, some(failing_since(0s)), some(failing_since(-1h, is_held_back: true))] {
    expect rule_broken_by_counting(:failed, wrong) == rule
  }

  // One failure isn't enough, and it doesn't count against another agent.
  for agent in ["ann", "bo"] {
    miscounted = broken_rule(fleet_with_move(), state => {
      settle_on(edit state, "a", :failed)
      state.failing.put(agent, held)
    })

    expect miscounted == rule
  }

  var silent = small_fleet()
  place_db(edit silent, "a", Move { ..move_to("b"), is_silent: true })
  silent.failing.put("ann", held)
  for by in ["ann", "olga", ""] {
    expect broken_rule(silent, state => state.failing.remove("ann"), by) == rule
  }

  lifted = broken_rule(silent, by: "olga", change: state => {
    settle_on(edit state, "b", :completed, "olga")
    state.failing.remove("ann")
  })

  expect lifted == rule
}

// ## Limits

fn set_own_limit(edit state: State, host: Str, limit: Limit?) {
  expect state.hosts.update(host, row => { row.own_limit = limit })
}

// Adds web, on its way from b to a if it has a move.
fn place_web(edit state: State, take move: Move?) {
  state.machines.put("web", Machine { memory_mib: 4, groups: [], host: "b", move })
  for name in ["a", "b"] {
    set_used(edit state, name, state.machines.sum_by(it => it.room, name))
  }
}

test "no move starts past a limit" {
  rule = "no move starts past a limit"
  (limited, limit) = (each("a", "b", "per_host", "total"), each(0, 1, 2))
  var before = small_fleet()
  match limited {
    "per_host" => before.limits.per_host = limit
    "total" => before.limits.total = limit
    else => {
      before.limits.per_host = 9
      set_own_limit(edit before, limited, limit)
    }
  }

  place_web(edit before, none)
  other = Move { ..move_to("a"), id: "2" }
  alone = broken_rule(before, state => place_db(edit state, "a", move_to("b")))
  expect alone == if limit < 1 { some(rule) } else { none }

  together = broken_rule(before, state => {
    place_web(edit state, other)
    place_db(edit state, "a", move_to("b"))
  })

  place_web(edit before, Move { ..other, is_silent: true, is_canceled: true })
  second = broken_rule(before, state => place_db(edit state, "a", move_to("b")))
  for broken in [together, second] {
    expect broken == if limit < 2 { some(rule) } else { none }
  }
}

test "only an operator changes a limit" {
  (by, kind) = (each("olga", "ann", ""), each(0..4))
  var before = fleet_with_move()
  set_own_limit(edit before, "a", 5)
  broken = broken_rule(before, by: by, change: state => match kind {
    0 => state.limits.per_host = 0
    1 => state.limits.total = 0
    2 => set_own_limit(edit state, "a", none)
    else => set_own_limit(edit state, "b", 0)
  })

  expect broken == if by == "olga" { none } else { some("only an operator changes a limit") }
}
