// The rules that every change to the stored data has to follow, a subject at a time.
//
// Each subject begins with a function that names its rules. A function that takes `was` and `now`
// says what a change may do to one row. Either is none if the row didn't exist or no longer does.
part of state

pub State is saved_state.Stored {
  // This runs after every change, whichever route or job made it. If a rule is broken, nothing is
  // saved. The log names only the first, so cancels and outcomes come before the broader rule on
  // what may change a move.
  fn rules(before: State, after: State, edit tx: Tx) {
    // A new field has to be listed here, so that it isn't left without rules by oversight.
    State {
      hosts: _,
      machines: _,
      settled: _,
      failing: _,
      limits: _,
      marks: _,

      // The rules never depend on these, since plans are only proposals.
      plans: _,
      blocked: _,
      next_round: _,
      revision: _,
      sweep_revision: _,
      sweep_grants: _,
    } = after

    check_room(before, after, edit tx)
    check_marks(before, after, edit tx)
    check_outcomes(before, after, edit tx)
    check_cancels(before, after, edit tx)
    check_reports(before, after, edit tx)
    check_tries(before, after, edit tx)
    check_disputes(before, after, edit tx)
    check_holds(before, after, edit tx)
    check_limits(before, after, edit tx)

    // Room, groups and the order of marks are about all of the rows together, so they're proved in
    // that form. These lines have to be here, since a function only passes its helpers' `proved
    // require` lines on to the routes if it has some of its own.
    if not tx.skips_proof {
      proved require if before.counts_all_room() { after.counts_all_room() }
      proved require if before.keeps_groups_apart() { after.keeps_groups_apart() }
      proved require if before.counts_all_marks() { after.counts_all_marks() }
      proved require if before.counts_all_marks() { keeps_order_of_marks(before, after) }
    }
  }
}

// ## Room, and staying apart

fn check_room(before: State, after: State, edit tx: Tx) {
  // A Host's type keeps `used_mib` within its memory, so a true count rules out overfilling.
  hosts_add_up = after.hosts.all_changes(before.hosts, (name, _, _) => after.counts_room_on(name))
  room_is_counted = hosts_add_up and after.machines.all_changes(before.machines, (_, was, now) => {
    (hosts_of(was) + hosts_of(now)).all(host => after.counts_room_on(host))
  })

  tx.guard_rule("a host's used memory is that of its machines", room_is_counted)

  are_apart =
    after.machines.all_changes(before.machines, (name, _, now) => is_apart(name, now, after))
  tx.guard_rule("machines that must stay apart never share a host", are_apart)

  // Counting room and keeping apart both trust these figures, so they'd miss a change that rewrote
  // them.
  stay_as_added = after.hosts.all_changes(before.hosts, (_, was, now) => keeps_memory(was, now))
    and after.machines.all_changes(before.machines, (_, was, now) => keeps_needs(was, now))
  kept_stay_as_added = tx.keeps_rule("memory and groups stay as they were added", stay_as_added)
  proved require kept_stay_as_added
}

fn hosts_of(machine: Machine?) -> List<Text> { machine?.hosts() else [] }

fn State.counts_room_on(self, host: Str) -> Bool {
  (@hosts.get(host)?.used_mib else 0) == @machines.sum_by(it => it.room, host)
}

fn is_apart(name: Text, now: Machine?, after: State) -> Bool {
  machine = now else return true
  machine.hosts().all(host => machine.groups.all(group => after.members_on(host, group) == [name]))
}

fn keeps_memory(was: Host?, now: Host?) -> Bool {
  was is none or now is none or now?.memory_mib == was?.memory_mib
}

fn keeps_needs(was: Machine?, now: Machine?) -> Bool {
  (before, after) = (was else return true, now else return true)
  after.memory_mib == before.memory_mib and after.groups == before.groups
}

// The memory of all the machines on a host, including those that are arriving or leaving.
spec fn State.load_on(self, host: Text) -> Int {
  @machines.sum(machine => if is_on(machine, host) { Int(machine.memory_mib) } else { 0 })
}

pub spec fn State.counts_all_room(self) -> Bool {
  every host: Text { @load_on(host) == (@hosts.row(host)?.used_mib else 0) }
}

spec fn State.keeps_groups_apart(self) -> Bool {
  every one: Text, other: Text, host: Text, group: Name {
    if one != other and @machines.row(one) is some(a) and @machines.row(other) is some(b) {
      not (is_on(a, host) and is_on(b, host) and a.groups.has(group) and b.groups.has(group))
    }
  }
}

pub proof fn no_host_is_overfilled(state: State, name: Text) {
  require state.counts_all_room()
  claim state.load_on(name)
    <= if state.hosts.row(name) is some(host) { Int(host.memory_mib) } else { 0 }
}

// ## Marks, and what only an operator edits

fn check_marks(before: State, after: State, edit tx: Tx) {
  avoids_marked = after.machines.all_changes(before.machines, (_, was, now) => {
    hosts_of(now).all(host => hosts_of(was).has(host) or before.is_unmarked(host))
  })

  kept_avoids_marked = tx.keeps_rule("nothing new is sent to a marked host", avoids_marked)
  proved require kept_avoids_marked

  // A machine that was struck off the records would still be running, on a host shown as empty.
  has_right_editor = tx.role == access.operator_role
    or (keeps_hosts_and_marks(before, after) and keeps_machines(before, after))
  kept_has_right_editor =
    tx.keeps_rule("only an operator adds, removes, marks or unmarks", has_right_editor)
  proved require kept_has_right_editor

  marks_are_in_order = after.marks >= before.marks
    and after.hosts.all_changes(before.hosts, (_, was, now) => {
      keeps_turn(was, now, before.marks, after.marks)
    })

  kept_marks_are_in_order =
    tx.keeps_rule("a new mark goes last, and a marked host keeps its turn", marks_are_in_order)
  proved require kept_marks_are_in_order
}

fn keeps_hosts_and_marks(before: State, after: State) -> Bool {
  after.hosts.all_changes(before.hosts, (_, was, now) => keeps_host_and_mark(was, now))
}

fn keeps_machines(before: State, after: State) -> Bool {
  after.machines.all_changes(before.machines, (_, was, now) => was is not none and now is not none)
}

fn keeps_host_and_mark(was: Host?, now: Host?) -> Bool {
  (before, after) = (was else return false, now else return false)
  after.marked_at == before.marked_at
}

// A new mark has a number that this change has counted, so it's higher than any before it.
fn keeps_turn(was: Host?, now: Host?, marks_before: Int, marks_after: Int) -> Bool {
  host = now else return true
  if not host.is_marked() { return true }
  if was is some(before) and before.is_marked() {
    return (host.mark_number, host.marked_at) == (before.mark_number, before.marked_at)
  }

  marks_before < host.mark_number <= marks_after
}

spec fn State.counts_all_marks(self) -> Bool {
  @marks >= 0 and every name: Text { (@hosts.row(name)?.mark_number else 0) <= @marks }
}

// A host that stays marked keeps its turn, and any that's newly marked comes after it.
spec fn keeps_order_of_marks(before: State, after: State) -> Bool {
  every name: Text, other: Text {
    if before.turn_of(name) is some(was) and after.turn_of(name) is some(now) {
      now == was
        and if before.turn_of(other) is none and after.turn_of(other) is some(new) { now < new }
    }
  }
}

// ## Outcomes

fn check_outcomes(before: State, after: State, edit tx: Tx) {
  ends_when_settled = after.machines.all_changes(before.machines, (_, was, now) => {
    moves_only_when_settled(was, now, before, after)
  })

  kept_ends_when_settled =
    tx.keeps_rule("a move ends only when it's settled, on the right host", ends_when_settled)
  proved require kept_ends_when_settled

  has_right_settler = after.machines.all_changes(before.machines, (_, was, now) => {
    is_ended_by_right_caller(was?.move, now?.move, tx)
  })

  kept_has_right_settler =
    tx.keeps_rule("nobody settles a move behind its agent's back", has_right_settler)
  proved require kept_has_right_settler

  outcomes_stand =
    after.settled.all_changes(before.settled, (_, was, now) => keeps_outcome(was, now, tx))
  kept_outcomes_stand = tx.keeps_rule("the first outcome stands for 30 days", outcomes_stand)
  proved require kept_outcomes_stand

  // An outcome that was recorded ahead of time would stand, and shut out the agent's own.
  outcomes_are_true = after.settled.all_changes(before.settled, (id, was, now) => {
    was is not none or records_an_ending(id, now else return true, before, after, tx)
  })

  kept_outcomes_are_true =
    tx.keeps_rule("an outcome is recorded only as its move ends", outcomes_are_true)
  proved require kept_outcomes_are_true
}

fn moves_only_when_settled(was: Machine?, now: Machine?, before: State, after: State) -> Bool {
  old_machine = was else return true
  move = old_machine.move else return now is none or now?.host == some(old_machine.host)
  machine = now else return false
  if machine.move is some(same) {
    machine.host == old_machine.host and same.id == move.id and same.to == move.to
  } else {
    outcome = after.settled.get(move.id)?.outcome else return false
    ends_on = if outcome is :completed { move.to } else { old_machine.host }
    machine.host == ends_on and not before.settled.has(move.id)
  }
}

fn is_ended_by_right_caller(was: Move?, now: Move?, tx: Tx) -> Bool {
  move = was else return true
  if now is some(same) { return same.agent == move.agent }
  move.agent == tx.user_id or (move.is_silent and tx.role == access.operator_role)
}

// The 30 days are written out, so that a slip in the timer's constant breaks this rule.
fn keeps_outcome(was: Settled?, now: Settled?, tx: Tx) -> Bool {
  first = was else return true
  kept = now else return tx.now - first.at >= 720h
  kept == (Settled { ..first, dispute: kept.dispute })
}

// Whether a new outcome describes a move that this change ended, and says truly who ended it and
// when.
fn records_an_ending(id: Str, settled: Settled, before: State, after: State, tx: Tx) -> Bool {
  was = before.machines.get(settled.machine) else return false
  now = after.machines.get(settled.machine) else return false
  was.move == some(settled.move)
    and now.move is none
    and (id, settled.from) == (settled.move.id, was.host)
    and (settled.by, settled.at) == (tx.user_id, tx.now)
}

// ## Cancels

fn check_cancels(before: State, after: State, edit tx: Tx) {
  cancels_are_final = after.machines.all_changes(before.machines, (_, was, now) => {
    keeps_cancel(was?.move, now?.move)
  })

  kept_cancels_are_final = tx.keeps_rule("a cancel is final", cancels_are_final)
  proved require kept_cancels_are_final

  has_right_canceler = after.machines.all_changes(before.machines, (_, was, now) => {
    is_canceled_by_operator_or_stall(was?.move, now?.move, tx)
  })

  kept_has_right_canceler =
    tx.keeps_rule("a move is only canceled by an operator or a stall", has_right_canceler)
  proved require kept_has_right_canceler

  // An operator's change may cancel a move, but not as a side effect.
  cancels_stand_alone = after.machines.all_changes(before.machines, (_, was, now) => {
    not cancels(was?.move, now?.move)
  }) or (keeps_limits(before, after) and keeps_hosts_and_marks(before, after))

  kept_cancels_stand_alone =
    tx.keeps_rule("a change to a limit or a mark cancels no move", cancels_stand_alone)
  proved require kept_cancels_stand_alone

  tries_are_spared =
    after.machines.all_changes(before.machines, (_, was, now) => spares_tries(was, now, after))
  kept_tries_are_spared =
    tx.keeps_rule("a move that an operator canceled costs no try", tries_are_spared)
  proved require kept_tries_are_spared
}

fn keeps_cancel(was: Move?, now: Move?) -> Bool {
  (before, after) = (was else return true, now else return true)
  not before.is_canceled or (after.is_canceled and after.canceled_by == before.canceled_by)
}

fn cancels(was: Move?, now: Move?) -> Bool { was?.is_canceled != true and now?.is_canceled == true }

// The two minutes are written out, so that a slip in the stall's constant breaks this rule.
fn is_canceled_by_operator_or_stall(was: Move?, now: Move?, tx: Tx) -> Bool {
  (before, after) = (was else return true, now else return true)
  if not cancels(was, now) { return after.canceled_by == before.canceled_by }
  if tx.role == access.operator_role and after.canceled_by == tx.user_id { return true }
  after.canceled_by == before.canceled_by
    and before.lowest_mib is some(lowest_mib)
    and after.remaining_mib >= lowest_mib
    and tx.now - before.gained_at >= 2m
}

// A move that an operator canceled costs no try, and gives none back if it fails.
fn spares_tries(was: Machine?, now: Machine?, after: State) -> Bool {
  (before, machine) = (was else return true, now else return true)
  move = before.move else return true
  if move.canceled_by is none { return true }
  has_failed = machine.move is none and after.settled.get(move.id)?.outcome == some(:failed)
  if has_failed {
    machine.tries_left == before.tries_left
  } else {
    machine.tries_left >= before.tries_left
  }
}

// ## Claims, reports and silence

// An operator's right to settle a silent move rests on these rules.
fn check_reports(before: State, after: State, edit tx: Tx) {
  are_claimed = after.machines.all_changes(before.machines, (_, was, now) => {
    is_claimed_by_agent(was?.move, now, tx)
  })

  kept_are_claimed =
    tx.keeps_rule("a move starts afresh, with the agent who claims it", are_claimed)
  proved require kept_are_claimed

  silence_is_true = after.machines.all_changes(before.machines, (_, was, now) => {
    is_silent_only_after_a_minute(was?.move, now?.move, tx)
  })

  kept_silence_is_true =
    tx.keeps_rule("a move is silent only after a minute with no report", silence_is_true)
  proved require kept_silence_is_true

  has_right_reporter = after.machines.all_changes(before.machines, (_, was, now) => {
    is_reported_by_its_agent(was?.move, now?.move, tx)
  })

  kept_has_right_reporter =
    tx.keeps_rule("only its agent's reports change a move", has_right_reporter)
  proved require kept_has_right_reporter
}

// A timer has an agent's role and no name. If it could hold a move, any timer could settle that.
fn is_claimed_by_agent(was: Move?, now: Machine?, tx: Tx) -> Bool {
  if was is not none { return true }
  machine = now else return true
  move = machine.move else return true
  tx.role == access.agent_role
    and tx.user_id != ""
    and move == Move(move.id, move.to, tx.user_id, machine.memory_mib, tx.now)
}

// The minute is written out, so that a slip in the timer's constant breaks this rule.
fn is_silent_only_after_a_minute(was: Move?, now: Move?, tx: Tx) -> Bool {
  move = now else return true
  not move.is_silent
    or (was?.is_silent == true and was?.heard_at == move.heard_at)
    or tx.now - move.heard_at >= 1m
}

// Apart from going silent or being canceled by name, which have rules of their own, a move under
// way changes only as a report from its agent changes it.
fn is_reported_by_its_agent(was: Move?, now: Move?, tx: Tx) -> Bool {
  (before, after) = (was else return true, now else return true)
  if after == before or after == (Move { ..before, is_silent: true }) { return true }
  if after.canceled_by is some(name)
      and after == (Move { ..before, is_canceled: true, canceled_by: name }) {
    return true
  }

  var reported = copy before
  reported.record_progress(after.remaining_mib, tx.now)
  tx.user_id == before.agent and after == reported
}

// ## Tries

fn check_tries(before: State, after: State, edit tx: Tx) {
  tries_are_kept =
    after.machines.all_changes(before.machines, (_, was, now) => keeps_tries(was, now, after))
  kept_tries_are_kept = tx.keeps_rule("only a failed move uses up a try", tries_are_kept)
  proved require kept_tries_are_kept
}

fn keeps_tries(was: Machine?, now: Machine?, after: State) -> Bool {
  (before, machine) = (was else return true, now else return true)
  if machine.tries_left >= before.tries_left { return true }
  move = before.move else return false
  machine.tries_left == before.tries_left - 1
    and machine.move is none
    and after.settled.get(move.id)?.outcome == some(:failed)
}

// ## Disputes

fn check_disputes(before: State, after: State, edit tx: Tx) {
  avoids_disputed = after.machines.all_changes(before.machines, (name, was, now) => {
    hosts_of(now)
      .all(host => hosts_of(was).has(host) or not before.is_barred_by_dispute(name, host))
  })

  kept_avoids_disputed = tx.keeps_rule("a disputed host takes no other machine", avoids_disputed)
  proved require kept_avoids_disputed

  disputed_hosts_stay = after.hosts.all_changes(before.hosts, (name, _, now) => {
    now is not none or not before.is_host_disputed(name)
  })

  kept_disputed_hosts_stay = tx.keeps_rule("a disputed host isn't removed", disputed_hosts_stay)
  proved require kept_disputed_hosts_stay

  disputed_machines_stay = after.machines.all_changes(before.machines, (name, was, now) => {
    was?.move is not none or now?.move is none or not before.is_machine_disputed(name)
  })

  kept_disputed_machines_stay =
    tx.keeps_rule("a disputed machine starts no move", disputed_machines_stay)
  proved require kept_disputed_machines_stay

  disputes_are_in_order =
    after.settled.all_changes(before.settled, (_, was, now) => keeps_dispute(was, now, tx))
  kept_disputes_are_in_order =
    tx.keeps_rule("a dispute opens once, and only an operator ends it", disputes_are_in_order)
  proved require kept_disputes_are_in_order
}

// An ended dispute is remembered for 30 days, along with its outcome.
fn keeps_dispute(was: Settled?, now: Settled?, tx: Tx) -> Bool {
  first = was else return now?.dispute is none
  if now?.dispute == first.dispute { return true }
  is_operator = tx.role == access.operator_role
  match first.dispute {
    none => now?.dispute is some(:open(_)) and (is_operator or tx.user_id == first.move.agent)
    some(:open(_)) => now?.dispute == some(:ended(tx.now)) and is_operator
    some(:ended(at)) => now is none and tx.now - at >= 720h
  }
}

// ## Holds

fn check_holds(before: State, after: State, edit tx: Tx) {
  holds_are_kept = after.machines.all_changes(before.machines, (_, was, now) => {
    respects_hold(was?.move, now?.move, before, tx)
  })

  kept_holds_are_kept = tx.keeps_rule(
    "a held-back agent gets one move at a time, a minute after it failed",
    holds_are_kept,
  )
  proved require kept_holds_are_kept

  // `respects_hold` trusts `failing`, which has to follow each outcome from an agent, and nothing
  // else.
  is_agent = tx.role != access.operator_role
  settles_a_move = not after.settled.all_changes(before.settled, (_, was, _) => was is not none)
  has_cause = after.failing.all_changes(before.failing, (agent, _, _) => {
    agent == tx.user_id and is_agent and settles_a_move
  })

  failures_are_counted = has_cause and after.settled.all_changes(before.settled, (_, was, now) => {
    if was is not none or not is_agent { return true }
    outcome = now?.outcome else return true
    counts_outcome(before.failing.get(tx.user_id), after.failing.get(tx.user_id), outcome, tx)
  })

  kept_failures_are_counted =
    tx.keeps_rule("a hold follows its agent's own outcomes", failures_are_counted)
  proved require kept_failures_are_counted
}

// The minute is written out, so that a slip in the route's constant breaks this rule.
fn respects_hold(was: Move?, now: Move?, before: State, tx: Tx) -> Bool {
  if was is not none { return true }
  agent = now?.agent else return true
  failing = before.failing.get(agent) else return true
  not failing.is_held_back or (not before.holds_a_move(agent) and tx.now - failing.failed_at >= 1m)
}

fn counts_outcome(was: Failing?, now: Failing?, outcome: Outcome, tx: Tx) -> Bool {
  if outcome is :completed { return now is none }
  now == some(Failing { failed_at: tx.now, is_held_back: was is not none })
}

// ## Limits

fn check_limits(before: State, after: State, edit tx: Tx) {
  are_within_limits = after.machines.all_changes(before.machines, (_, was, now) => {
    respects_limits(was?.move, now, before, after)
  })

  kept_are_within_limits = tx.keeps_rule("no move starts past a limit", are_within_limits)
  proved require kept_are_within_limits

  has_right_limiter = keeps_limits(before, after) or tx.role == access.operator_role
  kept_has_right_limiter = tx.keeps_rule("only an operator changes a limit", has_right_limiter)
  proved require kept_has_right_limiter
}

// It counts the moves afterward, so that several that start in one change can't share a last place.
fn respects_limits(was: Move?, now: Machine?, before: State, after: State) -> Bool {
  if was is not none { return true }
  machine = now else return true
  move = machine.move else return true
  is_within(after.moves_on(machine.host), before.limit_on(machine.host))
    and is_within(after.moves_on(move.to), before.limit_on(move.to))
    and is_within(after.moves(), before.limits.total)
}

fn is_within(moves: Int, limit: Limit?) -> Bool { moves <= (limit else return true) }

fn keeps_limits(before: State, after: State) -> Bool {
  after.limits == before.limits
    and after.hosts.all_changes(before.hosts, (_, was, now) => was?.own_limit == now?.own_limit)
}

// ## A new server

pub proof fn new_state_is_valid() {
  claim State {}.counts_all_room() and State {}.keeps_groups_apart() and State {}.counts_all_marks()
}
