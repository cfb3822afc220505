// What the service knows about hosts and the machines on them.

const name_chars = ascii_set_where(c => c is 'a'..='z' | '0'..='9' | '-' | '_' | '.')

// Names go into paths as they are, and have one spelling each.
pub type Name = Text
  where 1 <= it.size <= 100 and it[0] != '.' and it.bytes.all(c => name_chars.has(c)),
    "must be 1 to 100 of a-z, 0-9, '-', '_' and '.', and can't begin with '.'"

// An amount of memory, up to a pebibyte.
pub type Mib = Int where 1 <= it <= 1 << 30

// Machines that have a group in common must stay apart.
pub type Groups = List<Name> where it.size <= 8, "can have at most 8 groups"

// How many moves may be unsettled at once.
pub type Limit = Int where 0 <= it <= 100_000

pub data Limits { per_host: Limit? = none, total: Limit? = none }

pub data Host {
  memory_mib: Mib,
  used_mib: Int = 0,
  marked_at: Moment? = none,  // when an operator marked it for emptying
  mark_number: Int = 0,       // which mark that was, or 0 if an older build saved it
  own_limit: Limit? = none,   // in place of `per_host`
} where 0 <= used_mib <= memory_mib

pub fn Host.is_marked(self) -> Bool { @marked_at is not none }

pub fn Host.free_mib(self) -> Int { @memory_mib - @used_mib }

// It can be more than the machine's memory, since a hypervisor copies its devices' too.
pub type Remaining = Int where 0 <= it <= 1 << 31

const stall_after = 2m
const silent_after = 1m

// A move that an agent has claimed.
pub data Move {
  id: Text,
  to: Text,
  agent: Text,
  claimed_at: Moment,
  remaining_mib: Remaining,  // by the latest report

  // A running machine dirties memory that was already copied, so what remains goes up and down.
  // Only a new low counts as gaining ground, and the first report is always one.
  lowest_mib: Remaining?,
  gained_at: Moment,
  is_canceled: Bool = false,  // Its agent is told to stop, and then has to report the outcome.
  canceled_by: Text? = none,  // the operator, unless it was a stall
  heard_at: Moment,
  is_silent: Bool = false,
}

pub fn Move.new(id: Str, to: Str, agent: Str, memory_mib: Mib, now: Moment) -> Move {
  // The rules rely on this function too, so only these would notice a mistake in it.
  claim result.agent == agent and not result.is_silent and not result.is_canceled
  claim result.canceled_by is none
  claim result.heard_at == now and result.gained_at == now and result.lowest_mib is none

  Move {
    id,
    to,
    agent,
    claimed_at: now,
    remaining_mib: memory_mib,
    lowest_mib: none,
    gained_at: now,
    heard_at: now,
  }
}

pub fn Move.record_progress(edit self, remaining_mib: Remaining, now: Moment) {
  // A report cancels a move just when it's two minutes since the last new low, and this isn't one.
  spec is_new_low = old @lowest_mib is none or remaining_mib < (old @lowest_mib else 0)
  claim @is_canceled == (old @is_canceled or (not is_new_low and now - old @gained_at >= 2m))
  claim @lowest_mib == if is_new_low { some(remaining_mib) } else { old @lowest_mib }
  claim @gained_at == if is_new_low { now } else { old @gained_at }

  // A move that has less left than ever is never canceled for it.
  claim if is_new_low { @is_canceled == old @is_canceled }

  // Not even a stall takes an operator's cancel over.
  claim @canceled_by == old @canceled_by

  // Any report ends a silence, and starts the minute again. The rules rely on this function too.
  claim not @is_silent and @heard_at == now and @remaining_mib == remaining_mib

  @heard_at = now
  @is_silent = false
  @remaining_mib = remaining_mib
  if @lowest_mib is some(lowest_mib) and remaining_mib >= lowest_mib {
    if now - @gained_at >= stall_after { @is_canceled = true }
  } else {
    @lowest_mib = remaining_mib
    @gained_at = now
  }
}

// Whatever the machine's size, and however late they come, reports that keep falling never cancel
// its move.
pub proof fn gaining_move_is_never_canceled(
  memory_mib: Mib,
  claimed_at: Moment,
  reports: [(Remaining, Moment)],
) {
  require every at in 1..reports.size { reports[at].0 < reports[at - 1].0 }

  spec move = Move("", "", "", memory_mib, claimed_at).after_reports(reports)
  claim not move.is_canceled
  claim move.lowest_mib == reports.last().map(report => report.0)

  if not reports.is_empty() {
    gaining_move_is_never_canceled(memory_mib, claimed_at, reports[..reports.size - 1])
  }
}

spec fn Move.after_reports(self, reports: [(Remaining, Moment)]) -> Move {
  (remaining_mib, now) = reports.last() else return self
  var move = @after_reports(reports[..reports.size - 1])
  move.record_progress(remaining_mib, now)
  move
}

pub fn Move.goes_silent_at(self) -> Moment? {
  if @is_silent { none } else { some(@heard_at + silent_after) }
}

// Whether the machine may well end up on either host, so that no plan should count on it leaving.
pub fn Move.is_in_doubt(self) -> Bool { @is_canceled or @is_silent }

pub const max_tries = 3

pub type Tries = Int where 0 <= it <= max_tries

pub data Machine {
  memory_mib: Mib,
  groups: Groups,
  host: Text,  // It stays here until a move completes.
  move: Move? = none,
  tries_left: Tries = max_tries,
  failed_on: List<Text> = [],  // the destinations that failed since it last moved, oldest first
} where move is none or (move?.to != some(host) and tries_left > 0)

pub fn Machine.can_start_move(self) -> Bool { @move is none and @tries_left > 0 }

// Whether it may stay where it is until somebody steps in.
pub fn Machine.is_stuck(self) -> Bool { @tries_left == 0 or @move?.is_in_doubt() == true }

// The hosts on which the machine takes up room.
pub fn Machine.hosts(self) -> List<Text> {
  if @move is some(move) { [@host, move.to] } else { [@host] }
}

// A move that was canceled has failed, once the machine is known to be on its old host alone.
pub type Outcome = completed | failed

// A second outcome has contradicted the first. Open disputes sort by `order`, oldest first.
pub type Dispute = open(order: Text) | ended(at: Moment)

// A move whose outcome is known. `by` is who reported that.
pub data Settled {
  machine: Text,
  from: Text,
  move: Move,
  outcome: Outcome,
  by: Text,
  at: Moment,
  dispute: Dispute? = none,
}

pub fn Settled.is_disputed(self) -> Bool { @dispute is some(:open(_)) }

// Where the other outcome puts the machine.
pub fn Settled.disputed_host(self) -> Text {
  if @outcome is :failed { @move.to } else { @from }
}

const history_kept_for = 720h

// A disputed outcome outlasts its dispute, so that an agent who repeats itself is still answered.
pub fn Settled.expires_at(self) -> Moment? {
  match @dispute {
    none => some(@at + history_kept_for)
    some(:open(_)) => none
    some(:ended(ended_at)) => some(max(@at, ended_at) + history_kept_for)
  }
}

pub fn Machine.after_move(self, move: Move, outcome: Outcome) -> Machine {
  match outcome {
    :completed => Machine {
      ..self,
      host: move.to,
      move: none,
      tries_left: max_tries,
      failed_on: [],
    }
    :failed => Machine {
      ..self,
      move: none,
      tries_left: if move.canceled_by is none { @tries_left - 1 } else { @tries_left },
      failed_on: @failed_on.filter(host => host != move.to) + [move.to],
    }
  }
}

// The last move that an agent settled was a failure. It's held back if the one before was too.
pub data Failing { failed_at: Moment, is_held_back: Bool }
