# Notes
README.md explains the terms.

## What must always hold
1. No host is ever overfilled, and machines that must stay apart never share a host. A moving machine
   counts on both of its hosts.
2. A machine's memory and groups, and a host's memory, stay as they were when it was added.
3. A machine only changes hosts when a move of it completes, and is in one move at a time.
4. A move keeps its room on both hosts until its outcome is known, however long its agent is silent.
5. Only an operator adds or removes a host or a machine, marks or unmarks a host, or changes a limit.
6. Nothing new is sent to a host that's being emptied, so one that's shown as empty stays empty,
   unless a dispute opens over it.
7. A move belongs to the agent who claimed it, and only that agent's reports change it, except that
   an operator may cancel it, and that it goes silent, never sooner than a minute after its claim or
   its latest report. Only that agent can settle it, or an operator once it's silent.
8. A move is only canceled by an operator or a stall. A cancel is final, and so is who made it. A move
   that an operator canceled never costs its machine a try, whoever settles it.
9. An outcome is recorded only as its move ends. The first stands until it's forgotten, which is
   after 30 days, or if it's disputed, 30 days after the dispute ends.
10. Only a move's agent or an operator opens a dispute, once for each move, and only an operator ends
    one. While it's open, its host is never shown as empty, isn't removed, and takes no machine but
    one that a dispute puts there. Its machine starts no move.
11. An agent is held back just while the last two moves that it settled itself both failed. It then
    never gets a move while it holds one, or within a minute of its latest failure.
12. No move starts that would take either of its hosts, or the fleet, past its limit. Every unsettled
    move counts, even a shift or one that's silent or canceled. A limit never cancels a move or uses
    up a try.
13. While every limit is at least 1 and every claimed move is completed, the queue runs to its end.
14. Hosts take their turns in exactly the order in which their marks were accepted, whatever the clock
    does. Marking a marked host keeps its place, and one that's unmarked and marked again goes last.
15. Waiting machines, however many, don't hold up the planning of a newly marked host. None takes new
    room ahead of an earlier host's blocked machine that could move straight into it.

## Other rules

### Plans
- A machine goes where it fits most tightly. Room is made by shifts up to two levels deep, and any
  machine on a host in service may be shifted, unless it's disputed. None is shifted back afterward,
  and a marked host is never used as a stop on the way.
- A host's machines that can leave do, even if another of them is blocked.
- A plan that still works is kept, with its shifts, even if a shorter way has opened since, unless a
  jam is in its way. One whose room is taken, as by a new machine, is made again.
- No plan counts on a silent or canceled move freeing either of its hosts.
- A failed move, even a shift, isn't planned again unless no other way is found. A failed shift uses up
  a try of the machine that was shifted.
- A machine that arrives on a host that was marked meanwhile is moved on.

### Jams
- A plan keeps clear of a jam even by repeating a failed move, and even if that uses up the tries. But
  when a host's machines are planned together, one goes to a jammed host if more of them can then
  leave. A host that's merely busy changes no plan, and nor does `total`. A jam on a marked host
  doesn't itself change its own machines' plans.
- A queued plan that meets a jam keeps its place and its room until a way around is found. That way
  takes no room that's planned for another machine, even a later host's. The plans that counted on its
  shifts are then made again, and the way isn't taken if one of them would be left blocked.

### Turns
- Scarce room goes in the order of marking, even to a host that can't be emptied. A later host gets what
  the earlier ones can't use, even while the fleet keeps changing. A machine whose plan was just spoiled
  counts as `planning`, and so goes ahead of all that are waiting.
- Steps to one host start in order, but one may pass earlier ones when that host has room, as things
  stand, for it and all of them together. A machine that finds room without its jammed shift doesn't
  start until planning has caught up, and holds up no earlier host's step to that room.
- Of the first host's steps that can start, a claim gives the first in the queue. A shift counts for the
  marked host whose machine it makes room for.
- Hosts that an older build marked go by the time of their marks and then by name, ahead of any new mark.

### Moves and agents
- An operator can't settle a move whose agent still reports, even if that agent ignores a cancel or
  barely gains.
- An operator's cancel neither ends a silence nor puts one off. A silent move that's canceled stays
  `silent`, with `canceled_by`.
- A claim that got 204 isn't remembered, so a repeat of it may be given a move.
- An agent's `failed` counts toward a hold even if a stall canceled the move, or it's later disputed.
- An agent that has to wait gets `held_back` even if there's nothing to claim, though not for a repeat
  of a claim that got 201. Only a completed move ends a hold, so an agent whose token is withdrawn
  stays in `held_back`.

### Disputes
- A dispute goes by names, so it also covers a host or a machine that's added again under that name.
- A host with several disputes takes each of their machines.
- Every second, different outcome is logged, even if it opens no dispute. But one that comes after the
  first is forgotten just gets 404.
- `host_disputed` comes before `host_marked`, `no_room`, `must_stay_apart` and `host_not_empty`.

### Time
- Time that the service is down, or that its disk is full, counts toward silence and stalls.
- If the clock is set back, a silence or a stall that has begun is noticed that much later, a
  held-back agent waits that much longer, and planning that was about to start may wait for the next
  change to the fleet.

### Requests
- A name has up to 100 of a-z, 0-9, `-`, `_` and `.`, and doesn't begin with `.`. A machine may have
  8 groups.
- A limit of `null` gets 400, as does a field that the route doesn't take. But a route that takes no
  body ignores one.
- A `from` that isn't a cursor gives a list's first page.
