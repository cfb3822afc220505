# Notes

## What must always hold
1. No host is ever overfilled, counting a moving machine on both of its hosts.
2. Machines that must stay apart never share a host, even while one of them is moving.
3. A move keeps its room on both hosts until its outcome is known, however long its agent is silent.
4. Only a move's own agent can settle it, or an operator once that agent is silent.
5. A machine only changes hosts when a move of it completes, and is in one move at a time.
6. Nothing new is sent to a host that's being emptied, so one that's shown as empty stays empty,
   unless a dispute opens over it.
7. A machine's memory and groups, and a host's memory, stay as they were when it was added.
8. A move belongs to the agent who claimed it, and only that agent's reports change it, except that
   an operator may cancel it, and that it goes silent, never sooner than a minute after its claim or
   its latest report.
9. A cancel is final, and so is who made it.
10. An outcome is recorded only as its move ends. The first stands until it's forgotten, which is
    after 30 days, or if it's disputed, 30 days after the dispute ends.
11. Only an operator adds or removes a host or a machine, or marks or unmarks a host.
12. While a dispute is open, its host is never shown as empty, isn't removed, and takes no machine but
    one that a dispute puts there. Its machine starts no move.
13. Only a move's agent or an operator opens a dispute, once for each move. Only an operator ends one.
14. An agent is held back just while the last two moves that it settled itself both failed. It then
    never gets a move while it holds one, or within a minute of its latest failure.
15. No move starts that would take either of its hosts, or the fleet, past its limit. Every unsettled
    move counts, even a shift or one that's silent or canceled.
16. Only an operator changes a limit. A limit never cancels a move or uses up a try.
17. While every limit is at least 1 and every claimed move is completed, the queue runs to its end.
18. A move is only canceled by an operator or a stall.
19. A move that an operator canceled never costs its machine a try.
20. Hosts take their turns in exactly the order in which their marks were accepted, whatever the clock
    does. Marking a marked host keeps its place, and one that's unmarked and marked again goes last.
21. Waiting machines, however many, don't hold up the planning of a newly marked host. A machine is
    *waiting* if it's blocked, or its plan meets a jam.
22. A waiting machine never takes new room ahead of an earlier host's blocked machine that could move
    straight into it.

## Other rules
- Room is just memory. Processors and disks aren't counted.
- A move has stalled when a report comes two minutes or more after the memory left last reached a
  new low, and isn't a new low itself. That counts from its first report, which is always a new low.
- A move is silent after a minute with no report. It's then settled by its agent, or by an operator
  who has looked at the hosts. An operator can't settle one whose agent still reports, even if that
  agent ignores a cancel or barely gains.
- A machine has three tries. After three failures in a row, it waits for an operator. A move that an
  operator canceled is left out of that count when it fails, whoever settles it.
- An operator's cancel neither ends a silence nor puts one off. A silent move that's canceled stays
  `silent`, with `canceled_by`.
- A plan reserves nothing until a move is claimed. A machine that's added meanwhile can take its
  room, and the plan is then made again.
- A plan that still works is kept, with its shifts, even if a shorter way has opened since, unless a
  jam is in its way. A host that's merely busy changes no plan, and nor does `total`.
- A host is jammed while its limit is 0, or silent and canceled moves alone fill it. Plans, even those
  that are queued, send nothing to it and shift nothing off it, unless no other way is found. A machine
  with no other way stays `queued`, and takes another if one opens. A jam on a marked host doesn't
  itself change its own machines' plans.
- A move that failed is repeated sooner than wait for a jammed host, even if that uses up the tries.
- A queued machine doesn't get around a jam by taking room that's planned for another, even if its own
  host was marked first.
- A plan may count on room from a shift that a jam holds up. Its machine then waits for the jam too,
  with an empty `limited_by`.
- A plan with no way around a jam keeps its place in the queue, and its room. If one is found, the
  plans that counted on its shifts are made again. It isn't taken if one of them would be left blocked.
- When a host's machines are planned together, one goes to a jammed host if more of them can then leave.
- Steps to one host start in order, but one may pass earlier ones when that host has room, as things
  stand, for it and all of them together.
- A machine that finds room without its jammed shift doesn't start until planning has caught up, and
  holds up no earlier host's step to that room.
- Of the steps that can start, a claim gives one for the host that was marked first, and of those the
  first in the queue. A shift counts for the marked host whose machine it makes room for.
- Scarce room goes in the order of marking, which is the operator's priority, even to a host that
  can't be emptied. But a machine whose plan was just spoiled, or that has never had one, is searched
  for ahead of all that are waiting.
- Blocked machines and those that wait on a jam share that one order. A later host gets the room that
  earlier ones can't use, even while the fleet keeps changing, but only once they've been searched for.
  README.md has two cases where one that needs a shift can be passed.
- Hosts that an older build marked go by the time of their marks and then by name, ahead of any new mark.
- A host's machines that can leave do, even if another of them is blocked.
- A machine goes where it fits most tightly. Room is made by shifts up to two levels deep, and any
  machine on a host in service may be shifted, unless it's disputed. None is shifted back afterward.
- A marked host is never used as a stop on the way.
- A machine's move to a host isn't repeated after it fails, unless no other way is found. A failed
  shift counts like any other move, and a completed move gives all three tries back.
- No plan counts on a silent or canceled move freeing either of its hosts.
- A canceled move that completes before its agent can abort it counts as completed, and gives all three
  tries back.
- Marking or unmarking a host cancels no claimed move. A machine that arrives on a host that was
  marked meanwhile is moved on.
- A claim that got 204 isn't remembered, so a repeat of it may be given a move.
- An agent that isn't held back may claim any move, and hold several.
- An agent's `failed` counts toward a hold even if the move was canceled, or is later disputed.
- An agent that has to wait gets `held_back` even if there's nothing to claim. A repeat of a claim that
  got 201 still gets that reply.
- Only a completed move ends a hold, so an agent whose token is withdrawn stays in `held_back`.
- Time that the service is down, or that its disk is full, counts toward silence and stalls.
- If the clock is set back, a silence or a stall that has begun is noticed that much later, a
  held-back agent waits that much longer, and planning that was about to start may wait for the next
  change to the fleet.
- A dispute goes by names, so it also covers a host or a machine that's added again under that name.
- A host with several disputes takes each of their machines.
- A second outcome that comes after the first is forgotten gets 404, and opens no dispute.
- `host_disputed` comes before `host_marked`, `no_room`, `must_stay_apart` and `host_not_empty`.
- Every second, different outcome is logged, even if it opens no dispute.
- A name has up to 100 of a-z, 0-9, `-`, `_` and `.`, and doesn't begin with `.`. There may be 5,000
  hosts, 100,000 machines, and 8 groups for each machine.
- A limit of `null` gets 400, as does a field that the route doesn't take. But a route that takes no
  body ignores one.
- A `from` that isn't a cursor gives a list's first page.
