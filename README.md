# Emptying a Host
Before a cloud server can be repaired, its virtual machines have to move to other servers, which may be nearly full. This HTTP service plans those moves and hands them out. It never overfills a server, and never puts two machines together that must stay apart. When a move goes wrong, it plans again, and when a server can't be emptied, it says why.

The service moves nothing itself. It keeps the records, and has two kinds of caller. An *operator* is a person who records the servers and machines, and chooses which servers to empty. An *agent* is a program that asks for a move, copies the machine, and reports how that went.

SPEC.md is the owner's brief, and NOTES.md has the finer rules.

## How a host is emptied
A *host* is a server, and a *machine* is a virtual machine on one. Together they're the *fleet*. A machine takes up *room* on its host, which is only memory, since processors and disks aren't counted. Machines that have a *group* in common must stay apart, and are each other's *rivals*.

1. An operator *marks* a host for emptying. From then on, it's no longer *in service*, and nothing new is sent to it.
2. The service makes a *plan* for each of its machines, and puts that in the *queue*. A plan's *steps* are moves that haven't started, and they reserve no room yet. If no host can take the machine as things stand, the plan begins with *shifts*, which move other machines out of its way. A machine is *blocked* if no plan is found.
3. An agent *claims* a step, which starts the move. The machine now takes up room on both hosts, and the agent keeps reporting how much memory is left to copy.
4. The agent gives the move's *outcome*, which is `completed` or `failed`. That *settles* the move, and frees the room on the host that the machine isn't on.

A move can go wrong in these ways:
- If it fails, its machine is planned again. A machine has three *tries*, and then waits for an operator. A completed move gives all three back.
- It *stalls* if the memory left stops falling: a report isn't a new low, and comes two minutes or more after the last one that was. The first report always counts as a new low. A stalled move is *canceled*, so its agent is told to stop and give the outcome. An operator can cancel a move too.
- It's *silent* after a minute with no report. It keeps its room until its agent comes back and settles it, or an operator does.
- It's *disputed* if it's given a second outcome that contradicts the first, so that nobody is sure where the machine is.

An operator can set a *limit* on how many moves a host has at once. A host is *jammed* while its limit is 0, or while silent and canceled moves alone fill it, so no move there can be expected to start soon. An agent whose last two moves both failed is *held back*, and only gets one move at a time until that *hold* ends.

## Trying it
Build the service and start it. The build takes a few minutes.

    stet build
    export OPERATOR_TOKENS=olga:[REDACTED] AGENT_TOKENS=ann:[REDACTED]
    tmp/main

In another shell, run the lines below to empty the host `old`. Its machine `big` only fits on `a` once `small` has been shifted to `b`.

    operator() { curl -s -w '\n' -H 'authorization: Bearer [REDACTED]' "127.0.0.1:8080$@"; }
    agent() { curl -s -w '\n' -H 'authorization: Bearer [REDACTED]' "127.0.0.1:8080$@"; }

    operator /hosts --json '{"name": "old", "memory_mib": 8192}'
    operator /hosts --json '{"name": "a", "memory_mib": 8192}'
    operator /hosts --json '{"name": "b", "memory_mib": 4096}'
    operator /machines --json '{"name": "big", "memory_mib": 8192, "host": "old", "groups": ["db"]}'
    operator /machines --json '{"name": "small", "memory_mib": 2048, "host": "a"}'
    operator /hosts/old/emptying -X PUT
    sleep 1
    operator /emptying

    for turn in 1 2; do
      id=$(agent /claims -X POST | cut -d '"' -f 4)
      agent /moves/$id/progress --json '{"remaining_mib": 512}'
      agent /moves/$id/outcome --json '{"outcome": "completed"}'
    done
    operator /hosts/old

The reply to `/emptying` shows `big` as `queued`, with two steps. The loop then plays an agent that carries out both, and the last reply shows `old` as `empty`, so it's ready for repair.

`OPERATOR_TOKENS` and `AGENT_TOKENS` are each a list of `name:token` pairs, separated by commas. Every route needs one of those tokens, except `GET /healthz`, which answers 200 while the service is up. The service listens on `HOST` and `PORT`, which default to 127.0.0.1 and 8080. It keeps its data in the folder that `DATA` names, or else in `data`.

Planning works on a copy of the fleet, and stops if there's no memory for that. A fleet may have up to 5,000 hosts and 100,000 machines. Allow 1 GB for that many, and another 1 GB to show a host that has most of those machines.

A list comes in pages of 50 items. Its query can set `limit` to a page size from 1 to 200, and `from` to the previous page's `next`. An error is `{"error": code, "message": text}`.

## For operators
| Route | What it does |
|-|-|
| `POST /hosts` | It adds a host, given as `{name, memory_mib}`. |
| `GET /hosts`, `GET /hosts/:name` | They show hosts as `in_service`, `emptying`, `empty` or `disputed`. A single host comes with its machines. |
| `DELETE /hosts/:name` | It removes a host that has no machines and no dispute. |
| `PUT /hosts/:name/emptying` | It marks the host for emptying. `DELETE` puts it back in service. |
| `GET /emptying` | It shows each marked host, in the order of marking, with the machines that still take up room on it. Every page has `held_back`, the sorted names of the agents that are held back, and `at_total_limit`, which says whether the fleet's limit is reached. |
| `PUT /limits`, `GET /limits` | They replace both of the limits `{per_host, total}`, or show those that are set. The reply also has `moves`, the number that aren't settled. |
| `PUT /hosts/:name/limit` | It gives a host its own `{max_moves}`, higher or lower, in place of `per_host`. `DELETE` clears it, as does removing the host. |
| `POST /machines` | It records a machine, given as `{name, memory_mib, host, groups}`. |
| `GET /machines/:name`, `DELETE /machines/:name` | They show a machine, or remove one that isn't moving. |
| `POST /machines/:name/retry` | It gives the machine all three tries again. |
| `GET /moves`, `GET /moves/:id` | They list the moves that aren't settled, or show any one move. |
| `POST /moves/:id/cancel` | It cancels a move that isn't settled, even a shift. It takes no body. |
| `POST /moves/:id/outcome` | It settles a `silent` move. First make sure that its copy has stopped, and see where the machine is. |
| `GET /disputes` | It lists the open `disputes`, oldest first, each as `{move, machine, host}`. |
| `DELETE /disputes/:move` | It ends the dispute over the move with that id. |

A machine's status is `staying`, `planning`, `queued`, `moving`, `blocked` or `disputed`. It's usually `planning` for under a second. Its `failed_on` lists the destinations that have failed since it last moved.

A queued machine shows its plan's `steps`. Its `waiting_for` names the moving machines that are in the way of those steps, or of the plans that they're behind. A machine that's only to be shifted shows just its own step, and its `makes_room_for` names the machine that has the whole plan.

A blocked machine has a `blocker`, with one of the reasons below. The blocker's `stuck` names machines that may be holding the room that it needs, because their moves are silent or canceled, or they're disputed or out of tries. Its `most_free_mib` is the most that any one host in service will have free once the queued moves are done. Each of these lists of names has at most ten.

| A blocker's `reason` | What it means |
|-|-|
| `too_many_failures` | Three moves in a row have failed, not counting those that an operator canceled. |
| `no_host_large_enough` | No host in service could hold it, even if empty. |
| `not_enough_memory` | All the free memory together is too little, after the moves that are already planned. |
| `must_stay_apart` | The machines in the blocker's `rivals` are in its way. They begin with those on hosts that will have enough free memory for it once the queued moves are done. |
| `no_way_to_make_room` | The free memory is scattered, and no shifts were found to gather it. |
| `search_cut_short` | The search for a plan took too long, and was stopped. |

### Limits and jams
`per_host` limits the moves on each host, and `total` limits those in the whole fleet. A limit is a whole number from 0 to 100,000, and one that's left out means no limit. Every unsettled move, even a shift or one that's silent or canceled, counts once on each of its two hosts and once toward `total`. It only starts if all three counts are below their limits. Lowering a limit cancels nothing, and 0 is a pause.

    operator /limits -X PUT --json '{"per_host": 2, "total": 20}'
    operator /hosts/a/limit -X PUT --json '{"max_moves": 0}'

A host is shown with `moves`, which is its count, and with `max_moves` if a limit is in force. A queued machine's `limited_by` names up to ten hosts, in sorted order, that its steps leave or go to and that are at or over their limits. The machines moving to or from those hosts count as in its way, for `waiting_for`.

Plans, even queued ones, send nothing to a jammed host and shift nothing off it, unless no other way is found. A machine with no other way stays `queued`, and takes one if it opens. So to pause a repair and keep its plans, set `total` to 0, which jams no host.

### Whose turn it is
Hosts take their turns in the order that their marks were accepted, so mark the most urgent first. Marking a host again keeps its place, and unmarking it gives that up.

A machine is *waiting* if it's blocked, or if its plan uses a jammed host. Waiting machines get new room in their hosts' order, and a later host gets what the earlier ones can't use. Machines that are `planning` go ahead of them all, also in their hosts' order. No machine loses a working plan to a host that was marked earlier.

### Canceling a move
`POST /moves/:id/cancel` replies with the move, which from then on has `canceled_by`, the operator's name, even once it's settled. Its agent's reports are answered with `canceling`. Canceling a move that an operator or a stall has already canceled changes nothing, and a settled move gets 409 `already_settled`.

The move keeps its room, and counts toward limits, until it's settled. That's still up to its agent, or to an operator once it's `silent`. If it fails, its machine is planned again with the tries that it had, and its destination joins `failed_on`. The agent's `failed` counts toward a hold. If it completes before its agent can abort it, it counts as completed.

### Disputes
If a move's agent or an operator gives an outcome that contradicts the one on record, they get 409 `already_settled`, and the first outcome stands. But a dispute opens, over the machine and the host where the second outcome puts it. A move is disputed only once. Until an operator ends the dispute:
- The host is `disputed`, marked or not. No move to it starts, and plans treat it as out of service. Removing it, or adding another machine to it, gets 409 `host_disputed`. If it's marked, its other machines still leave.
- The machine starts no move, and is `disputed` unless it's already `moving`. Claimed moves go on.

Find out where the machine really is. If the record is right, just end the dispute. If the machine is on the disputed host, correct the record:
1. If the machine is `moving`, wait until that move is settled.
2. Note its memory and groups, and remove it with `DELETE /machines/:name`.
3. If the disputed host is marked, unmark it. If it was removed, add it again.
4. Add the machine to that host with `POST /machines`, under the same name.
5. Mark the host again if it was marked, and end the dispute with `DELETE /disputes/:move`.

**Room that was given away before the second outcome isn't taken back.** So the disputed host may really be overfilled, or have a rival on it, and step 4 then gets `no_room` or `must_stay_apart`. Keep the dispute open, mark the host until enough of its other machines have left, and go on from step 3.

## For agents
1. Claim a move with `POST /claims`. It returns 201 with the move's `id`, `machine`, `from` and `to`, or 204 if none can start now, as when limits hold them all up. Of the moves that can start, it gives one for the host that was marked first. You may hold several moves, and after a restart, `GET /moves` lists them.
2. Report well within every minute, by `POST /moves/:id/progress` with a body such as `{"remaining_mib": 512}`. Go on while the reply's `status` is `copying`. If it's `canceling`, abort the copy. If you get 409, an operator has settled the move, so abort it too.
3. Send `POST /moves/:id/outcome` with `{"outcome": "completed"}` once the machine is on `to` alone, or with `"failed"` once it's on `from` alone. It's safe to repeat. Send it even if an operator has settled the move, since a different outcome opens a dispute.

Send each claim with a new `idempotency-key` header, and with the same one if you retry it. An agent can claim 100,000 moves a day that way, and a 204 doesn't count.

An agent is held back while the last two moves that it settled both failed. Repeats and contradictions don't count, and nor do an operator's outcomes. It may then claim only when it holds no unsettled move, and a minute or more has passed since its latest failure. Otherwise it gets 409 `held_back`, which uses up no key. It can still report on the moves that it holds, and completing any one ends the hold.

## Known limits
### A plan may be missed, or be a poor one
The planner can miss a way that exists. It then shows the machine as blocked, and looks again whenever the fleet changes, though the moves made meanwhile may have closed that way. It can miss a way that needs:
- several shifts, or a longer search than it allows
- both a shift and another place for one of the host's other machines
- another place for a machine that's already queued, or that's leaving another marked host

It can miss a way around a jam for the same reasons, and the machine then stays queued for the jammed host.

A plan can shift many machines where one would do.

### Failures can be repeated
A failed move can be repeated though another host has room. That happens if a host's machines are planned together, or if the room comes after the move is queued again.

Only a machine's own failures steer it away from a host. So one broken destination can be sent many machines, and get healthy agents held back. Setting that host's limit to 0 steers the rest away.

### The first host doesn't always get the room
The host that was marked first can lose its room to a later one. That can happen when a shift for it is canceled, when the room that was planned for it is taken, or when an operator unmarks it in the steps that correct a dispute.

Two kinds of new room can also go to a later host, if the earlier one could only have used it by a shift, or has a jammed plan with shifts. One is room that another plan has just left. The other is on a host that gains room repeatedly or swaps one machine for another, while more machines need a search than one *round* covers. A round is as much planning as the service does before it lets other changes through.

### A reply can mislead
A machine can wait on another plan's jam with nothing shown. It's `queued`, and its `waiting_for` and `limited_by` are both empty.

A move is disputed only once. So if its dispute has ended, a host can stay `empty` after the move's agent later says `failed`.

A repeated claim gets its first reply, which says `copying` even if the move has been canceled or settled. The agent learns otherwise from its first report.

### The largest fleets can be slow
A later host waits while the earlier ones are searched for, unless their machines are plainly too large for any room. That can take minutes if there are thousands of them.

A claim takes up to about 0.3 s when limits hold up every step, and may also wait about half a second for a round of planning. If 100,000 machines each have eight groups of their own, with the longest names, a round can take over a second.

## What's proved, and what's only tested
What's *proved* has been shown by Stet's prover to hold for every input. What's *tested* has been tried on many inputs, but could still fail on another. `stet prove --thorough` checks the proofs, and `stet test --thorough --scripts` runs the tests.

### Proved for every route and timer
These hold for every change to the saved data, given that Stet's store works as it says. Each is also checked before a change is saved. They're in src/rules.stet.

**Room**
- The machines on a host never need more memory than it has, counting a moving machine on both hosts.
- Two machines with a group in common never take up room on one host.
- A machine's memory and groups, and a host's memory, never change.

**Marks**
- No machine is added to a marked host, and no move to one is started.
- Only an operator adds or removes a host or a machine, or marks or unmarks a host.
- A newly marked host's turn comes after that of every host that's still marked, whatever the clock does, and a host keeps its turn while it stays marked. That the list, plans and claims follow those turns is only tested.

**Outcomes**
- A move keeps its room on both hosts until an outcome is recorded. The machine is then on the host that the outcome says, and never changes hosts in any other way.
- A move is only ended by its own agent, or by an operator while it's marked silent.
- An outcome is only recorded as its move ends, with who gave it and when. It's never changed, and is kept for at least 30 days.

**Cancels**
- A move is canceled only by an operator or a stall, and every stall that's recorded cancels it. A stall is a report in which the memory left isn't at a new low, two minutes or more after it last was. So a move whose reports keep falling never stalls.
- A move has `canceled_by` exactly when that operator canceled it. The first cancel is final, whether an operator or a stall made it.
- A change that alters a limit, or marks or unmarks a host, cancels no move.
- A move that an operator canceled never costs its machine a try, and gives none back when it fails. That doesn't cover one that a stall had already canceled, though the operator's request gets 200.

**Reports and tries**
- A move belongs to the agent who claimed it. Apart from going silent or an operator's cancel, it only changes by that agent's reports.
- A move is only marked silent a minute or more after its claim or its latest recorded report, and the next report ends that.
- A machine only loses a try, and just one, as a move of it is recorded as failed. So a limit uses up no try.

**Disputes**
- A disputed host isn't removed, and no move to it starts. No machine is added to it but one that an open dispute puts there. A disputed machine starts no move.
- A dispute is only opened by the move's agent or an operator, and once for each move. Only an operator ends it, and its outcome is kept for at least 30 days after that.

**Held-back agents, and limits**
- An agent is held back exactly while the last two moves that it settled both failed. It then starts no move while it holds one, or within a minute of its latest failure.
- No move starts that would take either of its hosts, or the fleet, past its limit, counting every unsettled move.
- Only an operator changes a limit.

### Proved of one function
Each of these is proved of the function that does the job. That the routes and timers call it whenever they should, pass it the right values and send its answer is only tested.
- A host is summarized as `empty` exactly when it's marked, isn't disputed and has none of its memory used, and then no machine is on it or on its way to it. A host with an open dispute is summarized as `disputed`.
- When a host is refused as a place for a machine, the reason is true: it's missing, disputed, marked or too full, or it has a rival.
- A report from a move's own agent is never refused while the move is unsettled, and is recorded with its amount and time.
- A cancel of an unsettled move is never refused. It leaves the move canceled, and records the caller's name unless it was canceled already.
- An unsettled move's outcome is never refused from its agent, or from an operator while it's marked silent. An outcome that's accepted is the one on record.
- A second outcome from a move's agent or an operator opens a dispute exactly when it differs from the first, unless the move has been disputed before.
- An agent's claim only gets an error if the agent is held back, and holds a move or failed within the minute. That it gets a move when one can start, and not a 204, is only tested.
- Asking for planning makes a round of it due within a second, and never puts one off. That round may not reach every machine.

### Where the proofs stop
- The proofs are about the service's records. They trust sign-in for who the caller is, the machine's clock for the time, and operators and agents for what's really on a host.
- Outcomes that were saved by an older build, before agents could be held back, don't count toward a hold.
- The rules about roles and times hold because each change tests the role or the time itself, on every call. Likewise, each claim tests the limits again before it starts its move, and would panic if the queue had chosen one that's past them.
- The proofs don't say that anything ever happens, such as that a move is handed out or marked silent. Nor do they rule out a panic or a full disk, which fails its request and saves nothing.

### Only tested
- All of planning is only tested. That covers whether a way is found, which host gets scarce room, that a newly marked host is planned ahead of waiting machines, which move is next, that jams and failed destinations are avoided, that the queue runs to its end, and the blockers.
- It's only tested that a failure uses up a try unless an operator canceled the move, that a success gives the tries back, and that a failed destination is remembered.
- It's only tested that a new host, machine or limit is saved as it was sent, that a contradiction's dispute is saved before its 409, and that an operator's other requests cancel nothing.
- Sign-in, who may read what, what the replies show, the timers' firing on time and surviving a crash are only tested too.

### The main tests
- src/state.tests breaks each rule on purpose, to show that it's refused.
- src/random_fleet.tests runs random days on the real server, with crashes, silent and failing agents, cancels, disputes, limits, and hosts that come and go. It keeps its own account, and checks against that what's shown, that the queued plans can be carried out, and each blocker's reason, figure and names. Those fleets are too small for `search_cut_short`, which has a test of its own.
- src/random_queue.tests changes limits at random on 900 small fleets, and cancels moves on 200 of them. It tries each fleet with today's marks and with an older build's. It compares each claim with a plain model, and checks that a jam takes no machine's plan away, and that the queue runs to its end once every limit is at least 1.
- src/turns.tests changes random fleets between rounds of planning that are made very short. It checks each new plan, and claims, against a plain model of whose turn it is, and that the last host isn't starved. src/marks.tests marks hosts at random while the clock jumps and the server restarts.
- The planner is compared with an exhaustive search on small fleets, for one machine and for a whole host.
- test/ and slow/ run the built program on 5,000 hosts and 100,000 machines, on a plan with 1,850 shifts, with 99,999 open disputes, with 100,000 steps that limits hold up, with 16,000 machines queued behind jams, and with an agent that finds no work 100,000 times.
