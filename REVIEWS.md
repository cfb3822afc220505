# Reviews
These describe the builds that they name. Their bugs have since been fixed, apart from the first review's
third. The owner has settled that one, and each point that was theirs to decide, as built.

## 2027-01-09, of 037367f
Three bugs, all in who gets room or where a machine is sent. No run overfilled a host, put rivals
together, lost data or panicked. Sizes are in MiB unless they say otherwise.

**Tried,** on the built program:
- Operators' routes as a stranger and as an agent, another agent's move, odd names, bodies and cursors,
  and repeated claims, cancels and outcomes.
- Stalls, silences and cancels together on the real clock, across a restart and a two-minute outage.
- 16 agents claiming 20,000 moves, with a kill partway, and all of those moves then going silent.
- 720 random small fleets with cancels, failures, limits, disputes and kills. A separate model checked
  room, rivals, missed ways of up to one shift, ways around jams, and that the queue runs to its end.
- Nearly full fleets of 5,000 hosts with 1 to 200 of them marked. Planning took 0.5 to 8 s.

### Bugs
**1. When many machines are blocked, new room skips the hosts that were marked first.**
- *Input:* add `h000` to `h119` (81920 each), each with twenty machines of 4096, and mark them in that
  order, 3 ms apart. Wait until all 2,400 machines are `blocked`. Add the host `new1` (81920), and
  0.4 s later `new2` (81920).
- *Right:* `h000` and `h001` get the room, as they do if the two are added 3 s apart. NOTES.md says
  "Scarce room goes in the order of marking, which is the operator's priority". Its exception doesn't
  apply, since every machine was already blocked.
- *Got:* `h000` and **`h100`** are queued, and `h001` stays `blocked` with `not_enough_memory`, in
  three runs of three.
- *On a large fleet, one rack is enough.* Add 4,990 hosts of 512 GiB, each with machines of 2×64, 7×32,
  8×16 and 1×24 GiB. Mark `h0000` to `h0039`, wait 15 s, and add two empty 512 GiB hosts 2 s apart. The
  second goes to 5 machines of `h0015` and 13 of `h0016`. Neither can then be emptied, and `h0001`,
  which it would have emptied, stays blocked.

**2. Hosts that are marked in quick succession take their turns by name.**
- *Input:* add `z`, `b` and `spare` (4096 each), with mz (4096) on `z` and mb (4096) on `b`. Mark `z`,
  and as soon as that's answered mark `b`, as one `curl -X PUT …/hosts/z/emptying …/hosts/b/emptying` does.
- *Right:* mz gets `spare`, since `z` was marked first (the same rule, and README.md's "the host that
  was marked first").
- *Got:* in 5 runs of 120, `GET /emptying` lists `b` first, mb is handed out, and mz is `blocked`.
- *A script meets it every time* where a request takes well under a millisecond. Marking `z399` down to
  `z000` on one connection, each after the last reply, gave the order `z396`, `z397`, `z398`, `z399`,
  `z388`, `z389` and so on.

**3. A machine is sent back to the host that its canceled move failed on, though another has room.**
- *Input:* `old` (6144) holds db1 (2048, group `db`) and x (1024). `c` (65536) holds db2 (8192, group
  `db`), and `a` (1024) and `b` (3072) are free. Mark `old`. Claim db1 to `b` and x to `a`, cancel both,
  and report both `failed`. Unmark `old`, add web (3072) to it, wait a second, and mark it again.
- *Right:* db1 to `b`, which is its only place, and both web and x to `c`. The ticket says that the
  machine "goes elsewhere if it can", and NOTES.md that a failed move "isn't repeated, unless no other
  way is found".
- *Got:* x, with `failed_on` `["a"]`, is queued for **`a`** and handed out, while `c` has 54272 to spare.

### For the owner to decide
Each of these follows README.md or NOTES.md, was seen, and could hurt.
1. **Canceling a shift can cost a host its place.** To the ticket's case 5, add `old2` (6144) with y
   (6144), marked after `old`. When small's move is canceled, y is queued for `a`. After the `failed`,
   big stays `blocked`, though `old` was marked first and y's move hasn't been claimed.
2. **A queued machine is never planned again to help another.** With m1 and m2 (4096 each), `a` and `b`
   (4096 each) and `total` 1, a canceled m1 goes to `a` again, though the two could swap. Likewise, a
   machine of 4096 that's queued for a host of 8192 keeps one of 8192 `blocked`, even after a host of
   4096 is added.
3. **A host can stay `empty` after its agent says that the machine is still there.** olga settles a
   silent move as `completed`, pat sends `failed` by mistake, and that dispute is ended. The agent then
   sends `failed`, and gets 409. No dispute opens, since a move has only one, and just the log tells of it.
4. **An agent that ignores a cancel can't be stopped through the API.** While it reports, the move keeps
   its room and its place, and an operator's outcome gets 409 `agent_not_silent`.
5. **The service's own outage counts against moves.** After two minutes down, every move is `silent`, so
   an operator may settle it. A first report of 3001, after 3000, cancels its move and costs a try.
6. **A repeated claim says `copying` for a move that's been canceled or settled,** even once its room is
   given back. The agent only learns otherwise from its first report.
7. **A late contradiction doesn't take room back.** After `failed`, a rival of the machine's size can be
   added to the destination. A `completed` then only makes that host `disputed`.
8. **A machine can wait on a jam with nothing to show for it.** If it counts on another plan's shift to a
   paused host, it's `queued` with an empty `waiting_for` and `limited_by`, and claims get 204.

## 2027-01-09, second review, of a35b240
Four more bugs, in who gets room, how long planning takes, and what a blocker says. No run overfilled a
host, lost data or panicked. The code is as the first review found it, so its three bugs are still open.
Sizes are in MiB unless they say otherwise.

**Tried,** where the first review didn't look:
- Upgrading the data of four earlier builds with moves under way, and going back, which is refused.
- Data files that were cut short, changed, deleted, linked or replaced while in use, and two servers on
  one folder. It kept everything, or else refused to start or to write.
- The largest fleet in 1 GB, filling memory, writes that the disk refuses, and a clock that's set back.
- Paging through 600 marked hosts and 29,000 moves, and opposite outcomes sent at once for 200 moves.
- 500 random fleets of 6 to 24 hosts with many jams. Planning always came to rest, took every direct way
  around a jam, and blocked no queued machine because of a limit.
- Fleets of about 5,000 hosts with up to 97,500 queued machines, pauses, and many moves silent together.

### Bugs
**1. A later host's machine that's waiting on a jam takes new room ahead of the first-marked host.**
- *Input:* `x` (8192) holds x1 (8192), `y` (4096) holds y1 (4096), and `a` (4096) is free. Mark `x`, then
  `y`, so that x1 is `blocked` and y1 is queued for `a`. Set `a`'s limit to 0, and add `spare` (8192).
  Wait a second after each step.
- *Right:* x1 is queued for `spare`, and y1 stays queued for `a`. NOTES.md says "Scarce room goes in the
  order of marking". Its exception doesn't apply, since y1 has a plan that still works. The program does
  give this answer if the fleet also has a useless host of 1 MiB.
- *Got:* **y1** is queued for `spare` and handed out, and x1 stays `blocked`, in every run. After that
  move, x1's plan is to shift y1 again, to the paused `a`, so claims get 204.
- It's the same when a silent or canceled move jams `a`, with `per_host` at 1.

**2. While jams hold up a long queue, a newly marked host takes minutes to be planned.**
- *Input:* add 4,990 hosts of 512 GiB, each with machines of 2×128, 2×32, 2×16 and 14×4 GiB. Add `urgent`
  (2048) with u (2048), and `spare` (2048). Mark 800 of the large hosts, and wait until their 16,000
  machines are queued. Now pause all but one repair: set `per_host` to 0, give `spare` and `urgent` their
  own limits of 1, and mark `urgent`.
- *Right:* u is queued for `spare` within seconds. No other machine fits there, README.md says that
  `planning` is "usually for under a second", and all of the 16,000 were planned in 10 s. Without the two
  own limits, u is queued in 0.5 s.
- *Got:* u is `planning` for **90 s**, and claims get 204 all that time. With 950 hosts marked, it's **125 s**.
- It doesn't take a pause. With `per_host` at 1, and the 1,539 moves that can be claimed all silent, u
  waited 43 s.

**3. `rivals` can name ten machines that aren't in the way, and leave out the one that is.**
- *Input:* `h0` to `h9` (16384 each) each hold one of r0 to r9 (1024, group `g`), and a machine of 15360.
  `z` (8192) holds rz (2048, group `g`). Mark `old` (4096), which holds m (4096, group `g`).
- *Right:* m's `rivals` has rz, since `z` is the only host that could take m. README.md says "The machines
  in `rivals` are in its way", and SPEC.md that the operator sees what blocks each host.
- *Got:* `must_stay_apart`, with r0 to r9 and **no rz**. Removing all ten leaves m `blocked`, and only
  then is rz named. Removing rz alone gets m queued.

**4. A host that's marked after the clock is set back goes ahead of those marked before it.**
- *Input,* in a scenario test, for its clock: `x` holds x1 and `y` holds y1, all of size 8. Mark `x`, wait
  10 s, and set the clock back five minutes. Mark `y`, and add `spare` (8).
- *Right:* x1 gets `spare`, by the order of marking. NOTES.md lists what a clock that's set back does,
  and a change of priority isn't there.
- *Got:* `GET /emptying` lists `y` first, **y1** is queued for `spare`, and x1 is `blocked`.

### For the owner to decide
Each of these follows README.md or NOTES.md, was seen, and could hurt.
1. **One broken destination gets every healthy agent held back.** 27 machines were planned to `bad`, the
   tightest fit, where every move fails. After six moves all three agents were held back, and 21 machines
   were still queued for `bad`, though another host had room for all. Only a machine's own failures steer it.
2. **Adding a host doesn't stop a failed move from being repeated.** m's canceled move to `a`, the only
   host, fails, so m is queued for `a` again. Add `b`, and even retry m: the next claim is still to `a`.
3. **README.md's steps for correcting a dispute cost a marked host its priority.** They unmark it and mark
   it again. `x` had been marked first, and afterward `y` had the room, and one of `x`'s machines was blocked.
4. **When room is lost, it isn't the last-marked host that goes without.** x1 is queued for `a`, and the
   later y1 for `b`. A new machine fills `a`. x1 is `blocked`, and y1 keeps `b`, though it isn't claimed.
5. **A plan can shift 30 machines where one would do.** big (65536) can have `a` (65536, with thirty
   machines of 1024) or `b` (65536, with one of 32768, which fits on `c`). It's given 31 steps, to `a`.
   Each needless shift moves a running machine, and can fail.
