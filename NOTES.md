# Notes

## Open questions
SPEC.md is a brief, so these were decided here. The owner may want another answer.
- **Is room just memory?** Taken as yes. Processors and disks aren't counted.
- **When has a move stopped gaining ground?** When a report comes two minutes or more after the
  memory left last reached a new low, and isn't a new low itself.
- **When is an agent silent?** After a minute with no report on that move.
- **Who finds out a silent agent's outcome?** The agent, if it comes back, or else an operator who
  has looked at the hosts. The service never guesses.
- **How often is a failing machine tried?** Three times in a row. Then it waits for an operator.

## What must always hold
1. No host is ever overfilled, counting a moving machine on both of its hosts.
2. Machines that must stay apart never share a host, even while one of them is moving.
3. A move keeps its room on both hosts until its outcome is known, however long its agent is silent.
4. Only a move's own agent can settle it, or an operator once that agent is silent.
5. A machine only changes hosts when a move of it completes, and is in one move at a time.
6. Nothing new is sent to a host that's being emptied, so one that's shown as empty stays empty.
