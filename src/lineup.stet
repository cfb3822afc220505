// Lines the queued steps up for room on their hosts. A claim and `Waits` each go down the queue
// with a Lineup, so they judge a step's room in the same way.
import ./board { Step }
import ./fleet { Machine }
import ./room
import ./state { Plan, State, Turn }

// How a step stands, behind those that were added before it.
pub type Prospect =
  | no_room
  | has_room  // for them all, so it can't be taking the room that's being made for another

  // It's a plan's own step, and could start now though one of its shifts is jammed. That takes new
  // room, so it gives way to the steps of earlier hosts.
  | passes_jam

// What's known of a host, and of the steps to it so far.
data Stop {
  is_at_limit: Bool,
  turn: Turn?,
  spare_mib: Int,  // its free memory, less that of those steps

  // The memory of those that give way, which a step has too if its turn is before all of theirs.
  given_mib: Int = 0,
  given_before: Turn? = none,
}

fn Stop.has_room_for(self, turn: Turn) -> Bool {
  @spare_mib >= 0
    or (@given_before is some(giver) and turn < giver and @spare_mib + @given_mib >= 0)
}

fn Stop.give_way(edit self, memory_mib: Int, turn: Turn) {
  @given_mib += memory_mib
  @given_before = min(turn, @given_before else turn)
}

// It may meet every machine, so it looks each host up only once.
pub type Lineup { stops: Map<Text, Stop> = Map() }

pub fn Lineup.new() -> Lineup { Lineup {} }

fn Lineup.at(edit self, state: State, name: Str) -> edit Stop {
  @stops.get_or_insert_by(name, () => {
    host = state.hosts.get(name)  // It may have just been removed.
    Stop {
      is_at_limit: state.is_at_limit(name),
      turn: state.turn_of(name),
      spare_mib: host?.free_mib() else 0,
    }
  })
}

pub fn Lineup.turn_of(edit self, state: State, host: Str) -> Turn? { @at(state, host).turn }

pub fn Lineup.is_at_limit(edit self, state: State, host: Str) -> Bool {
  @at(state, host).is_at_limit
}

pub fn Lineup.is_limited(edit self, state: State, step: Step, machine: Machine) -> Bool {
  @is_at_limit(state, machine.host) or @is_at_limit(state, step.to)
}

// Adds one of a plan's steps to those that want room on its host. `machine` is the one that the
// step moves, and `turn` decides which of the steps before it give way to it.
pub fn Lineup.add(
  edit self,
  state: State,
  plan: Plan,
  step: Step,
  machine: Machine,
  turn: Turn,
) -> Prospect {
  edit stop = @at(state, step.to)
  stop.spare_mib -= machine.memory_mib
  if not stop.has_room_for(turn) { return :no_room }
  if not @passes_jam(state, plan, step, machine) { return :has_room }
  @at(state, step.to).give_way(machine.memory_mib, plan.turn)
  :passes_jam
}

fn Lineup.passes_jam(edit self, state: State, plan: Plan, step: Step, machine: Machine) -> Bool {
  plan.steps.size > 1
    and step.machine == plan.machine
    and not @is_limited(state, step, machine)
    and plan.steps.any(shift => shift != step and is_jammed_shift(state, shift))
    and can_start(state, step, machine)
}

fn is_jammed_shift(state: State, shift: Step) -> Bool {
  state.is_jammed(shift.to)
    or state.is_jammed(state.machines.get(shift.machine)?.host else return false)
}

// Whether it could start if it had no limits and no other steps to think of.
pub fn can_start(state: State, step: Step, machine: Machine) -> Bool {
  machine.can_start_move()
    and not state.is_machine_disputed(step.machine)
    and machine.host != step.to
    and room.refusal(state, step.machine, machine, step.to) is none
}
