// Which hosts a sweep may still use, once it has passed a machine that hasn't seen the latest room.
//
// A sweep is granted the room that there was when it began, since every machine that it has passed
// had a chance at that. A host that outgrows its grant loses it, as does one whose jam ends, and a
// host that's new to service never had one. Any host without a grant is withheld.
import ./board { Bin, Board }
import ./state { Grant, State }

fn room_as_it_is(bin: Bin) -> Grant {
  Grant { max_free_mib: bin.free_mib, is_only_while_jammed: bin.is_jammed }
}

// However much of it becomes free, the bin stays within this grant.
fn whole_host(bin: Bin) -> Grant {
  Grant { max_free_mib: bin.memory_mib, is_only_while_jammed: false }
}

fn is_within(bin: Bin, grant: Grant) -> Bool {
  bin.free_mib <= grant.max_free_mib and (bin.is_jammed or not grant.is_only_while_jammed)
}

fn lacks_grant(state: State, bin: Bin) -> Bool {
  bin.is_in_service and not state.sweep_grants.has(bin.name)
}

// For a sweep whose first round didn't finish it. It keeps any grants that the last sweep left it.
pub fn begin_sweep(edit state: State, board: Board) {
  state.sweep_revision = state.revision
  for bin in board.bins {
    if lacks_grant(state, bin) { state.sweep_grants.insert(bin.name, room_as_it_is(bin)) }
  }
}

// Takes away the grants that have been outgrown, and withholds each bin that then has none.
pub fn withhold_new_room(edit state: State, edit board: Board) {
  for id in 0..board.bins.size {
    bin = board.bins[id]
    is_granted = state.sweep_grants.get(bin.name) is some(grant) and is_within(bin, grant)
    if bin.is_in_service and not is_granted {
      state.sweep_grants.remove(bin.name)
      board.withhold(id)
    }
  }
}

// Ends a sweep that has withheld room. The next is granted the whole of each host that this one
// withheld, since one that kept gaining room would otherwise never reach the last machines.
pub fn hand_over(edit state: State, board: Board) {
  withheld = board.bins.filter(bin => lacks_grant(state, bin))
  end_sweep(edit state)
  for bin in withheld { state.sweep_grants.insert(bin.name, whole_host(bin)) }
}

pub fn end_sweep(edit state: State) {
  state.sweep_revision = none
  state.sweep_grants.clear()
}
