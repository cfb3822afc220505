// A scratch copy of the fleet, on which the planner tries moves and takes them back. It shows the
// hosts as they'll be once the moves so far have completed.
import json { Json }
import ./fleet { Host, Machine }

// One planned move.
pub data Step is Json { machine: Text, to: Text }

// A host on the board.
pub data Bin {
  name: Text,
  memory_mib: Int,
  free_mib: Int,
  is_in_service: Bool,                     // whether it's neither marked nor disputed
  is_jammed: Bool,                         // whether it's in service, but no move can start there
  is_avoided: Bool = false,                // by the search that's under way
  is_withheld: Bool = false,               // from new plans, until it's their machines' turn
  first_guests: List<Size> = [],           // those that were here before any move on the board
  group_members: Map<Size, Size> = Map(),  // the one guest that's here from each group
}

// Whether the search that's under way counts on it.
pub fn Bin.is_usable(self) -> Bool { @is_in_service and not @is_avoided }

// A machine on the board. It moves at most once, so that no machine has two moves to wait for.
pub data Guest {
  name: Text,
  memory_mib: Int,
  groups: List<Size>,
  failed_on: List<Text>,
  has_tries: Bool,
  first_bin: Size,
  bin: Size,
  is_movable: Bool,
}

data Hop { guest: Size, from: Size }

const move_effort = 50

// Bins and guests are known by their positions in these lists, and groups by numbers too.
pub type Board {
  pub readonly bins: List<Bin> = [],
  pub readonly guests: List<Guest> = [],
  pub readonly stuck_guests: List<Size> = [],
  pub readonly jammed_bins: List<Size> = [],
  pub readonly effort: Int = 0,  // roughly, how many bins and guests have been looked at
  pub readonly largest_unjammed_mib: Int = 0,  // among the bins in service
  bin_ids: Map<Text, Size> = Map(),
  guest_ids: Map<Text, Size> = Map(),
  group_ids: Map<Text, Size> = Map(),
  hops: List<Hop> = [],
}

pub fn Board.new() -> Board { Board {} }

pub fn Board.add_host(
  edit self,
  name: Str,
  host: Host,
  is_disputed: Bool = false,
  is_jammed: Bool = false,
) {
  is_in_service = not host.is_marked() and not is_disputed
  if is_in_service and is_jammed { @jammed_bins.push(@bins.size) }
  if is_in_service and not is_jammed {
    @largest_unjammed_mib = max(@largest_unjammed_mib, host.memory_mib)
  }

  @bin_ids[name] = @bins.size
  @bins.push(Bin {
    name,
    memory_mib: host.memory_mib,
    free_mib: host.memory_mib,
    is_in_service,
    is_jammed: is_in_service and is_jammed,
  })
}

// If every bin in service is jammed, as in a pause, there's no use in looking for a way around.
pub fn Board.has_jams_to_avoid(self) -> Bool {
  @largest_unjammed_mib > 0 and not @jammed_bins.is_empty()
}

// Runs a search as if these bins were out of service.
pub fn Board.avoiding<T>(edit self, bins: [Size], search: fn(edit Board) -> T) -> T {
  avoided = bins.filter(bin => @bins[bin].is_usable())
  @set_avoided(avoided, true)
  found = search(edit self)
  @set_avoided(avoided, false)
  found
}

fn Board.set_avoided(edit self, bins: [Size], is_avoided: Bool) {
  @effort += bins.size
  for bin in bins { @bins[bin].is_avoided = is_avoided }
}

pub fn Board.withhold(edit self, bin: Size) { @bins[bin].is_withheld = true }

// Withholds each bin that one of these guests could move straight into, if it has no plan, or to
// get away from the jammed bin that it's planned for.
pub fn Board.withhold_places_of(edit self, guests: [Size]) {
  @effort += guests.size
  @withhold_for(guests.filter(id => @guests[id].is_movable), bin => bin.is_in_service)
  jammed = guests.filter(id => @bins[@guests[id].bin].is_jammed)
  @withhold_for(jammed, bin => bin.is_in_service and not bin.is_jammed)
}

fn Board.withhold_for(edit self, guests: [Size], may_use: fn(Bin) -> Bool) {
  least_mib = guests.map(guest => @memory_of(guest)).min() else return
  var bins = List<Size>()
  for id, bin in @bins {
    if bin.free_mib >= least_mib and may_use(bin) and not bin.is_withheld { bins.push(id) }
  }

  @effort += @bins.size + 10 * bins.size
  bins.sort_by_int(bin => @bins[bin].free_mib)

  // Many guests may have a rival in every bin, so each group's bins are only gone through once.
  var most_free = Map<Size, Int>()
  for guest in guests {
    (memory_mib, groups) = (@memory_of(guest), @guests[guest].groups)
    if groups.any(
      group => most_free.get_or_insert_by(group, () => @most_free_without(group, bins)) < memory_mib
    ) {
      continue
    }

    first = bins.partition_point(bin => @bins[bin].free_mib < memory_mib)
    @effort += (bins.size - first) * (1 + groups.size)
    for at in reverse first..bins.size {
      if @fits(guest, bins[at]) { @withhold(bins.remove(at)) }
    }

    for group in groups { _ = most_free.swap_remove(group) }
  }
}

// The most that's free in a bin with none of the group, among these, which are sorted fullest
// first.
fn Board.most_free_without(edit self, group: Size, bins: [Size]) -> Int {
  for bin in reverse bins {
    @effort += 1
    if not @bins[bin].group_members.has(group) { return @bins[bin].free_mib }
  }

  0
}

pub fn Board.has_withheld_place(self, machine: Str) -> Bool {
  guest = @guest_ids[machine]
  for id, bin in @bins {
    if bin.is_withheld and @can_move(guest, id) { return true }
  }

  false
}

// A machine that's moving goes on the board at its destination, or on both of its hosts if the move
// is in doubt.
pub fn Board.add_machine(edit self, name: Str, machine: Machine, is_disputed: Bool = false) {
  if machine.move is some(move) and move.is_in_doubt() {
    @add_guest(name, @bin_named(machine.host), machine, is_disputed)
  }

  @guest_ids[name] = @guests.size
  @add_guest(name, @bin_named(machine.move?.to else machine.host), machine, is_disputed)
}

fn Board.add_guest(edit self, name: Str, bin: Size, machine: Machine, is_disputed: Bool) {
  guest = @guests.size
  var groups = List<Size>()
  for group in machine.groups {
    next_id = @group_ids.size
    groups.push(@group_ids.get_or_insert(group, next_id))
  }

  @guests.push(Guest {
    name,
    memory_mib: machine.memory_mib,
    groups,
    failed_on: machine.failed_on,
    has_tries: machine.tries_left > 0,
    first_bin: bin,
    bin,
    is_movable: machine.can_start_move() and not is_disputed,
  })

  if machine.is_stuck() or is_disputed { @stuck_guests.push(guest) }
  @bins[bin].first_guests.push(guest)
  @enter(guest, bin)
}

fn Board.bin_named(self, name: Str) -> Size {
  @bin_ids.get(name) else panic("a machine's hosts are on the board")
}

pub fn Board.guest_named(self, name: Str) -> Size? { @guest_ids.get(name) }

// Lets machines that have made their move on the board make another in its place, or stops that.
pub fn Board.set_movable(edit self, machines: [Text], is_movable: Bool) {
  for name in machines { @guests[@guest_ids[name]].is_movable = is_movable }
}

// The bins that a step on the board leaves and goes to.
pub fn Board.ends_of(self, step: Step) -> (Size, Size) {
  (@guests[@guest_ids[step.machine]].first_bin, @bin_named(step.to))
}

pub fn Board.meets_jam(self, steps: [Step]) -> Bool {
  steps.any(step => {
    (from, to) = @ends_of(step)
    @bins[from].is_jammed or @bins[to].is_jammed
  })
}

pub fn Board.memory_of(self, guest: Size) -> Int { @guests[guest].memory_mib }

// The guests in a bin that this guest must stay apart from, once for each group in common.
pub fn Board.rivals(self, guest: Size, bin: Size) -> List<Size> {
  @guests[guest].groups.filter_map(group => @bins[bin].group_members.get(group))
}

pub fn Board.fits(self, guest: Size, bin: Size) -> Bool {
  @memory_of(guest) <= @bins[bin].free_mib
    and not @guests[guest].groups.any(group => @bins[bin].group_members.has(group))
}

// Returns 0 if no move of the guest to the bin has failed, and more the more recently one did.
pub fn Board.failure_rank(self, guest: Size, bin: Size) -> Int {
  (@guests[guest].failed_on.find(@bins[bin].name) else return 0) + 1
}

// Whether the guest could go to the bin, if room were made for it.
pub fn Board.may_go(self, guest: Size, bin: Size) -> Bool {
  @bins[bin].is_usable()
    and bin != @guests[guest].bin
    and @memory_of(guest) <= @bins[bin].memory_mib
}

pub fn Board.can_move(self, guest: Size, to: Size) -> Bool {
  @guests[guest].is_movable and @may_go(guest, to) and @fits(guest, to)
}

pub fn Board.move(edit self, guest: Size, to: Size) {
  require @can_move(guest, to)

  @effort += move_effort
  @hops.push(Hop { guest, from: @guests[guest].bin })
  @guests[guest].is_movable = false
  @leave(guest)
  @enter(guest, to)
}

// Makes all of these moves, or else none of them and returns false.
pub fn Board.replay(edit self, steps: [Step]) -> Bool {
  start = @checkpoint()
  for step in steps {
    if @guest_ids.get(step.machine) is some(guest)
        and @bin_ids.get(step.to) is some(to)
        and @can_move(guest, to) {
      @move(guest, to)
    } else {
      @undo(start)
      return false
    }
  }

  true
}

// The number of moves so far, to pass to `undo` or `steps_since`.
pub fn Board.checkpoint(self) -> Size { @hops.size }

pub fn Board.undo(edit self, checkpoint: Size) {
  for hop in reverse @hops.split_off(checkpoint) {
    @leave(hop.guest)
    @enter(hop.guest, hop.from)
    @guests[hop.guest].is_movable = true
  }
}

pub fn Board.spend(edit self, effort: Size) { @effort += effort }

pub fn Board.steps_since(self, checkpoint: Size) -> List<Step> {
  @hops[checkpoint..].map(hop => {
    guest = @guests[hop.guest]
    Step { machine: guest.name, to: @bins[guest.bin].name }
  })
}

fn Board.enter(edit self, guest: Size, to: Size) {
  @guests[guest].bin = to
  edit bin = @bins[to]
  bin.free_mib -= @guests[guest].memory_mib
  for group in @guests[guest].groups { bin.group_members[group] = guest }
}

fn Board.leave(edit self, guest: Size) {
  edit bin = @bins[@guests[guest].bin]
  bin.free_mib += @guests[guest].memory_mib
  for group in @guests[guest].groups { _ = bin.group_members.swap_remove(group) }
}
