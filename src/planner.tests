import random
import ./fleet { Host, Machine, Name, Tries }
import ./packing

// Reads hosts such as "a 16: web 4, db 8 red", which has a machine of 8 MiB in the group red. A
// host whose name begins with "old" is marked for emptying.
fn board_of(lines: [Str]) -> Board {
  var board = Board()
  for line in lines {
    (host, machines) = line.cut(':')
    [host_name, memory] = host.words().list() else panic("a host has a name and a size")
    marked_at = if host_name.starts_with("old") { some(Moment.epoch()) } else { none }
    board.add_host(host_name, Host { memory_mib: number(memory), marked_at })
    for machine in (machines else continue).split(',') {
      words = machine.words().list()
      board.add_machine(words[0], Machine {
        memory_mib: number(words[1]),
        groups: words[2..].map(group => "{group}"),
        host: host_name,
      })
    }
  }

  board
}

fn number(word: Str) -> Int { word.to_int() else panic("a size is a number") }

fn answer_for(edit board: Board, machine: Str) -> Answer {
  plan(edit board, board.guest_named(machine) else panic("the machine is on the board"))
}

fn Answer.summary(self) -> Text {
  match self {
    :planned(steps) => steps.map(step => "{step.machine} to {step.to}").join(", ")
    :blocked(blocker) => "{blocker.reason}"
  }
}

// The plan for the machine m.
fn plan_for(lines: [Str]) -> Text {
  var board = board_of(lines)
  answer_for(edit board, "m").summary()
}

test "a machine goes where it fits most tightly" {
  expect plan_for(["old 9: m 4", "a 16", "b 16: x 12", "c 16: y 13"]) == "m to b"
}

test "a machine doesn't go to a marked host, or to one that it must avoid" {
  expect plan_for(["old 9: m 4 red", "old2 4", "a 5: x 1 blue red", "b 16: y 1 blue"]) == "m to b"
}

test "a later plan can't have the room or the company that an earlier one took" {
  var board = board_of(["old 9: m 4 red, n 4", "old2 9: o 1 red", "a 6", "b 9"])
  expect answer_for(edit board, "m").summary() == "m to a"
  expect answer_for(edit board, "n").summary() == "n to b"
  expect answer_for(edit board, "o").summary() == "o to b"
}

test "a machine with nowhere to go is given the reason" {
  expect plan_for(["old 9: m 8"]) == "no_host_large_enough"
  expect plan_for(["old 9: m 8", "a 7", "b 7"]) == "no_host_large_enough"
  expect plan_for(["old 9: m 8", "a 9: x 5", "b 9: y 6"]) == "not_enough_memory"
  expect plan_for(["old 9: m 8", "a 9: x 5", "b 9: y 5"]) == "no_way_to_make_room"

  var board = board_of(["old 9: m 4 red", "a 9: x 1 red", "b 9: y 2 red"])
  expect answer_for(edit board, "m")
    == :blocked(Blocker { reason: :must_stay_apart, most_free_mib: 8, rivals: ["x", "y"] })
}

test "a blocker names up to ten rivals" {
  lines = List.filled_by(11, i => "h{i} 9: x{i} 1 red") + ["old 9: m 4 red"]
  var board = board_of(lines.map(line => line[..]))
  expect answer_for(edit board, "m") is :blocked(blocker) and blocker.rivals.size == 10
}

// ## Making room

test "the smallest machine that makes enough room is shifted first" {
  expect plan_for(["old 9: m 8", "a 16: x 1, y 3, z 6", "b 7"]) == "y to b, m to a"
}

test "several machines are shifted if no one of them is enough" {
  expect plan_for(["old 9: m 8", "a 9: x 3, y 3, z 1", "b 3", "c 4"]) == "y to b, x to c, m to a"
}

test "a machine that must be avoided is shifted, even if there's memory to spare" {
  expect plan_for(["old 9: m 8 red blue", "a 16: x 1 red blue", "b 2"]) == "x to b, m to a"
}

test "room is made for a machine that's shifted" {
  expect plan_for(["old 9: m 8", "a 9: x 5", "b 6: y 3", "c 3"]) == "y to c, x to b, m to a"
}

test "a host that turns out to be a dead end is left as it was" {
  hosts = ["old 9: m 8", "a 9: x 2, y 2 red", "b 9: z 4, w 1 red", "c 5: v 1 red"]
  expect plan_for(hosts) == "z to c, m to b"
}

test "two machines don't swap places when there's no room for both at once" {
  expect plan_for(["old 8: m 8", "a 8: x 8"]) == "not_enough_memory"
  expect plan_for(["old 9: m 1 red", "a 9: x 1 red"]) == "must_stay_apart"
}

test "a search that runs out of effort says so" {
  var board = board_of(["old 9: m 8", "a 16: x 1, y 3, z 6", "b 7"])
  expect plan(edit board, 0, max_effort: 5).summary() == "search_cut_short"
  expect plan(edit board, 0).summary() == "y to b, m to a"

  // A reason that's known all the same is more use.
  board = board_of(["old 9: m 8 red", "a 16: x 1 red", "b 7"])
  expect plan(edit board, 0, max_effort: 5).summary() == "must_stay_apart"
}

// ## A plain model
// It shares nothing with the board or the search. Host 0 is marked, and machine 0 is on it.

data Vm { size: Int, group: Int?, host: Int, tries_left: Tries = 3 }
data Model { capacities: List<Int>, vms: List<Vm> = [] }

fn Model.admits(self, vm: Vm, host: Int) -> Bool {
  others = @vms.filter(other => other.host == host)
  others.sum(other => other.size) + vm.size <= @capacities[host]
    and (vm.group is none or others.all(other => other.group != vm.group))
}

fn Model.can_move(self, vm: Int, host: Int) -> Bool {
  @vms[vm].tries_left > 0 and host != 0 and host != @vms[vm].host and @admits(@vms[vm], host)
}

// Tries every sequence of up to this many moves.
fn Model.can_get_off_in(self, moves: Int) -> Bool {
  if moves == 0 { return false }
  for vm in 0..@vms.size {
    for host in 0..@capacities.size {
      if not @can_move(vm, host) { continue }
      var after = copy self
      after.vms[vm].host = host
      if vm == 0 or after.can_get_off_in(moves - 1) { return true }
    }
  }

  false
}

// A few hosts that are nearly full.
fn crowded_model(edit rng: random.Rng) -> Model {
  var model = Model { capacities: List.filled_by(3 + rng.below(3), _ => 8 + rng.below(8)) }
  model.vms.push(Vm { size: 3 + rng.below(6), group: some(rng.below(4)), host: 0 })
  for _ in 0..8 + rng.below(10) {
    group = if rng.below(2) == 0 { some(rng.below(3)) } else { none }
    vm = Vm { size: 1 + rng.below(7), group, host: 1 + rng.below(model.capacities.size - 1) }
    if model.admits(vm, vm.host) { model.vms.push(vm) }
  }

  model
}

fn Model.board(self) -> Board {
  var board = Board()
  for host, memory_mib in @capacities {
    marked_at = if host == 0 { some(Moment.epoch()) } else { none }
    board.add_host("{host}", Host { memory_mib, marked_at })
  }

  for id, vm in @vms {
    groups: List<Name> = if vm.group is some(group) { ["g{group}"] } else { [] }
    machine = Machine { memory_mib: vm.size, groups, host: "{vm.host}", tries_left: vm.tries_left }
    board.add_machine("{id}", machine)
  }

  board
}

test "every plan can be carried out, and no way with one shift or none is missed" {
  var rng = random.new(1), plans_by_size = Map<Int, Int>()
  for _ in 0..3_000 {
    var model = crowded_model(edit rng), board = model.board()
    var outlook = Outlook(avoids_jams: false)
    has_hope = outlook.may_have_way(edit board, model.vms[0].size)
    match plan(edit board, 0) {
      :planned(steps) => {
        expect has_hope
        expect (steps.size == 1) == model.can_get_off_in(1)
        for step in steps {
          expect model.can_move(number(step.machine), number(step.to))
          model.vms[number(step.machine)].host = number(step.to)
        }

        expect model.vms[0].host != 0
        plans_by_size.increment(steps.size)
      }
      :blocked(_) => expect not model.can_get_off_in(2)
    }

    for host, bin in board.bins {
      used = model.vms.sum(vm => if vm.host == host { vm.size } else { 0 })
      expect bin.free_mib == model.capacities[host] - used
    }
  }

  // The fleets are crowded enough to need shifts.
  for size in 1..=4 { expect plans_by_size.has(size) }
}

// Tries every way of moving all of these machines, and no others.
fn Model.can_move_all(self, vms: [Size]) -> Bool {
  vm = vms.first() else return true
  for host in 0..@capacities.size {
    if not @can_move(vm, host) { continue }
    var after = copy self
    after.vms[vm].host = host
    if after.can_move_all(vms[1..]) { return true }
  }

  false
}

// Host 0 has the first five machines. Some are too large, out of tries or have rivals everywhere.
fn model_with_full_host(edit rng: random.Rng) -> Model {
  var model = Model { capacities: [100] + List.filled_by(2 + rng.below(2), _ => 4 + rng.below(6)) }
  for id in 0..8 {
    size = if rng.below(10) == 0 { 7 + rng.below(5) } else { 1 + rng.below(4) }
    group = if rng.below(2) == 0 { some(rng.below(2)) } else { none }
    host = if id < 5 { 0 } else { 1 + rng.below(model.capacities.size - 1) }
    vm = Vm { size, group, host, tries_left: if rng.below(10) == 0 { 0 } else { 3 } }
    if id < 5 or model.admits(vm, host) { model.vms.push(vm) }
  }

  model
}

test "if a host's machines that have somewhere to go can all leave together, they do" {
  var rng = random.new(1), with_others_blocked = 0
  for _ in 0..5_000 {
    var model = model_with_full_host(edit rng), board = model.board()
    leaving: List<Size> = [0, 1, 2, 3, 4]
    hopeful = leaving.filter(vm => model.can_move_all([vm]))
    can_all_leave = model.can_move_all(hopeful)

    for vm, answer in packing.plan_together(edit board, leaving, max_search_effort) {
      :planned(steps) = answer else continue
      expect steps.last()?.machine == "{vm}"
      for step in steps {
        expect model.can_move(number(step.machine), number(step.to))
        model.vms[number(step.machine)].host = number(step.to)
      }
    }

    expect board.guests.map(guest => Int(guest.bin)) == model.vms.map(vm => vm.host)

    // A machine that only leaves by shifts may take room that the others could have had.
    if can_all_leave and leaving.all(vm => hopeful.has(vm) or model.vms[vm].host == 0) {
      expect hopeful.all(vm => model.vms[vm].host != 0)
      if hopeful.size < leaving.size { with_others_blocked += 1 }
    }
  }

  expect with_others_blocked > 100
}

// Machine 0 has a rival on each of more hosts than a blocker names. None of those can go anywhere.
fn model_with_many_rivals(edit rng: random.Rng) -> Model {
  var model = Model { capacities: [8], vms: [Vm { size: 4, group: 0, host: 0 }] }
  for host in 1..12 + rng.below(20) {
    model.capacities.push(if rng.below(4) == 0 { 5 + rng.below(5) } else { 4 })
    model.vms.push(Vm { size: 1, group: 0, host })
  }

  // These are queued ahead of it, and take some of the room.
  for _ in 0..rng.below(4) { model.vms.push(Vm { size: 4, group: none, host: 0 }) }
  model
}

test "a blocker first names the rivals on hosts where only they keep the machine out" (seed: u32) {
  var rng = random.new(seed), model = model_with_many_rivals(edit rng), board = model.board()
  for id, vm in copy model.vms {
    if vm.group is none and plan(edit board, id) is :planned(steps) {
      for step in steps { model.vms[number(step.machine)].host = number(step.to) }
    }
  }

  rivals = List.filled_by(model.capacities.size - 1, at => at + 1)
  without_group = Vm { ..model.vms[0], group: none }
  in_the_way = rivals.filter(rival => model.admits(without_group, model.vms[rival].host))
  :blocked(blocker) = plan(edit board, 0) else panic("every host has a rival")
  named = blocker.rivals.map(name => number(name))
  expect Set.of(named).size == 10 and named.all(rival => rivals.has(rival))
  expect named.first_items(in_the_way.size).all(rival => in_the_way.has(rival))
}

test "finding the places of many guests with a rival everywhere doesn't try each in each bin" {
  var lines = List.filled_by(200, i => "h{i} 9: x{i} 1 red")
  lines.append(List.filled_by(200, i => "old{i} 9: m{i} 1 own{i} red"))
  lines.push("clear 1")
  var board = board_of(lines.map(line => line[..]))
  board.withhold_places_of(List.filled_by(200, i => 200 + i))
  expect board.bins.filter(bin => bin.is_withheld).map(bin => bin.name) == ["clear"]
  expect board.effort < 10_000
}
