import random
import server/saved_state
import ./migration
import ./serverless { Build, Fleet, any_groups }
import ./status

// Eight hosts that are nearly full, of which two are marked.
fn crowded_fleet(edit rng: random.Rng, marked_by: Build) -> Fleet {
  var fleet = Fleet {}
  for host in 0..8 { fleet.add_host("h{host}", 12 + rng.below(10)) }
  for name in 0..26 {
    groups = any_groups(edit rng)
    fleet.try_adding("m{name}", 1 + rng.below(8), "h{rng.below(8)}", groups)
  }

  for name in ["h1", "h0"] {
    match marked_by {
      :current => fleet.mark(name)
      :older => fleet.mark_as_older_build(name)
    }
  }

  fleet
}

test "when there's nothing to claim, each queued machine names a move that's under way" {
  marked_by = each(Build.all)
  var rng = random.new(1), tx = saved_state.fake_tx("ann", Moment.epoch()), checked = 0
  for _ in 0..1_000 {
    var fleet = crowded_fleet(edit rng, marked_by)
    loop {
      while fleet.round() {
        while migration.claim_next(edit fleet.state, edit tx) is not none {}
      }

      edit state = fleet.state
      for (name, machine) in state.machines.all().to_list() {
        awaited = status.view_machine(state, name, machine).waiting_for else continue
        expect not awaited.is_empty()
        expect awaited.all(other => state.machines.get(other)?.move is not none)
        checked += 1
      }

      id = rng.choice(state.machines.all().values().filter_map(it => it.move?.id)) else break
      migration.settle(edit state, tx, id, if rng.below(5) == 0 { :failed } else { :completed })
      state.failing.clear()  // Ann stands for many agents here, so she's never held back.
    }
  }

  expect checked > 1_000
}

test "the hosts together show each queued step at most twice, however long the plans are" {
  marked_by = each(Build.all)
  var rng = random.new(2), longest = 0
  for _ in 0..300 {
    var fleet = crowded_fleet(edit rng, marked_by)
    expect fleet.round()
    state = fleet.state
    shown = state.hosts.all()
      .to_list()
      .flat_map(((name, host)) => status.view_host(state, Waits(state), name, host).machines)
      .flat_map(machine => machine.steps else [])

    for plan in state.plans.all().values() {
      longest = max(longest, plan.steps.size)
      expect plan.steps.all(step => 1 <= shown.count(other => other == step) <= 2)
    }
  }

  expect longest > 3
}
