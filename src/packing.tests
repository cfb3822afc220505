import ./fleet { Host, Machine }

// Each host in service has room for one machine and a half, and there's one machine too many.
fn overfull_board(hosts: Size) -> Board {
  var board = Board()
  board.add_host("old", Host { memory_mib: 1_000, marked_at: Moment.epoch() })
  for host in 0..hosts { board.add_host("h{host}", Host { memory_mib: 3 }) }
  for machine in 0..=hosts {
    board.add_machine("m{machine}", Machine {
      memory_mib: 2,
      groups: [],
      host: "old",
      failed_on: ["h0"],
    })
  }

  board
}

test "a packing with billions of ways to try gives up in time, and keeps the first plans" {
  var board = overfull_board(14)
  answers = plan_together(edit board, List.filled_by(15, guest => guest), 1_000_000)
  expect answers.count(answer => answer is :planned(_)) == 14 and board.checkpoint() == 14
  expect planner.max_search_effort < board.effort < 3 * planner.max_search_effort
}

test "planning stops between machines once its effort is spent" {
  var board = overfull_board(2)
  expect plan_together(edit board, [0, 1, 2], 1).size == 1
}
