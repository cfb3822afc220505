// Reports these amounts of a 100 MiB machine, each with its seconds since the claim.
fn is_canceled_after(reports: [(Int, Remaining)]) -> Bool {
  var move = Move("1", "a", "ann", 100, Moment.epoch())
  for (seconds, remaining_mib) in reports {
    move.record_progress(remaining_mib, Moment.from_seconds(seconds))
  }

  move.is_canceled
}

test "a move is canceled after two minutes without a new low" {
  expect not is_canceled_after([(0, 100), (119, 100)])
  expect is_canceled_after([(0, 100), (120, 100)])
  expect is_canceled_after([(0, 500), (120, 500)])
  expect not is_canceled_after([(30, 50), (149, 50)])
  expect is_canceled_after([(30, 50), (150, 50)])
}

test "going up and down isn't gaining ground" {
  expect is_canceled_after([(10, 50), (40, 90), (70, 60), (100, 80), (130, 51)])
}

test "a move that keeps gaining isn't canceled, however slow or late it is" {
  expect not is_canceled_after([(100, 99), (200, 150), (300, 98), (1_000_000, 97)])
}

test "a clock that's set back cancels nothing, and a gain doesn't undo a cancel" {
  expect not is_canceled_after([(500, 50), (0, 50)])
  expect is_canceled_after([(0, 100), (120, 100), (121, 1)])
}
