import ./comparison { two_stars }

// It has 20,003 numbers, 20,002 accounts and 40,000 links, and both its stars are light. So its
// snapshot's size is 620,023, and a load takes at least 500,030 ns.
fn stars() -> State { two_stars(100_000, 20_000, 1) }

// What's due after a turn without changes, after one with changes, and at the exit.
fn verdicts(state: State, tally: Tally) -> List<Due> {
  backlog = Backlog { ..Backlog(state), tally }
  Occasion.all.map(occasion => backlog.snapshot_due(state, occasion))
}

test "however small the database, a short journal isn't worth a snapshot" {
  expect verdicts(State.placeholder(), Tally { work: 199_999 }) == [:not_yet, :not_yet, :not_yet]
  expect verdicts(State.placeholder(), Tally { work: 200_000 }) == [:not_yet, :now, :now]
}

test "a journal calls for a snapshot at half its size on exit, and at twice its size before" {
  state = stars()
  expect verdicts(state, Tally { work: 310_010 }) == [:not_yet, :not_yet, :not_yet]
  expect verdicts(state, Tally { work: 310_011 }) == [:not_yet, :not_yet, :now]
  expect verdicts(state, Tally { work: 1_240_045 }) == [:not_yet, :not_yet, :now]
  expect verdicts(state, Tally { work: 1_240_046 }) == [:not_yet, :now, :now]
}

test "a file that's slow to open calls for a snapshot before idling or exiting" {
  state = stars()
  expect verdicts(state, Tally { searched: 2 * 1_001_000_060 }) == [:not_yet, :not_yet, :not_yet]
  expect verdicts(state, Tally { searched: 2 * 1_001_000_061 }) == [:if_idle, :if_idle, :now]
}
