// Each row is a size and the outcomes of its seeds, in order.
fn table_of(rows: [(BufferSize, List<Outcome>)]) -> Table {
  var outcomes = Table()
  for (buffer, row) in rows {
    for index, outcome in row { outcomes[Run { buffer, seed: index + 1 }] = outcome }
  }

  outcomes
}

test "one failure of any kind rules a size out" {
  failure: Outcome = each(:starved, :crashed(:signal(9)), :timed_out, :unreadable, :aborted)
  expect recommend(table_of([(5, [:lasted, failure]), (6, [:lasted, :lasted])]), 2) == 6
  expect recommend(table_of([(5, [failure, :lasted])]), 2) is none
}

test "the smallest size wins, in any order, and even if a larger one failed" {
  expect recommend(table_of([(9, [:lasted]), (0, [:lasted]), (4, [:starved])]), 1) == 0
}

test "a size with a missing seed doesn't qualify" {
  expect recommend(table_of([(5, [:lasted]), (6, [:lasted, :lasted])]), 2) == 6
}

test "an empty table has no recommendation" { expect recommend(Table(), 1) is none }
