import ./outcome { Column }

fn history_of(lines: [(BufferSize, Count, Column, Size)]) -> History {
  History.of(lines.map(((buffer, seed, outcome, milliseconds)) => {
    Line { run: Run { buffer, seed }, outcome, milliseconds }
  }))
}

const one_run = Plan { from: 1, to: 1, step: 1, seeds: 1 }

fn reused_from(lines: [(BufferSize, Count, Column, Size)], limit: Duration) -> Outcome? {
  history_of(lines).reusable(one_run, limit).get(Run { buffer: 1, seed: 1 })
}

test "only a verdict is reused" {
  expect reused_from([(1, 1, :lasted, 5)], 1s) == :lasted
  expect reused_from([(1, 1, :starved, 5)], 1s) == :starved
  expect reused_from([(1, 1, each(:crashed, :timed_out, :unreadable, :aborted), 5)], 1s) is none
}

test "a run that took longer than this sweep allows isn't reused" {
  expect reused_from([(1, 1, :lasted, 1000)], 1s) == :lasted
  expect reused_from([(1, 1, :lasted, 1000)], 1s - 1us) is none
  expect reused_from([(1, 1, :starved, 1001)], 1s) is none
  expect reused_from([(1, 1, :lasted, 1 << 56)], forever) is none
}

test "only the last line for a run counts" {
  expect reused_from([(1, 1, :lasted, 5), (1, 1, :starved, 5)], 1s) == :starved
  expect reused_from([(1, 1, :lasted, 5), (1, 1, :aborted, 5)], 1s) is none
  expect reused_from([(1, 1, :lasted, 5), (1, 1, :lasted, 5000)], 1s) is none
  expect reused_from([(1, 1, :crashed, 5), (1, 1, :lasted, 5)], 1s) == :lasted
}

test "sizes and seeds outside the plan aren't reused" {
  earlier = history_of([
    (0, 1, :lasted, 5),
    (15, 1, :lasted, 5),
    (20, 2, :lasted, 5),
    (20, 3, :lasted, 5),
    (30, 1, :lasted, 5),
  ])
  expect earlier.reusable(Plan { from: 10, to: 25, step: 10, seeds: 2 }, 1s).keys()
    == [Run { buffer: 20, seed: 2 }]
}

test "the lowest higher seed that starved is found, by its last line" {
  earlier = history_of([
    (3, 9, :starved, 5),
    (3, 7, :starved, 999_999),
    (3, 6, :crashed, 5),
    (3, 5, :starved, 5),
    (3, 5, :lasted, 5),
    (4, 4, :starved, 5),
  ])
  expect earlier.starved_above(3, 2) == 7
  expect earlier.starved_above(3, 7) == 9
  expect earlier.starved_above(3, 9) is none
}
