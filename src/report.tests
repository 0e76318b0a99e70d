import ./record { Line }

fn table_of(runs: [(BufferSize, Int, Outcome)]) -> Table {
  Map.of(runs, ((buffer, seed, outcome)) => (Run { buffer, seed }, outcome))
}

test "each run is counted under its size and its outcome, in whatever order they ended" {
  outcomes = table_of([
    (100, 1, :lasted),
    (9, 3, :starved),
    (20, 2, :timed_out),
    (9, 2, :crashed(:signal(11))),
    (20, 3, :aborted),
    (20, 1, :crashed(:exit_code(3))),
    (9, 1, :lasted),
    (9, 4, :unreadable),
    (100, 2, :lasted),
  ])
  expect tabulate(outcomes) == """
    buffer  lasted  starved  crashed  timed out  unreadable  aborted  first failure
         9       1        1        1          0           1        0  seed 2: killed by signal 11
        20       0        0        1          1           0        1  seed 1: exited with code 3
       100       2        0        0          0           0        0

    """
}

test "the advice warns of a failure above the recommended size, but not of one below" {
  expect advise(table_of([(1, 1, :starved)]), none) == "Recommended buffer size: none\n"
  expect advise(table_of([(1, 1, :starved), (2, 1, :lasted), (3, 1, :lasted)]), 2)
    == "Recommended buffer size: 2\n"
  expect advise(table_of([(4, 1, :starved), (2, 1, :lasted), (3, 1, :timed_out)]), 2)
    == "Warning: a run failed at the larger size 3.\nRecommended buffer size: 2\n"
}

test "with a record, the count comes first, and its warning just before the recommendation" {
  starved = Line { run: Run { buffer: 2, seed: 7 }, outcome: :starved, milliseconds: 5 }
  reuse = Reuse { count: 1, seeds: 1, earlier: History.of([starved]) }
  expect advise(table_of([(2, 1, :lasted), (3, 1, :starved)]), 2, reuse) == """
    Reused 1 of 2 runs.
    Warning: a run failed at the larger size 3.
    Warning: size 2 starved with seed 7 in an earlier sweep.
    Recommended buffer size: 2

    """
}
