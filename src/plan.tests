fn all_runs(plan: Plan) -> List<(Int, Int)> {
  var runs = List<(Int, Int)>(), next: Run? = plan.first_run()
  while next is some(run) {
    runs.push((run.buffer, run.seed))
    next = plan.run_after(run)
  }

  runs
}

test "each size gets every seed, and the last size is included" {
  expect all_runs(Plan { from: 10, to: 20, step: 5, seeds: 2 })
    == [(10, 1), (10, 2), (15, 1), (15, 2), (20, 1), (20, 2)]
}

test "a step never goes past the end of the range" {
  expect all_runs(Plan { from: 0, to: 5, step: 3, seeds: 1 }) == [(0, 1), (3, 1)]
  expect all_runs(Plan { from: 7, to: 7, step: 1, seeds: 1 }) == [(7, 1)]
}

test "the largest numbers don't overflow" {
  top = Int.max_value()
  expect all_runs(Plan { from: top - 1, to: top, step: 1, seeds: 1 }) == [(top - 1, 1), (top, 1)]
  expect all_runs(Plan { from: 1, to: top, step: top, seeds: 1 }) == [(1, 1)]
}
