type Small = Int where 1 <= it <= 4

test "runs may end in any order" (sizes: Small, seeds: Small, jobs: Small, picks: List<u8>) {
  var ledger = Ledger.new(Plan { from: 1, to: sizes, step: 1, seeds }, jobs)
  var tickets = List<Ticket>(), expected = Table()
  while not ledger.is_complete() {
    while ledger.issue() is some(ticket) { tickets.push(ticket) }
    expect tickets.size == min(jobs, sizes * seeds - expected.size)

    // Each run gets an outcome of its own, so that a mix-up would show.
    ticket = tickets.remove(Int(picks.get(expected.size) else 0) % tickets.size)
    outcome: Outcome = :crashed(:exit_code(expected.size))
    expect not expected.has(ticket.run)
    expected[ticket.run] = outcome
    ledger.enter(ticket, outcome)
  }

  for _ in take tickets { panic("a complete ledger has no tickets out") }
  expect expected.size == sizes * seeds
  expect ledger.outcomes == expected
}

test "reused runs get no ticket, and the rest get theirs in order" (is_reused: [Bool; 6]) {
  runs = List.filled_by(6, at => Run { buffer: at / 2, seed: at % 2 + 1 })
  var reused = Table(), launched = List<Run>()
  for at, run in runs {
    if is_reused[at] { reused[run] = :starved }
  }

  var ledger = Ledger.new(Plan { from: 0, to: 2, step: 1, seeds: 2 }, 1, reused)
  while ledger.issue() is some(ticket) {
    launched.push(ticket.run)
    ledger.enter(ticket, :lasted)
  }

  expect ledger.is_complete() and launched == runs.filter(run => not reused.has(run))
  for run in runs {
    expect ledger.outcomes.get(run) == (reused.get(run) else :lasted)
  }
}
