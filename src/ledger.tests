type Small = Int where 1 <= it <= 4

test "runs may end in any order" (sizes: Small, seeds: Small, jobs: Small, picks: List<u8>) {
  var ledger = Ledger.new(Plan { from: 1, to: sizes, step: 1, seeds }, jobs)
  var tickets = List<Ticket>(), expected = Table()
  while not ledger.is_complete() {
    while ledger.issue() is some(ticket) { tickets.push(ticket) }
    expect tickets.size == min(jobs, sizes * seeds - expected.size)

    // Each run gets an outcome of its own, so that a mix-up would show.
    ticket = tickets.remove(Int(picks.get(expected.size) else 0) % tickets.size)
    outcome: Outcome = :crashed(:exit_code(expected.size))
    expect not expected.has(ticket.run)
    expected[ticket.run] = outcome
    ledger.record(ticket, outcome)
  }

  for _ in take tickets { panic("a complete ledger has no tickets out") }
  expect expected.size == sizes * seeds
  expect ledger.outcomes == expected
}
