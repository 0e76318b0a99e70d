// Hands out a ticket for each run, a few at a time, and records what came of it.
import ./outcome { Outcome }
import ./plan { Count, Plan, Run }
import ./selection { Table }

// Permission to launch one run. The only way to be rid of it is `Ledger.record`.
pub unique type Ticket { pub readonly run: Run } must finish

pub type Ledger {
  pub readonly plan: Plan,
  pub readonly max_running: Count,
  pub readonly outcomes: Table = Map(),
  pub readonly running: Set<Run> = Set(),
  pub readonly next: Run?,  // The first run that hasn't had a ticket.
}
  claim @running.size <= @max_running
  claim if @next is some(run) { @plan.has(run) }
  // Each run of the plan up to the next one is either running or in the table, and never both.
  claim every run: Run {
    (@running.has(run) or @outcomes.has(run)) == (@plan.has(run) and is_issued(run, @next))
  }
  claim every run in @running { not @outcomes.has(run) }

spec fn is_issued(run: Run, next: Run?) -> Bool {
  if next is some(first_waiting) { run.is_before(first_waiting) } else { true }
}

pub fn Ledger.new(plan: Plan, max_running: Count) -> Ledger {
  Ledger { plan, max_running, next: plan.first_run() }
}

// Returns none if every run has had its ticket, or as many are running as are allowed.
pub fn Ledger.issue(edit self) -> Ticket? {
  claim (result is none) == (old @next is none or old @running.size == @max_running)
  claim identical(@outcomes, old @outcomes)
  claim @running.size == old @running.size + if result is none { 0 } else { 1 }
  claim every run: Run {
    @running.has(run) == ((old @running).has(run) or result?.run == run)
  }

  if @running.size == @max_running { return none }
  run = try @next
  @next = @plan.run_after(run)
  @running.add(run)
  Ticket { run }
}

pub fn Ledger.record(edit self, take ticket: Ticket, outcome: Outcome) {
  require @running.has(ticket.run)
  proved require @running.has(ticket.run)

  // It adds one entry, and changes no other.
  claim @outcomes.size == old @outcomes.size + 1
  claim every run: Run {
    @outcomes.get(run) == if run == old ticket.run { outcome } else { (old @outcomes).get(run) }
  }

  claim @running.size == old @running.size - 1
  claim every run: Run {
    @running.has(run) == ((old @running).has(run) and run != old ticket.run)
  }

  Ticket { run } = take ticket
  @running.swap_remove(run)
  @outcomes[run] = outcome
}

pub fn Ledger.is_complete(self) -> Bool {
  claim result == every run: Run { @outcomes.has(run) == @plan.has(run) }

  @next is none and @running.is_empty()
}
