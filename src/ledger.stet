// Hands out a ticket for each run, a few at a time, and enters what came of it in the table.
import ./outcome { Outcome }
import ./plan { Count, Plan, Run }
import ./selection { Table }

// Permission to launch one run. The only way to be rid of it is `Ledger.enter`.
pub unique type Ticket { pub readonly run: Run } must finish

pub type Ledger {
  pub readonly plan: Plan,
  pub readonly max_running: Count,
  pub readonly outcomes: Table = Map(),
  pub readonly running: Set<Run> = Set(),
  pub readonly next: Run?,  // The first run that still needs a ticket.
}
  claim @running.size <= @max_running
  claim if @next is some(run) { @plan.has(run) and not @outcomes.has(run) }
  claim every run, _ in @outcomes { @plan.has(run) }
  // Each run of the plan up to the next one is either running or in the table, and never both.
  claim every run: Run {
    @running.has(run) == (@plan.has(run) and is_issued(run, @next) and not @outcomes.has(run))
  }
  claim every run in @running { not @outcomes.has(run) }

spec fn is_issued(run: Run, next: Run?) -> Bool {
  if next is some(first_waiting) { run.is_before(first_waiting) } else { true }
}

// The reused runs are in the table from the start, and never get a ticket.
pub fn Ledger.new(plan: Plan, max_running: Count, take reused: Table = Map()) -> Ledger {
  proved require every run, _ in reused { plan.has(run) }
  claim identical(result.outcomes, old reused) and result.running.is_empty()
  claim result.plan == plan and result.max_running == max_running

  next = first_missing(plan, reused, plan.first_run())
  Ledger { plan, max_running, outcomes: reused, next }
}

// The first run of the plan, from `start` on, that isn't in the table.
fn first_missing(plan: Plan, outcomes: Table, start: Run?) -> Run? {
  proved require if start is some(run) { plan.has(run) }
  claim if result is some(run) { plan.has(run) and not outcomes.has(run) }
  claim every run: Run {
    if plan.has(run) and not outcomes.has(run) { is_issued(run, result) == is_issued(run, start) }
  }

  var next = start
  while next is some(run) and outcomes.has(run) { next = plan.run_after(run) }

  next
}

// Returns none if every run has had its ticket, or as many are running as are allowed.
pub fn Ledger.issue(edit self) -> Ticket? {
  claim (result is none) == (old @next is none or old @running.size == @max_running)
  claim identical(@outcomes, old @outcomes)
  claim @running.size == old @running.size + if result is none { 0 } else { 1 }
  claim every run: Run {
    @running.has(run) == ((old @running).has(run) or result?.run == run)
  }

  if @running.size == @max_running { return none }
  run = try @next
  @next = first_missing(@plan, @outcomes, @plan.run_after(run))
  @running.add(run)
  Ticket { run }
}

pub fn Ledger.enter(edit self, take ticket: Ticket, outcome: Outcome) {
  require @running.has(ticket.run)
  proved require @running.has(ticket.run)

  // It adds one entry, and changes no other.
  claim @outcomes.size == old @outcomes.size + 1
  claim every run: Run {
    @outcomes.get(run) == if run == old ticket.run { outcome } else { (old @outcomes).get(run) }
  }

  claim @running.size == old @running.size - 1
  claim every run: Run {
    @running.has(run) == ((old @running).has(run) and run != old ticket.run)
  }

  Ticket { run } = take ticket
  @running.swap_remove(run)
  @outcomes[run] = outcome
}

pub fn Ledger.is_complete(self) -> Bool {
  claim result == every run: Run { @outcomes.has(run) == @plan.has(run) }

  @next is none and @running.is_empty()
}
