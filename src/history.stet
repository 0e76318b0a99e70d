// Decides which of a record's runs a sweep can reuse.
import ./outcome { Outcome, column_of }
import ./plan { BufferSize, Count, Plan, Run }
import ./record { Line }
import ./selection { Table }

// The line that counts for each run.
pub type History { pub readonly latest: Map<Run, Line> }

pub spec fn last_line(lines: [Line], run: Run) -> Line? {
  last = lines.last() else return none
  if last.run == run { last } else { last_line(lines[..lines.size - 1], run) }
}

pub fn History.of(lines: [Line]) -> History {
  claim every run: Run { result.latest.get(run) == last_line(lines, run) }

  var latest = Map<Run, Line>()
  for line in lines { latest[line.run] = line }

  History { latest }
}

// Whether the line has a verdict that came within the limit.
pub spec fn is_reusable(line: Line, limit: Duration) -> Bool {
  line.outcome is :lasted | :starved and line.milliseconds * 1000 <= limit.micros()
}

fn verdict_of(line: Line, limit: Duration) -> Outcome? {
  claim (result is not none) == is_reusable(line, limit)
  claim if result is some(verdict) { column_of(verdict) == line.outcome }

  if i128(line.milliseconds) * 1000 > limit.micros() { return none }
  match line.outcome {
    :lasted => :lasted
    :starved => :starved
    :crashed | :timed_out | :unreadable | :aborted => none
  }
}

// The runs of the plan that needn't be launched.
pub fn History.reusable(self, plan: Plan, limit: Duration) -> Table {
  claim every run: Run {
    result.has(run)
      == (plan.has(run) and @latest.get(run) is some(line) and is_reusable(line, limit))
  }

  claim every run, outcome in result { @latest.get(run)?.outcome == column_of(outcome) }

  var reused = Table()
  for run, line in @latest {
    if plan.includes(run) and verdict_of(line, limit) is some(verdict) { reused[run] = verdict }
  }

  reused
}

// The lowest seed above `seeds` with which this size starved, however long that took.
pub fn History.starved_above(self, buffer: BufferSize, seeds: Count) -> Count? {
  claim if result is some(seed) {
    seed > seeds and @latest.get(Run { buffer, seed })?.outcome == :starved
  }

  claim every run, line in @latest {
    if run.buffer == buffer and run.seed > seeds and line.outcome is :starved {
      result is some(seed) and seed <= run.seed
    }
  }

  var lowest: Count? = none
  for run, line in @latest {
    if run.buffer == buffer and run.seed > seeds and line.outcome is :starved {
      lowest = min(run.seed, lowest else run.seed)
    }
  }

  lowest
}
