// Says which runs a sweep has, and in what order they start.

pub type BufferSize = Int where it >= 0, "can't be negative"
pub type Count = Int where it >= 1, "has to be at least 1"

// Seeds are numbered from 1.
pub data Run { buffer: BufferSize, seed: Count }

// Every size gets the same seeds, so that they all face the same nights.
pub data Plan { from: BufferSize, to: BufferSize, step: Count, seeds: Count } where from <= to

pub spec fn Plan.has(self, run: Run) -> Bool {
  @from <= run.buffer <= @to and (run.buffer - @from) % @step == 0 and run.seed <= @seeds
}

pub spec fn Run.is_before(self, other: Run) -> Bool {
  @buffer < other.buffer or (@buffer == other.buffer and @seed < other.seed)
}

pub fn Plan.includes(self, run: Run) -> Bool {
  claim result == @has(run)

  run.seed <= @seeds and @from <= run.buffer <= @to and (run.buffer - @from) % @step == 0
}

pub fn Plan.first_run(self) -> Run {
  claim @has(result)
  claim every other: Run {
    if @has(other) { not other.is_before(result) }
  }

  Run { buffer: @from, seed: 1 }
}

// Returns none after the last run.
pub fn Plan.run_after(self, run: Run) -> Run? {
  proved require @has(run)
  claim if result is some(next) { @has(next) and run.is_before(next) }

  // No run is skipped.
  claim every other: Run {
    if @has(other) and run.is_before(other) { result is some(next) and not other.is_before(next) }
  }

  if run.seed < @seeds { return Run { ..run, seed: run.seed + 1 } }
  if @to - run.buffer < @step { return none }
  Run { buffer: run.buffer + @step, seed: 1 }
}
