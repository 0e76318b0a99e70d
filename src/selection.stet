// Picks the buffer size to recommend.
import ./outcome { Outcome }
import ./plan { BufferSize, Count, Run }

// A run is a key, so it can't be in the table twice.
pub type Table = Map<Run, Outcome>

// A seed that's missing from the table hasn't passed.
pub spec fn every_seed_passed(outcomes: Table, buffer: BufferSize, seeds: Count) -> Bool {
  every seed in 1..=seeds { outcomes.get(Run { buffer, seed }) is some(:lasted) }
}

// Returns the smallest size for which every seed passed. The table may be in any order, and a
// larger buffer needn't have done better.
pub fn recommend(outcomes: Table, seeds: Count) -> BufferSize? {
  claim if result is some(chosen) { every_seed_passed(outcomes, chosen, seeds) }
  claim every buffer: BufferSize {
    if every_seed_passed(outcomes, buffer, seeds) { result is some(chosen) and chosen <= buffer }
  }

  // Nobody is told to use a size that was never tried, or one at which a run went wrong.
  claim if result is some(chosen) { outcomes.has(Run { buffer: chosen, seed: 1 }) }
  claim every run, outcome in outcomes {
    if run.seed <= seeds and outcome is not :lasted { result != run.buffer }
  }

  var smallest: BufferSize? = none
  for run, _ in outcomes {
    invariant every buffer: BufferSize {
      if every_seed_passed(outcomes, buffer, seeds) and not _rest.has(Run { buffer, seed: 1 }) {
        smallest is some(chosen) and chosen <= buffer
      }
    }

    // A size that held up has a run with the first seed, so this looks at each such size once.
    if run.seed == 1 and held_up(outcomes, run.buffer, seeds) {
      smallest = min(run.buffer, smallest else run.buffer)
    }
  }

  smallest
}

fn held_up(outcomes: Table, buffer: BufferSize, seeds: Count) -> Bool {
  claim result == every_seed_passed(outcomes, buffer, seeds)

  for seed in 1..=seeds {
    if outcomes.get(Run { buffer, seed }) is not some(:lasted) { return false }
  }

  true
}
