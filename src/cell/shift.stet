// A model of one night shift. A feeder fills the buffer a little faster than the cell empties it,
// but now and then it jams, and the cell has to live on what's in the buffer. Times are in seconds.
import random

const shift_length = 8 * 60 * 60
const cell_cycle = 60    // The cell takes a part this often.
const feeder_cycle = 50  // The feeder needs this long for each part.
const mean_time_between_jams = 60 * 60
const shortest_jam = 60
const longest_jam = 15 * 60

pub type Verdict = lasted | starved

// For each second of the shift, whether the feeder is jammed. This doesn't depend on the buffer, so
// a seed is the same night at every size.
pub fn draw_jams(seed: Int) -> List<Bool> {
  var rng = random.new(seed), is_jammed = List<Bool>(), clears_at = 0
  for second in 0..shift_length {
    if second >= clears_at and rng.below(mean_time_between_jams) == 0 {
      clears_at = second + rng.between(shortest_jam, longest_jam)
    }

    is_jammed.push(second < clears_at)
  }

  is_jammed
}

// The operator leaves the buffer full. Every part goes through it, so a size of 0 always starves.
pub fn run(buffer_size: Int, is_jammed: [Bool]) -> Verdict {
  var parts = buffer_size, feeder_progress = 0
  for second, jammed in is_jammed {
    if second % cell_cycle == 0 {
      if parts == 0 { return :starved }
      parts -= 1
    }

    // The feeder pauses while the buffer is full.
    if not jammed and parts < buffer_size { feeder_progress += 1 }
    if feeder_progress == feeder_cycle {
      parts += 1
      feeder_progress = 0
    }
  }

  :lasted
}
