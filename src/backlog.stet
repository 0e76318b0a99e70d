// Holds what the runs have written to standard error, until it can be passed on.

// Nothing is dropped unless this much is waiting. README.md gives the figure.
pub const max_waiting_bytes = 4_000_000

// This stands in each gap. A gap can begin in the middle of a line.
pub const gap_notice = "\nsweep: standard error fell behind, so some output was dropped here\n"

// One batch is sent while the next fills. So a slow reader gets long stretches with no gap.
pub type Backlog { sending: List<u8> = [], sent: Size = 0, waiting: List<u8> = [] }
  claim @sent < @sending.size or (@sent == 0 and @sending.is_empty() and @waiting.is_empty())

  // A simulator that writes without end can't use up the memory.
  claim max(@sending.size, @waiting.size) <= max_waiting_bytes + gap_notice.size

  // A batch is only over the limit by its notice.
  claim @waiting.size <= max_waiting_bytes or @waiting.ends_with(gap_notice)

pub fn Backlog.new() -> Backlog { Backlog {} }

// All that's still to be passed on, in order.
pub spec fn Backlog.unsent(self) -> [u8] { @sending[@sent..] + @waiting }

pub fn Backlog.is_empty(self) -> Bool { @sending.is_empty() }

// The bytes to pass on next.
pub fn Backlog.next(self) -> [u8] {
  claim @unsent().starts_with(result) and result.is_empty() == @unsent().is_empty()

  @sending[@sent..]
}

pub fn Backlog.add(edit self, chunk: [u8]) {
  spec before = (old self).unsent()

  // What's there stays, and the chunk follows it. If any is dropped, at least 4 MB has been kept,
  // and a notice marks the place.
  claim @unsent().starts_with(before)
  claim @unsent() == before + chunk
    or (before.size + chunk.size > 4_000_000 and @unsent().ends_with(gap_notice))
  claim @unsent().starts_with((before + chunk).first_items(4_000_000))

  room = max_waiting_bytes - @waiting.size
  if room < 0 { return }
  @waiting.extend(chunk.first_items(room))
  if chunk.size > room { @waiting.extend(gap_notice) }
  if @sending.is_empty() { swap(edit @sending, edit @waiting) }
}

// Takes the first `count` bytes of `next` as passed on.
pub fn Backlog.advance(edit self, count: Size) {
  require count <= @next().size
  claim @unsent() == (old self).unsent()[count..]

  @sent += count
  if @sent < @sending.size { return }
  @sending.clear()
  @sent = 0
  swap(edit @sending, edit @waiting)
}
