// Passes on what the runs write to standard error. They write to a pipe that's always being read,
// so it makes no difference to them whether anyone is reading the sweep's own.
import exec { Exec }
import net { Conn, ConnId, Net }
import tasks
import ./backlog { Backlog, gap_notice, max_waiting_bytes }

// As much as a pipe usually holds.
const max_read_bytes = 65_536

// After a signal, how long standard error gets to take the backlog, and then to take a notice.
const stop_patience = 250ms

// Calls `work` with the writing end of the pipe, and then waits to pass on all that was kept. The
// runs share the one pipe, which keeps their lines in the order that they were written. If the task
// is canceled, it only waits for a moment.
pub fn during<R: Owned>(work: fn(ConnId) -> R) -> R {
  // A standard error that can't be had is as good as closed.
  sink = if Exec.standard_stream(:error) is :ok(stream) { stream } else { none }
  (source, inlet) = match Exec.pipe() {
    :ok(read_end, write_end) => (read_end, write_end)
    :failed(cause) => fail cause
  }

  var (answer, kept) = tasks.race(() => work(inlet.id()), () => pass_on(source, sink))
  kept.add(last_words(source))
  if sink is some(stream) and not flush(edit kept, stream) { flush_briefly(kept, stream) }
  answer
}

// Runs until it's canceled, and returns what it hasn't been able to pass on.
fn pass_on(source: Conn, sink: ConnId?) -> Backlog {
  var kept = Backlog.new(), chunk = List<u8>()
  while tasks.yield_now() {
    to_write: List<ConnId> = if sink is some(stream) and not kept.is_empty() {
      [stream]
    } else {
      []
    }

    _ = Net.wait_for_any([source.id()], to_write)
    chunk.clear()
    _ = Net.read_some(source, edit chunk, max_read_bytes)
    kept.add(chunk)
    send(edit kept, sink)
  }

  kept
}

// What's left in the pipe. This can't read to its end, since a stray may still be writing.
fn last_words(source: Conn) -> List<u8> {
  var words = List<u8>()
  while Net.read_some(source, edit words, max_waiting_bytes - words.size) is :ok(1..) {}
  words
}

// Writes as much as there's room for, without waiting. An ordinary file takes it all.
fn send(edit kept: Backlog, sink: ConnId?) {
  while not kept.is_empty() {
    match sink.map(stream => Net.write_some(stream, kept.next())) else :closed {
      :sent(0) => return
      :sent(count) => kept.advance(count)
      :closed | :secured => kept = Backlog.new()
    }
  }
}

// Returns false if the task was canceled before everything was passed on.
fn flush(edit kept: Backlog, sink: ConnId) -> Bool {
  loop {
    send(edit kept, sink)
    if kept.is_empty() { return true }
    if Net.wait_for_any([], [sink]) is not :ready(_) { return false }
  }
}

fn flush_briefly(take kept: Backlog, sink: ConnId) {
  if tasks.uncanceled(stop_patience, () => flush(edit kept, sink)) { return }

  var notice = Backlog.new()
  notice.add(gap_notice)
  if tasks.uncanceled(stop_patience, () => flush(edit notice, sink)) { return }

  // It's paused. Closing it keeps the sweep's own last message from waiting on it too.
  Net.close(sink)
}
