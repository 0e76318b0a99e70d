// Passes on what the runs write to standard error. Each writes to a pipe of its own that's always
// being read, so it makes no difference to them whether anyone is reading the sweep's own.
import exec { Exec }
import net { Conn, ConnId, Net }
import tasks
import ./backlog { Backlog, gap_notice, max_waiting_bytes }
import ./plan { Run }

// As much as a pipe usually holds. So one read empties it, and splits no line.
const max_read_bytes = 65_536

// After a signal, how long standard error gets to take the backlog, and then to take a notice.
const stop_patience = 250ms

const pipes_changed = tasks.Notify.new()

pub shared port Relay = Pipes { add, drain, awaited, pass_on, finish }

pub type Pipes {
  sink: ConnId?,
  sources: Map<Run, Conn> = Map(),  // The reading ends, oldest first. A stray keeps its run's open.
  chunk: List<u8>,
  kept: Backlog = Backlog.new(),
}

pub fn Pipes.new() -> Pipes {
  // A standard error that can't be had is as good as closed.
  sink = if Exec.standard_stream(:error) is :ok(stream) { stream } else { none }
  var chunk = List<u8>()
  chunk.reserve(max_read_bytes)
  Pipes { sink, chunk }
}

// Returns the reading end and the writing end.
pub fn new_pipe() -> (Conn, Conn) {
  match Exec.pipe() {
    :ok(read_end, write_end) => (read_end, write_end)
    :failed(cause) => fail cause
  }
}

// Reads the pipes that `body` adds, and then waits to pass on all that was kept. If the task is
// canceled, it only waits for a moment.
pub fn during<R: Owned>(body: fn() -> R) -> R {
  answer = tasks.cancel_when(body, keep_reading)
  var (kept, sink) = Relay.finish()
  if sink is some(stream) and not flush(edit kept, stream) { flush_briefly(kept, stream) }
  answer
}

// Runs until it's canceled.
fn keep_reading() {
  while tasks.yield_now() {
    (to_read, to_write) = Relay.awaited()
    waited = tasks.cancel_on_wake(pipes_changed, () => Net.wait_for_any(to_read, to_write))
    if waited is :ready(positions) { Relay.pass_on(positions.filter_map(at => to_read.get(at))) }
  }
}

fn Pipes.add(edit self, run: Run, take source: Conn) {
  @sources[run] = source
  pipes_changed.wake_all()
}

// Takes what an ended run left in its pipe, so that it comes before anything from a later run. That
// may take many reads, since a run can enlarge its pipe. A stray may never stop writing.
fn Pipes.drain(edit self, run: Run) {
  source = @sources.get(run)?.id() else return
  var total = 0
  while total < max_waiting_bytes and @read(source) is some(count) and count > 0 { total += count }

  // What was kept may need a wait for room that the reading task hasn't asked for.
  pipes_changed.wake_all()
}

// The streams to wait for, to read and to write.
fn Pipes.awaited(self) -> (List<ConnId>, List<ConnId>) {
  to_read = @sources.map((_, source) => source.id())
  if @sink is some(stream) and not @kept.is_empty() { (to_read, [stream]) } else { (to_read, []) }
}

// Each pipe gets one read, so that a run that writes without end can't keep another waiting.
fn Pipes.pass_on(edit self, ready: List<ConnId>) {
  for source in ready {
    if @read(source) is none { Net.close(source) }
  }

  @sources.retain((_, source) => Net.is_open(source))
  send(edit @kept, @sink)
}

// Returns what's still to be passed on, and where to.
fn Pipes.finish(edit self) -> (Backlog, ConnId?) {
  for run in @sources.keys() { @drain(run) }
  (replace(edit @kept, Backlog.new()), @sink)
}

// Returns how many bytes were read, or none if the pipe has ended.
fn Pipes.read(edit self, source: ConnId) -> Int? {
  @chunk.clear()
  :ok(count) = Net.read_some(source, edit @chunk, max_read_bytes) else return none
  @kept.add(@chunk)
  send(edit @kept, @sink)
  count
}

// Writes as much as there's room for, without waiting. An ordinary file takes it all.
fn send(edit kept: Backlog, sink: ConnId?) {
  while not kept.is_empty() {
    match sink.map(stream => Net.write_some(stream, kept.next())) else :closed {
      :sent(0) => return
      :sent(count) => kept.advance(count)
      :closed | :secured => kept = Backlog.new()
    }
  }
}

// Returns false if the task was canceled before everything was passed on.
fn flush(edit kept: Backlog, sink: ConnId) -> Bool {
  loop {
    send(edit kept, sink)
    if kept.is_empty() { return true }
    if Net.wait_for_any([], [sink]) is not :ready(_) { return false }
  }
}

fn flush_briefly(take kept: Backlog, sink: ConnId) {
  if tasks.uncanceled(stop_patience, () => flush(edit kept, sink)) { return }

  var notice = Backlog.new()
  notice.add(gap_notice)
  if tasks.uncanceled(stop_patience, () => flush(edit notice, sink)) { return }

  // It's paused. Closing it keeps the sweep's own last message from waiting on it too.
  Net.close(sink)
}
