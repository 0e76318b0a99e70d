// Decides what came of one run of the simulator.
import exec

// Only `lasted` is a pass.
pub type Outcome =
  | lasted
  | starved
  | crashed(Crash)
  | timed_out
  | unreadable
  | aborted  // The run couldn't be started, was stopped early, or failed during a suspension.

pub type Crash = exit_code(Int) | signal(Int)

// What the table and the record say of an outcome.
pub table Column | heading: Str {
  lasted         | "lasted"
  starved        | "starved"
  crashed        | "crashed"
  timed_out      | "timed out"
  unreadable     | "unreadable"
  aborted        | "aborted"
}

pub table column_of(outcome: Outcome) -> Column {
  :lasted     => :lasted
  :starved    => :starved
  :crashed(_) => :crashed
  :timed_out  => :timed_out
  :unreadable => :unreadable
  :aborted    => :aborted
}

// Whether the output is just this word, with or without a line ending.
pub spec fn says(output: [u8], word: [u8]) -> Bool {
  output == word or output == word + ['\n'] or output == word + ['\r', '\n']
}

// Whether the run couldn't be started or was stopped early, which says nothing about the size.
pub spec fn was_aborted(status: exec.ExitStatus) -> Bool {
  status is :not_runnable | :failed(_) | :canceled | :needs_terminal
}

// How long a run was seen to take, and whether the sweep was suspended at any point in that time.
pub data Timing { elapsed: Duration, was_suspended: Bool = false }

// A run can end by itself after its limit, if the sweep was too busy to kill it on time, and that's
// a timeout too.
pub fn judge(end: exec.RunResult, output: [u8], timing: Timing, limit: Duration) -> Outcome {
  spec ended_well = end.status is :exited(0) and end.complete and timing.elapsed <= limit
  spec has_verdict = ended_well and (says(output, "lasted") or says(output, "starved"))
  spec looks_late = end.status is :timed_out or timing.elapsed > limit
  claim (result is :lasted) == (ended_well and says(output, "lasted"))
  claim (result is :starved) == (ended_well and says(output, "starved"))
  claim (result is :aborted)
    == (was_aborted(end.status) or (timing.was_suspended and not has_verdict))

  // A size is only ruled out for what its run really did.
  claim (result is :timed_out)
    == (looks_late and not timing.was_suspended and not was_aborted(end.status))
  claim if result is :crashed(:exit_code(code)) { code != 0 and end.status == :exited(code) }
  claim if result is :crashed(:signal(signal)) { end.status == :killed(signal) }
  claim if result is :unreadable { end.status is :exited(0) | :too_large }

  // A suspension can make a run fail in any way, so after one, only a verdict can rule out a size.
  claim if timing.was_suspended { result is :lasted | :starved | :aborted }

  seen: Outcome = match end.status {
    :not_runnable | :failed(_) | :canceled | :needs_terminal => :aborted
    :timed_out => :timed_out
    _ if timing.elapsed > limit => :timed_out
    :exited(0) if end.complete => read_verdict(output)
    :exited(0) | :too_large => :unreadable
    :exited(code) => :crashed(:exit_code(code))
    :killed(signal) => :crashed(:signal(signal))
  }

  if timing.was_suspended and seen is :timed_out | :crashed(_) | :unreadable {
    :aborted
  } else {
    seen
  }
}

fn read_verdict(output: [u8]) -> Outcome {
  match output {
    "lasted" | "lasted\n" | "lasted\r\n" => :lasted
    "starved" | "starved\n" | "starved\r\n" => :starved
    else => :unreadable
  }
}

// This is longer than any verdict, so output that's cut off here is still unreadable.
const max_kept_bytes = 16

// The part of a run's output that it's judged by.
pub spec fn kept(printed: [u8]) -> [u8] { printed[..min(printed.size, max_kept_bytes)] }

// The start of what a run has printed. A simulator that prints without end can't use up the memory.
pub type Output { pub readonly bytes: List<u8> = [] }
  claim @bytes.size <= max_kept_bytes

pub fn Output.new() -> Output { Output {} }

pub fn Output.add(edit self, chunk: [u8]) {
  claim @bytes == kept(old @bytes + chunk)

  // Dropping the rest never makes a verdict, or spoils one.
  claim says(@bytes, "lasted") == says(old @bytes + chunk, "lasted")
  claim says(@bytes, "starved") == says(old @bytes + chunk, "starved")

  @bytes.extend(chunk.first_items(max_kept_bytes - @bytes.size))
}
