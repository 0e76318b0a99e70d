// Holds the record's file for the length of a sweep, and adds a line to it for each run.
import io
import system { FsError }
import ./history { History }
import ./plan { Run }
import ./record { Line, Problem }
import ./simulators { Simulator }
import ./sources { Watch }

pub unique type Recorder {
  log: io.Appender?,  // This keeps other sweeps out. It's none with no record.
  watch: Watch?,
  pub readonly failure: FsError? = none,  // Why a write failed.
}

pub type Refusal =
  | unreadable_source(io.Error)
  | unaccounted_word(Text)
  | in_use
  | unusable(FsError)
  | invalid(Problem)
  | other_simulator_or_words  // A fingerprint doesn't show which of them differs.

// For a sweep with no record.
pub fn Recorder.off() -> Recorder { Recorder { log: none, watch: none } }

// Also returns what the record already holds. Nothing is written until all of it has been checked.
pub fn open(path: Path, simulator: Simulator, ignored: [Path]) -> (Recorder, History) {
  claim if succeeds { result.0.log is not none and result.0.watch is not none }

  // No record is opened or made while a word names a file that isn't accounted for.
  claim before take_over(_, _) {
    any sources.unaccounted_word(checked, excused) returned none {
      identical(checked, simulator) and identical(excused, ignored)
    }
  }

  // The history is that of the text that was read, which belongs to the simulator as it is now.
  claim before record.parse(text, fingerprint) {
    (any io.File.read_all returned read { text == read })
      and any Watch.new(given) returned watch {
        identical(given, simulator) and fingerprint == watch.fingerprint
      }
  }

  claim if succeeds {
    any record.parse returned contents {
      every run: Run {
        result.1.latest.get(run) == history.last_line(contents.lines, run)
      }
    }
  }

  // A file that has anything in it isn't cut or added to until it has been accepted.
  claim before io.Appender.cut_to(_, _) { record.parse returned _ }
  claim before io.Appender.add(_, _) { record.parse returned _ }
  claim before io.save(_, _, _) {
    any io.open_appender returned log { log.size == 0 }
  }

  watch = Watch.new(simulator) catch e { fail Refusal.unreadable_source(e) }
  unaccounted = sources.unaccounted_word(simulator, ignored) catch e {
    fail Refusal.unreadable_source(e)
  }

  if unaccounted is some(word) { fail Refusal.unaccounted_word(word) }
  take_over(path, watch) catch e {
    fail match e {
      io.Error(error) => if error.reason is :busy {
        Refusal.in_use
      } else {
        :unusable(error.reason)
      }
      Problem(:other_simulator) if not simulator.words.is_empty() =>
        Refusal.other_simulator_or_words
      Problem(problem) => Refusal.invalid(problem)
    }
  }
}

fn take_over(path: Path, take watch: Watch) -> (Recorder, History) {
  existed = io.exists(path)
  var log = io.open_appender(path, wait: 0s)
  if log.size == 0 {
    // A header that was added in place could be cut off, and the file would then be refused.
    io.save(path, record.header(watch.fingerprint)) catch e {
      if not existed { io.remove(path) }
      fail e
    }

    log = io.open_appender(path, wait: 0s)
  }

  contents = record.parse(log.file.read_all(), watch.fingerprint)
  if contents.size < log.size { log.cut_to(contents.size) }
  if contents.lacks_line_end { log.add("\n") }
  log.sync()
  (Recorder { log, watch }, History.of(contents.lines))
}

// Whether the simulator is no longer the one that the record belongs to.
pub fn Recorder.simulator_has_changed(edit self) -> Bool {
  claim @failure == old @failure

  if edit @watch is some(watch) { watch.has_changed() } else { false }
}

// The line survives a kill from now on. A failed write may have left part of a line, which would
// spoil the next, so there are no more after one.
pub fn Recorder.add(edit self, line: Line) {
  claim if old @failure is not none { @failure == old @failure and io.Appender.add never called }

  // Otherwise the line is written, or the failure is kept.
  claim if old @log is not none and @failure is none {
    any io.Appender.add(_, written) returned _ { written == line.text().bytes }
  }

  if @failure is none and edit @log is some(log) {
    log.add(line.text()) catch e { @failure = e.reason }
  }
}

// Makes the lines so far survive a power cut too.
pub fn Recorder.sync(edit self) {
  claim if old @failure is not none { @failure == old @failure }

  if edit @log is some(log) and log.synced_size < log.size {
    log.sync() catch e { @failure = @failure else e.reason }
  }
}

pub Refusal is Shown {
  fn text(self) -> LogLine {
    match self {
      :unreadable_source(error) => "the simulator, or what it depends on, can't be read: {error}"
      :unaccounted_word(word) => "the word {word} names a file: add --depends-on for it if the simulator reads it, or else --ignore"
      :in_use => "the record is in use by another sweep"
      :unusable(cause) => "the record can't be read and written ({cause})"
      :invalid(problem) => "the record can't be used: {problem}"
      :other_simulator_or_words => "the record can't be used: {Problem.other_simulator}, or it was begun with other --arg words"
    }
  }
}
