// Reads and writes the text of a record, which has a header and then a line for each run.
import ./outcome { Column, Outcome, column_of }
import ./plan { BufferSize, Count, Run }

pub data Line { run: Run, outcome: Column, milliseconds: Int } where milliseconds >= 0

// A record's runs, oldest first. `size` leaves out a last line that was cut off.
pub data Contents { lines: List<Line>, size: Size, lacks_line_end: Bool = false }

pub type Problem = not_a_record | other_simulator | bad_line(Int)

// It has no comma, so that a spreadsheet shows it in one cell.
const title = "# Buffer sweep record for simulator "
const headings = "buffer,seed,outcome,milliseconds"

pub fn Line.of(run: Run, outcome: Outcome, elapsed: Duration) -> Line {
  require elapsed >= 0s
  claim result.run == run and result.outcome == column_of(outcome)

  // The time is rounded up, so that no run looks quicker than it was.
  claim 0 <= result.milliseconds * 1000 - elapsed.micros() < 1000

  Line { run, outcome: column_of(outcome), milliseconds: elapsed.micros().ceil_div(1000) }
}

pub fn Line.text(self) -> Text {
  "{@run.buffer},{@run.seed},{@outcome.heading},{@milliseconds}\n"
}

// `fingerprint` is the simulator's, in hex.
pub fn header(fingerprint: Str) -> Text { "{title}{fingerprint}\n{headings}\n" }

pub fn parse(text: [u8], fingerprint: Str) -> Contents {
  // Another simulator's record is never accepted.
  claim if succeeds { text.starts_with(title.bytes + fingerprint.bytes) }

  (first, after_first) = text.cut('\n')
  check_title(without_cr(first), fingerprint)

  (second, after_second) = (after_first else fail Problem.bad_line(2)).cut('\n')
  if without_cr(second) != headings.bytes { fail Problem.bad_line(2) }
  var rest = after_second else return Contents { lines: [], size: text.size, lacks_line_end: true }

  var lines = List<Line>(), number = 3
  while rest.cut('\n') is (line, some(after)) {
    if parse_line(without_cr(line)) is some(parsed) {
      lines.push(parsed)
    } else if not (line.has(0) and is_cut_off(line)) {
      fail Problem.bad_line(number)
    }

    rest = after
    number += 1
  }

  if not is_cut_off(rest) { fail Problem.bad_line(number) }
  Contents { lines, size: text.size - rest.size }
}

fn without_cr(line: [u8]) -> [u8] { line.strip_suffix("\r") else line }

fn check_title(line: [u8], fingerprint: Str) {
  found = line.strip_prefix(title) else fail Problem.not_a_record
  if found.size != fingerprint.size or found.any(digit => digit.to_digit(16) is none) {
    fail Problem.not_a_record
  }

  if found != fingerprint.bytes { fail Problem.other_simulator }
}

fn parse_line(line: [u8]) -> Line? {
  [buffer, seed, heading, milliseconds] = line.split(',').list() else return none
  Line {
    run: Run {
      buffer: try BufferSize.of(try buffer.parse_digits(10)),
      seed: try Count.of(try seed.parse_digits(10)),
    },
    outcome: try Column.all.first_where(column => column.heading.bytes == heading),
    milliseconds: try milliseconds.parse_digits(10),
  }
}

// Whether each field, taken by itself, could be the start of that field in a run's line. That
// covers every line that was cut off, and a few that weren't, such as `40,13,,` and `1,2,las,5`.
// Anything else may be the user's, so it mustn't be dropped. A power cut can cut a line off with
// zeros, even if a later one reached the disk.
fn is_cut_off(line: [u8]) -> Bool {
  written = without_cr(line.cut(0).0)
  for at, field in written.split(',') {
    fits = match at {
      0 | 1 | 3 => field.all(byte => byte.is_digit())
      2 => Column.all.any(column => column.heading.bytes.starts_with(field))
      else => false
    }

    if not fits { return false }
  }

  true
}

pub Problem is Shown {
  fn text(self) -> LogLine {
    match self {
      :not_a_record => "line 1 isn't the start of a record"
      :other_simulator => "the simulator, or what it depends on, has changed since it was begun"
      :bad_line(2) => "line 2 isn't the headings of a record"
      :bad_line(number) => "line {number} isn't the line of a run"
    }
  }
}
