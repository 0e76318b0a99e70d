// Fakes a process's status line in /proc, for the tests of the code that reads it.

// PF_FORKNOEXEC, among a process's flags.
pub const forked_without_exec = 0x40

pub data Stat {
  pid: Int,
  name: Text = "sh",
  state: Text = "S",
  parent: Int = 1,
  terminal: Int = 0,
  flags: Int = 0,
  stop_signal: Int = 0,
}

// The text of /proc/PID/stat, whose 52 fields are numbered as in proc(5). One that the sweep
// doesn't read holds its own number, so that reading it by mistake would show.
pub fn Stat.line(self) -> List<u8> {
  fields = List.filled_by(52, index => match index + 1 {
    1 => "{@pid}"
    2 => "({@name})"
    3 => "{@state}"
    4 => "{@parent}"
    7 => "{@terminal}"
    9 => "{@flags}"
    52 => "{@stop_signal}"
    else => "{index + 1}"
  })

  concat([fields.join(" "), "\n"])
}
