import system { FakeDisk }
import ./fake_proc { Stat }

with Fs, Disk, FileInfo, FileControl = FakeDisk.new()

test "a status is read whatever the process is called" (name: Text) {
  stat = Stat {
    pid: 9,
    name,
    state: "T",
    parent: 8,
    terminal: 34_816,
    flags: 0x40_0040,
    stop_signal: 21,
  }

  Fs.files["/proc/9/stat"] = stat.line()
  expect status(9) == Status {
    name: copy name.bytes,
    is_stopped: true,
    is_held: false,
    has_execed: false,
    parent: 8,
    terminal: 34_816,
    stop_signal: 21,
  }
}

test "a process that has gone has no status and no children" {
  expect status(9) is none and children(9).is_empty()
}

test "descendants are found through every thread" {
  for (thread, listed) in [("1/task/1", "3 4 "), ("1/task/2", "5 "), ("5/task/5", "6 ")] {
    Fs.files["/proc/{thread}/children"] = copy listed.bytes
  }

  expect descendants(1) == [3, 4, 5, 6]
}
