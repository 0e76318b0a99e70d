import system { FakeDisk }
import unix { FakeProcess }

with Fs, Disk, FileInfo, FileControl = FakeDisk.new(), Process, ProcessControl = FakeProcess.new()

fn set_process(pid: Int, name: Str, state: Str, flags: Int) {
  Fs.files["/proc/{pid}/stat"] =
    concat(["{pid} ({name}) {state} 1 0 0 0 0 {flags}", " 0".repeat(43)])
}

test "only a stopped start is resumed, and only if the sweep is held" {
  (state, resumed) = each(("D", [14]), ("S", List<Int>()))
  set_process(10, "main", state, 0)
  Fs.files["/proc/10/task/10/children"] = concat(["11 12 13 14 15 "])
  set_process(11, "sh", "T", 0x40)
  set_process(12, "main", "T", 0)
  set_process(13, "main", "R", 0x40)
  set_process(14, "main", "T", 0x40)
  resume_stopped_start(10)
  expect ProcessControl.signal.calls.map(call => call.args.pid) == resumed
}
