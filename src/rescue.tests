import system { FakeDisk }
import unix { FakeProcess }
import ./fake_proc { Stat, forked_without_exec }

with Fs, Disk, FileInfo, FileControl = FakeDisk.new(), Process, ProcessControl = FakeProcess.new()

fn set_process(pid: Int, name: Str, state: Str, flags: Int) {
  Fs.files["/proc/{pid}/stat"] = Stat { pid, name, state, flags }.line()
}

test "only a stopped start is resumed, and only if the sweep is held" {
  (state, resumed) = each(("D", [14]), ("S", List<Int>()))
  set_process(10, "main", state, 0)
  Fs.files["/proc/10/task/10/children"] = concat(["11 12 13 14 15 "])
  set_process(11, "sh", "T", forked_without_exec)
  set_process(12, "main", "T", 0)
  set_process(13, "main", "R", forked_without_exec)
  set_process(14, "main", "T", forked_without_exec)
  resume_stopped_start(10)
  expect ProcessControl.signal.calls.map(call => call.args.pid) == resumed
}
