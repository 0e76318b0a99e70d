// Reads what Linux says of other processes. One that has gone, or can't be seen, has no status and
// no children. That's so of them all on a system with no /proc.
import io

// PF_FORKNOEXEC, among a process's flags.
const forked_without_exec = 0x40

pub data Status {
  name: List<u8>,
  is_stopped: Bool,
  is_held: Bool,  // It's in a wait that signals don't end, as for vfork or a disk.
  has_execed: Bool,
  parent: Int,
  terminal: Int,  // The device that controls it, or 0.
  // The signal that stopped it. That's 0 if its parent has been told, or it's another user's.
  stop_signal: Int,
}

pub fn status(pid: Int) -> Status? {
  parse_status(io.read("/proc/{pid}/stat") catch _ { return none })
}

// The fields are numbered as in proc(5). The second is a name in parentheses, which may hold
// anything.
fn parse_status(line: [u8]) -> Status? {
  (up_to_name, rest) = line.cut_last(')')
  from_third = (try rest).words().list()
  state = try from_third.first()
  Status {
    name: try up_to_name.cut('(').1,
    is_stopped: state == "T",
    is_held: state == "D",
    has_execed: ((try field(from_third, 9)) & forked_without_exec) == 0,
    parent: try field(from_third, 4),
    terminal: try field(from_third, 7),
    stop_signal: try field(from_third, 52),
  }
}

fn field(from_third: [[u8]], number: Int) -> Int? { (try from_third.get(number - 3)).to_int() }

// Each of a process's threads has children of its own.
pub fn children(pid: Int) -> List<Int> {
  threads = io.list_names("/proc/{pid}/task") catch _ { return [] }
  threads.flat_map(thread => {
    listed = io.read("/proc/{pid}/task/{thread}/children") catch _ { [] }
    listed.words().filter_map(word => word.to_int())
  })
}

pub fn descendants(pid: Int) -> List<Int> {
  var found = children(pid), next = 0
  while next < found.size {
    found.append(children(found[next]))
    next += 1
  }

  found
}
