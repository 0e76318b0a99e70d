// Identifies a simulator by its words and the contents of its sources, which are its own file and
// those that it depends on.
import codec
import exec
import file_details
import io
import settings
import sha256 { Sha256 }
import system { FileTime }
import ./simulators { Simulator }

// Notices a change to a simulator's contents, without reading them all every time.
pub type Watch {
  pub readonly fingerprint: Text,
  simulator: Simulator,
  stamps: List<Stamp>,
  is_spoiled: Bool = false,
}

// A write to a file changes this, unless it's made through a memory map that's already open. Such a
// change may go unnoticed.
data Stamp { device: Int, inode: Int, size: Int, modified: FileTime, changed: FileTime }

pub fn Watch.new(take simulator: Simulator) -> Watch {
  // The stamps come first, so that they show a change that's made while the files are being read.
  stamps = stamps_of(simulator)
  Watch { fingerprint: fingerprint_of(simulator), simulator, stamps }
}

// Files that can't be read count as changed. Once it has seen a change, it always says so.
pub fn Watch.has_changed(edit self) -> Bool {
  if not @is_spoiled {
    @is_spoiled = not (@still_matches() catch _ { false })
  }

  @is_spoiled
}

fn Watch.still_matches(edit self) -> Bool {
  stamps = stamps_of(@simulator)
  if stamps == @stamps { return true }

  @stamps = stamps
  fingerprint_of(@simulator) == @fingerprint
}

fn stamps_of(simulator: Simulator) -> List<Stamp> {
  paths_of(simulator).map(path => {
    file = file_details.metadata(path, follow: true) else fail io.error(path, :missing)
    Stamp {
      device: file.device,
      inode: file.inode,
      size: file.size,
      modified: file.modified,
      changed: file.changed,
    }
  })
}

// Each file is hashed by itself first, so that it matters which file a byte is in.
fn fingerprint_of(simulator: Simulator) -> Text {
  var whole = Sha256.new()
  for path in paths_of(simulator) {
    var one = Sha256.new()
    file_details.open_regular_file(path).read_with(chunk => one.add(chunk))
    whole.add(one.digest())
  }

  // With no words this adds nothing, so older records still match. The mark keeps a word from
  // standing in for a file that has the same contents.
  for word in simulator.words {
    whole.add("word")
    whole.add(sha256.sha256(system.raw_name_bytes(word)))
  }

  codec.hex(whole.digest())
}

// The first word that names an ordinary file that's neither a source nor ignored. It may be a
// script or a log, and only the user knows which.
pub fn unaccounted_word(simulator: Simulator, ignored: [Path]) -> Text? {
  accounted = Set.of((paths_of(simulator) + ignored).filter_map(path => file_at(path)))
  for word in simulator.words {
    if file_at(system.any_path(word)) is some(file) and not accounted.has(file) { return word }
  }

  none
}

// The device and inode of the ordinary file that a path leads to, however it's spelled. A word may
// be too long to be a path, and a run can't look in a folder that the sweep can't.
fn file_at(path: Path) -> (Int, Int)? {
  found = file_details.metadata(path, follow: true) catch io.Error {
    reason: :invalid | :denied,
    ..,
  } {
    none
  }

  if found is some(file) and file.kind is :file { (file.device, file.inode) } else { none }
}

fn paths_of(simulator: Simulator) -> List<Path> {
  [locate(simulator.program)] + simulator.depends_on
}

// The file that a run starts. `exec.which` alone would look in PATH's relative folders too, which a
// start skips, and so could find another file.
fn locate(program: Setting) -> Path {
  if program.has('/') { return "{program}" }

  search_path = settings.text("PATH") catch _ { fail io.Error { path: "PATH", reason: :invalid } }
  for folder in (search_path else "/usr/bin:/bin").split_settings(":") {
    if folder.starts_with("/") and exec.which(folder.join_path(program)) is some(path) {
      return path
    }
  }

  fail io.Error { path: "{program} (in PATH)", reason: :missing }
}
