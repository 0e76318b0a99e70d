// Identifies a simulator by the contents of its file, and of the files that it depends on.
import codec
import exec
import file_details
import io
import settings
import sha256 { Sha256 }

pub data Sources { program: Setting, depends_on: List<Path> }

// Each file is hashed by itself first, so that it matters which file a byte is in.
pub fn Sources.fingerprint(self) -> Text {
  var whole = Sha256.new()
  for path in @paths() {
    var one = Sha256.new()
    file_details.open_regular_file(path).read_with(chunk => one.add(chunk))
    whole.add(one.digest())
  }

  codec.hex(whole.digest())
}

fn Sources.paths(self) -> List<Path> { [locate(@program)] + @depends_on }

// The file that a run starts. `exec.which` alone would look in PATH's relative folders too, which a
// start skips, and so could find another file.
fn locate(program: Setting) -> Path {
  if program.has('/') { return "{program}" }

  search_path = settings.text("PATH") catch _ { fail io.Error { path: "PATH", reason: :invalid } }
  for folder in (search_path else "/usr/bin:/bin").split_settings(":") {
    if folder.starts_with("/") and exec.which(folder.join_path(program)) is some(path) {
      return path
    }
  }

  fail io.Error { path: "{program} (in PATH)", reason: :missing }
}
