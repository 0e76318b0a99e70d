import system { FakeDisk, FakeEnv }
import unix { FakeProcess }

with Fs, Disk, FileInfo, FileControl = FakeDisk.new(), Env = FakeEnv.new()
with Process = FakeProcess.new()

fn fingerprint_with(cell: Str, model: Str, rates: Str, words: [Text] = []) -> Text {
  for (name, text) in [("cell", cell), ("model", model), ("rates", rates)] {
    Fs.files[name] = copy text.bytes
  }

  fingerprint_of(Simulator { program: "./cell", words, depends_on: ["model", "rates"] })
}

test "the contents of each file count, and so do their order and where they end" {
  (cell, model, rates) = each(("A", "b", "c"), ("a", "b", "C"), ("a", "c", "b"), ("a", "bc", ""))
  expect fingerprint_with(cell, model, rates) != fingerprint_with("a", "b", "c")
}

test "names don't count" {
  before = fingerprint_with("a", "b", "c")
  io.rename("cell", "simulator")
  io.rename("rates", "speeds")
  renamed = Simulator { program: "./simulator", words: [], depends_on: ["model", "speeds"] }
  expect fingerprint_of(renamed) == before
}

// If this changed, every record that anyone has kept would be refused.
test "a fingerprint is the SHA-256 of the files' own" {
  expect fingerprint_with("a", "b", "c")
    == "3a050f1d08fb8581d3d72ae727651e981043de0d6ca8e744328758f716602beb"
}

// So would every record that was kept with words.
test "each word adds a mark and its own SHA-256" {
  expect fingerprint_with("a", "b", "c", ["--hours", "10"])
    == "4f2dd97185f1e5b58619023837e6ec4a349628f430b1d17db4d8d49728995e9d"
}

test "the words count, and so do their order, their number and where they end" {
  lists: List<List<Text>> = [
    [],
    [""],
    ["", ""],
    ["a"],
    ["a", ""],
    ["", "a"],
    ["a", "a"],
    ["a", "b"],
    ["b", "a"],
    ["ab"],
    ["a b"],
  ]
  expect Set.of(lists.map(words => fingerprint_with("a", "b", "c", words))).size == lists.size
}

test "a word can't stand in for a file" {
  with_file = fingerprint_with("a", "b", "c")
  with_word = fingerprint_of(Simulator { program: "./cell", words: ["c"], depends_on: ["model"] })
  expect with_word != with_file
}

test "a name without a slash is the file that a start would find" {
  for path in ["bin/cell", "/data/cell", "/first/cell", "/second/cell"] {
    Fs.files[path] = []
    if path != "/data/cell" { file_details.chmod(system.any_path(path), 0o755) }
  }

  Env.vars["PATH"] = "bin::/data:/first:/second"
  expect locate("cell").display() == "/first/cell"
  expect locate("bin/cell").display() == "bin/cell"
  expect locate("other") fails io.Error { reason: :missing, .. }
}
