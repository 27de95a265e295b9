// The rules on `--out`, for `pack` and `demo`.

part of main

// Standard input can be the output too, as in `pack - --out tune < tune`.
fn read_unless_same(input: cli.FileOrDash, output: Path) -> List<u8> {
  if input.path() is some(path) {
    if io.is_same_file(path, output) { fail WouldOverwriteScore {} }
    return read(input)
  }

  file = io.open_stdin() else return read(input)
  if io.stat(output) is some(stat) and stat.is_same_file(file.stat()) {
    fail WouldOverwriteScore {}
  }

  file.read_all()
}

// The analysis is made from the packed bytes, so it shows what the file really holds.
fn pack_and_read_back(
  notes: score.Score,
  output: Path?,
  chosen: score.Score = Set(),
) -> archive.Unpacked {
  // No search begins for an output that would be refused.
  claim before archive.pack(_, _, _) {
    if output is some(path) {
      may_replace(path) returned true and rehearse_save(path) returned _
    }
  }

  if output is some(path) {
    check_replaceable(path)
    rehearse_save(path)
  }

  file = archive.pack(notes, cores.count(), chosen)
  if output is some(path) { save(path, file) }
  archive.unpack(file) catch _ { never }
}

fn save(output: Path, file: [u8]) {
  check_replaceable(output)
  io.save(output, file)
}

fn check_replaceable(output: Path) {
  if not may_replace(output) { fail WouldOverwriteOther { output: output.display() } }
}

// Anything but a whole packed file may be someone's score, even the one that's being piped in.
fn may_replace(output: Path) -> Bool {
  claim never uses files except [files.read]
  claim if succeeds { io.stat(output) called }

  // A file that has anything in it may be replaced exactly when it's a whole packed file.
  claim every io.stat(_) returned stat {
    every contents: List<u8> {
      if succeeds
          and stat is some(found)
          and found.kind is :file
          and found.size > 0
          and io.holds(output.display(), contents) {
        result == envelope.is_whole(contents)
      }
    }
  }

  stat = io.stat(output) else return true
  if stat.kind is not :file or stat.size == 0 { return true }

  // The header is enough to rule out a large document, without reading it all.
  file = io.open(output)
  header = file.read_exact(0, envelope.header_size) else return false
  if envelope.promised_size(header) != file.size() { return false }

  _ = envelope.open(file.read_all()) catch envelope.Refusal(_) { return false }
  true
}

data GivenUp {}

// Fails as a save would, if the output is a folder or can't be created. The limits allow no look at
// the folder that it's in, so this begins a save and gives it up.
fn rehearse_save(output: Path) {
  claim never uses files except [files.read, io.save_with]
  claim before io.save_with(path, _, _) {
    last io.stat(path) returned stat and (stat is none or stat?.kind == :folder)
  }

  if io.stat(output) is some(stat) and stat.kind is not :folder { return }

  // To `save_with`, but not to `save`, a path in /dev is invalid too.
  has_no_name = output.name() is none or output.display().ends_with("/")
  io.save_with(output, _ => fail GivenUp {}) catch e {
    if e is io.Error(error) and (error.reason is not :invalid or has_no_name) {
      fail io.error(output, error.reason)
    }
  }
}

// If it is, an analysis would be printed into the packed file.
fn is_standard_output(output: Path) -> Bool { io.is_same_file(output, "/dev/stdout") }
