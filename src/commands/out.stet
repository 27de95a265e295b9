// The rules on `--out`, for `pack` and `demo`, in the order that they apply:
//
// 1. It can't be the score that's being read.
// 2. It replaces only an empty file or a whole packed one, before the search and after it.
// 3. If it's a folder or can't be created, that's reported before the search.
// 4. Nothing is printed into it.

part of main

// ## Keeping the score

// Standard input can be the output too, as in `pack - --out tune < tune`.
fn read_unless_same(input: cli.FileOrDash, output: Path) -> List<u8> {
  if input.path() is some(path) {
    if io.is_same_file(path, output) { fail WouldOverwriteScore {} }
    return read(input)
  }

  file = io.open_stdin() else return read(input)
  if io.stat(output) is some(stat) and stat.is_same_file(file.stat()) {
    fail WouldOverwriteScore {}
  }

  file.read_all()
}

// ## Saving

// Returns the bytes that were saved.
fn check_pack_and_save(notes: score.Score, output: Path, chosen: Chosen? = none) -> List<u8> {
  // No search begins for an output that would be refused.
  claim before archive.pack(_, _, _) {
    may_replace(output) returned true and rehearse_save(output) returned _
  }

  check_replaceable(output)
  rehearse_save(output)
  file = archive.pack(notes, cores.count(), chosen)
  check_replaceable(output)  // A document may have appeared during the search.
  io.save(output, file)
  file
}

fn check_replaceable(output: Path) {
  if not may_replace(output) { fail WouldOverwriteOther { output: output.display() } }
}

// Anything but a whole packed file may be someone's score, even the one that's being piped in.
fn may_replace(output: Path) -> Bool {
  claim never uses files except [files.read]
  claim if succeeds { io.stat(output) called }

  // A file that has anything in it may be replaced exactly when it's a whole packed file.
  claim every io.stat(_) returned stat {
    every contents: List<u8> {
      if succeeds
          and stat is some(found)
          and found.kind is :file
          and found.size > 0
          and io.holds(output.display(), contents) {
        result == envelope.is_whole(contents)
      }
    }
  }

  stat = io.stat(output) else return true
  if stat.kind is not :file or stat.size == 0 { return true }

  // The header is enough to rule out a large document, without reading it all.
  file = io.open(output)
  header = file.read_exact(0, envelope.header_size) else return false
  if envelope.promised_size(header) != file.size() { return false }

  _ = envelope.open(file.read_all()) catch envelope.Refusal(_) { return false }
  true
}

data GivenUp {}

// Fails as a save would, if the output is a folder or can't be created. The limits allow no look at
// the folder that it's in, so this begins a save and gives it up.
fn rehearse_save(output: Path) {
  claim never uses files except [files.read, io.save_with]
  claim before io.save_with(path, _, _) {
    last io.stat(path) returned stat and (stat is none or stat?.kind == :folder)
  }

  if io.stat(output) is some(stat) and stat.kind is not :folder { return }

  io.save_with(output, _ => fail GivenUp {}) catch e {
    match e {
      GivenUp(_) => {}  // The save could begin, which is all that was asked.
      io.Error(error) => if would_stop_save(error, output) { fail io.error(output, error.reason) }
    }
  }
}

// The rehearsal fails as the real save would, except that `save_with` calls two kinds of path
// invalid. `save` refuses one that names no file too, such as `..` or `folder/`. But it writes
// directly to one in /dev, so only the real save can tell whether that's wrong.
fn would_stop_save(rehearsal_error: io.Error, output: Path) -> Bool {
  names_no_file = output.name() is none or output.display().ends_with("/")
  rehearsal_error.reason is not :invalid or names_no_file
}

// ## Printing beside the packed file

// Whatever is printed on such a stream would land in the packed file, and spoil it.
fn is_standard_output(output: Path) -> Bool { io.is_same_file(output, "/dev/stdout") }
fn is_standard_error(output: Path) -> Bool { io.is_same_file(output, "/dev/stderr") }
