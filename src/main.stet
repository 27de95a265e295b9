// The command line. Only this file reads or writes anything.
//
// It exits with 1 if it refuses what a file holds, and with 2 for a wrong command line, or a file
// that can't be read or written.

import cli
import cores
import io
import system
import ./analysis { Analysis }
import ./archive
import ./charts
import ./comparison
import ./composer
import ./envelope
import ./finder
import ./findings
import ./keys
import ./placings { Flaw, Theme }
import ./report
import ./score

const default_seed = 1
const default_entries = 9

// Compresses a score into motifs and their shifts in time and pitch.
data Options { command: Command }

type Command =
  | demo(Demo)  // generate a fugue, compress it, and show how its motifs make it up
  | generate(Generate)  // print the score of a new fugue
  | pack(score: cli.FileOrDash, Pack)  // compress a score into a file, and show its motifs
  | unpack(file: cli.FileOrDash)  // print the score that a file holds
  | show(file: cli.FileOrDash, Show)  // show a file's motifs, and where they enter
  | find(file: cli.FileOrDash, Find)  // show where a theme enters in a file, even if it's varied

data Demo {
  seed: Int = default_seed,                        // the same seed gives the same fugue
  entries: composer.EntryCount = default_entries,  // how many times the subject enters
  out: cli.File?,                                  // also keep the packed score
  roll: Bool,                                      // also draw every note, marked with its motif
}

data Generate {
  seed: Int = default_seed,                        // the same seed gives the same fugue
  entries: composer.EntryCount = default_entries,  // how many times the subject enters
}

data Pack {
  out: cli.File,           // where to write the packed score
  theme: cli.FileOrDash?,  // a score with the notes of motif A, such as the subject
}

data Show {
  roll: Bool,  // also draw every note, marked with its motif
}

data Find {
  theme: cli.FileOrDash?,     // a score with the theme's notes
  motif: Text?,               // or the motif whose first entry is the theme
  differences: Differences?,  // how many notes may be changed or missing (default: a third)
} where (theme is none) != (motif is none), "give either --theme or --motif"

type Differences = Int where it >= 0, "can't be negative"

Options is cli.Cli { command as "COMMAND" }

Demo is cli.Cli {
  seed as "--seed N", entries as "--entries N", out as "-o --out FILE"
}

Generate is cli.Cli { seed as "--seed N", entries as "--entries N" }
Pack is cli.Cli { out as "-o --out FILE", theme as "--theme THEME" }
Show is cli.Cli

Find is cli.Cli {
  theme as "--theme SCORE", motif as "--motif NAME", differences as "--differences N"
}

data Refused { input: Text, reason: Text }
data Misused { reason: Text }
data WouldOverwriteScore {}
data WouldOverwriteOther { output: Text }
data GivenUp {}

// A file is only ever written whole, and only after a look at what it would replace.
claim never uses files except [files.read, io.save, rehearse_save]
claim before io.save(path, _, _) { last may_replace(path) returned true }

// That look comes after the search, during which a document may have appeared.
claim before io.save(path, _, _) {
  after archive.pack(_, _, _) returned _ { may_replace(path) returned true }
}

// No command saves anything but a packed score that has some notes.
claim before io.save(_, saved, _) {
  any archive.pack(notes, _, _) returned file { file == saved and notes.size > 0 }
}

fn main() -> u8 {
  options = cli.read<Options>("fugue") catch e { return cli.report(e) }
  run(options.command) catch e {
    return match e {
      Refused(refused) => complain(1, "{refused.input}: {refused.reason}")
      Misused(misused) => complain(2, misused.reason)
      WouldOverwriteScore(_) => complain(2, "the packed file would overwrite the score")
      WouldOverwriteOther(other) => {
        complain(2, "{other.output}: it isn't a packed score, so it wasn't replaced")
      }
      io.Error(error) => complain(2, error.unquoted())
    }
  }

  0
}

fn complain(exit_code: u8, message: Str) -> u8 {
  io.report(exit_code, "fugue: {system.unquoted_line(message)}")
}

fn run(command: Command) {
  // `unpack` prints the notes that were unpacked, and nothing else.
  claim if succeeds and command is :unpack(_) {
    any archive.unpack(_) returned unpacked {
      io.printed() == score.listing(score.in_order(unpacked.notes))
    }
  }

  match command {
    :demo(options) => demo(options)
    :generate(options) => print_score(composer.compose(options.seed, options.entries).notes())
    :pack(input, options) => pack(input, options.out.path(), options.theme)
    :unpack(input) => print_score(read_packed(input).notes)
    :show(input, options) => print(describe(read_packed(input), options.roll))
    :find(input, options) => find(input, options)
  }
}

fn demo(options: Demo) {
  fugue = composer.compose(options.seed, options.entries)
  unpacked = pack_and_read_back(fugue.notes(), options.out?.path())
  if options.out is some(out) and is_standard_output(out.path()) { return }

  plan = comparison.describe(fugue, Analysis.of(unpacked.cover))
  print("{fugue.title()}, from seed {options.seed}\n{describe(unpacked, options.roll)}\n{plan}")
}

fn pack(input: cli.FileOrDash, output: Path, theme_input: cli.FileOrDash?) {
  // What's saved is the packed form of the notes in the text that was read.
  claim before io.save(path, saved, _) {
    path == output and any archive.pack(notes, _, _) returned file {
      file == saved and any read_unless_same(_, _) returned text {
        every note: score.Note { notes.has(note) == score.lists(text, note) }
      }
    }
  }

  claim if succeeds { io.save returned _ }

  // A score with no mistakes is refused only for its size, and before any theme is read.
  claim if read_theme never called {
    every score.parse(_) returned notes { (fails Refused(_)) == not (1 <= notes.size <= 2_000_000) }
  }

  claim before read_theme(_) {
    theme_input is not none and any score.parse(_) returned notes { 1 <= notes.size <= 2_000_000 }
  }

  // A theme that was read is refused exactly when the score doesn't have it, note for note.
  claim after read_theme(_) returned theme { finder.exact_occurrence(_, theme) called }
  claim before finder.exact_occurrence(notes, _) {
    any read_unless_same(_, _) returned text {
      every note: score.Note { notes.has(note) == score.lists(text, note) }
    }
  }

  claim every finder.exact_occurrence(notes, theme) returned _ {
    (fails Refused(_)) == not finder.occurs_exactly(notes, theme)
  }

  // The first motif is chosen only by a theme, and is a copy of it in the score.
  claim before archive.pack(notes, _, chosen) {
    if theme_input is not none {
      not chosen.is_empty()
        and notes.has_all(chosen)
        and any read_theme(_) returned theme { finder.is_plain_copy(chosen, theme) }
    } else {
      chosen.is_empty()
    }
  }

  // A score or a theme that's refused leaves the output as it was, and nothing is printed.
  claim if fails Refused(_) or fails Misused(_) {
    io.save never called and rehearse_save never called and io.printed() == ""
  }

  claim if succeeds { read_theme never failed }

  if are_both_standard_input(input, theme_input) {
    fail Misused { reason: "the score and the theme can't both be standard input" }
  }

  text = read_unless_same(input, output)
  notes = score.parse(text) catch e { fail refusal(input, "{e}") }
  if size_problem(notes.size) is some(reason) { fail refusal(input, reason) }

  source = theme_input else return pack_and_describe(notes, output)
  theme = read_theme(source)

  // A varied entry won't do, since a motif's notes all have to be in the score.
  chosen = finder.exact_occurrence(notes, theme)
    else fail refusal(source, "the theme never enters, in its plain form with no differences")

  pack_and_describe(notes, output, chosen)
  mention_varied_entries(notes, theme, output)
}

fn pack_and_describe(notes: score.Score, output: Path, chosen: score.Score = Set()) {
  unpacked = pack_and_read_back(notes, output, chosen)
  if not is_standard_output(output) { print(describe(unpacked, with_roll: false)) }
}

// It says nothing if that would be written into the packed file.
fn mention_varied_entries(notes: score.Score, theme: Theme, output: Path) {
  entries = finder.entries(notes, theme, theme.default_differences())
  count = entries.count(entry => entry.placing.form is :plain and entry.is_varied())
  if count == 0 or io.is_same_file(output, "/dev/stderr") { return }

  left_out = count.with_noun("varied entry", "varied entries")
  io.print_error("fugue: motif A leaves out {left_out}, which `find` lists")
}

// Says why no score may have this many notes.
fn size_problem(note_count: Size) -> Text? {
  if note_count == 0 { return "it has no notes" }
  if note_count <= keys.max_score_notes { return none }
  "it has more than {keys.max_score_notes.with_commas()} notes"
}

fn find(input: cli.FileOrDash, options: Find) {
  claim never uses files except [files.read]

  // What's printed is the entries that were found in all of the file's notes.
  claim if succeeds {
    any archive.unpack(_) returned unpacked {
      any finder.entries(notes, theme, allowed) returned found {
        notes == unpacked.notes
          and allowed == (options.differences else theme.notes.size / 3)
          and io.printed() == findings.describe(theme, found)
      }
    }
  }

  claim if fails Refused(_) or fails Misused(_) { io.printed() == "" }

  if are_both_standard_input(input, options.theme) {
    fail Misused { reason: "the packed file and the theme can't both be standard input" }
  }

  unpacked = read_packed(input)
  theme = match (options.theme, options.motif) {
    (some(source), _) => read_theme(source)
    (_, some(name)) => theme_from_motif(input, unpacked, name)
    else => never
  }

  size = theme.notes.size
  allowed = options.differences else theme.default_differences()
  if allowed >= size.ceil_div(2) {
    fail Misused { reason: "--differences has to be less than half of the theme's {size} notes" }
  }

  print(findings.describe(theme, finder.entries(unpacked.notes, theme, allowed)))
}

fn read_theme(input: cli.FileOrDash) -> Theme {
  text = read(input)
  notes = score.parse(text) catch e { fail refusal(input, "{e}") }
  if size_problem(notes.size) is some(reason) {
    fail refusal(input, "{reason}, and {Flaw.wrong_size.message}")
  }

  Theme.of(notes.keys()) catch flaw { fail refusal(input, flaw.message) }
}

fn theme_from_motif(input: cli.FileOrDash, unpacked: archive.Unpacked, name: Str) -> Theme {
  found = Analysis.of(unpacked.cover)
  motif = found.motifs.first_where(each => each.name == name)
    else fail Misused { reason: "{input_name(input)}: it has no motif {name}" }

  Theme.of(motif.entries[0].notes) catch flaw {
    fail refusal(input, "motif {name}: {flaw.message}")
  }
}

fn are_both_standard_input(input: cli.FileOrDash, theme_input: cli.FileOrDash?) -> Bool {
  input.path() is none and theme_input is some(source) and source.path() is none
}

// If it is, an analysis would be printed into the packed file.
fn is_standard_output(output: Path) -> Bool { io.is_same_file(output, "/dev/stdout") }

// Standard input can be the output too, as in `pack - --out tune < tune`.
fn read_unless_same(input: cli.FileOrDash, output: Path) -> List<u8> {
  if input.path() is some(path) {
    if io.is_same_file(path, output) { fail WouldOverwriteScore {} }
    return read(input)
  }

  file = io.open_stdin() else return read(input)
  if io.stat(output) is some(stat) and stat.is_same_file(file.stat()) {
    fail WouldOverwriteScore {}
  }

  file.read_all()
}

// The analysis is made from the packed bytes, so it shows what the file really holds.
fn pack_and_read_back(
  notes: score.Score,
  output: Path?,
  chosen: score.Score = Set(),
) -> archive.Unpacked {
  // No search begins for an output that would be refused.
  claim before archive.pack(_, _, _) {
    if output is some(path) {
      may_replace(path) returned true and rehearse_save(path) returned _
    }
  }

  if output is some(path) {
    check_replaceable(path)
    rehearse_save(path)
  }

  file = archive.pack(notes, cores.count(), chosen)
  if output is some(path) { save(path, file) }
  archive.unpack(file) catch _ { never }
}

fn save(output: Path, file: [u8]) {
  check_replaceable(output)
  io.save(output, file)
}

// Fails as a save would, if the output is a folder or can't be created. The limits allow no look at
// the folder that it's in, so this begins a save and gives it up.
fn rehearse_save(output: Path) {
  claim never uses files except [files.read, io.save_with]
  claim before io.save_with(path, _, _) {
    last io.stat(path) returned stat and (stat is none or stat?.kind == :folder)
  }

  if io.stat(output) is some(stat) and stat.kind is not :folder { return }

  // To `save_with`, but not to `save`, a path in /dev is invalid too.
  has_no_name = output.name() is none or output.display().ends_with("/")
  io.save_with(output, _ => fail GivenUp {}) catch e {
    if e is io.Error(error) and (error.reason is not :invalid or has_no_name) {
      fail io.error(output, error.reason)
    }
  }
}

fn check_replaceable(output: Path) {
  if not may_replace(output) { fail WouldOverwriteOther { output: output.display() } }
}

// Anything but a whole packed file may be someone's score, even the one that's being piped in.
fn may_replace(output: Path) -> Bool {
  claim never uses files except [files.read]
  claim if succeeds { io.stat(output) called }

  // A file that has anything in it may be replaced exactly when it's a whole packed file.
  claim every io.stat(_) returned stat {
    every contents: List<u8> {
      if succeeds
          and stat is some(found)
          and found.kind is :file
          and found.size > 0
          and io.holds(output.display(), contents) {
        result == envelope.is_whole(contents)
      }
    }
  }

  stat = io.stat(output) else return true
  if stat.kind is not :file or stat.size == 0 { return true }

  // The header is enough to rule out a large document, without reading it all.
  file = io.open(output)
  header = file.read_exact(0, envelope.header_size) else return false
  if envelope.promised_size(header) != file.size() { return false }

  _ = envelope.open(file.read_all()) catch envelope.Refusal(_) { return false }
  true
}

fn describe(unpacked: archive.Unpacked, with_roll: Bool) -> Text {
  found = Analysis.of(unpacked.cover)
  var text = report.summary(unpacked) + report.motifs(found)
  if not unpacked.notes.is_empty() { text.add("\n{charts.timeline(charts.timeline_rows(found))}") }
  if with_roll { text.add(charts.piano_roll(found)) }
  text
}

fn read_packed(input: cli.FileOrDash) -> archive.Unpacked {
  file = read(input)
  archive.unpack(file) catch e { fail refusal(input, "{e}") }
}

fn read(input: cli.FileOrDash) -> List<u8> { io.reader_or_stdin(input.path()).read_all() }

fn refusal(input: cli.FileOrDash, reason: Str) -> Refused {
  Refused { input: input_name(input), reason }
}

fn input_name(input: cli.FileOrDash) -> Str {
  if input.path() is none { "standard input" } else { input.text() }
}

fn print_score(notes: score.Score) { print(score.to_text(notes)) }

fn print(text: Str) { io.with_stdout(add => add(text)) }
