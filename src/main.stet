// The command line. Only this module reads or writes anything. Its parts in commands/ have the two
// longer commands, and the rules on `--out`.
//
// It exits with 1 if it refuses what a file holds, and with 2 for a wrong command line, or a file
// that can't be read or written.

part commands/find, commands/out, commands/pack

import cli
import cores
import io
import system
import ./analysis { Analysis }
import ./archive
import ./charts
import ./comparison
import ./composer
import ./envelope
import ./finder
import ./findings
import ./keys
import ./placings { Flaw, Theme }
import ./report
import ./score
import ./search { Chosen }

const default_seed = 1
const default_entries = 9

// Compresses a score into motifs and their shifts in time and pitch.
data Options { command: Command }

type Command =
  | demo(Demo)  // generate a fugue, compress it, and show how its motifs make it up
  | generate(Generate)  // print the score of a new fugue
  | pack(score: cli.FileOrDash, Pack)  // compress a score into a file, and show its motifs
  | unpack(file: cli.FileOrDash)  // print the score that a file holds
  | show(file: cli.FileOrDash, Show)  // show a file's motifs, and where they enter
  | find(file: cli.FileOrDash, Find)  // show where a theme enters in a file, even if it's varied

data Demo {
  seed: Int = default_seed,                        // the same seed gives the same fugue
  entries: composer.EntryCount = default_entries,  // how many times the subject enters
  out: cli.File?,                                  // also keep the packed score
  roll: Bool,                                      // also draw every note, marked with its motif
}

data Generate {
  seed: Int = default_seed,                        // the same seed gives the same fugue
  entries: composer.EntryCount = default_entries,  // how many times the subject enters
}

data Pack {
  out: cli.File,           // where to write the packed score
  theme: cli.FileOrDash?,  // a score with the notes of motif A, such as the subject
}

data Show {
  roll: Bool,  // also draw every note, marked with its motif
}

data Find {
  theme: cli.FileOrDash?,     // a score with the theme's notes
  motif: Text?,               // or the motif whose first entry is the theme
  differences: Differences?,  // how many notes may be changed or missing (default: a third)
} where (theme is none) != (motif is none), "give either --theme or --motif"

type Differences = Int where it >= 0, "can't be negative"

Options is cli.Cli { command as "COMMAND" }

Demo is cli.Cli {
  seed as "--seed N", entries as "--entries N", out as "-o --out FILE"
}

Generate is cli.Cli { seed as "--seed N", entries as "--entries N" }
Pack is cli.Cli { out as "-o --out FILE", theme as "--theme THEME" }
Show is cli.Cli

Find is cli.Cli {
  theme as "--theme SCORE", motif as "--motif NAME", differences as "--differences N"
}

data Refused { input: Text, reason: Text }
data Misused { reason: Text }
data WouldOverwriteScore {}
data WouldOverwriteOther { output: Text }

// A file is only ever written whole, and only after a look at what it would replace.
claim never uses files except [files.read, io.save, rehearse_save]
claim never uses io.save except [check_pack_and_save]
claim before io.save(path, _, _) { last may_replace(path) returned true }

// That look comes after the search, during which a document may have appeared.
claim before io.save(path, _, _) {
  after archive.pack(_, _, _) returned _ { may_replace(path) returned true }
}

// No command saves anything but a packed score that has some notes.
claim before io.save(_, saved, _) {
  any archive.pack(notes, _, _) returned file { file == saved and notes.size > 0 }
}

fn main() -> u8 {
  options = cli.read<Options>("fugue") catch e { return cli.report(e) }
  run(options.command) catch e {
    return match e {
      Refused(refused) => complain(1, "{refused.input}: {refused.reason}")
      Misused(misused) => complain(2, misused.reason)
      WouldOverwriteScore(_) => complain(2, "the packed file would overwrite the score")
      WouldOverwriteOther(other) => {
        complain(2, "{other.output}: it isn't a packed score, so it wasn't replaced")
      }
      io.Error(error) => complain(2, error.unquoted())
    }
  }

  0
}

fn complain(exit_code: u8, message: Str) -> u8 {
  io.report(exit_code, "fugue: {system.unquoted_line(message)}")
}

fn run(command: Command) {
  // `unpack` prints the notes that were unpacked, and nothing else.
  claim if succeeds and command is :unpack(_) {
    any archive.unpack(_) returned unpacked {
      io.printed() == score.listing(score.in_order(unpacked.notes))
    }
  }

  match command {
    :demo(options) => demo(options)
    :generate(options) => print_score(composer.compose(options.seed, options.entries).notes())
    :pack(input, options) => pack(input, options.out.path(), options.theme)
    :unpack(input) => print_score(read_packed(input).notes)
    :show(input, options) => print(describe(read_packed(input), options.roll))
    :find(input, options) => find(input, options)
  }
}

fn demo(options: Demo) {
  fugue = composer.compose(options.seed, options.entries)
  file = match options.out {
    some(out) => check_pack_and_save(fugue.notes(), out.path())
    none => archive.pack(fugue.notes(), cores.count())
  }

  if options.out is some(out) and is_standard_output(out.path()) { return }

  unpacked = read_back(file)
  plan = comparison.describe(fugue, Analysis.of(unpacked.cover))
  print("{fugue.title()}, from seed {options.seed}\n{describe(unpacked, options.roll)}\n{plan}")
}

// ## Reading the inputs

fn read_packed(input: cli.FileOrDash) -> archive.Unpacked {
  file = read(input)
  archive.unpack(file) catch e { fail refusal(input, "{e}") }
}

fn read_theme(input: cli.FileOrDash) -> Theme {
  notes = parse_score(input, read(input), size_advice: ", and {Flaw.wrong_size.message}")
  Theme.of(notes.keys()) catch flaw { fail refusal(input, flaw.message) }
}

// `size_advice` is added to the message if there are no notes, or too many.
fn parse_score(input: cli.FileOrDash, text: [u8], size_advice: Str = "") -> score.Score {
  notes = score.parse(text) catch e { fail refusal(input, "{e}") }
  if size_problem(notes.size) is some(reason) { fail refusal(input, "{reason}{size_advice}") }
  notes
}

// Says why no score may have this many notes.
fn size_problem(note_count: Size) -> Text? {
  if note_count == 0 { return "it has no notes" }
  if note_count <= keys.max_score_notes { return none }
  "it has more than {keys.max_score_notes.with_commas()} notes"
}

fn read(input: cli.FileOrDash) -> List<u8> { io.reader_or_stdin(input.path()).read_all() }

fn are_both_standard_input(input: cli.FileOrDash, theme_input: cli.FileOrDash?) -> Bool {
  input.path() is none and theme_input is some(source) and source.path() is none
}

fn refusal(input: cli.FileOrDash, reason: Str) -> Refused {
  Refused { input: input_name(input), reason }
}

fn input_name(input: cli.FileOrDash) -> Str {
  if input.path() is none { "standard input" } else { input.text() }
}

// ## Printing

// An analysis is made from the bytes that were just packed, so it shows what the file really holds.
fn read_back(file: [u8]) -> archive.Unpacked {
  archive.unpack(file) catch _ { never }
}

fn describe(unpacked: archive.Unpacked, with_roll: Bool) -> Text {
  found = Analysis.of(unpacked.cover)
  var text = report.summary(unpacked) + report.motifs(found)
  if not unpacked.notes.is_empty() { text.add("\n{charts.timeline(charts.timeline_rows(found))}") }
  if with_roll { text.add(charts.piano_roll(found)) }
  text
}

fn print_score(notes: score.Score) { print(score.to_text(notes)) }

fn print(text: Str) { io.with_stdout(add => add(text)) }
