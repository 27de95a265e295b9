// The command line. Only this file reads or writes anything.

import cli
import io
import system
import ./composer
import ./score

// Compresses a score into motifs and their shifts in time and pitch.
data Options { command: Command }

type Command =
  | generate(Generate)  // write the score of a new fugue

data Generate {
  seed: Int = 1,                     // the same seed gives the same fugue
  entries: composer.EntryCount = 9,  // how many times the subject enters
}

Options is cli.Cli { command as "COMMAND" }
Generate is cli.Cli { seed as "--seed N", entries as "--entries N" }

fn main() -> u8 {
  options = cli.read<Options>("fugue") catch e { return cli.report(e) }
  run(options.command) catch e {
    return io.report(2, "fugue: {system.unquoted_line(e.unquoted())}")
  }

  0
}

fn run(command: Command) {
  match command {
    :generate(options) => generate(options)
  }
}

fn generate(options: Generate) {
  fugue = composer.compose(options.seed, options.entries)
  io.write_stdout(score.to_text(fugue.notes()))
}
