// The command line, and all of the reading and writing.
import cli
import io
import system
import ./input { Refusal }
import ./rules

// Tracks each model's regional content through the year.
data Options { command: Command }

type Command =
  | rules(file: cli.File)  // check a year's rules

Options is cli.Cli { command as "COMMAND" }

// Carries out the command, and returns what to print.
fn run(options: Options) -> Text {
  match options.command {
    :rules(file) => {
      year_rules = rules.parse(file.text(), io.read_text(file.path()))
      "The rules for {year_rules.year} are valid.\n"
    }
  }
}

fn complain(exit_code: u8, message: Str) -> u8 {
  io.report(exit_code, "regional: {system.unquoted_line(message)}")
}

fn main() -> u8 {
  options = cli.read<Options>("regional") catch e { return cli.report(e) }
  output = run(options) catch e {
    return match e {
      Refusal(refused) => complain(1, refused.message)
      io.Error(failed) => complain(1, "{failed.unquoted()}")
    }
  }

  io.with_stdout(print => print(output)) catch e {
    return complain(3, "the command was carried out, but its output was lost: {e}")
  }

  0
}
