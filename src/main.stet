// daily-milk totals LOG --zone NAME
import cli
import io
import system
import tzdata
import ./ledger
import ./visits
import ./yields

// Spreads each milking over the hours that produced it.
data Options {
  command: Command,
  zone: Text,  // the barn's time zone, such as Europe/Amsterdam
}

type Command =
  | totals(log: cli.FileOrDash)  // print each cow's spread totals and unassigned milk as CSV

Options is cli.Cli { command as "COMMAND", zone as "--zone NAME" }

type Failure { exit_code: u8, message: Text }

const bad_log: u8 = 1
const cannot_start: u8 = 2
const lost_output: u8 = 3

fn read_log(log: cli.FileOrDash) -> Text {
  bytes = io.reader_or_stdin(log.path()).read_all() catch e {
    fail Failure { exit_code: cannot_start, message: "{e}" }
  }

  bytes.into_text() else fail Failure { exit_code: bad_log, message: "the log isn't UTF-8 text" }
}

fn run(options: Options) {
  barn_zone = tzdata.load(options.zone) else fail Failure {
    exit_code: cannot_start,
    message: "there's no time zone named {options.zone}",
  }

  :totals(file) = options.command
  text = read_log(file)
  herd = yields.of_herd(visits.parse(text), barn_zone) catch e {
    fail Failure { exit_code: bad_log, message: "{e}" }
  }

  io.with_stdout(add => add(ledger.to_csv(herd))) catch e {
    fail Failure { exit_code: lost_output, message: "the output is incomplete: {e}" }
  }
}

fn main() -> u8 {
  options = cli.read<Options>("daily-milk") catch e { return cli.report(e) }
  run(options) catch failure {
    return io.report(failure.exit_code, "daily-milk: {system.unquoted_line(failure.message)}")
  }

  0
}
