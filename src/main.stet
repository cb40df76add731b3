// daily-milk compare LOG --zone NAME [--max-gap DURATION]
// daily-milk totals LOG --zone NAME [--max-gap DURATION]
import cli
import io
import system
import tzdata
import zone { Zone }
import ./comparison { Comparison }
import ./ledger
import ./report
import ./visits { Visit }
import ./yields { CowYield }

// Spreads each milking over the hours that produced it.
data Options {
  command: Command,
  zone: Text,     // the barn's time zone, such as Europe/Amsterdam
  max_gap: Gap?,  // don't spread milk over a longer interval than this, such as 72h
}

type Gap = Duration where it > 0s, "must be longer than 0s"

type Command =
  | compare(log: cli.FileOrDash)  // list the warnings that appear or vanish with spread totals
  | totals(log: cli.FileOrDash)   // print each cow's spread totals and unassigned milk as CSV

Options is cli.Cli {
  command as "COMMAND", zone as "--zone NAME", max_gap as "--max-gap DURATION"
}

type Failure { exit_code: u8, message: Text }

const bad_log: u8 = 1
const cannot_start: u8 = 2
const lost_output: u8 = 3
const old_module_failed: u8 = 4

fn invalid_log(problem: Str) -> Failure { Failure { exit_code: bad_log, message: problem } }

fn read_log(file: cli.FileOrDash) -> List<Visit> {
  bytes = io.reader_or_stdin(file.path()).read_all() catch e {
    fail Failure { exit_code: cannot_start, message: "{e}" }
  }

  text = bytes.into_text() else fail invalid_log("the log isn't UTF-8 text")
  visits.parse(text) catch e { fail invalid_log("{e}") }
}

fn compare(log: [Visit], herd: [CowYield], barn_zone: Zone) -> Text {
  proved require herd.all_distinct(cow => cow.name)

  comparison = Comparison.of(log, herd, barn_zone) catch e {
    fail Failure { exit_code: old_module_failed, message: "the old module failed: {e}" }
  }

  report.text(comparison, log, ledger.rows(herd))
}

fn run(options: Options) {
  // The herd's yields come from the log that was read, with the zone and the limit that were given.
  claim before yields.of_herd(given, in_zone, max_gap) {
    max_gap == options.max_gap
      and (any visits.parse(_) returned whole_log { given == whole_log })
      and any tzdata.load(name) returned loaded {
        name == options.zone and loaded is some(named) and identical(in_zone, named)
      }
  }

  // Both sides of a comparison are of that log, in that zone.
  claim before Comparison.of(compared, compared_herd, compared_zone) {
    any yields.of_herd(given, in_zone, _) returned whole_herd {
      compared == given
        and identical(compared_zone, in_zone)
        and identical(compared_herd, whole_herd)
    }
  }

  // The account of the milk is for all of that herd.
  claim before ledger.rows(listed) {
    any yields.of_herd(_, _, _) returned whole_herd { identical(listed, whole_herd) }
  }

  barn_zone = tzdata.load(options.zone) else fail Failure {
    exit_code: cannot_start,
    message: "there's no time zone named {options.zone}",
  }

  log = read_log(match options.command {
    :compare(file) | :totals(file) => file
  })

  herd = yields.of_herd(log, barn_zone, options.max_gap) catch e { fail invalid_log("{e}") }
  output = match options.command {
    :compare(_) => compare(log, herd, barn_zone)
    :totals(_) => ledger.to_csv(herd)
  }

  io.with_stdout(add => add(output)) catch e {
    fail Failure { exit_code: lost_output, message: "the output is incomplete: {e}" }
  }
}

fn main() -> u8 {
  options = cli.read<Options>("daily-milk") catch e { return cli.report(e) }
  run(options) catch failure {
    return io.report(failure.exit_code, "daily-milk: {system.unquoted_line(failure.message)}")
  }

  0
}
