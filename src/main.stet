// daily-milk compare LOG --zone NAME [--max-gap DURATION] [--away FILE]...
// daily-milk totals LOG --zone NAME [--max-gap DURATION] [--away FILE]...
// daily-milk morning LOG --zone NAME [--max-gap DURATION] [--away FILE]... [--at TIME]
//   [--overdue DURATION] [--fallback]
import cli
import io
import system
import tzdata
import zone { Zone }
import ./away { Departure, TimeAway }
import ./comparison { Comparison }
import ./comparison_report
import ./given_time { GivenTime }
import ./ledger
import ./morning { Morning }
import ./morning_report
import ./visits { RepeatedVisit, Visit }
import ./yields { Barn, CowYield }

// Spreads each milking over the hours that produced it.
data Options {
  command: Command,
  zone: Text,  // the barn's time zone, such as Europe/Amsterdam
  max_gap: Gap?,  // the longest interval to spread, such as 72h, if not 365d
  away: List<cli.FileOrDash>,  // a CSV of dry and sold cows, with the columns cow and left_on
  at: GivenTime?,  // for morning: the list's time, if not the log's latest
  overdue: Gap?,  // for morning: the longest wait that isn't overdue, if not 12h
  fallback: Bool,  // for morning: use midnight totals on covered days that weren't judged
}
  where command is :morning(_) or at is none, "--at is only for morning",
    command is :morning(_) or overdue is none, "--overdue is only for morning",
    command is :morning(_) or not fallback, "--fallback is only for morning"

// No cow makes one milking over years, and spreading one takes time and memory for each of its
// days.
const default_max_gap = 365 * 24h

const default_overdue = 12h

type Gap = Duration where it > 0s, "must be longer than 0s"

type Command =
  | compare(log: cli.FileOrDash)  // list the warnings that appear or vanish with spread totals
  | totals(log: cli.FileOrDash)   // print each cow's spread totals and unassigned milk as CSV
  | morning(log: cli.FileOrDash)  // list the cows to look at now

fn Command.log(self) -> read cli.FileOrDash {
  match self {
    :compare(file) | :totals(file) | :morning(file) => file
  }
}

Options is cli.Cli {
  command as "COMMAND",
  zone as "--zone NAME",
  max_gap as "--max-gap DURATION",
  away as "--away FILE",
  at as "--at TIME",
  overdue as "--overdue DURATION"
}

type Failure { exit_code: u8, message: Text }

const bad_log: u8 = 1
const cannot_start: u8 = 2
const lost_output: u8 = 3
const old_module_failed: u8 = 4

fn invalid_log(problem: Str) -> Failure { Failure { exit_code: bad_log, message: problem } }

fn module_failure(problem: Str) -> Failure {
  Failure { exit_code: old_module_failed, message: "the old module failed: {problem}" }
}

fn read_file(file: cli.FileOrDash) -> List<u8> {
  io.reader_or_stdin(file.path()).read_all() catch e {
    fail Failure { exit_code: cannot_start, message: "{e}" }
  }
}

fn read_log(file: cli.FileOrDash) -> List<Visit> {
  text = read_file(file).into_text() else fail invalid_log("the log isn't UTF-8 text")
  visits.parse(text) catch e { fail invalid_log("{e}") }
}

fn read_departures(file: cli.FileOrDash) -> List<Departure> {
  text = read_file(file).into_text() else fail invalid_log("{file.text()}: it isn't UTF-8 text")
  away.parse(text) catch e { fail invalid_log("{file.text()}: {e}") }
}

fn read_time_away(files: [cli.FileOrDash]) -> TimeAway {
  var departures = List<Departure>()
  for file in files { departures += read_departures(file) }

  TimeAway.of(departures)
}

fn check_stdin_is_read_once(options: Options) {
  dashes = options.away.count(file => file.file() is none)
  if dashes > 0 and options.command.log().file() is none {
    fail Failure {
      exit_code: cannot_start,
      message: "the log and --away can't both be standard input",
    }
  }

  if dashes > 1 {
    fail Failure { exit_code: cannot_start, message: "only one --away file can be standard input" }
  }
}

data Inputs { log: List<Visit>, barn: Barn }

fn read_inputs(options: Options) -> Inputs {
  // The log is the whole of what was read.
  claim if succeeds {
    any visits.parse(_) returned whole_log { result.log == whole_log }
  }

  // The zone is the one that was given, and the limit is the one that was given or its default.
  claim if succeeds {
    result.barn.max_gap == (options.max_gap else (365 * 24h))
      and any tzdata.load(name) returned loaded {
        name == options.zone and loaded is some(named) and identical(result.barn.zone, named)
      }
  }

  // Every --away file is read, and the time away has all of their departures and no others.
  claim if succeeds {
    (every file in options.away { read_departures(file) returned _ })
      and away.parse.calls.size == options.away.size
      and every each: Departure {
        result.barn.time_away.departures.has(each)
          == any away.parse(_) returned listed { listed.has(each) }
      }
  }

  barn_zone = tzdata.load(options.zone) else fail Failure {
    exit_code: cannot_start,
    message: "there's no time zone named {options.zone}",
  }

  check_stdin_is_read_once(options)
  log = read_log(options.command.log())
  time_away = read_time_away(options.away)
  max_gap = options.max_gap else default_max_gap
  Inputs { log, barn: Barn { zone: barn_zone, max_gap, time_away } }
}

fn herd_of(log: [Visit], barn: Barn) -> List<CowYield> {
  yields.of_herd(log, barn) catch e { fail invalid_log("{e}") }
}

fn compare(log: [Visit], herd: [CowYield], barn_zone: Zone, has_away_file: Bool) -> Text {
  proved require herd.all_distinct(cow => cow.name)

  comparison = Comparison.of(log, herd, barn_zone) catch e { fail module_failure("{e}") }

  comparison_report.text(comparison, log, ledger.rows(herd), has_away_file)
}

spec fn is_list_time(at: Moment, options: Options, log: [Visit]) -> Bool {
  if options.at is some(given) { return at == given.moment }
  log.any(visit => visit.ended_at == at) and log.all(visit => visit.ended_at <= at)
}

fn list_time(options: Options, log: [Visit]) -> Moment {
  claim fails == (options.at is none and log.is_empty())
  claim if succeeds { is_list_time(result, options, log) }

  options.at?.moment else log.map(visit => visit.ended_at).max() else fail Failure {
    exit_code: cannot_start,
    message: "the log has no visits, so --at is needed",
  }
}

fn list_cows(settings: Morning, log: [Visit]) -> Text {
  entries = settings.list(log) catch e {
    fail if e is RepeatedVisit(_) { invalid_log("{e}") } else { module_failure("{e}") }
  }

  morning_report.text(settings, entries)
}

fn run(options: Options) {
  // Every command goes by the log and the barn that were read for these options.
  claim before read_inputs(given) { identical(given, options) }
  claim before yields.of_herd(log, barn) {
    any read_inputs(_) returned inputs { log == inputs.log and identical(barn, inputs.barn) }
  }

  // The morning list also goes by its own options, as they were given.
  claim before Morning.list(settings, log) {
    settings.overdue == (options.overdue else 12h)
      and settings.fallback == options.fallback
      and is_list_time(settings.at, options, log)
      and any read_inputs(_) returned inputs {
        log == inputs.log and identical(settings.barn, inputs.barn)
      }
  }

  // Both sides of a comparison are of that log, in that zone.
  claim before Comparison.of(compared, compared_herd, compared_zone) {
    any yields.of_herd(log, barn) returned whole_herd {
      compared == log
        and identical(compared_zone, barn.zone)
        and identical(compared_herd, whole_herd)
    }
  }

  // The account of the milk is for all of that herd.
  claim before ledger.rows(listed) {
    any yields.of_herd(_, _) returned whole_herd { identical(listed, whole_herd) }
  }

  Inputs { log, barn } = read_inputs(options)
  output = match options.command {
    :compare(_) => {
      herd = herd_of(log, barn)
      compare(log, herd, barn.zone, has_away_file: not options.away.is_empty())
    }
    :totals(_) => ledger.to_csv(herd_of(log, barn))
    :morning(_) => {
      settings = Morning {
        at: list_time(options, log),
        overdue: options.overdue else default_overdue,
        fallback: options.fallback,
        barn,
      }

      list_cows(settings, log)
    }
  }

  io.with_stdout(add => add(output)) catch e {
    fail Failure { exit_code: lost_output, message: "the output is incomplete: {e}" }
  }
}

fn main() -> u8 {
  options = cli.read<Options>("daily-milk") catch e { return cli.report(e) }
  run(options) catch failure {
    return io.report(failure.exit_code, "daily-milk: {system.unquoted_line(failure.message)}")
  }

  0
}
