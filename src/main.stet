// The command line, and the only code that reads files or prints.
import cli
import io
import system
import time { Date }
import tzdata
import zone { Zone }
import ./causes
import ./history_file
import ./input { File, Problem }
import ./listings
import ./major_days { Multiple, Threshold }
import ./report
import ./study { Choices, Study }
import ./warning { Warning }

// Calculates SAIFI, SAIDI and CAIDI from a network's feeders and a log of faults and switching.
data Options {
  command: Command,
  log: Files,                // CSV of time,action,name, and optionally cause
  shortest: Shortest,        // the shortest outage that counts, such as 5m or 90s
  from: Date?,               // the period's first day, by default the log's
  to: Date?,                 // the period's last day, by default the log's
  zone: Text?,               // the local time zone, such as America/Chicago
  by_cause: Bool,            // show the causes, in report and outages
  exclude: List<CauseName>,  // leave out the outages with this cause
}
  where not (from is some(first) and to is some(last) and first > last), "--from is after --to",
    not (by_cause and command is :daily(_)), "daily doesn't take --by-cause"

Options is cli.Cli {
  command as "COMMAND",
  log as "--log FILE",
  from as "--from DATE",
  to as "--to DATE",
  zone as "--zone NAME",
  exclude as "--exclude CAUSE"
}

type Command =
  | report(network: Files, ReportOptions)  // print the indices, with and without major event days
  | daily(network: Files)                  // list each day's SAIDI, as CSV that --history reads
  | outages(network: Files)                // list each section's outages that count, as CSV

data ReportOptions {
  history: Files,      // CSV of date,saidi for past days
  multiple: Multiple,  // standard deviations to add to the mean, such as 2.5
}

ReportOptions is cli.Cli { history as "--history FILE" }

type Files = List<cli.File> where it.size > 0
type Shortest = Duration where it >= 0s, "can't be negative"
type CauseName = Text where not causes.name_of(it).is_empty(), "can't be blank"

fn read_file(file: cli.File) -> File { File { name: file.text(), text: io.read_text(file.path()) } }

fn find_zone(name: Str) -> Zone {
  found = tzdata.load(name)
    else fail cli.invalid("reliability", "--zone needs a name such as America/Chicago")
  found.named(name)
}

fn warn(warnings: [Warning]) {
  for warning in warnings {
    Log.line("reliability: warning: {system.unquoted_line(warning.text())}")
  }
}

fn load_study(options: Options, network: [cli.File]) -> Study {
  choices = Choices {
    shortest: options.shortest,
    from: options.from,
    to: options.to,
    local_zone: options.zone.map(name => find_zone(name)),
    is_by_cause: options.by_cause,
    excluded: options.exclude.map(name => Text(name)),
  }

  Study(network.map(read_file), options.log.map(read_file), choices, warn)
}

fn run(options: Options) -> Text {
  match options.command {
    :report(network, given) => {
      study = load_study(options, network)
      history = history_file.read(given.history.map(read_file), warn)
      report.text(study, Threshold(history, study.period.first, given.multiple))
    }
    :daily(network) => listings.daily(load_study(options, network))
    :outages(network) => listings.outages(load_study(options, network))
  }
}

fn main() -> u8 {
  output = run(cli.read<Options>("reliability")) catch failure {
    return match failure {
      Problem(problem) => io.report(1, "reliability: {system.unquoted_line(problem.message)}")
      cli.Error(e) => cli.report(e)
      io.Error(e) => io.report(2, "reliability: {e}")
    }
  }

  io.with_stdout(add => add(output)) catch e {
    return io.report(3, "reliability: the output is incomplete: {e}")
  }

  0
}
