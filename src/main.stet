// The batteries command: reads the arguments and the files, and prints a report.
import cli
import io
import system
import ./events { Log, Rows }
import ./fleet { Fleet }
import ./input { Refusal }
import ./memory { News }
import ./network
import ./plan { Request }
import ./report
import ./units { WattHours, Watts }

// Learns how long each tower's batteries last from ordinary power cuts.
data Options {
  memory: cli.File?,  // the file that's kept between runs (default: batteries.memory)
  command: Command,
}

type Command =
  | learn(logs: List<cli.File>, Learn)  // read new events, and update each bank's limits
  | banks                               // show each bank's limits
  | plan(Planning)                      // replay recent cuts, and place banks and chargers

data Learn {
  sites: cli.File?,        // the full list of sites, in place of the remembered one
  banks: cli.File?,        // the full list of banks, in place of the remembered one
  forget: List<cli.File>,  // a log of wrong rows, to take out before the new ones go in
}

data Planning {
  new: Size = 0,        // how many new banks there are
  size: WattHours = 0,  // each new bank's usable capacity
  chargers: Size = 0,   // how many new chargers there are
  watts: Int = 0,       // each new charger's power, from 1 to a million
  days: Size = 30,      // how many days of cuts to replay
  why: Bool,            // say which sites and causes are behind the minutes that are still lost
}
  where new == 0 or size > 0, "--new needs a --size",
    days > 0, "--days has to be at least 1",
    chargers == 0 or 1 <= watts <= 1_000_000, "--chargers needs --watts, from 1 to a million"

Options is cli.Cli { command as "COMMAND" }
Learn is cli.Cli

Planning is cli.Cli {
  new as "--new COUNT", size as "--size WH", chargers as "--chargers COUNT", watts as "--watts W"
}

// How far a site's clock may be ahead of this computer's.
const clock_slack = 24h

fn read_file<T: Owned>(file: cli.File, parse: fn(Str) -> T fails Refusal) -> T {
  text = io.read_text(file.path())
  parse(text) catch e { fail Refusal { reason: "{file}: {e.reason}" } }
}

fn read_logs(files: [cli.File]) -> Log {
  latest = (Clock.now() + clock_slack).seconds()
  var rows = Rows.new()
  for file in files { read_file(file, text => rows.read(text, latest)) }
  rows.into_log()
}

fn read_news(logs: [cli.File], options: Learn) -> News {
  var news = News { added: read_logs(logs), forgotten: read_logs(options.forget) }
  if options.sites is some(file) { news.sites = read_file(file, text => network.parse(text)) }
  if options.banks is some(file) {
    news.banks = read_file(file, text => fleet.parse_ratings(text))
  }

  news
}

fn plan_report(known: Fleet, options: Planning) -> Text {
  request = Request {
    new_banks: options.new,
    new_capacity: units.joules(options.size),
    days: options.days,
    new_chargers: options.chargers,
    charger_watts: if options.chargers > 0 { Watts(options.watts) } else { 0 },
  }

  report.planned(known, request, plan.make(known, request), says_why: options.why)
}

fn run(options: Options) -> Text {
  path: Path = options.memory?.path() else "batteries.memory"
  match options.command {
    :learn(logs, learn) => report.learned(memory.learn(path, read_news(logs, learn)))
    :banks => report.banks(memory.load(path))
    :plan(planning) => plan_report(memory.load(path), planning)
  }
}

fn main() -> u8 {
  options = cli.read<Options>("batteries") catch e { return cli.report(e) }
  output = run(options) catch e {
    return match e {
      Refusal(refusal) => io.report(1, "batteries: {system.unquoted_line(refusal.reason)}")
      io.Error(error) => io.report(2, "batteries: {error}")
    }
  }

  io.with_stdout(add => add(output)) catch e {
    return io.report(3, "batteries: the output is incomplete: {e}")
  }

  0
}
