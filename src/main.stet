// The command, which reads the files, has the other modules make the chart, and writes it.
import cli
import io
import system
import time { Date }
import ./archive { Archive, CantIgnore, NoPollYet }
import ./changes { Baseline, Changes }
import ./chart { Chart }
import ./colors { Color }
import ./events { Event }
import ./figures
import ./report { Report }
import ./shares { Limit }
import ./sheet { Mistake }
import ./standings { Precision }
import ./timeline { Period, Timeline }
import ./trend { Estimates }
import ./warnings
import ./weights { Window }
import ./windows { Smoothing }

// Draws opinion polls and their running average as an SVG chart.
data Options {
  polls: cli.FileOrDash,  // CSV of pollster, start, end, sample, method and a column for each party
  out: cli.File?,  // where to save the chart, instead of printing it
  events: cli.File?,  // CSV of date and label, for news to mark
  max_share: Limit = 40,  // the most of the weight that one pollster may have
  window: Window?,  // how long a poll is recent, chosen for each day if left out
  title: Text = "Opinion poll trend",  // the chart's heading
  colors: List<Text>,  // a party's color, as in Labour=#e4003b
  ignored: List<Text>,  // a column that isn't a party's
  as_of: Text?,  // give the race as it stood on this date, such as 2026-03-01
  from: Text?,  // start the plot on this date, though earlier polls still count
  since: Text?,  // say what has changed since the figures as they stood on this date
  table: Bool,  // give the latest figures as CSV, instead of the chart
  whole: Bool,  // give the latest figures, the headline and the changes in whole numbers
}

Options is cli.Cli {
  polls as "POLLS"
  out as "-o --out FILE"
  events as "--events FILE"
  max_share as "--max-share PERCENT"
  window as "--window DAYS"
  colors as "--color PARTY=COLOR"
  ignored as "--ignore COLUMN"
  as_of as "--as-of DATE"
  from as "--from DATE"
  since as "--since DATE"
}

data Failure { exit_code: u8, message: Text }

const bad_data: u8 = 1
const bad_command: u8 = 2
const lost_output: u8 = 3

// The dates are read here, since cli's own message for a malformed one doesn't give it.
fn read_date(option: Str, typed: Text?) -> Date? {
  text = try typed
  date = Date.parse(text) else fail Failure {
    exit_code: bad_command,
    message: "{option}: \"{text}\" isn't a date such as 2026-03-01",
  }

  date
}

fn read_period(options: Options) -> Period {
  as_of = read_date("--as-of", options.as_of)
  from = read_date("--from", options.from)
  since = read_date("--since", options.since)
  if since is some(start) and as_of is some(end) and start > end {
    fail Failure { exit_code: bad_command, message: "--since {start} is after --as-of {end}" }
  }

  Period { as_of, from, since }
}

fn file_holds(path: Path, bytes: [u8]) -> Bool {
  found = io.stat(path) else return false
  found.kind is :file and found.size == bytes.size and io.read(path) == bytes
}

// An input that comes through a pipe has no path to compare with `out`, so this compares contents.
fn read_input(path: Path?, name: Str, out: cli.File?) -> Text {
  bytes = {
    contents = io.reader_or_stdin(path).read_all()
    if out is some(target) and not contents.is_empty() and file_holds(target.path(), contents) {
      fail Failure { exit_code: bad_command, message: "--out would overwrite {target.text()}" }
    }

    contents
  } catch io.Error(e) {
    fail Failure { exit_code: bad_command, message: "{e}" }
  }

  bytes.into_text() else fail Failure { exit_code: bad_data, message: "{name} isn't UTF-8 text" }
}

fn failure_in(name: Str, mistake: Mistake) -> Failure {
  Failure { exit_code: bad_data, message: "{name}, line {mistake.line}: {mistake.message}" }
}

// The file as it stood on the date of --since.
data Earlier { date: Date, published: Archive }

// `published` is the file as of --as-of, and `later_parties` are polled only after that.
data Polls { published: Archive, later_parties: List<Text>, earlier: Earlier? }

fn read_polls(options: Options, period: Period) -> Polls {
  name: Text = options.polls.file()?.text() else "standard input"
  text = read_input(options.polls.path(), name, options.out)
  {
    // The whole file is always read, so that a mistake in any row is refused.
    var published = archive.read(text, options.ignored)
    all_parties = published.parties
    if period.as_of is some(date) { published = archive.read_as_of(date, text, options.ignored) }
    later_parties = all_parties.filter(party => not published.parties.has(party))
    earlier = period.since.map(date => {
      Earlier { date, published: archive.read_as_of(date, text, options.ignored) }
    })

    Polls { published, later_parties, earlier }
  } catch e {
    fail match e {
      Mistake(mistake) => failure_in(name, mistake)
      CantIgnore(wrong) => Failure {
        exit_code: bad_command,
        message: "--ignore {wrong.name}: {wrong.reason}",
      }
      NoPollYet(early) => Failure {
        exit_code: bad_command,
        message: "no poll had ended by {early.date}",
      }
    }
  }
}

fn check_from(period: Period, published: Archive) {
  if period.from is some(date) and published.polls.all(poll => poll.day() < date.day_number()) {
    fail Failure { exit_code: bad_command, message: "--from {date} leaves no poll to show" }
  }
}

fn choose_colors(polls: Polls, requests: [Text]) -> List<Color> {
  colors.choose(polls.published.parties + polls.later_parties, requests) catch e {
    message = "--color {e.request}: expected one of the parties, then = and a color such as #e4003b"
    fail Failure { exit_code: bad_command, message }
  }
}

fn read_events(file: cli.File?, out: cli.File?) -> List<Event> {
  named = file else return []
  events.read(read_input(named.path(), named.text(), out)) catch Mistake(e) {
    fail failure_in(named.text(), e)
  }
}

fn estimate(published: Archive, options: Options) -> Estimates {
  trend.estimate(published, Smoothing.choose(options.window, published.polls, options.max_share))
}

fn make_report(polls: Polls, options: Options) -> Report {
  estimates = estimate(polls.published, options)
  precision: Precision = if options.whole { :whole } else { :tenths }
  changes = polls.earlier.map(earlier => {
    baseline = Baseline { date: earlier.date, estimates: estimate(earlier.published, options) }
    Changes(baseline, estimates, precision)
  })

  Report { estimates, precision, changes }
}

fn write(what: Str, output: Str, out: cli.File?) {
  io.save_or_print(out?.path(), add => add(output)) catch e {
    fail Failure { exit_code: lost_output, message: "the {what} wasn't written: {e}" }
  }
}

// The colors and the events are read for the table too, so that it gives the same refusals and
// warnings as the chart.
fn run(options: Options) {
  period = read_period(options)
  polls = read_polls(options, period)
  check_from(period, polls.published)
  party_colors = choose_colors(polls, options.colors)
  news = read_events(options.events, options.out)

  report = make_report(polls, options)
  published = take polls.published
  timeline = Timeline(published.polls, report.estimates.smoothing, news, period)
  for message in warnings.about_polls(published) + warnings.about_events(timeline) {
    Log.line("polltrend: warning: {system.unquoted_line(message)}")
  }

  if options.table {
    write("table", figures.as_csv(report), options.out)
  } else {
    chart = Chart { title: options.title, published, report, colors: party_colors, timeline }
    write("chart", chart.svg(), options.out)
  }
}

fn main() -> u8 {
  options = cli.read<Options>("polltrend") catch e { return cli.report(e) }
  run(options) catch failure {
    return io.report(failure.exit_code, "polltrend: {system.unquoted_line(failure.message)}")
  }

  0
}
