// cover TERMS HISTORY [--today DATE] [--until DATE] [--json]
//
// Reads the mutual's terms and one member's history, and prints the library's assessment.
import cli
import cover { Assessment, History, Problem, Terms, UntilBeforeToday }
import io
import json { Json }
import system
import time { Date }
import ../report

// Shows which periods of a doctor's practice would be covered if a claim arrived today.
data Options {
  terms: cli.File,    // the mutual's terms, as JSON
  history: cli.File,  // one member's history, as JSON
  today: Date?,       // the day on which the claim arrives, if not today in UTC
  until: Date?,       // also warn of the cover that would be lost by this day
  is_json: Bool,      // print JSON
}

Options is cli.Cli {
  terms as "TERMS",
  history as "HISTORY",
  today as "--today DATE",
  until as "--until DATE",
  is_json as "--json"
}

// The ways that a run can fail. Each one holds the message for the user.
type Failure = invalid_input(Text) | wrong_option(Text) | read_failed(Text) | write_failed(Text)

// It's strict because a misspelled field, such as "only_job", would otherwise widen the cover.
fn load<T: Json + Owned>(file: cli.File) -> T {
  contents = io.read(file.path()) catch e { fail Failure.read_failed("{e}") }
  json.decode_strict<T>(contents) catch e { fail Failure.invalid_input("{file}: {e}") }
}

fn assess(history: History, terms: Terms, today: Date, until: Date?) -> Assessment {
  last_day = until else return cover.assess(history, terms, today)
  cover.look_ahead(history, terms, today, last_day) catch UntilBeforeToday(_) {
    fail Failure.wrong_option("--until {last_day} is before today, {today}")
  }
}

fn run(options: Options) {
  terms = load<Terms>(options.terms)
  history = load<History>(options.history)
  today = options.today else time.date(Clock.now())
  assessment = assess(history, terms, today, options.until) catch Problem(problem) {
    fail Failure.invalid_input("{options.history}: {problem}")
  }

  output = if options.is_json {
    json.pretty(json.encode(assessment)) + "\n"
  } else {
    report.text_of(assessment)
  }

  io.with_stdout(printer => printer(output)) catch e {
    fail Failure.write_failed("the output is incomplete: {e.text()}")
  }
}

// Prints the message on standard error, with any control characters escaped, and returns the code.
fn report_error(exit_code: u8, message: Str) -> u8 {
  io.report(exit_code, "cover: {system.unquoted_line(message)}")
}

fn main() -> u8 {
  options = cli.read<Options>("cover") catch e { return cli.report(e) }
  run(options) catch failure {
    return match failure {
      :invalid_input(message) => report_error(1, message)
      :wrong_option(message) | :read_failed(message) => report_error(2, message)
      :write_failed(message) => report_error(3, message)
    }
  }

  0
}
