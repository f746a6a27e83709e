// The command, which reads a policy and a history, and prints the report for one day.
import cli
import io
import json
import system
import time
import ./history
import ./json_errors
import ./policy { Policy }
import ./printing

// Replays copyright complaints, and lists what is hidden and who has strikes.
data Options {
  policy: cli.File,    // the complaint policy, as JSON
  history: cli.File?,  // the events, as JSON Lines (default: standard input)
  on: time.Date?,      // report on the end of this day (default: today, in UTC)
  json: Bool,          // print the report as JSON
}

Options is cli.Cli {
  policy as "POLICY", history as "HISTORY", on as "--on YYYY-MM-DD"
}

type NoEvents {}

fn run(options: Options) {
  rules = json.decode_strict<Policy>(io.read(options.policy.path()))
  events = io.reader_or_stdin(options.history?.path()).read_all()

  // An export that failed would otherwise be reported as an archive with nothing to hide.
  if events.trim().is_empty() { fail NoEvents {} }

  report = history.report_on(options.on else time.date(Clock.now()), rules, events)
  io.write_stdout(if options.json { json.encode(report) + "\n" } else { printing.as_text(report) })
}

fn complain(exit_code: u8, message: Str) -> u8 {
  io.report(exit_code, "takedowns: {system.unquoted_line(message)}")
}

fn main() -> u8 {
  options = cli.read<Options>("takedowns") catch e { return cli.report(e) }
  run(options) catch failure {
    return match failure {
      json.Error(e) => complain(1, "policy: {json_errors.explain(e)}")
      history.BadLine(e) => complain(1, "history: {e}")
      NoEvents(_) => complain(1, "history: there are no events")
      io.Error(e) => complain(2, "{e}")
    }
  }

  0
}
