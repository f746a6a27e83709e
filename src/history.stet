// Replays a history that's written as JSON Lines, with one event on each line.
import format { Flat }
import json { Json }
import time { Date }
import ./archive { Archive }
import ./events { Action, Event }
import ./policy { Policy }
import ./report { Report }

data Line { date: Date, action: Flat<Action> }
Line is Json

pub data BadLine { number: Int, problem: Text }

BadLine is Shown {
  fn text(self) -> Text { "line {@number}: {@problem}" }
}

// Unknown fields are refused, since a misspelled `files` would withdraw a whole notice.
fn parse(line: [u8]) -> Event {
  parsed = json.decode_strict<Line>(line)
  Event { date: parsed.date, action: parsed.action.value }
}

// Returns the report at the end of `day`. Later events are left out of it, but are still checked,
// since one with a mistyped year would otherwise hide all those after it.
pub fn report_on(day: Date, take policy: Policy, history: [u8]) -> Report fails BadLine {
  var archive = Archive.new(policy), report: Report? = none, number = 0
  for line in history.split('\n') {
    number += 1
    if line.trim().is_empty() { continue }

    // The JSON reader sees one line at a time, so any line number that it gives is wrong.
    event = parse(line) catch e {
      fail BadLine { number, problem: "{e}".trim_prefix("line 1: ") }
    }

    if report is none and event.date > day { report = report_at_end_of(day, edit archive) }
    archive.record(event) catch e { fail BadLine { number, problem: "{e}" } }
  }

  report else report_at_end_of(day, edit archive)
}

fn report_at_end_of(day: Date, edit archive: Archive) -> Report {
  archive.advance_to(day) catch _ { panic("no later event has been recorded yet") }
  Report.of(archive)
}
