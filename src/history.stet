// Replays a history that's written as JSON Lines, with one event on each line.
import format { Flat }
import json { Json }
import time { Date }
import ./archive { Archive }
import ./events { Action, Event }
import ./plain_replay { archive_after, is_report_on, report_at }
import ./policy { Policy }
import ./report { Report }

data Line { date: Date, action: Flat<Action> }
Line is Json

pub data BadLine { number: Int, problem: Text }

BadLine is Shown {
  fn text(self) -> Text { "line {@number}: {@problem}" }
}

// Unknown fields are refused, since a misspelled `files` would withdraw a whole notice.
fn parse(line: [u8]) -> Event {
  parsed = json.decode_strict<Line>(line)
  Event { date: parsed.date, action: parsed.action.value }
}

// These three are for claims, and say which events a history's lines hold.
spec fn is_blank(line: [u8]) -> Bool { line.trim().is_empty() }

fn event_on(line: [u8]) -> Event? {
  parse(line) catch _ { none }
}

spec fn events_on(lines: [[u8]]) -> [Event] {
  lines.filter_map(line => if is_blank(line) { none } else { event_on(line) })
}

// Returns the report at the end of `day`. Later events are left out of it, but are still checked,
// since one with a mistyped year would otherwise hide all those after it.
pub fn report_on(day: Date, take policy: Policy, history: [u8]) -> Report fails BadLine {
  spec lines = history.parts('\n')

  // No line is skipped, and the report has the events up to the end of its day, and none after.
  claim if succeeds {
    every line in lines { is_blank(line) or event_on(line) is not none }
  }

  claim if succeeds { is_report_on(result, day, old policy, events_on(lines)) }

  var archive = Archive.new(policy), report: Report? = none, number = 0
  for line in history.split('\n') {
    spec done = events_on(lines[..number])

    invariant 0 <= number <= lines.size and _rest.remaining() == lines[number..]
    invariant every seen in lines[..number] { is_blank(seen) or event_on(seen) is not none }
    invariant if report is some(taken) {
      archive.today > day and is_report_on(taken, day, old policy, done)
    } else {
      archive.today <= day
        and identical(archive_after(old policy, done), some(archive))
        and done.filter(event => event.date <= day) == done
    }

    number += 1
    if line.trim().is_empty() { continue }

    // The JSON reader sees one line at a time, so any line number that it gives is wrong.
    event = parse(line) catch e {
      fail BadLine { number, problem: "{e}".trim_prefix("line 1: ") }
    }

    if report is none and event.date > day { report = report_at_end_of(day, edit archive) }
    archive.record(event) catch e { fail BadLine { number, problem: "{e}" } }
  }

  report else report_at_end_of(day, edit archive)
}

fn report_at_end_of(day: Date, edit archive: Archive) -> Report {
  claim report_at(old archive, day) == result

  archive.advance_to(day) catch _ { panic("no later event has been recorded yet") }
  Report.of(archive)
}
