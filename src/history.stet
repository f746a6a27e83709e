// Replays a history that's written as JSON Lines, with one event on each line.
import format { Flat }
import json { Json }
import time { Date }
import ./archive { Archive }
import ./events { Action, Event }
import ./json_errors
import ./plain_replay {
  archive_after, can_follow, has_notices_of, has_owners_of, hash_digits_in, is_report_on, report_at,
}
import ./policy { Policy }
import ./report { Report }

data Line { date: Date, action: Flat<Action> }
Line is Json

pub data BadLine { number: Int, problem: Text }

BadLine is Shown {
  fn text(self) -> Text { "line {@number}: {@problem}" }
}

// Unknown fields are refused, since a misspelled `files` would withdraw a whole notice.
fn parse(line: [u8]) -> Event {
  parsed = json.decode_strict<Line>(line)
  Event { date: parsed.date, action: parsed.action.value }
}

// These four are for claims, and say what a history's lines hold.
spec fn is_blank(line: [u8]) -> Bool { line.trim().is_empty() }

fn event_on(line: [u8]) -> Event? {
  parse(line) catch _ { none }
}

spec fn events_on(lines: [[u8]]) -> [Event] {
  lines.filter_map(line => if is_blank(line) { none } else { event_on(line) })
}

spec fn is_good_line(lines: [[u8]], at: Int, policy: Policy) -> Bool {
  0 <= at < lines.size
    and (is_blank(lines[at])
      or (event_on(lines[at]) is some(event) and can_follow(event, events_on(lines[..at]), policy)))
}

// Returns the report at the end of `day`. Later events are left out of it, but are still checked,
// since one with a mistyped year would otherwise hide all those after it.
pub fn report_on(day: Date, take policy: Policy, history: [u8]) -> Report fails BadLine {
  spec lines = history.parts('\n')

  // It fails at the first line that has a mistake, whatever the day, and only if there is one.
  claim if succeeds {
    every at in 0..lines.size { is_good_line(lines, at, old policy) }
  }

  claim if fails bad {
    1 <= bad.number <= lines.size
      and not is_good_line(lines, bad.number - 1, old policy)
      and every at in 0..bad.number - 1 { is_good_line(lines, at, old policy) }
  }

  // The report comes from every event up to the end of its day, and from none after it.
  claim if succeeds { is_report_on(result, day, old policy, events_on(lines)) }

  var archive = Archive.new(policy), report: Report? = none, number = 0
  for line in history.split('\n') {
    spec done = events_on(lines[..number])

    invariant 0 <= number <= lines.size and _rest.remaining() == lines[number..]
    invariant every at in 0..number { is_good_line(lines, at, old policy) }
    invariant identical(archive.policy, old policy)
    invariant has_notices_of(archive, done) and archive.hash_digits == hash_digits_in(done)
    invariant has_owners_of(archive, done)
    invariant every event in done { event.date <= archive.today }
    invariant if done.last() is some(latest) {
      archive.today == latest.date
    } else {
      every date: Date { archive.today <= date }
    }

    invariant if report is some(taken) {
      archive.today > day and is_report_on(taken, day, old policy, done)
    } else {
      archive.today <= day
        and identical(archive_after(old policy, done), some(archive))
        and done.filter(event => event.date <= day) == done
    }

    number += 1
    prove line == lines[number - 1]
    prove if is_blank(line) { events_on(lines[..number]) == done }
    if line.trim().is_empty() { continue }

    // The JSON reader sees one line at a time, so any line number that it gives is wrong.
    event = parse(line) catch e {
      fail BadLine { number, problem: json_errors.explain(e).trim_prefix("line 1: ") }
    }

    prove if archive.today > event.date { done.last() is some(latest) and latest.date > event.date }
    prove (archive.today <= event.date) == every each in done { each.date <= event.date }
    if report is none and event.date > day { report = report_at_end_of(day, edit archive) }
    prove event_on(line) == event
    prove events_on(lines[..number]) == done + [event]
    proof plain_replay.valid_events_follow(archive, done, event)
    proof plain_replay.notice_after(done, event)
    prove archive.is_valid(event) == is_good_line(lines, number - 1, old policy)
    archive.record(event) catch e { fail BadLine { number, problem: "{e}" } }
  }

  report else report_at_end_of(day, edit archive)
}

fn report_at_end_of(day: Date, edit archive: Archive) -> Report {
  claim report_at(old archive, day) == result
  claim archive.today == day

  archive.advance_to(day) catch _ { panic("no later event has been recorded yet") }
  Report.of(archive)
}
