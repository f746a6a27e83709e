// What it means to replay a list of events, said as plainly as possible. Only claims use this.
import time { Date }
import ./archive { Archive }
import ./events { Event }
import ./policy { Policy }
import ./report { Report }

// A new archive that has recorded each event in turn, or none if it refused one.
pub spec fn archive_after(policy: Policy, events: [Event]) -> Archive? {
  last = events.last() else return Archive.new(policy)
  with_event(try archive_after(policy, events[..events.size - 1]), last)
}

fn with_event(take archive: Archive, event: Event) -> Archive? {
  archive.record(event) catch _ { return none }
  archive
}

pub fn report_at(take archive: Archive, day: Date) -> Report? {
  archive.advance_to(day) catch _ { return none }
  Report.of(archive)
}

// Says whether a report is the one for `day`, from just the events up to the end of that day.
pub spec fn is_report_on(report: Report, day: Date, policy: Policy, events: [Event]) -> Bool {
  archive_after(policy, events.filter(event => event.date <= day)) is some(archive)
    and report_at(archive, day) == report
}
