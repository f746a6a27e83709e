// What it means to replay a list of events, said as plainly as possible. Only claims use this.
import time { Date }
import ./archive { Archive }
import ./events { Event, Hashes, Notice }
import ./names { NoticeId, Pack, Uploader }
import ./policy { Policy }
import ./report { Report }

// A new archive that has recorded each event in turn, or none if it refused one.
pub spec fn archive_after(policy: Policy, events: [Event]) -> Archive? {
  last = events.last() else return Archive.new(policy)
  with_event(try archive_after(policy, events[..events.size - 1]), last)
}

fn with_event(take archive: Archive, event: Event) -> Archive? {
  archive.record(event) catch _ { return none }
  archive
}

pub fn report_at(take archive: Archive, day: Date) -> Report? {
  archive.advance_to(day) catch _ { return none }
  Report.of(archive)
}

// Says whether a report is the one for `day`, from just the events up to the end of that day.
pub spec fn is_report_on(report: Report, day: Date, policy: Policy, events: [Event]) -> Bool {
  archive_after(policy, events.filter(event => event.date <= day)) is some(archive)
    and report_at(archive, day) == report
}

// Says whether an event could follow some earlier ones in a real history.
pub spec fn can_follow(event: Event, earlier: [Event], policy: Policy) -> Bool {
  is_in_order = every each in earlier { each.date <= event.date }
  is_in_order and event.action.has_hashes_of(hash_digits_in(earlier)) and match event.action {
    :upload(_) => true
    :notice(notice) => notice_in(earlier, notice.id) is none
    :counter_notice(counter) =>
      notice_in(earlier, counter.notice) is not none and policy.return_day(event.date) is not none
    :withdrawal(withdrawal) => notice_in(earlier, withdrawal.notice) is not none
    :suit(filing) | :judgment(filing) | :dismissal(filing) =>
      is_noticed(earlier, filing.notice, filing.files)
    :removal(removal) => owner_in(earlier, removal.pack) is not none
    :staff_removal(removal) => owner_in(earlier, removal.pack) is not none
  }
}

spec fn is_noticed(events: [Event], id: NoticeId, listed: Hashes?) -> Bool {
  notice_in(events, id) is some(notice)
    and if listed is some(files) {
      every hash in files { notice.files.has(hash) }
    } else {
      true
    }
}

pub spec fn notice_in(events: [Event], id: NoticeId) -> Notice? {
  last = events.last() else return none
  if last.action is :notice(notice) and notice.id == id { return notice }
  notice_in(events[..events.size - 1], id)
}

// The first of these events' uploaders to a pack.
pub spec fn owner_in(events: [Event], pack: Pack) -> Uploader? {
  last = events.last() else return none
  owner_in(events[..events.size - 1], pack) else last.action.adds_to(pack)
}

// The length of the first hash that any of these events brings.
pub spec fn hash_digits_in(events: [Event]) -> Size? {
  last = events.last() else return none
  hash_digits_in(events[..events.size - 1]) else last.action.hash_digits()
}

// These two say whether an archive has what decides which event may follow `earlier`.
pub spec fn has_notices_of(archive: Archive, earlier: [Event]) -> Bool {
  every id: NoticeId { archive.notices.get(id) == notice_in(earlier, id) }
}

pub spec fn has_owners_of(archive: Archive, earlier: [Event]) -> Bool {
  every pack: Pack { archive.owner(pack) == owner_in(earlier, pack) }
}

pub proof fn valid_events_follow(archive: Archive, earlier: [Event], event: Event) {
  require has_owners_of(archive, earlier)
  require has_notices_of(archive, earlier) and archive.hash_digits == hash_digits_in(earlier)
  require (archive.today <= event.date) == every each in earlier { each.date <= event.date }

  claim archive.is_valid(event) == can_follow(event, earlier, archive.policy)
}

pub proof fn notice_after(earlier: [Event], event: Event) {
  claim every id: NoticeId {
    notice_in(earlier + [event], id)
      == if event.action is :notice(notice) and notice.id == id {
        some(notice)
      } else {
        notice_in(earlier, id)
      }
  }
}
