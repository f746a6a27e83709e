// Short ways for tests to write their values.
import time { Date }
import ./archive { Archive }
import ./events {
  CounterNotice, CourtFiling, Event, Hashes, Notice, Removal, StaffRemoval, Upload, Withdrawal,
}
import ./names { Claimant, Hash, NoticeId, Pack, Uploader }
import ./policy { Policy }

pub fn day(text: Str) -> Date { Date.parse(text) else panic("a test's date is valid") }

// A day in March 2026, which begins on a Sunday.
pub fn march(number: Int) -> Date { Date.of(2026, 3, number) else panic("March has that day") }

// A counter notice on March 2 ends its claim on March 13.
pub fn ten_days() -> Policy {
  Policy { waiting_days: 10, counting: :calendar_days, strike_limit: 2 }
}

pub fn replayed(events: [Event], policy: Policy = ten_days()) -> Archive {
  var archive = Archive.new(policy)
  for event in events { archive.record(event) }
  archive
}

// The hashes are separated by spaces.
fn hashes(files: Str) -> Hashes { files.words().map(word => Hash(word)) }

pub fn upload(on: Int, uploader: Uploader, pack: Pack, hash: Hash, name: Str = "file") -> Event {
  Event { date: march(on), action: :upload(Upload { uploader, pack, name, hash }) }
}

pub fn replacement(
  on: Int,
  uploader: Uploader,
  pack: Pack,
  hash: Hash,
  name: Str = "file",
) -> Event {
  Event { date: march(on), action: :upload(Upload { uploader, pack, name, hash, replace: true }) }
}

pub fn notice(on: Int, id: NoticeId, files: Str, claimant: Claimant = "Studio") -> Event {
  Event { date: march(on), action: :notice(Notice { id, claimant, files: hashes(files) }) }
}

pub fn counter(on: Int, id: NoticeId, uploader: Uploader, files: Str) -> Event {
  counter_notice = CounterNotice { notice: id, uploader, files: hashes(files) }
  Event { date: march(on), action: :counter_notice(counter_notice) }
}

// In the rest, no files means the whole notice.
fn listed(files: Str) -> Hashes? {
  if files == "" { none } else { hashes(files) }
}

pub fn withdrawal(on: Int, id: NoticeId, files: Str = "", claimant: Claimant = "Studio") -> Event {
  Event {
    date: march(on),
    action: :withdrawal(Withdrawal { notice: id, claimant, files: listed(files) }),
  }
}

pub fn suit(on: Int, id: NoticeId, files: Str = "") -> Event {
  Event { date: march(on), action: :suit(CourtFiling { notice: id, files: listed(files) }) }
}

pub fn judgment(on: Int, id: NoticeId, files: Str = "") -> Event {
  Event { date: march(on), action: :judgment(CourtFiling { notice: id, files: listed(files) }) }
}

pub fn dismissal(on: Int, id: NoticeId, files: Str = "") -> Event {
  Event { date: march(on), action: :dismissal(CourtFiling { notice: id, files: listed(files) }) }
}

pub fn removal(
  on: Int,
  uploader: Uploader,
  pack: Pack,
  hash: Hash? = none,
  name: Text? = none,
) -> Event {
  Event { date: march(on), action: :removal(Removal { uploader, pack, hash, name }) }
}

pub fn staff_removal(on: Int, pack: Pack, hash: Hash? = none, name: Text? = none) -> Event {
  Event { date: march(on), action: :staff_removal(StaffRemoval { pack, hash, name }) }
}
