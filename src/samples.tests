// Short ways for tests to write their values.
import time { Date }
import ./archive { Archive }
import ./events { Event, Hashes, Notice, Upload }
import ./names { Claimant, Hash, NoticeId, Pack, Uploader }
import ./policy { Policy }

pub fn day(text: Str) -> Date { Date.parse(text) else panic("a test's date is valid") }

// A day in March 2026, which begins on a Sunday.
pub fn march(number: Int) -> Date { Date.of(2026, 3, number) else panic("March has that day") }

// A counter notice on March 2 ends its claim on March 13.
pub fn ten_days() -> Policy {
  Policy { waiting_days: 10, counting: :calendar_days, strike_limit: 2 }
}

pub fn replayed(events: [Event], policy: Policy = ten_days()) -> Archive {
  var archive = Archive.new(policy)
  for event in events { archive.record(event) }
  archive
}

// The hashes are separated by spaces.
fn hashes(files: Str) -> Hashes { Set.of(files.words().map(word => Hash(word))) }

pub fn upload(on: Int, uploader: Uploader, pack: Pack, hash: Hash, name: Str = "file") -> Event {
  Event { date: march(on), action: :upload(Upload { uploader, pack, name, hash }) }
}

pub fn notice(on: Int, id: NoticeId, files: Str, claimant: Claimant = "Studio") -> Event {
  Event { date: march(on), action: :notice(Notice { id, claimant, files: hashes(files) }) }
}
