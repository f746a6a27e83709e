// One file's uploads since its first notice, in the order of their lines, and which of them were
// made while each claim was open. src/strikes.stet says how they make a strike.
import time { Date }
import ./names { NoticeId, Uploader }
import ./repeats { Repeats }
import ./stages { Stage }

pub data LaterUpload { uploader: Uploader, date: Date }

// Of the uploads at `start..end`, those count that were made on a day when `stage` was open.
pub data Period { start: Size, end: Size, stage: Stage }

pub type UploadLog {
  pub readonly entries: List<LaterUpload> = [],
  // A claim's first period starts at its notice. A new one starts whenever a reply ends or reopens
  // the claim. These are all but its present one.
  pub readonly past: Map<NoticeId, List<Period>> = Map(),
}
  claim every later in 0..@entries.size {
    every earlier in 0..later { @entries[earlier].date <= @entries[later].date }
  }

  claim every id: NoticeId {
    if @past.get(id) is some(periods) {
      every period in periods { period.end <= @entries.size }
    }
  }

pub fn UploadLog.new() -> UploadLog { UploadLog {} }

pub spec fn UploadLog.ends_by(self, day: Date) -> Bool {
  opaque
  every entry in @entries { entry.date <= day }
}

// Says whether someone has an upload that counts under a claim, which is now at `stage`.
pub spec fn UploadLog.counts(self, uploader: Uploader, id: NoticeId, stage: Stage) -> Bool {
  opaque
  @counts_in(@present(id, stage), uploader)
    or (@past.get(id) is some(periods) and periods.any(period => @counts_in(period, uploader)))
}

spec fn UploadLog.counts_in(self, period: Period, uploader: Uploader) -> Bool {
  any at in 0..@entries.size {
    period.start <= at < period.end
      and @entries[at].uploader == uploader
      and period.stage.is_open(@entries[at].date)
  }
}

fn UploadLog.present(self, id: NoticeId, stage: Stage) -> Period {
  start = if @past.get(id)?.last() is some(last) { last.end } else { 0 }
  Period { start, end: @entries.size, stage }
}

pub fn UploadLog.add(edit self, uploader: Uploader, date: Date) {
  proved require @ends_by(date)

  claim @entries == old @entries + [LaterUpload { uploader, date }] and identical(@past, old @past)
  claim every who: Uploader, id: NoticeId, stage: Stage {
    @counts(who, id, stage)
      == ((old self).counts(who, id, stage) or (who == uploader and stage.is_open(date)))
  }

  @entries.push(LaterUpload { uploader, date })
}

// Call this at a claim's notice. An empty period makes its present one start here.
pub fn UploadLog.open_claim(edit self, id: NoticeId) {
  claim @entries == old @entries
  claim every other: NoticeId { other == id or @past.get(other) == (old @past).get(other) }
  claim every who: Uploader, stage: Stage { not @counts(who, id, stage) }

  @past[id] = [Period { start: @entries.size, end: @entries.size, stage: :noticed }]
}

// Call this when a claim moves from one stage to the next, so that no upload is judged again.
pub fn UploadLog.move_claim(edit self, id: NoticeId, stage: Stage, next: Stage, today: Date) {
  proved require @ends_by(today)

  claim @entries == old @entries
  claim every other: NoticeId { other == id or @past.get(other) == (old @past).get(other) }
  claim every who: Uploader { @counts(who, id, next) == (old self).counts(who, id, stage) }

  if stage.is_open(today) and next.is_open(today) { return }
  period = @present(id, stage)
  @past.get_or_insert(id, []).push(period)
}

// Returns those with an upload that counts under a claim, at most once for each of its periods.
pub fn UploadLog.counted(self, index: Repeats, id: NoticeId, stage: Stage) -> List<Uploader> {
  proved require index.describes(@entries)

  claim every who: Uploader { result.has(who) == @counts(who, id, stage) }

  present = @counted_in(index, @present(id, stage))
  past = @past.get(id) else return present
  past.flat_map(period => @counted_in(index, period)) + present
}

fn UploadLog.counted_in(self, index: Repeats, period: Period) -> List<Uploader> {
  proved require index.describes(@entries) and period.end <= @entries.size

  claim every who: Uploader { result.has(who) == @counts_in(period, who) }

  var found = List<Uploader>(), at = period.start

  // If one upload came after the claim had ended, so did the rest of the period's.
  while at < period.end and period.stage.is_open(@entries[at].date) {
    // Only repeats have been skipped, which is what `misses_nobody` needs.
    invariant every seen in period.start..min(at, period.end) {
      index.is_repeat(seen, period.start) or found.has(@entries[seen].uploader)
    }

    found.push(@entries[at].uploader)
    at = index.skip(at + 1, period.start)
  }

  proof repeats.misses_nobody(index, @entries, period.start, min(at, period.end), found)
  found
}
