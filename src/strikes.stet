// Which uploaders carry strikes. These are worked out from the claims and the uploads, and never
// stored, so a withdrawal has nothing to undo.
//
// An upload counts under a claim in one of two ways. Marking it at once would cost uploads times
// claims, so the archive only keeps what each way needs:
//
// 1. It stood when the notice came, which a removal can prevent. So each pack keeps a `Stay` for
//    every upload, in `Contents.stays`, with how many notices there were when it came and when it
//    left. Here a claimed file's stays in all packs become `Span`s of notice numbers, and a span
//    counts under each notice that falls in it.
// 2. It came while the claim was open, whatever became of it. That depends on dates and on the
//    order of a file's uploads across packs. So from its first notice on, each file keeps an
//    `UploadLog` of `LaterUpload`s, in `Archive.later_uploads`. A claim's replies cut that log into
//    `Period`s, and an upload counts if its period's stage was open on its date.
//
// The third record of uploads, `Archive.uploaders`, makes no strike. It says who may counter, and
// who has a standing in the report.
import time { Date }
import ./archive { Archive }
import ./names { Hash, NoticeId, Pack, Uploader }
import ./policy { Policy }
import ./repeats { Repeats }
import ./spans { Span }
import ./stages { Stage }

// Says whether a claim strikes those whose uploads count under it.
fn gives_strikes(policy: Policy, stage: Stage, today: Date) -> Bool {
  claim if stage is :withdrawn(_) { not result } else if stage.is_open(today) { result }

  // After a finished wait or a dismissal, its strikes stay unless the policy removes them.
  claim if stage is :countered(end) | :dismissed(end) and end <= today {
    result == not policy.restoration_removes_strike
  }

  if stage is :withdrawn(_) { return false }
  stage.is_open(today) or not policy.restoration_removes_strike
}

pub spec fn is_struck_over(
  archive: Archive,
  uploader: Uploader,
  notice: NoticeId,
  hash: Hash,
) -> Bool {
  is_striking(archive, notice, hash) and archive.counts(uploader, notice, hash)
}

spec fn is_striking(archive: Archive, notice: NoticeId, hash: Hash) -> Bool {
  archive.stage(notice, hash) is some(stage) and gives_strikes(archive.policy, stage, archive.today)
}

pub spec fn is_struck(archive: Archive, uploader: Uploader, notice: NoticeId) -> Bool {
  any hash: Hash { is_struck_over(archive, uploader, notice, hash) }
}

pub spec fn lists(
  strikes: Map<Uploader, Set<NoticeId>>,
  uploader: Uploader,
  notice: NoticeId,
) -> Bool {
  strikes.get(uploader) is some(notices) and notices.has(notice)
}

// Returns the notices that count against each uploader. One with no strikes is left out.
pub fn by_uploader(archive: Archive) -> Map<Uploader, Set<NoticeId>> {
  claim every uploader: Uploader, notice: NoticeId {
    lists(result, uploader, notice) == is_struck(archive, uploader, notice)
  }

  // Nobody carries a strike from a notice that has been withdrawn.
  claim every uploader: Uploader, notice: NoticeId {
    if lists(result, uploader, notice) {
      any hash: Hash {
        archive.stage(notice, hash) is some(stage) and stage is not :withdrawn(_)
      }
    }
  }

  var strikes = for_later_uploads(archive)
  spec later = strikes
  by_file = spans_of_claimed_files(archive)
  for hash, stays in by_file {
    invariant every who: Uploader, id: NoticeId {
      lists(strikes, who, id)
        == (lists(later, who, id) or any seen: Hash {
          not _rest.has(seen) and is_struck_at_notice(archive, who, id, seen)
        })
    }

    add_for_standing_uploads(edit strikes, archive, hash, stays)
  }

  strikes
}

spec fn is_struck_at_notice(archive: Archive, who: Uploader, id: NoticeId, hash: Hash) -> Bool {
  is_striking(archive, id, hash) and archive.stood_at(who, id, hash)
}

// Returns the strikes for uploads that were made while a claim was open.
fn for_later_uploads(archive: Archive) -> Map<Uploader, Set<NoticeId>> {
  claim every who: Uploader, id: NoticeId {
    lists(result, who, id) == any hash: Hash { is_struck_later(archive, who, id, hash) }
  }

  var strikes = Map<Uploader, Set<NoticeId>>()
  for hash, log in archive.later_uploads {
    invariant every who: Uploader, id: NoticeId {
      lists(strikes, who, id) == any seen: Hash {
        not _rest.has(seen) and is_struck_later(archive, who, id, seen)
      }
    }

    claims = archive.claims.get(hash) else continue
    index = Repeats.of(log.entries)
    spec before_file = strikes
    for notice, stage in claims {
      invariant every who: Uploader, id: NoticeId {
        lists(strikes, who, id)
          == (lists(before_file, who, id)
            or (not _rest.has(id) and is_struck_later(archive, who, id, hash)))
      }

      if not gives_strikes(archive.policy, stage, archive.today) { continue }
      counted = log.counted(index, notice, stage)
      spec before_claim = strikes
      for at, uploader in counted {
        invariant every who: Uploader, id: NoticeId {
          lists(strikes, who, id)
            == (lists(before_claim, who, id) or (id == notice and counted[..at].has(who)))
        }

        strikes.get_or_insert(uploader, Set()).add(notice)
      }
    }
  }

  strikes
}

spec fn is_struck_later(archive: Archive, who: Uploader, id: NoticeId, hash: Hash) -> Bool {
  is_striking(archive, id, hash) and archive.came_while_open(who, id, hash)
}

spec fn has_span(by_file: Map<Hash, List<Span>>, who: Uploader, hash: Hash, number: Int) -> Bool {
  by_file.get(hash) is some(listed) and spans.covers(listed, who, number)
}

spec fn is_claimed_at(archive: Archive, hash: Hash, number: Int) -> Bool {
  archive.claims.has(hash) and number < archive.notices.size
}

fn spans_of_claimed_files(archive: Archive) -> Map<Hash, List<Span>> {
  claim every hash: Hash {
    if result.has(hash) { archive.claims.has(hash) }
  }

  claim every who: Uploader, hash: Hash, number: Int {
    if is_claimed_at(archive, hash, number) {
      has_span(result, who, hash, number)
        == any pack: Pack { archive.stood_in(who, pack, hash, number) }
    }
  }

  var by_file = Map<Hash, List<Span>>()
  for _, contents in archive.packs {
    invariant every hash: Hash {
      if by_file.has(hash) { archive.claims.has(hash) }
    }

    invariant every who: Uploader, hash: Hash, number: Int {
      if is_claimed_at(archive, hash, number) {
        has_span(by_file, who, hash, number) == any pack: Pack {
          not _rest.has(pack) and archive.stood_in(who, pack, hash, number)
        }
      }
    }

    spec before_pack = by_file
    for at, stay in contents.stays {
      invariant every hash: Hash {
        if by_file.has(hash) { archive.claims.has(hash) }
      }

      invariant every who: Uploader, hash: Hash, number: Int {
        if is_claimed_at(archive, hash, number) {
          has_span(by_file, who, hash, number)
            == (has_span(before_pack, who, hash, number)
              or contents.stays[..at].any(seen => seen.stood_at(who, hash, number)))
        }
      }

      if not archive.claims.has(stay.hash) { continue }
      end = stay.until else archive.notices.size
      span = Span { uploader: stay.uploader, start: stay.since, end }
      by_file.get_or_insert(stay.hash, []).push(span)
    }
  }

  by_file
}

// Adds the strikes for a file's uploads that stood at its notices.
fn add_for_standing_uploads(
  edit strikes: Map<Uploader, Set<NoticeId>>,
  archive: Archive,
  hash: Hash,
  stays: [Span],
) {
  claim every who: Uploader, id: NoticeId {
    lists(strikes, who, id)
      == (lists(old strikes, who, id) or is_spanned(archive, hash, stays, who, id))
  }

  numbers = striking_notices(archive, hash)
  apart = spans.without_overlaps(stays)
  for at, span in apart {
    invariant every who: Uploader, id: NoticeId {
      lists(strikes, who, id)
        == (lists(old strikes, who, id) or is_spanned(archive, hash, apart[..at], who, id))
    }

    spec before_span = strikes
    spanned = between(numbers, span.start, span.end)
    for done, number in spanned {
      invariant every who: Uploader, id: NoticeId {
        lists(strikes, who, id)
          == (lists(before_span, who, id)
            or (who == span.uploader
              and archive.notices.position(id) is some(seen)
              and spanned[..done].has(seen)))
      }

      strikes.get_or_insert(span.uploader, Set()).add(archive.notices.key_at(number))
    }
  }
}

spec fn is_spanned(
  archive: Archive,
  hash: Hash,
  stays: [Span],
  who: Uploader,
  id: NoticeId,
) -> Bool {
  is_striking(archive, id, hash)
    and archive.notices.position(id) is some(number)
    and spans.covers(stays, who, number)
}

// Returns the numbers of the notices whose claims on a file give strikes, in order.
fn striking_notices(archive: Archive, hash: Hash) -> List<Int> {
  claim result.is_sorted()
  claim every id: NoticeId {
    if archive.notices.position(id) is some(number) {
      result.has(number) == is_striking(archive, id, hash)
    }
  }

  numbers = archive.claims[hash].filter_map((notice, stage) => {
    if not gives_strikes(archive.policy, stage, archive.today) { return none }
    archive.notices.position(notice) else panic("a claim has a notice")
  })

  numbers.sorted()
}

fn between(numbers: [Int], start: Int, end: Int) -> [Int] {
  proved require numbers.is_sorted()

  claim every number: Int {
    result.has(number) == (numbers.has(number) and start <= number < end)
  }

  from_start = numbers[numbers.partition_point(number => number < start)..]
  from_start[..from_start.partition_point(number => number < end)]
}
