// Which uploaders carry strikes. These are worked out from the claims and the uploads, and never
// stored, so a withdrawal has nothing to undo.
import time { Date }
import ./archive { Archive }
import ./names { Hash, NoticeId, Uploader }
import ./policy { Policy }
import ./repeats { Repeats }
import ./spans { Span }
import ./stages { Stage }

// Says whether a claim strikes those whose uploads count under it.
fn gives_strikes(policy: Policy, stage: Stage, today: Date) -> Bool {
  claim if stage is :withdrawn(_) { not result } else if stage.is_open(today) { result }

  // After a finished wait or a dismissal, its strikes stay unless the policy removes them.
  claim if stage is :countered(end) | :dismissed(end) and end <= today {
    result == not policy.restoration_removes_strike
  }

  if stage is :withdrawn(_) { return false }
  stage.is_open(today) or not policy.restoration_removes_strike
}

pub spec fn is_struck_over(
  archive: Archive,
  uploader: Uploader,
  notice: NoticeId,
  hash: Hash,
) -> Bool {
  is_striking(archive, notice, hash) and archive.counts(uploader, notice, hash)
}

spec fn is_striking(archive: Archive, notice: NoticeId, hash: Hash) -> Bool {
  archive.stage(notice, hash) is some(stage) and gives_strikes(archive.policy, stage, archive.today)
}

pub spec fn is_struck(archive: Archive, uploader: Uploader, notice: NoticeId) -> Bool {
  any hash: Hash { is_struck_over(archive, uploader, notice, hash) }
}

pub spec fn lists(
  strikes: Map<Uploader, Set<NoticeId>>,
  uploader: Uploader,
  notice: NoticeId,
) -> Bool {
  strikes.get(uploader) is some(notices) and notices.has(notice)
}

// Returns the notices that count against each uploader. One with no strikes is left out.
pub fn by_uploader(archive: Archive) -> Map<Uploader, Set<NoticeId>> {
  claim every uploader: Uploader, notice: NoticeId {
    lists(result, uploader, notice) == is_struck(archive, uploader, notice)
  }

  // Nobody carries a strike from a notice that has been withdrawn.
  claim every uploader: Uploader, notice: NoticeId {
    if lists(result, uploader, notice) {
      any hash: Hash {
        archive.stage(notice, hash) is some(stage) and stage is not :withdrawn(_)
      }
    }
  }

  var strikes = for_later_uploads(archive)
  for hash, stays in spans_of_claimed_files(archive) {
    add_for_standing_uploads(edit strikes, archive, hash, stays)
  }

  strikes
}

// Returns the strikes for uploads that were made while a claim was open.
fn for_later_uploads(archive: Archive) -> Map<Uploader, Set<NoticeId>> {
  claim every who: Uploader, id: NoticeId {
    lists(result, who, id) == any hash: Hash { is_struck_later(archive, who, id, hash) }
  }

  var strikes = Map<Uploader, Set<NoticeId>>()
  for hash, log in archive.uploads {
    invariant every who: Uploader, id: NoticeId {
      lists(strikes, who, id) == any seen: Hash {
        not _rest.has(seen) and is_struck_later(archive, who, id, seen)
      }
    }

    claims = archive.claims.get(hash) else continue
    index = Repeats.of(log.entries)
    spec before_file = strikes
    for notice, stage in claims {
      invariant every who: Uploader, id: NoticeId {
        lists(strikes, who, id)
          == (lists(before_file, who, id)
            or (not _rest.has(id) and is_struck_later(archive, who, id, hash)))
      }

      if not gives_strikes(archive.policy, stage, archive.today) { continue }
      counted = log.counted(index, notice, stage)
      spec before_claim = strikes
      for at, uploader in counted {
        invariant every who: Uploader, id: NoticeId {
          lists(strikes, who, id)
            == (lists(before_claim, who, id) or (id == notice and counted[..at].has(who)))
        }

        strikes.get_or_insert(uploader, Set()).add(notice)
      }
    }
  }

  strikes
}

spec fn is_struck_later(archive: Archive, who: Uploader, id: NoticeId, hash: Hash) -> Bool {
  is_striking(archive, id, hash) and archive.came_while_open(who, id, hash)
}

fn spans_of_claimed_files(archive: Archive) -> Map<Hash, List<Span>> {
  var by_file = Map<Hash, List<Span>>()
  for _, contents in archive.packs {
    for stay in contents.stays {
      if not archive.claims.has(stay.hash) { continue }
      end = stay.until else archive.notices.size
      by_file.get_or_insert(stay.hash, [])
        .push(Span { uploader: stay.uploader, start: stay.since, end })
    }
  }

  by_file
}

// Adds the strikes for a file's uploads that stood at its notices.
fn add_for_standing_uploads(
  edit strikes: Map<Uploader, Set<NoticeId>>,
  archive: Archive,
  hash: Hash,
  stays: [Span],
) {
  numbers = striking_notices(archive, hash)
  for span in spans.without_overlaps(stays) {
    for number in between(numbers, span.start, span.end) {
      strikes.get_or_insert(span.uploader, Set()).add(archive.notices.key_at(number))
    }
  }
}

// Returns the numbers of the notices whose claims on a file give strikes, in order.
fn striking_notices(archive: Archive, hash: Hash) -> List<Int> {
  numbers = archive.claims[hash].filter_map((notice, stage) => {
    if not gives_strikes(archive.policy, stage, archive.today) { return none }
    archive.notices.position(notice) else panic("a claim has a notice")
  })

  numbers.sorted()
}

fn between(numbers: [Int], start: Int, end: Int) -> [Int] {
  from_start = numbers[numbers.partition_point(number => number < start)..]
  from_start[..from_start.partition_point(number => number < end)]
}
