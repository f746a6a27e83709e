// Which uploaders carry strikes. These are worked out from the claims and the uploads, and never
// stored, so a withdrawal has nothing to undo.
import time { Date }
import ./archive { Archive }
import ./names { Hash, NoticeId, Uploader }
import ./policy { Policy }
import ./repeats { Repeats }
import ./stages { Stage }

// Says whether a claim strikes those whose uploads count under it.
fn gives_strikes(policy: Policy, stage: Stage, today: Date) -> Bool {
  claim if stage is :withdrawn(_) { not result } else if stage.is_open(today) { result }

  // After a finished wait or a dismissal, its strikes stay unless the policy removes them.
  claim if stage is :countered(end) | :dismissed(end) and end <= today {
    result == not policy.restoration_removes_strike
  }

  if stage is :withdrawn(_) { return false }
  stage.is_open(today) or not policy.restoration_removes_strike
}

pub spec fn is_struck_over(
  archive: Archive,
  uploader: Uploader,
  notice: NoticeId,
  hash: Hash,
) -> Bool {
  archive.stage(notice, hash) is some(stage)
    and archive.counts(uploader, notice, hash)
    and gives_strikes(archive.policy, stage, archive.today)
}

pub spec fn is_struck(archive: Archive, uploader: Uploader, notice: NoticeId) -> Bool {
  any hash: Hash { is_struck_over(archive, uploader, notice, hash) }
}

pub spec fn lists(
  strikes: Map<Uploader, Set<NoticeId>>,
  uploader: Uploader,
  notice: NoticeId,
) -> Bool {
  strikes.get(uploader) is some(notices) and notices.has(notice)
}

// Returns the notices that count against each uploader. One with no strikes is left out.
pub fn by_uploader(archive: Archive) -> Map<Uploader, Set<NoticeId>> {
  claim every uploader: Uploader, notice: NoticeId {
    lists(result, uploader, notice) == is_struck(archive, uploader, notice)
  }

  // Nobody carries a strike from a notice that has been withdrawn.
  claim every uploader: Uploader, notice: NoticeId {
    if lists(result, uploader, notice) {
      any hash: Hash {
        archive.stage(notice, hash) is some(stage) and stage is not :withdrawn(_)
      }
    }
  }

  var strikes = Map<Uploader, Set<NoticeId>>()
  for hash, log in archive.uploads {
    invariant every who: Uploader, id: NoticeId {
      lists(strikes, who, id) == any seen: Hash {
        not _rest.has(seen) and is_struck_over(archive, who, id, seen)
      }
    }

    claims = archive.claims.get(hash) else continue
    index = Repeats.of(log.entries)
    spec before_file = strikes
    for notice, stage in claims {
      invariant every who: Uploader, id: NoticeId {
        lists(strikes, who, id)
          == (lists(before_file, who, id)
            or (not _rest.has(id) and is_struck_over(archive, who, id, hash)))
      }

      if not gives_strikes(archive.policy, stage, archive.today) { continue }
      counted = log.counted(index, notice, stage)
      spec before_claim = strikes
      for at, uploader in counted {
        invariant every who: Uploader, id: NoticeId {
          lists(strikes, who, id)
            == (lists(before_claim, who, id) or (id == notice and counted[..at].has(who)))
        }

        strikes.get_or_insert(uploader, Set()).add(notice)
      }
    }
  }

  strikes
}
