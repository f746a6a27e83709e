// Which uploaders carry strikes. These are worked out from the claims and never stored, so a
// withdrawal has nothing to undo.
import time { Date }
import ./archive { Archive }
import ./names { Hash, NoticeId, Uploader }
import ./policy { Policy }
import ./stages { Stage }

// Says whether a claim counts against someone who first uploaded its file on `uploaded`.
fn earns_strike(policy: Policy, stage: Stage, uploaded: Date, today: Date) -> Bool {
  claim if stage is :withdrawn(_) { not result } else if stage.is_open(today) { result }

  // After a finished wait or a dismissal, it stays with those who uploaded before the claim ended,
  // unless the policy removes it.
  claim if stage is :countered(end) | :dismissed(end) and end <= today {
    result == (uploaded < end and not policy.restoration_removes_strike)
  }

  if stage is :withdrawn(_) { return false }
  if stage.is_open(today) { return true }

  not policy.restoration_removes_strike and stage.is_open(uploaded)
}

pub spec fn is_struck_over(
  archive: Archive,
  uploader: Uploader,
  notice: NoticeId,
  hash: Hash,
) -> Bool {
  archive.stage(notice, hash) is some(stage)
    and archive.first_upload(uploader, hash) is some(uploaded)
    and earns_strike(archive.policy, stage, uploaded, archive.today)
}

pub spec fn is_struck(archive: Archive, uploader: Uploader, notice: NoticeId) -> Bool {
  any hash: Hash { is_struck_over(archive, uploader, notice, hash) }
}

pub spec fn lists(
  strikes: Map<Uploader, Set<NoticeId>>,
  uploader: Uploader,
  notice: NoticeId,
) -> Bool {
  strikes.get(uploader) is some(notices) and notices.has(notice)
}

// Returns the notices that count against each uploader. One with no strikes is left out.
pub fn by_uploader(archive: Archive) -> Map<Uploader, Set<NoticeId>> {
  claim every uploader: Uploader, notice: NoticeId {
    lists(result, uploader, notice) == is_struck(archive, uploader, notice)
  }

  // Nobody carries a strike from a notice that has been withdrawn.
  claim every uploader: Uploader, notice: NoticeId {
    if lists(result, uploader, notice) {
      any hash: Hash {
        archive.stage(notice, hash) is some(stage) and stage is not :withdrawn(_)
      }
    }
  }

  var strikes = Map<Uploader, Set<NoticeId>>()
  for hash, uploaders in archive.uploaders {
    invariant every who: Uploader, id: NoticeId {
      lists(strikes, who, id) == any seen: Hash {
        not _rest.has(seen) and is_struck_over(archive, who, id, seen)
      }
    }

    claims = archive.claims.get(hash) else continue
    earliest_first = uploaders.entry_list().sorted_by(entry => entry.value)
    spec before_file = strikes
    for notice, stage in claims {
      invariant every who: Uploader, id: NoticeId {
        lists(strikes, who, id)
          == (lists(before_file, who, id)
            or (not _rest.has(id) and is_struck_over(archive, who, id, hash)))
      }

      spec before_claim = strikes
      for at, first in earliest_first {
        invariant every who: Uploader, id: NoticeId {
          lists(strikes, who, id)
            == (lists(before_claim, who, id)
              or (id == notice and earliest_first[..at].any(seen => seen.key == who)))
        }

        invariant every seen in earliest_first[..at] {
          earns_strike(archive.policy, stage, seen.value, archive.today)
        }

        // If this upload came too late for a strike, so did all the rest.
        if not earns_strike(archive.policy, stage, first.value, archive.today) { break }
        strikes.get_or_insert(first.key, Set()).add(notice)
      }
    }
  }

  strikes
}
