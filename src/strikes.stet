// Which uploaders carry strikes. These are worked out from the claims and never stored, so a
// withdrawal has nothing to undo.
import time { Date }
import ./archive { Archive }
import ./names { NoticeId, Uploader }
import ./policy { Policy }
import ./stages { Stage }

// Says whether a claim counts against someone who first uploaded its file on `uploaded`.
fn earns_strike(policy: Policy, stage: Stage, uploaded: Date, today: Date) -> Bool {
  if stage is :withdrawn(_) { return false }
  if stage.is_open(today) { return true }

  not policy.restoration_removes_strike and stage.is_open(uploaded)
}

// Returns the notices that count against each uploader. One with no strikes is left out.
pub fn by_uploader(archive: Archive) -> Map<Uploader, Set<NoticeId>> {
  var strikes = Map<Uploader, Set<NoticeId>>()
  for hash, uploaders in archive.uploaders {
    claims = archive.claims.get(hash) else continue
    for notice, stage in claims {
      for uploader, uploaded in uploaders {
        if earns_strike(archive.policy, stage, uploaded, archive.today) {
          strikes.get_or_insert(uploader, Set()).add(notice)
        }
      }
    }
  }

  strikes
}
