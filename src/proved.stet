// The rules that span several events, proved of the report that users read. Each function makes the
// real calls, on any archive and any events that follow. They're here to be proved, and not run.
import time { Date }
import ./archive { Archive }
import ./events { Event, Upload, Withdrawal }
import ./names { Hash, NoticeId, Pack, Uploader }
import ./plain_replay { archive_after, owner_in }
import ./policy { Policy }
import ./report { HiddenFile, HiddenPack, Report }
import ./strikes

spec fn could_release(event: Event, archive: Archive, id: NoticeId, hash: Hash) -> Bool {
  event.action.is_about(id, hash) and match event.action {
    :withdrawal(_) | :dismissal(_) => true
    :counter_notice(_) => archive.stage(id, hash) is some(:noticed)
    else => false
  }
}

spec fn could_hide(event: Event) -> Bool { event.action is :notice(_) | :suit(_) | :judgment(_) }

spec fn uploads_to(event: Event, pack: Pack) -> Bool {
  event.action is :upload(upload) and upload.pack == pack
}

spec fn removes_from(events: [Event], pack: Pack) -> Bool {
  events.any(event => event.action.removes_from() == pack)
}

// A claim that is unanswered or before a court, or whose wait runs past `day`, hides its file on
// that day unless it's withdrawn, dismissed or countered for the first time. No pack is shown while
// an upload of the file stands in it, however often the file has left and come back.
pub fn claim_holds(
  before: Archive,
  id: NoticeId,
  hash: Hash,
  events: [Event],
  day: Date,
) -> Report {
  proved require before.stage(id, hash) is some(:noticed | :in_court | :upheld | :countered(_))
  proved require before.is_open(id, hash, day)
  proved require every event in events { not could_release(event, before, id, hash) }

  claim if succeeds { result.hidden_files.any(file => file.hash == hash) }
  claim if succeeds {
    every pack in result.shown_packs {
      every who: Uploader, name: Text { not stands_after(before, events, who, pack, hash, name) }
    }
  }

  var archive = copy before
  for at, event in events {
    invariant archive.stage(id, hash) is some(:in_court | :upheld | :countered(_))
      or archive.stage(id, hash) == before.stage(id, hash)
    invariant archive.is_open(id, hash, day)
    invariant every pack: Pack {
      archive.owner(pack) == (before.owner(pack) else owner_in(events[..at], pack))
    }

    invariant every who: Uploader, pack: Pack, name: Text {
      archive.stands(who, pack, hash, name)
        == stands_after(before, events[..at], who, pack, hash, name)
    }

    archive.record(event)
  }

  archive.advance_to(day)
  Report.of(archive)
}

// Says whether an upload stood in `before` or is among the events, and no later one takes it out.
spec fn stands_after(
  before: Archive,
  events: [Event],
  who: Uploader,
  pack: Pack,
  hash: Hash,
  name: Text,
) -> Bool {
  last = events.last() else return before.stands(who, pack, hash, name)
  earlier = events[..events.size - 1]
  owner = before.owner(pack) else owner_in(earlier, pack)
  last.action.is_upload_of(who, pack, hash, name)
    or (stands_after(before, earlier, who, pack, hash, name)
      and not last.action.takes_out(owner, who, pack, hash, name))
}

// A file that a court ruled against stays hidden on every later day, unless the claimant withdraws
// that claim or a dismissal lists the file.
pub fn judgment_holds(
  before: Archive,
  id: NoticeId,
  hash: Hash,
  events: [Event],
  day: Date,
) -> Report {
  proved require before.stage(id, hash) is some(:upheld)
  proved require every event in events { not lifts_judgment(event, before, id, hash) }

  claim if succeeds { result.hidden_files.any(file => file.hash == hash) }

  var archive = copy before
  for event in events {
    invariant archive.stage(id, hash) is some(:upheld)
    invariant archive.notices.get(id) == before.notices.get(id)

    archive.record(event)
  }

  archive.advance_to(day)
  Report.of(archive)
}

spec fn lifts_judgment(event: Event, archive: Archive, id: NoticeId, hash: Hash) -> Bool {
  event.action.is_about(id, hash) and match event.action {
    :withdrawal(sent) => archive.notices.get(id)?.claimant == sent.claimant
    :dismissal(sent) => sent.files is some(listed) and listed.has(hash)
    else => false
  }
}

// Whoever has an upload of a file standing when a notice names it, or uploads it while that claim
// is open, keeps the strike until the claim is withdrawn, whatever is taken out. If the policy
// removes strikes, they have it whenever it's open.
pub fn strike_stays(
  before: Archive,
  earning: Event,
  uploader: Uploader,
  id: NoticeId,
  hash: Hash,
  events: [Event],
  day: Date,
) -> Report {
  proved require before.is_earned_by(earning, uploader, id, hash)
  proved require before.stage(id, hash) is not some(:withdrawn(_))
  proved require every event in events { not withdraws(event, id, hash) }

  claim if succeeds
      and (not before.policy.restoration_removes_strike or lists_claim(result, id, hash)) {
    result.uploaders.any(standing => standing.uploader == uploader and standing.strikes.has(id))
  }

  var archive = copy before
  archive.record(earning)
  for event in events {
    invariant archive.counts(uploader, id, hash)
    invariant archive.first_upload(uploader, hash) is not none

    archive.record(event)
  }

  archive.advance_to(day)
  prove if not before.policy.restoration_removes_strike or archive.is_open(id, hash, day) {
    strikes.is_struck_over(archive, uploader, id, hash)
  }

  final = Report.of(archive)

  // This spares the claim a long search for what `lists_claim` implies.
  prove every file in final.hidden_files {
    every open in file.claims {
      archive.stage(open.notice, file.hash) == open.stage and open.stage.is_open(day)
    }
  }

  final
}

spec fn lists_claim(report: Report, id: NoticeId, hash: Hash) -> Bool {
  report.hidden_files.any(file => file.hash == hash and file.claims.any(open => open.notice == id))
}

spec fn withdraws(event: Event, id: NoticeId, hash: Hash) -> Bool {
  event.action is :withdrawal(_) and event.action.is_about(id, hash)
}

// Nobody has a notice's strike unless they had an upload of one of its files standing at it, or
// made one while its claim on that file was open.
pub fn strike_is_earned(
  policy: Policy,
  uploader: Uploader,
  id: NoticeId,
  events: [Event],
  day: Date,
) -> Report {
  claim if succeeds {
    every standing in result.uploaders {
      if standing.uploader == uploader and standing.strikes.has(id) {
        has_earned(policy, events, uploader, id)
      }
    }
  }

  var archive = Archive.new(policy)
  for at, event in events {
    invariant identical(archive_after(policy, events[..at]), some(archive))
    invariant every hash: Hash {
      if archive.counts(uploader, id, hash) { has_earned(policy, events[..at], uploader, id) }
    }

    archive.record(event)
  }

  archive.advance_to(day)
  Report.of(archive)
}

spec fn has_earned(policy: Policy, events: [Event], uploader: Uploader, id: NoticeId) -> Bool {
  last = events.last() else return false
  earlier = events[..events.size - 1]
  has_earned(policy, earlier, uploader, id)
    or (archive_after(policy, earlier) is some(archive)
      and any hash: Hash { archive.is_earned_by(last, uploader, id, hash) })
}

// The claimant can always withdraw a whole notice, and that leaves none of its claims standing.
pub fn claimant_can_withdraw(before: Archive, withdrawal: Withdrawal, date: Date) -> Archive {
  proved require before.notices.get(withdrawal.notice)?.claimant == withdrawal.claimant
  proved require withdrawal.files is none and date >= before.today

  claim succeeds and is_withdrawn(result, withdrawal.notice)

  var archive = copy before
  archive.record(Event { date, action: :withdrawal(withdrawal) })
  archive
}

// Once all of a notice's claims are withdrawn, nobody ever has a strike from it again.
pub fn strike_stays_removed(before: Archive, id: NoticeId, events: [Event], day: Date) -> Report {
  proved require before.notices.has(id) and is_withdrawn(before, id)

  claim if succeeds {
    every standing in result.uploaders { not standing.strikes.has(id) }
  }

  var archive = copy before
  for event in events {
    invariant archive.notices.has(id) and is_withdrawn(archive, id)

    archive.record(event)
  }

  archive.advance_to(day)
  Report.of(archive)
}

spec fn is_withdrawn(archive: Archive, id: NoticeId) -> Bool {
  every hash: Hash { archive.stage(id, hash) is none | some(:withdrawn(_)) }
}

// No list of files gets a counter notice or a withdrawal refused. A file that its notice didn't
// name keeps its claims as they were, including those of other notices.
pub fn stray_file_is_harmless(before: Archive, event: Event, notice: NoticeId) -> Archive {
  proved require event.action is :counter_notice(_) | :withdrawal(_)
  proved require event.action.replies_to() == notice and before.notices.has(notice)

  claim if event.date >= before.today
      and (event.action is :withdrawal(_) or before.policy.return_day(event.date) is not none) {
    succeeds
  }

  claim if succeeds {
    every id: NoticeId, hash: Hash {
      before.notices[notice].files.has(hash) or result.stage(id, hash) == before.stage(id, hash)
    }
  }

  var archive = copy before
  archive.record(event)
  archive
}

// An upload leaves a pack only by a removal from that pack or a replacement in it, which its own
// uploader, the pack's owner or the staff sent.
pub fn upload_is_safe(before: Archive, event: Event) -> Archive {
  claim if succeeds {
    every who: Uploader, pack: Pack, hash: Hash, name: Text {
      if before.stands(who, pack, hash, name) and not result.stands(who, pack, hash, name) {
        match event.action {
          :upload(sent) => sent.replace
            and sent.pack == pack
            and (sent.uploader == who or before.owner(pack) == sent.uploader)
          :removal(sent) =>
            sent.pack == pack and (sent.uploader == who or before.owner(pack) == sent.uploader)
          :staff_removal(sent) => sent.pack == pack
          else => false
        }
      }
    }
  }

  var archive = copy before
  archive.record(event)
  archive
}

// Nothing that an uploader can do, even a counter notice, puts a hidden file back on the spot.
pub fn uploader_cannot_restore(before: Archive, event: Event) -> Archive {
  proved require event.action is :upload(_) | :counter_notice(_) | :removal(_)

  claim if succeeds {
    every hash: Hash {
      if before.is_claimed_on(hash, event.date) { result.is_claimed_on(hash, event.date) }
    }
  }

  var archive = copy before
  archive.record(event)
  archive
}

// Taking a file out changes no claim, and gives or removes no strike.
pub fn removal_is_no_reply(before: Archive, event: Event) -> Archive {
  proved require event.action is :removal(_) | :staff_removal(_) and event.date == before.today

  claim if succeeds {
    every id: NoticeId, hash: Hash { result.stage(id, hash) == before.stage(id, hash) }
  }

  claim if succeeds {
    every who: Uploader, id: NoticeId, hash: Hash {
      strikes.is_struck_over(result, who, id, hash) == strikes.is_struck_over(before, who, id, hash)
    }
  }

  var archive = copy before
  archive.record(event)
  archive
}

// An upload, even one that replaces a file, changes no claim and removes no strike.
pub fn replacement_is_no_reply(before: Archive, upload: Upload) -> Archive {
  claim if succeeds {
    every id: NoticeId, hash: Hash { result.stage(id, hash) == before.stage(id, hash) }
  }

  claim if succeeds {
    every who: Uploader, id: NoticeId, hash: Hash {
      if strikes.is_struck_over(before, who, id, hash) {
        strikes.is_struck_over(result, who, id, hash)
      }
    }
  }

  var archive = copy before
  archive.record(Event { date: before.today, action: :upload(upload) })
  archive
}

// A replacement always stands afterward, and changes nothing under another name or in another pack.
pub fn replacement_keeps_to_its_name(before: Archive, upload: Upload, date: Date) -> Archive {
  claim if succeeds {
    result.stands(upload.uploader, upload.pack, upload.hash, upload.name)
  }

  claim if succeeds {
    every who: Uploader, pack: Pack, hash: Hash, name: Text {
      if pack != upload.pack or name != upload.name {
        result.stands(who, pack, hash, name) == before.stands(who, pack, hash, name)
      }
    }
  }

  // No old version of the sender's is left under that name, nor anyone's if they own the pack.
  claim if succeeds and upload.replace {
    every who: Uploader, hash: Hash {
      if result.stands(who, upload.pack, hash, upload.name) {
        if who == upload.uploader {
          hash == upload.hash
        } else {
          result.owner(upload.pack) != upload.uploader
        }
      }
    }
  }

  var archive = copy before
  archive.record(Event { date, action: :upload(upload) })
  archive
}

// A file is back by the day that a report gave, unless a notice, a suit or a judgment comes first.
pub fn file_returns(before: Archive, listed: HiddenFile, events: [Event], day: Date) -> Report {
  proved require listed.return_day is some(promised) and promised <= day
  proved require every event in events { not could_hide(event) }

  claim if succeeds and Report.of(before) returns earlier and earlier.hidden_files.has(listed) {
    not result.hidden_files.any(file => file.hash == listed.hash)
  }

  var archive = copy before
  for event in events {
    invariant archive.today >= before.today
    invariant if archive.today <= day and archive.is_claimed_on(listed.hash, day) {
      before.is_claimed_on(listed.hash, day)
    }

    archive.record(event)
  }

  archive.advance_to(day)
  Report.of(archive)
}

// So is a pack, unless it also gets an upload, which could be of a file that's under a claim. If
// a removal has emptied it, it's listed as empty.
pub fn pack_returns(before: Archive, listed: HiddenPack, events: [Event], day: Date) -> Report {
  proved require listed.return_day is some(promised) and promised <= day
  proved require every event in events {
    not could_hide(event) and not uploads_to(event, listed.pack)
  }

  claim if succeeds and Report.of(before) returns earlier and earlier.hidden_packs.has(listed) {
    result.shown_packs.has(listed.pack)
      or (result.empty_packs.has(listed.pack) and removes_from(events, listed.pack))
  }

  var archive = copy before
  for at, event in events {
    invariant archive.today >= before.today
    invariant removes_from(events[..at], listed.pack) or every hash: Hash {
      archive.holds(listed.pack, hash) == before.holds(listed.pack, hash)
    }

    invariant archive.owner(listed.pack) == before.owner(listed.pack)
    invariant every hash: Hash {
      if archive.holds(listed.pack, hash) { before.holds(listed.pack, hash) }
    }

    invariant every hash: Hash {
      if archive.today <= day and archive.is_claimed_on(hash, day) {
        before.is_claimed_on(hash, day)
      }
    }

    archive.record(event)
  }

  archive.advance_to(day)
  prove if Report.of(before) returns earlier and earlier.hidden_packs.has(listed) {
    before.packs.has(listed.pack) and every hash: Hash {
      not (before.holds(listed.pack, hash) and before.is_claimed_on(hash, day))
    }
  }

  prove every hash: Hash {
    if archive.is_file_hidden_unchecked(hash) { before.is_claimed_on(hash, day) }
  }

  prove if archive.hides_pack(listed.pack) {
    any hash: Hash {
      before.holds(listed.pack, hash) and before.is_claimed_on(hash, day)
    }
  }

  Report.of(archive)
}
