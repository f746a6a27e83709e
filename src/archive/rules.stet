// The rules that `Archive.record` is proved to follow. They restate the code on purpose, and only
// claims use them.
part of archive

// Says whether an event could come next in a real history. Its sender and the stages of its claims
// don't matter here, since a reply that has no effect is still recorded. Nor do the files in a
// counter notice or a withdrawal.
pub spec fn Archive.is_valid(self, event: Event) -> Bool {
  event.date >= @today and event.action.has_hashes_of(@hash_digits) and match event.action {
    :upload(_) => true
    :notice(notice) => not @notices.has(notice.id)
    :counter_notice(counter) =>
      @notices.has(counter.notice) and @policy.return_day(event.date) is not none
    :withdrawal(withdrawal) => @notices.has(withdrawal.notice)
    :suit(filing) | :judgment(filing) | :dismissal(filing) =>
      @names_all(filing.notice, filing.files)
    :removal(removal) => @packs.has(removal.pack)
    :staff_removal(removal) => @packs.has(removal.pack)
  }
}

// Says whether there is such a notice, and it names every file that a reply lists.
spec fn Archive.names_all(self, id: NoticeId, listed: Hashes?) -> Bool {
  @notices.get(id) is some(notice)
    and if listed is some(files) {
      every hash in files { notice.files.has(hash) }
    } else {
      true
    }
}

spec fn Archive.is_mistake_in(self, event: Event, mistake: Mistake) -> Bool {
  match mistake {
    :out_of_order(date, today) => date == event.date and today == @today and date < today
    :repeated_notice(id) => event.action is :notice(notice) and notice.id == id and @notices.has(id)
    :unknown_notice(id) => event.action.replies_to() == id and not @notices.has(id)
    :unknown_pack(pack) => event.action.removes_from() == pack and not @packs.has(pack)
    :file_not_in_notice(id, hash) => event.action is :suit(_) | :judgment(_) | :dismissal(_)
      and event.action.is_about(id, hash)
      and @stage(id, hash) is none
    :wrong_hash_length(hash, expected) => event.action.brings(hash)
      and hash.digits() != expected
      and (@hash_digits else event.action.hash_digits()) == expected
    :endless_wait => event.action is :counter_notice(_) and @policy.return_day(event.date) is none
  }
}

// Only an upload or a removal changes the packs, only an upload the uploaders, and only a notice
// the notices.
spec fn keeps_to_its_kind(before: Archive, event: Event, after: Archive) -> Bool {
  action = event.action
  (action is :upload(_) | :removal(_) | :staff_removal(_) or identical(after.packs, before.packs))
    and (action is :upload(_) or identical(after.uploaders, before.uploaders))
    and (action is :notice(_) or identical(after.notices, before.notices))
}

// The first hash sets the length of all the rest.
spec fn sets_hash_length(before: Archive, event: Event, after: Archive) -> Bool {
  after.hash_digits == (before.hash_digits else event.action.hash_digits())
}

// Only an upload makes a pack, and its sender owns it for good.
spec fn keeps_owners(before: Archive, event: Event, after: Archive) -> Bool {
  every pack: Pack {
    after.owner(pack) == (before.owner(pack) else event.action.adds_to(pack))
  }
}

// An upload stands from its line until a removal or a replacement takes it out, and nothing else
// stands.
spec fn moves_files(before: Archive, event: Event, after: Archive) -> Bool {
  every who: Uploader, pack: Pack, hash: Hash, name: Text {
    after.stands(who, pack, hash, name)
      == (event.action.is_upload_of(who, pack, hash, name)
        or (before.stands(who, pack, hash, name)
          and not event.action.takes_out(before.owner(pack), who, pack, hash, name)))
  }
}

// An upload makes just its sender an uploader of just its file, and keeps the day of their first
// upload.
spec fn adds_uploader(before: Archive, event: Event, after: Archive) -> Bool {
  :upload(upload) = event.action else return true
  every uploader: Uploader, hash: Hash {
    after.first_upload(uploader, hash)
      == if uploader == upload.uploader and hash == upload.hash {
        some(before.first_upload(uploader, hash) else event.date)
      } else {
        before.first_upload(uploader, hash)
      }
  }
}

// A notice is kept as it was sent, replaces no other, and opens a claim against each of its files.
spec fn adds_notice(before: Archive, event: Event, after: Archive) -> Bool {
  :notice(notice) = event.action else return true
  opens_claims = every hash in notice.files { after.stage(notice.id, hash) == Stage.noticed }
  opens_claims and not before.notices.has(notice.id) and every id: NoticeId {
    after.notices.get(id) == if id == notice.id { some(notice) } else { before.notices.get(id) }
  }
}

// An event touches no claim but those that it names. A reply from the right sender moves each of
// those, and one from anyone else doesn't.
spec fn moves_claims(before: Archive, event: Event, after: Archive) -> Bool {
  every id: NoticeId, hash: Hash {
    if not event.action.is_about(id, hash) {
      after.stage(id, hash) == before.stage(id, hash)
    } else if before.stage(id, hash) is some(stage) {
      after.stage(id, hash) == (before.next_stage(stage, event, hash) else stage)
    }
  }
}

// What an event does to a claim that it names, or none if it should do nothing.
spec fn Archive.next_stage(self, stage: Stage, event: Event, hash: Hash) -> Stage? {
  match event.action {
    :upload(_) | :notice(_) | :removal(_) | :staff_removal(_) => none
    :counter_notice(counter) => if @has_uploaded(counter.uploader, hash) {
      stage.after(:counter_notice, try @policy.return_day(event.date), is_listed: true)
    } else {
      none
    }
    :withdrawal(withdrawal) => if @is_claimant(withdrawal) {
      stage.after(:withdrawal, event.date, withdrawal.files is not none)
    } else {
      none
    }
    :suit(filing) => stage.after(:suit, event.date, filing.files is not none)
    :judgment(filing) => stage.after(:judgment, event.date, filing.files is not none)
    :dismissal(filing) => stage.after(:dismissal, event.date, filing.files is not none)
  }
}

// An upload counts toward a strike under a claim if it stood at the notice, or came while the claim
// was open. That is settled at its line or the notice's, and only a withdrawal undoes it.
spec fn counts_earning_uploads(before: Archive, event: Event, after: Archive) -> Bool {
  every who: Uploader, id: NoticeId, hash: Hash {
    after.counts(who, id, hash)
      == ((before.counts(who, id, hash) or before.is_earned_by(event, who, id, hash))
        and after.stage(id, hash) is not some(:withdrawn(_)))
  }
}

// Says whether an event is someone's upload under an open claim, or a notice of a file that they
// have an upload of standing.
pub spec fn Archive.is_earned_by(
  self,
  event: Event,
  uploader: Uploader,
  id: NoticeId,
  hash: Hash,
) -> Bool {
  match event.action {
    :upload(upload) =>
      upload.uploader == uploader and upload.hash == hash and @is_open(id, hash, event.date)
    :notice(notice) => notice.id == id
      and notice.files.has(hash)
      and any pack: Pack, name: Text { @stands(uploader, pack, hash, name) }
    else => false
  }
}

// A claim loses none of the days that it would have been open, without good cause.
spec fn ends_claims_only_for_cause(before: Archive, event: Event, after: Archive) -> Bool {
  every id: NoticeId, hash: Hash, day: Date {
    if before.is_open(id, hash, day) and not after.is_open(id, hash, day) {
      event.action.is_about(id, hash) and before.may_end_by(event, id, hash, day)
    }
  }
}

// The only causes for a claim to have ended by `day`: its claimant gave it up, a court that it was
// before dismissed it, or an uploader countered it and the whole wait has passed since. Once it's
// upheld, a dismissal has to list its file.
spec fn Archive.may_end_by(self, event: Event, id: NoticeId, hash: Hash, day: Date) -> Bool {
  is_before_court = @stage(id, hash) is some(:in_court | :upheld)
  day >= event.date and match event.action {
    :withdrawal(withdrawal) => @is_claimant(withdrawal)
    :dismissal(filing) => @stage(id, hash) is some(:in_court)
      or (is_before_court and filing.files is some(listed) and listed.has(hash))
    :counter_notice(counter) => not is_before_court
      and @first_upload(counter.uploader, hash) is not none
      and @policy.return_day(event.date) is some(end)
      and day >= end
    :upload(_) | :notice(_) | :suit(_) | :judgment(_) | :removal(_) | :staff_removal(_) => false
  }
}

spec fn Archive.is_claimant(self, withdrawal: Withdrawal) -> Bool {
  @notices.get(withdrawal.notice) is some(notice) and notice.claimant == withdrawal.claimant
}

// Only a notice, a suit or a judgment can hide a file on a day when it would have been shown.
spec fn hides_files_only_for_cause(before: Archive, event: Event, after: Archive) -> Bool {
  event.action is :notice(_) | :suit(_) | :judgment(_) or every hash: Hash, day: Date {
    if day >= event.date and after.is_claimed_on(hash, day) { before.is_claimed_on(hash, day) }
  }
}

// Nothing reopens a withdrawn claim, so its strike can't come back.
spec fn keeps_withdrawals(before: Archive, after: Archive) -> Bool {
  every id: NoticeId, hash: Hash {
    if before.stage(id, hash) is some(:withdrawn(day)) {
      after.stage(id, hash) == Stage.withdrawn(day)
    }
  }
}
