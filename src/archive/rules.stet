// The rules that `Archive.record` is proved to follow. They restate the code on purpose, and only
// claims use them.
part of archive

// Says whether an event could come next in a real history. Its sender and the stages of its claims
// don't matter here, since a reply that has no effect is still recorded. Nor do the files in a
// counter notice or a withdrawal.
pub spec fn Archive.is_valid(self, event: Event) -> Bool {
  event.date >= @today and event.action.has_hashes_of(@hash_digits) and match event.action {
    :upload(_) => true
    :notice(notice) => not @notices.has(notice.id)
    :counter_notice(counter) =>
      @notices.has(counter.notice) and @policy.return_day(event.date) is not none
    :withdrawal(withdrawal) => @notices.has(withdrawal.notice)
    :suit(filing) | :judgment(filing) | :dismissal(filing) =>
      @names_all(filing.notice, filing.files)
    :removal(removal) => @packs.has(removal.pack)
    :staff_removal(removal) => @packs.has(removal.pack)
  }
}

// Says whether there is such a notice, and it names every file that a reply lists.
spec fn Archive.names_all(self, id: NoticeId, listed: Hashes?) -> Bool {
  @notices.get(id) is some(notice)
    and if listed is some(files) {
      every hash in files { notice.files.has(hash) }
    } else {
      true
    }
}

spec fn Archive.is_mistake_in(self, event: Event, mistake: Mistake) -> Bool {
  match mistake {
    :out_of_order(date, today) => date == event.date and today == @today and date < today
    :repeated_notice(id) => event.action is :notice(notice) and notice.id == id and @notices.has(id)
    :unknown_notice(id) => event.action.replies_to() == id and not @notices.has(id)
    :unknown_pack(pack) => event.action.removes_from() == pack and not @packs.has(pack)
    :file_not_in_notice(id, hash) => event.action is :suit(_) | :judgment(_) | :dismissal(_)
      and event.action.is_about(id, hash)
      and @stage(id, hash) is none
    :wrong_hash_length(hash, expected) => event.action.brings(hash)
      and hash.digits() != expected
      and (@hash_digits else event.action.hash_digits()) == expected
    :endless_wait => event.action is :counter_notice(_) and @policy.return_day(event.date) is none
  }
}

// Says whether each pack has the owner that it had, or else the sender of the upload that made it.
spec fn keeps_owners(before: Archive, event: Event, after: Archive) -> Bool {
  every pack: Pack {
    after.owner(pack) == (before.owner(pack) else event.action.adds_to(pack))
  }
}

// Says whether the only new first upload is this one, if its sender had none of its file.
spec fn adds_uploader(before: Archive, upload: Upload, date: Date, after: Archive) -> Bool {
  every uploader: Uploader, hash: Hash {
    after.first_upload(uploader, hash)
      == if uploader == upload.uploader and hash == upload.hash {
        some(before.first_upload(uploader, hash) else date)
      } else {
        before.first_upload(uploader, hash)
      }
  }
}

// Says whether just the uploads stand that the event made, or that stood and weren't taken out.
spec fn moves_files(before: Archive, event: Event, after: Archive) -> Bool {
  every who: Uploader, pack: Pack, hash: Hash, name: Text {
    after.stands(who, pack, hash, name)
      == (event.action.is_upload_of(who, pack, hash, name)
        or (before.stands(who, pack, hash, name)
          and not event.action.takes_out(before.owner(pack), who, pack, hash, name)))
  }
}

// Says whether just the uploads count that did before the event, or that it made count.
spec fn judges(before: Archive, event: Event, after: Archive) -> Bool {
  every who: Uploader, id: NoticeId, hash: Hash {
    after.counts(who, id, hash)
      == ((before.counts(who, id, hash) or before.is_earned_by(event, who, id, hash))
        and after.stage(id, hash) is not some(:withdrawn(_)))
  }
}

// Says whether an event is someone's upload under an open claim, or a notice of a file that they
// have an upload of standing.
pub spec fn Archive.is_earned_by(
  self,
  event: Event,
  uploader: Uploader,
  id: NoticeId,
  hash: Hash,
) -> Bool {
  match event.action {
    :upload(upload) =>
      upload.uploader == uploader and upload.hash == hash and @is_open(id, hash, event.date)
    :notice(notice) => notice.id == id
      and notice.files.has(hash)
      and any pack: Pack, name: Text { @stands(uploader, pack, hash, name) }
    else => false
  }
}

// What an event does to a claim that it names, or none if it should do nothing.
spec fn Archive.next_stage(self, stage: Stage, event: Event, hash: Hash) -> Stage? {
  match event.action {
    :upload(_) | :notice(_) | :removal(_) | :staff_removal(_) => none
    :counter_notice(counter) => if @has_uploaded(counter.uploader, hash) {
      stage.after(:counter_notice, try @policy.return_day(event.date), is_listed: true)
    } else {
      none
    }
    :withdrawal(withdrawal) => if @is_claimant(withdrawal) {
      stage.after(:withdrawal, event.date, withdrawal.files is not none)
    } else {
      none
    }
    :suit(filing) => stage.after(:suit, event.date, filing.files is not none)
    :judgment(filing) => stage.after(:judgment, event.date, filing.files is not none)
    :dismissal(filing) => stage.after(:dismissal, event.date, filing.files is not none)
  }
}

// The only causes for a claim to have ended by `day`: its claimant gave it up, a court that it was
// before dismissed it, or an uploader countered it and the whole wait has passed since. Once it's
// upheld, a dismissal has to list its file.
spec fn Archive.may_end_by(self, event: Event, id: NoticeId, hash: Hash, day: Date) -> Bool {
  is_before_court = @stage(id, hash) is some(:in_court | :upheld)
  day >= event.date and match event.action {
    :withdrawal(withdrawal) => @is_claimant(withdrawal)
    :dismissal(filing) => @stage(id, hash) is some(:in_court)
      or (is_before_court and filing.files is some(listed) and listed.has(hash))
    :counter_notice(counter) => not is_before_court
      and @first_upload(counter.uploader, hash) is not none
      and @policy.return_day(event.date) is some(end)
      and day >= end
    :upload(_) | :notice(_) | :suit(_) | :judgment(_) | :removal(_) | :staff_removal(_) => false
  }
}

spec fn Archive.is_claimant(self, withdrawal: Withdrawal) -> Bool {
  @notices.get(withdrawal.notice) is some(notice) and notice.claimant == withdrawal.claimant
}
