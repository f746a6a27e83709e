// Finds an event's mistake before anything is changed, so that recording it can't fail partway.
part of archive

// Returns the day on which an event takes effect. That is its own date, except that a counter
// notice takes effect on its return day.
fn Archive.check(self, event: Event) -> Date fails Mistake {
  claim succeeds == @is_valid(event)
  claim if fails mistake { @is_mistake_in(event, mistake) }

  if event.date < @today { fail Mistake.out_of_order(event.date, @today) }
  match event.action {
    :upload(upload) => check_length(upload.hash, @hash_digits)
    :notice(notice) => @check_notice(notice)
    :counter_notice(counter) => {
      @check_known(counter.notice)
      return @policy.return_day(event.date) else fail Mistake.endless_wait
    }
    :withdrawal(withdrawal) => @check_known(withdrawal.notice)
    :suit(filing) | :judgment(filing) | :dismissal(filing) => @check_filing(filing)
    :removal(removal) => @check_removal(removal.pack, removal.hash)
    :staff_removal(removal) => @check_removal(removal.pack, removal.hash)
  }

  event.date
}

fn Archive.check_notice(self, notice: Notice) {
  if @notices.has(notice.id) { fail Mistake.repeated_notice(notice.id) }

  expected = @hash_digits else notice.files[0].digits()
  for hash in notice.files { check_length(hash, expected) }
}

fn Archive.check_known(self, id: NoticeId) {
  if not @notices.has(id) { fail Mistake.unknown_notice(id) }
}

// Of all replies, only a court filing has to keep to its notice's files, since ignoring a slip
// there could show a claimed file.
fn Archive.check_filing(self, filing: CourtFiling) {
  @check_known(filing.notice)
  listed = filing.files else return
  for hash in listed {
    if @stage(filing.notice, hash) is none { fail Mistake.file_not_in_notice(filing.notice, hash) }
  }
}

fn Archive.check_removal(self, pack: Pack, hash: Hash?) {
  if not @packs.has(pack) { fail Mistake.unknown_pack(pack) }
  if hash is some(given) { check_length(given, @hash_digits) }
}
