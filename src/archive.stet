// An archive's files, packs and claims, as they stand on one day.
import time { Date }
import ./contents { Contents, RemovalReason }
import ./events { Action, Event, Hashes, Notice, Upload, Withdrawal }
import ./names { Hash, NoticeId, Pack, Uploader }
import ./policy { Policy }
import ./stages { Reply, Stage }
import ./uploads { UploadLog }

// Claims are kept by file and never by pack, so a new pack has nothing to copy or to miss.
pub type Archive {
  pub readonly policy: Policy,
  pub readonly today: Date,
  pub readonly notices: Map<NoticeId, Notice> = Map(),
  pub readonly claims: Map<Hash, Map<NoticeId, Stage>> = Map(),
  pub readonly packs: Map<Pack, Contents> = Map(),
  // Who has uploaded each file, and when they first did.
  pub readonly uploaders: Map<Hash, Map<Uploader, Date>> = Map(),
  internal readonly uploads: Map<Hash, UploadLog> = Map(),
  pub readonly ignored: List<IgnoredReply> = [],
  pub readonly ignored_removals: List<IgnoredRemoval> = [],
  pub readonly hash_digits: Size? = none,  // The length of the history's first hash.
}
  // There is one claim for each file of each notice. None is lost, and none comes from nowhere.
  claim every id: NoticeId, hash: Hash {
    (@stage(id, hash) is not none) == (@notices.get(id) is some(notice) and notice.files.has(hash))
  }

  // A claim can reach any pack's file. It would miss one whose hash had another length, since that
  // hash was cut short or came from another function.
  claim every id: NoticeId, hash: Hash {
    if @stage(id, hash) is not none { @hash_digits == hash.digits() }
  }

  claim every pack: Pack, hash: Hash {
    if @holds(pack, hash) { @hash_digits == hash.digits() }
  }

  claim every pack: Pack {
    if @packs.has(pack) { @hash_digits is not none }
  }

  // Whoever has an upload standing is among the file's uploaders.
  claim every who: Uploader, pack: Pack, hash: Hash, name: Text {
    if @stands(who, pack, hash, name) { @first_upload(who, hash) is not none }
  }

  // No pack has counted a notice that's still to come.
  claim every pack: Pack {
    if @packs.get(pack) is some(contents) { contents.ends_by(@notices.size) }
  }

  // A file's log has no day that's still to come, and no claim that isn't real.
  claim every hash: Hash {
    if @uploads.get(hash) is some(log) { log.ends_by(@today) }
  }

  claim every id: NoticeId, hash: Hash {
    if @uploads.get(hash) is some(log) and log.past.has(id) { @stage(id, hash) is not none }
  }

// A reply that had no effect on one file. It may still have had one on the others that it named.
pub data IgnoredReply { date: Date, reply: Reply, notice: NoticeId, hash: Hash, reason: Reason }

pub type Reason = not_in_notice | not_an_uploader | not_the_claimant | wrong_stage(Stage)

// A removal that took nothing out. The staff's has no uploader.
pub data IgnoredRemoval {
  date: Date,
  uploader: Uploader?,
  pack: Pack,
  hash: Hash?,
  name: Text?,
  reason: RemovalReason,
}

// Something that can't be true of a real history.
pub type Mistake =
  | out_of_order(date: Date, today: Date)
  | repeated_notice(NoticeId)
  | unknown_notice(NoticeId)
  | unknown_pack(Pack)
  | file_not_in_notice(NoticeId, Hash)
  | wrong_hash_length(Hash, expected: Size)
  | endless_wait

Mistake is Shown {
  fn text(self) -> Text {
    match self {
      :out_of_order(date, today) => "{date} is out of order, since the history has reached {today}"
      :repeated_notice(id) => "there is already a notice {id}"
      :unknown_notice(id) => "there is no notice {id}"
      :unknown_pack(pack) => "there is no pack {pack}"
      :file_not_in_notice(id, hash) => "notice {id} doesn't name the file {hash}"
      :wrong_hash_length(hash, expected) =>
        "the hash {hash} has {hash.digits().with_noun("digit", "digits")}, "
          + "but the history's first hash has {expected}"
      :endless_wait => "the waiting period would run past the year 9999"
    }
  }
}

pub fn Archive.new(take policy: Policy) -> Archive {
  claim identical(result.policy, old policy)
  claim result.notices.is_empty() and result.claims.is_empty() and result.ignored.is_empty()
  claim result.packs.is_empty() and result.uploaders.is_empty() and result.hash_digits is none
  claim result.uploads.is_empty() and result.ignored_removals.is_empty()

  // No history starts too early for it.
  claim every day: Date { result.today <= day }

  Archive { policy, today: Date { year: 0, month: 1, day: 1 } }
}

// Lets time pass, which is all that it takes for a wait to run out.
pub fn Archive.advance_to(edit self, date: Date) fails Mistake {
  claim fails == (date < old @today)
  claim identical(self, Archive { ..old self, today: if succeeds { date } else { old @today } })

  if date < @today { fail Mistake.out_of_order(date, @today) }
  @today = date
}

// Advances to the event's date, and applies it.
pub fn Archive.record(edit self, event: Event) fails Mistake {
  claim if fails { identical(self, old self) } else { @today == event.date }
  claim identical(@policy, old @policy)

  // It refuses an event only for a mistake that the event really makes, and lets none through.
  claim if fails mistake { (old self).is_mistake_in(event, mistake) }
  claim succeeds == (old self).is_valid(event)

  // An event touches no claim but those that it names.
  claim every id: NoticeId, hash: Hash {
    if not event.action.is_about(id, hash) { @stage(id, hash) == (old self).stage(id, hash) }
  }

  // An upload always reaches its own pack.
  claim if event.action is :upload(upload)
      and event.date >= old @today
      and event.action.has_hashes_of(old @hash_digits) {
    succeeds and @holds(upload.pack, upload.hash) and @has_uploaded(upload.uploader, upload.hash)
  }

  // The first hash sets the length of all the rest.
  claim if succeeds {
    @hash_digits == (old @hash_digits else event.action.hash_digits())
  }

  // Only an upload or a removal changes the packs, only an upload the uploaders, and only a notice
  // the notices.
  claim if event.action is not :upload(_) | :removal(_) | :staff_removal(_) {
    identical(@packs, old @packs)
  }

  claim if event.action is not :upload(_) { identical(@uploaders, old @uploaders) }
  claim if event.action is not :notice(_) { identical(@notices, old @notices) }

  // Only an upload makes a pack, and its sender owns it for good.
  claim if succeeds { keeps_owners(old self, event, self) }

  // An upload stands from its line until a removal or a replacement takes it out, and nothing else
  // stands.
  claim if succeeds { moves_files(old self, event, self) }

  // An upload makes just its sender an uploader of just its file, and keeps the day of their first
  // upload.
  claim if succeeds and event.action is :upload(upload) {
    adds_uploader(old self, upload, event.date, self)
  }

  // An upload counts under a claim if it stood at the notice, or came while the claim was open.
  // That is settled at its line or the notice's, and only a withdrawal undoes it.
  claim if succeeds { judges(old self, event, self) }

  // A notice is kept as it was sent, and replaces no other.
  claim if succeeds and event.action is :notice(notice) {
    not (old @notices).has(notice.id) and every id: NoticeId {
      @notices.get(id) == if id == notice.id { some(notice) } else { (old @notices).get(id) }
    }
  }

  // A new notice always opens a claim against each of its files.
  claim if event.action is :notice(notice)
      and event.date >= old @today
      and not (old @notices).has(notice.id)
      and event.action.has_hashes_of(old @hash_digits) {
    succeeds and every hash in notice.files { @stage(notice.id, hash) == Stage.noticed }
  }

  // A reply from the right sender moves each claim that it names, and one from anyone else doesn't.
  claim if succeeds {
    every id: NoticeId, hash: Hash {
      if event.action.is_about(id, hash) and (old self).stage(id, hash) is some(stage) {
        @stage(id, hash) == ((old self).next_stage(stage, event, hash) else stage)
      }
    }
  }

  // The claimant can always withdraw a whole notice, and that leaves none of its claims standing.
  claim if event.action is :withdrawal(withdrawal)
      and withdrawal.files is none
      and event.date >= old @today
      and (old self).is_claimant(withdrawal) {
    succeeds and every hash: Hash {
      @stage(withdrawal.notice, hash) is none | some(:withdrawn(_))
    }
  }

  // Nothing that an uploader can do, even a counter notice, puts a hidden file back on the spot.
  claim if event.action is :upload(_) | :counter_notice(_) | :removal(_) {
    every hash: Hash {
      if (old self).is_claimed_on(hash, event.date) { @is_claimed_on(hash, event.date) }
    }
  }

  // A claim loses none of the days that it would have been open, without good cause.
  claim every id: NoticeId, hash: Hash, day: Date {
    if (old self).is_open(id, hash, day) and not @is_open(id, hash, day) {
      event.action.is_about(id, hash) and (old self).may_end_by(event, id, hash, day)
    }
  }

  // Only a notice, a suit or a judgment can hide a file on a day when it would have been shown.
  claim if event.action is not :notice(_) | :suit(_) | :judgment(_) {
    every hash: Hash, day: Date {
      if day >= event.date and @is_claimed_on(hash, day) { (old self).is_claimed_on(hash, day) }
    }
  }

  // Nothing reopens a withdrawn claim, so its strike can't come back.
  claim every id: NoticeId, hash: Hash {
    if (old self).stage(id, hash) is some(:withdrawn(day)) {
      @stage(id, hash) == Stage.withdrawn(day)
    }
  }

  if event.date < @today { fail Mistake.out_of_order(event.date, @today) }
  match event.action {
    :upload(upload) => @add_upload(upload, event.date)
    :notice(notice) => @add_notice(notice)
    :counter_notice(counter) => @add_reply(event, :counter_notice, counter.notice, counter.files)
    :withdrawal(withdrawal) => @add_reply(event, :withdrawal, withdrawal.notice, withdrawal.files)
    :suit(filing) => @add_reply(event, :suit, filing.notice, filing.files)
    :judgment(filing) => @add_reply(event, :judgment, filing.notice, filing.files)
    :dismissal(filing) => @add_reply(event, :dismissal, filing.notice, filing.files)
    :removal(sent) => @add_removal(event.date, sent.uploader, sent.pack, sent.hash, sent.name)
    :staff_removal(sent) => @add_removal(event.date, none, sent.pack, sent.hash, sent.name)
  }

  prove if event.action is not :notice(_) | :suit(_) | :judgment(_) {
    every id: NoticeId, hash: Hash, day: Date {
      if day >= event.date and @is_open(id, hash, day) { (old self).is_open(id, hash, day) }
    }
  }

  @today = event.date
}

// Says whether an event could come next in a real history. Its sender and the stages of its claims
// don't matter here, since a reply that has no effect is still recorded. Nor do the files in a
// counter notice or a withdrawal.
pub spec fn Archive.is_valid(self, event: Event) -> Bool {
  event.date >= @today and event.action.has_hashes_of(@hash_digits) and match event.action {
    :upload(_) => true
    :notice(notice) => not @notices.has(notice.id)
    :counter_notice(counter) =>
      @notices.has(counter.notice) and @policy.return_day(event.date) is not none
    :withdrawal(withdrawal) => @notices.has(withdrawal.notice)
    :suit(filing) | :judgment(filing) | :dismissal(filing) =>
      @names_all(filing.notice, filing.files)
    :removal(removal) => @packs.has(removal.pack)
    :staff_removal(removal) => @packs.has(removal.pack)
  }
}

// Says whether there is such a notice, and it names every file that a reply lists.
spec fn Archive.names_all(self, id: NoticeId, listed: Hashes?) -> Bool {
  @notices.get(id) is some(notice)
    and if listed is some(files) {
      every hash in files { notice.files.has(hash) }
    } else {
      true
    }
}

spec fn Archive.is_mistake_in(self, event: Event, mistake: Mistake) -> Bool {
  match mistake {
    :out_of_order(date, today) => date == event.date and today == @today and date < today
    :repeated_notice(id) => event.action is :notice(notice) and notice.id == id and @notices.has(id)
    :unknown_notice(id) => event.action.replies_to() == id and not @notices.has(id)
    :unknown_pack(pack) => event.action.removes_from() == pack and not @packs.has(pack)
    :file_not_in_notice(id, hash) => event.action is :suit(_) | :judgment(_) | :dismissal(_)
      and event.action.is_about(id, hash)
      and @stage(id, hash) is none
    :wrong_hash_length(hash, expected) => event.action.brings(hash)
      and hash.digits() != expected
      and (@hash_digits else event.action.hash_digits()) == expected
    :endless_wait => event.action is :counter_notice(_) and @policy.return_day(event.date) is none
  }
}

// Says whether each pack has the owner that it had, or else the sender of the upload that made it.
spec fn keeps_owners(before: Archive, event: Event, after: Archive) -> Bool {
  every pack: Pack {
    after.owner(pack) == (before.owner(pack) else event.action.adds_to(pack))
  }
}

// Says whether the only new first upload is this one, if its sender had none of its file.
spec fn adds_uploader(before: Archive, upload: Upload, date: Date, after: Archive) -> Bool {
  every uploader: Uploader, hash: Hash {
    after.first_upload(uploader, hash)
      == if uploader == upload.uploader and hash == upload.hash {
        some(before.first_upload(uploader, hash) else date)
      } else {
        before.first_upload(uploader, hash)
      }
  }
}

// Says whether just the uploads stand that the event made, or that stood and weren't taken out.
spec fn moves_files(before: Archive, event: Event, after: Archive) -> Bool {
  every who: Uploader, pack: Pack, hash: Hash, name: Text {
    after.stands(who, pack, hash, name)
      == (event.action.is_upload_of(who, pack, hash, name)
        or (before.stands(who, pack, hash, name)
          and not event.action.takes_out(before.owner(pack), who, pack, hash, name)))
  }
}

// Says whether just the uploads count that did before the event, or that it made count.
spec fn judges(before: Archive, event: Event, after: Archive) -> Bool {
  every who: Uploader, id: NoticeId, hash: Hash {
    after.counts(who, id, hash)
      == ((before.counts(who, id, hash) or before.is_earned_by(event, who, id, hash))
        and after.stage(id, hash) is not some(:withdrawn(_)))
  }
}

// Says whether an event is someone's upload under an open claim, or a notice of a file that they
// have an upload of standing.
pub spec fn Archive.is_earned_by(
  self,
  event: Event,
  uploader: Uploader,
  id: NoticeId,
  hash: Hash,
) -> Bool {
  match event.action {
    :upload(upload) =>
      upload.uploader == uploader and upload.hash == hash and @is_open(id, hash, event.date)
    :notice(notice) => notice.id == id
      and notice.files.has(hash)
      and any pack: Pack, name: Text { @stands(uploader, pack, hash, name) }
    else => false
  }
}

// What an event does to a claim that it names, or none if it should do nothing.
spec fn Archive.next_stage(self, stage: Stage, event: Event, hash: Hash) -> Stage? {
  match event.action {
    :upload(_) | :notice(_) | :removal(_) | :staff_removal(_) => none
    :counter_notice(counter) => if @has_uploaded(counter.uploader, hash) {
      stage.after(:counter_notice, try @policy.return_day(event.date), is_listed: true)
    } else {
      none
    }
    :withdrawal(withdrawal) => if @is_claimant(withdrawal) {
      stage.after(:withdrawal, event.date, withdrawal.files is not none)
    } else {
      none
    }
    :suit(filing) => stage.after(:suit, event.date, filing.files is not none)
    :judgment(filing) => stage.after(:judgment, event.date, filing.files is not none)
    :dismissal(filing) => stage.after(:dismissal, event.date, filing.files is not none)
  }
}

// The only causes for a claim to have ended by `day`: its claimant gave it up, a court that it was
// before dismissed it, or an uploader countered it and the whole wait has passed since. Once it's
// upheld, a dismissal has to list its file.
spec fn Archive.may_end_by(self, event: Event, id: NoticeId, hash: Hash, day: Date) -> Bool {
  is_before_court = @stage(id, hash) is some(:in_court | :upheld)
  day >= event.date and match event.action {
    :withdrawal(withdrawal) => @is_claimant(withdrawal)
    :dismissal(filing) => @stage(id, hash) is some(:in_court)
      or (is_before_court and filing.files is some(listed) and listed.has(hash))
    :counter_notice(counter) => not is_before_court
      and @first_upload(counter.uploader, hash) is not none
      and @policy.return_day(event.date) is some(end)
      and day >= end
    :upload(_) | :notice(_) | :suit(_) | :judgment(_) | :removal(_) | :staff_removal(_) => false
  }
}

spec fn Archive.is_claimant(self, withdrawal: Withdrawal) -> Bool {
  @notices.get(withdrawal.notice) is some(notice) and notice.claimant == withdrawal.claimant
}

fn Archive.add_upload(edit self, upload: Upload, date: Date) {
  proved require @today <= date
  spec event = Event { date, action: :upload(upload) }

  claim if fails { identical(self, old self) }
  claim succeeds == event.action.has_hashes_of(old @hash_digits)
  claim if succeeds {
    @holds(upload.pack, upload.hash) and @has_uploaded(upload.uploader, upload.hash)
  }

  claim if succeeds { moves_files(old self, event, self) }
  claim if succeeds { judges(old self, event, self) }
  claim if succeeds { keeps_owners(old self, event, self) }
  claim if succeeds { adds_uploader(old self, upload, date, self) }

  @hash_digits = @common_length([upload.hash])
  @add_uploader(upload.uploader, upload.hash, date)
  @add_to_pack(upload)
}

fn Archive.add_to_pack(edit self, upload: Upload) {
  proved require @hash_digits == upload.hash.digits()
  proved require @first_upload(upload.uploader, upload.hash) is not none

  claim identical(self, Archive { ..old self, packs: @packs }) and keeps_past(old self, self)
  claim counts_the_same(old self, self)
  claim @stands(upload.uploader, upload.pack, upload.hash, upload.name)
  claim every pack: Pack {
    @owner(pack) == ((old self).owner(pack) else Action.upload(upload).adds_to(pack))
  }

  claim every who: Uploader, pack: Pack, hash: Hash, name: Text {
    @stands(who, pack, hash, name)
      == (Action.upload(upload).is_upload_of(who, pack, hash, name)
        or ((old self).stands(who, pack, hash, name)
          and not Action.upload(upload).takes_out((old self).owner(pack), who, pack, hash, name)))
  }

  edit contents = @packs.get_or_insert_by(upload.pack, () => Contents(upload.uploader))
  if upload.replace {
    _ = contents.remove(upload.uploader, none, upload.name, @notices.size)
  }

  contents.add(upload.uploader, upload.hash, upload.name, @notices.size)

  prove every who: Uploader, pack: Pack, hash: Hash, name: Text {
    if @stands(who, pack, hash, name) and hash != upload.hash {
      (old self).stands(who, pack, hash, name)
    }
  }

  prove every pack: Pack, hash: Hash {
    if @holds(pack, hash) and hash != upload.hash { (old self).holds(pack, hash) }
  }
}

spec fn counts_the_same(before: Archive, after: Archive) -> Bool {
  every who: Uploader, id: NoticeId, hash: Hash {
    after.counts(who, id, hash) == before.counts(who, id, hash)
  }
}

// Says whether just the same uploads stood at each notice so far.
spec fn keeps_past(before: Archive, after: Archive) -> Bool {
  every who: Uploader, pack: Pack, hash: Hash, number: Int {
    if number < before.notices.size {
      after.stood_in(who, pack, hash, number) == before.stood_in(who, pack, hash, number)
    }
  }
}

fn Archive.add_uploader(edit self, uploader: Uploader, hash: Hash, date: Date) {
  proved require @today <= date

  claim every who: Uploader, file: Hash {
    @first_upload(who, file)
      == if who == uploader and file == hash {
        some((old self).first_upload(who, file) else date)
      } else {
        (old self).first_upload(who, file)
      }
  }

  claim every who: Uploader, id: NoticeId, file: Hash {
    @counts(who, id, file)
      == ((old self).counts(who, id, file)
        or (who == uploader
          and file == hash
          and @is_open(id, file, date)
          and @stage(id, file) is not some(:withdrawn(_))))
  }

  edit uploaders = @uploaders.get_or_insert(hash, Map())
  if not uploaders.has(uploader) { uploaders[uploader] = date }

  if @claims.has(hash) {
    @uploads.get_or_insert(hash, UploadLog()).add(uploader, date)
  }

  @today = date  // A log can't be ahead of its archive.
}

// The staff's removals have no sender.
fn Archive.add_removal(
  edit self,
  date: Date,
  sender: Uploader?,
  pack: Pack,
  hash: Hash?,
  name: Text?,
) {
  claim if fails { identical(self, old self) }
  claim identical(self, Archive { ..old self, packs: @packs, ignored_removals: @ignored_removals })
  claim keeps_past(old self, self)
  claim counts_the_same(old self, self)
  claim every other: Pack { @owner(other) == (old self).owner(other) }
  claim every who: Uploader, other: Pack, file: Hash, called: Text {
    @stands(who, other, file, called)
      == ((old self).stands(who, other, file, called)
        and not (succeeds
          and other == pack
          and (hash else file) == file
          and (name else called) == called
          and (sender is none or sender == who or sender == @owner(pack))))
  }

  if not @packs.has(pack) { fail Mistake.unknown_pack(pack) }
  if hash is some(given) { _ = @common_length([given]) }

  if @packs[pack].remove(sender, hash, name, @notices.size) is some(reason) {
    @ignored_removals.push(IgnoredRemoval { date, uploader: sender, pack, hash, name, reason })
  }

  prove every who: Uploader, other: Pack, file: Hash, called: Text {
    if @stands(who, other, file, called) { (old self).stands(who, other, file, called) }
  }

  prove every other: Pack, file: Hash {
    if @holds(other, file) { (old self).holds(other, file) }
  }
}

fn Archive.add_notice(edit self, notice: Notice) {
  spec length = old @hash_digits else notice.files[0].digits()

  claim if fails { identical(self, old self) } else { @hash_digits == length }
  claim succeeds
    == (not (old @notices).has(notice.id)
      and every hash in notice.files { hash.digits() == length })
  claim if fails mistake {
    match mistake {
      :repeated_notice(id) => id == notice.id and @notices.has(id)
      :wrong_hash_length(hash, wanted) =>
        wanted == length and notice.files.has(hash) and hash.digits() != length
      else => false
    }
  }

  claim every id: NoticeId, hash: Hash {
    @stage(id, hash)
      == if succeeds and id == notice.id and notice.files.has(hash) {
        some(Stage.noticed)
      } else {
        (old self).stage(id, hash)
      }
  }

  claim if succeeds {
    every id: NoticeId {
      @notices.get(id) == if id == notice.id { some(notice) } else { (old @notices).get(id) }
    }
  }

  claim if succeeds {
    every who: Uploader, id: NoticeId, hash: Hash {
      @counts(who, id, hash)
        == if id == notice.id {
          notice.files.has(hash)
            and any pack: Pack, name: Text { (old self).stands(who, pack, hash, name) }
        } else {
          (old self).counts(who, id, hash)
        }
    }
  }

  if @notices.has(notice.id) { fail Mistake.repeated_notice(notice.id) }

  @hash_digits = @common_length(notice.files)
  prove every pack: Pack {
    if @packs.get(pack) is some(contents) { contents.is_ready_for(@notices.size) }
  } by {
    if @packs.get(pack) is some(contents) { contents.next_notice(@notices.size) }
  }

  @notices[notice.id] = notice
  for at, hash in notice.files {
    invariant every file: Hash {
      if @uploads.get(file) is some(log) { log.ends_by(@today) }
    }

    invariant every id: NoticeId, file: Hash {
      if @uploads.get(file) is some(log) and log.past.has(id) {
        @claims.get(file) is some(claims) and claims.has(id)
      }
    }

    invariant every who: Uploader, id: NoticeId, file: Hash, stage: Stage {
      logs(@uploads, who, id, file, stage)
        == (logs(old @uploads, who, id, file, stage)
          and not (id == notice.id and notice.files[..at].has(file)))
    }

    invariant every id: NoticeId, file: Hash {
      @stage(id, file)
        == if id == notice.id and notice.files[..at].has(file) {
          some(Stage.noticed)
        } else {
          (old self).stage(id, file)
        }
    }

    @claims.get_or_insert(hash, Map()).set(notice.id, :noticed)
    if edit @uploads.get(hash) is some(log) { log.open_claim(notice.id) }
  }

  prove @notices.position(notice.id) == (old @notices).size
  prove every id: NoticeId {
    id == notice.id or @notices.position(id) == (old @notices).position(id)
  }

  prove every who: Uploader, hash: Hash {
    @stood_at(who, notice.id, hash)
      == any pack: Pack, name: Text { (old self).stands(who, pack, hash, name) }
  }
}

// Returns the length that every hash in the history has to have, and fails unless these do.
fn Archive.common_length(self, hashes: Hashes) -> Size {
  spec length = @hash_digits else hashes[0].digits()

  claim if succeeds {
    result == length and every hash in hashes { hash.digits() == length }
  }

  claim if fails mistake {
    mistake is :wrong_hash_length(hash, wanted)
      and wanted == length
      and hashes.has(hash)
      and hash.digits() != length
  }

  expected = @hash_digits else hashes[0].digits()
  for hash in hashes {
    if hash.digits() != expected { fail Mistake.wrong_hash_length(hash, expected) }
  }

  expected
}

fn Archive.add_reply(edit self, event: Event, reply: Reply, notice: NoticeId, listed: Hashes?) {
  proved require @today <= event.date and match event.action {
    :upload(_) | :notice(_) | :removal(_) | :staff_removal(_) => false
    :counter_notice(sent) =>
      reply is :counter_notice and notice == sent.notice and listed == sent.files
    :withdrawal(sent) => reply is :withdrawal and notice == sent.notice and listed == sent.files
    :suit(sent) => reply is :suit and notice == sent.notice and listed == sent.files
    :judgment(sent) => reply is :judgment and notice == sent.notice and listed == sent.files
    :dismissal(sent) => reply is :dismissal and notice == sent.notice and listed == sent.files
  }

  claim if fails { identical(self, old self) }
  claim succeeds
    == ((old self).names_all(notice, if reply.is_filing() { listed } else { none })
      and (reply is not :counter_notice or @policy.return_day(event.date) is not none))

  claim if fails mistake {
    match mistake {
      :unknown_notice(id) => id == notice and not @notices.has(id)
      :file_not_in_notice(id, hash) => reply.is_filing()
        and id == notice
        and events.covers(listed, hash)
        and (old self).stage(id, hash) is none
      :endless_wait => reply is :counter_notice and @policy.return_day(event.date) is none
      else => false
    }
  }

  claim keeps_verdicts(old self, self)
  claim every id: NoticeId, hash: Hash {
    @stage(id, hash)
      == if succeeds
          and event.action.is_about(id, hash)
          and (old self).stage(id, hash) is some(was) {
            some((old self).next_stage(was, event, hash) else was)
          } else {
            (old self).stage(id, hash)
          }
  }

  files = @files_in_reply(reply, notice, listed)
  is_listed = listed is not none
  effective = if reply is :counter_notice {
    @policy.return_day(event.date) else fail Mistake.endless_wait
  } else {
    event.date
  }

  // The reply names just the claims that the loop visits.
  prove every id: NoticeId, hash: Hash {
    if @stage(id, hash) is not none {
      event.action.is_about(id, hash) == (id == notice and files.has(hash))
    }
  }

  // The loop does to each what the reply should.
  prove every hash: Hash, stage: Stage {
    @next_stage(stage, event, hash)
      == if @objection_to_sender(event.action, hash) is none {
        stage.after(reply, effective, is_listed)
      } else {
        none
      }
  }

  for hash in files {
    invariant keeps_verdicts(old self, self)
    invariant every id: NoticeId, file: Hash {
      if id == notice
          and files.has(file)
          and not _rest.has(file)
          and (old self).stage(id, file) is some(was) {
        @stage(id, file)
          == if (old self).objection_to_sender(event.action, file) is none {
            was.after(reply, effective, is_listed) else was
          } else {
            was
          }
      } else {
        @stage(id, file) == (old self).stage(id, file)
      }
    }

    stage = @stage(notice, hash) else {
      @ignored.push(IgnoredReply { date: event.date, reply, notice, hash, reason: :not_in_notice })
      continue
    }

    objection = @objection_to_sender(event.action, hash)
    if objection is none and stage.after(reply, effective, is_listed) is some(next) {
      @move_claim(notice, hash, stage, next, event.date)
    } else {
      reason = objection else :wrong_stage(stage)
      @ignored.push(IgnoredReply { date: event.date, reply, notice, hash, reason })
    }
  }
}

fn Archive.move_claim(edit self, id: NoticeId, hash: Hash, stage: Stage, next: Stage, date: Date) {
  proved require @today <= date and @stage(id, hash) == stage and stage is not :withdrawn(_)

  claim every other: NoticeId, file: Hash {
    @stage(other, file)
      == if other == id and file == hash { some(next) } else { (old self).stage(other, file) }
  }

  claim keeps_verdicts(old self, self)

  @claims[hash][id] = next
  if next is :withdrawn(_) { return }  // It will never strike anyone again.
  if edit @uploads.get(hash) is some(log) { log.move_claim(id, stage, next, date) }
}

// Says whether just the same uploads count as before, apart from those under a withdrawn claim.
spec fn keeps_verdicts(before: Archive, after: Archive) -> Bool {
  every who: Uploader, id: NoticeId, hash: Hash {
    after.counts(who, id, hash)
      == (before.counts(who, id, hash) and after.stage(id, hash) is not some(:withdrawn(_)))
  }
}

fn Archive.objection_to_sender(self, action: Action, hash: Hash) -> Reason? {
  match action {
    :counter_notice(counter) if not @has_uploaded(counter.uploader, hash) => :not_an_uploader
    :withdrawal(withdrawal) if withdrawal.claimant != @notices[withdrawal.notice].claimant =>
      :not_the_claimant
    else => none
  }
}

// Returns the files that a reply is about. A court filing fails unless its notice named them all,
// since ignoring a slip there could show a claimed file.
fn Archive.files_in_reply(self, reply: Reply, id: NoticeId, listed: Hashes?) -> Set<Hash> {
  claim succeeds == @names_all(id, if reply.is_filing() { listed } else { none })
  claim if fails mistake {
    match mistake {
      :unknown_notice(named) => named == id and not @notices.has(id)
      :file_not_in_notice(named, hash) => reply.is_filing()
        and named == id
        and events.covers(listed, hash)
        and @stage(id, hash) is none
      else => false
    }
  }

  notice = @notices.get(id) else fail Mistake.unknown_notice(id)
  files = Set.of(listed else notice.files)
  if not reply.is_filing() { return files }

  for hash in files {
    if @stage(id, hash) is none { fail Mistake.file_not_in_notice(id, hash) }
  }

  files
}

fn Archive.has_uploaded(self, uploader: Uploader, hash: Hash) -> Bool {
  claim result == (@first_upload(uploader, hash) is not none)

  @uploaders.get(hash) is some(uploaders) and uploaders.has(uploader)
}

// The day on which someone first uploaded a file, or none if they never have.
pub spec fn Archive.first_upload(self, uploader: Uploader, hash: Hash) -> Date? {
  (try @uploaders.get(hash)).get(uploader)
}

// Says whether someone has an upload that counts under a claim that isn't withdrawn. The claims on
// `record` say which uploads do.
internal spec fn Archive.counts(self, uploader: Uploader, id: NoticeId, hash: Hash) -> Bool {
  @stage(id, hash) is some(stage)
    and stage is not :withdrawn(_)
    and (@stood_at(uploader, id, hash) or @came_while_open(uploader, id, hash))
}

internal spec fn Archive.stood_at(self, uploader: Uploader, id: NoticeId, hash: Hash) -> Bool {
  @notices.position(id) is some(number)
    and any pack: Pack { @stood_in(uploader, pack, hash, number) }
}

internal spec fn Archive.stood_in(
  self,
  who: Uploader,
  pack: Pack,
  hash: Hash,
  number: Int,
) -> Bool {
  @packs.get(pack) is some(contents) and contents.stood_at(who, hash, number)
}

internal spec fn Archive.came_while_open(
  self,
  uploader: Uploader,
  id: NoticeId,
  hash: Hash,
) -> Bool {
  @stage(id, hash) is some(stage) and logs(@uploads, uploader, id, hash, stage)
}

spec fn logs(
  uploads: Map<Hash, UploadLog>,
  who: Uploader,
  id: NoticeId,
  hash: Hash,
  stage: Stage,
) -> Bool {
  uploads.get(hash) is some(log) and log.counts(who, id, stage)
}

pub spec fn Archive.owner(self, pack: Pack) -> Uploader? { (try @packs.get(pack)).owner }

// Says whether someone has an upload of a file standing in a pack under a name.
pub spec fn Archive.stands(self, uploader: Uploader, pack: Pack, hash: Hash, name: Text) -> Bool {
  @packs.get(pack) is some(contents) and contents.stands(uploader, hash, name)
}

pub spec fn Archive.holds(self, pack: Pack, hash: Hash) -> Bool {
  @packs.get(pack) is some(contents) and contents.holds(hash)
}

pub spec fn Archive.holds_as(self, pack: Pack, hash: Hash, name: Text) -> Bool {
  @packs.get(pack) is some(contents) and contents.holds_as(hash, name)
}

// Returns none if that notice didn't name that file.
pub fn Archive.stage(self, notice: NoticeId, hash: Hash) -> Stage? {
  (try @claims.get(hash)).get(notice)
}

pub spec fn Archive.is_open(self, id: NoticeId, hash: Hash, day: Date) -> Bool {
  @stage(id, hash) is some(stage) and stage.is_open(day)
}

pub spec fn Archive.is_claimed_on(self, hash: Hash, day: Date) -> Bool {
  any id: NoticeId { @stage(id, hash) is some(stage) and stage.is_open(day) }
}

// Says whether a hash is as long as the archive's. Any is, until the archive has its first.
pub spec fn Archive.fits(self, hash: Hash) -> Bool {
  @hash_digits is none or @hash_digits == hash.digits()
}

// No claim can name a hash of another length, so its file would always seem free to show.
internal fn Archive.check_length(self, hash: Hash) fails Mistake {
  claim succeeds == @fits(hash)
  claim if fails mistake {
    mistake is :wrong_hash_length(given, wanted) and given == hash and @hash_digits == wanted
  }

  expected = @hash_digits else return
  if hash.digits() != expected { fail Mistake.wrong_hash_length(hash, expected) }
}

// Fails for a hash of another length than the archive's, as an upload of it would.
pub fn Archive.is_file_hidden(self, hash: Hash) -> Bool fails Mistake {
  claim succeeds == @fits(hash)
  claim if succeeds { result == @is_claimed_on(hash, @today) }

  @check_length(hash)
  @has_open_claim(hash)
}

// This is for the archive's own hashes. A caller's goes through `is_file_hidden`.
internal fn Archive.has_open_claim(self, hash: Hash) -> Bool {
  claim result == @is_claimed_on(hash, @today)

  claims = @claims.get(hash) else return false
  claims.any((_, stage) => stage.is_open(@today))
}

// A pack is one download, so a single hidden file hides all of it.
pub spec fn Archive.hides_pack(self, pack: Pack) -> Bool {
  any hash: Hash { @holds(pack, hash) and @is_claimed_on(hash, @today) }
}

pub fn Archive.is_pack_hidden(self, pack: Pack) -> Bool {
  claim result == @hides_pack(pack)

  contents = @packs.get(pack) else return false
  proof contents.each_stands()

  // A file may have many uploads and many claims, so its claims are looked at only once.
  var cleared = Set<Hash>()
  for at, stay in contents.stays {
    invariant every seen in contents.stays[..at] {
      if seen.stands() { not @is_claimed_on(seen.hash, @today) }
    }

    invariant every hash: Hash {
      if cleared.has(hash) { not @is_claimed_on(hash, @today) }
    }

    if not stay.stands() or not @claims.has(stay.hash) or cleared.has(stay.hash) { continue }
    if @has_open_claim(stay.hash) { return true }
    cleared.add(stay.hash)
  }

  false
}

// Says whether a pack has had uploads, and all of them have been taken out.
pub fn Archive.is_pack_empty(self, pack: Pack) -> Bool {
  claim result == (@packs.has(pack) and every hash: Hash { not @holds(pack, hash) })

  @packs.get(pack) is some(contents) and contents.is_empty()
}
