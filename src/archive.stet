// An archive's files, packs and claims, as they stand on one day.
import time { Date }
import ./contents { Contents, RemovalReason }
import ./events { Action, CourtFiling, Event, Hashes, Notice, Upload, Withdrawal }
import ./mistakes { Mistake, check_length }
import ./names { Claimant, Hash, NoticeId, Pack, Uploader }
import ./policy { Policy }
import ./stages { Reply, Stage }
import ./uploads { UploadLog }

part archive/checks, archive/packs, archive/notices, archive/replies, archive/answers
part archive/rules, archive/terms

// Claims are kept by file and never by pack, so a new pack has nothing to copy or to miss.
pub type Archive {
  pub readonly policy: Policy,
  pub readonly today: Date,
  pub readonly notices: Map<NoticeId, Notice> = Map(),
  pub readonly claims: Map<Hash, Map<NoticeId, Stage>> = Map(),
  pub readonly packs: Map<Pack, Contents> = Map(),
  // Who has uploaded each file, and when they first did.
  pub readonly uploaders: Map<Hash, Map<Uploader, Date>> = Map(),
  internal readonly uploads: Map<Hash, UploadLog> = Map(),
  pub readonly ignored: List<IgnoredReply> = [],
  pub readonly ignored_removals: List<IgnoredRemoval> = [],
  pub readonly hash_digits: Size? = none,  // The length of the history's first hash.
}
  // There is one claim for each file of each notice. None is lost, and none comes from nowhere.
  claim every id: NoticeId, hash: Hash {
    (@stage(id, hash) is not none) == (@notices.get(id) is some(notice) and notice.files.has(hash))
  }

  // A claim can reach any pack's file. It would miss one whose hash had another length, since that
  // hash was cut short or came from another function.
  claim every id: NoticeId, hash: Hash {
    if @stage(id, hash) is not none { @hash_digits == hash.digits() }
  }

  claim every pack: Pack, hash: Hash {
    if @holds(pack, hash) { @hash_digits == hash.digits() }
  }

  claim every pack: Pack {
    if @packs.has(pack) { @hash_digits is not none }
  }

  // Whoever has an upload standing is among the file's uploaders.
  claim every who: Uploader, pack: Pack, hash: Hash, name: Text {
    if @stands(who, pack, hash, name) { @first_upload(who, hash) is not none }
  }

  // No pack has counted a notice that's still to come.
  claim every pack: Pack {
    if @packs.get(pack) is some(contents) { contents.ends_by(@notices.size) }
  }

  // A file's log has no day that's still to come, and no claim that isn't real.
  claim every hash: Hash {
    if @uploads.get(hash) is some(log) { log.ends_by(@today) }
  }

  claim every id: NoticeId, hash: Hash {
    if @uploads.get(hash) is some(log) and log.past.has(id) { @stage(id, hash) is not none }
  }

// A reply that had no effect on one file. It may still have had one on the others that it named.
pub data IgnoredReply { date: Date, reply: Reply, notice: NoticeId, hash: Hash, reason: Reason }

pub type Reason = not_in_notice | not_an_uploader | not_the_claimant | wrong_stage(Stage)

// A removal that took nothing out. The staff's has no uploader.
pub data IgnoredRemoval {
  date: Date,
  uploader: Uploader?,
  pack: Pack,
  hash: Hash?,
  name: Text?,
  reason: RemovalReason,
}

pub fn Archive.new(take policy: Policy) -> Archive {
  claim identical(result.policy, old policy)
  claim result.notices.is_empty() and result.claims.is_empty() and result.ignored.is_empty()
  claim result.packs.is_empty() and result.uploaders.is_empty() and result.hash_digits is none
  claim result.uploads.is_empty() and result.ignored_removals.is_empty()

  // No history starts too early for it.
  claim every day: Date { result.today <= day }

  Archive { policy, today: Date { year: 0, month: 1, day: 1 } }
}

// Lets time pass, which is all that it takes for a wait to run out.
pub fn Archive.advance_to(edit self, date: Date) fails Mistake {
  claim fails == (date < old @today)
  claim identical(self, Archive { ..old self, today: if succeeds { date } else { old @today } })

  if date < @today { fail Mistake.out_of_order(date, @today) }
  @today = date
}

// Advances to the event's date, and applies it.
pub fn Archive.record(edit self, event: Event) fails Mistake {
  claim if fails { identical(self, old self) } else { @today == event.date }
  claim identical(@policy, old @policy)

  // It refuses an event only for a mistake that the event really makes, and lets none through.
  claim if fails mistake { (old self).is_mistake_in(event, mistake) }
  claim succeeds == (old self).is_valid(event)

  // An event touches no claim but those that it names.
  claim every id: NoticeId, hash: Hash {
    if not event.action.is_about(id, hash) { @stage(id, hash) == (old self).stage(id, hash) }
  }

  // An upload always reaches its own pack.
  claim if event.action is :upload(upload)
      and event.date >= old @today
      and event.action.has_hashes_of(old @hash_digits) {
    succeeds and @holds(upload.pack, upload.hash) and @has_uploaded(upload.uploader, upload.hash)
  }

  // The first hash sets the length of all the rest.
  claim if succeeds {
    @hash_digits == (old @hash_digits else event.action.hash_digits())
  }

  // Only an upload or a removal changes the packs, only an upload the uploaders, and only a notice
  // the notices.
  claim if event.action is not :upload(_) | :removal(_) | :staff_removal(_) {
    identical(@packs, old @packs)
  }

  claim if event.action is not :upload(_) { identical(@uploaders, old @uploaders) }
  claim if event.action is not :notice(_) { identical(@notices, old @notices) }

  // Only an upload makes a pack, and its sender owns it for good.
  claim if succeeds { keeps_owners(old self, event, self) }

  // An upload stands from its line until a removal or a replacement takes it out, and nothing else
  // stands.
  claim if succeeds { moves_files(old self, event, self) }

  // An upload makes just its sender an uploader of just its file, and keeps the day of their first
  // upload.
  claim if succeeds and event.action is :upload(upload) {
    adds_uploader(old self, upload, event.date, self)
  }

  // An upload counts under a claim if it stood at the notice, or came while the claim was open.
  // That is settled at its line or the notice's, and only a withdrawal undoes it.
  claim if succeeds { judges(old self, event, self) }

  // A notice is kept as it was sent, and replaces no other.
  claim if succeeds and event.action is :notice(notice) {
    not (old @notices).has(notice.id) and every id: NoticeId {
      @notices.get(id) == if id == notice.id { some(notice) } else { (old @notices).get(id) }
    }
  }

  // A new notice always opens a claim against each of its files.
  claim if event.action is :notice(notice)
      and event.date >= old @today
      and not (old @notices).has(notice.id)
      and event.action.has_hashes_of(old @hash_digits) {
    succeeds and every hash in notice.files { @stage(notice.id, hash) == Stage.noticed }
  }

  // A reply from the right sender moves each claim that it names, and one from anyone else doesn't.
  claim if succeeds {
    every id: NoticeId, hash: Hash {
      if event.action.is_about(id, hash) and (old self).stage(id, hash) is some(stage) {
        @stage(id, hash) == ((old self).next_stage(stage, event, hash) else stage)
      }
    }
  }

  // The claimant can always withdraw a whole notice, and that leaves none of its claims standing.
  claim if event.action is :withdrawal(withdrawal)
      and withdrawal.files is none
      and event.date >= old @today
      and (old self).is_claimant(withdrawal) {
    succeeds and every hash: Hash {
      @stage(withdrawal.notice, hash) is none | some(:withdrawn(_))
    }
  }

  // Nothing that an uploader can do, even a counter notice, puts a hidden file back on the spot.
  claim if event.action is :upload(_) | :counter_notice(_) | :removal(_) {
    every hash: Hash {
      if (old self).is_claimed_on(hash, event.date) { @is_claimed_on(hash, event.date) }
    }
  }

  // A claim loses none of the days that it would have been open, without good cause.
  claim every id: NoticeId, hash: Hash, day: Date {
    if (old self).is_open(id, hash, day) and not @is_open(id, hash, day) {
      event.action.is_about(id, hash) and (old self).may_end_by(event, id, hash, day)
    }
  }

  // Only a notice, a suit or a judgment can hide a file on a day when it would have been shown.
  claim if event.action is not :notice(_) | :suit(_) | :judgment(_) {
    every hash: Hash, day: Date {
      if day >= event.date and @is_claimed_on(hash, day) { (old self).is_claimed_on(hash, day) }
    }
  }

  // Nothing reopens a withdrawn claim, so its strike can't come back.
  claim every id: NoticeId, hash: Hash {
    if (old self).stage(id, hash) is some(:withdrawn(day)) {
      @stage(id, hash) == Stage.withdrawn(day)
    }
  }

  effective = @check(event)
  @today = event.date
  match event.action {
    :upload(upload) => @add_upload(upload)
    :notice(notice) => @add_notice(notice)
    :counter_notice(sent) =>
      @add_reply(:counter_notice, :uploader(sent.uploader), sent.notice, sent.files, effective)
    :withdrawal(sent) =>
      @add_reply(:withdrawal, :claimant(sent.claimant), sent.notice, sent.files, effective)
    :suit(sent) => @add_reply(:suit, :court, sent.notice, sent.files, effective)
    :judgment(sent) => @add_reply(:judgment, :court, sent.notice, sent.files, effective)
    :dismissal(sent) => @add_reply(:dismissal, :court, sent.notice, sent.files, effective)
    :removal(sent) => @add_removal(sent.uploader, sent.pack, sent.hash, sent.name)
    :staff_removal(sent) => @add_removal(none, sent.pack, sent.hash, sent.name)
  }

  prove if event.action is not :notice(_) | :suit(_) | :judgment(_) {
    every id: NoticeId, hash: Hash, day: Date {
      if day >= event.date and @is_open(id, hash, day) { (old self).is_open(id, hash, day) }
    }
  }
}
