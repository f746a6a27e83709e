// An archive's files, packs and claims, as they stand on one day.
import time { Date }
import ./contents { Contents, RemovalReason }
import ./events { Action, CourtFiling, Event, Hashes, Notice, Upload, Withdrawal }
import ./later_uploads { UploadLog }
import ./mistakes { Mistake, check_length }
import ./names { Claimant, Hash, NoticeId, Pack, Uploader }
import ./policy { Policy }
import ./stages { Reply, Stage }

part archive/checks, archive/packs, archive/notices, archive/replies, archive/answers
part archive/rules, archive/terms

// Claims are kept by file and never by pack, so a new pack has nothing to copy or to miss.
pub type Archive {
  pub readonly policy: Policy,
  pub readonly today: Date,
  pub readonly notices: Map<NoticeId, Notice> = Map(),
  pub readonly claims: Map<Hash, Map<NoticeId, Stage>> = Map(),
  pub readonly packs: Map<Pack, Contents> = Map(),
  // Who has ever uploaded each file, and so may counter. The day of their first upload is only
  // there for the library's callers.
  pub readonly uploaders: Map<Hash, Map<Uploader, Date>> = Map(),
  // Each file's uploads since its first notice. src/strikes.stet says how these and the packs' own
  // uploads make a strike.
  internal readonly later_uploads: Map<Hash, UploadLog> = Map(),
  pub readonly ignored: List<IgnoredReply> = [],
  pub readonly ignored_removals: List<IgnoredRemoval> = [],
  pub readonly hash_digits: Size? = none,  // The length of the history's first hash.
}
  // There is one claim for each file of each notice. None is lost, and none comes from nowhere.
  claim every id: NoticeId, hash: Hash {
    (@stage(id, hash) is not none) == (@notices.get(id) is some(notice) and notice.files.has(hash))
  }

  // A claim can reach any pack's file. It would miss one whose hash had another length, since that
  // hash was cut short or came from another function.
  claim every id: NoticeId, hash: Hash {
    if @stage(id, hash) is not none { @hash_digits == hash.digits() }
  }

  claim every pack: Pack, hash: Hash {
    if @holds(pack, hash) { @hash_digits == hash.digits() }
  }

  claim every pack: Pack {
    if @packs.has(pack) { @hash_digits is not none }
  }

  // Whoever has an upload standing is among the file's uploaders.
  claim every who: Uploader, pack: Pack, hash: Hash, name: Text {
    if @stands(who, pack, hash, name) { @first_upload(who, hash) is not none }
  }

  // No pack has counted a notice that's still to come.
  claim every pack: Pack {
    if @packs.get(pack) is some(contents) { contents.ends_by(@notices.size) }
  }

  // A file's log has no day that's still to come, and no claim that isn't real.
  claim every hash: Hash {
    if @later_uploads.get(hash) is some(log) { log.ends_by(@today) }
  }

  claim every id: NoticeId, hash: Hash {
    if @later_uploads.get(hash) is some(log) and log.past.has(id) { @stage(id, hash) is not none }
  }

// A reply that had no effect on one file. It may still have had one on the others that it named.
pub data IgnoredReply { date: Date, reply: Reply, notice: NoticeId, hash: Hash, reason: Reason }

pub type Reason = not_in_notice | not_an_uploader | not_the_claimant | wrong_stage(Stage)

// A removal that took nothing out. The staff's has no uploader.
pub data IgnoredRemoval {
  date: Date,
  uploader: Uploader?,
  pack: Pack,
  hash: Hash?,
  name: Text?,
  reason: RemovalReason,
}

pub fn Archive.new(take policy: Policy) -> Archive {
  claim identical(result.policy, old policy)
  claim result.notices.is_empty() and result.claims.is_empty() and result.ignored.is_empty()
  claim result.packs.is_empty() and result.uploaders.is_empty() and result.hash_digits is none
  claim result.later_uploads.is_empty() and result.ignored_removals.is_empty()

  // No history starts too early for it.
  claim every day: Date { result.today <= day }

  Archive { policy, today: Date { year: 0, month: 1, day: 1 } }
}

// Lets time pass, which is all that it takes for a wait to run out.
pub fn Archive.advance_to(edit self, date: Date) fails Mistake {
  claim fails == (date < old @today)
  claim identical(self, Archive { ..old self, today: if succeeds { date } else { old @today } })

  if date < @today { fail Mistake.out_of_order(date, @today) }
  @today = date
}

// Advances to the event's date, and applies it.
pub fn Archive.record(edit self, event: Event) fails Mistake {
  claim if fails { identical(self, old self) } else { @today == event.date }
  claim identical(@policy, old @policy)

  // It refuses an event only for a mistake that the event really makes, and lets none through.
  claim if fails mistake { (old self).is_mistake_in(event, mistake) }
  claim succeeds == (old self).is_valid(event)

  // What an event changes. src/archive/rules.stet gives each of these rules.
  claim if succeeds { keeps_to_its_kind(old self, event, self) }
  claim if succeeds { sets_hash_length(old self, event, self) }
  claim if succeeds { keeps_owners(old self, event, self) }
  claim if succeeds { moves_files(old self, event, self) }
  claim if succeeds { adds_uploader(old self, event, self) }
  claim if succeeds { adds_notice(old self, event, self) }
  claim if succeeds { moves_claims(old self, event, self) }
  claim if succeeds { counts_earning_uploads(old self, event, self) }

  // The harm that no event may do.
  claim ends_claims_only_for_cause(old self, event, self)
  claim hides_files_only_for_cause(old self, event, self)
  claim keeps_withdrawals(old self, self)

  effective = @check(event)
  @today = event.date
  match event.action {
    :upload(upload) => @add_upload(upload)
    :notice(notice) => @add_notice(notice)
    :counter_notice(sent) =>
      @add_reply(:counter_notice, :uploader(sent.uploader), sent.notice, sent.files, effective)
    :withdrawal(sent) =>
      @add_reply(:withdrawal, :claimant(sent.claimant), sent.notice, sent.files, effective)
    :suit(sent) => @add_reply(:suit, :court, sent.notice, sent.files, effective)
    :judgment(sent) => @add_reply(:judgment, :court, sent.notice, sent.files, effective)
    :dismissal(sent) => @add_reply(:dismissal, :court, sent.notice, sent.files, effective)
    :removal(sent) => @add_removal(sent.uploader, sent.pack, sent.hash, sent.name)
    :staff_removal(sent) => @add_removal(none, sent.pack, sent.hash, sent.name)
  }

  prove if event.action is not :notice(_) | :suit(_) | :judgment(_) {
    every id: NoticeId, hash: Hash, day: Date {
      if day >= event.date and @is_open(id, hash, day) { (old self).is_open(id, hash, day) }
    }
  }
}
