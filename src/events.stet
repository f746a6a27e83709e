// The entries of an archive's history.
import json { Json }
import time { Date }
import ./names { Claimant, Hash, NoticeId, Pack, Uploader }

pub data Event { date: Date, action: Action }

pub type Action =
  | upload(Upload)
  | notice(Notice)
  | counter_notice(CounterNotice)
  | withdrawal(Withdrawal)
  | suit(CourtFiling)
  | judgment(CourtFiling)
  | dismissal(CourtFiling)
  | removal(Removal)
  | staff_removal(StaffRemoval)

pub Action is Json { tag = :member("type") }

// A file may be listed twice, as when a complaint gives two links to it. It counts once.
pub type Hashes = List<Hash> where not it.is_empty(), "must name a file"

// Puts one file in one pack. The first upload to a pack creates it. With `replace`, it first takes
// out what its sender's removal by that name would.
pub data Upload { uploader: Uploader, pack: Pack, name: Text, hash: Hash, replace: Bool = false }

Upload is Json { omits_defaults = true }

// Opens a separate claim against each of its files.
pub data Notice { id: NoticeId, claimant: Claimant, files: Hashes }

// Disputes one notice's claims against some files that the sender uploaded.
pub data CounterNotice { notice: NoticeId, uploader: Uploader, files: Hashes }

// In these two, leaving out `files` means all of the notice's files.
pub data Withdrawal { notice: NoticeId, claimant: Claimant, files: Hashes? = none }
pub data CourtFiling { notice: NoticeId, files: Hashes? = none }

// These two match a pack's uploads that fit all of the `hash` and `name` that are given.
pub data Removal { uploader: Uploader, pack: Pack, hash: Hash? = none, name: Text? = none }
pub data StaffRemoval { pack: Pack, hash: Hash? = none, name: Text? = none }

// A null is more likely a slip than a way to say "all".
Withdrawal is Json { null_is_none = false }
CourtFiling is Json { null_is_none = false }
Removal is Json { null_is_none = false }
StaffRemoval is Json { null_is_none = false }

// Says whether an event names the claim that one notice makes against one file.
pub spec fn Action.is_about(self, id: NoticeId, hash: Hash) -> Bool {
  match self {
    :upload(_) | :removal(_) | :staff_removal(_) => false
    :notice(notice) => notice.id == id and notice.files.has(hash)
    :counter_notice(counter) => counter.notice == id and counter.files.has(hash)
    :withdrawal(withdrawal) => withdrawal.notice == id and covers(withdrawal.files, hash)
    :suit(filing) | :judgment(filing) | :dismissal(filing) =>
      filing.notice == id and covers(filing.files, hash)
  }
}

// Says whether an event brings a hash into the history, which must then have the archive's length.
// A reply brings none. A file that it lists is either one of its notice's, or gets no claim from
// it.
pub spec fn Action.brings(self, hash: Hash) -> Bool {
  match self {
    :upload(upload) => upload.hash == hash
    :notice(notice) => notice.files.has(hash)
    :removal(removal) => removal.hash == hash
    :staff_removal(removal) => removal.hash == hash
    else => false
  }
}

// The length of the first hash that an event brings, if it brings any.
pub spec fn Action.hash_digits(self) -> Size? {
  match self {
    :upload(upload) => upload.hash.digits()
    :notice(notice) => notice.files[0].digits()
    :removal(removal) => (try removal.hash).digits()
    :staff_removal(removal) => (try removal.hash).digits()
    else => none
  }
}

// Says whether the hashes that an event brings all have one length, which is `digits` if that's
// set.
pub spec fn Action.has_hashes_of(self, digits: Size?) -> Bool {
  every hash: Hash {
    if @brings(hash) { (digits else @hash_digits()) == hash.digits() }
  }
}

// The notice that a reply answers, or none for any other event.
pub spec fn Action.replies_to(self) -> NoticeId? {
  match self {
    :upload(_) | :notice(_) | :removal(_) | :staff_removal(_) => none
    :counter_notice(counter) => counter.notice
    :withdrawal(withdrawal) => withdrawal.notice
    :suit(filing) | :judgment(filing) | :dismissal(filing) => filing.notice
  }
}

// The sender of an upload to `pack`, or none for any other event.
pub spec fn Action.adds_to(self, pack: Pack) -> Uploader? {
  if self is :upload(upload) and upload.pack == pack { upload.uploader } else { none }
}

pub spec fn Action.is_upload_of(self, who: Uploader, pack: Pack, hash: Hash, name: Text) -> Bool {
  @adds_to(pack) == who and self is :upload(upload) and upload.hash == hash and upload.name == name
}

// The pack that a removal names, or none for any other event.
pub spec fn Action.removes_from(self) -> Pack? {
  match self {
    :removal(removal) => removal.pack
    :staff_removal(removal) => removal.pack
    else => none
  }
}

// Says whether an event is a removal or a replacement that matches a pack's uploads of a file under
// a name.
pub spec fn Action.matches(self, pack: Pack, hash: Hash, name: Text) -> Bool {
  match self {
    :upload(sent) => sent.replace and sent.pack == pack and sent.name == name
    :removal(sent) =>
      sent.pack == pack and (sent.hash else hash) == hash and (sent.name else name) == name
    :staff_removal(sent) =>
      sent.pack == pack and (sent.hash else hash) == hash and (sent.name else name) == name
    else => false
  }
}

// Says whether an event takes out such an upload by `uploader`, if the pack belongs to `owner`.
pub spec fn Action.takes_out(
  self,
  owner: Uploader?,
  uploader: Uploader,
  pack: Pack,
  hash: Hash,
  name: Text,
) -> Bool {
  @matches(pack, hash, name) and match self {
    :upload(sent) => sent.uploader == uploader or owner == sent.uploader
    :removal(sent) => sent.uploader == uploader or owner == sent.uploader
    else => true
  }
}

pub spec fn covers(files: Hashes?, hash: Hash) -> Bool {
  if files is some(listed) { listed.has(hash) } else { true }
}
