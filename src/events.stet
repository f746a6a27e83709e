// The entries of an archive's history.
import json { Json }
import time { Date }
import ./names { Claimant, Hash, NoticeId, Pack, Uploader }

pub data Event { date: Date, action: Action }

pub type Action =
  | upload(Upload)
  | notice(Notice)
  | counter_notice(CounterNotice)
  | withdrawal(Withdrawal)
  | suit(CourtFiling)
  | judgment(CourtFiling)
  | dismissal(CourtFiling)

pub Action is Json { tag = :member("type") }

// A file may be listed twice, as when a complaint gives two links to it. It counts once.
pub type Hashes = List<Hash> where not it.is_empty(), "must name a file"

// Puts one file in one pack. The first upload to a pack creates it.
pub data Upload { uploader: Uploader, pack: Pack, name: Text, hash: Hash }

// Opens a separate claim against each of its files.
pub data Notice { id: NoticeId, claimant: Claimant, files: Hashes }

// Disputes one notice's claims against some files that the sender uploaded.
pub data CounterNotice { notice: NoticeId, uploader: Uploader, files: Hashes }

// In these two, leaving out `files` means all of the notice's files.
pub data Withdrawal { notice: NoticeId, claimant: Claimant, files: Hashes? = none }
pub data CourtFiling { notice: NoticeId, files: Hashes? = none }

// A null is more likely a slip than a way to say "all".
Withdrawal is Json { null_is_none = false }
CourtFiling is Json { null_is_none = false }

// Says whether an event names the claim that one notice makes against one file.
pub spec fn Action.is_about(self, id: NoticeId, hash: Hash) -> Bool {
  match self {
    :upload(_) => false
    :notice(notice) => notice.id == id and notice.files.has(hash)
    :counter_notice(counter) => counter.notice == id and counter.files.has(hash)
    :withdrawal(withdrawal) => withdrawal.notice == id and covers(withdrawal.files, hash)
    :suit(filing) | :judgment(filing) | :dismissal(filing) =>
      filing.notice == id and covers(filing.files, hash)
  }
}

// Says whether an event brings a file into the history. A reply only refers to earlier ones.
pub spec fn Action.brings(self, hash: Hash) -> Bool {
  match self {
    :upload(upload) => upload.hash == hash
    :notice(notice) => notice.files.has(hash)
    else => false
  }
}

// The length of the first hash that an event brings, or none for a reply.
pub spec fn Action.hash_digits(self) -> Size? {
  match self {
    :upload(upload) => upload.hash.digits()
    :notice(notice) => notice.files[0].digits()
    else => none
  }
}

// Says whether the hashes that an event brings all have one length, which is `digits` if that's
// set.
pub spec fn Action.has_hashes_of(self, digits: Size?) -> Bool {
  every hash: Hash {
    if @brings(hash) { (digits else @hash_digits()) == hash.digits() }
  }
}

// The notice that a reply answers, or none for an upload or a notice.
pub spec fn Action.replies_to(self) -> NoticeId? {
  match self {
    :upload(_) | :notice(_) => none
    :counter_notice(counter) => counter.notice
    :withdrawal(withdrawal) => withdrawal.notice
    :suit(filing) | :judgment(filing) | :dismissal(filing) => filing.notice
  }
}

pub spec fn covers(files: Hashes?, hash: Hash) -> Bool {
  if files is some(listed) { listed.has(hash) } else { true }
}
