// Why the archive refuses an event or a question, and how that is worded.
import time { Date }
import ./names { Hash, NoticeId, Pack }

// Something that can't be true of a real history.
pub type Mistake =
  | out_of_order(date: Date, today: Date)
  | repeated_notice(NoticeId)
  | unknown_notice(NoticeId)
  | unknown_pack(Pack)
  | file_not_in_notice(NoticeId, Hash)
  | wrong_hash_length(Hash, expected: Size)
  | endless_wait

Mistake is Shown {
  fn text(self) -> Text {
    match self {
      :out_of_order(date, today) => "{date} is out of order, since the history has reached {today}"
      :repeated_notice(id) => "there is already a notice {id}"
      :unknown_notice(id) => "there is no notice {id}"
      :unknown_pack(pack) => "there is no pack {pack}"
      :file_not_in_notice(id, hash) => "notice {id} doesn't name the file {hash}"
      :wrong_hash_length(hash, expected) =>
        "the hash {hash} has {hash.digits().with_noun("digit", "digits")}, "
          + "but the history's first hash has {expected}"
      :endless_wait => "the waiting period would run past the year 9999"
    }
  }
}

// No claim can name a hash of another length than the archive's, so its file would always seem free
// to show. Nothing is expected until the archive has its first hash.
pub fn check_length(hash: Hash, expected: Size?) fails Mistake {
  claim succeeds == (expected is none or expected == hash.digits())
  claim if fails mistake {
    mistake is :wrong_hash_length(given, wanted) and given == hash and expected == wanted
  }

  digits = expected else return
  if hash.digits() != digits { fail Mistake.wrong_hash_length(hash, digits) }
}
