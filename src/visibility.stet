// When a file or a pack may be shown, if nothing more happens.
import time { Date }
import ./archive { Archive }
import ./names { Hash, NoticeId, Pack }
import ./stages { Stage }

pub type Visibility = shown | hidden_until(Date) | hidden_indefinitely

pub spec fn Visibility.hides_on(self, day: Date) -> Bool {
  match self {
    :shown => false
    :hidden_until(end) => day < end
    :hidden_indefinitely => true
  }
}

pub fn Visibility.return_day(self) -> Date? {
  if self is :hidden_until(day) { day } else { none }
}

// Returns whichever of the two lasts longer.
fn Visibility.longer(self, other: Visibility) -> Visibility {
  claim every day: Date {
    result.hides_on(day) == (@hides_on(day) or other.hides_on(day))
  }

  match (self, other) {
    (:shown, _) | (_, :hidden_indefinitely) => other
    (_, :shown) | (:hidden_indefinitely, _) => self
    (:hidden_until(first), :hidden_until(second)) => if first < second { other } else { self }
  }
}

fn of_claim(stage: Stage, today: Date) -> Visibility {
  if not stage.is_open(today) { return :shown }
  if stage.end_day() is some(end) { :hidden_until(end) } else { :hidden_indefinitely }
}

pub fn of_file(archive: Archive, hash: Hash) -> Visibility {
  // The forecast is right for every day to come, so a return day is neither early nor late.
  claim every day: Date {
    if day >= archive.today { result.hides_on(day) == archive.is_claimed_on(hash, day) }
  }

  claims = archive.claims.get(hash) else return :shown
  var longest = Visibility.shown
  for _, stage in claims {
    invariant every day: Date {
      if day >= archive.today {
        longest.hides_on(day) == any id: NoticeId {
          not _rest.has(id) and claims.get(id) is some(seen) and seen.is_open(day)
        }
      }
    }

    longest = longest.longer(of_claim(stage, archive.today))
  }

  longest
}

pub fn of_pack(archive: Archive, pack: Pack) -> Visibility {
  claim every day: Date {
    if day >= archive.today {
      result.hides_on(day) == any hash: Hash {
        archive.holds(pack, hash) and archive.is_claimed_on(hash, day)
      }
    }
  }

  contents = archive.packs.get(pack) else return :shown
  var longest = Visibility.shown
  for hash, _ in contents {
    invariant every day: Date {
      if day >= archive.today {
        longest.hides_on(day) == any seen: Hash {
          not _rest.has(seen) and contents.has(seen) and archive.is_claimed_on(seen, day)
        }
      }
    }

    longest = longest.longer(of_file(archive, hash))
  }

  longest
}
