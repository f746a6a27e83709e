// When a file or a pack may be shown, if nothing more happens.
import time { Date }
import ./archive { Archive }
import ./mistakes { Mistake, check_length }
import ./names { Hash, NoticeId, Pack }
import ./stages { Stage }

pub type Visibility = shown | hidden_until(Date) | hidden_indefinitely

pub spec fn Visibility.hides_on(self, day: Date) -> Bool {
  match self {
    :shown => false
    :hidden_until(end) => day < end
    :hidden_indefinitely => true
  }
}

pub fn Visibility.return_day(self) -> Date? {
  if self is :hidden_until(day) { day } else { none }
}

// Returns whichever of the two lasts longer.
fn Visibility.longer(self, other: Visibility) -> Visibility {
  claim every day: Date {
    result.hides_on(day) == (@hides_on(day) or other.hides_on(day))
  }

  match (self, other) {
    (:shown, _) | (_, :hidden_indefinitely) => other
    (_, :shown) | (:hidden_indefinitely, _) => self
    (:hidden_until(first), :hidden_until(second)) => if first < second { other } else { self }
  }
}

fn of_claim(stage: Stage, today: Date) -> Visibility {
  if not stage.is_open(today) { return :shown }
  if stage.end_day() is some(end) { :hidden_until(end) } else { :hidden_indefinitely }
}

// Fails for a hash of another length than the archive's, as an upload of it would.
pub fn of_file(archive: Archive, hash: Hash) -> Visibility fails Mistake {
  claim succeeds == archive.fits(hash)
  claim if succeeds {
    every day: Date {
      if day >= archive.today { result.hides_on(day) == archive.is_claimed_on(hash, day) }
    }
  }

  check_length(hash, archive.hash_digits)
  of_file_unchecked(archive, hash)
}

// This skips the check of the hash's length, so give it only the archive's own hashes.
internal fn of_file_unchecked(archive: Archive, hash: Hash) -> Visibility {
  // The forecast is right for every day to come, so a return day is neither early nor late.
  claim every day: Date {
    if day >= archive.today { result.hides_on(day) == archive.is_claimed_on(hash, day) }
  }

  claims = archive.claims.get(hash) else return :shown
  longest(claims.values().map(stage => of_claim(stage, archive.today)))
}

// Returns just the hidden files, in the order of their first notices. A file may be in many packs
// and under many claims, so work this out once before going through the packs.
pub fn of_hidden_files(archive: Archive) -> Map<Hash, Visibility> {
  claim are_hidden_files(archive, result)

  var hidden = Map<Hash, Visibility>()
  for hash, _ in archive.claims {
    invariant every file: Hash {
      hidden.has(file) == (not _rest.has(file) and archive.is_claimed_on(file, archive.today))
    }

    invariant every file: Hash, day: Date {
      if day >= archive.today and hidden.get(file) is some(found) {
        found.hides_on(day) == archive.is_claimed_on(file, day)
      }
    }

    if archive.is_file_hidden_unchecked(hash) { hidden[hash] = of_file_unchecked(archive, hash) }
  }

  hidden
}

pub spec fn are_hidden_files(archive: Archive, hidden: Map<Hash, Visibility>) -> Bool {
  every hash: Hash, day: Date {
    hidden.has(hash) == archive.is_claimed_on(hash, archive.today)
      and if day >= archive.today {
        (hidden.get(hash) else :shown).hides_on(day) == archive.is_claimed_on(hash, day)
      }
  }
}

pub fn of_pack(archive: Archive, pack: Pack) -> Visibility {
  claim every day: Date {
    if day >= archive.today {
      result.hides_on(day) == any hash: Hash {
        archive.holds(pack, hash) and archive.is_claimed_on(hash, day)
      }
    }
  }

  contents = archive.packs.get(pack) else return :shown
  longest(contents.files().map(hash => of_file_unchecked(archive, hash)))
}

pub fn longest(visibilities: [Visibility]) -> Visibility {
  claim every day: Date {
    result.hides_on(day) == visibilities.any(each => each.hides_on(day))
  }

  var so_far = Visibility.shown
  for each in visibilities { so_far = so_far.longer(each) }

  so_far
}
