// When a file or a pack may be shown, if nothing more happens.
import time { Date }
import ./archive { Archive }
import ./names { Hash, Pack }
import ./stages { Stage }

pub type Visibility = shown | hidden_until(Date) | hidden_indefinitely

pub fn Visibility.return_day(self) -> Date? {
  if self is :hidden_until(day) { day } else { none }
}

// Returns whichever of the two lasts longer.
fn Visibility.longer(self, other: Visibility) -> Visibility {
  match (self, other) {
    (:shown, _) | (_, :hidden_indefinitely) => other
    (_, :shown) | (:hidden_indefinitely, _) => self
    (:hidden_until(first), :hidden_until(second)) => if first < second { other } else { self }
  }
}

fn of_claim(stage: Stage, today: Date) -> Visibility {
  if not stage.is_open(today) { return :shown }
  if stage.end_day() is some(end) { :hidden_until(end) } else { :hidden_indefinitely }
}

pub fn of_file(archive: Archive, hash: Hash) -> Visibility {
  claims = archive.claims.get(hash) else return :shown
  var longest = Visibility.shown
  for _, stage in claims { longest = longest.longer(of_claim(stage, archive.today)) }
  longest
}

pub fn of_pack(archive: Archive, pack: Pack) -> Visibility {
  contents = archive.packs.get(pack) else return :shown
  var longest = Visibility.shown
  for hash, _ in contents { longest = longest.longer(of_file(archive, hash)) }
  longest
}
