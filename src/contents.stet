// What has been uploaded to one pack.
import ./names { Hash, Uploader }
import ./stay_index { StayIndex }

// One upload's time in a pack, which is told by how many notices the history had at each end.
internal data Stay { uploader: Uploader, hash: Hash, name: Text, since: Size, until: Size? = none }

internal fn Stay.stands(self) -> Bool { @until is none }

// Picks out the uploads that fit all of the parts that are given.
internal data Filter { uploader: Uploader?, hash: Hash?, name: Text? }

internal spec fn Filter.fits(self, uploader: Uploader, hash: Hash, name: Text) -> Bool {
  (@uploader is none or @uploader == uploader)
    and (@hash is none or @hash == hash)
    and (@name is none or @name == name)
}

pub type Contents {
  pub readonly owner: Uploader,
  internal readonly stays: List<Stay> = [],  // In the order of their lines, even if taken out.
  index: StayIndex = StayIndex(),
}

pub fn Contents.new(owner: Uploader) -> Contents { Contents { owner } }

// Says whether someone has an upload of a file standing here under a name.
pub spec fn Contents.stands(self, uploader: Uploader, hash: Hash, name: Text) -> Bool {
  opaque
  @stays.any(
    stay => stay.stands() and stay.uploader == uploader and stay.hash == hash and stay.name == name
  )
}

pub spec fn Contents.holds_as(self, hash: Hash, name: Text) -> Bool {
  any uploader: Uploader { @stands(uploader, hash, name) }
}

pub spec fn Contents.holds(self, hash: Hash) -> Bool {
  any uploader: Uploader, name: Text { @stands(uploader, hash, name) }
}

// Says whether someone had an upload of a file standing here at the notice with this number.
internal spec fn Contents.stood_at(self, uploader: Uploader, hash: Hash, number: Int) -> Bool {
  opaque
  @stays.any(
    stay => stay.uploader == uploader
      and stay.hash == hash
      and stay.since <= number
      and if stay.until is some(until) { number < until } else { true }
  )
}

internal spec fn Contents.ends_by(self, notice_count: Int) -> Bool {
  opaque
  every stay in @stays {
    stay.since <= notice_count and (stay.until else 0) <= notice_count
  }
}

internal spec fn Contents.has_match(self, filter: Filter) -> Bool {
  any who: Uploader, hash: Hash, name: Text {
    @stands(who, hash, name) and filter.fits(who, hash, name)
  }
}

internal fn Contents.add(edit self, uploader: Uploader, hash: Hash, name: Str, notice_count: Size) {
  claim @owner == old @owner
  claim every who: Uploader, file: Hash, called: Text {
    @stands(who, file, called)
      == ((old self).stands(who, file, called)
        or (who == uploader and file == hash and called == name))
  }

  @stays.push(Stay { uploader, hash, name, since: notice_count })
}

// Says whether a standing upload fits.
internal fn Contents.finds(edit self, filter: Filter) -> Bool {
  claim result == @has_match(filter)

  @index.find(@stays, filter) is not none
}

internal fn Contents.take_out(edit self, filter: Filter, notice_count: Size) {
  claim @owner == old @owner
  claim every who: Uploader, hash: Hash, name: Text {
    @stands(who, hash, name)
      == ((old self).stands(who, hash, name) and not filter.fits(who, hash, name))
  }

  while @index.find(@stays, filter) is some(at) { @stays[at].until = notice_count }
}

pub fn Contents.is_empty(self) -> Bool {
  claim result == every hash: Hash { not @holds(hash) }

  not @stays.any(stay => stay.stands())
}

// Returns the files that the pack holds, in the order of their first uploads.
pub fn Contents.files(self) -> List<Hash> {
  claim every hash: Hash { result.has(hash) == @holds(hash) }

  @held_by_key(stay => stay.hash)
}

// The same, once for each name that it holds a file under.
pub fn Contents.named_files(self) -> List<(Hash, Text)> {
  claim every hash: Hash, name: Text { result.has((hash, name)) == @holds_as(hash, name) }

  @held_by_key(stay => (stay.hash, stay.name))
}

// Returns the keys of the standing uploads. One that was taken out still keeps its key's place.
fn Contents.held_by_key<K: Key + Copy>(self, key: fn(Stay) -> K) -> List<K> {
  var is_held = Map<K, Bool>()
  for stay in @stays {
    edit held = is_held.get_or_insert(key(stay), false)
    if stay.stands() { held = true }
  }

  is_held.filter_map((each, held) => if held { each } else { none })
}
