// What has been uploaded to one pack.
import ./names { Hash, Uploader }
import ./stay_index { StayIndex }

// One upload's time in a pack, which is told by how many notices the history had at each end.
// src/strikes.stet says how that makes a strike.
internal data Stay { uploader: Uploader, hash: Hash, name: Text, since: Size, until: Size? = none }

internal fn Stay.stands(self) -> Bool { @until is none }

// Picks out the uploads that fit all of the parts that are given.
internal data Filter { uploader: Uploader?, hash: Hash?, name: Text? }

internal spec fn Filter.fits(self, uploader: Uploader, hash: Hash, name: Text) -> Bool {
  (@uploader is none or @uploader == uploader)
    and (@hash is none or @hash == hash)
    and (@name is none or @name == name)
}

// Why a removal took nothing out.
pub type RemovalReason = nothing_matches | not_theirs

pub type Contents {
  pub readonly owner: Uploader,
  internal readonly stays: List<Stay> = [],  // In the order of their lines, even if taken out.
  index: StayIndex = StayIndex(),
}
  claim @index.describes(@stays)

pub fn Contents.new(owner: Uploader) -> Contents { Contents { owner } }

// Says whether someone has an upload of a file standing here under a name.
pub spec fn Contents.stands(self, uploader: Uploader, hash: Hash, name: Text) -> Bool {
  opaque
  @stays.any(
    stay => stay.stands() and stay.uploader == uploader and stay.hash == hash and stay.name == name
  )
}

pub spec fn Contents.holds_as(self, hash: Hash, name: Text) -> Bool {
  any uploader: Uploader { @stands(uploader, hash, name) }
}

pub spec fn Contents.holds(self, hash: Hash) -> Bool {
  any uploader: Uploader, name: Text { @stands(uploader, hash, name) }
}

// Says whether someone had an upload of a file standing here at the notice with this number.
internal spec fn Contents.stood_at(self, uploader: Uploader, hash: Hash, number: Int) -> Bool {
  opaque
  @stays.any(stay => stay.stood_at(uploader, hash, number))
}

internal spec fn Stay.stood_at(self, uploader: Uploader, hash: Hash, number: Int) -> Bool {
  @uploader == uploader
    and @hash == hash
    and @since <= number
    and if @until is some(until) { number < until } else { true }
}

internal spec fn Contents.ends_by(self, notice_count: Int) -> Bool {
  opaque
  every stay in @stays {
    stay.since <= notice_count and (stay.until else 0) <= notice_count
  }
}

// Says whether just the same uploads stood at each notice so far.
spec fn keeps_past(before: Contents, after: Contents, notice_count: Int) -> Bool {
  every who: Uploader, hash: Hash, number: Int {
    if number < notice_count {
      after.stood_at(who, hash, number) == before.stood_at(who, hash, number)
    }
  }
}

// Names the uploads that an `any` about `stands` can choose from.
internal proof fn Contents.each_stands(self) {
  claim every stay in @stays {
    if stay.stands() {
      @stands(stay.uploader, stay.hash, stay.name) and @holds(stay.hash)
    }
  }
}

// Says whether the notice with this number finds just the uploads that stand now.
internal spec fn Contents.is_ready_for(self, number: Int) -> Bool {
  @ends_by(number + 1) and every who: Uploader, hash: Hash {
    @stood_at(who, hash, number) == any name: Text { @stands(who, hash, name) }
  }
}

internal proof fn Contents.next_notice(self, notice_count: Int) {
  require @ends_by(notice_count)

  claim @is_ready_for(notice_count)

  @each_stands()
}

spec fn Contents.has_match(self, filter: Filter) -> Bool {
  any who: Uploader, hash: Hash, name: Text {
    @stands(who, hash, name) and filter.fits(who, hash, name)
  }
}

internal fn Contents.add(edit self, uploader: Uploader, hash: Hash, name: Str, notice_count: Size) {
  proved require @ends_by(notice_count)

  claim @owner == old @owner and @ends_by(notice_count)
  claim keeps_past(old self, self, notice_count)
  claim every who: Uploader, file: Hash, called: Text {
    @stands(who, file, called)
      == ((old self).stands(who, file, called)
        or (who == uploader and file == hash and called == name))
  }

  @stays.push(Stay { uploader, hash, name, since: notice_count })
}

// Takes out the matching uploads that the sender may, or returns why there are none. The staff's
// removals have no sender.
internal fn Contents.remove(
  edit self,
  sender: Uploader?,
  hash: Hash?,
  name: Text?,
  notice_count: Size,
) -> RemovalReason? {
  proved require @ends_by(notice_count)

  claim @owner == old @owner and @ends_by(notice_count)
  claim keeps_past(old self, self, notice_count)
  claim every who: Uploader, file: Hash, called: Text {
    @stands(who, file, called)
      == ((old self).stands(who, file, called)
        and not ((hash else file) == file
          and (name else called) == called
          and (sender is none or sender == who or sender == @owner)))
  }

  allowed = Filter { uploader: if sender == @owner { none } else { sender }, hash, name }
  if @finds(allowed) {
    @take_out(allowed, notice_count)
    return none
  }

  if @finds(Filter { uploader: none, hash, name }) { :not_theirs } else { :nothing_matches }
}

// Says whether a standing upload fits.
fn Contents.finds(edit self, filter: Filter) -> Bool {
  claim @owner == old @owner and @stays == old @stays
  claim result == @has_match(filter)

  @index.find(@stays, filter) is not none
}

fn Contents.take_out(edit self, filter: Filter, notice_count: Size) {
  proved require @ends_by(notice_count)

  claim @owner == old @owner and @ends_by(notice_count)
  claim keeps_past(old self, self, notice_count)
  claim every who: Uploader, hash: Hash, name: Text {
    @stands(who, hash, name)
      == ((old self).stands(who, hash, name) and not filter.fits(who, hash, name))
  }

  while @index.find(@stays, filter) is some(at) {
    invariant every seen, was in old @stays {
      @stays[seen] == was
        or (was.stands()
          and filter.fits(was.uploader, was.hash, was.name)
          and @stays[seen] == Stay { ..was, until: notice_count })
    }

    @stays[at].until = notice_count
  }
}

pub fn Contents.is_empty(self) -> Bool {
  claim result == every hash: Hash { not @holds(hash) }

  proof @each_stands()
  not @stays.any(stay => stay.stands())
}

// Returns the files that the pack holds, in the order of their first uploads.
pub fn Contents.files(self) -> List<Hash> {
  claim every hash: Hash { result.has(hash) == @holds(hash) }

  proof @each_stands()
  @held_by_key(stay => stay.hash)
}

// The same, once for each name that it holds a file under.
pub fn Contents.named_files(self) -> List<(Hash, Text)> {
  claim every hash: Hash, name: Text { result.has((hash, name)) == @holds_as(hash, name) }

  proof @each_stands()
  @held_by_key(stay => (stay.hash, stay.name))
}

// Returns the keys of the standing uploads. One that was taken out still keeps its key's place.
fn Contents.held_by_key<K: Key + Copy>(self, key: fn(Stay) -> K) -> List<K> {
  claim every each: K {
    result.has(each) == @stays.any(stay => stay.stands() and key(stay) == each)
  }

  var is_held = Map<K, Bool>()
  for at, stay in @stays {
    invariant every each: K {
      (is_held.get(each) == true) == @stays[..at].any(seen => seen.stands() and key(seen) == each)
    }

    edit held = is_held.get_or_insert(key(stay), false)
    if stay.stands() { held = true }
  }

  is_held.filter_map((each, held) => if held { each } else { none })
}
