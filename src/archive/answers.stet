// Answers a question about one claim, file or pack.
part of archive

// Returns none if that notice didn't name that file.
pub fn Archive.stage(self, notice: NoticeId, hash: Hash) -> Stage? {
  (try @claims.get(hash)).get(notice)
}

// Fails for a hash of another length than the archive's, as an upload of it would.
pub fn Archive.is_file_hidden(self, hash: Hash) -> Bool fails Mistake {
  claim succeeds == @fits(hash)
  claim if succeeds { result == @is_claimed_on(hash, @today) }

  check_length(hash, @hash_digits)
  @is_file_hidden_unchecked(hash)
}

// This skips the check of the hash's length, so give it only the archive's own hashes.
internal fn Archive.is_file_hidden_unchecked(self, hash: Hash) -> Bool {
  claim result == @is_claimed_on(hash, @today)

  claims = @claims.get(hash) else return false
  claims.any((_, stage) => stage.is_open(@today))
}

pub fn Archive.is_pack_hidden(self, pack: Pack) -> Bool {
  claim result == @hides_pack(pack)

  contents = @packs.get(pack) else return false
  proof contents.each_stands()

  // A file may have many uploads and many claims, so its claims are looked at only once.
  var cleared = Set<Hash>()
  for at, stay in contents.stays {
    invariant every seen in contents.stays[..at] {
      if seen.stands() { not @is_claimed_on(seen.hash, @today) }
    }

    invariant every hash: Hash {
      if cleared.has(hash) { not @is_claimed_on(hash, @today) }
    }

    if not stay.stands() or not @claims.has(stay.hash) or cleared.has(stay.hash) { continue }
    if @is_file_hidden_unchecked(stay.hash) { return true }
    cleared.add(stay.hash)
  }

  false
}

// Says whether a pack has had uploads, and all of them have been taken out.
pub fn Archive.is_pack_empty(self, pack: Pack) -> Bool {
  claim result == (@packs.has(pack) and every hash: Hash { not @holds(pack, hash) })

  @packs.get(pack) is some(contents) and contents.is_empty()
}
