// The terms in which claims describe an archive. No code uses them.
part of archive

pub spec fn Archive.owner(self, pack: Pack) -> Uploader? { (try @packs.get(pack)).owner }

// Says whether someone has an upload of a file standing in a pack under a name.
pub spec fn Archive.stands(self, uploader: Uploader, pack: Pack, hash: Hash, name: Text) -> Bool {
  @packs.get(pack) is some(contents) and contents.stands(uploader, hash, name)
}

pub spec fn Archive.holds(self, pack: Pack, hash: Hash) -> Bool {
  @packs.get(pack) is some(contents) and contents.holds(hash)
}

pub spec fn Archive.holds_as(self, pack: Pack, hash: Hash, name: Text) -> Bool {
  @packs.get(pack) is some(contents) and contents.holds_as(hash, name)
}

// The day on which someone first uploaded a file, or none if they never have.
pub spec fn Archive.first_upload(self, uploader: Uploader, hash: Hash) -> Date? {
  (try @uploaders.get(hash)).get(uploader)
}

// Says whether a hash is as long as the archive's. Any is, until the archive has its first.
pub spec fn Archive.fits(self, hash: Hash) -> Bool {
  @hash_digits is none or @hash_digits == hash.digits()
}

pub spec fn Archive.is_open(self, id: NoticeId, hash: Hash, day: Date) -> Bool {
  @stage(id, hash) is some(stage) and stage.is_open(day)
}

pub spec fn Archive.is_claimed_on(self, hash: Hash, day: Date) -> Bool {
  any id: NoticeId { @stage(id, hash) is some(stage) and stage.is_open(day) }
}

// A pack is one download, so a single hidden file hides all of it.
pub spec fn Archive.hides_pack(self, pack: Pack) -> Bool {
  any hash: Hash { @holds(pack, hash) and @is_claimed_on(hash, @today) }
}

// Says whether someone has an upload that counts under a claim that isn't withdrawn. The claims on
// `record` say which uploads do.
internal spec fn Archive.counts(self, uploader: Uploader, id: NoticeId, hash: Hash) -> Bool {
  @stage(id, hash) is some(stage)
    and stage is not :withdrawn(_)
    and (@stood_at(uploader, id, hash) or @came_while_open(uploader, id, hash))
}

internal spec fn Archive.stood_at(self, uploader: Uploader, id: NoticeId, hash: Hash) -> Bool {
  @notices.position(id) is some(number)
    and any pack: Pack { @stood_in(uploader, pack, hash, number) }
}

internal spec fn Archive.stood_in(
  self,
  who: Uploader,
  pack: Pack,
  hash: Hash,
  number: Int,
) -> Bool {
  @packs.get(pack) is some(contents) and contents.stood_at(who, hash, number)
}

internal spec fn Archive.came_while_open(
  self,
  uploader: Uploader,
  id: NoticeId,
  hash: Hash,
) -> Bool {
  @stage(id, hash) is some(stage) and logs(@later_uploads, uploader, id, hash, stage)
}

spec fn logs(
  uploads: Map<Hash, UploadLog>,
  who: Uploader,
  id: NoticeId,
  hash: Hash,
  stage: Stage,
) -> Bool {
  uploads.get(hash) is some(log) and log.counts(who, id, stage)
}
