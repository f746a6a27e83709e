// Records a notice, which opens claims.
part of archive

fn Archive.add_notice(edit self, notice: Notice) {
  proved require not @notices.has(notice.id)
  proved require every hash in notice.files {
    hash.digits() == (@hash_digits else notice.files[0].digits())
  }

  claim @hash_digits == (old @hash_digits else notice.files[0].digits())
  claim every id: NoticeId, hash: Hash {
    @stage(id, hash)
      == if id == notice.id and notice.files.has(hash) {
        some(Stage.noticed)
      } else {
        (old self).stage(id, hash)
      }
  }

  claim every id: NoticeId {
    @notices.get(id) == if id == notice.id { some(notice) } else { (old @notices).get(id) }
  }

  claim every who: Uploader, id: NoticeId, hash: Hash {
    @counts(who, id, hash)
      == if id == notice.id {
        notice.files.has(hash)
          and any pack: Pack, name: Text { (old self).stands(who, pack, hash, name) }
      } else {
        (old self).counts(who, id, hash)
      }
  }

  @hash_digits = notice.files[0].digits()
  prove every pack: Pack {
    if @packs.get(pack) is some(contents) { contents.is_ready_for(@notices.size) }
  } by {
    if @packs.get(pack) is some(contents) { contents.next_notice(@notices.size) }
  }

  @notices[notice.id] = notice
  for at, hash in notice.files {
    invariant every file: Hash {
      if @later_uploads.get(file) is some(log) { log.ends_by(@today) }
    }

    invariant every id: NoticeId, file: Hash {
      if @later_uploads.get(file) is some(log) and log.past.has(id) {
        @claims.get(file) is some(claims) and claims.has(id)
      }
    }

    invariant every who: Uploader, id: NoticeId, file: Hash, stage: Stage {
      logs(@later_uploads, who, id, file, stage)
        == (logs(old @later_uploads, who, id, file, stage)
          and not (id == notice.id and notice.files[..at].has(file)))
    }

    invariant every id: NoticeId, file: Hash {
      @stage(id, file)
        == if id == notice.id and notice.files[..at].has(file) {
          some(Stage.noticed)
        } else {
          (old self).stage(id, file)
        }
    }

    @claims.get_or_insert(hash, Map()).set(notice.id, :noticed)
    if edit @later_uploads.get(hash) is some(log) { log.open_claim(notice.id) }
  }

  prove @notices.position(notice.id) == (old @notices).size
  prove every id: NoticeId {
    id == notice.id or @notices.position(id) == (old @notices).position(id)
  }

  prove every who: Uploader, hash: Hash {
    @stood_at(who, notice.id, hash)
      == any pack: Pack, name: Text { (old self).stands(who, pack, hash, name) }
  }
}
