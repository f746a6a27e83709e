// Records the events that change a pack, which are uploads and removals.
part of archive

fn Archive.add_upload(edit self, upload: Upload) {
  proved require @fits(upload.hash)
  spec event = Event { date: old @today, action: :upload(upload) }

  claim moves_files(old self, event, self)
  claim counts_earning_uploads(old self, event, self)
  claim keeps_owners(old self, event, self)
  claim adds_uploader(old self, event, self)

  @hash_digits = upload.hash.digits()
  @add_uploader(upload.uploader, upload.hash)
  @log_later_upload(upload.uploader, upload.hash)
  @add_to_pack(upload)
}

fn Archive.add_uploader(edit self, uploader: Uploader, hash: Hash) {
  claim every who: Uploader, file: Hash {
    @first_upload(who, file)
      == if who == uploader and file == hash {
        some((old self).first_upload(who, file) else @today)
      } else {
        (old self).first_upload(who, file)
      }
  }

  edit uploaders = @uploaders.get_or_insert(hash, Map())
  if not uploaders.has(uploader) { uploaders[uploader] = @today }
}

// An upload is logged only if a notice has named its file.
fn Archive.log_later_upload(edit self, uploader: Uploader, hash: Hash) {
  claim every who: Uploader, id: NoticeId, file: Hash {
    @counts(who, id, file)
      == ((old self).counts(who, id, file)
        or (who == uploader
          and file == hash
          and @is_open(id, file, @today)
          and @stage(id, file) is not some(:withdrawn(_))))
  }

  if @claims.has(hash) {
    @later_uploads.get_or_insert(hash, UploadLog()).add(uploader, @today)
  }
}

fn Archive.add_to_pack(edit self, upload: Upload) {
  proved require @hash_digits == upload.hash.digits()
  proved require @first_upload(upload.uploader, upload.hash) is not none

  claim identical(self, Archive { ..old self, packs: @packs }) and keeps_past(old self, self)
  claim counts_the_same(old self, self)
  claim @stands(upload.uploader, upload.pack, upload.hash, upload.name)
  claim every pack: Pack {
    @owner(pack) == ((old self).owner(pack) else Action.upload(upload).adds_to(pack))
  }

  claim every who: Uploader, pack: Pack, hash: Hash, name: Text {
    @stands(who, pack, hash, name)
      == (Action.upload(upload).is_upload_of(who, pack, hash, name)
        or ((old self).stands(who, pack, hash, name)
          and not Action.upload(upload).takes_out((old self).owner(pack), who, pack, hash, name)))
  }

  edit contents = @packs.get_or_insert_by(upload.pack, () => Contents(upload.uploader))
  if upload.replace {
    _ = contents.remove(upload.uploader, none, upload.name, @notices.size)
  }

  contents.add(upload.uploader, upload.hash, upload.name, @notices.size)

  prove every who: Uploader, pack: Pack, hash: Hash, name: Text {
    if @stands(who, pack, hash, name) and hash != upload.hash {
      (old self).stands(who, pack, hash, name)
    }
  }

  prove every pack: Pack, hash: Hash {
    if @holds(pack, hash) and hash != upload.hash { (old self).holds(pack, hash) }
  }
}

// The staff's removals have no sender.
fn Archive.add_removal(edit self, sender: Uploader?, pack: Pack, hash: Hash?, name: Text?) {
  proved require @packs.has(pack)

  claim identical(self, Archive { ..old self, packs: @packs, ignored_removals: @ignored_removals })
  claim keeps_past(old self, self)
  claim counts_the_same(old self, self)
  claim every other: Pack { @owner(other) == (old self).owner(other) }
  claim every who: Uploader, other: Pack, file: Hash, called: Text {
    @stands(who, other, file, called)
      == ((old self).stands(who, other, file, called)
        and not (other == pack
          and (hash else file) == file
          and (name else called) == called
          and (sender is none or sender == who or sender == @owner(pack))))
  }

  if @packs[pack].remove(sender, hash, name, @notices.size) is some(reason) {
    @ignored_removals.push(IgnoredRemoval {
      date: @today,
      uploader: sender,
      pack,
      hash,
      name,
      reason,
    })
  }

  prove every who: Uploader, other: Pack, file: Hash, called: Text {
    if @stands(who, other, file, called) { (old self).stands(who, other, file, called) }
  }

  prove every other: Pack, file: Hash {
    if @holds(other, file) { (old self).holds(other, file) }
  }
}

spec fn counts_the_same(before: Archive, after: Archive) -> Bool {
  every who: Uploader, id: NoticeId, hash: Hash {
    after.counts(who, id, hash) == before.counts(who, id, hash)
  }
}

// Says whether just the same uploads stood at each notice so far.
spec fn keeps_past(before: Archive, after: Archive) -> Bool {
  every who: Uploader, pack: Pack, hash: Hash, number: Int {
    if number < before.notices.size {
      after.stood_in(who, pack, hash, number) == before.stood_in(who, pack, hash, number)
    }
  }
}
