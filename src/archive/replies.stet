// Records a counter notice, a withdrawal or a court filing, which move claims.
part of archive

type Sender = uploader(read Uploader) | claimant(read Claimant) | court

// Moves each claim that a reply names, or lists the reply as having no effect on it. `listed` is
// none for a reply that covers its whole notice, and `effective` is the day that `check` returned.
fn Archive.add_reply(
  edit self,
  reply: Reply,
  sender: Sender,
  notice: NoticeId,
  listed: Hashes?,
  effective: Date,
) {
  proved require @notices.has(notice)

  claim keeps_counted_uploads(old self, self)
  claim every id: NoticeId, hash: Hash {
    @stage(id, hash)
      == if id == notice
          and events.covers(listed, hash)
          and (old self).stage(id, hash) is some(was)
          and (old self).objection_to(sender, notice, hash) is none {
            some(was.after(reply, effective, listed is not none) else was)
          } else {
            (old self).stage(id, hash)
          }
  }

  files = Set.of(listed else @notices[notice].files)
  is_listed = listed is not none

  // The reply names just the claims that the loop visits.
  prove every hash: Hash {
    if @stage(notice, hash) is not none { events.covers(listed, hash) == files.has(hash) }
  }

  for hash in files {
    invariant keeps_counted_uploads(old self, self)
    invariant every id: NoticeId, file: Hash {
      if id == notice
          and files.has(file)
          and not _rest.has(file)
          and (old self).stage(id, file) is some(was)
          and (old self).objection_to(sender, notice, file) is none {
        @stage(id, file) == (was.after(reply, effective, is_listed) else was)
      } else {
        @stage(id, file) == (old self).stage(id, file)
      }
    }

    stage = @stage(notice, hash) else {
      @ignored.push(IgnoredReply { date: @today, reply, notice, hash, reason: :not_in_notice })
      continue
    }

    objection = @objection_to(sender, notice, hash)
    if objection is none and stage.after(reply, effective, is_listed) is some(next) {
      @move_claim(notice, hash, stage, next)
    } else {
      reason = objection else :wrong_stage(stage)
      @ignored.push(IgnoredReply { date: @today, reply, notice, hash, reason })
    }
  }
}

fn Archive.move_claim(edit self, id: NoticeId, hash: Hash, stage: Stage, next: Stage) {
  proved require @stage(id, hash) == stage and stage is not :withdrawn(_)

  claim every other: NoticeId, file: Hash {
    @stage(other, file)
      == if other == id and file == hash { some(next) } else { (old self).stage(other, file) }
  }

  claim keeps_counted_uploads(old self, self)

  @claims[hash][id] = next
  if next is :withdrawn(_) { return }  // It will never strike anyone again.
  if edit @later_uploads.get(hash) is some(log) { log.move_claim(id, stage, next, @today) }
}

// Says whether just the same uploads count toward strikes as before, apart from those under a
// withdrawn claim.
spec fn keeps_counted_uploads(before: Archive, after: Archive) -> Bool {
  every who: Uploader, id: NoticeId, hash: Hash {
    after.counts(who, id, hash)
      == (before.counts(who, id, hash) and after.stage(id, hash) is not some(:withdrawn(_)))
  }
}

// Returns why this sender may not reply to a claim, or none if they may.
fn Archive.objection_to(self, sender: Sender, notice: NoticeId, hash: Hash) -> Reason? {
  proved require @notices.has(notice)

  match sender {
    :uploader(uploader) if not @has_uploaded(uploader, hash) => :not_an_uploader
    :claimant(claimant) if claimant != @notices[notice].claimant => :not_the_claimant
    :uploader(_) | :claimant(_) | :court => none
  }
}

fn Archive.has_uploaded(self, uploader: Uploader, hash: Hash) -> Bool {
  claim result == (@first_upload(uploader, hash) is not none)

  @uploaders.get(hash) is some(uploaders) and uploaders.has(uploader)
}
