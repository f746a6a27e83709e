// Records a counter notice, a withdrawal or a court filing, which move claims.
part of archive

fn Archive.add_reply(
  edit self,
  event: Event,
  reply: Reply,
  notice: NoticeId,
  listed: Hashes?,
  effective: Date,
) {
  proved require @today == event.date and match event.action {
    :upload(_) | :notice(_) | :removal(_) | :staff_removal(_) => false
    :counter_notice(sent) =>
      reply is :counter_notice and notice == sent.notice and listed == sent.files
    :withdrawal(sent) => reply is :withdrawal and notice == sent.notice and listed == sent.files
    :suit(sent) => reply is :suit and notice == sent.notice and listed == sent.files
    :judgment(sent) => reply is :judgment and notice == sent.notice and listed == sent.files
    :dismissal(sent) => reply is :dismissal and notice == sent.notice and listed == sent.files
  }

  proved require @notices.has(notice)
  proved require if reply is :counter_notice {
    @policy.return_day(event.date) == effective
  } else {
    effective == event.date
  }

  claim keeps_verdicts(old self, self)
  claim every id: NoticeId, hash: Hash {
    @stage(id, hash)
      == if event.action.is_about(id, hash) and (old self).stage(id, hash) is some(was) {
        some((old self).next_stage(was, event, hash) else was)
      } else {
        (old self).stage(id, hash)
      }
  }

  files = Set.of(listed else @notices[notice].files)
  is_listed = listed is not none

  // The reply names just the claims that the loop visits.
  prove every id: NoticeId, hash: Hash {
    if @stage(id, hash) is not none {
      event.action.is_about(id, hash) == (id == notice and files.has(hash))
    }
  }

  // The loop does to each what the reply should.
  prove every hash: Hash, stage: Stage {
    @next_stage(stage, event, hash)
      == if @objection_to_sender(event.action, hash) is none {
        stage.after(reply, effective, is_listed)
      } else {
        none
      }
  }

  for hash in files {
    invariant keeps_verdicts(old self, self)
    invariant every id: NoticeId, file: Hash {
      if id == notice
          and files.has(file)
          and not _rest.has(file)
          and (old self).stage(id, file) is some(was) {
        @stage(id, file)
          == if (old self).objection_to_sender(event.action, file) is none {
            was.after(reply, effective, is_listed) else was
          } else {
            was
          }
      } else {
        @stage(id, file) == (old self).stage(id, file)
      }
    }

    stage = @stage(notice, hash) else {
      @ignored.push(IgnoredReply { date: event.date, reply, notice, hash, reason: :not_in_notice })
      continue
    }

    objection = @objection_to_sender(event.action, hash)
    if objection is none and stage.after(reply, effective, is_listed) is some(next) {
      @move_claim(notice, hash, stage, next)
    } else {
      reason = objection else :wrong_stage(stage)
      @ignored.push(IgnoredReply { date: event.date, reply, notice, hash, reason })
    }
  }
}

fn Archive.move_claim(edit self, id: NoticeId, hash: Hash, stage: Stage, next: Stage) {
  proved require @stage(id, hash) == stage and stage is not :withdrawn(_)

  claim every other: NoticeId, file: Hash {
    @stage(other, file)
      == if other == id and file == hash { some(next) } else { (old self).stage(other, file) }
  }

  claim keeps_verdicts(old self, self)

  @claims[hash][id] = next
  if next is :withdrawn(_) { return }  // It will never strike anyone again.
  if edit @uploads.get(hash) is some(log) { log.move_claim(id, stage, next, @today) }
}

// Says whether just the same uploads count as before, apart from those under a withdrawn claim.
spec fn keeps_verdicts(before: Archive, after: Archive) -> Bool {
  every who: Uploader, id: NoticeId, hash: Hash {
    after.counts(who, id, hash)
      == (before.counts(who, id, hash) and after.stage(id, hash) is not some(:withdrawn(_)))
  }
}

fn Archive.objection_to_sender(self, action: Action, hash: Hash) -> Reason? {
  match action {
    :counter_notice(counter) if not @has_uploaded(counter.uploader, hash) => :not_an_uploader
    :withdrawal(withdrawal) if withdrawal.claimant != @notices[withdrawal.notice].claimant =>
      :not_the_claimant
    else => none
  }
}

fn Archive.has_uploaded(self, uploader: Uploader, hash: Hash) -> Bool {
  claim result == (@first_upload(uploader, hash) is not none)

  @uploaders.get(hash) is some(uploaders) and uploaders.has(uploader)
}
