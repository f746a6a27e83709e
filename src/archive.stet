// An archive's files, packs and claims, as they stand on one day.
import time { Date }
import ./events { Event, Notice, Upload }
import ./names { Hash, NoticeId, Pack }
import ./policy { Policy }
import ./stages { Stage }

// Claims are kept by file and never by pack, so a new pack has nothing to copy or to miss.
pub type Archive {
  pub readonly policy: Policy,
  pub readonly today: Date,
  pub readonly notices: Map<NoticeId, Notice> = Map(),
  pub readonly claims: Map<Hash, Map<NoticeId, Stage>> = Map(),
  // Each pack's files, and the names that they have in it.
  pub readonly packs: Map<Pack, Map<Hash, Set<Text>>> = Map(),
}

// Something that can't be true of a real history.
pub type Mistake = out_of_order(date: Date, today: Date) | repeated_notice(NoticeId)

Mistake is Shown {
  fn text(self) -> Text {
    match self {
      :out_of_order(date, today) => "{date} is out of order, since the history has reached {today}"
      :repeated_notice(id) => "there is already a notice {id}"
    }
  }
}

pub fn Archive.new(take policy: Policy) -> Archive {
  Archive { policy, today: Date { year: 0, month: 1, day: 1 } }
}

// Lets time pass, which is all that it takes for a wait to run out.
pub fn Archive.advance_to(edit self, date: Date) {
  claim fails == (date < old @today)
  claim identical(self, Archive { ..old self, today: if succeeds { date } else { old @today } })

  if date < @today { fail Mistake.out_of_order(date, @today) }
  @today = date
}

// Advances to the event's date, and applies it.
pub fn Archive.record(edit self, event: Event) {
  claim if fails { identical(self, old self) }

  if event.date < @today { fail Mistake.out_of_order(event.date, @today) }
  match event.action {
    :upload(upload) => @add_upload(upload)
    :notice(notice) => @add_notice(notice)
  }

  @today = event.date
}

fn Archive.add_upload(edit self, upload: Upload) {
  edit contents = @packs.get_or_insert(upload.pack, Map())
  contents.get_or_insert(upload.hash, Set()).add(upload.name)
}

fn Archive.add_notice(edit self, notice: Notice) {
  if @notices.has(notice.id) { fail Mistake.repeated_notice(notice.id) }

  @notices[notice.id] = notice
  for hash in notice.files { @claims.get_or_insert(hash, Map()).set(notice.id, :noticed) }
}

// Returns none if that notice didn't name that file.
pub fn Archive.stage(self, notice: NoticeId, hash: Hash) -> Stage? {
  (try @claims.get(hash)).get(notice)
}

pub fn Archive.is_file_hidden(self, hash: Hash) -> Bool {
  claims = @claims.get(hash) else return false
  claims.any((_, stage) => stage.is_open(@today))
}

// A pack is one download, so a single hidden file hides all of it.
pub fn Archive.is_pack_hidden(self, pack: Pack) -> Bool {
  contents = @packs.get(pack) else return false
  contents.any((hash, _) => @is_file_hidden(hash))
}
