// Compares the library with a slow model of the rules, which shares none of its logic. The model
// lives through each day, counts waits down, and hands out and takes back strikes as it goes.
import random
import time { Date }
import ./archive { Archive }
import ./names { Hash, NoticeId, Pack, Uploader }
import ./policy { Policy }
import ./report { Report }
import ./samples { counter, dismissal, judgment, march, notice, suit, upload, withdrawal }

type State = unanswered | waiting | restored | sued | lost | won | withdrawn

type ModelClaim {
  notice: NoticeId,
  hash: Hash,
  state: State,
  days_left: Int,
  struck: Set<Uploader>,
}

type ModelUpload { uploader: Uploader, pack: Pack, hash: Hash, day: Int }

// Days are numbered from Sunday, March 1.
type Model {
  policy: Policy,
  day: Int = 1,
  uploads: List<ModelUpload> = [],
  claims: List<ModelClaim> = [],
}

const holiday = 11
const people: List<Uploader> = ["ann", "bob", "cat"]
const packs: List<Pack> = ["art", "mix", "patches"]
const hashes: List<Hash> = ["aa", "bb", "cc"]

fn ModelClaim.hides(self) -> Bool { @state is :unanswered | :waiting | :sued | :lost }

fn Model.next_day(edit self) {
  @day += 1
  counts = @policy.counting is :calendar_days or (@day % 7 >= 2 and @day != holiday)
  for edit each in @claims {
    if each.state is not :waiting { continue }
    if each.days_left == 0 { each.state = :restored } else if counts { each.days_left -= 1 }
  }
}

fn Model.uploaders(self, hash: Hash, before: Int = 99) -> Set<Uploader> {
  Set.of(
    @uploads.filter(each => each.hash == hash and each.day < before).map(each => each.uploader)
  )
}

fn Model.is_file_hidden(self, hash: Hash) -> Bool {
  @claims.any(each => each.hash == hash and each.hides())
}

fn Model.is_pack_hidden(self, pack: Pack) -> Bool {
  @uploads.any(each => each.pack == pack and @is_file_hidden(each.hash))
}

// Finds a return day by waiting for it.
fn Model.first_day_without(self, is_hidden: fn(Model) -> Bool) -> Date? {
  var future = copy self
  for _ in 0..10 {
    future.next_day()
    if not is_hidden(future) { return march(future.day) }
  }

  none
}

fn Model.strikes(self, uploader: Uploader) -> List<NoticeId> {
  var notices = List<NoticeId>()
  for each in @claims {
    is_forgiven = @policy.restoration_removes_strike and each.state is :restored | :won
    if each.struck.has(uploader) and not is_forgiven { notices.push_unique(each.notice) }
  }

  notices
}

fn pick<T: Copy>(edit rng: random.Rng, choices: [T]) -> T { choices[rng.below(choices.size)] }

fn add_upload(edit rng: random.Rng, edit model: Model, edit archive: Archive) {
  (uploader, pack, hash) = (pick(edit rng, people), pick(edit rng, packs), pick(edit rng, hashes))
  archive.record(upload(model.day, uploader, pack, hash))
  model.uploads.push(ModelUpload { uploader, pack, hash, day: model.day })
  for edit each in model.claims {
    if each.hash == hash and each.hides() { each.struck.add(uploader) }
  }
}

fn add_notice(edit rng: random.Rng, edit model: Model, edit archive: Archive) {
  id = NoticeId("N{model.claims.size}")
  files = Set.of([pick(edit rng, hashes), pick(edit rng, hashes)])
  archive.record(notice(model.day, id, files.map(hash => Text(hash)).join(" ")))
  for hash in files {
    struck = model.uploaders(hash)
    model.claims.push(ModelClaim { notice: id, hash, state: :unanswered, days_left: 0, struck })
  }
}

type Move = counter | suit | judgment | dismissal | withdrawal | strangers_withdrawal

fn add_reply(edit rng: random.Rng, edit model: Model, edit archive: Archive) {
  target = pick(edit rng, model.claims)
  move = if rng.below(3) == 0 { Move.counter } else { pick(edit rng, Move.all) }
  sender = pick(edit rng, people)
  is_whole_notice = move is not :counter and rng.below(2) == 0
  (day, id, files) =
    (model.day, target.notice, if is_whole_notice { "" } else { Text(target.hash) })
  archive.record(match move {
    :counter => counter(day, id, sender, files)
    :suit => suit(day, id, files)
    :judgment => judgment(day, id, files)
    :dismissal => dismissal(day, id, files)
    :withdrawal => withdrawal(day, id, files)
    :strangers_withdrawal => withdrawal(day, id, files, claimant: "Stranger")
  })

  before = copy model
  for edit each in model.claims {
    if each.notice != id or each.state is :withdrawn { continue }
    if each.hash != target.hash and not is_whole_notice { continue }
    match move {
      :counter => if each.state is :unanswered and before.uploaders(each.hash).has(sender) {
        each.state = :waiting
        each.days_left = before.policy.waiting_days
      }
      :suit | :judgment => {
        each.state = if move is :judgment or each.state is :lost { :lost } else { :sued }
        each.struck = before.uploaders(each.hash)
      }
      :dismissal => if each.state is :sued | :lost {
        each.state = :won
        each.struck = before.uploaders(each.hash, before: day)
      }
      :withdrawal => {
        each.state = :withdrawn
        each.struck.clear()
      }
      :strangers_withdrawal => {}
    }
  }
}

fn expect_same(report: Report, model: Model) {
  expect Set.of(report.hidden_files.map(file => file.hash))
    == Set.of(hashes.filter(hash => model.is_file_hidden(hash)))
  for file in report.hidden_files {
    expect file.return_day == model.first_day_without(future => future.is_file_hidden(file.hash))
    open = model.claims.filter(each => each.hash == file.hash and each.hides())
    expect file.claims.map(each => each.notice) == open.map(each => each.notice)
    copies = model.uploads.filter(each => each.hash == file.hash)
    expect Set.of(file.copies.map(each => each.pack)) == Set.of(copies.map(each => each.pack))
  }

  known = Set.of(model.uploads.map(each => each.pack)).keys()
  expect report.shown_packs == known.filter(pack => not model.is_pack_hidden(pack))
  expect report.hidden_packs.map(each => each.pack)
    == known.filter(pack => model.is_pack_hidden(pack))
  for hidden in report.hidden_packs {
    expect hidden.return_day
      == model.first_day_without(future => future.is_pack_hidden(hidden.pack))
    causes =
      model.uploads.filter(each => each.pack == hidden.pack and model.is_file_hidden(each.hash))
    expect Set.of(hidden.hidden_files) == Set.of(causes.map(each => each.hash))
  }

  active = people.filter(person => model.uploads.any(each => each.uploader == person))
  expect report.uploaders.map(standing => standing.uploader) == active
  for standing in report.uploaders {
    strikes = model.strikes(standing.uploader)
    expect standing.strikes == strikes
    expect standing.status.name == ["clear", "warned", "suspended"][min(strikes.size, 2)]
  }
}

type Wait = Int where 0 <= it <= 3

test "the report agrees with the model after every step of a history" (
  seed: u64,
  waiting_days: Wait,
  counting: policy.Counting,
  restoration_removes_strike: Bool,
) {
  rules = Policy {
    waiting_days,
    counting,
    holidays: Set.of([march(holiday)]),
    strike_limit: 2,
    restoration_removes_strike,
  }

  var rng = random.new(seed), model = Model { policy: rules }, archive = Archive.new(rules)
  while model.day <= 20 {
    match rng.below(12) {
      0 => add_notice(edit rng, edit model, edit archive)
      1 | 2 => add_upload(edit rng, edit model, edit archive)
      3..=7 if not model.claims.is_empty() => add_reply(edit rng, edit model, edit archive)
      else => model.next_day()
    }

    archive.advance_to(march(model.day))
    expect_same(Report.of(archive), model)
  }
}
