// Compares the library with a slow model of the rules, which shares none of its logic. The model
// lives through each day, counts waits down, and hands out and takes back strikes as it goes.
import random
import time { Date }
import ./archive { Archive, IgnoredRemoval, IgnoredReply, Reason }
import ./events { Event, Hashes }
import ./history
import ./names { Claimant, Hash, NoticeId, Pack, Uploader }
import ./policy { Policy }
import ./report { FileCopy, OpenClaim, Report }
import ./samples {
  counter, dismissal, judgment, march, notice, removal, replacement, staff_removal, suit, upload,
  withdrawal,
}
import ./stages { Reply, Stage }

type State = unanswered | waiting | restored | sued | lost | won | withdrawn

type ModelClaim {
  notice: NoticeId,
  claimant: Claimant,
  hash: Hash,
  struck: Set<Uploader>,
  state: State = :unanswered,
  days_left: Int = 0,
  ended: Int = 0,  // The day on which it was restored, won or withdrawn.
}

type ModelUpload { uploader: Uploader, pack: Pack, hash: Hash, name: Text, stands: Bool = true }

// Days are numbered from Sunday, March 1.
type Model {
  policy: Policy,
  day: Int = 1,
  uploads: List<ModelUpload> = [],
  claims: List<ModelClaim> = [],
  ignored: List<IgnoredReply> = [],
  ignored_removals: List<IgnoredRemoval> = [],
}

const holiday = 11
const people: List<Uploader> = ["ann", "bob", "cat"]
const packs: List<Pack> = ["art", "mix", "patches"]
const hashes: List<Hash> = ["aa", "bb", "cc"]
const file_names: List<Text> = ["logo.png", "copy.png"]
const claimants: List<Claimant> = ["Studio", "Label"]

fn ModelClaim.hides(self) -> Bool { @state is :unanswered | :waiting | :sued | :lost }

fn Model.next_day(edit self) {
  @day += 1
  counts = @policy.counting is :calendar_days or (@day % 7 >= 2 and @day != holiday)
  for edit each in @claims {
    if each.state is not :waiting { continue }
    if each.days_left == 0 { each.end(:restored, @day) } else if counts { each.days_left -= 1 }
  }
}

fn ModelClaim.end(edit self, state: State, day: Int) {
  @state = state
  @ended = day
}

// How a report should describe a claim.
fn Model.stage(self, at: Int) -> Stage {
  each = @claims[at]
  match each.state {
    :unanswered => :noticed
    :waiting => :countered(
      @first_day_without(future => future.claims[at].hides()) else panic("a wait runs out")
    )
    :restored => :countered(march(each.ended))
    :sued => :in_court
    :lost => :upheld
    :won => :dismissed(march(each.ended))
    :withdrawn => :withdrawn(march(each.ended))
  }
}

fn Model.uploaders(self, hash: Hash) -> Set<Uploader> {
  Set.of(@uploads.filter(each => each.hash == hash).map(each => each.uploader))
}

fn Model.is_file_hidden(self, hash: Hash) -> Bool {
  @claims.any(each => each.hash == hash and each.hides())
}

fn Model.is_pack_hidden(self, pack: Pack) -> Bool {
  @uploads.any(each => each.stands and each.pack == pack and @is_file_hidden(each.hash))
}

// Finds a return day by waiting for it.
fn Model.first_day_without(self, is_hidden: fn(Model) -> Bool) -> Date? {
  var future = copy self
  for _ in 0..10 {
    future.next_day()
    if not is_hidden(future) { return march(future.day) }
  }

  none
}

fn Model.strikes(self, uploader: Uploader) -> List<NoticeId> {
  var notices = List<NoticeId>()
  for each in @claims {
    is_forgiven = @policy.restoration_removes_strike and each.state is :restored | :won
    if each.struck.has(uploader) and not is_forgiven { notices.push_unique(each.notice) }
  }

  notices
}

fn pick<T: Copy>(edit rng: random.Rng, choices: [T]) -> T { choices[rng.below(choices.size)] }

fn add_upload(edit rng: random.Rng, edit model: Model) -> Event {
  (uploader, pack, hash) = (pick(edit rng, people), pick(edit rng, packs), pick(edit rng, hashes))
  name = pick(edit rng, file_names)
  replaces = rng.below(3) == 0
  if replaces {
    owner = model.uploads.first_where(each => each.pack == pack)?.uploader else uploader
    for edit each in model.uploads {
      if each.pack != pack or each.name != name { continue }
      if uploader == owner or uploader == each.uploader { each.stands = false }
    }
  }

  model.uploads.push(ModelUpload { uploader, pack, hash, name })
  for edit each in model.claims {
    if each.hash == hash and each.hides() { each.struck.add(uploader) }
  }

  if replaces { return replacement(model.day, uploader, pack, hash, name) }
  upload(model.day, uploader, pack, hash, name)
}

fn add_removal(edit rng: random.Rng, edit model: Model) -> Event {
  pack = pick(edit rng, model.uploads).pack
  owner = model.uploads.filter(each => each.pack == pack)[0].uploader
  sender = if rng.below(4) == 0 { none } else { some(pick(edit rng, people)) }
  hash = if rng.below(2) == 0 { none } else { some(pick(edit rng, hashes)) }
  name = if rng.below(2) == 0 { none } else { some(pick(edit rng, file_names)) }
  var matched = 0, taken = 0
  for edit each in model.uploads {
    if not each.stands or each.pack != pack { continue }
    if hash is some(given) and given != each.hash { continue }
    if name is some(given) and given != each.name { continue }
    matched += 1
    if sender is none or sender == owner or sender == each.uploader {
      each.stands = false
      taken += 1
    }
  }

  if taken == 0 {
    model.ignored_removals.push(IgnoredRemoval {
      date: march(model.day),
      uploader: sender,
      pack,
      hash,
      name,
      reason: if matched == 0 { :nothing_matches } else { :not_theirs },
    })
  }

  uploader = sender else return staff_removal(model.day, pack, hash, name)
  removal(model.day, uploader, pack, hash, name)
}

fn spelled(files: [Hash]) -> Text { files.map(hash => Text(hash)).join(" ") }

fn add_notice(edit rng: random.Rng, edit model: Model) -> Event {
  (id, claimant) = (NoticeId("N{model.claims.size}"), pick(edit rng, claimants))
  files = List.filled_by(1 + rng.below(3), _ => pick(edit rng, hashes))
  for hash in Set.of(files) {
    standing = model.uploads.filter(each => each.stands and each.hash == hash)
    struck = Set.of(standing.map(each => each.uploader))
    model.claims.push(ModelClaim { notice: id, claimant, hash, struck })
  }

  notice(model.day, id, spelled(files), claimant)
}

fn add_reply(edit rng: random.Rng, edit model: Model) -> Event {
  (day, id) = (model.day, pick(edit rng, model.claims).notice)
  reply = if rng.below(3) == 0 { Reply.counter_notice } else { pick(edit rng, Reply.all) }
  (sender, claimant) = (pick(edit rng, people), pick(edit rng, claimants))

  noticed = model.claims.filter(each => each.notice == id).map(each => each.hash)
  may_stray = reply is :counter_notice | :withdrawal and rng.below(3) == 0
  choices = if may_stray { hashes + ["a", "aaaa"] } else { noticed }
  listed =
    List.filled_by(1 + rng.below(if may_stray { 4 } else { 2 }), _ => pick(edit rng, choices))
  is_whole_notice = reply is not :counter_notice and rng.below(2) == 0
  for hash in Set.of(if is_whole_notice { noticed } else { listed }) {
    objection = match model.claims.find_where(each => each.notice == id and each.hash == hash) {
      some(at) => model.answer(at, reply, is_whole_notice, sender, claimant)
      none => some(Reason.not_in_notice)
    }

    if objection is some(reason) {
      model.ignored.push(IgnoredReply { date: march(day), reply, notice: id, hash, reason })
    }
  }

  files = if is_whole_notice { "" } else { spelled(listed) }
  match reply {
    :counter_notice => counter(day, id, sender, files)
    :suit => suit(day, id, files)
    :judgment => judgment(day, id, files)
    :dismissal => dismissal(day, id, files)
    :withdrawal => withdrawal(day, id, files, claimant)
  }
}

// Applies a reply to one claim, or returns why it has no effect.
fn Model.answer(
  edit self,
  at: Int,
  reply: Reply,
  is_whole_notice: Bool,
  sender: Uploader,
  claimant: Claimant,
) -> Reason? {
  before = copy self
  edit each = @claims[at]
  if reply is :counter_notice and not before.uploaders(each.hash).has(sender) {
    return :not_an_uploader
  }

  if reply is :withdrawal and claimant != each.claimant { return :not_the_claimant }

  match reply {
    :counter_notice if each.state is :unanswered => {
      each.state = :waiting
      each.days_left = before.policy.waiting_days
    }
    :suit if each.state is :unanswered | :waiting | :restored | :won => each.state = :sued
    :judgment if each.state is not :lost | :withdrawn => each.state = :lost
    :dismissal if each.state is :sued => each.end(:won, before.day)
    :dismissal if each.state is :lost and not is_whole_notice => each.end(:won, before.day)
    :withdrawal if each.state is not :withdrawn => {
      each.end(:withdrawn, before.day)
      each.struck.clear()
    }
    else => return :wrong_stage(before.stage(at))
  }

  none
}

fn Model.open_claims(self, hash: Hash) -> List<OpenClaim> {
  var open = List<OpenClaim>()
  for at, each in @claims {
    if each.hash != hash or not each.hides() { continue }
    open.push(OpenClaim { notice: each.notice, claimant: each.claimant, stage: @stage(at) })
  }

  open
}

// These two give what a pack holds, in the order of the first uploads.
fn Model.files(self, pack: Pack) -> List<Hash> {
  uploads = @uploads.filter(each => each.pack == pack)
  ever = Set.of(uploads.map(each => each.hash)).keys()
  ever.filter(hash => uploads.any(each => each.stands and each.hash == hash))
}

fn Model.copies(self, pack: Pack, hash: Hash) -> List<FileCopy> {
  uploads = @uploads.filter(each => each.pack == pack and each.hash == hash)
  ever = Set.of(uploads.map(each => each.name)).keys()
  held = ever.filter(name => uploads.any(each => each.stands and each.name == name))
  held.map(name => FileCopy { pack, name })
}

fn expect_same(report: Report, model: Model) {
  expect report.date == march(model.day)
  expect report.ignored_replies == model.ignored
  expect report.ignored_removals == model.ignored_removals

  known = Set.of(model.uploads.map(each => each.pack)).keys()
  claimed = Set.of(model.claims.map(each => each.hash)).keys()
  expect report.hidden_files.map(file => file.hash)
    == claimed.filter(hash => model.is_file_hidden(hash))
  for file in report.hidden_files {
    expect file.return_day == model.first_day_without(future => future.is_file_hidden(file.hash))
    expect file.claims == model.open_claims(file.hash)
    expect file.copies == known.flat_map(pack => model.copies(pack, file.hash))
  }

  expect report.empty_packs == known.filter(pack => model.files(pack).is_empty())
  expect report.shown_packs
    == known.filter(pack => not model.is_pack_hidden(pack) and not model.files(pack).is_empty())
  expect report.hidden_packs.map(each => each.pack)
    == known.filter(pack => model.is_pack_hidden(pack))
  for hidden in report.hidden_packs {
    expect hidden.return_day
      == model.first_day_without(future => future.is_pack_hidden(hidden.pack))
    expect hidden.hidden_files
      == model.files(hidden.pack).filter(hash => model.is_file_hidden(hash))
  }

  active = people.filter(person => model.uploads.any(each => each.uploader == person))
  expect report.uploaders.map(standing => standing.uploader) == active
  for standing in report.uploaders {
    strikes = model.strikes(standing.uploader)
    expect standing.strikes == strikes
    expect (standing.status is :clear) == strikes.is_empty()
    expect (standing.status is :suspended) == (strikes.size >= model.policy.strike_limit)
  }
}

type Wait = Int where 0 <= it <= 3
type Limit = Int where 1 <= it <= 4

data Rules {
  waiting_days: Wait,
  counting: policy.Counting,
  strike_limit: Limit,
  restoration_removes_strike: Bool,
}

fn Rules.policy(self) -> Policy {
  Policy {
    waiting_days: @waiting_days,
    counting: @counting,
    holidays: [march(holiday)],
    strike_limit: @strike_limit,
    restoration_removes_strike: @restoration_removes_strike,
  }
}

// Makes something happen in the model and returns it, or else lets a day pass.
fn step(edit rng: random.Rng, edit model: Model) -> Event? {
  match rng.below(15) {
    0 => return add_notice(edit rng, edit model)
    1 | 2 | 12 => return add_upload(edit rng, edit model)
    3..=7 if not model.claims.is_empty() => return add_reply(edit rng, edit model)
    13 | 14 if not model.uploads.is_empty() => return add_removal(edit rng, edit model)
    else => model.next_day()
  }

  none
}

test "the report agrees with the model after every step of a history" (seed: u64, rules: Rules) {
  var rng = random.new(seed), model = Model { policy: rules.policy() }
  var archive = Archive.new(rules.policy())
  while model.day <= 20 {
    if step(edit rng, edit model) is some(event) { archive.record(event) }
    archive.advance_to(march(model.day))
    expect_same(Report.of(archive), model)
  }
}

// Writes an event as README.md describes it, without the library's own JSON formats.
fn as_line(event: Event) -> Text {
  members = match event.action {
    :upload(each) => "'type':'upload','uploader':'{each.uploader}','pack':'{each.pack}',"
      + "'name':'{each.name}','hash':'{each.hash}'"
      + if each.replace { ",'replace':true" } else { "" }
    :notice(each) =>
      "'type':'notice','id':'{each.id}','claimant':'{each.claimant}'{listing(each.files)}"
    :counter_notice(each) => "'type':'counter_notice','notice':'{each.notice}',"
      + "'uploader':'{each.uploader}'{listing(each.files)}"
    :withdrawal(each) => "'type':'withdrawal','notice':'{each.notice}',"
      + "'claimant':'{each.claimant}'{listing(each.files)}"
    :suit(each) => "'type':'suit','notice':'{each.notice}'{listing(each.files)}"
    :judgment(each) => "'type':'judgment','notice':'{each.notice}'{listing(each.files)}"
    :dismissal(each) => "'type':'dismissal','notice':'{each.notice}'{listing(each.files)}"
    :removal(each) => "'type':'removal','uploader':'{each.uploader}','pack':'{each.pack}'"
      + narrowing(each.hash, each.name)
    :staff_removal(each) =>
      "'type':'staff_removal','pack':'{each.pack}'" + narrowing(each.hash, each.name)
  }

  "\{'date':'{event.date}',{members}}".replace("'", `"`)
}

fn listing(files: Hashes?) -> Text {
  listed = files else return ""
  ",'files':[" + listed.map(hash => "'{hash}'").join(",") + "]"
}

fn narrowing(hash: Hash?, name: Text?) -> Text {
  (hash.map(given => ",'hash':'{given}'") else "")
    + (name.map(given => ",'name':'{given}'") else "")
}

const line_ends: List<Text> = ["\n", "\r\n", "\n\n", "\n \t\r\n"]

test "a written history's report agrees with the model on each day" (seed: u64, rules: Rules) {
  var rng = random.new(seed), model = Model { policy: rules.policy() }
  var text = "", evenings = List<Model>()
  while model.day <= 20 {
    before = copy model
    if step(edit rng, edit model) is some(event) {
      line = as_line(event)
      text.add(if rng.below(2) == 0 { line } else { line.replace("bb", "Bb") })
      text.add(pick(edit rng, line_ends))
    } else {
      evenings.push(before)
    }
  }

  // The last line needn't have an end.
  written = if rng.below(2) == 0 { text[..] } else { text.trim_end() }
  for evening in evenings {
    expect_same(history.report_on(march(evening.day), rules.policy(), written), evening)
  }
}
