// Uses the library as another project would, with only what takedowns.stet gives it.
import json
import takedowns { Archive, Event, Hash, Notice, Policy, Removal, Report, StaffRemoval, Upload }
import time { Date }

const example_policy: [u8] = embed "../example/policy.json"
const example_history: [u8] = embed "../example/history.jsonl"
const example_report: [u8] = embed "../example/report.txt"

const ten_days = Policy { waiting_days: 10, counting: :calendar_days, strike_limit: 2 }

fn march(number: Int) -> Date { Date.of(2026, 3, number) else panic("March has that day") }

// This is the example in README.md.
fn replay(take policy: Policy, events: [Event], today: Date) -> Report {
  var archive = Archive.new(policy)
  for event in events { archive.record(event) }
  archive.advance_to(today)
  Report.of(archive)
}

test "a caller can replay a written history" {
  policy = json.decode_strict<Policy>(example_policy)
  report = takedowns.report_on(march(10), policy, example_history)
  expect takedowns.as_text(report).bytes == example_report
  expect takedowns.report_on(march(10), policy, "\nnonsense") fails takedowns.BadLine {
    number: 2,
    ..,
  }
}

test "a caller can record its own events, and ask about them" {
  hash = Hash.read("AA") else panic("that's a hash")
  events: List<Event> = [
    Event {
      date: march(1),
      action: :upload(Upload { uploader: "ann", pack: "art", name: "logo.png", hash }),
    },
    Event {
      date: march(2),
      action: :notice(Notice { id: "N1", claimant: "Studio", files: [hash] }),
    },
  ]
  expect replay(ten_days, events, march(3)).hidden_files.map(file => file.hash) == [hash]
  expect replay(ten_days, events, march(1)) fails takedowns.Mistake.out_of_order(_, _)

  var archive = Archive.new(ten_days)
  for event in events { archive.record(event) }
  expect archive.is_file_hidden(hash) and archive.is_pack_hidden("art")
  expect takedowns.file_visibility(archive, hash) == :hidden_indefinitely
  expect takedowns.pack_visibility(archive, "art") == :hidden_indefinitely
  expect takedowns.strikes_by_uploader(archive)["ann"].has("N1")
}

test "a caller can take files out of a pack" {
  actions: List<takedowns.Action> = [
    :upload(Upload { uploader: "ann", pack: "art", name: "", hash: "aa" }),
    :removal(Removal { uploader: "bob", pack: "art", name: "" }),
    :staff_removal(StaffRemoval { pack: "art", hash: "aa" }),
  ]
  report = replay(ten_days, actions.map(action => Event { date: march(1), action }), march(1))
  expect report.shown_packs.is_empty() and report.empty_packs == [takedowns.Pack("art")]
  expect json.encode(report).ends_with(
    `[{"date":"2026-03-01","uploader":"bob","pack":"art","name":"","reason":"not_theirs"}]}`
  )
}

test "a caller can replace a file, and an upload's JSON has replace only if it's true" {
  first = Upload { uploader: "ann", pack: "art", name: "", hash: "aa" }
  actions: List<takedowns.Action> = [
    :upload(first),
    :upload(Upload { ..first, hash: "bb", replace: true }),
  ]
  var archive = Archive.new(ten_days)
  for action in actions { archive.record(Event { date: march(1), action }) }
  expect archive.packs["art"].files() == [Hash("bb")]
  expect json.encode(actions)
    == `[{"type":"upload","uploader":"ann","pack":"art","name":"","hash":"aa"},`
      + `{"type":"upload","uploader":"ann","pack":"art","name":"","hash":"bb","replace":true}]`
}

// There are two ways to ask whether a file may be shown.
fn may_show(archive: Archive, hash: Hash, asks_when: Bool) -> Bool fails takedowns.Mistake {
  if asks_when { return takedowns.file_visibility(archive, hash) is :shown }
  not archive.is_file_hidden(hash)
}

test "a question about a hash of another length is refused" {
  var archive = Archive.new(ten_days)
  archive.record(Event {
    date: march(1),
    action: :notice(Notice { id: "N1", claimant: "Studio", files: ["aa"] }),
  })

  asks_when = each(false, true)
  expect may_show(archive, each("aaaa", "a"), asks_when) fails :wrong_hash_length(_, 2)
  expect may_show(archive, "bb", asks_when) and not may_show(archive, "aa", asks_when)
}
