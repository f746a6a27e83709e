// These tests run the real main on a simulated machine.
import random
import server/scenarios { CommandResult, run_command, write_file }
import ./command_tests/lines {
  counter_notice, dismissal, judgment, line, notice, removal, staff_removal, suit, upload,
  withdrawal,
}

const example_policy: [u8] = embed "../example/policy.json"
const example_history: [u8] = embed "../example/history.jsonl"

fn with_example(scene: fn()) {
  files = [("policy", example_policy), ("history", example_history)]
  scenarios.run(main, autostart: false, files: files, scene)
}

fn refusal(exit_code: u8, message: Str) -> CommandResult {
  CommandResult { exit_code, stderr: "takedowns: {message}\n" }
}

// Writes a policy with any `more` members, as JSON. Without them, a counter notice on March 4 ends
// its claim on March 19.
fn policy_with(more: [Str]) -> Text {
  required = `"waiting_days":10,"counting":"business_days","strike_limit":2`
  "\{" + required + more.map(member => ",{member}").join("") + "}"
}

fn expect_outcome(lines: [Text], options: Str, policy: Str, expected: CommandResult) {
  with_example(() => {
    write_file("policy", policy)
    expect run_command("policy {options}", input: lines.join("")) == expected
  })
}

fn expect_report(lines: [Text], options: Str, expected: Str, policy: Str = policy_with([])) {
  expect_outcome(lines, options, policy, CommandResult { exit_code: 0, stdout: "{expected}\n" })
}

// The report would have been for March 4.
fn expect_refusal(lines: [Text], message: Str, policy: Str = policy_with([])) {
  expect_outcome(lines, "--on 2026-03-04", policy, refusal(1, message))
}

test "a pack comes back on the day that the report gave" with scenarios {
  with_example(() => {
    expect run_command("policy history --on 2026-03-17").stdout
      .contains("hd-art: returns on 2026-03-18")
    expect run_command("policy history --on 2026-03-18").stdout.contains("shown:\n  hd-art\n")
  })
}

test "without a history or a date, it reads standard input and reports on today" with scenarios {
  with_example(() => {
    uploaded =
      `{"date":"1970-01-01","type":"upload","uploader":"ann","pack":"art","name":"a","hash":"aa"}`
    text = run_command("policy", input: uploaded).stdout
    expect text.starts_with("As of {time.date(Clock.now())}\n") and text.contains("ann: clear")
  })
}

test "bad input prints no report" with scenarios {
  with_example(() => {
    expect run_command("policy", input: `{"date":"2026-03-01","type":"suit","notice":"N 7"}`)
      == refusal(1, "history: line 1: there is no notice N 7")
    expect run_command("policy missing") == refusal(2, `"missing": no such file or folder`)
    expect run_command("policy history --on 2026-02-30").exit_code == 2

    write_file("policy", `{"waiting_days":10,"counting":"calendar_days","strike_limit":0}`)
    expect run_command("policy history") == refusal(1, `policy: "strike_limit": must be at least 1`)
  })
}

test "the policy's optional fields are read, and a misspelled one is refused" with scenarios {
  with_example(() => {
    command = "policy history --on 2026-03-18"
    expect run_command(command).stdout.contains("ann: warned, 1 strike (N1)")

    write_file("policy", policy_with([`"restoration_removes_strike":true`]))
    expect run_command(command).stdout.contains("ann: clear")

    // Skipping it would cut the claimant's wait short.
    write_file("policy", policy_with([`"holiday":["2026-03-09"]`]))
    expect run_command(command)
      == refusal(1, "policy: line 1: holiday isn't allowed here. Did you mean holidays?")
  })
}

test "a policy may list a holiday twice" with scenarios {
  with_example(() => {
    expected = run_command("policy history --on 2026-03-10")
    write_file("policy", policy_with([`"holidays":["2026-03-09","2026-03-09"]`]))
    expect run_command("policy history --on 2026-03-10") == expected
  })
}

test "an upload of a restored file earns no strike from a late suit" with scenarios {
  lines = [
    upload("03-02", "ann", "art"),
    notice("03-03", "N1", "Moth", ["aa"]),
    counter_notice("03-04", "N1", "ann", ["aa"]),
    upload("04-01", "bob", "mix"),
    suit("05-04", "N1"),
    dismissal("06-01", "N1"),
  ]
  expected = """
    As of 2026-06-01

    Hidden files: none

    Hidden packs: none

    Packs that may be shown:
      art
      mix

    Uploaders:
      ann: warned, 1 strike (N1)
      bob: clear

    Replies with no effect: none
    """
  expect_report(lines, "--on 2026-06-01", expected)
}

test "a second upload counts if the claim is open again" with scenarios {
  lines = [
    upload("03-02", "ann", "art"),
    notice("03-03", "N1", "Moth", ["aa"]),
    counter_notice("03-04", "N1", "ann", ["aa"]),
    upload("04-01", "bob", "mix"),
    upload("04-01", "cat", "mix"),
    suit("05-04", "N1"),
    upload("05-05", "bob", "mix"),
    dismissal("06-01", "N1"),
    upload("06-02", "dan", "mix"),
    suit("07-01", "N1"),
  ]
  expected = """
    As of 2026-07-01

    Hidden files:
      aa: no return date
        notice N1 from Moth: in court
        in art as title.png
        in mix as title.png

    Hidden packs:
      art: no return date (holds aa)
      mix: no return date (holds aa)

    Packs that may be shown: none

    Uploaders:
      ann: warned, 1 strike (N1)
      bob: warned, 1 strike (N1)
      cat: clear
      dan: clear

    Replies with no effect: none
    """
  expect_report(lines, "--on 2026-07-01", expected)
}

test "a wait ends as its return day begins, and a later notice strikes everyone" with scenarios {
  lines = [
    upload("03-02", "ann", "art"),
    notice("03-03", "N1", "Moth", ["aa"]),
    counter_notice("03-04", "N1", "ann", ["aa"]),
    upload("03-18", "bob", "mix"),
    upload("03-19", "cat", "mix"),
    suit("03-19", "N1"),
    notice("03-20", "N2", "Reed", ["aa"]),
  ]
  expected = `{"date":"2026-03-20","hidden_files":[{"hash":"aa",`
    + `"claims":[{"notice":"N1","claimant":"Moth","stage":"in_court"},`
    + `{"notice":"N2","claimant":"Reed","stage":"noticed"}],`
    + `"copies":[{"pack":"art","name":"title.png"},{"pack":"mix","name":"title.png"}]}],`
    + `"hidden_packs":[{"pack":"art","hidden_files":["aa"]},`
    + `{"pack":"mix","hidden_files":["aa"]}],"shown_packs":[],`
    + `"uploaders":[{"uploader":"ann","status":"suspended","strikes":["N1","N2"]},`
    + `{"uploader":"bob","status":"suspended","strikes":["N1","N2"]},`
    + `{"uploader":"cat","status":"warned","strikes":["N2"]}],"ignored_replies":[]}`
  expect_report(lines, "--on 2026-03-20 --json", expected)
}

test "a reopened claim spares a restored file's uploader under either policy" with scenarios {
  lines = [
    upload("03-02", "ann", "art"),
    notice("03-03", "N1", "Moth", ["aa"]),
    counter_notice("03-04", "N1", "ann", ["aa"]),
    upload("04-01", "bob", "mix "),
    suit("05-04", "N1"),
    upload("05-05", "cat", "mix "),
  ]
  expected = `{"date":"2026-05-05","hidden_files":[{"hash":"aa",`
    + `"claims":[{"notice":"N1","claimant":"Moth","stage":"in_court"}],`
    + `"copies":[{"pack":"art","name":"title.png"},{"pack":"mix ","name":"title.png"}]}],`
    + `"hidden_packs":[{"pack":"art","hidden_files":["aa"]},`
    + `{"pack":"mix ","hidden_files":["aa"]}],"shown_packs":[],`
    + `"uploaders":[{"uploader":"ann","status":"warned","strikes":["N1"]},`
    + `{"uploader":"bob","status":"clear","strikes":[]},`
    + `{"uploader":"cat","status":"warned","strikes":["N1"]}],"ignored_replies":[]}`
  policy = policy_with([`"restoration_removes_strike":true`])
  expect_report(lines, "--on 2026-05-05 --json", expected, policy)
}

test "each of a notice's claims is judged alone" with scenarios {
  lines = [
    upload("03-02", "ann", "art"),
    upload("03-02", "bob", "maps", "bb", "map.png"),
    upload("03-02", "cat", "maps", "cc", "key.png"),
    notice("03-03", "N1", "Moth", ["aa", "bb", "cc"]),
    counter_notice("03-04", "N1", "ann", ["aa"]),
    upload("04-01", "bob", "mix"),
    upload("04-01", "cat", "mix"),
    withdrawal("04-02", "N1", "Moth", ["bb"]),
    suit("05-04", "N1", ["aa"]),
  ]
  expected = """
    As of 2026-05-04

    Hidden files:
      aa: no return date
        notice N1 from Moth: in court
        in art as title.png
        in mix as title.png
      cc: no return date
        notice N1 from Moth: unanswered
        in maps as key.png

    Hidden packs:
      art: no return date (holds aa)
      maps: no return date (holds cc)
      mix: no return date (holds aa)

    Packs that may be shown: none

    Uploaders:
      ann: warned, 1 strike (N1)
      bob: clear
      cat: warned, 1 strike (N1)

    Replies with no effect: none
    """
  expect_report(lines, "--on 2026-05-04", expected)
}

test "an upload listed before that day's dismissal earns a strike" with scenarios {
  lines = [
    upload("03-02", "ann", "art"),
    notice("03-03", "N1", "Moth", ["aa"]),
    suit("03-04", "N1"),
    upload("04-01", "bob", "mix"),
    dismissal("04-01", "N1"),
    upload("04-01", "cat", "mix"),
  ]
  expected = """
    As of 2026-04-01

    Hidden files: none

    Hidden packs: none

    Packs that may be shown:
      art
      mix

    Uploaders:
      ann: warned, 1 strike (N1)
      bob: warned, 1 strike (N1)
      cat: clear

    Replies with no effect: none
    """
  expect_report(lines, "--on 2026-04-01", expected)
}

test "the order of one day's lines decides who is struck" with scenarios {
  lines = [
    upload("03-02", "ann", "art"),
    notice("03-03", "N1", "Moth", ["aa"]),
    suit("03-04", "N1"),
    upload("04-01", "bob", "mix"),
    dismissal("04-01", "N1"),
    upload("04-01", "cat", "mix"),
    judgment("04-01", "N1"),
    upload("04-01", "dan", "mix"),
  ]
  expected = """
    As of 2026-04-01

    Hidden files:
      aa: no return date
        notice N1 from Moth: upheld by a court
        in art as title.png
        in mix as title.png

    Hidden packs:
      art: no return date (holds aa)
      mix: no return date (holds aa)

    Packs that may be shown: none

    Uploaders:
      ann: warned, 1 strike (N1)
      bob: warned, 1 strike (N1)
      cat: clear
      dan: warned, 1 strike (N1)

    Replies with no effect: none
    """
  expect_report(lines, "--on 2026-04-01", expected)
}

test "a name's stray spaces are shown" with scenarios {
  lines = [
    upload("03-02", "ann", "art", "aa", " title.png"),
    upload("03-02", "ann ", "art ", "bb"),
    upload("03-02", "Ann", "fan art", "cc"),
    notice("03-03", "N1 ", "Moth Games ", ["aa"]),
    upload("03-04", "ann", " mix"),
    withdrawal("03-05", "N1 ", "Moth Games"),
  ]
  expected = """
    As of 2026-03-05

    Hidden files:
      aa: no return date
        notice "N1 " from "Moth Games ": unanswered
        in art as " title.png"
        in " mix" as title.png

    Hidden packs:
      art: no return date (holds aa)
      " mix": no return date (holds aa)

    Packs that may be shown:
      "art "
      fan art

    Uploaders:
      Ann: clear
      ann: warned, 1 strike ("N1 ")
      "ann ": clear

    Replies with no effect:
      2026-03-05 withdrawal on "N1 " for aa: the sender isn't the notice's claimant
    """
  expect_report(lines, "--on 2026-03-05", expected)
}

test "a pack comes back at once when its claimed picture is replaced" with scenarios {
  lines = [
    upload("03-02", "ann", "art"),
    upload("03-02", "ann", "art", "bb", "map.png"),
    upload("03-02", "bob", "mix", "aa", "splash.png"),
    notice("03-03", "N1", "Moth", ["aa"]),
    removal("03-04", "ann", "art", name: "title.png"),
    upload("03-04", "ann", "art", "cc"),
  ]
  expected = """
    As of 2026-03-04

    Hidden files:
      aa: no return date
        notice N1 from Moth: unanswered
        in mix as splash.png

    Hidden packs:
      mix: no return date (holds aa)

    Packs that may be shown:
      art

    Uploaders:
      ann: warned, 1 strike (N1)
      bob: warned, 1 strike (N1)

    Replies with no effect: none
    """
  expect_report(lines, "--on 2026-03-04", expected)
}

test "only what a pack still holds sets its return day, and a file that left can be countered"
    with scenarios {
  lines = [
    upload("03-02", "ann", "art"),
    upload("03-02", "ann", "art", "aa", "old.png"),
    upload("03-02", "ann", "art", "bb", "theme.ogg"),
    notice("03-03", "N1", "Moth", ["aa", "bb"]),
    counter_notice("03-04", "N1", "ann", ["aa"]),
    removal("03-05", "ann", "art", "aa", "title.png"),
    staff_removal("03-05", "art", "bb"),
    counter_notice("03-09", "N1", "ann", ["bb"]),
  ]
  expected = """
    As of 2026-03-10

    Hidden files:
      aa: returns on 2026-03-19
        notice N1 from Moth: countered, to end on 2026-03-19
        in art as old.png
      bb: returns on 2026-03-24
        notice N1 from Moth: countered, to end on 2026-03-24

    Hidden packs:
      art: returns on 2026-03-19 (holds aa)

    Packs that may be shown: none

    Uploaders:
      ann: warned, 1 strike (N1)

    Replies with no effect: none
    """
  expect_report(lines, "--on 2026-03-10", expected)
}

test "a removal after the report's day leaves the JSON report as it was" with scenarios {
  lines = [
    upload("03-02", "ann", "art"),
    upload("03-02", "ann", "art", "bb", "map.png"),
    notice("03-03", "N1", "Moth", ["aa"]),
    removal("03-05", "ann", "art", "aa"),
  ]
  expected = `{"date":"2026-03-04","hidden_files":[{"hash":"aa","claims":[{"notice":"N1",`
    + `"claimant":"Moth","stage":"noticed"}],"copies":[{"pack":"art",`
    + `"name":"title.png"}]}],"hidden_packs":[{"pack":"art","hidden_files":["aa"]}],`
    + `"shown_packs":[],"uploaders":[{"uploader":"ann","status":"warned",`
    + `"strikes":["N1"]}],"ignored_replies":[]}`
  expect_report(lines, "--on 2026-03-04 --json", expected)
}

test "a removal from an unknown pack is a mistake, even after the report's day" with scenarios {
  lines = [upload("03-02", "ann", "art"), removal("03-05", "ann", "Art", "aa")]
  expect_refusal(lines, "history: line 2: there is no pack Art")
}

test "a null hash in a removal is a mistake" with scenarios {
  lines = [
    upload("03-02", "ann", "art"),
    upload("03-02", "ann", "art", "bb", "map.png"),
    line("03-03", "removal", `"uploader":"ann","pack":"art","hash":null`),
  ]
  expect_refusal(lines, `history: line 3: "hash": is null`)
}

test "only the owner takes out another person's upload, and removals with no effect are listed"
    with scenarios {
  lines = [
    upload("03-02", "ann", "art"),
    upload("03-02", "bob", "art"),
    upload("03-02", "cat", "fixes", "bb", "wide.ips"),
    notice("03-03", "N1", "Moth", ["aa"]),
    upload("03-04", "eve", "fixes", "aa", "x.png"),
    removal("03-05", "cat", "fixes", "AA"),
    removal("03-05", "bob", "art", "aa"),
    removal("03-06", "bob", "art", "aa", "title.png"),
    removal("03-06", "cat ", "fixes"),
    staff_removal("03-06", "fixes", "aa"),
  ]
  expected = """
    As of 2026-03-06

    Hidden files:
      aa: no return date
        notice N1 from Moth: unanswered
        in art as title.png

    Hidden packs:
      art: no return date (holds aa)

    Packs that may be shown:
      fixes

    Uploaders:
      ann: warned, 1 strike (N1)
      bob: warned, 1 strike (N1)
      cat: clear
      eve: warned, 1 strike (N1)

    Replies with no effect: none

    Removals with no effect:
      2026-03-06 removal by bob from art of aa as title.png: only other people's uploads match
      2026-03-06 removal by "cat " from fixes: only other people's uploads match
      2026-03-06 removal from fixes of aa: nothing in the pack matches
    """
  expect_report(lines, "--on 2026-03-06", expected)
}

test "an upload that was taken out before a notice earns no strike" with scenarios {
  lines = [
    upload("03-02", "ann", "art"),
    upload("03-02", "bob", "mix"),
    upload("03-02", "cat", "one"),
    upload("03-02", "cat", "two"),
    upload("03-02", "dan", "art", "aa", "copy.png"),
    removal("03-03", "bob", "mix"),
    removal("03-03", "cat", "one"),
    removal("03-03", "ann", "art", name: "copy.png"),
    notice("03-03", "N1", "Moth", ["aa"]),
    removal("03-03", "ann", "art", "aa"),
    upload("03-04", "eve", "new"),
    removal("03-04", "eve", "new"),
    notice("03-05", "N2", "Moth", ["aa"]),
  ]
  expected = """
    As of 2026-03-05

    Hidden files:
      aa: no return date
        notice N1 from Moth: unanswered
        notice N2 from Moth: unanswered
        in two as title.png

    Hidden packs:
      two: no return date (holds aa)

    Packs that may be shown: none

    Empty packs:
      art
      mix
      one
      new

    Uploaders:
      ann: warned, 1 strike (N1)
      bob: clear
      cat: suspended, 2 strikes (N1, N2)
      dan: clear
      eve: warned, 1 strike (N1)

    Replies with no effect: none
    """
  expect_report(lines, "--on 2026-03-05", expected)
}

test "files that come back keep their order in the JSON report" with scenarios {
  lines = [
    upload("03-02", "ann", "art", "aa", "a.png"),
    upload("03-02", "ann", "art", "aa", "b.png"),
    upload("03-02", "ann", "art", "bb", "c.png"),
    upload("03-02", "cat", "old", "cc", "d.png"),
    staff_removal("03-03", "art"),
    staff_removal("03-03", "old"),
    notice("03-04", "N1", "Moth", ["aa", "bb"]),
    upload("03-05", "bob", "art", "bb", "c.png"),
    upload("03-05", "bob", "art", "aa", "b.png"),
    upload("03-05", "bob", "art", "aa", "a.png"),
    upload("03-05", "bob", "art", "aa", "e.png"),
    upload("03-05", "cat", "art", "cc", "f.png"),
    removal("03-06", "ann", "art", name: "e.png"),
    removal("03-06", "bob", "art", "cc", "f.png"),
    staff_removal("03-06", "old"),
  ]
  expected = `{"date":"2026-03-06","hidden_files":[{"hash":"aa","claims":[{"notice":"N1",`
    + `"claimant":"Moth","stage":"noticed"}],"copies":[{"pack":"art","name":"a.png"},`
    + `{"pack":"art","name":"b.png"}]},{"hash":"bb","claims":[{"notice":"N1",`
    + `"claimant":"Moth","stage":"noticed"}],"copies":[{"pack":"art","name":"c.png"}]}],`
    + `"hidden_packs":[{"pack":"art","hidden_files":["aa","bb"]}],"shown_packs":[],`
    + `"empty_packs":["old"],"uploaders":[{"uploader":"ann","status":"clear","strikes":[]},`
    + `{"uploader":"bob","status":"warned","strikes":["N1"]},{"uploader":"cat",`
    + `"status":"clear","strikes":[]}],"ignored_replies":[],`
    + `"ignored_removals":[{"date":"2026-03-06","uploader":"bob","pack":"art","hash":"cc",`
    + `"name":"f.png","reason":"not_theirs"},{"date":"2026-03-06","pack":"old",`
    + `"reason":"nothing_matches"}]}`
  expect_report(lines, "--on 2026-03-06 --json", expected)
}

test "a replacement brings back its own pack, and keeps the strike" with scenarios {
  lines = [
    upload("03-02", "ann", "art", "aa", "title.png"),
    upload("03-02", "ann", "art", "bb", "map.png"),
    upload("03-02", "bob", "mix", "aa", "title.png"),
    notice("03-03", "N1", "Moth", ["aa"]),
    upload("03-04", "ann", "art", "cc", "title.png", replace: true),
  ]
  expected = """
    As of 2026-03-04

    Hidden files:
      aa: no return date
        notice N1 from Moth: unanswered
        in mix as title.png

    Hidden packs:
      mix: no return date (holds aa)

    Packs that may be shown:
      art

    Uploaders:
      ann: warned, 1 strike (N1)
      bob: warned, 1 strike (N1)

    Replies with no effect: none
    """
  expect_report(lines, "--on 2026-03-04", expected)
}

test "a replacement takes out every old version, and later notices strike for none of them"
    with scenarios {
  lines = [
    upload("03-02", "ann", "fixes", "aa", "wide.ips"),
    upload("03-02", "ann", "fixes", "bb", "wide.ips"),
    upload("03-03", "ann", "fixes", "cc", "wide.ips", replace: true),
    notice("03-04", "N1", "Moth", ["aa", "bb"]),
    notice("03-05", "N2", "Moth", ["cc"]),
  ]
  expected = """
    As of 2026-03-05

    Hidden files:
      aa: no return date
        notice N1 from Moth: unanswered
      bb: no return date
        notice N1 from Moth: unanswered
      cc: no return date
        notice N2 from Moth: unanswered
        in fixes as wide.ips

    Hidden packs:
      fixes: no return date (holds cc)

    Packs that may be shown: none

    Uploaders:
      ann: warned, 1 strike (N2)

    Replies with no effect: none
    """
  expect_report(lines, "--on 2026-03-05", expected)
}

test "a copy under another name outlasts a replacement" with scenarios {
  lines = [
    upload("03-02", "ann", "art", "aa", "title.png"),
    upload("03-02", "ann", "art", "aa", "Title.png"),
    notice("03-03", "N1", "Moth", ["aa"]),
    upload("03-04", "ann", "art", "bb", "title.png", replace: true),
  ]
  expected = `{"date":"2026-03-04","hidden_files":[{"hash":"aa","claims":[{"notice":"N1",`
    + `"claimant":"Moth","stage":"noticed"}],"copies":[{"pack":"art",`
    + `"name":"Title.png"}]}],"hidden_packs":[{"pack":"art","hidden_files":["aa"]}],`
    + `"shown_packs":[],"uploaders":[{"uploader":"ann","status":"warned",`
    + `"strikes":["N1"]}],"ignored_replies":[]}`
  expect_report(lines, "--on 2026-03-04 --json", expected)
}

test "a replacement by a claimed file, even the same one, is an ordinary upload" with scenarios {
  lines = [
    upload("03-02", "ann", "art", "aa", "title.png"),
    upload("03-02", "ann", "art", "bb", "map.png"),
    notice("03-03", "N1", "Moth", ["cc", "bb"]),
    counter_notice("03-04", "N1", "ann", ["bb"]),
    upload("03-05", "cat", "tunes", "dd", "theme.ogg"),
    upload("03-05", "cat", "tunes", "CC", "theme.ogg", replace: true),
    upload("03-06", "ann", "art", "bb", "map.png", replace: true),
  ]
  expected = """
    As of 2026-03-06

    Hidden files:
      cc: no return date
        notice N1 from Moth: unanswered
        in tunes as theme.ogg
      bb: returns on 2026-03-19
        notice N1 from Moth: countered, to end on 2026-03-19
        in art as map.png

    Hidden packs:
      art: returns on 2026-03-19 (holds bb)
      tunes: no return date (holds cc)

    Packs that may be shown: none

    Uploaders:
      ann: warned, 1 strike (N1)
      cat: warned, 1 strike (N1)

    Replies with no effect: none
    """
  expect_report(lines, "--on 2026-03-06", expected)
}

test "replacing nothing is a plain upload, and so is a replace of false" with scenarios {
  lines = [
    upload("03-02", "ann", "art", "aa", "title.png", replace: true),
    upload("03-02", "ann", "art", "bb", "map.png", replace: true),
    upload("03-03", "ann", "art", "cc", "title.png", replace: false),
    upload("03-03", "ann", "art", "dd", "map.png", replace: true),
    upload("03-04", "ann", "art", "bb", "map.png", replace: true),
    notice("03-05", "N1", "Moth", ["dd", "cc", "bb", "aa"]),
  ]
  expected = """
    As of 2026-03-05

    Hidden files:
      dd: no return date
        notice N1 from Moth: unanswered
      cc: no return date
        notice N1 from Moth: unanswered
        in art as title.png
      bb: no return date
        notice N1 from Moth: unanswered
        in art as map.png
      aa: no return date
        notice N1 from Moth: unanswered
        in art as title.png

    Hidden packs:
      art: no return date (holds aa, bb, cc)

    Packs that may be shown: none

    Uploaders:
      ann: warned, 1 strike (N1)

    Replies with no effect: none
    """
  expect_report(lines, "--on 2026-03-05", expected)
}

test "someone who replaces their file in another's pack can still counter" with scenarios {
  lines = [
    upload("03-02", "ann", "art", "aa", "title.png"),
    upload("03-02", "bob", "art", "bb", "font.ttf"),
    notice("03-03", "N1", "Moth", ["bb"]),
    upload("03-04", "bob", "art", "cc", "font.ttf", replace: true),
    counter_notice("03-05", "N1", "bob", ["bb"]),
  ]
  expected = """
    As of 2026-03-05

    Hidden files:
      bb: returns on 2026-03-20
        notice N1 from Moth: countered, to end on 2026-03-20

    Hidden packs: none

    Packs that may be shown:
      art

    Uploaders:
      ann: clear
      bob: warned, 1 strike (N1)

    Replies with no effect: none
    """
  expect_report(lines, "--on 2026-03-05", expected)
}

test "a replace of null is a mistake, even after the report's day" with scenarios {
  lines = [
    upload("03-02", "ann", "art", "aa", "title.png"),
    line(
      "03-05",
      "upload",
      `"uploader":"ann","pack":"art","name":"title.png","hash":"bb","replace":null`,
    ),
  ]
  expect_refusal(lines, `history: line 2: "replace": is null`)
}

test "a removal can't have replace" with scenarios {
  lines = [
    upload("03-02", "ann", "art", "aa", "title.png"),
    upload("03-02", "ann", "art", "bb", "map.png"),
    line("03-03", "removal", `"uploader":"ann","pack":"art","name":"title.png","replace":true`),
  ]
  expect_refusal(lines, `history: line 3: the name "replace" at column 88 isn't allowed here`)
}

test "a dismissal of the rest of a suit leaves its judgment in force" with scenarios {
  lines = [
    upload("03-02", "ann", "art"),
    upload("03-02", "bob", "music", "bb", "theme.ogg"),
    notice("03-03", "N1", "Moth", ["aa", "bb"]),
    suit("03-04", "N1"),
    judgment("03-10", "N1", ["aa"]),
    dismissal("03-11", "N1"),
  ]
  expected = """
    As of 2026-03-11

    Hidden files:
      aa: no return date
        notice N1 from Moth: upheld by a court
        in art as title.png

    Hidden packs:
      art: no return date (holds aa)

    Packs that may be shown:
      music

    Uploaders:
      ann: warned, 1 strike (N1)
      bob: warned, 1 strike (N1)

    Replies with no effect:
      2026-03-11 dismissal on N1 for aa: the claim was upheld by a court
    """
  expect_report(lines, "--on 2026-03-11", expected)
}

test "a notice's only claim, once upheld, ends by a dismissal that lists it" with scenarios {
  lines = [
    upload("03-02", "ann", "art"),
    notice("03-03", "N1", "Moth", ["aa"]),
    judgment("03-04", "N1"),
    dismissal("03-05", "N1"),
    upload("03-06", "cat", "mix"),
    dismissal("03-09", "N1", ["aa"]),
    upload("03-09", "dan", "mix", "aa", "logo.png"),
  ]
  expected = `{"date":"2026-03-09","hidden_files":[],"hidden_packs":[],"shown_packs":["art",`
    + `"mix"],"uploaders":[{"uploader":"ann","status":"warned","strikes":["N1"]},`
    + `{"uploader":"cat","status":"warned","strikes":["N1"]},{"uploader":"dan",`
    + `"status":"clear","strikes":[]}],"ignored_replies":[{"date":"2026-03-05",`
    + `"reply":"dismissal","notice":"N1","hash":"aa","reason":{"wrong_stage":"upheld"}}]}`
  expect_report(lines, "--on 2026-03-09 --json", expected)
}

test "a history with no events is refused" with scenarios {
  expect_refusal([each("", "\n  \n")], "history: there are no events")
}

type Blank = space | tab | line_feed | carriage_return

fn spelled(blanks: [Blank]) -> Text {
  characters = blanks.map(blank => match blank {
    :space => " "
    :tab => "\t"
    :line_feed => "\n"
    :carriage_return => "\r"
  })

  characters.join("")
}

test "a report is printed just if the history has an event, even one after its day" (
  before: List<Blank>,
  after: List<Blank>,
  has_event: Bool,
  is_piped: Bool,
  as_json: Bool,
) with scenarios {
  event = if has_event { upload("03-02", "ann", "art") } else { "" }
  text = spelled(before) + event + spelled(after)
  command = "policy --on 2026-03-01" + if as_json { " --json" } else { "" }
  with_example(() => {
    write_file("history", text)
    outcome = if is_piped {
      run_command(command, input: text)
    } else {
      run_command("{command} history")
    }

    if has_event {
      expect outcome.exit_code == 0 and outcome.stdout.contains("2026-03-01")
    } else {
      expect outcome == refusal(1, "history: there are no events")
    }
  })
}

test "a counter notice's file that its notice didn't name is listed once, in its place"
    with scenarios {
  lines = [
    upload("03-02", "ann", "art"),
    upload("03-02", "bob", "music", "bb", "theme.ogg"),
    notice("03-03", "N1", "Moth", ["aa", "bb"]),
    counter_notice("03-04", "N1", "eve", ["cc"]),
    counter_notice("03-05", "N1", "ann", ["CC", "aa", "bb", "abc", "cc"]),
  ]
  expected = """
    As of 2026-03-05

    Hidden files:
      aa: returns on 2026-03-20
        notice N1 from Moth: countered, to end on 2026-03-20
        in art as title.png
      bb: no return date
        notice N1 from Moth: unanswered
        in music as theme.ogg

    Hidden packs:
      art: returns on 2026-03-20 (holds aa)
      music: no return date (holds bb)

    Packs that may be shown: none

    Uploaders:
      ann: warned, 1 strike (N1)
      bob: warned, 1 strike (N1)

    Replies with no effect:
      2026-03-04 counter notice on N1 for cc: the notice doesn't name that file
      2026-03-05 counter notice on N1 for cc: the notice doesn't name that file
      2026-03-05 counter notice on N1 for bb: the sender hasn't uploaded that file
      2026-03-05 counter notice on N1 for abc: the notice doesn't name that file
    """
  expect_report(lines, "--on 2026-03-05", expected)
}

test "a withdrawal's file that its notice didn't name is listed, whoever sent it" with scenarios {
  lines = [
    upload("03-02", "ann", "art"),
    upload("03-02", "bob", "music", "bb", "theme.ogg"),
    notice("03-03", "N1", "Moth", ["aa", "bb"]),
    upload("03-03", "cat", "fixes", "cc", "wide.ips"),
    notice("03-03", "N2", "Moth", ["cc"]),
    withdrawal("03-04", "N1", "Moth", ["cc"]),
    withdrawal("03-05", "N1", "Reed", ["aa", "dd"]),
    withdrawal("03-06", "N1", "Moth", ["dd", "bb"]),
  ]
  expected = `{"date":"2026-03-06","hidden_files":[{"hash":"aa","claims":[{"notice":"N1",`
    + `"claimant":"Moth","stage":"noticed"}],"copies":[{"pack":"art","name":"title.png"}]},`
    + `{"hash":"cc","claims":[{"notice":"N2","claimant":"Moth","stage":"noticed"}],`
    + `"copies":[{"pack":"fixes","name":"wide.ips"}]}],"hidden_packs":[{"pack":"art",`
    + `"hidden_files":["aa"]},{"pack":"fixes","hidden_files":["cc"]}],`
    + `"shown_packs":["music"],"uploaders":[{"uploader":"ann","status":"warned",`
    + `"strikes":["N1"]},{"uploader":"bob","status":"clear","strikes":[]},`
    + `{"uploader":"cat","status":"warned","strikes":["N2"]}],`
    + `"ignored_replies":[{"date":"2026-03-04","reply":"withdrawal","notice":"N1",`
    + `"hash":"cc","reason":"not_in_notice"},{"date":"2026-03-05","reply":"withdrawal",`
    + `"notice":"N1","hash":"aa","reason":"not_the_claimant"},{"date":"2026-03-05",`
    + `"reply":"withdrawal","notice":"N1","hash":"dd","reason":"not_in_notice"},`
    + `{"date":"2026-03-06","reply":"withdrawal","notice":"N1","hash":"dd",`
    + `"reason":"not_in_notice"}]}`
  expect_report(lines, "--on 2026-03-06 --json", expected)
}

test "a refusal names the field that is repeated or unknown" with scenarios {
  uploaded = upload("03-02", "ann", "art")
  twice = line("03-03", "notice", `"type":"notice","id":"N1","claimant":"Moth","files":["aa"]`)
  commented = uploaded.replace("}", `,"comment":"redrawn"}`)
  expect_refusal([uploaded, twice], `history: line 2: "type": appears twice`)
  expect_refusal([commented], `history: line 1: the name "comment" at column 99 isn't allowed here`)

  policy = "\{\n" + `"waiting_days":10,"comment":"","counting":"calendar_days"}`
  expect_refusal(
    [uploaded],
    `policy: line 2: the name "comment" at column 19 isn't allowed here`,
    policy,
  )
}

// The policy's members, and then those of each kind of event.
const objects: List<Text> = [
  "'waiting_days':10 'counting':'calendar_days' 'holidays':[] 'strike_limit':2",
  "'type':'upload' 'uploader':'ann' 'pack':'art' 'name':'a' 'hash':'aa' 'replace':true",
  "'type':'notice' 'id':'N1' 'claimant':'Moth' 'files':['aa']",
  "'type':'counter_notice' 'notice':'N1' 'uploader':'ann' 'files':['aa']",
  "'type':'withdrawal' 'notice':'N1' 'claimant':'Moth' 'files':['aa']",
  "'type':'suit' 'notice':'N1' 'files':['aa']",
  "'type':'judgment' 'notice':'N1' 'files':['aa']",
  "'type':'dismissal' 'notice':'N1' 'files':['aa']",
  "'type':'removal' 'uploader':'ann' 'pack':'art' 'hash':'aa' 'name':'a'",
  "'type':'staff_removal' 'pack':'art' 'hash':'aa' 'name':'a'",
]

const odd_names: List<Text> = [
  "comment", "upload", "typ", "Hash", "holiday", "", "*", "a b", "a.b", "é", "a\"b", "a\nb",
]

test "any field too many is named, wherever it stands" (seed: u64) with scenarios {
  var rng = random.new(seed)
  with_example(() => {
    // The policy comes last, since a bad one stops the history from being read.
    for at, object in reverse objects {
      is_policy = at == 0
      var members = object.words().map(member => member.replace("'", `"`))
      if not is_policy { members.push(`"date":"2026-03-02"`) }

      // It's one of the object's own fields, another object's, or nobody's.
      other = objects[rng.below(objects.size)].words().map(member => member.replace("'", `"`))
      extra = match rng.below(3) {
        0 => members[rng.below(members.size)]
        1 => other[rng.below(other.size)]
        else => json.quote(odd_names[rng.below(odd_names.size)]) + ":1"
      }

      members.push(extra)
      rng.shuffle(edit members)

      text = "\{" + members.join(",") + "}"
      if is_policy { write_file("policy", text) }
      outcome = run_command("policy", input: "\n" + text)
      expect outcome.exit_code == 1 and outcome.stdout == ""
      expect outcome.stderr.starts_with(
        if is_policy { "takedowns: policy: " } else { "takedowns: history: line 2: " }
      )

      // A near miss is named without quotes.
      quoted = extra.cut(':').0
      expect outcome.stderr.contains(quoted)
        or outcome.stderr.contains(": {quoted.trim_chars(`"`)} isn't allowed here. Did you mean ")
    }
  })
}

test "someone who doesn't own a pack replaces only their own uploads" with scenarios {
  lines = [
    upload("03-02", "ann", "art"),
    upload("03-02", "bob", "art", "bb"),
    notice("03-03", "N1", "Moth", ["aa"]),
    upload("03-04", "bob", "art", "cc", "title.png", replace: true),
    notice("03-05", "N2", "Reed", ["bb", "cc"]),
  ]
  expected = """
    As of 2026-03-05

    Hidden files:
      aa: no return date
        notice N1 from Moth: unanswered
        in art as title.png
      bb: no return date
        notice N2 from Reed: unanswered
      cc: no return date
        notice N2 from Reed: unanswered
        in art as title.png

    Hidden packs:
      art: no return date (holds aa, cc)

    Packs that may be shown: none

    Uploaders:
      ann: warned, 1 strike (N1)
      bob: warned, 1 strike (N2)

    Replies with no effect: none
    """
  expect_report(lines, "--on 2026-03-05", expected)
}
