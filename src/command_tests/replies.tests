// Counter notices and their waits, and withdrawals.
import server/scenarios { run_command }
import ../main { expect_report, policy_with, with_example }
import ./lines { counter_notice, notice, upload, withdrawal }

test "a pack comes back on the day that the report gave" with scenarios {
  with_example(() => {
    expect run_command("policy history --on 2026-03-17").stdout
      .contains("hd-art: returns on 2026-03-18")
    expect run_command("policy history --on 2026-03-18").stdout.contains("shown:\n  hd-art\n")
  })
}

test "a counter notice's file that its notice didn't name is listed once, in its place"
    with scenarios {
  lines = [
    upload("03-02", "ann", "art"),
    upload("03-02", "bob", "music", "bb", "theme.ogg"),
    notice("03-03", "N1", "Moth", ["aa", "bb"]),
    counter_notice("03-04", "N1", "eve", ["cc"]),
    counter_notice("03-05", "N1", "ann", ["CC", "aa", "bb", "abc", "cc"]),
  ]
  expected = """
    As of 2026-03-05

    Hidden files:
      aa: returns on 2026-03-20
        notice N1 from Moth: countered, to end on 2026-03-20
        in art as title.png
      bb: no return date
        notice N1 from Moth: unanswered
        in music as theme.ogg

    Hidden packs:
      art: returns on 2026-03-20 (holds aa)
      music: no return date (holds bb)

    Packs that may be shown: none

    Uploaders:
      ann: warned, 1 strike (N1)
      bob: warned, 1 strike (N1)

    Replies with no effect:
      2026-03-04 counter notice on N1 for cc: the notice doesn't name that file
      2026-03-05 counter notice on N1 for cc: the notice doesn't name that file
      2026-03-05 counter notice on N1 for bb: the sender hasn't uploaded that file
      2026-03-05 counter notice on N1 for abc: the notice doesn't name that file
    """
  expect_report(lines, "--on 2026-03-05", expected)
}

test "a withdrawal's file that its notice didn't name is listed, whoever sent it" with scenarios {
  lines = [
    upload("03-02", "ann", "art"),
    upload("03-02", "bob", "music", "bb", "theme.ogg"),
    notice("03-03", "N1", "Moth", ["aa", "bb"]),
    upload("03-03", "cat", "fixes", "cc", "wide.ips"),
    notice("03-03", "N2", "Moth", ["cc"]),
    withdrawal("03-04", "N1", "Moth", ["cc"]),
    withdrawal("03-05", "N1", "Reed", ["aa", "dd"]),
    withdrawal("03-06", "N1", "Moth", ["dd", "bb"]),
  ]
  expected = `{"date":"2026-03-06","hidden_files":[{"hash":"aa","claims":[{"notice":"N1",`
    + `"claimant":"Moth","stage":"noticed"}],"copies":[{"pack":"art","name":"title.png"}]},`
    + `{"hash":"cc","claims":[{"notice":"N2","claimant":"Moth","stage":"noticed"}],`
    + `"copies":[{"pack":"fixes","name":"wide.ips"}]}],"hidden_packs":[{"pack":"art",`
    + `"hidden_files":["aa"]},{"pack":"fixes","hidden_files":["cc"]}],`
    + `"shown_packs":["music"],"uploaders":[{"uploader":"ann","status":"warned",`
    + `"strikes":["N1"]},{"uploader":"bob","status":"clear","strikes":[]},`
    + `{"uploader":"cat","status":"warned","strikes":["N2"]}],`
    + `"ignored_replies":[{"date":"2026-03-04","reply":"withdrawal","notice":"N1",`
    + `"hash":"cc","reason":"not_in_notice"},{"date":"2026-03-05","reply":"withdrawal",`
    + `"notice":"N1","hash":"aa","reason":"not_the_claimant"},{"date":"2026-03-05",`
    + `"reply":"withdrawal","notice":"N1","hash":"dd","reason":"not_in_notice"},`
    + `{"date":"2026-03-06","reply":"withdrawal","notice":"N1","hash":"dd",`
    + `"reason":"not_in_notice"}]}`
  expect_report(lines, "--on 2026-03-06 --json", expected)
}

test "a holiday lengthens only a wait that holds it, and a file returns with its last wait"
    with scenarios {
  lines = [
    upload("03-02", "ann", "art"),
    upload("03-02", "ann", "art", "bb", "map.png"),
    upload("03-02", "bob", "maps", "bb", "map.png"),
    notice("03-03", "N1", "Moth", ["aa", "bb"]),
    notice("03-03", "N2", "Reed", ["aa"]),
    counter_notice("03-05", "N1", "ann", ["aa", "bb"]),
    counter_notice("03-10", "N2", "ann", ["aa"]),
  ]
  expected = """
    As of 2026-03-20

    Hidden files:
      aa: returns on 2026-03-25
        notice N1 from Moth: countered, to end on 2026-03-21
        notice N2 from Reed: countered, to end on 2026-03-25
        in art as title.png
      bb: returns on 2026-03-21
        notice N1 from Moth: countered, to end on 2026-03-21
        in art as map.png
        in maps as map.png

    Hidden packs:
      art: returns on 2026-03-25 (holds aa, bb)
      maps: returns on 2026-03-21 (holds bb)

    Packs that may be shown: none

    Uploaders:
      ann: warned, 2 strikes (N1, N2)
      bob: warned, 1 strike (N1)

    Replies with no effect: none
    """
  policy = policy_with([`"holidays":["2026-03-09","2026-03-14","2026-03-09"]`], strike_limit: 3)
  expect_report(lines, "--on 2026-03-20", expected, policy)
}

test "a wait in calendar days counts holidays and a leap day" with scenarios {
  lines = [
    upload("02-01", "ann", "art"),
    upload("02-01", "bob", "music", "bb", "theme.ogg"),
    notice("02-10", "N1", "Moth", ["aa", "bb"]),
    counter_notice("02-15", "N1", "ann", ["aa"]),
    counter_notice("02-16", "N1", "bob", ["bb"]),
  ]
  expected = `{"date":"2028-03-01","hidden_files":[{"hash":"bb","return_day":"2028-03-02",`
    + `"claims":[{"notice":"N1","claimant":"Moth","stage":{"countered":"2028-03-02"}}],`
    + `"copies":[{"pack":"music","name":"theme.ogg"}]}],"hidden_packs":[{"pack":"music",`
    + `"return_day":"2028-03-02","hidden_files":["bb"]}],"shown_packs":["art"],`
    + `"uploaders":[{"uploader":"ann","status":"suspended","strikes":["N1"]},`
    + `{"uploader":"bob","status":"suspended","strikes":["N1"]}],"ignored_replies":[]}`
  policy =
    `{"waiting_days":14,"counting":"calendar_days","holidays":["2028-02-21"],"strike_limit":1}`
  in_leap_year = lines.map(each => each.replace("2026", "2028"))
  expect_report(in_leap_year, "--on 2028-03-01 --json", expected, policy)
}
