// Taking files out of a pack.
import server/scenarios
import ../main { expect_report }
import ./lines { counter_notice, notice, removal, staff_removal, upload }

test "a pack comes back at once when its claimed picture is replaced" with scenarios {
  lines = [
    upload("03-02", "ann", "art"),
    upload("03-02", "ann", "art", "bb", "map.png"),
    upload("03-02", "bob", "mix", "aa", "splash.png"),
    notice("03-03", "N1", "Moth", ["aa"]),
    removal("03-04", "ann", "art", name: "title.png"),
    upload("03-04", "ann", "art", "cc"),
  ]
  expected = """
    As of 2026-03-04

    Hidden files:
      aa: no return date
        notice N1 from Moth: unanswered
        in mix as splash.png

    Hidden packs:
      mix: no return date (holds aa)

    Packs that may be shown:
      art

    Uploaders:
      ann: warned, 1 strike (N1)
      bob: warned, 1 strike (N1)

    Replies with no effect: none
    """
  expect_report(lines, "--on 2026-03-04", expected)
}

test "only what a pack still holds sets its return day, and a file that left can be countered"
    with scenarios {
  lines = [
    upload("03-02", "ann", "art"),
    upload("03-02", "ann", "art", "aa", "old.png"),
    upload("03-02", "ann", "art", "bb", "theme.ogg"),
    notice("03-03", "N1", "Moth", ["aa", "bb"]),
    counter_notice("03-04", "N1", "ann", ["aa"]),
    removal("03-05", "ann", "art", "aa", "title.png"),
    staff_removal("03-05", "art", "bb"),
    counter_notice("03-09", "N1", "ann", ["bb"]),
  ]
  expected = """
    As of 2026-03-10

    Hidden files:
      aa: returns on 2026-03-19
        notice N1 from Moth: countered, to end on 2026-03-19
        in art as old.png
      bb: returns on 2026-03-24
        notice N1 from Moth: countered, to end on 2026-03-24

    Hidden packs:
      art: returns on 2026-03-19 (holds aa)

    Packs that may be shown: none

    Uploaders:
      ann: warned, 1 strike (N1)

    Replies with no effect: none
    """
  expect_report(lines, "--on 2026-03-10", expected)
}

test "a removal after the report's day leaves the JSON report as it was" with scenarios {
  lines = [
    upload("03-02", "ann", "art"),
    upload("03-02", "ann", "art", "bb", "map.png"),
    notice("03-03", "N1", "Moth", ["aa"]),
    removal("03-05", "ann", "art", "aa"),
  ]
  expected = `{"date":"2026-03-04","hidden_files":[{"hash":"aa","claims":[{"notice":"N1",`
    + `"claimant":"Moth","stage":"noticed"}],"copies":[{"pack":"art",`
    + `"name":"title.png"}]}],"hidden_packs":[{"pack":"art","hidden_files":["aa"]}],`
    + `"shown_packs":[],"uploaders":[{"uploader":"ann","status":"warned",`
    + `"strikes":["N1"]}],"ignored_replies":[]}`
  expect_report(lines, "--on 2026-03-04 --json", expected)
}

test "only the owner takes out another person's upload, and removals with no effect are listed"
    with scenarios {
  lines = [
    upload("03-02", "ann", "art"),
    upload("03-02", "bob", "art"),
    upload("03-02", "cat", "fixes", "bb", "wide.ips"),
    notice("03-03", "N1", "Moth", ["aa"]),
    upload("03-04", "eve", "fixes", "aa", "x.png"),
    removal("03-05", "cat", "fixes", "AA"),
    removal("03-05", "bob", "art", "aa"),
    removal("03-06", "bob", "art", "aa", "title.png"),
    removal("03-06", "cat ", "fixes"),
    staff_removal("03-06", "fixes", "aa"),
  ]
  expected = """
    As of 2026-03-06

    Hidden files:
      aa: no return date
        notice N1 from Moth: unanswered
        in art as title.png

    Hidden packs:
      art: no return date (holds aa)

    Packs that may be shown:
      fixes

    Uploaders:
      ann: warned, 1 strike (N1)
      bob: warned, 1 strike (N1)
      cat: clear
      eve: warned, 1 strike (N1)

    Replies with no effect: none

    Removals with no effect:
      2026-03-06 removal by bob from art of aa as title.png: only other people's uploads match
      2026-03-06 removal by "cat " from fixes: only other people's uploads match
      2026-03-06 removal from fixes of aa: nothing in the pack matches
    """
  expect_report(lines, "--on 2026-03-06", expected)
}

test "files that come back keep their order in the JSON report" with scenarios {
  lines = [
    upload("03-02", "ann", "art", "aa", "a.png"),
    upload("03-02", "ann", "art", "aa", "b.png"),
    upload("03-02", "ann", "art", "bb", "c.png"),
    upload("03-02", "cat", "old", "cc", "d.png"),
    staff_removal("03-03", "art"),
    staff_removal("03-03", "old"),
    notice("03-04", "N1", "Moth", ["aa", "bb"]),
    upload("03-05", "bob", "art", "bb", "c.png"),
    upload("03-05", "bob", "art", "aa", "b.png"),
    upload("03-05", "bob", "art", "aa", "a.png"),
    upload("03-05", "bob", "art", "aa", "e.png"),
    upload("03-05", "cat", "art", "cc", "f.png"),
    removal("03-06", "ann", "art", name: "e.png"),
    removal("03-06", "bob", "art", "cc", "f.png"),
    staff_removal("03-06", "old"),
  ]
  expected = `{"date":"2026-03-06","hidden_files":[{"hash":"aa","claims":[{"notice":"N1",`
    + `"claimant":"Moth","stage":"noticed"}],"copies":[{"pack":"art","name":"a.png"},`
    + `{"pack":"art","name":"b.png"}]},{"hash":"bb","claims":[{"notice":"N1",`
    + `"claimant":"Moth","stage":"noticed"}],"copies":[{"pack":"art","name":"c.png"}]}],`
    + `"hidden_packs":[{"pack":"art","hidden_files":["aa","bb"]}],"shown_packs":[],`
    + `"empty_packs":["old"],"uploaders":[{"uploader":"ann","status":"clear","strikes":[]},`
    + `{"uploader":"bob","status":"warned","strikes":["N1"]},{"uploader":"cat",`
    + `"status":"clear","strikes":[]}],"ignored_replies":[],`
    + `"ignored_removals":[{"date":"2026-03-06","uploader":"bob","pack":"art","hash":"cc",`
    + `"name":"f.png","reason":"not_theirs"},{"date":"2026-03-06","pack":"old",`
    + `"reason":"nothing_matches"}]}`
  expect_report(lines, "--on 2026-03-06 --json", expected)
}
