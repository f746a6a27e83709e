// Which uploads earn a strike.
import server/scenarios
import ../main { expect_report, policy_with }
import ./lines { counter_notice, dismissal, judgment, notice, removal, suit, upload, withdrawal }

test "an upload of a restored file earns no strike from a late suit" with scenarios {
  lines = [
    upload("03-02", "ann", "art"),
    notice("03-03", "N1", "Moth", ["aa"]),
    counter_notice("03-04", "N1", "ann", ["aa"]),
    upload("04-01", "bob", "mix"),
    suit("05-04", "N1"),
    dismissal("06-01", "N1"),
  ]
  expected = """
    As of 2026-06-01

    Hidden files: none

    Hidden packs: none

    Packs that may be shown:
      art
      mix

    Uploaders:
      ann: warned, 1 strike (N1)
      bob: clear

    Replies with no effect: none
    """
  expect_report(lines, "--on 2026-06-01", expected)
}

test "a second upload counts if the claim is open again" with scenarios {
  lines = [
    upload("03-02", "ann", "art"),
    notice("03-03", "N1", "Moth", ["aa"]),
    counter_notice("03-04", "N1", "ann", ["aa"]),
    upload("04-01", "bob", "mix"),
    upload("04-01", "cat", "mix"),
    suit("05-04", "N1"),
    upload("05-05", "bob", "mix"),
    dismissal("06-01", "N1"),
    upload("06-02", "dan", "mix"),
    suit("07-01", "N1"),
  ]
  expected = """
    As of 2026-07-01

    Hidden files:
      aa: no return date
        notice N1 from Moth: in court
        in art as title.png
        in mix as title.png

    Hidden packs:
      art: no return date (holds aa)
      mix: no return date (holds aa)

    Packs that may be shown: none

    Uploaders:
      ann: warned, 1 strike (N1)
      bob: warned, 1 strike (N1)
      cat: clear
      dan: clear

    Replies with no effect: none
    """
  expect_report(lines, "--on 2026-07-01", expected)
}

test "a wait ends as its return day begins, and a later notice strikes everyone" with scenarios {
  lines = [
    upload("03-02", "ann", "art"),
    notice("03-03", "N1", "Moth", ["aa"]),
    counter_notice("03-04", "N1", "ann", ["aa"]),
    upload("03-18", "bob", "mix"),
    upload("03-19", "cat", "mix"),
    suit("03-19", "N1"),
    notice("03-20", "N2", "Reed", ["aa"]),
  ]
  expected = `{"date":"2026-03-20","hidden_files":[{"hash":"aa",`
    + `"claims":[{"notice":"N1","claimant":"Moth","stage":"in_court"},`
    + `{"notice":"N2","claimant":"Reed","stage":"noticed"}],`
    + `"copies":[{"pack":"art","name":"title.png"},{"pack":"mix","name":"title.png"}]}],`
    + `"hidden_packs":[{"pack":"art","hidden_files":["aa"]},`
    + `{"pack":"mix","hidden_files":["aa"]}],"shown_packs":[],`
    + `"uploaders":[{"uploader":"ann","status":"suspended","strikes":["N1","N2"]},`
    + `{"uploader":"bob","status":"suspended","strikes":["N1","N2"]},`
    + `{"uploader":"cat","status":"warned","strikes":["N2"]}],"ignored_replies":[]}`
  expect_report(lines, "--on 2026-03-20 --json", expected)
}

test "a reopened claim spares a restored file's uploader under either policy" with scenarios {
  lines = [
    upload("03-02", "ann", "art"),
    notice("03-03", "N1", "Moth", ["aa"]),
    counter_notice("03-04", "N1", "ann", ["aa"]),
    upload("04-01", "bob", "mix "),
    suit("05-04", "N1"),
    upload("05-05", "cat", "mix "),
  ]
  expected = `{"date":"2026-05-05","hidden_files":[{"hash":"aa",`
    + `"claims":[{"notice":"N1","claimant":"Moth","stage":"in_court"}],`
    + `"copies":[{"pack":"art","name":"title.png"},{"pack":"mix ","name":"title.png"}]}],`
    + `"hidden_packs":[{"pack":"art","hidden_files":["aa"]},`
    + `{"pack":"mix ","hidden_files":["aa"]}],"shown_packs":[],`
    + `"uploaders":[{"uploader":"ann","status":"warned","strikes":["N1"]},`
    + `{"uploader":"bob","status":"clear","strikes":[]},`
    + `{"uploader":"cat","status":"warned","strikes":["N1"]}],"ignored_replies":[]}`
  policy = policy_with([`"restoration_removes_strike":true`])
  expect_report(lines, "--on 2026-05-05 --json", expected, policy)
}

test "each of a notice's claims is judged alone" with scenarios {
  lines = [
    upload("03-02", "ann", "art"),
    upload("03-02", "bob", "maps", "bb", "map.png"),
    upload("03-02", "cat", "maps", "cc", "key.png"),
    notice("03-03", "N1", "Moth", ["aa", "bb", "cc"]),
    counter_notice("03-04", "N1", "ann", ["aa"]),
    upload("04-01", "bob", "mix"),
    upload("04-01", "cat", "mix"),
    withdrawal("04-02", "N1", "Moth", ["bb"]),
    suit("05-04", "N1", ["aa"]),
  ]
  expected = """
    As of 2026-05-04

    Hidden files:
      aa: no return date
        notice N1 from Moth: in court
        in art as title.png
        in mix as title.png
      cc: no return date
        notice N1 from Moth: unanswered
        in maps as key.png

    Hidden packs:
      art: no return date (holds aa)
      maps: no return date (holds cc)
      mix: no return date (holds aa)

    Packs that may be shown: none

    Uploaders:
      ann: warned, 1 strike (N1)
      bob: clear
      cat: warned, 1 strike (N1)

    Replies with no effect: none
    """
  expect_report(lines, "--on 2026-05-04", expected)
}

test "an upload listed before that day's dismissal earns a strike" with scenarios {
  lines = [
    upload("03-02", "ann", "art"),
    notice("03-03", "N1", "Moth", ["aa"]),
    suit("03-04", "N1"),
    upload("04-01", "bob", "mix"),
    dismissal("04-01", "N1"),
    upload("04-01", "cat", "mix"),
  ]
  expected = """
    As of 2026-04-01

    Hidden files: none

    Hidden packs: none

    Packs that may be shown:
      art
      mix

    Uploaders:
      ann: warned, 1 strike (N1)
      bob: warned, 1 strike (N1)
      cat: clear

    Replies with no effect: none
    """
  expect_report(lines, "--on 2026-04-01", expected)
}

test "the order of one day's lines decides who is struck" with scenarios {
  lines = [
    upload("03-02", "ann", "art"),
    notice("03-03", "N1", "Moth", ["aa"]),
    suit("03-04", "N1"),
    upload("04-01", "bob", "mix"),
    dismissal("04-01", "N1"),
    upload("04-01", "cat", "mix"),
    judgment("04-01", "N1"),
    upload("04-01", "dan", "mix"),
  ]
  expected = """
    As of 2026-04-01

    Hidden files:
      aa: no return date
        notice N1 from Moth: upheld by a court
        in art as title.png
        in mix as title.png

    Hidden packs:
      art: no return date (holds aa)
      mix: no return date (holds aa)

    Packs that may be shown: none

    Uploaders:
      ann: warned, 1 strike (N1)
      bob: warned, 1 strike (N1)
      cat: clear
      dan: warned, 1 strike (N1)

    Replies with no effect: none
    """
  expect_report(lines, "--on 2026-04-01", expected)
}

test "an upload that was taken out before a notice earns no strike" with scenarios {
  lines = [
    upload("03-02", "ann", "art"),
    upload("03-02", "bob", "mix"),
    upload("03-02", "cat", "one"),
    upload("03-02", "cat", "two"),
    upload("03-02", "dan", "art", "aa", "copy.png"),
    removal("03-03", "bob", "mix"),
    removal("03-03", "cat", "one"),
    removal("03-03", "ann", "art", name: "copy.png"),
    notice("03-03", "N1", "Moth", ["aa"]),
    removal("03-03", "ann", "art", "aa"),
    upload("03-04", "eve", "new"),
    removal("03-04", "eve", "new"),
    notice("03-05", "N2", "Moth", ["aa"]),
  ]
  expected = """
    As of 2026-03-05

    Hidden files:
      aa: no return date
        notice N1 from Moth: unanswered
        notice N2 from Moth: unanswered
        in two as title.png

    Hidden packs:
      two: no return date (holds aa)

    Packs that may be shown: none

    Empty packs:
      art
      mix
      one
      new

    Uploaders:
      ann: warned, 1 strike (N1)
      bob: clear
      cat: suspended, 2 strikes (N1, N2)
      dan: clear
      eve: warned, 1 strike (N1)

    Replies with no effect: none
    """
  expect_report(lines, "--on 2026-03-05", expected)
}

test "a policy that removes strikes keeps one while any claim that earned it is open"
    with scenarios {
  lines = [
    upload("03-02", "ann", "art"),
    upload("03-02", "bob", "music", "bb", "theme.ogg"),
    upload("03-02", "cat", "fixes", "cc", "wide.ips"),
    upload("03-02", "cat", "fixes", "aa", "old.png"),
    notice("03-03", "N1", "Moth", ["aa", "bb", "cc"]),
    counter_notice("03-04", "N1", "ann", ["aa"]),
    suit("03-05", "N1", ["bb"]),
    dismissal("03-18", "N1", ["bb"]),
  ]
  expected = """
    As of 2026-03-19

    Hidden files:
      cc: no return date
        notice N1 from Moth: unanswered
        in fixes as wide.ips

    Hidden packs:
      fixes: no return date (holds cc)

    Packs that may be shown:
      art
      music

    Uploaders:
      ann: clear
      bob: clear
      cat: warned, 1 strike (N1)

    Replies with no effect: none
    """
  policy = policy_with([`"restoration_removes_strike":true`])
  expect_report(lines, "--on 2026-03-19", expected, policy)
}
