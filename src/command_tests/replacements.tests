// Uploads that replace a file.
import server/scenarios
import ../main { expect_report }
import ./lines { counter_notice, notice, upload }

test "a replacement brings back its own pack, and keeps the strike" with scenarios {
  lines = [
    upload("03-02", "ann", "art", "aa", "title.png"),
    upload("03-02", "ann", "art", "bb", "map.png"),
    upload("03-02", "bob", "mix", "aa", "title.png"),
    notice("03-03", "N1", "Moth", ["aa"]),
    upload("03-04", "ann", "art", "cc", "title.png", replace: true),
  ]
  expected = """
    As of 2026-03-04

    Hidden files:
      aa: no return date
        notice N1 from Moth: unanswered
        in mix as title.png

    Hidden packs:
      mix: no return date (holds aa)

    Packs that may be shown:
      art

    Uploaders:
      ann: warned, 1 strike (N1)
      bob: warned, 1 strike (N1)

    Replies with no effect: none
    """
  expect_report(lines, "--on 2026-03-04", expected)
}

test "a replacement takes out every old version, and later notices strike for none of them"
    with scenarios {
  lines = [
    upload("03-02", "ann", "fixes", "aa", "wide.ips"),
    upload("03-02", "ann", "fixes", "bb", "wide.ips"),
    upload("03-03", "ann", "fixes", "cc", "wide.ips", replace: true),
    notice("03-04", "N1", "Moth", ["aa", "bb"]),
    notice("03-05", "N2", "Moth", ["cc"]),
  ]
  expected = """
    As of 2026-03-05

    Hidden files:
      aa: no return date
        notice N1 from Moth: unanswered
      bb: no return date
        notice N1 from Moth: unanswered
      cc: no return date
        notice N2 from Moth: unanswered
        in fixes as wide.ips

    Hidden packs:
      fixes: no return date (holds cc)

    Packs that may be shown: none

    Uploaders:
      ann: warned, 1 strike (N2)

    Replies with no effect: none
    """
  expect_report(lines, "--on 2026-03-05", expected)
}

test "a copy under another name outlasts a replacement" with scenarios {
  lines = [
    upload("03-02", "ann", "art", "aa", "title.png"),
    upload("03-02", "ann", "art", "aa", "Title.png"),
    notice("03-03", "N1", "Moth", ["aa"]),
    upload("03-04", "ann", "art", "bb", "title.png", replace: true),
  ]
  expected = `{"date":"2026-03-04","hidden_files":[{"hash":"aa","claims":[{"notice":"N1",`
    + `"claimant":"Moth","stage":"noticed"}],"copies":[{"pack":"art",`
    + `"name":"Title.png"}]}],"hidden_packs":[{"pack":"art","hidden_files":["aa"]}],`
    + `"shown_packs":[],"uploaders":[{"uploader":"ann","status":"warned",`
    + `"strikes":["N1"]}],"ignored_replies":[]}`
  expect_report(lines, "--on 2026-03-04 --json", expected)
}

test "a replacement by a claimed file, even the same one, is an ordinary upload" with scenarios {
  lines = [
    upload("03-02", "ann", "art", "aa", "title.png"),
    upload("03-02", "ann", "art", "bb", "map.png"),
    notice("03-03", "N1", "Moth", ["cc", "bb"]),
    counter_notice("03-04", "N1", "ann", ["bb"]),
    upload("03-05", "cat", "tunes", "dd", "theme.ogg"),
    upload("03-05", "cat", "tunes", "CC", "theme.ogg", replace: true),
    upload("03-06", "ann", "art", "bb", "map.png", replace: true),
  ]
  expected = """
    As of 2026-03-06

    Hidden files:
      cc: no return date
        notice N1 from Moth: unanswered
        in tunes as theme.ogg
      bb: returns on 2026-03-19
        notice N1 from Moth: countered, to end on 2026-03-19
        in art as map.png

    Hidden packs:
      art: returns on 2026-03-19 (holds bb)
      tunes: no return date (holds cc)

    Packs that may be shown: none

    Uploaders:
      ann: warned, 1 strike (N1)
      cat: warned, 1 strike (N1)

    Replies with no effect: none
    """
  expect_report(lines, "--on 2026-03-06", expected)
}

test "replacing nothing is a plain upload, and so is a replace of false" with scenarios {
  lines = [
    upload("03-02", "ann", "art", "aa", "title.png", replace: true),
    upload("03-02", "ann", "art", "bb", "map.png", replace: true),
    upload("03-03", "ann", "art", "cc", "title.png", replace: false),
    upload("03-03", "ann", "art", "dd", "map.png", replace: true),
    upload("03-04", "ann", "art", "bb", "map.png", replace: true),
    notice("03-05", "N1", "Moth", ["dd", "cc", "bb", "aa"]),
  ]
  expected = """
    As of 2026-03-05

    Hidden files:
      dd: no return date
        notice N1 from Moth: unanswered
      cc: no return date
        notice N1 from Moth: unanswered
        in art as title.png
      bb: no return date
        notice N1 from Moth: unanswered
        in art as map.png
      aa: no return date
        notice N1 from Moth: unanswered
        in art as title.png

    Hidden packs:
      art: no return date (holds aa, bb, cc)

    Packs that may be shown: none

    Uploaders:
      ann: warned, 1 strike (N1)

    Replies with no effect: none
    """
  expect_report(lines, "--on 2026-03-05", expected)
}

test "someone who replaces their file in another's pack can still counter" with scenarios {
  lines = [
    upload("03-02", "ann", "art", "aa", "title.png"),
    upload("03-02", "bob", "art", "bb", "font.ttf"),
    notice("03-03", "N1", "Moth", ["bb"]),
    upload("03-04", "bob", "art", "cc", "font.ttf", replace: true),
    counter_notice("03-05", "N1", "bob", ["bb"]),
  ]
  expected = """
    As of 2026-03-05

    Hidden files:
      bb: returns on 2026-03-20
        notice N1 from Moth: countered, to end on 2026-03-20

    Hidden packs: none

    Packs that may be shown:
      art

    Uploaders:
      ann: clear
      bob: warned, 1 strike (N1)

    Replies with no effect: none
    """
  expect_report(lines, "--on 2026-03-05", expected)
}

test "someone who doesn't own a pack replaces only their own uploads" with scenarios {
  lines = [
    upload("03-02", "ann", "art"),
    upload("03-02", "bob", "art", "bb"),
    notice("03-03", "N1", "Moth", ["aa"]),
    upload("03-04", "bob", "art", "cc", "title.png", replace: true),
    notice("03-05", "N2", "Reed", ["bb", "cc"]),
  ]
  expected = """
    As of 2026-03-05

    Hidden files:
      aa: no return date
        notice N1 from Moth: unanswered
        in art as title.png
      bb: no return date
        notice N2 from Reed: unanswered
      cc: no return date
        notice N2 from Reed: unanswered
        in art as title.png

    Hidden packs:
      art: no return date (holds aa, cc)

    Packs that may be shown: none

    Uploaders:
      ann: warned, 1 strike (N1)
      bob: warned, 1 strike (N2)

    Replies with no effect: none
    """
  expect_report(lines, "--on 2026-03-05", expected)
}
