// Suits, judgments and dismissals.
import server/scenarios
import ../main { expect_report }
import ./lines { counter_notice, dismissal, judgment, notice, suit, upload, withdrawal }

test "a dismissal of the rest of a suit leaves its judgment in force" with scenarios {
  lines = [
    upload("03-02", "ann", "art"),
    upload("03-02", "bob", "music", "bb", "theme.ogg"),
    notice("03-03", "N1", "Moth", ["aa", "bb"]),
    suit("03-04", "N1"),
    judgment("03-10", "N1", ["aa"]),
    dismissal("03-11", "N1"),
  ]
  expected = """
    As of 2026-03-11

    Hidden files:
      aa: no return date
        notice N1 from Moth: upheld by a court
        in art as title.png

    Hidden packs:
      art: no return date (holds aa)

    Packs that may be shown:
      music

    Uploaders:
      ann: warned, 1 strike (N1)
      bob: warned, 1 strike (N1)

    Replies with no effect:
      2026-03-11 dismissal on N1 for aa: the claim was upheld by a court
    """
  expect_report(lines, "--on 2026-03-11", expected)
}

test "a notice's only claim, once upheld, ends by a dismissal that lists it" with scenarios {
  lines = [
    upload("03-02", "ann", "art"),
    notice("03-03", "N1", "Moth", ["aa"]),
    judgment("03-04", "N1"),
    dismissal("03-05", "N1"),
    upload("03-06", "cat", "mix"),
    dismissal("03-09", "N1", ["aa"]),
    upload("03-09", "dan", "mix", "aa", "logo.png"),
  ]
  expected = `{"date":"2026-03-09","hidden_files":[],"hidden_packs":[],"shown_packs":["art",`
    + `"mix"],"uploaders":[{"uploader":"ann","status":"warned","strikes":["N1"]},`
    + `{"uploader":"cat","status":"warned","strikes":["N1"]},{"uploader":"dan",`
    + `"status":"clear","strikes":[]}],"ignored_replies":[{"date":"2026-03-05",`
    + `"reply":"dismissal","notice":"N1","hash":"aa","reason":{"wrong_stage":"upheld"}}]}`
  expect_report(lines, "--on 2026-03-09 --json", expected)
}

test "a filing or a counter notice at the wrong stage is listed with that stage" with scenarios {
  lines = [
    upload("03-02", "ann", "art"),
    upload("03-02", "ann", "music", "bb", "theme.ogg"),
    notice("03-03", "N1", "Moth", ["aa", "bb"]),
    dismissal("03-04", "N1", ["aa"]),
    counter_notice("03-04", "N1", "ann", ["aa"]),
    counter_notice("03-06", "N1", "ann", ["aa"]),
    withdrawal("03-09", "N1", "Moth", ["bb"]),
    suit("03-10", "N1"),
    suit("03-11", "N1", ["aa"]),
    dismissal("03-12", "N1", ["aa"]),
    counter_notice("03-13", "N1", "ann", ["aa"]),
  ]
  expected = """
    As of 2026-03-13

    Hidden files: none

    Hidden packs: none

    Packs that may be shown:
      art
      music

    Uploaders:
      ann: warned, 1 strike (N1)

    Replies with no effect:
      2026-03-04 dismissal on N1 for aa: the claim was unanswered
      2026-03-06 counter notice on N1 for aa: the claim was countered, to end on 2026-03-19
      2026-03-10 suit on N1 for bb: the claim was withdrawn on 2026-03-09
      2026-03-11 suit on N1 for aa: the claim was in court
      2026-03-13 counter notice on N1 for aa: the claim was dismissed on 2026-03-12
    """
  expect_report(lines, "--on 2026-03-13", expected)
}
