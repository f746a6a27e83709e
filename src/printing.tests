import ./samples { counter, dismissal, judgment, notice, replayed, upload, withdrawal }

test "a report as text" {
  archive = replayed([
    upload(1, "ann", "art", "aa", "logo.png"),
    upload(1, "bob", "patches", "bb"),
    notice(2, "N1", "aa cc"),
    counter(2, "N1", "ann", "aa cc"),
    judgment(3, "N1", "cc"),
    dismissal(3, "N1", "aa"),
    withdrawal(4, "N1", "aa", claimant: "Label"),
  ])
  expected = """
    As of 2026-03-04

    Hidden files:
      aa: returns on 2026-03-13
        notice N1 from Studio: countered, to end on 2026-03-13
        in art as logo.png
      cc: no return date
        notice N1 from Studio: upheld by a court

    Hidden packs:
      art: returns on 2026-03-13 (holds aa)

    Packs that may be shown:
      patches

    Uploaders:
      ann: warned, 1 strike (N1)
      bob: clear

    Replies with no effect:
      2026-03-02 counter notice on N1 for cc: the sender hasn't uploaded that file
      2026-03-03 dismissal on N1 for aa: the claim was countered, to end on 2026-03-13
      2026-03-04 withdrawal on N1 for aa: the sender isn't the notice's claimant
    """
  expect as_text(Report.of(archive)) == expected + "\n"
}

test "a name can't forge a line" {
  text = as_text(Report.of(replayed([upload(1, "ann", "mine\n  art", "aa")])))
  expect not text.lines().has("  art")
  expect text.contains("Hidden files: none\n")
}
