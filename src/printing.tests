import ./names { Claimant, NoticeId, Pack, Uploader }
import ./samples {
  counter, dismissal, judgment, notice, removal, replayed, suit, upload, withdrawal,
}

test "a report as text" {
  archive = replayed([
    upload(1, "ann", "art", "aa", "logo.png"),
    upload(1, "bob", "patches", "bb"),
    notice(2, "N1", "aa cc"),
    counter(2, "N1", "ann", "aa cc"),
    judgment(3, "N1", "cc"),
    dismissal(3, "N1", "aa"),
    withdrawal(4, "N1", "aa", claimant: "Label"),
  ])
  expected = """
    As of 2026-03-04

    Hidden files:
      aa: returns on 2026-03-13
        notice N1 from Studio: countered, to end on 2026-03-13
        in art as logo.png
      cc: no return date
        notice N1 from Studio: upheld by a court

    Hidden packs:
      art: returns on 2026-03-13 (holds aa)

    Packs that may be shown:
      patches

    Uploaders:
      ann: warned, 1 strike (N1)
      bob: clear

    Replies with no effect:
      2026-03-02 counter notice on N1 for cc: the sender hasn't uploaded that file
      2026-03-03 dismissal on N1 for aa: the claim was countered, to end on 2026-03-13
      2026-03-04 withdrawal on N1 for aa: the sender isn't the notice's claimant
    """
  expect as_text(Report.of(archive)) == expected + "\n"
}

test "each stage is described" {
  report = Report.of(replayed([
    notice(1, "N1", "aa bb cc dd"),
    suit(2, "N1", "bb cc"),
    dismissal(3, "N1", "cc"),
    withdrawal(4, "N1", "dd"),
    dismissal(5, "N1", "cc dd"),
  ]))
  text = as_text(report)
  expect text.contains("aa: no return date\n    notice N1 from Studio: unanswered\n")
  expect text.contains("bb: no return date\n    notice N1 from Studio: in court\n")
  expect text.contains("dismissal on N1 for cc: the claim was dismissed on 2026-03-03\n")
  expect text.contains("dismissal on N1 for dd: the claim was withdrawn on 2026-03-04\n")
}

test "a name can't forge a line" {
  text = as_text(Report.of(replayed([upload(1, "ann", "mine\n  art", "aa")])))
  expect not text.lines().has("  art")
  expect text.contains("Hidden files: none\n")
}

const roles: List<Text> = ["UPLOADER", "HIDDEN", "SHOWN", "EMPTY", "FILE", "NOTICE", "CLAIMANT"]

// A report with a line of every kind. Each name is its role, except that `role` gets `name`.
fn text_with(role: Str, name: Str) -> Text {
  [uploader, hidden, shown, empty, file, id, claimant] =
    roles.map(each => if each == role { Text(name) } else { each }) else panic("there are seven")
  as_text(Report.of(replayed([
    upload(1, Uploader(uploader), Pack(hidden), "aa", file),
    upload(1, Uploader(uploader), Pack(shown), "bb"),
    notice(2, NoticeId(id), "aa", Claimant(claimant)),
    dismissal(3, NoticeId(id)),
    upload(3, Uploader(uploader), Pack(empty), "bb"),
    removal(3, Uploader(uploader), Pack(empty)),
    removal(3, Uploader(uploader), Pack(empty), "aa", file),
  ])))
}

test "a name is quoted wherever it's printed, just if it begins or ends with a space" {
  role = each(roles)
  (before, after) = (each("", " ", "  ", "\u{a0}"), each("", " ", "  ", "\u{a0}"))
  name = before + each("x", "a b", `"`, `\`) + after
  is_quoted = before is " " | "  " or after is " " | "  "
  plain = text_with(role, role)
  expect plain.contains(role)
  expect text_with(role, name) == plain.replace(role, if is_quoted { "\"{name}\"" } else { name })
}

test "a file's name may be empty or all spaces, and a quoted name can't forge a line" {
  expect text_with("FILE", "").contains(" as \n")
  expect text_with("FILE", "").contains(" of aa as : nothing in the pack matches\n")
  expect text_with("FILE", " ").contains(" as \" \"\n")
  expect text_with("FILE", " a\nb").contains(" as \" a\u{fffd}b\"\n")
}
