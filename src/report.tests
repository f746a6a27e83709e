import ./samples { counter, march, notice, replayed, upload, withdrawal }

test "a report gives each hidden file's open claims and copies" {
  report = Report.of(replayed([
    upload(1, "bob", "art", "aa", "logo.png"),
    upload(1, "ann", "mix", "aa", "icon.png"),
    upload(1, "ann", "mix", "bb"),
    upload(1, "cat", "patches", "bb"),
    notice(2, "N1", "aa bb"),
    notice(2, "N2", "aa", claimant: "Label"),
    counter(2, "N2", "ann", "aa"),
    withdrawal(3, "N1"),
  ]))
  expect report.hidden_files == [
    HiddenFile {
      hash: "aa",
      return_day: march(13),
      claims: [OpenClaim { notice: "N2", claimant: "Label", stage: :countered(march(13)) }],
      copies: [
        FileCopy { pack: "art", name: "logo.png" },
        FileCopy { pack: "mix", name: "icon.png" },
      ],
    },
  ]
  expect report.hidden_packs == [
    HiddenPack { pack: "art", return_day: march(13), hidden_files: ["aa"] },
    HiddenPack { pack: "mix", return_day: march(13), hidden_files: ["aa"] },
  ]
  expect report.shown_packs == [Pack("patches")]
}

test "a pack misses its return day if it's given a file that is under another claim" {
  var archive = replayed([
    upload(1, "ann", "art", "aa"),
    notice(1, "N1", "aa bb"),
    counter(2, "N1", "ann", "aa"),
  ])
  expect Report.of(archive).hidden_packs.map(pack => pack.return_day) == [some(march(13))]
  archive.record(upload(12, "bob", "art", "bb"))
  archive.advance_to(march(13))
  expect Report.of(archive).hidden_packs
    == [HiddenPack { pack: "art", return_day: none, hidden_files: ["bb"] }]
}

test "an uploader is suspended at the strike limit, until a withdrawal" {
  var archive = replayed([
    upload(1, "cat", "art", "cc"),
    upload(1, "ann", "art", "aa"),
    upload(1, "ann", "art", "bb"),
    upload(1, "bob", "mix", "bb"),
    notice(2, "N9", "bb"),
    notice(3, "N10", "aa"),
  ])
  expect Report.of(archive).uploaders == [
    Standing { uploader: "ann", status: :suspended, strikes: ["N9", "N10"] },
    Standing { uploader: "bob", status: :warned, strikes: ["N9"] },
    Standing { uploader: "cat", status: :clear, strikes: [] },
  ]
  archive.record(withdrawal(4, "N9"))
  expect Report.of(archive).uploaders.map(each => each.status) == [Status.warned, :clear, :clear]
}
