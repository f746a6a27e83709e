import ./samples { march, notice, replayed, upload }

test "a notice hides the file in every pack that has it, and nothing else" {
  archive = replayed([
    upload(1, "ann", "art", "aa"),
    upload(1, "bob", "mix", "bb"),
    upload(1, "bob", "mix", "aa"),
    upload(1, "bob", "patches", "bb"),
    notice(2, "N1", "aa"),
  ])
  expect archive.is_file_hidden("aa") and not archive.is_file_hidden("bb")
  expect archive.is_pack_hidden("art") and archive.is_pack_hidden("mix")
  expect not archive.is_pack_hidden("patches")
}

test "a new pack, name and uploader don't escape a claim" {
  archive = replayed([
    upload(1, "ann", "art", "aa", "logo.png"),
    notice(2, "N1", "aa"),
    upload(3, "bob", "fresh", "aa", "not-the-logo.png"),
  ])
  expect archive.is_pack_hidden("fresh")
}

test "a notice can come before the file" {
  expect replayed([notice(1, "N1", "aa"), upload(2, "ann", "art", "aa")]).is_pack_hidden("art")
}

test "a mistake in the history changes nothing" {
  before = replayed([notice(2, "N1", "aa")])
  var archive = copy before
  expect archive.record(notice(3, "N1", "bb")) fails :repeated_notice(_)
  expect archive.record(upload(1, "ann", "art", "aa")) fails :out_of_order(_, _)
  expect archive.advance_to(march(1)) fails :out_of_order(_, _)
  expect archive == before
}
