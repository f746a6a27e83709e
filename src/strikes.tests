import ./samples { counter, dismissal, march, notice, replayed, suit, ten_days, upload, withdrawal }

fn count(archive: Archive, uploader: Uploader) -> Int {
  by_uploader(archive).get(uploader)?.size else 0
}

test "a notice gives each uploader one strike, however many files and packs it reaches" {
  archive = replayed([
    upload(1, "ann", "art", "aa"),
    upload(1, "ann", "art", "bb"),
    upload(1, "bob", "mix", "aa"),
    upload(1, "cat", "mix", "cc"),
    notice(2, "N1", "aa bb"),
    upload(3, "ann", "again", "aa"),
    notice(4, "N2", "bb"),
  ])
  expect (count(archive, "ann"), count(archive, "bob"), count(archive, "cat")) == (2, 1, 0)
}

test "a strike goes when the last of its claims against that uploader is withdrawn" {
  var archive = replayed([
    upload(1, "ann", "art", "aa"),
    upload(1, "ann", "art", "bb"),
    upload(1, "bob", "mix", "aa"),
    notice(2, "N1", "aa bb"),
    withdrawal(3, "N1", "aa"),
  ])
  expect (count(archive, "ann"), count(archive, "bob")) == (1, 0)
  archive.record(withdrawal(4, "N1"))
  expect count(archive, "ann") == 0
}

test "an upload earns a strike while the claim is open, and not afterward" {
  var archive = replayed([
    upload(1, "ann", "art", "aa"),
    notice(1, "N1", "aa"),
    counter(2, "N1", "ann", "aa"),
    upload(12, "bob", "mix", "aa"),
    upload(13, "cat", "late", "aa"),
    upload(14, "ann", "again", "aa"),
  ])
  expect (count(archive, "ann"), count(archive, "bob"), count(archive, "cat")) == (1, 1, 0)
  archive.record(withdrawal(20, "N1"))
  expect by_uploader(archive).is_empty()
}

test "an upload on the day of a dismissal keeps its strike if it came first" {
  var archive = replayed([
    notice(1, "N1", "aa"),
    suit(2, "N1"),
    upload(4, "ann", "art", "aa"),
    upload(5, "bob", "mix", "aa"),
  ])
  expect (count(archive, "ann"), count(archive, "bob")) == (1, 1)
  archive.record(dismissal(5, "N1"))
  archive.record(upload(5, "cat", "mix", "aa"))
  expect (count(archive, "ann"), count(archive, "bob"), count(archive, "cat")) == (1, 1, 0)
}

test "a late suit never strikes someone who only uploaded the restored file" {
  var archive = replayed([
    upload(1, "ann", "art", "aa"),
    notice(1, "N1", "aa"),
    counter(2, "N1", "ann", "aa"),
    upload(20, "bob", "mix", "aa"),
  ])
  expect count(archive, "bob") == 0
  archive.record(suit(22, "N1"))
  expect count(archive, "bob") == 0 and archive.is_pack_hidden("mix")
  archive.record(dismissal(23, "N1"))
  expect (count(archive, "ann"), count(archive, "bob")) == (1, 0)
}

test "the policy can remove the strike when the uploader wins" {
  policy = Policy { ..ten_days(), restoration_removes_strike: true }
  var archive = replayed(
    [upload(1, "ann", "art", "aa"), notice(1, "N1", "aa"), counter(2, "N1", "ann", "aa")],
    policy,
  )
  expect count(archive, "ann") == 1
  archive.advance_to(march(13))
  expect count(archive, "ann") == 0
  archive.record(suit(14, "N1"))
  expect count(archive, "ann") == 1
  archive.record(dismissal(15, "N1"))
  expect count(archive, "ann") == 0
}
