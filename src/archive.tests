import ./samples {
  counter, day, dismissal, judgment, march, notice, removal, replacement, replayed, staff_removal,
  suit, upload, withdrawal,
}

test "a notice hides the file in every pack that has it, and nothing else" {
  archive = replayed([
    upload(1, "ann", "art", "aa"),
    upload(1, "bob", "mix", "bb"),
    upload(1, "bob", "mix", "aa"),
    upload(1, "bob", "patches", "bb"),
    notice(2, "N1", "aa"),
  ])
  expect archive.is_file_hidden("aa") and not archive.is_file_hidden("bb")
  expect archive.is_pack_hidden("art") and archive.is_pack_hidden("mix")
  expect not archive.is_pack_hidden("patches")
}

test "a new pack, name and uploader don't escape a claim" {
  archive = replayed([
    upload(1, "ann", "art", "aa", "logo.png"),
    notice(2, "N1", "aa"),
    upload(3, "bob", "fresh", "aa", "not-the-logo.png"),
  ])
  expect archive.is_pack_hidden("fresh")
}

test "a notice can come before the file" {
  expect replayed([notice(1, "N1", "aa"), upload(2, "ann", "art", "aa")]).is_pack_hidden("art")
}

test "a mistake in the history changes nothing" {
  before = replayed([notice(2, "N1", "aa")])
  var archive = copy before
  expect archive.record(notice(3, "N1", "bb")) fails :repeated_notice(_)
  expect archive.record(upload(1, "ann", "art", "aa")) fails :out_of_order(_, _)
  for reply in [suit(3, "N2"), counter(3, "N2", "ann", "bb"), withdrawal(3, "N2", "bb")] {
    expect archive.record(reply) fails :unknown_notice(_)
  }

  for filing in [suit(3, "N1", "aa bb"), judgment(3, "N1", "aa b"), dismissal(3, "N1", "bb")] {
    expect archive.record(filing) fails :file_not_in_notice(_, _)
  }

  expect archive.record(
    each(upload(3, "ann", "art", "a"), notice(3, "N2", "bb ccc"))
  ) fails :wrong_hash_length(_, 2)
  last_minute = Event { ..counter(3, "N1", "ann", "aa"), date: day("9999-12-31") }
  expect archive.record(last_minute) fails :endless_wait
  expect archive.advance_to(march(1)) fails :out_of_order(_, _)
  expect archive == before
}

test "a first notice that is refused doesn't set the length of hashes" {
  var archive = replayed([])
  expect archive.record(notice(1, "N1", "a bb")) fails :wrong_hash_length(_, 1)
  archive.record(notice(1, "N1", "aa bb"))
  expect archive.hash_digits == 2
}

// Ann's pack has two files, and one notice names both.
fn noticed_then(events: List<Event>) -> Archive {
  replayed(
    [upload(1, "ann", "art", "aa"), upload(1, "ann", "art", "bb"), notice(1, "N1", "aa bb")]
      + events
  )
}

test "a counter notice restores just its own files, when the wait is over" {
  var archive = noticed_then([counter(2, "N1", "ann", "aa")])
  archive.advance_to(march(12))
  expect archive.is_file_hidden("aa")
  archive.advance_to(march(13))
  expect not archive.is_file_hidden("aa")
  expect archive.is_file_hidden("bb") and archive.is_pack_hidden("art")
}

test "a file waits for every claim against it" {
  var archive =
    noticed_then([notice(1, "N2", "aa"), counter(2, "N2", "ann", "aa"), withdrawal(3, "N1")])
  expect archive.is_file_hidden("aa") and not archive.is_file_hidden("bb")
  archive.advance_to(march(13))
  expect not archive.is_pack_hidden("art")
}

test "a suit on the last day of the wait holds the file until it's dismissed" {
  var archive = noticed_then([counter(2, "N1", "ann", "aa bb"), suit(12, "N1", "aa")])
  archive.advance_to(march(30))
  expect archive.is_file_hidden("aa") and not archive.is_file_hidden("bb")
  archive.record(dismissal(30, "N1", "aa"))
  expect not archive.is_pack_hidden("art")
}

test "a dismissal returns the file, even if the wait would still have been running" {
  archive = noticed_then([counter(2, "N1", "ann", "aa bb"), suit(3, "N1"), dismissal(4, "N1")])
  expect not archive.is_pack_hidden("art")
}

test "someone who first uploads the file after the notice can counter it for everyone" {
  var archive = noticed_then([upload(2, "bob", "fresh", "aa"), counter(2, "N1", "bob", "aa")])
  archive.advance_to(march(12))
  expect archive.is_pack_hidden("fresh")
  archive.advance_to(march(13))
  expect not archive.is_file_hidden("aa")
}

test "a late suit or judgment hides a restored file again, but not a withdrawn one" {
  filing = each(suit(20, "N1"), judgment(20, "N1"))
  archive = noticed_then([counter(2, "N1", "ann", "aa"), withdrawal(3, "N1", "bb"), filing])
  expect archive.is_file_hidden("aa") and not archive.is_file_hidden("bb")
  expect archive.ignored.map(reply => reply.reason) == [Reason.wrong_stage(:withdrawn(march(3)))]
}

test "a filing or a withdrawal that names some files is accepted, and leaves the others alone" {
  (reply, stage) = each(
    (suit(2, "N1", "bb"), Stage.in_court),
    (judgment(2, "N1", "bb"), Stage.upheld),
    (withdrawal(2, "N1", "bb"), Stage.withdrawn(march(2))),
  )
  archive = noticed_then([reply])
  expect archive.stage("N1", "aa") == Stage.noticed and archive.stage("N1", "bb") == stage
  expect archive.ignored.is_empty()
}

test "only an uploader can counter, and only the claimant can withdraw" {
  archive = noticed_then([
    upload(1, "bob", "mix", "bb"),
    counter(2, "N1", "bob", "aa bb"),
    withdrawal(3, "N1", "aa", claimant: "Label"),
  ])
  expect archive.stage("N1", "aa") == Stage.noticed
  expect archive.stage("N1", "bb") == Stage.countered(march(13))
  expect archive.ignored.map(reply => reply.reason) == [Reason.not_an_uploader, :not_the_claimant]
}

test "a removal brings the pack back at once, and leaves the claim as it was" {
  var archive = noticed_then([upload(1, "ann", "art", "cc"), removal(2, "ann", "art", "aa")])
  expect archive.is_pack_hidden("art")
  archive.record(staff_removal(2, "art", "bb"))
  expect not archive.is_pack_hidden("art") and archive.claims == noticed_then([]).claims
  archive.record(counter(2, "N1", "ann", "aa"))
  expect archive.stage("N1", "aa") == Stage.countered(march(13))
  archive.record(upload(3, "ann", "art", "aa", "renamed"))
  expect archive.is_pack_hidden("art")
}

test "a removal from an unknown pack, or by a hash of another length, changes nothing" {
  var archive = noticed_then([])
  expect archive.record(
    each(removal(2, "ann", "Art"), staff_removal(2, "Art"))
  ) fails :unknown_pack(_)
  expect archive.record(
    each(removal(2, "ann", "art", "a"), staff_removal(2, "art", "aaa"))
  ) fails :wrong_hash_length(_, 2)
  expect archive == noticed_then([])
}

test "a replacement brings the pack back at once, and leaves the claims as they were" {
  var archive = noticed_then([replacement(2, "ann", "art", "cc")])
  expect not archive.is_pack_hidden("art") and archive.claims == noticed_then([]).claims
  archive.record(replacement(3, "ann", "art", "aa"))
  expect archive.is_pack_hidden("art")
}

test "a replacement that is refused takes nothing out" {
  var archive = noticed_then([suit(2, "N1")])
  expect archive.record(replacement(2, "ann", "art", "c")) fails :wrong_hash_length(_, 2)
  expect archive.record(replacement(1, "ann", "art", "cc")) fails :out_of_order(_, _)
  expect archive == noticed_then([suit(2, "N1")])
}
