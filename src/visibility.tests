import ./samples { counter, march, notice, replayed, suit, upload, withdrawal }

test "a file returns with its last claim, and a pack with its last file" {
  var archive = replayed([
    upload(1, "ann", "art", "aa"),
    upload(1, "ann", "art", "bb"),
    notice(1, "N1", "aa bb"),
    notice(1, "N2", "aa"),
    counter(2, "N1", "ann", "aa bb"),
  ])
  expect of_file(archive, "aa") == :hidden_indefinitely
  expect of_file(archive, "bb") == :hidden_until(march(13))
  expect of_pack(archive, "art") == :hidden_indefinitely

  archive.record(counter(5, "N2", "ann", "aa"))
  expect of_file(archive, "aa") == :hidden_until(march(16))
  expect of_pack(archive, "art") == :hidden_until(march(16))

  archive.record(withdrawal(6, "N2"))
  expect of_pack(archive, "art") == :hidden_until(march(13))

  archive.advance_to(march(13))
  expect of_pack(archive, "art") == :shown

  archive.record(suit(13, "N1", "bb"))
  expect of_file(archive, "aa") == :shown
  expect of_pack(archive, "art") == :hidden_indefinitely
}

test "a file or a pack that the history never mentions isn't hidden" {
  archive = replayed([upload(1, "ann", "art", "aa"), notice(1, "N1", "aa")])
  expect of_file(archive, "bb") == :shown and not archive.is_file_hidden("bb")
  expect of_pack(archive, "mix") == :shown and not archive.is_pack_hidden("mix")
}

test "a hash of another length gets an upload's mistake, once the archive has its first" {
  hash = each(Hash("a"), Hash("aaaa"))
  var archive = replayed([])
  expect of_file(archive, hash) == :shown and not archive.is_file_hidden(hash)

  archive.record(each(upload(1, "ann", "art", "aa"), notice(1, "N1", "aa")))
  expect archive.record(upload(1, "ann", "art", hash)) fails mistake
    and mistake == :wrong_hash_length(hash, 2)
  expect of_file(archive, hash) fails mistake and mistake == :wrong_hash_length(hash, 2)
  expect archive.is_file_hidden(hash) fails mistake and mistake == :wrong_hash_length(hash, 2)
}
