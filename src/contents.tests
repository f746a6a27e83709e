import ./samples { replayed, upload }

test "a pack belongs to its first uploader, and lists what it holds once, oldest first" {
  archive = replayed([
    upload(1, "bob", "mix", "aa"),
    upload(1, "ann", "art", "bb", "map"),
    upload(1, "bob", "art", "aa", "logo"),
    upload(1, "bob", "art", "bb", "map"),
    upload(1, "ann", "art", "bb", "copy"),
  ])
  art = archive.packs["art"]
  expect art.owner == "ann"
  expect art.files() == [Hash("bb"), "aa"]
  expect art.named_files().map(((hash, name)) => "{hash} {name}")
    == ["bb map", "aa logo", "bb copy"]
}
