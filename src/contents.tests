import ./samples { removal, replacement, replayed, staff_removal, upload }
import ./events { Event }

test "a pack belongs to its first uploader, and lists what it holds once, oldest first" {
  archive = replayed([
    upload(1, "bob", "mix", "aa"),
    upload(1, "ann", "art", "bb", "map"),
    upload(1, "bob", "art", "aa", "logo"),
    upload(1, "bob", "art", "bb", "map"),
    upload(1, "ann", "art", "bb", "copy"),
  ])
  art = archive.packs["art"]
  expect art.owner == "ann"
  expect art.files() == [Hash("bb"), "aa"]
  expect art.named_files().map(((hash, name)) => "{hash} {name}")
    == ["bb map", "aa logo", "bb copy"]
}

// Lists what Ann's pack holds after some events. Bob's pack must come through them untouched.
fn art_after(events: List<Event>) -> Text {
  uploads = [
    upload(1, "ann", "art", "aa", "x"),
    upload(1, "bob", "art", "aa", "x"),
    upload(1, "bob", "art", "aa", "y"),
    upload(1, "bob", "art", "bb", "x"),
    upload(1, "bob", "art", "bb", "x"),
    upload(1, "bob", "mix", "aa", "x"),
  ]
  archive = replayed(uploads + events)
  expect archive.packs["mix"] == replayed(uploads).packs["mix"]
  archive.packs["art"].named_files().map(((hash, name)) => "{hash}/{name}").join(" ")
}

test "the owner and the staff take out every upload that fits all that they give" {
  (hash, name, left): (Hash?, Text?, Text) = each(
    ("aa", none, "bb/x"),
    (none, "x", "aa/y"),
    ("aa", "x", "aa/y bb/x"),
    (none, none, ""),
    ("bb", "y", "aa/x aa/y bb/x"),
    (none, "", "aa/x aa/y bb/x"),
  )
  expect art_after([removal(2, "ann", "art", hash, name)]) == left
  expect art_after([staff_removal(2, "art", hash, name)]) == left
}

test "anyone else takes out only their own" {
  expect art_after([removal(2, "bob", "art")]) == "aa/x"
  expect art_after([removal(2, "bob", "art", "aa")]) == "aa/x bb/x"
  expect art_after([removal(2, each("cat", "Ann"), "art")]) == "aa/x aa/y bb/x"
}

test "an emptied pack keeps its owner, and its files keep their places when they come back" {
  refilled: List<Event> = [
    removal(2, "ann", "art"),
    upload(2, "cat", "art", "bb", "x"),
    upload(2, "bob", "art", "aa", "y"),
    upload(2, "bob", "art", "aa", "x"),
  ]
  expect art_after(refilled) == "aa/x aa/y bb/x"
  expect art_after(refilled + [removal(3, "cat", "art")]) == "aa/x aa/y"
  expect art_after(refilled + [removal(3, "ann", "art")]) == ""
}

test "the owner replaces everyone's uploads under just that name" {
  expect art_after([replacement(2, "ann", "art", "cc", "x")]) == "aa/y cc/x"
  expect art_after([replacement(2, "ann", "art", "aa", "x")]) == "aa/x aa/y"
  for name in ["X", "x ", ""] {
    expect art_after([replacement(2, "ann", "art", "cc", name)]) == "aa/x aa/y bb/x cc/{name}"
  }
}

test "anyone else replaces only their own, and their new upload stands beside the rest" {
  expect art_after([replacement(2, "bob", "art", "cc", "x")]) == "aa/x aa/y cc/x"
  expect art_after([replacement(2, each("cat", "Ann"), "art", "cc", "x")]) == "aa/x aa/y bb/x cc/x"
}
