import random
import ./samples {
  counter, dismissal, judgment, march, notice, replayed, suit, ten_days, upload, withdrawal,
}

fn count(archive: Archive, uploader: Uploader) -> Int {
  by_uploader(archive).get(uploader)?.size else 0
}

test "a notice gives each uploader one strike, however many files and packs it reaches" {
  archive = replayed([
    upload(1, "ann", "art", "aa"),
    upload(1, "ann", "art", "bb"),
    upload(1, "bob", "mix", "aa"),
    upload(1, "cat", "mix", "cc"),
    notice(2, "N1", "aa bb"),
    upload(3, "ann", "again", "aa"),
    notice(4, "N2", "bb"),
  ])
  expect (count(archive, "ann"), count(archive, "bob"), count(archive, "cat")) == (2, 1, 0)
}

test "a strike goes when the last of its claims against that uploader is withdrawn" {
  var archive = replayed([
    upload(1, "ann", "art", "aa"),
    upload(1, "ann", "art", "bb"),
    upload(1, "bob", "mix", "aa"),
    notice(2, "N1", "aa bb"),
    withdrawal(3, "N1", "aa"),
  ])
  expect (count(archive, "ann"), count(archive, "bob")) == (1, 0)
  archive.record(withdrawal(4, "N1"))
  expect count(archive, "ann") == 0
}

test "an upload earns a strike while the claim is open, and not afterward" {
  var archive = replayed([
    upload(1, "ann", "art", "aa"),
    notice(1, "N1", "aa"),
    counter(2, "N1", "ann", "aa"),
    upload(12, "bob", "mix", "aa"),
    upload(13, "cat", "late", "aa"),
    upload(14, "ann", "again", "aa"),
  ])
  expect (count(archive, "ann"), count(archive, "bob"), count(archive, "cat")) == (1, 1, 0)
  archive.record(withdrawal(20, "N1"))
  expect by_uploader(archive).is_empty()
}

test "an upload on the day of a dismissal keeps its strike if it came first" {
  var archive = replayed([
    notice(1, "N1", "aa"),
    suit(2, "N1"),
    upload(4, "ann", "art", "aa"),
    upload(5, "bob", "mix", "aa"),
  ])
  expect (count(archive, "ann"), count(archive, "bob")) == (1, 1)
  archive.record(dismissal(5, "N1"))
  archive.record(upload(5, "cat", "mix", "aa"))
  expect (count(archive, "ann"), count(archive, "bob"), count(archive, "cat")) == (1, 1, 0)
}

test "a late suit never strikes someone who only uploaded the restored file" {
  var archive = replayed([
    upload(1, "ann", "art", "aa"),
    notice(1, "N1", "aa"),
    counter(2, "N1", "ann", "aa"),
    upload(20, "bob", "mix", "aa"),
  ])
  expect count(archive, "bob") == 0
  archive.record(suit(22, "N1"))
  expect count(archive, "bob") == 0 and archive.is_pack_hidden("mix")
  archive.record(dismissal(23, "N1"))
  expect (count(archive, "ann"), count(archive, "bob")) == (1, 0)
}

test "the policy can remove the strike when the uploader wins" {
  policy = Policy { ..ten_days(), restoration_removes_strike: true }
  var archive = replayed(
    [upload(1, "ann", "art", "aa"), notice(1, "N1", "aa"), counter(2, "N1", "ann", "aa")],
    policy,
  )
  expect count(archive, "ann") == 1
  archive.advance_to(march(13))
  expect count(archive, "ann") == 0
  archive.record(suit(14, "N1"))
  expect count(archive, "ann") == 1
  archive.record(dismissal(15, "N1"))
  expect count(archive, "ann") == 0
}

fn is_open_now(archive: Archive, id: NoticeId) -> Bool {
  archive.stage(id, "aa") is some(stage) and stage.is_open(archive.today)
}

// The model's histories are short and have three uploaders, who are all soon struck. Here one file
// has many uploads, by regulars and by newcomers, while its claims end and reopen again and again.
test "each upload is judged by the claims as they were at its line" (seed: u64, forgives: Bool) {
  policy = Policy { ..ten_days(), waiting_days: 1, restoration_removes_strike: forgives }
  var rng = random.new(seed), today = 1
  var archive = replayed([upload(1, "ann", "art", "aa"), notice(1, "N0", "aa")], policy)
  var everyone = Set.of([Uploader("ann")])
  var counted = Map.of_pairs([(NoticeId("N0"), copy everyone)])
  while today < 15 {
    id = counted.key_at(rng.below(counted.size))
    match rng.below(50) {
      0 => {
        new_id = NoticeId("N{counted.size}")
        archive.record(notice(today, new_id, "aa"))
        counted[new_id] = everyone
      }
      1 if rng.below(4) == 0 => {
        archive.record(withdrawal(today, id))
        counted[id].clear()
      }
      2..=5 => archive.record(counter(today, id, "ann", "aa"))
      6..=7 => archive.record(suit(today, id))
      8..=9 => archive.record(judgment(today, id))
      10..=15 => archive.record(dismissal(today, id))
      16..=19 => {
        today += 1
        archive.advance_to(march(today))
      }
      else => {
        uploader = Uploader("fan{rng.below(if rng.below(4) == 0 { 40 } else { 2 })}")
        for each in counted.keys() {
          if is_open_now(archive, each) { counted[each].add(uploader) }
        }

        everyone.add(uploader)
        archive.record(upload(today, uploader, "mix", "aa"))
      }
    }

    var expected = Map<Uploader, Set<NoticeId>>()
    for each, uploaders in counted {
      if forgives and not is_open_now(archive, each) { continue }
      for uploader in uploaders { expected.get_or_insert(uploader, Set()).add(each) }
    }

    expect by_uploader(archive) == expected
  }
}
