import random
import ./events { Event }
import ./names { Pack }
import ./samples {
  counter, dismissal, judgment, march, notice, removal, replacement, replayed, staff_removal, suit,
  ten_days, upload, withdrawal,
}

fn count(archive: Archive, uploader: Uploader) -> Int {
  by_uploader(archive).get(uploader)?.size else 0
}

test "a notice gives each uploader one strike, however many files and packs it reaches" {
  archive = replayed([
    upload(1, "ann", "art", "aa"),
    upload(1, "ann", "art", "bb"),
    upload(1, "bob", "mix", "aa"),
    upload(1, "cat", "mix", "cc"),
    notice(2, "N1", "aa bb"),
    upload(3, "ann", "again", "aa"),
    notice(4, "N2", "bb"),
  ])
  expect (count(archive, "ann"), count(archive, "bob"), count(archive, "cat")) == (2, 1, 0)
}

test "a strike goes when the last of its claims against that uploader is withdrawn" {
  var archive = replayed([
    upload(1, "ann", "art", "aa"),
    upload(1, "ann", "art", "bb"),
    upload(1, "bob", "mix", "aa"),
    notice(2, "N1", "aa bb"),
    withdrawal(3, "N1", "aa"),
  ])
  expect (count(archive, "ann"), count(archive, "bob")) == (1, 0)
  archive.record(withdrawal(4, "N1"))
  expect count(archive, "ann") == 0
}

test "an upload earns a strike while the claim is open, and not afterward" {
  var archive = replayed([
    upload(1, "ann", "art", "aa"),
    notice(1, "N1", "aa"),
    counter(2, "N1", "ann", "aa"),
    upload(12, "bob", "mix", "aa"),
    upload(13, "cat", "late", "aa"),
    upload(14, "ann", "again", "aa"),
  ])
  expect (count(archive, "ann"), count(archive, "bob"), count(archive, "cat")) == (1, 1, 0)
  archive.record(withdrawal(20, "N1"))
  expect by_uploader(archive).is_empty()
}

test "an upload on the day of a dismissal keeps its strike if it came first" {
  var archive = replayed([
    notice(1, "N1", "aa"),
    suit(2, "N1"),
    upload(4, "ann", "art", "aa"),
    upload(5, "bob", "mix", "aa"),
  ])
  expect (count(archive, "ann"), count(archive, "bob")) == (1, 1)
  archive.record(dismissal(5, "N1"))
  archive.record(upload(5, "cat", "mix", "aa"))
  expect (count(archive, "ann"), count(archive, "bob"), count(archive, "cat")) == (1, 1, 0)
}

test "a late suit never strikes someone who only uploaded the restored file" {
  var archive = replayed([
    upload(1, "ann", "art", "aa"),
    notice(1, "N1", "aa"),
    counter(2, "N1", "ann", "aa"),
    upload(20, "bob", "mix", "aa"),
  ])
  expect count(archive, "bob") == 0
  archive.record(suit(22, "N1"))
  expect count(archive, "bob") == 0 and archive.is_pack_hidden("mix")
  archive.record(dismissal(23, "N1"))
  expect (count(archive, "ann"), count(archive, "bob")) == (1, 0)
}

test "the policy can remove the strike when the uploader wins" {
  policy = Policy { ..ten_days(), restoration_removes_strike: true }
  var archive = replayed(
    [upload(1, "ann", "art", "aa"), notice(1, "N1", "aa"), counter(2, "N1", "ann", "aa")],
    policy,
  )
  expect count(archive, "ann") == 1
  archive.advance_to(march(13))
  expect count(archive, "ann") == 0
  archive.record(suit(14, "N1"))
  expect count(archive, "ann") == 1
  archive.record(dismissal(15, "N1"))
  expect count(archive, "ann") == 0
}

test "an upload before a notice counts only if it stands at the notice's line" {
  taking = each(removal(2, "bob", "art"), removal(2, "ann", "art", "aa"), staff_removal(2, "art"))
  uploads: List<Event> = [upload(1, "ann", "art", "bb"), upload(1, "bob", "art", "aa")]
  (noticed, again) = (notice(2, "N1", "aa"), upload(2, "bob", "art", "aa"))
  expect count(replayed(uploads + [taking, noticed]), "bob") == 0
  expect count(replayed(uploads + [noticed, taking]), "bob") == 1
  expect count(replayed(uploads + [taking, again, noticed]), "bob") == 1
  expect count(replayed(uploads + [taking, noticed, again, taking]), "bob") == 1
  expect count(replayed(uploads + [upload(1, "bob", "mix", "aa"), taking, noticed]), "bob") == 1
}

test "a file that leaves and comes back is judged at each notice, and a later removal changes nothing" {
  (adding, taking) = (upload(1, "ann", "art", "aa"), removal(1, "ann", "art"))
  archive = replayed([
    adding,
    notice(1, "N1", "aa"),
    taking,
    notice(1, "N2", "aa"),
    suit(1, "N2"),
    dismissal(1, "N2"),
    taking,
    adding,
    notice(1, "N3", "aa"),
    taking,
    notice(1, "N4", "aa"),
    suit(1, "N2"),
  ])
  expect by_uploader(archive)["ann"] == Set.of([NoticeId("N1"), "N3"])
}

test "a replaced upload keeps a strike that it has earned, and earns none from a later notice" {
  uploads: List<Event> = [upload(1, "ann", "art", "bb"), upload(1, "bob", "art", "aa")]
  (replacing, noticed) = (replacement(2, each("ann", "bob"), "art", "cc"), notice(2, "N1", "aa"))
  expect count(replayed(uploads + [replacing, noticed]), "bob") == 0
  expect count(replayed(uploads + [noticed, replacing]), "bob") == 1

  // A stranger's replacement leaves Bob's upload standing. The owner's copy of it is her own.
  expect count(replayed(uploads + [replacement(2, "cat", "art", "cc"), noticed]), "bob") == 1
  archive = replayed(uploads + [replacement(2, "ann", "art", "aa"), noticed])
  expect (count(archive, "ann"), count(archive, "bob")) == (1, 0)
}

fn is_open_now(archive: Archive, id: NoticeId) -> Bool {
  archive.stage(id, "aa") is some(stage) and stage.is_open(archive.today)
}

// The model's histories are short and have three uploaders, who are all soon struck. Here one file
// has many uploads, by regulars and by newcomers, which come and go while its claims end and reopen
// again and again.
test "each upload is judged by the claims as they were at its line" (seed: u64, forgives: Bool) {
  policy = Policy { ..ten_days(), waiting_days: 1, restoration_removes_strike: forgives }
  var rng = random.new(seed), today = 1
  var archive = replayed(
    [
      upload(1, "ann", "art", "aa"),
      upload(1, "ann", "mix0", "bb"),
      upload(1, "ann", "mix1", "bb"),
      notice(1, "N0", "aa"),
    ],
    policy,
  )
  var standing = Set.of([(Uploader("ann"), Pack("art"))])
  var counted = Map.of_pairs([(NoticeId("N0"), Set.of([Uploader("ann")]))])
  while today < 15 {
    id = counted.key_at(rng.below(counted.size))
    uploader = Uploader("fan{rng.below(if rng.below(4) == 0 { 40 } else { 2 })}")
    pack = Pack("mix{rng.below(2)}")
    match rng.below(58) {
      0 => {
        new_id = NoticeId("N{counted.size}")
        archive.record(notice(today, new_id, "aa"))
        counted[new_id] = Set.of(standing.map(each => each.0))
      }
      1 if rng.below(4) == 0 => {
        archive.record(withdrawal(today, id))
        counted[id].clear()
      }
      2..=5 => archive.record(counter(today, id, "ann", "aa"))
      6..=7 => archive.record(suit(today, id))
      8..=9 => archive.record(judgment(today, id))
      10..=11 => archive.record(dismissal(today, id))
      12..=15 => archive.record(dismissal(today, id, "aa"))
      16..=19 => {
        today += 1
        archive.advance_to(march(today))
      }
      20..=26 => {
        archive.record(removal(today, uploader, pack))
        standing.swap_remove((uploader, pack))
      }
      27 => {
        archive.record(staff_removal(today, pack))
        standing.retain(each => each.1 != pack)
      }
      else => {
        for each in counted.keys() {
          if is_open_now(archive, each) { counted[each].add(uploader) }
        }

        standing.add((uploader, pack))
        archive.record(upload(today, uploader, pack, "aa"))
      }
    }

    var expected = Map<Uploader, Set<NoticeId>>()
    for each, uploaders in counted {
      if forgives and not is_open_now(archive, each) { continue }
      for who in uploaders { expected.get_or_insert(who, Set()).add(each) }
    }

    expect by_uploader(archive) == expected
  }
}
