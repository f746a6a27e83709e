# Reviews

## 2027-01-09, of commit 5ee1611

**No bug found.**

### What was tried

- 10,000 random histories through the built command, against a new model written for this review.
  They had every kind of event, replacements, same-day ties, holidays, both strike policies, odd
  names and mixed-case hashes. Every JSON report matched, with its order and its lists of no effect.
- About 90 odd inputs: repeated, null and unknown fields, bad dates, a byte order mark, CR LF, a
  line cut short, bad UTF-8, deep nesting, control characters, extreme policies and a full disk.
  Each was read correctly, or refused with the right exit code.
- 15 large histories. A million uploads took 2 s and 700 MB. The slowest took 6 to 10 s: 80,000
  counter notices, under a policy of 2,000 holidays and a wait of 90 days.
- The library, from another project: single answers, a refused replacement, and JSON round trips.

### For the owner to decide

These follow README.md and NOTES.md, but could hurt a user. Each was seen.

1. **A replacement by someone who doesn't own the pack can leave the old file, with no warning.**
   Ann uploads `aa` to her pack as `a`, a notice names `aa`, and Bob uploads `bb` there as `a` with
   `"replace": true`. The pack stays hidden, a second notice strikes Ann again, and the report says
   nothing of Bob's attempt. The ticket would take `aa` out, and rule 9 forbids that. This is the
   open question in NOTES.md.
2. **Asking about a pack costs as much as all the uploads that it has ever had.** After 80,000
   replacements of one name, the pack holds one file, but `pack_visibility` takes 5 ms. A caller who
   asks after each of 20,000 replacements spends 10 s, against 0.01 s for the replacements. Reports
   aren't affected. README.md doesn't give this cost.
3. **A single answer doesn't refuse a hash of the wrong length.** Where hashes have two digits,
   `is_file_hidden("aaaa")` is false, though a history with that hash is refused. So a caller who
   uses the wrong hash function is told that every file may be shown.

Earlier tickets accepted these, and they still hold:

- A stranger can hide any pack by adding a claimed file, until it's taken out.
- A stranger can upload a claimed file, take it out and counter. For one strike, that ends the claim
  in every pack once the wait is over.
- A claimed file inside a zip, listed only by the zip's hash, is shown.
- With `art` hidden, a pack named `art` plus a no-break space seems to offer it in the text report.
- 2,000 repeated suits on a notice of 2,000 files make a 470 MB report and take 2.1 GB of memory,
  with hashes of 64 digits.

## 2027-01-09, second review, of commit 4dd3b91

**No bug found.** This review looked where the first one didn't, and left README.md's proved section
alone.

### What was tried

- 4,000 random histories, dated from the year 1 to 9999, over leap days and century ends. In each,
  the text report said just what the JSON one did, and events after `--on` changed nothing. All 444
  return days were exact. A replacement equaled a removal and then an upload. Repeating every line
  but the notices changed only the lists of no effect.
- About 40 ways of running the command: odd and repeated options, links, slow pipes, closed streams,
  UTF-16, and its own report as input. Also the example history cut at each byte, and a history
  swapped for another while it was being read.
- About 80 odd lines, policies and names: escaped keys, another event's fields, values of the wrong
  type, Unicode line breaks and direction marks. Also waits that end on the calendar's last day.
- 17 large histories of other shapes, such as a notice of 80,000 files answered one file at a time,
  and removals of every kind mixed in one pack. All but two took under 4 s. 365 notices that each
  name the same 1,000 files of 1,000 uploaders (193 MB) took 8 to 14 s. A notice that lists one hash
  80,000 times, with 20,000 filings on it, took 22 to 31 s, but no real history looks like that.
- The library, from another project: refused events leave no trace, a copy of an archive is
  independent, and the single answers change on the return day.

### For the owner to decide

These follow README.md and NOTES.md, but could hurt a user. Each was seen.

1. **A history that has lost its last lines gives a wrong report, with no warning.** A cut inside a
   line is always refused, but one between lines can't be noticed. The example's first 10 lines,
   with `--on 2026-03-16`, offer `soundtrack`, whose file is in court. Empty input, as from a failed
   command in a pipe, reports nothing hidden and exits with 0. The report gives neither the number
   of events nor the last one's date, so its reader has nothing to check.
2. **Changing the policy rewrites the past.** Ann counters on 2020-01-02 under a wait of 10 calendar
   days. The file returns on January 13, and Bob uploads it that day and is clear. If the archive
   later moves to 14 days, the same history gives Bob a strike for that upload. A policy has no
   starting date, and README.md doesn't warn of this.
3. **The same complaint sent again under a new `id` is another strike.** Two notices on one day,
   from one claimant about one file, suspend its uploader at a limit of 2 before they can reply.
4. **A `dismissal` without `files` also undoes a judgment.** A suit covers `aa` and `bb`, a judgment
   upholds `aa`, and a dismissal meant for the rest of the case leaves out `files`. Both files are
   shown at once, and nothing remarks on it.
5. **One stranger's bad reply stops every report.** A counter notice that lists a file which its
   notice didn't name is a mistake, even from someone who has uploaded nothing. So an archive has to
   check replies before it adds them to the history.
6. **Only `report_on` refuses unknown fields for the caller.** A library caller who reads an
   `Action` with `json.decode`, and not `json.decode_strict`, gets a withdrawal of the whole notice
   from one with `"file"` in place of `"files"`. README.md doesn't say which to use.
7. **Asking for one uploader's strikes goes through the whole archive.** `strikes_by_uploader` took
   11 ms at 200,000 uploads. A caller who checks for suspension at each of 10,000 uploads spends 3
   s, and that grows as the square. Reports aren't affected.
