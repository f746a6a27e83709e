# Reviews

## 2027-01-09, of commit 5ee1611

**No bug found.**

### What was tried

- 10,000 random histories through the built command, against a new model written for this review.
  They had every kind of event, replacements, same-day ties, holidays, both strike policies, odd
  names and mixed-case hashes. Every JSON report matched, with its order and its lists of no effect.
- About 90 odd inputs: repeated, null and unknown fields, bad dates, a byte order mark, CR LF, a
  line cut short, bad UTF-8, deep nesting, control characters, extreme policies and a full disk.
  Each was read correctly, or refused with the right exit code.
- 15 large histories. A million uploads took 2 s and 700 MB. The slowest took 6 to 10 s: 80,000
  counter notices, under a policy of 2,000 holidays and a wait of 90 days.
- The library, from another project: single answers, a refused replacement, and JSON round trips.

### For the owner to decide

These follow README.md and NOTES.md, but could hurt a user. Each was seen.

1. **A replacement by someone who doesn't own the pack can leave the old file, with no warning.**
   Ann uploads `aa` to her pack as `a`, a notice names `aa`, and Bob uploads `bb` there as `a` with
   `"replace": true`. The pack stays hidden, a second notice strikes Ann again, and the report says
   nothing of Bob's attempt. The ticket would take `aa` out, and rule 9 forbids that. This is the
   open question in NOTES.md.
2. **Asking about a pack costs as much as all the uploads that it has ever had.** After 80,000
   replacements of one name, the pack holds one file, but `pack_visibility` takes 5 ms. A caller who
   asks after each of 20,000 replacements spends 10 s, against 0.01 s for the replacements. Reports
   aren't affected. README.md doesn't give this cost.
3. **A single answer doesn't refuse a hash of the wrong length.** Where hashes have two digits,
   `is_file_hidden("aaaa")` is false, though a history with that hash is refused. So a caller who
   uses the wrong hash function is told that every file may be shown.

Earlier tickets accepted these, and they still hold:

- A stranger can hide any pack by adding a claimed file, until it's taken out.
- A stranger can upload a claimed file, take it out and counter. For one strike, that ends the claim
  in every pack once the wait is over.
- A claimed file inside a zip, listed only by the zip's hash, is shown.
- With `art` hidden, a pack named `art` plus a no-break space seems to offer it in the text report.
- 2,000 repeated suits on a notice of 2,000 files make a 470 MB report and take 2.1 GB of memory,
  with hashes of 64 digits.
