# Notes

## Open questions for the owner

None.

## Rules that must always hold

1. A file returns only when every claim against it has ended.
2. Uploading the same file into a new pack, under any name, never escapes a claim.
3. One notice gives an uploader at most one strike, which a withdrawal removes.
4. A reply to one claim never changes another.
5. A claimant gets the whole waiting period to go to court, and a file that is before a court stays
   hidden.
6. Nothing stays hidden without an open claim: it returns on the day that the report gave, unless a
   new notice or a court filing comes first. A withdrawal can bring it back sooner. A pack also
   waits for any claimed file that is added to it, but not for one that has been taken out.
7. Nobody carries a notice's strike just for uploads made while its claim on that file had ended.
8. Whoever has an upload of a file standing when a notice names it, or uploads it while that claim
   is open, carries the strike until a withdrawal or the policy removes it.
9. Only a pack's owner or the staff can take out another person's upload, and a removal touches no
   other pack.
10. Taking a file out never ends or shortens a claim, or removes a strike already earned.
11. No pack is shown while it holds a file with an open claim, under any name, however often that
    file has left and come back.
12. Replacing a file never ends or shortens a claim, or removes a strike already earned.
13. A replacement takes out nothing under another name or in another pack, and the new upload always
    stands afterward.
14. A claim that a court has upheld ends only by its claimant's withdrawal, or by a dismissal that
    lists its file.
15. The library never says that a file may be shown when its hash has another length than the
    archive's.
16. A file that a counter notice or a withdrawal lists, but its notice didn't name, changes no claim
    and stops no report.

## Other rules

- A notice may name a file that nobody has uploaded yet. The file is hidden when it arrives.
- Events on the same day take effect in the order that they are listed. A wait runs out at the start
  of its return day, before any of them.
- A suit or a judgment reopens a claim that has ended, unless it was withdrawn, and hides the file
  again in every pack.
- Any uploader of a file may counter, even one who first uploaded it after the notice, since whoever
  is struck must be able to answer. The claimant still gets the whole wait, and the claim then ends
  in every pack.
- A dismissal cuts a wait short. The wait is for going to court, which the claimant has then done.
- Winning a file back doesn't remove the strike, unless the policy says so. Strikes never expire
  with age.
- A pack can't hold another pack. The archive has to list each file inside a nested bundle as an
  upload, and to use one hash function throughout, or a claim can't follow the file there. An upload
  or a notice with a hash of another length is refused, but a hash from another function of the same
  length can't be noticed.
- Anyone's upload of a claimed file keeps a pack hidden past its return day, since rule 2 comes
  before rule 6, until it's taken out. Anyone may add to a pack.
- A pack's owner is its first uploader, for good, even once it's empty.
- An upload that was taken out before a notice earns no strike from it, whoever took it out. Its
  sender may still counter, and stays in the report.
- A hidden file lists only the copies still held, and stays listed even with none.
- Packs, their files and the files' names keep the order of their first uploads, even after leaving
  and coming back.
- A removal that takes out the sender's own uploads has had an effect, even if other people's
  matching uploads stay. One that names a file or a name that the pack never had is no mistake.
- An empty pack is listed only as empty. The library's single answers say that it isn't hidden.
- A reply with no effect is listed for each file, with its own reason.
- Without `--on`, a day begins at midnight in UTC.
- Only a removal or a replacement takes a file out of a pack. Without `"replace": true`, a new file
  under an old name is added beside the old file, and a removal by that name alone matches both.
- A replacement takes out what its sender's removal by that name would, and is then an ordinary
  upload, even of the same hash. It's never listed as a removal with no effect.
- When someone who doesn't own a pack replaces a file, the report doesn't remark on other people's
  uploads that stay under that name.
- A new version comes last among its pack's files, unless the pack has had that file before. It
  doesn't take the old version's place in the order.
- A suspended uploader's uploads and counter notices still count. Suspension is only reported, and
  is lifted when the strikes fall below the limit.
- The names of notices, packs, uploaders and claimants can't be blank, and are compared exactly, so
  `Ann` and `ann` have separate strikes. A removal or a replacement compares a file's name exactly
  too, and an empty `name` matches only an empty name.
- A pack that the history never mentions isn't hidden, and nor is such a file, if its hash has the
  archive's length or the archive has no hash yet.
- A counter notice whose wait would run past the year 9999 is a mistake in the history, whoever
  sent it and whatever files it lists.
- An entry in `files` that is empty or isn't hexadecimal is no hash at all, so it's a mistake even
  in a counter notice or a withdrawal.
- The text report prints control characters in names as U+FFFD. The JSON report keeps them.
