# Notes

## Rules that must always hold

1. A file returns only when every claim against it has ended.
2. No pack is shown while it holds a file with an open claim. A file never escapes a claim by going
   into a new pack, by taking another name, or by leaving and coming back.
3. Nothing stays hidden without an open claim. It returns on the day that the report gave, unless a
   new notice or a court filing comes first, and a withdrawal can bring it back sooner. A pack also
   waits for any claimed file that is added to it, but not for one that has been taken out.
4. A claimant gets the whole waiting period to go to court, and a file that is before a court stays
   hidden. An upheld claim ends only by its claimant's withdrawal, or by a dismissal that lists its
   file.
5. A reply to one claim never changes another. A file that a counter notice or a withdrawal lists,
   but its notice didn't name, changes no claim and stops no report.
6. One notice gives an uploader at most one strike, which a withdrawal removes.
7. Whoever has an upload of a file standing when a notice names it, or uploads it while that claim
   is open, carries the strike until a withdrawal or the policy removes it. Nobody carries it just
   for uploads made while the claim had ended.
8. Only a pack's owner or the staff can take out another person's upload. A removal or a replacement
   touches no other pack. A replacement takes out nothing under another name, and its new upload
   always stands afterward.
9. Taking a file out or replacing it never ends or shortens a claim, or removes a strike already
   earned.
10. The library never says that a file may be shown when its hash has another length than the
    archive's.

## Other rules

### Claims and strikes

- A notice may name a file that nobody has uploaded yet. The file is hidden when it arrives.
- Events on the same day take effect in the order that they are listed. A wait runs out at the start
  of its return day, before any of them.
- A dismissal cuts a wait short. The wait is for going to court, which the claimant has then done.
- Strikes never expire with age.
- A suspended uploader's uploads and counter notices still count. Suspension is only reported, and
  is lifted when the strikes fall below the limit.

### Packs

- Anyone may add to a pack. Its owner stays its owner even once it's empty.
- A pack can't hold another pack. The archive has to list each file inside a nested bundle as an
  upload, and to use one hash function throughout, or a claim can't follow the file there. A hash
  from another function of the same length can't be noticed.
- Without `"replace": true`, a new file under an old name is added beside the old file, and a
  removal by that name alone matches both.
- A replacement by the same hash is an ordinary upload too.
- A removal that takes out the sender's own uploads has had an effect, even if other people's
  matching uploads stay. One that names a file or a name that the pack never had is no mistake.
- A pack that the history never mentions isn't hidden, and nor is such a file, if its hash has the
  archive's length or the archive has no hash yet.

### Names and mistakes

- The names of notices, packs, uploaders and claimants are compared exactly, so `Ann` and `ann` have
  separate strikes. A removal or a replacement compares a file's name exactly too, and an empty
  `name` matches only an empty name.
- A counter notice whose wait would run past the year 9999 is a mistake whoever sent it, and
  whatever files it lists.
- An entry in `files` that is empty or isn't hexadecimal is no hash at all, so it's a mistake even
  in a counter notice or a withdrawal.

### The report

- A hidden file lists only the copies still held, and stays listed even with none. An uploader stays
  listed after their uploads are taken out.
- Packs, their files and the files' names keep the order of their first uploads, even after leaving
  and coming back. So a new version comes last among its pack's files, unless the pack has had that
  file before.
- When someone who doesn't own a pack replaces a file, the report doesn't remark on other people's
  uploads that stay under that name.
- The text report prints control characters in names as U+FFFD. The JSON report keeps them.
