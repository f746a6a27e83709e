# Notes

## Rules that must always hold

1. A file returns only when every claim against it has ended.
2. No pack is shown while it holds a file with an open claim. A file never escapes a claim by going
   into a new pack, by taking another name, or by leaving and coming back.
3. Nothing stays hidden without an open claim. It returns on the day that the report gave, unless a
   new notice or a court filing comes first, and a withdrawal can bring it back sooner. A pack also
   waits for any claimed file that is added to it, but not for one that has been taken out.
4. A claimant gets the whole waiting period to go to court, and a file that is before a court stays
   hidden. An upheld claim ends only by its claimant's withdrawal, or by a dismissal that lists its
   file.
5. A reply to one claim never changes another. A file that a counter notice or a withdrawal lists,
   but its notice didn't name, changes no claim and stops no report.
6. One notice gives an uploader at most one strike, which a withdrawal removes.
7. Whoever has an upload of a file standing when a notice names it, or uploads it while that claim
   is open, carries the strike until a withdrawal or the policy removes it. Nobody carries it just
   for uploads made while the claim had ended.
8. Only a pack's owner or the staff can take out another person's upload. A removal or a replacement
   touches no other pack. A replacement takes out nothing under another name, and its new upload
   always stands afterward.
9. Taking a file out or replacing it never ends or shortens a claim, or removes a strike already
   earned.
10. The library never says that a file may be shown when its hash has another length than the
    archive's.

## Other rules

### Claims and strikes

- A notice may name a file that nobody has uploaded yet. The file is hidden when it arrives.
- Events on the same day take effect in the order that they are listed. A wait runs out at the start
  of its return day, before any of them.
- A dismissal cuts a wait short. The wait is for going to court, which the claimant has then done.
- Every upload is judged, even a repeat into the same pack under the same name. One made while a
  claim had ended never counts under it, even if a suit or a judgment reopens it.
- Each claim is judged alone, so a later notice strikes everyone whose upload still stands.
- Strikes never expire with age.
- A suspended uploader's uploads and counter notices still count. Suspension is only reported, and
  is lifted when the strikes fall below the limit.

### Packs

- A pack holds a file under a name while any upload of it there under that name stands.
- A pack keeps its owner for good, even once it's empty.
- Without `"replace": true`, a new file under an old name is added beside the old file, and a
  removal by that name alone matches both.
- After taking out the old versions, if there are any, a replacement is an ordinary upload, even of
  the same hash. It's never listed as a removal with no effect.
- A removal that takes out the sender's own uploads has had an effect, even if other people's
  matching uploads stay. One that names a file or a name that the pack never had is no mistake.
- A pack that the history never mentions isn't hidden, and nor is such a file, if its hash has the
  archive's length or the archive has no hash yet.

### Names and mistakes

- The names of notices, packs, uploaders and claimants are compared exactly, so `Ann` and `ann` have
  separate strikes. A removal or a replacement compares a file's name exactly too, and an empty
  `name` matches only an empty name.
- Each of these is a mistake, even after the `--on` day:
  - a date out of order;
  - a repeated or unknown notice;
  - a file in a suit, a judgment or a dismissal that its notice didn't name;
  - a removal from a pack that no earlier upload named;
  - a hash in an upload, a notice or a removal of another length than the history's first;
  - a counter notice whose wait would run past the year 9999, whoever sent it and whatever it lists;
  - an entry in `files` that is empty or isn't hexadecimal, in any kind of event;
  - a `replace` that isn't an upload's `true` or `false`;
  - an unknown, repeated or null field.
- A refusal names an unknown or repeated field, in the history or the policy.
- Blank lines are skipped. A history whose events are all after the `--on` day still gets a report.

### The report

- A file that a counter notice or a withdrawal lists, but its notice didn't name, is listed once as
  having no effect, even if its hash has another length. Its reason is `not_in_notice`, before any
  other, and the reply's other files are handled as usual.
- A removal has no effect because nothing in the pack matches (`nothing_matches`), or because only
  other people's uploads do (`not_theirs`).
- A pack that holds nothing is listed only as empty. The lists of empty packs (`empty_packs`) and of
  removals with no effect (`ignored_removals`) are left out when they're empty. The JSON report
  leaves out a `return_day` if there's none yet.
- A hidden file lists only the copies still held, and stays listed even with none. An uploader stays
  listed after their uploads are taken out.
- Packs, their files and the files' names keep the order of their first uploads, even after leaving
  and coming back. So a new version comes last among its pack's files, unless the pack has had that
  file before.
- When someone who doesn't own a pack replaces a file, the report doesn't remark on other people's
  uploads that stay under that name.
- The text report prints control characters in names as U+FFFD. When it quotes a name for a space
  (U+0020) at either end, it uses double quotes and escapes nothing.
